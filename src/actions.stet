// What someone can do to a proposal, who may do it, and what it changes.
import ./history_steps
import ./maintainer { Records }
import ./proposal { Concern, Proposal, Remark, Wording }
import ./proposal_rules

pub type Action =
  | endorse
  | take_back
  | comment(Remark)
  | correct(position: Int, words: Remark)  // of the entry at that position in the history
  | raise_concern(Remark)
  | clear_concern(position: Int, note: Remark?)
  | revise(Wording)
  | withdraw(reason: Remark)

// `is_serving` means that they're a maintainer who is neither retired nor still invited.
pub data Actor { id: Text, is_chair: Bool, is_serving: Bool }

// Returns why the actor may not do this, or none if they may. The page's buttons come from this
// too, so it offers only what the server would allow. A correction also depends on its entry
// (history.correction_refusal).
pub fn refusal(proposal: Proposal, actor: Actor, action: Action) -> Str? {
  // Nobody on an open proposal's roll is ever silenced, or held to an endorsement.
  claim if proposal.outcome is :open and proposal.roll.has(actor.id) {
    match action {
      :comment(_) | :correct(_, _) | :raise_concern(_) => result is none
      :endorse => (result is none) == (not proposal.endorsers.has(actor.id))
      :take_back => (result is none) == proposal.endorsers.has(actor.id)
      else => true
    }
  }

  // Nor is a current maintainer who has no seat.
  claim if proposal.outcome is :open
      and actor.is_serving
      and action is :comment(_) | :correct(_, _) | :raise_concern(_) {
    result is none
  }

  // No concern blocks for ever. Its author can clear it, even after retiring, and so can a chair
  // who says why.
  claim if proposal.outcome is :open and action is :clear_concern(position, note) {
    (result is none)
      == (proposal.concerns.get(position) is some(concern)
        and concern.is_live
        and (concern.author_id == actor.id or (actor.is_chair and note is not none)))
  }

  claim if proposal.outcome is :open {
    match action {
      :revise(_) => (result is none) == (proposal.author_id == actor.id)
      :withdraw(_) => (result is none) == (proposal.author_id == actor.id or actor.is_chair)
      else => true
    }
  }

  match proposal.outcome {
    :passed(_) => return "This proposal has already passed."
    :withdrawn(_) => return "This proposal has been withdrawn."
    :lapsed(_) => return "This proposal has lapsed."
    :open => {}
  }

  (is_on_roll, has_endorsed) = (proposal.roll.has(actor.id), proposal.endorsers.has(actor.id))
  is_author = proposal.author_id == actor.id
  match action {
    :endorse if not is_on_roll =>
      "You aren't on this proposal's roll, which was fixed when it opened."
    :endorse if has_endorsed => "You've already endorsed this proposal."
    :take_back if not has_endorsed => "You aren't endorsing this proposal."
    :raise_concern(_) if not is_on_roll and not actor.is_serving =>
      "Only a current maintainer can raise a concern."
    :comment(_) if not (is_on_roll or actor.is_serving or actor.is_chair) =>
      "Only a current maintainer can comment."
    :correct(_, _) if not (is_on_roll or actor.is_serving or actor.is_chair) =>
      "Only a current maintainer can make a correction."
    :clear_concern(position, note) => clearing_refusal(proposal, actor, position, note is not none)
    :revise(_) if not is_author => "Only its author can revise a proposal."
    :withdraw(_) if not is_author and not actor.is_chair =>
      "Only its author or the chair can withdraw a proposal."
    else => none
  }
}

pub fn allows(proposal: Proposal, actor: Actor, action: Action) -> Bool {
  refusal(proposal, actor, action) is none
}

// For asking whether an action would be allowed, before its words have been typed.
pub const any_remark: Remark = "…"

fn clearing_refusal(proposal: Proposal, actor: Actor, position: Int, has_note: Bool) -> Str? {
  concern = proposal.concerns.get(position) else return "There's no such concern."
  if not concern.is_live { return "That concern has already been cleared." }
  if concern.author_id == actor.id { return none }
  if not actor.is_chair { return "Only its author or the chair can clear a concern." }
  if has_note { none } else { "Say why you're clearing someone else's concern." }
}

// What something takes from the daily allowance.
pub type Cost = free | one | one_even_if_spent

pub fn cost_of(proposal: Proposal, actor_id: Str, action: Action) -> Cost {
  match action {
    :take_back | :clear_concern(_, _) | :withdraw(_) => :free
    :raise_concern(_)
      if not proposal.concerns.any(it => it.author_id == actor_id and not it.is_carried) =>
        :one_even_if_spent
    :endorse | :comment(_) | :correct(_, _) | :raise_concern(_) | :revise(_) => :one
  }
}

// Does an action that hasn't been refused, to a proposal that has caught up with the time.
pub fn apply(
  edit proposal: Proposal,
  actor_id: Str,
  action: Action,
  records: Records,
  now: Moment,
) {
  // A majority that nobody opposes is never left waiting for its comment period to begin.
  claim if proposal.outcome is :open and proposal.has_majority() and not proposal.is_blocked() {
    proposal.period is not :stopped
  }

  // Nothing that anyone does passes a proposal, so there's always time to object to it.
  claim if old proposal.outcome is :open { proposal.outcome is not :passed(_) }

  // Objecting to a proposal, or rewording it, stops the clock. After its term, that lapses it.
  claim if old proposal.outcome is :open and action is :raise_concern(_) | :revise(_) {
    is_after_term = proposal.term_ends_at is some(ends_at) and ends_at <= now
    proposal.period is :stopped
      and proposal.outcome == if is_after_term { :lapsed(now) } else { :open }
  }

  // A correction costs a proposal no endorsement and no time.
  claim if action is :correct(_, _)
      and proposal_rules.has_its_due(old proposal, records)
      and history_steps.is_up_to_date(old proposal, now) {
    identical(proposal, old proposal)
  }

  match action {
    :endorse => _ = proposal.endorsers.add(actor_id)
    :take_back => _ = proposal.endorsers.swap_remove(actor_id)
    :comment(_) | :correct(_, _) => {}  // These only go in the history.
    :raise_concern(text) =>
      proposal.concerns.push(Concern { author_id: actor_id, text, raised_at: now })
    :clear_concern(position, _) => proposal.concerns[position].is_live = false
    :withdraw(_) => {
      proposal.outcome = :withdrawn(now)
      proposal.period = :stopped
    }
    :revise(wording) => {
      proposal.wording = wording
      proposal.version += 1
      proposal.endorsers = Set()
    }
  }

  proposal.reconsider(records, now)
}
