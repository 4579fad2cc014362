// The rules that tie a proposal's history to what happened to it, which rules.stet applies. Like
// proposal_rules.stet, they don't call the functions that they check.
import ./actions { Action }
import ./history { Event, Milestone }
import ./proposal { Proposal }
import ./proposal_rules { has_quiet_majority, passing_time }

// Whether the event happened in the change that took its proposal from `earlier` to `new`.
pub fn is_true(event: Event, earlier: Proposal?, new: Proposal, now: Moment) -> Bool {
  was = earlier else return event.at == now and event.what == :posted(new.author_id, new.wording)
  if was.outcome is not :open { return false }

  match event.what {
    :posted(_, _) => false
    :acted(id, action) =>
      event.at == now and passing_time(was, now) is none and was_done(action, id, was, new)
    :reached(milestone) => was_reached(milestone, event.at, was, new, now)
  }
}

fn was_done(action: Action, id: Str, was: Proposal, new: Proposal) -> Bool {
  match action {
    :endorse => not was.endorsers.has(id) and new.endorsers.has(id)
    :take_back => was.endorsers.has(id) and not new.endorsers.has(id) and new.version == was.version
    :comment(_) => true  // Its entry is all that there is of it.
    :raise_concern(text) => new.concerns.get(was.concerns.size)?.text == text
    :clear_concern(position, note) => was.concerns.get(position) is some(concern)
      and concern.is_live
      and new.concerns.get(position)?.is_live == false
      and (concern.author_id == id or note is not none)
    :revise(wording) => new.version != was.version and new.wording == wording
    :withdraw(_) => new.outcome is :withdrawn(_)
  }
}

fn was_reached(
  milestone: Milestone,
  at: Moment,
  was: Proposal,
  new: Proposal,
  now: Moment,
) -> Bool {
  match milestone {
    :passed => new.outcome == :passed(at)
    :period_started(ends_at) =>
      at == now and new.period == :running(ends_at) and new.period != was.period
    :period_ended => was.period == :running(at) and at <= now and passing_time(was, now) is none

    // No change saves a period that lacks a quiet majority, but a proof starts from any row at all.
    :period_stopped => was.period is not :stopped
      and (not has_quiet_majority(was) or (at == now and new.period is :stopped))
  }
}
