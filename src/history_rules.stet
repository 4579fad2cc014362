// The rules that tie a proposal's history to what happened to it, which rules.stet applies. Like
// proposal_rules.stet, they don't call the functions that they check. `records` are the chair's,
// from before the change.
import ./actions { Action }
import ./history { Event, Milestone }
import ./maintainer { Records }
import ./proposal { Proposal }
import ./proposal_rules { has_quiet_majority, lapsing_time, passing_time }

// ## Nothing is made up

// Whether the event happened in the change that took its proposal from `earlier` to `new`.
pub fn is_true(
  event: Event,
  earlier: Proposal?,
  new: Proposal,
  records: Records,
  now: Moment,
) -> Bool {
  was = earlier else return event.at == now and event.what == :posted(new.author_id, new.wording)
  if was.outcome is not :open { return false }

  match event.what {
    :posted(_, _) => false
    :acted(id, action) => event.at == now
      and passing_time(was, records, now) is none
      and lapsing_time(was, records, now) is none
      and was_done(action, id, was, new)
    :reached(milestone) => was_reached(milestone, event.at, was, new, records, now)
  }
}

pub fn was_done(action: Action, id: Str, was: Proposal, new: Proposal) -> Bool {
  match action {
    :endorse => not was.endorsers.has(id) and new.endorsers.has(id)
    :take_back => was.endorsers.has(id) and not new.endorsers.has(id) and new.version == was.version
    :comment(_) | :correct(_, _) => true  // Its entry is all that there is of it.
    :raise_concern(text) => new.concerns.get(was.concerns.size)?.text == text
    :clear_concern(position, note) => was.concerns.get(position) is some(concern)
      and concern.is_live
      and new.concerns.get(position)?.is_live == false
      and (concern.author_id == id or note is not none)
    :revise(wording) => new.version != was.version and new.wording == wording
    :withdraw(_) => new.outcome is :withdrawn(_)
  }
}

fn was_reached(
  milestone: Milestone,
  at: Moment,
  was: Proposal,
  new: Proposal,
  records: Records,
  now: Moment,
) -> Bool {
  match milestone {
    :passed => new.outcome == :passed(at)
    :lapsed => new.outcome == :lapsed(at)
    :period_started(ends_at) =>
      at == now and new.period == :running(ends_at) and new.period != was.period
    :period_ended => was.period == :running(at)
      and at <= now
      and passing_time(was, records, now) is none
      and new.period != was.period

    // No change saves a period that lacks a quiet majority, but a proof starts from any row at all.
    :period_stopped => was.period is not :stopped
      and (not has_quiet_majority(was) or (at == now and new.period is :stopped))
  }
}

// Whether `entry` has words of theirs that they may still correct.
pub fn is_theirs_to_correct(entry: Event?, user_id: Str, now: Moment) -> Bool {
  entry is some(event)
    and event.what is :acted(writer_id, :comment(_) | :clear_concern(_, some(_)))
    and writer_id == user_id
    and now < event.at + 24h
}

// ## Nothing is left out

// What an entry is about. `is_true` sees to its details.
pub type Topic =
  | posting
  | endorsement
  | taking_back
  | comment
  | correction
  | concern
  | clearing(position: Int)
  | revision
  | withdrawal
  | milestone(Milestone)

pub fn topic_of(event: Event) -> Topic {
  match event.what {
    :posted(_, _) => :posting
    :acted(_, :endorse) => :endorsement
    :acted(_, :take_back) => :taking_back
    :acted(_, :comment(_)) => :comment
    :acted(_, :correct(_, _)) => :correction
    :acted(_, :raise_concern(_)) => :concern
    :acted(_, :clear_concern(position, _)) => :clearing(position)
    :acted(_, :revise(_)) => :revision
    :acted(_, :withdraw(_)) => :withdrawal
    :reached(milestone) => :milestone(milestone)
  }
}

// `is_told` says whether the change added an entry on that topic.
pub fn tells_each_deed(was: Proposal, new: Proposal, is_told: fn(Topic) -> Bool) -> Bool {
  is_revised = new.version != was.version
  added_concerns = new.concerns.size - was.concerns.size
  (new.endorsers.all(id => was.endorsers.has(id)) or is_told(:endorsement))
    and (is_revised or was.endorsers.all(id => new.endorsers.has(id)) or is_told(:taking_back))
    and (not is_revised or is_told(:revision))
    and (new.outcome is not :withdrawn(_) or is_told(:withdrawal))
    and (added_concerns == 0 or (added_concerns == 1 and is_told(:concern)))
    and (every position, concern in was.concerns {
      new.concerns.get(position)?.is_live == concern.is_live or is_told(:clearing(position))
    })
}

// Of the entries that a change adds, the end of a period that had run out comes `first`, and
// whatever the change led to comes `last`. That leaves out a lapse, which follows them all.
pub fn tells_each_milestone(
  was: Proposal,
  new: Proposal,
  records: Records,
  now: Moment,
  first: Topic?,
  last: Topic?,
) -> Bool {
  has_ended_short = was.period is :running(ends_at)
    and ends_at <= now
    and has_quiet_majority(was)
    and passing_time(was, records, now) is none
  if has_ended_short and first is not some(:milestone(:period_ended)) { return false }
  if new.outcome is :passed(_) { return last is some(:milestone(:passed)) }
  if new.outcome is :withdrawn(_) or new.period == was.period { return true }

  match new.period {
    :running(_) => last is some(:milestone(:period_started(_)))
    :stopped =>
      last is some(:milestone(:period_stopped)) or first is some(:milestone(:period_stopped))
    :complete(_) => first is some(:milestone(:period_ended))
  }
}
