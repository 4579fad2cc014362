// Shows that the entries which a change adds to a history are a true account of it. These know
// nothing of the tables, which keeps each proof short. history_table_steps.stet does the rest.
//
// Counting employers isn't known to return, and a proof learns nothing from what follows it in an
// `and`. So whatever needs the records comes last.
import server/backend { Now }
import ./history { Event }
import ./history_rules { is_true, tells_each_deed, tells_each_milestone, topic_of }
import ./maintainer { Records }
import ./proposal { CommentPeriod, Outcome, Proposal }
import ./proposal_rules {
  has_broad_support, has_quiet_majority, is_after_term, is_overdue, lapsing_time, passing_time,
}

pub spec fn milestones_between(was: Proposal, new: Proposal, at: Moment) -> [Event] {
  of_period: [Event] = if history.milestone_between(was, new) is some(milestone) {
    [Event { at, what: :reached(milestone) }]
  } else {
    []
  }

  of_term: [Event] = if new.outcome is :lapsed(due_at) {
    [Event { at: due_at, what: :reached(:lapsed) }]
  } else {
    []
  }

  of_period + of_term
}

pub spec fn is_true_account(
  entries: [Event],
  was: Proposal,
  new: Proposal,
  records: Records,
  now: Moment,
) -> Bool {
  opaque
  has_lapsed = new.outcome is :lapsed(_)
  end = if has_lapsed { entries.size - 1 } else { entries.size }
  first = entries.first().map(topic_of)
  last = if end > 0 { some(topic_of(entries[end - 1])) } else { none }
  entries.size <= 3
    and (every i in 0..entries.size {
      every j in 0..i { entries[j] != entries[i] }
    })
    and (not has_lapsed or entries.last()?.what == :reached(:lapsed))
    and tells_each_milestone(was, new, records, now, first, last)
    and (entries.size < 1 or is_true(entries[0], was, new, records, now))
    and (entries.size < 2 or is_true(entries[1], was, new, records, now))
    and (entries.size < 3 or is_true(entries[2], was, new, records, now))
}

// Its period, its term or both have run out.
pub spec fn has_ended(was: Proposal, new: Proposal, records: Records, now: Moment) -> Bool {
  deadline = was.deadline() else return false
  has_full_period = was.period is :running(_) and has_quiet_majority(was)
  period: CommentPeriod = if has_full_period {
    :complete(deadline)
  } else if was.period is :running(_) {
    :stopped
  } else {
    was.period
  }

  unless_passed: Outcome = if was.term_ends_at is some(ends_at) and ends_at <= now {
    :lapsed(max(ends_at, deadline))
  } else {
    :open
  }

  deadline <= now
    and identical(new, Proposal { ..was, period, outcome: new.outcome })
    and (new.outcome == unless_passed or (has_full_period and new.outcome == :passed(deadline)))
    and (not has_full_period or passes_if_broad(was, new, records))
}

spec fn passes_if_broad(was: Proposal, new: Proposal, records: Records) -> Bool {
  opaque
  (new.outcome is :passed(_)) == has_broad_support(was, records)
}

// Its period has started or stopped.
pub spec fn is_reconsidered(was: Proposal, new: Proposal, records: Records, now: Moment) -> Bool {
  was.outcome is :open
    and identical(new, Proposal { ..was, period: new.period, outcome: new.outcome })
    and if has_quiet_majority(was) {
      new.period is :running(ends_at)
        and ends_at == now + 24h * was.policy.comment_days
        and new.outcome is :open
        and was.period is not :running(_)
        and may_start(was, records)
    } else {
      was.period is not :stopped
        and new.period is :stopped
        and new.outcome == (if is_after_term(was, now) { :lapsed(now) } else { :open })
    }
}

spec fn may_start(was: Proposal, records: Records) -> Bool {
  opaque
  was.period is :stopped or has_broad_support(was, records)
}

pub spec fn is_up_to_date(saved: Proposal, now: Moment) -> Bool {
  saved.outcome is not :open
    or (not is_overdue(saved, now)
      and (saved.period is :running(_) or not is_after_term(saved, now)))
}

pub spec fn ending_of(was: Proposal, ended: Proposal, now: Moment) -> [Event] {
  if identical(ended, was) { [] } else { milestones_between(was, ended, was.deadline() else now) }
}

pub proof fn ending_is_told(was: Proposal, ended: Proposal, records: Records, now: Moment) {
  require has_ended(was, ended, records, now)
  claim is_true_account(ending_of(was, ended, now), was, ended, records, now)
}

pub proof fn reconsidering_is_told(
  was: Proposal,
  ended: Proposal,
  new: Proposal,
  earlier: Records,
  records: Records,
  now: Now,
) {
  require identical(ended, was) or has_ended(was, ended, earlier, now)
  require is_up_to_date(ended, now), is_reconsidered(ended, new, records, now)
  claim is_true_account(
    ending_of(was, ended, now) + milestones_between(ended, new, now),
    was,
    new,
    earlier,
    now,
  )

  prove has_quiet_majority(ended) == has_quiet_majority(was)

  if identical(ended, was) {
    prove is_true_account(milestones_between(was, new, now), was, new, earlier, now)
  } else {
    prove ended.period is :complete(_) and new.period is :running(_)
    prove ending_of(was, ended, now).size == 1 and milestones_between(ended, new, now).size == 1
    prove passing_time(was, earlier, now) is none and new.period != was.period
    prove ending_of(was, ended, now)[0].what is :reached(:period_ended)
    prove was.period == :running(ending_of(was, ended, now)[0].at)
    prove is_true(ending_of(was, ended, now)[0], was, new, earlier, now)
    prove is_true(milestones_between(ended, new, now)[0], was, new, earlier, now)
  }
}

// `new` is what the deed made of a proposal that was up to date.
pub spec fn is_result_of(deed: Event, was: Proposal, new: Proposal) -> Bool {
  :acted(id, action) = deed.what else return false
  was.outcome is :open
    and history_rules.was_done(action, id, was, new)
    and (new.period == was.period
      or new.period is :stopped
      or (new.period is :running(ends_at) and ends_at > deed.at))
    and (new.outcome is :open | :withdrawn(_)
      or (new.outcome == :lapsed(deed.at)
        and new.period is :stopped
        and is_after_term(was, deed.at)))
}

pub proof fn deed_is_told(
  was: Proposal,
  ended: Proposal,
  new: Proposal,
  deed: Event,
  records: Records,
) {
  require identical(ended, was) or has_ended(was, ended, records, deed.at)
  require is_up_to_date(ended, deed.at), is_result_of(deed, ended, new)
  claim is_true_account(
    ending_of(was, ended, deed.at) + ([deed] + milestones_between(ended, new, deed.at)),
    was,
    new,
    records,
    deed.at,
  )

  prove is_true(deed, was, new, records, deed.at)
}

pub proof fn moving_keeps_time(
  was: Proposal,
  ended: Proposal,
  new: Proposal,
  earlier: Records,
  records: Records,
  now: Now,
) {
  require identical(ended, was) or has_ended(was, ended, earlier, now)
  require identical(new, ended) or is_reconsidered(ended, new, records, now)
  require is_up_to_date(ended, now), not identical(new, was)
  claim is_up_to_date(new, now)
  claim if proposal_rules.has_its_due(new, records) {
    proposal_rules.is_not_held_up(was, new, earlier, records, now)
  }

  claim proposal_rules.lapses_fairly(was, new, earlier, now)
  claim proposal_rules.lapses_promptly(was, new, earlier, now)
  claim proposal_rules.is_dated_truly(was, new, earlier, now)
}
