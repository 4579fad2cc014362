// What each step of a change may add to one proposal's history, and do to its period and outcome,
// for the proofs that changes keep the rules. This ties history_steps.stet to the tables. A change
// of job loops over all the proposals, so it needs these for its invariants.
part of state

import server/backend { Now }
import ./history_steps { is_true_account, milestones_between }

spec fn State.has_left_alone(self, before: State, number: Int) -> Bool {
  identical(@saved(number), before.saved(number))
    and @events.count_in(:under(number)) == before.events.count_in(:under(number))
    and every position: Int {
      identical(@events.row((number, position)), before.events.row((number, position)))
    }
}

spec fn State.has_only_added(self, before: State, number: Int, entries: [Event]) -> Bool {
  start = before.events.count_in(:under(number))
  @events.count_in(:under(number)) == start + entries.size and every position: Int {
    (was, row) = (before.events.row((number, position)), @events.row((number, position)))
    if start <= position < start + entries.size {
      was is none and row is some(event) and identical(event, entries[position - start])
    } else {
      identical(row, was)
    }
  }
}

spec fn State.has_at_most_ended(self, before: State, number: Int, now: Moment) -> Bool {
  was = before.saved(number) else return @has_left_alone(before, number)
  new = @saved(number) else return false
  if identical(new, was) { return @has_left_alone(before, number) }
  @has_only_added(before, number, milestones_between(was, new, was.deadline() else now))
    and history_steps.has_ended(was, new, before.maintainers, now)
}

spec fn State.has_at_most_reconsidered(self, before: State, number: Int, now: Moment) -> Bool {
  was = before.saved(number) else return @has_left_alone(before, number)
  new = @saved(number) else return false
  if identical(new, was) { return @has_left_alone(before, number) }
  @has_only_added(before, number, milestones_between(was, new, now))
    and history_steps.is_reconsidered(was, new, before.maintainers, now)
}

spec fn State.is_caught_up(self, number: Int, now: Moment) -> Bool {
  saved = @saved(number) else return true
  history_steps.is_up_to_date(saved, now)
}

spec fn State.has_given_its_due(self, number: Int) -> Bool {
  saved = @saved(number) else return true
  proposal_rules.has_its_due(saved, @maintainers)
}

proof fn entries_add_up(
  before: State,
  between: State,
  after: State,
  number: Int,
  earlier: [Event],
  later: [Event],
) {
  require between.has_only_added(before, number, earlier),
    after.has_only_added(between, number, later)
  claim after.has_only_added(before, number, earlier + later)
}

proof fn true_account_keeps_rules(
  before: State,
  after: State,
  number: Int,
  was: Proposal,
  new: Proposal,
  entries: [Event],
  now: Moment,
) {
  require after.has_only_added(before, number, entries)
  require identical(before.saved(number), some(was)), identical(after.saved(number), some(new))
  require is_true_account(entries, was, new, before.maintainers, now)
  claim if after.tells_milestones_of(before, number, now) returns is_told { is_told }
  claim every position: Int {
    if after.has_true_entry(before, number, position, now) returns is_true {
      is_true
        or identical(after.events.row((number, position)), before.events.row((number, position)))
    }
  }
}

// The rules that are slow to prove of a change of job, for one proposal.
spec fn State.has_fairly_moved_on(self, before: State, number: Int, now: Moment) -> Bool {
  @is_caught_up(number, now)
    and (every position: Int {
      identical(@events.row((number, position)), before.events.row((number, position)))
        or (if @has_true_entry(before, number, position, now) returns is_kept { is_kept })
    })
    and if before.saved(number) is some(was)
        and @saved(number) is some(new)
        and not identical(new, was) {
          (if @tells_milestones_of(before, number, now) returns is_kept { is_kept })
            and (if proposal_rules.is_not_held_up(
              was, new, before.maintainers, @maintainers, now,
            ) returns is_kept and proposal_rules.has_its_due(new, @maintainers) returns true {
              is_kept
            })
            and (if proposal_rules.lapses_fairly(
              was, new, before.maintainers, now,
            ) returns is_kept {
              is_kept
            })
            and (if proposal_rules.lapses_promptly(
              was, new, before.maintainers, now,
            ) returns is_kept {
              is_kept
            })
            and (if proposal_rules.is_dated_truly(
              was, new, before.maintainers, now,
            ) returns is_kept {
              is_kept
            })
        }
}

// A change of job takes these two steps, and `moved` has its new record.
proof fn moving_keeps_rules(
  before: State,
  ended: State,
  moved: State,
  after: State,
  number: Int,
  now: Now,
) {
  require ended.has_at_most_ended(before, number, now), ended.is_caught_up(number, now)
  require moved.has_left_alone(ended, number), after.has_at_most_reconsidered(moved, number, now)
  require identical(after.maintainers, moved.maintainers)
  claim after.has_fairly_moved_on(before, number, now)

  if before.saved(number) is some(was)
      and ended.saved(number) is some(between)
      and after.saved(number) is some(new) {
    if not identical(new, was) {
      history_steps.moving_keeps_time(was, between, new, before.maintainers, moved.maintainers, now)
    }

    ending = history_steps.ending_of(was, between, now)
    prove moved.has_only_added(before, number, ending)
    if not identical(new, between) {
      later = milestones_between(between, new, now)
      history_steps.reconsidering_is_told(
        was, between, new, before.maintainers, moved.maintainers, now,
      )
      entries_add_up(before, moved, after, number, ending, later)
      true_account_keeps_rules(before, after, number, was, new, ending + later, now)
    } else if not identical(between, was) {
      history_steps.ending_is_told(was, between, before.maintainers, now)
      true_account_keeps_rules(before, after, number, was, new, ending, now)
    } else {
      prove after.has_left_alone(before, number)
    }
  } else {
    prove after.has_left_alone(before, number)
  }
}

// `between` is the proposal as it was once it had caught up with the time.
proof fn acting_keeps_rules(
  before: State,
  ended: State,
  after: State,
  number: Int,
  deed: Event,
  between: Proposal,
  new: Proposal,
) {
  require ended.has_at_most_ended(before, number, deed.at), ended.is_caught_up(number, deed.at)
  require identical(ended.saved(number), some(between)), identical(after.saved(number), some(new))
  require history_steps.is_result_of(deed, between, new)
  require after.has_only_added(ended, number, [deed] + milestones_between(between, new, deed.at))
  claim if after.tells_milestones_of(before, number, deed.at) returns is_told { is_told }
  claim every position: Int {
    if after.has_true_entry(before, number, position, deed.at) returns is_true {
      is_true
        or identical(after.events.row((number, position)), before.events.row((number, position)))
    }
  }

  was = before.saved(number) else between
  (ending, later) =
    (history_steps.ending_of(was, between, deed.at), milestones_between(between, new, deed.at))
  history_steps.deed_is_told(was, between, new, deed, before.maintainers)
  entries_add_up(before, ended, after, number, ending, [deed] + later)
  true_account_keeps_rules(before, after, number, was, new, ending + ([deed] + later), deed.at)
}
