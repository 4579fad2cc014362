// What a change of job may do to each proposal. That change loops over them all, so the proof that
// it keeps the rules needs these for its invariants.
part of state

spec fn State.has_left_alone(self, before: State, number: Int) -> Bool {
  identical(@saved(number), before.saved(number))
    and @events.count_in(:under(number)) == before.events.count_in(:under(number))
    and every position: Int {
      identical(@events.row((number, position)), before.events.row((number, position)))
    }
}

spec fn State.has_only_added(
  self,
  before: State,
  number: Int,
  at: Moment,
  milestone: history.Milestone,
) -> Bool {
  end = before.events.count_in(:under(number))
  @events.count_in(:under(number)) == end + 1 and every position: Int {
    (was, row) = (before.events.row((number, position)), @events.row((number, position)))
    if position == end {
      was is none and row is some(event) and event.at == at and event.what == :reached(milestone)
    } else {
      identical(row, was)
    }
  }
}

spec fn State.has_at_most_ended(self, before: State, number: Int, now: Moment) -> Bool {
  was = before.saved(number) else return @has_left_alone(before, number)
  new = @saved(number) else return false
  if new.period == was.period { return @has_left_alone(before, number) }
  :running(ends_at) = was.period else return false

  was.outcome is :open
    and ends_at <= now
    and identical(new, Proposal { ..was, period: new.period, outcome: new.outcome })
    and if not proposal_rules.has_quiet_majority(was) {
      new.period is :stopped
        and new.outcome is :open
        and @has_only_added(before, number, ends_at, :period_stopped)
    } else if proposal_rules.has_broad_support(was, before.maintainers) {
      new.period == :complete(ends_at)
        and new.outcome == :passed(ends_at)
        and @has_only_added(before, number, ends_at, :passed)
    } else {
      new.period == :complete(ends_at)
        and new.outcome is :open
        and @has_only_added(before, number, ends_at, :period_ended)
    }
}

spec fn State.has_at_most_reconsidered(self, before: State, number: Int, now: Moment) -> Bool {
  was = before.saved(number) else return @has_left_alone(before, number)
  new = @saved(number) else return false
  if new.period == was.period { return @has_left_alone(before, number) }

  was.outcome is :open
    and identical(new, Proposal { ..was, period: new.period })
    and if proposal_rules.has_quiet_majority(was) {
      (was.period is :stopped
          or (was.period is :complete(_)
            and proposal_rules.has_broad_support(was, before.maintainers)))
        and new.period is :running(ends_at)
        and ends_at == now + 24h * was.policy.comment_days
        and @has_only_added(before, number, now, :period_started(ends_at))
    } else {
      new.period is :stopped and @has_only_added(before, number, now, :period_stopped)
    }
}

spec fn State.is_caught_up(self, number: Int, now: Moment) -> Bool {
  saved = @saved(number) else return true
  saved.outcome is not :open or not proposal_rules.is_overdue(saved, now)
}

spec fn State.has_given_its_due(self, number: Int) -> Bool {
  saved = @saved(number) else return true
  proposal_rules.has_its_due(saved, @maintainers)
}
