// The rules that tie the log to what was changed, which rules.stet applies. They compare the
// tables, and don't call the functions that write the log.
part of state

fn State.check_log(self, before: State, edit tx: Tx) {
  kept_log = tx.keeps_rule("the log is only added to", @log.all_old_rows(before.log, _ => false))
  proved require kept_log

  kept_true_log =
    tx.keeps_rule("each new entry in the log comes last, and is true", @has_true_log(before, tx))
  proved require kept_true_log

  kept_logged_once = tx.keeps_rule("nothing is logged twice", @logs_nothing_twice(before))
  proved require kept_logged_once

  kept_all_logged = tx.keeps_rule(
    "each change to the roster, a name or a limit is logged",
    @logs_roster(before) and @logs_names(before, tx) and @logs_limits(before),
  )
  proved require kept_all_logged
}

// ## Nothing is made up

fn State.has_true_log(self, before: State, tx: Tx) -> Bool {
  @log.all_changes(before.log, (position, _, row) => {
    entry = row else return true
    before.log.size() <= position < @log.size()
      and entry.at == tx.now
      and entry.actor == before.known_as(tx.user_id)
      and @has_made(entry.change, before, tx)
  })
}

fn State.known_as(self, id: Text) -> Named { Named { id, name: @names.get(id) else "Someone" } }

fn State.has_made(self, change: Change, before: State, tx: Tx) -> Bool {
  match change {
    :admitted(person, _) | :retired(person) | :reinstated(person) =>
      @change_of_standing(before, person.id) == change
    :moved(person, _, _) => @change_of_job(before, person.id) == change
    :renamed(person, _) => @change_of_name(before, person.id) == change
    :set_limit(limit, _, _) => @change_of_limit(before, limit) == change
    :disabled(person) | :enabled(person) => before.access_of(tx, person.id) == change
  }
}

fn State.logs_nothing_twice(self, before: State) -> Bool {
  @log.all_changes(before.log, (position, _, _) => not @repeats_in_log(before.log.size(), position))
}

fn State.repeats_in_log(self, start: Int, position: Int) -> Bool {
  claim if result { position > start }

  any earlier in start..position { @log.get(earlier) == @log.get(position) }
}

// ## Nothing is left out

fn State.logs_roster(self, before: State) -> Bool {
  @maintainers.all_changes(before.maintainers, (id, _, _) => {
    @has_logged(@change_of_standing(before, id), before)
      and @has_logged(@change_of_job(before, id), before)
  })
}

fn State.logs_names(self, before: State, tx: Tx) -> Bool {
  @names.all_changes(before.names, (id, _, _) => {
    not @speaks_here(tx, id) or @has_logged(@change_of_name(before, id), before)
  })
}

fn State.logs_limits(self, before: State) -> Bool {
  Limit.all.all(limit => @has_logged(@change_of_limit(before, limit), before))
}

// A rule only sees the accounts as they are after a change, so `people.set_disabled` claims this.
pub spec fn State.logs_access(self, before: State, tx: Tx, id: Text, was_disabled: Bool?) -> Bool {
  if tx.members.get(id)?.disabled != was_disabled and before.access_of(tx, id) is some(change) {
    @has_logged(change, before)
  } else {
    identical(@log, before.log)
  }
}

fn State.has_logged(self, change: Change?, before: State) -> Bool {
  change is none
    or any position in before.log.size()..@log.size() { @log.get(position)?.change == change }
}

// ## What has changed

fn State.change_of_standing(self, before: State, id: Text) -> Change? {
  new = try @maintainers.get(id)
  was = before.maintainers.get(id) else return :admitted(before.known_as(id), new.employer)
  if was.is_retired == new.is_retired { return none }
  if new.is_retired { :retired(before.known_as(id)) } else { :reinstated(before.known_as(id)) }
}

fn State.change_of_job(self, before: State, id: Text) -> Change? {
  (was, new) = (try before.maintainers.get(id), try @maintainers.get(id))
  if was.employer == new.employer { return none }
  :moved(before.known_as(id), was.employer, new.employer)
}

fn State.change_of_name(self, before: State, id: Text) -> Change? {
  (was, new) = (try before.names.get(id), try @names.get(id))
  if was == new { none } else { :renamed(before.known_as(id), new) }
}

// The entry that would say how a maintainer's account now stands.
fn State.access_of(self, tx: Tx, id: Text) -> Change? {
  if not @maintainers.has(id) { return none }
  if tx.members.get(id)?.disabled == true {
    :disabled(@known_as(id))
  } else {
    :enabled(@known_as(id))
  }
}

fn State.change_of_limit(self, before: State, limit: Limit) -> Change? {
  (was, new) = (before.value_of(limit), @value_of(limit))
  if was == new { none } else { :set_limit(limit, was, new) }
}

fn State.value_of(self, limit: Limit) -> Int {
  match limit {
    :window_days => @policy.window_days
    :comment_days => @policy.comment_days
    :term_days => @policy.term_days
    :daily_allowance => @daily_allowance
  }
}
