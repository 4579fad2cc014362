// The rules about the table of histories, which rules.stet applies. They find the entries that a
// change added, and history_rules.stet says whether those tell what happened.
part of state

fn State.check_histories(self, before: State, edit tx: Tx) {
  kept_history = tx.keeps_rule(
    "history is only added to, and in one's own name",
    @only_adds_own_entries(before, tx),
  )
  proved require kept_history

  kept_entries = tx.keeps_rule(
    "each new entry in a history comes last, and is true",
    @has_true_entries(before, tx),
  )
  proved require kept_entries

  kept_once = tx.keeps_rule("nothing goes in a history twice", @repeats_no_entry(before))
  proved require kept_once

  kept_deeds =
    tx.keeps_rule("whatever is done to a proposal goes in its history", @tells_deeds(before))
  proved require kept_deeds

  kept_milestones =
    tx.keeps_rule("each milestone goes in its proposal's history", @tells_milestones(before, tx))
  proved require kept_milestones
}

fn State.check_speakers(self, before: State, edit tx: Tx) {
  is_chair = roles.is_chair(tx.role)

  may_speak = @events.all_changes(before.events, ((number, _), _, row) => {
    row?.what is not some(:acted(_, :comment(_) | :correct(_, _)))
      or is_chair
      or before.gives_a_say(number, tx.user_id)
  })

  kept_speakers = tx.keeps_rule("only a chair or someone who could object comments", may_speak)
  proved require kept_speakers

  correct_own = @events.all_changes(before.events, ((number, _), _, row) => {
    some(:acted(_, :correct(position, _))) = row?.what else return true
    history_rules.is_theirs_to_correct(before.events.get((number, position)), tx.user_id, tx.now)
  })

  kept_corrections =
    tx.keeps_rule("only its writer corrects an entry, and only within 24 hours", correct_own)
  proved require kept_corrections

  // Every way of taking part leaves an entry, so this covers them all.
  notes_activity = @events.all_new_values(
    before.events,
    event => event.person_id(),
    person => {
      id = person else return true
      saved = @maintainers.get(id) else return true
      saved.last_active_at == tx.now
    },
  )
  kept_active = tx.keeps_rule("whoever takes part is recorded as active", notes_activity)
  proved require kept_active
}

fn State.gives_a_say(self, number: Int, id: Str) -> Bool {
  @proposals.get(number) is some(subject)
    and proposal_rules.has_a_say(subject, id, @maintainers.get(id))
}

// ## Nothing is made up

fn State.only_adds_own_entries(self, before: State, tx: Tx) -> Bool {
  @events.all_old_rows(before.events, _ => false)
    and @events.all_new_values(
      before.events,
      event => event.person_id(),
      id => id is none or id == tx.user_id,
    )
}

fn State.has_true_entries(self, before: State, tx: Tx) -> Bool {
  @events.all_changes(before.events, ((number, position), _, _) => {
    @has_true_entry(before, number, position, tx.now)
  })
}

fn State.has_true_entry(self, before: State, number: Int, position: Int, now: Moment) -> Bool {
  event = @events.get((number, position)) else return true
  new = @proposals.get(number) else return false
  before.events.count_under(number) <= position < @events.count_under(number)
    and history_rules.is_true(event, before.proposals.get(number), new, before.maintainers, now)
}

fn State.repeats_no_entry(self, before: State) -> Bool {
  @events.all_changes(before.events, ((number, position), _, _) => {
    not @has_repeat_at(number, before.events.count_under(number), position)
  })
}

fn State.has_repeat_at(self, number: Int, start: Int, position: Int) -> Bool {
  // No change adds more than three entries, and spelling those out keeps each route's proof short.
  claim if result and position <= start + 2 {
    row = @events.row((number, position))
    (position > start and @events.row((number, start)) == row)
      or (position > start + 1 and @events.row((number, position - 1)) == row)
  }

  any earlier in start..position {
    @events.get((number, earlier)) == @events.get((number, position))
  }
}

// ## Nothing is left out

fn State.tells_deeds(self, before: State) -> Bool {
  @proposals.all_changes(before.proposals, (number, _, _) => @tells_deeds_of(before, number))
}

fn State.tells_deeds_of(self, before: State, number: Int) -> Bool {
  new = @proposals.get(number) else return true
  was = before.proposals.get(number) else return @has_new_entry(before, number, :posting)
  history_rules.tells_each_deed(was, new, topic => @has_new_entry(before, number, topic))
}

fn State.tells_milestones(self, before: State, tx: Tx) -> Bool {
  @proposals.all_changes(
    before.proposals,
    (number, _, _) => @tells_milestones_of(before, number, tx.now),
  )
}

fn State.tells_milestones_of(self, before: State, number: Int, now: Moment) -> Bool {
  was = before.proposals.get(number) else return true
  new = @proposals.get(number) else return true
  (start, size) = (before.events.count_under(number), @events.count_under(number))
  has_lapsed = new.outcome is :lapsed(_)
  if has_lapsed
      and (size <= start or @topic_at(number, size - 1) is not some(:milestone(:lapsed))) {
    return false
  }

  end = if has_lapsed { size - 1 } else { size }
  (first, last) =
    (@topic_at(number, start), if end > start { @topic_at(number, end - 1) } else { none })
  history_rules.tells_each_milestone(was, new, before.maintainers, now, first, last)
}

fn State.has_new_entry(self, before: State, number: Int, topic: history_rules.Topic) -> Bool {
  claim result
    or every position in before.events.count_in(:under(number))..@events.count_in(:under(number)) {
      @events.row((number, position)).map(history_rules.topic_of) != topic
    }

  any position in before.events.count_under(number)..@events.count_under(number) {
    @topic_at(number, position) == topic
  }
}

fn State.topic_at(self, number: Int, position: Int) -> history_rules.Topic? {
  history_rules.topic_of(try @events.get((number, position)))
}
