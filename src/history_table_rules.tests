// These tests break each rule in history_table_rules.stet on purpose.

// ## Histories

test "history is only added to, and in one's own name" {
  event = Event { at: today, what: :acted("ann", :comment("Hello.")) }
  var before = sample_state()
  before.proposals.put(1, anns_proposal())
  before.events.put((1, 0), event)
  expect broken_rule("ann", before, db => {
    db.events.put((1, 1), event)
    db.charge(tx_of("ann"), :one)
  }) == ""

  expect broken_rule("chair", before, db => db.events.put((1, 1), event)).contains("history")
  expect broken_rule("ann", before, db => db.events.remove((1, 0))).contains("history")
}

// Does the deed as the server would, but saves these entries in place of its own.
fn Deed.broken_by_telling(self, entries: [Event]) -> Text {
  broken_rule(@user_id, @state_before(), db => {
    @carry_out(edit db)
    db.events.clear()
    for position, event in entries { db.events.put((1, position), event) }
  })
}

test "each deed goes in the history, with its milestones in order" {
  for sample in sample_deeds() {
    var db = sample.state_before()
    sample.carry_out(edit db)
    expect db.events.all().values() == sample.told
    expect sample.broken_by_telling(sample.told) == ""
  }
}

test "no entry can be left out" {
  deeds_rule = "whatever is done to a proposal goes in its history"
  milestones_rule = "each milestone goes in its proposal's history"
  expect broken_rule("ann", db => db.save(anns_proposal(), [])) == deeds_rule
  expect broken_by_editing("", endorsed_by(["ann", "cy"], :running(today)), pass_today)
    == milestones_rule
  for sample in sample_deeds() {
    for event in sample.told {
      rule = if event.what is :reached(_) { milestones_rule } else { deeds_rule }
      broken = sample.broken_by_telling(sample.told.filter(other => other != event))

      // Without its entry, a comment is no change at all.
      expect broken == if sample.action is :comment(_) { "" } else { rule }
    }
  }
}

test "an entry can't be misdated, repeated or made up" {
  for sample in sample_deeds() {
    for position, event in sample.told {
      var misdated = copy sample.told
      misdated[position].at = event.at - 1ms
      expect sample.broken_by_telling(misdated) == entries_rule
      expect sample.broken_by_telling(sample.told + [event]) == "nothing goes in a history twice"

      // Only a comment leaves its proposal as it was.
      if event.what is :acted(_, :comment(_)) { continue }
      expect broken_rule(sample.user_id, sample.state_before(), db => db.events.put((1, 0), event))
        == entries_rule
    }

    posted_again = Event { at: today, what: :posted(sample.user_id, sample.was.wording) }
    ended_early = Event { at: today + 1h, what: :reached(:period_ended) }
    expect sample.broken_by_telling(sample.told + [posted_again]) == entries_rule
    expect sample.broken_by_telling(sample.told + [ended_early]) == entries_rule
  }
}

test "nor can the entry for a pass" {
  var before = sample_state(), tx = tx_of("")
  before.proposals.put(1, endorsed_by(["ann", "cy"], :running(today - 1h)))
  passed = Event { at: today - 1h, what: :reached(:passed) }
  expect broken_rule("", before, db => db.events.put((1, 0), passed)) == entries_rule

  (position, at, rule) = each(
    (0, passed.at, ""),
    (0, today, entries_rule),
    (1, passed.at, "nothing goes in a history twice"),
  )
  broken = broken_rule("", before, db => {
    catch_up(edit db, edit tx, 1)
    db.events.put((1, position), Event { ..passed, at })
  })

  expect broken == rule
}

test "an entry has the words that were used, and a chair's reason" {
  for sample in sample_deeds() {
    misquoted: Action = match sample.action {
      :raise_concern(_) => :raise_concern("Yes.")
      :revise(_) => :revise(sample.was.wording)
      :clear_concern(position, some(_)) => :clear_concern(position, none)
      else => continue
    }

    var told = copy sample.told
    told[0].what = :acted(sample.user_id, misquoted)
    expect sample.broken_by_telling(told) == entries_rule
  }
}

test "an entry goes at the end of a history that exists" {
  remark = deed("ann", anns_proposal(), :comment("Hello."))
  key = each((1, -1), (1, 1), (2, 0))
  expect broken_rule("ann", remark.state_before(), db => db.events.put(key, remark.told[0]))
    == entries_rule
}

// ## Who is in them

fn broken_by_correcting(user_id: Str, before: State, position: Int) -> Text {
  correction = Event { at: today, what: :acted(user_id, :correct(position, "Not so.")) }
  broken_rule(user_id, before, db => {
    db.events.put((1, db.events.count_under(1)), correction)
    db.charge(tx_of(user_id), :one)
  })
}

test "only a current maintainer or someone on the roll objects, and a chair can also comment" {
  var before = sample_state()
  before.maintainers.put("di", active_at(today, :independent))
  for id in ["bo", "ed"] {
    before.maintainers.put(id, Maintainer { ..active_at(today, :independent), is_retired: true })
  }

  before.proposals.put(1, anns_proposal())
  id = each("bo", "di", "ed", "newcomer", "chair", "")
  new = Proposal {
    ..anns_proposal(),
    concerns: [proposal.Concern { ..bos_concern(), author_id: id }],
  }

  broken = broken_rule(id, before, db => db.save(new, [:acted(id, :raise_concern("No."))]))
  expect if id is "bo" | "di" { broken == "" } else { broken.contains("raises a concern") }

  silenced = broken_rule(id, before, db => db.save(anns_proposal(), [:acted(id, :comment("Hi."))]))
  expect if id is "bo" | "di" | "chair" { silenced == "" } else { silenced.contains("comments") }

  before.events.put((1, 0), Event { at: today, what: :acted(id, :comment("Hi.")) })
  expect broken_by_correcting(id, before, 0) == silenced
}

test "only its writer corrects an entry, and only within 24 hours" {
  rule = "only its writer corrects an entry, and only within 24 hours"
  action: Action = each(:comment("So."), :clear_concern(0, "So."))
  in_time = state_with_entry(action, today - 24h + 1ms)
  expect broken_by_correcting("bo", in_time, 0) == ""
  expect broken_by_correcting("bo", state_with_entry(action, today - 24h), 0) == rule
  for id in ["ann", "chair"] { expect broken_by_correcting(id, in_time, 0) == rule }
  for position in [-1, 1] { expect broken_by_correcting("bo", in_time, position) == rule }

  // Correcting a correction would extend the 24 hours.
  fixed: [Action] = [:raise_concern("So."), :correct(0, "So."), :clear_concern(0, none), :endorse]
  for other in fixed {
    expect broken_by_correcting("bo", state_with_entry(other), 0) == rule
  }
}

test "a correction isn't free, nor made to a proposal that's decided or due to be" {
  correction = Event { at: today, what: :acted("bo", :correct(0, "Not so.")) }
  expect broken_rule(
    "bo",
    state_with_entry(:comment("So.")),
    db => db.events.put((1, 1), correction),
  ) == "what someone adds comes out of their allowance"

  closed = each(
    Proposal { ..anns_proposal(), outcome: :withdrawn(today) },
    with_term(today),
    endorsed_by(["ann", "cy"], :running(today)),
  )
  expect broken_by_correcting("bo", state_with_entry(:comment("So."), today, closed), 0)
    == entries_rule
}

test "whoever takes part is recorded as active" {
  for sample in sample_deeds() {
    var before = sample.state_before()
    var stale = before.maintainers.get(sample.user_id) else continue
    stale.last_active_at = today - 1h
    before.maintainers.put(sample.user_id, stale)
    expect broken_rule(sample.user_id, before, db => sample.carry_out(edit db)) == ""

    broken = broken_rule(sample.user_id, before, db => {
      sample.carry_out(edit db)
      db.maintainers.put(sample.user_id, stale)
    })

    expect broken == "whoever takes part is recorded as active"
  }
}
