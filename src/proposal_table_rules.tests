// These tests break each rule in proposal_table_rules.stet on purpose. Only old data could seat an
// invitee, so upgrade.tests breaks that one.
import ./history { Happening }
import ./proposal { Outcome }

// ## Rolls

fn broken_by_posting(user_id: Str, tamper: fn(edit Proposal)) -> Text {
  var new = anns_proposal()
  tamper(edit new)
  broken_rule(user_id, db => db.save(new, [:posted(user_id, new.wording)]))
}

test "a proposal opens with the active maintainers, and is never deleted" {
  rule = "a proposal opens with the active maintainers, and is never deleted"
  expect broken_by_posting("ann", _ => {}) == ""
  expect broken_by_posting("bo", _ => {}) == rule
  expect broken_by_posting("ann", new => { _ = new.roll.swap_remove("cy") }) == rule
  expect broken_by_posting("ann", new => { _ = new.endorsers.add("cy") }) == rule
  expect broken_by_posting("ann", new => { new.outcome = :passed(today) }) == rule
  expect broken_by_posting("ann", new => { new.opened_at = today - 1ms }) == rule
  expect broken_by_posting("ann", new => { new.term_ends_at = none }) == rule
  for id in ["bo", "di", "stranger"] {
    expect broken_by_posting("ann", new => { new.roll[id] = :independent }) == rule
  }

  var before = sample_state()
  before.proposals.put(1, anns_proposal())
  expect broken_rule("chair", before, db => db.proposals.remove(1)) == rule
}

test "a roll is fixed when its proposal opens" {
  (rule, was) = ("a roll is fixed when its proposal opens", anns_proposal())
  expect broken_by_editing("chair", was, new => { new.roll["di"] = :independent }) == rule
  expect broken_by_editing("chair", was, new => { new.roll["bo"] = :independent }) == rule
  expect broken_by_editing("chair", was, new => { new.policy.comment_days = 1 }) == rule
}

test "a proposal keeps the term that it has" {
  (rule, was) = ("a proposal keeps the term that it has", anns_proposal())
  other_end: Moment? = each(none, some(today + 24h * 61))
  expect broken_by_editing("chair", was, new => { new.term_ends_at = other_end }) == rule

  var before = sample_state()
  before.terms_began_at = today - 24h
  before.proposals.put(1, Proposal { ..was, term_ends_at: none })
  expect broken_rule("", before, db => db.proposals.put(1, was)) == rule
  expect broken_rule("", before, db => { db.terms_began_at = today }) == rule

  // A start that was cut short left this one without its term.
  var after = copy before, tx = tx_of("")
  for number in begin_terms(edit after, edit tx) { give_term(edit after, edit tx, number) }
  expect after.proposals.get(1)?.term_ends_at == today + 24h * 59
  expect broken_rule("", before, db => { db = copy after }) == ""
}

// ## Reopening

// Bo's concern was live at the lapse, and Cy's had been cleared.
fn state_with_lapse() -> State {
  var db = sample_state()
  cleared = Concern { ..bos_concern(), author_id: "cy", is_live: false }
  concerns = [cleared, Concern { ..bos_concern(), raised_at: today - 1h }]
  db.proposals.put(1, with_term(today, Proposal { ..endorsed_by(["ann"]), concerns }))
  db
}

fn broken_by_reopening(tamper: fn(edit Proposal)) -> Text {
  var tx = tx_of("cy")
  broken_rule("cy", state_with_lapse(), db => {
    expect db.proposals.update(db.reopen(edit tx, 1), new => tamper(edit new))
  })
}

test "a reopening has a lapsed proposal's words and live concerns, and no endorsement" {
  rule = "a reopening has a lapsed proposal's words and live concerns"
  expect broken_by_reopening(_ => {}) == ""
  expect broken_by_reopening(new => new.concerns.clear()) == rule
  expect broken_by_reopening(new => new.concerns.push(copy new.concerns[0])) == rule
  expect broken_by_reopening(new => { new.concerns[0].is_live = false }) == rule
  expect broken_by_reopening(new => { new.concerns[0].is_carried = false }) == rule
  expect broken_by_reopening(new => { new.concerns[0].author_id = "cy" }) == rule
  expect broken_by_reopening(new => { new.concerns[0].text = "Yes." }) == rule
  expect broken_by_reopening(new => { new.concerns[0].raised_at = today }) == rule
  expect broken_by_reopening(new => { new.wording.body = "Nowhere." }) == rule
  expect broken_by_reopening(new => { new.reopened_from = each(2, 3) }) == rule
  expect broken_by_reopening(new => { new.reopened_from = none }).contains("a proposal opens")
  expect broken_by_reopening(new => { _ = new.endorsers.add("ann") }).contains("a proposal opens")
}

test "no proposal is reopened twice" {
  var before = state_with_lapse(), tx = tx_of("cy")
  second = before.proposals.get(before.reopen(edit tx, 1)) else panic("it was saved")
  expect broken_rule("cy", before, db => db.proposals.put(3, second))
    == "no proposal is reopened twice"
  expect broken_by_editing("cy", second, new => { new.reopened_from = none }).contains("is fixed")
}

// ## Taking part

test "people on the roll endorse only for themselves" {
  (rule, was) = ("people on the roll endorse only for themselves", endorsed_by(["cy"]))
  with_majority = endorsed_by(["cy", "bo"], :running(today + 240h))
  told: List<Happening> = [:acted("bo", :endorse), :reached(:period_started(today + 240h))]
  expect broken_by_editing("bo", was, told, new => { new = with_majority }) == ""
  expect broken_by_editing("di", was, new => { _ = new.endorsers.add("di") }) == rule
  meddler = each("ann", "chair")
  expect broken_by_editing(meddler, was, new => { _ = new.endorsers.add("bo") }) == rule
  expect broken_by_editing(meddler, was, new => { new.endorsers = Set() }) == rule
}

test "a concern stands until its author or a chair clears it" {
  rule = "a concern stands until its author or a chair clears it"
  was = Proposal { ..anns_proposal(), concerns: [bos_concern()] }
  id = each("bo", "chair")
  told: List<Happening> = [:acted(id, :clear_concern(0, "Settled."))]
  expect broken_by_editing(id, was, told, new => { new.concerns[0].is_live = false }) == ""
  expect broken_by_editing("ann", was, new => { new.concerns[0].is_live = false }) == rule
  expect broken_by_editing("chair", was, new => { new.concerns[0].text = "Yes." }) == rule
  expect broken_by_editing("chair", was, new => new.concerns.clear()) == rule
  expect broken_by_editing("ann", was, new => new.concerns.push(bos_concern())) == rule
  already_cleared = proposal.Concern { ..bos_concern(), is_live: false }
  expect broken_by_editing("bo", was, new => new.concerns.push(already_cleared)) == rule
  as_if_carried = Concern { ..bos_concern(), is_carried: true }
  expect broken_by_editing("bo", was, new => new.concerns.push(as_if_carried)) == rule
}

fn reword(edit new: Proposal) {
  new.wording.body = "Nowhere."
  new.version += 1
}

test "only its author revises a proposal, and they or a chair withdraw it" {
  (rule, was) =
    ("only its author revises a proposal, and they or a chair withdraw it", anns_proposal())
  revision: Action = :revise(Wording { ..was.wording, body: "Nowhere." })
  expect broken_by_editing("ann", was, [:acted("ann", revision)], reword) == ""
  expect broken_by_editing("chair", was, reword) == rule
  expect broken_by_editing("ann", was, new => { new.wording.body = "Unnoticed." }) == rule
  expect broken_by_editing("ann", endorsed_by(["cy"]), reword).contains("endorse")
  told: List<Happening> = [:acted("chair", :withdraw("Superseded."))]
  expect broken_by_editing("chair", was, told, new => { new.outcome = :withdrawn(today) }) == ""
  expect broken_by_editing("bo", was, new => { new.outcome = :withdrawn(today) }) == rule
}

// ## Passing and lapsing

test "a comment period runs in full, with a majority and no concern" {
  rule = "a comment period runs in full, with a majority and no concern"
  (short, enough) = (endorsed_by(["ann"]), endorsed_by(["ann", "cy"]))
  told: List<Happening> = [:reached(:period_started(today + 240h))]
  expect broken_by_editing("cy", enough, told, new => { new.period = :running(today + 240h) }) == ""
  expect broken_by_editing("cy", enough, new => { new.period = :running(today + 239h) }) == rule
  expect broken_by_editing("cy", enough, new => { new.period = :complete(today) }) == rule
  expect broken_by_editing("cy", short, new => { new.period = :running(today + 240h) }) == rule

  running = endorsed_by(["ann", "cy"], :running(today + 1ms))
  expect broken_by_editing("", running, new => { new.period = :complete(today + 1ms) }) == rule
  expect broken_by_editing("bo", running, new => new.concerns.push(bos_concern())) == rule
}

test "passing takes a majority, two employers and a full period" {
  rule = "passing takes a majority, two employers and a full period"
  ready = endorsed_by(["ann", "cy"], :running(today))
  expect broken_by_editing("", ready, [:reached(:passed)], pass_today) == ""
  expect broken_by_editing("", endorsed_by(["ann", "bo"], :running(today)), pass_today) == rule
  unready = each(
    endorsed_by(["ann", "bo"], :complete(today)),
    endorsed_by(["ann", "cy"], :running(today + 1ms)),
    endorsed_by([]),
  )
  expect broken_by_editing("chair", unready, new => { new.outcome = :passed(today) }) == rule
}

test "an endorsement that comes once the period has run out can't pass a proposal" {
  waiting = endorsed_by(["ann", "bo"], each(:running(today), :complete(today)))
  broken = broken_by_editing("cy", waiting, new => {
    _ = new.endorsers.add("cy")
    pass_today(edit new)
  })

  expect broken == "passing takes a majority, two employers and a full period"
}

test "the rule for passing tells employers apart by itself" {
  (first, second, are_two) = each(
    (Employer.company("Red Hat"), Employer.company("RED\u{200b}HAT"), false),
    (Employer.company("Red Hat"), Employer.independent, true),
    (Employer.independent, Employer.independent, true),
  )
  var ready = endorsed_by(["ann", "cy"], :running(today))
  ready.roll["ann"] = first
  ready.roll["cy"] = second
  broken = broken_by_editing("", ready, [:reached(:passed)], pass_today)
  expect if are_two { broken == "" } else { broken.contains("two employers") }
}

test "a period or a pass that's earned isn't held up" {
  rule = "a period or a pass that's earned isn't held up"
  short = each(endorsed_by(["ann"]), endorsed_by(["ann", "bo"], :complete(today)))
  expect broken_by_editing("cy", short, new => { _ = new.endorsers.add("cy") }) == rule

  running = endorsed_by(["ann", "cy"], :running(today + 1h))
  expect broken_by_editing("chair", running, new => { new.period = :stopped }) == rule
  expect broken_by_editing("chair", running, new => { new.period = :running(today + 240h) }) == rule

  due = endorsed_by(["ann", "cy"], :running(today))
  blocked = Proposal { ..endorsed_by(["ann", "cy"]), concerns: [bos_concern()] }
  expect broken_by_editing("bo", due, new => { new = blocked }) == rule
  expect broken_by_editing("chair", due, new => { new.outcome = :withdrawn(today) }) == rule
}

test "passing takes two employers by the records too" {
  var before = sample_state(), passed = endorsed_by(["ann", "cy"], :running(today))
  before.proposals.put(1, passed)
  before.maintainers.put("cy", active_at(today, :company("ACME")))
  pass_today(edit passed)
  expect broken_rule("", before, db => db.save(passed, [:reached(:passed)]))
    .contains("two employers")
}

test "a change of job counts at once, but not for a period that has ended" {
  var before = sample_state()
  before.maintainers.put("cy", active_at(today, :company("Acme")))
  period: proposal.CommentPeriod = each(:running(today + 1ms), :running(today), :complete(today))
  before.proposals.put(1, endorsed_by(["ann", "cy"], period))
  broken = broken_rule("chair", before, db => {
    db.maintainers.put("cy", active_at(today, :independent))
    db.log_for_chair(:moved(someone("cy"), :company("Acme"), :independent))
  })

  expect if period == :running(today + 1ms) {
    broken == ""
  } else {
    broken.contains("change of job")
  }
}

fn broken_by_lapsing(was: Proposal, at: Moment = today) -> Text {
  broken_by_editing("", was, [:reached(:lapsed)], new => { new.outcome = :lapsed(at) })
}

test "nothing lapses before its term ends, or while a period runs" {
  rule = "nothing lapses before its term ends, or while a period runs"
  expect broken_by_lapsing(with_term(today)) == ""
  expect broken_by_lapsing(with_term(today + 1ms), each(today, today + 1ms)) == rule
  expect broken_by_lapsing(with_term(today - 1h)) == rule
  expect broken_by_lapsing(Proposal { ..anns_proposal(), term_ends_at: none }) == rule

  running = with_term(today - 1h, endorsed_by(["ann", "cy"], :running(today + 1ms)))
  expect broken_by_lapsing(running) == rule
  expect broken_by_editing("", running, new => {
    new.period = :stopped
    new.outcome = :lapsed(today)
  }) == rule
}

test "a lapse that's due isn't put off" {
  (rule, due) = ("a lapse that's due isn't put off", with_term(today))
  expect broken_by_editing("ann", due, new => { new.outcome = :withdrawn(today) }) == rule
  expect broken_by_editing("bo", due, new => {
    new.concerns.push(bos_concern())
    new.outcome = :lapsed(today)
  }) == rule

  running = with_term(today, endorsed_by(["ann", "cy"], :running(today + 1h)))
  expect broken_by_editing("cy", running, new => { new = with_term(today, endorsed_by(["ann"])) })
    == rule

  var before = sample_state()
  before.proposals.put(1, due)
  expect broken_rule("bo", before, db => db.save(due, [:acted("bo", :comment("Wait."))]))
    == entries_rule
  expect broken_rule("chair", before, db => {
    db.maintainers.put("cy", active_at(today, :independent))
    db.log_for_chair(:moved(someone("cy"), :company("Birch"), :independent))
  }).contains("change of job")
}

test "a proposal that's decided never changes" {
  was = Proposal {
    ..anns_proposal(),
    outcome: each(Outcome.withdrawn(today), Outcome.lapsed(today)),
  }

  expect broken_by_editing("chair", was, new => { new.outcome = :open }).contains("never changes")
}

test "a decision or a concern is dated when it happened" {
  (rule, was) = ("a decision or a concern is dated when it happened", anns_proposal())
  wrong = each(today - 1ms, today + 1ms)
  misdated = proposal.Concern { ..bos_concern(), raised_at: wrong }
  expect broken_by_editing("bo", was, new => new.concerns.push(misdated)) == rule
  expect broken_by_editing("ann", was, new => { new.outcome = :withdrawn(wrong) }) == rule
}

test "a pass is dated by its deadline" {
  (rule, deadline) = ("a decision or a concern is dated when it happened", today - 1h)
  at = each(deadline, today)
  passed = Proposal {
    ..endorsed_by(["ann", "bo", "cy"], :complete(deadline)),
    outcome: :passed(at),
  }

  due = endorsed_by(["ann", "bo", "cy"], :running(deadline))
  expect (broken_by_editing("", due, new => { new = passed }) == rule) == (at != deadline)
}
