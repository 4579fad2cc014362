// These tests break each rule in rules.stet on purpose. The mutations never do, so nothing else
// would notice if a rule were weakened or removed.
import ./history { Happening }
import ./proposal { Outcome }

const today = Moment.epoch() + 24h * 1_000

// Ann and Bo work for Acme, and Cy for Birch. Di, who is independent, has been away for years.
fn sample_state() -> State {
  var sample = State {}
  sample.maintainers.put("ann", active_at(today, :company("Acme")))
  sample.maintainers.put("bo", active_at(today, :company("Acme")))
  sample.maintainers.put("cy", active_at(today, :company("Birch")))
  sample.maintainers.put("di", active_at(Moment.epoch(), :independent))
  sample
}

fn active_at(last_active_at: Moment, employer: Employer) -> Maintainer {
  Maintainer { employer, last_active_at }
}

fn tx_of(user_id: Str) -> Tx {
  role: Role = if user_id == "chair" { :chair } else { :member }
  saved_state.fake_tx(user_id, today, role.rank())
}

// Returns the name of the rule that the edit breaks, or "" if `user_id` may make it.
fn broken_rule(user_id: Str, before: State = sample_state(), make_edit: fn(edit State)) -> Text {
  var after = copy before, tx = tx_of(user_id)
  make_edit(edit after)
  saved_state.run_rules(before, after, edit tx)
  if tx.broken_rule is some(rule) { "{rule.text()}" } else { "" }
}

fn State.log_for_chair(edit self, change: Change) { @add_to_log(tx_of("chair"), change) }

fn someone(id: Str) -> Named { Named { id, name: "Someone" } }

test "only a chair can set someone else's name" {
  expect broken_rule(each("ann", "chair"), db => db.names.put("ann", "Ann")) == ""
  expect broken_rule("bo", db => db.names.put("ann", "Ann")).contains("someone else's name")
}

test "no maintainer or chair takes another's name" {
  var before = sample_state()
  for (id, name) in [("bo", "Bo"), ("cy", "Cy"), ("ed", "CY")] { before.names.put(id, name) }
  rule = "no maintainer or chair takes another's name"
  expect broken_rule("bo", before, db => db.names.put("bo", "c y.")) == rule
  expect broken_rule(
    "chair",
    before,
    db => db.maintainers.put("ed", active_at(today, :independent)),
  ) == rule
  expect broken_rule("ed", before, db => db.set_name(tx_of("ed"), "ed", "Bo")) == ""
}

test "people choose for themselves whether to get mail" {
  expect broken_rule("ann", db => db.wants_mail.put("ann", false)) == ""
  expect broken_rule("chair", db => db.wants_mail.put("ann", false)).contains("mail")
}

test "the list of chairs follows their accounts" {
  expect broken_rule("chair", db => db.chairs.put("ann", ())).contains("list of chairs")
}

test "only a chair admits or retires a maintainer, or records an employer" {
  (id, row, change) = each(
    ("ed", active_at(today, :independent), Change.admitted(someone("ed"), :independent)),
    (
      "ann",
      active_at(today, :independent),
      Change.moved(someone("ann"), :company("Acme"), :independent),
    ),
    (
      "bo",
      Maintainer { ..active_at(today, :company("Acme")), is_retired: true },
      Change.retired(someone("bo")),
    ),
  )
  expect broken_rule("chair", db => {
    db.maintainers.put(id, row)
    db.log_for_chair(change)
  }) == ""

  expect broken_rule(each("ann", "ed"), db => db.maintainers.put(id, row))
    .contains("only a chair admits")
}

test "nobody's activity is made up or erased" {
  (back, postdated) = (active_at(today, :independent), active_at(today + 1h, :independent))
  expect broken_rule("di", db => db.maintainers.put("di", back)) == ""
  expect broken_rule(each("ann", "chair"), db => db.maintainers.put("di", back))
    .contains("activity")
  expect broken_rule("di", db => db.maintainers.put("di", postdated)).contains("activity")
  expect broken_rule("chair", db => db.maintainers.remove("ann")).contains("activity")
}

test "being admitted or reinstated counts as activity" {
  var before = sample_state(), long_away = active_at(Moment.epoch(), :independent)
  before.maintainers.put("di", Maintainer { ..long_away, is_retired: true })
  (id, change) = each(
    ("di", Change.reinstated(someone("di"))),
    ("ed", Change.admitted(someone("ed"), :independent)),
  )
  expect broken_rule("chair", before, db => db.maintainers.put(id, long_away)).contains("activity")
  expect broken_rule("chair", before, db => {
    db.maintainers.put(id, active_at(today, :independent))
    db.log_for_chair(change)
  }) == ""
}

test "only an invitee is listed as invited, and only they accept, which counts as activity" {
  away = active_at(Moment.epoch(), :independent)
  invitee = Maintainer { ..away, is_invited: true }
  expect broken_rule("chair", db => db.maintainers.put("di", invitee)).contains("only an invitee")

  var before = sample_state()
  before.maintainers.put("di", invitee)
  joined = active_at(today, :independent)
  expect broken_rule("di", before, db => db.maintainers.put("di", joined)) == ""
  expect broken_rule("di", before, db => db.maintainers.put("di", away)).contains("activity")
  expect broken_rule("chair", before, db => db.maintainers.put("di", joined)).contains("activity")
}

test "only a chair changes the time limits" {
  expect broken_rule("chair", db => db.set_policy(tx_of("chair"), Policy {
    ..usual_policy,
    comment_days: 1,
  })) == ""

  expect broken_rule("ann", db => { db.policy.comment_days = 1 }).contains("time limits")
}

// ## Proposals

fn anns_proposal() -> Proposal {
  var roll: proposal.Roll = Map()
  roll["ann"] = :company("Acme")
  roll["bo"] = :company("Acme")
  roll["cy"] = :company("Birch")
  wording = Wording { title: "Use tabs", body: "Everywhere." }
  Proposal {
    author_id: "ann",
    opened_at: today,
    policy: usual_policy,
    term_ends_at: today + 24h * 60,
    roll,
    wording,
  }
}

fn broken_by_posting(user_id: Str, tamper: fn(edit Proposal)) -> Text {
  var new = anns_proposal()
  tamper(edit new)
  broken_rule(user_id, db => db.save(new, [:posted(user_id, new.wording)]))
}

fn broken_by_editing(
  user_id: Str,
  was: Proposal,
  told: [Happening] = [],
  tamper: fn(edit Proposal),
) -> Text {
  var before = sample_state(), new = copy was
  before.proposals.put(1, was)
  tamper(edit new)
  broken_rule(user_id, before, db => db.save(new, told))
}

fn State.save(edit self, new: Proposal, told: [Happening]) {
  @proposals.put(1, new)
  for position, what in told {
    @events.put((1, position), Event { at: today, what })
    if what is :posted(id, _) { @charge(tx_of(id), :one) }
    if what is :acted(id, action) { @charge(tx_of(id), actions.cost_of(new, id, action)) }
  }
}

test "a proposal opens with the active maintainers, and is never deleted" {
  rule = "a proposal opens with the active maintainers, and is never deleted"
  expect broken_by_posting("ann", _ => {}) == ""
  expect broken_by_posting("bo", _ => {}) == rule
  expect broken_by_posting("ann", new => { _ = new.roll.swap_remove("cy") }) == rule
  expect broken_by_posting("ann", new => { _ = new.endorsers.add("cy") }) == rule
  expect broken_by_posting("ann", new => { new.outcome = :passed(today) }) == rule
  expect broken_by_posting("ann", new => { new.opened_at = today - 1ms }) == rule
  expect broken_by_posting("ann", new => { new.term_ends_at = none }) == rule
  for id in ["bo", "di", "stranger"] {
    expect broken_by_posting("ann", new => { new.roll[id] = :independent }) == rule
  }

  var before = sample_state()
  before.proposals.put(1, anns_proposal())
  expect broken_rule("chair", before, db => db.proposals.remove(1)) == rule
}

test "a roll is fixed when its proposal opens" {
  (rule, was) = ("a roll is fixed when its proposal opens", anns_proposal())
  expect broken_by_editing("chair", was, new => { new.roll["di"] = :independent }) == rule
  expect broken_by_editing("chair", was, new => { new.roll["bo"] = :independent }) == rule
  expect broken_by_editing("chair", was, new => { new.policy.comment_days = 1 }) == rule
}

test "a proposal keeps the term that it has" {
  (rule, was) = ("a proposal keeps the term that it has", anns_proposal())
  other_end: Moment? = each(none, some(today + 24h * 61))
  expect broken_by_editing("chair", was, new => { new.term_ends_at = other_end }) == rule

  var before = sample_state()
  before.terms_began_at = today - 24h
  before.proposals.put(1, Proposal { ..was, term_ends_at: none })
  expect broken_rule("", before, db => db.proposals.put(1, was)) == rule
  expect broken_rule("", before, db => { db.terms_began_at = today }) == rule

  // A start that was cut short left this one without its term.
  var after = copy before, tx = tx_of("")
  for number in begin_terms(edit after, edit tx) { give_term(edit after, edit tx, number) }
  expect after.proposals.get(1)?.term_ends_at == today + 24h * 59
  expect broken_rule("", before, db => { db = copy after }) == ""
}

fn endorsed_by(ids: [Text], period: proposal.CommentPeriod = :stopped) -> Proposal {
  Proposal { ..anns_proposal(), endorsers: Set.of(ids), period }
}

fn bos_concern() -> proposal.Concern {
  proposal.Concern { author_id: "bo", text: "No.", raised_at: today }
}

test "people on the roll endorse only for themselves" {
  (rule, was) = ("people on the roll endorse only for themselves", endorsed_by(["cy"]))
  with_majority = endorsed_by(["cy", "bo"], :running(today + 240h))
  told: List<Happening> = [:acted("bo", :endorse), :reached(:period_started(today + 240h))]
  expect broken_by_editing("bo", was, told, new => { new = with_majority }) == ""
  expect broken_by_editing("di", was, new => { _ = new.endorsers.add("di") }) == rule
  meddler = each("ann", "chair")
  expect broken_by_editing(meddler, was, new => { _ = new.endorsers.add("bo") }) == rule
  expect broken_by_editing(meddler, was, new => { new.endorsers = Set() }) == rule
}

test "a concern stands until its author or a chair clears it" {
  rule = "a concern stands until its author or a chair clears it"
  was = Proposal { ..anns_proposal(), concerns: [bos_concern()] }
  id = each("bo", "chair")
  told: List<Happening> = [:acted(id, :clear_concern(0, "Settled."))]
  expect broken_by_editing(id, was, told, new => { new.concerns[0].is_live = false }) == ""
  expect broken_by_editing("ann", was, new => { new.concerns[0].is_live = false }) == rule
  expect broken_by_editing("chair", was, new => { new.concerns[0].text = "Yes." }) == rule
  expect broken_by_editing("chair", was, new => new.concerns.clear()) == rule
  expect broken_by_editing("ann", was, new => new.concerns.push(bos_concern())) == rule
  already_cleared = proposal.Concern { ..bos_concern(), is_live: false }
  expect broken_by_editing("bo", was, new => new.concerns.push(already_cleared)) == rule
  as_if_carried = Concern { ..bos_concern(), is_carried: true }
  expect broken_by_editing("bo", was, new => new.concerns.push(as_if_carried)) == rule
}

test "only a current maintainer or someone on the roll objects, and a chair can also comment" {
  var before = sample_state()
  before.maintainers.put("di", active_at(today, :independent))
  for id in ["bo", "ed"] {
    before.maintainers.put(id, Maintainer { ..active_at(today, :independent), is_retired: true })
  }

  before.proposals.put(1, anns_proposal())
  id = each("bo", "di", "ed", "newcomer", "chair", "")
  new = Proposal {
    ..anns_proposal(),
    concerns: [proposal.Concern { ..bos_concern(), author_id: id }],
  }

  broken = broken_rule(id, before, db => db.save(new, [:acted(id, :raise_concern("No."))]))
  expect if id is "bo" | "di" { broken == "" } else { broken.contains("raises a concern") }

  silenced = broken_rule(id, before, db => db.save(anns_proposal(), [:acted(id, :comment("Hi."))]))
  expect if id is "bo" | "di" | "chair" { silenced == "" } else { silenced.contains("comments") }

  before.events.put((1, 0), Event { at: today, what: :acted(id, :comment("Hi.")) })
  expect broken_by_correcting(id, before, 0) == silenced
}

fn broken_by_correcting(user_id: Str, before: State, position: Int) -> Text {
  correction = Event { at: today, what: :acted(user_id, :correct(position, "Not so.")) }
  broken_rule(user_id, before, db => {
    db.events.put((1, db.events.count_under(1)), correction)
    db.charge(tx_of(user_id), :one)
  })
}

// Proposal 1's history has just this deed of Bo's.
fn state_with_entry(
  action: Action,
  at: Moment = today,
  subject: Proposal = anns_proposal(),
) -> State {
  var db = sample_state()
  db.proposals.put(1, subject)
  db.events.put((1, 0), Event { at, what: :acted("bo", action) })
  db
}

test "only its writer corrects an entry, and only within 24 hours" {
  rule = "only its writer corrects an entry, and only within 24 hours"
  action: Action = each(:comment("So."), :clear_concern(0, "So."))
  in_time = state_with_entry(action, today - 24h + 1ms)
  expect broken_by_correcting("bo", in_time, 0) == ""
  expect broken_by_correcting("bo", state_with_entry(action, today - 24h), 0) == rule
  for id in ["ann", "chair"] { expect broken_by_correcting(id, in_time, 0) == rule }
  for position in [-1, 1] { expect broken_by_correcting("bo", in_time, position) == rule }

  // Correcting a correction would extend the 24 hours.
  fixed: [Action] = [:raise_concern("So."), :correct(0, "So."), :clear_concern(0, none), :endorse]
  for other in fixed {
    expect broken_by_correcting("bo", state_with_entry(other), 0) == rule
  }
}

test "a correction is taken until the last instant of the 24 hours, and no later" {
  age = each(0ms, 24h - 1ms, 24h, 24h * 9_000)
  var db = state_with_entry(:comment("So."), today - age), tx = tx_of("bo")
  is_taken = {
    db.act(edit tx, 1, :correct(0, "Not so."))
    true
  } catch _ {
    false
  }

  expect is_taken == (age < 24h)
}

test "a correction isn't free, nor made to a proposal that's decided or due to be" {
  correction = Event { at: today, what: :acted("bo", :correct(0, "Not so.")) }
  expect broken_rule(
    "bo",
    state_with_entry(:comment("So.")),
    db => db.events.put((1, 1), correction),
  ) == "what someone adds comes out of their allowance"

  closed = each(
    Proposal { ..anns_proposal(), outcome: :withdrawn(today) },
    with_term(today),
    endorsed_by(["ann", "cy"], :running(today)),
  )
  expect broken_by_correcting("bo", state_with_entry(:comment("So."), today, closed), 0)
    == entries_rule
}

test "a comment period runs in full, with a majority and no concern" {
  rule = "a comment period runs in full, with a majority and no concern"
  (short, enough) = (endorsed_by(["ann"]), endorsed_by(["ann", "cy"]))
  told: List<Happening> = [:reached(:period_started(today + 240h))]
  expect broken_by_editing("cy", enough, told, new => { new.period = :running(today + 240h) }) == ""
  expect broken_by_editing("cy", enough, new => { new.period = :running(today + 239h) }) == rule
  expect broken_by_editing("cy", enough, new => { new.period = :complete(today) }) == rule
  expect broken_by_editing("cy", short, new => { new.period = :running(today + 240h) }) == rule

  running = endorsed_by(["ann", "cy"], :running(today + 1ms))
  expect broken_by_editing("", running, new => { new.period = :complete(today + 1ms) }) == rule
  expect broken_by_editing("bo", running, new => new.concerns.push(bos_concern())) == rule
}

fn pass_today(edit new: Proposal) {
  new.period = :complete(today)
  new.outcome = :passed(today)
}

test "passing takes a majority, two employers and a full period" {
  rule = "passing takes a majority, two employers and a full period"
  ready = endorsed_by(["ann", "cy"], :running(today))
  expect broken_by_editing("", ready, [:reached(:passed)], pass_today) == ""
  expect broken_by_editing("", endorsed_by(["ann", "bo"], :running(today)), pass_today) == rule
  unready = each(
    endorsed_by(["ann", "bo"], :complete(today)),
    endorsed_by(["ann", "cy"], :running(today + 1ms)),
    endorsed_by([]),
  )
  expect broken_by_editing("chair", unready, new => { new.outcome = :passed(today) }) == rule
}

test "an endorsement that comes once the period has run out can't pass a proposal" {
  waiting = endorsed_by(["ann", "bo"], each(:running(today), :complete(today)))
  broken = broken_by_editing("cy", waiting, new => {
    _ = new.endorsers.add("cy")
    pass_today(edit new)
  })

  expect broken == "passing takes a majority, two employers and a full period"
}

test "the rule for passing tells employers apart by itself" {
  (first, second, are_two) = each(
    (Employer.company("Red Hat"), Employer.company("RED\u{200b}HAT"), false),
    (Employer.company("Red Hat"), Employer.independent, true),
    (Employer.independent, Employer.independent, true),
  )
  var ready = endorsed_by(["ann", "cy"], :running(today))
  ready.roll["ann"] = first
  ready.roll["cy"] = second
  broken = broken_by_editing("", ready, [:reached(:passed)], pass_today)
  expect if are_two { broken == "" } else { broken.contains("two employers") }
}

test "a period or a pass that's earned isn't held up" {
  rule = "a period or a pass that's earned isn't held up"
  short = each(endorsed_by(["ann"]), endorsed_by(["ann", "bo"], :complete(today)))
  expect broken_by_editing("cy", short, new => { _ = new.endorsers.add("cy") }) == rule

  running = endorsed_by(["ann", "cy"], :running(today + 1h))
  expect broken_by_editing("chair", running, new => { new.period = :stopped }) == rule
  expect broken_by_editing("chair", running, new => { new.period = :running(today + 240h) }) == rule

  due = endorsed_by(["ann", "cy"], :running(today))
  blocked = Proposal { ..endorsed_by(["ann", "cy"]), concerns: [bos_concern()] }
  expect broken_by_editing("bo", due, new => { new = blocked }) == rule
  expect broken_by_editing("chair", due, new => { new.outcome = :withdrawn(today) }) == rule
}

test "passing takes two employers by the records too" {
  var before = sample_state(), passed = endorsed_by(["ann", "cy"], :running(today))
  before.proposals.put(1, passed)
  before.maintainers.put("cy", active_at(today, :company("ACME")))
  pass_today(edit passed)
  expect broken_rule("", before, db => db.save(passed, [:reached(:passed)]))
    .contains("two employers")
}

test "a change of job counts at once, but not for a period that has ended" {
  var before = sample_state()
  before.maintainers.put("cy", active_at(today, :company("Acme")))
  period: proposal.CommentPeriod = each(:running(today + 1ms), :running(today), :complete(today))
  before.proposals.put(1, endorsed_by(["ann", "cy"], period))
  broken = broken_rule("chair", before, db => {
    db.maintainers.put("cy", active_at(today, :independent))
    db.log_for_chair(:moved(someone("cy"), :company("Acme"), :independent))
  })

  expect if period == :running(today + 1ms) {
    broken == ""
  } else {
    broken.contains("change of job")
  }
}

fn with_term(ends_at: Moment, was: Proposal = anns_proposal()) -> Proposal {
  Proposal { ..was, term_ends_at: ends_at }
}

fn broken_by_lapsing(was: Proposal, at: Moment = today) -> Text {
  broken_by_editing("", was, [:reached(:lapsed)], new => { new.outcome = :lapsed(at) })
}

test "nothing lapses before its term ends, or while a period runs" {
  rule = "nothing lapses before its term ends, or while a period runs"
  expect broken_by_lapsing(with_term(today)) == ""
  expect broken_by_lapsing(with_term(today + 1ms), each(today, today + 1ms)) == rule
  expect broken_by_lapsing(with_term(today - 1h)) == rule
  expect broken_by_lapsing(Proposal { ..anns_proposal(), term_ends_at: none }) == rule

  running = with_term(today - 1h, endorsed_by(["ann", "cy"], :running(today + 1ms)))
  expect broken_by_lapsing(running) == rule
  expect broken_by_editing("", running, new => {
    new.period = :stopped
    new.outcome = :lapsed(today)
  }) == rule
}

test "a lapse that's due isn't put off" {
  (rule, due) = ("a lapse that's due isn't put off", with_term(today))
  expect broken_by_editing("ann", due, new => { new.outcome = :withdrawn(today) }) == rule
  expect broken_by_editing("bo", due, new => {
    new.concerns.push(bos_concern())
    new.outcome = :lapsed(today)
  }) == rule

  running = with_term(today, endorsed_by(["ann", "cy"], :running(today + 1h)))
  expect broken_by_editing("cy", running, new => { new = with_term(today, endorsed_by(["ann"])) })
    == rule

  var before = sample_state()
  before.proposals.put(1, due)
  expect broken_rule("bo", before, db => db.save(due, [:acted("bo", :comment("Wait."))]))
    == entries_rule
  expect broken_rule("chair", before, db => {
    db.maintainers.put("cy", active_at(today, :independent))
    db.log_for_chair(:moved(someone("cy"), :company("Birch"), :independent))
  }).contains("change of job")
}

test "a proposal that's decided never changes" {
  was = Proposal {
    ..anns_proposal(),
    outcome: each(Outcome.withdrawn(today), Outcome.lapsed(today)),
  }

  expect broken_by_editing("chair", was, new => { new.outcome = :open }).contains("never changes")
}

test "a decision or a concern is dated when it happened" {
  (rule, was) = ("a decision or a concern is dated when it happened", anns_proposal())
  wrong = each(today - 1ms, today + 1ms)
  misdated = proposal.Concern { ..bos_concern(), raised_at: wrong }
  expect broken_by_editing("bo", was, new => new.concerns.push(misdated)) == rule
  expect broken_by_editing("ann", was, new => { new.outcome = :withdrawn(wrong) }) == rule
}

test "a pass is dated by its deadline" {
  (rule, deadline) = ("a decision or a concern is dated when it happened", today - 1h)
  at = each(deadline, today)
  passed = Proposal {
    ..endorsed_by(["ann", "bo", "cy"], :complete(deadline)),
    outcome: :passed(at),
  }

  due = endorsed_by(["ann", "bo", "cy"], :running(deadline))
  expect (broken_by_editing("", due, new => { new = passed }) == rule) == (at != deadline)
}

test "history is only added to, and in one's own name" {
  event = Event { at: today, what: :acted("ann", :comment("Hello.")) }
  var before = sample_state()
  before.proposals.put(1, anns_proposal())
  before.events.put((1, 0), event)
  expect broken_rule("ann", before, db => {
    db.events.put((1, 1), event)
    db.charge(tx_of("ann"), :one)
  }) == ""

  expect broken_rule("chair", before, db => db.events.put((1, 1), event)).contains("history")
  expect broken_rule("ann", before, db => db.events.remove((1, 0))).contains("history")
}

fn reword(edit new: Proposal) {
  new.wording.body = "Nowhere."
  new.version += 1
}

test "only its author revises a proposal, and they or a chair withdraw it" {
  (rule, was) =
    ("only its author revises a proposal, and they or a chair withdraw it", anns_proposal())
  revision: Action = :revise(Wording { ..was.wording, body: "Nowhere." })
  expect broken_by_editing("ann", was, [:acted("ann", revision)], reword) == ""
  expect broken_by_editing("chair", was, reword) == rule
  expect broken_by_editing("ann", was, new => { new.wording.body = "Unnoticed." }) == rule
  expect broken_by_editing("ann", endorsed_by(["cy"]), reword).contains("endorse")
  told: List<Happening> = [:acted("chair", :withdraw("Superseded."))]
  expect broken_by_editing("chair", was, told, new => { new.outcome = :withdrawn(today) }) == ""
  expect broken_by_editing("bo", was, new => { new.outcome = :withdrawn(today) }) == rule
}

// ## Reopening

// Bo's concern was live at the lapse, and Cy's had been cleared.
fn state_with_lapse() -> State {
  var db = sample_state()
  cleared = Concern { ..bos_concern(), author_id: "cy", is_live: false }
  concerns = [cleared, Concern { ..bos_concern(), raised_at: today - 1h }]
  db.proposals.put(1, with_term(today, Proposal { ..endorsed_by(["ann"]), concerns }))
  db
}

fn broken_by_reopening(tamper: fn(edit Proposal)) -> Text {
  var tx = tx_of("cy")
  broken_rule("cy", state_with_lapse(), db => {
    expect db.proposals.update(db.reopen(edit tx, 1), new => tamper(edit new))
  })
}

test "a reopening has a lapsed proposal's words and live concerns, and no endorsement" {
  rule = "a reopening has a lapsed proposal's words and live concerns"
  expect broken_by_reopening(_ => {}) == ""
  expect broken_by_reopening(new => new.concerns.clear()) == rule
  expect broken_by_reopening(new => new.concerns.push(copy new.concerns[0])) == rule
  expect broken_by_reopening(new => { new.concerns[0].is_live = false }) == rule
  expect broken_by_reopening(new => { new.concerns[0].is_carried = false }) == rule
  expect broken_by_reopening(new => { new.concerns[0].author_id = "cy" }) == rule
  expect broken_by_reopening(new => { new.concerns[0].text = "Yes." }) == rule
  expect broken_by_reopening(new => { new.concerns[0].raised_at = today }) == rule
  expect broken_by_reopening(new => { new.wording.body = "Nowhere." }) == rule
  expect broken_by_reopening(new => { new.reopened_from = each(2, 3) }) == rule
  expect broken_by_reopening(new => { new.reopened_from = none }).contains("a proposal opens")
  expect broken_by_reopening(new => { _ = new.endorsers.add("ann") }).contains("a proposal opens")
}

test "no proposal is reopened twice" {
  var before = state_with_lapse(), tx = tx_of("cy")
  second = before.proposals.get(before.reopen(edit tx, 1)) else panic("it was saved")
  expect broken_rule("cy", before, db => db.proposals.put(3, second))
    == "no proposal is reopened twice"
  expect broken_by_editing("cy", second, new => { new.reopened_from = none }).contains("is fixed")
}

// ## Histories

// `told` is what should go in the history.
data Deed { user_id: Text, was: Proposal, action: Action, told: List<Event> }

// Between them, these have every action, and every milestone but a pass.
fn sample_deeds() -> List<Deed> {
  (fresh, running) = (anns_proposal(), endorsed_by(["ann", "cy"], :running(today + 1h)))
  blocked = Proposal { ..endorsed_by(["ann", "cy"]), concerns: [bos_concern()] }
  started: history.Milestone = :period_started(today + 240h)
  var late = deed("cy", endorsed_by(["ann", "bo"], :running(today - 1h)), :endorse, started)
  late.told.insert(0, Event { at: today - 1h, what: :reached(:period_ended) })
  var fatal = deed("di", with_term(today - 1h, running), :raise_concern("No."), :period_stopped)
  fatal.told.push(Event { at: today, what: :reached(:lapsed) })
  [
    deed("cy", endorsed_by(["ann"]), :endorse, started),
    deed("cy", running, :take_back, :period_stopped),
    deed("di", running, :comment("Hello.")),
    deed("di", running, :raise_concern("No."), :period_stopped),
    deed("bo", blocked, :clear_concern(0, none), started),
    deed("chair", blocked, :clear_concern(0, "Settled."), started),
    deed("ann", running, :revise(Wording { ..fresh.wording, body: "Nowhere." }), :period_stopped),
    deed("ann", running, :withdraw("Never mind.")),
    late,
    fatal,
  ]
}

fn deed(user_id: Str, was: Proposal, action: Action, milestone: history.Milestone? = none) -> Deed {
  var told: List<Event> = [Event { at: today, what: :acted(user_id, action) }]
  if milestone is some(reached) { told.push(Event { at: today, what: :reached(reached) }) }
  Deed { user_id, was, action, told }
}

fn Deed.state_before(self) -> State {
  var before = sample_state()
  before.proposals.put(1, @was)
  before
}

fn Deed.carry_out(self, edit db: State) {
  var tx = tx_of(@user_id)
  db.act(edit tx, 1, @action)
}

// Does the deed as the server would, but saves these entries in place of its own.
fn Deed.broken_by_telling(self, entries: [Event]) -> Text {
  broken_rule(@user_id, @state_before(), db => {
    @carry_out(edit db)
    db.events.clear()
    for position, event in entries { db.events.put((1, position), event) }
  })
}

const entries_rule = "each new entry in a history comes last, and is true"

test "each deed goes in the history, with its milestones in order" {
  for sample in sample_deeds() {
    var db = sample.state_before()
    sample.carry_out(edit db)
    expect db.events.all().values() == sample.told
    expect sample.broken_by_telling(sample.told) == ""
  }
}

test "no entry can be left out" {
  deeds_rule = "whatever is done to a proposal goes in its history"
  milestones_rule = "each milestone goes in its proposal's history"
  expect broken_rule("ann", db => db.save(anns_proposal(), [])) == deeds_rule
  expect broken_by_editing("", endorsed_by(["ann", "cy"], :running(today)), pass_today)
    == milestones_rule
  for sample in sample_deeds() {
    for event in sample.told {
      rule = if event.what is :reached(_) { milestones_rule } else { deeds_rule }
      broken = sample.broken_by_telling(sample.told.filter(other => other != event))

      // Without its entry, a comment is no change at all.
      expect broken == if sample.action is :comment(_) { "" } else { rule }
    }
  }
}

test "an entry can't be misdated, repeated or made up" {
  for sample in sample_deeds() {
    for position, event in sample.told {
      var misdated = copy sample.told
      misdated[position].at = event.at - 1ms
      expect sample.broken_by_telling(misdated) == entries_rule
      expect sample.broken_by_telling(sample.told + [event]) == "nothing goes in a history twice"

      // Only a comment leaves its proposal as it was.
      if event.what is :acted(_, :comment(_)) { continue }
      expect broken_rule(sample.user_id, sample.state_before(), db => db.events.put((1, 0), event))
        == entries_rule
    }

    posted_again = Event { at: today, what: :posted(sample.user_id, sample.was.wording) }
    ended_early = Event { at: today + 1h, what: :reached(:period_ended) }
    expect sample.broken_by_telling(sample.told + [posted_again]) == entries_rule
    expect sample.broken_by_telling(sample.told + [ended_early]) == entries_rule
  }
}

test "nor can the entry for a pass" {
  var before = sample_state(), tx = tx_of("")
  before.proposals.put(1, endorsed_by(["ann", "cy"], :running(today - 1h)))
  passed = Event { at: today - 1h, what: :reached(:passed) }
  expect broken_rule("", before, db => db.events.put((1, 0), passed)) == entries_rule

  (position, at, rule) = each(
    (0, passed.at, ""),
    (0, today, entries_rule),
    (1, passed.at, "nothing goes in a history twice"),
  )
  broken = broken_rule("", before, db => {
    catch_up(edit db, edit tx, 1)
    db.events.put((1, position), Event { ..passed, at })
  })

  expect broken == rule
}

test "an entry has the words that were used, and a chair's reason" {
  for sample in sample_deeds() {
    misquoted: Action = match sample.action {
      :raise_concern(_) => :raise_concern("Yes.")
      :revise(_) => :revise(sample.was.wording)
      :clear_concern(position, some(_)) => :clear_concern(position, none)
      else => continue
    }

    var told = copy sample.told
    told[0].what = :acted(sample.user_id, misquoted)
    expect sample.broken_by_telling(told) == entries_rule
  }
}

test "whoever takes part is recorded as active" {
  for sample in sample_deeds() {
    var before = sample.state_before()
    var stale = before.maintainers.get(sample.user_id) else continue
    stale.last_active_at = today - 1h
    before.maintainers.put(sample.user_id, stale)
    expect broken_rule(sample.user_id, before, db => sample.carry_out(edit db)) == ""

    broken = broken_rule(sample.user_id, before, db => {
      sample.carry_out(edit db)
      db.maintainers.put(sample.user_id, stale)
    })

    expect broken == "whoever takes part is recorded as active"
  }
}

test "an entry goes at the end of a history that exists" {
  remark = deed("ann", anns_proposal(), :comment("Hello."))
  key = each((1, -1), (1, 1), (2, 0))
  expect broken_rule("ann", remark.state_before(), db => db.events.put(key, remark.told[0]))
    == entries_rule
}

// ## The allowance

fn used_today(count: Int) -> Usage { Usage { day: time.date(today), count } }

test "only a chair changes the allowance" {
  expect broken_rule("ann", db => { db.daily_allowance = 20 })
    == "only a chair changes the allowance"
}

test "nobody uses another's allowance, or renews their own" {
  var before = sample_state()
  before.usage.put("bo", used_today(5))
  rule = "an allowance is only used by its owner, one at a time"
  expect broken_rule("chair", before, db => db.usage.put("bo", used_today(6))) == rule
  expect broken_rule("bo", before, db => db.usage.put("bo", used_today(7))) == rule
  expect broken_rule("bo", before, db => db.usage.remove("bo")) == rule
}

test "what someone adds comes out of their allowance, and nothing else that they do" {
  rule = "what someone adds comes out of their allowance"
  for sample in sample_deeds() {
    for (was, new) in [(5, 5), (5, 6), (100, 101)] {
      var before = sample.state_before()
      before.usage.put(sample.user_id, used_today(was))
      broken = broken_rule(sample.user_id, before, db => {
        db.usage.remove(sample.user_id)
        sample.carry_out(edit db)
        db.usage.put(sample.user_id, used_today(new))
      })

      is_fair = match sample.action {
        :take_back | :clear_concern(_, _) | :withdraw(_) => new == 5
        :raise_concern(_) => new > 5
        else => new == 6
      }

      expect broken == if is_fair { "" } else { rule }
    }
  }

  var named = sample_state()
  named.names.put("bo", "Bo")
  expect broken_rule("bo", named, db => db.names.put("bo", "BO")) == rule
}

// ## The log

type Logged =
  | admission
  | retirement
  | reinstatement
  | move
  | rename
  | window
  | period
  | term
  | allowance

// Has the chair make the change as the server would, and then tampers with its entry.
fn broken_by_logging(kind: Logged, tamper: fn(edit State, LogEntry)) -> Text {
  var before = sample_state(), tx = tx_of("chair")
  before.names.put("bo", "Bo")
  before.retire(edit tx, "di")
  broken_rule("chair", before, db => {
    match kind {
      :admission => {
        db.maintainers.put("ed", active_at(today, :independent))
        db.log_for_chair(:admitted(someone("ed"), :independent))
      }
      :retirement => db.retire(edit tx, "bo")
      :reinstatement => db.reinstate(tx, "di")
      :move =>
        _ = db.record_employer(edit tx, "bo", Edit.of(Employer.company("Acme"), :independent))
      :rename => db.set_name(tx, "bo", "BO")
      :window => db.set_policy(tx, Policy { ..usual_policy, window_days: 7 })
      :period => db.set_policy(tx, Policy { ..usual_policy, comment_days: 7 })
      :term => db.set_policy(tx, Policy { ..usual_policy, term_days: 14 })
      :allowance => db.set_allowance(tx, 20)
    }

    entry = db.log.get(1) else panic("it wasn't logged")
    tamper(edit db, entry)
  })
}

test "each change is logged once, truly and for good" {
  (kind, untrue) = (each(Logged.all), "each new entry in the log comes last, and is true")
  expect broken_by_logging(kind, (_, _) => {}) == ""
  expect broken_by_logging(kind, (db, _) => db.log.remove(1)).contains("or a limit is logged")
  expect broken_by_logging(kind, (db, it) => db.log.put(2, it)) == "nothing is logged twice"
  expect broken_by_logging(kind, (db, it) => db.log.put(0, it)) == "the log is only added to"
  expect broken_by_logging(kind, (db, _) => db.log.remove(0)) == "the log is only added to"
  expect broken_by_logging(kind, (db, it) => db.log.put(3, it)) == untrue
  expect broken_by_logging(kind, (db, it) => db.log.put(1, LogEntry { ..it, at: today - 1ms }))
    == untrue
  expect broken_by_logging(kind, (db, it) => db.log.put(1, LogEntry {
    ..it,
    actor: someone("ann"),
  })) == untrue

  expect broken_by_logging(kind, (db, _) => db.log_for_chair(:retired(someone("ann")))) == untrue
}

test "the log can't say that an account is disabled when it isn't, or tell of a newcomer's" {
  change: Change = each(:disabled(someone("ann")), :enabled(someone("new")))
  expect broken_rule("chair", db => db.log_for_chair(change)).contains("and is true")
}

// ## Before the job has run

test "a proposal reads as passed from its deadline on, with no help from the job" {
  var db = sample_state()
  db.proposals.put(1, endorsed_by(["ann", "cy"], :running(today)))
  viewer = db.let_in("bo", Role.member.rank())
  expect db.proposal(viewer, 1, today).outcome == :passed(today)
  expect db.open_proposals(viewer, today).size == 0
}

test "a period that ends just as the term does passes its proposal, if it has two employers" {
  (second, expected) = each(("cy", Outcome.passed(today)), ("bo", Outcome.lapsed(today)))
  var db = sample_state()
  db.proposals.put(1, with_term(today, endorsed_by(["ann", second], :running(today))))
  viewer = db.let_in("bo", Role.member.rank())
  expect db.proposal(viewer, 1, today - 1ms).outcome is :open
  expect db.proposal(viewer, 1, each(today, today + 24h * 9_000)).outcome == expected
}

test "the end of a period goes in the history before whatever is done after it" {
  var db = sample_state(), tx = saved_state.fake_tx("cy", today)
  db.proposals.put(1, endorsed_by(["ann", "bo"], :running(today - 1h)))
  db.act(edit tx, 1, :comment("Hello."))
  expect db.events.all().values() == [
    Event { at: today - 1h, what: :reached(:period_ended) },
    Event { at: today, what: :acted("cy", :comment("Hello.")) },
  ]
}

test "a move stops a pass until the last instant of the period, and no later" {
  var db = sample_state(), tx = tx_of("chair")
  ends_at = each(today + 1ms, today)
  db.proposals.put(1, endorsed_by(["ann", "cy"], :running(ends_at)))
  _ = db.record_employer(edit tx, "cy", Edit.of(Employer.company("Birch"), :company("Acme")))
  outcome = db.proposal(db.let_in("bo", 0), 1, today + 24h).outcome
  expect outcome == if ends_at == today { :passed(today) } else { :open }
}

// ## Changes of job and terms, against a plain model

type Voter = ann | bo | cy
type Job = acme | birch | independent
type DaysToWait = Int where 0 <= it <= 11
type Step = toggle_vote(Voter, is_second: Bool) | move(Voter, Job) | wait(DaysToWait) | run_job

table Job.employer(self) -> Employer {
  :acme        => :company("Acme")
  :birch       => :company("Birch")
  :independent => :independent
}

// These are in the order of the Voters.
const first_jobs: List<Job> = [:acme, :acme, :birch]

// `days_left` is 0 once a period has run out, and none while there's no majority.
type Model {
  endorsers: Set<Voter> = Set(),
  days_left: Int? = none,
  term_days: Int,
  outcome: Outcome = :open,
}

fn Model.spans_two(self, jobs: [Job]) -> Bool {
  [Job.acme, Job.birch].all(company => @endorsers.any(voter => jobs[Int(voter)] != company))
}

fn Model.is_broad(self, jobs: [Job]) -> Bool { @spans_two(first_jobs) and @spans_two(jobs) }

fn Model.settle(edit self, day: Int, jobs: [Job]) {
  if @outcome is not :open { return }
  if @days_left is none or (@days_left == 0 and @is_broad(jobs)) { @days_left = 10 }
  if @endorsers.size < 2 { @days_left = none }
  @lapse_if_idle(day)
}

fn Model.lapse_if_idle(edit self, day: Int) {
  is_idle = @days_left is none or @days_left == 0
  if @outcome is :open and is_idle and day >= @term_days { @outcome = :lapsed(today + 24h * day) }
}

fn Model.reach_day(edit self, day: Int, jobs: [Job]) {
  if @days_left == 1 and @is_broad(jobs) { @outcome = :passed(today + 24h * day) }
  @days_left = @days_left.map(days => max(0, days - 1))
  @lapse_if_idle(day)
}

test "a countdown says when proposals pass or lapse, whoever moves and however late the job runs" (
  steps: [Step; 40],
  term_days: policy.TermDays,
) {
  var db = sample_state(), jobs = copy first_jobs, day = 0
  var models = [Model { term_days }, Model { term_days: each(14, 20, 365) }]
  for position, model in models {
    db.proposals.put(position + 1, with_term(today + 24h * model.term_days))
  }

  for step in steps {
    before = copy db
    user_id = if step is :toggle_vote(voter, _) { voter.name } else { "chair" }
    var tx = saved_state.fake_tx(user_id, today + 24h * day, tx_of(user_id).role)
    match step {
      :toggle_vote(voter, is_second) => {
        number = if is_second { 2 } else { 1 }
        edit model = models[number - 1]
        if model.outcome is not :open {
          expect db.act(edit tx, number, :comment("Hello.")) fails _
          db = copy before
          continue
        }

        is_endorsing = model.endorsers.add(voter)
        if not is_endorsing { _ = model.endorsers.swap_remove(voter) }
        db.act(edit tx, number, if is_endorsing { :endorse } else { :take_back })
      }
      :move(voter, job) => {
        change = Edit.of(jobs[Int(voter)].employer(), job.employer())
        _ = db.record_employer(edit tx, voter.name, change)
        jobs[Int(voter)] = job
      }
      :wait(days) => for _ in 0..days {
        day += 1
        for edit model in models { model.reach_day(day, jobs) }
      }
      :run_job => for number in 1..=2 { catch_up(edit db, edit tx, number) }
    }

    saved_state.run_rules(before, db, edit tx)
    expect tx.broken_rule is none
    for position, edit model in models {
      model.settle(day, jobs)
      real = db.proposal(db.let_in("bo", 0), position + 1, today + 24h * day)
      expect real.outcome == model.outcome
      expect model.days_left == match real.period {
        :stopped => none
        :running(ends_at) => some((ends_at - today).ms() / 24h.ms() - day)
        :complete(_) => some(0)
      }
    }
  }
}
