// What the tests of this module's parts share. They work on the tables directly, with no server.
import ./history { Happening }

const today = Moment.epoch() + 24h * 1_000

// Ann and Bo work for Acme, and Cy for Birch. Di, who is independent, has been away for years.
fn sample_state() -> State {
  var sample = State {}
  sample.maintainers.put("ann", active_at(today, :company("Acme")))
  sample.maintainers.put("bo", active_at(today, :company("Acme")))
  sample.maintainers.put("cy", active_at(today, :company("Birch")))
  sample.maintainers.put("di", active_at(Moment.epoch(), :independent))
  sample
}

fn active_at(last_active_at: Moment, employer: Employer) -> Maintainer {
  Maintainer { employer, last_active_at }
}

fn tx_of(user_id: Str) -> Tx {
  role: Role = if user_id == "chair" { :chair } else { :member }
  saved_state.fake_tx(user_id, today, role.rank())
}

fn State.log_for_chair(edit self, change: Change) { @add_to_log(tx_of("chair"), change) }

fn someone(id: Str) -> Named { Named { id, name: "Someone" } }

// ## Proposals

fn anns_proposal() -> Proposal {
  var roll: proposal.Roll = Map()
  roll["ann"] = :company("Acme")
  roll["bo"] = :company("Acme")
  roll["cy"] = :company("Birch")
  wording = Wording { title: "Use tabs", body: "Everywhere." }
  Proposal {
    author_id: "ann",
    opened_at: today,
    policy: usual_policy,
    term_ends_at: today + 24h * 60,
    roll,
    wording,
  }
}

fn endorsed_by(ids: [Text], period: proposal.CommentPeriod = :stopped) -> Proposal {
  Proposal { ..anns_proposal(), endorsers: Set.of(ids), period }
}

fn with_term(ends_at: Moment, was: Proposal = anns_proposal()) -> Proposal {
  Proposal { ..was, term_ends_at: ends_at }
}

fn bos_concern() -> proposal.Concern {
  proposal.Concern { author_id: "bo", text: "No.", raised_at: today }
}

fn pass_today(edit new: Proposal) {
  new.period = :complete(today)
  new.outcome = :passed(today)
}

// Proposal 1's history has just this deed of Bo's.
fn state_with_entry(
  action: Action,
  at: Moment = today,
  subject: Proposal = anns_proposal(),
) -> State {
  var db = sample_state()
  db.proposals.put(1, subject)
  db.events.put((1, 0), Event { at, what: :acted("bo", action) })
  db
}

// ## Deeds

// `told` is what should go in the history.
data Deed { user_id: Text, was: Proposal, action: Action, told: List<Event> }

// Between them, these have every action, and every milestone but a pass.
fn sample_deeds() -> List<Deed> {
  (fresh, running) = (anns_proposal(), endorsed_by(["ann", "cy"], :running(today + 1h)))
  blocked = Proposal { ..endorsed_by(["ann", "cy"]), concerns: [bos_concern()] }
  started: history.Milestone = :period_started(today + 240h)
  var late = deed("cy", endorsed_by(["ann", "bo"], :running(today - 1h)), :endorse, started)
  late.told.insert(0, Event { at: today - 1h, what: :reached(:period_ended) })
  var fatal = deed("di", with_term(today - 1h, running), :raise_concern("No."), :period_stopped)
  fatal.told.push(Event { at: today, what: :reached(:lapsed) })
  [
    deed("cy", endorsed_by(["ann"]), :endorse, started),
    deed("cy", running, :take_back, :period_stopped),
    deed("di", running, :comment("Hello.")),
    deed("di", running, :raise_concern("No."), :period_stopped),
    deed("bo", blocked, :clear_concern(0, none), started),
    deed("chair", blocked, :clear_concern(0, "Settled."), started),
    deed("ann", running, :revise(Wording { ..fresh.wording, body: "Nowhere." }), :period_stopped),
    deed("ann", running, :withdraw("Never mind.")),
    late,
    fatal,
  ]
}

fn deed(user_id: Str, was: Proposal, action: Action, milestone: history.Milestone? = none) -> Deed {
  var told: List<Event> = [Event { at: today, what: :acted(user_id, action) }]
  if milestone is some(reached) { told.push(Event { at: today, what: :reached(reached) }) }
  Deed { user_id, was, action, told }
}

fn Deed.state_before(self) -> State {
  var before = sample_state()
  before.proposals.put(1, @was)
  before
}

fn Deed.carry_out(self, edit db: State) {
  var tx = tx_of(@user_id)
  db.act(edit tx, 1, @action)
}

// ## Breaking rules

// Returns the name of the rule that the edit breaks, or "" if `user_id` may make it. The mutations
// never break one, so only a test that does would notice if a rule were weakened or removed.
fn broken_rule(user_id: Str, before: State = sample_state(), make_edit: fn(edit State)) -> Text {
  var after = copy before, tx = tx_of(user_id)
  make_edit(edit after)
  saved_state.run_rules(before, after, edit tx)
  if tx.broken_rule is some(rule) { "{rule.text()}" } else { "" }
}

fn broken_by_editing(
  user_id: Str,
  was: Proposal,
  told: [Happening] = [],
  tamper: fn(edit Proposal),
) -> Text {
  var before = sample_state(), new = copy was
  before.proposals.put(1, was)
  tamper(edit new)
  broken_rule(user_id, before, db => db.save(new, told))
}

fn State.save(edit self, new: Proposal, told: [Happening]) {
  @proposals.put(1, new)
  for position, what in told {
    @events.put((1, position), Event { at: today, what })
    if what is :posted(id, _) { @charge(tx_of(id), :one) }
    if what is :acted(id, action) { @charge(tx_of(id), actions.cost_of(new, id, action)) }
  }
}

const entries_rule = "each new entry in a history comes last, and is true"
