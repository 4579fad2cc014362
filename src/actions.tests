import server/store
import ./maintainer { Maintainer }
import ./policy { usual_policy }
import ./proposal { Roll, Wording }

fn day(number: Int) -> Moment { Moment.epoch() + 24h * number }

// Acme, however it's spelled, has four of the six seats, which is just a majority.
fn sample() -> Proposal {
  var roll: Roll = Map()
  roll["ann"] = :company("Acme Labs")
  roll["bo"] = :company("ACME LABS ")
  roll["cy"] = :company("AcmeLabs")
  roll["di"] = :company("Acme Labs")
  roll["ed"] = :company("Birch")
  roll["flo"] = :independent
  wording = Wording { title: "Use tabs", body: "Everywhere." }
  Proposal {
    author_id: "ann",
    opened_at: day(0),
    policy: usual_policy,
    term_ends_at: day(60),
    roll,
    wording,
  }
}

pub fn no_moves() -> Records {
  var records: Records = store.Table()
  for id, employer in sample().roll {
    records.put(id, Maintainer { employer, last_active_at: day(0) })
  }

  records
}

// Returns whether it was allowed.
fn attempt(edit proposal: Proposal, id: Str, action: Action, now: Moment) -> Bool {
  proposal.catch_up(no_moves(), now)
  actor = Actor { id, is_chair: id == "chair", is_serving: id != "chair" }
  if refusal(proposal, actor, action) is not none { return false }
  apply(edit proposal, id, action, no_moves(), now)
  true
}

pub fn endorsed_by(ids: [Str]) -> Proposal {
  var proposal = sample()
  for id in ids { expect attempt(edit proposal, id, :endorse, day(0)) }
  proposal
}

test "half of the roll isn't a majority" {
  expect endorsed_by(["ann", "ed", "flo"]).period is :stopped
  expect endorsed_by(["ann", "bo", "ed", "flo"]).period == :running(day(10))
}

test "a concern blocks until the last instant of the period, and no later" {
  var in_time = endorsed_by(["ann", "bo", "cy", "ed"]), late = copy in_time
  expect attempt(edit in_time, "flo", :raise_concern("No."), day(10) - 1ms)
  in_time.catch_up(no_moves(), day(9_000))
  expect in_time.outcome == :lapsed(day(60))

  expect not attempt(edit late, "flo", :raise_concern("No."), each(day(10), day(9_000)))
  expect late.outcome == :passed(day(10))
}

test "the period starts over once the last concern is cleared" {
  var proposal = endorsed_by(["ann", "bo", "cy", "ed"])
  expect attempt(edit proposal, "flo", :raise_concern("No."), day(9))
  expect attempt(edit proposal, "di", :raise_concern("Not yet."), day(9))
  expect not attempt(edit proposal, each("ann", "di"), :clear_concern(0, none), day(11))
  expect attempt(edit proposal, "flo", :clear_concern(0, none), day(11))
  expect proposal.period is :stopped
  expect attempt(edit proposal, "chair", :clear_concern(1, "Settled."), day(12))
  expect proposal.period == :running(day(22))
}

test "one employer's majority waits for a second employer, for as long as its term lasts" {
  var proposal = endorsed_by(["ann", "bo", "cy", "di"])
  proposal.catch_up(no_moves(), day(58))
  expect proposal.period == :complete(day(10)) and proposal.outcome is :open
  expect attempt(edit proposal, each("ed", "flo"), :endorse, day(60) - 1ms)
  expect proposal.period == :running(day(70) - 1ms) and proposal.outcome is :open
  proposal.catch_up(no_moves(), day(9_000))
  expect proposal.outcome == :passed(day(70) - 1ms)
}

test "two independents are two employers, and one is not" {
  var roll: Roll = Map()
  expect not proposal.spans_two_employers(roll)
  roll["ann"] = :independent
  expect not proposal.spans_two_employers(roll)
  roll["bo"] = :independent
  expect proposal.spans_two_employers(roll)
}

// ## Against a plain model

type Voter = ann | bo | cy | di | ed | flo
type DaysToWait = Int where 0 <= it <= 11
type Step = endorse(Voter) | take_back(Voter) | raise | clear_oldest | revise | wait(DaysToWait)

// This has no deadlines. It just counts the days in a row that had a majority and no concern, and
// counts again if the tenth goes by before there's a second employer.
type Model {
  endorsers: Set<Voter> = Set(),
  raised: Int = 0,
  cleared: Int = 0,
  quiet_days: Int = 0,
  days_of_term_left: Int,
}

fn Model.is_quiet(self) -> Bool { @endorsers.size >= 4 and @cleared == @raised }

fn Model.has_two_employers(self) -> Bool { @endorsers.has(:ed) or @endorsers.has(:flo) }

fn Model.has_passed(self) -> Bool { @quiet_days >= 10 and @has_two_employers() }

fn Model.has_lapsed(self) -> Bool {
  @days_of_term_left <= 0 and not @has_passed() and (not @is_quiet() or @quiet_days >= 10)
}

fn Model.follow(edit self, step: Step) {
  if @has_passed() or @has_lapsed() { return }

  has_run_out = @quiet_days >= 10
  match step {
    :endorse(voter) => _ = @endorsers.add(voter)
    :take_back(voter) => _ = @endorsers.swap_remove(voter)
    :raise => @raised += 1
    :clear_oldest => @cleared = min(@cleared + 1, @raised)
    :revise => @endorsers = Set()
    :wait(days) => {
      @quiet_days += days
      @days_of_term_left -= days
    }
  }

  if not @is_quiet() or (has_run_out and @has_two_employers()) { @quiet_days = 0 }
}

// Drawn steps seldom get this far by themselves.
const acme_runs_out: List<Step> = [
  :endorse(:ann), :endorse(:bo), :endorse(:cy), :endorse(:di), :wait(10),
]

test "a proposal passes or lapses just when a count of its quiet days says so" (
  first: List<Voter>,
  later: List<Step>,
) {
  term_days = each(14, 365)
  var real = Proposal { ..sample(), term_ends_at: day(term_days) }
  var model = Model { days_of_term_left: term_days }, today = 0
  opening = each(first.map(voter => Step.endorse(voter)), acme_runs_out)
  for step in opening + later {
    now = day(today)
    match step {
      :endorse(voter) => _ = attempt(edit real, voter.name, :endorse, now)
      :take_back(voter) => _ = attempt(edit real, voter.name, :take_back, now)
      :raise => _ = attempt(edit real, "di", :raise_concern("No."), now)
      :clear_oldest => _ = attempt(edit real, "di", :clear_concern(model.cleared, none), now)
      :revise => _ = attempt(edit real, "ann", :revise(Wording { title: "New", body: "New." }), now)
      :wait(days) => today += days
    }

    model.follow(step)
    real.catch_up(no_moves(), day(today))
    expect (real.outcome is :passed(_)) == model.has_passed()
    expect (real.outcome is :lapsed(_)) == model.has_lapsed()
    expect (real.period is not :stopped) == model.is_quiet()
  }
}
