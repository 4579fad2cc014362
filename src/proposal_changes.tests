// Changes to proposals, at instants that a scene can't hit exactly.
import ./proposal { Outcome }

test "a correction is taken until the last instant of the 24 hours, and no later" {
  age = each(0ms, 24h - 1ms, 24h, 24h * 9_000)
  var db = state_with_entry(:comment("So."), today - age), tx = tx_of("bo")
  is_taken = {
    db.act(edit tx, 1, :correct(0, "Not so."))
    true
  } catch _ {
    false
  }

  expect is_taken == (age < 24h)
}

// ## Before the job has run

test "a proposal reads as passed from its deadline on, with no help from the job" {
  var db = sample_state()
  db.proposals.put(1, endorsed_by(["ann", "cy"], :running(today)))
  viewer = db.let_in("bo", Role.member.rank())
  expect db.proposal(viewer, 1, today).outcome == :passed(today)
  expect db.open_proposals(viewer, today).size == 0
}

test "a period that ends just as the term does passes its proposal, if it has two employers" {
  (second, expected) = each(("cy", Outcome.passed(today)), ("bo", Outcome.lapsed(today)))
  var db = sample_state()
  db.proposals.put(1, with_term(today, endorsed_by(["ann", second], :running(today))))
  viewer = db.let_in("bo", Role.member.rank())
  expect db.proposal(viewer, 1, today - 1ms).outcome is :open
  expect db.proposal(viewer, 1, each(today, today + 24h * 9_000)).outcome == expected
}

test "the end of a period goes in the history before whatever is done after it" {
  var db = sample_state(), tx = saved_state.fake_tx("cy", today)
  db.proposals.put(1, endorsed_by(["ann", "bo"], :running(today - 1h)))
  db.act(edit tx, 1, :comment("Hello."))
  expect db.events.all().values() == [
    Event { at: today - 1h, what: :reached(:period_ended) },
    Event { at: today, what: :acted("cy", :comment("Hello.")) },
  ]
}

test "a move stops a pass until the last instant of the period, and no later" {
  var db = sample_state(), tx = tx_of("chair")
  ends_at = each(today + 1ms, today)
  db.proposals.put(1, endorsed_by(["ann", "cy"], :running(ends_at)))
  _ = db.record_employer(edit tx, "cy", Edit.of(Employer.company("Birch"), :company("Acme")))
  outcome = db.proposal(db.let_in("bo", 0), 1, today + 24h).outcome
  expect outcome == if ends_at == today { :passed(today) } else { :open }
}

// ## Changes of job and terms, against a plain model

type Voter = ann | bo | cy
type Job = acme | birch | independent
type DaysToWait = Int where 0 <= it <= 11
type Step = toggle_vote(Voter, is_second: Bool) | move(Voter, Job) | wait(DaysToWait) | run_job

table Job.employer(self) -> Employer {
  :acme        => :company("Acme")
  :birch       => :company("Birch")
  :independent => :independent
}

// These are in the order of the Voters.
const first_jobs: List<Job> = [:acme, :acme, :birch]

// `days_left` is 0 once a period has run out, and none while there's no majority.
type Model {
  endorsers: Set<Voter> = Set(),
  days_left: Int? = none,
  term_days: Int,
  outcome: Outcome = :open,
}

fn Model.spans_two(self, jobs: [Job]) -> Bool {
  [Job.acme, Job.birch].all(company => @endorsers.any(voter => jobs[Int(voter)] != company))
}

fn Model.is_broad(self, jobs: [Job]) -> Bool { @spans_two(first_jobs) and @spans_two(jobs) }

fn Model.settle(edit self, day: Int, jobs: [Job]) {
  if @outcome is not :open { return }
  if @days_left is none or (@days_left == 0 and @is_broad(jobs)) { @days_left = 10 }
  if @endorsers.size < 2 { @days_left = none }
  @lapse_if_idle(day)
}

fn Model.lapse_if_idle(edit self, day: Int) {
  is_idle = @days_left is none or @days_left == 0
  if @outcome is :open and is_idle and day >= @term_days { @outcome = :lapsed(today + 24h * day) }
}

fn Model.reach_day(edit self, day: Int, jobs: [Job]) {
  if @days_left == 1 and @is_broad(jobs) { @outcome = :passed(today + 24h * day) }
  @days_left = @days_left.map(days => max(0, days - 1))
  @lapse_if_idle(day)
}

test "a countdown says when proposals pass or lapse, whoever moves and however late the job runs" (
  steps: [Step; 40],
  term_days: policy.TermDays,
) {
  var db = sample_state(), jobs = copy first_jobs, day = 0
  var models = [Model { term_days }, Model { term_days: each(14, 20, 365) }]
  for position, model in models {
    db.proposals.put(position + 1, with_term(today + 24h * model.term_days))
  }

  for step in steps {
    before = copy db
    user_id = if step is :toggle_vote(voter, _) { voter.name } else { "chair" }
    var tx = saved_state.fake_tx(user_id, today + 24h * day, tx_of(user_id).role)
    match step {
      :toggle_vote(voter, is_second) => {
        number = if is_second { 2 } else { 1 }
        edit model = models[number - 1]
        if model.outcome is not :open {
          expect db.act(edit tx, number, :comment("Hello.")) fails _
          db = copy before
          continue
        }

        is_endorsing = model.endorsers.add(voter)
        if not is_endorsing { _ = model.endorsers.swap_remove(voter) }
        db.act(edit tx, number, if is_endorsing { :endorse } else { :take_back })
      }
      :move(voter, job) => {
        change = Edit.of(jobs[Int(voter)].employer(), job.employer())
        _ = db.record_employer(edit tx, voter.name, change)
        jobs[Int(voter)] = job
      }
      :wait(days) => for _ in 0..days {
        day += 1
        for edit model in models { model.reach_day(day, jobs) }
      }
      :run_job => for number in 1..=2 { catch_up(edit db, edit tx, number) }
    }

    saved_state.run_rules(before, db, edit tx)
    expect tx.broken_rule is none
    for position, edit model in models {
      model.settle(day, jobs)
      real = db.proposal(db.let_in("bo", 0), position + 1, today + 24h * day)
      expect real.outcome == model.outcome
      expect model.days_left == match real.period {
        :stopped => none
        :running(ends_at) => some((ends_at - today).ms() / 24h.ms() - day)
        :complete(_) => some(0)
      }
    }
  }
}
