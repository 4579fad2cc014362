// A proposal, and how it comes to pass or lapse. These functions save nothing, and are given the
// chair's records and the time.
import ./history_steps
import ./maintainer { Bloc, Employer, Maintainer, Records, bloc_of }
import ./policy { Policy }
import ./proposal_rules

// A title goes in a mail's subject, so it has no control characters.
pub type Title = Text
  where not it.is_blank()
      and it.char_count() <= 120
      and it.bytes.all(byte => byte >= 32 and byte != 127), "Enter a title of up to 120 characters."

pub type Body = Text
  where not it.is_blank() and it.char_count() <= 20_000, "Describe it, in up to 20,000 characters."

pub type Remark = Text
  where not it.is_blank() and it.char_count() <= 5_000,
    "Write something, in up to 5,000 characters."

pub data Wording { title: Title, body: Body }

// Each voter's employer on the day that the proposal opened, by account id.
pub type Roll = Map<Text, Employer>

pub data Concern {
  author_id: Text,
  text: Remark,
  raised_at: Moment,
  is_live: Bool = true,
  is_carried: Bool = false,  // over from a lapsed proposal
}

// An open proposal's period is complete if it ran out short of two employers.
pub type CommentPeriod = stopped | running(ends_at: Moment) | complete(ended_at: Moment)

pub type Outcome = open | passed(at: Moment) | withdrawn(at: Moment) | lapsed(at: Moment)

pub data Proposal {
  author_id: Text,
  opened_at: Moment,
  policy: Policy,                // as it was when this opened
  term_ends_at: Moment? = none,  // Earlier releases saved none (see upgrade.stet).
  roll: Roll,
  wording: Wording,
  version: Int = 1,
  endorsers: Set<Text> = Set(),
  concerns: List<Concern> = [],
  period: CommentPeriod = :stopped,
  outcome: Outcome = :open,
  reopened_from: Int? = none,  // the lapsed proposal's number
}

// ## Counting

pub fn roll_of(maintainers: Map<Text, Maintainer>, policy: Policy, now: Moment) -> Roll {
  claim every id, _ in result { maintainers.has(id) }
  claim every id, person in maintainers {
    if person.standing(policy, now) is :active {
      result.get(id) == person.employer
    } else {
      not result.has(id)
    }
  }

  var roll: Roll = Map()
  for id, person in maintainers {
    if person.standing(policy, now) is :active { roll[id] = person.employer }
  }

  roll
}

// The fewest people who are more than half of a roll.
pub fn majority_of(roll_size: Size) -> Int {
  claim 2 * result > roll_size and 2 * (result - 1) <= roll_size

  roll_size / 2 + 1
}

pub fn Proposal.support(self) -> Int { @roll.count((id, _) => @endorsers.has(id)) }

pub fn Proposal.has_majority(self) -> Bool { @support() >= majority_of(@roll.size) }

pub fn Proposal.supporters(self) -> Roll { @roll.filter((id, _) => @endorsers.has(id)) }

pub fn Proposal.has_two_employers(self, records: Records) -> Bool {
  claim result == proposal_rules.has_broad_support(self, records)

  are_several(@blocs_by_roll()) and are_several(@blocs_by_records(records))
}

// These two have an item for each endorser.
pub fn Proposal.blocs_by_roll(self) -> List<Bloc> {
  claim are_several(result) == proposal_rules.is_broad_by_roll(self)

  @supporters().map((id, employer) => bloc_of(id, employer))
}

pub fn Proposal.blocs_by_records(self, records: Records) -> List<Bloc> {
  claim are_several(result) == proposal_rules.is_broad_by_records(self, records)

  supporters = @supporters()
  blocs = supporters.map((id, on_roll) => bloc_today(id, on_roll, records))
  prove every one, first in supporters {
    every other, second in supporters {
      proposal_rules.are_now_colleagues(one, first, other, second, records)
        or proposal_rules.is_broad_by_records(self, records)
    }
  } by {
    two_make_it_broad(self, records, one, other)
  }

  blocs
}

proof fn two_make_it_broad(current: Proposal, records: Records, one: Text, other: Text) {
  require current.endorsers.has(one), current.endorsers.has(other)
  claim if current.roll.get(one) is some(first) and current.roll.get(other) is some(second) {
    proposal_rules.are_now_colleagues(one, first, other, second, records)
      or proposal_rules.is_broad_by_records(current, records)
  }
}

pub fn bloc_today(id: Text, on_roll: Employer, records: Records) -> Bloc {
  bloc_of(id, employer_today(id, on_roll, records))
}

// Everyone on a roll has a record, since no maintainer is ever deleted.
fn employer_today(id: Text, on_roll: Employer, records: Records) -> Employer {
  claim identical(result, proposal_rules.recorded(id, on_roll, records))

  records.get(id)?.employer else on_roll
}

pub fn are_several(blocs: [Bloc]) -> Bool { blocs.any(bloc => bloc != blocs[0]) }

pub fn spans_two_employers(people: Roll) -> Bool {
  claim result == (any one, first in people {
    any other, second in people {
      not proposal_rules.share_an_employer(one, first, other, second)
    }
  })

  are_several(people.map((id, employer) => bloc_of(id, employer)))
}

pub fn Proposal.is_blocked(self) -> Bool { @concerns.any(concern => concern.is_live) }

pub fn Proposal.concerns_to_carry(self) -> List<Concern> {
  @concerns.filter(it => it.is_live).map(it => Concern { ..it, is_carried: true })
}

fn Proposal.has_unopposed_majority(self) -> Bool {
  claim result == proposal_rules.has_quiet_majority(self)

  @has_majority() and not @is_blocked()
}

// ## The comment period and the term

// When it will next change by itself.
pub fn Proposal.deadline(self) -> Moment? {
  if @outcome is not :open { return none }
  if @period is :running(ends_at) { ends_at } else { @term_ends_at }
}

// Ends the comment period and the term if their time is up. The proposal is dated by those ends, so
// the result is the same however late this is called.
pub fn Proposal.catch_up(edit self, records: Records, now: Moment) {
  // The rules only judge what's changed, so this claims that an earned pass happens.
  claim if old @outcome is :open and old @period is :running(deadline) and deadline <= now {
    if @has_majority() and @has_two_employers(records) and not @is_blocked() {
      @outcome == :passed(deadline)
    }
  }

  // Queries call this too, on a copy that the rules never see.
  claim if proposal_rules.has_its_due(old self, records) {
    proposal_rules.has_its_due(self, records)
  }

  claim @outcome == old @outcome
    or (old @outcome is :open
      and proposal_rules.passing_time(old self, records, now) is some(at)
      and @outcome == :passed(at))
    or (old @outcome is :open
      and proposal_rules.lapsing_time(old self, records, now) is some(at)
      and @outcome == :lapsed(at))
  claim if old @outcome is :open
      and proposal_rules.lapsing_time(old self, records, now) is some(at) {
    @outcome == :lapsed(at)
  }

  claim @period == old @period or (old @period is :running(deadline) and deadline <= now)
  claim @outcome is not :open or not proposal_rules.is_overdue(self, now)
  claim @outcome is not :open
    or @period is :running(_)
    or not proposal_rules.is_after_term(self, now)
  claim identical(self, old self) or history_steps.has_ended(old self, self, records, now)
  claim identical(self, Proposal { ..old self, period: @period, outcome: @outcome })

  deadline = @deadline() else return
  if now < deadline { return }

  if @period is :running(_) {
    is_unopposed = @has_unopposed_majority()
    if is_unopposed and @has_two_employers(records) { @outcome = :passed(deadline) }
    @period = if is_unopposed { :complete(deadline) } else { :stopped }
  }

  @lapse_if_out_of_time(deadline, now)
}

// No comment period has been running since `idle_since`.
fn Proposal.lapse_if_out_of_time(edit self, idle_since: Moment, now: Moment) {
  if @outcome is :open and @term_ends_at is some(ends_at) and ends_at <= now {
    @outcome = :lapsed(max(ends_at, idle_since))
  }
}

// Starts or stops the comment period after a change. No change passes a proposal, but one that
// stops the period after the term lapses it.
pub fn Proposal.reconsider(edit self, records: Records, now: Moment) {
  if @outcome is not :open { return }

  if not @has_unopposed_majority() {
    @period = :stopped
    @lapse_if_out_of_time(now, now)
  } else if @period is :stopped or (@period is :complete(_) and @has_two_employers(records)) {
    @period = :running(now + @policy.comment_period())
  }
}
