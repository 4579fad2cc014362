// A proposal, and how it comes to pass. These functions save nothing, and are given the chair's
// records and the time.
import ./maintainer { Employer, Maintainer, Records, bloc_of }
import ./policy { Policy }
import ./proposal_rules

// A title goes in a mail's subject, so it has no control characters.
pub type Title = Text
  where not it.is_blank()
      and it.char_count() <= 120
      and it.bytes.all(byte => byte >= 32 and byte != 127), "Enter a title of up to 120 characters."

pub type Body = Text
  where not it.is_blank() and it.char_count() <= 20_000, "Describe it, in up to 20,000 characters."

pub type Remark = Text
  where not it.is_blank() and it.char_count() <= 5_000,
    "Write something, in up to 5,000 characters."

pub data Wording { title: Title, body: Body }

// Each voter's employer on the day that the proposal opened, by account id.
pub type Roll = Map<Text, Employer>

pub data Concern { author_id: Text, text: Remark, raised_at: Moment, is_live: Bool = true }

// An open proposal's period is complete if it ran out short of two employers.
pub type CommentPeriod = stopped | running(ends_at: Moment) | complete(ended_at: Moment)

pub type Outcome = open | passed(at: Moment) | withdrawn(at: Moment)

pub data Proposal {
  author_id: Text,
  opened_at: Moment,
  policy: Policy,  // as it was when this opened
  roll: Roll,
  wording: Wording,
  version: Int = 1,
  endorsers: Set<Text> = Set(),
  concerns: List<Concern> = [],
  period: CommentPeriod = :stopped,
  outcome: Outcome = :open,
}

// ## Counting

pub fn roll_of(maintainers: Map<Text, Maintainer>, policy: Policy, now: Moment) -> Roll {
  claim every id, _ in result { maintainers.has(id) }
  claim every id, person in maintainers {
    if person.standing(policy, now) is :active {
      result.get(id) == person.employer
    } else {
      not result.has(id)
    }
  }

  var roll: Roll = Map()
  for id, person in maintainers {
    if person.standing(policy, now) is :active { roll[id] = person.employer }
  }

  roll
}

// The fewest people who are more than half of a roll.
pub fn majority_of(roll_size: Size) -> Int {
  claim 2 * result > roll_size and 2 * (result - 1) <= roll_size

  roll_size / 2 + 1
}

pub fn Proposal.support(self) -> Int { @roll.count((id, _) => @endorsers.has(id)) }

pub fn Proposal.has_majority(self) -> Bool { @support() >= majority_of(@roll.size) }

pub fn Proposal.supporters(self) -> Roll { @roll.filter((id, _) => @endorsers.has(id)) }

pub fn Proposal.has_two_employers(self, records: Records) -> Bool {
  claim result == proposal_rules.has_broad_support(self, records)

  supporters = @supporters()
  spans_two_employers(supporters) and spans_two_employers(as_recorded(supporters, records))
}

// The same people, with the employers that the records now have for them.
pub fn as_recorded(people: Roll, records: Records) -> Roll {
  claim every id, _ in result { people.has(id) }
  claim every id, on_roll in people { result.get(id) == (records.row(id)?.employer else on_roll) }

  var today: Roll = Map()
  for id, on_roll in people { today[id] = records.get(id)?.employer else on_roll }
  today
}

pub fn spans_two_employers(people: Roll) -> Bool {
  claim result == (any one, first in people {
    any other, second in people {
      not proposal_rules.share_an_employer(one, first, other, second)
    }
  })

  blocs = people.map((id, employer) => bloc_of(id, employer))
  blocs.any(bloc => bloc != blocs[0])
}

pub fn Proposal.is_blocked(self) -> Bool { @concerns.any(concern => concern.is_live) }

// ## The comment period

// Ends the comment period if its time is up. The proposal is dated by that end, so the result is
// the same however late this is called.
pub fn Proposal.catch_up(edit self, records: Records, now: Moment) {
  // The rules only judge what's changed, so this claims that an earned pass happens.
  claim if old @outcome is :open and old @period is :running(deadline) and deadline <= now {
    if @has_majority() and @has_two_employers(records) and not @is_blocked() {
      @outcome == :passed(deadline)
    }
  }

  // Queries call this too, on a copy that the rules never see.
  claim if proposal_rules.has_its_due(old self, records) {
    proposal_rules.has_its_due(self, records)
  }

  claim @outcome == old @outcome
    or (old @outcome is :open
      and proposal_rules.passing_time(old self, records, now) is some(at)
      and @outcome == :passed(at))
  claim @period == old @period or (old @period is :running(deadline) and deadline <= now)
  claim identical(self, Proposal { ..old self, period: @period, outcome: @outcome })

  if @outcome is :open and @period is :running(ends_at) and ends_at <= now {
    ended_at = copy ends_at
    @period = :complete(ended_at)
    if @has_majority() and @has_two_employers(records) and not @is_blocked() {
      @outcome = :passed(ended_at)
    }

    @reconsider(records, ended_at)
  }
}

// Starts or stops the comment period after a change. No change passes a proposal.
pub fn Proposal.reconsider(edit self, records: Records, now: Moment) {
  if @outcome is not :open { return }

  if not @has_majority() or @is_blocked() {
    @period = :stopped
  } else if @period is :stopped or (@period is :complete(_) and @has_two_employers(records)) {
    @period = :running(now + @policy.comment_period())
  }
}
