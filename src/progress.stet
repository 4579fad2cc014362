// How far a proposal has got, and so what it still needs.
import ./maintainer { Bloc, Maintainer, bloc_of }
import ./proposal { CommentPeriod, Proposal, Roll }
import ./proposal_rules {
  has_broad_support, has_earned_passing, has_its_due, has_quiet_majority, share_an_employer,
}

pub type Stage =
  | gathering
  | blocked
  | final_comment
  | needs_employer
  | cannot_pass
  | passed
  | withdrawn

// `employers` counts those of the endorsers.
pub data Progress {
  stage: Stage,
  support: Int,
  endorsements_needed: Int,
  employers: Int,
  live_concerns: Int,
  period: CommentPeriod,
  comment_days: Int,
}

pub fn Progress.new(current: Proposal) -> Progress {
  claim result.support == current.roll.count((id, _) => current.endorsers.has(id))
  claim result.endorsements_needed == endorsements_needed(current)
  claim 0 <= result.employers <= result.support and (result.employers == 0) == (result.support == 0)
  claim (result.employers >= 2) == has_broad_support(current)
  claim result.live_concerns == current.concerns.count(concern => concern.is_live)
  claim result.period == current.period and result.comment_days == current.policy.comment_days

  // Nothing is shown as missing just when the rule for passing is met.
  claim has_earned_passing(current)
    == (result.endorsements_needed == 0
      and result.employers >= 2
      and result.live_concerns == 0
      and result.period is :complete(_))

  // The rules see to it that whatever is saved has its due.
  claim if has_its_due(current) { is_true_of(result.stage, current) }

  Progress {
    stage: stage_of(current),
    support: current.support(),
    endorsements_needed: endorsements_needed(current),
    employers: supporting_blocs(current).size,
    live_concerns: current.concerns.count(concern => concern.is_live),
    period: current.period,
    comment_days: current.policy.comment_days,
  }
}

// What each stage tells its reader. Just one of these is true of a proposal that has its due.
spec fn is_true_of(stage: Stage, current: Proposal) -> Bool {
  is_one_employers = every one, first in current.roll {
    every other, second in current.roll { share_an_employer(one, first, other, second) }
  }

  may_pass = current.outcome is :open and not is_one_employers
  is_opposed = any concern in current.concerns { concern.is_live }
  is_quiet = has_quiet_majority(current)
  match stage {
    :passed => current.outcome is :passed(_)
    :withdrawn => current.outcome is :withdrawn(_)
    :cannot_pass => current.outcome is :open and is_one_employers
    :blocked => may_pass and is_opposed
    :gathering => may_pass and not is_opposed and not is_quiet
    :final_comment => may_pass and is_quiet and current.period is :running(_)
    :needs_employer =>
      may_pass and is_quiet and current.period is :complete(_) and not has_broad_support(current)
  }
}

// Nobody is told to give up on a proposal that any later change could pass.
pub proof fn lost_cause_never_passes(current: Proposal, later: Proposal) {
  require is_true_of(:cannot_pass, current), proposal_rules.keeps_its_roll(current, later)
  claim not has_earned_passing(later)
}

// Whether this person's endorsement would supply something that's missing.
pub fn would_gain_from(current: Proposal, id: Str) -> Bool {
  claim result
    == (current.outcome is :open
      and not current.endorsers.has(id)
      and current.roll.get(id) is some(own)
      and (2 * current.support() <= current.roll.size
        or (not has_broad_support(current) and any other, theirs in current.roll {
          current.endorsers.has(other) and not share_an_employer(id, own, other, theirs)
        })))

  employer = current.roll.get(id) else return false
  if current.outcome is not :open or current.endorsers.has(id) { return false }
  blocs = supporting_blocs(current)
  not current.has_majority() or (blocs.size < 2 and not blocs.has(bloc_of(id, employer)))
}

// Whether the endorsers are from two employers by the roll, but from only one by today's records.
pub fn supporters_are_now_colleagues(current: Proposal, today: Map<Text, Maintainer>) -> Bool {
  supporters = today.filter((id, _) => current.endorsers.has(id))
  blocs = Set.of(supporters.map((id, person) => bloc_of(id, person.employer)))
  current.has_two_employers() and blocs.size < 2
}

// Whether some who are colleagues by today's records have a majority and two employers by the roll.
// This ignores who has endorsed, since the next endorsement may leave no time to object.
pub fn one_employer_could_pass(roll: Roll, today: Map<Text, Maintainer>) -> Bool {
  var seats_by_bloc = Map<Bloc, Roll>()
  for id, person in today {
    at_opening = roll.get(id) else continue
    seats_by_bloc.get_or_insert(bloc_of(id, person.employer), Map())[id] = at_opening
  }

  majority = proposal.majority_of(roll.size)
  seats_by_bloc.any((_, seats) => seats.size >= majority and proposal.spans_two_employers(seats))
}

fn supporting_blocs(current: Proposal) -> Set<Bloc> {
  claim (result.size >= 2) == has_broad_support(current)

  supporters = current.supporters()
  blocs = Set.of(supporters.map((id, employer) => bloc_of(id, employer)))
  prove if blocs.size < 2 {
    every one in blocs {
      every other in blocs { one == other }
    }
  }

  prove every one, first in supporters {
    every other, second in supporters {
      share_an_employer(one, first, other, second) or has_broad_support(current)
    }
  } by {
    two_make_it_broad(current, one, other)
  }

  blocs
}

proof fn two_make_it_broad(current: Proposal, one: Text, other: Text) {
  require current.endorsers.has(one), current.endorsers.has(other)
  claim if current.roll.get(one) is some(first) and current.roll.get(other) is some(second) {
    share_an_employer(one, first, other, second) or has_broad_support(current)
  }
}

fn endorsements_needed(current: Proposal) -> Int {
  // Nobody is sent to find too few endorsements, or more than it takes.
  claim 2 * (current.support() + result) > current.roll.size
  claim result == 0 or (result > 0 and 2 * (current.support() + result - 1) <= current.roll.size)

  max(0, proposal.majority_of(current.roll.size) - current.support())
}

fn stage_of(current: Proposal) -> Stage {
  claim if has_its_due(current) { is_true_of(result, current) }

  if current.outcome is :passed(_) { return :passed }
  if current.outcome is :withdrawn(_) { return :withdrawn }
  if not proposal.spans_two_employers(current.roll) { return :cannot_pass }
  if current.is_blocked() { return :blocked }

  match current.period {
    :stopped => :gathering
    :running(_) => :final_comment
    :complete(_) => :needs_employer
  }
}
