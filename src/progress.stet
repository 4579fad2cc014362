// How far a proposal has got, and so what it still needs.
import ./maintainer { Bloc, Employer, Records, bloc_of }
import ./proposal { CommentPeriod, Proposal, are_several, bloc_today, spans_two_employers }
import ./proposal_rules {
  are_now_colleagues, has_broad_support, has_earned_passing, has_its_due, has_its_period,
  has_quiet_majority, is_broad_by_records, is_broad_by_roll, share_an_employer,
}

pub type Stage =
  | gathering
  | blocked
  | final_comment
  | needs_employer
  | cannot_pass
  | passed
  | withdrawn
  | lapsed

// `employers` counts those of the endorsers. While a proposal is open, that's by the roll or by the
// records, whichever has fewer.
pub data Progress {
  stage: Stage,
  support: Int,
  endorsements_needed: Int,
  employers: Int,
  live_concerns: Int,
  period: CommentPeriod,
  comment_days: Int,
}

pub fn Progress.new(current: Proposal, records: Records) -> Progress {
  claim result.support == current.roll.count((id, _) => current.endorsers.has(id))
  claim result.endorsements_needed == endorsements_needed(current)
  claim 0 <= result.employers <= result.support and (result.employers == 0) == (result.support == 0)
  claim (result.employers >= 2)
    == (is_broad_by_roll(current)
      and (current.outcome is not :open or is_broad_by_records(current, records)))
  claim result.live_concerns == current.concerns.count(concern => concern.is_live)
  claim result.period == current.period and result.comment_days == current.policy.comment_days

  // Nothing is shown as missing just when the rule for passing is met. Later moves don't count.
  spec lacks_nothing = result.endorsements_needed == 0
    and result.employers >= 2
    and result.live_concerns == 0
    and result.period is :complete(_)
  claim if current.outcome is :open {
    lacks_nothing == has_earned_passing(current, records)
  } else {
    lacks_nothing
      == (has_quiet_majority(current)
        and is_broad_by_roll(current)
        and current.period is :complete(_))
  }

  // The rules see to it that whatever is saved has its due.
  claim if has_its_due(current, records) { is_true_of(result.stage, current) }
  claim if has_its_due(current, records) and result.stage is :needs_employer {
    not has_broad_support(current, records)
  }

  Progress {
    stage: stage_of(current),
    support: current.support(),
    endorsements_needed: endorsements_needed(current),
    employers: supporting_employers(current, records),
    live_concerns: current.concerns.count(concern => concern.is_live),
    period: current.period,
    comment_days: current.policy.comment_days,
  }
}

// What each stage tells its reader. Just one of these is true of a proposal that has its due.
spec fn is_true_of(stage: Stage, current: Proposal) -> Bool {
  is_one_employers = every one, first in current.roll {
    every other, second in current.roll { share_an_employer(one, first, other, second) }
  }

  may_pass = current.outcome is :open and not is_one_employers
  is_opposed = any concern in current.concerns { concern.is_live }
  is_quiet = has_quiet_majority(current)
  match stage {
    :passed => current.outcome is :passed(_)
    :withdrawn => current.outcome is :withdrawn(_)
    :lapsed => current.outcome is :lapsed(_)
    :cannot_pass => current.outcome is :open and is_one_employers
    :blocked => may_pass and is_opposed
    :gathering => may_pass and not is_opposed and not is_quiet
    :final_comment => may_pass and is_quiet and current.period is :running(_)
    :needs_employer => may_pass and is_quiet and current.period is :complete(_)
  }
}

// Nobody is told to give up on a proposal that any later change could pass.
pub proof fn lost_cause_never_passes(current: Proposal, later: Proposal, later_records: Records) {
  require is_true_of(:cannot_pass, current), proposal_rules.keeps_its_roll(current, later)
  claim not has_earned_passing(later, later_records)
}

// Whether this person's endorsement would supply something that's missing. It may take two people
// to supply a second employer, one by the roll and one by the records.
pub fn would_gain_from(current: Proposal, records: Records, id: Text) -> Bool {
  claim result
    == (current.outcome is :open
      and not current.endorsers.has(id)
      and current.roll.get(id) is some(own)
      and (2 * current.support() <= current.roll.size
        or (could_have_two_employers(current, records)
          and (is_second_by_roll(current, id, own)
            or is_second_by_records(current, records, id, own)))))

  own = current.roll.get(id) else return false
  if current.outcome is not :open or current.endorsers.has(id) { return false }
  if not current.has_majority() { return true }

  could_have_two_employers(current, records)
    and (is_second_by_roll(current, id, own) or is_second_by_records(current, records, id, own))
}

fn could_have_two_employers(current: Proposal, records: Records) -> Bool {
  claim result
    == (spans_two_employers(current.roll) and any one, first in current.roll {
      any other, second in current.roll {
        not are_now_colleagues(one, first, other, second, records)
      }
    })

  spans_two_employers(current.roll)
    and are_several(current.roll.map((id, on_roll) => bloc_today(id, on_roll, records)))
}

fn is_second_by_roll(current: Proposal, id: Text, own: Employer) -> Bool {
  claim result
    == (not is_broad_by_roll(current) and any other, theirs in current.roll {
      current.endorsers.has(other) and not share_an_employer(id, own, other, theirs)
    })

  (blocs, new) = (current.blocs_by_roll(), bloc_of(id, own))
  not are_several(blocs) and blocs.any(bloc => bloc != new)
}

fn is_second_by_records(current: Proposal, records: Records, id: Text, own: Employer) -> Bool {
  claim result
    == (not is_broad_by_records(current, records) and any other, theirs in current.roll {
      current.endorsers.has(other) and not are_now_colleagues(id, own, other, theirs, records)
    })

  bloc = bloc_today(id, own, records)
  not are_several(current.blocs_by_records(records))
    and current.roll.any(
      (other, theirs) => current.endorsers.has(other) and bloc_today(other, theirs, records) != bloc
    )
}

// Whether the endorsers are from two employers by the roll, but from only one by the records.
pub fn supporters_are_now_colleagues(current: Proposal, records: Records) -> Bool {
  are_several(current.blocs_by_roll()) and not are_several(current.blocs_by_records(records))
}

fn supporting_employers(current: Proposal, records: Records) -> Int {
  by_roll = count_distinct(current.blocs_by_roll())
  if current.outcome is not :open { return by_roll }
  min(by_roll, count_distinct(current.blocs_by_records(records)))
}

fn count_distinct(blocs: [Bloc]) -> Int {
  claim (result >= 2) == are_several(blocs)

  distinct = Set.of(blocs)
  prove if distinct.size < 2 {
    every one in distinct {
      every other in distinct { one == other }
    }
  }

  distinct.size
}

fn endorsements_needed(current: Proposal) -> Int {
  // Nobody is sent to find too few endorsements, or more than it takes.
  claim 2 * (current.support() + result) > current.roll.size
  claim result == 0 or (result > 0 and 2 * (current.support() + result - 1) <= current.roll.size)

  max(0, proposal.majority_of(current.roll.size) - current.support())
}

fn stage_of(current: Proposal) -> Stage {
  claim if has_its_period(current) { is_true_of(result, current) }

  if current.outcome is :passed(_) { return :passed }
  if current.outcome is :withdrawn(_) { return :withdrawn }
  if current.outcome is :lapsed(_) { return :lapsed }
  if not spans_two_employers(current.roll) { return :cannot_pass }
  if current.is_blocked() { return :blocked }

  match current.period {
    :stopped => :gathering
    :running(_) => :final_comment
    :complete(_) => :needs_employer
  }
}
