// How far a proposal has got, and so what it still needs.
import ./maintainer { Bloc, Maintainer, bloc_of }
import ./proposal { CommentPeriod, Proposal }

pub type Stage =
  | gathering
  | blocked
  | final_comment
  | needs_employer
  | cannot_pass
  | passed
  | withdrawn

// `employers` counts those of the endorsers.
pub data Progress {
  stage: Stage,
  support: Int,
  endorsements_needed: Int,
  employers: Int,
  live_concerns: Int,
  period: CommentPeriod,
  comment_days: Int,
}

pub fn Progress.new(current: Proposal) -> Progress {
  Progress {
    stage: stage_of(current),
    support: current.support(),
    endorsements_needed: endorsements_needed(current),
    employers: supporting_blocs(current).size,
    live_concerns: current.concerns.count(concern => concern.is_live),
    period: current.period,
    comment_days: current.policy.comment_days,
  }
}

// Whether this person's endorsement would supply something that's missing.
pub fn would_gain_from(current: Proposal, id: Str) -> Bool {
  employer = current.roll.get(id) else return false
  if current.endorsers.has(id) { return false }
  blocs = supporting_blocs(current)
  not current.has_majority() or (blocs.size < 2 and not blocs.has(bloc_of(id, employer)))
}

// Whether the endorsers are from two employers by the roll, but from only one by today's records.
pub fn supporters_are_now_colleagues(current: Proposal, today: Map<Text, Maintainer>) -> Bool {
  supporters = today.filter((id, _) => current.endorsers.has(id))
  blocs = Set.of(supporters.map((id, person) => bloc_of(id, person.employer)))
  current.has_two_employers() and blocs.size < 2
}

fn supporting_blocs(current: Proposal) -> Set<Bloc> {
  Set.of(current.supporters().map((id, employer) => bloc_of(id, employer)))
}

fn endorsements_needed(current: Proposal) -> Int {
  // Nobody is sent to find too few endorsements, or more than it takes.
  claim 2 * (current.support() + result) > current.roll.size
  claim result == 0 or (result > 0 and 2 * (current.support() + result - 1) <= current.roll.size)

  max(0, proposal.majority_of(current.roll.size) - current.support())
}

fn stage_of(current: Proposal) -> Stage {
  if current.outcome is :passed(_) { return :passed }
  if current.outcome is :withdrawn(_) { return :withdrawn }
  if not proposal.spans_two_employers(current.roll) { return :cannot_pass }
  if current.is_blocked() { return :blocked }

  match current.period {
    :stopped => :gathering
    :running(_) => :final_comment
    :complete(_) => :needs_employer
  }
}
