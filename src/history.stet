// The record of all that has happened to a proposal.
import ./actions { Action }
import ./proposal { Proposal, Wording }

pub type Milestone =
  | period_started(ends_at: Moment)
  | period_stopped
  | period_ended
  | passed
  | lapsed

pub type Happening =
  | posted(author_id: Text, wording: Wording)
  | acted(actor_id: Text, action: Action)
  | reached(Milestone)

pub data Event { at: Moment, what: Happening }

pub fn Event.person_id(self) -> Text? {
  match @what {
    :posted(id, _) | :acted(id, _) => id
    :reached(_) => none
  }
}

// A lapse is an entry of its own, which follows this.
pub fn milestone_between(was: Proposal, new: Proposal) -> Milestone? {
  if was.outcome is :open and new.outcome is :passed(_) { return :passed }
  if was.period == new.period or new.outcome is :withdrawn(_) { return none }

  match new.period {
    :stopped => :period_stopped
    :running(ends_at) => :period_started(ends_at)
    :complete(_) => :period_ended
  }
}
