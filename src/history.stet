// The record of all that has happened to a proposal.
import ./actions { Action }
import ./history_rules
import ./proposal { Proposal, Remark, Wording }

pub type Milestone =
  | period_started(ends_at: Moment)
  | period_stopped
  | period_ended
  | passed
  | lapsed

pub type Happening =
  | posted(author_id: Text, wording: Wording)
  | acted(actor_id: Text, action: Action)
  | reached(Milestone)

pub data Event { at: Moment, what: Happening }

pub fn Event.person_id(self) -> Text? {
  match @what {
    :posted(id, _) | :acted(id, _) => id
    :reached(_) => none
  }
}

// The words of an entry that can be corrected. A concern is never reworded, and nothing changes
// after a withdrawal.
pub fn Event.first_words(self) -> Remark? {
  match @what {
    :acted(_, :comment(words) | :clear_concern(_, some(words))) => words
    else => none
  }
}

// What a writer wrote here, at first or as a correction.
pub fn Event.words(self) -> Remark? {
  if @what is :acted(_, :correct(_, words)) { words } else { @first_words() }
}

const time_to_correct = 24h

// Returns why they may not correct this entry, or none if they may.
pub fn correction_refusal(entry: Event?, actor_id: Str, now: Moment) -> Str? {
  claim (result is none) == history_rules.is_theirs_to_correct(entry, actor_id, now)

  event = entry else return "There's no such entry."
  if event.first_words() is none {
    return "Only a comment, or a note on clearing a concern, can be corrected."
  }

  if event.person_id() != actor_id { return "Only its writer can correct an entry." }
  if now < event.at + time_to_correct { return none }
  "It's too late to correct this. An entry can only be corrected for 24 hours after it's written."
}

// A lapse is an entry of its own, which follows this.
pub fn milestone_between(was: Proposal, new: Proposal) -> Milestone? {
  if was.outcome is :open and new.outcome is :passed(_) { return :passed }
  if was.period == new.period or new.outcome is :withdrawn(_) { return none }

  match new.period {
    :stopped => :period_stopped
    :running(ends_at) => :period_started(ends_at)
    :complete(_) => :period_ended
  }
}
