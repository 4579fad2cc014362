// Reading proposals.
import server/backend { Now, User }
import ./actions
import ./proposal { CommentPeriod, Outcome, Proposal }
import ./rolls { ShownRoll }
import ./state { State }

// What someone knew when they endorsed: which words, and whether that would pass them at once.
pub data Ballot { number: Int, version: Int, is_decisive: Bool }

pub fn Ballot.new(number: Int, current: Proposal, voter_id: Str, now: Moment) -> Ballot {
  var endorsed = copy current
  actions.apply(edit endorsed, voter_id, :endorse, now)
  Ballot { number, version: current.version, is_decisive: endorsed.outcome != current.outcome }
}

pub data Summary {
  key number: Int,
  title: Text,
  author: Text,
  roll: ShownRoll,
  period: CommentPeriod,
  outcome: Outcome,
  ballot: Ballot,
}

export query one(user: User, now: Now, db: State, number: Int) -> Summary {
  viewer = db.viewer(user)
  saved = db.proposal(viewer, number, now)
  Summary {
    number,
    title: saved.wording.title,
    author: db.name_of(viewer, saved.author_id),
    roll: rolls.show(db, viewer, saved.roll, saved.endorsers),
    period: saved.period,
    outcome: saved.outcome,
    ballot: Ballot(number, saved, viewer.id, now),
  }
}
