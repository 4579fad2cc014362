// Reading proposals.
import server/backend { Now, User }
import ./actions
import ./maintainer { Employer, bloc_of }
import ./progress { Progress }
import ./proposal { Outcome, Proposal, Roll, Wording }
import ./rolls { ShownRoll }
import ./state { State, Viewer }

pub type Vote = off_roll | not_endorsing | endorsing

pub data Summary {
  key number: Int,
  title: Text,
  author: Text,
  opened_at: Moment,
  term_ends_at: Moment?,
  outcome: Outcome,
  roll: ShownRoll,
  progress: Progress,
  my_vote: Vote,
  would_gain_from_me: Bool,
}

fn summarize(db: State, viewer: Viewer, number: Int, current: Proposal) -> Summary {
  Summary {
    number,
    title: current.wording.title,
    author: db.name_of(viewer, current.author_id),
    opened_at: current.opened_at,
    term_ends_at: current.term_ends_at,
    outcome: current.outcome,
    roll: rolls.show(db, viewer, current.roll, current.endorsers),
    progress: Progress(current, db.records(viewer)),
    my_vote: vote_of(current, viewer.id),
    would_gain_from_me: progress.would_gain_from(current, db.records(viewer), viewer.id),
  }
}

fn vote_of(current: Proposal, id: Str) -> Vote {
  if not current.roll.has(id) { return :off_roll }
  if current.endorsers.has(id) { :endorsing } else { :not_endorsing }
}

// Those whose comment period ends soonest come first, and then the newest.
export query open(user: User, now: Now, db: State) -> List<Summary> {
  viewer = db.viewer(user)
  summaries = db.open_proposals(viewer, now).map((number, it) => summarize(db, viewer, number, it))
  summaries.sorted_by(summary => match summary.progress.period {
    :running(ends_at) => (0, ends_at.ms())
    else => (1, -summary.number)
  })
}

// Which words someone saw when they endorsed.
pub data Ballot { number: Int, version: Int }

// A lapsed proposal, and the roll that someone saw when they reopened it.
pub data Reopening { number: Int, roll: ShownRoll }

// Someone who has left the employer that a roll has for them.
pub data Mover { key id: Text, name: Text, employer: Employer }

fn movers_on(db: State, viewer: Viewer, roll: Roll) -> List<Mover> {
  db.all_maintainers(viewer)
    .filter((id, it) => roll.get(id) is some(was) and bloc_of(id, was) != bloc_of(id, it.employer))
    .map((id, it) => Mover { id, name: db.name_of(viewer, id), employer: it.employer.shown() })
}

pub data Details {
  summary: Summary,
  wording: Wording,
  ballot: Ballot,
  window_days: Int,
  may_revise: Bool,
  may_withdraw: Bool,
  reopening: Reopening?,  // if the viewer may reopen it
  reopened_from: Int?,
  reopened_as: Int?,
  movers: List<Mover>,
  supporters_are_now_colleagues: Bool,
}

export query one(user: User, now: Now, db: State, number: Int) -> Details {
  viewer = db.viewer(user)
  current = db.proposal(viewer, number, now)
  reopened_as = db.reopened_as(viewer, number)
  may_reopen = current.outcome is :lapsed(_) and reopened_as is none and db.actor(viewer).is_serving
  Details {
    summary: summarize(db, viewer, number, current),
    ballot: Ballot { number, version: current.version },
    wording: current.wording,
    window_days: current.policy.window_days,
    may_revise: actions.allows(current, db.actor(viewer), :revise(current.wording)),
    may_withdraw: actions.allows(current, db.actor(viewer), :withdraw(actions.any_remark)),
    reopening: if may_reopen {
      some(Reopening { number, roll: rolls.show_next(db, viewer, now, true) })
    } else {
      none
    },
    reopened_from: current.reopened_from,
    reopened_as,
    movers: movers_on(db, viewer, current.roll),
    supporters_are_now_colleagues: progress.supporters_are_now_colleagues(
      current,
      db.records(viewer),
    ),
  }
}
