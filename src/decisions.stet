// The record of the proposals that have passed, lapsed or been withdrawn.
import server/backend { Now, User }
import ./progress { Progress, Stage }
import ./state { State }

pub data Decision {
  number: Int,
  title: Text,
  author: Text,
  stage: Stage,
  decided_at: Moment,
  support: Int,
  roll_size: Int,
  employers: Int,
}

export query list(user: User, now: Now, db: State) -> List<Decision> {
  viewer = db.viewer(user)
  var found = List<Decision>()
  for number in db.proposal_numbers(viewer) {
    current = db.proposal(viewer, number, now)
    decided_at = match current.outcome {
      :passed(at) | :withdrawn(at) | :lapsed(at) => at
      :open => continue
    }

    tally = Progress(current, db.records(viewer))
    found.push(Decision {
      number,
      title: current.wording.title,
      author: db.name_of(viewer, current.author_id),
      stage: tally.stage,
      decided_at,
      support: tally.support,
      roll_size: current.roll.size,
      employers: tally.employers,
    })
  }

  found
}
