// Reading proposals.
import server/backend { Now, User }
import ./rolls { ShownRoll }
import ./state { State }

pub data Summary { key number: Int, title: Text, author: Text, roll: ShownRoll }

export query one(user: User, now: Now, db: State, number: Int) -> Summary {
  viewer = db.viewer(user)
  saved = db.proposal(viewer, number, now)
  Summary {
    number,
    title: saved.wording.title,
    author: db.name_of(viewer, saved.author_id),
    roll: rolls.show(db, viewer, saved.roll, saved.endorsers),
  }
}
