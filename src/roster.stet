// The list of maintainers, which the chair keeps.
import server/backend { Staff, Tx, User }
import ./maintainer { Employer }
import ./state { State }

pub data ListedMaintainer { key id: Text, name: Text, employer: Employer, last_active_at: Moment }

export query list(user: User, db: State) -> List<ListedMaintainer> {
  viewer = db.viewer(user)
  db.all_maintainers(viewer).map((id, saved) => ListedMaintainer {
    id,
    name: db.name_of(viewer, id),
    employer: saved.employer,
    last_active_at: saved.last_active_at,
  })
}

export mutation admit(_chair: Staff, edit db: State, edit tx: Tx, id: Text, employer: Employer) {
  db.admit(tx, id, employer)
}
