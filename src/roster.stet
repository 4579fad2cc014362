// The list of maintainers, which the chair keeps.
import calls { Edit }
import server/backend { Now, Staff, Tx, User }
import ./maintainer { Employer, Standing }
import ./state { State }

pub data ListedMaintainer {
  key id: Text,
  name: Text,
  employer: Employer,
  standing: Standing,
  last_active_at: Moment,
  active_until: Moment,
}

export query list(user: User, now: Now, db: State) -> List<ListedMaintainer> {
  viewer = db.viewer(user)
  db.all_maintainers(viewer).map((id, saved) => ListedMaintainer {
    id,
    name: db.name_of(viewer, id),
    employer: saved.employer,
    standing: saved.standing(db.policy, now),
    last_active_at: saved.last_active_at,
    active_until: saved.active_until(db.policy),
  })
}

export mutation admit(_chair: Staff, edit db: State, edit tx: Tx, id: Text, employer: Employer) {
  db.admit(tx, id, employer)
}

export mutation record_employer(
  _chair: Staff,
  edit db: State,
  edit tx: Tx,
  id: Text,
  employer: Edit<Employer>,
) -> Employer {
  db.record_employer(tx, id, employer)
}

export mutation retire(_chair: Staff, edit db: State, edit tx: Tx, id: Text) { db.retire(tx, id) }

export mutation reinstate(_chair: Staff, edit db: State, edit tx: Tx, id: Text) {
  db.reinstate(tx, id)
}

export mutation come_back(edit db: State, edit tx: Tx) { db.come_back(tx) }
