// The list of maintainers, which the chair keeps.
import calls { Edit }
import server/backend { Now, Staff, Tx, User }
import ./colors { Colors }
import ./maintainer { Employer, Standing }
import ./state { State }

pub data ListedMaintainer {
  key id: Text,
  name: Text,
  employer: Employer,
  color: Int,
  standing: Standing,
  last_active_at: Moment,
  active_until: Moment,
}

export query list(user: User, now: Now, db: State) -> List<ListedMaintainer> {
  viewer = db.viewer(user)
  palette = Colors(db, viewer)
  db.all_maintainers(viewer).map((id, saved) => ListedMaintainer {
    id,
    name: db.name_of(viewer, id),
    employer: saved.employer.shown(),
    color: palette.of(saved.employer),
    standing: saved.standing(db.policy, now),
    last_active_at: saved.last_active_at,
    active_until: saved.active_until(db.policy),
  })
}

export mutation admit(_chair: Staff, edit db: State, edit tx: Tx, id: Text, employer: Employer) {
  check_can_sign_in(tx, id)
  db.admit(tx, id, employer)
}

export mutation record_employer(
  _chair: Staff,
  edit db: State,
  edit tx: Tx,
  id: Text,
  employer: Edit<Employer>,
) -> Employer {
  db.record_employer(edit tx, id, employer).shown()
}

export mutation retire(_chair: Staff, edit db: State, edit tx: Tx, id: Text) {
  db.retire(edit tx, id)
}

export mutation reinstate(_chair: Staff, edit db: State, edit tx: Tx, id: Text) {
  check_can_sign_in(tx, id)
  db.reinstate(tx, id)
}

export mutation come_back(edit db: State, edit tx: Tx) { db.come_back(tx) }

// Otherwise they'd fill a seat on each new roll, and never vote.
fn check_can_sign_in(tx: Tx, id: Str) {
  if tx.members.get(id)?.disabled == true { fail calls.invalid("Enable their account first.") }
}
