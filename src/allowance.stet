// Reading and setting the daily allowance.
import calls { Edit }
import server/backend { Staff, Tx, User }
import ./policy { Allowance }
import ./state { State }

export query current(user: User, db: State) -> Allowance {
  _ = db.viewer(user)
  db.daily_allowance
}

export mutation change(
  _chair: Staff,
  edit db: State,
  edit tx: Tx,
  allowance: Edit<Allowance>,
) -> Allowance {
  db.set_allowance(tx, allowance.over(db.daily_allowance))
  db.daily_allowance
}
