// Reading and setting the activity window and the comment period.
import calls { Edit }
import server/backend { Staff, Tx, User }
import ./policy { CommentDays, Policy, WindowDays }
import ./state { State }

pub data Limits { window_days: WindowDays, comment_days: CommentDays }

fn Limits.new(saved: Policy) -> Limits {
  Limits { window_days: saved.window_days, comment_days: saved.comment_days }
}

export query current(user: User, db: State) -> Limits {
  _ = db.viewer(user)
  Limits(db.policy)
}

export mutation change(_chair: Staff, edit db: State, edit tx: Tx, limits: Edit<Limits>) -> Limits {
  Limits { window_days, comment_days } = limits.over(Limits(db.policy))
  db.set_policy(tx, Policy { window_days, comment_days })
  Limits(db.policy)
}
