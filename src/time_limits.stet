// Reading and setting the activity window, the comment period and the term.
import calls { Edit }
import server/backend { Staff, Tx, User }
import ./policy { CommentDays, Policy, TermDays, WindowDays }
import ./state { State }

// This is the page's, and `Policy` is what's saved. That gives the term a default, for the rows of
// earlier releases, so a request that left the term out would silently set it to 60 days.
pub data Limits { window_days: WindowDays, comment_days: CommentDays, term_days: TermDays }

fn Limits.new(saved: Policy) -> Limits {
  Policy { window_days, comment_days, term_days } = saved
  Limits { window_days, comment_days, term_days }
}

export query current(user: User, db: State) -> Limits {
  _ = db.viewer(user)
  Limits(db.policy)
}

export mutation change(_chair: Staff, edit db: State, edit tx: Tx, limits: Edit<Limits>) -> Limits {
  Limits { window_days, comment_days, term_days } = limits.over(Limits(db.policy))
  db.set_policy(tx, Policy { window_days, comment_days, term_days })
  Limits(db.policy)
}
