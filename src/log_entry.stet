// An entry in the log of changes to the maintainers, their names and the limits.
import ../share/names { plain }
import ./maintainer { Employer }

// The name is the one that they had just before the change, so no later rename alters an entry.
pub data Named { id: Text, name: Text }

pub type Limit = window_days | comment_days | daily_allowance | term_days

pub type Change =
  | admitted(Named, Employer)
  | retired(Named)
  | reinstated(Named)
  | moved(person: Named, was: Employer, new: Employer)
  | renamed(person: Named, new: Text)
  | set_limit(limit: Limit, was: Int, new: Int)
  | disabled(Named)
  | enabled(Named)

pub data LogEntry { at: Moment, actor: Named, change: Change }

pub fn Change.shown(self) -> Change {
  match self {
    :admitted(person, employer) => :admitted(person.shown(), employer.shown())
    :retired(person) => :retired(person.shown())
    :reinstated(person) => :reinstated(person.shown())
    :moved(person, was, new) => :moved(person.shown(), was.shown(), new.shown())
    :renamed(person, new) => :renamed(person.shown(), plain(new))
    :set_limit(_, _, _) => self
    :disabled(person) => :disabled(person.shown())
    :enabled(person) => :enabled(person.shown())
  }
}

fn Named.shown(self) -> Named { Named { id: @id, name: plain(@name) } }
