// A roll as the page shows it, grouped by employer.
import server/backend { Now, User }
import ./colors { Colors }
import ./maintainer { Employer, bloc_of }
import ./proposal { Roll }
import ./state { State, Viewer }

pub data Seat { key id: Text, name: Text, has_endorsed: Bool }

// One company's seats, or those of all the independents.
pub data Delegation { employer: Employer, color: Int, seats: List<Seat> }

// The largest company comes first, and the independents last.
pub data ShownRoll {
  size: Int,
  majority: Int,
  has_two_employers: Bool,
  delegations: List<Delegation>,
}

pub fn show(db: State, viewer: Viewer, roll: Roll, endorsers: Set<Text>) -> ShownRoll {
  palette = Colors(db, viewer)
  var by_employer = Map<maintainer.Bloc, Delegation>()
  for id, employer in roll {
    group = bloc_of("", employer)  // Leaving out the id lists the independents together.
    edit delegation = by_employer.get_or_insert(group, Delegation {
      employer: employer.shown(),
      color: palette.of(employer),
      seats: [],
    })

    delegation.seats.push(Seat {
      id,
      name: db.name_of(viewer, id),
      has_endorsed: endorsers.has(id),
    })
  }

  ShownRoll {
    size: roll.size,
    majority: proposal.majority_of(roll.size),
    has_two_employers: proposal.spans_two_employers(roll),
    delegations: by_employer.values()
      .sorted_by(it => (it.employer is :independent, -it.seats.size)),
  }
}

// The roll that a proposal would have if it opened now. With `as_author`, it's the user's proposal,
// so they're on it even if they've been away.
export query next(user: User, now: Now, db: State, as_author: Bool) -> ShownRoll {
  show_next(db, db.viewer(user), now, as_author)
}

pub fn show_next(db: State, viewer: Viewer, now: Moment, as_author: Bool) -> ShownRoll {
  var maintainers = db.all_maintainers(viewer)
  if as_author and edit maintainers.get(viewer.id) is some(author) { author.last_active_at = now }
  show(db, viewer, proposal.roll_of(maintainers, db.policy, now), Set())
}
