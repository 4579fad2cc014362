// Posting proposals and acting on them. actions.stet says who may do what.
import calls { Edit, Seen }
import server/backend { Tx, User }
import ./proposal { Remark, Wording }
import ./proposals { Ballot, Reopening }
import ./rolls
import ./state { State }

export mutation post(edit db: State, edit tx: Tx, wording: Wording) -> Int {
  db.post(edit tx, wording)
}

// Returns the new proposal's number.
export mutation reopen(user: User, edit db: State, edit tx: Tx, seen: Seen<Reopening>) -> Int {
  // There's only one reopening, so it's undone if the roll isn't the one that was shown.
  number = db.reopen(edit tx, seen.value.number)
  viewer = db.viewer(user)
  roll = rolls.show(db, viewer, db.proposal(viewer, number, tx.now).roll, Set())
  seen.check_unchanged(Reopening { number: seen.value.number, roll })
  number
}

export mutation endorse(user: User, edit db: State, edit tx: Tx, seen: Seen<Ballot>) {
  // Nobody endorses a version other than the one that they were shown.
  claim if succeeds {
    db.saved(seen.value.number) is some(endorsed)
      and endorsed.endorsers.has(tx.user_id)
      and endorsed.version == seen.value.version
  }

  // The action comes first because its refusals say more. If the check fails, nothing is saved.
  number = seen.value.number
  db.act(edit tx, number, :endorse)
  current = db.proposal(db.viewer(user), number, tx.now)
  seen.check_unchanged(Ballot { number, version: current.version })
}

export mutation take_back(edit db: State, edit tx: Tx, number: Int) {
  db.make_room_to_stop(edit tx, number)
  db.act(edit tx, number, :take_back)
}

export mutation comment(edit db: State, edit tx: Tx, number: Int, text: Remark) {
  db.act(edit tx, number, :comment(text))
}

export mutation correct(
  user: User,
  edit db: State,
  edit tx: Tx,
  number: Int,
  position: Int,
  change: Edit<Remark>,
) -> Remark {
  saved = db.words_to_correct(db.viewer(user), number, position, tx.now)
  words = change.over(saved)
  if words != saved { db.act(edit tx, number, :correct(position, words)) }
  words
}

export mutation raise_concern(edit db: State, edit tx: Tx, number: Int, text: Remark) {
  claim succeeds == (old db).should_accept(old tx, number, :raise_concern(text))
  claim if succeeds {
    db.saved(number) is some(saved)
      and saved.outcome
        == if saved.term_ends_at is some(ends_at) and ends_at <= tx.now {
          :lapsed(tx.now)
        } else {
          :open
        }
      and saved.period is :stopped
      and saved.concerns.last()?.text == text
  }

  // The allowance never stops anyone's first concern on a proposal.
  claim if (old db).permits(old tx, number, :raise_concern(text))
      and (old db).saved(number) is some(was)
      and (every concern in was.concerns {
        concern.author_id != tx.user_id or concern.is_carried
      }) {
    succeeds
  }

  db.make_room_to_stop(edit tx, number)
  db.act(edit tx, number, :raise_concern(text))
}

// A concern's words and position never change, so a page that's behind can't clear the wrong one.
export mutation clear_concern(
  edit db: State,
  edit tx: Tx,
  number: Int,
  position: Int,
  note: Remark?,
) {
  claim succeeds == (old db).should_accept(old tx, number, :clear_concern(position, note))
  claim if succeeds {
    db.saved(number) is some(saved) and saved.concerns.get(position)?.is_live == false
  }

  db.act(edit tx, number, :clear_concern(position, note))
}

export mutation revise(
  user: User,
  edit db: State,
  edit tx: Tx,
  number: Int,
  change: Edit<Wording>,
) -> Wording {
  saved = db.proposal(db.viewer(user), number, tx.now).wording
  wording = change.over(saved)

  // Saving the form as it was mustn't cost the author their endorsements.
  if wording != saved { db.act(edit tx, number, :revise(wording)) }
  wording
}

export mutation withdraw(edit db: State, edit tx: Tx, number: Int, reason: Remark) {
  db.make_room_to_stop(edit tx, number)
  db.act(edit tx, number, :withdraw(reason))
}
