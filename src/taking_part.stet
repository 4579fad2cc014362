// Posting proposals and acting on them.
import server/backend { Tx }
import ./proposal { Wording }
import ./state { State }

export mutation post(edit db: State, edit tx: Tx, wording: Wording) -> Int {
  db.post(edit tx, wording)
}
