// A proposal's history and its live concerns, as the page shows them.
import server/backend { Now, User }
import ./actions { Action }
import ./history { Milestone }
import ./proposal { Proposal, Wording }
import ./state { State, Viewer }

pub type Deed =
  | posted(Wording)
  | endorsed
  | took_back
  | commented(Text)
  | raised_concern(Text)
  | cleared_concern(whose: Text?, text: Text, note: Text?)  // `whose` is none for their own.
  | revised(Wording)
  | withdrew(reason: Text)
  | reached(Milestone)

// `who` is "" for a milestone.
pub data Entry { key position: Int, at: Moment, who: Text, deed: Deed }

pub data LiveConcern {
  key position: Int,
  author: Text,
  text: Text,
  raised_at: Moment,
  is_mine: Bool,
  may_clear: Bool,
}

pub data Thread {
  concerns: List<LiveConcern>,
  entries: List<Entry>,
  may_comment: Bool,
  may_raise_concern: Bool,
}

export query thread(user: User, now: Now, db: State, number: Int) -> Thread {
  // The screen on which people object waits for this, so nobody may be able to flood it.
  claim if succeeds { result.entries.size <= 50 }

  viewer = db.viewer(user)
  (current, actor) = (db.proposal(viewer, number, now), db.actor(viewer))
  Thread {
    concerns: live_concerns(db, viewer, current),
    entries: entries(db, viewer, number, current),
    may_comment: actions.allows(current, actor, :comment(actions.any_remark)),
    may_raise_concern: actions.allows(current, actor, :raise_concern(actions.any_remark)),
  }
}

fn live_concerns(db: State, viewer: Viewer, current: Proposal) -> List<LiveConcern> {
  var found = List<LiveConcern>()
  for position, concern in current.concerns {
    if not concern.is_live { continue }
    clearing: Action = :clear_concern(position, actions.any_remark)
    found.push(LiveConcern {
      position,
      author: db.name_of(viewer, concern.author_id),
      text: concern.text,
      raised_at: concern.raised_at,
      is_mine: concern.author_id == viewer.id,
      may_clear: actions.allows(current, db.actor(viewer), clearing),
    })
  }

  found
}

fn entries(db: State, viewer: Viewer, number: Int, current: Proposal) -> List<Entry> {
  var found = List<Entry>()
  for position, event in db.history_of(viewer, number) {
    deed: Deed = match event.what {
      :posted(_, wording) => :posted(wording)
      :acted(actor_id, action) => deed_for(db, viewer, current, actor_id, action)
      :reached(milestone) => :reached(milestone)
    }

    who = event.person_id().map(id => db.name_of(viewer, id)) else ""
    found.push(Entry { position, at: event.at, who, deed })
  }

  found
}

fn deed_for(db: State, viewer: Viewer, current: Proposal, actor_id: Str, action: Action) -> Deed {
  match action {
    :endorse => :endorsed
    :take_back => :took_back
    :comment(text) => :commented(text)
    :raise_concern(text) => :raised_concern(text)
    :revise(wording) => :revised(wording)
    :withdraw(reason) => :withdrew(reason)
    :clear_concern(position, note) => {
      concern = current.concerns[position]
      whose = if concern.author_id == actor_id {
        none
      } else {
        some(db.name_of(viewer, concern.author_id))
      }

      :cleared_concern(whose, concern.text, note)
    }
  }
}
