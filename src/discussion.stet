// A proposal's history and its live concerns, as the page shows them.
import calls
import server/backend { Now, User }
import ./actions { Action }
import ./history { Milestone }
import ./proposal { Proposal, Remark, Wording }
import ./state { State, Viewer }

pub type Deed =
  | posted
  | endorsed
  | took_back
  | commented(Text)
  | corrected
  | raised_concern(Text)
  | cleared_concern(whose: Text?, text: Text, note: Text?)  // `whose` is none for their own.
  | revised(version: Int)
  | withdrew(reason: Text)
  | reached(Milestone)

// `who` is "" for a milestone. A former chair is marked, since they can take anyone's name.
pub data Entry {
  key position: Int,
  at: Moment,
  who: Text,
  is_former_chair: Bool,
  deed: Deed,  // with its newest words
  is_corrected: Bool,
  may_correct: Bool,
}

pub data LiveConcern {
  key position: Int,
  author: Text,
  text: Text,
  raised_at: Moment,
  is_carried: Bool,
  is_mine: Bool,
  may_clear: Bool,
}

const page_size = 50

pub data Thread {
  concerns: List<LiveConcern>,
  entries: List<Entry>,  // one page of them, oldest first
  pages_back: Int,       // from the newest page
  may_comment: Bool,
  may_raise_concern: Bool,
}

export query thread(user: User, now: Now, db: State, number: Int, pages_back: Int = 0) -> Thread {
  // The screen on which people object waits for this, so nobody may be able to flood it.
  claim if succeeds { result.entries.size <= 50 }

  viewer = db.viewer(user)
  (current, actor) = (db.proposal(viewer, number, now), db.actor(viewer))
  shown_page = max(0, min(pages_back, (db.history_size(viewer, number) - 1) / page_size))
  Thread {
    concerns: live_concerns(db, viewer, current),
    entries: entries(db, viewer, number, current, shown_page, now),
    pages_back: shown_page,
    may_comment: actions.allows(current, actor, :comment(actions.any_remark)),
    may_raise_concern: actions.allows(current, actor, :raise_concern(actions.any_remark)),
  }
}

pub data Revision { before: Wording, after: Wording }

export query revision(user: User, db: State, number: Int, version: Int) -> Revision {
  viewer = db.viewer(user)
  after = db.wording_of(viewer, number, version)
  Revision { before: db.wording_of(viewer, number, version - 1), after }
}

// An entry's newest words, for the form that corrects them.
export query words(user: User, db: State, number: Int, position: Int) -> Remark {
  db.newest_words(db.viewer(user), number, position)
    else fail calls.not_found("There's no such entry.")
}

pub data Version { key position: Int, at: Moment, words: Remark }

// `versions` has the oldest first, and `page` counts from 1.
pub data EarlierWords { versions: List<Version>, page: Size, page_count: Size }

// An entry can be corrected more often than one reply has room for, so these come in pages too.
export query earlier_words(
  user: User,
  db: State,
  number: Int,
  position: Int,
  page: Int = 1,
) -> EarlierWords {
  claim if succeeds { result.versions.size <= 50 }

  viewer = db.viewer(user)
  corrections = db.corrections_of(viewer, number, position)
  page_count = max(1, corrections.size.ceil_div(page_size))
  shown = page.clamp(1, page_count)
  start = (shown - 1) * page_size
  versions = List.filled_by(min(corrections.size - start, page_size), offset => {
    // Each correction replaced the words before it.
    replaced = if start + offset == 0 { position } else { corrections[start + offset - 1] }
    event = db.event(viewer, number, replaced)
    Version { position: replaced, at: event.at, words: event.words() else panic("it has words") }
  })

  EarlierWords { versions, page: shown, page_count }
}

// Nothing calls this. It proves that no correction hides what was written before it: whoever has
// been let in finds those words, with their time, on some page. `written` is where they're saved.
pub fn earlier_words_can_be_read(
  db: State,
  user: User,
  number: Int,
  position: Int,
  written: Int,
  later: Int,
) -> ProofOnly<Bool> {
  proved require db.is_insider(user.id, user.role) and db.is_correction(number, later, position)
  proved require written == position
    or (db.is_correction(number, written, position) and written < later)
  claim succeeds and result

  viewer = db.viewer(user)
  corrections = db.corrections_of(viewer, number, position)
  index = if written == position { 0 } else { (corrections.find(written) else 0) + 1 }
  page = earlier_words(user, db, number, position, index / page_size + 1)
  event = db.event(viewer, number, written)
  proof_only(
    page.versions.get(index % page_size) is some(shown)
      and shown.at == event.at
      and event.what
        is :acted(_, :comment(text) | :clear_concern(_, some(text)) | :correct(_, text))
      and shown.words == text
  )
}

fn live_concerns(db: State, viewer: Viewer, current: Proposal) -> List<LiveConcern> {
  var found = List<LiveConcern>()
  for position, concern in current.concerns {
    if not concern.is_live { continue }
    clearing: Action = :clear_concern(position, actions.any_remark)
    found.push(LiveConcern {
      position,
      author: db.name_of(viewer, concern.author_id),
      text: concern.text,
      raised_at: concern.raised_at,
      is_carried: concern.is_carried,
      is_mine: concern.author_id == viewer.id,
      may_clear: actions.allows(current, db.actor(viewer), clearing),
    })
  }

  found
}

fn entries(
  db: State,
  viewer: Viewer,
  number: Int,
  current: Proposal,
  pages_back: Int,
  now: Moment,
) -> List<Entry> {
  claim result.size <= page_size

  end = db.history_size(viewer, number) - pages_back * page_size
  start = max(0, end - page_size)
  var found = List<Entry>(), version = current.version - db.revisions_from(viewer, number, start)
  for position in start..end {
    event = db.event(viewer, number, position)
    if event.what is :acted(_, :revise(_)) { version += 1 }
    newest_words = db.newest_words(viewer, number, position)
    deed: Deed = match event.what {
      :posted(_, _) => :posted
      :acted(actor_id, action) =>
        deed_for(db, viewer, current, version, actor_id, action, newest_words)
      :reached(milestone) => :reached(milestone)
    }

    who = event.person_id().map(id => db.name_of(viewer, id)) else ""
    is_former_chair = event.person_id() is some(id) and db.is_former_chair(viewer, id)
    correcting: Action = :correct(position, actions.any_remark)
    found.push(Entry {
      position,
      at: event.at,
      who,
      is_former_chair,
      deed,
      is_corrected: db.last_correction_of(viewer, number, position) is not none,
      may_correct: db.refusal(viewer, number, current, correcting, now) is none,
    })
  }

  found
}

fn deed_for(
  db: State,
  viewer: Viewer,
  current: Proposal,
  version: Int,
  actor_id: Str,
  action: Action,
  newest_words: Text?,
) -> Deed {
  match action {
    :endorse => :endorsed
    :take_back => :took_back
    :comment(_) => :commented(newest_words else panic("a comment has words"))
    :correct(_, _) => :corrected
    :raise_concern(text) => :raised_concern(text)
    :revise(_) => :revised(version)
    :withdraw(reason) => :withdrew(reason)
    :clear_concern(position, _) => {
      concern = current.concerns[position]
      whose = if concern.author_id == actor_id {
        none
      } else {
        some(db.name_of(viewer, concern.author_id))
      }

      :cleared_concern(whose, concern.text, newest_words)
    }
  }
}
