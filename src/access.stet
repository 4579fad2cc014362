// Who may see and do what. Everything about the project is shared among its maintainers and its
// chairs, and hidden from anyone else.
part of state

// A caller who has been let in. Only this module can make one, so a query can't skip the check.
pub check Viewer { pub readonly id: Text, pub readonly is_chair: Bool }

pub fn State.viewer(self, user: User) -> Viewer { @let_in(user.id, user.role) }

fn State.let_in(self, id: Str, rank: Int) -> Viewer {
  claim succeeds == (@maintainers.has(id) or rank >= Role.chair.rank())

  is_chair = roles.is_chair(rank)
  if not is_chair and not @maintainers.has(id) { fail not_admitted() }

  Viewer { id, is_chair }
}

fn not_admitted() -> calls.CallError {
  calls.forbidden("The chair hasn't admitted you as a maintainer yet.").with_code("newcomer")
}

// These three are all that a newcomer may see.
pub fn State.own_name(self, user: User) -> UserName { @shown_name(user.id) }

pub fn State.own_mail_choice(self, user: User) -> Bool { @gets_mail(user.id) }

pub fn State.own_standing(self, user: User, now: Moment) -> Standing? {
  @maintainers.get(user.id)?.standing(@policy, now)
}

pub fn State.name_of(self, _viewer: Viewer, id: Str) -> Text { @shown_name(id) }

// For someone who has taken part. Only maintainers and chairs can, and no maintainer is deleted.
pub fn State.is_former_chair(self, _viewer: Viewer, id: Str) -> Bool {
  not @maintainers.has(id) and not @chairs.has(id)
}

pub fn State.name_for_chair(self, _chair: Staff, id: Str) -> Text { @shown_name(id) }

pub fn State.has_admitted(self, _chair: Staff, id: Str) -> Bool { @maintainers.has(id) }

fn State.name(self, id: Str) -> UserName { @names.get(id) else "Someone" }

fn State.shown_name(self, id: Str) -> UserName { plain(@name(id)) }

pub fn State.all_maintainers(self, _viewer: Viewer) -> Map<Text, Maintainer> {
  @maintainers.all().to_map()
}

pub fn State.records(self, _viewer: Viewer) -> read Records {
  from self

  @maintainers
}

// The job that ends a period or a term may run late, so this doesn't wait for it.
pub fn State.proposal(self, _viewer: Viewer, number: Int, now: Moment) -> Proposal {
  var found = @proposal_as_saved(number)
  found.catch_up(@maintainers, now)
  found
}

fn State.proposal_as_saved(self, number: Int) -> Proposal {
  @proposals.get(number) else fail calls.not_found("There's no such proposal.")
}

// By number.
pub fn State.open_proposals(self, viewer: Viewer, now: Moment) -> Map<Int, Proposal> {
  Map
    .of(@open_numbers(), number => (number, @proposal(viewer, number, now)))
    .filter((_, it) => it.outcome is :open)
}

fn State.open_numbers(self) -> List<Int> { @proposals.all_by(it => it.open_since).keys() }

pub fn State.proposal_numbers(self, _viewer: Viewer) -> List<Int> { @proposals.all().keys() }

pub fn State.reopened_as(self, _viewer: Viewer, number: Int) -> Int? { @successor_of(number) }

fn State.successor_of(self, number: Int) -> Int? {
  @proposals.all_with_key(it => it.reopens, number).keys().first()
}

// A history can be longer than a request's memory, so these never hold all of it.
pub fn State.history_size(self, _viewer: Viewer, number: Int) -> Int { @events.count_under(number) }

pub fn State.event(self, _viewer: Viewer, number: Int, position: Int) -> Event {
  @events.get((number, position)) else panic("a history has no gaps")
}

// The positions of an entry's corrections, oldest first.
pub fn State.corrections_of(self, _viewer: Viewer, number: Int, position: Int) -> List<Int> {
  claim every later: Int { result.has(later) == @is_correction(number, later, position) }
  claim every j in 0..result.size {
    every i in 0..j { result[i] < result[j] }
  }

  @events.all_with_key(it => it.corrects, (number, position)).keys().map(key => key.1)
}

pub fn State.last_correction_of(self, _viewer: Viewer, number: Int, position: Int) -> Int? {
  corrections = @events.all_with_key(it => it.corrects, (number, position))
  corrections.reversed().limit(1).keys().first().map(key => key.1)
}

pub fn State.newest_words(self, viewer: Viewer, number: Int, position: Int) -> Remark? {
  newest = @last_correction_of(viewer, number, position) else position
  @events.get((number, newest))?.words()
}

pub fn State.revisions_from(self, _viewer: Viewer, number: Int, position: Int) -> Int {
  var count = 0
  for row in @events.all().under(number).from((number, position)) {
    if row.value().what is :acted(_, :revise(_)) { count += 1 }
  }

  count
}

pub fn State.wording_of(self, _viewer: Viewer, number: Int, version: Int) -> Wording {
  var reached = 0
  for row in @events.all().under(number) {
    if row.value().what is :posted(_, wording) | :acted(_, :revise(wording)) {
      reached += 1
      if reached == version { return wording }
    }
  }

  fail calls.not_found("There's no such version.")
}

pub fn State.log_size(self, _viewer: Viewer) -> Size { @log.size() }

pub fn State.log_entry(self, _viewer: Viewer, position: Int) -> LogEntry {
  @log.get(position) else panic("the log has no gaps")
}

// ## Permission to change things

pub fn State.actor(self, viewer: Viewer) -> Actor {
  Actor { id: viewer.id, is_chair: viewer.is_chair, is_serving: @is_serving(viewer.id) }
}

// The saved proposal has to have caught up with the time.
fn State.proposal_to_act_on(self, tx: Tx, number: Int, action: Action) -> Proposal {
  viewer = @let_in(tx.user_id, tx.role)
  found = @proposal_as_saved(number)
  if @refusal(viewer, number, found, action, tx.now) is some(reason) {
    fail calls.forbidden(reason)
  }

  found
}

// Returns why the viewer may not do this, or none if they may.
pub fn State.refusal(
  self,
  viewer: Viewer,
  number: Int,
  subject: Proposal,
  action: Action,
  now: Moment,
) -> Text? {
  if actions.refusal(subject, @actor(viewer), action) is some(reason) { return reason }
  :correct(position, _) = action else return none
  try history.correction_refusal(@events.get((number, position)), viewer.id, now)
}

// Returns the entry's newest words, if the viewer may correct them.
pub fn State.words_to_correct(
  self,
  viewer: Viewer,
  number: Int,
  position: Int,
  now: Moment,
) -> Remark {
  (subject, action) = (@proposal(viewer, number, now), Action.correct(position, actions.any_remark))
  if @refusal(viewer, number, subject, action, now) is some(reason) { fail calls.forbidden(reason) }
  @newest_words(viewer, number, position) else panic("an entry with no words is refused")
}

fn State.check_may_post(self, tx: Tx) {
  if not @is_serving(tx.user_id) {
    fail calls.forbidden("Only a current maintainer can post a proposal.")
  }
}

fn State.check_may_reopen(self, tx: Tx) {
  if not @is_serving(tx.user_id) {
    fail calls.forbidden("Only a current maintainer can reopen a proposal.")
  }
}

fn State.proposal_to_reopen(self, tx: Tx, number: Int) -> Proposal {
  found = @proposal(@let_in(tx.user_id, tx.role), number, tx.now)
  if found.outcome is not :lapsed(_) {
    fail calls.forbidden("Only a lapsed proposal can be reopened.")
  }

  if @successor_of(number) is some(successor) {
    fail calls.forbidden("This proposal has already been reopened, as #{successor}.")
  }

  found
}

fn State.is_serving(self, id: Str) -> Bool { @maintainers.get(id)?.is_serving() == true }

fn check_is_chair(tx: Tx) {
  if not roles.is_chair(tx.role) { fail calls.forbidden("Only the chair can do that.") }
}

fn State.maintainer_to_change(self, tx: Tx, id: Str) -> Maintainer {
  check_is_chair(tx)
  @maintainers.get(id) else fail calls.not_found("They aren't a maintainer.")
}

// ## For claims in other modules

pub spec fn State.saved(self, number: Int) -> Proposal? { @proposals.row(number) }

pub spec fn State.entry(self, number: Int, position: Int) -> Event? {
  @events.row((number, position))
}

pub spec fn State.is_correction(self, number: Int, later: Int, position: Int) -> Bool {
  @entry(number, later)?.what is some(:acted(_, :correct(target, _))) and target == position
}

pub spec fn State.is_insider(self, id: Text, rank: Int) -> Bool {
  @maintainers.row(id) is not none or rank >= Role.chair.rank()
}

spec fn State.is_current(self, id: Text) -> Bool {
  @maintainers.row(id) is some(person) and not person.is_retired and not person.is_invited
}

spec fn State.has_allowance(self, tx: Tx) -> Bool { @count_for_today(tx) < @daily_allowance }

pub spec fn State.should_accept(self, tx: Tx, number: Int, action: Action) -> Bool {
  @permits(tx, number, action)
    and (@has_allowance(tx)
      or action is :take_back | :clear_concern(_, _) | :withdraw(_)
      or (action is :raise_concern(_) and @has_no_concern_by(number, tx.user_id)))
}

// Whether the user has been let in, is in time, and may do this. The claims on `actions.refusal`
// say who may do what.
pub spec fn State.permits(self, tx: Tx, number: Int, action: Action) -> Bool {
  subject = @saved(number) else return false
  actor = Actor {
    id: tx.user_id,
    is_chair: tx.role >= Role.chair.rank(),
    is_serving: @is_current(tx.user_id),
  }

  @is_insider(tx.user_id, tx.role)
    and (if action is :correct(position, _) {
      history_rules.is_theirs_to_correct(@events.row((number, position)), tx.user_id, tx.now)
    })
    and proposal_rules.passing_time(subject, @maintainers, tx.now) is none
    and proposal_rules.lapsing_time(subject, @maintainers, tx.now) is none
    and actions.refusal(subject, actor, action) is none
}

spec fn State.should_reopen(self, tx: Tx, number: Int) -> Bool {
  subject = @saved(number) else return false
  @is_current(tx.user_id)
    and @has_allowance(tx)
    and (every other: Int { @saved(other)?.reopened_from != number })
    and proposal_rules.has_lapsed(subject, @maintainers, tx.now)
}

pub spec fn State.has_recorded(self, before: State, tx: Tx, number: Int, action: Action) -> Bool {
  any position in before.events.count_under(number)..@events.count_under(number) {
    @events.row((number, position))?.what == :acted(tx.user_id, action)
  }
}
