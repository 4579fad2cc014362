// Changes to proposals.
part of state

// Returns its number.
pub fn State.post(edit self, edit tx: Tx, take wording: Wording) -> Int {
  claim succeeds == ((old self).is_current(tx.user_id) and (old self).has_allowance(old tx))
  claim if succeeds {
    (old self).saved(result) is none and @saved(result)?.wording == old wording
  }

  @check_may_post(tx)
  @open_proposal(edit tx, wording)
}

// Returns the new proposal's number.
pub fn State.reopen(edit self, edit tx: Tx, number: Int) -> Int {
  claim succeeds == (old self).should_reopen(old tx, number)
  claim if succeeds {
    (old self).saved(number) is some(was)
      and @saved(result) is some(new)
      and new.reopened_from == number
      and new.endorsers.size == 0
      // Reopening is no way to be rid of an objection.
      and every concern in was.concerns {
        not concern.is_live or any carried in new.concerns {
          carried.is_live and proposal_rules.is_same_concern(carried, concern)
        }
      }
  }

  @check_may_reopen(tx)
  lapsed = @proposal_to_reopen(tx, number)
  @open_proposal(
    edit tx,
    lapsed.wording,
    concerns: lapsed.concerns_to_carry(),
    reopened_from: number,
  )
}

fn State.open_proposal(
  edit self,
  edit tx: Tx,
  take wording: Wording,
  take concerns: List<Concern> = [],
  reopened_from: Int? = none,
) -> Int {
  proved require @is_current(tx.user_id) and (concerns.is_empty() or reopened_from is not none)

  @charge(tx, :one)
  @note_activity(tx)  // This puts an author who was away on their own roll.

  number = @proposals.size() + 1
  everyone = @maintainers.all().to_map()
  roll = proposal.roll_of(everyone, @policy, tx.now)
  term_ends_at = tx.now + @policy.term()
  new = Proposal {
    author_id: tx.user_id,
    opened_at: tx.now,
    policy: @policy,
    term_ends_at,
    roll,
    wording,
    concerns,
    reopened_from,
  }

  prove proposal_rules.opens_fairly(new, everyone, @policy, tx.user_id, tx.now)

  @proposals.insert(number, new)
  @plan_reminder(number, term_ends_at)
  @record(edit tx, number, new, Event { at: tx.now, what: :posted(tx.user_id, wording) })
  number
}

pub fn State.act(edit self, edit tx: Tx, number: Int, action: Action) {
  claim succeeds == (old self).should_accept(old tx, number, action)
  claim if succeeds { @has_recorded(old self, old tx, number, action) }
  claim if not (old self).is_insider(tx.user_id, tx.role) {
    fails calls.CallError(e) and identical(e, not_admitted())
  }

  // These rules are slow to prove, so that's done once here, and not for each mutation. The two
  // claims before `tells_deeds_of` are steps toward it.
  claim if succeeds { @tells_milestones_of(old self, number, tx.now) }
  claim if succeeds {
    topic = history_rules.topic_of(Event { at: tx.now, what: :acted(tx.user_id, action) })
    (old self).saved(number) is some(was)
      and @saved(number) is some(new)
      and history_rules.tells_each_deed(was, new, told => told == topic)
  }

  claim if succeeds {
    topic = history_rules.topic_of(Event { at: tx.now, what: :acted(tx.user_id, action) })
    @has_new_entry(old self, number, topic)
  }

  claim if succeeds { @tells_deeds_of(old self, number) }
  claim if succeeds {
    every position: Int {
      identical(@events.row((number, position)), (old @events).row((number, position)))
        or @has_true_entry(old self, number, position, tx.now)
    }
  }

  // The job that ends a period or a term may run late, and that mustn't let in a late action.
  catch_up(edit self, edit tx, number)
  spec ended = self
  prove @has_at_most_ended(old self, number, tx.now)

  was = @proposal_to_act_on(tx, number, action)
  @charge(tx, actions.cost_of(was, tx.user_id, action))
  @note_activity(tx)
  var changed = copy was
  actions.apply(edit changed, tx.user_id, action, @maintainers, tx.now)
  spec deed = Event { at: tx.now, what: :acted(tx.user_id, action) }
  prove history_steps.is_result_of(deed, was, changed)
  prove history_rules.tells_each_deed(was, changed, told => told == history_rules.topic_of(deed))
  @save_action(edit tx, number, action, was, changed)
  proof acting_keeps_rules(old self, ended, self, number, deed, was, changed)
}

fn State.save_action(
  edit self,
  edit tx: Tx,
  number: Int,
  action: Action,
  was: Proposal,
  new: Proposal,
) {
  spec deed = Event { at: (old tx).now, what: :acted((old tx).user_id, action) }
  claim tx.user_id == old tx.user_id and tx.role == old tx.role and tx.now == old tx.now
  claim identical(@saved(number), some(new))
  claim @has_only_added(
    old self,
    number,
    [deed] + history_steps.milestones_between(was, new, tx.now),
  )
  claim @has_recorded(old self, old tx, number, action)

  @proposals.put(number, new)
  @record(edit tx, number, new, Event { at: tx.now, what: :acted(tx.user_id, action) })
  spec done = self
  @record_milestones(edit tx, number, was, new, tx.now)
  proof entries_add_up(
    old self,
    done,
    self,
    number,
    [deed],
    history_steps.milestones_between(was, new, tx.now),
  )
}

// A deadline comes even when the server is full, so filling it mustn't shut out an objection.
pub fn State.make_room_to_stop(self, edit tx: Tx, number: Int) {
  claim tx.user_id == old tx.user_id and tx.role == old tx.role and tx.now == old tx.now

  if @proposals.get(number)?.period is some(:running(_) | :complete(_)) { tx.allow_when_full() }
}

// A job runs this at the end of each comment period and term.
pub fn catch_up(edit db: State, edit tx: Tx, number: Int) {
  claim if (old db).saved(number) is some(saved)
      and saved.outcome is :open
      and proposal_rules.passing_time(saved, db.maintainers, tx.now) is some(at) {
    db.saved(number)?.outcome == :passed(at)
  }

  claim if (old db).saved(number) is some(saved)
      and saved.outcome is :open
      and proposal_rules.lapsing_time(saved, db.maintainers, tx.now) is some(at) {
    db.saved(number)?.outcome == :lapsed(at)
  }

  claim db.has_at_most_ended(old db, number, tx.now)
  claim db.is_caught_up(number, tx.now)
  claim if (old db).is_caught_up(number, tx.now) { db.has_left_alone(old db, number) }
  claim every other: Int { other == number or db.has_left_alone(old db, other) }

  was = db.proposals.get(number) else return
  deadline = was.deadline() else return
  if tx.now < deadline { return }
  var current = copy was
  current.catch_up(db.maintainers, tx.now)
  db.proposals.put(number, current)
  db.record_milestones(edit tx, number, was, current, deadline)
}

fn State.catch_up_all(edit self, edit tx: Tx) {
  claim every number: Int { @has_at_most_ended(old self, number, tx.now) }
  claim every number: Int { @is_caught_up(number, tx.now) }

  numbers = @open_numbers()
  for done, number in numbers {
    invariant identical(@maintainers, old @maintainers)
    invariant every other: Int { @has_at_most_ended(old self, other, tx.now) }
    invariant every i in 0..done { @is_caught_up(numbers[i], tx.now) }

    spec earlier = self
    catch_up(edit self, edit tx, number)
    prove earlier.has_left_alone(old self, number) or earlier.is_caught_up(number, tx.now)
    prove @has_at_most_ended(old self, number, tx.now) by {
      cases earlier.is_caught_up(number, tx.now)
    }
  }

  prove every number: Int {
    numbers.has(number) or (old self).saved(number)?.outcome is not some(:open)
  }

  prove every number: Int { numbers.has(number) or @has_left_alone(old self, number) }
  prove every number in numbers { @is_caught_up(number, tx.now) }
}

// After a change of job, which may have supplied a second employer.
fn State.reconsider_all(edit self, edit tx: Tx) {
  claim every number: Int { @has_at_most_reconsidered(old self, number, tx.now) }
  claim every number: Int { @has_given_its_due(number) }

  numbers = @open_numbers()
  for done, number in numbers {
    invariant every other: Int { @has_at_most_reconsidered(old self, other, tx.now) }
    invariant every i in 0..done { @has_given_its_due(numbers[i]) }

    @reconsider(edit tx, number)
  }
}

fn State.reconsider(edit self, edit tx: Tx, number: Int) {
  claim @has_at_most_reconsidered(old self, number, tx.now) and @has_given_its_due(number)
  claim every other: Int { other == number or @has_left_alone(old self, other) }

  was = @proposals.get(number) else panic("a proposal is never deleted")
  var current = copy was
  current.reconsider(@maintainers, tx.now)
  if current.period == was.period { return }
  @proposals.put(number, current)
  @record_milestones(edit tx, number, was, current, tx.now)
}

pub fn State.deadlines(self) -> store.Times<Int> { @proposals.times(it => it.deadlines) }

// `at` is when the period changed, if it did.
fn State.record_milestones(
  edit self,
  edit tx: Tx,
  number: Int,
  was: Proposal,
  new: Proposal,
  at: Moment,
) {
  claim @has_only_added(old self, number, history_steps.milestones_between(was, new, at))
  claim every other: Int { other == number or @has_left_alone(old self, other) }

  if history.milestone_between(was, new) is some(milestone) {
    @record(edit tx, number, new, Event { at, what: :reached(milestone) })
  }

  if new.outcome is :lapsed(due_at) {
    @record(edit tx, number, new, Event { at: due_at, what: :reached(:lapsed) })
  }
}

// `subject` is the proposal as it has just been saved.
fn State.record(edit self, edit tx: Tx, number: Int, subject: Proposal, take event: Event) {
  if news.news_of(event) is some(item) {
    @announce(edit tx, number, subject, item, except: event.person_id())
  }

  @events.insert((number, @events.count_under(number)), event)
}
