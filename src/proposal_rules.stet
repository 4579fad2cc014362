// The rules about a change to one proposal, which rules.stet applies. They're written from
// NOTES.md, and on purpose don't call the functions that they check, so that one slip can't change
// both. They do share `comparison_key`, which has a claim of its own.
import ./maintainer { Employer, Maintainer, Records }
import ./name_comparison { bare_letters, comparison_key }
import ./policy { Policy }
import ./proposal { Concern, Proposal }

pub fn opens_fairly(
  new: Proposal,
  maintainers: Map<Text, Maintainer>,
  policy: Policy,
  user_id: Str,
  now: Moment,
) -> Bool {
  new.author_id == user_id
    and new.roll.has(user_id)
    and new.opened_at == now
    and new.policy == policy
    and new.term_ends_at == now + 24h * policy.term_days
    and new.endorsers.size == 0
    and (new.concerns.is_empty() or new.reopened_from is not none)
    and new.period is :stopped
    and new.outcome is :open
    and (every id, _ in new.roll { maintainers.has(id) })
    and (every id, person in maintainers {
      is_active = not person.is_retired
        and not person.is_invited
        and now < person.last_active_at + 24h * policy.window_days
      if is_active { new.roll.get(id) == person.employer } else { not new.roll.has(id) }
    })
}

// `opens_fairly` sees to its author, its roll and its lack of endorsements.
pub fn carries_on_from(lapsed: Proposal, new: Proposal) -> Bool {
  owed = lapsed.concerns.filter(concern => concern.is_live)
  new.wording == lapsed.wording
    and new.concerns.size == owed.size
    and (every position, concern in new.concerns {
      concern.is_carried and concern.is_live and is_same_concern(concern, owed[position])
    })
}

pub fn is_same_concern(one: Concern, other: Concern) -> Bool {
  one.author_id == other.author_id and one.text == other.text and one.raised_at == other.raised_at
}

pub fn keeps_its_roll(was: Proposal, new: Proposal) -> Bool {
  new.roll == was.roll
    and new.policy == was.policy
    and new.author_id == was.author_id
    and new.opened_at == was.opened_at
    and new.reopened_from == was.reopened_from
}

// One that was saved without a term gets it from when terms began.
pub fn keeps_its_term(was: Proposal, new: Proposal, terms_began_at: Moment?) -> Bool {
  new.term_ends_at == was.term_ends_at
    or (was.term_ends_at is none
      and terms_began_at is some(began_at)
      and new.term_ends_at == began_at + 24h * was.policy.term_days)
}

pub fn only_own_endorsement(was: Proposal, new: Proposal, user_id: Str) -> Bool {
  if new.version != was.version { return new.endorsers.size == 0 }

  (new.endorsers.all(id => was.endorsers.has(id) or (id == user_id and new.roll.has(id))))
    and (was.endorsers.all(id => new.endorsers.has(id) or id == user_id))
}

pub fn respects_author(was: Proposal, new: Proposal, user_id: Str, is_chair: Bool) -> Bool {
  is_author = was.author_id == user_id
  is_unrevised = new.wording == was.wording and new.version == was.version
  (is_unrevised or (is_author and new.version > was.version))
    and (new.outcome is not :withdrawn(_) or is_author or is_chair)
}

pub fn respects_concerns(was: Proposal, new: Proposal, user_id: Str, is_chair: Bool) -> Bool {
  new.concerns.size >= was.concerns.size
    and (every position in 0..new.concerns.size {
      concern = new.concerns[position]
      if was.concerns.get(position) is some(earlier) {
        may_clear = is_chair or earlier.author_id == user_id
        concern == earlier or (may_clear and concern == Concern { ..earlier, is_live: false })
      } else {
        concern.author_id == user_id and concern.is_live and not concern.is_carried
      }
    })
}

// `record` is the user's, or none if they were never admitted.
pub fn has_a_say(subject: Proposal, user_id: Str, record: Maintainer?) -> Bool {
  subject.roll.has(user_id) or (record is some(person) and not person.is_retired)
}

// With this, a period is only ever complete after its whole length with a majority and no concern.
pub fn times_period_fairly(was: Proposal, new: Proposal, now: Moment) -> Bool {
  // No change saves a period that lacks a quiet majority, but a proof starts from any row at all.
  if new.outcome is :lapsed(_)
      and was.period is :complete(_)
      and not has_quiet_majority(was)
      and new.period == was.period {
    return true
  }

  match new.period {
    :stopped => true
    :running(ends_at) => has_quiet_majority(new)
      and (new.period == was.period or ends_at == now + 24h * new.policy.comment_days)
    :complete(ended_at) => has_quiet_majority(new)
      and (new.period == was.period or (was.period == :running(ended_at) and ended_at <= now))
  }
}

// A proposal passes only as a period ends, and only with what it already had by then.
pub fn passes_fairly(was: Proposal, new: Proposal, records: Records, now: Moment) -> Bool {
  new.outcome is not :passed(_)
    or (passing_time(was, records, now) is not none and has_earned_passing(new, records))
}

// The other rules would all hold if nothing ever passed. `earlier` and `records` are the chair's,
// before and after the change.
pub fn is_not_held_up(
  was: Proposal,
  new: Proposal,
  earlier: Records,
  records: Records,
  now: Moment,
) -> Bool {
  if passing_time(was, earlier, now) is not none { return new.outcome is :passed(_) }

  is_restarted = has_quiet_majority(was)
    and was.period is not :stopped
    and new.period is :running(_)
    and new.period != was.period
  has_run_out = was.period is :complete(_) or is_overdue(was, now)
  (not is_restarted or (has_run_out and has_broad_support(new, records)))
    and has_its_due(new, records)
}

// A proposal lapses when it's due to, or as a change stops its period after its term. Either way,
// its term is over and no period is running.
pub fn lapses_fairly(was: Proposal, new: Proposal, records: Records, now: Moment) -> Bool {
  :lapsed(at) = new.outcome else return true
  is_due = if lapsing_time(was, records, now) is some(due_at) {
    at == due_at
  } else {
    at == now and not has_quiet_majority(new)
  }

  is_due and is_after_term(was, at) and new.period is not :running(_)
}

// Nothing is done to a proposal that's due to lapse, and none is left to stall after its term.
pub fn lapses_promptly(was: Proposal, new: Proposal, records: Records, now: Moment) -> Bool {
  if lapsing_time(was, records, now) is some(at) {
    return new == Proposal { ..was, period: new.period, outcome: :lapsed(at) }
  }

  new.outcome is not :open or new.period is :running(_) or not is_after_term(was, now)
}

// Once a lapse is due, `lapses_promptly` lets nothing else happen, even before it's saved.
pub fn has_lapsed(saved: Proposal, records: Records, now: Moment) -> Bool {
  saved.outcome is :lapsed(_)
    or (saved.outcome is :open and lapsing_time(saved, records, now) is not none)
}

pub fn is_after_term(saved: Proposal, moment: Moment) -> Bool {
  saved.term_ends_at is some(ends_at) and ends_at <= moment
}

// The first moment, at or after the end of its term, at which no period was running. It's none if
// that hasn't come, or if the period passed it.
pub fn lapsing_time(saved: Proposal, records: Records, now: Moment) -> Moment? {
  term_ends_at = try saved.term_ends_at
  at = if saved.period is :running(ends_at) and ends_at > term_ends_at {
    ends_at
  } else {
    term_ends_at
  }

  if at <= now and passing_time(saved, records, now) is none { at } else { none }
}

pub fn is_overdue(saved: Proposal, now: Moment) -> Bool {
  saved.period is :running(ends_at) and ends_at <= now
}

// Whether a proposal has got just as far as its endorsements and concerns entitle it to.
pub fn has_its_due(saved: Proposal, records: Records) -> Bool {
  if saved.outcome is not :open { return true }
  has_its_period(saved) and not (saved.period is :complete(_) and has_broad_support(saved, records))
}

pub fn has_its_period(saved: Proposal) -> Bool {
  saved.outcome is not :open or (saved.period is not :stopped) == has_quiet_majority(saved)
}

pub fn is_dated_truly(was: Proposal, new: Proposal, records: Records, now: Moment) -> Bool {
  has_true_outcome = match new.outcome {
    :open => true
    :withdrawn(at) => at == now
    :passed(at) => passing_time(was, records, now) == at
    :lapsed(at) => at == (lapsing_time(was, records, now) else now)
  }

  has_true_outcome
    and (every position in was.concerns.size..new.concerns.size {
      new.concerns[position].raised_at == now
    })
}

// The end of its comment period, if that has come and it had all else that it needed by then.
pub fn passing_time(saved: Proposal, records: Records, now: Moment) -> Moment? {
  :running(ends_at) = saved.period else return none
  if ends_at <= now and has_quiet_majority(saved) and has_broad_support(saved, records) {
    ends_at
  } else {
    none
  }
}

pub fn has_earned_passing(new: Proposal, records: Records) -> Bool {
  has_quiet_majority(new) and has_broad_support(new, records) and new.period is :complete(_)
}

pub fn has_broad_support(new: Proposal, records: Records) -> Bool {
  is_broad_by_roll(new) and is_broad_by_records(new, records)
}

pub fn is_broad_by_roll(new: Proposal) -> Bool {
  any one, first in new.roll {
    any other, second in new.roll {
      new.endorsers.has(one)
        and new.endorsers.has(other)
        and not share_an_employer(one, first, other, second)
    }
  }
}

pub fn is_broad_by_records(new: Proposal, records: Records) -> Bool {
  any one, first in new.roll {
    any other, second in new.roll {
      new.endorsers.has(one)
        and new.endorsers.has(other)
        and not are_now_colleagues(one, first, other, second, records)
    }
  }
}

pub fn are_now_colleagues(
  one: Text,
  first: Employer,
  other: Text,
  second: Employer,
  records: Records,
) -> Bool {
  share_an_employer(one, recorded(one, first, records), other, recorded(other, second, records))
}

// Everyone on a roll has a record, but a proof starts from any rows at all.
pub fn recorded(id: Text, on_roll: Employer, records: Records) -> Employer {
  records.get(id)?.employer else on_roll
}

pub fn share_an_employer(one: Str, first: Employer, other: Str, second: Employer) -> Bool {
  match first {
    :company(name) => second is :company(other_name)
      and (name == other_name or comparison_key(name) == comparison_key(other_name))
    :independent => second is :independent and one == other
  }
}

pub fn has_quiet_majority(new: Proposal) -> Bool {
  2 * new.roll.count((id, _) => new.endorsers.has(id)) > new.roll.size
    and (new.concerns.all(concern => not concern.is_live))
}

// However many seats it has, and however each cases, spaces and punctuates its name, one company
// never decides alone, by the roll or by the records. Nor does one person.
pub proof fn nobody_decides_alone(
  passed: Proposal,
  records: Records,
  company: Text,
  person_id: Text,
) {
  require has_earned_passing(passed, records)
  claim any id, employer in passed.roll {
    passed.endorsers.has(id)
      and not (employer is :company(name) and bare_letters(name) == bare_letters(company))
  }

  claim any id, employer in passed.roll {
    passed.endorsers.has(id)
      and not (recorded(id, employer, records) is :company(name)
        and bare_letters(name) == bare_letters(company))
  }

  claim any id, _ in passed.roll { passed.endorsers.has(id) and id != person_id }
}
