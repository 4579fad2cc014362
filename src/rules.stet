// The rules in NOTES.md. They run after every change, whichever mutation or job made it, and if one
// is broken, nothing is saved. Each `proved require` also has `stet prove` show that none can be.
// This file lists them, and leaves the longer ones to the files whose names end in _rules.
part of state

pub State is saved_state.Stored {
  keeps_members = true
  keeps_jobs = true
  staff_role = Role.chair.rank()  // An export that takes `Staff` is for chairs alone.

  fn rules(before: State, after: State, edit tx: Tx) {
    // A new table won't compile until it's listed here.
    State {
      policy,
      daily_allowance,
      terms_began_at,
      names,
      wants_mail,
      usage,
      proposals,
      maintainers,
      chairs,
      reminders: _,  // They only say when to send a mail.
      events,
      log,
    } = after

    is_chair = roles.is_chair(tx.role)

    // ## Accounts

    only_own_name = names.all_changes(before.names, (id, _, _) => id == tx.user_id)
    tx.guard_rule("only a chair can set someone else's name", only_own_name or is_chair)

    kept_names = tx.keeps_rule(
      "no maintainer or chair takes another's name",
      after.keeps_names_apart(before, tx),
    )
    proved require kept_names

    only_own_choice = wants_mail.all_changes(before.wants_mail, (id, _, _) => id == tx.user_id)
    kept_choices =
      tx.keeps_rule("people choose for themselves whether to get mail", only_own_choice)
    proved require kept_choices

    lists_truly = chairs.all_changes(before.chairs, (id, _, row) => {
      (row is not none) == (tx.members.get(id) is some(member) and member.role >= Role.chair.rank())
    })

    tx.guard_rule("the list of chairs follows their accounts", lists_truly)

    // ## Maintainers

    kept_roster = tx.keeps_rule(
      "only a chair admits or retires a maintainer, or records an employer",
      is_chair or after.has_same_roster(before),
    )
    proved require kept_roster

    kept_activity =
      tx.keeps_rule("nobody's activity is made up or erased", after.has_true_activity(before, tx))
    proved require kept_activity

    marks_truly = maintainers.all_changes(before.maintainers, (id, was, row) => {
      row?.is_invited != true or was?.is_invited == true or tx.members.get(id)?.invited == true
    })

    tx.guard_rule("only an invitee is listed as invited", marks_truly)

    kept_policy =
      tx.keeps_rule("only a chair changes the time limits", is_chair or policy == before.policy)
    proved require kept_policy

    // ## Rolls

    kept_opening = tx.keeps_rule(
      "a proposal opens with the active maintainers, and is never deleted",
      after.opens_proposals_fairly(before, tx),
    )
    proved require kept_opening

    // This reads the accounts themselves, of which a proof knows too little.
    seat_no_invitee = proposals.all_changes(before.proposals, (_, was, row) => {
      new = row else return true
      was is not none or new.roll.all((id, _) => tx.members.get(id)?.invited != true)
    })

    tx.guard_rule("nobody gets a seat before they've accepted their invitation", seat_no_invitee)

    keep_rolls = after.all_edits(before, proposal_rules.keeps_its_roll)
    kept_rolls = tx.keeps_rule("a roll is fixed when its proposal opens", keep_rolls)
    proved require kept_rolls

    begin_once = terms_began_at == before.terms_began_at
      or (before.terms_began_at is none and terms_began_at == tx.now)
    keep_terms =
      after.all_edits(before, (was, new) => proposal_rules.keeps_its_term(was, new, terms_began_at))
    kept_terms = tx.keeps_rule("a proposal keeps the term that it has", begin_once and keep_terms)
    proved require kept_terms

    // ## Reopening

    kept_reopening = tx.keeps_rule(
      "a reopening has a lapsed proposal's words and live concerns",
      after.reopens_fairly(before, tx),
    )
    proved require kept_reopening

    reopen_once = proposals.all_new_values(
      before.proposals,
      new => new.reopened_from,
      lapsed => proposals.count_by(it => it.reopens, lapsed else return true) == 1,
    )
    kept_single = tx.keeps_rule("no proposal is reopened twice", reopen_once)
    proved require kept_single

    // ## Taking part

    own_endorsements = after.all_edits(
      before,
      (was, new) => proposal_rules.only_own_endorsement(was, new, tx.user_id),
    )
    kept_endorsements =
      tx.keeps_rule("people on the roll endorse only for themselves", own_endorsements)
    proved require kept_endorsements

    respect_concerns = after.all_edits(
      before,
      (was, new) => proposal_rules.respects_concerns(was, new, tx.user_id, is_chair),
    )
    kept_concerns =
      tx.keeps_rule("a concern stands until its author or a chair clears it", respect_concerns)
    proved require kept_concerns

    may_object = after.all_edits(before, (was, new) => {
      new.concerns.size <= was.concerns.size
        or proposal_rules.has_a_say(was, tx.user_id, before.maintainers.get(tx.user_id))
    })

    kept_objectors =
      tx.keeps_rule("only a current maintainer or someone on the roll raises a concern", may_object)
    proved require kept_objectors

    respect_authors = after.all_edits(
      before,
      (was, new) => proposal_rules.respects_author(was, new, tx.user_id, is_chair),
    )
    kept_authors = tx.keeps_rule(
      "only its author revises a proposal, and they or a chair withdraw it",
      respect_authors,
    )
    proved require kept_authors

    // ## Passing and lapsing

    fair_periods =
      after.all_edits(before, (was, new) => proposal_rules.times_period_fairly(was, new, tx.now))
    kept_periods =
      tx.keeps_rule("a comment period runs in full, with a majority and no concern", fair_periods)
    proved require kept_periods

    earn_passing = after.all_edits(
      before,
      (was, new) => proposal_rules.passes_fairly(was, new, before.maintainers, tx.now),
    )
    kept_passing =
      tx.keeps_rule("passing takes a majority, two employers and a full period", earn_passing)
    proved require kept_passing

    move_on = after.all_edits(before, (was, new) => {
      proposal_rules.is_not_held_up(was, new, before.maintainers, maintainers, tx.now)
    })

    kept_moving = tx.keeps_rule("a period or a pass that's earned isn't held up", move_on)
    proved require kept_moving

    lapse_fairly = after.all_edits(
      before,
      (was, new) => proposal_rules.lapses_fairly(was, new, before.maintainers, tx.now),
    )
    kept_lapsing =
      tx.keeps_rule("nothing lapses before its term ends, or while a period runs", lapse_fairly)
    proved require kept_lapsing

    lapse_promptly = after.all_edits(
      before,
      (was, new) => proposal_rules.lapses_promptly(was, new, before.maintainers, tx.now),
    )
    kept_prompt = tx.keeps_rule("a lapse that's due isn't put off", lapse_promptly)
    proved require kept_prompt

    kept_moves = tx.keeps_rule(
      "a change of job counts at once, but not for a period or a term that has ended",
      after.follows_moves(before, tx),
    )
    proved require kept_moves

    // ## The record

    only_open_change = proposals.all_old_rows(before.proposals, was => was.outcome is :open)
    kept_decisions = tx.keeps_rule("a proposal that's decided never changes", only_open_change)
    proved require kept_decisions

    true_dates = after.all_edits(
      before,
      (was, new) => proposal_rules.is_dated_truly(was, new, before.maintainers, tx.now),
    )
    kept_dates = tx.keeps_rule("a decision or a concern is dated when it happened", true_dates)
    proved require kept_dates

    kept_history = tx.keeps_rule(
      "history is only added to, and in one's own name",
      after.only_adds_own_entries(before, tx),
    )
    proved require kept_history

    kept_entries = tx.keeps_rule(
      "each new entry in a history comes last, and is true",
      after.has_true_entries(before, tx),
    )
    proved require kept_entries

    kept_once = tx.keeps_rule("nothing goes in a history twice", after.repeats_no_entry(before))
    proved require kept_once

    kept_deeds =
      tx.keeps_rule("whatever is done to a proposal goes in its history", after.tells_deeds(before))
    proved require kept_deeds

    kept_milestones = tx.keeps_rule(
      "each milestone goes in its proposal's history",
      after.tells_milestones(before, tx),
    )
    proved require kept_milestones

    // ## Who is in the record

    may_speak = events.all_changes(before.events, ((number, _), _, row) => {
      row?.what is not some(:acted(_, :comment(_) | :correct(_, _)))
        or is_chair
        or before.gives_a_say(number, tx.user_id)
    })

    kept_speakers = tx.keeps_rule("only a chair or someone who could object comments", may_speak)
    proved require kept_speakers

    correct_own = events.all_changes(before.events, ((number, _), _, row) => {
      some(:acted(_, :correct(position, _))) = row?.what else return true
      history_rules.is_theirs_to_correct(before.events.get((number, position)), tx.user_id, tx.now)
    })

    kept_corrections =
      tx.keeps_rule("only its writer corrects an entry, and only within 24 hours", correct_own)
    proved require kept_corrections

    // Every way of taking part leaves an entry, so this covers them all.
    notes_activity = events.all_new_values(
      before.events,
      event => event.person_id(),
      person => {
        id = person else return true
        saved = maintainers.get(id) else return true
        saved.last_active_at == tx.now
      },
    )
    kept_active = tx.keeps_rule("whoever takes part is recorded as active", notes_activity)
    proved require kept_active

    // ## The allowance

    kept_allowance = tx.keeps_rule(
      "only a chair changes the allowance",
      is_chair or daily_allowance == before.daily_allowance,
    )
    proved require kept_allowance

    uses_own = usage.all_changes(before.usage, (id, _, _) => {
      id == tx.user_id and after.has_used_one(before, tx)
    })

    kept_usage = tx.keeps_rule("an allowance is only used by its owner, one at a time", uses_own)
    proved require kept_usage

    kept_charges = tx.keeps_rule(
      "what someone adds comes out of their allowance",
      after.charges_fairly(before, tx),
    )
    proved require kept_charges

    // ## The log

    kept_log = tx.keeps_rule("the log is only added to", log.all_old_rows(before.log, _ => false))
    proved require kept_log

    kept_true_log = tx.keeps_rule(
      "each new entry in the log comes last, and is true",
      after.has_true_log(before, tx),
    )
    proved require kept_true_log

    kept_logged_once = tx.keeps_rule("nothing is logged twice", after.logs_nothing_twice(before))
    proved require kept_logged_once

    kept_all_logged = tx.keeps_rule(
      "each change to the roster, a name or a limit is logged",
      after.logs_roster(before) and after.logs_names(before, tx) and after.logs_limits(before),
    )
    proved require kept_all_logged
  }
}

// ## Handing the table of proposals to proposal_rules.stet

// Whether `rule` holds of each proposal that was edited, as it was and as it is now.
fn State.all_edits(self, before: State, rule: fn(Proposal, Proposal) -> Bool) -> Bool {
  @proposals.all_changes(before.proposals, (_, old_row, new_row) => {
    was = old_row else return true
    new = new_row else return true
    rule(was, new)
  })
}

fn State.gives_a_say(self, number: Int, id: Str) -> Bool {
  @proposals.get(number) is some(subject)
    and proposal_rules.has_a_say(subject, id, @maintainers.get(id))
}

fn State.opens_proposals_fairly(self, before: State, tx: Tx) -> Bool {
  @proposals.all_changes(before.proposals, (_, was, row) => {
    new = row else return false
    was is not none
      or proposal_rules.opens_fairly(new, @maintainers.all().to_map(), @policy, tx.user_id, tx.now)
  })
}

fn State.reopens_fairly(self, before: State, tx: Tx) -> Bool {
  @proposals.all_changes(before.proposals, (_, was, row) => {
    new = row else return true
    number = new.reopened_from else return true
    was is not none
      or (@proposals.get(number) is some(lapsed)
        and proposal_rules.carries_on_from(lapsed, new)
        and proposal_rules.has_lapsed(lapsed, before.maintainers, tx.now))
  })
}

// The other rules only look at the proposals that were edited.
fn State.follows_moves(self, before: State, tx: Tx) -> Bool {
  nobody_moved = @maintainers.all_changes(before.maintainers, (_, was, row) => {
    was is none or was?.employer == row?.employer
  })

  nobody_moved or @open_numbers().all(number => {
    saved = @proposals.get(number) else return true
    proposal_rules.has_its_due(saved, @maintainers)
      and not proposal_rules.is_overdue(saved, tx.now)
      and (saved.period is :running(_) or not proposal_rules.is_after_term(saved, tx.now))
  })
}
