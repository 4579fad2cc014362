// The rules about the table of proposals, which rules.stet applies. They find the proposals that a
// change touched, and proposal_rules.stet says whether that was fair to each.
part of state

// Whether `rule` holds of each proposal that was edited, as it was and as it is now.
fn State.all_edits(self, before: State, rule: fn(Proposal, Proposal) -> Bool) -> Bool {
  @proposals.all_changes(before.proposals, (_, old_row, new_row) => {
    was = old_row else return true
    new = new_row else return true
    rule(was, new)
  })
}

// ## Rolls

fn State.check_rolls(self, before: State, edit tx: Tx) {
  kept_opening = tx.keeps_rule(
    "a proposal opens with the active maintainers, and is never deleted",
    @opens_proposals_fairly(before, tx),
  )
  proved require kept_opening

  // This reads the accounts themselves, of which a proof knows too little.
  seat_no_invitee = @proposals.all_changes(before.proposals, (_, was, row) => {
    new = row else return true
    was is not none or new.roll.all((id, _) => tx.members.get(id)?.invited != true)
  })

  tx.guard_rule("nobody gets a seat before they've accepted their invitation", seat_no_invitee)

  keep_rolls = @all_edits(before, proposal_rules.keeps_its_roll)
  kept_rolls = tx.keeps_rule("a roll is fixed when its proposal opens", keep_rolls)
  proved require kept_rolls

  begin_once = @terms_began_at == before.terms_began_at
    or (before.terms_began_at is none and @terms_began_at == tx.now)
  keep_terms =
    @all_edits(before, (was, new) => proposal_rules.keeps_its_term(was, new, @terms_began_at))
  kept_terms = tx.keeps_rule("a proposal keeps the term that it has", begin_once and keep_terms)
  proved require kept_terms
}

fn State.opens_proposals_fairly(self, before: State, tx: Tx) -> Bool {
  @proposals.all_changes(before.proposals, (_, was, row) => {
    new = row else return false
    was is not none
      or proposal_rules.opens_fairly(new, @maintainers.all().to_map(), @policy, tx.user_id, tx.now)
  })
}

// ## Reopening

fn State.check_reopenings(self, before: State, edit tx: Tx) {
  kept_reopening = tx.keeps_rule(
    "a reopening has a lapsed proposal's words and live concerns",
    @reopens_fairly(before, tx),
  )
  proved require kept_reopening

  reopen_once = @proposals.all_new_values(
    before.proposals,
    new => new.reopened_from,
    lapsed => @proposals.count_by(it => it.reopens, lapsed else return true) == 1,
  )
  kept_single = tx.keeps_rule("no proposal is reopened twice", reopen_once)
  proved require kept_single
}

fn State.reopens_fairly(self, before: State, tx: Tx) -> Bool {
  @proposals.all_changes(before.proposals, (_, was, row) => {
    new = row else return true
    number = new.reopened_from else return true
    was is not none
      or (@proposals.get(number) is some(lapsed)
        and proposal_rules.carries_on_from(lapsed, new)
        and proposal_rules.has_lapsed(lapsed, before.maintainers, tx.now))
  })
}

// ## Taking part

fn State.check_taking_part(self, before: State, edit tx: Tx) {
  is_chair = roles.is_chair(tx.role)

  own_endorsements =
    @all_edits(before, (was, new) => proposal_rules.only_own_endorsement(was, new, tx.user_id))
  kept_endorsements =
    tx.keeps_rule("people on the roll endorse only for themselves", own_endorsements)
  proved require kept_endorsements

  respect_concerns = @all_edits(
    before,
    (was, new) => proposal_rules.respects_concerns(was, new, tx.user_id, is_chair),
  )
  kept_concerns =
    tx.keeps_rule("a concern stands until its author or a chair clears it", respect_concerns)
  proved require kept_concerns

  may_object = @all_edits(before, (was, new) => {
    new.concerns.size <= was.concerns.size
      or proposal_rules.has_a_say(was, tx.user_id, before.maintainers.get(tx.user_id))
  })

  kept_objectors =
    tx.keeps_rule("only a current maintainer or someone on the roll raises a concern", may_object)
  proved require kept_objectors

  respect_authors =
    @all_edits(before, (was, new) => proposal_rules.respects_author(was, new, tx.user_id, is_chair))
  kept_authors = tx.keeps_rule(
    "only its author revises a proposal, and they or a chair withdraw it",
    respect_authors,
  )
  proved require kept_authors
}

// ## Passing and lapsing

fn State.check_outcomes(self, before: State, edit tx: Tx) {
  fair_periods =
    @all_edits(before, (was, new) => proposal_rules.times_period_fairly(was, new, tx.now))
  kept_periods =
    tx.keeps_rule("a comment period runs in full, with a majority and no concern", fair_periods)
  proved require kept_periods

  earn_passing = @all_edits(
    before,
    (was, new) => proposal_rules.passes_fairly(was, new, before.maintainers, tx.now),
  )
  kept_passing =
    tx.keeps_rule("passing takes a majority, two employers and a full period", earn_passing)
  proved require kept_passing

  move_on = @all_edits(before, (was, new) => {
    proposal_rules.is_not_held_up(was, new, before.maintainers, @maintainers, tx.now)
  })

  kept_moving = tx.keeps_rule("a period or a pass that's earned isn't held up", move_on)
  proved require kept_moving

  lapse_fairly = @all_edits(
    before,
    (was, new) => proposal_rules.lapses_fairly(was, new, before.maintainers, tx.now),
  )
  kept_lapsing =
    tx.keeps_rule("nothing lapses before its term ends, or while a period runs", lapse_fairly)
  proved require kept_lapsing

  lapse_promptly = @all_edits(
    before,
    (was, new) => proposal_rules.lapses_promptly(was, new, before.maintainers, tx.now),
  )
  kept_prompt = tx.keeps_rule("a lapse that's due isn't put off", lapse_promptly)
  proved require kept_prompt

  kept_moves = tx.keeps_rule(
    "a change of job counts at once, but not for a period or a term that has ended",
    @follows_moves(before, tx),
  )
  proved require kept_moves

  only_open_change = @proposals.all_old_rows(before.proposals, was => was.outcome is :open)
  kept_decisions = tx.keeps_rule("a proposal that's decided never changes", only_open_change)
  proved require kept_decisions

  true_dates = @all_edits(
    before,
    (was, new) => proposal_rules.is_dated_truly(was, new, before.maintainers, tx.now),
  )
  kept_dates = tx.keeps_rule("a decision or a concern is dated when it happened", true_dates)
  proved require kept_dates
}

// The other rules only look at the proposals that were edited.
fn State.follows_moves(self, before: State, tx: Tx) -> Bool {
  nobody_moved = @maintainers.all_changes(before.maintainers, (_, was, row) => {
    was is none or was?.employer == row?.employer
  })

  nobody_moved or @open_numbers().all(number => {
    saved = @proposals.get(number) else return true
    proposal_rules.has_its_due(saved, @maintainers)
      and not proposal_rules.is_overdue(saved, tx.now)
      and (saved.period is :running(_) or not proposal_rules.is_after_term(saved, tx.now))
  })
}
