// Changes to the list of maintainers, their employers and their standing.
part of state

pub fn State.admit(edit self, tx: Tx, id: Str, typed: Employer) {
  check_is_chair(tx)
  name = @names.get(id) else fail calls.not_found("That account no longer exists.")
  if @maintainers.has(id) { fail calls.invalid("They've already been admitted.") }
  @check_name_is_free(tx, id, name)

  employer = @as_colleagues_spell_it(id, typed)
  is_invited = is_invitee(tx, id)
  @maintainers.insert(id, Maintainer { employer, last_active_at: tx.now, is_invited })
  @add_to_log(tx, :admitted(@named(id), employer))
}

fn is_invitee(tx: Tx, id: Str) -> Bool { tx.members.get(id)?.invited == true }

// Does nothing at an ordinary password reset, or to an invitee who hasn't been admitted.
pub fn State.accept_invitation(edit self, tx: Tx) {
  saved = @maintainers.get(tx.user_id) else return
  if not saved.is_invited { return }
  @maintainers.put(tx.user_id, Maintainer { ..saved, is_invited: false, last_active_at: tx.now })
}

// Returns the employer as it was saved.
pub fn State.record_employer(edit self, edit tx: Tx, id: Str, change: Edit<Employer>) -> Employer {
  claim if succeeds and result != (old @maintainers).row(id)?.employer {
    every number: Int { @has_fairly_moved_on(old self, number, tx.now) }
  }

  saved = @maintainer_to_change(tx, id)
  employer = @as_colleagues_spell_it(id, change.over(saved.employer.shown()))
  if employer.shown() == saved.employer.shown() { return saved.employer }

  // The job that ends a period or a term may run late, and that mustn't let in a late record.
  @catch_up_all(edit tx)
  spec ended = self
  @maintainers.put(id, Maintainer { ..saved, employer })
  @add_to_log(tx, :moved(@named(id), saved.employer, employer))
  spec moved = self
  @reconsider_all(edit tx)
  prove every number: Int { @has_fairly_moved_on(old self, number, tx.now) } by {
    moving_keeps_rules(old self, ended, moved, self, number, tx.now)
  }

  employer
}

// Does nothing to someone who has already retired, or was never a maintainer.
pub fn State.retire(edit self, edit tx: Tx, id: Str) {
  if @mark_retired(tx, id) { @notify(edit tx, id, :retirement) }
}

// Call this once the account itself has been changed.
pub fn State.record_disabling_or_enabling(edit self, edit tx: Tx, id: Str) {
  if not @maintainers.has(id) { return }
  if tx.members.get(id)?.disabled == true {
    _ = @mark_retired(tx, id)  // so that new rolls don't wait for someone who can't sign in
    @add_to_log(tx, :disabled(@named(id)))
    @notify(edit tx, id, :disabling)  // This stands for the retirement's notice too.
  } else {
    @add_to_log(tx, :enabled(@named(id)))
  }
}

// Returns whether that changed anything.
fn State.mark_retired(edit self, tx: Tx, id: Str) -> Bool {
  check_is_chair(tx)
  saved = @maintainers.get(id) else return false
  if saved.is_retired { return false }
  @maintainers.put(id, Maintainer { ..saved, is_retired: true })
  @add_to_log(tx, :retired(@named(id)))
  true
}

pub fn State.reinstate(edit self, tx: Tx, id: Str) {
  saved = @maintainer_to_change(tx, id)
  if not saved.is_retired { fail calls.invalid("They aren't retired.") }
  @maintainers.put(id, Maintainer { ..saved, is_retired: false, last_active_at: tx.now })
  @add_to_log(tx, :reinstated(@named(id)))
}

pub fn State.come_back(edit self, tx: Tx) {
  claim succeeds == (old self).is_current(tx.user_id)
  claim if succeeds { @maintainers.row(tx.user_id)?.last_active_at == tx.now }

  if not @is_serving(tx.user_id) {
    fail calls.forbidden("Only the chair can make you a maintainer.")
  }

  @note_activity(tx)
}

fn State.note_activity(edit self, tx: Tx) {
  _ = @maintainers.update(tx.user_id, saved => { saved.last_active_at = tx.now })
}

fn State.as_colleagues_spell_it(self, id: Str, typed: Employer) -> Employer {
  // The rules believe whatever is recorded, so respelling mustn't change whose vote it is.
  claim if succeeds {
    proposal_rules.share_an_employer(id, result, id, typed)
      or (typed is :company(name) and result is :company(saved) and saved == unicode.trim(name))
  }

  :company(name) = typed else return :independent
  if comparison_key(name).is_empty() { fail calls.invalid("Enter the employer's name.") }

  bloc = bloc_of(id, typed)
  for other_id, other in @maintainers.all().to_map() {
    if other_id != id and bloc_of(other_id, other.employer) == bloc { return other.employer }
  }

  :company(unicode.trim(name))
}
