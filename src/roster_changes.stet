// Changes to people's names and to the list of maintainers.
part of state

pub fn State.set_name(edit self, id: Str, take name: UserName) { @names.put(id, name) }

// Rolls and histories refer to maintainers, so only someone who was never one can be forgotten.
pub fn State.forget_invitee(edit self, id: Str) {
  if @maintainers.has(id) {
    fail calls.invalid("They've been admitted as a maintainer, so disable their account instead.")
  }

  @names.remove(id)
}

pub fn State.admit(edit self, tx: Tx, id: Str, employer: Employer) {
  check_is_chair(tx)
  if not @names.has(id) { fail calls.not_found("That account no longer exists.") }
  if @maintainers.has(id) { fail calls.invalid("They've already been admitted.") }

  @maintainers.insert(id, Maintainer { employer, joined_at: tx.now, last_active_at: tx.now })
}

fn check_is_chair(tx: Tx) {
  if not roles.is_chair(tx.role) { fail calls.forbidden("Only the chair can do that.") }
}
