// Changes to what's saved beside each account: its name, and whether it's a chair's.
part of state

pub fn State.name_new_account(edit self, id: Str, take name: UserName) { @names.insert(id, name) }

pub fn State.set_name(edit self, tx: Tx, id: Str, take name: UserName) {
  if @names.get(id) is some(saved) {
    if plain(saved) == plain(name) { return }
    @charge(tx, :one)
    if @is_maintainer_or_chair(tx, id) {
      @check_name_is_free(tx, id, name)
      @add_to_log(tx, :renamed(@named(id), name))
    }
  }

  @names.put(id, name)
}

// Making a newcomer a chair lets them speak, as admitting them would.
pub fn State.check_name_for_role(self, tx: Tx, id: Str, name: Str, role: Role) {
  if role is :chair and not @is_maintainer_or_chair(tx, id) { @check_name_is_free(tx, id, name) }
}

fn State.check_name_is_free(self, tx: Tx, id: Str, name: Str) {
  claim succeeds == every other: Text {
    if @names.row(other) is some(theirs) and other != id and @speaks_here(tx, other) {
      comparison_key(theirs) != comparison_key(name)
    }
  }

  key = comparison_key(name)
  is_taken = @names.all().to_map().any((other, theirs) => {
    other != id and @is_maintainer_or_chair(tx, other) and comparison_key(theirs) == key
  })

  if is_taken {
    fail calls.invalid("Another maintainer or chair has that name, or one that looks like it.")
  }
}

fn State.is_maintainer_or_chair(self, tx: Tx, id: Str) -> Bool {
  @maintainers.has(id) or (tx.members.get(id) is some(member) and roles.is_chair(member.role))
}

// Call this after setting a role.
pub fn State.note_role(edit self, tx: Tx, id: Str) {
  is_chair = tx.members.get(id) is some(member) and roles.is_chair(member.role)
  if is_chair == @chairs.has(id) { return }
  if is_chair { @chairs.put(id, ()) } else { @chairs.remove(id) }
}

// Rolls and histories refer to maintainers, so only someone who was never one can be forgotten.
pub fn State.forget_invitee(edit self, id: Str) {
  if @maintainers.has(id) {
    fail calls.invalid("They've been admitted as a maintainer, so disable their account instead.")
  }

  @names.remove(id)
  @chairs.remove(id)
}
