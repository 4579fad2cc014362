// The rules about names, the roster and activity, which rules.stet applies. They compare the
// tables, and don't call the functions that change them.
part of state

// ## Names

fn State.keeps_names_apart(self, before: State, tx: Tx) -> Bool {
  by_renaming = @names.all_changes(before.names, (id, was, _) => {
    was is none or not @speaks_here(tx, id) or @has_own_name(tx, id)
  })

  by_renaming
    and @maintainers.all_changes(
      before.maintainers,
      (id, was, _) => was is not none or @has_own_name(tx, id),
    )
}

fn State.has_own_name(self, tx: Tx, id: Text) -> Bool {
  claim result
    or (@names.row(id) is some(own) and any other: Text {
      @names.row(other) is some(theirs)
        and other != id
        and @speaks_here(tx, other)
        and comparison_key(theirs) == comparison_key(own)
    })

  name = @names.get(id) else return true
  @names.all().to_map().all((other, theirs) => {
    other == id or not @speaks_here(tx, other) or comparison_key(theirs) != comparison_key(name)
  })
}

fn State.speaks_here(self, tx: Tx, id: Text) -> Bool {
  @maintainers.has(id) or (tx.members.get(id) is some(member) and member.role >= Role.chair.rank())
}

// ## The roster and activity

fn State.has_same_roster(self, before: State) -> Bool {
  @maintainers.all_changes(before.maintainers, (_, was, row) => {
    was?.employer == row?.employer and was?.is_retired == row?.is_retired
  })
}

fn State.has_true_activity(self, before: State, tx: Tx) -> Bool {
  @maintainers.all_changes(before.maintainers, (id, was, row) => {
    saved = row else return false
    is_accepting = was?.is_invited == true and not saved.is_invited
    if is_accepting { return saved.last_active_at == tx.now and id == tx.user_id }
    is_joining = was?.is_retired != false and not saved.is_retired
    if is_joining { return saved.last_active_at == tx.now }
    was?.last_active_at == saved.last_active_at
      or (saved.last_active_at == tx.now and id == tx.user_id)
  })
}
