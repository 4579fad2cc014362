// The rules about accounts, the roster and activity, which rules.stet applies. They compare the
// tables, and don't call the functions that change them.
part of state

// ## Accounts

fn State.check_accounts(self, before: State, edit tx: Tx) {
  is_chair = roles.is_chair(tx.role)

  only_own_name = @names.all_changes(before.names, (id, _, _) => id == tx.user_id)
  tx.guard_rule("only a chair can set someone else's name", only_own_name or is_chair)

  kept_names =
    tx.keeps_rule("no maintainer or chair takes another's name", @keeps_names_apart(before, tx))
  proved require kept_names

  only_own_choice = @wants_mail.all_changes(before.wants_mail, (id, _, _) => id == tx.user_id)
  kept_choices = tx.keeps_rule("people choose for themselves whether to get mail", only_own_choice)
  proved require kept_choices

  lists_truly = @chairs.all_changes(before.chairs, (id, _, row) => {
    (row is not none) == (tx.members.get(id) is some(member) and member.role >= Role.chair.rank())
  })

  tx.guard_rule("the list of chairs follows their accounts", lists_truly)
}

fn State.keeps_names_apart(self, before: State, tx: Tx) -> Bool {
  by_renaming = @names.all_changes(before.names, (id, was, _) => {
    was is none or not @speaks_here(tx, id) or @has_own_name(tx, id)
  })

  by_renaming
    and @maintainers.all_changes(
      before.maintainers,
      (id, was, _) => was is not none or @has_own_name(tx, id),
    )
}

fn State.has_own_name(self, tx: Tx, id: Text) -> Bool {
  claim result
    or (@names.row(id) is some(own) and any other: Text {
      @names.row(other) is some(theirs)
        and other != id
        and @speaks_here(tx, other)
        and comparison_key(theirs) == comparison_key(own)
    })

  name = @names.get(id) else return true
  @names.all().to_map().all((other, theirs) => {
    other == id or not @speaks_here(tx, other) or comparison_key(theirs) != comparison_key(name)
  })
}

fn State.speaks_here(self, tx: Tx, id: Text) -> Bool {
  @maintainers.has(id) or (tx.members.get(id) is some(member) and member.role >= Role.chair.rank())
}

// ## The roster and activity

fn State.check_roster(self, before: State, edit tx: Tx) {
  is_chair = roles.is_chair(tx.role)

  kept_roster = tx.keeps_rule(
    "only a chair admits or retires a maintainer, or records an employer",
    is_chair or @has_same_roster(before),
  )
  proved require kept_roster

  kept_activity =
    tx.keeps_rule("nobody's activity is made up or erased", @has_true_activity(before, tx))
  proved require kept_activity

  marks_truly = @maintainers.all_changes(before.maintainers, (id, was, row) => {
    row?.is_invited != true or was?.is_invited == true or tx.members.get(id)?.invited == true
  })

  tx.guard_rule("only an invitee is listed as invited", marks_truly)
}

fn State.has_same_roster(self, before: State) -> Bool {
  @maintainers.all_changes(before.maintainers, (_, was, row) => {
    was?.employer == row?.employer and was?.is_retired == row?.is_retired
  })
}

fn State.has_true_activity(self, before: State, tx: Tx) -> Bool {
  @maintainers.all_changes(before.maintainers, (id, was, row) => {
    saved = row else return false
    is_accepting = was?.is_invited == true and not saved.is_invited
    if is_accepting { return saved.last_active_at == tx.now and id == tx.user_id }
    is_joining = was?.is_retired != false and not saved.is_retired
    if is_joining { return saved.last_active_at == tx.now }
    was?.last_active_at == saved.last_active_at
      or (saved.last_active_at == tx.now and id == tx.user_id)
  })
}
