// The rules in NOTES.md. They run after every change, whichever mutation or job made it, and if one
// is broken, nothing is saved. Each `proved require` also has `stet prove` show that none can be.
part of state

pub State is saved_state.Stored {
  keeps_members = true
  keeps_jobs = true
  staff_role = Role.chair.rank()  // An export that takes `Staff` is for chairs alone.

  fn rules(before: State, after: State, edit tx: Tx) {
    // A new table won't compile until it's listed here.
    State { names, maintainers } = after
    is_chair = roles.is_chair(tx.role)

    only_own_name = names.all_changes(before.names, (id, _, _) => id == tx.user_id)
    tx.guard_rule("only a chair can set someone else's name", only_own_name or is_chair)

    roster_is_same = maintainers.all_changes(before.maintainers, (_, was, now) => {
      was?.employer == now?.employer and was?.is_retired == now?.is_retired
    })

    kept_roster = tx.keeps_rule(
      "only a chair admits or retires a maintainer, or records an employer",
      is_chair or roster_is_same,
    )
    proved require kept_roster
  }
}
