// The rules in NOTES.md. They run after every change, whichever mutation or job made it, and if one
// is broken, nothing is saved. Each `proved require` also has `stet prove` show that none can be.
part of state

pub State is saved_state.Stored {
  keeps_members = true
  keeps_jobs = true
  staff_role = Role.chair.rank()  // An export that takes `Staff` is for chairs alone.

  fn rules(before: State, after: State, edit tx: Tx) {
    // A new table won't compile until it's listed here, so that it isn't left without a rule.
    State {
      policy,
      daily_allowance: _,
      terms_began_at: _,
      names: _,
      wants_mail: _,
      usage: _,
      proposals: _,
      maintainers: _,
      chairs: _,
      reminders: _,  // They only say when to send a mail, so they need none.
      events: _,
      log: _,
    } = after

    // roster_rules.stet
    after.check_accounts(before, edit tx)
    after.check_roster(before, edit tx)

    // Keep a `proved require` here. Only a function that has one hands those of its helpers on to
    // each change, which is where they can be proved.
    kept_policy = tx.keeps_rule(
      "only a chair changes the time limits",
      roles.is_chair(tx.role) or policy == before.policy,
    )
    proved require kept_policy

    // proposal_table_rules.stet
    after.check_rolls(before, edit tx)
    after.check_reopenings(before, edit tx)
    after.check_taking_part(before, edit tx)
    after.check_outcomes(before, edit tx)

    // history_table_rules.stet
    after.check_histories(before, edit tx)
    after.check_speakers(before, edit tx)

    after.check_allowance(before, edit tx)  // allowance_rules.stet
    after.check_log(before, edit tx)        // log_rules.stet
  }
}
