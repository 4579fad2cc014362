// These tests break each rule in log_rules.stet on purpose.

type Logged =
  | admission
  | retirement
  | reinstatement
  | move
  | rename
  | window
  | period
  | term
  | allowance

// Has the chair make the change as the server would, and then tampers with its entry.
fn broken_by_logging(kind: Logged, tamper: fn(edit State, LogEntry)) -> Text {
  var before = sample_state(), tx = tx_of("chair")
  before.names.put("bo", "Bo")
  before.retire(edit tx, "di")
  broken_rule("chair", before, db => {
    match kind {
      :admission => {
        db.maintainers.put("ed", active_at(today, :independent))
        db.log_for_chair(:admitted(someone("ed"), :independent))
      }
      :retirement => db.retire(edit tx, "bo")
      :reinstatement => db.reinstate(tx, "di")
      :move =>
        _ = db.record_employer(edit tx, "bo", Edit.of(Employer.company("Acme"), :independent))
      :rename => db.set_name(tx, "bo", "BO")
      :window => db.set_policy(tx, Policy { ..usual_policy, window_days: 7 })
      :period => db.set_policy(tx, Policy { ..usual_policy, comment_days: 7 })
      :term => db.set_policy(tx, Policy { ..usual_policy, term_days: 14 })
      :allowance => db.set_allowance(tx, 20)
    }

    entry = db.log.get(1) else panic("it wasn't logged")
    tamper(edit db, entry)
  })
}

test "each change is logged once, truly and for good" {
  (kind, untrue) = (each(Logged.all), "each new entry in the log comes last, and is true")
  expect broken_by_logging(kind, (_, _) => {}) == ""
  expect broken_by_logging(kind, (db, _) => db.log.remove(1)).contains("or a limit is logged")
  expect broken_by_logging(kind, (db, it) => db.log.put(2, it)) == "nothing is logged twice"
  expect broken_by_logging(kind, (db, it) => db.log.put(0, it)) == "the log is only added to"
  expect broken_by_logging(kind, (db, _) => db.log.remove(0)) == "the log is only added to"
  expect broken_by_logging(kind, (db, it) => db.log.put(3, it)) == untrue
  expect broken_by_logging(kind, (db, it) => db.log.put(1, LogEntry { ..it, at: today - 1ms }))
    == untrue
  expect broken_by_logging(kind, (db, it) => db.log.put(1, LogEntry {
    ..it,
    actor: someone("ann"),
  })) == untrue

  expect broken_by_logging(kind, (db, _) => db.log_for_chair(:retired(someone("ann")))) == untrue
}

test "the log can't say that an account is disabled when it isn't, or tell of a newcomer's" {
  change: Change = each(:disabled(someone("ann")), :enabled(someone("new")))
  expect broken_rule("chair", db => db.log_for_chair(change)).contains("and is true")
}
