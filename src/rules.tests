// This breaks the one rule that rules.stet has itself.

test "only a chair changes the time limits" {
  expect broken_rule("chair", db => db.set_policy(tx_of("chair"), Policy {
    ..usual_policy,
    comment_days: 1,
  })) == ""

  expect broken_rule("ann", db => { db.policy.comment_days = 1 }).contains("time limits")
}
