// These tests break each rule in roster_rules.stet on purpose.

test "only a chair can set someone else's name" {
  expect broken_rule(each("ann", "chair"), db => db.names.put("ann", "Ann")) == ""
  expect broken_rule("bo", db => db.names.put("ann", "Ann")).contains("someone else's name")
}

test "no maintainer or chair takes another's name" {
  var before = sample_state()
  for (id, name) in [("bo", "Bo"), ("cy", "Cy"), ("ed", "CY")] { before.names.put(id, name) }
  rule = "no maintainer or chair takes another's name"
  expect broken_rule("bo", before, db => db.names.put("bo", "c y.")) == rule
  expect broken_rule(
    "chair",
    before,
    db => db.maintainers.put("ed", active_at(today, :independent)),
  ) == rule
  expect broken_rule("ed", before, db => db.set_name(tx_of("ed"), "ed", "Bo")) == ""
}

test "people choose for themselves whether to get mail" {
  expect broken_rule("ann", db => db.wants_mail.put("ann", false)) == ""
  expect broken_rule("chair", db => db.wants_mail.put("ann", false)).contains("mail")
}

test "the list of chairs follows their accounts" {
  expect broken_rule("chair", db => db.chairs.put("ann", ())).contains("list of chairs")
}

test "only a chair admits or retires a maintainer, or records an employer" {
  (id, row, change) = each(
    ("ed", active_at(today, :independent), Change.admitted(someone("ed"), :independent)),
    (
      "ann",
      active_at(today, :independent),
      Change.moved(someone("ann"), :company("Acme"), :independent),
    ),
    (
      "bo",
      Maintainer { ..active_at(today, :company("Acme")), is_retired: true },
      Change.retired(someone("bo")),
    ),
  )
  expect broken_rule("chair", db => {
    db.maintainers.put(id, row)
    db.log_for_chair(change)
  }) == ""

  expect broken_rule(each("ann", "ed"), db => db.maintainers.put(id, row))
    .contains("only a chair admits")
}

test "nobody's activity is made up or erased" {
  (back, postdated) = (active_at(today, :independent), active_at(today + 1h, :independent))
  expect broken_rule("di", db => db.maintainers.put("di", back)) == ""
  expect broken_rule(each("ann", "chair"), db => db.maintainers.put("di", back))
    .contains("activity")
  expect broken_rule("di", db => db.maintainers.put("di", postdated)).contains("activity")
  expect broken_rule("chair", db => db.maintainers.remove("ann")).contains("activity")
}

test "being admitted or reinstated counts as activity" {
  var before = sample_state(), long_away = active_at(Moment.epoch(), :independent)
  before.maintainers.put("di", Maintainer { ..long_away, is_retired: true })
  (id, change) = each(
    ("di", Change.reinstated(someone("di"))),
    ("ed", Change.admitted(someone("ed"), :independent)),
  )
  expect broken_rule("chair", before, db => db.maintainers.put(id, long_away)).contains("activity")
  expect broken_rule("chair", before, db => {
    db.maintainers.put(id, active_at(today, :independent))
    db.log_for_chair(change)
  }) == ""
}

test "only an invitee is listed as invited, and only they accept, which counts as activity" {
  away = active_at(Moment.epoch(), :independent)
  invitee = Maintainer { ..away, is_invited: true }
  expect broken_rule("chair", db => db.maintainers.put("di", invitee)).contains("only an invitee")

  var before = sample_state()
  before.maintainers.put("di", invitee)
  joined = active_at(today, :independent)
  expect broken_rule("di", before, db => db.maintainers.put("di", joined)) == ""
  expect broken_rule("di", before, db => db.maintainers.put("di", away)).contains("activity")
  expect broken_rule("chair", before, db => db.maintainers.put("di", joined)).contains("activity")
}
