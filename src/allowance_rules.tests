// These tests break each rule in allowance_rules.stet on purpose.

fn used_today(count: Int) -> Usage { Usage { day: time.date(today), count } }

test "only a chair changes the allowance" {
  expect broken_rule("ann", db => { db.daily_allowance = 20 })
    == "only a chair changes the allowance"
}

test "nobody uses another's allowance, or renews their own" {
  var before = sample_state()
  before.usage.put("bo", used_today(5))
  rule = "an allowance is only used by its owner, one at a time"
  expect broken_rule("chair", before, db => db.usage.put("bo", used_today(6))) == rule
  expect broken_rule("bo", before, db => db.usage.put("bo", used_today(7))) == rule
  expect broken_rule("bo", before, db => db.usage.remove("bo")) == rule
}

test "what someone adds comes out of their allowance, and nothing else that they do" {
  rule = "what someone adds comes out of their allowance"
  for sample in sample_deeds() {
    for (was, new) in [(5, 5), (5, 6), (100, 101)] {
      var before = sample.state_before()
      before.usage.put(sample.user_id, used_today(was))
      broken = broken_rule(sample.user_id, before, db => {
        db.usage.remove(sample.user_id)
        sample.carry_out(edit db)
        db.usage.put(sample.user_id, used_today(new))
      })

      is_fair = match sample.action {
        :take_back | :clear_concern(_, _) | :withdraw(_) => new == 5
        :raise_concern(_) => new > 5
        else => new == 6
      }

      expect broken == if is_fair { "" } else { rule }
    }
  }

  var named = sample_state()
  named.names.put("bo", "Bo")
  expect broken_rule("bo", named, db => db.names.put("bo", "BO")) == rule
}
