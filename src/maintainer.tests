import ./policy { usual_policy }

test "case and spacing don't make a second employer, even a pasted no-break space" {
  expect company_key(each("RED OAK", " redoak ", "Red\u{a0}Oak", "Red\tOak"))
    == company_key("Red Oak")
  expect company_key("Red Oaks") != company_key("Red Oak")
}

test "someone is away from the instant that their window ends" {
  ann = Maintainer { employer: :independent, last_active_at: Moment.epoch() }
  window_end = Moment.epoch() + 24h * 90
  expect ann.standing(usual_policy, window_end - 1ms) is :active
  expect ann.standing(usual_policy, window_end) is :away
}
