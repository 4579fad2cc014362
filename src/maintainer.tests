import ./policy { usual_policy }

test "someone is away from the instant that their window ends" {
  ann = Maintainer { employer: :independent, last_active_at: Moment.epoch() }
  window_end = Moment.epoch() + 24h * 90
  expect ann.standing(usual_policy, window_end - 1ms) is :active
  expect ann.standing(usual_policy, window_end) is :away
}
