// Changes to the time limits and the allowance.
part of state

pub fn State.set_policy(edit self, tx: Tx, limits: Policy) {
  check_is_chair(tx)
  @log_limit(tx, :window_days, @policy.window_days, limits.window_days)
  @log_limit(tx, :comment_days, @policy.comment_days, limits.comment_days)
  @log_limit(tx, :term_days, @policy.term_days, limits.term_days)
  @policy = limits
}

pub fn State.set_allowance(edit self, tx: Tx, allowance: Allowance) {
  check_is_chair(tx)
  @log_limit(tx, :daily_allowance, @daily_allowance, allowance)
  @daily_allowance = allowance
}
