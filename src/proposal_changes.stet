// Changes to proposals.
part of state

// Returns its number.
pub fn State.post(edit self, edit tx: Tx, take wording: Wording) -> Int {
  @check_may_post(tx)
  @note_activity(tx)  // This puts an author who was away on their own roll.

  number = @proposals.size() + 1
  roll = proposal.roll_of(@maintainers.all().to_map(), @policy, tx.now)
  @proposals.insert(number, Proposal {
    author_id: tx.user_id,
    opened_at: tx.now,
    policy: @policy,
    roll,
    wording,
  })

  number
}
