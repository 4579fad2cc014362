// The daily allowance, which keeps one account from filling the server.
part of state

fn State.charge(edit self, tx: Tx, cost: Cost) {
  if cost is :free { return }

  day = time.date(tx.now)
  used = if @usage.get(tx.user_id) is some(saved) and saved.day == day { saved.count } else { 0 }
  if cost is :one and used >= @daily_allowance {
    // This leaves out the number, since a newcomer can get it too.
    fail calls.forbidden("You've used up today's allowance. It renews at midnight UTC.")
  }

  @usage.put(tx.user_id, Usage { day, count: used + 1 })
}
