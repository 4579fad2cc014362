// The rules about the daily allowance, which rules.stet applies. They work out each cost and count
// for themselves, and don't call the functions that charge for things.
part of state

fn State.check_allowance(self, before: State, edit tx: Tx) {
  is_chair = roles.is_chair(tx.role)

  kept_allowance = tx.keeps_rule(
    "only a chair changes the allowance",
    is_chair or @daily_allowance == before.daily_allowance,
  )
  proved require kept_allowance

  uses_own = @usage.all_changes(before.usage, (id, _, _) => {
    id == tx.user_id and @has_used_one(before, tx)
  })

  kept_usage = tx.keeps_rule("an allowance is only used by its owner, one at a time", uses_own)
  proved require kept_usage

  kept_charges =
    tx.keeps_rule("what someone adds comes out of their allowance", @charges_fairly(before, tx))
  proved require kept_charges
}

fn State.charges_fairly(self, before: State, tx: Tx) -> Bool {
  used = before.count_for_today(tx)
  (is_charged, had_some) = (@has_used_one(before, tx), used < before.daily_allowance)
  charges_renames = @names.all_changes(before.names, (_, was, row) => {
    was is none or row is none or (is_charged and had_some)
  })

  charges_renames and @events.all_changes(before.events, ((number, _), _, row) => {
    event = row else return true
    match event.what {
      :posted(_, _) | :acted(_, :revise(_) | :comment(_) | :correct(_, _) | :endorse) =>
        is_charged and had_some
      :acted(_, :raise_concern(_)) =>
        is_charged and (had_some or before.has_no_concern_by(number, tx.user_id))
      :acted(_, :take_back | :clear_concern(_, _) | :withdraw(_)) => @count_for_today(tx) == used
      :reached(_) => true
    }
  })
}

fn State.has_no_concern_by(self, number: Int, id: Str) -> Bool {
  @proposals.get(number) is some(subject)
    and subject.concerns.all(it => it.author_id != id or it.is_carried)
}

fn State.has_used_one(self, before: State, tx: Tx) -> Bool {
  i128(@count_for_today(tx)) == i128(before.count_for_today(tx)) + 1
}

fn State.count_for_today(self, tx: Tx) -> Int {
  if @usage.get(tx.user_id) is some(saved) and saved.day == time.date(tx.now) {
    saved.count
  } else {
    0
  }
}
