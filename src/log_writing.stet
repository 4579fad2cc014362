// Writing the log. log_rules.stet checks what's written, and change_log.stet reads it.
part of state

fn State.add_to_log(edit self, tx: Tx, take change: Change) {
  @log.insert(@log.size(), LogEntry { at: tx.now, actor: @named(tx.user_id), change })
}

fn State.log_limit(edit self, tx: Tx, limit: Limit, was: Int, new: Int) {
  if new != was { @add_to_log(tx, :set_limit(limit, was, new)) }
}

fn State.named(self, id: Str) -> Named { Named { id, name: @name(id) } }
