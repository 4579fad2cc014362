// The reminder that a proposal's term is about to end.
part of state

const notice_of_lapse = 24h * 7

fn State.plan_reminder(edit self, number: Int, term_ends_at: Moment) {
  @reminders.put(number, term_ends_at - notice_of_lapse)
}

pub fn State.reminder_times(self) -> store.Times<Int> { @reminders.times(it => it.due) }

// A job runs this once for each proposal. It's late if the server was down.
pub fn remind(edit db: State, edit tx: Tx, number: Int) {
  due_at = db.reminders.get(number) else return
  db.reminders.remove(number)
  subject = db.proposal_at(number, tx.now)
  was_running = subject.period is :running(ends_at) | :complete(ends_at) and ends_at > due_at
  if subject.outcome is :open and not was_running {
    db.announce(edit tx, number, subject, :reminder(due_at + notice_of_lapse))
  }
}

fn State.is_waiting_on(self, subject: Proposal, id: Text) -> Bool {
  subject.author_id == id
    or subject.concerns.any(it => it.is_live and it.author_id == id)
    or progress.would_gain_from(subject, @maintainers, id)
}
