// Who hears of what. That's asked as a mail is queued, and again as it's sent. news.stet and
// notices.stet have the words. Only the sending can see the accounts, so that's where news for a
// disabled account is dropped, and any mail for an invitee.
part of state

import server/jobs { Queue }

pub fn State.choose_mail(edit self, tx: Tx, is_wanted: Bool) {
  @wants_mail.put(tx.user_id, is_wanted)
}

fn State.gets_mail(self, id: Str) -> Bool { @wants_mail.get(id) != false }

// ## News of a proposal

fn State.announce(
  self,
  edit tx: Tx,
  number: Int,
  subject: Proposal,
  item: News,
  except: Text? = none,
) {
  for id in @maintainers.all().keys() {
    if @hears_of(subject, item, id) and except != id {
      Outbox {}.add(edit tx, item.line(), Letter {
        recipient_id: id,
        number,
        title: subject.wording.title,
        news: item,
      })
    }
  }
}

fn State.hears_of(self, subject: Proposal, item: News, id: Text) -> Bool {
  is_for_them = match item {
    // These are for everyone who could still object, including those who are away.
    :posted | :revised | :final_comment(_) | :passed | :lapsed =>
      @is_serving(id) or subject.roll.has(id)
    :concern_raised(_, _) => subject.author_id == id
    :concern_cleared(position) => subject.concerns[position].author_id == id
    :reminder(_) => @is_waiting_on(subject, id)
  }

  is_for_them and @gets_mail(id) and @maintainers.get(id)?.is_invited != true
}

fn State.is_waiting_on(self, subject: Proposal, id: Text) -> Bool {
  subject.author_id == id
    or subject.concerns.any(it => it.is_live and it.author_id == id)
    or progress.would_gain_from(subject, @maintainers, id)
}

// A letter can wait for days, and by then it may be untrue or unwanted.
pub fn State.is_still_news(self, letter: Letter, now: Moment) -> Bool {
  // Nobody is told to act by a time that has gone by.
  claim if result and letter.news is :final_comment(deadline) { now < deadline }

  subject = @proposal_at(letter.number, now)
  is_open = subject.outcome is :open
  is_true = match letter.news {
    :posted | :revised => is_open
    :final_comment(ends_at) => is_open and subject.period == :running(ends_at)
    :concern_raised(id, at) => subject.outcome is not :withdrawn(_)
      and subject.concerns.any(it => it.is_live and it.author_id == id and it.raised_at == at)
    :reminder(_) => is_open and subject.period is not :running(_)
    :passed | :lapsed | :concern_cleared(_) => true
  }

  is_true and @hears_of(subject, letter.news, letter.recipient_id)
}

// Mail may be due before the job that ends a period or a term has run.
fn State.proposal_at(self, number: Int, now: Moment) -> Proposal {
  var found = @proposals.get(number) else panic("a proposal is never deleted")
  found.catch_up(@maintainers, now)
  found
}

// ## The reminder that a term is about to end

const notice_of_lapse = 24h * 7

fn State.plan_reminder(edit self, number: Int, term_ends_at: Moment) {
  @reminders.put(number, term_ends_at - notice_of_lapse)
}

pub fn State.reminder_times(self) -> store.Times<Int> { @reminders.times(it => it.due) }

// A job runs this once for each proposal. It's late if the server was down.
pub fn remind(edit db: State, edit tx: Tx, number: Int) {
  due_at = db.reminders.get(number) else return
  db.reminders.remove(number)
  subject = db.proposal_at(number, tx.now)
  was_running = subject.period is :running(ends_at) | :complete(ends_at) and ends_at > due_at
  if subject.outcome is :open and not was_running {
    db.announce(edit tx, number, subject, :reminder(due_at + notice_of_lapse))
  }
}

// ## Notices of a retirement or a disabling

fn State.notify(self, edit tx: Tx, id: Str, kind: NoticeKind) {
  if not @gets_mail(id) { return }
  notice = Notice { recipient_id: id, kind, chair_name: @name(tx.user_id), at: tx.now }
  Notices {}.add(edit tx, id, notice)
}

// It goes even to someone who has since been reinstated, disabled or enabled, or a chair could hide
// it.
pub fn State.is_notice_wanted(self, notice: Notice) -> Bool { @gets_mail(notice.recipient_id) }
