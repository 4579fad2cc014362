// The mail that tells maintainers about a proposal. Volunteers don't look in every day, and a
// comment period is no use to someone who doesn't know that it has begun. Whoever is retired or
// disabled is told too.
import error
import json { Json }
import smtp
import time
import server/jobs
import server/mail
import server/members { Member }
import ../share/names
import ./history { Event }
import ./mail_settings
import ./state { database }

pub type News =
  | posted
  | revised
  | final_comment(ends_at: Moment)
  | passed
  | lapsed
  | concern_raised(objector_id: Text, at: Moment)
  | concern_cleared(position: Int)
  | reminder(term_ends_at: Moment)

pub News is Json { is_saved = true }

pub data Letter { recipient_id: Text, number: Int, title: Text, news: News }

pub Letter is Json { is_saved = true }

pub data Outbox {}

pub Outbox is jobs.Queue {
  name = "news"
  Value = Letter
}

// Lines take turns, so no flood of posts, revisions or reminders holds up the notice of a deadline.
pub fn News.line(self) -> Str {
  match self {
    :final_comment(_) => "deadlines"
    :reminder(_) => "reminders"
    else => "maintainers"
  }
}

// Returns none for what isn't worth a mail.
pub fn news_of(event: Event) -> News? {
  match event.what {
    :posted(_, _) => :posted
    :acted(_, :revise(_)) => :revised
    :acted(id, :raise_concern(_)) => :concern_raised(id, event.at)
    :acted(_, :clear_concern(position, _)) => :concern_cleared(position)
    :reached(:period_started(ends_at)) => :final_comment(ends_at)
    :reached(:passed) => :passed
    :reached(:lapsed) => :lapsed
    else => none
  }
}

// No outage is too long to wait out. `:not_ever` would also retry a mail that's refused for good.
const patiently = jobs.Options { give_up: :after(forever) }

// Sends what's in the outbox until the server stops.
pub fn send_letters() {
  Outbox {}.run_calls(database, :one_peer, send, options: patiently)
}

fn send(job: jobs.Job<Letter>) {
  letter = job.value
  if not database.state().is_still_news(letter, Clock.now()) { return }
  member = database.members().get(letter.recipient_id) else return
  if member.disabled { return }
  subject: Text = "{headline(letter.news)}: {letter.title}"
  send_to(member, subject, body(letter, mail_settings.site_url()), job.idempotency_key)
}

fn send_to(member: Member, subject: Str, text: Str, idempotency_key: Str) {
  // An invitee hasn't yet shown that the address is theirs.
  if member.invited { return }

  mailer = mail_settings.mailer()
  address =
    smtp.Address.parse_international(member.name) else fail jobs.give_up(error.other("bad address"))
  message = smtp.Mail {
    sender: smtp.Mailbox { name: "Consensus", address: mailer.sender },
    to: [smtp.Mailbox { name: "", address }],
    subject,
    text,
  }

  jobs.require_sent(mail.try_send_smtp(mailer.relay, idempotency_key, message))
}

table headline(news: News) -> Str {
  :posted               => "New proposal"
  :revised              => "Revised"
  :final_comment(_)     => "Final comment"
  :passed               => "Passed"
  :lapsed               => "Lapsed"
  :concern_raised(_, _) => "New concern"
  :concern_cleared(_)   => "Your concern was cleared"
  :reminder(_)          => "Lapsing soon"
}

fn body(letter: Letter, site_url: Href) -> Text {
  sentence: Text = match letter.news {
    :posted => "is open."
    :revised => "has been revised, so it needs to be endorsed afresh."
    :final_comment(ends_at) =>
      "has a majority. If you have a concern, raise it before {time.format_http(ends_at)}."
    :passed => "has passed."
    :lapsed => "has lapsed, since it didn't pass within its term."
    :concern_raised(_, _) => "has a new blocking concern."
    :concern_cleared(_) =>
      "no longer has your concern against it. A chair cleared that, and says why on its page."
    :reminder(ends_at) => "will lapse on {time.format_http(ends_at)}, unless its final comment period is running by then."
  }

  link: Href = "{site_url}/proposals/{letter.number}"
  account: Href = "{site_url}/account"
  "Proposal #{letter.number} {sentence}\n\n{link}\n\nTo stop these emails, go to {account}\n"
}

// ## Retirements

// Whoever is disabled is retired too, if they weren't already, and one mail tells them of both.
pub data Retirement { retiree_id: Text, chair_name: Text, at: Moment, is_disabling: Bool = false }

pub Retirement is Json { is_saved = true }

pub data Retirements {}

pub Retirements is jobs.Queue {
  name = "retirements"
  Value = Retirement
}

// Tells retirees until the server stops.
pub fn send_retirements() {
  Retirements {}.run_calls(database, :one_peer, tell_retiree, options: patiently)
}

// This goes even to someone who has since been reinstated, disabled or enabled, or a chair could
// hide it.
fn tell_retiree(job: jobs.Job<Retirement>) {
  Retirement { retiree_id, chair_name, at, is_disabling } = job.value
  if not database.state().still_wants(job.value) { return }
  member = database.members().get(retiree_id) else return

  chair = names.isolated(names.plain(chair_name))
  if is_disabling {
    text: Text = """
      {chair} disabled your account on {time.format_http(at)}, so you can't sign in.

      Only a chair can enable it again. You then stay retired until a chair reinstates you.

      """
    return send_to(member, "Your account was disabled", text, job.idempotency_key)
  }

  link: Href = "{mail_settings.site_url()}/log"
  text: Text = """
    {chair} retired you as a maintainer on {time.format_http(at)}.

    While you're retired, new voting rolls leave you out. You keep the seats that you have.

    {link}

    """
  send_to(member, "You were retired as a maintainer", text, job.idempotency_key)
}
