// The mail that tells maintainers about a proposal. Volunteers don't look in every day, and a
// comment period is no use to someone who doesn't know that it has begun.
import error
import json { Json }
import smtp
import time
import server/jobs
import server/mail
import ./history { Happening }
import ./mail_settings
import ./state { database }

pub type News = posted | revised | final_comment(ends_at: Moment) | passed

pub News is Json { is_saved = true }

pub data Letter { recipient_id: Text, number: Int, title: Text, news: News }

pub Letter is Json { is_saved = true }

pub data Outbox {}

pub Outbox is jobs.Queue {
  name = "news"
  Value = Letter
}

// Lines take turns, so no flood of posts or revisions holds up the notice of a deadline.
pub fn News.line(self) -> Str {
  if self is :final_comment(_) { "deadlines" } else { "maintainers" }
}

// Returns none for what isn't worth a mail.
pub fn news_of(what: Happening) -> News? {
  match what {
    :posted(_, _) => :posted
    :acted(_, :revise(_)) => :revised
    :reached(:period_started(ends_at)) => :final_comment(ends_at)
    :reached(:passed) => :passed
    else => none
  }
}

// Sends what's in the outbox until the server stops.
pub fn send_letters() { Outbox {}.run_calls(database, :one_peer, send) }

fn send(job: jobs.Job<Letter>) {
  letter = job.value
  if not database.state().is_still_news(letter) { return }
  member = database.members().get(letter.recipient_id) else return

  // An invitee hasn't yet shown that the address is theirs.
  if member.disabled or member.invited { return }

  (mailer, site_url) = (mail_settings.mailer(), mail_settings.site_url())
  address =
    smtp.Address.parse_international(member.name) else fail jobs.give_up(error.other("bad address"))
  message = smtp.Mail {
    sender: smtp.Mailbox { name: "Consensus", address: mailer.sender },
    to: [smtp.Mailbox { name: "", address }],
    subject: "{headline(letter.news)}: {letter.title}",
    text: body(letter, site_url),
  }

  jobs.require_sent(mail.try_send_smtp(mailer.relay, job.idempotency_key, message))
}

table headline(news: News) -> Str {
  :posted           => "New proposal"
  :revised          => "Revised"
  :final_comment(_) => "Final comment"
  :passed           => "Passed"
}

fn body(letter: Letter, site_url: Href) -> Text {
  sentence: Text = match letter.news {
    :posted => "is open."
    :revised => "has been revised, so it needs to be endorsed afresh."
    :final_comment(ends_at) =>
      "has a majority. If you have a concern, raise it before {time.format_http(ends_at)}."
    :passed => "has passed."
  }

  link: Href = "{site_url}/proposals/{letter.number}"
  account: Href = "{site_url}/account"
  "Proposal #{letter.number} {sentence}\n\n{link}\n\nTo stop these emails, go to {account}\n"
}
