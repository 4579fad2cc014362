// The mail that tells maintainers about a proposal. Volunteers don't look in every day, and a
// comment period is no use to someone who doesn't know that it has begun. mailing.stet says who
// gets it.
import json { Json }
import time
import server/jobs
import ./history { Event }
import ./mail_delivery { patiently, send_to }
import ./mail_settings
import ./state { database }

pub type News =
  | posted
  | revised
  | final_comment(ends_at: Moment)
  | passed
  | lapsed
  | concern_raised(objector_id: Text, at: Moment)
  | concern_cleared(position: Int)
  | reminder(term_ends_at: Moment)

pub News is Json { is_saved = true }

pub data Letter { recipient_id: Text, number: Int, title: Text, news: News }

pub Letter is Json { is_saved = true }

pub data Outbox {}

pub Outbox is jobs.Queue {
  name = "news"
  Value = Letter
}

// Lines take turns, so no flood of posts, revisions or reminders holds up the notice of a deadline.
pub fn News.line(self) -> Str {
  match self {
    :final_comment(_) => "deadlines"
    :reminder(_) => "reminders"
    else => "maintainers"
  }
}

// Returns none for what isn't worth a mail.
pub fn news_of(event: Event) -> News? {
  match event.what {
    :posted(_, _) => :posted
    :acted(_, :revise(_)) => :revised
    :acted(id, :raise_concern(_)) => :concern_raised(id, event.at)
    :acted(_, :clear_concern(position, _)) => :concern_cleared(position)
    :reached(:period_started(ends_at)) => :final_comment(ends_at)
    :reached(:passed) => :passed
    :reached(:lapsed) => :lapsed
    else => none
  }
}

// Sends what's in the outbox until the server stops.
pub fn send_letters() {
  Outbox {}.run_calls(database, :one_peer, send, options: patiently)
}

fn send(job: jobs.Job<Letter>) {
  letter = job.value
  if not database.state().is_still_news(letter, Clock.now()) { return }
  member = database.members().get(letter.recipient_id) else return
  if member.disabled { return }
  subject: Text = "{headline(letter.news)}: {letter.title}"
  send_to(member, subject, body(letter, mail_settings.site_url()), job.idempotency_key)
}

table headline(news: News) -> Str {
  :posted               => "New proposal"
  :revised              => "Revised"
  :final_comment(_)     => "Final comment"
  :passed               => "Passed"
  :lapsed               => "Lapsed"
  :concern_raised(_, _) => "New concern"
  :concern_cleared(_)   => "Your concern was cleared"
  :reminder(_)          => "Lapsing soon"
}

fn body(letter: Letter, site_url: Href) -> Text {
  sentence: Text = match letter.news {
    :posted => "is open."
    :revised => "has been revised, so it needs to be endorsed afresh."
    :final_comment(ends_at) =>
      "has a majority. If you have a concern, raise it before {time.format_http(ends_at)}."
    :passed => "has passed."
    :lapsed => "has lapsed, since it didn't pass within its term."
    :concern_raised(_, _) => "has a new blocking concern."
    :concern_cleared(_) =>
      "no longer has your concern against it. A chair cleared that, and says why on its page."
    :reminder(ends_at) => "will lapse on {time.format_http(ends_at)}, unless its final comment period is running by then."
  }

  link: Href = "{site_url}/proposals/{letter.number}"
  account: Href = "{site_url}/account"
  "Proposal #{letter.number} {sentence}\n\n{link}\n\nTo stop these emails, go to {account}\n"
}
