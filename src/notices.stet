// The mail that tells a maintainer that a chair has retired them, or disabled their account.
// mailing.stet says who gets it.
import json { Json }
import time
import server/jobs
import ../share/names
import ./mail_delivery { patiently, send_to }
import ./mail_settings
import ./state { database }

pub type NoticeKind = retirement | disabling

pub data Notice { recipient_id: Text, kind: NoticeKind, chair_name: Text, at: Moment }

pub Notice is Json {
  is_saved = true
  version = 2

  fn upgrade(take old: NoticeV1) -> Notice {
    kind: NoticeKind = if old.is_disabling { :disabling } else { :retirement }
    Notice { recipient_id: old.retiree_id, kind, chair_name: old.chair_name, at: old.at }
  }
}

// Earlier releases queued these, and some may still be waiting.
data NoticeV1 { retiree_id: Text, chair_name: Text, at: Moment, is_disabling: Bool = false }

pub NoticeV1 is Json

pub data Notices {}

pub Notices is jobs.Queue {
  name = "retirements"  // Another name would strand the mail that's waiting under this one.
  Value = Notice
}

// Sends what's in the queue until the server stops.
pub fn send_notices() {
  Notices {}.run_calls(database, :one_peer, send, options: patiently)
}

fn send(job: jobs.Job<Notice>) {
  notice = job.value
  if not database.state().is_notice_wanted(notice) { return }
  member = database.members().get(notice.recipient_id) else return
  send_to(member, subject(notice.kind), body(notice), job.idempotency_key)
}

table subject(kind: NoticeKind) -> Str {
  :retirement => "You were retired as a maintainer"
  :disabling  => "Your account was disabled"
}

fn body(notice: Notice) -> Text {
  (chair, date) = (names.isolated(names.plain(notice.chair_name)), time.format_http(notice.at))
  match notice.kind {
    :retirement => {
      link: Href = "{mail_settings.site_url()}/log"
      """
        {chair} retired you as a maintainer on {date}.

        While you're retired, new voting rolls leave you out. You keep the seats that you have.

        {link}

        """
    }
    :disabling => """
      {chair} disabled your account on {date}, so you can't sign in.

      Only a chair can enable it again. You then stay retired until a chair reinstates you.

      """
  }
}
