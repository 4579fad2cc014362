// Hands news and notices to the relay.
import error
import smtp
import server/jobs
import server/mail
import server/members { Member }
import ./mail_settings

// No outage is too long to wait out. `:not_ever` would also retry a mail that's refused for good.
pub const patiently = jobs.Options { give_up: :after(forever) }

pub fn send_to(member: Member, subject: Str, text: Str, idempotency_key: Str) {
  // An invitee hasn't yet shown that the address is theirs.
  if member.invited { return }

  mailer = mail_settings.mailer()
  address =
    smtp.Address.parse_international(member.name) else fail jobs.give_up(error.other("bad address"))
  message = smtp.Mail {
    sender: smtp.Mailbox { name: "Consensus", address: mailer.sender },
    to: [smtp.Mailbox { name: "", address }],
    subject,
    text,
  }

  jobs.require_sent(mail.try_send_smtp(mailer.relay, idempotency_key, message))
}
