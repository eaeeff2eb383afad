// Sends one email to a parent, from a queue's handler.
import error
import smtp
import server/jobs
import server/mail
import ./mail_settings
import ./state { database }

// It's dropped if they've been removed. A mailbox may hide a second email that has the same `key`.
pub fn send(parent_id: Str, subject: Str, text: Str, key: Str = "") {
  parent = database.members().get(parent_id) else return
  address =
    smtp.Address.parse_international(parent.name) else fail jobs.give_up(error.other("bad address"))
  mailer = mail_settings.mailer()
  message = smtp.Mail {
    sender: smtp.Mailbox { name: "", address: mailer.sender },
    to: [smtp.Mailbox { name: "", address }],
    subject,
    text,
  }

  jobs.require_sent(mail.try_send_smtp(mailer.relay, key, message))
}
