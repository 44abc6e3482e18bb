// Mail to a lab's staff. They may not open the app for months, and still have to hear that a
// partner is waiting for them, or is no longer standing by.
import error
import json { Json }
import smtp
import server/backend { Tx }
import server/jobs
import server/mail
import ./mail_settings { Mailer }
import ./state { database, State }

// A notice has no figures and no notes, which stay behind the sign-in.
data Notice { user_id: Text, lab_id: Text, subject: Text }
Notice is Json { is_saved = true }

data Notices {}

Notices is jobs.Queue {
  name = "notices"
  Value = Notice
}

// The mail is saved with the change that causes it, so a crash can't lose it.
pub fn tell(db: State, edit tx: Tx, lab_id: Str, news: Str) {
  subject = news.words().list().join(" ")  // A lab's name might have a line break in it.
  for user_id in db.staff_ids(lab_id) {
    Notices {}.add(edit tx, lab_id, Notice { user_id, lab_id, subject })
  }
}

// Sends notices until the server stops. account_mail.stet logs what's wrong with the settings.
pub fn send_all() {
  (mailer, site_url) = (mail_settings.mailer(), mail_settings.site_url()) catch _ { return }
  Notices {}.run_calls(database, :one_peer, job => send(mailer, site_url, job))
}

fn send(mailer: Mailer, site_url: Href, job: jobs.Job<Notice>) {
  Notice { user_id, lab_id, subject } = job.value
  member = database.members().get(user_id) else return
  if member.disabled or not database.state().staff_ids(lab_id).has(user_id) { return }

  address =
    smtp.Address.parse_international(member.name) else fail jobs.give_up(error.other("bad address"))
  message = smtp.Mail {
    sender: smtp.Mailbox { name: "Our Backup Laboratory", address: mailer.sender },
    to: [smtp.Mailbox { name: "", address }],
    subject,
    text: "{subject}.\n\nSign in to see more: {site_url}\n",
  }

  with mail.Transport = mailer.relay {
    jobs.require_sent(mail.try_send(job.idempotency_key, message))
  }
}
