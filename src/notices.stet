// Mail to a lab's staff. They may not open the app for months, and still have to hear that a
// partner is waiting for them, or is no longer standing by.
import error
import json { Json }
import smtp
import server/backend { Tx }
import server/jobs
import server/mail
import ./mail_settings { Mailer }
import ./state { database, State }

// A notice has no figures and no notes, which stay behind the sign-in. Only a farewell is still
// sent to someone who has lost their place at the lab.
data Notice { user_id: Text, lab_id: Text, subject: Text, is_farewell: Bool = false }
Notice is Json { is_saved = true }

data Notices {}

Notices is jobs.Queue {
  name = "notices"
  Value = Notice
}

// The mail is saved with the change that causes it, so a crash can't lose it.
pub fn tell(db: State, edit tx: Tx, lab_id: Str, news: Str) {
  subject = news.words().list().join(" ")  // A lab's name might have a line break in it.
  for user_id in db.staff_ids(lab_id) {
    Notices {}.add(edit tx, lab_id, Notice { user_id, lab_id, subject })
  }
}

// Call this before someone is removed or disabled. They get none of their lab's mail from then on,
// so without it a coordinator could silence the staff and then let anyone in.
pub fn tell_farewell(db: State, edit tx: Tx, user_id: Str, subject: Str) {
  lab_id = db.employer_of(user_id) else return
  Notices {}.add(edit tx, lab_id, Notice { user_id, lab_id, subject, is_farewell: true })
}

// Sends notices until the server stops. account_mail.stet logs what's wrong with the settings.
pub fn send_all() {
  (mailer, site_url) = (mail_settings.mailer(), mail_settings.site_url()) catch _ { return }
  Notices {}.run_calls(database, :one_peer, job => send(mailer, site_url, job))
}

fn send(mailer: Mailer, site_url: Href, job: jobs.Job<Notice>) {
  Notice { user_id, lab_id, subject, is_farewell } = job.value
  member = database.members().get(user_id) else return
  is_on_staff = not member.disabled and database.state().employer_of(user_id) == lab_id
  if not (is_on_staff or is_farewell) { return }

  address =
    smtp.Address.parse_international(member.name) else fail jobs.give_up(error.other("bad address"))
  closing = if is_farewell { "This is about your account at" } else { "Sign in to see more" }
  message = smtp.Mail {
    sender: smtp.Mailbox { name: "Our Backup Laboratory", address: mailer.sender },
    to: [smtp.Mailbox { name: "", address }],
    subject,
    text: "{subject}.\n\n{closing}: {site_url}\n",
  }

  with mail.Transport = mailer.relay {
    jobs.require_sent(mail.try_send(job.idempotency_key, message))
  }
}
