// Mails the notices. Each is queued in the change that causes it, so a crash can't lose one.
import error
import json { Json }
import smtp
import server/backend { Tx }
import server/jobs
import server/mail
import ./access
import ./mail_settings
import ./notices { Notice }
import ./state { database }

data Letter { user_id: Text, funeral_id: Text, notice: Notice }

Letter is Json { is_saved = true }

data Letters {}

Letters is jobs.Queue {
  name = "notices"
  Value = Letter
}

pub fn queue(edit tx: Tx, user_id: Str, funeral_id: Str, notice: Notice) {
  Letters {}.add(edit tx, user_id, Letter { user_id, funeral_id, notice })
}

// Runs until the server stops.
pub fn send_queued() {
  Letters {}.run_calls(database, :one_peer, job => send(job.value))
}

// If this fails, it's called again later.
fn send(letter: Letter) {
  (db, accounts) = (database.state(), database.members())
  member = accounts.get(letter.user_id) else return
  if not access.may_be_told(db, member, letter.funeral_id, letter.notice.audience) { return }

  address =
    smtp.Address.parse_international(member.name) else fail jobs.give_up(error.other("bad address"))

  is_true = access.is_still_true(db, accounts, member.id, letter.funeral_id, letter.notice)
  subject = if is_true { letter.notice.subject } else { notices.overtaken_subject }
  mailer = mail_settings.mailer()
  message = smtp.Mail {
    sender: smtp.Mailbox { name: "Funeral Day", address: mailer.sender },
    to: [smtp.Mailbox { name: "", address }],
    subject,
    text: "{subject}. Sign in to see the details:\n\n{link_for(letter)}\n",
  }

  jobs.require_sent(mail.try_send_smtp(mailer.relay, "", message))
}

fn link_for(letter: Letter) -> Href {
  site_url = mail_settings.site_url()
  match letter.notice.audience {
    :provider => "{site_url}/requests"
    :director => "{site_url}/funerals/{letter.funeral_id}"
    :family => "{site_url}/schedule"
  }
}
