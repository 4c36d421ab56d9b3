// Tells each person that a survey is waiting for them. There are no reminders, since whoever runs
// the mail would learn from those who hadn't replied.
import error
import json { Json }
import smtp
import server/jobs
import server/mail
import server/saved_state { Tx }
import ./mail_settings
import ./state { database }

data Notice { survey_id: Text, person: Text }

Notice is Json { is_saved = true }

data Notices {}

Notices is jobs.Queue {
  name = "survey_notices"
  Value = Notice
}

pub fn queue(edit tx: Tx, survey_id: Str, people: [Text]) {
  for person in people {
    Notices {}.add(edit tx, survey_id, Notice { survey_id, person })
  }
}

// Runs until the server stops. A notice that fails is tried again later.
pub fn send_queued() {
  Notices {}.run_calls(database, :one_peer, job => send(job.value, job.idempotency_key))
}

fn send(notice: Notice, key: Str) {
  member = database.members().get(notice.person) else return
  asked = database.state().surveys.get(notice.survey_id) else return
  if member.disabled or asked.stage is not :open(_) { return }

  address =
    smtp.Address.parse_international(member.name) else fail jobs.give_up(error.other("bad address"))
  mailer = mail_settings.mailer()
  link: Href = "{mail_settings.site_url()}/answer/{notice.survey_id}"
  message = smtp.Mail {
    sender: smtp.Mailbox { name: "", address: mailer.sender },
    to: [smtp.Mailbox { name: "", address }],
    subject: "A staff survey is waiting for you",
    text: "{asked.plan.title}\n{link}\n\nManagers only see averages of at least {asked.plan.minimum} people.\n",
  }

  jobs.require_sent(mail.try_send_smtp(mailer.relay, key, message))
}
