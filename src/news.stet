// Mail that tells a policyholder to look at their claim. It has no figures or messages in it, since
// mail is less private than the app.
import error
import json { Json }
import smtp
import server/backend { Tx }
import server/jobs
import server/mail
import ./access { OpenClaim }
import ./claim_file
import ./mail_settings
import ./state { database }

pub type Topic = settlement | message

data News { holder_id: Text, claim_id: Text, topic: Topic }

News is Json { is_saved = true }

data Outbox {}

Outbox is jobs.Queue {
  name = "news"
  Value = News
}

// The mail is queued in the caller's transaction, so it goes only if their change is saved.
pub fn tell_holder(edit tx: Tx, opened: OpenClaim, topic: Topic) {
  Outbox {}.add(edit tx, opened.holder_id, News {
    holder_id: opened.holder_id,
    claim_id: opened.id,
    topic,
  })
}

pub fn send_until_stopped() { Outbox {}.run_calls(database, :one_peer, send) }

// If this fails, it's called again later.
fn send(job: jobs.Job<News>) {
  News { holder_id, claim_id, topic } = job.value
  holder = database.members().get(holder_id) else return
  address =
    smtp.Address.parse_international(holder.name) else fail jobs.give_up(error.other("bad address"))
  subject = match topic {
    :settlement => "A settlement has been signed on claim {claim_file.reference(claim_id)}"
    :message => "There's a message for you on claim {claim_file.reference(claim_id)}"
  }

  mailer = mail_settings.mailer()
  link: Href = "{mail_settings.site_url()}/claims/{claim_id}?show=messages"
  letter = smtp.Mail {
    sender: smtp.Mailbox { name: "Makegood", address: mailer.sender },
    to: [smtp.Mailbox { name: "", address }],
    subject,
    text: "{subject}.\n\n{link}\n",
  }

  jobs.require_sent(mail.try_send_smtp(mailer.relay, job.idempotency_key, letter))
}
