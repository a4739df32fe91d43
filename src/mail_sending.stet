// Sends the mail that's queued for owners, and tries again if that fails.
import error
import smtp
import server/jobs { Queue }
import server/mail
import ./mail_queue { OwnerMail, OwnerMails }
import ./mail_settings { Mailer }
import ./mail_wording { subject_and_text }
import ./petition { Lot }
import ./state { database }
import ./unmailed

// An owner who isn't told holds up the certificate, and a relay may word a full mailbox or a
// sending limit as a refusal. So even a refused mail is tried again, for about a month.
const retries = jobs.Options { waits: [10s, 1m, 10m, 1h], give_up: :after_tries(720) }

// Runs until the server stops. With no settings for mail the queue waits, and account_mail logs
// why.
pub fn send_all() {
  (mailer, site_url) = (mail_settings.mailer(), mail_settings.site_url()) catch _ { return }
  OwnerMails {}.run(
    database,
    :one_peer,
    job => send(mailer, site_url, job.value),
    (db, _, sent, lots) => unmailed.unmark(edit db, sent.petition_id, lots),
    options: retries,
  )
}

// Returns the lots whose answers it asked for.
fn send(mailer: Mailer, site_url: Href, queued: OwnerMail) -> List<Lot> {
  claim if succeeds and not result.is_empty() { jobs.require_sent returned _ }

  saved = database.state().petitions.get(queued.petition_id) else return []
  link: Href = "{site_url}/petitions/{queued.petition_id}"
  (subject, text) = subject_and_text(saved, queued, link) else return []
  address = smtp.Address.parse_international(queued.email)
    else fail jobs.give_up(error.other("an owner's address can't be mailed"))
  message = smtp.Mail {
    sender: smtp.Mailbox { name: "Pave Our Stretch", address: mailer.sender },
    to: [smtp.Mailbox { name: "", address }],
    subject,
    text,
  }

  with mail.Transport = mailer.relay { jobs.require_sent(mail.try_send("", message)) }
  if saved.stage is not :open or not queued.topic.asks() { return [] }
  saved.lots.filter(lot => lot.owner_email() == queued.email)
}
