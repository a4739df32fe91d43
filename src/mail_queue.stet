// The mail that tells owners of a petition, of a change that concerns them, and of the result.
import error
import json { Json }
import smtp
import server/backend { Tx }
import server/jobs
import server/mail
import server/rules as server_rules
import ../share/measures { dollars, feet }
import ./mail_settings { Mailer }
import ./petition { Lot, Petition }
import ./state { database, State }

// Its words are chosen when it's sent, so that it never gives a charge that's out of date.
data OwnerMail { petition_id: Text, email: Text, topic: Topic = :progress }

// `progress` asks for an answer, or gives the result. A Loss is for someone who may no longer be
// able to see the petition.
type Topic =
  | progress
  | new_note
  | new_cost_and_note
  | lot_removed(Loss)
  | email_replaced(Loss)
  | disabled(addresses: List<Text>)

// Whether it asks for an answer, if the petition is still open.
fn Topic.asks(self) -> Bool { self is :progress | :new_cost_and_note }

// `address` is the lot's, as its owner knew it.
data Loss { address: Text, clerk: Text }

OwnerMail is Json { is_saved = true }

data OwnerMails {}

OwnerMails is jobs.Queue {
  name = "notices"  // Earlier releases queued their mail under this name, so it has to stay.
  Value = OwnerMail
}

// Queues the mail for each owner whom this clerk's change concerns.
pub fn queue(edit db: State, edit tx: Tx, id: Str, earlier: Petition, later: Petition, clerk: Str) {
  has_new_note = later.terms.description != earlier.terms.description
  asked = later.lots.filter(lot => later.stage != earlier.stage or lot.revision > earlier.revision)
  if later.stage is :open { mark_unsent(edit db, id, asked) }
  asked_emails = Set.of(asked.filter_map(lot => lot.owner_email()))
  for email in later.owner_emails() {
    topic: Topic = match (asked_emails.has(email), has_new_note) {
      (true, true) => :new_cost_and_note
      (true, false) => :progress
      (false, true) => :new_note
      (false, false) => continue
    }

    OwnerMails {}.add(edit tx, id, OwnerMail { petition_id: id, email, topic })
  }

  for lot in earlier.lots {
    email = lot.owner_email() else continue
    kept = later.lots.first_where(listed => listed.id == lot.id)
    if kept?.owner_email() == email { continue }
    loss = Loss { address: lot.details.address, clerk }
    topic: Topic = if kept is none { :lot_removed(loss) } else { :email_replaced(loss) }
    OwnerMails {}.add(edit tx, id, OwnerMail { petition_id: id, email, topic })
  }
}

// `addresses` are those of the lots whose signatures lapsed when the account was disabled.
pub fn queue_lapse(edit tx: Tx, id: Str, email: Str, addresses: List<Text>) {
  OwnerMails {}.add(edit tx, id, OwnerMail { petition_id: id, email, topic: :disabled(addresses) })
}

fn mark_unsent(edit db: State, id: Str, lots: [Lot]) {
  claim only_marked(old db, db, id, lots)

  for done, lot in lots {
    invariant only_marked(old db, db, id, lots[..done])

    if lot.details.email is not none { db.unsent_mail.put((id, lot.id), lot.revision) }
  }
}

// Whether each of these lots that has an email address is marked, and nothing else has changed.
spec fn only_marked(before: State, after: State, id: Str, lots: [Lot]) -> Bool {
  identical(after, State { ..before, unsent_mail: after.unsent_mail })
    and (every lot in lots {
      lot.details.email is none or is_marked(after, id, lots, lot.id)
    })
    and every key: (Text, Int) {
      after.unsent_mail.row(key) == before.unsent_mail.row(key)
        or (key.0 == id and is_marked(after, id, lots, key.1))
    }
}

spec fn is_marked(db: State, id: Str, lots: [Lot], lot_id: Int) -> Bool {
  any lot in lots {
    lot.id == lot_id and db.unsent_mail.row((id, lot_id)) == lot.revision
  }
}

// `asked` has the lots as the mail gave them. One that has changed since needs another.
fn mark_sent(edit db: State, edit _tx: Tx, queued: OwnerMail, asked: List<Lot>) {
  for lot in asked {
    key = (copy queued.petition_id, lot.id)
    if db.unsent_mail.get(key) == lot.revision { db.unsent_mail.remove(key) }
  }
}

// An earlier release kept no record of its mail, so that counts as sent unless it's still queued.
pub fn mark_older_mail() {
  if database.state().has_marked_older_mail { return }
  for id in database.state().petitions.all().keys() {
    database.change(server_rules.no_caller(), (db, tx) => mark_queued(edit db, edit tx, id))
  }

  database.change(server_rules.no_caller(), (db, _) => { db.has_marked_older_mail = true })
}

fn mark_queued(edit db: State, edit tx: Tx, id: Str) {
  saved = db.petitions.get(id) else return
  if saved.stage is not :open { return }
  asking = requeue(edit tx, id).filter(queued => queued.topic.asks())
  asked = saved.lots.filter(lot => asking.any(queued => lot.owner_email() == queued.email))
  mark_unsent(edit db, id, asked)
}

// Returns a petition's unsent mail, including what was given up, and starts its tries afresh. A
// queue only shows its first job, so they all have to be taken out to be seen.
fn requeue(edit tx: Tx, id: Str) -> List<OwnerMail> {
  OwnerMails {}.retry_now_for(edit tx, id)
  var unsent = List<OwnerMail>()
  while OwnerMails {}.first_for(tx, id) is some(job) {
    OwnerMails {}.cancel(edit tx, job)
    unsent.push(job.value)
  }

  for queued in unsent { OwnerMails {}.add(edit tx, id, queued) }
  unsent
}

// An owner who isn't told holds up the certificate, and a relay may word a full mailbox or a
// sending limit as a refusal. So even a refused mail is tried again, for about a month.
const retries = jobs.Options { waits: [10s, 1m, 10m, 1h], give_up: :after_tries(720) }

// Sends them until the server stops. With no settings for mail they wait, and account_mail logs
// why.
pub fn send_all() {
  (mailer, site_url) = (mail_settings.mailer(), mail_settings.site_url()) catch _ { return }
  OwnerMails {}.run(
    database,
    :one_peer,
    job => send(mailer, site_url, job.value),
    mark_sent,
    options: retries,
  )
}

// Returns the lots whose answers it asked for.
fn send(mailer: Mailer, site_url: Href, queued: OwnerMail) -> List<Lot> {
  claim if succeeds and not result.is_empty() { jobs.require_sent returned _ }

  saved = database.state().petitions.get(queued.petition_id) else return []
  link: Href = "{site_url}/petitions/{queued.petition_id}"
  (subject, text) = subject_and_text(saved, queued, link) else return []
  address = smtp.Address.parse_international(queued.email)
    else fail jobs.give_up(error.other("an owner's address can't be mailed"))
  message = smtp.Mail {
    sender: smtp.Mailbox { name: "Pave Our Stretch", address: mailer.sender },
    to: [smtp.Mailbox { name: "", address }],
    subject,
    text,
  }

  with mail.Transport = mailer.relay { jobs.require_sent(mail.try_send("", message)) }
  if saved.stage is not :open or not queued.topic.asks() { return [] }
  saved.lots.filter(lot => lot.owner_email() == queued.email)
}

const if_wrong = "If that's a mistake, please contact the county tax clerk's office.\n"

// Returns none if there's no longer anything to say.
fn subject_and_text(saved: Petition, queued: OwnerMail, link: Href) -> (Text, Text)? {
  road = saved.terms.road.words().list().join(" ")  // A subject can't have a line break.
  match queued.topic {
    :progress | :new_cost_and_note => {
      (subject, news) = try news_of(saved, road)
      also = if queued.topic is :progress { "" } else { " The note to owners has changed too." }
      (subject, try with_lots("{news}{also}", saved, queued.email, link))
    }
    :new_note => {
      news: Text = "The clerk has changed the note to owners on the petition to pave {road}. That doesn't affect any answer that you've given."
      ("A new note: paving {road}", try with_lots(news, saved, queued.email, link))
    }
    :lot_removed(loss) => (
      "Your lot was removed: paving {road}",
      "The clerk, {loss.clerk}, has removed {loss.address} from the petition to pave {road}. {if_wrong}",
    )
    :email_replaced(loss) => (
      "Your email address was taken off a lot: paving {road}",
      "The clerk, {loss.clerk}, has taken your email address off {loss.address} in the petition to pave {road}. You can no longer answer for that lot, and it can still be charged. {if_wrong}",
    )
    :disabled(addresses) => (
      "Your signature has lapsed: paving {road}",
      "Your account has been disabled, so your signature on the petition to pave {road} has lapsed for {addresses.join("; ")}. That counts as no, and a lot can still be charged. If your account is enabled while the petition is open, you can sign again. {if_wrong}",
    )
  }
}

// Returns none if they no longer own a lot on the road.
fn with_lots(news: Str, saved: Petition, email: Str, link: Href) -> Text? {
  var lines = ""
  for position, lot in saved.lots {
    if lot.owner_email() == email {
      lines.add("- {lot.details.address}: {outcome(saved, position, lot)}\n")
    }
  }

  if lines.is_empty() { return none }
  "{news}\n\n{lines}\n{link}\n\nSign in with this email address, or create an account with it.\n"
}

fn news_of(saved: Petition, road: Str) -> (Text, Text)? {
  match saved.stage {
    :draft => none
    :open => (
      "Sign or decline: paving {road}",
      "There's a petition to pave {road}. Please sign or decline, since silence counts as no. If you've answered before, the cost or one of your lots has changed, and needs a new answer.",
    )
    :certified(certificate) => (
      "Certified: paving {road}",
      "The clerk has certified {feet(certificate.stretch.frontage)} of {road} for paving.",
    )
    :closed(closure) => (
      "Closed: paving {road}",
      "The clerk has closed the petition to pave {road}: {closure.reason}",
    )
  }
}

fn outcome(saved: Petition, position: Int, lot: Lot) -> Text {
  charge = dollars(saved.charge_for(lot))
  match saved.stage {
    :draft | :open => "an estimated {charge}, if it's in the stretch that's paved"
    :certified(certificate) if certificate.stretch.has(position) =>
      "in the stretch, and charged an estimated {charge}"
    :certified(_) | :closed(_) => "not charged"
  }
}
