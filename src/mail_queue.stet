// Chooses which owners are mailed about a petition, and queues that mail. mail_wording.stet says
// what's in it, and mail_sending.stet sends it.
import json { Json }
import server/backend { Tx }
import server/jobs
import ./petition { Petition }
import ./state { State }
import ./unmailed

// Its words are chosen when it's sent, so that it never gives a charge that's out of date.
pub data OwnerMail { petition_id: Text, email: Text, topic: Topic = :progress }

// `progress` asks for an answer, or gives the result. A Loss is for someone who may no longer be
// able to see the petition.
pub type Topic =
  | progress
  | new_note
  | new_cost_and_note
  | lot_removed(Loss)
  | email_replaced(Loss)
  | disabled(addresses: List<Text>)

// Whether it asks for an answer, if the petition is still open.
pub fn Topic.asks(self) -> Bool { self is :progress | :new_cost_and_note }

// `address` is the lot's, as its owner knew it.
pub data Loss { address: Text, clerk: Text }

pub OwnerMail is Json { is_saved = true }

pub data OwnerMails {}

pub OwnerMails is jobs.Queue {
  name = "notices"  // Earlier releases queued their mail under this name, so it has to stay.
  Value = OwnerMail
}

// Queues the mail for each owner whom this clerk's change concerns.
pub fn add_for_change(
  edit db: State,
  edit tx: Tx,
  id: Str,
  earlier: Petition,
  later: Petition,
  clerk: Str,
) {
  // Opening a petition makes all of its lots unmailed.
  claim if earlier.stage is :draft and later.stage is :open {
    unmailed.only_added_rows(old db, db, id, later.lots)
  }

  has_new_note = later.terms.description != earlier.terms.description
  asked = later.lots.filter(lot => later.stage != earlier.stage or lot.revision > earlier.revision)
  if later.stage is :open { unmailed.mark(edit db, id, asked) }
  asked_emails = Set.of(asked.filter_map(lot => lot.owner_email()))
  for email in later.owner_emails() {
    topic: Topic = match (asked_emails.has(email), has_new_note) {
      (true, true) => :new_cost_and_note
      (true, false) => :progress
      (false, true) => :new_note
      (false, false) => continue
    }

    OwnerMails {}.add(edit tx, id, OwnerMail { petition_id: id, email, topic })
  }

  for lot in earlier.lots {
    email = lot.owner_email() else continue
    kept = later.lots.first_where(listed => listed.id == lot.id)
    if kept?.owner_email() == email { continue }
    loss = Loss { address: lot.details.address, clerk }
    topic: Topic = if kept is none { :lot_removed(loss) } else { :email_replaced(loss) }
    OwnerMails {}.add(edit tx, id, OwnerMail { petition_id: id, email, topic })
  }
}

// `addresses` are those of the lots whose signatures lapsed when the account was disabled.
pub fn add_for_lapse(edit tx: Tx, id: Str, email: Str, addresses: List<Text>) {
  OwnerMails {}.add(edit tx, id, OwnerMail { petition_id: id, email, topic: :disabled(addresses) })
}
