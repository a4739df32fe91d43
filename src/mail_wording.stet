// What the mail to owners says.
import ../share/measures { dollars, feet }
import ./mail_queue { OwnerMail }
import ./petition { Lot, Petition }

const if_wrong = "If that's a mistake, please contact the county tax clerk's office.\n"

// Returns none if there's no longer anything to say.
pub fn subject_and_text(saved: Petition, queued: OwnerMail, link: Href) -> (Text, Text)? {
  road = saved.terms.road.words().list().join(" ")  // A subject can't have a line break.
  match queued.topic {
    :progress | :new_cost_and_note => {
      (subject, news) = try news_of(saved, road)
      also = if queued.topic is :progress { "" } else { " The note to owners has changed too." }
      (subject, try with_lots("{news}{also}", saved, queued.email, link))
    }
    :new_note => {
      news: Text = "The clerk has changed the note to owners on the petition to pave {road}. That doesn't affect any answer that you've given."
      ("A new note: paving {road}", try with_lots(news, saved, queued.email, link))
    }
    :lot_removed(loss) => (
      "Your lot was removed: paving {road}",
      "The clerk, {loss.clerk}, has removed {loss.address} from the petition to pave {road}. {if_wrong}",
    )
    :email_replaced(loss) => (
      "Your email address was taken off a lot: paving {road}",
      "The clerk, {loss.clerk}, has taken your email address off {loss.address} in the petition to pave {road}. You can no longer answer for that lot, and it can still be charged. {if_wrong}",
    )
    :disabled(addresses) => (
      "Your signature has lapsed: paving {road}",
      "Your account has been disabled, so your signature on the petition to pave {road} has lapsed for {addresses.join("; ")}. That counts as no, and a lot can still be charged. If your account is enabled while the petition is open, you can sign again. {if_wrong}",
    )
  }
}

// Returns none if they no longer own a lot on the road.
fn with_lots(news: Str, saved: Petition, email: Str, link: Href) -> Text? {
  var lines = ""
  for position, lot in saved.lots {
    if lot.owner_email() == email {
      lines.add("- {lot.details.address}: {outcome(saved, position, lot)}\n")
    }
  }

  if lines.is_empty() { return none }
  "{news}\n\n{lines}\n{link}\n\nSign in with this email address, or create an account with it.\n"
}

fn news_of(saved: Petition, road: Str) -> (Text, Text)? {
  match saved.stage {
    :draft => none
    :open => (
      "Sign or decline: paving {road}",
      "There's a petition to pave {road}. Please sign or decline, since silence counts as no. If you've answered before, the cost or one of your lots has changed, and needs a new answer.",
    )
    :certified(certificate) => (
      "Certified: paving {road}",
      "The clerk has certified {feet(certificate.stretch.frontage)} of {road} for paving.",
    )
    :closed(closure) => (
      "Closed: paving {road}",
      "The clerk has closed the petition to pave {road}: {closure.reason}",
    )
  }
}

fn outcome(saved: Petition, position: Int, lot: Lot) -> Text {
  charge = dollars(saved.charge_for(lot))
  match saved.stage {
    :draft | :open => "an estimated {charge}, if it's in the stretch that's paved"
    :certified(certificate) if certificate.stretch.has(position) =>
      "in the stretch, and charged an estimated {charge}"
    :certified(_) | :closed(_) => "not charged"
  }
}
