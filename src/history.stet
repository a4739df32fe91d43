// The record of everything that's done to a petition once it's open. Only clerks can read it.
import fields
import server/backend { Staff, Tx }
import server/private_rows { Private }
import ../share/measures { dollars, feet, percent }
import ./access
import ./account
import ./petition { LotDetails, Terms }
import ./state { Event, State }

pub data Entry { number: Int, at: Moment, name: Text, email: Text, what: Text }

pub Entry is fields.Fields

// Gives the newest first. People choose their own names, so each entry has an email address too.
export query list(clerk: Staff, db: State, id: Text) -> List<Entry> {
  var entries = List<Entry>()
  for number, event in access.events(db, clerk, id) {
    entries.push(Entry {
      number,
      at: event.at,
      name: account.name_of(db, event.user_id),
      email: db.accounts.get(event.user_id)?.email else "",
      what: event.what,
    })
  }

  entries.reversed()
}

pub fn record(edit db: State, tx: Tx, id: Str, what: Str) {
  event = Event { at: tx.now, user_id: tx.user_id, what }
  db.history.insert((id, db.history.count_under(id)), Private(id, event))
}

pub fn describe_lot(lot: LotDetails) -> Text {
  email: Text = if lot.email is some(address) { "{address}" } else { "no email" }
  post: Text = if lot.postal_address is some(address) { ", post to {address}" } else { "" }
  "{lot.address} ({lot.owner}, {email}, {feet(lot.frontage)}{post})"
}

pub fn describe_terms(terms: Terms) -> Text {
  note: Text = if terms.description.is_blank() {
    ""
  } else {
    ", with the note “{terms.description}”"
  }

  "{terms.road}, {dollars(terms.cost_per_foot)} a foot, {percent(terms.required_share)} required{note}"
}
