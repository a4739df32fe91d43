// An edit of an open petition's lots or terms, as it's saved. Owners see all of this, so it has no
// place for an email address, a postal address or an answer.
import json { Json }
import ../share/measures { CostPerFoot, Frontage }
import ./petition { LotDetails, Terms }

// `lot` is a lot's street address, and places count from 1.
pub type Change =
  | added(lot: Text, owner: Text, frontage: Frontage)
  | removed(lot: Text, owner: Text, frontage: Frontage)
  | moved(lot: Text, from: Int, to: Int)
  | address(was: Text, now: Text)
  | owner(lot: Text, was: Text, now: Text)
  | frontage(lot: Text, was: Frontage, now: Frontage)
  | email(lot: Text)
  | cost(was: CostPerFoot, now: CostPerFoot)
  | note
  | postal_address(lot: Text)

// `clerk` is their name at the time.
pub data Amendment { at: Moment, clerk: Text, changes: List<Change> }

pub Amendment is Json

pub fn addition(lot: LotDetails) -> Change { :added(lot.address, lot.owner, lot.frontage) }
pub fn removal(lot: LotDetails) -> Change { :removed(lot.address, lot.owner, lot.frontage) }

pub fn of_lot(was: LotDetails, now: LotDetails) -> List<Change> {
  var changes = List<Change>()
  if now.address != was.address { changes.push(:address(was.address, now.address)) }
  if now.owner != was.owner { changes.push(:owner(now.address, was.owner, now.owner)) }
  if now.frontage != was.frontage {
    changes.push(:frontage(now.address, was.frontage, now.frontage))
  }

  if now.email != was.email { changes.push(:email(now.address)) }
  if now.postal_address != was.postal_address { changes.push(:postal_address(now.address)) }
  changes
}

// The other terms can't change once a petition is open.
pub fn of_terms(was: Terms, now: Terms) -> List<Change> {
  var changes = List<Change>()
  if now.cost_per_foot != was.cost_per_foot {
    changes.push(:cost(was.cost_per_foot, now.cost_per_foot))
  }

  if now.description != was.description { changes.push(:note) }
  changes
}
