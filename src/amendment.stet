// An edit of an open petition's lots or terms, as it's saved. Owners see all of this, so it has no
// place for an email address or an answer.
import json { Json }
import ../share/measures { CostPerFoot, Frontage }

// `lot` is a lot's street address, and places count from 1.
pub type Change =
  | added(lot: Text, owner: Text, frontage: Frontage)
  | removed(lot: Text, owner: Text, frontage: Frontage)
  | moved(lot: Text, from: Int, to: Int)
  | address(was: Text, now: Text)
  | owner(lot: Text, was: Text, now: Text)
  | frontage(lot: Text, was: Frontage, now: Frontage)
  | email(lot: Text)
  | cost(was: CostPerFoot, now: CostPerFoot)
  | note

// `clerk` is their name at the time.
pub data Amendment { at: Moment, clerk: Text, changes: List<Change> }

pub Amendment is Json
