// What a clerk does to a petition as a whole.
import calls { Edit, Seen }
import server/backend { Staff, Tx, User }
import ../share/stretch { Stretch }
import ./access
import ./amendment
import ./changes
import ./history { describe_terms }
import ./overlaps
import ./petition { Closure, Petition, Reason, Stage, Terms }
import ./remainder
import ./roles { Role }
import ./state { State }
import ./support { longest_stretch }

// Returns the new petition's id.
export mutation create(_: Staff, edit db: State, edit tx: Tx, terms: Terms) -> Text {
  add_draft(edit db, edit tx, Petition { terms })
}

export mutation set_terms(
  clerk: Staff,
  edit db: State,
  edit tx: Tx,
  id: Text,
  change: Edit<Terms>,
) -> Terms {
  var saved = access.petition_to_change(db, clerk, id)
  terms = change.over(saved.terms)
  if terms == saved.terms { return terms }

  is_locked_changed =
    terms.road != saved.terms.road or terms.required_share != saved.terms.required_share
  if saved.stage is :open and is_locked_changed {
    fail calls.invalid("The road's name and the share can't be changed once a petition is open.")
  }

  listed = amendment.of_terms(saved.terms, terms)
  saved.set_terms(terms)
  what: Text = "Edited the terms: {describe_terms(terms)}"
  changes.save(edit db, edit tx, id, saved, what, listed: listed)
  terms
}

// Shows the petition to its owners, as the clerk last saw it.
export mutation open(
  clerk: Staff,
  edit db: State,
  edit tx: Tx,
  id: Text,
  seen_revision: Seen<Int>,
) {
  claim if succeeds {
    is_at(old db, id, :draft, seen_revision.value) and is_at(db, id, :open, seen_revision.value)
  }

  var saved = access.petition_to_change(db, clerk, id)
  if saved.stage is not :draft { fail calls.invalid("This petition is already open.") }
  seen_revision.check_unchanged(saved.revision)
  if saved.lots.is_empty() {
    fail calls.invalid("Nobody could sign yet. List a lot first.")
  }

  saved.stage = :open
  saved.has_all_amendments = true

  // Its lots are all new to an open petition, though they're already in place.
  overlaps.list_lots(db, id, edit saved, saved.lots.map(lot => copy lot.details), none, _ => {})
  changes.save(edit db, edit tx, id, saved, "Opened the petition: {describe_terms(saved.terms)}")
}

export mutation delete_draft(clerk: Staff, edit db: State, id: Text, seen_revision: Seen<Int>) {
  claim if succeeds {
    is_at(old db, id, :draft, seen_revision.value) and db.petitions.row(id) is none
  }

  saved = access.petition_to_change(db, clerk, id)
  if saved.stage is not :draft {
    fail calls.invalid("This petition has been opened, so it can't be deleted.")
  }

  seen_revision.check_unchanged(saved.revision)
  db.petitions.remove(id)
}

// How far a petition had got when the clerk looked. An answer can change its stretch, and never
// changes its revision.
pub data Progress { revision: Int, stretch: Stretch? }

// Ends a petition with nothing paved and nobody charged.
export mutation close(
  clerk: Staff,
  edit db: State,
  edit tx: Tx,
  id: Text,
  seen: Seen<Progress>,
  reason: Reason,
) {
  claim if succeeds {
    is_at(old db, id, :open, seen.value.revision)
      and db.petitions.row(id)?.stage is some(:closed(_))
  }

  var saved = access.petition_to_change(db, clerk, id)
  if saved.stage is :draft {
    fail calls.invalid("This petition hasn't been opened. Delete it instead.")
  }

  seen.check_unchanged(Progress {
    revision: saved.revision,
    stretch: longest_stretch(db, id, saved),
  })

  saved.stage = :closed(Closure { reason, at: tx.now })
  changes.save(edit db, edit tx, id, saved, "Closed the petition: {reason}")
}

// Copies the lots that a petition didn't charge. Returns the new draft's id, or two in the road's
// order if the certified stretch has lots on both sides.
export mutation draft_rest(clerk: Staff, edit db: State, edit tx: Tx, id: Text) -> List<Text> {
  claim if clerk.role >= Role.clerk.rank() {
    succeeds
      == ((old db).petitions.row(id) is some(source)
        and source.stage is :certified(_) | :closed(_)
        and any key: Text { remainder.is_left(source, key) })
  }

  claim if succeeds {
    (old db).petitions.row(id) is some(source)
      and remainder.are_rest_of(source, result.filter_map(made => db.petitions.row(made)))
  }

  // It adds those drafts and nothing else, so they have no answers, notices or codes.
  claim if succeeds {
    every other: Text {
      if result.has(other) {
        (old db).petitions.row(other) is none and db.petitions.row(other) is not none
      } else {
        db.petitions.row(other) == (old db).petitions.row(other)
      }
    }
  }

  claim every key: (Text, Int) {
    db.answers.row(key) == (old db).answers.row(key)
      and db.printed_notices.row(key) == (old db).printed_notices.row(key)
  }

  ended = access.petition(db, User.of_staff(clerk), id)
  if ended.stage is :draft | :open {
    fail calls.invalid("The rest can't be drafted until this petition is certified or closed.")
  }

  if ended.lots.is_empty() { fail calls.invalid("This petition has no lots to copy.") }
  drafts = remainder.drafts(ended)
  if drafts.is_empty() {
    fail calls.invalid("This petition charged every lot, so there are none left to draft.")
  }

  first = add_draft(edit db, edit tx, drafts[0])
  if drafts.size == 1 { [first] } else { [first, add_draft(edit db, edit tx, drafts[1])] }
}

fn add_draft(edit db: State, edit tx: Tx, draft: Petition) -> Text {
  id = tx.new_id()
  db.petitions.insert(id, draft)
  id
}

spec fn is_at(db: State, id: Str, stage: Stage, revision: Int) -> Bool {
  db.petitions.row(id) is some(saved) and saved.stage == stage and saved.revision == revision
}
