// What each rule in `State.rules` means, under the same headings and in the same order. Each
// function says whether one change keeps its rule.
import server/private_rows { Private }
import server/saved_state { Tx }
import ../share/stretch { Stretch }
import ./account { is_owner }
import ./answer { Answer }
import ./overlaps
import ./petition { address_key, email_key, Lot, Petition }
import ./printed_notice { PrintedNotice }
import ./roles { Role }
import ./state { State }
import ./support { is_signed, longest_stretch, parcels }
import ./unmailed { has_answered }

fn is_by_clerk(tx: Tx) -> Bool { tx.role >= Role.clerk.rank() }
fn is_disabled(tx: Tx, user_id: Str) -> Bool { tx.members.get(user_id)?.disabled == true }

// ## Accounts

// Lots are matched to people by this address, so even a clerk can't give an account another.
pub fn emails_are_real(before: State, after: State, tx: Tx) -> Bool {
  after.accounts.all_changes(before.accounts, (id, _, account) => {
    saved = account else return is_by_clerk(tx)
    tx.members.get(id) is some(member) and saved.email == email_key(member.name)
  })
}

pub fn only_own_name(before: State, after: State, tx: Tx) -> Bool {
  after.accounts.all_changes(before.accounts, (id, _, _) => id == tx.user_id or is_by_clerk(tx))
}

// ## Petitions

pub fn only_clerks(before: State, after: State, tx: Tx) -> Bool {
  after.petitions.all_changes(before.petitions, (id, _, _) => {
    is_by_clerk(tx) or is_claim(before, after, tx, id)
  })
}

pub fn never_hidden(before: State, after: State) -> Bool {
  after.petitions.all_changes(before.petitions, (_, was, now) => {
    was?.stage != :open or (now is some(saved) and saved.stage != :draft)
  })
}

pub fn share_and_road_stay(before: State, after: State) -> Bool {
  after.petitions.all_changes(before.petitions, (_, was, now) => {
    (some(earlier), some(later)) = (was, now) else return true
    earlier.stage is :draft
      or (later.terms.required_share == earlier.terms.required_share
        and later.terms.road == earlier.terms.road)
  })
}

pub fn final_is_final(before: State, after: State) -> Bool {
  after.petitions.all_old_rows(before.petitions, saved => saved.stage is :draft | :open)
}

// A petition that was saved with repeated addresses can still be changed, so that a clerk can
// remove them one at a time.
pub fn no_repeated_lots(before: State, after: State) -> Bool {
  after.petitions.all_changes(before.petitions, (_, was, now) => {
    later = now else return true
    Set.of(later.lots.map(lot => lot.id)).size == later.lots.size
      and repeats(later) <= if was is some(earlier) { repeats(earlier) } else { 0 }
  })
}

fn repeats(saved: Petition) -> Int {
  saved.lots.size - Set.of(saved.lots.map(lot => address_key(lot.details.address))).size
}

// This is why a signature that has lapsed can't come back.
pub fn changed_lots_are_revised(before: State, after: State) -> Bool {
  after.petitions.all_changes(before.petitions, (_, was, now) => {
    (some(earlier), some(later)) = (was, now) else return true
    is_same_cost = later.terms.cost_per_foot == earlier.terms.cost_per_foot
    later.revision >= earlier.revision and later.lots.all(lot => {
      earlier.revision < lot.revision <= later.revision or (is_same_cost and earlier.lists(lot))
    })
  })
}

// So two looks at a petition that find the same revision have found the same lots and terms, which
// is how a clerk is known to have seen what they open, certify or close.
pub fn changed_petitions_are_revised(before: State, after: State) -> Bool {
  after.petitions.all_changes(before.petitions, (_, was, now) => {
    (some(earlier), some(later)) = (was, now) else return true
    is_same = later.lots == earlier.lots and later.terms == earlier.terms
    later.revision > earlier.revision or (is_same and later.revision == earlier.revision)
  })
}

// A clerk could sign for a lot that has their address, so it takes another clerk to give them one.
// With another street address, it's another lot.
pub fn clerks_gain_no_lots(before: State, after: State, tx: Tx) -> Bool {
  after.petitions.all_changes(before.petitions, (id, was, now) => {
    (some(earlier), some(later)) = (was, now) else return true
    earlier.stage is :draft or is_claim(before, after, tx, id) or later.lots.all(lot => {
      not is_owner(before, tx.user_id, lot) or earlier.lots.any(held => {
        held.id == lot.id
          and is_owner(before, tx.user_id, held)
          and address_key(held.details.address) == address_key(lot.details.address)
      })
    })
  })
}

// ## Answers

// All that anyone else can do is to void an answer, which the next rule limits.
pub fn only_own_lots(before: State, after: State, tx: Tx) -> Bool {
  after.answers.all_changes(before.answers, ((id, lot_id), was, now) => {
    stored = now else return false
    if stored.read(private_rows.read_as(tx.user_id)) is some(given) and not given.is_void {
      return given.lot.id == lot_id and is_for_own_lot(before, tx.user_id, id, given)
    }

    was is some(earlier) and is_voided(earlier, stored)
  })
}

// The answer also has to be for the lot and the charge as they really are.
fn is_for_own_lot(db: State, user_id: Str, id: Str, given: Answer) -> Bool {
  saved = db.petitions.get(id) else return false
  saved.lots.any(lot => lot.id == given.lot.id and lot.as_answered() == given.lot)
    and is_owner(db, user_id, given.lot)
    and given.charge == saved.charge_for(given.lot)
}

pub fn only_disabled_are_voided(before: State, after: State, tx: Tx) -> Bool {
  after.answers.all_changes(before.answers, (_, was, now) => {
    (some(earlier), some(later)) = (was, now) else return true
    not is_voided(earlier, later) or is_disabled(tx, later.owner)
  })
}

pub fn is_voided(was: Private<Answer>, now: Private<Answer>) -> Bool {
  reader = private_rows.read_as(now.owner)
  (some(earlier), some(later)) = (was.read(reader), now.read(reader)) else return false
  later == Answer { ..earlier, is_void: true }
}

pub fn only_while_open(before: State, after: State) -> Bool {
  after.answers.all_changes(before.answers, ((id, _), _, _) => {
    before.petitions.get(id)?.stage == :open and after.petitions.get(id)?.stage == :open
  })
}

// Whatever a clerk does to a petition, a lot that wasn't signed doesn't become signed, and nor does
// one that has been changed, other than in its postal address. So a signature that has lapsed never
// comes back.
pub fn edits_never_sign(before: State, after: State) -> Bool {
  after.petitions.all_changes(before.petitions, (id, was, now) => {
    later = now else return true
    later.lots.all(lot => {
      if not is_signed(after, id, later, lot) { return true }
      was is some(earlier) and earlier.lists(lot) and is_signed(before, id, earlier, lot)
    })
  })
}

// Every answer is to a petition that has been opened, and no answer or lot has a revision that its
// petition has yet to reach. So no later edit can happen to match an old answer.
pub spec fn revisions_are_past(db: State) -> Bool {
  (every id: Text {
    if db.petitions.row(id) is some(saved) {
      every lot in saved.lots { lot.revision <= saved.revision }
    }
  })
    and every key: (Text, Int) {
      if db.answers.row(key) is some(stored)
          and stored.read(private_rows.read_as(stored.owner)) is some(given) {
        db.petitions.row(key.0) is some(saved)
          and saved.stage != :draft
          and given.lot.revision <= saved.revision
      }
    }
}

pub proof fn revisions_start_past() { claim revisions_are_past(State {}) }

// ## Mail

// An owner has to be told when the petition opens, and whenever their lot needs a new answer. One
// who claims a lot has been told by its notice.
pub fn asked_lots_start_unmailed(before: State, after: State, tx: Tx) -> Bool {
  after.petitions.all_changes(before.petitions, (id, was, now) => {
    later = now else return true
    later.stage is not :open or is_claim(before, after, tx, id) or later.lots.all(lot => {
      lot.details.email is none
        or (was is some(earlier) and earlier.stage is :open and lot.revision <= earlier.revision)
        or has_unmailed_row(after, id, lot.id)
    })
  })
}

// Only the queue of mail, which runs for no user, knows what the relay has taken.
pub fn unmailed_rows_stay(before: State, after: State, tx: Tx) -> Bool {
  after.unmailed.all_changes(before.unmailed, ((id, lot_id), _, now) => {
    if now is none { tx.user_id.is_empty() } else { has_unmailed_row(after, id, lot_id) }
  })
}

fn has_unmailed_row(db: State, id: Str, lot_id: Int) -> Bool {
  saved = db.petitions.get(id) else return false
  revision = db.unmailed.get((id, lot_id)) else return false
  saved.lots.any(lot => lot.id == lot_id and lot.revision == revision)
}

// ## Notices by post, and claims

pub fn notices_are_true(before: State, after: State, tx: Tx) -> Bool {
  after.printed_notices.all_changes(before.printed_notices, ((id, lot_id), _, now) => {
    saved = after.petitions.get(id) else return false
    notice = now
      else return is_by_clerk(tx)
        or (is_claim(before, after, tx, id)
          and saved.lots.any(lot => lot.id == lot_id and is_owner(before, tx.user_id, lot)))

    is_by_clerk(tx)
      and saved.stage is :open
      and notice.lot.id == lot_id
      and saved.lots.has(notice.lot)
      and notice.lot.details.email is none
      and notice.charge == saved.charge_for(notice.lot)
  })
}

// The change that makes a notice can't know that its reply will reach the clerk.
pub fn notices_start_unconfirmed(before: State, after: State) -> Bool {
  after.printed_notices.all_changes(before.printed_notices, (_, was, now) => {
    later = now else return true
    not later.is_on_paper
      or (was is some(earlier) and later == PrintedNotice { ..earlier, is_on_paper: true })
  })
}

// So a code doesn't come back when a correction is undone.
pub fn changed_lots_lose_codes(before: State, after: State) -> Bool {
  after.petitions.all_changes(before.petitions, (id, was, now) => {
    (some(earlier), some(later)) = (was, now) else return true
    earlier.lots.all(lot => {
      not after.printed_notices.has((id, lot.id))
        or later.lots.any(kept => kept.id == lot.id and kept.details == lot.details)
    })
  })
}

// Whether all that has happened to this open petition is that someone who isn't a clerk has put
// their own address on one lot, which had none, and so used up the code that was printed for it.
pub fn is_claim(before: State, after: State, tx: Tx, id: Str) -> Bool {
  if is_by_clerk(tx) { return false }
  (some(earlier), some(later)) =
    (before.petitions.get(id), after.petitions.get(id)) else return false
  position = earlier.lots.find_where(lot => {
    before.printed_notices.has((id, lot.id)) and not after.printed_notices.has((id, lot.id))
  }) else return false

  lot = earlier.lots[position]
  claimed = later.lots.get(position) else return false
  var expected = Petition { ..earlier, revision: later.revision }
  expected.lots[position].revision = later.revision
  expected.lots[position].details.email = claimed.details.email
  later == expected
    and earlier.stage is :open
    and lot.details.email is none
    and before.printed_notices.get((id, lot.id))?.lot.details == lot.details
    and is_owner(before, tx.user_id, claimed)
}

// ## Certificates

pub fn never_short(before: State, after: State) -> Bool {
  after.petitions.all_changes(before.petitions, (id, was, now) => {
    later = now else return true
    :certified(certificate) = later.stage else return true
    was is some(earlier) and is_enough(before, id, earlier, certificate.stretch)
  })
}

// Counts the signatures in a stretch for itself, so that it doesn't depend on the search.
pub fn is_enough(db: State, id: Str, saved: Petition, found: Stretch) -> Bool {
  if found.to > saved.lots.size { return false }
  inside = parcels(db, id, saved)[found.from..found.to]
  whole = inside.sum(parcel => parcel.frontage.units)
  signed = inside.sum(parcel => if parcel.is_signed { parcel.frontage.units } else { 0 })
  signed * 10_000 >= whole * saved.terms.required_share.units
}

// The change that certifies a petition changes nothing else about it.
pub fn only_the_longest(before: State, after: State) -> Bool {
  after.petitions.all_changes(before.petitions, (id, was, now) => {
    later = now else return true
    :certified(certificate) = later.stage else return true
    earlier = was else return false
    earlier.stage is :open
      and later.lots == earlier.lots
      and later.terms == earlier.terms
      and longest_stretch(before, id, earlier) == certificate.stretch
  })
}

pub fn no_disabled_signers(before: State, after: State, tx: Tx) -> Bool {
  after.petitions.all_changes(before.petitions, (id, _, now) => {
    later = now else return true
    later.stage is not :certified(_) or later.lots.all(lot => {
      stored = after.answers.get((id, lot.id)) else return true
      not is_signed(after, id, later, lot) or not is_disabled(tx, stored.owner)
    })
  })
}

pub fn never_charged_untold(before: State, after: State) -> Bool {
  after.petitions.all_changes(before.petitions, (id, _, now) => {
    later = now else return true
    :certified(certificate) = later.stage else return true
    are_all_told(before, id, later, certificate.stretch)
  })
}

// Whether each lot in the stretch has been mailed or answered for, or has a notice on paper for it
// as it stands, at its charge. This reads the rows for itself, so that it would notice a mistake
// in `is_unmailed` or `needs_notice`.
pub fn are_all_told(db: State, id: Str, saved: Petition, found: Stretch) -> Bool {
  found.to <= saved.lots.size and saved.lots[found.from..found.to].all(lot => {
    if lot.details.email is not none {
      db.unmailed.get((id, lot.id)) != lot.revision or has_answered(db, id, lot)
    } else {
      db.printed_notices.get((id, lot.id)) is some(notice)
        and notice.is_on_paper
        and (notice.lot, notice.charge) == (lot, saved.charge_for(lot))
    }
  })
}

pub fn never_charged_twice(before: State, after: State) -> Bool {
  after.petitions.all_changes(before.petitions, (id, _, now) => {
    later = now else return true
    :certified(certificate) = later.stage else return true
    charges_once(after, id, later, certificate.stretch)
  })
}

// This goes through every petition, so that it doesn't depend on the index of roads.
fn charges_once(db: State, id: Str, saved: Petition, found: Stretch) -> Bool {
  claim result == overlaps.is_charged_once(db, id, saved, found)

  (road, keys) = (saved.road_key(), saved.keys_in(found))
  if keys.any(key => keys.count(other => other == key) != 1) { return false }
  everything = db.petitions.all().to_list()
  for done, (other_id, other) in everything {
    invariant every earlier in everything[..done] {
      if earlier.0 != id and earlier.1.road_key() == road {
        every key in keys { not earlier.1.charged_keys().has(key) }
      }
    }

    if other_id == id or other.road_key() != road { continue }
    prove overlaps.other_on_road(db, id, saved, other_id) == other
    charged = other.charged_keys()
    if keys.any(key => charged.has(key)) { return false }
  }

  true
}

pub fn never_across_paving(before: State, after: State) -> Bool {
  after.petitions.all_changes(before.petitions, (id, _, now) => {
    later = now else return true
    :certified(certificate) = later.stage else return true
    skips_no_paving(before, id, later, certificate.stretch)
  })
}

// Like `charges_once`, this doesn't depend on the index of roads.
fn skips_no_paving(db: State, id: Str, saved: Petition, found: Stretch) -> Bool {
  claim result == overlaps.is_unbroken(db, id, saved, found)

  (road, lots) = (saved.road_key(), saved.lots[found.from..found.to])
  for (other_id, other) in db.petitions.all().to_list() {
    if other_id == id or other.road_key() != road { continue }
    prove overlaps.other_on_road(db, id, saved, other_id) == other
    if not are_on_one_side(other, lots) { return false }
  }

  true
}

fn are_on_one_side(other: Petition, lots: [Lot]) -> Bool {
  claim result == not overlaps.separates(other, lots, lots)

  :certified(theirs) = other.stage else return true
  keys = lots.map(lot => lot.key())
  near = other.lots[..theirs.stretch.from].filter(lot => keys.has(lot.key()))
  far = other.lots[theirs.stretch.to..].filter(lot => keys.has(lot.key()))
  near.all(first => far.all(second => first.key() == second.key()))
}

// ## History

pub fn all_recorded(before: State, after: State) -> Bool {
  after.answers.all_changes(before.answers, ((id, _), _, _) => has_new_event(before, after, id))
    and after.printed_notices.all_changes(before.printed_notices, ((id, _), _, now) => {
      now is none or has_new_event(before, after, id)
    })
    and after.petitions.all_changes(before.petitions, (id, _, now) => {
      now is none or now?.stage == :draft or has_new_event(before, after, id)
    })
}

fn has_new_event(before: State, after: State, id: Str) -> Bool {
  after.history.count_under(id) > before.history.count_under(id)
}

pub fn history_stays(before: State, after: State) -> Bool {
  after.history.all_old_rows(before.history, _ => false)
}

// ## Changes since opening

pub fn all_edits_listed(before: State, after: State, tx: Tx) -> Bool {
  after.petitions.all_changes(before.petitions, (id, was, now) => {
    (some(earlier), some(later)) = (was, now) else return true
    count = before.amendments.count_under(id)
    earlier.stage is :draft
      or (later.lots == earlier.lots and later.terms == earlier.terms)
      or is_claim(before, after, tx, id)
      or (after.amendments.count_under(id) > count
        and after.amendments.get((id, count)) is some(newest)
        and not newest.changes.is_empty())
  })
}

// Nor is a list that may have missed some edits ever called complete.
pub fn amendments_stay(before: State, after: State) -> Bool {
  after.amendments.all_old_rows(before.amendments, _ => false)
    and after.petitions.all_changes(before.petitions, (_, was, now) => {
      (some(earlier), some(later)) = (was, now) else return true
      earlier.stage is :draft or later.has_all_amendments == earlier.has_all_amendments
    })
}
