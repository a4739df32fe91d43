// How a clerk certifies a stretch.
import calls { Seen }
import server/backend { Staff, Tx, User }
import ../share/measures { feet, Feet }
import ../share/stretch { needed, Parcel, Stretch }
import ./access
import ./account
import ./changes
import ./overlaps { is_charged_once, is_unbroken }
import ./petition { Certificate, Lot, Petition }
import ./printed_notice { needs_notice }
import ./roles { Role }
import ./rules { are_all_told }
import ./state { State }
import ./support { longest_stretch, parcels }
import ./unmailed { is_unmailed }

// The stretch that the clerk was shown, and the petition's revision at the time.
pub data Proposal { revision: Int, stretch: Stretch }

export mutation certify(clerk: Staff, edit db: State, edit tx: Tx, id: Text, seen: Seen<Proposal>) {
  // The rules would all hold if nothing were ever certified, so this claims exactly when it is.
  claim if clerk.role >= Role.clerk.rank() {
    succeeds
      == ((old db).petitions.row(id) is some(shown)
        and shown.stage is :open
        and shown.revision == seen.value.revision
        and longest_stretch(old db, id, shown) == seen.value.stretch
        and is_charged_once(old db, id, shown, seen.value.stretch)
        and is_unbroken(old db, id, shown, seen.value.stretch)
        and are_all_told(old db, id, shown, seen.value.stretch))
  }

  claim if succeeds {
    db.petitions.row(id)?.stage is some(:certified(certificate))
      and certificate.stretch == seen.value.stretch
  }

  var saved = access.petition_to_change(db, clerk, id)
  check_proposal(db, clerk, id, saved, seen.value)
  name = account.name_of(db, tx.user_id)
  saved.stage = :certified(Certificate { stretch: seen.value.stretch, clerk: name, at: tx.now })
  changes.save(edit db, edit tx, id, saved, describe(seen.value.stretch))
}

fn describe(found: Stretch) -> Text {
  "Certified {feet(found.frontage)}, {found.lot_numbers().lower_ascii()}, with {feet(found.signed)} signed"
}

fn check_proposal(db: State, clerk: Staff, id: Str, saved: Petition, seen: Proposal) {
  claim succeeds
    == (saved.stage is :open
      and seen.revision == saved.revision
      and longest_stretch(db, id, saved) == seen.stretch
      and is_charged_once(db, id, saved, seen.stretch)
      and is_unbroken(db, id, saved, seen.stretch)
      and are_all_told(db, id, saved, seen.stretch))

  if saved.stage is not :open { fail refusal("The petition isn't open.") }
  if seen.revision != saved.revision {
    fail refusal(
      "A clerk has just changed the lots or the terms, or an owner has claimed a lot. Please look again."
    )
  }

  if longest_stretch(db, id, saved) != seen.stretch {
    fail refusal(what_changed(db, clerk, id, saved, seen.stretch))
  }

  if overlaps.charged_twice(db, id, saved, seen.stretch) is some(lot) {
    fail refusal("{lot.details.address.trim()} would be charged twice for this road.")
  }

  check_unbroken(db, id, saved, seen.stretch)
  check_told(db, id, saved, seen.stretch)
}

// An earlier release may have opened a petition with lots on both sides of a certified stretch.
fn check_unbroken(db: State, id: Str, saved: Petition, found: Stretch) {
  claim succeeds == is_unbroken(db, id, saved, found)

  lots = saved.lots[found.from..found.to]
  if overlaps.across_paving(db, id, saved, lots, lots) is some((near, far)) {
    fail refusal(overlaps.why_apart(near, far))
  }
}

fn check_told(db: State, id: Str, saved: Petition, found: Stretch) {
  claim succeeds == are_all_told(db, id, saved, found)

  lots = saved.lots[found.from..found.to]
  var reasons = List<Text>()
  unmailed = lots.filter(lot => is_unmailed(db, id, lot))
  if not unmailed.is_empty() {
    reasons.push(
      "Mail hasn't been sent for {addresses(unmailed)}. Wait for it to be tried again, correct the email address, or clear that and post a notice."
    )
  }

  unposted = lots.filter(lot => needs_notice(db, id, saved, lot))
  if not unposted.is_empty() {
    reasons.push("First print and confirm a notice, under Edit lots, for {addresses(unposted)}.")
  }

  if not reasons.is_empty() { fail refusal(reasons.join(" ")) }
}

fn addresses(lots: [Lot]) -> Text { lots.map(lot => Text(lot.details.address.trim())).join("; ") }

fn what_changed(db: State, clerk: Staff, id: Str, saved: Petition, seen: Stretch) -> Text {
  if seen.to > saved.lots.size { return "That stretch isn't on this road." }
  inside = parcels(db, id, saved)[seen.from..seen.to]
  signed = total_frontage(inside.filter(parcel => parcel.is_signed))
  least = needed(total_frontage(inside), saved.terms.required_share)
  has_void = saved.lots[seen.from..seen.to].any(lot => {
    access.answer(db, User.of_staff(clerk), id, lot.id)?.is_void == true
  })

  if signed >= least {
    also = if has_void { ", or their account has been disabled" } else { "" }
    return "An owner has just changed their answer{also}. Please look again."
  }

  cause = if has_void { "A withdrawal or a disabled account" } else { "A withdrawal" }
  "{cause} has left that stretch short: it has {feet(signed)} signed, and needs {feet(least)}."
}

fn total_frontage(parcels: [Parcel]) -> Feet { parcels.sum(parcel => Feet(0) + parcel.frontage) }

fn refusal(reason: Str) -> calls.CallError { calls.invalid("Nothing was certified. {reason}") }
