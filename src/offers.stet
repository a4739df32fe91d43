// Proves that the server accepts what a screen offers. Each function reads a road as the page does,
// and sends back what its button would. Nothing calls this code: `stet prove` proves it.
import calls { Seen }
import server/backend { Staff, Tx, User }
import ./account { is_owner }
import ./answers { Choice }
import ./certifying { Proposal }
import ./overlaps
import ./petition { Lot, Petition, Reason }
import ./petitions { Progress }
import ./roads
import ./roles { Role }
import ./rules { are_all_told }
import ./state { State }
import ./support { is_signed, longest_stretch }

// An owner's answer is taken, and counts as support only if it's a signature. Their screen may be
// from an `earlier` state, in which anything was different but their own lot, charge and answer.
pub fn answer_is_taken(
  earlier: State,
  edit db: State,
  edit tx: Tx,
  user: User,
  id: Text,
  position: Size,
  choice: Choice,
) -> Bool fails nothing {
  claim result

  shown = open_petition(earlier, id) else return true
  saved = open_petition(db, id) else return true
  lot = shown.lots.get(position) else return true
  is_theirs = is_owner(earlier, user.id, lot) and is_owner(db, user.id, lot)
  is_unchanged = saved.lots.first_where(listed => listed.id == lot.id)?.as_answered()
      == lot.as_answered()
    and saved.charge_for(lot) == shown.charge_for(lot)
    and db.answers.get((id, lot.id)) == earlier.answers.get((id, lot.id))
  if not is_theirs or not is_unchanged { return true }
  if choice is not :withdrawn and answers.times_answered(db, user, id, lot) >= 50 { return true }

  road = roads.one(user, earlier, id) catch _ { return false }
  ballot = road.lots[position].ballot else return false
  if choice is :withdrawn and road.lots[position].standing is not :signed { return true }
  answers.give(user, edit db, edit tx, Seen.of(ballot), choice) catch _ { return false }
  is_signed(db, id, saved, lot) == (choice is :signed)
}

// A clerk can certify the stretch that's drawn, unless it would charge a lot twice, skip paved
// lots or charge an owner untold, and that's the one that is then shown as certified.
pub fn drawn_stretch_is_certified(edit db: State, edit tx: Tx, clerk: Staff, id: Text) -> Bool
    fails nothing {
  claim result

  if clerk.role < Role.clerk.rank() { return true }
  saved = open_petition(db, id) else return true
  road = roads.one(User.of_staff(clerk), db, id) catch _ { return false }
  stretch = road.stretch else return true
  if overlaps.charged_twice(db, id, saved, stretch) is not none { return true }
  lots = saved.lots[stretch.from..stretch.to]
  if overlaps.across_paving(db, id, saved, lots, lots) is not none { return true }
  if not are_all_told(db, id, saved, stretch) { return true }
  seen = Seen.of(Proposal { revision: road.revision, stretch })
  certifying.certify(clerk, edit db, edit tx, id, seen) catch _ { return false }
  certified = roads.one(User.of_staff(clerk), db, id) catch _ { return false }
  certified.stage is :certified(_) and certified.stretch == stretch
}

// A clerk can close a petition just if it still has the revision and the stretch that they saw. So
// a stretch that has qualified since their screen was drawn is never thrown away.
pub fn only_what_was_seen_is_closed(
  earlier: State,
  edit db: State,
  edit tx: Tx,
  clerk: Staff,
  id: Text,
  reason: Reason,
) -> Bool fails nothing {
  claim result

  if clerk.role < Role.clerk.rank() or open_petition(earlier, id) is none { return true }
  saved = open_petition(db, id) else return true
  road = roads.one(User.of_staff(clerk), earlier, id) catch _ { return false }
  is_unchanged = saved.revision == road.revision and longest_stretch(db, id, saved) == road.stretch
  seen = Seen.of(Progress { revision: road.revision, stretch: road.stretch })
  petitions.close(clerk, edit db, edit tx, id, seen, reason) catch _ { return not is_unchanged }
  is_unchanged
}

fn open_petition(db: State, id: Str) -> Petition? {
  saved = try db.petitions.get(id)
  if saved.stage is :open { saved } else { none }
}
