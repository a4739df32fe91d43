// Proves that what an owner is sent about petitions depends only on what they may know. So it can't
// give away a neighbor's email address, whether a neighbor declined, a postal address, a notice,
// the history, or a petition on another road. Nothing calls this code: `stet prove` proves it.
import calls { Seen }
import server/backend { Tx, User }
import server/private_rows { Private }
import ../share/measures { Frontage }
import ./account { is_owner }
import ./amendment { Amendment }
import ./amendments
import ./answer { Answer }
import ./answers { Ballot, Choice }
import ./claiming
import ./petition { Lot, Petition }
import ./roads
import ./roles { Role }
import ./state { State }
import ./support { is_signed, parcels }

// ## What an owner may know

// Whether two states agree on all that this user may know of one petition. They may differ in any
// other way. This doesn't call access.stet, or a mistake there would change the rule too.
spec fn look_alike(a: State, b: State, user: User, id: Str) -> Bool {
  if not is_on_road(a, user, id) { return not is_on_road(b, user, id) }
  (some(in_a), some(in_b)) = (a.petitions.row(id), b.petitions.row(id)) else return false
  (in_a.terms, in_a.revision, in_a.stage) == (in_b.terms, in_b.revision, in_b.stage)
    and in_a.lots.size == in_b.lots.size
    and in_a.has_all_amendments == in_b.has_all_amendments
    and amendments_of(a, id) == amendments_of(b, id)
    and every i, lot in in_a.lots {
      known(a, user, id, in_a, lot) == known(b, user, id, in_b, in_b.lots[i])
    }
}

spec fn amendments_of(db: State, id: Str) -> List<Amendment> {
  db.amendments.all().under(id).values()
}

spec fn is_on_road(db: State, user: User, id: Str) -> Bool {
  saved = db.petitions.row(id) else return false
  saved.stage != :draft and any lot in saved.lots { is_owner(db, user.id, lot) }
}

// Of a neighbor's lot, they know nothing but this. Of their own, they don't know its postal
// address or a seller's answer.
spec data Known {
  id: Int,
  address: Text,
  owner: Text,
  frontage: Frontage,
  is_signed: Bool,
  own_lot: Lot?,
  own_answer: Private<Answer>?,
}

spec fn known(db: State, user: User, id: Str, saved: Petition, lot: Lot) -> Known {
  is_theirs = is_owner(db, user.id, lot)
  stored = db.answers.row((id, lot.id))
  Known {
    id: lot.id,
    address: lot.details.address,
    owner: lot.details.owner,
    frontage: lot.details.frontage,
    is_signed: is_signed(db, id, saved, lot),
    own_lot: if is_theirs { lot.as_answered() } else { none },
    own_answer: if is_theirs and stored?.owner == user.id { stored } else { none },
  }
}

// ## The calls that read petitions or answers, other than a clerk's. Add a proof for each new one.

type Outcome<T, E> = replied(T) | refused(E)

fn outcome<T, E>(call: fn() -> T fails E) -> Outcome<T, E> {
  :replied(call() catch failure { return :refused(failure) })
}

// This covers the refusal too, so they can't tell a hidden petition from one that doesn't exist.
pub fn one_road_tells_no_more(a: State, b: State, user: User, id: Text) -> ProofOnly<Bool>
    fails nothing {
  require user.role < Role.clerk.rank()
  proved require look_alike(a, b, user, id)
  claim result

  (from_a, from_b) = (outcome(() => roads.one(user, a, id)), outcome(() => roads.one(user, b, id)))
  proof if is_on_road(a, user, id)
      and (a.petitions.row(id), b.petitions.row(id)) is (some(in_a), some(in_b)) {
    roads_are_shown_alike(a, b, user, id, in_a, in_b)
  }

  proof_only(from_a == from_b)
}

// Either list has each road that's in the other. This says nothing of their order.
pub fn list_tells_no_more(a: State, b: State, user: User, position: Size) -> ProofOnly<Bool>
    fails nothing {
  require user.role < Role.clerk.rank()
  proved require every id: Text { look_alike(a, b, user, id) }
  claim result

  from_a = roads.list(user, a) catch _ { return proof_only(false) }
  from_b = roads.list(user, b) catch _ { return proof_only(false) }
  road = from_a.get(position) else return proof_only(true)
  prove look_alike(a, b, user, road.id) and is_on_road(a, user, road.id)
  (some(in_a), some(in_b)) =
    (a.petitions.get(road.id), b.petitions.get(road.id)) else return proof_only(false)
  proof roads_are_shown_alike(a, b, user, road.id, in_a, in_b)
  other = from_b.first_where(listed => listed.id == road.id) else return proof_only(false)
  prove road == roads.shown_road(a, user, road.id, in_a)
  prove other == roads.shown_road(b, user, road.id, in_b)
  proof_only(road == other)
}

pub fn amendments_tell_no_more(a: State, b: State, user: User, id: Text) -> ProofOnly<Bool>
    fails nothing {
  require user.role < Role.clerk.rank()
  proved require look_alike(a, b, user, id)
  claim result

  from_a = outcome(() => amendments.list(user, a, id))
  from_b = outcome(() => amendments.list(user, b, id))
  proof_only(from_a == from_b)
}

// An answer is accepted in both states, or else refused in the same words.
pub fn answering_tells_no_more(
  edit a: State,
  edit b: State,
  edit tx: Tx,
  user: User,
  seen: Seen<Ballot>,
  choice: Choice,
) -> ProofOnly<Bool> fails nothing {
  require user.role < Role.clerk.rank()
  proved require look_alike(a, b, user, seen.value.petition_id)
  claim result

  spec id = seen.value.petition_id
  proof if is_on_road(a, user, id)
      and (a.petitions.row(id), b.petitions.row(id)) is (some(in_a), some(in_b)) {
    ballots_are_alike(a, b, user, id, in_a, in_b, seen.value.lot_id)
  }

  from_a = outcome(() => answers.give(user, edit a, edit tx, seen, choice))
  from_b = outcome(() => answers.give(user, edit b, edit tx, seen, choice))
  proof_only(identical(from_a, from_b))
}

// Someone is refused in the same words whatever code they try, and whatever has become of it.
pub fn refused_codes_tell_nothing(
  edit a: State,
  edit b: State,
  edit tx: Tx,
  user: User,
  code_a: Text,
  code_b: Text,
) -> ProofOnly<Bool> fails nothing {
  proved require a.accounts.row(tx.user_id) == b.accounts.row(tx.user_id)
  claim result

  :refused(from_a) =
    outcome(() => claiming.claim_lot(user, edit a, edit tx, code_a)) else return proof_only(true)
  :refused(from_b) =
    outcome(() => claiming.claim_lot(user, edit b, edit tx, code_b)) else return proof_only(true)
  proof_only(identical(from_a, from_b))
}

// ## Lemmas

proof fn roads_are_shown_alike(
  a: State,
  b: State,
  user: User,
  id: Str,
  in_a: Petition,
  in_b: Petition,
) {
  require user.role < Role.clerk.rank() and look_alike(a, b, user, id) and is_on_road(a, user, id)
  require a.petitions.row(id) == in_a and b.petitions.row(id) == in_b
  claim is_on_road(b, user, id)
  claim if roads.shown_road(a, user, id, in_a) returns from_a
      and roads.shown_road(b, user, id, in_b) returns from_b {
    from_a == from_b
  }

  prove every i, lot in in_a.lots {
    roads.shown_lot(a, user, id, in_a, lot) == roads.shown_lot(b, user, id, in_b, in_b.lots[i])
  } by {
    lots_are_shown_alike(a, b, user, id, in_a, in_b, lot, in_b.lots[i])
  }

  prove parcels(a, id, in_a) == parcels(b, id, in_b)
}

proof fn ballots_are_alike(
  a: State,
  b: State,
  user: User,
  id: Str,
  in_a: Petition,
  in_b: Petition,
  lot_id: Int,
) {
  require user.role < Role.clerk.rank() and look_alike(a, b, user, id) and is_on_road(a, user, id)
  require a.petitions.row(id) == in_a and b.petitions.row(id) == in_b
  claim is_on_road(b, user, id)
  claim in_a.lots.find_where(lot => lot.id == lot_id)
    == in_b.lots.find_where(lot => lot.id == lot_id)
  claim if in_a.lots.find_where(lot => lot.id == lot_id) is some(i) {
    known(a, user, id, in_a, in_a.lots[i]) == known(b, user, id, in_b, in_b.lots[i])
      and if is_owner(a, user.id, in_a.lots[i]) {
        answers.ballot(a, user, id, in_a, in_a.lots[i])
            == answers.ballot(b, user, id, in_b, in_b.lots[i])
          and answers.times_answered(a, user, id, in_a.lots[i])
            == answers.times_answered(b, user, id, in_b.lots[i])
      }
  }
}

proof fn lots_are_shown_alike(
  a: State,
  b: State,
  user: User,
  id: Str,
  in_a: Petition,
  in_b: Petition,
  lot_a: Lot,
  lot_b: Lot,
) {
  require user.role < Role.clerk.rank() and in_a.terms == in_b.terms and in_a.stage == in_b.stage
  require known(a, user, id, in_a, lot_a) == known(b, user, id, in_b, lot_b)
  claim roads.shown_lot(a, user, id, in_a, lot_a) == roads.shown_lot(b, user, id, in_b, lot_b)
}
