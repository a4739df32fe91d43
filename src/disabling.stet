// A disabled owner can't sign in to withdraw, so their signatures on open petitions lapse.
import server/backend { Tx }
import server/private_rows { Private }
import server/rules as server_rules
import ./answer { Answer }
import ./history
import ./mail_queue
import ./petition { Lot }
import ./rules
import ./state { database, State }
import ./support { is_signed }

pub fn lapse_signatures(edit db: State, edit tx: Tx, user_id: Str) {
  account = db.accounts.get(user_id) else return
  spec start = db
  for id in db.petitions.all_with_key(it => it.owner, account.email).keys() {
    invariant only_lapsed(start, db)

    lapsed = lapse_in_petition(edit db, tx, id, user_id)
    if not lapsed.is_empty() { mail_queue.add_for_lapse(edit tx, id, account.email, lapsed) }
  }
}

// An earlier release may have disabled an account and left its signatures standing.
pub fn lapse_older_signatures() {
  for member in database.members().list().items {
    if not member.disabled { continue }
    database.change(
      server_rules.no_caller(),
      (db, tx) => lapse_signatures(edit db, edit tx, member.id),
    )
  }
}

// Returns the addresses of the lots whose signatures have lapsed.
fn lapse_in_petition(edit db: State, tx: Tx, id: Str, user_id: Str) -> List<Text> {
  claim only_lapsed(old db, db)

  saved = db.petitions.get(id) else return []
  if saved.stage is not :open { return [] }
  var lapsed = List<Text>()
  for lot in saved.lots {
    invariant only_lapsed(old db, db)

    if is_signed(db, id, saved, lot) and lapse(edit db, tx, id, lot, user_id) {
      lapsed.push(lot.details.address)
    }
  }

  lapsed
}

// Returns false if the lot's answer is someone else's.
fn lapse(edit db: State, tx: Tx, id: Str, lot: Lot, user_id: Str) -> Bool {
  proved require db.petitions.row(id)?.stage == :open
  claim only_lapsed(old db, db)

  if not void_answer(edit db, id, lot.id, user_id) { return false }
  what: Text =
    "The signature for {lot.details.address} lapsed, since its owner's account was disabled"
  history.record(edit db, tx, id, what)
  true
}

// Returns false if this user has no answer for the lot.
pub fn void_answer(edit db: State, id: Str, lot_id: Int, user_id: Str) -> Bool {
  stored = db.answers.get((id, lot_id)) else return false
  given = stored.read(private_rows.read_as(user_id)) else return false
  db.answers.put((id, lot_id), Private(user_id, Answer { ..given, is_void: true }))
  true
}

// Whether all that has changed is that answers to open petitions have been voided, and the history
// has grown for each. The proofs of `State.rules` need this to follow the loops above.
spec fn only_lapsed(before: State, after: State) -> Bool {
  identical(after, State { ..before, answers: after.answers, history: after.history })
    and (every id: Text { event_count(after, id) >= event_count(before, id) })
    and (every key: (Text, Int) {
      if before.history.row(key) is not none {
        identical(after.history.row(key), before.history.row(key))
      }
    })
    and every key: (Text, Int) {
      (was, now) = (before.answers.row(key), after.answers.row(key))
      identical(was, now)
        or (was is some(earlier)
          and now is some(later)
          and rules.is_voided(earlier, later)
          and before.petitions.row(key.0)?.stage == :open
          and event_count(after, key.0) > event_count(before, key.0))
    }
}

spec fn event_count(db: State, id: Str) -> Int { db.history.count_in(:under(id)) }
