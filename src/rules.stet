// The rules that every change has to follow, whichever mutation makes it. Each is checked before a
// change is saved. Where there's a `proved require`, `stet prove` also shows that no mutation can
// break the rule.
import server/private_rows { Private }
import server/saved_state { Tx }
import ./answer { Answer }
import ./petition { address_key, email_key, Petition }
import ./roles { Role }
import ./state { State }

fn is_by_clerk(tx: Tx) -> Bool { tx.role >= Role.clerk.rank() }

pub fn for_accounts(before: State, after: State, edit tx: Tx) {
  // Lots are matched to people by this address, so even a clerk can't give an account another.
  has_own_email = after.accounts.all_changes(before.accounts, (id, _, account) => {
    saved = account else return is_by_clerk(tx)
    tx.members.get(id) is some(member) and saved.email == email_key(member.name)
  })

  tx.guard_rule("an account has the address that it signs in with", has_own_email)

  only_own_name = after.accounts.all_changes(before.accounts, (id, _, _) => id == tx.user_id)
  tx.guard_rule("only a clerk can set someone else's name", only_own_name or is_by_clerk(tx))
}

pub fn for_petitions(before: State, after: State, edit tx: Tx) {
  only_clerks = after.petitions.all_changes(before.petitions, (_, _, _) => is_by_clerk(tx))
  kept_only_clerks = tx.keeps_rule("only a clerk can change a petition", only_clerks)
  proved require kept_only_clerks

  stays_open = after.petitions.all_changes(before.petitions, (_, was, now) => {
    was?.stage != :open or (now is some(saved) and saved.stage != :draft)
  })

  kept_open =
    tx.keeps_rule("a petition that has been opened is never deleted or hidden", stays_open)
  proved require kept_open

  no_repeats = after.petitions.all_new_values(
    before.petitions,
    saved => saved.lots,
    lots => {
      Set.of(lots.map(lot => lot.id)).size == lots.size
        and Set.of(lots.map(lot => address_key(lot.details.address))).size == lots.size
    },
  )

  tx.guard_rule("no lot is listed twice", no_repeats)

  // This is why a signature that has lapsed can't come back.
  is_revised = after.petitions.all_changes(before.petitions, (_, was, now) => {
    (some(earlier), some(later)) = (was, now) else return true
    has_fresh_revisions(earlier, later)
  })

  tx.guard_rule("a lot whose charge or details change gets a new revision", is_revised)
}

fn has_fresh_revisions(earlier: Petition, later: Petition) -> Bool {
  is_same_cost = later.terms.cost_per_foot == earlier.terms.cost_per_foot
  later.revision >= earlier.revision and later.lots.all(lot => {
    earlier.revision < lot.revision <= later.revision or (is_same_cost and earlier.lots.has(lot))
  })
}

pub fn for_answers(before: State, after: State, edit tx: Tx) {
  only_own_lots = after.answers.all_changes(before.answers, ((id, lot_id), _, now) => {
    stored = now else return false
    given = stored.read(private_rows.read_as(tx.user_id)) else return false
    given.lot.id == lot_id and is_for_own_lot(before, tx.user_id, id, given)
  })

  kept_only_own_lots = tx.keeps_rule("owners answer only for their own lots", only_own_lots)
  proved require kept_only_own_lots

  only_while_open = after.answers.all_changes(before.answers, ((id, _), _, _) => {
    before.petitions.get(id)?.stage == :open and after.petitions.get(id)?.stage == :open
  })

  kept_open = tx.keeps_rule("owners answer only while the petition is open", only_while_open)
  proved require kept_open
}

// The answer also has to be for the lot and the charge as they really are.
fn is_for_own_lot(db: State, user_id: Str, id: Str, given: Answer) -> Bool {
  saved = db.petitions.get(id) else return false
  saved.lots.has(given.lot)
    and db.is_owner(user_id, given.lot)
    and given.charge == saved.charge_for(given.lot)
}
