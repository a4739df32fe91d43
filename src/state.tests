// These tests break each rule in `State.rules` on purpose. The mutations never do, so nothing else
// would notice if a rule were weakened or removed.
import ./lots { lot_of }
import ./petitions { quarry_terms }

fn sample_state() -> State {
  var sample = State {}
  for id in ["ann", "bo"] {
    sample.accounts.put(id, Account("Someone", "{id}@example.com"))
  }

  lots: List<Lot> = [
    Lot { id: 1, revision: 1, details: lot_of("ann", 1, 100) },
    Lot { id: 2, revision: 2, details: lot_of("bo", 2, 50) },
  ]

  sample.petitions.put("quarry", Petition { terms: quarry_terms, lots, revision: 2, stage: :open })
  sample
}

// Returns the name of the rule that stops `user_id` from making this edit, if any does.
fn broken_rule(before: State, user_id: Str, make_edit: fn(edit State)) -> Text? {
  role: Role = if user_id == "clerk" { :clerk } else { :owner }
  var after = copy before, tx = saved_state.fake_tx(user_id, Moment.epoch(), role.rank())
  make_edit(edit after)
  saved_state.run_rules(before, after, edit tx)
  tx.broken_rule.map(broken => "{broken.text()}")
}

// Returns the rule that stops a clerk from making this edit to the petition.
fn clerk_breaks(before: State, make_edit: fn(edit Petition)) -> Text? {
  broken_rule(before, "clerk", db => { _ = db.petitions.update("quarry", make_edit) })
}

test "nobody can give an account someone else's address" {
  anns = Account("Bo", "ann@example.com")
  expect broken_rule(sample_state(), each("bo", "clerk"), db => db.accounts.put("bo", anns))
    == "an account has the address that it signs in with"
}

test "only a clerk can change a petition" {
  another = Petition { terms: quarry_terms }
  expect broken_rule(sample_state(), "clerk", db => db.petitions.put("mill", another)) is none
  expect broken_rule(sample_state(), "ann", db => db.petitions.put("mill", another))
    == "only a clerk can change a petition"
}

test "no lot is listed twice" {
  repeat = each(
    Lot { id: 1, revision: 3, details: lot_of("cy", 3, 10) },
    Lot { id: 3, revision: 3, details: lot_of("cy", 1, 10) },
  )

  expect clerk_breaks(sample_state(), saved => saved.lots.push(repeat)) == "no lot is listed twice"
}

test "a petition that has been opened is never deleted or hidden" {
  rule = "a petition that has been opened is never deleted or hidden"
  expect broken_rule(sample_state(), "clerk", db => db.petitions.remove("quarry")) == rule
  expect clerk_breaks(sample_state(), saved => { saved.stage = :draft }) == rule
}
