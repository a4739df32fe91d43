// These tests break each rule on purpose. The mutations never do, so nothing else
// would notice if a rule were weakened or removed.
import email { Email }
import server/members
import ../share/measures
import ../share/stretch { Stretch }
import ./amendment { Amendment, Change }
import ./answer { Choice }
import ./codes
import ./disabling { void_answer }
import ./helpers { lot_at, quarry_terms }
import ./history
import ./petition { Certificate, Closure, LotDetails, Petition, Terms }
import ./state { Account, database, Event }

fn sample_state() -> State {
  var sample = State {}
  for id in ["ann", "bo", "clerk"] {
    sample.accounts.put(id, Account("Someone", "{id}@example.com"))
  }

  lots: List<Lot> = [
    Lot { id: 1, revision: 1, details: lot_at("1 Quarry Rd", "ann", 100) },
    Lot { id: 2, revision: 2, details: lot_at("2 Quarry Rd", "bo", 50) },
  ]

  sample.petitions.put("quarry", Petition { terms: quarry_terms, lots, revision: 2, stage: :open })
  sample
}

fn draft_state() -> State {
  var sample = sample_state()
  _ = sample.petitions.update("quarry", saved => { saved.stage = :draft })
  sample
}

fn list_edit(edit db: State, changes: List<Change>) {
  number = db.amendments.count_under("quarry")
  db.amendments.put(("quarry", number), Amendment { at: Moment.epoch(), clerk: "Clerk", changes })
}

// Returns the name of the rule that stops `user_id` from making this edit, if any does.
fn broken_rule(
  before: State,
  user_id: Str,
  is_recorded: Bool = true,
  is_listed: Bool = true,
  adds_unmailed_rows: Bool = true,
  make_edit: fn(edit State),
) -> Text? {
  role: Role = if user_id == "clerk" { :clerk } else { :owner }
  var after = copy before, tx = saved_state.fake_tx(user_id, Moment.epoch(), role.rank())
  if is_recorded { history.record(edit after, tx, "quarry", "Something") }
  if is_listed { list_edit(edit after, [:note]) }
  make_edit(edit after)
  if adds_unmailed_rows and after.petitions.get("quarry") is some(saved) {
    for lot in saved.lots { after.unmailed.put(("quarry", lot.id), lot.revision) }
  }

  saved_state.run_rules(before, after, edit tx)
  tx.broken_rule.map(broken => "{broken.text()}")
}

// Returns the rule that stops a clerk from making this edit to the petition.
fn clerk_breaks(before: State, make_edit: fn(edit Petition)) -> Text? {
  broken_rule(before, "clerk", db => { _ = db.petitions.update("quarry", make_edit) })
}

test "nobody can give an account someone else's address" {
  anns = Account("Bo", "ann@example.com")
  expect broken_rule(sample_state(), each("bo", "clerk"), db => db.accounts.put("bo", anns))
    == "an account has the address that it signs in with"
}

test "only a clerk can set someone else's name" {
  var after = sample_state()
  after.accounts.put("ann", Account("Annie", "ann@example.com"))
  (user_id, role) = each(("ann", Role.owner), ("bo", Role.owner), ("clerk", Role.clerk))
  tx = saved_state.fake_tx(user_id, Moment.epoch(), role.rank())
  expect only_own_name(sample_state(), after, tx) == (user_id != "bo")
}

test "only a clerk can change a petition" {
  another = Petition { terms: quarry_terms }
  expect broken_rule(sample_state(), "clerk", db => db.petitions.put("mill", another)) is none
  expect broken_rule(sample_state(), "ann", db => db.petitions.put("mill", another))
    == "only a clerk can change a petition, except by a claim"
}

test "no lot is listed twice" {
  repeat = each(
    Lot { id: 1, revision: 3, details: lot_at("3 Quarry Rd", "cy", 10) },
    Lot { id: 3, revision: 3, details: lot_at("1 Quarry Rd", "cy", 10) },
  )

  broken = clerk_breaks(sample_state(), saved => {
    saved.revision += 1
    saved.lots.push(repeat)
  })

  expect broken == "no lot is listed twice"
}

test "a petition that was saved with repeats can lose them, but can't gain one" {
  var db = sample_state()
  _ = db.petitions.update("quarry", saved => {
    for _ in 0..2 { force_repeat(edit saved) }
  })

  expect clerk_breaks(db, saved => saved.remove_lot(3)) is none
  expect clerk_breaks(db, force_repeat) == "no lot is listed twice"
}

fn force_repeat(edit saved: Petition) {
  saved.revision += 1
  saved.lots.push(Lot { ..saved.lots[0], id: saved.revision, revision: saved.revision })
}

test "a petition that has been opened is never deleted or hidden" {
  rule = "a petition that has been opened is never deleted or hidden"
  expect broken_rule(sample_state(), "clerk", db => db.petitions.remove("quarry")) == rule
  expect clerk_breaks(sample_state(), saved => { saved.stage = :draft }) == rule
}

test "the share and the road's name are locked at opening" {
  terms = each(Terms { ..quarry_terms, required_share: 61 }, Terms { ..quarry_terms, road: "Oak" })
  expect clerk_breaks(sample_state(), saved => saved.set_terms(terms))
    == "the share and the road's name are locked at opening"
  expect clerk_breaks(draft_state(), saved => saved.set_terms(terms)) is none
}

test "no clerk gives themselves a lot in an open petition" {
  rule = "no clerk gives themselves a lot in an open petition"
  (db, own) = (sample_state(), lot_at("3 Quarry Rd", "CLERK", 10))
  expect clerk_breaks(db, saved => saved.add_lot(own)) == rule
  expect clerk_breaks(db, saved => saved.correct_lot(1, lot_at("2 Quarry Rd", "clerk", 50))) == rule

  var owning = sample_state()
  _ = owning.petitions.update("quarry", saved => saved.add_lot(own))
  expect clerk_breaks(owning, saved => saved.correct_lot(2, lot_at("3 Quarry Rd", "clerk", 20)))
    is none
  expect clerk_breaks(owning, saved => saved.correct_lot(2, lot_at("4 Quarry Rd", "clerk", 10)))
    == rule
}

// Saves an answer for the lot at `position`, with none of the mutation's checks.
fn force_answer(
  edit db: State,
  user_id: Str,
  position: Int,
  choice: Choice = :signed,
  extra_cents: Int = 0,
) {
  saved = db.petitions.get("quarry") else panic("it's in the sample")
  lot = saved.lots[position]
  charge = saved.charge_for(lot) + measures.Usd.units(extra_cents)
  db.answers.put(("quarry", lot.id), Private(user_id, Answer {
    choice,
    lot,
    charge,
    at: Moment.epoch(),
  }))
}

test "owners answer only for their own lots" {
  rule = "owners answer only for their own lots"
  var signed = sample_state()
  force_answer(edit signed, "ann", 0)
  expect broken_rule(sample_state(), "ann", db => force_answer(edit db, "ann", 0)) is none

  other = each("bo", "clerk", "stranger", "")
  expect broken_rule(sample_state(), other, db => force_answer(edit db, other, 0)) == rule
  expect broken_rule(signed, other, db => force_answer(edit db, "ann", 0, :withdrawn)) == rule
  expect broken_rule(signed, other, db => db.answers.remove(("quarry", 1))) == rule
}

test "an answer is for the lot's real charge" {
  expect broken_rule(sample_state(), "ann", db => force_answer(edit db, "ann", 0, extra_cents: 1))
    == "owners answer only for their own lots"
}

test "owners answer only while the petition is open" {
  expect broken_rule(draft_state(), "ann", db => force_answer(edit db, "ann", 0))
    == "owners answer only while the petition is open"
}

test "a lot whose charge or details change gets a new revision" {
  rule = "a lot whose charge or details change gets a new revision"
  expect clerk_breaks(sample_state(), saved => { saved.terms.cost_per_foot = 50 }) == rule
  expect clerk_breaks(sample_state(), saved => { saved.lots[0].details.frontage = 5 }) == rule
  expect clerk_breaks(sample_state(), saved => { saved.revision = 1 }) == rule
}

test "a petition whose lots or terms change gets a new revision" {
  edited = each("share", "note", "removed", "moved")
  raise = each(0, 1)
  broken = clerk_breaks(if edited == "share" { draft_state() } else { sample_state() }, saved => {
    saved.revision += raise
    match edited {
      "share" => saved.terms.required_share = 1
      "note" => saved.terms.description = "Two lanes."
      "removed" => saved.lots.truncate(1)
      else => saved.lots.reverse()
    }
  })

  if raise == 1 {
    expect broken is none
  } else {
    expect broken == "a petition whose lots or terms change gets a new revision"
  }
}

test "no edit of a petition makes a lot count as signed" {
  // Ann's signature is for a revision that the petition hasn't reached, so an edit can match it.
  var signed = sample_state()
  _ = signed.petitions.update("quarry", saved => { saved.lots[0].revision = 3 })
  force_answer(edit signed, "ann", 0)
  expect clerk_breaks(signed, saved => { _ = saved.move_lot(1, none) }) is none

  lapsed = State { ..sample_state(), answers: signed.answers }
  expect clerk_breaks(lapsed, saved => {
    saved.revision = 3
    saved.lots[0].revision = 3
  }) == "no edit of a petition makes a lot count as signed"
}

// Bo's lot has no email address.
fn postal_state() -> State {
  var sample = sample_state()
  _ = sample.petitions.update("quarry", saved => { saved.lots[1].details.email = none })
  sample
}

fn notice_for(db: State, position: Int) -> PrintedNotice {
  saved = db.petitions.get("quarry") else panic("it's in the sample")
  lot = saved.lots[position]
  PrintedNotice {
    lot,
    charge: saved.charge_for(lot),
    at: Moment.epoch(),
    code_hash: codes.hash("A"),
    is_on_paper: false,
  }
}

fn force_notice(edit db: State, notice: PrintedNotice) {
  db.printed_notices.put(("quarry", notice.lot.id), notice)
}

fn noticed_state() -> State {
  var sample = postal_state()
  force_notice(edit sample, notice_for(postal_state(), 1))
  sample
}

test "a notice is printed by a clerk, for a lot as it stands, and is recorded" {
  (rule, before) = ("a notice is printed by a clerk, for a lot as it stands", postal_state())
  notice = notice_for(before, 1)
  expect broken_rule(before, "clerk", db => force_notice(edit db, notice)) is none
  expect broken_rule(before, "ann", db => force_notice(edit db, notice)) == rule
  expect broken_rule(noticed_state(), "ann", db => db.printed_notices.remove(("quarry", 2))) == rule
  expect broken_rule(before, "clerk", is_recorded: false, db => force_notice(edit db, notice))
    == "every change to an open petition is recorded"

  for untrue in [
    notice_for(before, 0),
    PrintedNotice { ..notice, charge: 1 },
    PrintedNotice { ..notice, lot: Lot { ..notice.lot, revision: 1 } },
  ] {
    expect broken_rule(before, "clerk", db => force_notice(edit db, untrue)) == rule
  }

  var draft = postal_state()
  _ = draft.petitions.update("quarry", saved => { saved.stage = :draft })
  expect broken_rule(draft, "clerk", db => force_notice(edit db, notice)) == rule
}

test "a notice doesn't count until it's confirmed" {
  rule = "a notice doesn't count until it's confirmed"
  counted = PrintedNotice { ..notice_for(postal_state(), 1), is_on_paper: true }
  reprinted = PrintedNotice { ..counted, code_hash: codes.hash("B") }
  expect broken_rule(noticed_state(), "clerk", db => force_notice(edit db, counted)) is none
  expect broken_rule(postal_state(), "clerk", db => force_notice(edit db, counted)) == rule
  expect broken_rule(noticed_state(), "clerk", db => force_notice(edit db, reprinted)) == rule
}

test "no code outlasts a change to its lot" {
  (rule, db) = ("no code outlasts a change to its lot", noticed_state())
  var moved_house = copy notice_for(db, 1).lot.details
  moved_house.postal_address = "PO Box 7"
  expect clerk_breaks(db, saved => saved.correct_lot(1, moved_house)) == rule
  expect clerk_breaks(db, saved => saved.remove_lot(1)) == rule
  expect clerk_breaks(db, saved => saved.set_terms(Terms { ..saved.terms, cost_per_foot: 9 }))
    is none
}

// Gives the lot this owner's address and uses up its code, with none of the mutation's checks.
fn force_claim(edit db: State, name: Str, position: Size = 1) {
  email = Email.read("{name}@example.com") else panic("it's an address")
  _ = db.petitions.update("quarry", saved => saved.give_lot(position, email))
  db.printed_notices.remove(("quarry", position + 1))
}

test "a claim uses up a code, and only gives its lot the caller's own address" {
  rule = "only a clerk can change a petition, except by a claim"
  db = noticed_state()
  expect broken_rule(db, "ann", is_listed: false, after => force_claim(edit after, "ann")) is none
  expect broken_rule(db, "ann", after => force_claim(edit after, "bo")) == rule
  expect broken_rule(postal_state(), "ann", after => force_claim(edit after, "ann")) == rule
  expect broken_rule(db, "clerk", after => force_claim(edit after, "clerk"))
    == "no clerk gives themselves a lot in an open petition"

  expect broken_rule(db, "ann", after => {
    force_claim(edit after, "ann")
    match each("code kept", "frontage", "another lot", "note") {
      "code kept" => force_notice(edit after, notice_for(db, 1))
      "frontage" =>
        _ = after.petitions.update("quarry", saved => { saved.lots[1].details.frontage = 5 })
      "another lot" =>
        _ = after.petitions.update("quarry", saved => { saved.lots[0].details.owner = "Me" })
      else => _ = after.petitions.update("quarry", saved => { saved.terms.description = "Mine." })
    }
  }) == rule
}

test "a code never takes a lot that has an email address, even if it was left uncancelled" {
  var db = sample_state()
  force_notice(edit db, notice_for(sample_state(), 0))
  expect broken_rule(db, "bo", after => force_claim(edit after, "bo", 0))
    == "only a clerk can change a petition, except by a claim"
}

// Certifies the lots before position `to`.
fn force_certificate(edit saved: Petition, to: Size, frontage: measures.Feet) {
  stretch = Stretch { from: 0, to, frontage, signed: 100 }
  saved.stage = :certified(Certificate { stretch, clerk: "Clerk", at: Moment.epoch() })
}

test "only the longest stretch that qualifies is certified, and never one that's short" {
  var db = sample_state()
  force_answer(edit db, "ann", 0)
  expect clerk_breaks(db, saved => force_certificate(edit saved, 2, 150)) is none
  expect clerk_breaks(db, saved => force_certificate(edit saved, 1, 100))
    == "only the longest stretch that qualifies is certified"

  force_answer(edit db, "ann", 0, :withdrawn)
  expect clerk_breaks(db, saved => force_certificate(edit saved, 2, 150))
    == "a stretch that's short is never certified"
}

test "no lot is charged without an email address or a notice for it as it stands" {
  rule = "no lot is charged until it has been sent mail or a notice"
  var db = postal_state()
  force_answer(edit db, "ann", 0)
  expect clerk_breaks(db, saved => force_certificate(edit saved, 2, 150)) == rule

  notice = PrintedNotice { ..notice_for(db, 1), is_on_paper: true }
  var elsewhere = copy notice
  elsewhere.lot.details.postal_address = "PO Box 7"
  for stale in [elsewhere, PrintedNotice { ..notice, charge: 1 }, notice_for(db, 1)] {
    force_notice(edit db, stale)
    expect clerk_breaks(db, saved => force_certificate(edit saved, 2, 150)) == rule
  }

  force_notice(edit db, notice)
  expect clerk_breaks(db, saved => force_certificate(edit saved, 2, 150)) is none
}

test "no lot is charged while it's unmailed, unless its owner has answered" {
  var db = sample_state()
  force_answer(edit db, "ann", 0)
  db.unmailed.put(("quarry", 2), 2)
  expect clerk_breaks(db, saved => force_certificate(edit saved, 2, 150))
    == "no lot is charged until it has been sent mail or a notice"

  force_answer(edit db, "bo", 1, :declined)
  expect clerk_breaks(db, saved => force_certificate(edit saved, 2, 150)) is none
}

test "a lot's mail starts out as not sent" {
  edited = each("opened", "added", "corrected", "cost")
  before = if edited == "opened" { draft_state() } else { sample_state() }
  broken = broken_rule(before, "clerk", adds_unmailed_rows: false, db => {
    _ = db.petitions.update("quarry", saved => match edited {
      "opened" => saved.stage = :open
      "added" => saved.add_lot(lot_at("3 Quarry Rd", "cy", 10))
      "corrected" => saved.correct_lot(1, lot_at("2 Quarry Rd", "cy", 50))
      else => saved.set_terms(Terms { ..saved.terms, cost_per_foot: 9 })
    })
  })

  expect broken == "a lot's mail starts out as not sent"
}

test "no caller can pass a lot's mail off as sent" {
  rule = "no caller can pass a lot's mail off as sent"
  var before = sample_state()
  before.unmailed.put(("quarry", 2), 2)
  expect broken_rule(before, "", adds_unmailed_rows: false, db => db.unmailed.remove(("quarry", 2)))
    is none
  expect broken_rule(
    before,
    "clerk",
    adds_unmailed_rows: false,
    db => db.unmailed.remove(("quarry", 2)),
  ) == rule
  expect broken_rule(
    before,
    "clerk",
    adds_unmailed_rows: false,
    db => db.unmailed.put(("quarry", 2), 1),
  ) == rule
}

// Returns a clerk's Tx in which Ann is a member, and her id.
fn tx_with_ann(is_disabled: Bool) -> (Tx, Text) {
  var tx = saved_state.fake_tx("clerk", Moment.epoch(), Role.clerk.rank())
  ann = members.add_account(edit tx, "ann", members.no_password(), database)
  if is_disabled {
    members.disable(edit tx, ann.id, members.allowed_by_app(), database)
  }

  (tx, copy ann.id)
}

test "a disabled account's signature is never certified" {
  is_disabled = each(true, false)
  var (tx, ann_id) = tx_with_ann(is_disabled), before = sample_state()
  force_answer(edit before, ann_id, 0)
  var after = copy before
  _ = after.petitions.update("quarry", saved => force_certificate(edit saved, 2, 150))
  history.record(edit after, tx, "quarry", "Something")
  saved_state.run_rules(before, after, edit tx)
  broken = tx.broken_rule.map(rule => Text("{rule.text()}"))
  if is_disabled {
    expect broken == "a disabled account's signature is never certified"
  } else {
    expect broken is none
  }
}

test "all that anyone else can do to an answer is to void it, once its account is disabled" {
  (is_disabled, edited) = (each(true, false), each("voided", "revived", "declined"))
  var (tx, ann_id) = tx_with_ann(is_disabled), before = sample_state()
  force_answer(edit before, ann_id, 0)
  if edited == "revived" { _ = void_answer(edit before, "quarry", 1, ann_id) }
  var after = copy before
  force_answer(edit after, ann_id, 0, if edited == "declined" { :declined } else { :signed })
  if edited != "revived" { _ = void_answer(edit after, "quarry", 1, ann_id) }
  history.record(edit after, tx, "quarry", "Something")
  saved_state.run_rules(before, after, edit tx)
  broken = tx.broken_rule.map(rule => Text("{rule.text()}"))
  match (edited, is_disabled) {
    ("voided", true) => expect broken is none
    ("voided", false) => expect broken == "only a disabled account's signature is voided"
    else => expect broken == "owners answer only for their own lots"
  }
}

test "no certification charges a lot twice for the same road" {
  rule = "no certification charges a lot twice for the same road"
  var db = sample_state()
  force_answer(edit db, "ann", 0)
  var other = db.petitions.get("quarry") else panic("it's in the sample")
  (road, is_certified) = (each("quarry  ROAD", "Mill Lane"), each(true, false))
  other.terms.road = road
  other.lots.reverse()
  if is_certified { force_certificate(edit other, 1, 50) }
  db.petitions.put("other", other)
  broken = clerk_breaks(db, saved => force_certificate(edit saved, 2, 150))
  if is_certified and road != "Mill Lane" { expect broken == rule } else { expect broken is none }

  db.petitions.remove("other")
  _ = db.petitions.update("quarry", saved => { saved.lots[1].details.address = "1 QUARRY RD" })
  expect clerk_breaks(db, saved => force_certificate(edit saved, 2, 150)) == rule
}

test "no certified stretch skips an earlier one" {
  var db = sample_state()
  force_answer(edit db, "ann", 0)
  (road, paved) = (each("quarry  ROAD", "Mill Lane"), Size(each(0, 1, 2)))
  var listed: List<LotDetails> = [
    lot_at("2 Quarry Rd", "bo", 50), lot_at("1 Quarry Rd", "ann", 100),
  ]
  listed.insert(paved, lot_at("3 Quarry Rd", "cy", 10))
  var other = Petition.draft_of(Terms { ..quarry_terms, road }, listed)
  stretch = Stretch { from: paved, to: paved + 1, frontage: 10, signed: 10 }
  other.stage = :certified(Certificate { stretch, clerk: "Clerk", at: Moment.epoch() })
  db.petitions.put("other", other)

  broken = clerk_breaks(db, saved => force_certificate(edit saved, 2, 150))
  if paved == 1 and road != "Mill Lane" {
    expect broken == "no certified stretch skips an earlier one"
  } else {
    expect broken is none
  }
}

test "a certified or closed petition never changes" {
  var db = sample_state()
  _ = db.petitions.update("quarry", saved => {
    saved.stage = :closed(Closure { reason: "No funds", at: Moment.epoch() })
    if each(true, false) { force_certificate(edit saved, 2, 150) }
  })

  rule = "a certified or closed petition never changes"
  expect clerk_breaks(db, saved => { saved.stage = :open }) == rule
  expect broken_rule(db, "clerk", after => after.petitions.remove("quarry")) == rule
  expect broken_rule(db, "ann", after => force_answer(edit after, "ann", 0))
    == "owners answer only while the petition is open"
}

test "every change to an open petition is recorded" {
  rule = "every change to an open petition is recorded"
  expect broken_rule(
    sample_state(),
    "ann",
    is_recorded: false,
    db => force_answer(edit db, "ann", 0),
  ) == rule
  expect broken_rule(sample_state(), "clerk", is_recorded: false, db => {
    _ = db.petitions.update("quarry", saved => saved.set_terms(Terms {
      ..saved.terms,
      description: "Two lanes.",
    }))
  }) == rule
}

test "the history is never rewritten" {
  var before = sample_state()
  event = Event { at: Moment.epoch(), user_id: "ann", what: "Declined" }
  before.history.put(("quarry", 0), Private("quarry", event))
  expect broken_rule(before, "clerk", db => db.history.remove(("quarry", 0)))
    == "the history is never rewritten"
}

test "every edit since opening is listed for owners" {
  broken = broken_rule(sample_state(), "clerk", is_listed: false, db => {
    if each(true, false) { list_edit(edit db, []) }
    _ = db.petitions.update("quarry", saved => match each("moved", "removed", "note") {
      "moved" => _ = saved.move_lot(1, none)
      "removed" => saved.remove_lot(0)
      else => saved.set_terms(Terms { ..saved.terms, description: "Two lanes." })
    })
  })

  expect broken == "every edit since opening is listed for owners"
}

test "the list of edits is never rewritten" {
  rule = "the list of edits is never rewritten"
  var before = sample_state()
  list_edit(edit before, [:email("1 Quarry Rd")])
  expect broken_rule(before, "clerk", db => db.amendments.remove(("quarry", 0))) == rule
  expect clerk_breaks(before, saved => { saved.has_all_amendments = true }) == rule
}
