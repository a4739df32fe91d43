// Takes a petition through generated steps, and compares the whole server with a plain model.
// Everyone keeps what their screens have offered, and sends it again once it's out of date.
import calls { CallError, Seen }
import email { Email }
import server/scenarios { Checkpoint, TestClient, checkpoint, kill, start, wait }
import ../share/measures { CostPerFoot, Frontage, Share }
import ../share/postal { PostalAddress }
import ./amendments { SinceOpening }
import ./answers { Ballot, Choice }
import ./certifying { Proposal }
import ./helpers {
  closing, confirming, correct_lot, details_of, draft_of, draft_rest, edit_terms, enter_code,
  expect_refused, joined, lot_at, needing, new_clerk, open_draft, quarry_lots, quiet, remove_lot,
  set_disabled, signed_in, standings,
}
import ./history
import ./letters { NoticeBatch, Selection }
import ./lots
import ./main { play }
import ./petition { LotDetails, Terms }
import ./roads { Road, Standing }

type Pick = Int where 0 <= it <= 5

// The admin is the clerk, and may own a lot too, if a deputy gives it to them.
type Person = ann | bo | admin

type Step =
  | sign(Pick)
  | sign_two(Pick)
  | take_back(Pick)
  | add(Pick, Person)
  | resurvey(Pick, Pick)
  | sell(Pick, Person)
  | move_to_end(Pick)
  | remove(Pick)
  | set_terms(is_dear: Bool, has_note: Bool)
  | try_locked_terms(Pick)
  | disable_for_a_while(is_ann: Bool)
  | clear_email(Pick)
  | change_postal_address(Pick)
  | print(is_all: Bool)
  | confirm(Pick)
  | post_and_claim(Pick, Person)
  | crash

// ## The model

data ModelAnswer { giver: Person, choice: Choice, is_current: Bool = true }

type ModelNotice = missing | on_screen | on_paper

// `owner` is the name on the lot, and `holder` is whose email address it has. `code` is the one
// that would claim it. `version` goes up whenever its holder's screen would be out of date.
data ModelLot {
  number: Int,
  owner: Person,
  holder: Person?,
  feet: Int,
  has_po_box: Bool = false,
  code: Text? = none,
  notice: ModelNotice = :missing,
  answer: ModelAnswer? = none,
  version: Int = 0,
}

fn ModelLot.is_signed(self) -> Bool {
  @answer is some(last) and last.choice is :signed and last.is_current
}

fn ModelLot.needs_notice(self) -> Bool { @holder is none and @notice is not :on_paper }

fn ModelLot.lapse(edit self) {
  @version += 1
  @notice = :missing
  if edit @answer is some(last) { last.is_current = false }
}

fn ModelLot.standing(self, viewer: Person) -> Standing {
  if @is_signed() { return :signed }
  if @holder != viewer and viewer is not :admin { return :not_signed }
  last = @answer else return :silent
  match last.choice {
    :signed if @holder == last.giver => :lapsed
    :declined if last.is_current => :declined
    :withdrawn if last.is_current => :withdrawn
    else => :silent
  }
}

fn ModelLot.details(self) -> LotDetails {
  LotDetails {
    ..lot_at("{@number} Quarry Rd", @owner.name, Frontage(@feet)),
    email: if @holder is some(person) { Email.read("{person.name}@example.com") } else { none },
    postal_address: if @has_po_box { PostalAddress.of("PO Box 7") } else { none },
  }
}

// `edits` counts the changes to the lots and terms, and `answers` those to the answers. `codes` has
// all that were ever printed. `mail` has who should be mailed for the latest step, and some words
// that their mail should have.
data Model {
  lots: List<ModelLot>,
  added: Int,
  cost: Int = 40,
  share: Int,
  has_note: Bool = false,
  edits: Int = 0,
  answers: Int = 0,
  printings: Int = 0,
  confirmings: Int = 0,
  email_corrections: Int = 0,
  postal_corrections: Int = 0,
  codes: List<Text> = [],
  mail: List<(Person, Text)> = [],
}

// A stretch's first and last positions, its length, and how much of that is signed.
type Best = (Int, Int, Int, Int)

fn Model.best(self) -> Best? {
  var qualifying = List<Best>()
  for first in 0..@lots.size {
    for last in first..@lots.size {
      whole = @lots[first..last + 1].sum(lot => lot.feet)
      signed = @lots[first..last + 1].filter(lot => lot.is_signed()).sum(lot => lot.feet)
      if signed * 100 >= whole * @share { qualifying.push((first, last, whole, signed)) }
    }
  }

  copy qualifying.min_by(((first, _, whole, signed)) => (-whole, -signed, first))
}

// Each unbroken run of the lots that aren't charged once it's certified or closed.
fn Model.uncharged_runs(self) -> List<List<ModelLot>> {
  var runs: List<List<ModelLot>> = [[]]
  for i, lot in @lots {
    if @best() is some((first, last, _, _)) and first <= i <= last {
      runs.push([])
    } else {
      runs[runs.size - 1].push(lot)
    }
  }

  runs.filter(run => not run.is_empty())
}

fn Model.terms(self) -> Terms {
  Terms {
    road: "Quarry Road",
    description: if @has_note { "Two lanes." } else { "" },
    cost_per_foot: CostPerFoot(@cost),
    required_share: Share(@share),
  }
}

fn Model.listing(self) -> List<(Text, Text, Frontage)> {
  @lots.map(lot => (lot.details().address, Text(lot.owner.name), Frontage(lot.feet)))
}

fn Model.is_seen_by(self, viewer: Person) -> Bool {
  viewer is :admin or @lots.any(lot => lot.holder == viewer)
}

fn length(pick: Pick) -> Int { 20 * (pick + 1) }

// ## The model beside the server

// `ballots` has the first that was shown for each number and version of a lot, and `proposals` the
// first for each count of edits and stretch.
data Run {
  id: Text,
  at_opening: Model,
  clients: List<TestClient>,
  deputy: TestClient,
  model: Model,
  ballots: Map<(Int, Int), (Person, Ballot)> = Map(),
  proposals: Map<(Int, Best), Proposal> = Map(),
  batches: List<NoticeBatch> = [],
}

fn Run.client(self, person: Person) -> TestClient { copy @clients[Int(person)] }

fn Run.client_to_list(self, is_for_admin: Bool) -> TestClient {
  if is_for_admin { copy @deputy } else { @client(:admin) }
}

fn Run.take_step(edit self, step: Step) {
  (clerk, count) = (@client(:admin), @model.lots.size)
  match step {
    :sign(pick) => @answer(pick % count, :signed)
    :sign_two(pick) => for at in [pick % count, (pick + 2) % count] {
      @answer(at, :signed)
      @look()
    }
    :take_back(pick) => @answer(
      pick % count,
      if @model.lots[pick % count].is_signed() { :withdrawn } else { :declined },
    )
    :add(pick, owner) => {
      @model.added += 1
      lot = ModelLot { number: @model.added, owner, holder: owner, feet: length(pick) }
      adding = Server.lots.add(@id, lot.details())
      if owner is :admin { expect clerk.send(adding) fails e and e.kind is :invalid }
      @client_to_list(owner is :admin).send(adding)
      @model.mail.push((owner, "Please sign or decline"))
      @model.lots.push(lot)
      @model.edits += 1
    }
    :resurvey(pick, size) =>
      @correct(pick % count, ModelLot { ..@model.lots[pick % count], feet: length(size) })
    :sell(pick, owner) =>
      @correct(pick % count, ModelLot { ..@model.lots[pick % count], owner, holder: owner })
    :move_to_end(pick) => {
      clerk.send(Server.lots.move(@id, clerk.send(Server.lots.list(@id))[pick % count].id, none))
      moved = @model.lots.remove(pick % count)
      @model.lots.push(moved)
      @model.edits += 1
    }
    :remove(pick) => if count > 1 {
      remove_lot(clerk, @id, pick % count)
      lot = @model.lots.remove(pick % count)
      if lot.holder is some(holder) {
        @model.mail.push((holder, "Admin, has removed {lot.number} Quarry Rd from"))
      }

      @model.edits += 1
    }
    :set_terms(is_dear, has_note) => @set_terms(if is_dear { 50 } else { 40 }, has_note)
    :try_locked_terms(pick) => {
      var terms = Terms { ..@model.terms(), cost_per_foot: 45 }
      if pick < 3 { terms.road = "Oak Road" } else { terms.required_share = Share(11 * pick) }
      expect edit_terms(clerk, @id, terms) fails e and e.kind is :invalid
    }
    :disable_for_a_while(is_ann) => @disable_for_a_while(if is_ann { :ann } else { :bo })
    :clear_email(pick) =>
      @correct(pick % count, ModelLot { ..@model.lots[pick % count], holder: none })
    :change_postal_address(pick) => @change_postal_address(pick % count)
    :print(is_all) => @print(if is_all { :all } else { :needed })
    :confirm(pick) => if not @batches.is_empty() { @confirm(pick % @batches.size) }
    :post_and_claim(pick, claimant) => @post_and_claim(pick % count, claimant)
    :crash => {
      kill()
      start([])
    }
  }
}

// The owner uses the oldest screen that should still do.
fn Run.answer(edit self, position: Int, choice: Choice) {
  lot = copy @model.lots[position]
  holder = lot.holder else return
  (_, ballot) = @ballots.get((lot.number, lot.version)) else panic("every owner has looked")
  wait(1s)
  @client(holder).send(Server.answers.give(Seen.of(ballot), choice))
  @model.lots[position] = ModelLot {
    ..lot,
    answer: ModelAnswer { giver: holder, choice },
    version: lot.version + 1,
  }

  @model.answers += 1
}

fn Run.correct(edit self, position: Int, take corrected: ModelLot) {
  seller = @model.lots[position].holder
  is_for_admin = corrected.holder == :admin and seller != :admin
  if is_for_admin {
    expect correct_lot(@client(:admin), @id, position, corrected.details()) fails e
      and e.kind is :invalid
  }

  correct_lot(@client_to_list(is_for_admin), @id, position, corrected.details())
  if corrected == @model.lots[position] { return }
  if corrected.holder is some(holder) { @model.mail.push((holder, "Please sign or decline")) }
  if corrected.holder != seller { @model.email_corrections += 1 }
  if corrected.holder != seller and seller is some(loser) {
    @model.mail.push((loser, "has taken your email address off {corrected.number} Quarry Rd"))
  }

  corrected.lapse()
  corrected.code = none
  @model.lots[position] = corrected
  @model.edits += 1
}

fn Run.change_postal_address(edit self, position: Int) {
  was = copy @model.lots[position]
  @model.lots[position] = ModelLot {
    ..was,
    has_po_box: not was.has_po_box,
    code: none,
    notice: :missing,
  }

  correct_lot(@client(:admin), @id, position, @model.lots[position].details())
  @model.postal_corrections += 1
  @model.edits += 1
}

fn Run.print(edit self, which: Selection) {
  due = @model.lots.filter(lot => lot.needs_notice() or (which is :all and lot.holder is none))
  printing = Server.letters.print_notices(@id, which)
  if due.is_empty() {
    expect @client(:admin).send(printing) fails e and e.kind is :invalid
    return
  }

  batch = @client(:admin).send(printing)
  letters = batch.letters
  expect letters.map(letter => (copy letter.to.lot, letter.charge.units))
    == due.map(lot => (Text(lot.details().address), lot.feet * @model.cost * 100))
  for edit lot in @model.lots {
    letter = letters.first_where(it => it.to.lot == lot.details().address) else continue
    expect (letter.to.postal_address is not none) == lot.has_po_box
    (lot.code, lot.notice) = (letter.code, :on_screen)
  }

  @model.codes.extend(letters.map(letter => copy letter.code))
  @model.printings += 1
  @batches.push(batch)
}

// The clerk confirms from the screen that showed this batch, however old.
fn Run.confirm(edit self, number: Int) {
  batch = copy @batches[number]
  var counted = List<Text>(), is_news = false
  for edit lot in @model.lots {
    letter = batch.letters.first_where(it => lot.code == it.code) else continue
    if lot.notice is :missing { continue }
    if lot.notice is :on_screen { is_news = true }
    lot.notice = :on_paper
    counted.push(letter.code)
  }

  if is_news { @model.confirmings += 1 }
  expect @client(:admin).send(confirming(@id, batch)).map(outdated => outdated.lot_id)
    == batch.letters.filter(letter => not counted.has(letter.code)).map(letter => letter.lot_id)
}

// They use the code that the lot has, however old, or else a new one.
fn Run.post_and_claim(edit self, position: Int, claimant: Person) {
  if @model.lots[position].code is none {
    @correct(position, ModelLot { ..@model.lots[position], holder: none })
    @print(:needed)
  }

  code = copy (@model.lots[position].code else panic("it was just printed"))
  if claimant is :admin {
    expect enter_code(@client(:admin), code) fails e and e.kind is :forbidden
    return
  }

  enter_code(@client(claimant), code)
  @model.lots[position] = ModelLot { ..@model.lots[position], holder: claimant, code: none }
  @model.lots[position].lapse()
  @model.edits += 1
}

fn Run.set_terms(edit self, cost: Int, has_note: Bool) {
  (is_new_cost, is_new_note) = (cost != @model.cost, has_note != @model.has_note)
  (@model.cost, @model.has_note) = (cost, has_note)
  edit_terms(@client(:admin), @id, @model.terms())
  if not is_new_cost and not is_new_note { return }
  @model.edits += 1
  if is_new_cost {
    for edit lot in @model.lots { lot.lapse() }
  }

  words = match (is_new_cost, is_new_note) {
    (true, true) => "needs a new answer. The note to owners has changed too."
    (true, false) => "needs a new answer.\n"
    else => "has changed the note"
  }

  for owner in Set.of(@model.lots.filter_map(lot => lot.holder)) {
    @model.mail.push((owner, words))
  }
}

fn Run.disable_for_a_while(edit self, owner: Person) {
  for is_disabled in [true, false] { set_disabled(@client(:admin), owner.name, is_disabled) }
  @clients[Int(owner)] = signed_in(owner.name)
  signatures = @model.lots.count(lot => lot.holder == owner and lot.is_signed())
  if signatures > 0 { @model.mail.push((owner, "Your account has been disabled")) }
  @model.answers += signatures
  for edit lot in @model.lots {
    if lot.holder == owner and lot.is_signed() {
      lot.answer = ModelAnswer { giver: owner, choice: :signed, is_current: false }
    }
  }
}

// Everyone checks their screen, and keeps what it offers.
fn Run.look(edit self) {
  best = @model.best()
  for viewer in Person.all {
    client = @client(viewer)
    listed = client.send(Server.roads.list())
    if not @model.is_seen_by(viewer) {
      expect listed.is_empty()
      expect client.send(Server.roads.one(@id)) fails e and e.kind is :not_found
      expect client.send(Server.amendments.list(@id)) fails e and e.kind is :not_found
      continue
    }

    road = client.send(Server.roads.one(@id))
    expect listed == [copy road]
    expect road.terms == @model.terms()
    @model.expect_lots(viewer, road)
    @expect_explained(client.send(Server.amendments.list(@id)))
    expect road.stretch.map(
      it => (Int(it.from), it.to - 1, it.frontage.units / 100, it.signed.units / 100)
    ) == best
    for i, lot in @model.lots {
      ballot = road.lots[i].ballot else continue
      _ = @ballots.get_or_insert((lot.number, lot.version), (viewer, ballot))
    }

    if best is some(found) and road.stretch is some(stretch) {
      _ = @proposals.get_or_insert((@model.edits, found), Proposal {
        revision: road.revision,
        stretch,
      })
    }
  }
}

fn Model.expect_lots(self, viewer: Person, road: Road) {
  expect road.lots.map(lot => lot.address) == @lots.map(lot => lot.details().address)
  expect road.lots.map(lot => lot.standing) == @lots.map(lot => lot.standing(viewer))
  expect road.lots.map(lot => lot.charge.units) == @lots.map(lot => lot.feet * @cost * 100)
  expect road.lots.map(lot => lot.ballot is not none)
    == @lots.map(lot => lot.holder == viewer and road.stage is :open)
}

// From the petition as it was opened, and its list of changes, an owner can work out how it is now.
fn Run.expect_explained(self, since: SinceOpening) {
  var listing = @at_opening.listing(), cost = CostPerFoot(@at_opening.cost), has_note = false
  var emails = 0, postal_addresses = 0
  for change in since.amendments.flat_map(edited => copy edited.changes) {
    match change {
      :added(lot, owner, frontage) => listing.push((lot, owner, frontage))
      :removed(lot, owner, frontage) =>
        expect listing.remove(place_of(listing, lot)) == (lot, owner, frontage)
      :moved(lot, from, to) => {
        moved = listing.remove(from - 1)
        expect moved.0 == lot and from != to
        listing.insert(to - 1, moved)
      }
      :owner(lot, was, now) => expect replace(edit listing[place_of(listing, lot)].1, now) == was
      :email(_) => emails += 1
      :postal_address(_) => postal_addresses += 1
      :frontage(lot, was, now) => expect replace(edit listing[place_of(listing, lot)].2, now) == was
      :cost(was, now) => expect replace(edit cost, now) == was
      :note => has_note = not has_note
      :address(_, _) => panic("no step changes an address")
    }
  }

  expect listing == @model.listing()
  expect (emails, postal_addresses) == (@model.email_corrections, @model.postal_corrections)
  expect cost == CostPerFoot(@model.cost) and has_note == @model.has_note and since.is_complete
}

fn place_of(listing: [(Text, Text, Frontage)], address: Str) -> Size {
  listing.find_where(lot => lot.0 == address) else panic("it isn't listed")
}

fn Model.expect_mail(edit self, since: Checkpoint) {
  wait(5s)
  for person in Person.all {
    sent = since.outgoing_calls("MAIL {person.name}@example.com")
    due = @mail.filter(((to, _)) => to == person)
    expect sent.size == due.size
    for (_, words) in due { expect sent.any(mail => mail.body.contains(words)) }
  }

  @mail.clear()
}

fn Run.expect_old_screens_refused(self) {
  for (number, version), (holder, ballot) in @ballots {
    lot = @model.lots.first_where(listed => listed.number == number)
    if lot?.version == version { continue }
    signing = Server.answers.give(Seen.of(ballot), :signed)
    if lot is none or not @model.is_seen_by(holder) {
      expect @client(holder).send(signing) fails e and e.kind is :not_found
    } else if lot?.holder != holder {
      expect @client(holder).send(signing) fails e and e.kind is :forbidden
    } else {
      expect @client(holder).send(signing) fails e and e.code == "changed_elsewhere"
    }
  }

  for (edits, found), proposal in @proposals {
    if edits == @model.edits and @model.best() == found { continue }
    expect @client(:admin).send(Server.certifying.certify(@id, Seen.of(proposal))) fails e
      and e.message.starts_with("Nothing was certified.")
  }
}

fn Run.expect_notices(self) {
  clerk = @client(:admin)
  (listed, needy) = (clerk.send(Server.lots.list(@id)), needing(clerk, @id))
  expect listed.map(lot => copy lot.details) == @model.lots.map(lot => lot.details())
  expect listed.map(lot => needy.has(lot.id)) == @model.lots.map(lot => lot.needs_notice())
  for code in @model.codes {
    if not @model.lots.any(lot => lot.code == code) { expect_refused(@client(:ann), code) }
  }
}

// Certifies from the oldest screen that should still do, or closes if nothing qualifies.
fn Run.finish(edit self) {
  clerk = @client(:admin)
  if @model.best() is some(found) {
    proposal = @proposals.get((@model.edits, found)) else panic("the clerk has looked")
    certify = Server.certifying.certify(@id, Seen.of(proposal))
    untold = @model.lots[found.0..found.1 + 1].filter(lot => lot.needs_notice())
    if not untold.is_empty() {
      named = untold.map(lot => Text(lot.details().address)).join("; ")
      expect clerk.send(certify) fails e and e.message.ends_with(" for {named}.")
      @print(:needed)
      @confirm(@batches.size - 1)
    }

    clerk.send(certify)
  } else {
    clerk.send(closing(clerk, @id))
  }

  for code in @model.codes { expect_refused(@client(:ann), code) }
  for lot in @model.lots {
    holder = lot.holder else continue
    (_, ballot) = @ballots.get((lot.number, lot.version)) else panic("every owner has looked")
    expect @client(holder).send(Server.answers.give(Seen.of(ballot), :declined)) fails e
      and e.message.ends_with("so it can't be changed.")
  }

  // The history also has the opening and the end.
  expect clerk.send(Server.history.list(@id)).size
    == @model.edits + @model.answers + @model.printings + @model.confirmings + 2
  @look()
}

fn Run.try_again(edit self) {
  (clerk, runs, since) = (@client(:admin), @model.uncharged_runs(), quiet())
  if runs.is_empty() {
    expect draft_rest(clerk, @id) fails e and e.kind is :invalid
    return @look()
  }

  ids = draft_rest(clerk, @id)
  expect ids.map(id => details_of(clerk, id)) == runs.map(run => run.map(lot => lot.details()))
  @model.expect_mail(since)
  for i, id in ids {
    for owner in [Person.ann, Person.bo] {
      expect @client(owner).send(Server.roads.one(id)) fails e and e.kind is :not_found
    }

    open_draft(clerk, id)
    expect clerk.send(Server.roads.one(id)).terms == @model.terms()
    expect standings(clerk, id) == runs[i].map(_ => Standing.silent)
    expect needing(clerk, id).size == runs[i].count(lot => lot.holder is none)
    expect clerk.send(Server.amendments.list(id)).amendments.is_empty()
  }

  for code in @model.codes { expect_refused(@client(:ann), code) }
}

fn follow(share: Int, steps: [Step]) {
  play(() => {
    lots = List.filled_by(4, i => ModelLot {
      number: i + 1,
      owner: Person.all[i % 2],
      holder: Person.all[i % 2],
      feet: [60, 40, 60, 120][i],
    })

    (clerk, model) = (signed_in("admin"), Model { lots, added: 4, share })
    id = draft_of(clerk, quarry_lots([("ann", 60), ("bo", 40), ("ann", 60), ("bo", 120)]))
    edit_terms(clerk, id, model.terms())
    open_draft(clerk, id)
    var run = Run {
      id,
      at_opening: copy model,
      clients: [joined("ann"), joined("bo"), clerk],
      deputy: new_clerk("deputy"),
      model,
    }

    run.look()
    wait(30s)
    for step in steps {
      since = checkpoint()
      run.take_step(step)
      run.model.expect_mail(since)
      run.expect_old_screens_refused()
      run.expect_notices()
      run.look()
    }

    run.finish()
    run.try_again()
  })
}

test "the stretch, the signatures and the charges follow a plain model" (
  share: Pick,
  steps: [Step; 16],
) with scenarios {
  set_time_limit(2m)
  follow(50 + 10 * share, steps)
}

test "nothing comes back when a lot is sold and bought back, or the cost is put back"
    with scenarios {
  follow(60, [
    :sign_two(0), :take_back(1), :sell(0, :bo), :sell(2, :bo), :sell(0, :ann), :sell(1, :ann),
    :sign(3), :set_terms(true, false), :set_terms(false, true), :sign(0),
  ])
}

test "disabling lapses only that account's signatures, and no edit brings them back"
    with scenarios {
  follow(60, [
    :sign_two(0), :sign(1), :take_back(3), :disable_for_a_while(true), :move_to_end(0), :sign(1),
    :set_terms(false, true), :disable_for_a_while(false), :sell(0, :ann), :sell(0, :bo),
  ])
}

test "a code outlasts moves, costs and crashes, but no correction" with scenarios {
  follow(50, [
    :sign(3), :clear_email(3), :clear_email(2), :print(false), :set_terms(true, true),
    :move_to_end(0), :crash, :post_and_claim(2, :admin), :post_and_claim(2, :bo), :sign(2),
    :change_postal_address(2), :print(true), :change_postal_address(1), :change_postal_address(1),
  ])
}

test "both sides of a stretch are drafted, with no answer, notice or code" with scenarios {
  follow(100, [
    :sign(0), :sign(2), :take_back(0), :clear_email(3), :print(true), :take_back(1), :crash,
  ])
}

test "an old screen confirms just the notices that are still good" with scenarios {
  follow(50, [
    :clear_email(1), :clear_email(2), :print(false), :change_postal_address(1), :confirm(0),
    :print(true), :confirm(0), :crash, :confirm(1), :set_terms(true, false), :confirm(1), :sign(3),
  ])
}
