// Every helper that several files of tests use, apart from those in main.tests that start a scene.
import calls { Edit, Seen }
import email { Email }
import test_tabs { BrowserTab }
import server/scenarios {
  Behavior, Checkpoint, Reply, TestClient, anonymous, as_user, becomes_true, checkpoint,
  last_as_reply, set_peer, set_peer_behavior, start, wait,
}
import ../share/measures { CostPerFoot, dollars, feet, Frontage }
import ../share/postal { PostalAddress }
import ./account
import ./answers { Ballot, Choice }
import ./certifying { Proposal }
import ./claiming
import ./letters { NoticeBatch, NoticeLetter, Outdated, Selection, ShownNotice }
import ./lots
import ./main { play_with }
import ./people
import ./petition { LotDetails, Terms }
import ./petitions { Progress }
import ./reset
import ./roads { Standing }
import ./roles { Role }

// ## People

// `Server.FILE.NAME(…)` makes the call that the page would. A client's `send` sends it and returns
// the result, or fails as it would on the page. `post_call` returns the whole reply.
pub fn joined(name: Str) -> TestClient {
  since = checkpoint()
  _ = post_join(name, none)
  as_user(name).with_login(post_join(name, mailed_code(name, since)))
}

pub fn post_join(name: Str, code: Text?) -> Reply {
  anonymous().post_call(Server.account.join(name, "{name}@example.com", "a-password", code))
}

// Returns the code in the newest mail to them, which starts with that or with a link that ends in
// it.
pub fn mailed_code(name: Str, since: Checkpoint) -> Text {
  to_them: Text = "MAIL {name.lower_ascii()}@example.com"
  expect becomes_true(20s, () => not since.outgoing_calls(to_them).is_empty())
  line = copy last_as_reply(since.outgoing_calls(to_them)).body.lines()[0]
  Text(line.cut('#').1 else line)
}

// The settings in `play` add an admin, who is `signed_in("admin")`.
pub fn signed_in(name: Str) -> TestClient {
  signing_in = Server.account.sign_in("{name}@example.com", "a-password")
  as_user(name).with_login(anonymous().post_call(signing_in))
}

// Returns someone whom the admin has invited, and their account's id.
pub fn invited(name: Str, role: Role) -> (TestClient, Text) {
  (admin, since) = (signed_in("admin"), checkpoint())
  admin.send(Server.people.invite(name, "{name}@example.com", role))
  anonymous().send(Server.reset.set_password(mailed_code(name, since), "a-password"))
  (signed_in(name), id_of(admin, name))
}

pub fn new_clerk(name: Str = "clerk") -> TestClient { invited(name, :clerk).0 }

pub fn id_of(staff: TestClient, name: Str) -> Text {
  everyone = staff.send(Server.people.list())
  copy (everyone.first_where(it => it.email == "{name}@example.com") else panic("not listed")).id
}

pub fn set_disabled(admin: TestClient, name: Str, is_disabled: Bool) {
  admin.send(Server.people.set_disabled(id_of(admin, name), is_disabled))
}

pub fn join_by_form(tab: BrowserTab, name: Str) {
  tab.click("Create an account")
  tab.type("Email", "{name}@example.com")
  tab.type("Name", name)
  tab.type("Password", "a-password")
  since = checkpoint()
  tab.click("Join")
  tab.type("Code", mailed_code(name, since))
  tab.click("Join")
}

pub fn sign_in_by_form(tab: BrowserTab, name: Str, password: Str) {
  tab.type("Email", "{name}@example.com")
  tab.type("Password", password)
  tab.click("Sign in")
}

// ## Setting up a road

pub fn terms_for(road: Str) -> Terms {
  Terms { road, description: "", cost_per_foot: 40, required_share: 60 }
}

pub const elm_terms = terms_for("Elm Road")

// At this cost, a charge may have to be rounded.
pub const quarry_terms = Terms { ..terms_for("Quarry Road"), cost_per_foot: 42.50 }

// The lot's owner is `joined(name)`.
pub fn lot_at(address: Str, name: Str, frontage: Frontage) -> LotDetails {
  LotDetails { address, owner: name, email: Email.read("{name}@example.com"), frontage }
}

// Returns "1 Quarry Rd" and the lots after it, with these owners and frontages.
pub fn quarry_lots(owners: [(Str, Frontage)]) -> List<LotDetails> {
  List.filled_by(owners.size, i => lot_at("{i + 1} Quarry Rd", owners[i].0, owners[i].1))
}

// Returns the new draft's id. Its lots' ids count from 1.
pub fn draft_of(clerk: TestClient, listed: [LotDetails], terms: Terms = quarry_terms) -> Text {
  id = clerk.send(Server.petitions.create(terms))
  for details in listed { clerk.send(Server.lots.add(id, details)) }
  id
}

pub fn open_draft(clerk: TestClient, id: Str) {
  clerk.send(Server.petitions.open(id, seen_revision(clerk, id)))
}

// Drafts a petition and opens it.
pub fn open_road(
  clerk: TestClient,
  listed: [LotDetails],
  terms: Terms = quarry_terms,
) -> ignorable Text {
  id = draft_of(clerk, listed, terms)
  open_draft(clerk, id)
  id
}

// ## Roads to start from

// Opens a road of 1,000 ft, on which Bo's and Di's signatures carry lots 2 to 4.
pub fn partly_signed(clerk: TestClient, bo: TestClient, di: TestClient) -> Text {
  id = open_road(clerk, quarry_lots([
    ("ann", 200), ("bo", 100), ("cy", 80), ("di", 120), ("ed", 500),
  ]))
  choose(bo, id, 1)
  choose(di, id, 3)
  id
}

pub fn elm_lots() -> List<LotDetails> {
  [lot_at("1 Elm", "ann", 100), lot_at("2 Elm", "bo", 300), lot_at("3 Elm", "cy", 120)]
}

pub data ElmRoad { id: Text, clerk: TestClient, ann: TestClient, bo: TestClient, cy: TestClient }

// Ann and Cy have signed, and Bo, between them, has declined. The stretch is 3 Elm alone.
pub fn elm_road() -> ElmRoad {
  (clerk, ann, bo, cy) = (new_clerk(), joined("ann"), joined("bo"), joined("cy"))
  id = open_road(clerk, elm_lots(), elm_terms)
  choose(ann, id, 0)
  choose(bo, id, 1, :declined)
  choose(cy, id, 2)
  ElmRoad { id, clerk, ann, bo, cy }
}

// Bo and Di have no email address, and only Bo has a postal address.
pub fn postal_lots() -> List<LotDetails> {
  [
    lot_at("1 Elm", "Ann", 100),
    LotDetails {
      ..lot_at("2 Elm", "Bo", 80),
      email: none,
      postal_address: PostalAddress.of("PO Box 7, Ash"),
    },
    lot_at("3 Elm", "Cy", 120),
    LotDetails { ..lot_at("4 Elm", "Di", 400), email: none },
  ]
}

pub data PostalRoad { id: Text, clerk: TestClient, ann: TestClient, cy: TestClient }

// Ann and Cy have signed, so the stretch is 1 Elm to 3 Elm. Nothing has been printed.
pub fn postal_road() -> PostalRoad {
  (clerk, ann, cy) = (new_clerk(), joined("ann"), joined("cy"))
  id = open_road(clerk, postal_lots(), elm_terms)
  choose(ann, id, 0)
  choose(cy, id, 2)
  PostalRoad { id, clerk, ann, cy }
}

// ## Reading and editing a petition

pub fn id_of_road(viewer: TestClient, name: Str) -> Text {
  listed = viewer.send(Server.roads.list())
  copy (listed.first_where(road => road.terms.road == name) else panic("it isn't listed")).id
}

pub fn seen_revision(clerk: TestClient, id: Str) -> Seen<Int> {
  Seen.of(clerk.send(Server.roads.one(id)).revision)
}

pub fn details_of(clerk: TestClient, id: Str) -> List<LotDetails> {
  clerk.send(Server.lots.list(id)).map(lot => copy lot.details)
}

pub fn correct_lot(clerk: TestClient, id: Str, position: Int, details: LotDetails) {
  lot = copy clerk.send(Server.lots.list(id))[position]
  _ = clerk.send(Server.lots.correct(id, lot.id, Edit.of(lot.details, details)))
}

pub fn set_postal_address(clerk: TestClient, id: Str, position: Int, address: Str) {
  was = copy clerk.send(Server.lots.list(id))[position].details
  correct_lot(clerk, id, position, LotDetails { ..was, postal_address: PostalAddress.of(address) })
}

pub fn remove_lot(clerk: TestClient, id: Str, position: Int) {
  clerk.send(Server.lots.remove(id, Seen.of(clerk.send(Server.lots.list(id))[position])))
}

pub fn edit_terms(clerk: TestClient, id: Str, terms: Terms) {
  was = clerk.send(Server.roads.one(id)).terms
  _ = clerk.send(Server.petitions.set_terms(id, Edit.of(was, terms)))
}

pub fn set_cost(clerk: TestClient, id: Str, cost_per_foot: CostPerFoot) {
  edit_terms(clerk, id, Terms { ..clerk.send(Server.roads.one(id)).terms, cost_per_foot })
}

// ## Answers

pub fn ballot_of(owner: TestClient, id: Str, position: Int) -> Ballot {
  copy (owner.send(Server.roads.one(id)).lots[position].ballot else panic("they can't answer"))
}

pub fn choose(owner: TestClient, id: Str, position: Int, choice: Choice = :signed) {
  owner.send(Server.answers.give(Seen.of(ballot_of(owner, id, position)), choice))
}

pub fn standings(viewer: TestClient, id: Str) -> List<Standing> {
  viewer.send(Server.roads.one(id)).lots.map(lot => lot.standing)
}

// ## Mail

// Returns a checkpoint from after all the earlier mail has gone.
pub fn quiet() -> Checkpoint {
  wait(30s)
  checkpoint()
}

// Returns the text of each mail that they've had.
pub fn mail_to(since: Checkpoint, name: Str) -> List<Text> {
  wait(30s)
  since.outgoing_calls("MAIL {name}@example.com").map(call => copy call.body)
}

// The relay answers "no such user" to their mail from now on.
pub fn refuse_mail_to(name: Str) {
  set_peer_behavior("smtp", Behavior { response: :status(550), path: "{name}@example.com" })
}

// ## Notices and claims

// Prints notices and confirms them, and returns them in the lots' order.
pub fn post_notices(
  clerk: TestClient,
  id: Str,
  which: Selection = :needed,
) -> ignorable List<NoticeLetter> {
  batch = clerk.send(Server.letters.print_notices(id, which))
  expect clerk.send(confirming(id, batch)).is_empty()
  batch.letters
}

pub fn confirming(id: Str, batch: NoticeBatch) -> calls.ExportCall<List<Outdated>> {
  shown = batch.letters.map(letter => ShownNotice { lot_id: letter.lot_id, code: letter.code })
  Server.letters.confirm_notices(id, shown)
}

// Returns the ids of the lots that need a notice.
pub fn needing(clerk: TestClient, id: Str) -> List<Int> {
  listed = clerk.send(Server.letters.statuses(id))
  listed.filter(status => status.printed_at is none).map(status => status.lot_id)
}

pub fn enter_code(owner: TestClient, code: Str) { _ = owner.send(Server.claiming.claim_lot(code)) }

pub fn expect_refused(owner: TestClient, code: Str) {
  expect enter_code(owner, code) fails e
    and e.kind is :invalid
    and e.message
      == "That code doesn't work. Check it against your latest notice, or contact the county tax clerk's office."
}

// ## Ending a petition

// Returns the call that would certify the stretch that the clerk sees now.
pub fn certifying(clerk: TestClient, id: Str) -> calls.ExportCall<()> {
  road = clerk.send(Server.roads.one(id))
  stretch = road.stretch else panic("nothing qualifies")
  Server.certifying.certify(id, Seen.of(Proposal { revision: road.revision, stretch }))
}

// Certifies the stretch, and returns its length and what it's charged in all.
pub fn certified_total(clerk: TestClient, id: Str) -> Text {
  clerk.send(certifying(clerk, id))
  road = clerk.send(Server.roads.one(id))
  found = road.stretch else panic("it was just certified")
  total = road.lots[found.from..found.to].sum(lot => lot.charge)
  "{feet(found.frontage)} at {dollars(total)}"
}

// Expects certifying to be refused, naming just these lots, as in "2 Ash; 4 Ash".
pub fn expect_held_up(clerk: TestClient, id: Str, unmailed: Str = "", without_notice: Str = "") {
  var refusal = "Nothing was certified."
  if not unmailed.is_empty() {
    refusal.add(
      " Mail hasn't been sent for {unmailed}. Wait for it to be tried again, correct the email address, or clear that and post a notice."
    )
  }

  if not without_notice.is_empty() {
    refusal.add(" First print and confirm a notice, under Edit lots, for {without_notice}.")
  }

  expect clerk.send(certifying(clerk, id)) fails e and e.message == refusal
}

// Returns the call that would close the petition as the clerk sees it now.
pub fn closing(clerk: TestClient, id: Str) -> calls.ExportCall<()> {
  road = clerk.send(Server.roads.one(id))
  seen = Seen.of(Progress { revision: road.revision, stretch: road.stretch })
  Server.petitions.close(id, seen, "No funds")
}

pub fn draft_rest(clerk: TestClient, id: Str) -> List<Text> {
  clerk.send(Server.petitions.draft_rest(id))
}

// ## Older data

// From before edits were listed for owners, with what can no longer be made:
// - "Elm Road" and "elm  ROAD" are both open with `elm_lots()`, and Ann and Cy have signed both.
// - "Oak Road" is open with just Di's lot. She signed, and her account was then disabled.
// - Bo has an invitation as an owner, which has expired.
const before_amendments = embed "../test/older_data/before_amendments/"

// From the last release that didn't check on mail, paper or paved lots:
// - "Ash Road" is open with Ann's 100 ft, signed, Bo's 50, Cy's 5 and Di's 5. The relay took Ann's
//   and Cy's mail, and refused Bo's. Di's was never tried.
// - "Birch Road" is open with Ann's 100 ft, signed, and two lots of 20 whose notices were printed.
// - "Elm Road" listed 1 Elm to 3 Elm, and 2 Elm alone was certified. Its newest petition is open
//   with just 1 Elm, Ann's 500 ft, and 3 Elm, Cy's 300.
const before_mail_checks = embed "../test/older_data/before_mail_checks/"

// From the last release whose code called a queued mail a Notice. It could send no mail:
// - "Ash Road" is open with Ann's 100 ft, signed, Bo's 20 and Cy's 20. Di's lot was removed.
// - Cy has no email address, and his notice was printed but not confirmed.
const before_mail_renaming = embed "../test/older_data/before_mail_renaming/"

pub type OlderData = before_amendments | before_mail_checks | before_mail_renaming

// The relay refuses any mail that's waiting once more, so that isn't tried again for some minutes.
pub fn play_on_older_data(which: OlderData, scene: fn()) {
  (store, has_waiting_mail) = match which {
    :before_amendments => (before_amendments[..], false)
    :before_mail_checks => (before_mail_checks[..], true)
    :before_mail_renaming => (before_mail_renaming[..], true)
  }

  paths: List<Text> = store.map(((name, _)) => "data/{name}")
  files = List.filled_by(store.size, i => (paths[i][..], store[i].1[..]))
  play_with(files: files, autostart: false, () => {
    if has_waiting_mail { set_peer("smtp", :status(550)) }
    start([])
    if has_waiting_mail {
      wait(30s)
      set_peer("smtp", :ok)
    }

    scene()
  })
}

// A scene can't check a password that the built server hashed, so they choose another.
pub fn returning(name: Str) -> TestClient {
  since = checkpoint()
  anonymous().send(Server.reset.send_link("{name}@example.com"))
  anonymous().send(Server.reset.set_password(mailed_code(name, since), "a-password"))
  signed_in(name)
}
