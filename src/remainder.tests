import tasks
import test_tabs { css }
import server/scenarios { TestClient, anonymous, wait }
import ../share/postal { PostalAddress }
import ../share/stretch { Stretch }
import ./helpers {
  certifying, choose, closing, details_of, draft_of, draft_rest, edit_terms, elm_terms, enter_code,
  expect_refused, joined, lot_at, mail_to, needing, new_clerk, open_draft, post_notices, quiet,
  remove_lot, seen_revision, standings, terms_for,
}
import ./history
import ./lots
import ./main { play }
import ./petition { Certificate, Closure, Stage, Terms }
import ./petitions
import ./roads

const asphalt = Terms { ..elm_terms, description: "Asphalt" }

// These are the lots once Ed has claimed his.
fn six_lots() -> List<LotDetails> {
  [
    lot_at("1 Elm", "ann", 100),
    lot_at("2 Elm", "bo", 80),
    lot_at("3 Elm", "cy", 120),
    LotDetails {
      ..lot_at("4 Elm", "di", 400),
      email: none,
      postal_address: PostalAddress.of("PO Box 7, Ash"),
    },
    lot_at("5 Elm", "ed", 200),
    lot_at("6 Elm", "flo", 90),
  ]
}

data Elm {
  id: Text,
  clerk: TestClient,
  ann: TestClient,
  ed: TestClient,
  flo: TestClient,
  dis_code: Text,
}

// Ann, Cy and Ed have signed, and Flo has declined. The stretch is 1 Elm to 3 Elm.
fn open_elm() -> Elm {
  (clerk, ann, ed, flo) = (new_clerk(), joined("ann"), joined("ed"), joined("flo"))
  var listed = six_lots()
  listed[4].email = none
  id = draft_of(clerk, listed, elm_terms)
  edit_terms(clerk, id, asphalt)
  open_draft(clerk, id)
  printed = post_notices(clerk, id)
  enter_code(ed, printed[1].code)
  choose(ann, id, 0)
  choose(joined("cy"), id, 2)
  choose(ed, id, 4)
  choose(flo, id, 5, :declined)
  Elm { id, clerk, ann, ed, flo, dis_code: printed[0].code }
}

fn certified_elm() -> Elm {
  elm = open_elm()
  elm.clerk.send(certifying(elm.clerk, elm.id))
  elm
}

fn only_draft(clerk: TestClient, id: Str) -> Text {
  [draft] = draft_rest(clerk, id) else panic("it should make one draft")
  draft
}

fn count_petitions(viewer: TestClient) -> Int { viewer.send(Server.roads.list()).size }

test "the lots that weren't charged go into a draft, which owners aren't told of" with scenarios {
  play(() => {
    (elm, since) = (certified_elm(), quiet())
    clerk = elm.clerk
    was = (clerk.send(Server.roads.one(elm.id)), clerk.send(Server.history.list(elm.id)))
    id = only_draft(clerk, elm.id)
    road = clerk.send(Server.roads.one(id))
    expect road.stage is :draft and road.terms == asphalt
    expect details_of(clerk, id) == six_lots()[3..]
    expect (clerk.send(Server.roads.one(elm.id)), clerk.send(Server.history.list(elm.id))) == was
    for owner in [elm.ed, elm.flo] {
      expect count_petitions(owner) == 1
      expect owner.send(Server.roads.one(id)) fails e and e.kind is :not_found
    }

    wait(30s)
    expect since.outgoing_calls("MAIL").is_empty()
  })
}

test "the button shows the clerk the draft, and makes just one even if its reply is lost"
    with scenarios, test_tabs {
  play(() => {
    elm = certified_elm()
    tab = elm.clerk.open_tab("/petitions/{elm.id}")
    tab.set_network(each(:ok, :lost_reply(1)))
    tab.click("Draft the rest")
    wait(30s)
    expect count_petitions(elm.clerk) == 2
    expect tab.texts(css("h1")) == ["Elm Road"] and tab.texts(css(".stage")) == ["Draft"]
    expect tab.is_visible("$40.00 a foot · 60% support required") and tab.is_visible("Asphalt")
    expect tab.is_visible("3 lots along 690 ft")
    tab.click("Edit lots")
    expect tab.texts(css(".lot-row strong")) == ["4 Elm", "5 Elm", "6 Elm"]
    expect tab.texts(css(".lot-row small")) == [
      "di · no email, so can't sign",
      "Post to PO Box 7, Ash",
      "ed · ed@example.com",
      "flo · flo@example.com",
    ]
  })
}

test "every owner is asked afresh, and what's left of that petition can be drafted in turn"
    with scenarios, test_tabs {
  play(() => {
    (elm, since) = (certified_elm(), quiet())
    (clerk, dearer) = (elm.clerk, Terms { ..asphalt, cost_per_foot: 45, required_share: 50 })
    id = only_draft(clerk, elm.id)
    edit_terms(clerk, id, dearer)
    open_draft(clerk, id)
    expect mail_to(since, "ed").map(text => text.contains("$9,000.00")) == [true]
    expect mail_to(since, "flo").map(text => text.contains("$4,050.00")) == [true]
    expect since.outgoing_calls("MAIL").size == 2
    expect elm.ann.send(Server.roads.one(id)) fails e and e.kind is :not_found
    expect standings(clerk, id) == [:silent, :silent, :silent]
    expect clerk.send(Server.roads.one(id)).stretch is none
    expect elm.ed.open_tab("/petitions/{id}").is_visible("The lots and the terms haven't changed.")
    expect needing(clerk, id) == [clerk.send(Server.lots.list(id))[0].id]
    expect_refused(joined("di"), elm.dis_code)

    choose(elm.ed, id, 1)
    clerk.send(certifying(clerk, id))
    tab = clerk.open_tab("/petitions/{id}/certificate")
    expect tab.has_text(css(".finding"), "5 Elm to 6 Elm, has 290 ft")
    expect tab.texts(css(".roll-total strong")) == ["$13,050.00"]
    tab.visit("/petitions/{elm.id}/certificate")
    expect tab.texts(css(".roll-total strong")) == ["$12,000.00"]

    third = only_draft(clerk, id)
    expect details_of(clerk, third) == six_lots()[3..4]
    expect clerk.send(Server.roads.one(third)).terms == dearer
  })
}

test "each press on a closed petition copies every lot, and only one of the drafts can open"
    with scenarios, test_tabs {
  play(() => {
    elm = open_elm()
    clerk = elm.clerk
    clerk.send(closing(clerk, elm.id))
    tab = clerk.open_tab("/petitions/{elm.id}")
    for _ in 0..2 {
      tab.click("Draft the rest")
      expect tab.is_visible("6 lots along 990 ft")
      tab.back()
    }

    [second, first, _] =
      clerk.send(Server.roads.list()).map(road => copy road.id) else panic("two were made")
    expect details_of(clerk, first) == six_lots() and details_of(clerk, second) == six_lots()
    open_draft(clerk, first)
    expect standings(clerk, first) == List.filled(6, roads.Standing.silent)
    expect open_draft(clerk, second) fails e
      and e.message == "1 Elm is already in another open petition for this road."
    clerk.send(Server.petitions.delete_draft(second, seen_revision(clerk, second)))
    expect count_petitions(clerk) == 2
  })
}

test "two clerks who press at the same time each get a whole draft" with scenarios {
  play(() => {
    elm = certified_elm()
    (clerks, pressing) = ([elm.clerk, new_clerk("deputy")], Server.petitions.draft_rest(elm.id))
    replies = simulate(only: [], () => tasks.map_index(2, i => clerks[i].post_call(pressing)))
    expect replies.all(reply => reply.status() < 300)
    made = elm.clerk.send(Server.roads.list()).filter(road => road.id != elm.id)
    expect made.map(road => details_of(elm.clerk, road.id) == six_lots()[3..]) == [true, true]
  })
}

fn expect_nothing_drafted(clerk: TestClient, id: Str, reason: Str) {
  count = count_petitions(clerk)
  tab = clerk.open_tab("/petitions/{id}")
  expect tab.is_visible("History") and not tab.is_visible("Draft the rest")
  expect draft_rest(clerk, id) fails e and e.kind is :invalid and e.message == reason
  expect count_petitions(clerk) == count
}

test "nothing is drafted from a petition that hasn't ended, or has no lots left"
    with scenarios, test_tabs {
  play(() => {
    (elm, di) = (open_elm(), joined("di"))
    clerk = elm.clerk
    oak = draft_of(clerk, six_lots()[..1], terms_for("Oak Road"))
    for id in [oak, elm.id] {
      reason = "The rest can't be drafted until this petition is certified or closed."
      expect_nothing_drafted(clerk, id, reason)
    }

    enter_code(di, elm.dis_code)
    choose(di, elm.id, 3)
    clerk.send(certifying(clerk, elm.id))
    expect clerk.send(Server.roads.one(elm.id)).stretch?.frontage == 990
    charged_all = "This petition charged every lot, so there are none left to draft."
    expect_nothing_drafted(clerk, elm.id, charged_all)

    open_draft(clerk, oak)
    remove_lot(clerk, oak, 0)
    clerk.send(closing(clerk, oak))
    expect_nothing_drafted(clerk, oak, "This petition has no lots to copy.")
  })
}

test "owners and visitors can't draft the rest" with scenarios, test_tabs {
  play(() => {
    elm = certified_elm()
    tab = elm.ed.open_tab("/petitions/{elm.id}")
    expect tab.is_visible("See the certificate") and not tab.is_visible("Draft the rest")
    expect draft_rest(elm.ed, elm.id) fails e and e.kind is :forbidden
    expect draft_rest(anonymous(), elm.id) fails e and e.kind is :signed_out
    expect count_petitions(elm.clerk) == 1
  })
}

// Only 4 Elm is signed and certified, at 100%.
fn paved_in_the_middle(clerk: TestClient) -> Text {
  var listed = six_lots()
  listed[3] = lot_at("4 Elm", "di", 400)
  id = draft_of(clerk, listed, elm_terms)
  edit_terms(clerk, id, Terms { ..asphalt, required_share: 100 })
  open_draft(clerk, id)
  choose(joined("di"), id, 3)
  clerk.send(certifying(clerk, id))
  id
}

test "each side of a certified stretch gets its own draft, so no stretch can skip the paved lots"
    with scenarios {
  play(() => {
    clerk = new_clerk()
    [near, far] = draft_rest(clerk, paved_in_the_middle(clerk)) else panic("it should make two")
    expect details_of(clerk, near) == six_lots()[..3] and details_of(clerk, far) == six_lots()[4..]
    for id in [near, far] { open_draft(clerk, id) }
    choose(joined("cy"), near, 2)
    choose(joined("ed"), far, 0)
    expect clerk.send(Server.roads.one(near)).stretch?.frontage == 120
    expect clerk.send(Server.roads.one(far)).stretch?.frontage == 200
  })
}

test "the clerk is shown both drafts, and can go to either" with scenarios, test_tabs {
  play(() => {
    clerk = new_clerk()
    tab = clerk.open_tab("/petitions/{paved_in_the_middle(clerk)}")
    tab.click("Draft the rest")
    expect tab.texts(css(".made-drafts a")) == ["1 Elm to 3 Elm", "5 Elm to 6 Elm"]
    (link, length) =
      each(("1 Elm to 3 Elm", "3 lots along 300 ft"), ("5 Elm to 6 Elm", "2 lots along 290 ft"))
    expect tab.has_text(css(".made-drafts li", showing: link), length)
    tab.click(link)
    expect tab.texts(css(".stage")) == ["Draft"] and tab.texts(css(".stretch-card h2")) == [length]
    expect not tab.is_visible("Two drafts were made")
  })
}

// Returns the addresses in each draft. It's a closed petition if no lots are charged.
fn drafted_addresses(addresses: [Str], from: Size, to: Size) -> List<Text> {
  var ended = Petition.draft_of(asphalt, addresses.map(address => lot_at(address, "bo", 100)))
  ended.stage = if from == to {
    :closed(Closure { reason: "No funds", at: Clock.now() })
  } else {
    stretch = Stretch { from, to, frontage: 0, signed: 0 }
    :certified(Certificate { stretch, clerk: "Clerk", at: Clock.now() })
  }

  drafts(ended).map(draft => draft.lots.map(lot => Text(lot.details.address)).join(", "))
}

test "a lot that older data lists twice is copied once, or not at all if it was charged" {
  listed: [Str] = ["1 Elm", "2 Elm", "3 Elm", "2\u{a0}ELM", "4 Elm"]
  expect drafted_addresses(listed, 0, 0) == ["1 Elm, 2 Elm, 3 Elm, 4 Elm"]
  expect drafted_addresses(listed, 0, 2) == ["3 Elm, 4 Elm"]
  expect drafted_addresses(listed, 3, 5) == ["1 Elm, 3 Elm"]
  expect drafted_addresses(listed, 2, 3) == ["1 Elm, 2 Elm", "4 Elm"]
  expect drafted_addresses(listed[..4], 0, 3).is_empty()
}
