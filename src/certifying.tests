import csv
import tasks
import test_tabs { css }
import server/scenarios { TestClient, becomes_true, wait }
import ./account
import ./answers
import ./helpers {
  ballot_of, certified_total, certifying, choose, closing, correct_lot, draft_of, edit_terms,
  expect_held_up, id_of_road, joined, lot_at, new_clerk, open_draft, open_road, partly_signed,
  play_on_older_data, post_notices, postal_road, quarry_lots, remove_lot, returning, seen_revision,
  set_cost, set_postal_address, standings, terms_for,
}
import ./lots
import ./main { play }
import ./petition { LotDetails, Terms }
import ./roads

fn is_certified(clerk: TestClient, id: Str) -> Bool {
  clerk.send(Server.roads.one(id)).stage is :certified(_)
}

test "certification fails if a withdrawal has left the stretch short" with scenarios {
  play(() => {
    (clerk, bo) = (new_clerk(), joined("bo"))
    id = partly_signed(clerk, bo, joined("di"))
    stale = certifying(clerk, id)
    choose(bo, id, 1, each(:withdrawn, :declined))
    expect clerk.send(stale) fails e
      and e.message
        == "Nothing was certified. A withdrawal has left that stretch short: it has 120 ft signed, and needs 180 ft."

    // Di's lot still carries Cy's, at exactly 60%.
    clerk.send(certifying(clerk, id))
    expect clerk.send(Server.roads.one(id)).stretch
      == Stretch { from: 2, to: 4, frontage: 200, signed: 120 }
  })
}

test "a clerk looks again if the stretch has grown, or the lots have changed" with scenarios {
  play(() => {
    clerk = new_clerk()
    id = partly_signed(clerk, joined("bo"), joined("di"))
    shorter = certifying(clerk, id)
    choose(joined("ann"), id, 0)
    expect clerk.send(shorter) fails e and e.message.contains("An owner has just changed")

    // The stretch's figures are the same after this move, but its lots are in another order.
    unmoved = certifying(clerk, id)
    clerk.send(Server.lots.move(id, 3, 2))
    expect clerk.send(unmoved) fails e and e.message.contains("A clerk has just changed")
    expect not is_certified(clerk, id)
  })
}

test "a clerk looks again after any edit, even one that leaves the stretch's figures alone"
    with scenarios {
  play(() => {
    clerk = new_clerk()
    id = partly_signed(clerk, joined("bo"), joined("di"))
    (stale, road) = (certifying(clerk, id), clerk.send(Server.roads.one(id)))
    match each("remove", "add", "correct", "note") {
      "remove" => remove_lot(clerk, id, 4)
      "add" => clerk.send(Server.lots.add(id, lot_at("6 Quarry Rd", "flo", 10)))
      "correct" => correct_lot(clerk, id, 2, lot_at("3 Quarry Rd", "flo", 80))
      else => edit_terms(clerk, id, Terms { ..road.terms, description: "Two lanes." })
    }

    expect clerk.send(Server.roads.one(id)).stretch == road.stretch
    expect clerk.send(stale) fails e and e.message.contains("A clerk has just changed")
  })
}

test "an owner can't certify, and a clerk can't make up a stretch" with scenarios {
  play(() => {
    (clerk, bo) = (new_clerk(), joined("bo"))
    id = partly_signed(clerk, bo, joined("di"))
    expect bo.send(certifying(clerk, id)) fails e and e.kind is :forbidden

    stretch = Stretch { from: 1, to: each(2, 5, 900), frontage: 300, signed: 220 }
    made_up = Proposal { revision: seen_revision(clerk, id).value, stretch }
    expect clerk.send(Server.certifying.certify(id, Seen.of(made_up))) fails e
      and e.kind is :invalid
    expect not is_certified(clerk, id)
  })
}

test "a stretch isn't certified while a lot in it needs a notice" with scenarios {
  play(() => {
    elm = postal_road()
    (clerk, id) = (elm.clerk, elm.id)
    expect_held_up(clerk, id, without_notice: "2 Elm")
    post_notices(clerk, id, :one(4))
    expect_held_up(clerk, id, without_notice: "2 Elm")
    post_notices(clerk, id)
    set_postal_address(clerk, id, 1, "PO Box 8, Ash")
    _ = clerk.send(Server.lots.paste(id, "0 Elm,Ed,,10"))
    clerk.send(Server.lots.move(id, clerk.send(Server.lots.list(id))[4].id, 1))
    certify = certifying(clerk, id)
    expect_held_up(clerk, id, without_notice: "0 Elm; 2 Elm")

    // Printing doesn't put the clerk's screen out of date.
    post_notices(clerk, id)
    clerk.send(certify)
    expect is_certified(clerk, id)
  })
}

test "a petition that an earlier release opened needs notices too, and keeps its signatures"
    with scenarios {
  play_on_older_data(:before_amendments, () => {
    admin = returning("admin")
    id = id_of_road(admin, "Elm Road")
    set_postal_address(admin, id, 0, "5 Lake Dr, Ash")
    correct_lot(admin, id, 1, LotDetails {
      address: "2 Elm",
      owner: "Bo",
      email: none,
      frontage: 80,
    })

    expect standings(admin, id) == [:signed, :silent, :signed]
    expect_held_up(admin, id, without_notice: "2 Elm")
    post_notices(admin, id)
    admin.send(certifying(admin, id))
  })
}

test "nothing changes once a petition is certified or closed" with scenarios {
  play(() => {
    (clerk, bo) = (new_clerk(), joined("bo"))
    id = partly_signed(clerk, bo, joined("di"))
    withdrawing = Server.answers.give(Seen.of(ballot_of(bo, id, 1)), :withdrawn)
    (certify, close) = (certifying(clerk, id), closing(clerk, id))
    ending = each("certified", "closed")
    clerk.send(if ending == "certified" { certify } else { close })

    too_late: Text = "This petition has been {ending}, so it can't be changed."
    expect bo.send(withdrawing) fails e and e.message == too_late
    expect set_cost(clerk, id, 99) fails e and e.message == too_late
    for call in [
      certify,
      close,
      Server.lots.add(id, lot_at("6 Quarry Rd", "flo", 10)),
      Server.lots.move(id, 1, none),
    ] {
      expect clerk.send(call) fails e and e.message == too_late
    }
  })
}

test "of a withdrawal and a certification at the same time, exactly one succeeds" with scenarios {
  play(() => {
    (clerk, bo) = (new_clerk(), joined("bo"))
    id = partly_signed(clerk, bo, joined("di"))
    withdrawing = Server.answers.give(Seen.of(ballot_of(bo, id, 1)), :withdrawn)
    racers = [(copy clerk, certifying(clerk, id)), (bo, withdrawing)]
    first = each(0, 1)
    simulate(only: [], () => {
      replies = tasks.map_index(2, i => racers[i ^ first].0.post_call(racers[i ^ first].1))
      expect replies.count(reply => reply.status() < 300) == 1
    })

    expect is_certified(clerk, id) == (standings(clerk, id)[1] is :signed)
  })
}

test "a stretch is certified once, even if the server crashes or its disk fails" with scenarios {
  play(() => {
    clerk = new_clerk()
    id = partly_signed(clerk, joined("bo"), joined("di"))
    (same_call, certify) = (clerk.with_header("idempotency-key", "k1"), certifying(clerk, id))
    _ = simulate(() => same_call.post_call(certify))
    same_call.send(certify)
    expect is_certified(clerk, id)
  })
}

// ## Through the page

test "a clerk certifies the stretch, and owners see whether they're charged"
    with scenarios, test_tabs {
  play(() => {
    clerk = new_clerk()
    path: Text = "/petitions/{partly_signed(clerk, joined("bo"), joined("di"))}"
    (office, cys) = (clerk.open_tab(path), joined("cy").open_tab(path))
    expect not cys.is_visible("Certify the stretch")
    office.click("Certify the stretch")
    expect office.is_visible("Certify 300 ft of Quarry Road?")
    expect office.has_text(css("dialog"), "73.33% support, will be charged an estimated $12,750.00")
    office.click("Certify")
    expect office.is_visible("300 ft of the road's 1,000 ft is certified for paving")
    expect office.texts(css(".stats dd"))[4..] == ["22%", "220 ft signed"]
    expect not office.is_visible("Edit terms") and not office.is_visible("Edit lots")

    // Cy never answered, and is charged all the same.
    expect becomes_true(15s, () => cys.is_visible("Your lot is in the certified stretch."))
    expect cys.texts(css(".estimate strong")) == ["$3,400.00"]
      and not cys.is_visible("Sign for 3 Quarry Rd")
    expect joined("ann").open_tab(path).texts(css(".estimate strong")) == ["None"]
  })
}

test "a clerk is told of a withdrawal that comes while they're deciding" with scenarios, test_tabs {
  play(() => {
    (clerk, ann) = (new_clerk(), joined("ann"))
    id = open_road(clerk, quarry_lots([("ann", 100), ("bo", 50)]))
    choose(ann, id, 0)
    office = clerk.open_tab("/petitions/{id}")
    office.click("Certify the stretch")
    choose(ann, id, 0, :withdrawn)
    expect becomes_true(15s, () => office.has_text(css("main"), "No stretch qualifies yet"))
    office.click("Certify")
    expect office.has_text(
      css("body"),
      "left that stretch short: it has 0 ft signed, and needs 90 ft.",
    )
    expect office.is_disabled("Certify the stretch") and not is_certified(clerk, id)
  })
}

test "an owner is told if the stretch is certified while they're withdrawing"
    with scenarios, test_tabs {
  play(() => {
    (clerk, bo) = (new_clerk(), joined("bo"))
    id = partly_signed(clerk, bo, joined("di"))
    tab = bo.open_tab("/petitions/{id}")
    tab.click("Withdraw signature for 2 Quarry Rd")
    clerk.send(certifying(clerk, id))
    expect becomes_true(15s, () => tab.has_text(css("main"), "is certified for paving"))
    tab.click("Withdraw it")
    expect tab.has_text(css("body"), "This petition has been certified, so it can't be changed.")
  })
}

test "a clerk closes a petition, and owners see why" with scenarios, test_tabs {
  play(() => {
    (clerk, bo) = (new_clerk(), joined("bo"))
    path: Text = "/petitions/{partly_signed(clerk, bo, joined("di"))}"
    office = clerk.open_tab(path)
    office.click("Close petition")
    expect office.is_visible("300 ft qualifies now, and won't be paved.")
    office.type("Reason, which the owners will see", "The state is paving it.")
    office.click("Close it")

    tab = bo.open_tab(path)
    expect tab.is_visible(
      "The clerk closed this petition on March 1, 2027: The state is paving it."
    )
    expect tab.texts(css(".estimate strong")) == ["None"] and tab.count(css(".is-paved")) == 0
  })
}

test "a clerk looks again if support or the terms change before they close"
    with scenarios, test_tabs {
  play(() => {
    (clerk, ann) = (new_clerk(), joined("ann"))
    id = open_road(clerk, quarry_lots([("ann", 100), ("bo", 50)]))
    office = clerk.open_tab("/petitions/{id}")
    is_asked_first = each(true, false)
    if is_asked_first { office.click("Close petition") }
    if each(true, false) { choose(ann, id, 0) } else { set_cost(new_clerk("deputy"), id, 10) }
    wait(2s)
    if not is_asked_first { office.click("Close petition") }

    office.type("Reason, which the owners will see", "Nobody signed at this price.")
    office.click("Close it")
    expect clerk.send(Server.roads.one(id)).stage is :open

    office.click("Close it")
    expect clerk.send(Server.roads.one(id)).stage is :closed(closure)
      and closure.reason == "Nobody signed at this price."
  })
}

test "the certificate and its CSV list just the lots that are charged" with scenarios, test_tabs {
  play(() => {
    (clerk, bo) = (new_clerk(), joined("bo"))
    id = partly_signed(clerk, bo, joined("di"))
    tab = bo.open_tab("/petitions/{id}/certificate")
    expect tab.is_visible("No stretch of Quarry Road has been certified.")
    clerk.send(certifying(clerk, id))
    tab.visit("/petitions/{id}")
    tab.click("See the certificate")

    expect tab.texts(css(".finding")) == [
      "This stretch, 2 Quarry Rd to 4 Quarry Rd, has 300 ft of unbroken frontage. The owners of 220 ft signed, which is 73.33% of it, and 60% is required.",
    ]

    expect tab.texts(css("td:last-child")) == ["$4,250.00", "$3,400.00", "$5,100.00"]
    expect tab.texts(css(".roll-total strong")) == ["$12,750.00"]
    expect tab.is_visible("Certified by clerk on March 1, 2027")

    tab.click("Download CSV")

    // Without this mark, Excel garbles a name such as Muñoz.
    expect tab.downloads()[0].body.starts_with("\u{feff}Lot,")
    expect tab.downloads()[0].text().lines()[1..] == [
      "2,2 Quarry Rd,bo,Yes,100.00,4250.00",
      "3,3 Quarry Rd,cy,No,80.00,3400.00",
      "4,4 Quarry Rd,di,Yes,120.00,5100.00",
    ]
  })
}

test "a gap in an address makes another lot, and the CSV keeps a parcel number from being changed"
    with scenarios, test_tabs {
  play(() => {
    clerk = new_clerk()
    listed: List<LotDetails> = [
      lot_at("0012-0034", "ann", 500), lot_at("12A Oak", "bo", 20), lot_at("12 A Oak", "cy", 20),
    ]
    id = open_road(clerk, listed, terms_for("Oak Road"))
    choose(joined("ann"), id, 0)
    expect certified_total(clerk, id) == "540 ft at $21,600.00"

    tab = clerk.open_tab("/petitions/{id}/certificate")
    tab.click("Download CSV")
    expect csv.rows(tab.downloads()[0].text(), ',')[1..].map(row => copy row[1])
      == ["'0012-0034", "12A Oak", "12 A Oak"]

    draft = draft_of(clerk, listed[2..], terms_for("Oak Road"))
    expect clerk.send(Server.lots.add(draft, lot_at("12  a  OAK", "di", 20))) fails e
      and e.message == "12  a  OAK is already listed."
  })
}

test "the certificate that a clerk prints doesn't show who declined" with scenarios, test_tabs {
  play(() => {
    clerk = new_clerk()
    id = partly_signed(clerk, joined("bo"), joined("di"))
    choose(joined("cy"), id, 2, :declined)
    clerk.send(certifying(clerk, id))
    tab = clerk.open_tab("/petitions/{id}")
    expect tab.count(css(".map .is-declined")) == 1
    tab.click("See the certificate")
    expect tab.count(css(".map .is-declined")) == 0 and tab.count(css(".map .is-signed")) == 2
  })
}

test "a long parcel number doesn't push the charges off the printed page"
    with scenarios, test_tabs {
  set_time_limit(2m)
  play(() => {
    clerk = new_clerk()
    id = open_road(clerk, quarry_lots([("clerk", 100)]))
    _ = clerk.send(Server.lots.paste(id, "{"9".repeat(50)},Featherstonehaugh,,20"))
    post_notices(clerk, id)
    choose(clerk, id, 0)
    clerk.send(certifying(clerk, id))

    tab = clerk.open_tab("/petitions/{id}/certificate")
    tab.set_printing(true)
    tab.resize(720, 1000)
    expect tab.bounding_boxes(css("td:last-child")).count(cell => cell.x + cell.width <= 720.0) == 2
  })
}

test "a petition and its certificate fit a phone and paper, with every text at its longest"
    with scenarios, test_tabs {
  set_time_limit(2m)
  play(() => {
    (clerk, word) = (new_clerk(), "W".repeat(80))
    id = draft_of(clerk, quarry_lots([("clerk", 100)]))
    terms = clerk.send(Server.roads.one(id)).terms
    edit_terms(clerk, id, Terms { ..terms, road: word, description: "W".repeat(2_000) })
    open_draft(clerk, id)
    _ = clerk.send(Server.lots.paste(id, "{word},{"W".repeat(100)},,20"))
    post_notices(clerk, id)
    _ = clerk.send(Server.account.rename(calls.Edit.of("clerk", "W".repeat(100))))
    choose(clerk, id, 0)
    clerk.send(certifying(clerk, id))

    tab = clerk.open_tab("/petitions/{id}{each("/certificate", "")}")
    for (is_printing, width) in [(true, 720), (false, 390)] {
      tab.set_printing(is_printing)
      tab.resize(width, 1000)
      expect not tab.overflows_horizontally(css("html"))
    }
  })
}

test "the certificate of the longest road lists all 300 lots" with scenarios, test_tabs {
  set_time_limit(2m)
  play(() => {
    (clerk, ann) = (new_clerk(), joined("ann"))
    id = draft_of(clerk, quarry_lots([("ann", 100_000)]))
    lines: List<Text> = List.filled_by(299, i => "{i} Elm,Bo,,50")
    _ = clerk.send(Server.lots.paste(id, lines.join("\n")))
    set_cost(clerk, id, 100_000)
    open_draft(clerk, id)
    choose(ann, id, 0)
    post_notices(clerk, id)
    clerk.send(certifying(clerk, id))

    tab = clerk.open_tab("/petitions/{id}/certificate")
    expect tab.count(css("tbody tr")) == 300
    expect tab.texts(css(".roll-total strong")) == ["$11,495,000,000.00"]
  })
}
