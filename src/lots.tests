import email { Email }
import test_tabs { BrowserTab, css }
import server/scenarios { TestClient, wait }
import ../share/postal { PostalAddress }
import ./answers
import ./helpers {
  ballot_of, choose, correct_lot, draft_of, elm_lots, elm_road, joined, lot_at, new_clerk,
  open_road, quarry_lots, quiet, set_postal_address, standings, terms_for,
}
import ./main { play }
import ./petition { Terms }
import ./roads

fn listed_owners(clerk: TestClient, id: Str) -> List<Text> {
  clerk.send(Server.lots.list(id)).map(lot => lot.details.owner)
}

fn add_by_form(tab: BrowserTab, address: Str, owner: Str, email: Str, frontage: Str) {
  tab.type("Address or parcel number", address)
  tab.type("Owner", owner)
  tab.type("Owner's email", email)
  tab.type("Frontage (feet)", frontage)
  tab.click("Add lot")
}

test "a clerk adds, corrects and removes lots" with scenarios, test_tabs {
  play(() => {
    clerk = new_clerk()
    tab = clerk.open_tab("/petitions/{draft_of(clerk, [])}?tab=lots")
    add_by_form(tab, "1 Quarry Rd", "Ann", "ann@example.com", "120.5")
    add_by_form(tab, "2 Quarry Rd", "Bo", "", "80")
    expect tab.texts(css(".lot-row small"))
      == ["Ann · ann@example.com", "Bo · no email, so can't sign"]
    expect tab.has_text(css("main"), "2 lots and 200.5 ft in all.")

    tab.click("Correct 2 Quarry Rd")
    tab.type(css("dialog input[inputmode=decimal]"), "85")
    tab.click("Save")
    expect tab.texts(css(".lot-row .number")) == ["120.5 ft", "85 ft"]

    tab.click("Remove 1 Quarry Rd")
    tab.click("Remove")
    expect tab.texts(css(".lot-row strong")) == ["2 Quarry Rd"]
    expect tab.texts(css(".lot-row .lot-number")) == ["1"]
  })
}

test "a clerk gives a lot a postal address, and clears it" with scenarios, test_tabs {
  play(() => {
    clerk = new_clerk()
    tab = clerk.open_tab("/petitions/{draft_of(clerk, [])}?tab=lots")
    tab.type("Postal address", "200")
    add_by_form(tab, "1 Quarry Rd", "Bo", "bo@example.com", "80")
    expect tab.has_text(css("main"), "Enter a postal address on one line, with a letter")
    tab.type("Postal address", "PO Box 7, Ash")
    tab.click("Add lot")
    expect tab.texts(css(".lot-row small")) == ["Bo · bo@example.com", "Post to PO Box 7, Ash"]

    tab.click("Correct 1 Quarry Rd")
    tab.type(css("dialog input[autocomplete=off]"), each("", " "))
    tab.click("Save")
    expect tab.texts(css(".lot-row small")) == ["Bo · bo@example.com"]
  })
}

test "a new postal address leaves answers and owners' screens good, and is listed but not mailed"
    with scenarios, test_tabs {
  play(() => {
    (elm, since) = (elm_road(), quiet())
    withdrawing = Server.answers.give(Seen.of(ballot_of(elm.cy, elm.id, 2)), :withdrawn)
    for position in 0..3 {
      set_postal_address(elm.clerk, elm.id, position, "5 Lake Dr, Ash")
    }

    expect standings(elm.clerk, elm.id) == [:signed, :declined, :signed]
    expect elm.clerk.send(Server.history.list(elm.id))[0].what
      == "Corrected 3 Elm (cy, cy@example.com, 120 ft) to 3 Elm (cy, cy@example.com, 120 ft, post to 5 Lake Dr, Ash)"
    elm.cy.send(withdrawing)
    choose(elm.bo, elm.id, 1)
    set_postal_address(elm.clerk, elm.id, 1, "")
    expect standings(elm.clerk, elm.id) == [:signed, :signed, :withdrawn]

    tab = elm.ann.open_tab("/petitions/{elm.id}")
    expect tab.texts(css(".amendment"))
      == [1, 2, 3, 2].map(number => "Changed the postal address for {number} Elm")
    wait(30s)
    expect not tab.received_text().contains("Lake Dr") and since.outgoing_calls("MAIL").is_empty()
  })
}

test "a new postal address leaves a withdrawal, and gives no more answers" with scenarios {
  set_time_limit(2m)
  play(() => {
    elm = elm_road()
    for _ in 0..24 {
      choose(elm.ann, elm.id, 0, :declined)
      choose(elm.ann, elm.id, 0)
    }

    choose(elm.ann, elm.id, 0, :withdrawn)
    set_postal_address(elm.clerk, elm.id, 0, "5 Lake Dr, Ash")
    expect standings(elm.clerk, elm.id)[0] is :withdrawn
    expect choose(elm.ann, elm.id, 0) fails e
      and e.message.starts_with("You've answered 50 times for this lot")
  })
}

test "a signature lapses if anything else is corrected along with the postal address"
    with scenarios {
  play(() => {
    elm = elm_road()
    postal_address = PostalAddress.of("5 Lake Dr, Ash")
    correct_lot(elm.clerk, elm.id, 0, LotDetails {
      ..elm_lots()[0],
      owner: "Annie",
      postal_address,
    })

    correct_lot(elm.clerk, elm.id, 0, elm_lots()[0])
    expect standings(elm.clerk, elm.id)[0] is :lapsed
  })
}

test "a repeated address or an impossible frontage is explained" with scenarios, test_tabs {
  play(() => {
    clerk = new_clerk()
    tab = clerk.open_tab("/petitions/{draft_of(clerk, quarry_lots([("ann", 100)]))}?tab=lots")
    add_by_form(tab, "1  quarry RD", "Bo", "", each("0", "-5", "100001"))
    expect tab.is_visible("Enter a frontage above 0, up to 100,000 feet.")
    add_by_form(tab, "1 quarry RD", "Bo", "", "80")
    expect tab.has_text(css("main"), "1 quarry RD is already listed.")
    expect tab.count(css(".lot-row")) == 1
  })
}

test "a lot can't be corrected to another's address" with scenarios {
  play(() => {
    clerk = new_clerk()
    id = draft_of(clerk, quarry_lots([("ann", 100), ("bo", 100)]))
    expect correct_lot(clerk, id, 1, lot_at("1 Quarry Rd", "bo", 100)) fails e
      and e.message == "1 Quarry Rd is already listed."
  })
}

test "a lot isn't listed again with a space that looks like another, or like none" with scenarios {
  play(() => {
    clerk = new_clerk()
    id = draft_of(clerk, quarry_lots([("ann", 100)]))
    for address in ["1\u{a0}Quarry Rd", "1 Quarry\u{200b} Rd"] {
      expect clerk.send(Server.lots.paste(id, "{address},ann,,100")) fails e
        and e.message == "{address} is already listed."
    }
  })
}

test "pasted lots are all added, or else none is" with scenarios, test_tabs {
  play(() => {
    clerk = new_clerk()
    id = draft_of(clerk, quarry_lots([("ann", 100)]))
    tab = clerk.open_tab("/petitions/{id}?tab=lots")
    tab.type("Lots to add", "2 Quarry Rd,bo,,80\n1 Quarry Rd,cy,,90")
    tab.click("Add these lots")
    expect tab.is_visible("1 Quarry Rd is already listed.") and listed_owners(clerk, id) == ["ann"]

    tab.type("Lots to add", "2 Quarry Rd,bo,,80\n3 Quarry Rd,cy,,90")
    tab.click("Add these lots")
    expect tab.is_visible("Added 2 lots.") and listed_owners(clerk, id) == ["ann", "bo", "cy"]
  })
}

test "a pasted frontage with a comma and its unit isn't taken for a postal address"
    with scenarios, test_tabs {
  play(() => {
    clerk = new_clerk()
    id = draft_of(clerk, [], terms_for("Oak Road"))
    tab = clerk.open_tab("/petitions/{id}?tab=lots")
    tab.type("Lots to add", each("3 Oak,Gus,,1,200 ft", "3 Oak,Gus,,1,200.5FEET"))
    tab.click("Add these lots")
    expect tab.has_text(css("main"), "Line 1 can't be read. Its fifth column is a length")
    expect listed_owners(clerk, id).is_empty()

    tab.type("Lots to add", "3 Oak,Gus,,90,200 Ft Worth Ave")
    tab.click("Add these lots")
    expect tab.texts(css(".lot-row .number")) == ["90 ft"]
    expect tab.is_visible("Post to 200 Ft Worth Ave")
  })
}

test "a petition takes 300 lots, and no more" with scenarios {
  play(() => {
    clerk = new_clerk()
    id = draft_of(clerk, [])
    lines: List<Text> = List.filled_by(300, i => "{i} Elm,Ann,,50")
    expect clerk.send(Server.lots.paste(id, lines.join("\n"))) == 300
    expect clerk.send(Server.lots.add(id, lot_at("1 Quarry Rd", "bo", 50))) fails e
      and e.message == "A petition can list up to 300 lots."
  })
}

test "a lot can be moved anywhere, but not next to one that has gone" with scenarios {
  play(() => {
    clerk = new_clerk()
    id = draft_of(clerk, quarry_lots([("ann", 100), ("bo", 100), ("cy", 100)]))
    clerk.send(Server.lots.move(id, 1, 3))
    expect listed_owners(clerk, id) == ["bo", "ann", "cy"]
    clerk.send(Server.lots.move(id, 2, none))
    clerk.send(Server.lots.move(id, 2, 2))
    expect clerk.send(Server.lots.move(id, 1, 9)) fails e and e.kind is :not_found
    expect listed_owners(clerk, id) == ["ann", "cy", "bo"]
  })
}

test "a lot is moved with the keys" with scenarios, test_tabs {
  play(() => {
    clerk = new_clerk()
    id = draft_of(clerk, quarry_lots([("ann", 100), ("bo", 100), ("cy", 100)]))
    tab = clerk.open_tab("/petitions/{id}?tab=lots")
    tab.click("Move 1 Quarry Rd")
    tab.press("arrowdown")
    tab.press("enter")
    expect tab.texts(css(".lot-row strong")) == ["2 Quarry Rd", "1 Quarry Rd", "3 Quarry Rd"]
    expect listed_owners(clerk, id) == ["bo", "ann", "cy"]
  })
}

test "a clerk can't overwrite or remove a correction that they haven't seen" with scenarios {
  play(() => {
    (clerk, deputy) = (new_clerk(), new_clerk("deputy"))
    id = draft_of(clerk, quarry_lots([("ann", 100)]))
    seen = copy clerk.send(Server.lots.list(id))[0]
    correct_lot(deputy, id, 0, lot_at("1 Quarry Rd", "bo", 100))
    late = Server.lots.correct(id, 1, Edit.of(seen.details, lot_at("1 Quarry Rd", "ann", 90)))
    expect clerk.send(late) fails e and e.code == "changed_elsewhere"
    expect clerk.send(Server.lots.remove(id, Seen.of(seen))) fails e
      and e.code == "changed_elsewhere"
    expect listed_owners(clerk, id) == ["bo"]
  })
}

test "a clerk can't put their own address on an open petition's lot, but another clerk can"
    with scenarios {
  play(() => {
    (elm, deputy) = (elm_road(), new_clerk("deputy"))
    (clerk, id, since) = (elm.clerk, elm.id, quiet())
    (was, own) = (clerk.send(Server.roads.one(id)), Email.read("CLERK@EXAMPLE.COM"))
    taken = LotDetails { ..elm_lots()[1], email: own }
    refusal = "The petition is open, so another clerk has to put your email address on"
    expect correct_lot(clerk, id, 1, taken) fails e and e.message == "{refusal} 2 Elm."
    expect clerk.send(Server.lots.add(id, lot_at("4 Elm", "CLERK", 50))) fails e
      and e.message == "{refusal} 4 Elm."
    expect clerk.send(Server.lots.paste(id, "5 Elm,di,,50\n4 Elm,me,CLERK@EXAMPLE.COM,50")) fails e
      and e.message == "{refusal} 4 Elm."
    wait(30s)
    expect clerk.send(Server.roads.one(id)) == was and since.outgoing_calls("MAIL").is_empty()

    correct_lot(deputy, id, 1, taken)
    expect clerk.send(Server.roads.one(id)).lots[1].is_mine
  })
}

test "a clerk can correct a lot of their own, but can't make it another lot" with scenarios {
  play(() => {
    clerk = new_clerk()
    id = open_road(clerk, quarry_lots([("clerk", 100)]))
    correct_lot(clerk, id, 0, lot_at("1 QUARRY RD", "Clerk", 90))
    expect correct_lot(clerk, id, 0, lot_at("2 Quarry Rd", "clerk", 90)) fails e
      and e.kind is :invalid
  })
}

test "an owner can't list or change lots" with scenarios {
  play(() => {
    (ann, id) = (joined("ann"), draft_of(new_clerk(), quarry_lots([("ann", 100)])))
    expect ann.send(Server.lots.list(id)) fails e and e.kind is :forbidden
    expect ann.send(Server.lots.add(id, lot_at("2 Quarry Rd", "ann", 900))) fails e
      and e.kind is :forbidden
  })
}
