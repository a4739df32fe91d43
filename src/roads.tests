import test_tabs { css }
import server/scenarios { TestClient, becomes_true }
import ./helpers {
  choose, correct_lot, joined, lot_at, new_clerk, open_road, partly_signed, quarry_lots, terms_for,
}
import ./main { play }

test "an owner sees only their own roads, whatever the case of their address" with scenarios {
  play(() => {
    (clerk, ann) = (new_clerk(), joined("Ann"))
    theirs = open_road(clerk, quarry_lots([("aNN", 100), ("ann", 50)]))
    other = open_road(clerk, quarry_lots([("bo", 100)]), terms_for("Mill Lane"))
    expect ann.send(Server.roads.list()).map(road => road.id) == [copy theirs]
    expect ann.send(Server.roads.one(other)) fails e and e.kind is :not_found
    expect clerk.send(Server.roads.list()).map(road => road.id) == [other, theirs]
  })
}

test "an owner's roads are listed newest first, whichever changed last" with scenarios {
  play(() => {
    (clerk, ann) = (new_clerk(), joined("ann"))
    ids = List.filled_by(
      3,
      i => open_road(clerk, quarry_lots([("ann", 100)]), terms_for("Route {i}")),
    )
    correct_lot(clerk, ids[1], 0, lot_at("1 Quarry Rd", "ann", 90))
    expect ann.send(Server.roads.list()).map(road => road.id) == ids.reversed()
  })
}

test "an address that's only like the owner's doesn't own the lot" with scenarios {
  play(() => {
    (listed, other) = each(("ann.lee", "annlee"), ("ann+lot", "ann"), ("joann", "ann"))
    id = open_road(new_clerk(), quarry_lots([(listed, 100)]))
    expect joined(other).send(Server.roads.one(id)) fails e and e.kind is :not_found
    expect joined(listed).send(Server.roads.one(id)).lots[0].is_mine
  })
}

test "someone who has sold their lot no longer sees the petition" with scenarios {
  play(() => {
    (clerk, ann) = (new_clerk(), joined("ann"))
    id = open_road(clerk, quarry_lots([("ann", 100)]))
    correct_lot(clerk, id, 0, lot_at("1 Quarry Rd", "bo", 100))
    expect ann.send(Server.roads.list()).is_empty()
    expect ann.send(Server.roads.one(id)) fails e and e.kind is :not_found
  })
}

// ## The stretch

test "the stretch is drawn to scale, with its figures, though the whole road falls short"
    with scenarios, test_tabs {
  play(() => {
    clerk = new_clerk()
    tab = clerk.open_tab("/petitions/{partly_signed(clerk, joined("bo"), joined("di"))}")
    expect tab.is_visible("300 ft of the road's 1,000 ft qualifies")
    expect tab.is_visible("Lots 2 to 4: 2 Quarry Rd to 4 Quarry Rd")
    expect tab.texts(css(".stats dd")) == [
      "73.33%", "220 ft signed, 180 ft needed",
      "$12,750.00", "Charged to 3 lots",
      "22%", "380 ft more would pave it all",
    ]

    expect tab.texts(css(".is-paved b")) == ["2", "3", "4"]
    expect tab.texts(css(".is-signed b")) == ["2", "4"]
    expect tab.texts(css("td .place")) == ["Outside", "Inside", "Inside", "Inside", "Outside"]
    expect tab.texts(css("td:last-child"))
      == ["$8,500.00", "$4,250.00", "$3,400.00", "$5,100.00", "$21,250.00"]

    (road, paving) = (tab.bounding_box(css(".map-lots")), tab.bounding_box(css(".paving")))
    widths =
      tab.bounding_boxes(css(".map-lot")).map(lot => (lot.width / road.width * 100.0).round())
    expect widths == [20.0, 10.0, 8.0, 12.0, 50.0]
    expect ((paving.x - road.x) / road.width * 100.0).round() == 20.0
    expect (paving.width / road.width * 100.0).round() == 30.0
  })
}

test "an owner is told what their signature would do, and a neighbor sees it happen"
    with scenarios, test_tabs {
  play(() => {
    (ann, bo) = (joined("ann"), joined("bo"))
    id = partly_signed(new_clerk(), bo, joined("di"))
    (anns, bos) = (ann.open_tab("/"), bo.open_tab("/petitions/{id}"))
    anns.click("Answer for your lot")
    expect anns.texts(css(".outlook")) == [
      "Your lot is outside the stretch that qualifies now. If you sign, 500 ft will qualify, including your lot.",
    ]

    expect bos.texts(css(".outlook")) == ["Your lot is in the stretch that qualifies now."]
    expect bos.texts(css(".is-mine b")) == ["2"]
      and bos.texts(css("td", text: "bo (you)")).size == 1
    choose(ann, id, 0)
    expect becomes_true(15s, () => bos.texts(css(".is-paved b")) == ["1", "2", "3", "4"])
    anns.visit("/")
    expect anns.is_visible("500 ft of the road's 1,000 ft qualifies")
    expect not anns.is_visible("Answer for your lot")
  })
}

test "an owner isn't told that their signature would help when it wouldn't"
    with scenarios, test_tabs {
  play(() => {
    bo = joined("bo")
    id = open_road(new_clerk(), quarry_lots([("bo", 300), ("ann", 10), ("cy", 900), ("ann", 20)]))
    choose(bo, id, 0)
    expect joined("ann").open_tab("/petitions/{id}").texts(css(".outlook")) == [
      "Your lot is in the stretch that qualifies now.",
      "Your lot is outside the stretch that qualifies now.",
    ]
  })
}

test "a road goes from no stretch to all of it" with scenarios, test_tabs {
  play(() => {
    ann = joined("ann")
    id = open_road(new_clerk(), quarry_lots([("ann", 60), ("bo", 40)]))
    tab = ann.open_tab("/petitions/{id}")
    expect tab.is_visible("No stretch qualifies yet") and tab.count(css(".is-paved")) == 0
    expect tab.texts(css(".stats dd")) == ["0%", "60 ft more would pave it all"]
    choose(ann, id, 0)
    expect becomes_true(15s, () => tab.is_visible("The whole road qualifies, all 100 ft"))
    expect tab.is_visible("Enough to pave it all")
  })
}
