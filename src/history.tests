import calls { Seen }
import test_tabs { css }
import server/scenarios
import ./helpers {
  certifying, choose, correct_lot, joined, lot_at, new_clerk, open_road, quarry_lots, quarry_terms,
  remove_lot, set_cost,
}
import ./lots
import ./main { play }

test "the history has everything since the petition was opened, newest first"
    with scenarios, test_tabs {
  play(() => {
    (clerk, ann) = (new_clerk(), joined("ann"))
    id = open_road(clerk, quarry_lots([("ann", 100), ("bo", 50)]))
    choose(ann, id, 0, :declined)
    set_cost(clerk, id, 40)
    correct_lot(clerk, id, 1, lot_at("2 Quarry Rd", "cy", 55))
    clerk.send(Server.lots.add(id, lot_at("3 Quarry Rd", "di", 10)))
    clerk.send(Server.lots.move(id, 2, 1))
    remove_lot(clerk, id, 2)
    choose(ann, id, 1)
    clerk.send(certifying(clerk, id))

    tab = clerk.open_tab("/petitions/{id}")
    tab.click("History")
    expect tab.texts(css(".what")) == [
      "Certified 155 ft, lots 1 to 2, with 100 ft signed",
      "Signed for 1 Quarry Rd, at an estimated $4,000.00",
      "Removed 3 Quarry Rd (di, di@example.com, 10 ft)",
      "Moved 2 Quarry Rd to place 1",
      "Added 3 Quarry Rd (di, di@example.com, 10 ft)",
      "Corrected 2 Quarry Rd (bo, bo@example.com, 50 ft) to 2 Quarry Rd (cy, cy@example.com, 55 ft)",
      "Edited the terms: Quarry Road, $40.00 a foot, 60% required",
      "Declined for 1 Quarry Rd, at an estimated $4,250.00",
      "Opened the petition: Quarry Road, $42.50 a foot, 60% required",
    ]

    expect tab.texts(css("td small"))[..2] == ["clerk@example.com", "ann@example.com"]
    expect ann.send(Server.history.list(id)) fails e and e.kind is :forbidden
    expect not ann.open_tab("/petitions/{id}?tab=history").is_visible("History")
  })
}

test "the history keeps the note that owners were shown" {
  expect describe_terms(Terms { ..quarry_terms, description: "Two lanes." })
    == "Quarry Road, $42.50 a foot, 60% required, with the note “Two lanes.”"
}
