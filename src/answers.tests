import test_tabs { css }
import server/scenarios { TestClient, anonymous, becomes_true, kill, start, stored_rows, wait }
import ../share/measures { CostPerFoot }
import ./helpers {
  ballot_of, choose, correct_lot, draft_of, joined, lot_at, new_clerk, open_road, quarry_lots,
  set_cost, standings,
}
import ./lots
import ./main { play }
import ./roads { Standing }

test "the clerk sees every answer, and a neighbor only which lots are signed" with scenarios {
  play(() => {
    (clerk, ann, bo) = (new_clerk(), joined("ann"), joined("bo"))
    id = open_road(clerk, quarry_lots([
      ("ann", 10), ("ann", 10), ("ann", 10), ("ann", 10), ("bo", 10),
    ]))
    choose(ann, id, 0)
    choose(ann, id, 1, :declined)
    choose(ann, id, 2)
    choose(ann, id, 2, :withdrawn)
    expect standings(clerk, id) == [:signed, :declined, :withdrawn, :silent, :silent]
    expect standings(ann, id) == [:signed, :declined, :withdrawn, :silent, :not_signed]
    expect standings(bo, id) == [:signed, :not_signed, :not_signed, :not_signed, :silent]
  })
}

test "nobody else can answer for a lot, even with its owner's ballot" with scenarios {
  play(() => {
    (clerk, ann, bo) = (new_clerk(), joined("ann"), joined("bo"))
    id = open_road(clerk, quarry_lots([("ann", 100), ("bo", 100)]))
    forged = Server.answers.give(Seen.of(ballot_of(ann, id, 0)), each(Choice.all))
    expect bo.send(forged) fails e and e.message == "Only a lot's owner can answer for it."
    expect clerk.send(forged) fails e and e.message == "Only a lot's owner can answer for it."
    expect joined("mal").send(forged) fails e and e.kind is :not_found
    expect anonymous().send(forged) fails e and e.kind is :signed_out
    expect standings(clerk, id) == [:silent, :silent]
  })
}

test "a clerk who owns a lot can't sign before the petition is open" with scenarios {
  play(() => {
    clerk = new_clerk()
    id = draft_of(clerk, quarry_lots([("clerk", 100)]))
    expect clerk.send(Server.roads.one(id)).lots[0].ballot is none
    made_up = Ballot {
      petition_id: id,
      lot_id: 1,
      lot_revision: 1,
      charge: 4250,
      last_choice: none,
      answered_at: none,
    }

    expect clerk.send(Server.answers.give(Seen.of(made_up), :signed)) fails e
      and e.message == "This petition isn't taking signatures."
  })
}

test "nobody signs for a charge that they haven't seen" with scenarios {
  play(() => {
    (clerk, ann) = (new_clerk(), joined("ann"))
    id = open_road(clerk, quarry_lots([("ann", 100)]))
    seen = Seen.of(ballot_of(ann, id, 0))
    set_cost(clerk, id, 80)
    expect ann.send(Server.answers.give(seen, :signed)) fails e
      and e.message.starts_with("Your estimated charge has just changed to $8,000.00")
    expect standings(clerk, id) == [:silent]
  })
}

test "a signature lapses when the cost changes, and doesn't come back with it" with scenarios {
  play(() => {
    (clerk, ann) = (new_clerk(), joined("ann"))
    id = open_road(clerk, quarry_lots([("ann", 100)]))
    choose(ann, id, 0)
    set_cost(clerk, id, each(42.49, 42.51))
    expect standings(ann, id) == [:lapsed]
    set_cost(clerk, id, 42.50)
    expect standings(ann, id) == [:lapsed]
    choose(ann, id, 0)
    expect standings(ann, id) == [:signed]
  })
}

test "a correction lapses only its own lot's signature, and a buyer starts afresh" with scenarios {
  play(() => {
    (clerk, ann, bo) = (new_clerk(), joined("ann"), joined("bo"))
    id = open_road(clerk, quarry_lots([("ann", 100), ("ann", 100), ("ann", 100)]))
    for position in 0..3 { choose(ann, id, position) }
    correct_lot(clerk, id, 0, lot_at("1 Quarry Rd", "ann", 120))
    correct_lot(clerk, id, 1, lot_at("2 Quarry Rd", "bo", 100))
    correct_lot(clerk, id, 2, lot_at("3 Quarry Rd", "ann", 100))  // This changes nothing.
    expect standings(clerk, id) == [:lapsed, :silent, :signed]
    expect ballot_of(bo, id, 1).last_choice is none

    clerk.send(Server.lots.move(id, 3, 1))
    expect standings(clerk, id) == [:signed, :lapsed, :silent]
  })
}

test "a signature that arrives late doesn't undo a withdrawal" with scenarios {
  play(() => {
    ann = joined("ann")
    id = open_road(new_clerk(), quarry_lots([("ann", 100)]))
    late = Server.answers.give(Seen.of(ballot_of(ann, id, 0)), :signed)
    expect choose(ann, id, 0, :withdrawn) fails e
      and e.message == "This lot has no signature to withdraw."
    choose(ann, id, 0)
    choose(ann, id, 0, :withdrawn)
    expect ann.send(late) fails e and e.message.starts_with("You've just answered")
    expect standings(ann, id) == [:withdrawn]
  })
}

test "a signature outlasts a crash, and sending it again is harmless" with scenarios {
  play(() => {
    ann = joined("ann")
    id = open_road(new_clerk(), quarry_lots([("ann", 100)]))
    signing = Server.answers.give(Seen.of(ballot_of(ann, id, 0)), :signed)
    same_call = ann.with_header("idempotency-key", "k1")
    same_call.send(signing)
    kill()
    start([])
    expect standings(ann, id) == [:signed]
    same_call.send(signing)
  })
}

test "an owner can't decline without end" with scenarios {
  play(() => {
    (clerk, ann) = (new_clerk(), joined("ann"))
    id = open_road(clerk, quarry_lots([("ann", 100)]))
    for _ in 0..100 {
      _ = ann.post_call(Server.answers.give(Seen.of(ballot_of(ann, id, 0)), :declined))
    }

    expect clerk.send(Server.history.list(id)).size < 100
  })
}

test "an owner has 50 answers for each lot, and 50 more when they're asked again" with scenarios {
  set_time_limit(2m)
  play(() => {
    (clerk, ann) = (new_clerk(), joined("ann"))
    id = open_road(clerk, quarry_lots([("ann", 100), ("ann", 100)]))
    for cost in [50, 60] {
      set_cost(clerk, id, CostPerFoot(cost))
      for _ in 0..25 {
        choose(ann, id, 0, :declined)
        choose(ann, id, 0)
      }

      expect choose(ann, id, 0, :declined) fails e
        and e.message.starts_with("You've answered 50 times for this lot")
      choose(ann, id, 0, :withdrawn)
      choose(ann, id, 1)
    }
  })
}

test "whatever an owner repeats, the store stops growing, and they can still withdraw"
    with scenarios {
  set_time_limit(2m)
  play(() => {
    (clerk, ann) = (new_clerk(), joined("ann"))
    id = open_road(clerk, quarry_lots([("ann", 100)]))
    repeated = [each(Choice.all), each(Choice.all)]
    sizes = [60, 5].map(times => {
      for _ in 0..times {
        for choice in repeated {
          _ = ann.post_call(Server.answers.give(Seen.of(ballot_of(ann, id, 0)), choice))
        }
      }

      // The library keeps a key for each request, which it limits and removes after a day.
      stored_rows().count(row => not row.table.starts_with("kit_keys_"))
    })

    expect sizes[1] <= sizes[0]
    if standings(ann, id) == [:signed] { choose(ann, id, 0, :withdrawn) }
    expect clerk.send(Server.roads.one(id)).stretch is none
  })
}

// ## Through the page

test "an owner sees their charge, and declines, signs and withdraws" with scenarios, test_tabs {
  play(() => {
    tab = joined("ann")
      .open_tab("/petitions/{open_road(new_clerk(), quarry_lots([("bo", 300), ("ann", 80.25)]))}")
    expect tab.texts(css(".estimate strong")) == ["$3,410.63"]
      and tab.is_visible("80.25 ft × $42.50")
    expect not tab.is_visible("Sign for 1 Quarry Rd")

    tab.click("Decline for 2 Quarry Rd")
    expect tab.texts(css("td .standing")) == ["Not signed", "Declined"]
    tab.click("Sign for 2 Quarry Rd")
    expect tab.has_text(css("dialog"), "an estimated charge of $3,410.63")
    tab.click("Sign the petition")
    expect tab.texts(css(".my-lot .standing")) == ["Signed"]
    tab.click("Withdraw signature for 2 Quarry Rd")
    tab.click("Withdraw it")
    expect tab.texts(css("td .standing")) == ["Not signed", "Withdrawn"]
  })
}

test "a cost that goes up while the owner is deciding isn't signed for" with scenarios, test_tabs {
  play(() => {
    clerk = new_clerk()
    id = open_road(clerk, quarry_lots([("ann", 100)]))
    tab = joined("ann").open_tab("/petitions/{id}")
    tab.click("Sign for 1 Quarry Rd")
    set_cost(clerk, id, 80)
    expect becomes_true(15s, () => tab.texts(css(".estimate strong")) == ["$8,000.00"])
    tab.click("Sign the petition")
    expect tab.has_text(css("body"), "Your estimated charge has just changed to $8,000.00")
    expect standings(clerk, id) == [:silent]
  })
}

test "the clerk is warned before signatures lapse, and the owner is told"
    with scenarios, test_tabs {
  play(() => {
    (clerk, ann) = (new_clerk(), joined("ann"))
    id = open_road(clerk, quarry_lots([("ann", 100), ("bo", 100)]))
    choose(ann, id, 0)
    office = clerk.open_tab("/petitions/{id}")
    office.click("Edit lots")
    for number in [1, 2] {
      office.click("Correct {number} Quarry Rd")
      expect office.has_text(css("dialog"), "the signature will lapse") == (number == 1)
      office.click("Cancel")
    }

    office.click("Edit terms")
    expect not office.has_text(css("dialog"), "will lapse")
    office.type("Cost per foot ($)", "50")
    expect office.has_text(css("dialog"), "1 signature will lapse")
    office.click("Save")

    tab = ann.open_tab("/")
    tab.click("Answer for your lot")
    expect tab.has_text(css(".my-lot"), "your signature no longer counts")
  })
}

test "a signature is saved, whatever the network does" with scenarios, test_tabs {
  play(() => {
    tab = joined("ann").open_tab("/petitions/{open_road(new_clerk(), quarry_lots([("ann", 100)]))}")
    tab.click("Sign for 1 Quarry Rd")
    tab.set_network(each(:lost_request(1), :lost_reply(1), :repeat(5s)))
    tab.click("Sign the petition")
    wait(45s)
    expect tab.texts(css(".my-lot .standing")) == ["Signed"]
    expect not tab.has_text(css("body"), "nothing was saved")
  })
}
