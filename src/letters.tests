import tasks
import test_tabs { css }
import server/scenarios { TestClient, becomes_true, start, stored_rows, wait }
import ./helpers {
  certified_total, certifying, choose, closing, confirming, correct_lot, draft_of, edit_terms,
  elm_road, elm_terms, enter_code, expect_held_up, expect_refused, id_of, id_of_road, joined,
  lot_at, needing, new_clerk, open_draft, play_on_older_data, post_notices, postal_lots,
  postal_road, quiet, remove_lot, returning, set_cost, set_postal_address, signed_in, terms_for,
}
import ./lots
import ./main { play, play_with }
import ./people
import ./petition { LotDetails }
import ./roads

test "a clerk prints one notice, those that are needed, or all of them" with scenarios {
  play(() => {
    elm = postal_road()
    (clerk, id) = (elm.clerk, elm.id)
    expect needing(clerk, id) == [2, 4]
    expect post_notices(clerk, id, :one(4)).map(notice => copy notice.to.lot) == ["4 Elm"]
    expect needing(clerk, id) == [2]
    expect post_notices(clerk, id, :needed).map(notice => copy notice.to.lot) == ["2 Elm"]
    expect needing(clerk, id).is_empty()
    expect post_notices(clerk, id, :needed) fails e
      and e.message == "Nothing was printed. No lot needs a notice."
    expect post_notices(clerk, id, :all).map(notice => copy notice.to.lot) == ["2 Elm", "4 Elm"]
  })
}

test "a printing and its confirming are recorded without codes, and change nothing else"
    with scenarios {
  play(() => {
    (elm, since) = (postal_road(), quiet())
    was = elm.clerk.send(Server.roads.one(elm.id))
    printed = post_notices(elm.clerk, elm.id)
    expect elm.clerk.send(Server.history.list(elm.id))[..2].map(entry => copy entry.what) == [
      "Confirmed that 2 notices are on paper: 2 Elm; 4 Elm",
      "Printed 2 notices: 2 Elm ($3,200.00); 4 Elm ($16,000.00)",
    ]

    expect since.places_reached(printed[0].code).is_empty()
    expect printed[0].code != printed[1].code and stored_rows("printed_notices").size == 2
    expect not stored_rows("printed_notices")
      .any(row => printed.any(notice => row.value.contains(notice.code)))
    wait(30s)
    expect elm.clerk.send(Server.roads.one(elm.id)) == was
      and since.outgoing_calls("MAIL").is_empty()
  })
}

test "a notice is only printed by a clerk, for an open petition's lot that has no email address"
    with scenarios {
  play(() => {
    elm = postal_road()
    (clerk, id) = (elm.clerk, elm.id)
    expect post_notices(elm.ann, id) fails e and e.kind is :forbidden
    expect needing(elm.ann, id) fails e and e.kind is :forbidden
    expect post_notices(clerk, id, :one(1)) fails e
      and e.message == "Nothing was printed. 1 Elm has an email address."
    expect post_notices(clerk, id, :one(9)) fails e and e.kind is :not_found
    expect post_notices(clerk, draft_of(clerk, postal_lots(), terms_for("Oak Road")), :all) fails e
      and e.message == "Open the petition before you print notices."
    clerk.send(closing(clerk, id))
    expect post_notices(clerk, id, :all) fails e and e.message.ends_with("so it can't be changed.")
  })
}

test "a lot needs another notice after a correction or a new cost, even one that's undone"
    with scenarios {
  play(() => {
    elm = postal_road()
    (clerk, id) = (elm.clerk, elm.id)
    post_notices(clerk, id)
    edit_terms(clerk, id, Terms { ..elm_terms, description: "Two lanes." })
    clerk.send(Server.lots.move(id, 4, 1))
    correct_lot(clerk, id, 2, postal_lots()[1])
    expect needing(clerk, id).is_empty()

    edited = each("owner", "postal address", "cost")
    match edited {
      "owner" => correct_lot(clerk, id, 2, LotDetails { ..postal_lots()[1], owner: "Flo" })
      "postal address" => set_postal_address(clerk, id, 2, "PO Box 8, Ash")
      else => set_cost(clerk, id, 45)
    }

    due: List<Int> = if edited == "cost" { [4, 2] } else { [2] }
    expect needing(clerk, id) == due
    correct_lot(clerk, id, 2, postal_lots()[1])
    set_cost(clerk, id, 40)
    expect needing(clerk, id) == due
  })
}

// ## Through the page

test "a notice has its address, the terms, the charge, the steps and a code"
    with scenarios, test_tabs {
  set_time_limit(2m)
  play(() => {
    elm = postal_road()
    edit_terms(elm.clerk, elm.id, Terms { ..elm_terms, description: "Two lanes." })
    tab = elm.clerk.open_tab("/petitions/{elm.id}?tab=lots")
    expect tab.is_visible("2 lots need a notice by post.")
    expect tab.texts(css(".lot-notice .badge")) == ["Needs a notice", "Needs a notice"]
    tab.click("Print needed notices")

    tab.set_printing(true)
    expect tab.texts(css(".letter address div"))
      == ["Bo", "PO Box 7, Ash", "Di", "4 Elm", "Elm Road"]
    expect tab.texts(css(".letter dd"))
      == ["2 Elm", "80 ft", "$40.00", "$3,200.00", "4 Elm", "400 ft", "$40.00", "$16,000.00"]
    for words in [
      "Notice of a petition to pave Elm Road",
      "the owners of 60% of its frontage",
      "Silence counts as no, and your lot can still be charged",
      "Go to https://app.example",
      "Two lanes.",
    ] {
      expect tab.texts(css(".letter")).count(letter => letter.contains(words)) == 2
    }

    expect Set.of(tab.texts(css(".letter .code"))).size == 2
    expect not tab.is_visible("They're on paper") and not tab.screen().contains("Ann")

    tab.set_printing(false)
    tab.click("They're on paper")
    expect tab.texts(css(".lot-notice .badge"))
      == ["Notice printed March 1, 2027", "Notice printed March 1, 2027"]
    expect tab.is_disabled("Print needed notices")
  })
}

test "a clerk is warned before a notice is printed again" with scenarios, test_tabs {
  play(() => {
    elm = postal_road()
    tab = elm.clerk.open_tab("/petitions/{elm.id}?tab=lots")
    tab.click("Print a notice for 4 Elm")
    expect tab.count(css(".letter")) == 1
    tab.click("They're on paper")
    expect needing(elm.clerk, elm.id) == [2]

    (button, count) = each(("Print a notice for 4 Elm", 1), ("Print all notices", 2))
    tab.click(button)
    expect tab.has_text(css("dialog"), "cancels the code on the lot's earlier one")
    tab.click(css("dialog button", text: "Print"))
    expect tab.count(css(".letter")) == count
  })
}

test "a clerk still gets the notices if the reply is lost" with scenarios, test_tabs {
  play(() => {
    elm = postal_road()
    tab = elm.clerk.open_tab("/petitions/{elm.id}?tab=lots")
    tab.set_network(:lost_reply(1), only: "/_calls/letters/print_notices")
    tab.click("Print needed notices")
    wait(30s)
    expect tab.count(css(".letter")) == 2 and not tab.is_visible("Print needed notices")
    expect elm.clerk.send(Server.history.list(elm.id)).count(it => it.what.starts_with("Printed"))
      == 1
  })
}

test "300 notices are printed in one go, and none for a draft" with scenarios, test_tabs {
  set_time_limit(2m)
  play(() => {
    clerk = new_clerk()
    id = draft_of(clerk, [], terms_for("Oak Road"))
    lines: List<Text> = List.filled_by(300, i => "{i} Oak,Ed,,90,PO Box {i}")
    _ = clerk.send(Server.lots.paste(id, lines.join("\n")))
    expect clerk.send(Server.letters.statuses(id)).is_empty()
    open_draft(clerk, id)
    tab = clerk.open_tab("/petitions/{id}?tab=lots")
    tab.click("Print needed notices")
    expect Set.of(tab.texts(css(".letter .code"))).size == 300
    expect tab.texts(css(".letter address div:last-child"))
      == List.filled_by(300, i => "PO Box {i}")
  })
}

test "result letters give each lot's charge, have no code, and aren't recorded"
    with scenarios, test_tabs {
  play(() => {
    elm = postal_road()
    (clerk, id) = (elm.clerk, elm.id)
    expect clerk.send(Server.letters.results(id)) fails e and e.kind is :invalid
    post_notices(clerk, id)
    clerk.send(certifying(clerk, id))
    recorded = clerk.send(Server.history.list(id))

    tab = clerk.open_tab("/petitions/{id}/certificate")
    expect tab.texts(css(".roll-total strong")) == ["$12,000.00"]
    tab.click("Back to the petition")
    tab.click("Result letters")
    tab.click("Print 2 letters")
    expect tab.texts(css(".letter address div"))
      == ["Bo", "PO Box 7, Ash", "Di", "4 Elm", "Elm Road"]
    expect tab.texts(css(".letter strong"))
      == ["2 Elm is in the stretch, and is charged an estimated $3,200.00.", "4 Elm isn't charged."]
    expect tab.count(css(".code")) == 0 and clerk.send(Server.history.list(id)) == recorded

    expect not elm.ann.open_tab("/petitions/{id}").is_visible("Result letters")
    expect elm.ann.send(Server.letters.results(id)) fails e and e.kind is :forbidden
  })
}

test "a claimed lot gets no result letter, and a closed petition's charge nobody"
    with scenarios, test_tabs {
  play(() => {
    (elm, di) = (postal_road(), joined("di"))
    enter_code(di, post_notices(elm.clerk, elm.id)[1].code)
    choose(di, elm.id, 3)
    (ending, outcome) = each(
      (
        certifying(elm.clerk, elm.id),
        "2 Elm is in the stretch, and is charged an estimated $3,200.00.",
      ),
      (closing(elm.clerk, elm.id), "2 Elm isn't charged."),
    )

    elm.clerk.send(ending)
    tab = elm.clerk.open_tab("/petitions/{elm.id}")
    tab.click("Result letters")
    expect tab.texts(css(".letter strong")) == [outcome]
  })
}

test "a clerk is told if there are no result letters" with scenarios, test_tabs {
  play(() => {
    elm = elm_road()
    elm.clerk.send(certifying(elm.clerk, elm.id))
    tab = elm.clerk.open_tab("/petitions/{elm.id}/letters")
    expect tab.is_visible("Every lot has an email address, so there are no letters to post.")
  })
}

test "no postal address or code is on an owner's page, the certificate or its CSV"
    with scenarios, test_tabs {
  play(() => {
    elm = postal_road()
    set_postal_address(elm.clerk, elm.id, 0, "5 Lake Dr, Ash")
    secrets =
      post_notices(elm.clerk, elm.id).map(notice => copy notice.code) + ["Lake Dr", "PO Box"]
    anns = elm.ann.open_tab("/petitions/{elm.id}")
    expect anns.texts(css(".amendment")) == ["Changed the postal address for 1 Elm"]
    elm.clerk.send(certifying(elm.clerk, elm.id))

    var shown = List<Text>()
    for viewer in [elm.ann, elm.clerk] {
      tab = viewer.open_tab("/petitions/{elm.id}/certificate")
      tab.click("Download CSV")
      shown.extend([tab.screen(), tab.downloads()[0].text()])
    }

    expect shown.all(text => text.contains("2 Elm"))
    anns.visit("/petitions/{elm.id}/letters")
    shown.push(anns.received_text())
    for secret in secrets { expect not shown.any(text => text.contains(secret)) }
  })
}

test "a clerk who is made an owner isn't shown the codes again" with scenarios, test_tabs {
  play(() => {
    (elm, admin) = (postal_road(), signed_in("admin"))
    same_call = elm.clerk.with_header("idempotency-key", "k1")
    printing = Server.letters.print_notices(elm.id, :one(4))
    _ = same_call.send(printing)
    correct_lot(admin, elm.id, 2, lot_at("3 Elm", "clerk", 120))
    tab = elm.clerk.open_tab("/petitions/{elm.id}?tab=lots")
    tab.click("Print needed notices")

    admin.send(Server.people.set_role(id_of(admin, "clerk"), :owner))
    expect same_call.send(printing) fails e and e.kind is :forbidden
    expect becomes_true(1m, () => tab.count(css(".letter")) == 0)
  })
}

// ## Confirming that they're on paper

// Ann has signed for 1 Birch, which carries 2 Birch and 3 Birch. Those have no email addresses.
fn birch_road(clerk: TestClient) -> Text {
  id = unsigned_birch_road(clerk)
  choose(joined("ann"), id, 0)
  id
}

test "no other Print is taken while notices are on their way" with scenarios, test_tabs {
  play(() => {
    clerk = new_clerk()
    id = birch_road(clerk)
    tab = clerk.open_tab("/petitions/{id}?tab=lots")
    tab.set_network(:offline)
    tab.click("Print a notice for 2 Birch")
    wait(1s)
    for button in ["Print a notice for 3 Birch", "Print needed notices", "Print all notices"] {
      expect tab.is_disabled(button)
    }

    tab.set_network(:ok)
    wait(30s)
    expect tab.texts(css(".letter address div:first-child")) == ["Bo"]
    expect stored_rows("printed_notices").size == 1
    tab.click("They're on paper")
    expect_held_up(clerk, id, without_notice: "3 Birch")

    tab.click("Print a notice for 3 Birch")
    tab.click("They're on paper")
    expect certified_total(clerk, id) == "140 ft at $5,600.00"
  })
}

test "a notice counts only once it's confirmed, and only while it's the latest"
    with scenarios, test_tabs {
  play(() => {
    (clerk, deputy, bo) = (new_clerk(), new_clerk("deputy"), joined("bo"))
    id = birch_road(clerk)
    tab = clerk.open_tab("/petitions/{id}?tab=lots")
    tab.set_network(:late_reply(5s), only: "/_calls/letters/print_notices")
    tab.click("Print needed notices")
    tab.click("Account")
    wait(30s)
    expect tab.address() == "/account" and needing(clerk, id) == [2, 3]
    expect_held_up(clerk, id, without_notice: "2 Birch; 3 Birch")

    tab.back()
    tab.click("Print needed notices")
    earlier_code = copy tab.texts(css(".letter .code"))[0]
    correct_lot(deputy, id, 2, LotDetails { ..lot_at("3 Birch", "Cy", 25), email: none })
    tab.set_network(:lost_reply(1), only: "/_calls/letters/confirm_notices")
    tab.click("They're on paper")
    expect tab.is_disabled("Leave without confirming")
    wait(30s)
    expect tab.texts(css(".outdated li")) == ["3 Birch, which still needs a notice"]
    expect needing(clerk, id) == [3]

    tab.click("Done")
    tab.click("Print a notice for 2 Birch")
    tab.click(css("dialog button", text: "Print"))
    new_code = copy tab.texts(css(".letter .code"))[0]
    tab.click("Leave without confirming")
    expect tab.texts(css(".lot-notice .badge")) == ["Needs a notice", "Needs a notice"]
    expect_refused(bo, earlier_code)
    enter_code(bo, new_code)
    expect bo.send(Server.roads.one(id)).lots[1].is_mine
  })
}

test "notices arrive although the clerk has looked at another tab" with scenarios, test_tabs {
  play(() => {
    clerk = new_clerk()
    tab = clerk.open_tab("/petitions/{birch_road(clerk)}?tab=lots")
    tab.set_network(:late_reply(8s), only: "/_calls/letters/print_notices")
    tab.click("Print a notice for 2 Birch")
    tab.click("Overview")
    expect tab.count(css(".letter")) == 0
    wait(30s)
    expect tab.texts(css(".letter address div:first-child")) == ["Bo"]
  })
}

test "confirming counts no outdated notice, and says if its lot needs another" with scenarios {
  play(() => {
    clerk = new_clerk()
    id = birch_road(clerk)
    batch = clerk.send(Server.letters.print_notices(id, :one(2)))
    meanwhile =
      each("reprint", "postal address", "cost put back", "confirmed reprint", "claim", "removal")
    match meanwhile {
      "reprint" => _ = clerk.send(Server.letters.print_notices(id, :one(2)))
      "postal address" => set_postal_address(clerk, id, 1, "PO Box 7")
      "cost put back" => {
        set_cost(clerk, id, 45)
        set_cost(clerk, id, 40)
      }
      "confirmed reprint" => post_notices(clerk, id, :one(2))
      "claim" => enter_code(joined("bo"), batch.letters[0].code)
      else => remove_lot(clerk, id, 1)
    }

    needs_notice = meanwhile is "reprint" | "postal address" | "cost put back"
    recorded = clerk.send(Server.history.list(id))
    expect clerk.send(confirming(id, batch)) == [Outdated { lot_id: 2, needs_notice }]
    expect needing(clerk, id).has(2) == needs_notice
    expect clerk.send(Server.history.list(id)) == recorded
  })
}

test "only a clerk confirms, once, while the petition is open" with scenarios {
  play(() => {
    elm = postal_road()
    (clerk, id) = (elm.clerk, elm.id)
    confirm = confirming(id, clerk.send(Server.letters.print_notices(id, :all)))
    expect elm.ann.send(confirm) fails e and e.kind is :forbidden
    for _ in 0..2 { expect clerk.send(confirm).is_empty() }
    expect clerk.send(Server.history.list(id)).count(it => it.what.starts_with("Confirmed")) == 1
    clerk.send(closing(clerk, id))
    expect clerk.send(confirm) fails e and e.message.ends_with("so it can't be changed.")
  })
}

test "a reprint that races a confirming leaves the lot needing a notice" with scenarios {
  play(() => {
    (clerk, deputy) = (new_clerk(), new_clerk("deputy"))
    id = birch_road(clerk)
    confirm = confirming(id, clerk.send(Server.letters.print_notices(id, :all)))
    (reprint, confirmer) = (Server.letters.print_notices(id, :one(2)), each(0, 1))
    replies = simulate(only: [], () => {
      tasks.map_index(2, i => if i == confirmer {
        clerk.post_call(confirm)
      } else {
        deputy.post_call(reprint)
      })
    })

    expect replies.all(reply => reply.status() < 300) and needing(clerk, id) == [2]
  })
}

test "notices that an earlier release printed still count" with scenarios {
  play_on_older_data(:before_mail_checks, () => {
    admin = returning("admin")
    expect certified_total(admin, id_of_road(admin, "Birch Road")) == "140 ft at $5,600.00"
  })
}

// ## The site's address

fn unsigned_birch_road(clerk: TestClient) -> Text {
  id = draft_of(clerk, [lot_at("1 Birch", "ann", 100)], terms_for("Birch Road"))
  _ = clerk.send(Server.lots.paste(id, "2 Birch,Bo,,20\n3 Birch,Cy,,20"))
  open_draft(clerk, id)
  id
}

test "a public server prints no notice until SITE_URL is set" with scenarios {
  host = each("HOST=0.0.0.0", "HOST=127.0.0.1")  // A proxy can make the second public.
  public: [Str] = [host, "HOSTS=paving.example", "STET_BEHIND_PROXY=none"]
  play_with(has_mail: false, more_settings: public, () => {
    admin = signed_in("admin")
    id = unsigned_birch_road(admin)
    expect post_notices(admin, id) fails e and e.message.contains("SITE_URL")
    expect needing(admin, id) == [2, 3] and stored_rows("printed_notices").is_empty()
    expect admin.send(Server.history.list(id)).size == 1

    start(["SITE_URL=https://paving.example"])
    expect admin.send(Server.letters.print_notices(id, :needed)).site_url
      == "https://paving.example"

    // There's still no relay, so Ann's mail is waiting.
    expect admin.send(Server.lots.unmailed(id)) == [1]
  })
}

test "notices are printed with no settings on one's own machine" with scenarios {
  play_with(has_mail: false, () => {
    admin = signed_in("admin")
    batch = admin.send(Server.letters.print_notices(unsigned_birch_road(admin), :needed))
    expect batch.site_url == "http://127.0.0.1:8090"
  })
}
