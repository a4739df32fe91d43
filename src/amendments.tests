import email { Email }
import test_tabs { BrowserTab, css }
import server/scenarios { becomes_true }
import ./helpers {
  certifying, choose, correct_lot, draft_of, edit_terms, elm_lots, elm_road, elm_terms, lot_at,
  new_clerk, open_draft, remove_lot, standings, terms_for,
}
import ./lots
import ./main { play }
import ./petition { LotDetails, Terms }

fn changes_on(tab: BrowserTab) -> List<Text> { tab.texts(css(".amendment")) }

test "the printed certificate lists a removed lot, and not its owner's answer"
    with scenarios, test_tabs {
  set_time_limit(2m)
  play(() => {
    elm = elm_road()
    remove_lot(elm.clerk, elm.id, 1)
    elm.clerk.send(certifying(elm.clerk, elm.id))

    tab = each(elm.clerk, elm.ann).open_tab("/petitions/{elm.id}/certificate")
    tab.set_printing(true)
    expect tab.has_text(css(".finding"), "220 ft of unbroken frontage")
    expect tab.texts(css(".roll-total strong")) == ["$8,800.00"]
    expect changes_on(tab) == ["Removed 2 Elm (bo, 300 ft)"]
    expect tab.is_visible("Changes since opening") and tab.is_visible("March 1, 2027, by clerk")
    expect not tab.screen().lower_ascii().contains("declin")
  })
}

test "an owner sees a lot moved and then corrected, and both signatures stand"
    with scenarios, test_tabs {
  play(() => {
    elm = elm_road()
    tab = elm.ann.open_tab("/petitions/{elm.id}")
    elm.clerk.send(Server.lots.move(elm.id, 2, none))
    correct_lot(elm.clerk, elm.id, 2, lot_at("2 Elm", "bo", 140))
    expect becomes_true(15s, () => tab.is_visible("The whole road qualifies, all 360 ft"))
    expect tab.is_visible("$14,400.00") and standings(elm.clerk, elm.id)[..2] == [:signed, :signed]
    expect changes_on(tab) == [
      "Moved 2 Elm from place 2 to place 3",
      "Changed the frontage of 2 Elm from 300 ft to 140 ft",
    ]
  })
}

test "every kind of edit is listed, with no email address or note" with scenarios, test_tabs {
  play(() => {
    (elm, deputy) = (elm_road(), new_clerk("deputy"))
    (clerk, id) = (elm.clerk, elm.id)
    correct_lot(deputy, id, 1, LotDetails {
      ..elm_lots()[1],
      email: Email.read("CLERK@EXAMPLE.COM"),
    })

    correct_lot(clerk, id, 2, lot_at("3A Elm", "di", 120.5))
    clerk.send(Server.lots.add(id, lot_at("4 Elm", "ed", 50)))
    _ = clerk.send(Server.lots.paste(id, "5 Elm,flo,flo@example.com,60\n6 Elm,gus,,70"))
    edit_terms(clerk, id, Terms { ..elm_terms, cost_per_foot: 45, description: "Two lanes." })

    tab = each(clerk, elm.ann).open_tab("/petitions/{id}")
    expect changes_on(tab) == [
      "Changed the email address for 2 Elm",
      "Changed the address of 3 Elm to 3A Elm",
      "Changed the owner of 3A Elm from cy to di",
      "Changed the frontage of 3A Elm from 120 ft to 120.5 ft",
      "Changed the email address for 3A Elm",
      "Added 4 Elm (ed, 50 ft)",
      "Added 5 Elm (flo, 60 ft)",
      "Added 6 Elm (gus, 70 ft)",
      "Changed the cost from $40.00 to $45.00 a foot",
      "Changed the note to owners",
    ]

    expect tab.texts(css(".amendments small"))[..2]
      == ["March 1, 2027, by deputy", "March 1, 2027, by clerk"]
    expect not tab.screen().has('@')
  })
}

test "a draft's edits aren't listed, and nor are answers or edits that change nothing"
    with scenarios, test_tabs {
  play(() => {
    clerk = new_clerk()
    id = draft_of(
      clerk,
      [lot_at("1 Oak", "bo", 100), lot_at("2 Oak", "clerk", 100)],
      terms_for("Oak Road"),
    )
    remove_lot(clerk, id, 0)
    expect not clerk.open_tab("/petitions/{id}").is_visible("Changes since opening")

    open_draft(clerk, id)
    choose(clerk, id, 0)
    correct_lot(clerk, id, 0, lot_at("2 Oak", "clerk", 100))
    clerk.send(Server.lots.move(id, 2, each(none, some(2))))
    tab = clerk.open_tab("/petitions/{id}")
    expect tab.is_visible("The lots and the terms haven't changed.") and changes_on(tab).is_empty()
  })
}
