import test_tabs { css, open_tab }
import server/scenarios { TestClient, becomes_true }
import ./helpers {
  closing, draft_of, edit_terms, elm_road, elm_terms, join_by_form, joined, lot_at, mail_to,
  new_clerk, open_draft, open_road, quarry_lots, quarry_terms, quiet, seen_revision, standings,
  terms_for,
}
import ./lots
import ./main { play }
import ./roads

test "a clerk starts a petition, and is told what's wrong with its terms"
    with scenarios, test_tabs {
  play(() => {
    tab = new_clerk().open_tab("/")
    tab.click("New petition")
    tab.type("Road", "Quarry Road")
    tab.type("Cost per foot ($)", "42.5")
    tab.type("Support required (%)", "160")
    tab.click("Start the petition")
    expect tab.is_visible("Enter a share above 0%, up to 100%.")
    tab.type("Support required (%)", "60")
    tab.click("Start the petition")
    tab.visit("/")
    expect tab.texts(css(".road-card h2")) == ["Quarry Road"]
    expect tab.is_visible("$42.50 a foot · 60% support required")
  })
}

test "an owner can't start a petition" with scenarios, test_tabs {
  play(() => {
    ann = joined("ann")
    expect not ann.open_tab("/").is_visible("New petition")
    expect ann.send(Server.petitions.create(quarry_terms)) fails e and e.kind is :forbidden
  })
}

test "someone who joins is told why they see no petitions, and can sign out of every tab"
    with scenarios, test_tabs {
  play(() => {
    _ = new_clerk().send(Server.petitions.create(quarry_terms))
    tab = open_tab("/")
    join_by_form(tab, "ann")
    expect tab.is_visible("No petition lists a lot of yours")
    open_tab("/").click("Sign out")
    expect tab.is_visible("Sign in")
  })
}

test "an owner sees a petition once the clerk opens it" with scenarios, test_tabs {
  play(() => {
    (clerk, ann) = (new_clerk(), joined("ann"))
    id = draft_of(clerk, quarry_lots([("ann", 100)]))
    (office, home) = (clerk.open_tab("/petitions/{id}"), ann.open_tab("/"))
    expect home.is_visible("No petition lists a lot of yours")
    expect ann.send(Server.roads.one(id)) fails e and e.kind is :not_found

    office.click("Open for signatures")
    office.click("Open it")
    expect becomes_true(15s, () => home.is_visible("Quarry Road"))
    home.click("Quarry Road")
    expect home.is_visible("Taking signatures") and not home.is_visible("Edit terms")
  })
}

test "a petition isn't opened if nobody could sign it, or if it has changed unseen" with scenarios {
  play(() => {
    clerk = new_clerk()
    id = draft_of(clerk, [])
    opening = Server.petitions.open(id, seen_revision(clerk, id))
    expect clerk.send(opening) fails e and e.message.starts_with("Nobody could sign yet.")
    clerk.send(Server.lots.add(id, lot_at("1 Quarry Rd", "ann", 100)))
    expect clerk.send(opening) fails e and e.code == "changed_elsewhere"
  })
}

test "a petition opens with no email addresses" with scenarios {
  play(() => {
    clerk = new_clerk()
    id = draft_of(clerk, [], terms_for("Oak Road"))
    expect clerk.send(Server.lots.paste(id, `1 Oak,Ed,,90,"9 Pine St, Ash"` + "\n2 Oak,Flo,,110"))
      == 2
    expect clerk.send(Server.lots.paste(id, "3 Oak,Gus,,1,200")) fails e and e.kind is :invalid
    open_draft(clerk, id)
    road = clerk.send(Server.roads.one(id))
    expect road.stage is :open and road.lots.map(lot => lot.frontage) == [90, 110]
  })
}

test "a petition isn't deleted or closed if it has changed unseen" with scenarios {
  play(() => {
    clerk = new_clerk()
    (draft_id, open_id) = (draft_of(clerk, []), open_road(clerk, quarry_lots([("ann", 100)])))
    deleting = Server.petitions.delete_draft(draft_id, seen_revision(clerk, draft_id))
    ending = closing(clerk, open_id)
    for id in [draft_id, open_id] {
      clerk.send(Server.lots.add(id, lot_at("2 Quarry Rd", "bo", 50)))
    }

    expect clerk.send(each(deleting, ending)) fails e and e.code == "changed_elsewhere"
  })
}

test "a draft can be deleted, but an open petition can't" with scenarios, test_tabs {
  play(() => {
    clerk = new_clerk()
    (draft_id, open_id) = (draft_of(clerk, []), open_road(clerk, quarry_lots([("ann", 100)])))
    tab = clerk.open_tab("/petitions/{draft_id}")
    tab.click("Delete draft")
    tab.click("Delete")
    expect tab.address() == "/" and tab.texts(css(".road-card .stage")) == ["Taking signatures"]
    expect clerk.send(Server.petitions.delete_draft(open_id, seen_revision(clerk, open_id))) fails e
      and e.message == "This petition has been opened, so it can't be deleted."
  })
}

test "a clerk edits a draft's terms" with scenarios, test_tabs {
  play(() => {
    clerk = new_clerk()
    tab = clerk.open_tab("/petitions/{draft_of(clerk, [])}")
    tab.click("Edit terms")
    tab.type("Road", "Oak Road")
    tab.type("Cost per foot ($)", "50")
    tab.type("Support required (%)", "66.67")
    tab.click("Save")
    expect tab.is_visible("$50.00 a foot · 66.67% support required") and tab.is_visible("Oak Road")
  })
}

test "an open petition's share and name can't be changed, even along with the cost" with scenarios {
  play(() => {
    elm = elm_road()
    was = elm.clerk.send(Server.roads.one(elm.id))
    for terms in [
      Terms { ..elm_terms, required_share: 0.01 },
      Terms { ..elm_terms, required_share: 75 },
      Terms { ..elm_terms, road: "Oak Road" },
      Terms { ..elm_terms, road: "ELM ROAD" },
      Terms { ..elm_terms, required_share: 50, cost_per_foot: 45 },
    ] {
      expect edit_terms(elm.clerk, elm.id, terms) fails e
        and e.message == "The road's name and the share can't be changed once a petition is open."
    }

    expect elm.clerk.send(Server.roads.one(elm.id)) == was
  })
}

test "a new note lapses nothing, and each owner is told of it once" with scenarios {
  play(() => {
    (elm, since) = (elm_road(), quiet())
    edit_terms(elm.clerk, elm.id, Terms { ..elm_terms, description: "Two lanes." })
    for name in ["ann", "bo", "cy"] {
      expect mail_to(since, name).map(text => copy text.lines()[0]) == [
        "The clerk has changed the note to owners on the petition to pave Elm Road. That doesn't affect any answer that you've given.",
      ]
    }

    expect standings(elm.clerk, elm.id) == [:signed, :declined, :signed]
    expect elm.clerk.send(Server.roads.one(elm.id)).stretch
      == Stretch { from: 2, to: 3, frontage: 120, signed: 120 }
  })
}

test "a clerk is warned that opening locks the share and the name, and can still edit the note"
    with scenarios, test_tabs {
  play(() => {
    clerk = new_clerk()
    id = draft_of(clerk, quarry_lots([("ann", 100)]))

    // If the form tidied this name, every edit would be refused.
    terms = Terms { ..quarry_terms, road: " Quarry\n Road " }
    edit_terms(clerk, id, terms)
    tab = clerk.open_tab("/petitions/{id}")
    tab.click("Open for signatures")
    expect tab.has_text(css("dialog"), "The road's name and the 60% share can't be changed after")
    tab.click("Open it")

    tab.click("Edit terms")
    for label in ["Road", "Support required (%)"] {
      expect tab.attribute(label, "readonly") is not none
    }

    tab.type("Note to owners (optional)", "Two lanes.")
    tab.click("Save")
    expect clerk.send(Server.roads.one(id)).terms == Terms { ..terms, description: "Two lanes." }
  })
}

test "a new name that's typed as another clerk opens the petition is refused, and then forgotten"
    with scenarios, test_tabs {
  play(() => {
    clerk = new_clerk()
    id = draft_of(clerk, quarry_lots([("ann", 100)]))
    tab = clerk.open_tab("/petitions/{id}")
    tab.click("Edit terms")
    tab.type("Road", "Oak Road")
    open_draft(new_clerk("deputy"), id)
    tab.click("Save")
    expect tab.has_text(css("dialog"), "can't be changed once a petition is open")
    tab.click("Cancel")
    tab.click("Edit terms")
    expect tab.value("Road") == "Quarry Road"
  })
}
