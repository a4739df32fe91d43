import tasks
import server/scenarios
import ./answers { choose }
import ./certifying { certifying }
import ./elm_road { draft_of, elm_lots, elm_road, elm_terms, lot_at, open_draft, remove_lot }
import ./lots { correct_lot }
import ./main { play }
import ./older_data { id_of_road, play_on_older_data, returning }
import ./petitions { closing, new_clerk, seen_revision }
import ./roads

test "a lot in an open petition or a certified stretch can't be in another" with scenarios {
  play(() => {
    elm = elm_road()
    clerk = elm.clerk
    id = draft_of(clerk, "elm  ROAD", [lot_at("3 ELM", "cy", 120), lot_at("2 Elm", "bo", 300)])
    expect open_draft(clerk, id) fails e
      and e.message == "3 ELM is already in another open petition for this road."

    clerk.send(certifying(clerk, elm.id))
    expect clerk.send(Server.roads.one(elm.id)).lots[2].charge == 4_800
    expect open_draft(clerk, id) fails e
      and e.message == "3 ELM is already in a certified stretch of this road."

    remove_lot(clerk, id, 0)
    open_draft(clerk, id)
    refusal = "3 Elm is already in a certified stretch of this road."
    expect clerk.send(Server.lots.add(id, elm_lots()[2])) fails e and e.message == refusal
    expect clerk.send(Server.lots.paste(id, "4 Elm,di,,50\n3 Elm,cy,,120")) fails e
      and e.message == refusal
    expect correct_lot(clerk, id, 0, lot_at("3 Elm", "bo", 300)) fails e and e.message == refusal
    expect clerk.send(Server.lots.list(id)).map(lot => lot.details.address) == ["2 Elm"]
  })
}

test "another road, a draft and a closed petition block nothing" with scenarios {
  play(() => {
    elm = elm_road()
    clerk = elm.clerk
    open_draft(clerk, draft_of(clerk, "Oak Road", elm_lots()[2..]))
    (second, _) = (draft_of(clerk, "Elm Road", elm_lots()), draft_of(clerk, "Elm Road", elm_lots()))
    expect open_draft(clerk, second) fails e and e.message.starts_with("1 Elm is already in")
    clerk.send(closing(clerk, elm.id))
    open_draft(clerk, second)
  })
}

test "of two drafts with the same lot that are opened at the same time, exactly one opens"
    with scenarios {
  play(() => {
    clerks = [new_clerk(), new_clerk("deputy")]
    openings = clerks.map(clerk => {
      id = draft_of(clerk, "Elm Road", elm_lots()[..1])
      Server.petitions.open(id, seen_revision(clerk, id))
    })

    simulate(only: [], () => {
      replies = tasks.map_index(2, i => clerks[i].post_call(openings[i]))
      expect replies.count(reply => reply.status() < 300) == 1
    })
  })
}

test "a lot that older data has in two petitions is charged by only one" with scenarios {
  play_on_older_data(() => {
    admin = returning("admin")
    (first, second) = (id_of_road(admin, "Elm Road"), id_of_road(admin, "elm  ROAD"))

    // A correction that lists nothing new isn't held up.
    correct_lot(admin, second, 1, lot_at("2 Elm", "ed", 300))
    admin.send(certifying(admin, first))
    expect admin.send(certifying(admin, second)) fails e
      and e.message == "Nothing was certified. 3 Elm would be charged twice for this road."

    // That leaves 1 Elm, which the first didn't charge.
    choose(returning("cy"), second, 2, :withdrawn)
    admin.send(certifying(admin, second))
  })
}

test "a lot that older data has twice in one petition is named only if both are in the stretch" {
  lots: List<Lot> = List.filled_by(3, i => Lot {
    id: i,
    revision: i,
    details: lot_at(["1 Elm", "2 Elm", "2\u{a0}ELM"][i], "bo", 100),
  })

  saved = Petition { terms: elm_terms, lots, stage: :open }
  for (from, to, named) in [(0, 3, some(1)), (1, 3, some(1)), (0, 2, none), (2, 3, none)] {
    found = Stretch { from: Size(from), to: Size(to), frontage: 0, signed: 0 }
    expect charged_twice(State {}, "elm", saved, found)?.id == named
  }
}
