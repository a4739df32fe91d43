import tasks
import server/scenarios { TestClient }
import ./helpers {
  certified_total, certifying, choose, closing, correct_lot, draft_of, draft_rest, elm_lots,
  elm_road, elm_terms, id_of_road, joined, lot_at, new_clerk, open_draft, open_road,
  play_on_older_data, remove_lot, returning, seen_revision, terms_for,
}
import ./lots
import ./main { play }
import ./petition { Certificate }
import ./petitions
import ./roads

test "a lot in an open petition or a certified stretch can't be in another" with scenarios {
  play(() => {
    elm = elm_road()
    clerk = elm.clerk
    id = draft_of(
      clerk,
      [lot_at("3 ELM", "cy", 120), lot_at("2 Elm", "bo", 300)],
      terms_for("elm  ROAD"),
    )
    expect open_draft(clerk, id) fails e
      and e.message == "3 ELM is already in another open petition for this road."

    clerk.send(certifying(clerk, elm.id))
    expect clerk.send(Server.roads.one(elm.id)).lots[2].charge == 4_800
    expect open_draft(clerk, id) fails e
      and e.message == "3 ELM is already in a certified stretch of this road."

    remove_lot(clerk, id, 0)
    open_draft(clerk, id)
    refusal = "3 Elm is already in a certified stretch of this road."
    expect clerk.send(Server.lots.add(id, elm_lots()[2])) fails e and e.message == refusal
    expect clerk.send(Server.lots.paste(id, "4 Elm,di,,50\n3 Elm,cy,,120")) fails e
      and e.message == refusal
    expect correct_lot(clerk, id, 0, lot_at("3 Elm", "bo", 300)) fails e and e.message == refusal
    expect clerk.send(Server.lots.list(id)).map(lot => lot.details.address) == ["2 Elm"]
  })
}

test "another road, a draft and a closed petition block nothing" with scenarios {
  play(() => {
    elm = elm_road()
    clerk = elm.clerk
    open_road(clerk, elm_lots()[2..], terms_for("Oak Road"))
    (second, _) = (draft_of(clerk, elm_lots(), elm_terms), draft_of(clerk, elm_lots(), elm_terms))
    expect open_draft(clerk, second) fails e and e.message.starts_with("1 Elm is already in")
    clerk.send(closing(clerk, elm.id))
    open_draft(clerk, second)
  })
}

test "of two drafts with the same lot that are opened at the same time, exactly one opens"
    with scenarios {
  play(() => {
    clerks = [new_clerk(), new_clerk("deputy")]
    openings = clerks.map(clerk => {
      id = draft_of(clerk, elm_lots()[..1], elm_terms)
      Server.petitions.open(id, seen_revision(clerk, id))
    })

    simulate(only: [], () => {
      replies = tasks.map_index(2, i => clerks[i].post_call(openings[i]))
      expect replies.count(reply => reply.status() < 300) == 1
    })
  })
}

test "a lot that older data has in two petitions is charged by only one" with scenarios {
  play_on_older_data(:before_amendments, () => {
    admin = returning("admin")
    (first, second) = (id_of_road(admin, "Elm Road"), id_of_road(admin, "elm  ROAD"))

    // A correction that lists nothing new isn't held up.
    correct_lot(admin, second, 1, lot_at("2 Elm", "ed", 300))
    admin.send(certifying(admin, first))
    expect admin.send(certifying(admin, second)) fails e
      and e.message == "Nothing was certified. 3 Elm would be charged twice for this road."

    // That leaves 1 Elm, which the first didn't charge.
    choose(returning("cy"), second, 2, :withdrawn)
    admin.send(certifying(admin, second))
  })
}

test "a lot that older data has twice in one petition is named only if both are in the stretch" {
  lots: List<Lot> = List.filled_by(3, i => Lot {
    id: i,
    revision: i,
    details: lot_at(["1 Elm", "2 Elm", "2\u{a0}ELM"][i], "bo", 100),
  })

  saved = Petition { terms: elm_terms, lots, stage: :open }
  for (from, to, named) in [(0, 3, some(1)), (1, 3, some(1)), (0, 2, none), (2, 3, none)] {
    found = Stretch { from: Size(from), to: Size(to), frontage: 0, signed: 0 }
    expect charged_twice(State {}, "elm", saved, found)?.id == named
  }
}

// ## Both sides of a certified stretch

fn opposite(first: Str, second: Str) -> Text {
  "{first} and {second} are on opposite sides of a certified stretch of this road, so they need separate petitions."
}

test "no petition brings together lots from both sides of a certified stretch" with scenarios {
  play(() => {
    clerk = new_clerk()
    listed: List<LotDetails> = [
      lot_at("1 Elm", "ann", 500), lot_at("2 Elm", "bo", 400), lot_at("3 Elm", "cy", 300),
    ]
    closed = open_road(clerk, listed, elm_terms)
    clerk.send(closing(clerk, closed))
    paved = copy draft_rest(clerk, closed)[0]
    open_draft(clerk, paved)
    choose(joined("bo"), paved, 1)
    expect certified_total(clerk, paved) == "400 ft at $16,000.00"

    id = copy draft_rest(clerk, closed)[0]
    remove_lot(clerk, id, 1)
    expect open_draft(clerk, id) fails e and e.message == opposite("1 Elm", "3 Elm")
    remove_lot(clerk, id, 1)
    open_draft(clerk, id)

    // The certified petition didn't list 9 Elm, so it has no known side.
    clerk.send(Server.lots.add(id, lot_at("9 Elm", "di", 50)))
    (beyond, refusal) = (lot_at("3 ELM", "cy", 300), opposite("1 Elm", "3 ELM"))
    expect clerk.send(Server.lots.add(id, beyond)) fails e and e.message == refusal
    expect clerk.send(Server.lots.paste(id, "8 Elm,Ed,,50\n3 ELM,Cy,,300")) fails e
      and e.message == refusal
    expect correct_lot(clerk, id, 1, beyond) fails e and e.message == refusal
    expect clerk.send(Server.lots.list(id)).map(lot => lot.details.address) == ["1 Elm", "9 Elm"]

    // Its only lot on one side can become one on the other.
    correct_lot(clerk, id, 0, beyond)
    expect clerk.send(Server.lots.add(id, listed[0])) fails e and e.message == refusal
    remove_lot(clerk, id, 0)
    expect clerk.send(Server.lots.paste(id, "3 ELM,Cy,,300\n1 Elm,Ann,,500")) fails e
      and e.message == refusal

    clerk.send(Server.lots.add(id, listed[0]))
    open_road(clerk, listed[2..], elm_terms)
    open_road(clerk, listed, terms_for("Oak Road"))
  })
}

test "a lot that can't be listed for several reasons is always refused for the same one"
    with scenarios {
  play(() => {
    (clerk, ann) = (new_clerk(), joined("ann"))
    listed = List.filled_by(5, i => lot_at("{i + 1} Elm", "ann", 100))
    paved = open_road(clerk, listed, elm_terms)
    choose(ann, paved, 1)
    expect certified_total(clerk, paved) == "100 ft at $4,000.00"
    [near, far] = draft_rest(clerk, paved) else panic("it should make two")
    for id in [near, far] { open_draft(clerk, id) }

    taken = "3 Elm is already in another open petition for this road."
    expect clerk.send(Server.lots.add(near, listed[2])) fails e and e.message == taken
    expect clerk.send(Server.lots.add(near, lot_at("3 Elm", "clerk", 100))) fails e
      and e.message
        == "The petition is open, so another clerk has to put your email address on 3 Elm."
    expect clerk.send(Server.lots.paste(near, "3 Elm,Me,clerk@example.com,100")) fails e
      and e.message == taken

    choose(ann, far, 1)
    expect certified_total(clerk, far) == "100 ft at $4,000.00"
    expect clerk.send(Server.lots.add(near, listed[2])) fails e
      and e.message == opposite("1 Elm", "3 Elm")
    expect clerk.send(Server.lots.paste(near, "3 Elm,Cy,,100\n1 Elm,Ann,,100")) fails e
      and e.message == "1 Elm is already listed."
    expect open_road(clerk, [listed[4], listed[2]], elm_terms) fails e
      and e.message == opposite("3 Elm", "5 Elm")
    for lot in [listed[2], listed[4]] { open_road(clerk, [lot], elm_terms) }
  })
}

test "a petition that's already open with both sides can't certify a stretch that has both"
    with scenarios {
  play_on_older_data(:before_mail_checks, () => {
    admin = returning("admin")
    id = id_of_road(admin, "Elm Road")
    choose(returning("ann"), id, 0)
    expect admin.send(Server.roads.one(id)).stretch?.frontage == 800
    expect admin.send(certifying(admin, id)) fails e
      and e.message == "Nothing was certified. {opposite("1 Elm", "3 Elm")}"

    // An edit that brings nothing together isn't held up.
    admin.send(Server.lots.add(id, lot_at("9 Elm", "di", 900)))
    if each(true, false) {
      remove_lot(admin, id, 1)
    } else {
      correct_lot(admin, id, 1, lot_at("3 ELM", "cy", 900))
    }

    expect certified_total(admin, id) == "500 ft at $20,000.00"
  })
}

test "a lot that older data lists on both sides isn't across the stretch from itself" {
  listed = ["1 Elm", "2 Elm", "1 ELM", "3 Elm"].map(address => lot_at(address, "bo", 100))
  var paved = Petition.draft_of(elm_terms, listed), db = State {}
  stretch = Stretch { from: 1, to: 2, frontage: 100, signed: 100 }
  paved.stage = :certified(Certificate { stretch, clerk: "Clerk", at: Moment.epoch() })
  db.petitions.put("paved", paved)

  alone = Petition.draft_of(elm_terms, listed[..1])
  check_one_side(db, "elm", alone, listed[..1], none)
  both = Petition.draft_of(elm_terms, listed[2..])
  expect check_one_side(db, "elm", both, listed[2..], none) fails e
    and e.message == opposite("1 ELM", "3 Elm")
}
