import calls { Edit, Seen }
import email { Email }
import server/access_test { Customer }
import server/request_search
import server/scenarios { Reply, TestClient, anonymous }
import server/two_worlds
import ../share/postal { PostalAddress }
import ./answers
import ./claiming
import ./helpers {
  ballot_of, certifying, choose, closing, correct_lot, draft_of, draft_rest, elm_terms, enter_code,
  id_of, invited, joined, lot_at, new_clerk, open_draft, open_road, post_notices, postal_road,
  quarry_lots, quarry_terms, refuse_mail_to, remove_lot, seen_revision, set_cost, signed_in,
  terms_for,
}
import ./letters
import ./lots
import ./main { play }
import ./people
import ./petition { LotDetails, Terms }
import ./petitions

// This fails if the owner on one road can see or change anything on another, or use what's only for
// clerks. It finds each export by itself.
test "each route keeps users apart" with scenarios {
  set_time_limit(5m)
  access_test.run(play, set_up_users, [
    :shared("/_calls/account/join"),
    :shared("/_calls/reset/*"),
    :shared_input("POST /_calls/claiming/claim_lot", "code"),  // It works for whoever holds it.
  ])
}

test "no request breaks a rule or panics" (seed: request_search.Seed) with scenarios {
  set_time_limit(5m)
  request_search.run(play, seed, set_up_search, requests: 300)
}

// The next nine play a scene twice, changing only a secret, and fail if any route then sends an
// outsider something different.
test "a neighbor can't tell a decline from silence" with scenarios {
  set_time_limit(5m)
  two_worlds.run(play, worlds => {
    (clerk, ann, bo) = (new_clerk(), joined("ann"), joined("bo"))
    id = open_road(clerk, quarry_lots([("ann", 100), ("bo", 100)]))
    declining = Server.answers.give(Seen.of(ballot_of(ann, id, 0)), :declined)
    anns_ballot = Seen.of(ballot_of(ann, id, 0))
    _ = worlds.secretly(owner: ann, outsiders: [bo, anonymous()], () => ann.post_call(declining))
    expect bo.send(Server.answers.give(anns_ballot, :signed)) fails e and e.kind is :forbidden
    choose(bo, id, 1)
    try_clerks_calls([bo, anonymous()], clerk, id)
  })
}

test "a neighbor can't tell what an owner's email address is" with scenarios {
  set_time_limit(5m)
  two_worlds.run(play, worlds => {
    (clerk, bo) = (new_clerk(), joined("bo"))
    id = open_road(clerk, quarry_lots([("bo", 100)]))
    anns = lot_at("2 Quarry Rd", "ann", 100)
    other = LotDetails { ..anns, email: Email.read("amy@example.com") }
    _ = worlds.secretly_either(
      owner: clerk,
      outsiders: [bo, anonymous()],
      () => clerk.post_call(Server.lots.add(id, anns)),
      () => clerk.post_call(Server.lots.add(id, other)),
    )

    choose(bo, id, 0)
    try_clerks_calls([bo, anonymous()], clerk, id)
  })
}

test "a neighbor can't tell whose mail was refused" with scenarios {
  set_time_limit(5m)
  two_worlds.run(play, worlds => {
    (clerk, bo) = (new_clerk(), joined("bo"))
    id = open_road(clerk, quarry_lots([("bo", 100)]))
    _ = worlds.secretly_either(
      owner: clerk,
      outsiders: [bo, anonymous()],
      () => add_two_lots(clerk, id, refused: "ann"),
      () => add_two_lots(clerk, id, refused: "cy"),
    )

    choose(bo, id, 0)
    expect bo.send(Server.lots.unmailed(id)) fails e and e.kind is :forbidden
    try_clerks_calls([bo, anonymous()], clerk, id)
  })
}

// Each world needs a refusal, or they'd draw different random numbers, and so get other cookies.
fn add_two_lots(clerk: TestClient, id: Str, refused: Str) -> Reply {
  refuse_mail_to(refused)
  clerk.post_call(Server.lots.paste(id, "2 Elm,Ann,ann@example.com,20\n3 Elm,Cy,cy@example.com,20"))
}

test "a neighbor can't tell what a lot's email address was changed to" with scenarios {
  set_time_limit(5m)
  two_worlds.run(play, worlds => {
    (clerk, bo) = (new_clerk(), joined("bo"))
    id = open_road(clerk, quarry_lots([("bo", 100), ("ann", 100)]))
    was = lot_at("2 Quarry Rd", "ann", 100)
    other = LotDetails { ..was, email: Email.read("amy@example.com") }
    cleared = LotDetails { ..was, email: none }
    _ = worlds.secretly_either(
      owner: clerk,
      outsiders: [bo, anonymous()],
      () => clerk.post_call(Server.lots.correct(id, 2, Edit.of(was, other))),
      () => clerk.post_call(Server.lots.correct(id, 2, Edit.of(was, cleared))),
    )

    choose(bo, id, 0)
    try_clerks_calls([bo, anonymous()], clerk, id)
  })
}

test "not even a lot's owner can tell what its postal address is" with scenarios {
  set_time_limit(5m)
  two_worlds.run(play, worlds => {
    (clerk, bo) = (new_clerk(), joined("bo"))
    id = open_road(clerk, quarry_lots([("bo", 100)]))
    was = lot_at("1 Quarry Rd", "bo", 100)
    moves = ["5 Lake Dr, Ash", "PO Box 7, Ash"].map(address => {
      now = LotDetails { ..was, postal_address: PostalAddress.of(address) }
      Server.lots.correct(id, 1, Edit.of(was, now))
    })

    _ = worlds.secretly_either(
      owner: clerk,
      outsiders: [bo, anonymous()],
      () => clerk.post_call(moves[0]),
      () => clerk.post_call(moves[1]),
    )

    choose(bo, id, 0)
    try_clerks_calls([bo, anonymous()], clerk, id)
  })
}

// two_worlds would hand the neighbor the real codes, and whoever holds one is meant to get its lot.
const tells_code_holders: [Str] = ["POST /_calls/claiming/claim_lot"]

test "a neighbor can't tell which lot has a notice" with scenarios {
  set_time_limit(5m)
  two_worlds.run(play, worlds => {
    elm = postal_road()
    _ = worlds.secretly_either(
      owner: elm.clerk,
      outsiders: [elm.ann, anonymous()],
      () => elm.clerk.post_call(Server.letters.print_notices(elm.id, :one(2))),
      () => elm.clerk.post_call(Server.letters.print_notices(elm.id, :one(4))),
    )

    try_clerks_calls([elm.ann, anonymous()], elm.clerk, elm.id)
  }, except: tells_code_holders)
}

test "a neighbor can't tell which lot was claimed" with scenarios {
  set_time_limit(5m)
  two_worlds.run(play, worlds => {
    (elm, di) = (postal_road(), joined("di"))
    printed = post_notices(elm.clerk, elm.id)
    _ = worlds.secretly_either(
      owner: di,
      outsiders: [elm.ann, anonymous()],
      () => di.post_call(Server.claiming.claim_lot(printed[0].code)),
      () => di.post_call(Server.claiming.claim_lot(printed[1].code)),
    )

    try_clerks_calls([elm.ann, anonymous()], elm.clerk, elm.id)
  }, except: tells_code_holders)
}

test "an owner can't tell that their lot has been copied into a draft" with scenarios {
  set_time_limit(5m)
  two_worlds.run(play, worlds => {
    (clerk, bo) = (new_clerk(), joined("bo"))
    ended = open_road(clerk, quarry_lots([("bo", 100)]), elm_terms)
    clerk.send(closing(clerk, ended))
    drafting = Server.petitions.draft_rest(ended)
    _ = worlds.secretly(owner: clerk, outsiders: [bo, anonymous()], () => clerk.post_call(drafting))
    id = open_road(clerk, quarry_lots([("bo", 100)]))
    choose(bo, id, 0)
    try_clerks_calls([bo, anonymous()], clerk, id)
  })
}

test "only a clerk can tell what a member's email address is" with scenarios {
  set_time_limit(5m)
  two_worlds.run(play, worlds => {
    (admin, bo) = (signed_in("admin"), former_clerk("bo"))
    _ = worlds.secretly_either(
      owner: admin,
      outsiders: [bo, anonymous()],
      () => admin.post_call(Server.people.invite("Ann", "ann@example.com", :clerk)),
      () => admin.post_call(Server.people.invite("Ann", "amy@example.com", :clerk)),
    )

    id = open_road(admin, quarry_lots([("bo", 100)]))
    choose(bo, id, 0)
    try_clerks_calls([bo, anonymous()], admin, id)
  })
}

// Returns an owner who has set a password by a link, so that the tests have that call to try.
fn former_clerk(name: Str) -> TestClient {
  (client, id) = invited(name, :clerk)
  signed_in("admin").send(Server.people.set_role(id, :owner))
  client
}

// two_worlds can't make up arguments for these, so the scenes send them. The first outsider also
// claims a lot.
fn try_clerks_calls(outsiders: [TestClient], clerk: TestClient, id: Str) {
  (certify, close) = (certifying(clerk, id), closing(clerk, id))
  correction = Edit.of(lot_at("2 Quarry Rd", "ann", 100), lot_at("2 Quarry Rd", "bo", 100))
  clerk.send(Server.lots.add(id, LotDetails { ..lot_at("8 Quarry Rd", "bo", 10), email: none }))
  added = copy clerk.send(Server.lots.list(id)).reversed()[0]
  enter_code(outsiders[0], post_notices(clerk, id, :one(added.id))[0].code)
  for outsider in outsiders {
    expect outsider.send(certify) fails e and e.kind is :forbidden | :signed_out
    expect outsider.send(close) fails e and e.kind is :forbidden | :signed_out
    expect enter_code(outsider, "AAAA-AAAA-AAAA-AAAA") fails e and e.kind is :invalid | :signed_out
    expect outsider.send(Server.lots.paste(id, "9 Elm,Bo,,50")) fails e
      and e.kind is :forbidden | :signed_out
    expect outsider.send(Server.lots.correct(id, 2, correction)) fails e
      and e.kind is :forbidden | :signed_out
  }
}

// List what a lower role may use after `except`, so that a route that's added later is refused too.
const only_for_admins = """
  /_calls/people/* except /_calls/people/list /_calls/people/withdraw
  """

// This is called for each of two users, on one server. If the test can't make an export work, it
// prints a line to add here, and a release waits for that.
fn set_up_users(name: Str) -> Customer {
  (user, signed_out, admin) = (joined(name), joined("old-{name}"), signed_in("admin"))
  expect signed_out.post("/_calls/sign_out", "").status() == 204
  ((clerk, _), (leaver, leaver_id)) =
    (invited("clerk-{name}", :clerk), invited("left-{name}", :clerk))

  // Each user has a petition at each stage.
  _ = draft_for(clerk, name, "Road")
  for is_to_certify in [false, true] {
    id = draft_for(clerk, name, if is_to_certify { "Lane" } else { "Street" })
    open_draft(clerk, id)
    clerk.send(Server.lots.add(id, lot_at("3 Quarry Rd", name, 10)))
    clerk.send(Server.lots.add(id, LotDetails { ..lot_at("4 Quarry Rd", name, 10), email: none }))
    clerk.send(Server.lots.add(id, LotDetails { ..lot_at("5 Quarry Rd", name, 10), email: none }))
    enter_code(user, post_notices(clerk, id)[0].code)
    choose(user, id, 0)
    if is_to_certify {
      clerk.send(certifying(clerk, id))
      _ = draft_rest(clerk, id)
    }
  }

  Customer {
    people: [user],
    staff: [copy admin, copy clerk],  // They may see every user's data.
    staff_only: [
      "/_calls/people/*", "/_calls/petitions/*", "/_calls/lots/*", "/_calls/certifying/*",
      "/_calls/history/*", "/_calls/letters/*",
    ],
    refused: [(signed_out, "/_calls/account/my_name"), (clerk, only_for_admins)],
    leavers: [(leaver, admin.new_call(Server.people.set_disabled(leaver_id, true)))],
  }
}

// The search replays parts of this, so it makes each call that's hard to get right by chance.
fn set_up_search(name: Str) -> Customer {
  (owner, admin) = (former_clerk(name), signed_in("admin"))
  admin.send(Server.people.invite("Left", "left-{name}@example.com", :clerk))
  left_id = id_of(admin, "left-{name}")
  admin.send(Server.people.set_role(left_id, :admin))
  admin.send(Server.people.set_disabled(left_id, true))
  admin.send(Server.people.set_disabled(left_id, false))
  admin.send(Server.people.withdraw(left_id))

  unwanted = draft_of(admin, [])
  admin.send(Server.petitions.delete_draft(unwanted, seen_revision(admin, unwanted)))

  closed = open_road(admin, quarry_lots([(name, 100)]), terms_for("{name} Street"))
  correct_lot(admin, closed, 0, lot_at("1 Quarry Rd", name, 60))
  remove_lot(admin, closed, 0)
  set_cost(admin, closed, 50)
  admin.send(closing(admin, closed))

  certified = open_road(admin, quarry_lots([(name, 100), (name, 100)]), terms_for("{name} Lane"))
  choose(owner, certified, 0)
  admin.send(certifying(admin, certified))
  _ = draft_rest(admin, certified)

  id = draft_for(admin, name, "Road")
  open_draft(admin, id)
  admin.send(Server.lots.add(id, LotDetails { ..lot_at("4 Quarry Rd", name, 10), email: none }))
  admin.send(Server.lots.add(id, LotDetails { ..lot_at("5 Quarry Rd", name, 10), email: none }))
  enter_code(owner, post_notices(admin, id, :all)[0].code)
  choose(owner, id, 0)
  Customer { people: [admin, owner] }
}

// The test recognizes a leak by the user's name, so that's in the road's name too.
fn draft_for(clerk: TestClient, name: Str, kind: Str) -> Text {
  id = clerk.send(Server.petitions.create(Terms { ..quarry_terms, road: "{name} {kind}" }))
  clerk.send(Server.lots.add(id, lot_at("1 Quarry Rd", name, 100)))
  _ = clerk.send(Server.lots.paste(id, "2 Quarry Rd,{name},{name}@example.com,50"))
  correct_lot(clerk, id, 1, lot_at("2 Quarry Rd", name, 60))
  clerk.send(Server.lots.add(id, lot_at("3 Quarry Rd", name, 10)))
  remove_lot(clerk, id, 2)
  id
}
