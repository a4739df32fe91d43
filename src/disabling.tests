import calls { Seen }
import tasks
import test_tabs { css }
import server/scenarios { Checkpoint, TestClient, kill, start }
import ../share/stretch { Stretch }
import ./answers
import ./helpers {
  ballot_of, certifying, choose, closing, elm_road, elm_terms, id_of, id_of_road, joined, lot_at,
  mail_to, open_road, play_on_older_data, quiet, returning, set_disabled, signed_in, standings,
  terms_for,
}
import ./history
import ./main { play }
import ./people
import ./roads

test "a disabled owner's signature lapses for good, and they can sign again once they're enabled"
    with scenarios, test_tabs {
  play(() => {
    (elm, admin) = (elm_road(), signed_in("admin"))
    (clerk, id) = (elm.clerk, elm.id)
    (earlier_screen, since) = (certifying(clerk, id), quiet())
    for _ in 0..2 { set_disabled(admin, "cy", true) }
    expect mail_to(since, "cy") == [
      "Your account has been disabled, so your signature on the petition to pave Elm Road has lapsed for 3 Elm. That counts as no, and a lot can still be charged. If your account is enabled while the petition is open, you can sign again. If that's a mistake, please contact the county tax clerk's office.\n",
    ]

    expect since.outgoing_calls("MAIL").size == 1
    expect clerk.send(Server.roads.one(id)).stretch
      == Stretch { from: 0, to: 1, frontage: 100, signed: 100 }
    expect clerk.send(earlier_screen) fails e
      and e.message.contains("a disabled account has left that stretch short")
    expect clerk.send(Server.history.list(id))[..2].map(entry => (copy entry.name, copy entry.what))
      == [
        ("Admin", "The signature for 3 Elm lapsed, since its owner's account was disabled"),
        ("cy", "Signed for 3 Elm, at an estimated $4,800.00"),
      ]

    expect standings(elm.ann, id) == [:signed, :not_signed, :not_signed]
    expect elm.ann.open_tab("/petitions/{id}").is_visible("The lots and the terms haven't changed.")

    set_disabled(admin, "cy", false)
    expect standings(clerk, id) == [:signed, :declined, :lapsed]
    tab = signed_in("cy").open_tab("/petitions/{id}")
    expect tab.has_text(css(".my-lot"), "your account was disabled")
    tab.click("Sign for 3 Elm")
    tab.click("Sign the petition")
    clerk.send(earlier_screen)
  })
}

test "disabling changes nothing in a petition that has ended, or that they haven't signed"
    with scenarios {
  play(() => {
    (elm, admin) = (elm_road(), signed_in("admin"))
    (clerk, id, name) = (elm.clerk, elm.id, each("cy", "bo"))
    if name == "cy" { clerk.send(each(certifying(clerk, id), closing(clerk, id))) }
    (road, entries) = (clerk.send(Server.roads.one(id)), clerk.send(Server.history.list(id)))
    since = quiet()
    set_disabled(admin, name, true)
    expect mail_to(since, name).is_empty() and clerk.send(Server.roads.one(id)) == road
    expect clerk.send(Server.history.list(id)) == entries
  })
}

test "disabling lapses their signatures on every open petition, with a mail about each"
    with scenarios {
  play(() => {
    (elm, admin) = (elm_road(), signed_in("admin"))
    oak = open_road(
      admin,
      [lot_at("1 Oak", "CY", 10), lot_at("2 Oak", "cy", 10)],
      terms_for("Oak Road"),
    )
    for position in 0..2 { choose(elm.cy, oak, position) }
    since = quiet()
    set_disabled(admin, "cy", true)
    expect standings(admin, oak) == [:lapsed, :lapsed] and standings(admin, elm.id)[2] is :lapsed
    mails = mail_to(since, "cy")
    expect mails.size == 2 and mails.any(text => text.contains("lapsed for 1 Oak; 2 Oak."))
  })
}

test "a signature that races the disabling of its account doesn't count" with scenarios {
  play(() => {
    (admin, ann) = (signed_in("admin"), joined("ann"))
    id = open_road(admin, [lot_at("1 Elm", "ann", 100)], elm_terms)
    racers = [
      (copy ann, Server.answers.give(Seen.of(ballot_of(ann, id, 0)), :signed)),
      (copy admin, Server.people.set_disabled(id_of(admin, "ann"), true)),
    ]

    first = each(0, 1)
    simulate(only: [], () => {
      _ = tasks.map_index(2, i => racers[i ^ first].0.post_call(racers[i ^ first].1))
    })

    expect admin.send(Server.roads.one(id)).stretch is none
  })
}

test "an account that an earlier release disabled loses its signature, once" with scenarios {
  play_on_older_data(:before_amendments, () => {
    since = Checkpoint {}  // This is from before the server started.
    admin = returning("admin")
    id = id_of_road(admin, "Oak Road")
    expect standings(admin, id) == [:lapsed]
    _ = quiet()
    kill()
    start([])
    set_disabled(admin, "di", false)
    expect standings(admin, id) == [:lapsed] and mail_to(since, "di").size == 1
    expect admin.send(Server.history.list(id)).count(entry => entry.what.contains("lapsed")) == 1
    expect standings(admin, id_of_road(admin, "Elm Road")) == [:signed, :silent, :signed]
  })
}
