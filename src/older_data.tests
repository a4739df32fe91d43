// Scenes on the stores in test/older_data, each of which an earlier release wrote.
import test_tabs { css }
import server/scenarios { TestClient, anonymous, checkpoint, set_peer, start, wait }
import ./helpers {
  certified_total, expect_held_up, id_of_road, play_on_older_data, post_notices, returning,
}
import ./lots

test "a petition that was opened before edits were listed doesn't say that it had none"
    with scenarios, test_tabs {
  play_on_older_data(:before_amendments, () => {
    admin = returning("admin")
    id = id_of_road(admin, "Elm Road")
    is_moved = each(false, true)
    if is_moved { admin.send(Server.lots.move(id, 2, none)) }
    tab = returning("ann").open_tab("/petitions/{id}")
    expect tab.has_text(css(".amendments"), "it may have had changes that aren't shown")
    expect not tab.has_text(css(".amendments"), "haven't changed")
    expect tab.count(css(".amendment")) == if is_moved { 1 } else { 0 }
  })
}

test "an earlier release's queued mail is sent, and its mark and unconfirmed notice are kept"
    with scenarios {
  play_on_older_data(:before_mail_renaming, () => {
    (admin, since) = (returning("admin"), checkpoint())
    id = id_of_road(admin, "Ash Road")
    expect admin.send(Server.lots.unmailed(id)) == [2]

    wait(2h)
    for (name, subject) in [
      ("ann", "Sign or decline"),
      ("bo", "Sign or decline"),
      ("di", "Your lot was removed"),
    ] {
      expect since.outgoing_calls("MAIL {name}@example.com").map(mail => mail.header("subject"))
        == ["{subject}: paving Ash Road"]
    }

    expect admin.send(Server.lots.unmailed(id)).is_empty()
    expect_held_up(admin, id, without_notice: "3 Ash")
    post_notices(admin, id)
    expect certified_total(admin, id) == "140 ft at $5,600.00"
  })
}
