// Scenes on the stores in test/older_data, each of which an earlier release wrote.
import test_tabs { css }
import server/scenarios { TestClient, anonymous, checkpoint, set_peer, start, wait }
import ./account { mailed_code, signed_in }
import ./certifying { certified_total, certifying }
import ./letters { print_codes }
import ./lots
import ./main { play }
import ./reset
import ./roads

// From before edits were listed for owners, with what can no longer be made:
// - "Elm Road" and "elm  ROAD" are both open with `elm_lots()`, and Ann and Cy have signed both.
// - "Oak Road" is open with just Di's lot. She signed, and her account was then disabled.
// - Bo has an invitation as an owner, which has expired.
const before_amendments = embed "../test/older_data/before_amendments/"

// From the last release that didn't check on mail, paper or paved lots:
// - "Ash Road" is open with Ann's 100 ft, signed, Bo's 50, Cy's 5 and Di's 5. The relay took Ann's
//   and Cy's mail, and refused Bo's. Di's was never tried.
// - "Birch Road" is open with Ann's 100 ft, signed, and two lots of 20 whose notices were printed.
// - "Elm Road" listed 1 Elm to 3 Elm, and 2 Elm alone was certified. Its newest petition is open
//   with just 1 Elm, Ann's 500 ft, and 3 Elm, Cy's 300.
const before_mail_checks = embed "../test/older_data/before_mail_checks/"

// From the last release whose code called a queued mail a Notice. It could send no mail:
// - "Ash Road" is open with Ann's 100 ft, signed, Bo's 20 and Cy's 20. Di's lot was removed.
// - Cy has no email address, and his notice was printed but not confirmed.
const before_mail_renaming = embed "../test/older_data/before_mail_renaming/"

pub type OlderData = before_amendments | before_mail_checks | before_mail_renaming

// The relay refuses any mail that's waiting once more, so that isn't tried again for some minutes.
pub fn play_on_older_data(which: OlderData, scene: fn()) {
  (store, has_waiting_mail) = match which {
    :before_amendments => (before_amendments[..], false)
    :before_mail_checks => (before_mail_checks[..], true)
    :before_mail_renaming => (before_mail_renaming[..], true)
  }

  paths: List<Text> = store.map(((name, _)) => "data/{name}")
  files = List.filled_by(store.size, i => (paths[i][..], store[i].1[..]))
  play(files: files, autostart: false, () => {
    if has_waiting_mail { set_peer("smtp", :status(550)) }
    start([])
    if has_waiting_mail {
      wait(30s)
      set_peer("smtp", :ok)
    }

    scene()
  })
}

// A scene can't check a password that the built server hashed, so they choose another.
pub fn returning(name: Str) -> TestClient {
  since = checkpoint()
  anonymous().send(Server.reset.send_link("{name}@example.com"))
  anonymous().send(Server.reset.set_password(mailed_code(name, since), "a-password"))
  signed_in(name)
}

pub fn id_of_road(viewer: TestClient, name: Str) -> Text {
  listed = viewer.send(Server.roads.list())
  copy (listed.first_where(road => road.terms.road == name) else panic("it isn't listed")).id
}

test "a petition that was opened before edits were listed doesn't say that it had none"
    with scenarios, test_tabs {
  play_on_older_data(:before_amendments, () => {
    admin = returning("admin")
    id = id_of_road(admin, "Elm Road")
    is_moved = each(false, true)
    if is_moved { admin.send(Server.lots.move(id, 2, none)) }
    tab = returning("ann").open_tab("/petitions/{id}")
    expect tab.has_text(css(".amendments"), "it may have had changes that aren't shown")
    expect not tab.has_text(css(".amendments"), "haven't changed")
    expect tab.count(css(".amendment")) == if is_moved { 1 } else { 0 }
  })
}

test "an earlier release's queued mail is sent, and its mark and unconfirmed notice are kept"
    with scenarios {
  play_on_older_data(:before_mail_renaming, () => {
    (admin, since) = (returning("admin"), checkpoint())
    id = id_of_road(admin, "Ash Road")
    expect admin.send(Server.lots.unmailed(id)) == [2]

    wait(2h)
    for (name, subject) in [
      ("ann", "Sign or decline"),
      ("bo", "Sign or decline"),
      ("di", "Your lot was removed"),
    ] {
      expect since.outgoing_calls("MAIL {name}@example.com").map(mail => mail.header("subject"))
        == ["{subject}: paving Ash Road"]
    }

    expect admin.send(Server.lots.unmailed(id)).is_empty()
    expect admin.send(certifying(admin, id)) fails e
      and e.message.ends_with("under Edit lots, for 3 Ash.")
    _ = print_codes(admin, id)
    expect certified_total(admin, id) == "140 ft at $5,600.00"
  })
}
