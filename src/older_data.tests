// test/older_data is a store that an earlier release wrote, with what can no longer be made:
// - "Elm Road" and "elm  ROAD" are both open with `elm_lots()`, and Ann and Cy have signed both.
// - "Oak Road" is open with just Di's lot. She signed, and her account was then disabled.
// - Bo has an invitation as an owner, which has expired.
import test_tabs { css }
import server/scenarios { TestClient, anonymous, checkpoint, set_peer, start, wait }
import ./account { mailed_code, signed_in }
import ./lots
import ./main { play }
import ./reset
import ./roads

const state_0: [u8] = embed "../test/older_data/state.0"
const state_1: [u8] = embed "../test/older_data/state.1"
const state_end: [u8] = embed "../test/older_data/state.end"

pub fn play_on_older_data(scene: fn()) {
  play(
    files: [("data/state.0", state_0), ("data/state.1", state_1), ("data/state.end", state_end)],
    scene,
  )
}

// test/unchecked_data is from the last release that didn't check on mail, paper or paved lots:
// - "Ash Road" is open with Ann's 100 ft, signed, Bo's 50, Cy's 5 and Di's 5. The relay took Ann's
//   and Cy's mail, and refused Bo's. Di's was never tried.
// - "Birch Road" is open with Ann's 100 ft, signed, and two lots of 20 whose notices were printed.
// - "Elm Road" listed 1 Elm to 3 Elm, and 2 Elm alone was certified. Its newest petition is open
//   with just 1 Elm, Ann's 500 ft, and 3 Elm, Cy's 300.
const unchecked_0: [u8] = embed "../test/unchecked_data/state.0"
const unchecked_1: [u8] = embed "../test/unchecked_data/state.1"
const unchecked_end: [u8] = embed "../test/unchecked_data/state.end"

// The relay refuses the waiting mail once more, so that isn't tried again for some minutes.
pub fn play_on_unchecked_data(scene: fn()) {
  files: [(Str, [u8])] = [
    ("data/state.0", unchecked_0),
    ("data/state.1", unchecked_1),
    ("data/state.end", unchecked_end),
  ]
  play(files: files, autostart: false, () => {
    set_peer("smtp", :status(550))
    start([])
    wait(30s)
    set_peer("smtp", :ok)
    scene()
  })
}

// A scene can't check a password that the built server hashed, so they choose another.
pub fn returning(name: Str) -> TestClient {
  since = checkpoint()
  anonymous().send(Server.reset.send_link("{name}@example.com"))
  anonymous().send(Server.reset.set_password(mailed_code(name, since), "a-password"))
  signed_in(name)
}

pub fn id_of_road(viewer: TestClient, name: Str) -> Text {
  listed = viewer.send(Server.roads.list())
  copy (listed.first_where(road => road.terms.road == name) else panic("it isn't listed")).id
}

test "a petition that was opened before edits were listed doesn't say that it had none"
    with scenarios, test_tabs {
  play_on_older_data(() => {
    admin = returning("admin")
    id = id_of_road(admin, "Elm Road")
    is_moved = each(false, true)
    if is_moved { admin.send(Server.lots.move(id, 2, none)) }
    tab = returning("ann").open_tab("/petitions/{id}")
    expect tab.has_text(css(".amendments"), "it may have had changes that aren't shown")
    expect not tab.has_text(css(".amendments"), "haven't changed")
    expect tab.count(css(".amendment")) == if is_moved { 1 } else { 0 }
  })
}
