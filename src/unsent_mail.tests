// A lot isn't charged until the mail that asks for its answer has been sent.
import test_tabs { BrowserTab, css }
import server/scenarios {
  Behavior, TestClient, becomes_true, kill, set_peer, set_peer_behavior, start, wait,
}
import ../share/measures { Frontage }
import ./account { joined }
import ./answers { choose }
import ./certifying { certified_total, certifying }
import ./elm_road { draft_of, lot_at, open_draft }
import ./letters { print_codes }
import ./lots { correct_lot }
import ./main { play }
import ./older_data { id_of_road, play_on_unchecked_data, returning }
import ./petition { LotDetails }
import ./petitions { new_clerk }

// The relay answers "no such user" to their mail from now on.
pub fn refuse_mail_to(name: Str) {
  set_peer_behavior("smtp", Behavior { response: :status(550), path: "{name}@example.com" })
}

data AshRoad { id: Text, clerk: TestClient, ann: TestClient, bo: TestClient }

// Ann has signed, and the relay refuses Bo's mail.
fn ash_road(bos_frontage: Frontage = 50) -> AshRoad {
  (clerk, ann, bo) = (new_clerk(), joined("ann"), joined("bo"))
  refuse_mail_to("bo")
  id = draft_of(clerk, "Ash Road", [
    lot_at("1 Ash", "ann", 100),
    lot_at("2 Ash", "bo", bos_frontage),
  ])
  open_draft(clerk, id)
  choose(ann, id, 0)
  wait(30s)
  AshRoad { id, clerk, ann, bo }
}

fn marks(office: BrowserTab) -> List<Bool> {
  office.texts(css(".lot-row")).map(row => row.contains("Mail not sent"))
}

fn expect_held_up(clerk: TestClient, id: Str, named: Str) {
  expect clerk.send(certifying(clerk, id)) fails e
    and e.message
      == "Nothing was certified. Mail hasn't been sent for {named}. Wait for it to be tried again, correct the email address, or clear that and post a notice."
}

test "a lot whose mail is refused isn't charged until it's posted a notice"
    with scenarios, test_tabs {
  play(() => {
    ash = ash_road()
    (clerk, id) = (ash.clerk, ash.id)
    expect_held_up(clerk, id, "2 Ash")
    kill()
    start([])
    expect_held_up(clerk, id, "2 Ash")

    office = clerk.open_tab("/petitions/{id}?tab=lots")
    expect marks(office) == [false, true]
    expect not ash.ann.open_tab("/petitions/{id}?tab=lots").screen().contains("Mail not sent")

    correct_lot(clerk, id, 1, LotDetails { ..lot_at("2 Ash", "bo", 50), email: none })
    _ = print_codes(clerk, id)
    expect becomes_true(15s, () => marks(office) == [false, false])
    expect certified_total(clerk, id) == "150 ft at $6,000.00"
  })
}

test "the mark goes with a later try, an answer or a good address" with scenarios, test_tabs {
  play(() => {
    ash = ash_road()
    office = ash.clerk.open_tab("/petitions/{ash.id}?tab=lots")
    expect marks(office) == [false, true]
    match each("later try", "answer", "good address") {
      "later try" => set_peer("smtp", :ok)
      "answer" => choose(ash.bo, ash.id, 1, :declined)
      else => correct_lot(ash.clerk, ash.id, 1, lot_at("2 Ash", "bob", 50))
    }

    expect becomes_true(10m, () => marks(office) == [false, false])
    expect certified_total(ash.clerk, ash.id) == "150 ft at $6,000.00"
  })
}

test "a marked lot outside the stretch holds nothing up" with scenarios, test_tabs {
  play(() => {
    ash = ash_road(bos_frontage: 100)
    expect marks(ash.clerk.open_tab("/petitions/{ash.id}?tab=lots")) == [false, true]
    expect certified_total(ash.clerk, ash.id) == "100 ft at $4,000.00"
  })
}

test "an earlier release's mail counts as sent, unless it's still in the queue" with scenarios {
  _ = scenarios.mail_relay_address("smtp")
  set_peer("smtp", :status(550))
  play_on_unchecked_data(() => {
    wait(30s)
    set_peer("smtp", :ok)  // What it has refused isn't tried again for minutes.
    admin = returning("admin")
    id = id_of_road(admin, "Ash Road")
    expect_held_up(admin, id, "2 Ash; 4 Ash")
    wait(2h)
    expect certified_total(admin, id) == "160 ft at $6,400.00"
  })
}
