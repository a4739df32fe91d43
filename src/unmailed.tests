// A lot isn't charged until the mail that asks for its answer has been sent.
import test_tabs { BrowserTab, css }
import server/scenarios {
  Behavior, PeerResponse, TestClient, becomes_true, checkpoint, kill, set_peer, set_peer_behavior,
  start, wait,
}
import ../share/measures { Frontage }
import ./helpers {
  certified_total, choose, closing, correct_lot, edit_terms, enter_code, expect_held_up, id_of_road,
  joined, lot_at, mail_to, needing, new_clerk, open_road, play_on_older_data, post_notices,
  quarry_lots, refuse_mail_to, returning, set_cost, set_postal_address, signed_in, terms_for,
}
import ./letters
import ./lots
import ./main { play }
import ./petition { LotDetails }
import ./roads

data AshRoad { id: Text, clerk: TestClient, ann: TestClient, bo: TestClient }

// Ann has signed, and the relay refuses Bo's mail.
fn ash_road(bos_frontage: Frontage = 50) -> AshRoad {
  (clerk, ann, bo) = (new_clerk(), joined("ann"), joined("bo"))
  refuse_mail_to("bo")
  id = open_road(
    clerk,
    [lot_at("1 Ash", "ann", 100), lot_at("2 Ash", "bo", bos_frontage)],
    terms_for("Ash Road"),
  )
  choose(ann, id, 0)
  wait(30s)
  AshRoad { id, clerk, ann, bo }
}

fn marks(office: BrowserTab) -> List<Bool> {
  office.texts(css(".lot-row")).map(row => row.contains("Mail not sent"))
}

test "a lot whose mail is refused isn't charged until it's posted a notice"
    with scenarios, test_tabs {
  play(() => {
    ash = ash_road()
    (clerk, id) = (ash.clerk, ash.id)
    expect_held_up(clerk, id, unmailed: "2 Ash")
    kill()
    start([])
    expect_held_up(clerk, id, unmailed: "2 Ash")

    office = clerk.open_tab("/petitions/{id}?tab=lots")
    expect marks(office) == [false, true]
    expect not ash.ann.open_tab("/petitions/{id}?tab=lots").screen().contains("Mail not sent")

    correct_lot(clerk, id, 1, LotDetails { ..lot_at("2 Ash", "bo", 50), email: none })
    post_notices(clerk, id)
    expect becomes_true(15s, () => marks(office) == [false, false])
    expect certified_total(clerk, id) == "150 ft at $6,000.00"
  })
}

test "the mark goes with a later try, an answer or a good address" with scenarios, test_tabs {
  play(() => {
    ash = ash_road()
    office = ash.clerk.open_tab("/petitions/{ash.id}?tab=lots")
    expect marks(office) == [false, true]
    match each("later try", "answer", "good address") {
      "later try" => set_peer("smtp", :ok)
      "answer" => choose(ash.bo, ash.id, 1, :declined)
      else => correct_lot(ash.clerk, ash.id, 1, lot_at("2 Ash", "bob", 50))
    }

    expect becomes_true(10m, () => marks(office) == [false, false])
    expect certified_total(ash.clerk, ash.id) == "150 ft at $6,000.00"
  })
}

test "a marked lot outside the stretch holds nothing up" with scenarios, test_tabs {
  play(() => {
    ash = ash_road(bos_frontage: 100)
    expect marks(ash.clerk.open_tab("/petitions/{ash.id}?tab=lots")) == [false, true]
    expect certified_total(ash.clerk, ash.id) == "100 ft at $4,000.00"
  })
}

test "one refusal names the lots that need mail and those that need a notice" with scenarios {
  play(() => {
    ash = ash_road()
    _ = ash.clerk.send(Server.lots.paste(ash.id, "3 Ash,Cy,,5\n4 Ash,Bo,BO@example.com,5"))
    expect_held_up(ash.clerk, ash.id, unmailed: "2 Ash; 4 Ash", without_notice: "3 Ash")
  })
}

test "a claimed lot isn't marked until it needs a new answer" with scenarios {
  play(() => {
    (clerk, ann, bo) = (new_clerk(), joined("ann"), joined("bo"))
    id = open_road(
      clerk,
      [lot_at("1 Birch", "ann", 100), LotDetails { ..lot_at("2 Birch", "bo", 20), email: none }],
      terms_for("Birch Road"),
    )
    choose(ann, id, 0)
    refuse_mail_to("bo")
    enter_code(bo, clerk.send(Server.letters.print_notices(id, :needed)).letters[0].code)
    expect needing(clerk, id).is_empty() and clerk.send(Server.lots.unmailed(id)).is_empty()

    set_cost(clerk, id, 45)
    choose(ann, id, 0)
    wait(30s)
    expect clerk.send(Server.lots.unmailed(id)) == [2]
    expect_held_up(clerk, id, unmailed: "2 Birch")
    clerk.send(closing(clerk, id))
    expect clerk.send(Server.letters.results(id)).letters.is_empty()
  })
}

test "a lot stays marked once its mail has been given up" with scenarios {
  set_time_limit(2m)
  play(() => {
    ash = ash_road()
    wait(1_000h, jumps: 1_000)
    since = checkpoint()
    set_peer("smtp", :ok)
    wait(2h)
    expect mail_to(since, "bo").is_empty()
    expect_held_up(signed_in("clerk"), ash.id, unmailed: "2 Ash")
  })
}

test "mail that was on its way when the cost changed doesn't lift the mark" with scenarios {
  play(() => {
    ash = ash_road()
    set_peer("smtp", :slow(5s))
    since = checkpoint()
    set_cost(ash.clerk, ash.id, 41)
    wait(1s)
    refuse_mail_to("bo")
    set_cost(ash.clerk, ash.id, 42)
    expect mail_to(since, "bo").any(text => text.contains("$2,050.00"))
    expect ash.clerk.send(Server.lots.unmailed(ash.id)) == [2]
  })
}

test "an earlier release's mail counts as sent, unless it's still in the queue" with scenarios {
  play_on_older_data(:before_mail_checks, () => {
    admin = returning("admin")
    (id, since) = (id_of_road(admin, "Ash Road"), checkpoint())
    expect_held_up(admin, id, unmailed: "2 Ash; 4 Ash")
    wait(2h)
    expect ["ann", "bo", "cy", "di"].map(name => mail_to(since, name).size) == [0, 1, 0, 1]
    expect certified_total(admin, id) == "160 ft at $6,400.00"
  })
}

// ## Against a plain model

type Position = Int where 0 <= it <= 2

type Step =
  | answer(Position)
  | resurvey(Position)
  | change_postal_address(Position)
  | change_terms(is_dearer: Bool, has_new_note: Bool)
  | relay_works_for_a_while
  | crash

test "a lot is marked from when it needs an answer until it's mailed or answered for" (
  is_refused: Bool,
  steps: [Step; 10],
) with scenarios {
  set_time_limit(2m)
  play(() => {
    (clerk, ann, bo) = (new_clerk(), joined("ann"), joined("bo"))
    trouble: PeerResponse = if is_refused { :status(550) } else { :down }
    set_peer("smtp", trouble, optional: true)
    id = open_road(clerk, quarry_lots([("ann", 100), ("bo", 100), ("ann", 100)]))
    var is_told = [false; 3]
    for step in steps {
      match step {
        :answer(at) => {
          choose(if at == 1 { bo } else { ann }, id, at, :declined)
          is_told[at] = true
        }
        :resurvey(at) => {
          was = copy clerk.send(Server.lots.list(id))[at].details
          correct_lot(clerk, id, at, LotDetails { ..was, frontage: was.frontage + 1 })
          is_told[at] = false
        }
        :change_postal_address(at) => set_postal_address(clerk, id, at, "PO Box 7")
        :change_terms(is_dearer, has_new_note) => {
          var terms = clerk.send(Server.roads.one(id)).terms
          if has_new_note { terms.description = "{terms.description} More." }
          if is_dearer { terms.cost_per_foot += 1 }
          edit_terms(clerk, id, terms)
          if is_dearer { is_told.fill(false) }
        }
        :relay_works_for_a_while => {
          set_peer("smtp", :ok)
          wait(2h, jumps: 10)
          set_peer("smtp", trouble, optional: true)
          is_told.fill(true)
        }
        :crash => {
          kill()
          start([])
        }
      }

      wait(5s)
      expect clerk.send(Server.lots.unmailed(id))
        == [1, 2, 3].filter(lot_id => not is_told[lot_id - 1])
    }
  })
}
