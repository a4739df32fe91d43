import email { Email }
import server/scenarios {
  Checkpoint, PeerResponse, checkpoint, kill, last_as_reply, set_peer, start, wait,
}
import ./helpers {
  certified_total, certifying, choose, closing, correct_lot, draft_of, elm_lots, elm_road, joined,
  lot_at, mail_to, new_clerk, open_draft, open_road, partly_signed, quarry_lots, quiet, remove_lot,
  set_cost, terms_for,
}
import ./lots
import ./main { play }
import ./petition { LotDetails }

// Returns how many mails Ann and Bo have had.
fn counts(since: Checkpoint) -> List<Int> {
  wait(30s)
  ["ann", "bo"].map(name => since.outgoing_calls("MAIL {name}@example.com").size)
}

fn last_mail(since: Checkpoint, name: Str) -> Text {
  wait(30s)
  Text(last_as_reply(since.outgoing_calls("MAIL {name}@example.com")).body)
}

test "each owner is mailed their own charges once, when the petition is opened" with scenarios {
  play(() => {
    (clerk, since) = (new_clerk(), quiet())
    id = draft_of(clerk, quarry_lots([("ann", 100), ("bo", 80), ("ANN", 10)]))
    expect counts(since) == [0, 0]
    open_draft(clerk, id)
    expect counts(since) == [1, 1]
    expect last_mail(since, "ann").lines()[2..6] == [
      "- 1 Quarry Rd: an estimated $4,250.00, if it's in the stretch that's paved",
      "- 3 Quarry Rd: an estimated $425.00, if it's in the stretch that's paved",
      "",
      "https://app.example/petitions/{id}",
    ]
  })
}

test "a change is mailed only to the owners who have to answer again" with scenarios {
  play(() => {
    clerk = new_clerk()
    (id, since) = (open_road(clerk, quarry_lots([("ann", 100), ("bo", 80)])), quiet())
    clerk.send(Server.lots.move(id, 1, none))
    expect counts(since) == [0, 0]
    correct_lot(clerk, id, 0, lot_at("2 Quarry Rd", "bo", 90))
    expect counts(since) == [0, 1]
    set_cost(clerk, id, 50)
    expect counts(since) == [1, 2] and last_mail(since, "bo").contains("$4,500.00")
  })
}

test "the old address is told who changed or cleared it, and not what it is now" with scenarios {
  play(() => {
    (elm, deputy) = (elm_road(), new_clerk("deputy"))
    (since, email) = (quiet(), Email.read(each("CLERK@EXAMPLE.COM", "")))
    correct_lot(deputy, elm.id, 1, LotDetails { ..elm_lots()[1], email })
    expect mail_to(since, "bo") == [
      "The clerk, deputy, has taken your email address off 2 Elm in the petition to pave Elm Road. You can no longer answer for that lot, and it can still be charged. If that's a mistake, please contact the county tax clerk's office.\n",
    ]
  })
}

test "an owner is told who removed their lot" with scenarios {
  play(() => {
    (elm, since) = (elm_road(), quiet())
    remove_lot(elm.clerk, elm.id, 1)
    expect mail_to(since, "bo") == [
      "The clerk, clerk, has removed 2 Elm from the petition to pave Elm Road. If that's a mistake, please contact the county tax clerk's office.\n",
    ]

    expect since.outgoing_calls("MAIL").size == 1
  })
}

test "every owner is told whether they're charged" with scenarios {
  play(() => {
    clerk = new_clerk()
    (id, since) = (partly_signed(clerk, joined("bo"), joined("di")), quiet())
    is_certified = each(true, false)
    clerk.send(if is_certified { certifying(clerk, id) } else { closing(clerk, id) })

    cys = if is_certified {
      "in the stretch, and charged an estimated $3,400.00"
    } else {
      "not charged"
    }

    expect last_mail(since, "cy").contains("- 3 Quarry Rd: {cys}")
    expect last_mail(since, "ed").contains("- 5 Quarry Rd: not charged")
  })
}

test "an owner with lots in and out of the certified stretch gets one mail about both"
    with scenarios {
  play(() => {
    clerk = new_clerk()
    id = open_road(
      clerk,
      [lot_at("1 Oak", "ann", 150), lot_at("2 Oak", "bo", 50), lot_at("3 Oak", "ann", 400)],
      terms_for("Oak Road"),
    )
    choose(joined("ann"), id, 0)
    since = quiet()
    expect certified_total(clerk, id) == "200 ft at $8,000.00"
    expect counts(since) == [1, 1]
    expect last_mail(since, "ann").lines()[..4] == [
      "The clerk has certified 200 ft of Oak Road for paving.",
      "",
      "- 1 Oak: in the stretch, and charged an estimated $6,000.00",
      "- 3 Oak: not charged",
    ]
  })
}

test "a mail outlasts a relay that's down for a long weekend" with scenarios {
  play(() => {
    (clerk, _) = (new_clerk(), quiet())
    set_peer("smtp", :down)
    open_road(clerk, quarry_lots([("ann", 100)]))
    wait(80h)
    since = checkpoint()
    set_peer("smtp", :ok)
    wait(2h)
    expect counts(since) == [1, 0]
  })
}

test "every owner is told once the relay works, however it failed, and across a crash"
    with scenarios {
  set_time_limit(2m)
  play(() => {
    (clerk, _) = (new_clerk(), quiet())
    set_peer("smtp", each<PeerResponse>(:status(552), :status(550), :status(451), :down, :drop))
    open_road(clerk, quarry_lots([("ann", 100), ("bo", 80)]))
    wait(each(10m, 336h))
    kill()
    since = checkpoint()
    set_peer("smtp", :ok)
    start([])
    wait(2h)
    expect counts(since) == [1, 1]
  })
}
