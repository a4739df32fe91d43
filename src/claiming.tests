import tasks
import test_tabs { css, open_tab }
import server/scenarios { TestClient, anonymous, wait }
import ./helpers {
  certifying, choose, closing, correct_lot, enter_code, expect_held_up, expect_refused,
  join_by_form, joined, mail_to, needing, post_notices, postal_lots, postal_road, PostalRoad, quiet,
  remove_lot, set_cost, set_postal_address, signed_in, standings,
}
import ./lots
import ./main { play }
import ./petition { LotDetails }
import ./roads { Standing }

fn stretch_feet(elm: PostalRoad) -> Int {
  (elm.clerk.send(Server.roads.one(elm.id)).stretch else panic("none qualifies")).frontage.units
    / 100
}

test "an owner joins and claims a lot, which doesn't sign it, list a change or send mail"
    with scenarios, test_tabs {
  play(() => {
    elm = postal_road()
    (printed, tab) = (post_notices(elm.clerk, elm.id), open_tab("/"))
    join_by_form(tab, "di")
    since = quiet()
    tab.type("Code from your notice", "not-a-code")
    tab.click("Claim the lot")
    expect tab.has_text(css("form"), "That code doesn't work.")
    tab.type("Code from your notice", " {printed[1].code.lower_ascii().replace("-", "  ")}")
    tab.click("Claim the lot")
    expect tab.address() == "/petitions/{elm.id}" and tab.is_visible("Your lot at 4 Elm")
    expect tab.texts(css(".my-lot .standing")) == ["No answer"] and stretch_feet(elm) == 300
    expect tab.is_visible("The lots and the terms haven't changed.")
    wait(30s)
    expect since.outgoing_calls("MAIL").is_empty()

    office = elm.clerk.open_tab("/petitions/{elm.id}?tab=lots")
    expect office.is_visible("Di · di@example.com") and office.count(css(".lot-notice")) == 1
    office.click("History")
    expect office.texts(css(".what"))[0] == "di (di@example.com) claimed 4 Elm with its code"

    tab.click("Sign for 4 Elm")
    tab.click("Sign the petition")
    elm.clerk.send(certifying(elm.clerk, elm.id))
    expect mail_to(since, "di").map(text => copy text.lines()[2])
      == ["- 4 Elm: in the stretch, and charged an estimated $16,000.00"]
    tab.visit("/petitions/{elm.id}/certificate")
    expect tab.texts(css(".roll-total strong")) == ["$28,000.00"] and stretch_feet(elm) == 700
  })
}

test "one account claims several lots, each once, and keeps its signature" with scenarios {
  play(() => {
    elm = postal_road()
    for notice in post_notices(elm.clerk, elm.id) {
      enter_code(elm.ann, notice.code)
      for owner in [elm.ann, elm.cy] { expect_refused(owner, notice.code) }
    }

    expect standings(elm.ann, elm.id) == [:signed, :silent, :signed, :silent]
  })
}

test "of two accounts that enter a code at the same time, just one gets the lot" with scenarios {
  play(() => {
    (elm, racers) = (postal_road(), [joined("bo"), joined("mal")])
    entering = Server.claiming.claim_lot(post_notices(elm.clerk, elm.id)[0].code)
    made_up = racers[0].post_call(Server.claiming.claim_lot("AAAA-AAAA-AAAA-AAAA"))
    replies = simulate(only: [], () => tasks.map_index(2, i => racers[i].post_call(entering)))
    expect replies.count(reply => reply.status() < 300) == 1
    for i, reply in replies {
      if reply.status() < 300 {
        expect racers[i].send(Server.roads.one(elm.id)).lots[1].is_mine
      } else {
        expect (reply.status(), reply.body) == (made_up.status(), made_up.body)
        expect racers[i].send(Server.roads.one(elm.id)) fails e and e.kind is :not_found
      }
    }
  })
}

test "clerks, admins and visitors can't claim, and don't use the code up"
    with scenarios, test_tabs {
  play(() => {
    elm = postal_road()
    code = copy post_notices(elm.clerk, elm.id)[1].code
    for staff in [elm.clerk, signed_in("admin")] {
      expect enter_code(staff, code) fails e and e.kind is :forbidden
    }

    expect enter_code(anonymous(), code) fails e and e.kind is :signed_out
    expect not elm.clerk.open_tab("/").is_visible("Claim a lot")
    enter_code(joined("di"), code)
  })
}

test "an account whose address couldn't be listed is told so, and doesn't use the code up"
    with scenarios {
  play(() => {
    elm = postal_road()
    code = copy post_notices(elm.clerk, elm.id)[1].code
    expect enter_code(joined("d/i"), code) fails e
      and e.message.starts_with("Your account's email address can't be put on a lot.")
    enter_code(joined("di"), code)
  })
}

test "a code outlasts a new cost, until its notice is printed again" with scenarios, test_tabs {
  play(() => {
    (elm, bo, di) = (postal_road(), joined("bo"), joined("di"))
    (clerk, id) = (elm.clerk, elm.id)
    printed = post_notices(clerk, id)
    set_cost(clerk, id, 45)
    choose(elm.ann, id, 0)
    choose(elm.cy, id, 2)
    expect_held_up(clerk, id, without_notice: "2 Elm")
    enter_code(di, printed[1].code)
    expect di.open_tab("/petitions/{id}").texts(css(".estimate strong")) == ["$18,000.00"]

    again = post_notices(clerk, id)
    expect again.size == 1 and again[0].to.owner == "Bo" and again[0].charge == 3_600
    expect_refused(bo, printed[0].code)
    clerk.send(certifying(clerk, id))
    expect di.open_tab("/petitions/{id}/certificate").texts(css(".roll-total strong"))
      == ["$13,500.00"]
  })
}

test "a correction or a removal cancels a code for good" with scenarios {
  play(() => {
    (elm, di) = (postal_road(), joined("di"))
    (clerk, id, was) = (elm.clerk, elm.id, copy postal_lots()[3])
    printed = post_notices(clerk, id)
    edited = each("owner", "postal address", "email", "removed")
    match edited {
      "owner" => correct_lot(clerk, id, 3, LotDetails { ..was, owner: "Flo" })
      "postal address" => set_postal_address(clerk, id, 3, "PO Box 8, Ash")
      "email" => correct_lot(clerk, id, 3, LotDetails { ..was, email: postal_lots()[0].email })
      else => remove_lot(clerk, id, 3)
    }

    expect_refused(di, printed[1].code)
    if edited == "email" {
      expect post_notices(clerk, id, :one(4)) fails e and e.kind is :invalid
    }

    if edited == "removed" {
      clerk.send(Server.lots.add(id, was))
    } else {
      correct_lot(clerk, id, 3, was)
    }

    expect_refused(di, printed[1].code)
    expect needing(clerk, id) == [clerk.send(Server.lots.list(id))[3].id]
    enter_code(di, printed[0].code)
  })
}

test "no code works once its petition is certified or closed" with scenarios {
  play(() => {
    (elm, di) = (postal_road(), joined("di"))
    printed = post_notices(elm.clerk, elm.id)
    elm.clerk.send(each(certifying(elm.clerk, elm.id), closing(elm.clerk, elm.id)))
    for notice in printed { expect_refused(di, notice.code) }
  })
}

test "a clerk looks again if a lot is claimed before they certify" with scenarios {
  play(() => {
    elm = postal_road()
    (printed, stale) = (post_notices(elm.clerk, elm.id), certifying(elm.clerk, elm.id))
    enter_code(joined("bo"), printed[0].code)
    expect elm.clerk.send(stale) fails e and e.message.contains("an owner has claimed a lot")
    elm.clerk.send(certifying(elm.clerk, elm.id))
  })
}

test "a clerk undoes a wrong claim, and its signature never comes back" with scenarios {
  play(() => {
    (elm, mal) = (postal_road(), joined("mal"))
    (clerk, id) = (elm.clerk, elm.id)
    code = copy post_notices(clerk, id)[1].code
    enter_code(mal, code)
    choose(mal, id, 3)
    expect stretch_feet(elm) == 700

    since = quiet()
    correct_lot(clerk, id, 3, postal_lots()[3])
    expect stretch_feet(elm) == 300 and needing(clerk, id) == [4]
    expect mail_to(since, "mal").count(text => text.contains("your email address off 4 Elm")) == 1
    expect mal.send(Server.roads.one(id)) fails e and e.kind is :not_found
    expect_refused(mal, code)

    (next, standing) = if each(true, false) {
      (joined("di"), Standing.silent)
    } else {
      (mal, Standing.lapsed)
    }

    enter_code(next, post_notices(clerk, id)[0].code)
    expect standings(next, id)[3] == standing and stretch_feet(elm) == 300
  })
}
