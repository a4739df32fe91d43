import test_tabs { css, open_tab }
import server/scenarios { TestClient, anonymous, checkpoint }
import ./account
import ./helpers { id_of, invited, joined, mailed_code, play_on_older_data, returning, signed_in }
import ./main { play }
import ./people
import ./reset
import ./roles { Role }

test "an admin invites someone as a clerk, demotes them, and disables them"
    with scenarios, test_tabs {
  play(() => {
    (office, since) = (signed_in("admin").open_tab("/account"), checkpoint())
    office.click("People")
    office.click("Invite someone")
    office.type("Their name", "ann")
    office.type("Their email", "ann@example.com")
    office.type("Their role", "clerk")
    office.click("Invite")
    anonymous().send(Server.reset.set_password(mailed_code("ann", since), "a-password"))

    ann = signed_in("ann")
    expect ann.send(Server.people.list()).size == 2
    office.click("Make ann@example.com owner")
    expect ann.send(Server.people.list()) fails e and e.kind is :forbidden
    office.click("Disable ann@example.com")
    expect ann.send(Server.people.list()) fails e and e.kind is :signed_out
  })
}

test "a clerk can't give a role, or disable anyone" with scenarios {
  play(() => {
    ((ann, _), _, _) = (invited("ann", :clerk), invited("bo", :clerk), joined("di"))
    inviting = Server.people.invite("cy", "cy@example.com", :clerk)
    expect ann.send(inviting) fails e and e.kind is :forbidden
    for person in ann.send(Server.people.list()) {
      expect ann.send(Server.people.set_disabled(person.id, true)) fails e and e.kind is :forbidden
    }
  })
}

test "an admin can disable another, even the first, but not themselves" with scenarios {
  play(() => {
    ((ann, ann_id), first) = (invited("ann", :admin), signed_in("admin"))
    ann.send(Server.people.set_disabled(id_of(ann, "admin"), true))
    expect first.send(Server.people.list()) fails e and e.kind is :signed_out
    expect ann.send(Server.people.set_disabled(ann_id, true)) fails e and e.kind is :forbidden
  })
}

test "nobody can invite an owner, who joins by a mailed code instead" with scenarios {
  play(() => {
    ((clerk, _), admin) = (invited("clerk", :clerk), signed_in("admin"))
    inviting = Server.people.invite("Ann", "ann@example.com", :owner)
    expect clerk.send(inviting) fails e and e.kind is :forbidden
    expect admin.send(inviting) fails e and e.message.starts_with("Owners aren't invited.")
    expect joined("ann").send(Server.account.my_name()) == "ann"
  })
}

test "the page only offers an admin to invite clerks and admins" with scenarios, test_tabs {
  play(() => {
    expect not invited("clerk", :clerk).0.open_tab("/people").is_visible("Invite someone")
    office = signed_in("admin").open_tab("/people")
    office.click("Invite someone")
    expect office.texts(css("dialog option")) == ["clerk", "admin"]
    office.type("Their name", "ann")
    office.type("Their email", "ann@example.com")
    office.click("Invite")
    expect office.is_visible("Make ann@example.com admin")
    expect not office.is_visible("Make ann@example.com owner")
  })
}

test "a clerk deletes an owner's old invitation, and they can then join" with scenarios, test_tabs {
  play_on_older_data(:before_amendments, () => {
    _ = returning("admin")
    invited("clerk", :clerk).0.open_tab("/people").click("Delete bo@example.com")
    expect joined("bo").send(Server.account.my_name()) == "bo"
  })
}

type StaffCall = invite(Role) | set_role(Role) | withdraw

test "whatever staff do to an address, it's invited as staff or else it can join" (
  steps: [(Bool, StaffCall); 4],
) with scenarios {
  set_time_limit(2m)
  play(() => {
    ((clerk, _), admin) = (invited("clerk", :clerk), signed_in("admin"))
    var ann: Person? = none
    for (is_by_admin, step) in steps {
      id: Text = ann?.id else ""
      _ = (if is_by_admin { admin } else { clerk }).post_call(match step {
        :invite(role) => Server.people.invite("Ann", "ann@example.com", role)
        :set_role(role) => Server.people.set_role(id, role)
        :withdraw => Server.people.withdraw(id)
      })

      ann = copy admin.send(Server.people.list()).first_where(it => it.email == "ann@example.com")
      expect ann?.role != :owner
    }

    if ann is none { _ = joined("ann") }
  })
}
