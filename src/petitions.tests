import test_tabs { css, open_tab }
import server/scenarios { TestClient }
import ./account { join_by_form, joined }
import ./main { play }
import ./people { invited }

pub const quarry_terms = Terms {
  road: "Quarry Road",
  description: "",
  cost_per_foot: 42.50,
  required_share: 60,
}

pub fn new_clerk(name: Str = "clerk") -> TestClient { invited(name, :clerk).0 }

test "a clerk starts a petition, and is told what's wrong with its terms"
    with scenarios, test_tabs {
  play(() => {
    tab = new_clerk().open_tab("/")
    tab.click("New petition")
    tab.type("Road", "Quarry Road")
    tab.type("Cost per foot ($)", "42.5")
    tab.type("Support required (%)", "160")
    tab.click("Start the petition")
    expect tab.is_visible("Enter a share above 0%, up to 100%.")
    tab.type("Support required (%)", "60")
    tab.click("Start the petition")
    tab.visit("/")
    expect tab.texts(css(".road-card h2")) == ["Quarry Road"]
    expect tab.is_visible("$42.50 a foot · 60% support required")
  })
}

test "an owner can't start a petition" with scenarios, test_tabs {
  play(() => {
    ann = joined("ann")
    expect not ann.open_tab("/").is_visible("New petition")
    expect ann.send(Server.petitions.create(quarry_terms)) fails e and e.kind is :forbidden
  })
}

test "someone who joins is told why they see no petitions, and can sign out of every tab"
    with scenarios, test_tabs {
  play(() => {
    _ = new_clerk().send(Server.petitions.create(quarry_terms))
    tab = open_tab("/")
    join_by_form(tab, "ann")
    expect tab.is_visible("No petition lists a lot of yours")
    open_tab("/").click("Sign out")
    expect tab.is_visible("Sign in")
  })
}
