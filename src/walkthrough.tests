import test_tabs { css, open_tab }
import server/scenarios { becomes_true }
import ./helpers { join_by_form, sign_in_by_form }
import ./main { play }

const lines = """
  1 Elm, Ann Lee, ann@example.com, 100
  2 Elm, Bo Diaz, , 50, "PO Box 7, Ash"
  3 Elm, Cy Park, cy@example.com, 400
  """

test "the example in README.md runs as shown" with scenarios, test_tabs {
  set_time_limit(2m)
  play(() => {
    office = open_tab("/")
    sign_in_by_form(office, "admin", "a-password")
    office.click("New petition")
    office.type("Road", "Elm Road")
    office.type("Cost per foot ($)", "40")
    office.type("Support required (%)", "60")
    office.click("Start the petition")
    office.type("Lots to add", lines)
    for button in ["Add these lots", "Open for signatures", "Open it", "Print needed notices"] {
      office.click(button)
    }

    expect office.texts(css(".letter address div")) == ["Bo Diaz", "PO Box 7, Ash"]
    office.click("They're on paper")

    home = open_tab("/", browser: "private")
    join_by_form(home, "ann")
    for button in ["Answer for your lot", "Sign for 1 Elm", "Sign the petition"] {
      home.click(button)
    }

    expect home.is_visible("150 ft of the road's 550 ft qualifies") and home.is_visible("66.66%")

    expect becomes_true(15s, () => not office.is_disabled("Certify the stretch"))
    for button in ["Certify the stretch", "Certify", "See the certificate"] { office.click(button) }
    expect office.texts(css("td:last-child")) == ["$4,000.00", "$2,000.00"]
    expect office.texts(css(".roll-total strong")) == ["$6,000.00"]

    office.click("Back to the petition")
    expect office.is_visible("Result letters")
    office.click("Draft the rest")
    expect office.is_visible("1 lot along 400 ft")
  })
}
