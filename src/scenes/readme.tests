// The example in README.md, step by step.
import test_tabs { css, open_tab }
import server/scenarios
import ../main { play }
import ./helpers/accounts { sign_in_by_form }
import ./helpers/pages { listed_crops, pick }

test "a newcomer gets from an empty garden to a warning and a resting bed"
    with scenarios, test_tabs {
  play(() => {
    tab = open_tab("/")
    sign_in_by_form(tab, "admin", "a-password")
    tab.click("Manage")
    tab.click("Add a bed")

    tab.click("Assignments")
    for year in [2027, 2028] { tab.type("Bed 1 in {year}", "Coordinator") }

    tab.click("Garden")
    tab.click("2028")
    tab.click(css(".bed strong", text: "Bed 1"))
    pick(tab, "Potatoes")
    tab.click("Add Potatoes")

    tab.click("2027")
    pick(tab, "Tomatoes")
    expect tab.texts(css(".spoil-warning p")) == ["You planned Potatoes here for 2028."]

    tab.type("Status", "Planted")
    tab.click("Go ahead anyway")
    tab.click("Add Tomatoes")

    tab.click("2028")
    tab.click("Nightshades, open in 0 beds")
    expect tab.texts(css(".bed.shade-resting")) == ["Bed 1 You Opens in 2031"]
    expect listed_crops(tab) == [
      "Potatoes Blocked You grew Tomatoes here in 2027, so this bed rests from nightshades through 2030.",
    ]
  })
}
