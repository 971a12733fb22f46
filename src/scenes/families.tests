import test_tabs { css }
import server/scenarios
import ../account { signed_in }
import ../main { play }
import ../people { invited }

with scenarios, test_tabs

test "gardeners see the rest that the coordinator sets, and the crops that they add" {
  play(() => {
    office = signed_in("admin").open_tab("/families")
    office.type("Rest for Grasses", "Rest 4 years")
    office.type("Its family", "Grasses")
    office.type("Crop", " TOMATOES")
    office.click("Add crop")
    expect office.is_visible("Tomatoes is already listed under nightshades.")
    office.type("Crop", "Barley")
    office.click("Add crop")

    (tab, grasses) = (invited("Ann").0.open_tab("/families"), css("article:nth-child(9)"))
    expect tab.texts(grasses) == ["Grasses Rest 4 years Oats, Rye, Sweet corn Barley"]
    expect tab.count(css("main select, main button")) == 0
    office.click("Remove Barley")
    tab.reload()
    expect tab.texts(grasses) == ["Grasses Rest 4 years Oats, Rye, Sweet corn"]
  })
}
