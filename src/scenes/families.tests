import test_tabs { css }
import server/scenarios
import ../account { signed_in }
import ../crops
import ../main { play }
import ../people { invited }

with scenarios, test_tabs

test "gardeners see the rest that the coordinator sets, and the crops that they add" {
  play(() => {
    office = signed_in("admin").open_tab("/families")
    office.type("Rest for Grasses", "Rest 4 years")
    office.type("Its family", "Grasses")
    office.type("Crop", " TOMATOES")
    office.click("Add crop")
    expect office.is_visible("Tomatoes is already listed under nightshades.")
    office.type("Crop", "Barley")
    office.click("Add crop")

    (tab, grasses) = (invited("Ann").0.open_tab("/families"), css("article:nth-child(9)"))
    expect tab.texts(grasses)
      == ["Grasses Rest 4 years Annual Oats, Sweet corn Barley Overwintering Rye"]
    expect tab.count(css("main select, main button")) == 0
    office.click("Remove Barley")
    tab.reload()
    expect tab.texts(grasses) == ["Grasses Rest 4 years Annual Oats, Sweet corn Overwintering Rye"]
  })
}

test "only the coordinator sets a crop's kind, and gardeners see it" {
  play(() => {
    (office, (ann, _)) = (signed_in("admin").open_tab("/families"), invited("Ann"))
    expect ann.post_call(Server.crops.set_kind("Tomatoes", :perennial)).status() == 403
    office.type("Listed crop", "Chilies")
    expect office.value("Its kind") == "annual"
    office.type("Its kind", "Overwintering")
    expect ann.open_tab("/families").texts(css("article:first-child p"))
      == ["Annual Eggplant, Peppers, Potatoes, Tomatillos, Tomatoes", "Overwintering Chilies"]
  })
}
