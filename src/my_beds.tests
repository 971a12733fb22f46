import test_tabs { css }
import server/scenarios { becomes_true }
import ./crops
import ./main { play }
import ./scenes/helpers/requests { adding }
import ./scenes/small_garden { SmallGarden }

with scenarios, test_tabs

test "a gardener's beds are shown with the years before and after theirs" {
  play(() => {
    garden = SmallGarden()
    _ = garden.ann.send(adding(garden.oak(2027), "Peas"))
    _ = garden.bo.send(adding(garden.oak(2028), "Kale"))
    _ = garden.bo.send(adding(garden.elm(2027), "Dill"))
    _ = garden.bo.send(adding(garden.elm(2027), "Leeks", status: :planted))
    tab = garden.bo.open_tab("/my-beds")
    expect tab.texts(css(".plot-card")) == [
      "2026 Unassigned No crops for 2026.",
      "2027 You Dill Planned Leeks Planted Add a crop",
      "2028 Unassigned No crops for 2028.",
      "2026 Unassigned No crops for 2026.",
      "2027 Ann Peas Planned",
      "2028 You Kale Planned Add a crop",
      "2029 Unassigned No crops for 2029.",
    ]
    expect tab.is_visible("You have 1 plan to record before 2027 finishes on 31 December.")
    expect garden.admin.open_tab("/my-beds").is_visible("You have no bed yet")
  })
}

test "a plan that a longer rest blocks is flagged to its gardener alone, until they drop it" {
  play(() => {
    garden = SmallGarden()
    _ = garden.ann.send(adding(garden.oak(2027), "Basil", status: :planted))
    _ = garden.bo.send(adding(garden.oak(2028), "Sage"))
    tab = garden.bo.open_tab("/my-beds")
    garden.admin.send(Server.crops.set_rest(:mints, 1))
    expect becomes_true(15s, () => tab.texts(css("nav .badge")) == ["1"])
    expect tab.texts(css(".blocked-plan strong"))
      == ["Your plan for Sage in Oak, 2028, is blocked."]
    expect garden.ann.open_tab("/my-beds").count(css(".blocked-plan, nav .badge")) == 0

    tab.click("See which beds are open to the mint family")
    expect tab.texts(css(".bed")) == ["Elm Unassigned Open", "Oak You Opens in 2030"]
    tab.back()
    tab.click("Update Sage in Oak, 2028")
    tab.click("Remove")
    expect tab.count(css(".blocked-plan, nav .badge")) == 0
  })
}
