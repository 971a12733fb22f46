import test_tabs { css }
import server/scenarios
import ./main { play }
import ./people
import ./scenes/helpers/pages { listed_crops, open_plot }
import ./scenes/helpers/requests { adding, removing }
import ./scenes/small_garden { SmallGarden }

with scenarios, test_tabs

test "a bed's chart puts each crop and its rest under the right years" {
  play(() => {
    garden = SmallGarden()
    _ = garden.admin.send(adding(garden.oak(2021), "Garlic", status: :thrived))
    _ = garden.ann.send(adding(garden.oak(2027), "Kale", status: :skipped))
    _ = garden.bo.send(adding(garden.oak(2028), "Peas"))
    tab = open_plot(garden.ann, garden.oak(2027))
    tab.click("See its whole history")
    expect tab.texts(css("thead tr")) == ["Family 2023 2024 2025 2026 2027 2028 2029 2030 2031"]
    expect tab.texts(css("tbody tr > *")).join("|")
      == "Legumes||||||Peas|rest|rest||Alliums|rest|rest|||||||"
    expect listed_crops(tab) == ["Kale Never planted", "Peas Planned", "Garlic Grew well"]
  })
}

test "gardeners can read the coordinator's corrections, which leave out their own gardening" {
  play(() => {
    garden = SmallGarden()
    garden.assign(garden.oak(2026), garden.bo_id)
    _ = garden.admin.send(adding(garden.oak(2026), "Kale", status: :thrived))
    garden.admin.send(removing(garden.ann.send(adding(garden.oak(2027), "Peas")), :planned))
    garden.assign(garden.oak(2027), garden.admin.send(Server.people.list())[0].id)
    for crop in ["Dill", "Turnips"] {
      _ = garden.admin.send(adding(garden.oak(2027), crop, status: :planted))
    }

    office = garden.admin.open_tab("/beds/{garden.oak_id}")
    office.click("Update Kale in Oak, 2026")
    office.type("Status", "Failed")
    office.click("Save")

    tab = garden.bo.open_tab("/beds/{garden.oak_id}")
    expect not tab.is_visible("Update Kale in Oak, 2026")
    tab.click("5 corrections")
    expect tab.texts(css(".corrections li"))
        .map(line => Text(line.cut_text(" Coordinator, coordinator, Mar 1, 2027").0))
      == [
        "2026: Changed Kale from “Grew well” to “Failed”.",
        "2027: Added Turnips as “Planted”.",
        "2027: Removed Peas.",
        "2026: Added Kale as “Grew well”.",
        "2026: Changed the gardener from nobody to Bo.",
      ]
  })
}
