import test_tabs { css }
import server/scenarios
import ../beds
import ../main { play }
import ./helpers/accounts { signed_in }
import ./helpers/requests { adding, bed_at }
import ./small_garden { SmallGarden }

with scenarios, test_tabs

test "an empty garden leads its coordinator to the drawing board" {
  play(() => {
    tab = signed_in("admin").open_tab("/")
    tab.click("Draw the beds")
    expect tab.address() == "/manage/layout"
  })
}

test "the map shows each year's gardeners and crops, apart from those never planted" {
  play(() => {
    garden = SmallGarden()
    _ = garden.ann.send(adding(garden.oak(2027), "Peas", status: :planted))
    _ = garden.ann.send(adding(garden.oak(2027), "Dill", status: :skipped))
    _ = garden.bo.send(adding(garden.oak(2028), "Kale"))
    tab = garden.ann.open_tab("/")
    expect tab.texts(css(".bed")) == ["Elm Bo", "Oak You Peas"]
    expect tab.texts(css(".own-bed")) == ["Oak Peas"]
    tab.click("2028")
    expect tab.texts(css(".bed")) == ["Elm Unassigned", "Oak Bo Kale"]
    expect tab.texts(css(".bed .planned")) == ["Kale"]
      and tab.is_visible("You have no bed for 2028.")
  })
}

test "a family's shading tells open beds from resting ones, and from those with a plan to spoil" {
  play(() => {
    garden = SmallGarden()
    _ = garden.admin.send(Server.beds.draw(bed_at("Ash", 10)))
    for year in [2024, 2022] {
      _ = garden.admin.send(adding(garden.elm(year), "Tomatoes", status: :thrived))
    }

    _ = garden.bo.send(adding(garden.oak(2028), "Potatoes"))

    tab = garden.ann.open_tab("/")
    expect tab.is_visible("Legumes, open in 3 beds")
    expect tab.is_visible("2027 is under way. Pick a family to shade the beds that are open to it.")
    tab.click("Nightshades, open in 2 beds")
    expect tab.is_visible(
      "2027 is under way. The shading shows which beds are open to nightshades."
    )
    expect tab.texts(css(".bed.shade-open")) == ["Ash Unassigned Open"]
    expect tab.texts(css(".bed.shade-resting")) == ["Elm Bo Opens in 2028"]
    expect tab.texts(css(".bed.shade-spoils")) == ["Oak You Would spoil a plan"]
    tab.click("2028")
    expect tab.count(css(".bed.shade-open")) == 3
    tab.click("2029")
    tab.reload()
    expect tab.texts(css(".bed.shade-resting")) == ["Oak Unassigned Opens in 2032"]
  })
}

test "a bed tells its next gardener what the last one grew" {
  play(() => {
    garden = SmallGarden()
    _ = garden.ann.send(adding(garden.oak(2027), "Tomatoes", status: :thrived))
    _ = garden.ann.send(adding(garden.oak(2027), "Lettuce"))
    tab = garden.bo.open_tab("/?year=2028")
    tab.click(css(".bed.mine"))
    expect tab.texts(css(".memory li")) == [
      "Daisy family Opens in 2029 Ann planned Lettuce here for 2027.",
      "Nightshades Opens in 2031 Ann grew Tomatoes here in 2027.",
    ]
  })
}

test "the map offers no year before 1900" {
  play(() => {
    tab = signed_in("admin").open_tab("/?year=1901")
    tab.click("1900")
    expect tab.texts(css("[role=tab]")).join(" ") == "1900 1901 1902 1903 1904 1905 1906"
  })
}

test "whichever year is shown, the map and the assignments lead only to real ones" {
  set_time_limit(2m)
  play(() => {
    tab = SmallGarden().admin.open_tab("/")
    for year in [1900, 1901, 1902, 2027, 9999] {
      tab.visit("/?year={year}")
      var offered = tab.texts(css("[role=tab]"))
      tab.visit("/manage/assignments?first_year={year}")
      expect tab.is_visible("Earlier") == (year > 1900)
      for link in ["Earlier", "Later"].filter(label => tab.is_visible(label)) {
        address = tab.attribute(link, "href") else panic("it's a link")
        offered.push(address.replace("/manage/assignments?first_year=", ""))
      }

      expect offered.all(text => text.to_int() is some(1900..=9999))
    }
  })
}
