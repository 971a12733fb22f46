import test_tabs { css }
import server/scenarios { becomes_true }
import ../choices
import ../crops
import ../main { play }
import ./helpers/pages { listed_crops, open_plot, pick }
import ./helpers/requests { adding }
import ./small_garden { SmallGarden }

with scenarios, test_tabs

test "a gardener plans a crop, records how it grew, and removes it" {
  play(() => {
    garden = SmallGarden()
    tab = open_plot(garden.ann, garden.oak(2027))
    pick(tab, "Peas")
    tab.click("Add Peas")
    expect listed_crops(tab) == ["Peas Planned"]

    tab.click("Update Peas in Oak, 2027")
    tab.type("Status", "Grew poorly")
    tab.type("Note", "Mildew in July.")
    tab.click("Save")
    expect listed_crops(tab) == ["Peas Grew poorly Mildew in July."]

    tab.click("Update Peas in Oak, 2027")
    tab.click("Remove")
    tab.click("Remove it")
    expect tab.is_visible("No crops for 2027.")
  })
}

test "a resting family can't be picked, and someone else's bed has no buttons" {
  play(() => {
    garden = SmallGarden()
    _ = garden.ann.send(adding(garden.oak(2027), "Garlic", status: :planted))
    tab = open_plot(garden.bo, garden.oak(2028))
    pick(tab, "Leeks")
    expect tab.texts(css(".family-heading")) == ["Alliums Opens in 2031"]
    tab.type("Find a crop", "mint")
    expect tab.texts(css("[role=option]")) == ["Mint"]
    tab.type("Find a crop", "grasses")
    expect tab.texts(css("[role=option]")) == ["Oats", "Rye", "Sweet corn"]
    tab.click("Cancel")
    tab.click("2027")
    expect tab.has_text(css("aside"), "This bed isn't assigned to you for 2027.")
    expect not tab.is_visible("Update Garlic in Oak, 2027")
      and not tab.is_visible("Add a crop to Oak, 2027")
  })
}

test "a gardener is warned of each plan that they'd spoil, even one made while they decide" {
  play(() => {
    garden = SmallGarden()
    _ = garden.bo.send(adding(garden.oak(2028), "Potatoes"))
    (ann, bo) = (open_plot(garden.ann, garden.oak(2027)), open_plot(garden.bo, garden.oak(2028)))
    pick(ann, "Tomatoes")
    expect ann.texts(css(".spoil-warning p")) == ["Bo planned Potatoes here for 2028."]
    ann.click("Add Tomatoes")
    expect ann.has_text(css("dialog"), "confirm that you want to go ahead")

    ann.click("Go ahead anyway")
    _ = garden.bo.send(adding(garden.oak(2028), "Peppers"))
    expect becomes_true(15s, () => ann.is_visible("This would spoil 2 plans"))
    expect not ann.is_checked("Go ahead anyway")
    ann.click("Go ahead anyway")
    ann.click("Add Tomatoes")
    expect listed_crops(ann) == ["Tomatoes Planned"]

    why = "Ann planned Tomatoes here for 2027, so this bed rests from nightshades through 2030."
    expect becomes_true(
      15s,
      () => listed_crops(bo) == ["Potatoes Blocked {why}", "Peppers Blocked {why}"],
    )
  })
}

test "a gardener is warned before planting a plan that a longer rest has made harmful" {
  play(() => {
    garden = SmallGarden()
    _ = garden.ann.send(adding(garden.oak(2027), "Basil"))
    _ = garden.bo.send(adding(garden.oak(2028), "Sage"))
    garden.admin.send(Server.crops.set_rest(:mints, 1))
    tab = open_plot(garden.ann, garden.oak(2027))
    tab.click("Update Basil in Oak, 2027")
    expect tab.count(css(".spoil-warning")) == 0
    tab.type("Status", "Planted")
    expect tab.texts(css(".spoil-warning p")) == ["Bo planned Sage here for 2028."]
    tab.click("Save")
    expect tab.has_text(css("dialog"), "confirm that you want to go ahead")
    tab.click("Go ahead anyway")
    tab.click("Save")
    expect listed_crops(tab) == ["Basil Planted"]
  })
}

test "the coordinator records a crop that broke a rest, but can't plan in someone's bed" {
  play(() => {
    garden = SmallGarden()
    _ = garden.admin.send(adding(garden.oak(2026), "Peas", status: :thrived))
    tab = open_plot(garden.admin, garden.oak(2027))
    pick(tab, "Clover")
    expect tab.texts(css("dialog .alert"))
      == ["This bed is resting from legumes. Someone grew Peas here in 2026."]
    expect tab.value("Status") == "planted"
    tab.click("Add Clover")
    tab.click("2029")
    expect tab.texts(css(".memory li")) == ["Legumes Opens in 2030 Ann grew Clover here in 2027."]
  })
}

test "typing potatoes picks potatoes, even where they'd spoil a plan" {
  play(() => {
    garden = SmallGarden()
    _ = garden.bo.send(adding(garden.oak(2028), "Tomatoes"))
    tab = open_plot(garden.ann, garden.oak(2027))
    pick(tab, "potatoes")
    expect tab.texts(css("dialog h2")) == ["Potatoes in Oak, 2027"]
  })
}

test "a name that's part of another picks its own crop, or nothing if it can't be added" {
  set_time_limit(3m)
  year = each(2026, 2027)
  play(() => {
    garden = SmallGarden()
    for crop in ["Beans", "Corn", "Pea"] { garden.admin.send(Server.crops.add(crop, :daisies)) }
    grown: List<Text> = ["Potatoes", "Corn"]
    for crop in grown {
      _ = garden.admin.send(adding(garden.oak(year), crop, status: :thrived))
    }

    tab = open_plot(garden.ann, garden.oak(2027))
    offered = garden.ann.send(Server.choices.for_plot(garden.oak(2027)))
    for choice in offered {
      typed = choice.crop.lower_ascii()
      if offered.count(other => other.crop.lower_ascii().contains(typed)) == 1 { continue }
      can_add = if year == 2026 {
        not choice.statuses.is_empty()
      } else {
        not grown.has(choice.crop)
      }

      pick(tab, typed)
      expect tab.texts(css("dialog .primary")).join("")
        == if can_add { "Add {choice.crop}" } else { "" }
      if can_add { tab.click("Back") }
      tab.click("Cancel")
    }
  })
}
