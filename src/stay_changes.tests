import test_tabs { css }
import server/scenarios
import ../share/stays { one_year }
import ./crops
import ./main { play }
import ./scenes/helpers/pages { listed_crops, open_plot, shows_listing_notice }
import ./scenes/helpers/readings { listed, logged, opening, years_shown }
import ./scenes/helpers/requests {
  adding, keeping, marking, refusal, removing, restaying, two_years,
}
import ./scenes/long_garden { long_garden }
import ./scenes/small_garden { years_later }

with scenarios

const finished = "2027 is finished, so only the coordinator can correct it."

test "once its first year is finished, only the coordinator can erase a crop or end it there" {
  play(() => {
    var small = long_garden()
    id = small.ann.send(keeping(small.oak(2027), "Garlic", two_years))
    expect refusal(small.bo, restaying(id, two_years, one_year))
      == "This bed isn't assigned to you for 2027."
    small = years_later(small, 1)
    for person in [small.ann, small.bo] {
      expect refusal(person, removing(id, :planted)) == finished
      expect refusal(person, marking(id, :planted, :failed)) == finished
    }

    expect refusal(small.bo, restaying(id, two_years, one_year)) == finished
    expect refusal(small.bo, restaying(id, two_years, :more_years(2)))
      .contains("can't stay that long")
    expect refusal(small.ann, restaying(id, two_years, one_year))
      == "This bed isn't assigned to you for 2028."
    small.admin.send(restaying(id, two_years, one_year))
    expect listed(small) == [
      "2027, Coordinator, coordinator: Changed the stay of Garlic (2027) from “Through 2028” to “2027 only”.",
    ]
  })
}

test "lengthening a stay warns and spoils as planting does, and clearing frees the plan" {
  play(() => {
    small = long_garden()
    _ = small.bo.send(adding(small.oak(2031), "Onions"))
    id = small.ann.send(adding(small.oak(2027), "Garlic", status: :planted))
    warning: Text = "Bo planned Onions here for 2031."
    expect refusal(small.ann, restaying(id, one_year, two_years)).starts_with(warning)
    small.ann.send(restaying(id, one_year, two_years, accepted: [warning]))
    expect logged(small) == ["2031 Onions, Bo: Blocked", "2027 Garlic, Ann: Planted"]
    expect opening(small, small.oak(2028), :alliums) == "Opens in 2032"

    small.ann.send(restaying(id, two_years, one_year))
    expect logged(small) == ["2031 Onions, Bo: Planned", "2027 Garlic, Ann: Planted"]
    expect opening(small, small.oak(2028), :alliums) == "Opens in 2031" and listed(small).is_empty()
  })
}

test "lengthening a plan warns, but the plan that it blocks still rests the bed" {
  play(() => {
    small = long_garden()
    _ = small.bo.send(adding(small.oak(2031), "Onions"))
    id = small.ann.send(adding(small.oak(2027), "Garlic"))
    warning: Text = "Bo planned Onions here for 2031."
    expect refusal(small.admin, restaying(id, one_year, two_years, accepted: [warning]))
      == "This bed isn't assigned to you for 2027."
    expect refusal(small.ann, restaying(id, one_year, two_years)).starts_with(warning)
    small.ann.send(restaying(id, one_year, two_years, accepted: [warning]))
    expect opening(small, small.oak(2028), :alliums) == "Opens in 2035"
  })
}

test "a later gardener clears a perennial, and may find next year that it's still there" {
  play(() => {
    var small = long_garden()
    small.admin.send(Server.crops.set_rest(:roses, 2))
    id = small.ann.send(keeping(small.oak(2027), "Strawberries", :until_cleared))
    small = years_later(small, 3)
    small.bo.send(restaying(id, :until_cleared, :more_years(3)))
    expect listed(small) == [
      "2030, Bo, gardener: Changed the stay of Strawberries (2027) from “Until cleared” to “Through 2030”.",
    ]
    expect years_shown(small, "Strawberries") == [2027, 2028, 2029, 2030]
    expect opening(small, small.oak(2031), :roses) == "Opens in 2033"

    small = years_later(small, 1)
    small.bo.send(restaying(id, :more_years(3), :more_years(4)))
    expect opening(small, small.oak(2031), :roses) == "Opens in 2034"
  })
}

test "a gardener can keep last year's grown crop, but only the coordinator an older one" {
  play(() => {
    small = long_garden()
    small.assign(small.oak(2026), small.bo_id)
    garlic = small.admin.send(adding(small.oak(2026), "Garlic", status: :planted))
    asparagus = small.admin.send(adding(small.oak(2025), "Asparagus", status: :thrived))
    earlier = listed(small)
    expect years_shown(small, "Garlic") == [2026] and years_shown(small, "Asparagus") == [2025]
    expect opening(small, small.oak(2027), :alliums) == "Opens in 2030"

    small.ann.send(restaying(garlic, one_year, two_years))
    expect logged(small)[..2] == ["2026 Garlic, Bo: Planted", "2027 Garlic since 2026, Bo: Planted"]
    expect opening(small, small.oak(2027), :alliums) == "Opens in 2031"
    expect refusal(small.ann, restaying(asparagus, one_year, :until_cleared))
      == "2026 is finished, so only the coordinator can correct it."
    small.admin.send(restaying(asparagus, one_year, :until_cleared))
    expect years_shown(small, "Asparagus")[..3] == [2025, 2026, 2027]
    expect listed(small)
      == [
        "2025, Coordinator, coordinator: Changed the stay of Asparagus (2025) from “2025 only” to “Until cleared”.",
        "2027, Ann, gardener: Changed the stay of Garlic (2026) from “2026 only” to “Through 2027”.",
      ] + earlier
  })
}

test "only the coordinator can keep a crop for longer than its kind allows" {
  (crop, stay) = each(("Tomatoes", two_years), ("Garlic", Stay.until_cleared))
  play(() => {
    small = long_garden()
    id = small.ann.send(adding(small.oak(2027), crop, status: :planted))
    expect refusal(small.ann, restaying(id, one_year, stay)).contains("can't stay that long")
    small.admin.send(restaying(id, one_year, stay))
    expect refusal(small.ann, restaying(id, one_year, one_year))
      .contains("changed since you saw it")
    expect refusal(small.ann, restaying(id, stay, one_year)) == ""
  })
}

test "an overdue plan can be cleared, but not kept once it has ended" {
  play(() => {
    var small = long_garden()
    mint = small.ann.send(keeping(small.oak(2027), "Mint", :until_cleared, status: :planned))
    kale = small.ann.send(adding(small.oak(2027), "Kale"))
    small = years_later(small, 1)
    expect refusal(small.bo, restaying(kale, one_year, two_years)) == finished
    small.bo.send(restaying(mint, :until_cleared, two_years))
    expect years_shown(small, "Mint") == [2027, 2028] and listed(small).is_empty()
  })
}

test "a gardener keeps a crop once they've been warned, and then clears it" with test_tabs {
  play(() => {
    small = long_garden()
    _ = small.bo.send(adding(small.oak(2031), "Onions"))
    for crop in ["Garlic", "Peas"] {
      _ = small.ann.send(adding(small.oak(2027), crop, status: :planted))
    }

    tab = open_plot(small.ann, small.oak(2027))
    expect not tab.is_visible("Change the stay of Peas in Oak, 2027")
    tab.click("Change the stay of Garlic in Oak, 2027")
    expect tab.texts(css("dialog option")) == ["2027 only", "Through 2028"]
    tab.type("Stay", "Through 2028")
    expect tab.has_text(css(".handover"), "This bed is assigned to Bo for 2028.")
    expect tab.texts(css(".spoil-warning p")) == ["Bo planned Onions here for 2031."]
    tab.click("Save")
    expect tab.has_text(css("dialog"), "confirm that you want to go ahead")
    tab.click("Go ahead anyway")
    tab.click("Save")
    expect listed_crops(tab) == ["Garlic Planted Stays through 2028.", "Peas Planted"]

    // The crop goes from the year that the dialog was opened in.
    tab.click("2028")
    tab.click("Change the stay of Garlic since 2027 in Oak, 2028")
    tab.type("Stay", "2027 only")
    expect tab.count(css("dialog .alert")) == 0 and not shows_listing_notice(tab)
    tab.click("Save")
    expect tab.is_visible("No crops for 2028.") and tab.count(css("dialog")) == 0
  })
}

test "a gardener says that the last one's crop is still in the ground, and is told that it's listed"
    with test_tabs {
  (crop, stay) = each(("Garlic", "Through 2028"), ("Rhubarb", "Until cleared"))
  play(() => {
    var small = long_garden()
    for grown in [crop, "Peas"] {
      _ = small.ann.send(adding(small.oak(2027), grown, status: :planted))
    }

    small = years_later(small, 1)
    onlooker = open_plot(small.ann, small.oak(2027))
    expect listed_crops(onlooker) == ["{crop} Planted", "Peas Planted"]
    tab = small.bo.open_tab("/my-beds")
    expect listed_crops(tab) == ["{crop} Planted Still in the ground?", "Peas Planted"]
    tab.click("Still in the ground? {crop} in Oak")
    expect tab.value("Stay") == stay and shows_listing_notice(tab)
    tab.click("Save")
    expect years_shown(small, crop)[..2] == [2027, 2028]
    expect listed(small)
      == ["2028, Bo, gardener: Changed the stay of {crop} (2027) from “2027 only” to “{stay}”."]
    onlooker.reload()
    expect listed_crops(onlooker) == ["{crop} Planted", "Peas Planted"]
  })
}

test "the coordinator can end a grown crop in any year" with test_tabs {
  play(() => {
    small = long_garden()
    _ = small.admin.send(adding(small.oak(2023), "Tomatoes", status: :thrived))
    tab = open_plot(small.admin, small.oak(2023))
    tab.click("Change the stay of Tomatoes in Oak, 2023")
    tab.type("Stay", "Through 2026")
    expect shows_listing_notice(tab)
    tab.click("Save")
    expect years_shown(small, "Tomatoes") == [2025, 2026]
  })
}
