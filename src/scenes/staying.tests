// Crops that stand for more than one year. Alliums rest for three.
import test_tabs { css }
import server/scenarios
import ../crops
import ../entries { Entry }
import ../history
import ../main { play }
import ../plantings
import ./helpers/pages { listed_crops, open_plot, pick }
import ./helpers/readings { listed, logged, opening, years_shown }
import ./helpers/requests { adding, keeping, refusal, removing, two_years }
import ./long_garden { long_garden }
import ./small_garden { years_later }

with scenarios

test "a bed's rest counts from the last year of a stay" {
  play(() => {
    small = long_garden()
    _ = small.ann.send(keeping(small.oak(2027), "Garlic", two_years))
    expect opening(small, small.oak(2028), :alliums) == "Opens in 2032"
    for year in [2028, 2031] {
      expect refusal(small.bo, adding(small.oak(year), "Onions"))
        == "Ann grew Garlic here in 2027, to stay through 2028, so this bed rests from alliums through 2031."
    }

    expect refusal(small.bo, adding(small.oak(2028), "Peas")) == ""
  })
}

test "an uncleared perennial closes the bed to its family" with test_tabs {
  play(() => {
    small = long_garden()
    small.admin.send(Server.crops.set_rest(:roses, 2))
    _ = small.ann.send(keeping(small.oak(2027), "Strawberries", :until_cleared))
    for year in [2028, 2031] {
      expect refusal(small.bo, adding(small.oak(year), "Raspberries"))
        == "Ann grew Strawberries here in 2027, to stay until cleared, so this bed rests from the rose family until then, and for 2 years after."
    }

    tab = small.bo.open_tab("/?year=2028&family=roses&bed={small.oak_id}")
    expect tab.texts(css(".bed.shade-resting")) == ["Oak You Until cleared"]
    expect tab.texts(css(".memory li"))
      == ["Rose family Until cleared Ann grew Strawberries here in 2027, to stay until cleared."]
  })
}

test "warnings cover the whole stay and the rest after it" {
  play(() => {
    small = long_garden()
    _ = small.bo.send(adding(small.oak(2031), "Onions"))
    warning: Text = "Bo planned Onions here for 2031."
    expect refusal(small.ann, adding(small.oak(2027), "Leeks")) == ""
    expect refusal(small.ann, keeping(small.oak(2027), "Garlic", two_years)).starts_with(warning)
    planted = Entry { status: :planted }
    _ = small.ann.send(
      Server.plantings.add(small.oak(2027), "Garlic", [warning], planted, stay: two_years)
    )
    expect opening(small, small.oak(2028), :alliums) == "Opens in 2032"
  })
}

test "a new crop's stay has to suit its kind, and a change of kind leaves it alone" {
  play(() => {
    small = long_garden()
    expect refusal(small.ann, keeping(small.oak(2027), "Tomatoes", two_years))
      == "Tomatoes can't stay that long. An annual ends with its first year."
    expect refusal(small.ann, keeping(small.oak(2027), "Garlic", :until_cleared))
      == "Garlic can't stay that long. An overwintering crop may stay one more year."
    small.admin.send(Server.crops.set_kind("Chilies", :overwintering))
    _ = small.ann.send(keeping(small.oak(2027), "Chilies", two_years))
    small.admin.send(Server.crops.set_kind("Chilies", :annual))
    expect opening(small, small.oak(2028), :nightshades) == "Opens in 2032"
    expect years_shown(small, "Chilies") == [2027, 2028]
  })
}

test "the four-year limit goes by a crop's first year" {
  play(() => {
    small = long_garden()
    expect refusal(small.bo, keeping(small.oak(2031), "Garlic", two_years, status: :planned)) == ""
    expect small.bo.send(Server.history.of_bed(small.oak_id)).plots.last()?.crops.size == 1
  })
}

test "a correction that adds or erases a crop gives its stay" {
  play(() => {
    small = long_garden()
    id = small.admin.send(keeping(small.oak(2024), "Rhubarb", :until_cleared))
    small.admin.send(removing(id, :planted))
    expect listed(small) == [
      "2024, Coordinator, coordinator: Removed Rhubarb, recorded as “Planted”. It had no note. Its stay was “Until cleared”.",
      "2024, Coordinator, coordinator: Added Rhubarb as “Planted”. Its stay was “Until cleared”.",
    ]
  })
}

test "each screen shows a crop in its later years, unflagged and marked with its first"
    with test_tabs {
  play(() => {
    small = long_garden()
    _ = small.ann.send(keeping(small.oak(2027), "Garlic", two_years))
    _ = small.ann.send(keeping(small.oak(2027), "Leeks", two_years))
    tab = small.bo.open_tab("/?year=2028")
    expect tab.texts(css(".bed.mine")) == ["Oak You Garlic since 2027 Leeks since 2027"]
    expect tab.texts(css(".own-bed")) == ["Oak Garlic since 2027, Leeks since 2027"]
    tab.click("2029")
    expect tab.texts(css(".bed.mine")) == ["Oak You"]

    both_years: List<Text> = [
      "Garlic Planted Stays through 2028.",
      "Leeks Planted Stays through 2028.",
      "Garlic since 2027 Planted From when Ann had the bed.",
      "Leeks since 2027 Planted From when Ann had the bed.",
    ]
    tab.visit("/my-beds")
    expect listed_crops(tab) == both_years
    tab.visit("/beds/{small.oak_id}")
    expect listed_crops(tab) == both_years
    expect tab.texts(css("tbody tr"))
      == ["Alliums Garlic, Leeks Garlic since 2027, Leeks since 2027 rest rest rest"]
    expect logged(small) == ["2027 Garlic, Ann: Planted", "2027 Leeks, Ann: Planted"]
  })
}

test "with no rest, more of a standing crop can be planted beside it" with test_tabs {
  play(() => {
    var small = long_garden()
    _ = small.ann.send(keeping(small.oak(2027), "Strawberries", :until_cleared))
    small = years_later(small, 1)
    tab = small.bo.open_tab("/?family=roses&bed={small.oak_id}")
    expect tab.texts(css(".bed.mine.shade-open")) == ["Oak You Open"]
    for crop in ["Raspberries", "Strawberries"] {
      pick(tab, crop)
      tab.type("Status", "Planted")
      tab.click("Add {crop}")
    }

    tab.visit("/")
    expect tab.texts(css(".bed .crops > span"))
      == ["Strawberries since 2027", "Raspberries", "Strawberries"]
    tab.visit("/history")
    expect tab.texts(css("tbody tr")).sorted() == [
      "Raspberries 2028 Oak Rose family Bo Planted",
      "Strawberries 2027 Oak Rose family Ann Planted",
      "Strawberries 2028 Oak Rose family Bo Planted",
      "Strawberries since 2027 2028 Oak Rose family Ann Planted",
    ]
  })
}

test "an overdue plan keeps its stay, and isn't the next gardener's to record" with test_tabs {
  play(() => {
    var small = long_garden()
    _ = small.ann.send(keeping(small.oak(2027), "Garlic", two_years, status: :planned))
    small = years_later(small, 1)
    expect logged(small)
      == ["2027 Garlic, Ann: Not recorded", "2028 Garlic since 2027, Ann: Not recorded"]
    expect opening(small, small.oak(2028), :alliums) == "Opens in 2032"
    tab = small.bo.open_tab("/my-beds")
    expect listed_crops(tab)
      == ["Garlic Not recorded", "Garlic since 2027 Not recorded From when Ann had the bed."]
    expect tab.count(css("[aria-label^=Update]")) == 0
    expect tab.is_visible("Plan your years side by side, and record what really grew.")
  })
}

test "a blocked plan is announced once, however long its stay" with test_tabs {
  play(() => {
    small = long_garden()
    _ = small.ann.send(adding(small.oak(2027), "Basil"))
    _ = small.bo.send(keeping(small.oak(2028), "Sage", :until_cleared, status: :planned))
    small.admin.send(Server.crops.set_rest(:mints, 1))
    tab = small.bo.open_tab("/my-beds")
    expect tab.texts(css("nav .badge")) == ["1"] and tab.count(css(".blocked-plan")) == 1
  })
}

test "a crop that was never planted stands in no later year" {
  play(() => {
    small = long_garden()
    _ = small.ann.send(keeping(small.oak(2027), "Garlic", two_years, status: :skipped))
    expect years_shown(small, "Garlic") == [2027]
      and opening(small, small.oak(2028), :alliums) == "Open"
  })
}

test "the page offers the stays that suit a crop, and says first whose years they run into"
    with test_tabs {
  play(() => {
    small = long_garden()
    small.assign(small.oak(2029), small.ann_id)
    tab = open_plot(small.ann, small.oak(2027))
    pick(tab, "Tomatoes")
    expect not tab.is_visible("Stay")
    tab.click("Add Tomatoes")

    pick(tab, "Garlic")
    expect tab.texts(css("dialog option"))
      == ["Planned", "Planted", "Grew well", "Grew poorly", "Failed", "2027 only", "Through 2028"]
    expect tab.value("Stay") == "2027 only" and tab.count(css(".handover")) == 0
    tab.type("Stay", "Through 2028")
    expect tab.texts(css(".handover"))
      == ["This bed is assigned to Bo for 2028. The crop will still be there."]
    tab.click("Add Garlic")

    pick(tab, "Strawberries")
    expect tab.has_text(css(".handover"), "This bed is assigned to Bo for 2028, 2030, 2031.")
    tab.click("Add Strawberries")
    expect listed_crops(tab) == [
      "Tomatoes Planned",
      "Garlic Planned Stays through 2028.",
      "Strawberries Planned Stays until cleared.",
    ]
  })
}

test "the page warns of the chosen stay, and again as the plan is planted" with test_tabs {
  play(() => {
    small = long_garden()
    _ = small.bo.send(adding(small.oak(2031), "Onions"))
    tab = open_plot(small.ann, small.oak(2027))
    pick(tab, "Garlic")
    expect tab.count(css(".spoil-warning")) == 0
    tab.type("Stay", "Through 2028")
    expect tab.texts(css(".spoil-warning p")) == ["Bo planned Onions here for 2031."]
    tab.click("Go ahead anyway")
    tab.click("Add Garlic")

    // The saved stay outlasts its kind.
    small.admin.send(Server.crops.set_kind("Garlic", :annual))
    tab.click("Update Garlic in Oak, 2027")
    tab.type("Status", "Planted")
    expect tab.texts(css(".spoil-warning p")) == ["Bo planned Onions here for 2031."]
    tab.click("Go ahead anyway")
    tab.click("Save")
    expect listed_crops(tab) == ["Garlic Planted Stays through 2028."]
  })
}
