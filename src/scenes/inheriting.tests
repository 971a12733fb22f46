// The second part of a split bed goes on resting after what had stood in the bed.
import calls { Edit, Seen }
import test_tabs { css }
import server/scenarios { kill, start }
import ../../share/families { Family }
import ../../share/stays { one_year }
import ../../share/years { Slot }
import ../beds { Details }
import ../crops
import ../entries { Entry }
import ../history
import ../main { play }
import ../my_beds
import ../plantings
import ../records { Name }
import ./helpers/pages { open_plot, pick }
import ./helpers/readings { drawn_beds, listed, logged, opening, resting_years }
import ./helpers/requests { adding, keeping, marking, refusal, removing, restaying, two_years }
import ./small_garden { SmallGarden, years_later }
import ./wide_garden { splitting, wide_garden, with_elm }

with scenarios

// Splits Elm off Oak, and gives it to Bo for 2027 to 2031.
fn with_bos_elm(whole: SmallGarden) -> SmallGarden {
  small = with_elm(whole)
  for year in 2028..=2031 { small.assign(small.elm(year), small.bo_id) }
  small
}

fn expect_both_rest(small: SmallGarden, family: Family, years: [Int]) {
  expect resting_years(small, small.oak_id, family) == years
  expect resting_years(small, small.elm_id(), family) == years
}

test "both parts rest after last year's crop, and the new gardener is told why" with test_tabs {
  play(() => {
    whole = wide_garden()
    whole.assign(whole.oak(2026), whole.ann_id)
    _ = whole.admin.send(adding(whole.oak(2026), "Tomatoes", status: :thrived))
    small = with_elm(whole)
    kill()
    start([])
    for id in [copy small.oak_id, small.elm_id()] {
      expect resting_years(small, id, :nightshades) == [2027, 2028, 2029]
    }

    expect refusal(small.bo, adding(small.elm(2027), "Potatoes"))
      == "Ann grew Tomatoes here in 2026, so this bed rests from nightshades through 2029."
    expect logged(small) == ["2026 Tomatoes, Ann: Grew well"]
    tab = open_plot(small.bo, small.elm(2027))
    expect tab.is_visible("No crops for 2027.")
    expect tab.texts(css(".memory > li"))
      == ["Nightshades Opens in 2030 Ann grew Tomatoes here in 2026."]

    small.admin.send(Server.crops.set_rest(:nightshades, 1))
    expect resting_years(small, small.elm_id(), :nightshades) == [2027]
  })
}

test "the second part inherits what grew or may have, but no plan that's still to be planted" {
  play(() => {
    first = wide_garden()
    _ = first.ann.send(adding(first.oak(2027), "Peas"))
    whole = years_later(first, 1)
    whole.assign(whole.oak(2029), whole.ann_id)
    _ = whole.ann.send(adding(whole.oak(2028), "Tomatoes", status: :failed))
    _ = whole.ann.send(adding(whole.oak(2028), "Kale"))
    _ = whole.ann.send(adding(whole.oak(2029), "Leeks"))
    _ = whole.admin.send(adding(whole.oak(2027), "Carrots", status: :skipped))
    small = with_elm(whole)
    expect resting_years(small, small.elm_id(), :nightshades) == [2029, 2030, 2031]
    expect resting_years(small, small.elm_id(), :legumes) == [2028, 2029]
    for family in [Family.brassicas, :alliums, :umbellifers] {
      expect resting_years(small, small.elm_id(), family).is_empty()
    }

    small.assign(small.elm(2028), small.bo_id)
    expect refusal(small.bo, adding(small.elm(2028), "Clover"))
      == "Ann planned Peas here for 2027, so this bed rests from legumes through 2029."
  })
}

test "a standing crop counts in the second part through the year of the split, even if that's split again" {
  play(() => {
    whole = wide_garden()
    whole.admin.send(Server.crops.set_rest(:mints, 2))
    _ = whole.admin.send(keeping(whole.oak(2025), "Sage", :until_cleared))
    small = years_later(with_elm(whole), 1)
    ash_id = small.admin.send(splitting(small, small.elm_id(), :top_bottom, 1, "Ash"))
    expect resting_years(small, small.oak_id, :mints) == [2028, 2029, 2030, 2031, 2032]
    expect resting_years(small, small.elm_id(), :mints) == [2028, 2029]

    small.admin.send(Server.beds.delete(Seen.of(drawn_beds(small.admin)[1])))
    expect resting_years(small, ash_id, :mints) == [2028, 2029]
    _ = small.admin.send(adding(small.oak(2026), "Kale", status: :thrived))
    expect resting_years(small, ash_id, :brassicas) == [2028, 2029]
  })
}

test "a crop that's kept longer counts in the second part through the split's year, with a warning" {
  play(() => {
    whole = wide_garden()
    garlic = whole.admin.send(keeping(whole.oak(2026), "Garlic", one_year))
    small = with_bos_elm(whole)
    for crop in ["Onions", "Potatoes"] { _ = small.bo.send(adding(small.elm(2030), crop)) }
    _ = small.ann.send(adding(small.oak(2027), "Tomatoes", status: :planted))
    expect small.bo.send(Server.my_beds.blocked_plan_count()) == 0

    warning: Text = "Bo planned Onions in Elm for 2030."
    expect refusal(small.ann, restaying(garlic, one_year, two_years)).starts_with(warning)
    small.ann.send(restaying(garlic, one_year, two_years, [warning]))
    expect small.bo.send(Server.my_beds.blocked_plan_count()) == 1
    expect_both_rest(small, :alliums, [2027, 2028, 2029, 2030])

    small.admin.send(restaying(garlic, two_years, :until_cleared, [warning]))
    expect resting_years(small, small.elm_id(), :alliums) == [2027, 2028, 2029, 2030]
  })
}

test "an inherited rest shortens, lengthens and goes with its crop's record" {
  play(() => {
    whole = wide_garden()
    garlic = whole.admin.send(keeping(whole.oak(2026), "Garlic", two_years))
    kale = whole.ann.send(adding(whole.oak(2027), "Kale", status: :planted))
    small = with_elm(whole)
    _ = small.ann.send(marking(kale, :planted, :thrived))
    expect resting_years(small, small.elm_id(), :brassicas) == [2028, 2029, 2030]
    small.ann.send(removing(kale, :thrived))
    _ = small.ann.send(adding(small.oak(2027), "Kale", status: :planted))
    expect resting_years(small, small.elm_id(), :brassicas).is_empty()

    expect resting_years(small, small.elm_id(), :alliums) == [2027, 2028, 2029, 2030]
    small.admin.send(restaying(garlic, two_years, one_year))
    expect resting_years(small, small.elm_id(), :alliums) == [2027, 2028, 2029]
    small.admin.send(restaying(garlic, one_year, two_years))
    expect resting_years(small, small.elm_id(), :alliums) == [2027, 2028, 2029, 2030]
    small.admin.send(removing(garlic, :planted))
    expect resting_years(small, small.elm_id(), :alliums).is_empty()
  })
}

test "refiling a crop changes the rest that's inherited, which then flags a plan" {
  play(() => {
    whole = wide_garden()
    whole.admin.send(Server.crops.add("Goji", :daisies))
    _ = whole.admin.send(adding(whole.oak(2026), "Goji", status: :thrived))
    small = with_elm(whole)
    _ = small.bo.send(adding(small.elm(2027), "Potatoes"))
    small.admin.send(Server.crops.remove("Goji"))
    small.refile("Goji", :nightshades)
    expect resting_years(small, small.elm_id(), :daisies).is_empty()
    expect logged(small) == ["2026 Goji, : Grew well", "2027 Potatoes, Bo: Blocked"]
    expect small.bo.send(Server.my_beds.blocked_plan_count()) == 1
  })
}

test "a record that's put right after the split rests both parts" {
  play(() => {
    whole = wide_garden()
    tomatoes = whole.admin.send(adding(whole.oak(2026), "Tomatoes", status: :thrived))
    small = with_bos_elm(whole)
    small.admin.send(removing(tomatoes, :thrived))
    expect_both_rest(small, :nightshades, [])
    _ = small.admin.send(adding(small.oak(2026), "Potatoes", status: :thrived))
    expect_both_rest(small, :nightshades, [2027, 2028, 2029])
    expect refusal(small.bo, adding(small.elm(2027), "Tomatoes", status: :planted))
      == "Someone grew Potatoes here in 2026, so this bed rests from nightshades through 2029."
    expect logged(small) == ["2026 Potatoes, : Grew well"]
  })
}

test "whoever records a crop from before the split is warned of the other part's plan"
    with test_tabs {
  play(() => {
    small = with_bos_elm(wide_garden())
    _ = small.bo.send(adding(small.elm(2028), "Peppers"))
    tab = open_plot(small.admin, small.oak(2026))
    pick(tab, "Potatoes")
    expect tab.texts(css(".spoil-warning p")) == ["Bo planned Peppers in Elm for 2028."]
    tab.click("Add Potatoes")
    expect logged(small) == ["2028 Peppers, Bo: Planned"]
    tab.click("Go ahead anyway")
    tab.click("Add Potatoes")
    expect logged(small) == ["2026 Potatoes, : Planted", "2028 Peppers, Bo: Blocked"]
    expect_both_rest(small, :nightshades, [2027, 2028, 2029])
  })
}

test "a crop that had grown at the split rests both parts as its record now stands" {
  play(() => {
    whole = wide_garden()
    tomatoes = whole.ann.send(adding(whole.oak(2027), "Tomatoes", status: :planted))
    small = with_bos_elm(whole)
    _ = small.ann.send(marking(tomatoes, :planted, :planned))
    expect_both_rest(small, :nightshades, [2028, 2029, 2030])
    _ = small.ann.send(marking(tomatoes, :planned, :skipped))
    expect_both_rest(small, :nightshades, [])
    _ = small.ann.send(marking(tomatoes, :skipped, :planted))
    expect_both_rest(small, :nightshades, [2028, 2029, 2030])
  })
}

test "a gardener who brings such a crop back is warned of the other part's plan" with test_tabs {
  play(() => {
    whole = wide_garden()
    tomatoes = whole.ann.send(adding(whole.oak(2027), "Tomatoes", status: :planted))
    small = with_bos_elm(whole)
    _ = small.ann.send(marking(tomatoes, :planted, :skipped))
    _ = small.bo.send(adding(small.elm(2030), "Peppers"))
    expect refusal(small.ann, marking(tomatoes, :skipped, each(:planned, :planted)))
      .starts_with("Bo planned Peppers in Elm for 2030. This would spoil that plan")
    tab = open_plot(small.ann, small.oak(2027))
    tab.click("Update Tomatoes in Oak, 2027")
    tab.type("Status", "Planted")
    expect tab.texts(css(".spoil-warning p")) == ["Bo planned Peppers in Elm for 2030."]
    tab.click("Go ahead anyway")
    tab.click("Save")
    expect logged(small) == ["2027 Tomatoes, Ann: Planted", "2030 Peppers, Bo: Blocked"]
    expect_both_rest(small, :nightshades, [2028, 2029, 2030])
  })
}

test "a late record rests the parts that were split off after its year, and no others" {
  play(() => {
    small = years_later(with_bos_elm(wide_garden()), 1)
    ash_id = small.admin.send(splitting(small, small.elm_id(), :top_bottom, 1, "Ash"))
    for (slot, crop) in [
      (small.oak(2026), "Kale"),
      (small.oak(2027), "Tomatoes"),
      (small.elm(2027), "Garlic"),
    ] {
      _ = small.admin.send(adding(slot, crop, status: :thrived))
    }

    beds = [copy small.oak_id, small.elm_id(), ash_id]
    expect beds.map(id => resting_years(small, id, :brassicas).last()) == [2029, 2029, 2029]
    expect beds.map(id => resting_years(small, id, :nightshades).last()) == [2030, none, none]
    expect beds.map(id => resting_years(small, id, :alliums).last()) == [none, 2030, 2030]
  })
}

test "the second part's page links to the bed that it was split from" with test_tabs {
  play(() => {
    small = years_later(with_elm(wide_garden()), 1)
    ash_id = small.admin.send(splitting(small, small.elm_id(), :top_bottom, 1, "Ash"))
    (tab, heading) = (small.bo.open_tab("/beds/{ash_id}"), css("main hgroup > *"))
    expect tab.texts(heading) == ["Ash", "Heavy clay", "Split from Elm in 2028"]
    tab.click("Elm")
    expect tab.texts(heading) == ["Elm", "Heavy clay", "Split from Oak in 2027"]
    tab.click("Oak")
    expect tab.texts(heading) == ["Oak", "Heavy clay"]

    small.admin.send(Server.beds.delete(Seen.of(drawn_beds(small.admin)[1])))
    tab.visit("/beds/{ash_id}")
    expect tab.texts(heading) == ["Ash", "Heavy clay", "Split from Oak in 2027"]
    small.admin.send(Server.beds.delete(Seen.of(drawn_beds(small.admin)[0])))
    tab.reload()
    expect tab.texts(heading) == ["Ash", "Heavy clay"]
  })
}

fn rename(small: SmallGarden, id: Str, name: Name) {
  bed = drawn_beds(small.admin).first_where(drawn => drawn.id == id) else panic("it's drawn")
  typed = Edit.of(bed.details, Details { ..bed.details, name })
  _ = small.admin.send(Server.beds.change(id, typed))
}

test "warnings go by the order of the splits, and they and the pages follow new names"
    with test_tabs {
  play(() => {
    small = with_bos_elm(wide_garden())
    ash_id = small.admin.send(splitting(small, small.elm_id(), :top_bottom, 1, "Ash"))
    for year in 2027..=2031 { small.assign(Slot { bed_id: ash_id, year }, small.bo_id) }
    _ = small.bo.send(adding(Slot { bed_id: ash_id, year: 2028 }, "Peppers"))
    _ = small.bo.send(adding(small.elm(2029), "Peppers"))
    small.assign(small.oak(2029), small.ann_id)
    _ = small.ann.send(adding(small.oak(2029), "Tomatoes"))
    rename(small, small.oak_id, "Yew")
    rename(small, small.elm_id(), "Fir")

    (page, heading) = (small.bo.open_tab("/beds/{small.elm_id()}"), css("main hgroup > *"))
    expect page.texts(heading) == ["Fir", "Heavy clay", "Split from Yew in 2027"]
    page.visit("/beds/{ash_id}")
    expect page.texts(heading) == ["Ash", "Heavy clay", "Split from Fir in 2027"]
    tab = open_plot(small.admin, small.oak(2026))
    pick(tab, "Potatoes")
    expect tab.texts(css(".spoil-warning p")) == [
      "Ann planned Tomatoes here for 2029.",
      "Bo planned Peppers in Fir for 2029.",
      "Bo planned Peppers in Ash for 2028.",
    ]
  })
}

test "removing a late record frees the other part's plan, which blocks a later one unwarned" {
  play(() => {
    small = with_bos_elm(wide_garden())
    _ = small.bo.send(adding(small.elm(2028), "Peppers"))
    accepted: List<Text> = ["Bo planned Peppers in Elm for 2028."]
    grown = Entry { status: :thrived }
    potatoes = small.admin.send(Server.plantings.add(small.oak(2026), "Potatoes", accepted, grown))
    _ = small.bo.send(adding(small.elm(2030), "Tomatoes"))
    expect logged(small)
      == ["2026 Potatoes, : Grew well", "2028 Peppers, Bo: Blocked", "2030 Tomatoes, Bo: Planned"]

    small.admin.send(removing(potatoes, :thrived))
    expect logged(small) == ["2028 Peppers, Bo: Planned", "2030 Tomatoes, Bo: Blocked"]
    expect opening(small, small.oak(2028), :nightshades) == "Open"
  })
}

test "a bed that's drawn where a deleted part stood inherits nothing" {
  play(() => {
    whole = wide_garden()
    _ = whole.admin.send(adding(whole.oak(2026), "Tomatoes", status: :thrived))
    small = with_bos_elm(whole)
    elm = copy drawn_beds(small.admin)[1]
    small.admin.send(Server.beds.delete(Seen.of(elm)))
    new_id = small.admin.send(Server.beds.draw(elm.details))
    expect opening(small, Slot { bed_id: new_id, year: 2027 }, :nightshades) == "Open"
    expect small.bo.send(Server.history.of_bed(new_id)).origin is none
    expect opening(small, small.oak(2027), :nightshades) == "Opens in 2030"
  })
}

test "refiling a crop changes both parts' rests, but is counted and listed only in the first"
    with test_tabs {
  play(() => {
    whole = wide_garden()
    whole.admin.send(Server.crops.add("Cress", :brassicas))
    _ = whole.admin.send(adding(whole.oak(2026), "Cress", status: :thrived))
    small = with_bos_elm(whole)
    tab = small.admin.open_tab("/families")
    tab.click("Remove Cress")
    tab.type("Crop", "Cress")
    tab.type("Its family", "Nightshades")
    tab.click("Add crop")
    expect tab.texts(css("dialog h2")) == ["Move Cress from brassicas to nightshades in 1 bed?"]
    tab.click("Move it")

    for slot in [small.oak(2027), small.elm(2027)] {
      expect opening(small, slot, :brassicas) == "Open"
      expect opening(small, slot, :nightshades) == "Opens in 2030"
    }

    expect listed(small)[0]
      == "2026, Coordinator, coordinator: Moved Cress from brassicas to nightshades."
    expect small.bo.send(Server.history.of_bed(small.elm_id())).corrections.is_empty()
  })
}
