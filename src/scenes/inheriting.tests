// The second part of a split bed goes on resting after what had stood in the bed.
import calls { Seen }
import test_tabs { css }
import server/scenarios { kill, start }
import ../../share/families { Family }
import ../../share/stays { one_year }
import ../beds { drawn_beds }
import ../crops
import ../history
import ../main { play }
import ../my_beds
import ../plantings { refusal }
import ./long_garden { keeping, logged, restaying, two_years, years_later }
import ./planting { open_plot }
import ./small_garden { SmallGarden, adding, marking, removing }
import ./wide_garden { splitting, wide_garden, with_elm }

with scenarios

// The years, from this one to four ahead, in which a bed rests from a family.
fn resting_years(small: SmallGarden, bed_id: Str, family: Family) -> List<Int> {
  bed = small.bo.send(Server.history.of_bed(bed_id))
  bed.plots
    .filter(plot => plot.outlooks.any(it => it.family == family and it.resting is not none))
    .map(plot => Int(plot.slot.year))
    .filter(year => year >= bed.this_year)
}

test "both parts rest after last year's crop, and the new gardener is told why" with test_tabs {
  play(() => {
    whole = wide_garden()
    whole.assign(whole.oak(2026), whole.ann_id)
    _ = whole.admin.send(adding(whole.oak(2026), "Tomatoes", status: :thrived))
    small = with_elm(whole)
    kill()
    start([])
    for id in [copy small.oak_id, copy small.elm_id] {
      expect resting_years(small, id, :nightshades) == [2027, 2028, 2029]
    }

    expect refusal(small.bo, adding(small.elm(2027), "Potatoes"))
      == "Ann grew Tomatoes here in 2026, so this bed rests from nightshades through 2029."
    expect logged(small) == ["2026 Tomatoes, Ann: Grew well"]
    tab = open_plot(small.bo, small.elm(2027))
    expect tab.is_visible("No crops for 2027.")
    expect tab.texts(css(".memory > li"))
      == ["Nightshades Opens in 2030 Ann grew Tomatoes here in 2026."]

    small.admin.send(Server.crops.set_rest(:nightshades, 1))
    expect resting_years(small, small.elm_id, :nightshades) == [2027]
  })
}

test "the second part inherits what grew or may have, but no plan that's still to be planted" {
  play(() => {
    first = wide_garden()
    _ = first.ann.send(adding(first.oak(2027), "Peas"))
    whole = years_later(first, 1)
    whole.assign(whole.oak(2029), whole.ann_id)
    _ = whole.ann.send(adding(whole.oak(2028), "Tomatoes", status: :failed))
    _ = whole.ann.send(adding(whole.oak(2028), "Kale"))
    _ = whole.ann.send(adding(whole.oak(2029), "Leeks"))
    _ = whole.admin.send(adding(whole.oak(2027), "Carrots", status: :skipped))
    small = with_elm(whole)
    expect resting_years(small, small.elm_id, :nightshades) == [2029, 2030, 2031]
    expect resting_years(small, small.elm_id, :legumes) == [2028, 2029]
    for family in [Family.brassicas, :alliums, :umbellifers] {
      expect resting_years(small, small.elm_id, family).is_empty()
    }

    small.assign(small.elm(2028), small.bo_id)
    expect refusal(small.bo, adding(small.elm(2028), "Clover"))
      == "Ann planned Peas here for 2027, so this bed rests from legumes through 2029."
  })
}

test "a standing crop counts in the second part through the year of the split, even if that's split again" {
  play(() => {
    whole = wide_garden()
    whole.admin.send(Server.crops.set_rest(:mints, 2))
    _ = whole.admin.send(keeping(whole.oak(2025), "Sage", :until_cleared))
    small = years_later(with_elm(whole), 1)
    ash_id = small.admin.send(splitting(small, small.elm_id, :top_bottom, 1, "Ash"))
    expect resting_years(small, small.oak_id, :mints) == [2028, 2029, 2030, 2031, 2032]
    expect resting_years(small, small.elm_id, :mints) == [2028, 2029]

    small.admin.send(Server.beds.delete(Seen.of(drawn_beds(small.admin)[1])))
    expect resting_years(small, ash_id, :mints) == [2028, 2029]
  })
}

test "nothing that's planted or kept longer in the first part blocks a plan in the second" {
  play(() => {
    whole = wide_garden()
    garlic = whole.admin.send(keeping(whole.oak(2026), "Garlic", one_year))
    small = with_elm(whole)
    small.assign(small.elm(2030), small.bo_id)
    for crop in ["Onions", "Potatoes"] { _ = small.bo.send(adding(small.elm(2030), crop)) }
    small.ann.send(restaying(garlic, one_year, two_years))
    _ = small.ann.send(adding(small.oak(2027), "Tomatoes", status: :planted))
    expect resting_years(small, small.oak_id, :alliums) == [2027, 2028, 2029, 2030]
    expect small.bo.send(Server.my_beds.blocked_plan_count()) == 0
  })
}

test "an inherited rest shortens and goes with its crop's record, and doesn't come back" {
  play(() => {
    whole = wide_garden()
    garlic = whole.admin.send(keeping(whole.oak(2026), "Garlic", two_years))
    kale = whole.ann.send(adding(whole.oak(2027), "Kale", status: :planted))
    small = with_elm(whole)
    _ = small.ann.send(marking(kale, :planted, :thrived))
    expect resting_years(small, small.elm_id, :brassicas) == [2028, 2029, 2030]
    _ = small.ann.send(marking(kale, :thrived, :planned))
    _ = small.ann.send(marking(kale, :planned, :planted))
    expect resting_years(small, small.elm_id, :brassicas).is_empty()

    expect resting_years(small, small.elm_id, :alliums) == [2027, 2028, 2029, 2030]
    small.admin.send(restaying(garlic, two_years, one_year))
    small.admin.send(restaying(garlic, one_year, two_years))
    expect resting_years(small, small.elm_id, :alliums) == [2027, 2028, 2029]
    small.admin.send(removing(garlic, :planted))
    expect resting_years(small, small.elm_id, :alliums).is_empty()
  })
}

test "listing a crop again moves the rest that's inherited, which then flags a plan" {
  play(() => {
    whole = wide_garden()
    whole.admin.send(Server.crops.add("Goji", :daisies))
    _ = whole.admin.send(adding(whole.oak(2026), "Goji", status: :thrived))
    small = with_elm(whole)
    _ = small.bo.send(adding(small.elm(2027), "Potatoes"))
    small.admin.send(Server.crops.remove("Goji"))
    small.admin.send(Server.crops.add("Goji", :nightshades))
    expect resting_years(small, small.elm_id, :daisies).is_empty()
    expect logged(small) == ["2026 Goji, : Grew well", "2027 Potatoes, Bo: Blocked"]
    expect small.bo.send(Server.my_beds.blocked_plan_count()) == 1
  })
}
