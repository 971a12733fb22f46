import test_tabs { css }
import server/scenarios
import ../share/stays { one_year }
import ./main { play }
import ./scenes/helpers/pages { listed_crops, open_plot, shows_listing_notice }
import ./scenes/helpers/readings { listed, logged }
import ./scenes/helpers/requests {
  keeping, marking, refusal, removing, reporting, restaying, two_years,
}
import ./scenes/long_garden { long_garden }
import ./scenes/small_garden { SmallGarden, years_later }

with scenarios

const harvest = Entry { status: :thrived, note: "40 heads" }

// It's 2028, and Bo has reported on the garlic that Ann planted in 2027.
fn with_harvest() -> (SmallGarden, Text) {
  var small = long_garden()
  id = small.ann.send(keeping(small.oak(2027), "Garlic", two_years))
  expect refusal(small.bo, reporting(id, 2028, harvest))
    == "2028 hasn't begun, so nothing can have grown yet."
  small = years_later(small, 1)
  _ = small.bo.send(reporting(id, 2028, harvest))
  (small, id)
}

test "a later year's gardener reports on that year alone, and the crop keeps its grower" {
  play(() => {
    (small, id) = with_harvest()
    expect logged(small)
      == ["2027 Garlic, Ann: Planted", "2028 Garlic since 2027, Ann: Grew well 40 heads"]
    failure = Entry { status: :failed }
    expect refusal(small.ann, reporting(id, 2028, failure, was: harvest))
      == "This bed isn't assigned to you for 2028."
    for year in [2027, 2029] {
      expect refusal(small.bo, reporting(id, year, failure)).ends_with("it takes no report.")
    }

    expect refusal(small.bo, reporting(id, 2028, Entry { status: :skipped }, was: harvest))
      == "This crop is in the ground, so say how it did."
    _ = small.bo.send(reporting(id, 2028, failure, was: harvest))
    expect listed(small).is_empty()
    expect refusal(years_later(small, 1).bo, reporting(id, 2028, harvest, was: failure))
      == "2028 is finished, so only the coordinator can correct it."
  })
}

test "the first to report is that year's recorder, so anyone else's rewriting is listed" {
  play(() => {
    (small, id) = with_harvest()
    small.assign(small.oak(2028), small.ann_id)
    _ = small.ann.send(reporting(id, 2028, Entry { status: :failed, note: "Rust." }, was: harvest))
    expect listed(small) == [
      "2028, Ann, gardener: Changed Garlic from “Grew well” to “Failed”. Changed the note on Garlic from “40 heads” to “Rust.”. It has stood since 2027.",
    ]
  })
}

test "whatever drops a year's report lists it in full, and it doesn't come back" {
  dropping = each("ended", "removed", "never planted")
  play(() => {
    (small, id) = with_harvest()
    match dropping {
      "ended" => small.admin.send(restaying(id, two_years, one_year))
      "removed" => small.admin.send(removing(id, :planted))
      else => _ = small.admin.send(marking(id, :planted, :skipped))
    }

    expect listed(small) is [only]
      and only.ends_with("”. Dropped its report for 2028, “Grew well”. The note was “40 heads”.")
    match dropping {
      "ended" => small.admin.send(restaying(id, one_year, two_years))
      "removed" => return
      else => _ = small.admin.send(marking(id, :skipped, :planted))
    }

    expect logged(small) == ["2027 Garlic, Ann: Planted", "2028 Garlic since 2027, Ann: Planted"]
  })
}

test "a shorter stay drops just the reports after its last year" {
  play(() => {
    small = long_garden()
    id = small.admin.send(keeping(small.oak(2024), "Rhubarb", :until_cleared))
    for year in 2025..=2027 {
      _ = small.admin.send(reporting(id, year, Entry { status: :thrived, note: "Cut in {year}" }))
    }

    small.admin.send(restaying(id, :until_cleared, two_years))
    expect logged(small)
      == ["2024 Rhubarb, : Planted", "2025 Rhubarb since 2024, : Grew well Cut in 2025"]
    expect listed(small).size == 5
    expect listed(small)[0]
      == "2024, Coordinator, coordinator: Changed the stay of Rhubarb (2024) from “Until cleared” to “Through 2025”. Dropped its report for 2026, “Grew well”. The note was “Cut in 2026”. Dropped its report for 2027, “Grew well”. The note was “Cut in 2027”."
  })
}

test "an overdue plan's later years take no reports" {
  play(() => {
    var small = long_garden()
    id = small.ann.send(keeping(small.oak(2027), "Garlic", two_years, status: :planned))
    small = years_later(small, 1)
    for person in [small.bo, small.admin] {
      expect refusal(person, reporting(id, 2028, harvest, was: Entry { status: :planned }))
        == "This isn't a grown crop that has stayed into 2028, so it takes no report."
    }
  })
}

test "the page takes a report once its year begins, and says when it will be listed"
    with test_tabs {
  play(() => {
    var small = long_garden()
    _ = small.ann.send(keeping(small.oak(2027), "Garlic", two_years))
    update = "Update Garlic since 2027 in Oak, 2028"
    early = open_plot(small.bo, small.oak(2028))
    expect not early.is_visible(update)
    early.close()

    small = years_later(small, 1)
    tab = small.bo.open_tab("/my-beds")
    tab.click(update)
    expect tab.texts(css("dialog option")) == ["Planted", "Grew well", "Grew poorly", "Failed"]
    tab.type("Status", "Grew well")
    tab.type("Note", "40 heads")
    expect not shows_listing_notice(tab) and not tab.is_visible("Remove")
    tab.click("Save")
    expect listed_crops(tab)
      == ["Garlic Planted", "Garlic since 2027 Grew well 40 heads From when Ann had the bed."]
    expect listed(small).is_empty()

    small.assign(small.oak(2028), small.ann_id)
    successor = open_plot(small.ann, small.oak(2028))
    successor.click(update)
    expect shows_listing_notice(successor)
  })
}
