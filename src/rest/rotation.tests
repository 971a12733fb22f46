import ../../share/status { Status }
import ../../share/stays { one_year }

fn tomatoes(year: Year, status: Status = :thrived) -> Planting {
  Planting {
    bed_id: "oak",
    year,
    crop: "Tomatoes",
    family: :nightshades,
    status,
    grower_id: none,
    recorder_id: "ann",
  }
}

fn closed_years(crops: [Planting], rest: Rest, family: Family = :nightshades) -> List<Int> {
  soil = Soil { crops }
  List.filled_by(20, i => 2020 + i).filter(year => blocker(soil, family, year, rest) is not none)
}

test "a rest of three years skips three whole years, for that family alone" {
  expect closed_years([tomatoes(2026)], 3) == [2027, 2028, 2029]
  expect closed_years([tomatoes(2026)], 3, family: :legumes).is_empty()
  expect closed_years([tomatoes(2026)], 0).is_empty()
  expect closed_years([], 3).is_empty()
}

test "the rest counts from the last crop, in whatever order they were recorded" {
  soil = Soil {
    crops: [
      tomatoes(2025),
      tomatoes(2026),
      tomatoes(9999, status: :planned),
      tomatoes(2024),
      tomatoes(2026),
    ],
  }

  expect blocker(soil, :nightshades, 2027, 3)?.year == 2026
  expect closed_years(soil.crops, 2) == [2025, 2026, 2027, 2028]
}

test "a plan counts and so does a failed crop, but one that was never planted doesn't" {
  expect closed_years([tomatoes(2026, status: each(:planned, :failed))], 1) == [2027]
  expect closed_years([tomatoes(2026, status: :skipped)], 1).is_empty()
}

test "a crop spoils only its family's plans, and only within the rest" {
  var plans = List.filled_by(6, i => tomatoes(2026 + i, status: :planned))
  plans.push(tomatoes(2028, status: :skipped))
  expect spoiled_plans(plans, :nightshades, 2027, one_year, 2).map(plan => Int(plan.year))
    == [2028, 2029]
  expect spoiled_plans(plans, :legumes, 2027, one_year, 2).is_empty()
}

test "a crop that breaks a rest puts off the year when the bed opens" {
  expect next_open_year(Soil { crops: [tomatoes(2025)] }, :nightshades, 2027, 3) == 2029
  expect next_open_year(Soil { crops: [tomatoes(2025), tomatoes(2027)] }, :nightshades, 2027, 3)
    == 2031
  expect next_open_year(Soil { crops: [tomatoes(2025), tomatoes(2029)] }, :nightshades, 2027, 3)
    == 2029
  expect next_open_year(Soil { crops: [tomatoes(9998)] }, :nightshades, 9999, 1) == 10_000
}

fn staying(year: Year, stay: Stay) -> Planting { Planting { ..tomatoes(year), stay } }

test "a crop rests the bed as if it grew in every year that it stands" (more: u8, rest: Rest) {
  yearly = List.filled_by(more % 12 + 1, i => tomatoes(2022 + i))
  expect closed_years([staying(2022, :more_years(more % 12))], rest) == closed_years(yearly, rest)
}

test "the rest counts from the crop that stands last, and not the one that went in last" {
  soil = Soil { crops: [staying(2024, :more_years(3)), tomatoes(2026)] }
  expect blocker(soil, :nightshades, 2027, 2)?.year == 2024
  expect next_open_year(soil, :nightshades, 2025, 2) == 2030
}

test "a crop that stays until cleared keeps the bed closed, unless its family has no rest" {
  soil = Soil { crops: [tomatoes(2025), staying(2027, :until_cleared)] }
  expect next_open_year(soil, :nightshades, each(2026, 2028, 9999), 2) is none
  expect next_open_year(soil, :nightshades, 2026, 1) == 2027
  expect closed_years(soil.crops, 0).is_empty()
}
