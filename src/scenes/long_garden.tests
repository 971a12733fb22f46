// The set-up for the scenes about stays.
import server/scenarios { day, wait }
import ../../share/families { Family }
import ../../share/years { Year }
import ../crop_log
import ../garden
import ../history
import ./helpers/accounts { signed_in }
import ./small_garden { SmallGarden }

// Ann has Oak in 2027, and Bo has it in every later year.
pub fn long_garden() -> SmallGarden {
  small = SmallGarden()
  for year in 2029..=2031 { small.assign(small.oak(year), small.bo_id) }
  small
}

pub fn years_later(small: SmallGarden, years: Int) -> SmallGarden {
  wait(day * 365 * years)
  SmallGarden { ..small, admin: signed_in("admin"), ann: signed_in("ann"), bo: signed_in("bo") }
}

// What the map for `year` says of Oak and a family.
pub fn opening(small: SmallGarden, family: Family, year: Year) -> Text {
  oak = copy small.bo.send(Server.garden.map(year)).plots[1]
  resting =
    oak.outlooks.first_where(outlook => outlook.family == family)?.resting else return "Open"
  "Opens in {resting.open_from else return "Until cleared"}"
}

// The years, of 2025 to 2033, in which the map shows a crop in Oak.
pub fn years_shown(small: SmallGarden, crop: Str) -> List<Int> {
  List
    .filled_by(9, i => 2025 + i)
    .filter(
      year => small.bo.send(Server.garden.map(year)).plots[1].crops.any(shown => shown.name == crop)
    )
}

pub fn logged(small: SmallGarden) -> List<Text> {
  rows = small.bo.send(Server.crop_log.list())
  rows.map(row => Text("{row.year} {row.crop}, {row.gardener}: {row.status} {row.note}".trim()))
}

// Oak's corrections, with the newest first.
pub fn listed(small: SmallGarden) -> List<Text> {
  oak = small.bo.send(Server.history.of_bed(small.oak_id))
  oak.corrections.map(it => "{it.year}, {it.author}: {it.summary}")
}
