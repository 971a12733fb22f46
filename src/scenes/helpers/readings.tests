// What the server shows of a garden, in forms that are short to compare.
import server/scenarios { TestClient }
import ../../../share/families { Family }
import ../../../share/ground { Area }
import ../../../share/years { Slot }
import ../../beds { DrawnBed }
import ../../crop_log
import ../../garden
import ../../history
import ../../plots { Plot, Resting }
import ../small_garden { SmallGarden }

pub fn plot_on_map(small: SmallGarden, slot: Slot) -> Plot {
  map = small.bo.send(Server.garden.map(slot.year))
  copy (map.plots.first_where(plot => plot.slot == slot) else panic("the bed is on the map"))
}

// This is none if the plot is open to the family.
fn rest_in(plot: Plot, family: Family) -> Resting? {
  outlook = plot.outlooks.first_where(it => it.family == family) else panic("it has every family")
  copy outlook.resting
}

// What the map says of a plot and a family.
pub fn opening(small: SmallGarden, slot: Slot, family: Family) -> Text {
  resting = rest_in(plot_on_map(small, slot), family) else return "Open"
  "Opens in {resting.open_from else return "Until cleared"}"
}

// The years, from this one to four ahead, in which a bed's page has it resting from a family.
pub fn resting_years(small: SmallGarden, bed_id: Str, family: Family) -> List<Int> {
  bed = small.bo.send(Server.history.of_bed(bed_id))
  bed.plots
    .filter(plot => plot.slot.year >= bed.this_year and rest_in(plot, family) is not none)
    .map(plot => Int(plot.slot.year))
}

// The years, of 2025 to 2033, in which the map shows a crop in Oak.
pub fn years_shown(small: SmallGarden, crop: Str) -> List<Int> {
  List
    .filled_by(9, i => 2025 + i)
    .filter(year => plot_on_map(small, small.oak(year)).crops.any(shown => shown.name == crop))
}

// The rows of History.
pub fn logged(small: SmallGarden) -> List<Text> {
  rows = small.bo.send(Server.crop_log.list())
  rows.map(row => Text("{row.year} {row.crop}, {row.gardener}: {row.status} {row.note}".trim()))
}

// Oak's corrections, with the newest first.
pub fn listed(small: SmallGarden) -> List<Text> {
  oak = small.bo.send(Server.history.of_bed(small.oak_id))
  oak.corrections.map(it => "{it.year}, {it.author}: {it.summary}")
}

pub fn drawn_beds(coordinator: TestClient) -> List<DrawnBed> {
  coordinator.send(Server.beds.drawing()).beds
}

// Each bed's size, and how far it is from the left and from the top.
pub fn ground_plan(garden: SmallGarden) -> List<Text> {
  drawn_beds(garden.admin).map(bed => {
    Area { left, top, width, depth } = bed.details.area
    "{bed.details.name} {width}x{depth} at {left},{top}"
  })
}
