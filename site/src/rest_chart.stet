// A chart of when each family has been in a bed, and of the years of rest that follow.
import fields
import extra/data_table
import ../../share/families { Family }
import ../../src/plots { Crop, Plot }
import ./crop_name { marked_name }
import ./family_dot { FamilyDot }
import ./shading

data ChartRow { family: Family }

ChartRow is fields.Fields

pub view RestChart(plots: List<Plot>) {
  live rows = Family.all
    .filter(family => plots.any(plot => is_marked(plot, family)))
    .map(family => ChartRow { family })
  live columns = [data_table.column("family", "Family", sortable: false)] + plots.map(
    plot => data_table.column(
      field_of(plot),
      "{plot.slot.year}",
      cell_class: "year",
      has_data: false,
    )
  )
  live table = data_table.table(@rows, row => row.family.name, @columns)

  <data_table.Table
    class="pin-first rest-chart"
    table={@table}
    label="Crops and rests"
    cards={false}
    empty="Nothing has grown here lately, so the bed is open to every family."
  >
    view cell(row, field) {
      if plots.first_where(plot => field_of(plot) == field) is some(plot) {
        <Mark plot={plot} family={row.family}/>
      } else {
        <FamilyDot family={row.family}/>{row.family.label}
      }
    }
  </data_table.Table>
}

view Mark(plot: Plot, family: Family) {
  live crops = counted_crops(plot, family)
  live names = @crops.map(marked_name).join(", ")

  if not @crops.is_empty() {
    <span
      class="mark crop"
      class.planned={@crops.all(crop => crop.entry.status == :planned)}
      class.clash={@crops.any(crop => crop.clash is not none)}
      style.--family={family.color}
    >
      {@names}
    </span>
  } else if is_marked(plot, family) {
    <span class="mark rest" style.--family={family.color}>"rest"</span>
  }
}

fn field_of(plot: Plot) -> Text { "year{plot.slot.year}" }

fn counted_crops(plot: Plot, family: Family) -> List<Crop> {
  plot.crops.filter(crop => crop.family == family and crop.entry.status != :skipped)
}

fn is_marked(plot: Plot, family: Family) -> Bool {
  shading.outlook_for(plot, family).resting is not none
    or not counted_crops(plot, family).is_empty()
}
