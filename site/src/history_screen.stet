// Every crop that the garden has had or has planned.
import extra/data_table { DataTable }
import ../../share/families { Family }
import ../../src/crop_log
import ./family_dot { FamilyDot }
import ./layout { Shell }

view HistoryScreen() at "/history" in Shell {
  live crops = await Server.crop_log.list()
  live columns = [
    data_table.column("crop", "Crop"),
    data_table.column("year", "Year", filter: true),
    data_table.column("bed", "Bed"),
    data_table.column("family", "Family", filter: true),
    data_table.column("gardener", "Gardener", filter: true),
    data_table.column("status", "Status", filter: true),
    data_table.column("note", "Note", sortable: false, cell_class: "wrap"),
  ]
  live table = data_table.table(
    @crops,
    row => "{row.bed_id} {row.year} {row.crop}",
    @columns,
    default_sort: "-year,bed",
  )

  <title>"History"</title>
  <header>
    <hgroup>
      <h1>"History"</h1>
      <p>"Every crop that the garden has grown or planned, and how it did."</p>
    </hgroup>
  </header>
  <DataTable table={@table} label="Crops" empty="Nothing has been planned or recorded yet.">
    view cell(row, field) {
      match field {
        "bed" => <a href="/beds/{row.bed_id}">{row.bed}</a>
        "family" => <FamilyName label={row.family}/>
        else => "{@table.cell_text(row, field)}"
      }
    }
  </DataTable>
}

view FamilyName(label: Str) {
  if Family.all.first_where(family => family.label == label) is some(named) {
    <FamilyDot family={named}/>
  }
  <span>{label}</span>
}
