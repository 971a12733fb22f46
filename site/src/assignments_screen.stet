// The coordinator's table of who has each bed in each year.
import icons { Icon }
import extra/data_table { DataTable }
import widgets/dialog
import widgets/menus { Menu, MenuItem }
import widgets/toasts
import ../../share/years { Slot, Year }
import ../../src/assignments { Gardener, Roster, RosterRow }
import ./layout { Manage }

view AssignmentsScreen(first_year: Year? = none) at "/manage/assignments" in Manage {
  live roster = await Server.assignments.roster(first_year)
  live columns = [data_table.column("name", "Bed")] + @roster.years.map(
    year => data_table.column("year{year}", heading(year, @roster.this_year), has_data: false)
  )
  live table = data_table.table(@roster.rows, row => row.id, @columns, default_sort: "name")

  action carry_over(year: Year) {
    queue if running

    carried = await Server.assignments.carry_over(year)
    toasts.show("{carried.with_noun("bed", "beds")} carried over to {year}.")
  }

  <title>"Assignments"</title>
  <header>
    <hgroup>
      <h1>"Assignments"</h1>
      <p>"Gardeners can plan a year as soon as you give them a bed for it."</p>
    </hgroup>
    <Menu class="primary">
      view label() { "Fill free beds" <Icon name={icons.chevron_down}/> }
      for year in @roster.years if year >= @roster.this_year {
        <MenuItem on.click={carry_over(year)}>"{year}, with the gardeners of {year - 1}"</MenuItem>
      }
    </Menu>
  </header>
  <DataTable
    table={@table}
    label="Assignments"
    empty="There are no beds yet. Draw them under Layout."
  >
    view buttons() {
      first = @roster.years.first() else return
      if first > years.earliest_year {
        earlier = max(first - 2, years.earliest_year)
        <a class="button ghost" href="/manage/assignments?first_year={earlier}">
          <Icon name={icons.chevron_left}/>"Earlier"
        </a>
      }
      if not @roster.years.any(year => year == @roster.this_year + years.years_ahead) {
        <a class="button ghost" href="/manage/assignments?first_year={first + 2}">
          "Later"<Icon name={icons.chevron_right}/>
        </a>
      }
    }
    view cell(row, field) {
      if @roster.years.find_where(year => field == "year{year}") is some(i) {
        <HolderSelect bed={row} year={@roster.years[i]} holder={row.holders[i]} roster={@roster}/>
      } else {
        <strong>{row.name}</strong>
      }
    }
  </DataTable>
}

fn heading(year: Int, this_year: Int) -> Text {
  if year < this_year { "{year} (finished)" } else { "{year}" }
}

view HolderSelect(bed: RosterRow, year: Year, holder: Gardener?, roster: Roster) {
  live leavers = if year < roster.this_year { roster.leavers } else { [] }
  live slot = Slot { bed_id: bed.id, year }
  live holder_id = if Server.assignments.assign.pending_for(@slot) is some(call) {
    call.gardener_id
  } else {
    holder?.id
  }

  live is_retired = bed.retired_from is some(first) and year >= first

  action assign(gardener_id: Text?) {
    overlap if running

    picked = (roster.gardeners + @leavers).first_where(person => person.id == gardener_id)
    if year < roster.this_year and not await confirm_correction(bed.name, year, picked) { return }
    Server.assignments.assign(@slot, gardener_id)
  }

  <select
    aria-label="{bed.name} in {year}"
    disabled={@is_retired}
    class.muted={@holder_id is none}
    value={@holder_id else ""}
    on.change={assign(if value.is_empty() { none } else { value })}
  >
    <option value="">
      if @is_retired { "Retired" } else { "Nobody" }
    </option>
    for gardener in roster.gardeners { <option value={gardener.id}>{gardener.name}</option> }
    for leaver in @leavers {
      <option value={leaver.id}>"{leaver.name} (has left)"</option>
    }
    if holder is some(leaver) and not (roster.gardeners + @leavers).has(leaver) {
      <option value={leaver.id} disabled>"{leaver.name} (has left)"</option>
    }
  </select>
}

fn confirm_correction(bed_name: Text, year: Year, gardener: Gardener?) -> Bool {
  await dialog.confirm(
    "Record that {gardener?.name else "nobody"} had {bed_name} in {year}?",
    detail: "This changes who grew that year's crops too, which can't always be undone. It will be listed with the bed as a correction of yours.",
    accept: "Correct it",
    is_destructive: true,
  )
}
