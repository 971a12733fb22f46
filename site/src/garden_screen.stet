// The first screen has the garden's map for one year, and the bed that's chosen on it.
import avatar { Avatar }
import icons { Icon }
import widgets/tabs
import ../../share/families { Family }
import ../../share/years { Year, earliest_year, years_ahead }
import ../../src/account
import ../../src/garden { GardenMap }
import ../../src/plots { Plot }
import ./crop_name { marked_name }
import ./garden_map { FamilyPicker, MapView }
import ./layout { Shell }
import ./plot_views { CropList, SoilMemory }
import ./shading

view GardenScreen(
  edit year: Year? = none,
  edit family: Family? = none,
  edit bed: Text? = none,
) at "/" in Shell {
  live shown = await Server.garden.map(@year)
  live me = await Server.account.me()

  <title>"{@shown.name} in {@shown.year}"</title>
  <header>
    <hgroup>
      <h1>{@shown.name}</h1>
      <p>"{describe_year(@shown)} {describe_shading(@family)}"</p>
    </hgroup>
    <YearTabs year={@shown.year} this_year={@shown.this_year} on.select={@year = Year.of(value)}/>
  </header>
  <tabs.Panel id="years">
    if @shown.plots.is_empty() {
      <div class="empty">
        <Icon name={icons.shovel}/>
        <h2>"No beds have been drawn yet"</h2>
        <p>"The coordinator draws the beds, and then gives each one a gardener for the year."</p>
        if @me.is_coordinator {
          <a class="button primary" href="/manage/layout">"Draw the beds"</a>
        }
      </div>
    } else {
      <div class="with-panel">
        <div class="stack">
          <FamilyPicker plots={@shown.plots} chosen={edit @family}/>
          <MapView garden={@shown} family={@family} selected_id={edit @bed}/>
        </div>
        <aside class="card stack" tabindex="-1">
          if @shown.plots.first_where(plot => plot.slot.bed_id == @bed) is some(chosen) {
            <PlotPanel plot={chosen} key={chosen.slot} on.close={@bed = none}/>
          } else {
            <OwnBeds garden={@shown} family={@family} on.select={@bed = value}/>
          }
        </aside>
      </div>
    }
  </tabs.Panel>
}

fn describe_year(shown: GardenMap) -> Text {
  if shown.year < shown.this_year { return "{shown.year} is finished." }
  if shown.year == shown.this_year {
    "{shown.year} is under way."
  } else {
    "{shown.year} is being planned."
  }
}

fn describe_shading(family: Family?) -> Text {
  chosen = family else return "Pick a family to shade the beds that are open to it."
  "The shading shows which beds are open to {chosen.noun()}."
}

view YearTabs(year: Int, this_year: Int, on.select: Int) {
  // There are tabs before the chosen one, so they lead all the way back to the earliest year.
  live first = max(min(year, this_year) - 2, earliest_year)

  <tabs.Tabs
    id="years"
    aria-label="Year"
    items={List.filled_by(years_ahead + 3, i => @first + i)}
    selected={year}
    on.select={on.select(value)}
  >
    view label(item) { "{item}" }
  </tabs.Tabs>
}

view OwnBeds(garden: GardenMap, family: Family?, on.select: Text) {
  live own = garden.plots.filter(plot => plot.is_mine)

  <h2>"Your beds in {garden.year}"</h2>
  if @own.is_empty() { <p>"You have no bed for {garden.year}."</p> }
  for plot in @own {
    <button
      class="plain own-bed"
      aria-label="Open {plot.name}"
      on.click={on.select(plot.slot.bed_id)}
    >
      <span><strong>{plot.name}</strong><small class="muted">{summary(plot, family)}</small></span>
      <Icon name={icons.chevron_right}/>
    </button>
  }
  <p class="muted">"Choose any bed on the map to see its crops, and what its soil remembers."</p>
}

fn summary(plot: Plot, family: Family?) -> Text {
  if family is some(chosen) { return shading.caption(shading.outlook_for(plot, chosen)) }
  names = plot.crops.filter(crop => crop.entry.status != :skipped).map(marked_name)
  if names.is_empty() { "No crops" } else { names.join(", ") }
}

view PlotPanel(plot: Plot, on.close) {
  <header class="row">
    <h2>"{plot.name} in {plot.slot.year}"</h2>
    <button class="ghost icon small end" aria-label="Close {plot.name}" on.click={on.close()}>
      <Icon name={icons.x}/>
    </button>
  </header>
  <p class="row">
    if plot.gardener is some(name) { <Avatar name={name}/>{name} } else { "Unassigned" }
  </p>
  if not plot.note.is_blank() { <p class="muted">{plot.note}</p> }
  <CropList plot={plot}/>
  if plot.refusal is some(reason) {
    <small class="muted"><Icon name={icons.lock}/>" {reason}"</small>
  }
  <SoilMemory plot={plot}/>
  <a href="/beds/{plot.slot.bed_id}">"See its whole history"</a>
}
