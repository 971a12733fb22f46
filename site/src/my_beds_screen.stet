// A gardener plans several years of their own beds side by side.
import icons { Icon }
import ../../src/my_beds
import ../../src/plots { Crop, Plot }
import ./layout { Shell }
import ./plot_views { PlotCards }

view MyBedsScreen() at "/my-beds" in Shell {
  live own = await Server.my_beds.list()
  live tended = @own.beds.flat_map(bed => bed.plots.filter(plot => plot.is_tended))
  live unrecorded = @tended
    .filter(plot => plot.slot.year == @own.this_year)
    .sum(plot => plot.crops.count(crop => crop.since is none and crop.entry.status == :planned))

  <title>"My beds"</title>
  <header>
    <hgroup>
      <h1>"My beds"</h1>
      <p>
        if @unrecorded == 0 {
          "Plan your years side by side, and record what really grew."
        } else {
          "You have {@unrecorded.with_noun("plan", "plans")} to record before {@own.this_year} finishes on 31 December."
        }
      </p>
    </hgroup>
  </header>
  for plot in @tended {
    for crop in plot.crops if crop.since is none and crop.flag is some(:blocked) {
      <BlockedPlan plot={plot} crop={crop}/>
    }
  }
  if @own.beds.is_empty() {
    <div class="empty">
      <Icon name={icons.shovel}/>
      <h2>"You have no bed yet"</h2>
      <p>"Ask the coordinator for one, and it will appear here with its history."</p>
    </div>
  }
  for bed in @own.beds {
    <section>
      <header>
        <h2>{bed.name}</h2>
        <a href="/beds/{bed.id}" aria-label="Whole history of {bed.name}">"Whole history"</a>
      </header>
      <PlotCards plots={bed.plots}/>
    </section>
  }
}

view BlockedPlan(plot: Plot, crop: Crop) {
  <p class="alert warning blocked-plan">
    <Icon name={icons.triangle_alert}/>
    <span>
      <strong>"Your plan for {crop.name} in {plot.name}, {plot.slot.year}, is blocked. "</strong>
      <a href="/?year={plot.slot.year}&family={crop.family.name}">
        "See which beds are open to {crop.family.noun()}"
      </a>
    </span>
  </p>
}
