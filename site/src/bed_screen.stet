// One bed's whole history, from each gardener to the next.
import locale
import ../../src/history { ListedCorrection }
import ./layout { Shell }
import ./plot_views { PlotCards }
import ./rest_chart { RestChart }

const finished_years_in_chart = 4

view BedScreen(id: Text) at "/beds/{id}" in Shell {
  live bed = await Server.history.of_bed(id)
  live ahead = @bed.plots.filter(
    plot => plot.slot.year == @bed.this_year
      or (plot.slot.year > @bed.this_year
        and (plot.gardener is not none or not plot.crops.is_empty()))
  )
  live finished = @bed.plots.filter(plot => plot.slot.year < @bed.this_year).reversed()

  <title>{@bed.name}</title>
  <header>
    <hgroup>
      <h1>{@bed.name}</h1>
      if not @bed.note.is_blank() { <p>{@bed.note}</p> }
      if @bed.origin is some(origin) {
        <p>"Split from " <a href="/beds/{origin.bed_id}">{origin.name}</a> " in {origin.year}"</p>
      }
    </hgroup>
    <a class="button" href="/?bed={id}">"Show on the map"</a>
  </header>
  <RestChart
    plots={@bed.plots.filter(plot => plot.slot.year >= @bed.this_year - finished_years_in_chart)}
  />
  <section>
    <h2>"This year and ahead"</h2>
    <PlotCards plots={@ahead}/>
  </section>
  <section>
    <h2>"Finished years"</h2>
    <PlotCards plots={@finished}/>
  </section>
  if not @bed.corrections.is_empty() { <Corrections corrections={@bed.corrections}/> }
}

view Corrections(corrections: List<ListedCorrection>) {
  <details>
    <summary>{corrections.size.with_noun("correction", "corrections")}</summary>
    <ul class="list corrections">
      for i, correction in corrections key i {
        <li>
          <div>
            "{correction.year}: {correction.summary}"
            <small>"{correction.author}, {locale.date_time(correction.made_at)}"</small>
          </div>
        </li>
      }
    </ul>
  </details>
}
