// The parts of a plot that several screens show.
import icons { Icon }
import ../../src/plots { Crop, Plot }
import ./crop_dialogs { AddCropDialog, EditCropDialog, StayDialog }
import ./crop_name { CropName, marked_name }
import ./family_dot { FamilyDot }
import ./shading

// One bed's years, side by side.
pub view PlotCards(plots: List<Plot>) {
  <div class="plot-cards">
    for plot in plots {
      <div class="plot-card stack" class.tended={plot.is_tended}>
        <div class="row">
          <h3>"{plot.slot.year}"</h3>
          <span class="muted end">
            if plot.is_mine { "You" } else { {plot.gardener else "Unassigned"} }
          </span>
        </div>
        <CropList plot={plot}/>
      </div>
    }
  </div>
}

pub view CropList(plot: Plot) {
  var is_adding = false
  var edited_id: Text? = none
  var restayed_id: Text? = none

  if plot.crops.is_empty() { <p class="muted">"No crops for {plot.slot.year}."</p> }
  <ul class="crop-list" tabindex="-1">
    for crop in plot.crops {
      <CropRow
        plot={plot}
        crop={crop}
        on.update={@edited_id = crop.id}
        on.restay={@restayed_id = crop.id}
      />
    }
  </ul>
  if plot.may_add {
    <button
      class="small"
      aria-label="Add a crop to {plot.name}, {plot.slot.year}"
      on.click={@is_adding = true}
    >
      <Icon name={icons.plus}/>"Add a crop"
    </button>
  }
  if @is_adding {
    <AddCropDialog plot={plot} on.close={@is_adding = false}/>
  }
  if plot.crops.first_where(crop => crop.id == @edited_id) is some(edited) {
    <EditCropDialog plot={plot} crop={edited} on.close={@edited_id = none}/>
  }
  if plot.crops.first_where(crop => crop.id == @restayed_id) is some(restayed) {
    <StayDialog plot={plot} crop={restayed} key={restayed.id} on.close={@restayed_id = none}/>
  }
}

view CropRow(plot: Plot, crop: Crop, on.update, on.restay) {
  live first_year = crop.since else plot.slot.year
  live goes_on = not plot.is_finished
    and crop.entry.status != :skipped
    and crop.stay.lasts_into(@first_year, plot.slot.year + 1)

  <li>
    <div class="row">
      <strong><FamilyDot family={crop.family}/><CropName crop={crop}/></strong>
      <StatusBadge crop={crop}/>
      if crop.stay_action is some(:change) {
        <button
          class="ghost icon small"
          aria-label="Change the stay of {marked_name(crop)} in {plot.name}, {plot.slot.year}"
          on.click={on.restay()}
        >
          <Icon name={icons.calendar_range}/>
        </button>
      }
      if not crop.allowed_statuses.is_empty() {
        <button
          class="ghost icon small"
          aria-label="Update {marked_name(crop)} in {plot.name}, {plot.slot.year}"
          on.click={on.update()}
        >
          <Icon name={icons.pencil}/>
        </button>
      }
    </div>
    if not crop.entry.note.is_blank() { <p class="muted">{crop.entry.note}</p> }
    if @goes_on {
      <p class="muted">"Stays {crop.stay.label(@first_year).lower_ascii()}."</p>
    }
    if crop.grower is some(grower) { <p class="muted">"From when {grower} had the bed."</p> }
    if crop.clash is some(clash) { <p class="warning">{clash}</p> }
    if crop.stay_action is some(:resume) {
      <p>
        <button
          class="link"
          aria-label="Still in the ground? {marked_name(crop)} in {plot.name}"
          on.click={on.restay()}
        >
          "Still in the ground?"
        </button>
      </p>
    }
  </li>
}

view StatusBadge(crop: Crop) {
  <span
    class="badge"
    class.success={crop.entry.status is :planted | :thrived}
    class.danger={crop.flag is some(:blocked)}
    class.warning={crop.flag is some(:overdue)}
  >
    {crop.flag?.label else crop.entry.status.label}
  </span>
}

// The families that the bed is resting from, with those that return soonest first.
pub view SoilMemory(plot: Plot) {
  live closed = plot.outlooks.filter_map(outlook => (outlook.family, try outlook.resting))

  <h3 class="memory-heading"><Icon name={icons.hourglass}/>" What the soil remembers"</h3>
  if @closed.is_empty() {
    <p class="muted">"This bed is open to every family in {plot.slot.year}."</p>
  }
  <ul class="crop-list memory">
    for (family, resting) in @closed.sorted_by(
      it => (it.1.open_from is none, it.1.open_from else 0)
    )
        key family {
      <li>
        <div class="row">
          <strong><FamilyDot family={family}/>{family.label}</strong>
          <span class="muted">{shading.opening(resting)}</span>
        </div>
        <p class="muted">{resting.cause}</p>
      </li>
    }
  </ul>
}
