// The forms beside the drawing board.
import calls
import drafts
import editing { Draft }
import text_search
import widgets/combobox { Combobox }
import widgets/dialog
import widgets/toasts
import ../../src/beds { DrawnBed }
import ../../src/garden_settings { Settings }
import ../../src/landmarks { DrawnLandmark }
import ./layout { Field }

pub view GardenForm(settings: Settings) {
  var draft = Draft.of(settings)
  live time_zones = Server.garden_settings.time_zones()
  live typed_zone = @draft.time_zone.text().replace(" ", "_")
  live matching_zones =
    (@time_zones else []).filter(zone => text_search.contains(zone, @typed_zone))

  <form
    edits={edit @draft}
    key={1}
    on.submit={
      await Server.garden_settings.change(form)
      toasts.show("The garden has been saved.", kind: :success)
    }
  >
    <h2>"The garden"</h2>
    <Field label="Garden name" value={edit @draft.name}/>
    <div class="pair">
      <Field label="Squares across" type="number" value={edit @draft.extent.width}/>
      <Field label="Squares down" type="number" value={edit @draft.extent.depth}/>
    </div>
    <label>
      "Time zone"
      <Combobox
        aria-label="Time zone"
        text={@draft.time_zone.text()}
        options={@matching_zones[..min(@matching_zones.size, 50)]}
        on.input={@draft.time_zone.set(value)}
        on.pick={@draft.time_zone.set(value)}
      >
        view row(zone) { {zone} }
      </Combobox>
      <small>"Each year finishes at midnight on 31 December there."</small>
    </label>
    <drafts.Autosave name="garden"/>
    <button>"Save garden"</button>
  </form>
}

pub view BedForm(bed: DrawnBed, on.split) {
  var draft = Draft.of(bed.details)

  <form
    edits={edit @draft}
    key={bed.id}
    on.submit={
      await Server.beds.change(bed.id, form)
      toasts.show("The bed has been saved.", kind: :success)
    }
  >
    <h2>{bed.details.name}</h2>
    <Field label="Bed name" value={edit @draft.name}/>
    <label>
      "Note for its gardeners"
      <textarea placeholder="Shaded after three. Heavy clay." value={edit @draft.note}></textarea>
    </label>
    <div class="pair">
      <Field label="Width" type="number" value={edit @draft.area.width}/>
      <Field label="Depth" type="number" value={edit @draft.area.depth}/>
      <Field label="From the left" type="number" value={edit @draft.area.left}/>
      <Field label="From the top" type="number" value={edit @draft.area.top}/>
    </div>
    <drafts.Autosave name="bed {bed.id}"/>
    <button>"Save bed"</button>
  </form>
  <BedActions bed={bed} on.split={on.split()}/>
}

view BedActions(bed: DrawnBed, on.split) {
  live decision = calls.deciding_on(bed)

  if bed.retired_from is some(year) { <p class="alert">"This bed is retired from {year} on."</p> }
  <div class="row">
    <button class="ghost" on.click={on.split()}>"Split bed"</button>
    if bed.retired_from is none {
      <button class="ghost" on.click={await Server.beds.retire(bed.id)}>"Retire bed"</button>
    } else {
      <button class="ghost" on.click={await Server.beds.bring_back(bed.id)}>
        "Bring bed back"
      </button>
    }
    <button
      class="ghost danger"
      on.click={
        if await dialog.confirm(
          "Delete {bed.details.name}?",
          accept: "Delete",
          is_destructive: true,
        ) {
          await Server.beds.delete(@decision.seen)
        }
      }
    >
      "Delete bed"
    </button>
  </div>
}

pub view LandmarkPanel(landmark: DrawnLandmark) {
  <h2>{landmark.sight.label}</h2>
  <p class="muted">"A landmark only helps people to find their way, so it can go anywhere."</p>
  <button class="ghost danger" on.click={await Server.landmarks.remove(landmark.id)}>
    "Remove landmark"
  </button>
}
