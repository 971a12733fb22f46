// The dialogs that add a crop to a plot, record what became of one, and change its stay.
import calls
import editing { Draft }
import widgets/dialog
import ../../share/status { Status }
import ../../share/stays { Stay, one_year }
import ../../share/years { Year }
import ../../src/choices { Choice, StayChange, StayChoice }
import ../../src/plantings { SavedEntry }
import ../../src/plots { Crop, Plot }
import ../../src/reports
import ../../src/stay_changes { SavedStay }
import ./crop_name { marked_name }
import ./crop_picker { CropPicker }
import ./family_dot { FamilyDot }
import ./shading

pub view AddCropDialog(plot: Plot, on.close) {
  live offered = Server.choices.for_plot(plot.slot)
  var picked: Text? = none

  <dialog.Dialog class="stack crop-dialog" aria-label="New crop" on.close={on.close()}>
    if @offered?.first_where(choice => choice.crop == @picked) is some(choice) {
      <AddCropForm plot={plot} choice={choice} on.back={@picked = none} on.close={on.close()}/>
    } else {
      <h2>"A crop for {plot.name} in {plot.slot.year}"</h2>
      if @offered is some(offered) {
        <CropPicker plot={plot} offered={offered} on.pick={@picked = value}/>
      }
      <footer><button on.click={on.close()}>"Cancel"</button></footer>
    }
  </dialog.Dialog>
}

view AddCropForm(plot: Plot, choice: Choice, on.back, on.close) {
  live outlook = shading.outlook_for(plot, choice.family)
  var accepted: List<Text> = []

  // If this followed the server, a status that's ruled out would be silently swapped for another.
  var statuses = choice.statuses
  var stays = choice.stays.map(offered => offered.stay)
  var stay: Stay = if @stays.has(:until_cleared) { :until_cleared } else { one_year }

  <form
    on.submit={
      // allow(unchecked-edit): this adds a crop, and its stay starts from the usual one.
      _ = await Server.plantings.add(plot.slot, choice.crop, @accepted, form, stay: @stay)
      on.close()
    }
  >
    <h2><FamilyDot family={choice.family}/>"{choice.crop} in {plot.name}, {plot.slot.year}"</h2>
    if @outlook.resting is some(resting) {
      <p class="alert warning">
        "This bed is resting from {choice.family.noun()}. {resting.cause}"
      </p>
    }
    <label>
      "Status"
      <select name="status" autofocus>
        for status in @statuses { <option value={status.name}>{status.label}</option> }
      </select>
    </label>
    if @stays.size > 1 {
      <StayField first={plot.slot.year} stays={@stays} stay={edit @stay}/>
    }
    <label>"Note" <textarea name="note" placeholder={note_hint}></textarea></label>
    if choice.stays.first_where(offered => offered.stay == @stay) is some(chosen) {
      <Consequences choice={chosen} accepted={edit @accepted}/>
    }
    <Standing plot={plot} loses_record={false}/>
    <footer>
      <button type="button" on.click={on.back()}>"Back"</button>
      <button class="primary">"Add {choice.crop}"</button>
    </footer>
  </form>
}

pub view EditCropDialog(plot: Plot, crop: Crop, on.close) {
  var draft = Draft.of(crop.entry)
  var accepted: List<Text> = []
  live decision = calls.deciding_on(SavedEntry { id: crop.id, entry: crop.entry })
  live loses_record = crop.entry.status.was_planted
    and (@draft.status.value()?.was_planted == false or crop.is_recorded_by_another)

  <dialog.Dialog class="crop-dialog" aria-label="Crop record" on.close={on.close()}>
    <form
      edits={edit @draft}
      key={crop.id}
      on.submit={
        if crop.since is none {
          await Server.plantings.change(crop.id, @accepted, form)
        } else {
          await Server.reports.change(crop.id, plot.slot.year, form)
        }

        on.close()
      }
    >
      <h2>
        <FamilyDot family={crop.family}/>"{marked_name(crop)} in {plot.name}, {plot.slot.year}"
      </h2>
      if crop.clash is some(clash) {
        <p class="alert warning">
          {clash}
          if not crop.allowed_statuses.has(:planted) {
            " Only the coordinator can record it if it's grown anyway."
          }
        </p>
      }
      <label>
        "Status"
        <select value={edit @draft.status} autofocus>
          for status in Status.all if crop.since is none or status.was_planted {
            <option value={status.name} disabled={not crop.allowed_statuses.has(status)}>
              {status.label}
            </option>
          }
        </select>
      </label>
      <label>"Note" <textarea value={edit @draft.note} placeholder={note_hint}></textarea></label>
      if @draft.status.value() is some(chosen)
          and crop.entry.status.is_advanced_by(chosen)
          and crop.if_planted is some(choice) {
        <Consequences choice={choice} accepted={edit @accepted}/>
      }
      <Standing plot={plot} loses_record={@loses_record}/>
      <footer>
        if crop.may_remove {
          <button
            type="button"
            class="ghost danger remove"
            on.click={
              if await confirm_removal(crop) { await Server.plantings.remove(@decision.seen) }
            }
          >
            "Remove"
          </button>
        }
        <button type="button" on.click={on.close()}>"Cancel"</button>
        <button class="primary">"Save"</button>
      </footer>
    </form>
  </dialog.Dialog>
}

pub view StayDialog(plot: Plot, crop: Crop, on.close) {
  live offered = Server.choices.for_crop(crop.id)

  <dialog.Dialog class="crop-dialog" aria-label="Crop stay" on.close={on.close()}>
    if @offered is some(offered) {
      <StayForm plot={plot} crop={crop} offered={offered} on.close={on.close()}/>
    }
  </dialog.Dialog>
}

view StayForm(plot: Plot, crop: Crop, offered: List<StayChange>, on.close) {
  live first = crop.since else plot.slot.year
  live decision = calls.deciding_on(SavedStay { id: crop.id, stay: crop.stay })
  var accepted: List<Text> = []

  // If these followed the server, a stay that's ruled out would be silently swapped for another.
  var stays = with_saved(offered, crop.stay)
  var stay: Stay = if crop.stay_action is some(:resume) {
    @stays[@stays.size - 1]
  } else {
    crop.stay
  }

  <form
    on.submit={
      await Server.stay_changes.change(@decision.seen, @stay, @accepted)
      on.close()
    }
  >
    <h2><FamilyDot family={crop.family}/>"{crop.name} in {plot.name}, from {@first}"</h2>
    <StayField first={@first} stays={@stays} stay={edit @stay}/>
    if crop.stay is :until_cleared {
      <small class="muted">"To clear it, choose its last year."</small>
    }
    if offered.first_where(change => change.choice.stay == @stay) is some(chosen) {
      if @stay.is_longer_than(crop.stay) {
        <Consequences choice={chosen.choice} accepted={edit @accepted}/>
      }
      if chosen.is_listed { <small class="muted">{listing_notice}</small> }
    }
    <footer>
      <button type="button" on.click={on.close()}>"Cancel"</button>
      <button class="primary">"Save"</button>
    </footer>
  </form>
}

fn with_saved(offered: [StayChange], saved: Stay) -> List<Stay> {
  var stays = offered.map(change => change.choice.stay)
  stays.insert(stays.count(other => saved.is_longer_than(other)), saved)
  stays
}

const listing_notice = "This will be listed with the bed as a correction of yours."
const note_hint = "The variety, or anything that the next gardener should know"

// A plan is easily made again, so only a record is worth a question.
fn confirm_removal(crop: Crop) -> Bool {
  if not crop.entry.status.was_planted { return true }
  of_stay = if crop.stay == one_year {
    ""
  } else {
    " Its later years go too, and their reports are listed."
  }

  await dialog.confirm(
    "Remove {crop.name} from this bed's history?",
    detail: "The bed will no longer rest after it. This will be listed with the bed as a correction of yours, with the crop's result and note.{of_stay}",
    accept: "Remove it",
    is_destructive: true,
  )
}

view StayField(first: Year, stays: List<Stay>, edit stay: Stay) {
  <label>
    "Stay"
    <select
      value={@stay.label(first)}
      on.change={@stay = stays.first_where(offered => offered.label(first) == value) else return}
    >
      for i, offered in stays key i {
        <option value={offered.label(first)}>{offered.label(first)}</option>
      }
    </select>
  </label>
}

view Consequences(choice: StayChoice, edit accepted: List<Text>) {
  if not choice.handovers.is_empty() {
    <p class="alert handover">"{choice.handovers.join(" ")} The crop will still be there."</p>
  }
  <SpoilWarning warnings={choice.warnings} accepted={edit @accepted}/>
}

// The box is ticked for these very plans, so it clears itself if someone makes another.
view SpoilWarning(warnings: List<Text>, edit accepted: List<Text>) {
  if not warnings.is_empty() {
    <div class="alert warning spoil-warning" role="alert">
      <strong>"This would spoil {warnings.size.with_noun("plan", "plans")}"</strong>
      for i, warning in warnings key i { <p>{warning}</p> }
      <label>
        <input
          type="checkbox"
          checked={warnings.all(warning => @accepted.has(warning))}
          on.change={@accepted = if checked { warnings } else { [] }}
        />
        "Go ahead anyway"
      </label>
    </div>
  }
}

// The bed may be reassigned, or its year may finish, while a dialog is open.
view Standing(plot: Plot, loses_record: Bool) {
  if plot.refusal is some(reason) {
    <p class="alert danger">{reason}</p>
  } else if loses_record or not plot.is_tended {
    <small class="muted">{listing_notice}</small>
  }
}
