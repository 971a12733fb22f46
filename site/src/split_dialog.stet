// The dialog that splits a bed in two.
import calls { Seen }
import widgets/dialog
import ../../share/cuts { Cut }
import ../../share/ground { Area }
import ../../src/beds { DrawnBed, SavedArea }
import ./layout { Field }

// `bed` is as it was when the dialog opened, so the server can refuse if it has moved since.
pub view SplitDialog(bed: DrawnBed, on.close) {
  live area = bed.details.area
  live unrecorded = Server.beds.unrecorded(bed.id)
  var cut: Cut = if @area.width >= @area.depth { :left_right } else { :top_bottom }
  var kept: Int? = half(@cut, @area)
  var name = ""

  <dialog.Dialog aria-label="Bed to split" on.close={on.close()}>
    <form
      on.submit={
        // allow(unchecked-edit): this copy of the bed is never refreshed.
        _ = await Server.beds.split(Seen.of(SavedArea { id: bed.id, area: @area }), form)
        on.close()
      }
    >
      <h2>"Split {bed.details.name}"</h2>
      <label>
        "Split into"
        <select name="cut" value={edit @cut} on.change={@kept = half(@cut, @area)}>
          for cut in Cut.all { <option value={cut.name}>{cut.label}</option> }
        </select>
      </label>
      <Field
        label="Squares that the first part keeps"
        name="kept"
        type="number"
        value={edit @kept}
      />
      <Field label="Name of the second part" name="name" value={edit @name} autofocus/>
      <div role="status">
        if @kept is some(squares) and @cut.parts(@area, squares) is some((first, second)) {
          <ul class="list parts">
            <Part name={bed.details.name} side={@cut.first_side} area={first}/>
            <Part
              name={if @name.is_blank() { "The new bed" } else { @name }}
              side={@cut.second_side}
              area={second}
            />
          </ul>
        } else {
          <p class="muted">
            "{bed.details.name} is {@area.width} × {@area.depth}, and each part needs some of it."
          </p>
        }
      </div>
      <small class="muted">
        "The first part keeps the gardeners and the crops. Both rest after the crops of earlier years, and after this year's that are already recorded as grown."
      </small>
      if @unrecorded is some(plans) and not plans.crops.is_empty() {
        <p class="alert warning">
          "Still planned for {plans.year}: {plans.crops.join(", ")}. They'll rest only {bed.details.name}, unless they're recorded as grown before the split."
        </p>
      }
      <footer>
        <button type="button" on.click={on.close()}>"Cancel"</button>
        <button class="primary" disabled={@unrecorded is none}>"Save"</button>
      </footer>
    </form>
  </dialog.Dialog>
}

view Part(name: Str, side: Str, area: Area) {
  <li><div>{name}<small>{side}</small></div>"{area.width} × {area.depth}"</li>
}

fn half(cut: Cut, area: Area) -> Int { cut.side_of(area).ceil_div(2) }
