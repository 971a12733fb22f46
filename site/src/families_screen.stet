// A guide to the plant families, in which the coordinator sets each one's rest.
import icons { Icon }
import ../../share/families { Family, Rest }
import ../../share/years { longest_rest }
import ../../src/account
import ../../src/crops { FamilyGuide }
import ./family_dot { FamilyDot }
import ./layout { Field, Shell }

view FamiliesScreen() at "/families" in Shell {
  live me = await Server.account.me()
  live guide = await Server.crops.guide()

  <title>"Plant families"</title>
  <header>
    <hgroup>
      <h1>"Plant families"</h1>
      <p>
        "Relatives share their pests and diseases. After a crop, its bed goes this many whole years without that family."
      </p>
    </hgroup>
  </header>
  <div class="families">
    for entry in @guide {
      <FamilyCard entry={entry} may_change={@me.is_coordinator}/>
    }
  </div>
  if @me.is_coordinator { <NewCropForm/> }
}

view FamilyCard(entry: FamilyGuide, may_change: Bool) {
  <article class="card stack">
    <header class="row">
      <h2><FamilyDot family={entry.family}/>{entry.family.label}</h2>
      if may_change {
        <RestSelect family={entry.family} saved={entry.rest}/>
      } else {
        <span class="badge">{rest_label(entry.rest)}</span>
      }
    </header>
    <p class="muted">{entry.common_crops.join(", ")}</p>
    if not entry.added_crops.is_empty() {
      <p class="row">
        for crop in entry.added_crops {
          if may_change {
            <button
              class="small"
              aria-label="Remove {crop}"
              on.click={await Server.crops.remove(crop)}
            >
              {crop}<Icon name={icons.x}/>
            </button>
          } else {
            <span class="badge">{crop}</span>
          }
        }
      </p>
    }
  </article>
}

view RestSelect(family: Family, saved: Rest) {
  live rest = Server.crops.set_rest.pending_for(family)?.rest else saved

  <select
    aria-label="Rest for {family.label}"
    value={@rest}
    on.change={Server.crops.set_rest(family, value)}
  >
    for length in 0..=longest_rest { <option value="{length}">{rest_label(length)}</option> }
  </select>
}

view NewCropForm() {
  <section>
    <h2>"Is a crop missing?"</h2>
    <form
      class="row"
      on.submit={
        await Server.crops.add(form)
        form.reset()
      }
    >
      <Field label="Crop" name="crop" required autocomplete="off"/>
      <label>
        "Its family"
        <select name="family">
          for family in Family.all { <option value={family.name}>{family.label}</option> }
        </select>
      </label>
      <button>"Add crop"</button>
    </form>
  </section>
}

fn rest_label(rest: Int) -> Text {
  if rest == 0 { "No rest" } else { "Rest {rest.with_noun("year", "years")}" }
}
