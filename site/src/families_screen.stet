// A guide to the plant families, in which the coordinator sets each one's rest and its crops'
// kinds.
import icons { Icon }
import widgets/dialog
import ../../share/families { Family, Rest }
import ../../share/kinds { Kind }
import ../../share/years { longest_rest }
import ../../src/account
import ../../src/crops { FamilyGuide, ListedCrop }
import ../../src/records { Name }
import ../../src/state { Refiling }
import ./family_dot { FamilyDot }
import ./layout { Field, Shell }

view FamiliesScreen() at "/families" in Shell {
  live me = await Server.account.me()
  live guide = await Server.crops.guide()

  <title>"Plant families"</title>
  <header>
    <hgroup>
      <h1>"Plant families"</h1>
      <p>
        "Relatives share their pests and diseases. After a crop, its bed goes this many whole years without that family. An overwintering crop may stay one more year, and a perennial until it's cleared."
      </p>
    </hgroup>
  </header>
  <div class="families">
    for entry in @guide {
      <FamilyCard entry={entry} may_change={@me.is_coordinator}/>
    }
  </div>
  if @me.is_coordinator {
    <KindPicker crops={@guide.flat_map(entry => entry.crops).sorted_by(crop => crop.name)}/>
    <ListCropForm/>
  }
}

view FamilyCard(entry: FamilyGuide, may_change: Bool) {
  <article class="card stack">
    <header class="row">
      <h2><FamilyDot family={entry.family}/>{entry.family.label}</h2>
      if may_change {
        <RestSelect family={entry.family} saved={entry.rest}/>
      } else {
        <span class="badge">{rest_label(entry.rest)}</span>
      }
    </header>
    for kind in Kind.all {
      crops = entry.crops.filter(crop => crop.kind == kind)
      if not crops.is_empty() {
        <CropsOfKind kind={kind} crops={crops} may_change={may_change}/>
      }
    }
  </article>
}

view CropsOfKind(kind: Kind, crops: List<ListedCrop>, may_change: Bool) {
  live common = crops.filter(crop => not crop.is_added).map(crop => crop.name)

  <p class="row">
    <span><strong>"{kind.label} "</strong><span class="muted">{@common.join(", ")}</span></span>
    for crop in crops if crop.is_added {
      if may_change {
        <button
          class="small"
          aria-label="Remove {crop.name}"
          on.click={await Server.crops.remove(crop.name)}
        >
          {crop.name}<Icon name={icons.x}/>
        </button>
      } else {
        <span class="badge">{crop.name}</span>
      }
    }
  </p>
}

view RestSelect(family: Family, saved: Rest) {
  live rest = Server.crops.set_rest.pending_for(family)?.rest else saved

  <select
    aria-label="Rest for {family.label}"
    value={@rest}
    on.change={Server.crops.set_rest(family, value)}
  >
    for length in 0..=longest_rest { <option value="{length}">{rest_label(length)}</option> }
  </select>
}

view KindPicker(crops: List<ListedCrop>) {
  var picked = ""

  <section>
    <h2>"Change a crop's kind"</h2>
    <div class="row">
      <label>
        "Listed crop"
        <select value={edit @picked}>
          <option value="">"Choose one"</option>
          for crop in crops { <option value={crop.name}>{crop.name}</option> }
        </select>
      </label>
      if crops.first_where(crop => crop.name == @picked) is some(crop) {
        <KindSelect crop={crop} key={crop.name}/>
      }
    </div>
  </section>
}

view KindSelect(crop: ListedCrop) {
  live kind = Server.crops.set_kind.pending_for(crop.name)?.kind else crop.kind

  <label>
    "Its kind"
    <select value={@kind} on.change={Server.crops.set_kind(crop.name, value)}>
      for choice in Kind.all { <option value={choice.name}>{choice.label}</option> }
    </select>
  </label>
}

view ListCropForm() {
  <section>
    <h2>"Is a crop missing?"</h2>
    <form class="row" on.submit={if await add_crop(form) { form.reset() }}>
      <Field label="Crop" name="crop" required autocomplete="off"/>
      <label>
        "Its family"
        <select name="family" required>
          <option value="">"Choose one"</option>
          for family in Family.all { <option value={family.name}>{family.label}</option> }
        </select>
      </label>
      <button>"Add crop"</button>
    </form>
  </section>
}

// Returns false if the coordinator thinks better of it.
fn add_crop(crop: Name, family: Family) -> Bool {
  needed = await Server.crops.refiling(crop, family)
  if needed is some(refiling) and not await confirm_refiling(crop.trim(), family, refiling) {
    return false
  }

  await Server.crops.add(crop, family, accepted: needed)
  true
}

fn confirm_refiling(crop: Text, family: Family, refiling: Refiling) -> Bool {
  from = refiling.from.map(other => other.noun()).join(" and ")
  await dialog.confirm(
    "Move {crop} from {from} to {family.noun()} in {refiling.bed_count.with_noun("bed", "beds")}?",
    detail: "Its plans and records will rest the soil from {family.noun()} instead, which can block other plans. Each will be listed with its bed as a correction of yours.",
    accept: "Move it",
    is_destructive: true,
  )
}

fn rest_label(rest: Int) -> Text {
  if rest == 0 { "No rest" } else { "Rest {rest.with_noun("year", "years")}" }
}
