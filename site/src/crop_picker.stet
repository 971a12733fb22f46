// The list that a gardener picks a crop from, with the families that the bed is open to first.
import text_search
import widgets/combobox { Combobox }
import ../../share/families { Family }
import ../../src/choices { Choice }
import ../../src/plots { Plot }
import ./family_dot { FamilyDot }
import ./shading

pub view CropPicker(plot: Plot, offered: List<Choice>, on.pick: Text) {
  var search = ""
  live matches = find(offered, @search.trim())
    .filter(choice => not plot.crops.any(crop => crop.since is none and crop.name == choice.crop))
    .sorted_by(choice => Int(shading.shade_of(shading.outlook_for(plot, choice.family))))

  <div class="crop-picker">
    <Combobox
      aria-label="Find a crop"
      placeholder="Find a crop"
      autofocus
      mode={:always_open}
      text={@search}
      options={@matches}
      disabled={@matches.filter(choice => choice.statuses.is_empty())}
      no_options="Nothing else matches. The coordinator can add a crop that's missing."
      on.input={@search = value}
      on.pick={on.pick(value.crop)}
    >
      view heading(choice, position) {
        if @matches.get(position - 1)?.family != choice.family {
          <FamilyHeading plot={plot} family={choice.family}/>
        }
      }
      view row(choice) { {choice.crop} }
    </Combobox>
  </div>
}

// Returns only the closest kind of match, since Enter picks the first that the bed is open to.
// Otherwise "potatoes" could pick sweet potatoes, and "mint" would pick basil, from the mint
// family.
fn find(offered: [Choice], search: Str) -> List<Choice> {
  by_crop = offered.filter(choice => text_search.contains(choice.crop, search))
  by_whole_name = by_crop.filter(choice => text_search.contains(search, choice.crop))
  if not by_whole_name.is_empty() { return by_whole_name }
  if not by_crop.is_empty() { return by_crop }
  offered.filter(choice => text_search.contains(choice.family.label, search))
}

view FamilyHeading(plot: Plot, family: Family) {
  live outlook = shading.outlook_for(plot, family)
  live shade = shading.shade_of(@outlook)

  <div class="family-heading">
    <strong><FamilyDot family={family}/>{family.label}</strong>
    <span class="badge" class.success={@shade is :open} class.warning={@shade is :spoils}>
      {shading.caption(@outlook)}
    </span>
  </div>
}
