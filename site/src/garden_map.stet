// The map of the beds, which shows their crops or else which are open to a family.
import icons { Icon }
import extra/zoomable { Zoom, Zoomable }
import ../../share/families { Family }
import ../../src/garden { GardenMap }
import ../../src/plots { Plot }
import ./crop_name { CropName }
import ./family_dot { FamilyDot }
import ./ground_view { Ground, Patch }
import ./shading { Shade }
import ./sight_label { SightLabel }

pub view MapView(garden: GardenMap, family: Family?, edit selected_id: Text?) {
  var zoom = Zoom()

  <Zoomable class="map" label="Map of the garden" most={4.0} zoom={edit @zoom}>
    <div class="scroller" class.zoomed={@zoom.scale > 1.0}>
      <Ground class="drawing" extent={garden.extent}>
        for landmark in garden.landmarks {
          <Patch area={landmark.area}>
            <div class="landmark sight-{landmark.sight.name}">
              <SightLabel sight={landmark.sight}/>
            </div>
          </Patch>
        }
        for plot in garden.plots {
          <Patch area={plot.area}>
            <BedTile
              plot={plot}
              family={family}
              aria-pressed={@selected_id == plot.slot.bed_id}
              on.click={@selected_id = plot.slot.bed_id}
            />
          </Patch>
        }
      </Ground>
    </div>
  </Zoomable>
  <ul class="legend row muted" aria-label="Legend">
    <li><span class="swatch mine"></span>"Your beds"</li>
    if family is not none {
      for shade in Shade.all {
        <li><span class="swatch shade-{shade.name}"></span>{shade.label}</li>
      }
    } else {
      <li><span class="swatch planted"></span>"Planted"</li>
      <li><span class="swatch planned"></span>"Planned"</li>
    }
  </ul>
}

view BedTile(plot: Plot, family: Family?, ...button) {
  live outlook = family.map(chosen => shading.outlook_for(plot, chosen))
  live shade = @outlook.map(shading.shade_of)

  <button
    class="plain bed"
    class.mine={plot.is_mine}
    class.shade-open={@shade is some(:open)}
    class.shade-spoils={@shade is some(:spoils)}
    class.shade-resting={@shade is some(:resting)}
    ...
  >
    <span class="heading">
      <strong>{plot.name}</strong>
      <span>
        if plot.is_mine { "You" } else { {plot.gardener else "Unassigned"} }
      </span>
    </span>
    if @outlook is some(outlook) {
      <span class="verdict">{shading.caption(outlook)}</span>
    } else {
      <span class="crops" class.crowded={plot.crops.size > 3}>
        for crop in plot.crops if crop.entry.status != :skipped {
          <span class.planned={crop.entry.status == :planned} style.--family={crop.family.color}>
            if crop.flag is some(:blocked) { <Icon name={icons.triangle_alert}/> }
            <CropName crop={crop}/>
          </span>
        }
      </span>
    }
  </button>
}

pub view FamilyPicker(plots: List<Plot>, edit chosen: Family?) {
  <div class="picker" role="group" aria-label="Shade the beds that are open to a family">
    for family in Family.all {
      open_beds = plots.count(plot => shading.outlook_for(plot, family).resting is none)
      <button
        class="small"
        aria-label="{family.label}, open in {open_beds.with_noun("bed", "beds")}"
        aria-pressed={@chosen == family}
        on.click={@chosen = if @chosen == family { none } else { family }}
      >
        <span><FamilyDot family={family}/>{family.label}</span>
        <span class="count">"{open_beds}"</span>
      </button>
    }
  </div>
}
