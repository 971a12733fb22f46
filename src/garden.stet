// What members see of the garden.
import extra/text_order
import server/backend { Now, User }
import ../share/ground { Extent }
import ../share/years { Slot, Year }
import ./beds { saved_bed }
import ./landmarks { DrawnLandmark }
import ./plots { Plot }
import ./state { State }

pub data GardenMap {
  name: Text,
  extent: Extent,
  year: Year,
  this_year: Int,
  plots: List<Plot>,
  landmarks: List<DrawnLandmark>,
}

export query map(user: User, now: Now, db: State, asked_year: Year?) -> GardenMap {
  claim if succeeds {
    every plot in result.plots {
      plot.slot.year == result.year and plot.is_shaded_truly(db, db.viewer(user, now))
    }
  }

  member = db.viewer(user, now)
  year: Year = asked_year else member.this_year
  var plots = db.beds.all().keys().map(bed_id => Plot(db, member, Slot { bed_id, year }))
  plots.retain(
    plot => saved_bed(db, plot.slot.bed_id).is_in_use(year)
      or plot.crops.any(crop => crop.entry.status != :skipped)
  )
  sort_by_name(edit plots)
  GardenMap {
    name: db.garden.name,
    extent: db.garden.extent,
    year,
    this_year: member.this_year,
    plots,
    landmarks: landmarks.drawn(db),
  }
}

fn sort_by_name(edit shown: List<Plot>) {
  claim is_permutation(shown, old shown)

  text_order.sort_by(edit shown, plot => plot.name)
}
