// The coordinator sets the garden's name, its size and its time zone.
import calls { Edit }
import tzdata
import server/backend { Staff, Tx }
import ../share/ground { Area, Extent }
import ./records { Garden, Name }
import ./state { State }

pub data Settings { name: Name, extent: Extent, time_zone: Text }

fn Settings.new(garden: Garden) -> Settings {
  Settings { name: garden.name, extent: garden.extent, time_zone: garden.time_zone }
}

export query current(_: Staff, db: State) -> Settings { Settings(db.garden) }

export query time_zones(_: Staff) -> List<Text> { tzdata.names() }

export mutation change(_: Staff, edit db: State, edit tx: Tx, typed: Edit<Settings>) -> Settings {
  Settings { name, extent, time_zone } = typed.over(Settings(db.garden))
  if tzdata.load(time_zone) is none { fail calls.invalid("Choose a time zone from the list.") }

  for bed in db.beds.all().values() { check_fits(extent, bed.name, bed.area) }
  for landmark in db.landmarks.all().values() {
    check_fits(extent, landmark.sight.label, landmark.area)
  }

  (changed, this_year) = (Garden { name, extent, time_zone }, db.garden.year_at(tx.now))
  if changed.year_at(tx.now) < this_year {
    fail calls.invalid(
      "That would reopen {this_year - 1}. Change the time zone once {this_year} has begun there."
    )
  }

  db.garden = changed
  Settings(db.garden)
}

fn check_fits(extent: Extent, name: Str, area: Area) {
  if not extent.holds(area) {
    fail calls.invalid("{name} would be outside the garden. Move it first.")
  }
}
