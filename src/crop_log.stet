// Every crop of every bed, for searching. A crop has a row for each year that it has stood so far.
import fields
import server/backend { Now, User }
import ./account
import ./likeness
import ./plots { flag_of }
import ./reports
import ./state { State }

// Each field is the text that the table shows, sorts and filters by.
pub data LoggedCrop {
  bed_id: Text,
  bed: Text,
  year: Text,
  crop: Text,
  family: Text,
  gardener: Text,
  status: Text,
  note: Text,
}

pub LoggedCrop is fields.Fields

export query list(user: User, now: Now, db: State) -> List<LoggedCrop> {
  member = db.viewer(user, now)
  var logged = List<LoggedCrop>()
  for bed in db.beds.all() {
    soil = db.soil(member, bed.key())
    for id in db.own_crop_ids(member, bed.key()) {
      crop = db.planting(member, id)
      flag = flag_of(db, member, soil, crop)
      gardener = crop.grower_id.map(grower_id => likeness.visible(account.name_of(db, grower_id)))
      for year in Int(crop.year)..=max(crop.year, member.this_year) {
        if year > crop.year and not crop.stands_in(year) { break }
        entry = reports.entry_in(db, member, id, crop, year)
        logged.push(LoggedCrop {
          bed_id: bed.key(),
          bed: bed.value().name,
          year: "{year}",
          crop: if year == crop.year { crop.crop } else { "{crop.crop} since {crop.year}" },
          family: crop.family.label,
          gardener: copy gardener else "",
          status: flag?.label else entry.status.label,
          note: entry.note,
        })
      }
    }
  }

  logged
}
