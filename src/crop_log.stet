// Every crop of every bed, for searching.
import fields
import server/backend { Now, User }
import ./account
import ./plots
import ./records { Planting }
import ./rotation
import ./state { Member, State }

// Each field is the text that the table shows, sorts and filters by.
pub data LoggedCrop {
  bed_id: Text,
  bed: Text,
  year: Text,
  crop: Text,
  family: Text,
  gardener: Text,
  status: Text,
  note: Text,
}

pub LoggedCrop is fields.Fields

export query list(user: User, now: Now, db: State) -> List<LoggedCrop> {
  member = db.viewer(user, now)
  var logged = List<LoggedCrop>()
  for bed in db.beds.all() {
    history = db.history(member, bed.key())
    logged.append(history.map(crop => LoggedCrop {
      bed_id: bed.key(),
      bed: bed.value().name,
      year: "{crop.year}",
      crop: crop.crop,
      family: crop.family.label,
      gardener: crop.grower_id.map(id => account.name_of(db, id)) else "",
      status: status_label(db, member, history, crop),
      note: crop.note,
    }))
  }

  logged
}

fn status_label(db: State, member: Member, history: [Planting], crop: Planting) -> Text {
  blocker = rotation.blocker(history, crop.family, crop.year, db.rest_for(crop.family))
  flag = plots.flag_for(
    crop.status,
    has_clash: blocker is not none,
    is_finished: crop.year < member.this_year,
  )
  flag?.label else crop.status.label
}
