// What a member may add to a plot.
import server/backend { Now, User }
import ../share/families { Family }
import ../share/status { Status }
import ../share/years { Slot }
import ./crops
import ./records { Planting }
import ./state { Member, State }

// `statuses` has those that the crop may be added with, so it's empty if it can't be added.
pub data Choice { crop: Text, family: Family, statuses: List<Status> }

export query for_plot(user: User, now: Now, db: State, slot: Slot) -> List<Choice> {
  member = db.viewer(user, now)
  Family.all.flat_map(family => {
    statuses =
      Status.all.filter(status => status != :skipped and may_add(db, member, slot, family, status))
    crops.in_family(db, family).map(crop => Choice { crop, family, statuses })
  })
}

fn may_add(db: State, member: Member, slot: Slot, family: Family, status: Status) -> Bool {
  Slot { bed_id, year } = slot
  trial = Planting {
    bed_id,
    year,
    crop: "Any crop",
    family,
    status,
    grower_id: none,
    recorder_id: member.id,
  }

  db.addition_refusal(member, trial) is none
}
