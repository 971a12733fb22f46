// A gardener's own beds, over the years that they're planning.
import extra/text_order
import server/backend { Now, User }
import ../share/years { Slot }
import ./plots { Plot }
import ./state { Member, State }

// The plots run from last year to the one after the gardener's last, to show who comes before and
// after.
pub data OwnBed { key id: Text, name: Text, plots: List<Plot> }
pub data OwnBeds { this_year: Int, beds: List<OwnBed> }

export query list(user: User, now: Now, db: State) -> OwnBeds {
  member = db.viewer(user, now)
  slots = tended_slots(db, member)
  var beds = List<OwnBed>()
  for row in db.beds.all() {
    last_year =
      slots.filter(slot => slot.bed_id == row.key()).map(slot => Int(slot.year)).max() else continue
    shown = plots.over_years(db, member, row.key(), member.this_year - 1, last_year + 1)
    beds.push(OwnBed { id: row.key(), name: row.value().name, plots: shown })
  }

  text_order.sort_by(edit beds, bed => bed.name)

  // The beds that are theirs soonest come first.
  beds.sort_by(bed => bed.plots.find_where(plot => plot.is_tended) else 0)
  OwnBeds { this_year: member.this_year, beds }
}

export query blocked_plan_count(user: User, now: Now, db: State) -> Int {
  member = db.viewer(user, now)
  crops = tended_slots(db, member).flat_map(slot => Plot(db, member, slot).crops)
  crops.count(crop => crop.since is none and crop.flag is some(:blocked))
}

fn tended_slots(db: State, member: Member) -> List<Slot> {
  tended = db.assignments.all().keys().filter(((bed_id, year)) => db.tends(member, bed_id, year))
  tended.map(((bed_id, year)) => Slot { bed_id, year })
}
