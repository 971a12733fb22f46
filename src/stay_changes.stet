// Clearing a crop, keeping it for longer, and correcting how long it stood.
import calls { Seen }
import server/backend { Tx }
import ../share/stays { Stay }
import ./corrections
import ./records { Planting }
import ./state { State }

pub data SavedStay { id: Text, stay: Stay }

// `accepted` has the warnings that the member has read and agreed to go ahead with.
export mutation change(
  edit db: State,
  edit tx: Tx,
  seen: Seen<SavedStay>,
  stay: Stay,
  accepted: List<Text>,
) {
  claim if succeeds {
    (old db).crop_at(seen.value.id) is some(was)
      and db.crop_at(seen.value.id) is some(new)
      and new == Planting { ..was, stay, warned_of: new.warned_of }
  }

  // put_planting's own claims would hold whatever list it was passed.
  claim if (old db).author(old tx) returns caller and (old db).crop_at(seen.value.id) is some(was) {
    state.blocks_no_plan_unwarned(old db, db, caller, was.bed_id, accepted)
      and state.plants_nothing_unwarned(old db, db, caller, accepted)
  }

  claim if succeeds and (old db).author(old tx) returns caller {
    state.strands_no_report(old db, db, caller.this_year)
  }

  claim if succeeds { state.lists_each_dropped_report(old db, db) }

  (member, id) = (db.author(tx), seen.value.id)
  saved = db.planting(member, id)
  seen.check_unchanged(SavedStay { id, stay: saved.stay })
  if stay == saved.stay { return }
  db.refuse(member, db.stay_refusal(member, saved, stay))

  var changed = Planting { ..saved, stay }
  if saved.status.was_planted and stay.is_longer_than(saved.stay) {
    changed.warned_of = db.plans_spoiled_by(member, id, changed, saved.warned_of)
  }

  db.put_planting(member, id, changed, accepted)
  spec put = db
  dropped = if changed.last_year() is some(last) { db.drop_reports(member, id, last) } else { [] }
  corrections.list_stay_change(edit db, edit tx, member, saved, stay, dropped)

  // This shows that listing the change blocks no plan.
  proof state.soils_alike(put, db)
}
