// Clearing a crop, keeping it for longer, and correcting how long it stood.
import calls { Seen }
import server/backend { Tx }
import ../share/stays { Stay }
import ../share/years { Slot }
import ./correction_wording { describe_stay }
import ./records { Planting }
import ./state { Member, State }

pub data SavedStay { id: Text, stay: Stay }

// `accepted` has the warnings that the member has read and agreed to go ahead with.
export mutation change(
  edit db: State,
  edit tx: Tx,
  seen: Seen<SavedStay>,
  stay: Stay,
  accepted: List<Text>,
) {
  claim if succeeds {
    (old db).crop_at(seen.value.id) is some(was)
      and db.crop_at(seen.value.id) is some(new)
      and new == Planting { ..was, stay, warned_of: new.warned_of }
  }

  // put_planting's own claims would hold whatever list it was passed.
  claim if (old db).author(old tx) returns caller and (old db).crop_at(seen.value.id) is some(was) {
    state.blocks_no_plan_unwarned(old db, db, caller, was.bed_id, accepted)
      and state.plants_nothing_unwarned(old db, db, caller, accepted)
  }

  (member, id) = (db.author(tx), seen.value.id)
  saved = db.planting(member, id)
  seen.check_unchanged(SavedStay { id, stay: saved.stay })
  if stay == saved.stay { return }
  db.refuse(member, db.stay_refusal(member, saved, stay))

  var changed = Planting { ..saved, stay }
  if saved.status.was_planted and stay.is_longer_than(saved.stay) {
    changed.warned_of = db.plans_spoiled_by(member, id, changed, saved.warned_of)
  }

  listed_in = year_of_correction(db, member, saved, stay)
  db.put_planting(member, id, changed, accepted)
  if listed_in is some(year) {
    var summary = describe_stay(saved, stay)
    if changed.last_year() is some(last) { summary = db.drop_reports(member, id, last, summary) }
    db.add_correction(edit tx, Slot { bed_id: saved.bed_id, year }, summary)
  }
}

// Returns the year that the change is listed under, if it's listed. Only the coordinator can change
// which finished years a crop stood in, or drop a report by it.
pub fn year_of_correction(db: State, member: Member, crop: Planting, stay: Stay) -> Int? {
  if db.gardeners_stay_refusal(member, crop, stay) is not none { return crop.year }
  is_anothers = crop.status.was_planted and crop.recorder_id != member.id
  if is_anothers { max(Int(crop.year), member.this_year) } else { none }
}
