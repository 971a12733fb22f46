// A bed lists whatever the coordinator does to its record that its gardener couldn't. It also lists
// each change that loses a record: erasing a grown crop, or rewriting one that another recorded.
import server/backend { Tx }
import ./records { Planting }
import ./rest/rotation
import ./state { Member, State }

pub fn add_if_needed(
  edit db: State,
  edit tx: Tx,
  member: Member,
  crop: Planting,
  summary: Text,
  loses_record: Bool,
) {
  if loses_record or acts_as_coordinator(db, member, crop) {
    db.add_correction(edit tx, crop.slot(), summary)
  }
}

fn acts_as_coordinator(db: State, member: Member, crop: Planting) -> Bool {
  claim result
    == (member.is_coordinator
      and (not db.tends(member, crop.bed_id, crop.year)
        or (crop.status.was_planted and not db.is_rested_for(crop.bed_id, crop.family, crop.year))))

  if not member.is_coordinator { return false }
  soil = db.soil(member, crop.bed_id)
  blocker = rotation.blocker(soil, crop.family, crop.year, db.rest_for(crop.family))
  breaks_rest = crop.status.was_planted and blocker is not none
  breaks_rest or not db.tends(member, crop.bed_id, crop.year)
}
