// Whatever the coordinator does to a bed's record that its gardener couldn't is listed with the
// bed.
import server/backend { Tx }
import ../share/years { Slot }
import ./records { Correction, Planting }
import ./rotation
import ./state { Member, State }

pub fn add(edit db: State, edit tx: Tx, slot: Slot, summary: Text) {
  correction = Correction { year: slot.year, summary, author_id: tx.user_id, made_at: tx.now }
  db.add_correction(slot.bed_id, tx.new_id(), correction)
}

pub fn add_if_needed(edit db: State, edit tx: Tx, member: Member, crop: Planting, summary: Text) {
  if not member.is_coordinator { return }
  history = db.history(member, crop.bed_id)
  blocker = rotation.blocker(history, crop.family, crop.year, db.rest_for(crop.family))
  breaks_rest = crop.status.was_planted and blocker is not none
  if breaks_rest or not db.tends(member, crop.bed_id, crop.year) {
    add(edit db, edit tx, Slot { bed_id: crop.bed_id, year: crop.year }, summary)
  }
}
