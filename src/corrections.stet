// Decides which changes a bed lists as corrections, and under which year. It lists whatever the
// coordinator does to its record that its gardener couldn't. It also lists each change that loses a
// record: erasing a grown crop, or rewriting one that another recorded.
//
// Each `list_` function is called once its change has been saved.
import server/backend { Tx }
import ../share/families { Family }
import ../share/stays { Stay }
import ../share/years { Slot, Year }
import ./account
import ./correction_wording {
  DroppedReport, describe_addition, describe_change, describe_new_gardener, describe_refiling,
  describe_removal, describe_report, describe_stay_change,
}
import ./entries { Entry }
import ./records { Planting }
import ./rest/rotation
import ./state { Member, State }

pub fn list_addition(edit db: State, edit tx: Tx, member: Member, added: Planting) {
  if acts_as_coordinator(db, member, added) {
    db.add_correction(edit tx, added.slot(), describe_addition(added))
  }
}

pub fn list_change(
  edit db: State,
  edit tx: Tx,
  member: Member,
  saved: Planting,
  changed: Planting,
  dropped: [DroppedReport],
) {
  claim db.has_same_rests(old db)
  claim if saved.status.was_planted and not changed.status.was_planted {
    every lost in dropped { state.lists_report(old db, db, saved, lost.report) }
  }

  loses_record =
    saved.status.was_planted and (not changed.status.was_planted or saved.recorder_id != member.id)
  if loses_record or acts_as_coordinator(db, member, changed) {
    db.add_correction(edit tx, saved.slot(), describe_change(saved, Entry(changed), dropped))
  }
}

pub fn list_removal(
  edit db: State,
  edit tx: Tx,
  member: Member,
  saved: Planting,
  dropped: [DroppedReport],
) {
  if saved.status.was_planted or acts_as_coordinator(db, member, saved) {
    db.add_correction(edit tx, saved.slot(), describe_removal(saved, dropped))
  }
}

fn acts_as_coordinator(db: State, member: Member, crop: Planting) -> Bool {
  claim result
    == (member.is_coordinator
      and (not db.tends(member, crop.bed_id, crop.year)
        or (crop.status.was_planted and not db.is_rested_for(crop.bed_id, crop.family, crop.year))))

  if not member.is_coordinator { return false }
  soil = db.soil(member, crop.bed_id)
  blocker = rotation.blocker(soil, crop.family, crop.year, db.rest_for(crop.family))
  breaks_rest = crop.status.was_planted and blocker is not none
  breaks_rest or not db.tends(member, crop.bed_id, crop.year)
}

// A new entry for one of a crop's later years.
pub data Reporting { crop: Planting, year: Year, was: Entry, now: Entry, recorder_id: Text }

pub fn list_report(edit db: State, edit tx: Tx, member: Member, reporting: Reporting) {
  Reporting { crop, year, was, now, recorder_id } = reporting
  if recorder_id != member.id or not db.tends(member, crop.bed_id, year) {
    db.add_correction(edit tx, Slot { bed_id: crop.bed_id, year }, describe_report(crop, was, now))
  }
}

pub fn list_stay_change(
  edit db: State,
  edit tx: Tx,
  member: Member,
  saved: Planting,
  stay: Stay,
  dropped: [DroppedReport],
) {
  claim if not stay.lasts_into(saved.year, member.this_year) {
    every lost in dropped { state.lists_report(old db, db, saved, lost.report) }
  }

  year = year_to_list_stay(db, member, saved, stay) else return
  summary = describe_stay_change(saved, stay, dropped)
  db.add_correction(edit tx, Slot { bed_id: saved.bed_id, year }, summary)
}

// Returns the year that a change of stay is listed under, if it's listed. Only the coordinator can
// change which finished years a crop stood in, or drop a report by it.
pub fn year_to_list_stay(db: State, member: Member, crop: Planting, stay: Stay) -> Int? {
  if db.gardeners_stay_refusal(member, crop, stay) is not none { return crop.year }
  is_anothers = crop.status.was_planted and crop.recorder_id != member.id
  if is_anothers { max(Int(crop.year), member.this_year) } else { none }
}

pub fn list_refiling(edit db: State, edit tx: Tx, saved: Planting, family: Family) {
  db.add_correction(edit tx, saved.slot(), describe_refiling(saved, family))
}

// In a year that's still open, the bed has only changed hands.
pub fn list_assignment(
  edit db: State,
  edit tx: Tx,
  slot: Slot,
  old_id: Text?,
  new_id: Text?,
  is_finished: Bool,
) {
  if not is_finished or new_id == old_id { return }
  old_name = old_id.map(id => account.name_of(db, id))
  new_name = new_id.map(id => account.name_of(db, id))
  db.add_correction(edit tx, slot, describe_new_gardener(old_name, new_name))
}
