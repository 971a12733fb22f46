// Planning crops, and recording what really grew.
import calls { Edit, Seen }
import unicode
import server/backend { Tx }
import ../share/status { Status }
import ../share/stays { Stay }
import ../share/years { Slot, years_ahead }
import ./beds { saved_bed }
import ./corrections
import ./crops
import ./entries { Entry }
import ./records { Name, Planting }
import ./state { Member, State }

pub data SavedEntry { id: Text, entry: Entry }

// `accepted` has the warnings that the member has read and agreed to go ahead with.
export mutation add(
  edit db: State,
  edit tx: Tx,
  slot: Slot,
  crop: Name,
  accepted: List<Text>,
  entry: Entry,
  stay: Stay = :more_years(0),
) -> Text {
  claim if (old db).author(old tx) returns caller {
    succeeds == should_add(old db, caller, slot, crop, entry.status, stay, accepted)
  }

  claim if succeeds {
    db.crop_at(result) is some(new)
      and (new.bed_id, new.year) == (slot.bed_id, slot.year)
      and unicode.name_key(new.crop) == unicode.name_key(crop)
      and (new.status, new.note, new.stay) == (entry.status, entry.note, stay)
  }

  member = db.author(tx)
  _ = saved_bed(db, slot.bed_id)
  (listed, family) = crops.find(db, crop)
    else fail calls.invalid("That crop isn't listed. Ask the coordinator to add it.")
  var added = Planting {
    bed_id: slot.bed_id,
    year: slot.year,
    crop: listed,
    family,
    status: entry.status,
    note: entry.note,
    grower_id: db.holder(slot.bed_id, slot.year),
    recorder_id: member.id,
    recorded_at: tx.now,
    stay,
  }

  id = tx.new_id()
  added.warned_of = db.plans_spoiled_by(member, id, added, [])
  db.refuse(member, db.addition_refusal(member, added))
  db.refuse(member, db.kind_refusal(added))
  last_year = member.this_year + years_ahead
  if slot.year > last_year {
    fail calls.invalid("Crops can only be added as far as {last_year}.")
  }

  if db.has_crop(member, slot, listed) {
    fail calls.invalid("This bed already has {listed} for {slot.year}.")
  }

  db.add_planting(member, id, added, accepted)
  corrections.list_addition(edit db, edit tx, member, added)
  id
}

// The rules would all hold if everything were refused, so this says just which crops are accepted.
spec fn should_add(
  db: State,
  member: Member,
  slot: Slot,
  crop: Str,
  status: Status,
  stay: Stay,
  accepted: [Text],
) -> Bool {
  Slot { bed_id, year } = slot
  if db.beds.row(bed_id) is none or year > member.this_year + years_ahead { return false }
  (listed, family) = crops.find(db, crop) else return false
  if not stays.suits(stay, db.kind_of(listed, family)) { return false }
  if status != :skipped and db.retirement_in(bed_id, year, stay) is not none { return false }
  is_theirs = db.assignments.row((bed_id, year)) == member.id and year >= member.this_year
  is_open = is_theirs and db.is_rested_for(bed_id, family, year)
  is_warned = db.is_warned(member, slot, none, family, stay, accepted)
  not db.has_crop(member, slot, listed) and match status {
    :skipped => is_theirs or member.is_coordinator
    :planned => is_open and is_warned
    else => (is_open or member.is_coordinator) and year <= member.this_year and is_warned
  }
}

export mutation change(
  edit db: State,
  edit tx: Tx,
  id: Text,
  accepted: List<Text>,
  typed: Edit<Entry>,
) -> Entry {
  claim if succeeds {
    (old db).crop_at(id) is some(was)
      and db.crop_at(id) is some(new)
      and (new.bed_id, new.year, new.crop, new.stay) == (was.bed_id, was.year, was.crop, was.stay)
      and (new.status, new.note) == (result.status, result.note)
  }

  // put_planting's own claims would hold whatever list it was passed.
  claim if (old db).author(old tx) returns caller and (old db).crop_at(id) is some(was) {
    state.blocks_no_plan_unwarned(old db, db, caller, was.bed_id, accepted)
      and state.plants_nothing_unwarned(old db, db, caller, accepted)
  }

  claim if succeeds and (old db).author(old tx) returns caller {
    state.strands_no_report(old db, db, caller.this_year)
  }

  claim if succeeds { state.lists_each_dropped_report(old db, db) }

  member = db.author(tx)
  saved = db.planting(member, id)
  entry = typed.over(Entry(saved))
  db.refuse(member, db.status_refusal(member, saved, entry.status))
  if entry == Entry(saved) { return entry }

  changed = with_entry(db, member, tx.now, id, saved, entry)
  db.put_planting(member, id, changed, accepted)
  is_undone = saved.status.was_planted and not entry.status.was_planted
  dropped = if is_undone { db.drop_reports(member, id, saved.year) } else { [] }
  corrections.list_change(edit db, edit tx, member, saved, changed, dropped)
  entry
}

// A crop that moves to another stage is recorded afresh, by this member and at this time.
fn with_entry(
  db: State,
  member: Member,
  now: Moment,
  id: Str,
  saved: Planting,
  entry: Entry,
) -> Planting {
  var changed = Planting { ..saved, status: entry.status, note: entry.note }
  if not saved.status.is_same_stage(entry.status) {
    changed.grower_id = db.holder(saved.bed_id, saved.year)
    changed.recorder_id = member.id
    changed.recorded_at = now
    changed.warned_of = db.plans_spoiled_by(member, id, changed, [])
  }

  changed
}

export mutation remove(edit db: State, edit tx: Tx, seen: Seen<SavedEntry>) {
  claim if succeeds { db.crop_at(seen.value.id) is none }

  (member, id) = (db.author(tx), seen.value.id)
  saved = db.planting(member, id)
  db.refuse(member, db.removal_refusal(member, saved))
  seen.check_unchanged(SavedEntry { id, entry: Entry(saved) })
  db.remove_planting(id)
  dropped = if saved.status.was_planted { db.drop_reports(member, id, saved.year) } else { [] }
  corrections.list_removal(edit db, edit tx, member, saved, dropped)
}
