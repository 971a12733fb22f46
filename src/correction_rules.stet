// The rules for what a bed lists as a correction. Like those in planting_rules.stet, they're
// written apart from the code that they check.
part of state

fn keep_rules_of_corrections(before: State, after: State, edit tx: saved_state.Tx) {
  this_year = before.garden.year_at(tx.now)

  crops_listed = touches_only(
    before,
    after,
    crop => crop.year >= this_year or has_new_correction(before, after, crop.bed_id, crop.year),
  )
  holders_listed = after.assignments.all_changes(before.assignments, (slot, _, _) => {
    (bed_id, year) = slot
    year >= this_year
      or not after.beds.has(bed_id)
      or has_new_correction(before, after, bed_id, year)
  })

  kept_years_listed =
    tx.keeps_rule("each change to a finished year is listed", crops_listed and holders_listed)
  proved require kept_years_listed

  others_listed = touches_only(
    before,
    after,
    crop => is_holder(before, tx, crop)
      or has_new_correction(before, after, crop.bed_id, crop.year),
  )
  kept_others_listed = tx.keeps_rule("each change to someone else's bed is listed", others_listed)
  proved require kept_others_listed

  breaks_listed = commits_only(
    before,
    after,
    crop => has_new_correction(before, after, crop.bed_id, crop.year) or after.has_rested_for(crop),
  )
  kept_breaks_listed = tx.keeps_rule("each record that breaks a rest is listed", breaks_listed)
  proved require kept_breaks_listed

  are_signed = after.corrections.all_changes(before.corrections, (_, _, new_correction) => {
    correction = new_correction else return true
    signature = correction.signature else return false
    correction.author_id == tx.user_id
      and correction.made_at == tx.now
      and signature.name == (before.names.get(tx.user_id) else "")
      and signature.role == roles.with_rank(tx.role)
  })

  kept_signed = tx.keeps_rule("a correction says who made it, and when", are_signed)
  proved require kept_signed

  in_own_plots = after.corrections.all_changes(before.corrections, (key, _, new_correction) => {
    year = new_correction?.year else return true
    tx.role >= Role.gardener.rank()
      and before.assignments.get((key.0, year)) == tx.user_id
      and year >= this_year
  })

  kept_own_plots = tx.keeps_rule(
    "a gardener corrects only their own bed, in a year that isn't finished",
    tx.role >= Role.coordinator.rank() or in_own_plots,
  )
  proved require kept_own_plots

  are_fixed = after.corrections.all_old_rows(before.corrections, _ => false)
  kept_corrections = tx.keeps_rule("a correction stays listed for good", are_fixed)
  proved require kept_corrections
}

// What the record of a grown crop said isn't lost, whoever changes it.
fn keep_rules_of_traces(before: State, after: State, edit tx: saved_state.Tx) {
  erasures_listed = after.plantings.all_changes(before.plantings, (_, old_crop, new_crop) => {
    was = old_crop else return true
    not was.status.was_planted
      or (new_crop is some(now) and is_at_same_stage(was, now))
      or (is_quoted(before, after, was, was.year, was.status.label)
        and is_quoted(before, after, was, was.year, was.note))
  })

  kept_erasures =
    tx.keeps_rule("erasing a grown crop lists its result and its note", erasures_listed)
  proved require kept_erasures

  rewrites_listed = after.plantings.all_changes(before.plantings, (_, old_crop, new_crop) => {
    was = old_crop else return true
    now = new_crop else return true
    if not was.status.was_planted or was.recorder_id == tx.user_id or now == was { return true }
    if is_only_a_new_stay(was, now) { return true }
    has_new_correction(before, after, was.bed_id, was.year)
      and is_kept_or_quoted(before, after, was, was.year, was.status.label, now.status.label)
      and is_kept_or_quoted(before, after, was, was.year, was.note, now.note)
  })

  kept_rewrites =
    tx.keeps_rule("rewriting someone else's record lists it before and after", rewrites_listed)
  proved require kept_rewrites
}

fn is_kept_or_quoted(
  before: State,
  after: State,
  crop: Planting,
  year: Int,
  was: Str,
  now: Str,
) -> Bool {
  was == now
    or (is_quoted(before, after, crop, year, was) and is_quoted(before, after, crop, year, now))
}

// Whether a new correction to the crop's bed in `year` names it, and has these words in full.
fn is_quoted(before: State, after: State, crop: Planting, year: Int, words: Str) -> Bool {
  claim result == any key: (Text, Text) {
    key.0 == crop.bed_id
      and before.corrections.row(key) is none
      and after.corrections.row(key) is some(listed)
      and listed.year == year
      and listed.summary.contains(crop.crop)
      and listed.summary.contains(words)
  }

  after.corrections.all()
    .under(crop.bed_id)
    .keys()
    .any(
      key => not before.corrections.has(key)
        and after.corrections.get(key) is some(listed)
        and listed.year == year
        and listed.summary.contains(crop.crop)
        and listed.summary.contains(words)
    )
}

fn has_new_correction(before: State, after: State, bed_id: Str, year: Int) -> Bool {
  claim result == any key: (Text, Text) {
    key.0 == bed_id
      and before.corrections.row(key) is none
      and after.corrections.row(key)?.year == year
  }

  after.corrections.all()
    .under(bed_id)
    .keys()
    .any(key => not before.corrections.has(key) and after.corrections.get(key)?.year == year)
}
