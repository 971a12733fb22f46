// The rules for who changes a bed's crops, in which years, and in whose name. access.stet gives the
// refusals that people see, and is written separately, so that a slip there fails the proofs here.
part of state

fn keep_rules_of_tenure(before: State, after: State, edit tx: saved_state.Tx) {
  is_coordinator = tx.role >= Role.coordinator.rank()
  this_year = before.garden.year_at(tx.now)

  in_own_beds = touches_only(before, after, crop => is_holder(before, tx, crop))
  kept_own_beds = tx.keeps_rule(
    "a gardener changes only a bed that's theirs for that year",
    is_coordinator or in_own_beds,
  )
  proved require kept_own_beds

  in_open_years = touches_only(before, after, crop => crop.year >= this_year)
  kept_finished_years =
    tx.keeps_rule("only the coordinator corrects a finished year", is_coordinator or in_open_years)
  proved require kept_finished_years

  stays_finished = after.garden.year_at(tx.now) >= this_year
  kept_finished = tx.keeps_rule("a finished year isn't reopened", stays_finished)
  proved require kept_finished

  own_plans = commits_only(
    before,
    after,
    crop => crop.status != :planned or (is_holder(before, tx, crop) and crop.year >= this_year),
  )
  kept_own_plans = tx.keeps_rule("even the coordinator plans only their own beds", own_plans)
  proved require kept_own_plans

  erases_own = after.plantings.all_changes(before.plantings, (_, old_crop, new_crop) => {
    was = old_crop else return true
    not was.status.was_planted
      or was.recorder_id == tx.user_id
      or (new_crop is some(now)
        and now.status.was_planted
        and is_same_crop(was, now)
        and now.recorder_id == was.recorder_id)
  })

  kept_records = tx.keeps_rule(
    "a gardener can't erase a crop that someone else recorded",
    is_coordinator or erases_own,
  )
  proved require kept_records
}

fn keep_rules_of_calendar(before: State, after: State, edit tx: saved_state.Tx) {
  this_year = before.garden.year_at(tx.now)

  // A warning names a plan by its crop and its year, so those have to tell it from the bed's
  // others.
  once_a_year = after.plantings.all_changes(before.plantings, (_, old_crop, new_crop) => {
    now = new_crop else return true
    (old_crop is some(was) and is_same_crop(was, now)) or after.times_in_plot(now) == 1
  })

  tx.guard_rule("a bed lists each crop once a year", once_a_year)

  not_early =
    commits_only(before, after, crop => not crop.status.was_planted or crop.year <= this_year)
  kept_calendar = tx.keeps_rule("nothing has grown in a year that hasn't begun", not_early)
  proved require kept_calendar

  in_sight = after.plantings.all_new_values(
    before.plantings,
    crop => crop.year,
    year => year <= this_year + years_ahead,
  )
  kept_horizon = tx.keeps_rule("no crop is added more than four years ahead", in_sight)
  proved require kept_horizon
}

// The rules of tenure trust a crop's recorder, and every bed's history names its grower.
fn keep_rules_of_credit(before: State, after: State, edit tx: saved_state.Tx) {
  this_year = before.garden.year_at(tx.now)

  true_recorders = after.plantings.all_changes(before.plantings, (_, old_crop, new_crop) => {
    now = new_crop else return true
    if old_crop is some(was) and is_at_same_stage(was, now) {
      now.recorder_id == was.recorder_id
    } else {
      now.recorder_id == tx.user_id
    }
  })

  kept_recorders =
    tx.keeps_rule("a crop's recorder is whoever brought it to its stage", true_recorders)
  proved require kept_recorders

  true_growers = after.plantings.all_changes(before.plantings, (_, old_crop, new_crop) => {
    now = new_crop else return true
    holder_id = after.assignments.get((now.bed_id, now.year))
    if old_crop is some(was) and is_at_same_stage(was, now) {
      follows_correction = now.year < this_year
        and was.grower_id == before.assignments.get((now.bed_id, now.year))
        and now.grower_id == holder_id
      now.grower_id == was.grower_id or follows_correction
    } else {
      now.grower_id == holder_id
    }
  })

  kept_growers = tx.keeps_rule("a crop's grower is whoever had the bed", true_growers)
  proved require kept_growers
}

// Tests each crop that was added, edited or removed, both as it was and as it is. A new stay leaves
// the crop's first year alone, and has rules of its own.
inline fn touches_only(before: State, after: State, is_fine: fn(Planting) -> Bool) -> Bool {
  after.plantings.all_changes(before.plantings, (_, old_crop, new_crop) => {
    if old_crop is some(was) {
      if new_crop is some(now) and is_only_a_new_stay(was, now) { return true }
      if not is_fine(was) { return false }
    }

    is_fine(new_crop else return true)
  })
}

// Tests each crop that has just been planned or put in the ground. That leaves out a new note, or
// news of how a planted crop did.
inline fn commits_only(before: State, after: State, is_fine: fn(Planting) -> Bool) -> Bool {
  after.plantings.all_changes(before.plantings, (_, old_crop, new_crop) => {
    now = new_crop else return true
    is_as_before = old_crop is some(was) and is_at_same_stage(was, now)
    now.status == :skipped or is_as_before or is_fine(now)
  })
}

// This leaves out the family, which follows the list, and has a rule of its own.
fn is_same_crop(a: Planting, b: Planting) -> Bool {
  a.bed_id == b.bed_id and a.year == b.year and a.crop == b.crop
}

fn is_at_same_stage(was: Planting, now: Planting) -> Bool {
  is_same_crop(was, now)
    and (was.status == now.status or (was.status.was_planted and now.status.was_planted))
}

fn is_only_a_new_stay(was: Planting, now: Planting) -> Bool {
  was.stay != now.stay and now == Planting { ..was, stay: now.stay, warned_of: now.warned_of }
}

fn is_holder(db: State, tx: saved_state.Tx, crop: Planting) -> Bool {
  holds(db, tx, crop.bed_id, crop.year)
}

fn holds(db: State, tx: saved_state.Tx, bed_id: Str, year: Int) -> Bool {
  tx.role >= Role.gardener.rank() and db.assignments.get((bed_id, year)) == tx.user_id
}

fn State.times_in_plot(self, crop: Planting) -> Int {
  name = unicode.name_key(crop.crop)
  @look_up_own_crops(crop.bed_id)
    .count(other => other.year == crop.year and unicode.name_key(other.crop) == name)
}
