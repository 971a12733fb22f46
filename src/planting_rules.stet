// The rules for every change to a bed's crops. access.stet gives the refusals that people see, and
// is written separately, so that a slip there fails the proofs here.
part of state

fn keep_rules_of_tenure(before: State, after: State, edit tx: saved_state.Tx) {
  is_coordinator = tx.role >= Role.coordinator.rank()
  this_year = before.garden.year_at(tx.now)

  in_own_beds = touches_only(before, after, crop => is_holder(before, tx, crop))
  kept_own_beds = tx.keeps_rule(
    "a gardener changes only a bed that's theirs for that year",
    is_coordinator or in_own_beds,
  )
  proved require kept_own_beds

  in_open_years = touches_only(before, after, crop => crop.year >= this_year)
  kept_finished_years =
    tx.keeps_rule("only the coordinator corrects a finished year", is_coordinator or in_open_years)
  proved require kept_finished_years

  stays_finished = after.garden.year_at(tx.now) >= this_year
  kept_finished = tx.keeps_rule("a finished year isn't reopened", stays_finished)
  proved require kept_finished

  own_plans = commits_only(
    before,
    after,
    crop => crop.status != :planned or (is_holder(before, tx, crop) and crop.year >= this_year),
  )
  kept_own_plans = tx.keeps_rule("even the coordinator plans only their own beds", own_plans)
  proved require kept_own_plans

  erases_own = after.plantings.all_changes(before.plantings, (_, old_crop, new_crop) => {
    was = old_crop else return true
    not was.status.was_planted
      or was.recorder_id == tx.user_id
      or (new_crop is some(now)
        and now.status.was_planted
        and is_same_crop(was, now)
        and now.recorder_id == was.recorder_id)
  })

  kept_records = tx.keeps_rule(
    "a gardener can't erase a crop that someone else recorded",
    is_coordinator or erases_own,
  )
  proved require kept_records
}

fn keep_rules_of_soil(before: State, after: State, edit tx: saved_state.Tx) {
  is_coordinator = tx.role >= Role.coordinator.rank()
  this_year = before.garden.year_at(tx.now)

  in_rested_beds = commits_only(
    before,
    after,
    crop => (is_coordinator and crop.status.was_planted) or after.has_rested_for(crop),
  )
  kept_rest =
    tx.keeps_rule("a resting bed takes only the coordinator's record of what grew", in_rested_beds)
  proved require kept_rest

  // Otherwise a bed could lose a rest, or have a plan blocked with no warning.
  same_sources = after.splits.all_changes(
    before.splits,
    (key, _, _) => not before.beds.has(key.0) or not after.beds.has(key.0),
  )
  same_crops = after.inherited.all_changes(before.inherited, (key, _, new_stay) => {
    (bed_id, id) = key
    not before.beds.has(bed_id)
      or not after.beds.has(bed_id)
      or (new_stay is none and not after.plantings.has(id))
  })

  kept_inherited =
    tx.keeps_rule("which crops a bed inherits is settled as it's made", same_sources and same_crops)
  proved require kept_inherited

  true_spoilers = after.plantings.all_changes(before.plantings, (id, old_crop, new_crop) => {
    now = new_crop else return true
    if old_crop is some(was) and is_at_same_stage(was, now) {
      now.recorded_at == was.recorded_at
        and if now.status.was_planted and now.stay.is_longer_than(was.stay) {
          before.names_its_warnings(id, now, was.warned_of, this_year)
        } else {
          now.warned_of == was.warned_of
        }
    } else {
      now.recorded_at == tx.now
        and (not now.status.was_planted or before.names_its_warnings(id, now, [], this_year))
    }
  })

  kept_spoilers =
    tx.keeps_rule("a crop spoils just the plans that its recorder was warned of", true_spoilers)
  proved require kept_spoilers

  in_true_families = after.plantings.all_changes(before.plantings, (_, old_crop, new_crop) => {
    now = new_crop else return true
    if old_crop is some(was) and was.crop == now.crop {
      was.family == now.family or (is_coordinator and after.has_added(now.crop, now.family))
    } else {
      before.is_listed(now.crop, now.family)
    }
  })

  kept_families =
    tx.keeps_rule("a crop's family is the one that it's listed under", in_true_families)
  proved require kept_families

  beds_follow_list = after.added_crops.all_changes(
    before.added_crops,
    (crop, _, family) => after.misfiled_ids(crop, family else return true).is_empty(),
  )
  kept_listing =
    tx.keeps_rule("a crop is listed under the family that it has in the beds", beds_follow_list)
  proved require kept_listing

  // A warning names a plan by its crop and its year, so those have to tell it from the bed's
  // others.
  once_a_year = after.plantings.all_changes(before.plantings, (_, old_crop, new_crop) => {
    now = new_crop else return true
    (old_crop is some(was) and is_same_crop(was, now)) or after.times_in_plot(now) == 1
  })

  tx.guard_rule("a bed lists each crop once a year", once_a_year)

  not_early =
    commits_only(before, after, crop => not crop.status.was_planted or crop.year <= this_year)
  kept_calendar = tx.keeps_rule("nothing has grown in a year that hasn't begun", not_early)
  proved require kept_calendar

  in_sight = after.plantings.all_new_values(
    before.plantings,
    crop => crop.year,
    year => year <= this_year + years_ahead,
  )
  kept_horizon = tx.keeps_rule("no crop is added more than four years ahead", in_sight)
  proved require kept_horizon
}

// The rules of tenure trust a crop's recorder, and every bed's history names its grower.
fn keep_rules_of_credit(before: State, after: State, edit tx: saved_state.Tx) {
  this_year = before.garden.year_at(tx.now)

  true_recorders = after.plantings.all_changes(before.plantings, (_, old_crop, new_crop) => {
    now = new_crop else return true
    if old_crop is some(was) and is_at_same_stage(was, now) {
      now.recorder_id == was.recorder_id
    } else {
      now.recorder_id == tx.user_id
    }
  })

  kept_recorders =
    tx.keeps_rule("a crop's recorder is whoever brought it to its stage", true_recorders)
  proved require kept_recorders

  true_growers = after.plantings.all_changes(before.plantings, (_, old_crop, new_crop) => {
    now = new_crop else return true
    holder_id = after.assignments.get((now.bed_id, now.year))
    if old_crop is some(was) and is_at_same_stage(was, now) {
      follows_correction = now.year < this_year
        and was.grower_id == before.assignments.get((now.bed_id, now.year))
        and now.grower_id == holder_id
      now.grower_id == was.grower_id or follows_correction
    } else {
      now.grower_id == holder_id
    }
  })

  kept_growers = tx.keeps_rule("a crop's grower is whoever had the bed", true_growers)
  proved require kept_growers
}

fn keep_rules_of_corrections(before: State, after: State, edit tx: saved_state.Tx) {
  this_year = before.garden.year_at(tx.now)

  crops_listed = touches_only(
    before,
    after,
    crop => crop.year >= this_year or has_new_correction(before, after, crop.bed_id, crop.year),
  )
  holders_listed = after.assignments.all_changes(before.assignments, (slot, _, _) => {
    (bed_id, year) = slot
    year >= this_year
      or not after.beds.has(bed_id)
      or has_new_correction(before, after, bed_id, year)
  })

  kept_years_listed =
    tx.keeps_rule("each change to a finished year is listed", crops_listed and holders_listed)
  proved require kept_years_listed

  others_listed = touches_only(
    before,
    after,
    crop => is_holder(before, tx, crop)
      or has_new_correction(before, after, crop.bed_id, crop.year),
  )
  kept_others_listed = tx.keeps_rule("each change to someone else's bed is listed", others_listed)
  proved require kept_others_listed

  breaks_listed = commits_only(
    before,
    after,
    crop => has_new_correction(before, after, crop.bed_id, crop.year) or after.has_rested_for(crop),
  )
  kept_breaks_listed = tx.keeps_rule("each record that breaks a rest is listed", breaks_listed)
  proved require kept_breaks_listed

  are_signed = after.corrections.all_changes(before.corrections, (_, _, new_correction) => {
    correction = new_correction else return true
    signature = correction.signature else return false
    correction.author_id == tx.user_id
      and correction.made_at == tx.now
      and signature.name == (before.names.get(tx.user_id) else "")
      and signature.role == roles.with_rank(tx.role)
  })

  kept_signed = tx.keeps_rule("a correction says who made it, and when", are_signed)
  proved require kept_signed

  in_own_plots = after.corrections.all_changes(before.corrections, (key, _, new_correction) => {
    year = new_correction?.year else return true
    tx.role >= Role.gardener.rank()
      and before.assignments.get((key.0, year)) == tx.user_id
      and year >= this_year
  })

  kept_own_plots = tx.keeps_rule(
    "a gardener corrects only their own bed, in a year that isn't finished",
    tx.role >= Role.coordinator.rank() or in_own_plots,
  )
  proved require kept_own_plots

  are_fixed = after.corrections.all_old_rows(before.corrections, _ => false)
  kept_corrections = tx.keeps_rule("a correction stays listed for good", are_fixed)
  proved require kept_corrections
}

// What the record of a grown crop said isn't lost, whoever changes it.
fn keep_rules_of_traces(before: State, after: State, edit tx: saved_state.Tx) {
  erasures_listed = after.plantings.all_changes(before.plantings, (_, old_crop, new_crop) => {
    was = old_crop else return true
    not was.status.was_planted
      or (new_crop is some(now) and is_at_same_stage(was, now))
      or (is_quoted(before, after, was, was.year, was.status.label)
        and is_quoted(before, after, was, was.year, was.note))
  })

  kept_erasures =
    tx.keeps_rule("erasing a grown crop lists its result and its note", erasures_listed)
  proved require kept_erasures

  rewrites_listed = after.plantings.all_changes(before.plantings, (_, old_crop, new_crop) => {
    was = old_crop else return true
    now = new_crop else return true
    if not was.status.was_planted or was.recorder_id == tx.user_id or now == was { return true }
    if is_only_a_new_stay(was, now) { return true }
    has_new_correction(before, after, was.bed_id, was.year)
      and is_kept_or_quoted(before, after, was, was.year, was.status.label, now.status.label)
      and is_kept_or_quoted(before, after, was, was.year, was.note, now.note)
  })

  kept_rewrites =
    tx.keeps_rule("rewriting someone else's record lists it before and after", rewrites_listed)
  proved require kept_rewrites
}

fn is_kept_or_quoted(
  before: State,
  after: State,
  crop: Planting,
  year: Int,
  was: Str,
  now: Str,
) -> Bool {
  was == now
    or (is_quoted(before, after, crop, year, was) and is_quoted(before, after, crop, year, now))
}

// Whether a new correction to the crop's bed in `year` names it, and has these words in full.
fn is_quoted(before: State, after: State, crop: Planting, year: Int, words: Str) -> Bool {
  claim result == any key: (Text, Text) {
    key.0 == crop.bed_id
      and before.corrections.row(key) is none
      and after.corrections.row(key) is some(listed)
      and listed.year == year
      and listed.summary.contains(crop.crop)
      and listed.summary.contains(words)
  }

  after.corrections.all()
    .under(crop.bed_id)
    .keys()
    .any(
      key => not before.corrections.has(key)
        and after.corrections.get(key) is some(listed)
        and listed.year == year
        and listed.summary.contains(crop.crop)
        and listed.summary.contains(words)
    )
}

fn has_new_correction(before: State, after: State, bed_id: Str, year: Int) -> Bool {
  claim result == any key: (Text, Text) {
    key.0 == bed_id
      and before.corrections.row(key) is none
      and after.corrections.row(key)?.year == year
  }

  after.corrections.all()
    .under(bed_id)
    .keys()
    .any(key => not before.corrections.has(key) and after.corrections.get(key)?.year == year)
}

// Tests each crop that was added, edited or removed, both as it was and as it is. A new stay leaves
// the crop's first year alone, and has rules of its own.
inline fn touches_only(before: State, after: State, is_fine: fn(Planting) -> Bool) -> Bool {
  after.plantings.all_changes(before.plantings, (_, old_crop, new_crop) => {
    if old_crop is some(was) {
      if new_crop is some(now) and is_only_a_new_stay(was, now) { return true }
      if not is_fine(was) { return false }
    }

    is_fine(new_crop else return true)
  })
}

// Tests each crop that has just been planned or put in the ground. That leaves out a new note, or
// news of how a planted crop did.
inline fn commits_only(before: State, after: State, is_fine: fn(Planting) -> Bool) -> Bool {
  after.plantings.all_changes(before.plantings, (_, old_crop, new_crop) => {
    now = new_crop else return true
    is_as_before = old_crop is some(was) and is_at_same_stage(was, now)
    now.status == :skipped or is_as_before or is_fine(now)
  })
}

// This leaves out the family, which follows the list, and has a rule of its own.
fn is_same_crop(a: Planting, b: Planting) -> Bool {
  a.bed_id == b.bed_id and a.year == b.year and a.crop == b.crop
}

fn is_at_same_stage(was: Planting, now: Planting) -> Bool {
  is_same_crop(was, now)
    and (was.status == now.status or (was.status.was_planted and now.status.was_planted))
}

fn is_only_a_new_stay(was: Planting, now: Planting) -> Bool {
  was.stay != now.stay and now == Planting { ..was, stay: now.stay, warned_of: now.warned_of }
}

fn is_holder(db: State, tx: saved_state.Tx, crop: Planting) -> Bool {
  holds(db, tx, crop.bed_id, crop.year)
}

fn holds(db: State, tx: saved_state.Tx, bed_id: Str, year: Int) -> Bool {
  tx.role >= Role.gardener.rank() and db.assignments.get((bed_id, year)) == tx.user_id
}

pub fn State.is_listed(self, crop: Str, family: Family) -> Bool {
  common_crops(family).has(crop) or @added_crops.get(crop) == family
}

fn State.has_added(self, crop: Str, family: Family) -> Bool {
  claim result == any name: Text {
    @added_crops.row(name) == family and unicode.name_key(name) == unicode.name_key(crop)
  }

  @added_crops.all()
    .keys()
    .any(
      listed => unicode.name_key(listed) == unicode.name_key(crop)
        and @added_crops.get(listed) == family
    )
}

// Returns the ids of the plans and records that have this crop under some other family.
fn State.misfiled_ids(self, crop: Str, family: Family) -> List<Text> {
  // The rule and list_crop both ask this.
  claim every id: Text {
    result.has(id)
      == (@plantings.row(id) is some(saved)
        and saved.family != family
        and unicode.name_key(saved.crop) == unicode.name_key(crop))
  }

  @plantings.all()
    .keys()
    .filter(id => @plantings.get(id) is some(saved) and is_misfiled(saved, crop, family))
}

fn is_misfiled(saved: Planting, crop: Str, family: Family) -> Bool {
  saved.family != family and unicode.name_key(saved.crop) == unicode.name_key(crop)
}

fn State.times_in_plot(self, crop: Planting) -> Int {
  name = unicode.name_key(crop.crop)
  @crops_in(crop.bed_id)
    .count(other => other.year == crop.year and unicode.name_key(other.crop) == name)
}

// The rule of rest, as the claims state it. It's about the whole table, so they also show that the
// index misses none of a bed's crops.
pub spec fn State.is_rested_for(self, bed_id: Str, family: Family, year: Int) -> Bool {
  every id: Text { not @rests_after(bed_id, id, family, year) }
}

spec fn State.rests_after(self, bed_id: Str, id: Str, family: Family, year: Int) -> Bool {
  @crop_on(bed_id, id) is some(crop)
    and crop.family == family
    and crop.status != :skipped
    and not @is_spoiled(crop)
    and is_in_rest(crop.year, crop.stay, @rest_for(family), year)
}

pub spec fn is_in_rest(first: Year, stay: Stay, rest: Rest, year: Int) -> Bool {
  if rest == 0 or year <= first { return false }
  match stay {
    :more_years(more) => year <= first + more + rest
    :until_cleared => true
  }
}

// A crop rests the bed as if it grew in every year that it stands, and in no other.
pub proof fn rest_follows_each_year(first: Year, stay: Stay, rest: Rest, year: Year) {
  claim is_in_rest(first, stay, rest, year) == any stood: Int {
    first <= stood and stay.lasts_into(first, stood) and stood < year <= stood + rest
  }

  spec latest = min(stay.last_year(first) else year, year - 1)
  prove if is_in_rest(first, stay, rest, year) {
    first <= latest and stay.lasts_into(first, latest) and latest < year <= latest + rest
  }
}

// Whether this is a plan that's blocked by a grown crop whose recorder was warned of it.
spec fn State.is_spoiled(self, plan: Planting) -> Bool {
  any id: Text {
    @crop_on(plan.bed_id, id) is some(crop) and spoils(crop, plan, @rest_for(plan.family))
  }
}

fn spoils(crop: Planting, plan: Planting, rest: Rest) -> Bool {
  crop.status.was_planted
    and plan.status == :planned
    and crop.family == plan.family
    and rotation.keeps_out(crop.year, crop.stay, rest, plan.year)
    and crop.warned_of.has(plan.plan_key())
}

// The bed rests in full after each year of a crop that grew, or of a plan that could still be
// planted.
pub proof fn soil_loses_no_rest(db: State, id: Text, crop: Planting, stood: Int, year: Int) {
  require db.crop_at(id) == crop and crop.stands_in(stood)
  require stood < year <= stood + db.rest_for(crop.family)
  require crop.status.was_planted
    or (crop.status == :planned and db.is_rested_for(crop.bed_id, crop.family, crop.year))
  claim not db.is_rested_for(crop.bed_id, crop.family, year)
}

fn State.has_rested_for(self, crop: Planting) -> Bool {
  claim result == @is_rested_for(crop.bed_id, crop.family, crop.year)

  (soil, rest) = (@crops_on(crop.bed_id), @rest_for(crop.family))
  soil.all(
    other => other.family != crop.family
      or other.status == :skipped
      or not rotation.keeps_out(other.year, other.stay, rest, crop.year)
      or soil.any(grown => spoils(grown, other, rest))
  )
}

// Whether a crop names just the plans that its recorder has to be warned of, and any `earlier`
// ones.
fn State.names_its_warnings(
  self,
  id: Str,
  crop: Planting,
  earlier: [PlanKey],
  this_year: Int,
) -> Bool {
  claim result == @names_plans_at_risk(crop.warned_of, earlier, id, crop, this_year)

  plans = @plans_reached(crop.slot(), id)
  plans.all(
    plan => not @puts_at_risk(id, crop, plan, this_year) or crop.warned_of.has(plan.plan_key())
  )
    and earlier.all(key => crop.warned_of.has(key))
    and crop.warned_of.all(
      key => earlier.has(key)
        or plans.any(plan => @puts_at_risk(id, crop, plan, this_year) and plan.plan_key() == key)
    )
}

pub spec fn State.names_plans_at_risk(
  self,
  keys: [PlanKey],
  earlier: [PlanKey],
  id: Str,
  crop: Planting,
  this_year: Int,
) -> Bool {
  every plan_id: Text {
    if @plantings.row(plan_id) is some(plan) and @puts_at_risk(id, crop, plan, this_year) {
      keys.has(plan.plan_key())
    }
  }
    and every key in earlier { keys.has(key) }
    and every key in keys {
      earlier.has(key) or any plan_id: Text {
        @plantings.row(plan_id) is some(plan)
          and @puts_at_risk(id, crop, plan, this_year)
          and plan.plan_key() == key
      }
    }
}

fn State.puts_at_risk(self, id: Str, crop: Planting, plan: Planting, this_year: Int) -> Bool {
  plan.status == :planned
    and plan.year >= this_year
    and @reaches(crop.slot(), id, plan)
    and plan.family == crop.family
    and rotation.keeps_out(crop.year, crop.stay, @rest_for(crop.family), plan.year)
}
