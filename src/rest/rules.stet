// The rules that keep every change to the rule of rest. Like those in planting_rules.stet, they're
// written apart from the code that they check.
part of state

fn keep_rule_of_rest(before: State, after: State, edit tx: saved_state.Tx) {
  is_coordinator = tx.role >= Role.coordinator.rank()

  in_rested_beds = commits_only(
    before,
    after,
    crop => (is_coordinator and crop.status.was_planted) or after.has_rested_for(crop),
  )
  kept_rest =
    tx.keeps_rule("a resting bed takes only the coordinator's record of what grew", in_rested_beds)
  proved require kept_rest
}

// Otherwise a bed could lose a rest, or have a plan blocked with no warning.
fn keep_rule_of_inheritance(before: State, after: State, edit tx: saved_state.Tx) {
  same_sources = after.splits.all_changes(
    before.splits,
    (key, _, _) => not before.beds.has(key.0) or not after.beds.has(key.0),
  )
  same_crops = after.inherited.all_changes(before.inherited, (key, _, new_stay) => {
    (bed_id, id) = key
    not before.beds.has(bed_id)
      or not after.beds.has(bed_id)
      or (new_stay is none and not after.plantings.has(id))
  })

  kept_inherited =
    tx.keeps_rule("which crops a bed inherits is settled as it's made", same_sources and same_crops)
  proved require kept_inherited
}

fn keep_rule_of_spoiling(before: State, after: State, edit tx: saved_state.Tx) {
  this_year = before.garden.year_at(tx.now)

  true_spoilers = after.plantings.all_changes(before.plantings, (id, old_crop, new_crop) => {
    now = new_crop else return true
    if old_crop is some(was) and is_at_same_stage(was, now) {
      now.recorded_at == was.recorded_at
        and if now.status.was_planted and now.stay.is_longer_than(was.stay) {
          before.names_its_warnings(id, now, was.warned_of, this_year)
        } else {
          now.warned_of == was.warned_of
        }
    } else {
      now.recorded_at == tx.now
        and (not now.status.was_planted or before.names_its_warnings(id, now, [], this_year))
    }
  })

  kept_spoilers =
    tx.keeps_rule("a crop spoils just the plans that its recorder was warned of", true_spoilers)
  proved require kept_spoilers
}

fn State.has_rested_for(self, crop: Planting) -> Bool {
  claim result == @is_rested_for(crop.bed_id, crop.family, crop.year)

  (soil, rest) = (@look_up_soil(crop.bed_id), @rest_for(crop.family))
  soil.crops.all(
    other => other.family != crop.family
      or other.status == :skipped
      or not rotation.keeps_out(other.year, other.stay, rest, crop.year)
      or soil.crops.any(grown => spoils(grown, other, rest))
  )
}

// Whether a crop names just the plans that its recorder has to be warned of, and any `earlier`
// ones.
fn State.names_its_warnings(
  self,
  id: Str,
  crop: Planting,
  earlier: [PlanKey],
  this_year: Int,
) -> Bool {
  claim result == @names_plans_at_risk(crop.warned_of, earlier, id, crop, this_year)

  plans = @look_up_plans_in_reach(crop.slot(), id)
  plans.all(
    plan => not @puts_at_risk(id, crop, plan, this_year) or crop.warned_of.has(plan.plan_key())
  )
    and earlier.all(key => crop.warned_of.has(key))
    and crop.warned_of.all(
      key => earlier.has(key)
        or plans.any(plan => @puts_at_risk(id, crop, plan, this_year) and plan.plan_key() == key)
    )
}

spec fn State.names_plans_at_risk(
  self,
  keys: [PlanKey],
  earlier: [PlanKey],
  id: Str,
  crop: Planting,
  this_year: Int,
) -> Bool {
  every plan_id: Text {
    if @plantings.row(plan_id) is some(plan) and @puts_at_risk(id, crop, plan, this_year) {
      keys.has(plan.plan_key())
    }
  }
    and every key in earlier { keys.has(key) }
    and every key in keys {
      earlier.has(key) or any plan_id: Text {
        @plantings.row(plan_id) is some(plan)
          and @puts_at_risk(id, crop, plan, this_year)
          and plan.plan_key() == key
      }
    }
}

fn State.puts_at_risk(self, id: Str, crop: Planting, plan: Planting, this_year: Int) -> Bool {
  plan.status == :planned
    and plan.year >= this_year
    and @could_spoil(crop.slot(), id, plan)
    and plan.family == crop.family
    and rotation.keeps_out(crop.year, crop.stay, @rest_for(crop.family), plan.year)
}
