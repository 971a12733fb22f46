// The plans that a crop can spoil, in its own bed and in the parts that were split off it, and
// the warnings that those need.
part of state

// Whether a crop that goes in at `slot` is near enough to spoil the plan, given its family and a
// long enough stay.
fn State.could_spoil(self, slot: Slot, id: Text?, plan: Planting) -> Bool {
  plan.bed_id == slot.bed_id
    or (@longest_stay_in_soil(plan.bed_id, slot, id) is some(longest)
      and rotation.keeps_out(slot.year, longest, @rest_for(plan.family), plan.year))
}

// The plans of any family that such a crop is near enough to spoil, with its own bed's first.
pub fn State.plans_in_reach(self, _member: Member, slot: Slot, id: Text?) -> List<Planting> {
  claim @are_plans_in_reach(slot, id, result)

  @look_up_plans_in_reach(slot, id)
}

pub spec fn State.are_plans_in_reach(self, slot: Slot, id: Text?, plans: [Planting]) -> Bool {
  every plan_id: Text {
    if @plantings.row(plan_id) is some(plan)
        and plan.status == :planned
        and @could_spoil(slot, id, plan) {
      plans.has(plan)
    }
  }
    and every plan in plans {
      @could_spoil(slot, id, plan) and any plan_id: Text { @plantings.row(plan_id) == plan }
    }
}

fn State.look_up_plans_in_reach(self, slot: Slot, id: Text?) -> List<Planting> {
  claim @are_plans_in_reach(slot, id, result)

  ids = @crop_ids_of_beds([slot.bed_id]) + @crop_ids_of_beds(@parts_that_inherit(slot, id))
  prove every plan_id: Text {
    if @plantings.row(plan_id) is some(plan) and @could_spoil(slot, id, plan) { ids.has(plan_id) }
  }

  ids
    .filter_map(plan_id => @plantings.get(plan_id))
    .filter(plan => plan.status == :planned and @could_spoil(slot, id, plan))
}

// The other beds that a crop counts in, in the order that they were split off.
fn State.parts_that_inherit(self, slot: Slot, id: Text?) -> List<Text> {
  claim every bed_id: Text {
    if bed_id != slot.bed_id and @longest_stay_in_soil(bed_id, slot, id) is not none {
      result.has(bed_id)
    }
  }

  later = @splits
    .all_with_key(it => it.source, slot.bed_id)
    .keys()
    .filter(key => @splits.get(key) is some(year) and slot.year < year)
  named = id.map(crop_id => @inherited.all_with_key(it => it.crop, crop_id).keys()) else []
  prove every bed_id: Text {
    if @splits.row((bed_id, slot.bed_id)) is some(year) and slot.year < year {
      later.has((bed_id, slot.bed_id))
    }
  }

  prove every bed_id: Text {
    if id is some(crop_id) and @inherited.row((bed_id, crop_id)) is not none {
      named.has((bed_id, crop_id))
    }
  }

  bed_ids = later.map(key => key.0) + named.map(key => key.0)
  prove every bed_id: Text {
    if bed_id != slot.bed_id and @longest_stay_in_soil(bed_id, slot, id) is not none {
      bed_ids.has(bed_id)
    }
  }

  bed_ids.sorted()
}

// ## Warnings

// A plan may have been made since the member's screen was drawn, so each one is checked.
fn State.check_was_warned(self, member: Member, id: Text?, crop: Planting, accepted: [Text]) {
  claim succeeds
    == (crop.status == :skipped
      or @is_warned(member, crop.slot(), id, crop.family, crop.stay, accepted))

  if crop.status == :skipped { return }
  plans = @plans_in_reach(member, crop.slot(), id)
  for warning in wording.warnings(self, member, plans, crop.slot(), crop.family, crop.stay) {
    if not accepted.has(warning) {
      fail calls.invalid(
        "{warning} This would spoil that plan, so confirm that you want to go ahead."
      )
    }
  }
}

// Whether `accepted` names each plan, in any bed, that a crop of the family would spoil from
// `slot`. `id` is none for a crop that's still to be added.
pub spec fn State.is_warned(
  self,
  member: Member,
  slot: Slot,
  id: Text?,
  family: Family,
  stay: Stay,
  accepted: [Text],
) -> Bool {
  every plan_id: Text {
    if @plantings.row(plan_id) is some(plan)
        and @could_spoil(slot, id, plan)
        and wording.is_at_risk(self, member, family, slot.year, stay, plan) {
      accepted.has(wording.warning_of(self, member, slot.bed_id, plan))
    }
  }
}

// Returns what a crop saves as `warned_of`. It's only saved if the member has accepted a warning of
// each of these, apart from those that it had spoiled `earlier`.
pub fn State.plans_spoiled_by(
  self,
  member: Member,
  id: Str,
  crop: Planting,
  earlier: [PlanKey],
) -> List<PlanKey> {
  claim if crop.status.was_planted {
    @names_plans_at_risk(result, earlier, id, crop, member.this_year)
  }

  if not crop.status.was_planted { return [] }
  plans = @plans_in_reach(member, crop.slot(), id)
  spoiled = rotation.spoiled_plans(plans, crop.family, crop.year, crop.stay, @rest_for(crop.family))
  keys = spoiled.filter(plan => plan.year >= member.this_year).map(plan => plan.plan_key())
  keys + earlier.filter(key => not keys.has(key))
}
