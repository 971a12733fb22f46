// The plans that a crop can spoil, in its own bed and in the parts that were split off it.
part of state

// Whether a crop that goes in at `slot` is near enough to spoil the plan, given its family and a
// long enough stay.
fn State.could_spoil(self, slot: Slot, id: Text?, plan: Planting) -> Bool {
  plan.bed_id == slot.bed_id
    or (@longest_stay_in_soil(plan.bed_id, slot, id) is some(longest)
      and rotation.keeps_out(slot.year, longest, @rest_for(plan.family), plan.year))
}

// The plans of any family that such a crop is near enough to spoil, with its own bed's first.
pub fn State.plans_in_reach(self, _member: Member, slot: Slot, id: Text?) -> List<Planting> {
  claim @are_plans_in_reach(slot, id, result)

  @look_up_plans_in_reach(slot, id)
}

pub spec fn State.are_plans_in_reach(self, slot: Slot, id: Text?, plans: [Planting]) -> Bool {
  every plan_id: Text {
    if @plantings.row(plan_id) is some(plan)
        and plan.status == :planned
        and @could_spoil(slot, id, plan) {
      plans.has(plan)
    }
  }
    and every plan in plans {
      @could_spoil(slot, id, plan) and any plan_id: Text { @plantings.row(plan_id) == plan }
    }
}

fn State.look_up_plans_in_reach(self, slot: Slot, id: Text?) -> List<Planting> {
  claim @are_plans_in_reach(slot, id, result)

  ids = @crop_ids_of_beds([slot.bed_id]) + @crop_ids_of_beds(@parts_that_inherit(slot, id))
  prove every plan_id: Text {
    if @plantings.row(plan_id) is some(plan) and @could_spoil(slot, id, plan) { ids.has(plan_id) }
  }

  ids
    .filter_map(plan_id => @plantings.get(plan_id))
    .filter(plan => plan.status == :planned and @could_spoil(slot, id, plan))
}

// The other beds that a crop counts in, in the order that they were split off.
fn State.parts_that_inherit(self, slot: Slot, id: Text?) -> List<Text> {
  claim every bed_id: Text {
    if bed_id != slot.bed_id and @longest_stay_in_soil(bed_id, slot, id) is not none {
      result.has(bed_id)
    }
  }

  later = @splits
    .all_with_key(it => it.source, slot.bed_id)
    .keys()
    .filter(key => @splits.get(key) is some(year) and slot.year < year)
  named = id.map(crop_id => @inherited.all_with_key(it => it.crop, crop_id).keys()) else []
  prove every bed_id: Text {
    if @splits.row((bed_id, slot.bed_id)) is some(year) and slot.year < year {
      later.has((bed_id, slot.bed_id))
    }
  }

  prove every bed_id: Text {
    if id is some(crop_id) and @inherited.row((bed_id, crop_id)) is not none {
      named.has((bed_id, crop_id))
    }
  }

  bed_ids = later.map(key => key.0) + named.map(key => key.0)
  prove every bed_id: Text {
    if bed_id != slot.bed_id and @longest_stay_in_soil(bed_id, slot, id) is not none {
      bed_ids.has(bed_id)
    }
  }

  bed_ids.sorted()
}
