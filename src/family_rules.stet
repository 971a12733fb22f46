// The rules that give a listed crop the same family in every bed. Like those in
// planting_rules.stet, they're written apart from the code that they check.
part of state

fn keep_rules_of_families(before: State, after: State, edit tx: saved_state.Tx) {
  is_coordinator = tx.role >= Role.coordinator.rank()

  in_true_families = after.plantings.all_changes(before.plantings, (_, old_crop, new_crop) => {
    now = new_crop else return true
    if old_crop is some(was) and was.crop == now.crop {
      was.family == now.family or (is_coordinator and after.has_added(now.crop, now.family))
    } else {
      before.is_listed(now.crop, now.family)
    }
  })

  kept_families =
    tx.keeps_rule("a crop's family is the one that it's listed under", in_true_families)
  proved require kept_families

  beds_follow_list = after.added_crops.all_changes(
    before.added_crops,
    (crop, _, family) => after.misfiled_ids(crop, family else return true).is_empty(),
  )
  kept_listing =
    tx.keeps_rule("a crop is listed under the family that it has in the beds", beds_follow_list)
  proved require kept_listing
}

pub fn State.is_listed(self, crop: Str, family: Family) -> Bool {
  common_crops(family).has(crop) or @added_crops.get(crop) == family
}

fn State.has_added(self, crop: Str, family: Family) -> Bool {
  claim result == any name: Text {
    @added_crops.row(name) == family and unicode.name_key(name) == unicode.name_key(crop)
  }

  @added_crops.all()
    .keys()
    .any(
      listed => unicode.name_key(listed) == unicode.name_key(crop)
        and @added_crops.get(listed) == family
    )
}
