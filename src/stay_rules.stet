// The rules for every change to how long a crop stands. Like those in planting_rules.stet, they're
// written apart from the refusals that they check.
part of state

fn keep_rules_of_stays(before: State, after: State, edit tx: saved_state.Tx) {
  suit_kinds = after.plantings.all_changes(before.plantings, (_, old_crop, new_crop) => {
    now = new_crop else return true
    (old_crop is some(was) and is_same_crop(was, now) and was.stay == now.stay)
      or before.lives_for(now)
  })

  kept_kinds = tx.keeps_rule("a crop stays no longer than its kind allows", suit_kinds)
  proved require kept_kinds
}

fn State.lives_for(self, crop: Planting) -> Bool {
  kind = @kind_of(crop.crop, crop.family)
  match crop.stay {
    :more_years(more) => more == 0 or (more == 1 and kind != :annual)
    :until_cleared => kind == :perennial
  }
}
