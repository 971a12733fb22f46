// The rules for every change to how long a crop stands. Like those in planting_rules.stet, they're
// written apart from the refusals that they check.
part of state

fn keep_rules_of_stays(before: State, after: State, edit tx: saved_state.Tx) {
  suit_kinds = after.plantings.all_changes(before.plantings, (_, old_crop, new_crop) => {
    now = new_crop else return true
    (old_crop is some(was) and is_same_crop(was, now) and was.stay == now.stay)
      or before.lives_for(now)
  })

  kept_kinds = tx.keeps_rule("a crop stays no longer than its kind allows", suit_kinds)
  proved require kept_kinds

  end_in_time = after.plantings.all_changes(before.plantings, (_, old_crop, new_crop) => {
    now = new_crop else return true
    retired_from = after.beds.get(now.bed_id)?.retired_from else return true
    now.stay == one_year
      or is_gone_by(now, retired_from)
      or (old_crop is some(was) and is_same_crop(was, now) and not is_gone_by(was, retired_from))
  })

  retire_empty = after.beds.all_changes(before.beds, (id, old_bed, new_bed) => {
    year = new_bed?.retired_from else return true
    old_bed?.retired_from == year or after.is_empty_from(id, year)
  })

  kept_retirement = tx.keeps_rule("no stay runs into a retired year", end_in_time and retire_empty)
  proved require kept_retirement
}

fn is_gone_by(crop: Planting, year: Int) -> Bool {
  crop.status == :skipped or (crop.stay is :more_years(more) and crop.year + more < year)
}

fn State.is_empty_from(self, bed_id: Str, year: Int) -> Bool {
  claim result == every id: Text {
    if @plantings.row(id) is some(crop) and crop.bed_id == bed_id { is_gone_by(crop, year) }
  }

  @crops_in(bed_id).all(crop => is_gone_by(crop, year))
}

fn State.lives_for(self, crop: Planting) -> Bool {
  kind = @kind_of(crop.crop, crop.family)
  match crop.stay {
    :more_years(more) => more == 0 or (more == 1 and kind != :annual)
    :until_cleared => kind == :perennial
  }
}
