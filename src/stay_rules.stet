// The rules for every change to how long a crop stands. Like those in planting_rules.stet, they're
// written apart from the refusals that they check.
part of state

fn keep_rules_of_stays(before: State, after: State, edit tx: saved_state.Tx) {
  is_coordinator = tx.role >= Role.coordinator.rank()
  this_year = before.garden.year_at(tx.now)

  in_open_years =
    restays_only(before, after, (was, stay) => not moves_history(was, stay, this_year))
  kept_history = tx.keeps_rule(
    "only the coordinator changes what stood in a finished year",
    is_coordinator or in_open_years,
  )
  proved require kept_history

  by_keepers = restays_only(
    before,
    after,
    (was, stay) => is_keeper(before, tx, was, this_year)
      or (is_coordinator and (was.status != :planned or is_cleared(was, stay, this_year))),
  )
  kept_keepers =
    tx.keeps_rule("a stay is changed by a plan's gardener, or else by this year's", by_keepers)
  proved require kept_keepers

  are_listed = restays_only(before, after, (was, stay) => {
    if moves_history(was, stay, this_year) or not is_keeper(before, tx, was, this_year) {
      return quotes_stays(before, after, was, was.year, stay)
    }

    not was.status.was_planted
      or was.recorder_id == tx.user_id
      or quotes_stays(before, after, was, was.year, stay)
      or quotes_stays(before, after, was, max(Int(was.year), this_year), stay)
  })

  kept_listed = tx.keeps_rule(
    "changing someone else's stay, or a finished year's, lists it before and after",
    are_listed,
  )
  proved require kept_listed

  suit_kinds = after.plantings.all_changes(before.plantings, (_, old_crop, new_crop) => {
    now = new_crop else return true
    if before.lives_for(now) { return true }
    was = old_crop else return false
    is_same_crop(was, now)
      and (was.stay == now.stay
        or (is_coordinator and was.status != :planned)
        or is_cleared(was, now.stay, this_year)
        or (now.last_year() == this_year and before.kind_of(now.crop, now.family) == :perennial))
  })

  kept_kinds = tx.keeps_rule("a crop stays no longer than its kind allows", suit_kinds)
  proved require kept_kinds

  end_in_time = after.plantings.all_changes(before.plantings, (_, old_crop, new_crop) => {
    now = new_crop else return true
    retired_from = after.beds.get(now.bed_id)?.retired_from else return true
    now.stay == one_year
      or is_gone_by(now, retired_from)
      or (old_crop is some(was) and is_same_crop(was, now) and not is_gone_by(was, retired_from))
  })

  retire_empty = after.beds.all_changes(before.beds, (id, old_bed, new_bed) => {
    year = new_bed?.retired_from else return true
    old_bed?.retired_from == year or after.is_empty_from(id, year)
  })

  kept_retirement = tx.keeps_rule("no stay runs into a retired year", end_in_time and retire_empty)
  proved require kept_retirement
}

// Tests each crop whose stay was changed, as it was and with its new stay.
inline fn restays_only(before: State, after: State, is_fine: fn(Planting, Stay) -> Bool) -> Bool {
  after.plantings.all_changes(before.plantings, (_, old_crop, new_crop) => {
    was = old_crop else return true
    now = new_crop else return true
    was.stay == now.stay or not is_same_crop(was, now) or is_fine(was, now.stay)
  })
}

fn moves_history(crop: Planting, stay: Stay, this_year: Int) -> Bool {
  claim result == any year: Int {
    year < this_year and crop.stands_in(year) != Planting { ..crop, stay }.stands_in(year)
  }

  (was, now) = (crop.last_year() else this_year, stay.last_year(crop.year) else this_year)
  first_changed = min(was, now) + 1
  prove if crop.status != :skipped and was != now and first_changed < this_year {
    crop.stands_in(first_changed) != Planting { ..crop, stay }.stands_in(first_changed)
  }

  crop.status != :skipped and was != now and first_changed < this_year
}

// The rules and the warnings both ask whether a stay is longer.
pub proof fn a_longer_stay_adds_a_year(crop: Planting, stay: Stay, year: Year) {
  require Planting { ..crop, stay }.stands_in(year) and not crop.stands_in(year)
  claim stay.is_longer_than(crop.stay) and not crop.stay.is_longer_than(stay)
}

// Whether the caller has the bed this year, or in the crop's first year if that's still to come.
fn is_keeper(db: State, tx: saved_state.Tx, crop: Planting, this_year: Int) -> Bool {
  holds(db, tx, crop.bed_id, max(Int(crop.year), this_year))
    and not (crop.status == :planned and is_gone_by(crop, this_year))
}

fn is_cleared(crop: Planting, stay: Stay, this_year: Int) -> Bool {
  crop.stands_in(this_year) and stay.last_year(crop.year) == this_year
}

fn quotes_stays(before: State, after: State, crop: Planting, year: Int, stay: Stay) -> Bool {
  is_quoted(before, after, crop, year, crop.stay.label(crop.year))
    and is_quoted(before, after, crop, year, stay.label(crop.year))
}

pub fn is_gone_by(crop: Planting, year: Int) -> Bool {
  crop.status == :skipped or (crop.stay is :more_years(more) and crop.year + more < year)
}

fn State.is_empty_from(self, bed_id: Str, year: Int) -> Bool {
  claim result == every id: Text {
    if @plantings.row(id) is some(crop) and crop.bed_id == bed_id { is_gone_by(crop, year) }
  }

  @look_up_own_crops(bed_id).all(crop => is_gone_by(crop, year))
}

fn State.lives_for(self, crop: Planting) -> Bool {
  kind = @kind_of(crop.crop, crop.family)
  match crop.stay {
    :more_years(more) => more == 0 or (more == 1 and kind != :annual)
    :until_cleared => kind == :perennial
  }
}
