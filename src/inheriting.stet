// The parts of a bed were one soil until it was split, so the second rests after what stood there
// by then. The crops stay with the first part. A split only saves where the ground came from, and
// rest/soil.stet reads them from there as their records now stand.
part of state

pub data InheritedIndexes { crop: store.Index<Text> }

pub InheritedIndexes is store.Indexes<(Text, Text), Stay> {
  fn add_keys(edit self, key: (Text, Text), _stay: Stay) { @crop.add(key.1) }
}

pub data SplitIndexes { source: store.Index<Text> }

pub SplitIndexes is store.Indexes<(Text, Text), Year> {
  fn add_keys(edit self, key: (Text, Text), _year: Year) { @source.add(key.1) }
}

// Returns the id of the bed that this one was split off, and the year. If that has been deleted,
// it's the last bed before it that the ground was part of. Ids sort by age.
pub fn State.split_from(self, bed_id: Str) -> (Text, Year)? {
  key = try @splits.all().under(bed_id).keys().last_where(key => @beds.has(key.1))
  (key.1, try @splits.get(key))
}

// Whether the ground of `bed_id` was part of `source_id` until a split in `year`.
pub spec fn State.was_split_off(self, bed_id: Str, source_id: Str, year: Int) -> Bool {
  @splits.row((bed_id, source_id)) == year
}

// Whether the crop was recorded as grown when the bed's ground was split off, in the crop's year.
pub spec fn State.had_grown_at_split(self, bed_id: Str, id: Str) -> Bool {
  @inherited.row((bed_id, id)) == one_year
}

// Whether the second part has all that a split in `year` gives it: the first part as a source, that
// one's own sources, and the crops that had grown.
pub spec fn passes_on(
  before: State,
  after: State,
  first_id: Str,
  second_id: Str,
  year: Int,
) -> Bool {
  after.was_split_off(second_id, first_id, year)
    and every id: Text {
      if id != first_id and before.splits.row((first_id, id)) is some(earlier) {
        after.was_split_off(second_id, id, earlier)
      }
    }
    and every id: Text {
      if before.had_grown_at_split(first_id, id)
          or (before.plantings.row(id) is some(crop)
            and crop.bed_id == first_id
            and crop.year == year
            and crop.status.was_planted) {
        after.had_grown_at_split(second_id, id)
      }
    }
}

// `db` is any state after the split, so this holds however late a crop is recorded or corrected.
// The rules keep the split's rows for as long as the bed is there.
pub proof fn both_parts_rest(
  db: State,
  second_id: Text,
  split_year: Int,
  id: Text,
  crop: Planting,
  stood: Int,
  year: Int,
) {
  require db.crop_at(id) == crop and crop.status.was_planted
  require db.was_split_off(second_id, crop.bed_id, split_year)
  require crop.year < split_year or db.had_grown_at_split(second_id, id)
  require crop.stands_in(stood) and stood <= split_year
  require stood < year <= stood + db.rest_for(crop.family)
  claim not db.is_rested_for(crop.bed_id, crop.family, year)
  claim not db.is_rested_for(second_id, crop.family, year)

  prove db.rests_after(crop.bed_id, id, crop.family, year)
    and db.rests_after(second_id, id, crop.family, year)
}

// This is the harm: the soil forgets. Each part has to rest whenever the bed did up to this year,
// and in full after each year so far of a crop that grew.
pub spec fn loses_no_rest(
  before: State,
  after: State,
  bed_id: Str,
  second_id: Str,
  this_year: Int,
) -> Bool {
  every family: Family {
    every year: Int {
      after.is_rested_for(bed_id, family, year) == before.is_rested_for(bed_id, family, year)
        and if before.inherits_rest(bed_id, family, year)
            or (year <= this_year and not before.is_rested_for(bed_id, family, year)) {
              not after.is_rested_for(second_id, family, year)
            }
    }
  }
    and every id: Text {
      if before.plantings.row(id) is some(crop)
          and crop.bed_id == bed_id
          and crop.status.was_planted {
        every stood: Int {
          every year: Int {
            if crop.stands_in(stood)
                and stood <= this_year
                and stood < year <= stood + before.rest_for(crop.family) {
              not after.is_rested_for(second_id, crop.family, year)
            }
          }
        }
      }
    }
}

spec fn State.inherits_rest(self, bed_id: Str, family: Family, year: Int) -> Bool {
  any id: Text {
    @plantings.row(id)?.bed_id != bed_id and @rests_after(bed_id, id, family, year)
  }
}

pub spec fn State.has_same_records(self, other: State) -> Bool {
  identical(@plantings, other.plantings)
    and identical(@reports, other.reports)
    and identical(@corrections, other.corrections)
}

pub fn State.pass_on_rests(edit self, member: Member, from_id: Str, to_id: Str) {
  proved require from_id != to_id
  claim loses_no_rest(old self, self, from_id, to_id, member.this_year)
  claim passes_on(old self, self, from_id, to_id, member.this_year)
  claim every key: (Text, Text) {
    key.0 == to_id
      or (@inherited.row(key) == (old @inherited).row(key)
        and @splits.row(key) == (old @splits).row(key))
  }

  if @has_history(to_id) or @splits.count_under(to_id) > 0 or @inherited.count_under(to_id) > 0 {
    panic("a bed's id is never used twice")
  }

  @pass_on_sources(from_id, to_id, member.this_year)
  @pass_on_crops(member, from_id, to_id)
}

fn State.pass_on_sources(edit self, from_id: Str, to_id: Str, this_year: Year) {
  proved require from_id != to_id
  proved require every id: Text { @splits.row((to_id, id)) is none }
  claim every key: (Text, Text) {
    @splits.row(key)
      == if key.0 != to_id {
        (old @splits).row(key)
      } else if key.1 == from_id {
        this_year
      } else {
        (old @splits).row((from_id, key.1))
      }
  }

  keys = @splits.all().under(from_id).keys()
  prove every key in keys { key == (from_id, key.1) }
  for done, source in keys {
    invariant every key: (Text, Text) {
      @splits.row(key) == (old @splits).row(
        if key.0 == to_id and keys[..done].has((from_id, key.1)) { (from_id, key.1) } else { key }
      )
    }

    @splits.put((to_id, source.1), @splits.get(source) else panic("the row has just been found"))
  }

  @splits.put((to_id, from_id), this_year)
}

fn State.pass_on_crops(edit self, member: Member, from_id: Str, to_id: Str) {
  proved require from_id != to_id
  proved require every id: Text { @inherited.row((to_id, id)) is none }
  claim every key: (Text, Text) {
    @inherited.row(key)
      == if key.0 != to_id {
        (old @inherited).row(key)
      } else {
        (old self).stay_to_pass_on(from_id, key.1, member.this_year)
      }
  }

  keys = @inherited.all().under(from_id).keys()
  prove every key in keys { key == (from_id, key.1) }
  ids = keys.map(key => key.1) + @own_crop_ids(member, from_id)
  prove every id: Text {
    if @stay_to_pass_on(from_id, id, member.this_year) is not none { ids.has(id) }
  }

  for done, id in ids {
    invariant every key: (Text, Text) {
      @inherited.row(key)
        == if key.0 == to_id and ids[..done].has(key.1) {
          (old self).stay_to_pass_on(from_id, key.1, member.this_year)
        } else {
          (old @inherited).row(key)
        }
    }

    if @stay_to_pass_on(from_id, id, member.this_year) is some(stay) {
      @inherited.put((to_id, id), stay)
    }
  }
}

fn State.stay_to_pass_on(self, bed_id: Str, id: Str, this_year: Int) -> Stay? {
  has_grown = @plantings.get(id) is some(crop)
    and crop.bed_id == bed_id
    and crop.year == this_year
    and crop.status.was_planted
  if has_grown { one_year } else { @inherited.get((bed_id, id)) }
}

// For a crop that's being removed from its own bed.
fn State.remove_crop_from_other_parts(edit self, id: Str) {
  for key in @inherited.all_with_key(it => it.crop, id).keys() { @inherited.remove(key) }
}

// For a bed that's being deleted. Those that were split off it have rows of their own, so they lose
// nothing.
pub fn State.remove_inheritance_of_bed(edit self, bed_id: Str) {
  for key in @splits.all().under(bed_id).keys() { @splits.remove(key) }
  for key in @inherited.all().under(bed_id).keys() { @inherited.remove(key) }
}
