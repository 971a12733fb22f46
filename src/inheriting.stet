// The parts of a bed were one soil until it was split, so the second rests after what stood there
// by then. The crops stay with the first part, and are read from there as their records now stand.
part of state

pub data InheritedIndexes { crop: store.Index<Text> }

pub InheritedIndexes is store.Indexes<(Text, Text), Stay> {
  fn add_keys(edit self, key: (Text, Text), _stay: Stay) { @crop.add(key.1) }
}

pub data SplitIndexes { source: store.Index<Text> }

pub SplitIndexes is store.Indexes<(Text, Text), Year> {
  fn add_keys(edit self, key: (Text, Text), _year: Year) { @source.add(key.1) }
}

// ## What a bed rests after

// The longest stay that counts on a bed's ground for a crop that goes in at `slot`, or none if the
// crop doesn't count there at all. `id` is none for a crop that's still to be added.
fn State.reach(self, bed_id: Str, slot: Slot, id: Text?) -> Stay? {
  if slot.bed_id == bed_id { return :until_cleared }
  if @splits.get((bed_id, slot.bed_id)) is some(year) and slot.year < year {
    return :more_years(year - slot.year)
  }

  @inherited.get((bed_id, try id))
}

// A crop as it stood on a bed's ground, whether that's its own bed or was split off it. The rules
// and the refusals both ask this, so both_parts_rest checks it.
fn State.crop_on(self, bed_id: Str, id: Str) -> Planting? {
  crop = try @plantings.get(id)
  longest = try @reach(bed_id, crop.slot(), id)
  Planting {
    ..crop,
    bed_id,
    stay: if crop.stay.is_longer_than(longest) { longest } else { crop.stay },
  }
}

fn State.crops_on(self, bed_id: Str) -> List<Planting> {
  claim @are_crops_on(bed_id, result)

  source_ids = @splits.all().under(bed_id).keys().map(key => key.1)
  named_ids = @inherited.all().under(bed_id).keys().map(key => key.1)
  prove every id: Text {
    if @splits.row((bed_id, id)) is not none { source_ids.has(id) }
  }

  prove every id: Text {
    if @inherited.row((bed_id, id)) is not none { named_ids.has(id) }
  }

  ids = @crop_ids_in([bed_id]) + @crop_ids_in(source_ids) + named_ids
  prove every id: Text {
    if @crop_on(bed_id, id) is not none { ids.has(id) }
  }

  ids.filter_map(id => @crop_on(bed_id, id))
}

fn State.crop_ids_in(self, bed_ids: [Text]) -> List<Text> {
  claim every id: Text {
    if @plantings.row(id) is some(crop) and bed_ids.has(crop.bed_id) { result.has(id) }
  }

  var ids = List<Text>()
  for done, bed_id in bed_ids {
    invariant every id: Text {
      if @plantings.row(id) is some(crop) and bed_ids[..done].has(crop.bed_id) { ids.has(id) }
    }

    ids += @plantings.all_with_key(it => it.bed, bed_id).keys()
  }

  ids
}

spec fn State.are_crops_on(self, bed_id: Str, crops: [Planting]) -> Bool {
  every id: Text {
    if @crop_on(bed_id, id) is some(crop) { crops.has(crop) }
  }
    and every crop in crops {
      any id: Text { @crop_on(bed_id, id) == crop }
    }
}

// All that a bed rests after, both its own and inherited.
pub fn State.soil(self, _member: Member, bed_id: Str) -> List<Planting> {
  claim @is_soil_of(bed_id, result)

  soil = @crops_on(bed_id)
  prove every crop in soil {
    rotation.counts(soil, crop, @rest_for(crop.family))
      == (crop.status != :skipped and not @is_spoiled(crop))
  }

  soil
}

// Whether the rule of rest gives the same answers from `soil` as it does from the tables.
pub spec fn State.is_soil_of(self, bed_id: Str, soil: [Planting]) -> Bool {
  every family: Family {
    every year: Int {
      @is_rested_for(bed_id, family, year)
        == not rotation.is_closed(soil, family, year, @rest_for(family))
    }
  }
}

// ## The plans that a crop can spoil

// Whether a crop that goes in at `slot` is near enough to spoil the plan, given its family and a
// long enough stay.
fn State.reaches(self, slot: Slot, id: Text?, plan: Planting) -> Bool {
  plan.bed_id == slot.bed_id
    or (@reach(plan.bed_id, slot, id) is some(longest)
      and rotation.keeps_out(slot.year, longest, @rest_for(plan.family), plan.year))
}

// The plans of any family that such a crop is near enough to spoil, with its own bed's first.
pub fn State.plans_in_reach(self, _member: Member, slot: Slot, id: Text?) -> List<Planting> {
  claim @are_plans_in_reach(slot, id, result)

  @plans_reached(slot, id)
}

// This is for the rules, which have no Member.
fn State.plans_reached(self, slot: Slot, id: Text?) -> List<Planting> {
  claim @are_plans_in_reach(slot, id, result)

  ids = @crop_ids_in([slot.bed_id]) + @crop_ids_in(@parts_reached(slot, id))
  prove every plan_id: Text {
    if @plantings.row(plan_id) is some(plan) and @reaches(slot, id, plan) { ids.has(plan_id) }
  }

  ids
    .filter_map(plan_id => @plantings.get(plan_id))
    .filter(plan => plan.status == :planned and @reaches(slot, id, plan))
}

// The other beds that a crop counts in, in the order that they were split off.
fn State.parts_reached(self, slot: Slot, id: Text?) -> List<Text> {
  claim every bed_id: Text {
    if bed_id != slot.bed_id and @reach(bed_id, slot, id) is not none { result.has(bed_id) }
  }

  later = @splits
    .all_with_key(it => it.source, slot.bed_id)
    .keys()
    .filter(key => @splits.get(key) is some(year) and slot.year < year)
  named = id.map(crop_id => @inherited.all_with_key(it => it.crop, crop_id).keys()) else []
  prove every bed_id: Text {
    if @splits.row((bed_id, slot.bed_id)) is some(year) and slot.year < year {
      later.has((bed_id, slot.bed_id))
    }
  }

  prove every bed_id: Text {
    if id is some(crop_id) and @inherited.row((bed_id, crop_id)) is not none {
      named.has((bed_id, crop_id))
    }
  }

  bed_ids = later.map(key => key.0) + named.map(key => key.0)
  prove every bed_id: Text {
    if bed_id != slot.bed_id and @reach(bed_id, slot, id) is not none { bed_ids.has(bed_id) }
  }

  bed_ids.sorted()
}

pub spec fn State.are_plans_in_reach(self, slot: Slot, id: Text?, plans: [Planting]) -> Bool {
  every plan_id: Text {
    if @plantings.row(plan_id) is some(plan)
        and plan.status == :planned
        and @reaches(slot, id, plan) {
      plans.has(plan)
    }
  }
    and every plan in plans {
      @reaches(slot, id, plan) and any plan_id: Text { @plantings.row(plan_id) == plan }
    }
}

// ## Splitting

// Returns the id of the bed that this one was split off, and the year. If that has been deleted,
// it's the last bed before it that the ground was part of. Ids sort by age.
pub fn State.split_from(self, bed_id: Str) -> (Text, Year)? {
  key = try @splits.all().under(bed_id).keys().last_where(key => @beds.has(key.1))
  (key.1, try @splits.get(key))
}

// Whether the ground of `bed_id` was part of `source_id` until a split in `year`.
pub spec fn State.was_split_off(self, bed_id: Str, source_id: Str, year: Int) -> Bool {
  @splits.row((bed_id, source_id)) == year
}

// Whether the crop was recorded as grown when the bed's ground was split off, in the crop's year.
pub spec fn State.had_grown_at_split(self, bed_id: Str, id: Str) -> Bool {
  @inherited.row((bed_id, id)) == one_year
}

// Whether the second part has all that a split in `year` gives it: the first part as a source, that
// one's own sources, and the crops that had grown.
pub spec fn passes_on(
  before: State,
  after: State,
  first_id: Str,
  second_id: Str,
  year: Int,
) -> Bool {
  after.was_split_off(second_id, first_id, year)
    and every id: Text {
      if id != first_id and before.splits.row((first_id, id)) is some(earlier) {
        after.was_split_off(second_id, id, earlier)
      }
    }
    and every id: Text {
      if before.had_grown_at_split(first_id, id)
          or (before.plantings.row(id) is some(crop)
            and crop.bed_id == first_id
            and crop.year == year
            and crop.status.was_planted) {
        after.had_grown_at_split(second_id, id)
      }
    }
}

// `db` is any state after the split, so this holds however late a crop is recorded or corrected.
// The rules keep the split's rows for as long as the bed is there.
pub proof fn both_parts_rest(
  db: State,
  second_id: Text,
  split_year: Int,
  id: Text,
  crop: Planting,
  stood: Int,
  year: Int,
) {
  require db.crop_at(id) == crop and crop.status.was_planted
  require db.was_split_off(second_id, crop.bed_id, split_year)
  require crop.year < split_year or db.had_grown_at_split(second_id, id)
  require crop.stands_in(stood) and stood <= split_year
  require stood < year <= stood + db.rest_for(crop.family)
  claim not db.is_rested_for(crop.bed_id, crop.family, year)
  claim not db.is_rested_for(second_id, crop.family, year)

  prove db.rests_after(crop.bed_id, id, crop.family, year)
    and db.rests_after(second_id, id, crop.family, year)
}

// A rest depends on nothing but these four tables.
pub proof fn rests_alike(a: State, b: State) {
  require a.has_same_soil(b)
  claim every bed_id: Text {
    every family: Family {
      every year: Int {
        a.is_rested_for(bed_id, family, year) == b.is_rested_for(bed_id, family, year)
          and a.inherits_rest(bed_id, family, year) == b.inherits_rest(bed_id, family, year)
      }
    }
  }

  prove every bed_id: Text {
    every id: Text { a.crop_on(bed_id, id) == b.crop_on(bed_id, id) }
  }

  prove every plan: Planting { a.is_spoiled(plan) == b.is_spoiled(plan) }
}

pub spec fn State.has_same_soil(self, other: State) -> Bool {
  identical(@plantings, other.plantings)
    and identical(@splits, other.splits)
    and identical(@inherited, other.inherited)
    and identical(@rests, other.rests)
}

// This is the harm: the soil forgets. Each part has to rest whenever the bed did up to this year,
// and in full after each year so far of a crop that grew.
pub spec fn loses_no_rest(
  before: State,
  after: State,
  bed_id: Str,
  second_id: Str,
  this_year: Int,
) -> Bool {
  every family: Family {
    every year: Int {
      after.is_rested_for(bed_id, family, year) == before.is_rested_for(bed_id, family, year)
        and if before.inherits_rest(bed_id, family, year)
            or (year <= this_year and not before.is_rested_for(bed_id, family, year)) {
              not after.is_rested_for(second_id, family, year)
            }
    }
  }
    and every id: Text {
      if before.plantings.row(id) is some(crop)
          and crop.bed_id == bed_id
          and crop.status.was_planted {
        every stood: Int {
          every year: Int {
            if crop.stands_in(stood)
                and stood <= this_year
                and stood < year <= stood + before.rest_for(crop.family) {
              not after.is_rested_for(second_id, crop.family, year)
            }
          }
        }
      }
    }
}

spec fn State.inherits_rest(self, bed_id: Str, family: Family, year: Int) -> Bool {
  any id: Text {
    @plantings.row(id)?.bed_id != bed_id and @rests_after(bed_id, id, family, year)
  }
}

pub spec fn State.has_same_records(self, other: State) -> Bool {
  identical(@plantings, other.plantings)
    and identical(@reports, other.reports)
    and identical(@corrections, other.corrections)
}

pub fn State.pass_on_rests(edit self, member: Member, from_id: Str, to_id: Str) {
  proved require from_id != to_id
  claim loses_no_rest(old self, self, from_id, to_id, member.this_year)
  claim passes_on(old self, self, from_id, to_id, member.this_year)
  claim every key: (Text, Text) {
    key.0 == to_id
      or (@inherited.row(key) == (old @inherited).row(key)
        and @splits.row(key) == (old @splits).row(key))
  }

  if @has_history(to_id) or @splits.count_under(to_id) > 0 or @inherited.count_under(to_id) > 0 {
    panic("a bed's id is never used twice")
  }

  @pass_on_sources(from_id, to_id, member.this_year)
  @pass_on_crops(member, from_id, to_id)
}

fn State.pass_on_sources(edit self, from_id: Str, to_id: Str, this_year: Year) {
  proved require from_id != to_id
  proved require every id: Text { @splits.row((to_id, id)) is none }
  claim every key: (Text, Text) {
    @splits.row(key)
      == if key.0 != to_id {
        (old @splits).row(key)
      } else if key.1 == from_id {
        this_year
      } else {
        (old @splits).row((from_id, key.1))
      }
  }

  keys = @splits.all().under(from_id).keys()
  prove every key in keys { key == (from_id, key.1) }
  for done, source in keys {
    invariant every key: (Text, Text) {
      @splits.row(key) == (old @splits).row(
        if key.0 == to_id and keys[..done].has((from_id, key.1)) { (from_id, key.1) } else { key }
      )
    }

    @splits.put((to_id, source.1), @splits.get(source) else panic("the row has just been found"))
  }

  @splits.put((to_id, from_id), this_year)
}

fn State.pass_on_crops(edit self, member: Member, from_id: Str, to_id: Str) {
  proved require from_id != to_id
  proved require every id: Text { @inherited.row((to_id, id)) is none }
  claim every key: (Text, Text) {
    @inherited.row(key)
      == if key.0 != to_id {
        (old @inherited).row(key)
      } else {
        (old self).stay_to_pass_on(from_id, key.1, member.this_year)
      }
  }

  keys = @inherited.all().under(from_id).keys()
  prove every key in keys { key == (from_id, key.1) }
  ids = keys.map(key => key.1) + @planting_ids(member, from_id)
  prove every id: Text {
    if @stay_to_pass_on(from_id, id, member.this_year) is not none { ids.has(id) }
  }

  for done, id in ids {
    invariant every key: (Text, Text) {
      @inherited.row(key)
        == if key.0 == to_id and ids[..done].has(key.1) {
          (old self).stay_to_pass_on(from_id, key.1, member.this_year)
        } else {
          (old @inherited).row(key)
        }
    }

    if @stay_to_pass_on(from_id, id, member.this_year) is some(stay) {
      @inherited.put((to_id, id), stay)
    }
  }
}

fn State.stay_to_pass_on(self, bed_id: Str, id: Str, this_year: Int) -> Stay? {
  has_grown = @plantings.get(id) is some(crop)
    and crop.bed_id == bed_id
    and crop.year == this_year
    and crop.status.was_planted
  if has_grown { one_year } else { @inherited.get((bed_id, id)) }
}

fn State.forget_inherited(edit self, id: Str) {
  for key in @inherited.all_with_key(it => it.crop, id).keys() { @inherited.remove(key) }
}

// The beds that were split off this one have rows of their own, so they lose nothing.
pub fn State.drop_inherited(edit self, bed_id: Str) {
  for key in @splits.all().under(bed_id).keys() { @splits.remove(key) }
  for key in @inherited.all().under(bed_id).keys() { @inherited.remove(key) }
}
