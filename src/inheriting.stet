// The parts of a bed were one soil until it was split, so the second rests after what stood there
// by then. The crops stay with the first part, and are read from there as their records now stand.
part of state

pub data InheritedIndexes { crop: store.Index<Text> }

pub InheritedIndexes is store.Indexes<(Text, Text), Stay> {
  fn add_keys(edit self, key: (Text, Text), _stay: Stay) { @crop.add(key.1) }
}

pub data SplitIndexes { source: store.Index<Text> }

pub SplitIndexes is store.Indexes<(Text, Text), Year> {
  fn add_keys(edit self, key: (Text, Text), _year: Year) { @source.add(key.1) }
}

// ## What a bed rests after

// The longest stay that counts on a bed's ground for a crop that goes in at `slot`, or none if the
// crop doesn't count there at all. `id` is none for a crop that's still to be added.
fn State.reach(self, bed_id: Str, slot: Slot, id: Text?) -> Stay? {
  if slot.bed_id == bed_id { return :until_cleared }
  if @splits.get((bed_id, slot.bed_id)) is some(year) and slot.year < year {
    return :more_years(year - slot.year)
  }

  @inherited.get((bed_id, try id))
}

// A crop as it stood on a bed's ground, whether that's its own bed or was split off it.
fn State.crop_on(self, bed_id: Str, id: Str) -> Planting? {
  crop = try @plantings.get(id)
  longest = try @reach(bed_id, crop.slot(), id)
  Planting {
    ..crop,
    bed_id,
    stay: if crop.stay.is_longer_than(longest) { longest } else { crop.stay },
  }
}

fn State.crops_on(self, bed_id: Str) -> List<Planting> {
  claim @are_crops_on(bed_id, result)

  source_ids = @splits.all().under(bed_id).keys().map(key => key.1)
  ids = source_ids.flat_map(source_id => @plantings.all_with_key(it => it.bed, source_id).keys())
    + @inherited.all().under(bed_id).keys().map(key => key.1)
  @crops_in(bed_id) + ids.filter_map(id => @crop_on(bed_id, id))
}

spec fn State.are_crops_on(self, bed_id: Str, crops: [Planting]) -> Bool {
  every id: Text {
    if @crop_on(bed_id, id) is some(crop) { crops.has(crop) }
  }
    and every crop in crops {
      any id: Text { @crop_on(bed_id, id) == crop }
    }
}

// All that a bed rests after, both its own and inherited.
pub fn State.soil(self, _member: Member, bed_id: Str) -> List<Planting> {
  claim @is_soil_of(bed_id, result)

  soil = @crops_on(bed_id)
  prove every crop in soil {
    rotation.counts(soil, crop, @rest_for(crop.family))
      == (crop.status != :skipped and not @is_spoiled(crop))
  }

  soil
}

// Whether the rule of rest gives the same answers from `soil` as it does from the tables.
pub spec fn State.is_soil_of(self, bed_id: Str, soil: [Planting]) -> Bool {
  every family: Family {
    every year: Int {
      @is_rested_for(bed_id, family, year)
        == not rotation.is_closed(soil, family, year, @rest_for(family))
    }
  }
}

// ## The plans that a crop can spoil

// Whether a crop that goes in at `slot` is near enough to spoil the plan, given its family and a
// long enough stay.
fn State.reaches(self, slot: Slot, id: Text?, plan: Planting) -> Bool {
  plan.bed_id == slot.bed_id
    or (@reach(plan.bed_id, slot, id) is some(longest)
      and rotation.keeps_out(slot.year, longest, @rest_for(plan.family), plan.year))
}

pub fn State.plans_in_reach(self, _member: Member, slot: Slot, id: Text?) -> List<Planting> {
  claim @are_plans_in_reach(slot, id, result)

  @plans_reached(slot, id)
}

// The bed's own plans come first, and then those of each part in the order that it was split off.
fn State.plans_reached(self, slot: Slot, id: Text?) -> List<Planting> {
  claim @are_plans_in_reach(slot, id, result)

  var keys = @splits.all_with_key(it => it.source, slot.bed_id).keys()
  keys.retain(key => @splits.get(key) is some(year) and slot.year < year)
  if id is some(crop_id) {
    keys += @inherited.all_with_key(it => it.crop, crop_id).keys()
  }

  crops = @crops_in(slot.bed_id) + keys.sorted().flat_map(key => @crops_in(key.0))
  crops.filter(plan => plan.status == :planned and @reaches(slot, id, plan))
}

pub spec fn State.are_plans_in_reach(self, slot: Slot, id: Text?, plans: [Planting]) -> Bool {
  every plan_id: Text {
    if @plantings.row(plan_id) is some(plan)
        and plan.status == :planned
        and @reaches(slot, id, plan) {
      plans.has(plan)
    }
  }
    and every plan in plans {
      @reaches(slot, id, plan) and any plan_id: Text { @plantings.row(plan_id) == plan }
    }
}

// ## Splitting

// Returns the id of the bed that this one was split off, and the year. If that has been deleted,
// it's the last bed before it that the ground was part of. Ids sort by age.
pub fn State.split_from(self, bed_id: Str) -> (Text, Year)? {
  key = try @splits.all().under(bed_id).keys().last_where(key => @beds.has(key.1))
  (key.1, try @splits.get(key))
}

// This is the harm: the soil forgets. Each part has to rest whenever the bed did up to this year,
// and in full after each year so far of a crop that grew.
pub spec fn loses_no_rest(
  before: State,
  after: State,
  bed_id: Str,
  second_id: Str,
  this_year: Int,
) -> Bool {
  every family: Family {
    every year: Int {
      after.is_rested_for(bed_id, family, year) == before.is_rested_for(bed_id, family, year)
        and if before.inherits_rest(bed_id, family, year)
            or (year <= this_year and not before.is_rested_for(bed_id, family, year)) {
              not after.is_rested_for(second_id, family, year)
            }
    }
  }
    and every id: Text {
      if before.plantings.row(id) is some(crop)
          and crop.bed_id == bed_id
          and crop.status.was_planted {
        every stood: Int {
          every year: Int {
            if crop.stands_in(stood)
                and stood <= this_year
                and stood < year <= stood + before.rest_for(crop.family) {
              not after.is_rested_for(second_id, crop.family, year)
            }
          }
        }
      }
    }
}

spec fn State.inherits_rest(self, bed_id: Str, family: Family, year: Int) -> Bool {
  any id: Text {
    @plantings.row(id)?.bed_id != bed_id and @rests_after(bed_id, id, family, year)
  }
}

pub spec fn State.has_same_records(self, other: State) -> Bool {
  identical(@plantings, other.plantings)
    and identical(@reports, other.reports)
    and identical(@corrections, other.corrections)
}

pub fn State.pass_on_rests(edit self, member: Member, from_id: Str, to_id: Str) {
  proved require from_id != to_id
  claim loses_no_rest(old self, self, from_id, to_id, member.this_year)
  claim every key: (Text, Text) {
    key.0 == to_id
      or (@inherited.row(key) == (old @inherited).row(key)
        and @splits.row(key) == (old @splits).row(key))
  }

  if not @crops_on(to_id).is_empty() { panic("a bed's id is never used twice") }
  for key in @splits.all().under(from_id).keys() {
    @splits.insert((to_id, key.1), @splits.get(key) else panic("it has just been found"))
  }

  for key in @inherited.all().under(from_id).keys() {
    @inherited.insert((to_id, key.1), @inherited.get(key) else panic("it has just been found"))
  }

  @splits.insert((to_id, from_id), member.this_year)
  for id in @planting_ids(member, from_id) {
    if @plantings.get(id) is some(crop)
        and crop.year == member.this_year
        and crop.status.was_planted {
      @inherited.insert((to_id, id), one_year)
    }
  }
}

fn State.forget_inherited(edit self, id: Str) {
  for key in @inherited.all_with_key(it => it.crop, id).keys() { @inherited.remove(key) }
}

// The beds that were split off this one have rows of their own, so they lose nothing.
pub fn State.drop_inherited(edit self, bed_id: Str) {
  for key in @splits.all().under(bed_id).keys() { @splits.remove(key) }
  for key in @inherited.all().under(bed_id).keys() { @inherited.remove(key) }
}
