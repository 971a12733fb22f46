// The second part of a split bed is the same soil, so it rests after what had stood there. The
// crops themselves stay with the first part. Only a split adds to what a bed has inherited, so no
// choice that's made in one part can block a plan in the other.
part of state

pub data InheritedIndexes { crop: store.Index<Text> }

pub InheritedIndexes is store.Indexes<(Text, Text), Stay> {
  fn add_keys(edit self, key: (Text, Text), _stay: Stay) { @crop.add(key.1) }
}

// All that a bed rests after, both its own and inherited.
pub fn State.soil(self, _member: Member, bed_id: Str) -> List<Planting> {
  claim @is_soil_of(bed_id, result)

  (history, inherited) = (@crops_in(bed_id), @inherited_by(bed_id))
  prove every family: Family {
    every year: Int {
      @is_rested_for(bed_id, family, year)
        == not (rotation.is_closed(history, family, year, @rest_for(family))
          or @inherits_rest(bed_id, family, year))
    }
  } by {
    history_shows_rest(self, bed_id, history, family)
  }

  if inherited.is_empty() { return history }

  // Only the bed's own plans can be spoiled, so those are settled before the two lists are joined.
  own = history.filter(crop => rotation.counts(history, crop, @rest_for(crop.family)))
  settled(own + inherited)
}

// The crops, with none of them spoiling another.
fn settled(crops: [Planting]) -> List<Planting> {
  claim every family: Family {
    every year: Int {
      every rest: Rest {
        rotation.is_closed(result, family, year, rest) == rests_after_any(crops, family, year, rest)
      }
    }
  }

  plain = crops.map(crop => Planting { ..crop, warned_of: [] })
  prove every crop in plain {
    every rest: Rest {
      rotation.counts(plain, crop, rest) == (crop.status != :skipped)
    }
  }

  plain
}

spec fn rests_after_any(crops: [Planting], family: Family, year: Int, rest: Rest) -> Bool {
  any crop in crops {
    crop.family == family
      and crop.status != :skipped
      and is_in_rest(crop.year, crop.stay, rest, year)
  }
}

// Whether the rule of rest gives the same answers from `soil` as it does from the tables.
pub spec fn State.is_soil_of(self, bed_id: Str, soil: [Planting]) -> Bool {
  every family: Family {
    every year: Int {
      @is_rested_for(bed_id, family, year)
        == not rotation.is_closed(soil, family, year, @rest_for(family))
    }
  }
}

fn State.inherited_by(self, bed_id: Str) -> List<Planting> {
  claim every family: Family {
    every year: Int {
      @inherits_rest(bed_id, family, year)
        == rests_after_any(result, family, year, @rest_for(family))
    }
  }

  keys = @inherited.all().under(bed_id).keys()
  prove every key in keys { key == (bed_id, key.1) }
  keys.filter_map(key => @as_inherited(bed_id, key.1))
}

fn State.as_inherited(self, bed_id: Str, id: Str) -> Planting? {
  Planting { ..try @plantings.get(id), stay: try @inherited.get((bed_id, id)) }
}

// This is the harm: the soil forgets. Each part has to rest whenever the bed did up to this year,
// and in full after each year so far of a crop that grew.
pub spec fn loses_no_rest(
  before: State,
  after: State,
  bed_id: Str,
  second_id: Str,
  this_year: Int,
) -> Bool {
  every family: Family {
    every year: Int {
      after.is_rested_for(bed_id, family, year) == before.is_rested_for(bed_id, family, year)
        and if before.inherits_rest(bed_id, family, year)
            or (year <= this_year and not before.is_rested_for(bed_id, family, year)) {
              not after.is_rested_for(second_id, family, year)
            }
    }
  }
    and every id: Text {
      if before.plantings.row(id) is some(crop)
          and crop.bed_id == bed_id
          and crop.status.was_planted {
        every stood: Int {
          every year: Int {
            if crop.stands_in(stood)
                and stood <= this_year
                and stood < year <= stood + before.rest_for(crop.family) {
              not after.is_rested_for(second_id, crop.family, year)
            }
          }
        }
      }
    }
}

pub spec fn State.has_same_records(self, other: State) -> Bool {
  identical(@plantings, other.plantings)
    and identical(@reports, other.reports)
    and identical(@corrections, other.corrections)
}

pub fn State.pass_on_rests(edit self, member: Member, from_id: Str, to_id: Str) {
  proved require from_id != to_id
  claim loses_no_rest(old self, self, from_id, to_id, member.this_year)
  claim every key: (Text, Text) {
    key.0 == to_id or @inherited.row(key) == (old @inherited).row(key)
  }

  passed = @stays_so_far(member, from_id)
  for done, (id, stay) in passed {
    invariant every i in 0..done { @inherited.row((to_id, passed[i].0)) == passed[i].1 }
    invariant every key: (Text, Text) {
      key.0 == to_id or @inherited.row(key) == (old @inherited).row(key)
    }

    @inherited.insert((to_id, id), stay)
  }

  prove every family: Family {
    every year: Int {
      @inherits_rest(from_id, family, year) == (old self).inherits_rest(from_id, family, year)
    }
  }
}

// How long each crop that a bed rests after has stood there, by the crop's id.
fn State.stays_so_far(self, member: Member, bed_id: Str) -> List<(Text, Stay)> {
  claim every id: Text {
    if @inherited.row((bed_id, id)) is some(stay) { result.has((id, stay)) }
  }

  claim every id: Text {
    if @plantings.row(id) is some(crop) and crop.bed_id == bed_id and crop.status != :skipped {
      if crop.status.was_planted or (crop.year < member.this_year and not @is_spoiled(crop)) {
        result.has((id, crop.stay.up_to(crop.year, member.this_year)))
      }
    }
  }

  history = @history(member, bed_id)
  prove every crop in history {
    rotation.counts(history, crop, @rest_for(crop.family))
      == (crop.status != :skipped and not @is_spoiled(crop))
  }

  keys = @inherited.all().under(bed_id).keys()
  earlier = keys.filter_map(key => (key.1, try @inherited.get(key)))
  own = @planting_ids(member, bed_id).filter_map(id => (id, try @stay_so_far(member, history, id)))
  prove every id: Text {
    if @inherited.row((bed_id, id)) is some(stay) {
      keys.has((bed_id, id)) and earlier.has((id, stay))
    }
  }

  prove every id: Text {
    if @plantings.row(id)?.bed_id == bed_id and @stay_so_far(member, history, id) is some(stay) {
      own.has((id, stay))
    }
  }

  earlier + own
}

fn State.stay_so_far(self, member: Member, history: [Planting], id: Str) -> Stay? {
  crop = try @plantings.get(id)
  has_stood = crop.status.was_planted or crop.year < member.this_year
  if not (has_stood and rotation.counts(history, crop, @rest_for(crop.family))) { return none }
  crop.stay.up_to(crop.year, member.this_year)
}

// This follows a change to a crop. What's taken back from its record is taken back from each bed
// that inherited it.
fn State.trim_inherited(edit self, id: Str, stay: Stay?) {
  claim every key: (Text, Text) {
    @inherited.row(key)
      == if key.1 == id {
        shorter((old @inherited).row(key), stay)
      } else {
        (old @inherited).row(key)
      }
  }

  keys = @inherited.all_with_key(it => it.crop, id).keys()
  for done, key in keys {
    invariant every other: (Text, Text) {
      @inherited.row(other)
        == if keys[..done].has(other) {
          shorter((old @inherited).row(other), stay)
        } else {
          (old @inherited).row(other)
        }
    }

    match shorter(@inherited.get(key), stay) {
      some(kept) => @inherited.put(key, kept)
      none => @inherited.remove(key)
    }
  }
}

fn shorter(first: Stay?, second: Stay?) -> Stay? {
  if (try first).is_longer_than(try second) { second } else { first }
}

pub fn State.drop_inherited(edit self, bed_id: Str) {
  for key in @inherited.all().under(bed_id).keys() { @inherited.remove(key) }
}
