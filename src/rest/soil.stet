// A bed's soil is every crop that it rests after: its own, and those that it inherited in a split.
part of state

// The longest stay that counts on a bed's ground for a crop that goes in at `slot`, or none if the
// crop doesn't count there at all. `id` is none for a crop that's still to be added.
fn State.longest_stay_in_soil(self, bed_id: Str, slot: Slot, id: Text?) -> Stay? {
  if slot.bed_id == bed_id { return :until_cleared }
  if @splits.get((bed_id, slot.bed_id)) is some(year) and slot.year < year {
    return :more_years(year - slot.year)
  }

  @inherited.get((bed_id, try id))
}

// A crop as it stood on a bed's ground, whether that's its own bed or was split off it. The rules
// and the refusals both ask this, so both_parts_rest checks it.
fn State.crop_in_soil(self, bed_id: Str, id: Str) -> Planting? {
  crop = try @plantings.get(id)
  longest = try @longest_stay_in_soil(bed_id, crop.slot(), id)
  Planting {
    ..crop,
    bed_id,
    stay: if crop.stay.is_longer_than(longest) { longest } else { crop.stay },
  }
}

// All that a bed rests after, both its own and inherited.
pub fn State.soil(self, _member: Member, bed_id: Str) -> Soil {
  claim @is_soil_of(bed_id, result)

  soil = @look_up_soil(bed_id)
  prove every crop in soil.crops {
    rotation.counts(soil, crop, @rest_for(crop.family))
      == (crop.status != :skipped and not @is_spoiled(crop))
  }

  soil
}

// Whether the rule of rest gives the same answers from `soil` as it does from the tables.
pub spec fn State.is_soil_of(self, bed_id: Str, soil: Soil) -> Bool {
  every family: Family {
    every year: Int {
      @is_rested_for(bed_id, family, year)
        == not rotation.is_closed(soil, family, year, @rest_for(family))
    }
  }
}

fn State.look_up_soil(self, bed_id: Str) -> Soil {
  claim @are_crops_in_soil(bed_id, result.crops)

  source_ids = @splits.all().under(bed_id).keys().map(key => key.1)
  named_ids = @inherited.all().under(bed_id).keys().map(key => key.1)
  prove every id: Text {
    if @splits.row((bed_id, id)) is not none { source_ids.has(id) }
  }

  prove every id: Text {
    if @inherited.row((bed_id, id)) is not none { named_ids.has(id) }
  }

  ids = @crop_ids_of_beds([bed_id]) + @crop_ids_of_beds(source_ids) + named_ids
  prove every id: Text {
    if @crop_in_soil(bed_id, id) is not none { ids.has(id) }
  }

  Soil { crops: ids.filter_map(id => @crop_in_soil(bed_id, id)) }
}

spec fn State.are_crops_in_soil(self, bed_id: Str, crops: [Planting]) -> Bool {
  every id: Text {
    if @crop_in_soil(bed_id, id) is some(crop) { crops.has(crop) }
  }
    and every crop in crops {
      any id: Text { @crop_in_soil(bed_id, id) == crop }
    }
}

fn State.crop_ids_of_beds(self, bed_ids: [Text]) -> List<Text> {
  claim every id: Text {
    if @plantings.row(id) is some(crop) and bed_ids.has(crop.bed_id) { result.has(id) }
  }

  var ids = List<Text>()
  for done, bed_id in bed_ids {
    invariant every id: Text {
      if @plantings.row(id) is some(crop) and bed_ids[..done].has(crop.bed_id) { ids.has(id) }
    }

    ids += @plantings.all_with_key(it => it.bed, bed_id).keys()
  }

  ids
}
