// Listing a crop under a new family refiles each plan and record of it. The page's word for that is
// "move".
part of state

// The families that listing a crop would take plans or records from, and how many beds have those.
pub data Refiling { from: List<Family>, bed_count: Int }

// This is none if nothing would be refiled.
pub fn State.refiling(self, crop: Str, family: Family) -> Refiling? {
  claim every id: Text {
    if @plantings.row(id) is some(saved) and is_misfiled(saved, crop, family) {
      result is some(refiling) and refiling.from.has(saved.family)
    }
  }

  misfiled = @misfiled_ids(crop, family).filter_map(id => @plantings.get(id))
  if misfiled.is_empty() { return none }
  Refiling {
    from: Family.all.filter(other => misfiled.any(saved => saved.family == other)),
    bed_count: Set.of(misfiled.map(saved => saved.bed_id)).size,
  }
}

// If beds have the crop under another family, they're refiled, so long as that's just what was
// `accepted`. Like a new rest period, it can block plans, which are then flagged.
pub fn State.list_crop(
  edit self,
  edit tx: saved_state.Tx,
  crop: Str,
  family: Family,
  accepted: Refiling?,
) {
  claim every id: Text {
    if (old @plantings).row(id) is some(was) and @plantings.row(id)?.family != was.family {
      accepted is some(refiling) and refiling.from.has(was.family)
    }
  }

  claim if succeeds {
    every id: Text {
      if @plantings.row(id) is some(saved) { not is_misfiled(saved, crop, family) }
    }
  }

  if @refiling(crop, family) is some(refiling) and accepted != refiling {
    fail calls.invalid(
      "That would move {crop} to {family.noun()} in {refiling.bed_count.with_noun("bed", "beds")}. Add it again, and confirm that."
    )
  }

  @added_crops.put(crop, family)
  ids = @misfiled_ids(crop, family)
  for done, id in ids {
    invariant only_refiles(old self, self, crop, family)
    invariant lists_each_refiling(old self, self)
    invariant every i in 0..done { @plantings.row(ids[i])?.family == family }

    saved = @plantings.get(id) else panic("the crop has just been found")
    @plantings.put(id, Planting { ..saved, family })
    corrections.list_refiling(edit self, edit tx, saved, family)
  }
}

// Returns the ids of the plans and records that have this crop under some other family.
fn State.misfiled_ids(self, crop: Str, family: Family) -> List<Text> {
  // The rule and list_crop both ask this.
  claim every id: Text {
    result.has(id)
      == (@plantings.row(id) is some(saved)
        and saved.family != family
        and unicode.name_key(saved.crop) == unicode.name_key(crop))
  }

  @plantings.all()
    .keys()
    .filter(id => @plantings.get(id) is some(saved) and is_misfiled(saved, crop, family))
}

fn is_misfiled(saved: Planting, crop: Str, family: Family) -> Bool {
  saved.family != family and unicode.name_key(saved.crop) == unicode.name_key(crop)
}

spec fn only_refiles(before: State, after: State, crop: Str, family: Family) -> Bool {
  every id: Text {
    identical(after.plantings.row(id), before.plantings.row(id))
      or (before.plantings.row(id) is some(was)
        and is_misfiled(was, crop, family)
        and after.plantings.row(id) == Planting { ..was, family })
  }
}

spec fn lists_each_refiling(before: State, after: State) -> Bool {
  every id: Text {
    if before.plantings.row(id) is some(was) and after.plantings.row(id)?.family != was.family {
      any key: (Text, Text) {
        key.0 == was.bed_id
          and before.corrections.row(key) is none
          and after.corrections.row(key)?.year == was.year
      }
    }
  }
    and every key: (Text, Text) {
      before.corrections.row(key) is none or after.corrections.row(key) is not none
    }
}
