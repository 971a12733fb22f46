// The only ways for a mutation to write a crop, a report or a correction, apart from refiling.stet,
// since those tables are private. Saving a crop checks its warnings and its bed's retirement, so no
// mutation can leave those out.
part of state

// `accepted` has the warnings that the member has read and agreed to go ahead with.
pub fn State.add_planting(edit self, member: Member, id: Str, crop: Planting, accepted: [Text]) {
  claim blocks_no_plan_unwarned(old self, self, member, crop.bed_id, accepted)
  claim plants_nothing_unwarned(old self, self, member, accepted)

  if @inherited.count_by(it => it.crop, id) > 0 { panic("a crop's id is never used twice") }
  @check_ends_in_time(crop)
  @check_was_warned(member, none, crop, accepted)
  @plantings.insert(id, crop)
}

pub fn State.put_planting(edit self, member: Member, id: Str, crop: Planting, accepted: [Text]) {
  claim blocks_no_plan_unwarned(old self, self, member, crop.bed_id, accepted)
  claim plants_nothing_unwarned(old self, self, member, accepted)

  // A crop spoils or frees only later plans, so it doesn't alter the rest in its own year.
  claim if (old @plantings).row(id)?.year == crop.year {
    @is_rested_for(crop.bed_id, crop.family, crop.year)
      == (old self).is_rested_for(crop.bed_id, crop.family, crop.year)
  }

  // A plan is checked again as it's planted, since the rest may have changed after it was made.
  spoils_no_more = @plantings.get(id) is some(saved)
    and not saved.status.is_advanced_by(crop.status)
    and saved.bed_id == crop.bed_id
    and saved.year == crop.year
    and saved.family == crop.family
    and not crop.stay.is_longer_than(saved.stay)
    and (saved.status != :planned or saved.plan_key() == crop.plan_key())
  if not spoils_no_more {
    @check_ends_in_time(crop)
    @check_was_warned(member, id, crop, accepted)
  }

  @plantings.put(id, crop)
}

fn State.check_ends_in_time(self, crop: Planting) {
  if crop.status == :skipped { return }
  if @retirement_in(crop.bed_id, crop.year, crop.stay) is some(year) {
    fail calls.invalid("This bed is retired from {year} on, so {crop.crop} can't stay that long.")
  }
}

// Returns the year from which the bed is retired, if a stay's later years would reach it.
pub fn State.retirement_in(self, bed_id: Str, first: Year, stay: Stay) -> Int? {
  year = try @beds.get(bed_id)?.retired_from
  if stay != one_year and stay.lasts_into(first, year) { year } else { none }
}

// This is the harm as a plan's gardener sees it: they could have planted it, and now they can't.
// It needs no warning only if all that blocks it is a spoiled plan that has come to count again.
// The plan may be in any bed. `bed_id` is the one that the warning was read in.
pub spec fn blocks_no_plan_unwarned(
  before: State,
  after: State,
  member: Member,
  bed_id: Str,
  accepted: [Text],
) -> Bool {
  every id: Text {
    if before.plantings.row(id) is some(plan)
        and plan.status == :planned
        and plan.year >= member.this_year
        and before.is_rested_for(plan.bed_id, plan.family, plan.year)
        and not after.is_rested_for(plan.bed_id, plan.family, plan.year) {
      accepted.has(wording.warning_of(before, member, bed_id, plan))
        or is_blocked_only_by_freed_plans(before, after, plan)
    }
  }
}

spec fn is_blocked_only_by_freed_plans(before: State, after: State, plan: Planting) -> Bool {
  every id: Text {
    if after.rests_after(plan.bed_id, id, plan.family, plan.year) {
      before.plantings.row(id) == after.plantings.row(id)
        and before.crop_in_soil(plan.bed_id, id) is some(other)
        and before.is_spoiled(other)
    }
  }
}

// A plan that's only blocked by another plan still has a chance, until that one is planted.
// Keeping a grown crop for longer is like planting it.
pub spec fn plants_nothing_unwarned(
  before: State,
  after: State,
  member: Member,
  accepted: [Text],
) -> Bool {
  every id: Text {
    if after.plantings.row(id) is some(crop)
        and crop.status.was_planted
        and not (before.plantings.row(id) is some(was)
          and was.status.was_planted
          and not crop.stay.is_longer_than(was.stay)) {
      before.is_warned(member, crop.slot(), id, crop.family, crop.stay, accepted)
    }
  }
}

pub fn State.remove_planting(edit self, id: Str) {
  @remove_crop_from_other_parts(id)
  @plantings.remove(id)
}

pub fn State.put_report(edit self, id: Str, year: Int, take report: Report) {
  @reports.put((id, year), report)
}

// Drops a crop's reports for the years after `last`. Returns them in order, for the caller to list.
pub fn State.drop_reports(edit self, member: Member, id: Str, last: Int) -> List<DroppedReport> {
  claim drops_into(old self, self, id, last, member.this_year, result)
  claim @has_same_rests(old self)

  var dropped = List<DroppedReport>()
  for year in (last + 1)..(member.this_year + 1) {
    invariant drops_into(old self, self, id, last, year - 1, dropped)

    report = @reports.get((id, year)) else continue
    dropped.push(DroppedReport { year, report })
    @reports.remove((id, year))
  }

  proof rests_alike(old self, self)
  dropped
}

spec fn drops_into(
  before: State,
  after: State,
  id: Str,
  last: Int,
  through: Int,
  dropped: [DroppedReport],
) -> Bool {
  every key: (Text, Int) {
    if key.0 == id and last < key.1 <= through {
      after.reports.row(key) is none
        and if before.reports.row(key) is some(was) {
          dropped.has(DroppedReport { year: key.1, report: was })
        }
    } else {
      identical(after.reports.row(key), before.reports.row(key))
    }
  }
}

// In a finished year, a new gardener means that the record was wrong, and not that the bed changed
// hands. So the crops that were put down to the old one were really theirs.
pub fn State.credit_crops(edit self, bed_id: Str, year: Int, from_id: Text?, to_id: Text?) {
  claim every id: Text {
    identical(@plantings.row(id), (old @plantings).row(id))
      or ((old @plantings).row(id) is some(was)
        and was.bed_id == bed_id
        and was.year == year
        and was.grower_id == from_id
        and @plantings.row(id) == Planting { ..was, grower_id: to_id })
  }

  for id in @plantings.all_with_key(it => it.bed, bed_id).keys() {
    crop = @plantings.get(id) else continue
    if crop.bed_id == bed_id and crop.year == year and crop.grower_id == from_id {
      @plantings.put(id, Planting { ..crop, grower_id: to_id })
    }
  }
}

// corrections.stet decides when to call this.
pub fn State.add_correction(edit self, edit tx: saved_state.Tx, slot: Slot, summary: Text) {
  claim @has_same_rests(old self)

  signature = Signature { name: account.name_of(self, tx.user_id), role: roles.with_rank(tx.role) }
  correction = Correction {
    year: slot.year,
    summary,
    author_id: tx.user_id,
    made_at: tx.now,
    signature,
  }

  @corrections.insert((slot.bed_id, tx.new_id()), correction)
  proof rests_alike(old self, self)
}
