// Who may see and do what. Queries and mutations ask these functions, and don't test the user
// themselves. The exports that are only for a coordinator take `Staff` instead.
part of state

// A caller who has been let in. Only this module can make one, so an export can't skip the test.
pub check Member {
  pub readonly id: Text,
  pub readonly is_coordinator: Bool,
  pub readonly this_year: Int,
}

pub fn State.viewer(self, user: User, now: Now) -> Member { @admit(user.id, user.role, now) }
pub fn State.author(self, tx: saved_state.Tx) -> Member { @admit(tx.user_id, tx.role, tx.now) }

fn State.admit(self, id: Str, rank: Int, now: Moment) -> Member {
  claim succeeds == (rank >= Role.gardener.rank())
  claim if succeeds {
    result.id == id
      and result.is_coordinator == (rank >= Role.coordinator.rank())
      and result.this_year == @garden.year_at(now)
  }

  if rank < Role.gardener.rank() {
    fail calls.forbidden("You've joined. The garden opens once the coordinator lets you in.")
  }

  Member { id, is_coordinator: rank >= Role.coordinator.rank(), this_year: @garden.year_at(now) }
}

// ## Reading crops
// Every member may read every bed's history, since it limits whoever has the bed next. The rules
// have no Member, so they call a private twin whose name begins with `look_up`.

// This leaves out what a split bed has inherited, so a rest is worked out from `soil` instead.
pub fn State.own_crops(self, _member: Member, bed_id: Str) -> List<Planting> {
  claim @are_own_crops(bed_id, result)

  @look_up_own_crops(bed_id)
}

fn State.look_up_own_crops(self, bed_id: Str) -> List<Planting> {
  @plantings.all_with_key(it => it.bed, bed_id).values()
}

pub spec fn State.are_own_crops(self, bed_id: Str, crops: [Planting]) -> Bool {
  every id: Text {
    if @plantings.row(id) is some(crop) and crop.bed_id == bed_id { crops.has(crop) }
  }
    and every crop in crops {
      crop.bed_id == bed_id and any id: Text { @plantings.row(id) == crop }
    }
}

pub fn State.own_crop_ids(self, _member: Member, bed_id: Str) -> List<Text> {
  @plantings.all_with_key(it => it.bed, bed_id).keys()
}

pub fn State.has_crop(self, member: Member, slot: Slot, crop: Str) -> Bool {
  @own_crops(member, slot.bed_id).any(
    other => other.year == slot.year and unicode.name_key(other.crop) == unicode.name_key(crop)
  )
}

pub spec fn State.crop_at(self, id: Str) -> Planting? { @plantings.row(id) }

pub fn State.planting(self, _member: Member, id: Str) -> Planting {
  @plantings.get(id) else fail calls.not_found("That crop has been removed.")
}

pub spec fn State.report_at(self, id: Str, year: Int) -> Report? { @reports.row((id, year)) }

// This is none until someone reports on that later year of the crop.
pub fn State.report(self, _member: Member, id: Str, year: Int) -> Report? {
  @reports.get((id, year))
}

// The newest comes first.
pub fn State.corrections_to(self, _member: Member, bed_id: Str) -> List<Correction> {
  @corrections.all().under(bed_id).reversed().values()
}

// ## Changing crops
// The screens ask these too, so they offer just what the server would allow.

pub type Refusal =
  | not_your_bed(year: Int)
  | finished(year: Int)
  | too_late_to_plan(year: Int)
  | not_begun(year: Int)
  | recorded_by_another
  | resting(after: Planting)
  | outlives(crop: Text, kind: Kind)
  | never_planted
  | takes_no_report(year: Int)
  | not_a_result

// Fails with the reason, if there is one.
pub fn State.refuse(self, member: Member, refusal: Refusal?) {
  if refusal is some(reason) { fail calls.forbidden(wording.refusal(self, member, reason)) }
}

// Whether the member is the gardener of this bed, in a year that's still open.
pub fn State.tends(self, member: Member, bed_id: Str, year: Int) -> Bool {
  @holder(bed_id, year) == member.id and year >= member.this_year
}

spec fn State.is_own_open_plot(self, member: Member, crop: Planting) -> Bool {
  @assignments.row((crop.bed_id, crop.year)) == member.id and crop.year >= member.this_year
}

// Returns why the member may change nothing in this bed in this year.
pub fn State.bed_refusal(self, member: Member, bed_id: Str, year: Int) -> Refusal? {
  if member.is_coordinator or @tends(member, bed_id, year) { return none }
  if year < member.this_year { :finished(year) } else { :not_your_bed(year) }
}

// A year that hasn't begun only takes plans, and those are for the bed's own gardener to make.
pub fn State.may_add_to(self, member: Member, bed_id: Str, year: Int) -> Bool {
  @tends(member, bed_id, year) or (member.is_coordinator and year <= member.this_year)
}

pub fn State.removal_refusal(self, member: Member, crop: Planting) -> Refusal? {
  claim if member.is_coordinator { result is none }
  claim if @is_own_open_plot(member, crop) {
    if not crop.status.was_planted or crop.recorder_id == member.id { result is none }
  }

  if @bed_refusal(member, crop.bed_id, crop.year) is some(refusal) { return refusal }
  is_anothers = crop.status.was_planted and crop.recorder_id != member.id
  if is_anothers and not member.is_coordinator { :recorded_by_another } else { none }
}

pub fn State.addition_refusal(self, member: Member, crop: Planting) -> Refusal? {
  // The rules would all hold if everything were refused, so this claims that a gardener may use
  // their own bed for any family that it has rested from.
  claim if @assignments.row((crop.bed_id, crop.year)) == member.id
      and (crop.year == member.this_year
        or (crop.year > member.this_year and crop.status == :planned))
      and @is_rested_for(crop.bed_id, crop.family, crop.year) {
    result is none
  }

  // Nothing but the coordinator's record gets into a bed that's resting.
  claim if result is none and crop.status != :skipped {
    @is_rested_for(crop.bed_id, crop.family, crop.year)
      or (member.is_coordinator and crop.status.was_planted)
  }

  Planting { bed_id, year, family, status, .. } = crop
  if @bed_refusal(member, bed_id, year) is some(refusal) { return refusal }
  if status == :skipped { return none }
  if status == :planned {
    if year < member.this_year { return :too_late_to_plan(year) }
    if not @tends(member, bed_id, year) { return :not_your_bed(year) }
  } else {
    if year > member.this_year { return :not_begun(year) }

    // The history has to be true even when a rest was broken.
    if member.is_coordinator { return none }
  }

  :resting(try rotation.blocker(@soil(member, bed_id), family, year, @rest_for(family)))
}

// This is for a stay that's being chosen. One that's been saved outlasts a change of kind.
pub fn State.kind_refusal(self, crop: Planting) -> Refusal? {
  kind = @kind_of(crop.crop, crop.family)
  if stays.suits(crop.stay, kind) { none } else { :outlives(crop.crop, kind) }
}

// A crop that moves to another stage is judged as if it were removed and then added afresh.
pub fn State.status_refusal(self, member: Member, crop: Planting, status: Status) -> Refusal? {
  // The coordinator can always put the record straight.
  claim if member.is_coordinator and status != :planned and crop.year <= member.this_year {
    result is none
  }

  // A gardener can always report on what's in the ground, and drop a plan, even one that's blocked.
  claim if @is_own_open_plot(member, crop) {
    if (crop.status.was_planted and status.was_planted)
        or (crop.status == :planned and status == :skipped) {
      result is none
    }
  }

  // They can plant this year's plan, unless it's blocked.
  claim if @is_own_open_plot(member, crop)
      and crop.status == :planned
      and crop.year == member.this_year {
    if @is_rested_for(crop.bed_id, crop.family, crop.year) { result is none }
  }

  // Nobody makes a plan in another's bed, or records a year that hasn't begun.
  claim if result is none {
    (member.is_coordinator or @is_own_open_plot(member, crop))
      and if not crop.status.is_same_stage(status) {
        (status != :planned or @is_own_open_plot(member, crop))
          and (not status.was_planted or crop.year <= member.this_year)
      }
  }

  if crop.status.is_same_stage(status) { return @bed_refusal(member, crop.bed_id, crop.year) }
  if @removal_refusal(member, crop) is some(refusal) { return refusal }
  @addition_refusal(member, Planting { ..crop, status })
}

// `year` is one of the crop's later years.
pub fn State.report_refusal(
  self,
  member: Member,
  crop: Planting,
  year: Int,
  status: Status,
) -> Refusal? {
  // This year's gardener can always report on a grown crop that's still standing.
  claim if year == member.this_year and @assignments.row((crop.bed_id, year)) == member.id {
    if crop.status.was_planted
        and crop.year < year
        and crop.stands_in(year)
        and status.was_planted {
      result is none
    }
  }

  if not (crop.status.was_planted and crop.year < year and crop.stands_in(year)) {
    return :takes_no_report(year)
  }

  if @bed_refusal(member, crop.bed_id, year) is some(refusal) { return refusal }
  if year > member.this_year { return :not_begun(year) }
  if status.was_planted { none } else { :not_a_result }
}

// ## Changing stays

pub fn State.stay_refusal(self, member: Member, crop: Planting, stay: Stay) -> Refusal? {
  claim if member.is_coordinator and crop.status.was_planted { result is none }

  // This year's gardener can always clear what stands, or keep it for as long as its kind allows.
  // They can keep last year's grown crop too.
  spec year = member.this_year
  claim if @assignments.row((crop.bed_id, year)) == member.id {
    spec is_allowed =
      stay.lasts_into(crop.year, year) and stays.suits(stay, @kind_of(crop.crop, crop.family))
    if (crop.stands_in(year) and (is_allowed or stay.last_year(crop.year) == year))
        or (crop.status.was_planted and crop.last_year() == year - 1 and is_allowed) {
      result is none
    }
  }

  // A plan's gardener can give it any stay that its kind allows.
  claim if @is_own_open_plot(member, crop) and crop.status == :planned {
    if stays.suits(stay, @kind_of(crop.crop, crop.family)) { result is none }
  }

  if crop.status == :skipped and stay.is_longer_than(crop.stay) { return :never_planted }
  if member.is_coordinator and (crop.status != :planned or clears(member, crop, stay)) {
    return none
  }

  @gardeners_stay_refusal(member, crop, stay)
}

// This leaves out what only a coordinator may do.
pub fn State.gardeners_stay_refusal(self, member: Member, crop: Planting, stay: Stay) -> Refusal? {
  this_year = member.this_year
  year = max(Int(crop.year), this_year)
  if not @tends(member, crop.bed_id, year) { return :not_your_bed(year) }
  if crop.year < this_year {
    is_there = crop.stands_in(if crop.status.was_planted { this_year - 1 } else { this_year })
    if not (is_there and stay.lasts_into(crop.year, this_year)) { return :finished(this_year - 1) }
  }

  if clears(member, crop, stay) { return none }

  // A perennial could be kept until cleared, and then cleared at once.
  if stay.last_year(crop.year) == this_year and @kind_of(crop.crop, crop.family) == :perennial {
    return none
  }

  @kind_refusal(Planting { ..crop, stay })
}

fn clears(member: Member, crop: Planting, stay: Stay) -> Bool {
  crop.stands_in(member.this_year) and stay.last_year(crop.year) == member.this_year
}
