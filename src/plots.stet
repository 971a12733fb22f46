// A plot is one bed in one year, as a member is shown it.
import json { Json }
import ../share/families { Family }
import ../share/ground { Area }
import ../share/status { Status }
import ../share/stays { Stay, one_year }
import ../share/years { Slot, Year }
import ./account
import ./beds { saved_bed }
import ./choices { StayChoice }
import ./entries { Entry }
import ./records { Planting }
import ./reports
import ./rest/rotation { Soil }
import ./state { Member, State }
import ./wording

// `refusal` says why the member can change nothing here. `is_tended` is false for a coordinator who
// can change it only as a correction.
pub data Plot {
  key slot: Slot,
  name: Text,
  note: Text,
  area: Area,
  gardener: Text?,
  is_mine: Bool,
  is_tended: Bool,
  is_finished: Bool,
  may_add: Bool,
  refusal: Text?,
  crops: List<Crop>,
  outlooks: List<Outlook>,
}

// `grower` is only given if it isn't the plot's gardener. `clash` explains a rest that the crop is
// in. `since` is the crop's first year, if this is a later one. `if_planted` is what to say before
// it's planted or brought back.
pub data Crop {
  key id: Text,
  name: Text,
  family: Family,
  since: Year?,
  stay: Stay,
  entry: Entry,
  grower: Text?,
  flag: Flag?,
  clash: Text?,
  if_planted: StayChoice?,
  allowed_statuses: List<Status>,
  may_remove: Bool,
  stay_action: StayAction?,
  is_recorded_by_another: Bool,
}

// A gardener may resume a crop that ended last year, by saying that it's still in the ground.
pub type StayAction = change | resume

// A plan is overdue if its year finished before anyone recorded it.
pub table Flag | label: Str {
  blocked      | "Blocked"
  overdue      | "Not recorded"
}

// A page that's still open from an earlier release knows it by this name.
pub Flag is Json { overdue as "unrecorded" }

// Whether a plot is open to a family, and which later plans a year of that family would spoil.
pub data Outlook { key family: Family, resting: Resting?, warnings: List<Text> }

// `open_from` is none if a crop has to be cleared first.
pub data Resting { open_from: Int?, cause: Text }

pub spec fn Plot.is_shaded_truly(self, db: State, member: Member) -> Bool {
  every family: Family {
    any outlook in @outlooks { outlook.family == family }
  }
    and every outlook in @outlooks {
      outlook.has_true_rest(db, @slot) and outlook.has_true_warnings(db, member, @slot)
    }
}

// A bed is shown as resting just when it is, and "Opens in 2030" names the first year that it
// isn't. "Until cleared" means that it's resting in every year to come.
spec fn Outlook.has_true_rest(self, db: State, slot: Slot) -> Bool {
  resting = @resting else return db.is_rested_for(slot.bed_id, @family, slot.year)
  open_from = resting.open_from else return every year: Int {
    year < slot.year or not db.is_rested_for(slot.bed_id, @family, year)
  }

  open_from > slot.year
    and every year in Int(slot.year)..open_from { not db.is_rested_for(slot.bed_id, @family, year) }
    and (Year.of(open_from) is none or db.is_rested_for(slot.bed_id, @family, open_from))
}

// The warnings that are shown are the very ones that the server asks for.
spec fn Outlook.has_true_warnings(self, db: State, member: Member, slot: Slot) -> Bool {
  every accepted: List<Text> {
    db.is_warned(member, slot, none, @family, one_year, accepted)
      == @warnings.all(warning => accepted.has(warning))
  }
}

pub fn Plot.new(db: State, member: Member, slot: Slot) -> Plot {
  claim if succeeds { result.slot == slot and result.is_shaded_truly(db, member) }
  claim if succeeds {
    result.is_tended
      == (db.assignments.row((slot.bed_id, slot.year)) == member.id
        and slot.year >= member.this_year)
  }

  Slot { bed_id, year } = slot
  (bed, holder_id) = (saved_bed(db, bed_id), db.holder(bed_id, year))
  (plans, soil) = (db.plans_in_reach(member, slot, none), db.soil(member, bed_id))
  Plot {
    slot,
    name: bed.name,
    note: bed.note,
    area: bed.area,
    gardener: holder_id.map(id => account.name_of(db, id)),
    is_mine: holder_id == member.id,
    is_tended: db.tends(member, bed_id, year),
    is_finished: year < member.this_year,
    may_add: db.may_add_to(member, bed_id, year),
    refusal: db.bed_refusal(member, bed_id, year)
      .map(reason => wording.refusal(db, member, reason)),
    crops: db.own_crop_ids(member, bed_id).filter_map(id => crop_in(db, member, soil, id, year)),
    outlooks: Family.all.map(family => Outlook(db, member, slot, plans, soil, family)),
  }
}

pub fn over_years(db: State, member: Member, bed_id: Str, first: Year, last: Year) -> List<Plot> {
  List.filled_by(last - first + 1, i => Plot(db, member, Slot { bed_id, year: first + i }))
}

// A crop is shown in its first year, and in each later one that it stands in.
fn crop_in(db: State, member: Member, soil: Soil, id: Str, year: Year) -> Crop? {
  saved = db.planting(member, id)
  if saved.year == year { return in_first_year(db, member, soil, id, saved) }
  if saved.stands_in(year) { in_later_year(db, member, soil, id, saved, year) } else { none }
}

// This is where a crop is planned, planted, undone or removed.
fn in_first_year(db: State, member: Member, soil: Soil, id: Str, saved: Planting) -> Crop {
  Crop {
    id,
    name: saved.crop,
    family: saved.family,
    since: none,
    stay: saved.stay,
    entry: Entry(saved),
    grower: other_grower(db, saved, saved.year),
    flag: flag_of(db, member, soil, saved),
    clash: if saved.status == :skipped { none } else { clash_of(db, member, soil, saved) },
    if_planted: if saved.status.was_planted {
      none
    } else {
      StayChoice(db, member, id, saved, one_year)
    },
    allowed_statuses: Status.all.filter(status => db.status_refusal(member, saved, status) is none),
    may_remove: db.removal_refusal(member, saved) is none,
    stay_action: stay_action(db, member, saved, saved.year),
    is_recorded_by_another: saved.recorder_id != member.id,
  }
}

// A later year only takes a report. A plan is still flagged there, but a grown crop that broke a
// rest is only marked in the year that it did.
fn in_later_year(
  db: State,
  member: Member,
  soil: Soil,
  id: Str,
  saved: Planting,
  year: Year,
) -> Crop {
  Crop {
    id,
    name: saved.crop,
    family: saved.family,
    since: saved.year,
    stay: saved.stay,
    entry: reports.entry_in(db, member, id, saved, year),
    grower: other_grower(db, saved, year),
    flag: flag_of(db, member, soil, saved),
    clash: if saved.status == :planned { clash_of(db, member, soil, saved) } else { none },
    if_planted: none,
    allowed_statuses: Status.all.filter(
      status => db.report_refusal(member, saved, year, status) is none
    ),
    may_remove: false,
    stay_action: stay_action(db, member, saved, year),
    is_recorded_by_another: db.report(member, id, year) is some(report)
      and report.recorder_id != member.id,
  }
}

// The grower's name, unless they're the one who has the bed in `year`.
fn other_grower(db: State, crop: Planting, year: Year) -> Text? {
  if crop.grower_id == db.holder(crop.bed_id, year) { return none }
  crop.grower_id.map(id => account.name_of(db, id))
}

// A crop has the same flag in each of its years, and on every screen.
pub fn flag_of(db: State, member: Member, soil: Soil, crop: Planting) -> Flag? {
  if crop.status != :planned { return none }
  if crop.year < member.this_year { return :overdue }
  if blocker_of(db, soil, crop) is none { none } else { :blocked }
}

fn clash_of(db: State, member: Member, soil: Soil, crop: Planting) -> Text? {
  blocker_of(db, soil, crop).map(blocker => wording.resting(db, member, blocker))
}

fn blocker_of(db: State, soil: Soil, crop: Planting) -> Planting? {
  rotation.blocker(soil, crop.family, crop.year, db.rest_for(crop.family))
}

fn stay_action(db: State, member: Member, crop: Planting, year: Year) -> StayAction? {
  if not choices.may_change_stay(db, member, crop) { return none }
  has_just_ended = year + 1 == member.this_year and crop.last_year() == year
  if has_just_ended and not member.is_coordinator { :resume } else { :change }
}

fn Outlook.new(
  db: State,
  member: Member,
  slot: Slot,
  plans: [Planting],
  soil: Soil,
  family: Family,
) -> Outlook {
  proved require db.are_plans_in_reach(slot, none, plans) and db.is_soil_of(slot.bed_id, soil)
  claim result.family == family
  claim result.has_true_rest(db, slot)
  claim result.has_true_warnings(db, member, slot)

  (year, rest) = (slot.year, db.rest_for(family))
  resting = rotation.blocker(soil, family, year, rest).map(crop => Resting {
    open_from: rotation.next_open_year(soil, family, year, rest),
    cause: "{wording.story(db, member, crop)}.",
  })

  Outlook { family, resting, warnings: wording.warnings(db, member, plans, slot, family, one_year) }
}
