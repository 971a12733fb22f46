// A plain model of the garden, written from NOTES.md. Keep it from calling the server's code.
import ../../share/families { Family }
import ../../share/kinds { Kind }
import ../../share/status { Status }
import ../../share/years { Slot }

pub table Person | label: Str    | role: Str {
  admin          | "Coordinator" | "coordinator"
  ann            | "Ann"         | "gardener"
  bo             | "Bo"          | "gardener"
}

pub table Plant | label: Str | family: Family {
  tomatoes      | "Tomatoes" | :nightshades
  potatoes      | "Potatoes" | :nightshades
  peas          | "Peas"     | :legumes
}

// The last year of a crop that stays until cleared. No scene gets near it.
pub const far_off = 2070

pub data PlainReport { status: Status, recorder: Person }

pub data PlainCrop {
  id: Text,
  slot: Slot,
  plant: Plant,
  status: Status,
  grower: Person?,
  recorder: Person,
  last_year: Int,
  reports: Map<Int, PlainReport> = Map(),
  spoiler_ids: List<Text> = [],  // of the grown crops whose recorders were warned of this plan
}

// `grown_ids` has the crops that were recorded as grown at the split.
pub data PlainSplit { first_id: Text, second_id: Text, year: Int, grown_ids: List<Text> }

pub data PlainGarden {
  this_year: Int = 2027,
  nightshade_rest: Int = 3,
  kinds: Map<Plant, Kind> = Map(),
  holders: Map<Slot, Person> = Map(),
  crops: List<PlainCrop> = [],
  splits: List<PlainSplit> = [],
  corrected: List<(Slot, Person)> = [],
}

fn has_grown(status: Status) -> Bool { status != :planned and status != :skipped }

fn PlainGarden.rest(self, family: Family) -> Int {
  if family == :nightshades { @nightshade_rest } else { 2 }
}

pub fn PlainGarden.tends(self, person: Person, slot: Slot) -> Bool {
  @holders.get(slot) == person and slot.year >= @this_year
}

fn PlainGarden.is_soon_after(self, crop: PlainCrop, slot: Slot, family: Family) -> Bool {
  crop.plant.family == family
    and @years_in(slot.bed_id, crop).any(year => 1 <= slot.year - year <= @rest(family))
}

// The years for which a crop counts in a bed, which may have been split off its own.
fn PlainGarden.years_in(self, bed_id: Str, crop: PlainCrop) -> List<Int> {
  if crop.slot.bed_id == bed_id { return crop.years() }
  split = @splits.first_where(it => it.second_id == bed_id) else return []
  is_passed_on = crop.slot.bed_id != split.first_id
    or crop.slot.year < split.year
    or split.grown_ids.has(crop.id)
  @years_in(split.first_id, crop).filter(year => is_passed_on and year <= split.year)
}

fn PlainCrop.years(self) -> List<Int> {
  List.filled_by(@last_year - @slot.year + 1, i => @slot.year + i)
}

pub fn PlainCrop.stands_in(self, year: Int) -> Bool { @status != :skipped and @years().has(year) }

fn PlainGarden.counts(self, crop: PlainCrop) -> Bool {
  if crop.status != :planned { return has_grown(crop.status) }
  not @crops.any(
    other => crop.spoiler_ids.has(other.id) and @is_soon_after(other, crop.slot, crop.plant.family)
  )
}

pub fn PlainGarden.is_resting(self, slot: Slot, family: Family) -> Bool {
  @crops.any(crop => @is_soon_after(crop, slot, family) and @counts(crop))
}

pub fn PlainGarden.split(edit self, first_id: Str, second_id: Str) {
  grown_ids = @crops.filter(crop => has_grown(crop.status)).map(crop => crop.id)
  @splits.push(PlainSplit { first_id, second_id, year: @this_year, grown_ids })
}

// For a crop that has just been planned, planted or dropped.
fn PlainGarden.note_what_it_spoils(edit self, crop: PlainCrop) {
  for at in 0..@crops.size {
    plan = copy @crops[at]
    @crops[at].spoiler_ids.retain(id => id != crop.id and plan.id != crop.id)
    was_warned_of = plan.status == :planned
      and plan.slot.year >= @this_year
      and @is_soon_after(crop, plan.slot, plan.plant.family)
    if was_warned_of and has_grown(crop.status) { @crops[at].spoiler_ids.push(crop.id) }
  }
}

// This is none if the bed is open, or else stays closed until a crop is cleared.
pub fn PlainGarden.opens_in(self, slot: Slot, family: Family) -> Int? {
  var later = copy slot
  while @is_resting(later, family) { later.year += 1 }
  if later == slot or later.year > far_off { none } else { later.year }
}

// The crop's own bed comes first, and then the parts in the order that they were split off.
pub fn PlainGarden.warnings(self, reader: Person, crop: PlainCrop) -> List<Text> {
  spoiled = @crops.filter(
    plan => plan.status == :planned
      and plan.slot.year >= @this_year
      and @is_soon_after(crop, plan.slot, plan.plant.family)
  )
  spoiled.sorted_by(plan => @part_number(plan.slot.bed_id)).map(plan => {
    who = if plan.grower == reader { "You" } else { plan.grower?.label else "Someone" }
    place: Text = if plan.slot.bed_id == crop.slot.bed_id {
      "here"
    } else {
      "in Part {@part_number(plan.slot.bed_id)}"
    }

    "{who} planned {plan.plant.label} {place} for {plan.slot.year}."
  })
}

// The bed that the first split makes is called "Part 1".
fn PlainGarden.part_number(self, bed_id: Str) -> Int {
  (@splits.find_where(split => split.second_id == bed_id) else return 0) + 1
}

// A crop that nobody has added yet.
pub fn trial(slot: Slot, plant: Plant, last_year: Int) -> PlainCrop {
  PlainCrop { id: "", slot, plant, status: :planned, grower: none, recorder: :admin, last_year }
}

pub fn PlainGarden.is_blocked(self, crop: PlainCrop) -> Bool {
  crop.status == :planned
    and crop.slot.year >= @this_year
    and @is_resting(crop.slot, crop.plant.family)
}

pub fn PlainGarden.label_of(self, crop: PlainCrop, year: Int) -> Text {
  if has_grown(crop.status) and year > crop.slot.year { return crop.result_in(year).label }
  if crop.status == :planned and crop.slot.year < @this_year { return "Not recorded" }
  if @is_blocked(crop) { "Blocked" } else { crop.status.label }
}

pub fn PlainGarden.may_add(
  self,
  person: Person,
  slot: Slot,
  family: Family,
  status: Status,
) -> Bool {
  is_open = @tends(person, slot) and not @is_resting(slot, family)
  match status {
    :skipped => person == :admin or @tends(person, slot)
    :planned => is_open
    else => (person == :admin or is_open) and slot.year <= @this_year
  }
}

pub fn PlainGarden.may_remove(self, person: Person, crop: PlainCrop) -> Bool {
  person == :admin
    or (@tends(person, crop.slot) and (crop.recorder == person or not has_grown(crop.status)))
}

fn PlainCrop.stays_at_its_stage(self, status: Status) -> Bool {
  @status == status or (has_grown(@status) and has_grown(status))
}

pub fn PlainGarden.may_mark(self, person: Person, crop: PlainCrop, status: Status) -> Bool {
  if crop.stays_at_its_stage(status) { return person == :admin or @tends(person, crop.slot) }
  @may_remove(person, crop) and @may_add(person, crop.slot, crop.plant.family, status)
}

pub fn PlainGarden.add(
  edit self,
  person: Person,
  id: Str,
  slot: Slot,
  plant: Plant,
  status: Status,
  last_year: Int,
) {
  crop = PlainCrop {
    id,
    slot,
    plant,
    status,
    grower: @holders.get(slot),
    recorder: person,
    last_year,
  }

  @crops.push(crop)
  @note_what_it_spoils(crop)
  @list_if_corrected(person, crop, loses_record: false)
}

pub fn PlainGarden.mark(edit self, person: Person, at: Int, status: Status) {
  if @crops[at].status == status { return }
  var crop = copy @crops[at]
  loses_record = has_grown(crop.status) and (not has_grown(status) or crop.recorder != person)
  is_new_stage = not crop.stays_at_its_stage(status)
  if is_new_stage {
    (crop.grower, crop.recorder) = (copy @holders.get(crop.slot), person)
  }

  crop.status = status
  if not has_grown(status) { crop.reports.clear() }
  @list_if_corrected(person, crop, loses_record)
  @crops[at] = crop
  if is_new_stage { @note_what_it_spoils(crop) }
}

pub fn PlainGarden.remove(edit self, person: Person, at: Int) {
  crop = @crops.remove(at)
  @list_if_corrected(person, crop, loses_record: has_grown(crop.status))
}

fn PlainGarden.list_if_corrected(edit self, person: Person, crop: PlainCrop, loses_record: Bool) {
  broke_rest = has_grown(crop.status) and @is_resting(crop.slot, crop.plant.family)
  if loses_record or (person == :admin and (broke_rest or not @tends(person, crop.slot))) {
    @corrected.push((crop.slot, person))
  }
}

pub fn PlainGarden.assign(edit self, slot: Slot, person: Person) {
  previous = copy @holders.get(slot)
  @holders[slot] = person
  if slot.year >= @this_year or previous == person { return }
  @corrected.push((slot, :admin))
  for edit crop in @crops {
    if crop.slot == slot and crop.grower == previous { crop.grower = person }
  }
}

pub fn PlainGarden.kind_allows(self, plant: Plant, first_year: Int, last_year: Int) -> Bool {
  kind = @kinds.get(plant) else Kind.annual
  last_year == first_year
    or (last_year == first_year + 1 and kind != :annual)
    or (last_year == far_off and kind == :perennial)
}

fn PlainGarden.now_in(self, crop: PlainCrop) -> Slot { Slot { ..crop.slot, year: @this_year } }

fn PlainGarden.may_restay_as_gardener(
  self,
  person: Person,
  crop: PlainCrop,
  last_year: Int,
) -> Bool {
  kind_allows = @kind_allows(crop.plant, crop.slot.year, last_year)
  if not has_grown(crop.status) and @tends(person, crop.slot) and kind_allows { return true }
  if not @tends(person, @now_in(crop)) or last_year < @this_year { return false }
  if crop.stands_in(@this_year) { return last_year == @this_year or kind_allows }
  has_grown(crop.status)
    and crop.last_year == @this_year - 1
    and (kind_allows or (last_year == @this_year and @kinds.get(crop.plant) == Kind.perennial))
}

pub fn PlainGarden.may_restay(self, person: Person, crop: PlainCrop, last_year: Int) -> Bool {
  if crop.status == :skipped and last_year > crop.last_year { return false }
  is_clearing = crop.stands_in(@this_year) and last_year == @this_year
  (person == :admin and (crop.status != :planned or is_clearing))
    or @may_restay_as_gardener(person, crop, last_year)
}

pub fn PlainGarden.restay(edit self, person: Person, at: Int, last_year: Int) {
  was = copy @crops[at]
  if not @may_restay_as_gardener(person, was, last_year) {
    @corrected.push((was.slot, person))
  } else if has_grown(was.status) and was.recorder != person {
    @corrected.push((@now_in(was), person))
  }

  @crops[at].last_year = last_year
  @crops[at].reports.retain((year, _) => year <= last_year)
  if last_year < was.last_year or not has_grown(was.status) { return }
  kept = copy @crops[at]
  for i in 0..@crops.size {
    plan = copy @crops[i]
    if plan.status == :planned
        and plan.slot.year >= @this_year
        and @is_soon_after(kept, plan.slot, plan.plant.family) {
      @crops[i].spoiler_ids.push(kept.id)
    }
  }
}

pub fn PlainCrop.result_in(self, year: Int) -> Status {
  if not has_grown(@status) { return @status }
  @reports.get(year)?.status else Status.planted
}

pub fn PlainGarden.may_report(self, person: Person, crop: PlainCrop, year: Int) -> Bool {
  has_grown(crop.status)
    and crop.slot.year < year <= min(crop.last_year, @this_year)
    and (person == :admin or @tends(person, Slot { ..crop.slot, year }))
}

pub fn PlainGarden.report(edit self, person: Person, at: Int, year: Int, status: Status) {
  if @crops[at].result_in(year) == status { return }
  slot = Slot { ..copy @crops[at].slot, year }
  recorder = @crops[at].reports.get(year)?.recorder else person
  @crops[at].reports[year] = PlainReport { status, recorder }
  if recorder != person or not @tends(person, slot) { @corrected.push((slot, person)) }
}
