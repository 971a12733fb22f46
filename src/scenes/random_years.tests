// Three people garden at random for some years. What they're shown, what the server accepts and
// what it remembers all have to match the plain model.
import calls { Edit, Seen }
import random
import server/scenarios { TestClient, kill, start }
import ../../share/kinds { Kind }
import ../../share/status { Status }
import ../../share/stays { Stay }
import ../../share/years { Slot }
import ../assignments
import ../beds { SavedArea }
import ../choices
import ../crop_log
import ../crops
import ../entries { Entry }
import ../garden
import ../history
import ../main { play }
import ../my_beds
import ../people
import ../plantings
import ../plots { Plot }
import ./helpers/accounts { signed_in }
import ./helpers/readings { drawn_beds }
import ./helpers/requests { removing, reporting, restaying }
import ./plain_garden { Person, PlainCrop, PlainGarden, Plant, far_off, trial }
import ./small_garden { SmallGarden, wait_years }

// `clients` and `user_ids` are in the order of Person.
data Gardening {
  dice: random.Rng,
  bed_ids: List<Text>,
  user_ids: List<Text>,
  clients: List<TestClient>,
  plants: List<Plant> = Plant.all,
  has_stays: Bool = false,
  model: PlainGarden = PlainGarden {},
}

test "the server agrees with a plain model of the garden" (seed: Int) with scenarios {
  set_time_limit(5m)
  play(() => {
    var gardening = Gardening(seed)
    for _year in 0..3 {
      for _ in 0..40 { gardening.take_step() }
      gardening.check_memory()
      gardening.restart_next_year()
    }

    gardening.check_memory()
  })
}

// With one bed and one family, plans are often spoiled and freed.
test "the server agrees with the model on which plans rest a crowded bed" (seed: Int)
    with scenarios {
  set_time_limit(5m)
  play(() => {
    var gardening = Gardening(seed)
    gardening.bed_ids.truncate(1)
    gardening.plants = [:tomatoes, :potatoes]
    for _year in 0..3 {
      for ahead in [3, 2, 1] {
        slot = Slot { bed_id: gardening.bed_ids[0], year: gardening.model.this_year + ahead }
        gardening.try_adding(slot, :planned)
      }

      for _ in 0..25 {
        gardening.take_step()
        gardening.check_rests()
      }

      gardening.check_memory()
      gardening.restart_next_year()
    }

    gardening.check_rests()
  })
}

test "the server agrees with the model on crops that stay for years" (seed: Int) with scenarios {
  set_time_limit(5m)
  play(() => {
    var gardening = Gardening(seed)
    gardening.bed_ids.truncate(1)
    gardening.has_stays = true
    gardening.set_kind(:potatoes, :perennial)
    gardening.set_kind(:peas, :overwintering)
    for _year in 0..3 {
      for _ in 0..20 {
        gardening.take_step()
        gardening.take_step_of_stays()
      }

      gardening.check_rests()
      gardening.check_memory()
      gardening.restart_next_year()
    }

    gardening.check_memory()
  })
}

test "the server agrees with the model on beds that are split as the years go by" (seed: Int)
    with scenarios {
  set_time_limit(5m)
  play(() => {
    var gardening = Gardening(seed)
    gardening.bed_ids.truncate(1)
    gardening.has_stays = true
    gardening.set_kind(:potatoes, :perennial)
    for _year in 0..3 {
      for step in 0..20 {
        if step == 12 { gardening.split() }
        gardening.take_step()
        gardening.take_step_of_stays()
        gardening.check_rests()
      }

      gardening.check_memory()
      gardening.restart_next_year()
    }

    gardening.check_rests()
  })
}

// With one family, and plans in each new part, a change to an older crop often spoils or frees one.
test "the server agrees with the model when records are put right after a split" (seed: Int)
    with scenarios {
  set_time_limit(5m)
  play(() => {
    var gardening = Gardening(seed)
    gardening.bed_ids.truncate(1)
    gardening.plants = [:tomatoes, :potatoes]
    gardening.has_stays = true
    gardening.set_kind(:potatoes, :overwintering)
    for _year in 0..2 {
      for _ in 0..3 { gardening.try_adding(gardening.pick_slot([0]), :planted) }
      gardening.split()
      for _ in 0..30 {
        gardening.take_step_after_split()
        gardening.check_rests()
      }

      gardening.check_memory()
      gardening.restart_next_year()
    }
  })
}

fn Gardening.new(seed: Int) -> Gardening {
  small = SmallGarden()
  admin_id = copy small.admin.send(Server.people.list())[0].id
  var gardening = Gardening {
    dice: random.new(seed),
    bed_ids: [small.oak_id, small.elm_id()],
    user_ids: [admin_id, small.ann_id, small.bo_id],
    clients: [small.admin, small.ann, small.bo],
  }

  for year in 2027..=2030 {
    gardening.assign(small.oak(year))
    gardening.assign(small.elm(year))
  }

  gardening
}

fn Gardening.pick<T: Copy>(edit self, options: [T]) -> T { copy options[@dice.below(options.size)] }

// This is usually the plot's gardener, since most of what the others try is refused.
fn Gardening.pick_person(edit self, slot: Slot) -> Person {
  anyone = @pick(Person.all)
  if @dice.below(2) == 0 { anyone } else { @model.holders.get(slot) else anyone }
}

fn Gardening.pick_slot(edit self, years_ahead: [Int]) -> Slot {
  Slot { bed_id: @pick(copy @bed_ids), year: @model.this_year + @pick(years_ahead) }
}

fn Gardening.take_step(edit self) {
  slot = @pick_slot([-1, 0, 0, 1, 1, 2])
  status = @pick([Status.planned, :planned, :planned, :planted, :failed, :skipped])
  match @dice.below(12) {
    0 => @assign(slot)
    1 => @set_rest()
    2..=3 if not @model.crops.is_empty() => @try_removing()
    4..=6 if not @model.crops.is_empty() => @try_marking(status)
    else => @try_adding(slot, status)
  }
}

fn Gardening.take_step_of_stays(edit self) {
  if @model.crops.is_empty() { return }
  at = @dice.below(@model.crops.size)
  match @dice.below(10) {
    0 => @set_kind(@pick(Plant.all), @pick(Kind.all))
    1..=3 => @try_reporting(at)
    else => @try_restaying(at)
  }
}

fn Gardening.take_step_after_split(edit self) {
  match @dice.below(12) {
    0 => @set_rest()
    1..=2 if not @model.crops.is_empty() => @try_removing()
    3..=5 if not @model.crops.is_empty() =>
      @try_marking(@pick([Status.planned, :planted, :skipped]))
    6 if not @model.crops.is_empty() => @try_restaying(@dice.below(@model.crops.size))
    7..=8 => @try_adding(@pick_slot([-3, -2, -1, 0]), :thrived)
    else => @try_adding(@pick_slot([0, 1, 2]), :planned)
  }
}

fn Gardening.set_kind(edit self, plant: Plant, kind: Kind) {
  @clients[0].send(Server.crops.set_kind(plant.label, kind))
  @model.kinds[plant] = kind
}

fn Gardening.pick_last_year(edit self, first: Int) -> Int {
  if not @has_stays { return first }
  @pick([first, first + 1, first + 1, max(first, @model.this_year), far_off, first + 2])
}

fn stay_of(first_year: Int, last_year: Int) -> Stay {
  if last_year == far_off { :until_cleared } else { :more_years(last_year - first_year) }
}

fn Gardening.assign(edit self, slot: Slot) {
  person = @pick(Person.all)
  @clients[0].send(Server.assignments.assign(slot, @user_ids[Int(person)]))
  @model.assign(slot, person)
}

// Halves one of the beds, and finds gardeners for the new part.
fn Gardening.split(edit self) {
  wide = drawn_beds(@clients[0]).filter(bed => @bed_ids.has(bed.id) and bed.details.area.width > 1)
  bed = @pick(wide)
  seen = Seen.of(SavedArea { id: bed.id, area: bed.details.area })
  kept = bed.details.area.width / 2
  id = @clients[0].send(Server.beds.split(seen, :left_right, kept, "Part {@bed_ids.size}"))
  @model.split(bed.id, id)
  @bed_ids.push(id)
  for ahead in 0..3 { @assign(Slot { bed_id: id, year: @model.this_year + ahead }) }
}

fn Gardening.set_rest(edit self) {
  @model.nightshade_rest = @dice.below(4)
  @clients[0].send(Server.crops.set_rest(:nightshades, @model.nightshade_rest))
}

// Returns the plot from the person's map, once its shading has been checked.
fn Gardening.look_at(self, person: Person, slot: Slot) -> Plot {
  map = @clients[Int(person)].send(Server.garden.map(slot.year))
  plot = map.plots.first_where(shown => shown.slot == slot) else panic("each bed is on the map")
  for outlook in plot.outlooks {
    expect (outlook.resting is not none) == @model.is_resting(slot, outlook.family)
    expect outlook.resting?.open_from == @model.opens_in(slot, outlook.family)
    plant = Plant.all.first_where(it => it.family == outlook.family)
    expect outlook.warnings
      == (plant.map(it => @model.warnings(person, trial(slot, it, slot.year))) else [])
  }

  standing = @model.crops.filter(
    crop => crop.slot.bed_id == slot.bed_id and (crop.slot == slot or crop.stands_in(slot.year))
  )
  expect plot.crops.map(crop => crop.id) == standing.map(crop => crop.id)
  expect plot.is_tended == @model.tends(person, slot)
  copy plot
}

// Half of the time, the person has missed the last warning.
fn Gardening.accept_some(edit self, warnings: [Text]) -> List<Text> {
  copy warnings[..max(0, warnings.size - @dice.below(2))]
}

table http_status(is_allowed: Bool, is_valid: Bool) -> Int {
  false | _     => 403
  true  | false => 400
  true  | true  => 200
}

fn Gardening.try_adding(edit self, slot: Slot, status: Status) {
  (person, plant) = (@pick_person(slot), @pick(copy @plants))
  last_year = @pick_last_year(slot.year)
  stay = stay_of(slot.year, last_year)
  warnings = @model.warnings(person, trial(slot, plant, last_year))
  accepted = @accept_some(warnings)
  is_allowed = @model.may_add(person, slot, plant.family, status)
    and @model.kind_allows(plant, slot.year, last_year)
  is_new = not @model.crops.any(crop => crop.slot == slot and crop.plant == plant)
  is_warned = status == :skipped or accepted == warnings

  client = copy @clients[Int(person)]
  is_offered = @look_at(person, slot).may_add
    and client.send(Server.choices.for_plot(slot)).any(
      choice => choice.crop == plant.label
        and choice.statuses.has(status)
        and choice.stays.any(it => it.stay == stay and it.warnings == warnings)
    )
  expect is_offered == (is_allowed and status != :skipped)

  reply = client.post_call(
    Server.plantings.add(slot, plant.label, accepted, Entry { status }, stay: stay)
  )
  expect reply.status() == http_status(is_allowed, is_new and is_warned)
  if reply.status() == 200 {
    @model.add(person, reply.text_at(""), slot, plant, status, last_year)
  }
}

table progress(status: Status) -> Int {
  :skipped => 0
  :planned => 1
  else     => 2
}

fn Gardening.try_marking(edit self, status: Status) {
  at = @dice.below(@model.crops.size)
  crop = copy @model.crops[at]
  person = @pick_person(crop.slot)
  warnings = @model.warnings(person, crop)
  accepted = @accept_some(warnings)
  is_allowed = @model.may_mark(person, crop, status)
  is_warned = progress(status) <= progress(crop.status) or accepted == warnings
  expect @look_at(person, crop.slot).crops
      .any(shown => shown.id == crop.id and shown.allowed_statuses.has(status))
    == is_allowed

  typed = Edit.of(Entry { status: crop.status }, Entry { status })
  reply = @clients[Int(person)].post_call(Server.plantings.change(crop.id, accepted, typed))
  expect reply.status() == http_status(is_allowed, is_warned)
  if reply.status() == 200 { @model.mark(person, at, status) }
}

fn Gardening.try_removing(edit self) {
  at = @dice.below(@model.crops.size)
  crop = copy @model.crops[at]
  person = @pick_person(crop.slot)
  is_allowed = @model.may_remove(person, crop)
  expect @look_at(person, crop.slot).crops.any(shown => shown.id == crop.id and shown.may_remove)
    == is_allowed

  reply = @clients[Int(person)].post_call(removing(crop.id, crop.status))
  expect reply.status() == http_status(is_allowed, is_valid: true)
  if is_allowed { @model.remove(person, at) }
}

fn Gardening.try_restaying(edit self, at: Int) {
  crop = copy @model.crops[at]
  person = @pick_person(Slot { ..copy crop.slot, year: max(Int(crop.slot.year), @model.this_year) })
  last_year = @pick_last_year(crop.slot.year)
  if last_year == crop.last_year { return }
  (was, stay) = (stay_of(crop.slot.year, crop.last_year), stay_of(crop.slot.year, last_year))
  warnings = @model.warnings(person, PlainCrop { ..copy crop, last_year })
  accepted = @accept_some(warnings)
  is_allowed = @model.may_restay(person, crop, last_year)

  client = copy @clients[Int(person)]
  offered = client.send(Server.choices.for_crop(crop.id))
  offer = offered.first_where(it => it.choice.stay == stay and it.choice.warnings == warnings)
  expect (offer is not none) == is_allowed
  expect @look_at(person, crop.slot).crops
      .any(shown => shown.id == crop.id and shown.stay_action is none)
    == offered.is_empty()

  reply = client.post_call(restaying(crop.id, was, stay, accepted))
  expect reply.status()
    == http_status(is_allowed, last_year < crop.last_year or accepted == warnings)
  if reply.status() != 200 { return }
  listed_before = @model.corrected.size
  @model.restay(person, at, last_year)
  expect offer?.is_listed == (@model.corrected.size > listed_before)
}

fn Gardening.try_reporting(edit self, at: Int) {
  crop = copy @model.crops[at]
  slot = Slot { ..copy crop.slot, year: max(crop.slot.year + 1, @model.this_year - @dice.below(2)) }
  (person, status) = (@pick_person(slot), @pick([Status.planted, :thrived, :failed]))
  is_allowed = @model.may_report(person, crop, slot.year)
  expect @look_at(person, slot).crops
      .any(shown => shown.id == crop.id and shown.allowed_statuses.has(status))
    == is_allowed

  was = Entry { status: crop.result_in(slot.year) }
  reply = @clients[Int(person)].post_call(reporting(crop.id, slot.year, Entry { status }, was))
  expect reply.status() == http_status(is_allowed, is_valid: true)
  if is_allowed { @model.report(person, at, slot.year, status) }
}

fn Gardening.restart_next_year(edit self) {
  wait_years(1)
  kill()
  start([])
  @model.this_year += 1
  @clients = Person.all.map(person => signed_in(person.name))
}

fn Gardening.check_rests(self) {
  for plot in @bed_ids.flat_map(id => @clients[0].send(Server.history.of_bed(id)).plots) {
    for outlook in plot.outlooks {
      expect outlook.resting?.open_from == @model.opens_in(plot.slot, outlook.family)
    }
  }
}

fn Gardening.rows_of(self, crop: PlainCrop) -> List<Text> {
  (first, grower) = (crop.slot.year, crop.grower?.label else "")
  var rows: List<Text> = ["{first} {crop.plant.label} {grower} {@model.label_of(crop, first)}"]
  for year in (first + 1)..=@model.this_year {
    if crop.stands_in(year) {
      rows.push("{year} {crop.plant.label} since {first} {grower} {@model.label_of(crop, year)}")
    }
  }

  rows
}

fn Gardening.check_memory(self) {
  logged = @clients[0].send(Server.crop_log.list())
  for bed_id in @bed_ids {
    bed = @clients[0].send(Server.history.of_bed(bed_id))
    corrected = @model.corrected.filter(((slot, _)) => slot.bed_id == bed_id).reversed()
    expect bed.corrections.map(listed => "{listed.year} {listed.author}")
      == corrected.map(((slot, author)) => "{slot.year} {author.label}, {author.role}")

    expected =
      @model.crops.filter(crop => crop.slot.bed_id == bed_id).flat_map(crop => @rows_of(crop))
    expect logged
        .filter(row => row.bed_id == bed_id)
        .map(row => "{row.year} {row.crop} {row.gardener} {row.status}")
      == expected
  }

  for person in Person.all {
    expect @clients[Int(person)].send(Server.my_beds.blocked_plan_count())
      == @model.crops.count(crop => @model.tends(person, crop.slot) and @model.is_blocked(crop))
  }
}
