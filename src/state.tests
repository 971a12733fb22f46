// These tests break each rule on purpose. The mutations never do, so nothing else would notice if a
// rule were weakened or removed.
import time
import ../share/years { Year }

const oak = Bed { name: "Oak", area: Area { left: 0, top: 0, width: 4, depth: 2 } }

const correction = Correction {
  year: 2026,
  summary: "",
  author_id: "cora",
  made_at: Moment.epoch(),
}

// It's 2027. Ann had Oak in 2026 and grew nightshades there, and Bo has it for 2027 and 2030. Cora,
// the coordinator, has recorded this year's legumes, and Bo has a plan for nightshades.
fn sample_state() -> State {
  var sample = State {}
  sample.beds.put("oak", oak)
  sample.assignments.put(("oak", 2026), "ann")
  for year in [2027, 2030] { sample.assignments.put(("oak", year), "bo") }
  sample.plantings.put("old", crop_of("ann", 2026, :nightshades, :thrived))
  sample.plantings.put("current", crop_of("cora", 2027, :legumes, :planted))
  sample.plantings.put("spoiled", crop_of("bo", 2027, :nightshades, :planned))
  sample.corrections.put(("oak", "1"), correction)
  sample
}

fn crop_of(recorder_id: Str, year: Year, family: Family, status: Status) -> Planting {
  Planting { bed_id: "oak", year, crop: "A crop", family, status, grower_id: none, recorder_id }
}

fn is_allowed(user_id: Str, make_edit: fn(edit State)) -> Bool {
  role: Role = if user_id == "cora" { :coordinator } else { :gardener }
  now = time.parse("2027-06-01T12:00:00Z") else panic("that's a valid time")
  before = sample_state()
  var after = copy before, tx = saved_state.fake_tx(user_id, now, role.rank())
  make_edit(edit after)
  saved_state.run_rules(before, after, edit tx)
  tx.broken_rule is none
}

fn may_save(user_id: Str, year: Year, family: Family, status: Status, id: Str = "new") -> Bool {
  is_allowed(user_id, db => db.plantings.put(id, crop_of(user_id, year, family, status)))
}

test "only the coordinator can set someone else's name" {
  expect is_allowed(each("ann", "cora"), db => db.names.put("ann", "Ann"))
  expect not is_allowed("bo", db => db.names.put("ann", "Ann"))
}

test "only the coordinator sets the garden up" {
  user_id = each("cora", "bo")
  may = user_id == "cora"
  expect is_allowed(user_id, db => db.beds.put("oak", Bed { ..oak, name: "Elm" })) == may
  expect is_allowed(user_id, db => db.assignments.put(("oak", 2028), "bo")) == may
  expect is_allowed(user_id, db => db.landmarks.put("1", Landmark { sight: :tree, area: oak.area }))
    == may
  expect is_allowed(user_id, db => db.rests.put("legumes", 0)) == may
  expect is_allowed(user_id, db => db.added_crops.put("Lentils", :legumes)) == may
  expect is_allowed(user_id, db => { db.garden.time_zone = "Asia/Tokyo" }) == may
}

test "no two beds share any ground" { expect not is_allowed("cora", db => db.beds.put("elm", oak)) }

test "a crop's bed exists" {
  expect not is_allowed("cora", db => db.beds.remove("oak"))
  stray = Planting { ..crop_of("cora", 2027, :alliums, :planted), bed_id: "elm" }
  expect not is_allowed("cora", db => db.plantings.put("new", stray))
}

test "a gardener changes only a bed that's theirs for that year" {
  expect may_save(each("bo", "cora"), 2027, :alliums, :planted)
  expect not may_save("ann", 2027, :alliums, :planted)
  expect not may_save("bo", 2028, :alliums, :skipped)
  expect not is_allowed("ann", db => db.plantings.remove("spoiled"))
}

test "only the coordinator corrects a finished year" {
  (user_id, is_adding) = (each("cora", "ann"), each(true, false))
  is_saved = is_allowed(user_id, db => {
    db.corrections.put(("oak", "2"), correction)
    if is_adding {
      db.plantings.put("new", crop_of(user_id, 2026, :alliums, :thrived))
    } else {
      db.plantings.remove("old")
    }
  })

  expect is_saved == (user_id == "cora")
}

test "each change to a finished year is listed, for good" {
  expect not may_save("cora", 2026, :alliums, :thrived)
  expect not is_allowed("cora", db => db.assignments.remove(("oak", 2026)))
  expect not is_allowed("cora", db => db.corrections.remove(("oak", "1")))
}

test "even the coordinator plans only their own beds" {
  expect may_save("bo", 2027, :alliums, :planned)
  expect not may_save("cora", 2027, :alliums, :planned)
}

test "a gardener can't erase a crop that someone else recorded" {
  expect is_allowed(
    "bo",
    db => db.plantings.put("current", crop_of("cora", 2027, :legumes, :failed)),
  )
  expect not is_allowed("bo", db => db.plantings.remove("current"))
  erased = each(
    crop_of("cora", 2027, :legumes, :skipped),
    crop_of("cora", 2027, :mints, :planted),
    crop_of("bo", 2027, :legumes, :planted),
  )
  expect not is_allowed("bo", db => db.plantings.put("current", erased))
}

test "a resting bed takes only the coordinator's record of what grew" {
  expect not may_save("bo", 2027, :nightshades, each(:planned, :planted))
  expect not may_save("bo", 2027, :nightshades, :planted, id: "spoiled")
  expect may_save("bo", 2030, :nightshades, :planned, id: "spoiled")
  expect may_save("cora", 2027, :nightshades, :planted)
}

test "nothing has grown in a year that hasn't begun" {
  expect not may_save(each("bo", "cora"), 2030, :alliums, :planted)
}
