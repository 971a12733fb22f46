// These tests break each rule on purpose. The mutations never do, so nothing else would notice if a
// rule were weakened or removed. Each names the rule that it expects, so another can't stand in.
import time
import ../share/years { Year }

const oak = Bed { name: "Oak", area: Area { left: 0, top: 0, width: 4, depth: 2 } }

const midyear = time.parse("2027-06-01T12:00:00Z") else panic("that's a valid time")
const correction = correction_by("cora")

// Each person's name is their id.
fn correction_by(author_id: Str) -> Correction {
  signature = Signature { name: author_id, role: role_of(author_id) }
  Correction { year: 2026, summary: "", author_id, made_at: midyear, signature }
}

fn role_of(user_id: Str) -> Role {
  if user_id == "cora" { :coordinator } else { :gardener }
}

pub fn empty_state() -> State { State {} }

// It's 2027. Ann had Oak in 2026 and grew nightshades there, and Bo has it for 2027 and 2030. Cora,
// the coordinator, has recorded this year's legumes, and Bo has a plan for nightshades.
fn sample_state() -> State {
  var sample = State {}
  for id in ["ann", "bo", "cora"] { sample.names.put(id, id) }
  sample.beds.put("oak", oak)
  sample.assignments.put(("oak", 2026), "ann")
  for year in [2027, 2030] { sample.assignments.put(("oak", year), "bo") }
  sample.plantings.put("old", crop_of("ann", 2026, :nightshades, :thrived))
  sample.plantings.put("current", crop_of("cora", 2027, :legumes, :planted))
  sample.plantings.put("spoiled", crop_of("bo", 2027, :nightshades, :planned))
  sample.corrections.put(("oak", "1"), correction)
  sample
}

fn crop_of(recorder_id: Str, year: Year, family: Family, status: Status) -> Planting {
  (crop, grower_id) = (copy common_crops(family)[0], gardener_in(year))
  Planting {
    bed_id: "oak",
    year,
    crop,
    family,
    status,
    grower_id,
    recorder_id,
    recorded_at: midyear,
  }
}

table gardener_in(year: Int) -> Text? {
  2026         => "ann"
  2027 or 2030 => "bo"
  else         => none
}

// Returns the name of the first rule that the edit breaks, or "" if it would be saved.
fn broken_rule(user_id: Str, make_edit: fn(edit State)) -> Text {
  broken_from(sample_state(), user_id, make_edit)
}

fn broken_from(
  before: State,
  user_id: Str,
  now: Moment = midyear,
  make_edit: fn(edit State),
) -> Text {
  var after = copy before, tx = saved_state.fake_tx(user_id, now, role_of(user_id).rank())
  make_edit(edit after)
  saved_state.run_rules(before, after, edit tx)
  "{(tx.broken_rule else return "").text()}"
}

// Cora lists her crop as a correction.
fn broken_by_crop(
  user_id: Str,
  year: Year,
  family: Family,
  status: Status,
  id: Str = "new",
) -> Text {
  broken_rule(user_id, db => {
    db.plantings.put(id, crop_of(user_id, year, family, status))
    if user_id == "cora" {
      db.corrections.put(("oak", "2"), Correction { ..correction, year })
    }
  })
}

test "only the coordinator can set someone else's name" {
  expect broken_rule(each("ann", "cora"), db => db.names.put("ann", "Ann")) == ""
  expect broken_rule("bo", db => db.names.put("ann", "Ann"))
    == "only the coordinator can set someone else's name"
}

test "nobody takes the name You or Someone, though they may have it already" {
  name: UserName = each("You", " YOU ", "someOne", "Y\u{200b}ou")
  expect broken_rule(each("ann", "cora"), db => db.names.put("ann", name))
    == "nobody takes the name You or Someone"
  var named = sample_state()
  named.names.put("ann", name)
  for next in [name, "Ann"] {
    expect broken_from(named, "ann", db => db.names.put("ann", next)) == ""
  }
}

test "only the coordinator sets the garden up" {
  (user_id, rule) = each(("cora", ""), ("bo", "only the coordinator sets the garden up"))
  tree = Landmark { sight: :tree, area: oak.area }
  expect broken_rule(user_id, db => db.beds.put("oak", Bed { ..oak, name: "Elm" })) == rule
  expect broken_rule(user_id, db => db.assignments.put(("oak", 2028), "bo")) == rule
  expect broken_rule(user_id, db => db.landmarks.put("1", tree)) == rule
  expect broken_rule(user_id, db => db.rests.put("legumes", 0)) == rule
  expect broken_rule(user_id, db => db.added_crops.put("Lentils", :legumes)) == rule
  expect broken_rule(user_id, db => db.kinds.put("tomatoes", :perennial)) == rule
  expect broken_rule(user_id, db => { db.garden.time_zone = "Asia/Tokyo" }) == rule
}

// Elm was split off Oak in 2027, after this year's legumes were recorded.
fn split_state() -> State {
  var split = sample_state()
  split.beds.put("elm", Bed { name: "Elm", area: Area { ..oak.area, left: 4 } })
  for year in [2029, 2030] { split.assignments.put(("elm", year), "bo") }
  split.splits.put(("elm", "oak"), 2027)
  split.inherited.put(("elm", "current"), one_year)
  split
}

test "which crops a bed inherits is settled as it's made" {
  (user_id, split) = (each("bo", "cora"), split_state())
  rule = "which crops a bed inherits is settled as it's made"
  expect broken_from(split, user_id, db => db.splits.remove(("elm", "oak"))) == rule
  expect broken_from(split, user_id, db => db.splits.put(("elm", "oak"), 2028)) == rule
  expect broken_from(split, user_id, db => db.splits.put(("oak", "elm"), 2027)) == rule
  expect broken_from(split, user_id, db => db.inherited.remove(("elm", "current"))) == rule
  expect broken_from(split, user_id, db => db.inherited.put(("elm", "current"), :until_cleared))
    == rule
  expect broken_from(split, user_id, db => db.inherited.put(("elm", "spoiled"), one_year)) == rule
}

fn plan_for_elm(year: Year, family: Family) -> Planting {
  Planting { ..crop_of("bo", year, family, :planned), bed_id: "elm", grower_id: "bo" }
}

test "a bed takes no plan during a rest that it inherited" {
  (year, rule) =
    each((2029, "a resting bed takes only the coordinator's record of what grew"), (2030, ""))
  plan = plan_for_elm(year, each(:nightshades, :legumes))
  expect broken_from(split_state(), "bo", db => db.plantings.put("new", plan)) == rule
}

test "a bed that an earlier release split rests after just the crops that it inherited then" {
  var split = split_state()
  split.splits.remove(("elm", "oak"))
  (family, rule) = each(
    (Family.legumes, "a resting bed takes only the coordinator's record of what grew"),
    (Family.nightshades, ""),
  )
  expect broken_from(split, "bo", db => db.plantings.put("new", plan_for_elm(2029, family))) == rule
}

test "a crop from before a split spoils the other part's plan only with a warning" {
  (plan, is_warned) = (plan_for_elm(2029, :alliums), each(true, false))
  var split = split_state()
  split.plantings.put("plan", plan)
  warned_of: List<PlanKey> = if is_warned { [plan.plan_key()] } else { [] }
  broken = broken_from(split, "cora", db => {
    db.plantings.put("new", Planting { ..crop_of("cora", 2026, :alliums, :thrived), warned_of })
    db.corrections.put(("oak", "2"), correction)
  })

  expect broken
    == if is_warned {
      ""
    } else {
      "a crop spoils just the plans that its recorder was warned of"
    }
}

test "the garden's time zone exists" {
  expect broken_rule("cora", db => { db.garden.time_zone = "Narnia" })
    == "the garden's time zone exists"
}

test "a finished year isn't reopened" {
  (time_zone, rule) = each(("Asia/Tokyo", ""), ("America/Lima", "a finished year isn't reopened"))
  now = time.parse("2028-01-01T01:00:00Z") else panic("that's a valid time")
  expect broken_from(sample_state(), "cora", now: now, db => { db.garden.time_zone = time_zone })
    == rule
}

test "no two beds share any ground" {
  expect broken_rule("cora", db => db.beds.put("elm", oak)) == "no two beds share any ground"
  var two_beds = sample_state()
  two_beds.beds.put("elm", Bed { name: "Elm", area: Area { ..oak.area, left: 4 } })
  moved = Bed { ..oak, area: Area { ..oak.area, left: 1 } }
  expect broken_from(two_beds, "cora", db => db.beds.put("oak", moved))
    == "no two beds share any ground"
}

test "a bed that has only a correction isn't deleted either" {
  var corrected = State {}
  corrected.beds.put("oak", oak)
  expect broken_from(corrected, "cora", db => db.beds.remove("oak")) == ""
  corrected.corrections.put(("oak", "1"), correction)
  expect broken_from(corrected, "cora", db => db.beds.remove("oak"))
    == "a bed that has a history isn't deleted"
}

test "a crop's bed exists" {
  expect broken_rule("cora", db => db.beds.remove("oak"))
    == "a bed that has a history isn't deleted"
  stray = Planting { ..crop_of("cora", 2027, :alliums, :planted), bed_id: "elm", grower_id: none }
  broken = broken_rule("cora", db => {
    db.plantings.put("new", stray)
    db.corrections.put(("elm", "2"), Correction { ..correction, year: 2027 })
  })

  expect broken == "a crop's bed exists"
}

test "a gardener changes only a bed that's theirs for that year" {
  rule = "a gardener changes only a bed that's theirs for that year"
  expect broken_by_crop(each("bo", "cora"), 2027, :alliums, :planted) == ""
  expect broken_by_crop("ann", 2027, :alliums, :planted) == rule
  expect broken_by_crop("bo", 2028, :alliums, :skipped) == rule
  expect broken_rule("ann", db => db.plantings.remove("spoiled")) == rule
}

test "only the coordinator corrects a finished year" {
  (user_id, rule) = each(("cora", ""), ("ann", "only the coordinator corrects a finished year"))
  is_adding = each(true, false)
  broken = broken_rule(user_id, db => {
    db.corrections.put(("oak", "2"), Correction {
      ..correction,
      summary: "{common_crops(:nightshades)[0]} Grew well",
    })

    if is_adding {
      db.plantings.put("new", crop_of(user_id, 2026, :alliums, :thrived))
    } else {
      db.plantings.remove("old")
    }
  })

  expect broken == rule
}

test "each change to a finished year is listed, for good" {
  rule = "each change to a finished year is listed"
  leeks = crop_of("cora", 2026, :alliums, :thrived)
  expect broken_rule("cora", db => db.plantings.put("new", leeks)) == rule
  expect broken_rule("cora", db => db.assignments.remove(("oak", 2026))) == rule
  expect broken_rule("cora", db => db.corrections.remove(("oak", "1")))
    == "a correction stays listed for good"
}

test "a correction counts only for the bed and the year that it names" {
  rule = "each change to a finished year is listed"
  ((bed_id, year), is_of_crop) = (each(("oak", 2025), ("elm", 2026)), each(true, false))
  broken = broken_rule("cora", db => {
    db.corrections.put((bed_id, "2"), Correction { ..correction, year })
    if is_of_crop { db.plantings.remove("old") } else { db.assignments.remove(("oak", 2026)) }
  })

  expect broken == rule
}

test "a correction says who made it, and when" {
  expect broken_rule("cora", db => db.corrections.put(("oak", "2"), correction)) == ""
  forged = each(
    Correction { ..correction, author_id: "dev" },
    Correction { ..correction, made_at: midyear - 1h },
    Correction { ..correction, signature: none },
    Correction { ..correction, signature: Signature { name: "bo", role: :coordinator } },
    Correction { ..correction, signature: Signature { name: "cora", role: :gardener } },
  )
  expect broken_rule("cora", db => db.corrections.put(("oak", "2"), forged))
    == "a correction says who made it, and when"
}

test "a gardener corrects only their own bed, in a year that isn't finished" {
  rule = "a gardener corrects only their own bed, in a year that isn't finished"
  (author_id, year, broken) =
    each(("bo", 2027, ""), ("bo", 2026, rule), ("ann", 2027, rule), ("ann", 2026, rule))
  listed = Correction { ..correction_by(author_id), year }
  expect broken_rule(author_id, db => db.corrections.put(("oak", "2"), listed)) == broken
}

test "each change to someone else's bed is listed" {
  rule = "each change to someone else's bed is listed"
  leeks = crop_of("cora", 2027, :alliums, :planted)
  expect broken_rule("cora", db => db.plantings.put("new", leeks)) == rule
  expect broken_rule("cora", db => db.plantings.remove("spoiled")) == rule
  noted = Planting { ..crop_of("cora", 2027, :legumes, :planted), note: "Sugar snaps." }
  expect broken_rule("cora", db => db.plantings.put("current", noted)) == rule
}

test "each record that breaks a rest is listed, even in the coordinator's own bed" {
  (family, rule) =
    each((Family.alliums, ""), (Family.nightshades, "each record that breaks a rest is listed"))
  var own_bed = sample_state()
  own_bed.plantings.remove("spoiled")
  own_bed.assignments.put(("oak", 2027), "cora")
  crop = Planting { ..crop_of("cora", 2027, family, :planted), grower_id: "cora" }
  expect broken_from(own_bed, "cora", db => db.plantings.put("new", crop)) == rule
}

// The keeper has Oak for 2027, where the recorder's peas have failed.
fn with_failed_peas(keeper_id: Str, recorder_id: Str) -> State {
  var sample = sample_state()
  sample.assignments.put(("oak", 2027), keeper_id)
  peas = Planting {
    ..crop_of(recorder_id, 2027, :legumes, :failed),
    crop: "Peas",
    note: "Mice!",
    grower_id: keeper_id,
  }

  sample.plantings.put("current", peas)
  sample
}

fn list_for_2027(edit db: State, author_id: Str, summary: Str) {
  db.corrections.put(("oak", "2"), Correction { ..correction_by(author_id), year: 2027, summary })
}

test "erasing a grown crop lists its result and its note" {
  rule = "erasing a grown crop lists its result and its note"
  user_id = each("bo", "cora")
  own_peas = with_failed_peas(user_id, user_id)
  expect broken_from(own_peas, user_id, db => db.plantings.remove("current")) == rule

  (summary, broken) = each(
    ("Peas Failed Mice!", ""),
    ("Failed Mice!", rule),
    ("Peas Mice!", rule),
    ("Peas Failed Mice", rule),
  )
  left: Status? = each(none, some(Status.planned), some(Status.skipped))
  erased = broken_from(own_peas, user_id, db => {
    list_for_2027(edit db, user_id, summary)
    if left is some(status) {
      _ = db.plantings.update("current", crop => { crop.status = status })
    } else {
      db.plantings.remove("current")
    }
  })

  expect erased == broken
}

test "rewriting someone else's record lists it before and after" {
  rule = "rewriting someone else's record lists it before and after"
  (user_id, is_own) = (each("bo", "cora"), each(true, false))
  peas = with_failed_peas(user_id, if is_own { user_id } else { "ann" })
  words = ["Peas", "Failed", "Grew well", "Mice!", "Resown"]
  left_out = each(0..=5)
  broken = broken_from(peas, user_id, db => {
    list_for_2027(edit db, user_id, words.filter(word => words.get(left_out) != word).join(" "))
    _ = db.plantings.update("current", crop => { (crop.status, crop.note) = (:thrived, "Resown") })
  })

  expect broken == if is_own or left_out == words.size { "" } else { rule }
}

test "even the coordinator plans only their own beds" {
  expect broken_by_crop("bo", 2027, :alliums, :planned) == ""
  expect broken_by_crop("cora", 2027, :alliums, :planned)
    == "even the coordinator plans only their own beds"
}

test "a gardener can't erase a crop that someone else recorded" {
  rule = "a gardener can't erase a crop that someone else recorded"
  reported = crop_of("cora", 2027, :legumes, :failed)
  by_report = broken_rule("bo", db => {
    db.plantings.put("current", reported)
    list_for_2027(edit db, "bo", "{reported.crop} Planted Failed")
  })

  expect by_report == ""
  expect broken_rule("bo", db => db.plantings.remove("current")) == rule
  erased = each(
    crop_of("cora", 2027, :legumes, :skipped),
    crop_of("cora", 2027, :mints, :planted),
    crop_of("bo", 2027, :legumes, :planted),
  )
  expect broken_rule("bo", db => db.plantings.put("current", erased)) == rule
}

test "a resting bed takes only the coordinator's record of what grew" {
  rule = "a resting bed takes only the coordinator's record of what grew"
  expect broken_by_crop("bo", 2027, :nightshades, each(:planned, :planted)) == rule
  expect broken_by_crop("bo", 2027, :nightshades, :planted, id: "spoiled") == rule
  expect broken_by_crop("bo", 2030, :nightshades, :planned, id: "spoiled") == ""
  expect broken_by_crop("cora", 2027, :nightshades, :planted, id: "spoiled") == ""
}

test "a crop spoils just the plans that its recorder was warned of" {
  rule = "a crop spoils just the plans that its recorder was warned of"
  (near, far) = (crop_of("bo", 2030, :alliums, :planned), crop_of("bo", 2031, :alliums, :planned))
  var planned = sample_state()
  planned.plantings.put("near", near)
  planned.plantings.put("far", far)
  grown = Planting { ..crop_of("bo", 2027, :alliums, :planted), warned_of: [near.plan_key()] }
  expect broken_from(planned, "bo", db => db.plantings.put("grown", grown)) == ""

  if each(false, true) { planned.plantings.put("grown", grown) }
  forged = each(
    Planting { ..grown, warned_of: [] },
    Planting { ..grown, warned_of: [near.plan_key(), far.plan_key()] },
    Planting { ..grown, recorded_at: none },
  )
  expect broken_from(planned, "bo", db => db.plantings.put("grown", forged)) == rule
}

test "a crop stays no longer than its kind allows" {
  rule = "a crop stays no longer than its kind allows"
  (kind, longest) = each((Kind.annual, 0), (Kind.overwintering, 1), (Kind.perennial, 2))
  var listed = sample_state()
  listed.kinds.put("garlic", kind)
  in_order: List<Stay> = [:more_years(0), :more_years(1), :until_cleared, :more_years(2)]
  for i, stay in in_order {
    garlic = Planting { ..crop_of("bo", 2027, :alliums, :planted), stay }
    for id in ["new", "saved"] {
      if id == "saved" {
        listed.plantings.put(id, Planting { ..copy garlic, stay: one_year })
      }

      expect broken_from(listed, "bo", db => db.plantings.put(id, garlic))
        == if i <= longest { "" } else { rule }
      listed.plantings.remove(id)
    }
  }
}

test "no stay runs into a retired year" {
  (year, rule) = each((2029, ""), (2028, "no stay runs into a retired year"))
  garlic = Planting { ..crop_of("bo", 2027, :alliums, :planted), stay: :more_years(1) }
  retired = Bed { ..oak, retired_from: year }
  var retiring = sample_state(), planted = sample_state()
  retiring.beds.put("oak", retired)
  expect broken_from(retiring, "bo", db => db.plantings.put("new", garlic)) == rule
  planted.plantings.put("new", garlic)
  expect broken_from(planted, "cora", db => db.beds.put("oak", retired)) == rule
}

test "nothing has grown in a year that hasn't begun" {
  expect broken_by_crop(each("bo", "cora"), 2030, :alliums, :planted)
    == "nothing has grown in a year that hasn't begun"
}

test "no crop is added more than four years ahead" {
  expect broken_by_crop("cora", 2031, :alliums, :skipped) == ""
  expect broken_by_crop("cora", each(2032, 9999), :alliums, :skipped)
    == "no crop is added more than four years ahead"
}

test "a crop's recorder is whoever brought it to its stage" {
  rule = "a crop's recorder is whoever brought it to its stage"
  (user_id, id, crop) = each(
    ("bo", "new", crop_of("cora", 2027, :alliums, :planted)),
    ("cora", "new", crop_of("bo", 2027, :alliums, :planted)),
    ("cora", "spoiled", crop_of("bo", 2027, :nightshades, :planted)),
    ("cora", "current", crop_of("bo", 2027, :legumes, :thrived)),
    ("cora", "old", crop_of("cora", 2026, :nightshades, :failed)),
  )
  expect broken_rule(user_id, db => db.plantings.put(id, crop)) == rule
}

const rule_of_growers = "a crop's grower is whoever had the bed"

fn credit(edit db: State, id: Str, grower_id: Text?) {
  _ = db.plantings.update(id, crop => { crop.grower_id = grower_id })
}

test "a new crop's grower is whoever has the bed" {
  grower_id: Text? = each(none, some("ann"))
  miscredited = Planting { ..crop_of("bo", 2027, :alliums, :planted), grower_id }
  expect broken_rule("bo", db => db.plantings.put("new", miscredited)) == rule_of_growers
}

test "a crop's grower changes only with a finished year's gardener" {
  expect broken_rule("cora", db => credit(edit db, "old", "bo")) == rule_of_growers

  by_handover = broken_rule("cora", db => {
    db.assignments.put(("oak", 2027), "ann")
    credit(edit db, "current", "ann")
  })

  expect by_handover == rule_of_growers

  (grower_id, rule) = each(("bo", ""), ("cora", rule_of_growers))
  by_correction = broken_rule("cora", db => {
    db.corrections.put(("oak", "2"), correction)
    db.assignments.put(("oak", 2026), "bo")
    credit(edit db, "old", grower_id)
  })

  expect by_correction == rule
}

test "a crop's family is the one that it's listed under" {
  rule = "a crop's family is the one that it's listed under"
  var with_ramps = sample_state()
  with_ramps.added_crops.put("Ramps", :alliums)
  (name, family, broken) = each(
    ("Ramps", Family.alliums, ""),
    ("Ramps", Family.mints, rule),
    ("Tomatoes", Family.mints, rule),
    ("Triffids", Family.others, rule),
  )
  crop = Planting { ..crop_of("bo", 2027, family, :planned), crop: name }
  id = each("new", "spoiled")
  expect broken_from(with_ramps, "bo", db => db.plantings.put(id, crop)) == broken
}

// Ann's crop of 2026 is one that has been taken off the list.
fn with_old_ramps() -> State {
  var sample = sample_state()
  sample.plantings.put("old", Planting { ..crop_of("ann", 2026, :mints, :thrived), crop: "ramps" })
  sample
}

test "a crop is listed under the family that it has in the beds" {
  (family, rule) = each(
    (Family.mints, ""),
    (Family.alliums, "a crop is listed under the family that it has in the beds"),
  )
  expect broken_from(with_old_ramps(), "cora", db => db.added_crops.put("Ramps", family)) == rule
}

test "only the coordinator changes a saved crop's family, and only to the listed one" {
  rule = "a crop's family is the one that it's listed under"
  (user_id, family, broken) =
    each(("cora", Family.alliums, ""), ("cora", Family.roses, rule), ("bo", Family.alliums, rule))
  ramps = Planting { ..crop_of("bo", 2027, :mints, :planted), crop: "ramps" }
  var misfiled = sample_state()
  misfiled.added_crops.put("Ramps", :alliums)
  misfiled.plantings.put("ramps", ramps)
  moved = broken_from(misfiled, user_id, db => {
    db.plantings.put("ramps", Planting { ..ramps, family })
    if user_id == "cora" {
      db.corrections.put(("oak", "2"), Correction { ..correction, year: 2027 })
    }
  })

  expect moved == broken
}

test "the list has each crop once" {
  rule = "the list has each crop once"
  expect broken_rule("cora", db => db.added_crops.put("TOMATOES", :others)) == rule
  expect broken_rule(
    "cora",
    db => for name in ["Ramps", "ramps"] { db.added_crops.put(name, :alliums) },
  ) == rule
}

test "a bed lists each crop once a year" {
  expect broken_by_crop("bo", 2027, :legumes, each(:planned, :skipped))
    == "a bed lists each crop once a year"
  expect broken_by_crop("bo", 2030, :legumes, :planned) == ""
}

// Ann's garlic of 2025 has this stay, and the coordinator says that garlic is perennial.
fn with_old_garlic(stay: Stay, status: Status = :thrived) -> State {
  var sample = sample_state()
  sample.kinds.put("garlic", :perennial)
  sample.plantings.put("garlic", Planting { ..crop_of("ann", 2025, :alliums, status), stay })
  sample
}

fn restay(edit db: State, stay: Stay) {
  _ = db.plantings.update("garlic", crop => { crop.stay = stay })
}

test "only the coordinator changes what stood in a finished year" {
  (was, now) = each((one_year, Stay.until_cleared), (Stay.until_cleared, one_year))
  expect broken_from(with_old_garlic(was), "bo", db => restay(edit db, now))
    == "only the coordinator changes what stood in a finished year"
}

test "a stay is changed by a plan's gardener, or else by this year's" {
  rule = "a stay is changed by a plan's gardener, or else by this year's"
  (user_id, was, now, broken) = each(
    ("bo", Stay.until_cleared, Stay.more_years(2), ""),
    ("ann", Stay.until_cleared, Stay.more_years(2), rule),
    ("bo", Stay.more_years(1), Stay.until_cleared, rule),
    ("cora", Stay.more_years(2), Stay.until_cleared, rule),
  )
  expect broken_from(with_old_garlic(was, status: :planned), user_id, db => restay(edit db, now))
    == broken
}

test "changing someone else's stay, or a finished year's, lists it before and after" {
  rule = "changing someone else's stay, or a finished year's, lists it before and after"
  (user_id, year, stay) = each(("bo", 2027, Stay.more_years(2)), ("cora", 2025, one_year))
  words: List<Text> = ["Garlic", "Until cleared", stay.label(2025)]
  left_out = each(0..=3)
  broken = broken_from(with_old_garlic(:until_cleared), user_id, db => {
    restay(edit db, stay)
    summary = words.filter(word => words.get(left_out) != word).join(" ")
    db.corrections.put(("oak", "2"), Correction { ..correction_by(user_id), year, summary })
  })

  expect broken == if left_out == words.size { "" } else { rule }
}

test "a lengthened crop spoils the plans that were warned of, as well as those that it had" {
  rule = "a crop spoils just the plans that its recorder was warned of"
  (near, far) = (crop_of("bo", 2030, :alliums, :planned), crop_of("bo", 2031, :alliums, :planned))
  grown = Planting { ..crop_of("bo", 2027, :alliums, :planted), warned_of: [near.plan_key()] }
  var planted = sample_state()
  planted.plantings.put("far", far)
  planted.plantings.put("grown", grown)
  for plans in [[near, far], [near, near], [far, far]] {
    kept = Planting {
      ..copy grown,
      stay: :more_years(1),
      warned_of: plans.map(plan => plan.plan_key()),
    }

    expect broken_from(planted, "bo", db => db.plantings.put("grown", kept))
      == if plans[0] != plans[1] { "" } else { rule }
  }
}

fn report_by(recorder_id: Str) -> Report { Report { status: :failed, note: "Rust.", recorder_id } }

// Makes the edit to a garden whose old garlic has Ann's report for 2027, and lists `summary`.
fn broken_with_report(user_id: Str, year: Year, summary: Str, make_edit: fn(edit State)) -> Text {
  var reported = with_old_garlic(:until_cleared)
  reported.reports.put(("garlic", 2027), report_by("ann"))
  broken_from(reported, user_id, db => {
    make_edit(edit db)
    db.corrections.put(("oak", "2"), Correction { ..correction_by(user_id), year, summary })
  })
}

test "a new report is by its year's gardener, of a grown crop, in a year that's under way" {
  of_plots = "a gardener reports only on their own bed, in a year that isn't finished"
  of_years = "a report is of a grown crop's later year that has begun"
  (user_id, id, year, report, rule) = each(
    ("bo", "garlic", 2027, report_by("bo"), ""),
    ("ann", "garlic", 2027, report_by("ann"), of_plots),
    ("ann", "garlic", 2026, report_by("ann"), of_plots),
    ("bo", "garlic", 2030, report_by("bo"), of_years),
    ("bo", "old", 2027, report_by("bo"), of_years),
    ("bo", "current", 2027, report_by("bo"), of_years),
    ("bo", "garlic", 2027, report_by("ann"), "the first to report on a year is its recorder"),
    ("cora", "garlic", 2026, report_by("cora"), rule_of_rewrites),
  )
  expect broken_from(
    with_old_garlic(:until_cleared),
    user_id,
    db => db.reports.put((id, year), report),
  ) == rule
}

const rule_of_rewrites =
  "a report is listed if it rewrites someone else's, or isn't a gardener's to make"

test "rewriting someone else's report lists it before and after" {
  words = ["Garlic", "Failed", "Grew well", "Rust.", "Fine"]
  left_out = each(0..=5)
  summary = words.filter(word => words.get(left_out) != word).join(" ")
  rewritten = Report { status: :thrived, note: "Fine", recorder_id: "ann" }
  expect broken_with_report("bo", 2027, summary, db => db.reports.put(("garlic", 2027), rewritten))
    == if left_out == words.size { "" } else { rule_of_rewrites }
}

test "a report goes just when its year does, and is listed in full" {
  rule = "a report goes only with its year, and is listed in full"
  (is_ended, is_dropped, told, broken) = each(
    (true, true, "Failed Rust.", ""),
    (true, true, "Failed", rule),
    (true, true, "Rust.", rule),
    (false, true, "Failed Rust.", rule),
    (true, false, "Failed Rust.", "a report is of a grown crop's later year that has begun"),
  )
  expect broken == broken_with_report("cora", 2025, "Garlic Until cleared 2025 only {told}", db => {
    if is_ended { restay(edit db, one_year) }
    if is_dropped { db.reports.remove(("garlic", 2027)) }
  })
}
