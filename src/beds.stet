// The coordinator draws the beds.
import calls { Edit, Seen }
import unicode
import server/backend { Now, Staff, Tx, User }
import ../share/cuts { Cut }
import ../share/ground { Area, Extent }
import ./landmarks { DrawnLandmark }
import ./records { Bed, Name, Note }
import ./state { State }

pub data Details { name: Name, note: Note = "", area: Area }
pub data DrawnBed { key id: Text, details: Details, retired_from: Int? }
pub data SavedArea { id: Text, area: Area }
pub data Drawing { extent: Extent, beds: List<DrawnBed>, landmarks: List<DrawnLandmark> }

fn Details.new(bed: Bed) -> Details { Details { name: bed.name, note: bed.note, area: bed.area } }

fn DrawnBed.new(id: Str, bed: Bed) -> DrawnBed {
  DrawnBed { id, details: Details(bed), retired_from: bed.retired_from }
}

export query drawing(_: Staff, db: State) -> Drawing {
  beds = db.beds.all().map(row => DrawnBed(row.key(), row.value()))
  Drawing { extent: db.garden.extent, beds, landmarks: landmarks.drawn(db) }
}

export mutation draw(_: Staff, edit db: State, edit tx: Tx, details: Details) -> Text {
  id = tx.new_id()
  check_name(db, id, details.name)
  check_ground(db, id, details.area)
  db.beds.insert(id, Bed { name: details.name, note: details.note, area: details.area })
  id
}

export mutation change(_: Staff, edit db: State, id: Text, typed: Edit<Details>) -> Details {
  bed = saved_bed(db, id)
  details = typed.over(Details(bed))
  check_name(db, id, details.name)
  check_ground(db, id, details.area)
  db.beds.put(id, Bed { ..bed, name: details.name, note: details.note, area: details.area })
  details
}

// This is for a drag, which moves or resizes a bed and leaves the rest of it alone.
export mutation place(_: Staff, edit db: State, id: Text, area: Area) {
  bed = saved_bed(db, id)
  check_ground(db, id, area)
  db.beds.put(id, Bed { ..bed, area })
}

// The plans that are still to be recorded this year.
pub data Unrecorded { year: Int, crops: List<Text> }

// This year's plans may be in the ground, but a split passes on no rest for them.
export query unrecorded(staff: Staff, now: Now, db: State, id: Text) -> Unrecorded {
  member = db.viewer(User.of_staff(staff), now)
  plans = db.own_crops(member, id)
    .filter(crop => crop.year == member.this_year and crop.status == :planned)
  Unrecorded { year: member.this_year, crops: plans.map(plan => Text(plan.crop)) }
}

// The bed becomes the first part, with `kept` squares. Returns the id of the second, called `name`.
export mutation split(
  _: Staff,
  edit db: State,
  edit tx: Tx,
  seen: Seen<SavedArea>,
  cut: Cut,
  kept: Int,
  name: Name,
) -> Text {
  claim if fails { identical(db, old db) }
  claim if (old db).author(old tx) returns _ {
    succeeds == should_split(old db, seen.value, cut, kept, name)
  }

  claim if succeeds {
    (old db).beds.row(seen.value.id) is some(whole)
      and db.beds.row(seen.value.id) is some(left_or_top)
      and db.beds.row(result) is some(other)
      and whole.area.is_divided_into(left_or_top.area, other.area)
      and left_or_top == Bed {
        ..whole,
        area: match cut {
          :left_right => Area { ..whole.area, width: kept }
          :top_bottom => Area { ..whole.area, depth: kept }
        },
      }
      and other == Bed { name, note: whole.note, area: other.area }
  }

  claim if succeeds {
    every bed_id: Text {
      bed_id == seen.value.id
        or bed_id == result
        or db.beds.row(bed_id) == (old db).beds.row(bed_id)
    }
  }

  claim identical(db.assignments, old db.assignments) and db.has_same_records(old db)
  claim if succeeds {
    (old db).author(old tx) returns caller
      and state.loses_no_rest(old db, db, seen.value.id, result, caller.this_year)
      and state.passes_on(old db, db, seen.value.id, result, caller.this_year)
  }

  (member, id, second_id) = (db.author(tx), seen.value.id, tx.new_id())
  bed = saved_bed(db, id)
  seen.check_unchanged(
    SavedArea { id, area: bed.area },
    message: "{bed.name} has been moved or resized since you opened this form. Cancel, and start again.",
  )
  if bed.retired_from is some(year) {
    fail calls.invalid("{bed.name} is retired from {year} on, so it can't be split.")
  }

  (first, second) = cut.parts(bed.area, kept)
    else fail calls.invalid("Each part needs at least one square.", field: "kept")
  check_name(db, second_id, name)
  check_ground(db, id, bed.area)
  db.beds.put(id, Bed { ..bed, area: first })
  db.beds.insert(second_id, Bed { name, note: bed.note, area: second })
  proof state.rests_alike(old db, db)
  db.pass_on_rests(member, id, second_id)
  second_id
}

spec fn should_split(db: State, seen: SavedArea, cut: Cut, kept: Int, name: Str) -> Bool {
  bed = db.beds.row(seen.id) else return false
  side = if cut == :left_right { bed.area.width } else { bed.area.depth }
  is_new_name = every id: Text {
    if db.beds.row(id) is some(other) { unicode.name_key(other.name) != unicode.name_key(name) }
  }

  // No change can make the last two false.
  bed.area == seen.area
    and bed.retired_from is none
    and 0 < kept < side
    and is_new_name
    and db.garden.extent.holds(bed.area)
    and db.bed_in_the_way(seen.id, bed.area) is none
}

export mutation delete(_: Staff, edit db: State, seen: Seen<DrawnBed>) {
  id = seen.value.id
  seen.check_unchanged(DrawnBed(id, saved_bed(db, id)))
  if db.has_history(id) {
    fail calls.invalid("This bed has a history, so it can't be deleted. Retire it instead.")
  }

  for key in db.assignments.all().under(id).keys() { db.assignments.remove(key) }
  db.remove_inheritance_of_bed(id)
  db.beds.remove(id)
}

// Takes a bed out of use after the last year that it has a gardener or a standing crop, so nobody
// loses a plan.
export mutation retire(_: Staff, edit db: State, edit tx: Tx, id: Text) {
  // The rules stop a bed from retiring too early. This stops it from retiring too late.
  claim if succeeds and (old db).author(old tx) returns caller {
    db.beds.row(id)?.retired_from is some(first)
      and if (old db).beds.row(id)?.retired_from is some(already) {
        first == already
      } else {
        first == caller.this_year or is_needed_until(old db, id, first)
      }
  }

  (bed, member) = (saved_bed(db, id), db.author(tx))
  var first_free_year = member.this_year
  for (_, year) in db.assignments.all().under(id).keys() {
    invariant first_free_year == member.this_year or is_needed_until(db, id, first_free_year)

    first_free_year = max(first_free_year, year + 1)
  }

  crops = db.own_crops(member, id)
  for done, crop in crops {
    invariant every i in 0..done { state.is_gone_by(crops[i], first_free_year) }
    invariant first_free_year == member.this_year or is_needed_until(db, id, first_free_year)

    if crop.status == :skipped { continue }
    last_year = crop.last_year()
      else fail calls.invalid("This bed has {crop.crop} until cleared, so it can't be retired yet.")
    first_free_year = max(first_free_year, last_year + 1)
  }

  db.beds.put(id, Bed { ..bed, retired_from: bed.retired_from else first_free_year })
}

// Whether a gardener's year in the bed, or a standing crop's last, is the one before `end`.
spec fn is_needed_until(db: State, bed_id: Str, end: Int) -> Bool {
  any key: (Text, Int) {
    db.assignments.row(key) is not none and key.0 == bed_id and key.1 + 1 == end
  }
    or any id: Text {
      db.crop_at(id) is some(crop)
        and crop.bed_id == bed_id
        and crop.last_year() is some(last)
        and crop.stands_in(last)
        and last + 1 == end
    }
}

export mutation bring_back(_: Staff, edit db: State, id: Text) {
  db.beds.put(id, Bed { ..saved_bed(db, id), retired_from: none })
}

pub fn saved_bed(db: State, id: Str) -> Bed {
  db.beds.get(id) else fail calls.not_found("That bed isn't in the garden any more.")
}

fn check_name(db: State, id: Str, name: Str) {
  claim succeeds == every other_id: Text {
    if other_id != id and db.beds.row(other_id) is some(other) {
      unicode.name_key(other.name) != unicode.name_key(name)
    }
  }

  for row in db.beds.all() {
    prove db.beds.row(row.key()) == row.value()
    if row.key() != id and unicode.name_key(row.value().name) == unicode.name_key(name) {
      fail calls.invalid("Another bed is already called {row.value().name}.")
    }
  }
}

fn check_ground(db: State, id: Str, area: Area) {
  check_in_garden(db, area)
  if db.bed_in_the_way(id, area) is some(other) {
    fail calls.invalid("That would overlap {other.name}.")
  }
}

pub fn check_in_garden(db: State, area: Area) {
  if not db.garden.extent.holds(area) { fail calls.invalid("That goes past the garden's edge.") }
}
