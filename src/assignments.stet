// The coordinator gives each bed a gardener for each year.
import calls
import fields
import extra/text_order
import server/backend { Now, Staff, Tx }
import server/members
import ../share/years { Slot, Year, years_ahead }
import ./account
import ./beds { saved_bed }
import ./corrections
import ./likeness
import ./roles { Role }
import ./state { database, State }

// A name that two people share is followed by an email address, so this is only for coordinators.
pub data Gardener { key id: Text, name: Text }

// `holders` has an item for each of the Roster's years.
pub data RosterRow { key id: Text, name: Text, retired_from: Int?, holders: List<Gardener?> }

// `leavers` can only be named in a finished year.
pub data Roster {
  years: List<Year>,
  this_year: Int,
  rows: List<RosterRow>,
  gardeners: List<Gardener>,
  leavers: List<Gardener>,
}

pub Gardener is fields.Fields
pub RosterRow is fields.Fields

const years_shown = 4

export query roster(_: Staff, now: Now, first_year: Year?) -> Roster {
  db = database.state()
  this_year = db.garden.year_at(now)
  last_year = this_year + years_ahead
  first = min(first_year else (this_year - 1), last_year - years_shown + 1)
  shown = List.filled_by(years_shown, i => first + i).filter_map(year => Year.of(year))
  accounts = database.members().list().items
  names = roster_names(db, accounts, shown)
  rows = db.beds.all().map(row => RosterRow {
    id: row.key(),
    name: row.value().name,
    retired_from: row.value().retired_from,
    holders: shown.map(year => db.holder(row.key(), year).map(id => gardener(names, id))),
  })

  gardeners = by_name(names, accounts.filter(can_garden))
  Roster {
    years: shown,
    this_year,
    rows,
    gardeners,
    leavers: by_name(names, accounts.filter(has_left)),
  }
}

// What the roster calls each person who has been let in, or has a bed in one of its years, by id.
fn roster_names(db: State, accounts: [members.Member], shown: [Year]) -> Map<Text, Text> {
  holder_ids =
    db.beds.all().keys().flat_map(bed_id => shown.filter_map(year => db.holder(bed_id, year)))
  let_in_ids =
    accounts.filter(member => can_garden(member) or has_left(member)).map(member => member.id)
  var names = Map.of(holder_ids + let_in_ids, id => (id, account.name_of(db, id)))
  var uses = Map<Text, Int>()
  for _, name in names { uses.get_or_insert(likeness.key(name), 0) += 1 }
  for member in accounts {
    if edit names.get(member.id) is some(name) and uses.get(likeness.key(name)) != 1 {
      name.add(" ({member.name})")
    }
  }

  names
}

fn by_name(names: Map<Text, Text>, accounts: [members.Member]) -> List<Gardener> {
  var people = accounts.map(member => gardener(names, member.id))
  text_order.sort_by(edit people, person => likeness.visible(person.name))
  people
}

// The bed's crops and plans stay with it, whoever has it next.
export mutation assign(_: Staff, edit db: State, edit tx: Tx, slot: Slot, gardener_id: Text?) {
  bed = saved_bed(db, slot.bed_id)
  if not bed.is_in_use(slot.year) { fail calls.invalid("{bed.name} is retired in {slot.year}.") }
  check_year(db, tx.now, slot.year)
  is_finished = slot.year < db.garden.year_at(tx.now)
  previous_id = db.holder(slot.bed_id, slot.year)
  if gardener_id is some(id) {
    if not is_gardener(tx, id, or_was: is_finished) {
      fail calls.invalid("That person isn't one of the gardeners.")
    }

    db.assignments.put((slot.bed_id, slot.year), id)
  } else {
    db.assignments.remove((slot.bed_id, slot.year))
  }

  if is_finished and gardener_id != previous_id {
    db.credit_crops(slot.bed_id, slot.year, previous_id, gardener_id)
  }

  corrections.list_assignment(edit db, edit tx, slot, previous_id, gardener_id, is_finished)
}

// Gives each bed that's free in `year` to whoever had it the year before, and returns how many.
export mutation carry_over(_: Staff, edit db: State, edit tx: Tx, year: Year) -> Int {
  check_year(db, tx.now, year)
  if year < db.garden.year_at(tx.now) {
    fail calls.invalid("{year} is finished, so correct it one bed at a time.")
  }

  var carried = 0
  for bed_id in db.beds.all().keys() {
    previous = db.holder(bed_id, year - 1) else continue
    if not saved_bed(db, bed_id).is_in_use(year) { continue }
    if db.holder(bed_id, year) is none and is_gardener(tx, previous) {
      db.assignments.put((bed_id, year), previous)
      carried += 1
    }
  }

  carried
}

fn gardener(names: Map<Text, Text>, id: Str) -> Gardener {
  Gardener { id, name: names.get(id) else panic("the roster has a name for everyone on it") }
}

fn can_garden(member: members.Member) -> Bool {
  member.role >= Role.gardener.rank() and not member.disabled
}

fn has_left(member: members.Member) -> Bool {
  member.role >= Role.gardener.rank() and member.disabled
}

fn is_gardener(tx: Tx, id: Str, or_was: Bool = false) -> Bool {
  tx.members.get(id) is some(member) and (can_garden(member) or (or_was and has_left(member)))
}

fn check_year(db: State, now: Moment, year: Year) {
  last_year = db.garden.year_at(now) + years_ahead
  if year > last_year {
    fail calls.invalid("Beds can only be assigned as far as {last_year}.")
  }
}
