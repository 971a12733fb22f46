// The calls that scenes send to the server, as the page would make them.
import calls { Edit, ExportCall, Seen }
import server/scenarios { TestClient }
import ../../../share/ground { Area }
import ../../../share/status { Status }
import ../../../share/stays { Stay }
import ../../../share/years { Slot, Year }
import ../../beds { Details }
import ../../entries { Entry }
import ../../plantings { SavedEntry }
import ../../records { Name }
import ../../reports
import ../../stay_changes { SavedStay }

pub const two_years: Stay = :more_years(1)

// Returns what the person is told, or "" if the call works.
pub fn refusal<T: Owned>(person: TestClient, call: ExportCall<T>) -> Text {
  _ = person.send(call) catch error { return error.message }
  ""
}

pub fn bed_at(name: Name, left: Int, top: Int = 0) -> Details {
  Details { name, area: Area { left, top, width: 4, depth: 3 } }
}

// The call that adds a crop, with no warning accepted.
pub fn adding(slot: Slot, crop: Name, status: Status = :planned) -> ExportCall<Text> {
  Server.plantings.add(slot, crop, [], Entry { status })
}

pub fn marking(id: Str, was: Status, now: Status) -> ExportCall<Entry> {
  Server.plantings.change(id, [], Edit.of(Entry { status: was }, Entry { status: now }))
}

pub fn removing(id: Str, status: Status) -> ExportCall<()> {
  Server.plantings.remove(Seen.of(SavedEntry { id, entry: Entry { status } }))
}

pub fn keeping(slot: Slot, crop: Name, stay: Stay, status: Status = :planted) -> ExportCall<Text> {
  Server.plantings.add(slot, crop, [], Entry { status }, stay: stay)
}

pub fn restaying(id: Str, was: Stay, now: Stay, accepted: [Text] = []) -> ExportCall<()> {
  Server.stay_changes.change(Seen.of(SavedStay { id, stay: was }), now, accepted)
}

pub fn reporting(
  id: Str,
  year: Year,
  now: Entry,
  was: Entry = Entry { status: :planted },
) -> ExportCall<Entry> {
  Server.reports.change(id, year, Edit.of(was, now))
}
