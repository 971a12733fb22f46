// Each later year of a grown crop has its own result and note.
import calls { Edit }
import server/backend { Tx }
import ../share/years { Year }
import ./corrections { Reporting }
import ./entries { Entry }
import ./records { Planting, Report }
import ./state { Member, State }

// What the crop that has this id says in one of the years that it's shown in.
pub fn entry_in(db: State, member: Member, id: Str, crop: Planting, year: Int) -> Entry {
  if year == crop.year { return Entry(crop) }
  if not crop.status.was_planted { return Entry { status: crop.status } }
  report = db.report(member, id, year) else return Entry { status: :planted }
  Entry { status: report.status, note: report.note }
}

export mutation change(
  edit db: State,
  edit tx: Tx,
  id: Text,
  year: Year,
  typed: Edit<Entry>,
) -> Entry {
  claim if succeeds {
    if db.report_at(id, year) is some(new) {
      (new.status, new.note) == (result.status, result.note)
    } else {
      result == Entry { status: :planted }
    }
  }

  // The crop keeps its grower, and its other years are left alone.
  claim identical(db.crop_at(id), (old db).crop_at(id))
  claim every other: Int {
    other == year or identical(db.report_at(id, other), (old db).report_at(id, other))
  }

  member = db.author(tx)
  crop = db.planting(member, id)
  was = entry_in(db, member, id, crop, year)
  entry = typed.over(was)
  db.refuse(member, db.report_refusal(member, crop, year, entry.status))
  if entry == was { return entry }

  recorder_id = db.report(member, id, year)?.recorder_id else member.id
  db.put_report(id, year, Report { status: entry.status, note: entry.note, recorder_id })
  reporting = Reporting { crop, year, was, now: entry, recorder_id }
  corrections.list_report(edit db, edit tx, member, reporting)
  entry
}
