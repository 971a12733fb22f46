// The words of each correction that a bed lists. corrections.stet decides which changes get one.
import ../share/families { Family }
import ../share/stays { Stay, one_year }
import ./entries { Entry }
import ./likeness
import ./records { Correction, Planting, Report, Signature }

// A later year's report, which a change has dropped.
pub data DroppedReport { year: Int, report: Report }

pub fn describe_addition(added: Planting) -> Text {
  with_stay("Added {added.crop} as “{added.status.label}”.", added)
}

pub fn describe_change(saved: Planting, entry: Entry, dropped: [DroppedReport]) -> Text {
  summary = describe_new_entry(saved, entry)
  if saved.status.is_same_stage(entry.status) { return summary }
  with_reports(with_stay(summary, saved), dropped)
}

pub fn describe_removal(saved: Planting, dropped: [DroppedReport]) -> Text {
  with_reports(with_stay(describe_lost_entry(saved), saved), dropped)
}

pub fn describe_report(crop: Planting, was: Entry, now: Entry) -> Text {
  changes = describe_new_entry(Planting { ..crop, status: was.status, note: was.note }, now)
  both(changes, "It has stood since {crop.year}.")
}

pub fn describe_stay_change(saved: Planting, stay: Stay, dropped: [DroppedReport]) -> Text {
  with_reports(describe_new_stay(saved, stay), dropped)
}

pub fn describe_refiling(saved: Planting, family: Family) -> Text {
  "Moved {saved.crop} from {saved.family.noun()} to {family.noun()}."
}

pub fn describe_new_gardener(old_name: Text?, new_name: Text?) -> Text {
  "Changed the gardener from {old_name else "nobody"} to {new_name else "nobody"}."
}

// Says who made a correction, whose author is now called `present_name`.
pub fn byline(correction: Correction, present_name: Str) -> Text {
  // No change of name alters who it says they were.
  claim if correction.signature is some(signed) {
    result.starts_with("{signed.name}, {signed.role.name}")
  }

  Signature { name, role } = correction.signature else return present_name
  was: Text = "{name}, {role.name}"
  if likeness.key(name) == likeness.key(present_name) {
    was
  } else {
    "{was} (now called {present_name})"
  }
}

// ## Parts of a summary

fn describe_new_entry(saved: Planting, entry: Entry) -> Text {
  claim if saved.status.was_planted and not entry.status.was_planted {
    tells(result, saved.crop, saved.status.label, saved.note)
  }

  claim if saved.status != entry.status {
    tells(result, saved.crop, saved.status.label, entry.status.label)
  }

  claim if saved.status.was_planted and saved.note != entry.note {
    tells(result, saved.crop, saved.note, entry.note)
  }

  of_status: Text = "Changed {saved.crop} from “{saved.status.label}” to “{entry.status.label}”."
  if saved.note == entry.note {
    if saved.status == entry.status { return "" }
    is_erased = saved.status.was_planted and not entry.status.was_planted
    return if is_erased { both(of_status, recall(saved.note)) } else { of_status }
  }

  of_note = describe_new_note(saved, entry.note)
  if saved.status == entry.status { of_note } else { both(of_status, of_note) }
}

fn describe_new_note(saved: Planting, note: Str) -> Text {
  claim if saved.status.was_planted { tells(result, saved.crop, saved.note, note) }

  if not saved.status.was_planted { return "Changed the note on {saved.crop}." }
  "Changed the note on {saved.crop} from {quote(saved.note)} to {quote(note)}."
}

fn describe_lost_entry(saved: Planting) -> Text {
  claim if saved.status.was_planted { tells(result, saved.crop, saved.status.label, saved.note) }

  if not saved.status.was_planted { return "Removed {saved.crop}." }
  "Removed {saved.crop}, recorded as “{saved.status.label}”. {recall(saved.note)}"
}

fn describe_new_stay(saved: Planting, stay: Stay) -> Text {
  claim tells(result, saved.crop, saved.stay.label(saved.year), stay.label(saved.year))

  (was, now) = (saved.stay.label(saved.year), stay.label(saved.year))
  "Changed the stay of {saved.crop} ({saved.year}) from “{was}” to “{now}”."
}

// Adding or erasing a crop changes its later years too.
fn with_stay(summary: Str, crop: Planting) -> Text {
  claim every words: Text {
    if summary.contains(words) { result.contains(words) }
  }

  if crop.stay == one_year { return summary }
  both(summary, "Its stay was “{crop.stay.label(crop.year)}”.")
}

fn with_reports(summary: Str, dropped: [DroppedReport]) -> Text {
  claim every words: Text {
    if summary.contains(words) { result.contains(words) }
  }

  claim every lost in dropped { quotes_report(result, lost.report) }

  var told: Text = summary
  for done, lost in dropped {
    invariant every words: Text {
      if summary.contains(words) { told.contains(words) }
    }

    invariant every i in 0..done { quotes_report(told, dropped[i].report) }

    told = both(told, dropped_report(lost.year, lost.report))
  }

  told
}

spec fn quotes_report(summary: Str, report: Report) -> Bool {
  summary.contains(report.status.label) and summary.contains(report.note)
}

fn dropped_report(year: Int, report: Report) -> Text {
  claim result.contains(report.status.label) and result.contains(report.note)

  both("Dropped its report for {year}, “{report.status.label}”.", recall(report.note))
}

fn recall(note: Str) -> Text {
  if note.is_empty() { "It had no note." } else { "The note was “{note}”." }
}

fn quote(note: Str) -> Text {
  if note.is_empty() { "nothing" } else { "“{note}”" }
}

fn both(first: Str, second: Str) -> Text {
  claim every words: Text {
    if first.contains(words) or second.contains(words) { result.contains(words) }
  }

  "{first} {second}"
}

spec fn tells(summary: Str, crop: Str, first: Str, second: Str) -> Bool {
  summary.contains(crop) and summary.contains(first) and summary.contains(second)
}
