// Proves that the map promises just what the server allows. Nothing calls this code.
import server/backend { Tx }
import ../share/stays { one_year }
import ../share/years { Slot, years_ahead }
import ./crops
import ./entries { Entry }
import ./plantings
import ./plots { Plot }
import ./records { Name }
import ./state { State }

// A member looks at a plot of their own, and then plans a listed crop that it doesn't have yet, or
// a gardener plants one this year, for one year. That works just when the plot isn't shown as
// resting, and they accept each warning that it shows.
pub fn map_agrees_with_server(
  edit db: State,
  edit tx: Tx,
  slot: Slot,
  crop: Name,
  accepted: List<Text>,
  entry: Entry,
) -> Bool fails nothing {
  claim result

  member = db.author(tx) catch _ { return true }
  if slot.year > member.this_year + years_ahead { return true }  // No bed is assigned so far ahead.
  plot = Plot(db, member, slot) catch _ { return true }
  (listed, family) = crops.find(db, crop) else return true
  is_new = not db.has_crop(member, slot, listed)
  is_gardeners_record =
    entry.status.was_planted and slot.year == member.this_year and not member.is_coordinator
  if not (plot.is_tended and is_new and (entry.status == :planned or is_gardeners_record)) {
    return true
  }

  outlook = plot.outlooks.first_where(shown => shown.family == family) else return false
  is_promised = outlook.resting is none and outlook.warnings.all(warning => accepted.has(warning))

  // These put what's shown in the terms of plantings.add's claim.
  prove (outlook.resting is none) == db.is_rested_for(slot.bed_id, family, slot.year)
  prove outlook.warnings.all(warning => accepted.has(warning))
    == db.is_warned(member, slot, none, family, one_year, accepted)
  _ = plantings.add(edit db, edit tx, slot, crop, accepted, entry, stay: one_year) catch _ {
    return not is_promised
  }

  is_promised
}
