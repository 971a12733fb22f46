// What the beds have held over the years.
import server/backend { Now, User }
import ../share/years { years_ahead }
import ./account
import ./beds { saved_bed }
import ./correction_wording { byline }
import ./plots { Plot }
import ./state { State }

pub data ListedCorrection { year: Int, summary: Text, author: Text, made_at: Moment }

// The bed that another was split off.
pub data Origin { bed_id: Text, name: Text, year: Int }

// The plots are oldest first, and the corrections newest first.
pub data BedHistory {
  name: Text,
  note: Text,
  origin: Origin?,
  this_year: Int,
  plots: List<Plot>,
  corrections: List<ListedCorrection>,
}

// Even an empty bed shows this many finished years, so that the coordinator can fill them in.
const years_back = 4

export query of_bed(user: User, now: Now, db: State, id: Text) -> BedHistory {
  member = db.viewer(user, now)
  (bed, this_year) = (saved_bed(db, id), member.this_year)
  (crops, horizon) = (db.own_crops(member, id), this_year + years_ahead)
  first_crop_year = crops.map(crop => Int(crop.year)).min() else this_year

  // A plan for the furthest year may stay one more.
  runs_over = crops.any(crop => crop.year == horizon and crop.stands_in(horizon + 1))
  BedHistory {
    name: bed.name,
    note: bed.note,
    origin: db.split_from(id)
      .map(((bed_id, year)) => Origin { bed_id, name: saved_bed(db, bed_id).name, year }),
    this_year,
    plots: plots.over_years(
      db,
      member,
      id,
      min(first_crop_year, this_year - years_back),
      if runs_over { horizon + 1 } else { horizon },
    ),
    corrections: db.corrections_to(member, id).map(correction => ListedCorrection {
      year: correction.year,
      summary: correction.summary,
      author: byline(correction, account.name_of(db, correction.author_id)),
      made_at: correction.made_at,
    }),
  }
}
