// The rows that the server saves. A form shows the message that follows each `where`.
import time
import tzdata
import ../share/families { Family }
import ../share/ground { Area, Extent }
import ../share/sights { Sight }
import ../share/status { Status }
import ../share/stays { Stay }
import ../share/years { Slot, Year }
import ./roles { Role }

pub type Name = Text
  where not it.is_blank() and it.char_count() <= 40, "Enter a name of up to 40 characters."

pub type Note = Text where it.char_count() <= 300, "Keep the note to 300 characters."

pub data Garden {
  name: Name = "Our garden",
  extent: Extent = Extent { width: 28, depth: 18 },
  time_zone: Text = "UTC",
}

// The year that it is in the garden. Each one before it is finished.
pub fn Garden.year_at(self, now: Moment) -> Int {
  // The rules and the refusals both ask this, so a slip here would pass their proofs.
  claim if tzdata.load(@time_zone) is some(zone)
      and time.min_millis <= now.ms() <= time.max_millis {
    result == time.date(now + 1s * zone.offset_at(now).seconds).year
  }

  (tzdata.load(@time_zone)?.to_local(now).date else time.date(now)).year
}

// A retired bed keeps its ground, since the soil there still has its history.
pub data Bed { name: Name, note: Note = "", area: Area, retired_from: Int? = none }

pub fn Bed.is_in_use(self, year: Int) -> Bool { year < (@retired_from else return true) }

pub data Landmark { sight: Sight, area: Area }

// A crop in a bed, whether it's a plan or a record. Its year, status and note are those of its
// first year. Its grower is whoever had the bed when it was planned or planted, if anyone did. Its
// recorder is whoever entered that, which may have been the coordinator.
pub data Planting {
  bed_id: Text,
  year: Year,
  crop: Name,
  family: Family,
  status: Status,
  note: Note = "",
  grower_id: Text?,
  recorder_id: Text,
  recorded_at: Moment? = none,  // The first release didn't save this.
  // The plans that someone was warned of when it was recorded as grown, or when its stay was later
  // lengthened. They may be in any part of a split bed.
  warned_of: List<PlanKey> = [],
  stay: Stay = :more_years(0),
}

pub fn Planting.slot(self) -> Slot { Slot { bed_id: @bed_id, year: @year } }

// This is none until the crop is cleared.
pub fn Planting.last_year(self) -> Int? { @stay.last_year(@year) }

pub fn Planting.stands_in(self, year: Int) -> Bool {
  // The rules and the refusals both ask this.
  claim result
    == (@status != :skipped
      and year >= @year
      and (@stay is not :more_years(_) or (@stay is :more_years(more) and year - @year <= more)))

  @status != :skipped and @year <= year and @stay.lasts_into(@year, year)
}

// Names a plan that a crop spoiled, in its own bed or in another part of it. The key has no bed, so
// only `recorded_at` tells two parts' plans apart. One that's dropped and made again has a new key.
pub data PlanKey { year: Year, crop: Name, recorded_at: Moment? }

pub fn Planting.plan_key(self) -> PlanKey {
  PlanKey { year: @year, crop: @crop, recorded_at: @recorded_at }
}

// How a grown crop did in one of its later years. Its recorder is whoever first reported on that
// year.
pub data Report { status: Status, note: Note, recorder_id: Text } where status.was_planted

pub data Correction {
  year: Year,
  summary: Text,
  author_id: Text,
  made_at: Moment,
  signature: Signature? = none,  // Earlier releases didn't save this.
}

// Who a correction's author was when they made it.
pub data Signature { name: Text, role: Role }
