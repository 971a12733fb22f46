// The rows that the server saves. A form shows the message that follows each `where`.
import time
import tzdata
import ../share/ground { Area, Extent }

pub type Name = Text
  where not it.is_blank() and it.char_count() <= 40, "Enter a name of up to 40 characters."

pub type Note = Text where it.char_count() <= 300, "Keep the note to 300 characters."

pub data Garden {
  name: Name = "Our garden",
  extent: Extent = Extent { width: 28, depth: 18 },
  time_zone: Text = "UTC",
}

// The year that it is in the garden. Each one before it is finished.
pub fn Garden.year_at(self, now: Moment) -> Int {
  (tzdata.load(@time_zone)?.to_local(now).date else time.date(now)).year
}

pub data Bed { name: Name, note: Note = "", area: Area }
