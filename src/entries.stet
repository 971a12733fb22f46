// What a member types about one year of a crop.
import ../share/status { Status }
import ./records { Note, Planting }

pub data Entry { status: Status, note: Note = "" }

// This is the entry for the crop's first year.
pub fn Entry.new(crop: Planting) -> Entry { Entry { status: crop.status, note: crop.note } }
