// The garden's time is counted in calendar years.

pub const earliest_year = 1900

pub type Year = Int where earliest_year <= it <= 9999, "That isn't a year."

// Beds are assigned and planned this far ahead.
pub const years_ahead = 4

pub const longest_rest = 10

// One bed in one year.
pub data Slot { bed_id: Text, year: Year }
