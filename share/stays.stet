// How long a crop stands in its bed, counted from its first year.
import ./kinds { Kind }
import ./years { Year, earliest_year }

pub type MoreYears = Int where 0 <= it <= 9999 - earliest_year
pub type Stay = more_years(MoreYears) | until_cleared

pub const one_year: Stay = :more_years(0)

// This is none until the crop is cleared.
pub fn Stay.last_year(self, first: Year) -> Int? {
  match self {
    :more_years(more) => first + more
    :until_cleared => none
  }
}

pub fn Stay.lasts_into(self, first: Year, year: Int) -> Bool {
  year <= (@last_year(first) else return true)
}

pub fn Stay.is_longer_than(self, other: Stay) -> Bool {
  :more_years(others) = other else return false
  :more_years(more) = self else return true
  more > others
}

pub fn Stay.label(self, first: Year) -> Text {
  last = @last_year(first) else return "Until cleared"
  if last == first { "{first} only" } else { "Through {last}" }
}

// Whether a crop of this kind may be planned or planted with the stay.
pub table suits(stay: Stay, kind: Kind) -> Bool {
  :more_years(0) | _                            => true
  :more_years(1) | :overwintering or :perennial => true
  :until_cleared | :perennial                   => true
  _              | _                            => false
}
