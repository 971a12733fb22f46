// The two ways to cut a bed in two. The first part is the left or the top one.
import ./ground { Area }

pub table Cut | label: Str       | first_side: Str | second_side: Str {
  left_right  | "Left and right" | "Left"          | "Right"
  top_bottom  | "Top and bottom" | "Top"           | "Bottom"
}

// How many squares the cut shares out.
pub fn Cut.side_of(self, area: Area) -> Int {
  if self == :left_right { area.width } else { area.depth }
}

// Returns the parts when the first keeps `kept` squares, or none if either would have no squares.
pub fn Cut.parts(self, area: Area, kept: Int) -> (Area, Area)? {
  if kept < 1 or kept >= @side_of(area) { return none }
  match self {
    :left_right => (
      Area { ..area, width: kept },
      Area { ..area, left: area.left + kept, width: area.width - kept },
    )
    :top_bottom => (
      Area { ..area, depth: kept },
      Area { ..area, top: area.top + kept, depth: area.depth - kept },
    )
  }
}
