// The garden is drawn on a grid of squares, counted from its top left corner.

pub const longest_side = 80

pub type Offset = Int where 0 <= it < longest_side, "Enter a number from 0 to 79."
pub type Length = Int where 1 <= it <= longest_side, "Enter a number from 1 to 80."

pub data Area { left: Offset, top: Offset, width: Length, depth: Length }

pub fn Area.right(self) -> Int { @left + @width }
pub fn Area.bottom(self) -> Int { @top + @depth }

spec fn Area.covers(self, column: Int, row: Int) -> Bool {
  @left <= column < @left + @width and @top <= row < @top + @depth
}

// Whether each of the area's squares is in just one of the parts, and no other square is in either.
pub spec fn Area.is_divided_into(self, first: Area, second: Area) -> Bool {
  every column: Int {
    every row: Int {
      @covers(column, row) == (first.covers(column, row) or second.covers(column, row))
        and not (first.covers(column, row) and second.covers(column, row))
    }
  }
}

// Areas that only touch along an edge don't overlap.
pub fn Area.overlaps(self, other: Area) -> Bool {
  claim if not result {
    every column: Int {
      every row: Int { not (@covers(column, row) and other.covers(column, row)) }
    }
  }

  spec first_column = max(@left, other.left)
  spec first_row = max(@top, other.top)
  claim if result {
    @covers(first_column, first_row) and other.covers(first_column, first_row)
  }

  @left < other.right()
    and other.left < @right()
    and @top < other.bottom()
    and other.top < @bottom()
}

pub data Extent { width: Length, depth: Length }

pub fn Extent.holds(self, area: Area) -> Bool { area.right() <= @width and area.bottom() <= @depth }
