// The garden is drawn on a grid of squares, counted from its top left corner.

pub const longest_side = 80

pub type Offset = Int where 0 <= it < longest_side, "Enter a number from 0 to 79."
pub type Length = Int where 1 <= it <= longest_side, "Enter a number from 1 to 80."

pub data Area { left: Offset, top: Offset, width: Length, depth: Length }

pub fn Area.right(self) -> Int { @left + @width }
pub fn Area.bottom(self) -> Int { @top + @depth }
