// Works out the area that a drag or an arrow key gives a piece of the layout.
import ../../share/ground { Area, Extent }

pub data Square { column: Int, row: Int }

pub type Grip = draw | move(id: Text, area: Area) | resize(id: Text, area: Area)
pub data Drag { grip: Grip, start: Square, end: Square }

// A pointer that has left the garden counts as being on its nearest square.
pub fn square_under(pointer: PointerEvent, extent: Extent) -> Square {
  column = (pointer.x / pointer.width * F64(extent.width)).floor()
  row = (pointer.y / pointer.height * F64(extent.depth)).floor()
  Square {
    column: column.to_int_clamped(0, extent.width - 1),
    row: row.to_int_clamped(0, extent.depth - 1),
  }
}

pub fn Drag.held_id(self) -> Text? {
  match @grip {
    :draw => none
    :move(id, _) | :resize(id, _) => id
  }
}

pub fn Drag.area(self, extent: Extent) -> Area {
  (across, down) = (@end.column - @start.column, @end.row - @start.row)
  match @grip {
    :move(_, area) => moved(area, across, down, extent)
    :resize(_, area) => resized(area, across, down, extent)
    :draw => Area {
      left: min(@start.column, @end.column),
      top: min(@start.row, @end.row),
      width: across.abs() + 1,
      depth: down.abs() + 1,
    }
  }
}

pub fn moved(area: Area, across: Int, down: Int, extent: Extent) -> Area {
  left = max(0, min(area.left + across, extent.width - area.width))
  top = max(0, min(area.top + down, extent.depth - area.depth))
  Area { ..area, left, top }
}

pub fn resized(area: Area, across: Int, down: Int, extent: Extent) -> Area {
  width = max(1, min(area.width + across, extent.width - area.left))
  depth = max(1, min(area.depth + down, extent.depth - area.top))
  Area { ..area, width, depth }
}

// Finds the first place for a new piece that's off the garden's edge and clear of the others.
pub fn free_area(taken: [Area], extent: Extent) -> Area? {
  for top in 1..extent.depth {
    for left in 1..extent.width {
      area = Area { left, top, width: 4, depth: 3 }
      if extent.holds(area) and not taken.any(other => other.overlaps(area)) { return area }
    }
  }

  none
}
