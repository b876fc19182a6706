// The empty room, as housing staff measured it. Lengths along the floor are in cells, and heights
// are in centimeters. Cell (0, 0) is the north-west corner, x grows eastward and y southward.
import json { Json }

pub const max_cells = 100

pub type Length = Int where 1 <= it <= max_cells
pub type Offset = Int where 0 <= it < max_cells
pub type Height = Int where 1 <= it <= 1_000
pub type CellSize = Int where 1 <= it <= 100

pub type Direction = north | east | south | west

pub fn Direction.is_north_or_south(self) -> Bool { self is :north or self is :south }

pub table Direction.clockwise(self) -> Direction {
  :north => :east
  :east => :south
  :south => :west
  :west => :north
}

pub type Swing = inward | outward

// `offset` counts from the west or north end of the wall.
pub data Door {
  wall: Direction,
  offset: Offset,
  width: Length,
  height_cm: Height = 200,
  opens: Swing = :inward,
}

// A walking person needs a square of `path_width` cells, clear from the floor to `headroom_cm`.
pub data Grid {
  cell_cm: CellSize,
  width: Length,
  depth: Length,
  ceiling_cm: Height,
  path_width: Length,
  headroom_cm: Height = 190,
  door: Door,
}
  where door.offset + door.width <= if door.wall.is_north_or_south() { width } else { depth },
    "the door has to fit on its wall",
    path_width <= door.width and path_width <= width and path_width <= depth,
    "the path can't be wider than the door or the room",
    headroom_cm <= door.height_cm and door.height_cm <= ceiling_cm,
    "the door's height has to be between the headroom and the ceiling"

pub Grid is Json
