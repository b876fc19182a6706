// The empty room, as housing staff measured it. Lengths along the floor are in cells, and heights
// are in centimeters. Cell (0, 0) is the north-west corner, x grows eastward and y southward.
import json { Json }
import ./geometry { Area, Direction, Space }

pub const max_cells = 100

pub type Length = Int where 1 <= it <= max_cells
pub type Offset = Int where 0 <= it < max_cells
pub type Height = Int where 1 <= it <= 1_000
pub type CellSize = Int where 1 <= it <= 100

pub type Swing = inward | outward

// `offset` counts from the west or north end of the wall.
pub data Door {
  wall: Direction,
  offset: Offset,
  width: Length,
  height_cm: Height = 200,
  opens: Swing = :inward,
}

// A walking person needs a square of `path_width` cells, clear from the floor to `headroom_cm`.
pub data Grid {
  cell_cm: CellSize,
  width: Length,
  depth: Length,
  ceiling_cm: Height,
  path_width: Length,
  headroom_cm: Height = 190,
  door: Door,
}
  where door.offset + door.width <= if door.wall.is_north_or_south() { width } else { depth },
    "the door has to fit on its wall",
    path_width <= door.width and path_width <= width and path_width <= depth,
    "the path can't be wider than the door or the room",
    headroom_cm <= door.height_cm and door.height_cm <= ceiling_cm,
    "the door's height has to be between the headroom and the ceiling"

pub Grid is Json

// The claims describe the room point by point, and call none of the code below.
pub spec fn Grid.has(self, x: Int, y: Int, z: Int) -> Bool {
  0 <= x < @width and 0 <= y < @depth and 0 <= z < @ceiling_cm
}

// Whether a cell is straight in from the door's opening, and among the first `depth` that are.
pub spec fn Grid.is_inside_door(self, x: Int, y: Int, depth: Int) -> Bool {
  (along, inward) = match @door.wall {
    :north => (x, y)
    :south => (x, @depth - 1 - y)
    :west => (y, x)
    :east => (y, @width - 1 - x)
  }

  0 <= along - @door.offset < @door.width and 0 <= inward < depth
}

pub spec fn Grid.door_needs_clear(self, x: Int, y: Int, z: Int) -> Bool {
  @is_inside_door(x, y, if @door.opens is :inward { @door.width } else { 1 })
    and 0 <= z < @door.height_cm
}

pub fn Grid.floor(self) -> Area { Area { west: 0, north: 0, east: @width, south: @depth } }

pub fn Grid.interior(self) -> Space { Space { area: @floor(), low: 0, high: @ceiling_cm } }

// The floor just inside the door, as wide as the door and `depth` cells deep.
pub fn Grid.doorway(self, depth: Length) -> Area {
  (start, end) = (@door.offset, @door.offset + @door.width)
  match @door.wall {
    :north => Area { west: start, north: 0, east: end, south: depth }
    :east => Area { west: @width - depth, north: start, east: @width, south: end }
    :south => Area { west: start, north: @depth - depth, east: end, south: @depth }
    :west => Area { west: 0, north: start, east: depth, south: end }
  }
}

// What has to stay clear: the square that the door swings through, or else its threshold.
pub fn Grid.door_space(self) -> Space {
  claim every x: Int, y: Int, z: Int { result.has(x, y, z) == @door_needs_clear(x, y, z) }

  depth: Length = match @door.opens {
    :inward => @door.width
    :outward => 1
  }

  Space { area: @doorway(depth), low: 0, high: @door.height_cm }
}

// The same grid with another path width, or none if that's wider than the door or the room.
pub fn Grid.with_path_width(self, path_width: Length) -> Grid? {
  if path_width > @door.width or path_width > @width or path_width > @depth { return none }
  Grid { ..self, path_width }
}

// Whether the grids differ in nothing but their path width.
pub fn Grid.matches_but_for_path(self, other: Grid) -> Bool {
  // A new field won't compile until it's listed here.
  Grid { cell_cm, width, depth, ceiling_cm, headroom_cm, door, path_width: _ } = other
  (@cell_cm, @width, @depth, @ceiling_cm, @headroom_cm, @door)
    == (cell_cm, width, depth, ceiling_cm, headroom_cm, door)
}

// This isn't in Grid's `where`, which would make an older room that breaks it unreadable.
pub fn Grid.door_clears_walls(self) -> Bool {
  claim result == every x: Int, y: Int, z: Int {
    if @door_needs_clear(x, y, z) { @has(x, y, z) }
  }

  @interior().contains(@door_space())
}
