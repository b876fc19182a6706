// Rectangles of floor, and boxes of air above them.

pub type Direction = north | east | south | west

pub fn Direction.is_north_or_south(self) -> Bool { self is :north or self is :south }

pub table Direction.clockwise(self) -> Direction {
  :north => :east
  :east  => :south
  :south => :west
  :west  => :north
}

// These are wide enough for anything that sticks out of a room.
pub type Coordinate = Int where -1_000 <= it <= 1_000
pub type Level = Int where 0 <= it <= 4_000

// The cells from `west` and `north` up to, but not including, `east` and `south`.
pub data Area { west: Coordinate, north: Coordinate, east: Coordinate, south: Coordinate }

pub spec fn Area.has(self, x: Int, y: Int) -> Bool { @west <= x < @east and @north <= y < @south }

pub fn Area.overlaps(self, other: Area) -> Bool {
  max(@west, other.west) < min(@east, other.east)
    and max(@north, other.north) < min(@south, other.south)
}

pub fn Area.contains(self, other: Area) -> Bool {
  @west <= other.west and other.east <= @east and @north <= other.north and other.south <= @south
}

// The strip that runs along the outside of one side.
pub fn Area.beside(self, side: Direction, depth: Int) -> Area {
  match side {
    :north => Area { ..self, north: @north - depth, south: @north }
    :east => Area { ..self, west: @east, east: @east + depth }
    :south => Area { ..self, north: @south, south: @south + depth }
    :west => Area { ..self, west: @west - depth, east: @west }
  }
}

// The air above an area, from `low` up to, but not including, `high` centimeters.
pub data Space { area: Area, low: Level, high: Level }

pub spec fn Space.has(self, x: Int, y: Int, z: Int) -> Bool {
  @area.has(x, y) and @low <= z < @high
}

pub fn Space.is_empty(self) -> Bool {
  @area.east <= @area.west or @area.south <= @area.north or @high <= @low
}

pub fn Space.overlaps(self, other: Space) -> Bool {
  claim result == any x: Int, y: Int, z: Int { @has(x, y, z) and other.has(x, y, z) }

  spec x0 = max(@area.west, other.area.west)
  spec y0 = max(@area.north, other.area.north)
  spec z0 = max(@low, other.low)
  do_overlap = @area.overlaps(other.area) and max(@low, other.low) < min(@high, other.high)
  prove if do_overlap { @has(x0, y0, z0) and other.has(x0, y0, z0) }
  do_overlap
}

pub fn Space.contains(self, other: Space) -> Bool {
  claim result == every x: Int, y: Int, z: Int {
    if other.has(x, y, z) { @has(x, y, z) }
  }

  prove other.is_empty() or other.has(other.area.west, other.area.north, other.low)
  prove other.is_empty() or other.has(other.area.east - 1, other.area.south - 1, other.high - 1)
  other.is_empty() or (@area.contains(other.area) and @low <= other.low and other.high <= @high)
}
