// A piece of furniture: the space that it fills, and the space that it needs kept clear.
import json { Json }
import ./geometry { Area, Direction, Space }
import ./grid { Height, Length, Offset, max_cells }

pub type PieceName = Text where 1 <= it.char_count() <= 60
pub type Gap = Int where 0 <= it <= max_cells
pub type Rise = Int where 0 <= it <= 1_000

// An obstacle, such as a pillar or a radiator, is the only kind that nobody has to walk to.
pub type Kind = bed | furniture | obstacle

// How many cells have to stay clear along each side, as for a drawer, a ladder or a chair. Left and
// right are as seen by someone who looks at the piece's front. Those spaces go from `from_cm` to
// `to_cm`, which is the piece's own height if it's left out.
pub data Clearance {
  front: Gap = 0,
  back: Gap = 0,
  left: Gap = 0,
  right: Gap = 0,
  from_cm: Rise = 0,
  to_cm: Height? = none,
  above_cm: Rise = 0,
}

// `width` runs along the front. A raised piece is open below `raised_cm`, apart from a square leg
// in each corner. One with a `leg_width` of 0 hangs on the wall. A bed's legs may grow by up to
// `max_lift_cm`.
pub data Design {
  name: PieceName,
  kind: Kind,
  width: Length,
  depth: Length,
  height_cm: Height,
  raised_cm: Rise = 0,
  leg_width: Gap = 1,
  clear: Clearance = Clearance {},
  max_lift_cm: Rise = 0,
}
  where raised_cm < height_cm, "raised_cm has to be less than height_cm",
    leg_width <= width and leg_width <= depth, "a leg can't be wider than its piece",
    clear.from_cm < (clear.to_cm else height_cm), "a clear space has to start below its top",
    max_lift_cm == 0 or (kind is :bed and leg_width > 0), "only a bed with legs can be raised"

pub Design is Json

// `x` and `y` are the north-west cell of the piece, after it has been turned. `lift_cm` is how far
// its body and its clear spaces have been raised, and `on` is the id of the piece beneath it.
// That piece is called its support, and a piece that's on another is a load.
pub data Position {
  x: Offset,
  y: Offset,
  facing: Direction = :south,
  lift_cm: Rise = 0,
  on: Int? = none,
}

pub Position is Json

// What's part of the building never moves. Housing's furniture moves, but stays in the room. A
// student is given by their member id.
pub type Owner = building | housing | student(Text)

pub data Piece { design: Design, at: Position, owner: Owner }

// The most that a room holds.
pub const max_pieces = 64

// A room's pieces, by id. It takes these to tell how high one is, since it may be on another.
pub type Pieces = Map<Int, Piece>

pub fn Piece.is_too_high(self) -> Bool { @at.lift_cm > @design.max_lift_cm }

// The claims describe a piece point by point, as someone sees it who looks at its front. They call
// none of the code below, so that a slip in turning a piece can't be in both.
//
// How far a cell is to the right of the piece's left edge.
pub spec fn Piece.rightward(self, x: Int, y: Int) -> Int {
  match @at.facing {
    :south => x - @at.x
    :north => @at.x + @design.width - 1 - x
    :west => y - @at.y
    :east => @at.y + @design.width - 1 - y
  }
}

// How far a cell is forward of the piece's back.
pub spec fn Piece.forward(self, x: Int, y: Int) -> Int {
  match @at.facing {
    :south => y - @at.y
    :north => @at.y + @design.depth - 1 - y
    :east => x - @at.x
    :west => @at.x + @design.depth - 1 - x
  }
}

pub spec fn Piece.covers(self, x: Int, y: Int) -> Bool {
  0 <= @rightward(x, y) < @design.width and 0 <= @forward(x, y) < @design.depth
}

// Whether this piece lies wholly on the top of one that can hold it.
pub spec fn Piece.lies_on(self, support: Piece) -> Bool {
  opaque
  @design.kind is :furniture
    and @owner is not :building
    and support.design.kind is :furniture
    and support.at.on is none
    and every x: Int, y: Int {
      if @covers(x, y) { support.covers(x, y) }
    }
}

// Whether `now` is to its support what this piece was to its own: over the same cells of the top,
// and the same way around.
pub spec fn Piece.has_same_spot(self, support: Piece, now: Piece, support_now: Piece) -> Bool {
  every x: Int, y: Int, x_now: Int, y_now: Int {
    if support.rightward(x, y) == support_now.rightward(x_now, y_now)
        and support.forward(x, y) == support_now.forward(x_now, y_now) {
      @rightward(x, y) == now.rightward(x_now, y_now)
        and @forward(x, y) == now.forward(x_now, y_now)
    }
  }
}

// The height of what the piece stands on, or none if it's unsupported.
pub spec fn Piece.level(self, pieces: Pieces) -> Rise? {
  opaque
  id = @at.on else return 0
  support = try pieces.get(id)
  if @lies_on(support) { support.design.height_cm } else { none }
}

// Whether there's wood at this point. It's what the claims mean by occupying space. A piece that's
// unsupported isn't anywhere.
pub spec fn Piece.fills(self, pieces: Pieces, x: Int, y: Int, z: Int) -> Bool {
  level = @level(pieces) else return false
  (right, forward, leg) = (@rightward(x, y), @forward(x, y), @design.leg_width)
  is_in_corner = (right < leg or right >= @design.width - leg)
    and (forward < leg or forward >= @design.depth - leg)
  up = z - level - @at.lift_cm
  @covers(x, y)
    and level <= z
    and up < @design.height_cm
    and (up >= @design.raised_cm or is_in_corner)
}

// Whether a drawer, a chair or a sleeper needs this point.
pub spec fn Piece.needs_clear(self, pieces: Pieces, x: Int, y: Int, z: Int) -> Bool {
  level = @level(pieces) else return false
  (right, forward, up) = (@rightward(x, y), @forward(x, y), z - level - @at.lift_cm)
  Design { width, depth, height_cm, clear, .. } = @design
  if @covers(x, y) { return height_cm <= up < height_cm + clear.above_cm }

  is_ahead_or_behind = 0 <= right < width and -clear.back <= forward < depth + clear.front
  is_alongside = 0 <= forward < depth and -clear.left <= right < width + clear.right
  (is_ahead_or_behind or is_alongside) and clear.from_cm <= up < (clear.to_cm else height_cm)
}

// The floor beneath the piece.
pub fn Piece.footprint(self) -> Area {
  claim every x: Int, y: Int { result.has(x, y) == @covers(x, y) }

  is_turned = not @at.facing.is_north_or_south()
  Area {
    west: @at.x,
    north: @at.y,
    east: @at.x + if is_turned { @design.depth } else { @design.width },
    south: @at.y + if is_turned { @design.width } else { @design.depth },
  }
}

// What's built in is never on another piece, since a new room has everything on the floor.
pub fn Piece.fits_on(self, support: Piece) -> Bool {
  claim result == @lies_on(support)

  area = @footprint()
  prove @covers(area.west, area.north) and @covers(area.east - 1, area.south - 1)
  @design.kind is :furniture
    and @owner is not :building
    and support.design.kind is :furniture
    and support.at.on is none
    and support.footprint().contains(area)
}

// The height of the floor or the top that the piece stands on, or none if it's unsupported.
pub fn Piece.base_cm(self, pieces: Pieces) -> Rise? {
  claim result == @level(pieces)

  id = @at.on else return 0
  support = try pieces.get(id)
  if @fits_on(support) { support.design.height_cm } else { none }
}

// Where this piece ends up when its support goes to `to`, or none if that's off the largest grid.
pub fn Piece.carried_with(self, support: Piece, to: Position) -> Position? {
  claim if result is some(at) {
    at.on == @at.on
      and at.lift_cm == @at.lift_cm
      and @has_same_spot(support, Piece { ..self, at }, Piece { ..support, at: to })
  }

  // Turning the top brings another pair of its margins to the west and the north.
  (area, top) = (@footprint(), support.footprint())
  (west, north) = (area.west - top.west, area.north - top.north)
  (east, south) = (top.east - area.east, top.south - area.south)
  (from, facing) = (support.at.facing, @at.facing)
  (x, y, turned) = if to.facing == from {
    (west, north, facing)
  } else if to.facing == from.clockwise() {
    (south, west, facing.clockwise())
  } else if to.facing == from.clockwise().clockwise() {
    (east, south, facing.clockwise().clockwise())
  } else {
    (north, east, facing.clockwise().clockwise().clockwise())
  }

  Position { ..@at, x: try Offset.of(to.x + x), y: try Offset.of(to.y + y), facing: turned }
}

const nowhere = Space { area: Area { west: 0, north: 0, east: 0, south: 0 }, low: 0, high: 0 }

// The body and the four legs. The legs of a piece that isn't raised are empty, and so is all of one
// that's unsupported.
pub fn Piece.solids(self, pieces: Pieces) -> [Space; 5] {
  claim every x: Int, y: Int, z: Int {
    @fills(pieces, x, y, z) == any solid in result { solid.has(x, y, z) }
  }

  base = @base_cm(pieces) else return [nowhere; 5]
  (area, rise, leg) = (@footprint(), base + @at.lift_cm, @design.leg_width)
  [
    Space { area, low: rise + @design.raised_cm, high: rise + @design.height_cm },
    @leg_at(area.west, area.north, base),
    @leg_at(area.east - leg, area.north, base),
    @leg_at(area.west, area.south - leg, base),
    @leg_at(area.east - leg, area.south - leg, base),
  ]
}

fn Piece.leg_at(self, west: Int, north: Int, base: Rise) -> Space {
  area = Area { west, north, east: west + @design.leg_width, south: north + @design.leg_width }
  Space { area, low: base, high: base + @at.lift_cm + @design.raised_cm }
}

// The four sides and the top. Those that need no room are empty.
pub fn Piece.clear_spaces(self, pieces: Pieces) -> [Space; 5] {
  claim every x: Int, y: Int, z: Int {
    @needs_clear(pieces, x, y, z) == any space in result { space.has(x, y, z) }
  }

  base = @base_cm(pieces) else return [nowhere; 5]
  (clear, front, rise) = (@design.clear, @at.facing, base + @at.lift_cm)
  top = rise + @design.height_cm
  [
    @clear_space(front, clear.front, rise),
    @clear_space(front.clockwise(), clear.left, rise),
    @clear_space(front.clockwise().clockwise(), clear.back, rise),
    @clear_space(front.clockwise().clockwise().clockwise(), clear.right, rise),
    Space { area: @footprint(), low: top, high: top + clear.above_cm },
  ]
}

fn Piece.clear_space(self, side: Direction, depth: Gap, rise: Int) -> Space {
  Space {
    area: @footprint().beside(side, depth),
    low: rise + @design.clear.from_cm,
    high: rise + (@design.clear.to_cm else @design.height_cm),
  }
}

pub fn Piece.intrudes_on(self, space: Space, pieces: Pieces) -> Bool {
  claim result == any x: Int, y: Int, z: Int { @fills(pieces, x, y, z) and space.has(x, y, z) }

  @solids(pieces).any(solid => solid.overlaps(space))
}

pub fn Piece.collides_with(self, other: Piece, pieces: Pieces) -> Bool {
  claim result
    == any x: Int, y: Int, z: Int { @fills(pieces, x, y, z) and other.fills(pieces, x, y, z) }

  other.solids(pieces).any(solid => @intrudes_on(solid, pieces))
}

// Whether this piece stands in a space that the other needs kept clear.
pub fn Piece.crowds(self, other: Piece, pieces: Pieces) -> Bool {
  claim result == any x: Int, y: Int, z: Int {
    @fills(pieces, x, y, z) and other.needs_clear(pieces, x, y, z)
  }

  other.clear_spaces(pieces).any(space => @intrudes_on(space, pieces))
}

// A piece can't be carried only if no position would keep its spot.
pub proof fn carrying_fails_only_off_the_grid(
  load: Piece,
  support: Piece,
  to: Position,
  at: Position,
) {
  require load.has_same_spot(support, Piece { ..load, at }, Piece { ..support, at: to })

  claim load.carried_with(support, to) is not none

  spec moved = Piece { ..support, at: to }
  spec now = Piece { ..load, at }
  spec a = support.cell(0, 0)
  spec a_now = moved.cell(0, 0)
  spec b = support.cell(1, 0)
  spec b_now = moved.cell(1, 0)
  prove load.rightward(a.0, a.1) == now.rightward(a_now.0, a_now.1)
    and load.forward(a.0, a.1) == now.forward(a_now.0, a_now.1)
  prove load.rightward(b.0, b.1) == now.rightward(b_now.0, b_now.1)
    and load.forward(b.0, b.1) == now.forward(b_now.0, b_now.1)
}

spec fn Piece.cell(self, right: Int, forward: Int) -> (Int, Int) {
  claim @rightward(result.0, result.1) == right and @forward(result.0, result.1) == forward

  (left, backward) = (@design.width - 1 - right, @design.depth - 1 - forward)
  match @at.facing {
    :south => (@at.x + right, @at.y + forward)
    :north => (@at.x + left, @at.y + backward)
    :east => (@at.x + forward, @at.y + left)
    :west => (@at.x + backward, @at.y + right)
  }
}
