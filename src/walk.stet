// What counts as a walk from the door to a piece. search.stet finds the walks, and this module
// judges them.
import json { Json }
import ./geometry { Area, Direction, Space }
import ./grid { Grid, Offset }
import ./piece { Gap, Piece, Pieces }

// Where a person stands: the north-west cell of their square.
pub data Spot { x: Offset, y: Offset }
pub Spot is Json

// Where a walk starts, turns and ends.
pub type Route = List<Spot>

// The floor that a person covers in going straight from one spot to another.
pub fn swept(grid: Grid, from: Spot, to: Spot) -> Area {
  Area {
    west: min(from.x, to.x),
    north: min(from.y, to.y),
    east: max(from.x, to.x) + grid.path_width,
    south: max(from.y, to.y) + grid.path_width,
  }
}

pub fn is_in_doorway(grid: Grid, spot: Spot) -> Bool {
  grid.doorway(grid.path_width).contains(swept(grid, spot, spot))
}

// Whether a person who stands here can use the piece. They get into a bed from right beside it. At
// other furniture they may lean across the clear space in front, as at a desk beneath a loft.
pub fn can_use(grid: Grid, spot: Spot, piece: Piece) -> Bool {
  match piece.design.kind {
    :bed => Direction.all.any(side => stands_at(grid, spot, piece, side, 0))
    :furniture => stands_at(grid, spot, piece, piece.at.facing, piece.design.clear.front)
    :obstacle => false
  }
}

// Whether the person is within `gap` cells of this side, and squarely in front of it, so that a
// crack at its corner isn't taken for a way in.
fn stands_at(grid: Grid, spot: Spot, piece: Piece, side: Direction, gap: Gap) -> Bool {
  person = swept(grid, spot, spot)
  strip = piece.footprint().beside(side, gap + 1)
  is_lined_up = if side.is_north_or_south() {
    is_nested(person.west, person.east, strip.west, strip.east)
  } else {
    is_nested(person.north, person.south, strip.north, strip.south)
  }

  is_lined_up and person.overlaps(strip)
}

fn is_nested(start: Int, end: Int, other_start: Int, other_end: Int) -> Bool {
  (start <= other_start and other_end <= end) or (other_start <= start and end <= other_end)
}

fn can_go_straight(grid: Grid, pieces: Pieces, from: Spot, to: Spot) -> Bool {
  path = Space { area: swept(grid, from, to), low: 0, high: grid.headroom_cm }
  (from.x == to.x or from.y == to.y)
    and grid.floor().contains(path.area)
    and every _, piece in pieces { not piece.intrudes_on(path) }
}

pub fn leads_to(grid: Grid, pieces: Pieces, route: [Spot], piece: Piece) -> Bool {
  route.size > 0
    and is_in_doorway(grid, route[0])
    and can_use(grid, route[route.size - 1], piece)
    and every i in 0..route.size {
      can_go_straight(grid, pieces, route[max(i - 1, 0)], route[i])
    }
}

// Whether `routes` has a walk to each piece that needs one.
pub fn all_reached(grid: Grid, pieces: Pieces, routes: Map<Int, Route>) -> Bool {
  every id, piece in pieces {
    piece.design.kind is :obstacle
      or (routes.get(id) is some(route) and leads_to(grid, pieces, route, piece))
  }
}

// A person who is anywhere along a route has floor beneath all of their square, and hits nothing.
pub proof fn walker_hits_nothing(
  grid: Grid,
  pieces: Pieces,
  route: [Spot],
  goal: Piece,
  i: Int,
  here: Spot,
) {
  require leads_to(grid, pieces, route, goal), 0 <= i < route.size
  require is_between(here.x, route[max(i - 1, 0)].x, route[i].x)
  require is_between(here.y, route[max(i - 1, 0)].y, route[i].y)

  claim here.x + grid.path_width <= grid.width and here.y + grid.path_width <= grid.depth
  claim every _, piece in pieces {
    every x in here.x..here.x + grid.path_width, y in here.y
      ..here.y + grid.path_width, z in 0..grid.headroom_cm { not piece.fills(x, y, z) }
  }
}

spec fn is_between(n: Int, a: Int, b: Int) -> Bool { a <= n <= b or b <= n <= a }

// A walk to a bed ends against the bed itself, whatever clear spaces the bed asks for.
pub proof fn bed_is_within_reach(grid: Grid, spot: Spot, bed: Piece) {
  require bed.design.kind is :bed, can_use(grid, spot, bed)

  claim spot.x <= bed.footprint().east and bed.at.x <= spot.x + grid.path_width
  claim spot.y <= bed.footprint().south and bed.at.y <= spot.y + grid.path_width
}
