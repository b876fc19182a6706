// What counts as a walk from the door to a piece. search.stet finds the walks, and this module
// judges them.
import json { Json }
import ./geometry { Area, Direction, Space }
import ./grid { Grid, Offset }
import ./older_design
import ./piece { Gap, Piece, Pieces }

// Where a person stands: the north-west cell of their square.
pub data Spot { x: Offset, y: Offset }
pub Spot is Json

// Where a walk starts, turns and ends.
pub type Route = List<Spot>

// The floor that a person covers in going straight from one spot to another.
pub fn swept(grid: Grid, from: Spot, to: Spot) -> Area {
  Area {
    west: min(from.x, to.x),
    north: min(from.y, to.y),
    east: max(from.x, to.x) + grid.path_width,
    south: max(from.y, to.y) + grid.path_width,
  }
}

pub fn is_in_doorway(grid: Grid, spot: Spot) -> Bool {
  claim result == is_at_door(grid, spot.x, spot.y)

  prove stands_on(grid, spot.x, spot.y, spot.x, spot.y)
  prove stands_on(grid, spot.x, spot.y, spot.x + grid.path_width - 1, spot.y + grid.path_width - 1)
  grid.doorway(grid.path_width).contains(swept(grid, spot, spot))
}

// Whether a person who stands here can use the piece. They get into a bed from right beside it. At
// other furniture they may lean across the clear space in front, as at a desk beneath a loft.
pub fn can_use(grid: Grid, spot: Spot, piece: Piece) -> Bool {
  claim result == is_at_piece(grid, spot.x, spot.y, piece)

  match piece.design.kind {
    :bed => Direction.all.any(side => stands_at(grid, spot, piece, side, 0))
    :furniture => stands_at(grid, spot, piece, piece.at.facing, piece.design.clear.front)
    :obstacle => false
  }
}

// Whether the person is within `gap` cells of this side, and squarely in front of it, so that a
// crack at its corner isn't taken for a way in.
fn stands_at(grid: Grid, spot: Spot, piece: Piece, side: Direction, gap: Gap) -> Bool {
  person = swept(grid, spot, spot)
  strip = piece.footprint().beside(side, gap + 1)
  is_lined_up = if side.is_north_or_south() {
    is_nested(person.west, person.east, strip.west, strip.east)
  } else {
    is_nested(person.north, person.south, strip.north, strip.south)
  }

  is_lined_up and person.overlaps(strip)
}

fn is_nested(start: Int, end: Int, other_start: Int, other_end: Int) -> Bool {
  (start <= other_start and other_end <= end) or (other_start <= start and end <= other_end)
}

fn can_go_straight(grid: Grid, pieces: Pieces, from: Spot, to: Spot) -> Bool {
  claim result == is_clear_line(grid, pieces, from, to)

  path = Space { area: swept(grid, from, to), low: 0, high: grid.headroom_cm }
  prove every x: Int, y: Int, z: Int {
    if is_clear_line(grid, pieces, from, to) and path.has(x, y, z) {
      grid.has(x, y, z) and every _, piece in pieces { not piece.fills(pieces, x, y, z) }
    }
  } by {
    prove can_stand(grid, pieces, min(x, max(from.x, to.x)), min(y, max(from.y, to.y)))
  }

  prove path.has(path.area.east - 1, path.area.south - 1, 0)
  (from.x == to.x or from.y == to.y)
    and grid.floor().contains(path.area)
    and every _, piece in pieces { not piece.intrudes_on(path, pieces) }
}

pub fn leads_to(grid: Grid, pieces: Pieces, route: [Spot], piece: Piece) -> Bool {
  claim result == is_walk(grid, pieces, route, piece)

  route.size > 0
    and is_in_doorway(grid, route[0])
    and can_use(grid, route[route.size - 1], piece)
    and every i in 0..route.size {
      can_go_straight(grid, pieces, route[max(i - 1, 0)], route[i])
    }
}

// A piece that's on another is reached when its support is.
pub fn needs_route(piece: Piece) -> Bool {
  piece.design.kind is not :obstacle and piece.at.on is none
}

// Whether `routes` has a walk to each piece that needs one.
pub fn all_reached(grid: Grid, pieces: Pieces, routes: Map<Int, Route>) -> Bool {
  every id, piece in pieces {
    not needs_route(piece)
      or (routes.get(id) is some(route)
        and leads_to(grid, pieces, route, piece)
        and not older_design.is_behind_wall(grid, pieces, route[route.size - 1], id))
  }
}

// Rule 3, point by point, in terms that don't depend on the tests above. A person's north-west cell
// is at (`west`, `north`).
pub spec fn is_walk(grid: Grid, pieces: Pieces, route: [Spot], piece: Piece) -> Bool {
  route.size > 0
    and is_at_door(grid, route[0].x, route[0].y)
    and is_at_piece(grid, route[route.size - 1].x, route[route.size - 1].y, piece)
    and every i in 0..route.size { is_clear_line(grid, pieces, route[max(i - 1, 0)], route[i]) }
}

pub spec fn is_reachable(grid: Grid, pieces: Pieces, id: Int, piece: Piece) -> Bool {
  any route: Route {
    is_walk(grid, pieces, route, piece)
      and not older_design.walls_in_new_furniture(grid, pieces, route[route.size - 1], id)
  }
}

spec fn stands_on(grid: Grid, west: Int, north: Int, x: Int, y: Int) -> Bool {
  west <= x < west + grid.path_width and north <= y < north + grid.path_width
}

// All of the person is within the width of the door's opening, and their back is at its threshold.
pub spec fn is_at_door(grid: Grid, west: Int, north: Int) -> Bool {
  every x: Int, y: Int {
    if stands_on(grid, west, north, x, y) { grid.is_inside_door(x, y, grid.path_width) }
  }
}

// All of the person is in the room, and they hit nothing.
pub spec fn can_stand(grid: Grid, pieces: Pieces, west: Int, north: Int) -> Bool {
  every x: Int, y: Int, z: Int {
    if stands_on(grid, west, north, x, y) and 0 <= z < grid.headroom_cm {
      grid.has(x, y, z) and every _, piece in pieces { not piece.fills(pieces, x, y, z) }
    }
  }
}

pub spec fn is_clear_line(grid: Grid, pieces: Pieces, from: Spot, to: Spot) -> Bool {
  (from.x == to.x or from.y == to.y) and every x: Int, y: Int {
    if is_between(x, from.x, to.x) and is_between(y, from.y, to.y) { can_stand(grid, pieces, x, y) }
  }
}

spec fn is_between(n: Int, a: Int, b: Int) -> Bool { a <= n <= b or b <= n <= a }

// The person stands on the row of cells along one of a bed's sides. At other furniture they stand
// on its clear space in front, or on the row just past that. Either way, they face as much of that
// side as they're wide, or all of a shorter side.
pub spec fn is_at_piece(grid: Grid, west: Int, north: Int, piece: Piece) -> Bool {
  (size, width, depth) = (grid.path_width, piece.design.width, piece.design.depth)
  (east, south) = (west + size - 1, north + size - 1)

  // The person's first and last cells, as seen from the piece's front.
  left = min(piece.rightward(west, north), piece.rightward(east, south))
  back = min(piece.forward(west, north), piece.forward(east, south))
  (right, front) = (left + size - 1, back + size - 1)

  faces_width = min(right + 1, width) - max(left, 0) == min(size, width)
  faces_depth = min(front + 1, depth) - max(back, 0) == min(size, depth)
  match piece.design.kind {
    :bed => (faces_width and (back <= -1 <= front or back <= depth <= front))
      or (faces_depth and (left <= -1 <= right or left <= width <= right))
    :furniture => faces_width and depth <= front and back <= depth + piece.design.clear.front
    :obstacle => false
  }
}

// A walk to a bed ends on a cell that shares an edge with it. Touching its corner won't do, and nor
// will standing at a clear space that it asks for.
pub proof fn bed_is_within_reach(grid: Grid, spot: Spot, bed: Piece) {
  require bed.design.kind is :bed, can_use(grid, spot, bed)

  claim any x: Int, y: Int {
    stands_on(grid, spot.x, spot.y, x, y) and is_alongside(bed, x, y)
  }

  spec area = bed.footprint()
  spec x0 = max(spot.x, area.west)
  spec y0 = max(spot.y, area.north)
  prove (stands_on(grid, spot.x, spot.y, x0, area.north - 1)
      and is_alongside(bed, x0, area.north - 1))
    or (stands_on(grid, spot.x, spot.y, x0, area.south) and is_alongside(bed, x0, area.south))
    or (stands_on(grid, spot.x, spot.y, area.west - 1, y0) and is_alongside(bed, area.west - 1, y0))
    or (stands_on(grid, spot.x, spot.y, area.east, y0) and is_alongside(bed, area.east, y0))
}

spec fn is_alongside(piece: Piece, x: Int, y: Int) -> Bool {
  not piece.covers(x, y)
    and (piece.covers(x - 1, y)
      or piece.covers(x + 1, y)
      or piece.covers(x, y - 1)
      or piece.covers(x, y + 1))
}
