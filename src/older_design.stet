// Furniture with an older design, and new furniture that stands on it.
//
// A person reaches furniture across the clear space in front of it, so it's that space that keeps
// another piece from walling it in. Earlier versions accepted a design whose clear space starts at
// or above its top, and so keeps out nothing that's lower. We call that an older design. It's
// refused now, but a stored piece that has one stays in use, and counts as reached through a wall.
//
// Rule 9 says that new furniture never does, yet a piece that's on another is reached when its
// support is. So if an older piece supports new furniture, a walk to it can't end behind a wall,
// which is a piece that's solid from the floor up to the top of that new furniture.
import ./geometry { Area }
import ./grid { Grid }
import ./piece { Design, Piece, Pieces }
import ./walk { Spot }

fn is_older(design: Design) -> Bool {
  claim result == has_overhead_front(design)

  design.kind is :furniture and design.clear.front > 0 and design.clear.from_cm >= design.height_cm
}

// A design that staff may supply, or a roommate may add.
// This isn't in Design's `where`, which would make an older piece unreadable.
pub type NewDesign = Design
  where not is_older(it),
    "for furniture with a clear space in front, clear.from_cm has to be less than height_cm"

// How tall a piece has to be to wall in new furniture that's on piece `id`, which is the top of the
// lowest such furniture. It's none unless that piece is older, and supports some.
pub fn wall_height_cm(pieces: Pieces, id: Int) -> Int? {
  claim every grid: Grid, spot: Spot {
    walls_in_new_furniture(grid, pieces, spot, id)
      == (result is some(top_cm)
        and any _, other in pieces { is_reached_through(grid, spot, pieces[id], top_cm, other) })
  }

  support = try pieces.get(id)
  if not is_older(support.design) { return none }
  new_furniture = pieces.values().filter(piece => {
    piece.at.on == id and piece.fits_on(support) and not is_older(piece.design)
  })

  lowest = try new_furniture.min_by(piece => piece.design.height_cm)
  support.design.height_cm + lowest.design.height_cm
}

pub fn is_wall_between(grid: Grid, spot: Spot, piece: Piece, top_cm: Int, other: Piece) -> Bool {
  claim result == is_reached_through(grid, spot, piece, top_cm, other)

  (area, person) = (piece.footprint(), walk.swept(grid, spot, spot))
  between = match piece.at.facing {
    :north => Area { ..area, north: person.south, south: area.north }
    :east => Area { ..area, west: area.east, east: person.west }
    :south => Area { ..area, north: area.south, south: person.north }
    :west => Area { ..area, west: person.east, east: area.west }
  }

  wall = other.footprint()
  spec x0 = max(wall.west, between.west)
  spec y0 = max(wall.north, between.north)
  prove if wall.overlaps(between) { other.covers(x0, y0) and between.has(x0, y0) }
  other.design.raised_cm + other.at.lift_cm == 0
    and other.at.on is none
    and other.design.height_cm >= top_cm
    and wall.overlaps(between)
}

// Whether a wall keeps a walk to piece `id` from ending at this spot.
pub fn is_behind_wall(grid: Grid, pieces: Pieces, spot: Spot, id: Int) -> Bool {
  claim result == walls_in_new_furniture(grid, pieces, spot, id)

  top_cm = wall_height_cm(pieces, id) else return false
  any _, other in pieces { is_wall_between(grid, spot, pieces[id], top_cm, other) }
}

// Whether a person who stands here would reach new furniture on piece `id` through a wall. This and
// the specs below call none of the code above.
pub spec fn walls_in_new_furniture(grid: Grid, pieces: Pieces, spot: Spot, id: Int) -> Bool {
  support = pieces.get(id) else return false
  has_overhead_front(support.design) and any _, piece in pieces {
    piece.at.on == id
      and piece.lies_on(support)
      and not has_overhead_front(piece.design)
      and any _, other in pieces {
        is_reached_through(
          grid,
          spot,
          support,
          support.design.height_cm + piece.design.height_cm,
          other,
        )
      }
  }
}

// What the claims mean by an older design.
pub spec fn has_overhead_front(design: Design) -> Bool {
  design.kind is :furniture and design.clear.front > 0 and design.height_cm <= design.clear.from_cm
}

// Whether `other` is solid from the floor up to `top_cm`, and has a cell between the piece's front
// and a person who stands here.
pub spec fn is_reached_through(
  grid: Grid,
  spot: Spot,
  piece: Piece,
  top_cm: Int,
  other: Piece,
) -> Bool {
  last = grid.path_width - 1
  nearest = min(piece.forward(spot.x, spot.y), piece.forward(spot.x + last, spot.y + last))
  other.design.raised_cm == 0
    and other.at.lift_cm == 0
    and other.at.on is none
    and other.design.height_cm >= top_cm
    and any x: Int, y: Int {
      other.covers(x, y)
        and 0 <= piece.rightward(x, y) < piece.design.width
        and piece.design.depth <= piece.forward(x, y) < nearest
    }
}
