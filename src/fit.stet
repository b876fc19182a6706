// Whether pieces fit in the room, beside each other and clear of the door.
import ./clash { Clash }
import ./grid { Grid }
import ./piece { Piece, Pieces }

// The rule itself. `clashes` says where it's broken.
pub fn all_fit(grid: Grid, pieces: Pieces) -> Bool {
  every id, piece in pieces {
    fits_among(grid, pieces, id, piece) and not piece.intrudes_on(grid.door_space(), pieces)
  }
}

// Each pair is tested for an overlap once, at the piece with the higher id.
fn fits_among(grid: Grid, pieces: Pieces, id: Int, piece: Piece) -> Bool {
  piece.base_cm(pieces) is not none
    and is_inside(grid, pieces, piece)
    and has_room_to_use(grid, pieces, piece)
    and every other_id, other in pieces {
      not (other_id < id and other.collides_with(piece, pieces))
        and not (other_id != id and other.crowds(piece, pieces))
    }
}

fn is_inside(grid: Grid, pieces: Pieces, piece: Piece) -> Bool {
  claim result == every x: Int, y: Int, z: Int {
    if piece.fills(pieces, x, y, z) { grid.has(x, y, z) }
  }

  body = piece.solids(pieces)[0]  // The legs are beneath it.
  grid.interior().contains(body)
}

// Whether the walls and the ceiling leave the piece's clear spaces alone.
fn has_room_to_use(grid: Grid, pieces: Pieces, piece: Piece) -> Bool {
  claim result == every x: Int, y: Int, z: Int {
    if piece.needs_clear(pieces, x, y, z) { grid.has(x, y, z) }
  }

  piece.clear_spaces(pieces).all(space => grid.interior().contains(space))
}

pub fn clashes(grid: Grid, pieces: Pieces) -> List<Clash> {
  claim result.is_empty() == all_fit(grid, pieces)

  var found = List<Clash>()
  for id, piece in pieces {
    invariant found.is_empty() == every done_id, done in pieces {
      _rest.has(done_id) or fits_among(grid, pieces, done_id, done)
    }

    found.append(clashes_of(grid, pieces, id, piece))
  }

  at_door = ids_where(pieces, (_, piece) => piece.intrudes_on(grid.door_space(), pieces))
  if not at_door.is_empty() {
    found.push(Clash { problem: :door_blocked, piece: none, obstructed_by: at_door })
  }

  found
}

fn clashes_of(grid: Grid, pieces: Pieces, id: Int, piece: Piece) -> List<Clash> {
  claim result.is_empty() == fits_among(grid, pieces, id, piece)

  if piece.at.on is some(support) and piece.base_cm(pieces) is none {
    obstructed_by: List<Int> = if pieces.has(support) { [support] } else { [] }
    return [Clash { problem: :unsupported, piece: id, obstructed_by }]
  }

  var found = List<Clash>()
  if not is_inside(grid, pieces, piece) { found.push(Clash { problem: :outside_room, piece: id }) }
  if not has_room_to_use(grid, pieces, piece) {
    found.push(Clash { problem: :no_room_to_use, piece: id })
  }

  colliding =
    ids_where(pieces, (other_id, other) => other_id < id and other.collides_with(piece, pieces))
  if not colliding.is_empty() {
    found.push(Clash { problem: :overlap, piece: id, obstructed_by: colliding })
  }

  crowding = ids_where(pieces, (other_id, other) => other_id != id and other.crowds(piece, pieces))
  if not crowding.is_empty() {
    found.push(Clash { problem: :clear_space_blocked, piece: id, obstructed_by: crowding })
  }

  found
}

fn ids_where(pieces: Pieces, is_wanted: fn(Int, Piece) -> Bool) -> List<Int> {
  claim result.is_empty() == every id, piece in pieces { not is_wanted(id, piece) }

  pieces.keys().filter(id => is_wanted(id, pieces[id]))
}

// Rules 1 and 2, point by point, in terms that don't depend on the tests above.
spec fn keeps_to_room(grid: Grid, pieces: Pieces, piece: Piece) -> Bool {
  opaque
  every x: Int, y: Int, z: Int {
    if piece.fills(pieces, x, y, z) {
      grid.has(x, y, z) and not grid.door_needs_clear(x, y, z)
    } else {
      grid.has(x, y, z) or not piece.needs_clear(pieces, x, y, z)
    }
  }
}

pub spec fn keeps_out_of(pieces: Pieces, piece: Piece, other: Piece) -> Bool {
  opaque
  every x: Int, y: Int, z: Int {
    if piece.fills(pieces, x, y, z) {
      not other.fills(pieces, x, y, z) and not other.needs_clear(pieces, x, y, z)
    }
  }
}

pub spec fn keep_apart(grid: Grid, pieces: Pieces) -> Bool {
  every id, piece in pieces {
    piece.level(pieces) is not none
      and keeps_to_room(grid, pieces, piece)
      and every other_id, other in pieces { other_id == id or keeps_out_of(pieces, piece, other) }
  }
}

// It goes both ways, so nothing bad gets in, and nothing good is refused.
pub proof fn fitting_is_keeping_apart(grid: Grid, pieces: Pieces) {
  claim all_fit(grid, pieces) == keep_apart(grid, pieces)

  prove every id, piece in pieces {
    every other_id, other in pieces {
      if all_fit(grid, pieces) and other_id != id { keeps_out_of(pieces, piece, other) }
    }
  } by {
    prove fits_among(grid, pieces, id, piece)
    prove fits_among(grid, pieces, other_id, other)
  }

  prove every id, piece in pieces {
    every other_id, other in pieces {
      if keep_apart(grid, pieces) and other_id != id {
        not other.collides_with(piece, pieces) and not other.crowds(piece, pieces)
      }
    }
  } by {
    prove keeps_out_of(pieces, other, piece)
  }
}
