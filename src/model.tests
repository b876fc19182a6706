// A slow, plain version of what makes a plan usable, and small random rooms to try it on. It works
// point by point from README.md's words, and calls none of the real geometry.
import random
import ./clash { Clash }
import ./geometry { Direction }
import ./grid { Door, Grid }
import ./piece { Clearance, Design, Kind, Owner, Piece, Pieces, Position }

type Cell = (Int, Int)
type Point = (Int, Int, Int)

// The cell that's `right` from the piece's left edge and `forward` from its back.
fn cell_of(piece: Piece, right: Int, forward: Int) -> Cell {
  (left, backward) = (piece.design.width - 1 - right, piece.design.depth - 1 - forward)
  match piece.at.facing {
    :south => (piece.at.x + right, piece.at.y + forward)
    :north => (piece.at.x + left, piece.at.y + backward)
    :east => (piece.at.x + forward, piece.at.y + left)
    :west => (piece.at.x + backward, piece.at.y + right)
  }
}

fn cells(piece: Piece) -> Set<Cell> {
  Design { width, depth, .. } = piece.design
  Set.of(List.filled_by(width * depth, i => cell_of(piece, i % width, i / width)))
}

pub fn is_supported(pieces: Pieces, piece: Piece) -> Bool {
  support = pieces.get(piece.at.on else return false) else return false
  piece.design.kind is :furniture
    and support.design.kind is :furniture
    and support.at.on is none
    and cells(support).has_all(cells(piece))
}

// Where a supported piece is once its support has gone to `to`. Each of its cells stays over the
// same cell of the top, and it turns as much.
pub fn carried(load: Piece, support: Piece, to: Position) -> Position {
  moved = Piece { ..support, at: to }
  var new_cells = Map<Cell, Cell>()
  for right in 0..support.design.width {
    for forward in 0..support.design.depth {
      new_cells[cell_of(support, right, forward)] = cell_of(moved, right, forward)
    }
  }

  covered = cells(load).keys().map(cell => new_cells[cell])
  x = covered.map(cell => cell.0).min() else panic("a piece has a cell")
  y = covered.map(cell => cell.1).min() else panic("a piece has a cell")
  quarter_turns = Int(to.facing) - Int(support.at.facing)
  Position { ..load.at, x, y, facing: Direction.all[(Int(load.at.facing) + quarter_turns + 4) % 4] }
}

// Takes points that are measured from the piece's feet to where they are in the room. An
// unsupported piece has none.
fn in_room(pieces: Pieces, piece: Piece, points: Set<Point>) -> Set<Point> {
  support = piece.at.on else return points
  if not is_supported(pieces, piece) { return Set() }
  Set.of(points.map(((x, y, z)) => (x, y, z + pieces[support].design.height_cm)))
}

fn filled(pieces: Pieces, piece: Piece) -> Set<Point> {
  Design { width, depth, height_cm, raised_cm, leg_width, .. } = piece.design
  lift = piece.at.lift_cm
  var points = Set<Point>()
  for right in 0..width {
    for forward in 0..depth {
      (x, y) = cell_of(piece, right, forward)
      is_leg =
        min(right, width - 1 - right) < leg_width and min(forward, depth - 1 - forward) < leg_width
      for z in (if is_leg { 0 } else { raised_cm + lift })..height_cm + lift {
        points.add((x, y, z))
      }
    }
  }

  in_room(pieces, piece, points)
}

fn needed(pieces: Pieces, piece: Piece) -> Set<Point> {
  Design { width, depth, height_cm, clear, .. } = piece.design
  lift = piece.at.lift_cm
  var points = Set<Point>()
  for right in -clear.left..width + clear.right {
    for forward in -clear.back..depth + clear.front {
      (x, y) = cell_of(piece, right, forward)
      if 0 <= right < width and 0 <= forward < depth {
        for z in height_cm..height_cm + clear.above_cm { points.add((x, y, z + lift)) }
      } else if 0 <= right < width or 0 <= forward < depth {
        for z in clear.from_cm..(clear.to_cm else height_cm) { points.add((x, y, z + lift)) }
      }
    }
  }

  in_room(pieces, piece, points)
}

fn is_in_room(grid: Grid, points: Set<Point>) -> Bool {
  points.all(((x, y, z)) => 0 <= x < grid.width and 0 <= y < grid.depth and z < grid.ceiling_cm)
}

fn is_near_door(grid: Grid, x: Int, y: Int, within: Int) -> Bool {
  (along, inward) = match grid.door.wall {
    :north => (x, y)
    :south => (x, grid.depth - 1 - y)
    :west => (y, x)
    :east => (y, grid.width - 1 - x)
  }

  0 <= along - grid.door.offset < grid.door.width and 0 <= inward < within
}

// Every clash but those about walking.
pub fn misfits(grid: Grid, pieces: Pieces) -> List<Clash> {
  var found = List<Clash>()
  for id, piece in pieces {
    if piece.at.on is some(support) and not is_supported(pieces, piece) {
      obstructed_by = pieces.keys().filter(other => other == support)
      found.push(Clash { problem: :unsupported, piece: id, obstructed_by })
    }

    (solid, clear) = (filled(pieces, piece), needed(pieces, piece))
    if not is_in_room(grid, solid) { found.push(Clash { problem: :outside_room, piece: id }) }
    if not is_in_room(grid, clear) { found.push(Clash { problem: :no_room_to_use, piece: id }) }
    overlapping =
      pieces.keys().filter(other => other < id and filled(pieces, pieces[other]).has_any(solid))
    if overlapping != [] {
      found.push(Clash { problem: :overlap, piece: id, obstructed_by: overlapping })
    }

    crowding = pieces.keys().filter(other => filled(pieces, pieces[other]).has_any(clear))
    if crowding != [] {
      found.push(Clash { problem: :clear_space_blocked, piece: id, obstructed_by: crowding })
    }
  }

  swing = if grid.door.opens is :inward { Int(grid.door.width) } else { 1 }
  at_door = pieces.keys().filter(id => {
    filled(pieces, pieces[id])
      .any(((x, y, z)) => is_near_door(grid, x, y, swing) and z < grid.door.height_cm)
  })

  if at_door != [] {
    found.push(Clash { problem: :door_blocked, piece: none, obstructed_by: at_door })
  }

  found
}

fn square(grid: Grid, corner: Cell) -> List<Cell> {
  side = grid.path_width
  List.filled_by(side * side, i => (corner.0 + i % side, corner.1 + i / side))
}

// For each side that the piece is used from, the lines of cells that lead straight out from it.
fn approaches(piece: Piece) -> List<List<List<Cell>>> {
  Design { kind, width, depth, clear, .. } = piece.design
  reach = if kind is :bed { 1 } else { clear.front + 1 }
  front =
    List.filled_by(width, right => List.filled_by(reach, n => cell_of(piece, right, depth + n)))
  if kind is not :bed { return [front] }
  [
    front,
    List.filled_by<List<Cell>>(width, right => [cell_of(piece, right, -1)]),
    List.filled_by<List<Cell>>(depth, forward => [cell_of(piece, -1, forward)]),
    List.filled_by<List<Cell>>(depth, forward => [cell_of(piece, width, forward)]),
  ]
}

pub fn is_accepted(design: Design) -> Bool {
  if design.kind is :furniture and design.clear.front > 0 {
    design.clear.from_cm < design.height_cm
  } else {
    true
  }
}

// The cells of the pieces that would wall in new furniture that's on this one, if this is older.
fn walls_for(pieces: Pieces, id: Int) -> Set<Cell> {
  var walls = Set<Cell>()
  for _, load in pieces {
    if load.at.on != id or not is_supported(pieces, load) { continue }
    if is_accepted(pieces[id].design) or not is_accepted(load.design) { continue }
    for _, other in pieces {
      is_solid = other.at.on is none and other.at.lift_cm == 0 and other.design.raised_cm == 0
      top = pieces[id].design.height_cm + load.design.height_cm
      if is_solid and other.design.height_cm >= top { walls.add_all(cells(other)) }
    }
  }

  walls
}

// Whether any of these lines meets a wall before the first of them gets to the person.
fn is_behind(walls: Set<Cell>, lines: [List<Cell>], person: [Cell]) -> Bool {
  gap = lines.filter_map(line => line.find_where(cell => person.has(cell))).min() else 0
  lines.any(line => line[..gap].any(cell => walls.has(cell)))
}

// Whether a person can walk to the piece, once those in `taken_out` have left the room with
// whatever is on them.
pub fn can_reach(grid: Grid, all_pieces: Pieces, id: Int, taken_out: [Int] = []) -> Bool {
  var pieces = copy all_pieces, blocked = Set<Cell>()
  pieces.retain((other, piece) => not taken_out.has(piece.at.on else other))
  for _, piece in pieces {
    for (x, y, z) in filled(pieces, piece) {
      if z < grid.headroom_cm { blocked.add((x, y)) }
    }
  }

  var seen = Set<Cell>(), to_try = List<Cell>()
  for i in 0..grid.width * grid.depth {
    corner = (i % grid.width, i / grid.width)
    if square(grid, corner).all(((x, y)) => is_near_door(grid, x, y, grid.path_width)) {
      to_try.push(corner)
    }
  }

  (sides, walls) = (approaches(pieces[id]), walls_for(pieces, id))
  while to_try.pop() is some((x, y)) {
    person = square(grid, (x, y))
    can_stand = person.all(
      cell => 0 <= cell.0 < grid.width and 0 <= cell.1 < grid.depth and not blocked.has(cell)
    )
    if seen.has((x, y)) or not can_stand { continue }
    seen.add((x, y))
    for lines in sides {
      faced = lines.count(line => line.any(cell => person.has(cell)))
      if faced == min(lines.size, grid.path_width) and not is_behind(walls, lines, person) {
        return true
      }
    }

    to_try.append([(x - 1, y), (x + 1, y), (x, y - 1), (x, y + 1)])
  }

  false
}

pub fn is_stranded(grid: Grid, pieces: Pieces, id: Int) -> Bool {
  piece = pieces[id]
  piece.design.kind is not :obstacle and piece.at.on is none and not can_reach(grid, pieces, id)
}

pub fn is_usable(grid: Grid, pieces: Pieces) -> Bool {
  misfits(grid, pieces) == [] and not pieces.any((id, _) => is_stranded(grid, pieces, id))
}

// The rooms are only 6 cm high, so that points are few and heights often tie.
pub fn random_grid(edit rng: random.Rng) -> Grid {
  path_width = 1 + rng.below(3)
  door = Door {
    wall: Direction.all[rng.below(4)],
    offset: rng.below(4),
    width: path_width + rng.below(2),
    height_cm: 5,
    opens: if rng.below(2) == 0 { :inward } else { :outward },
  }

  Grid {
    cell_cm: 30,
    width: 7 + rng.below(4),
    depth: 7 + rng.below(4),
    ceiling_cm: 6,
    path_width,
    headroom_cm: 4,
    door,
  }
}

pub fn random_position(edit rng: random.Rng) -> Position {
  Position { x: rng.below(8), y: rng.below(8), facing: Direction.all[rng.below(4)] }
}

fn seldom(edit rng: random.Rng) -> Int {
  if rng.below(5) == 0 { 1 + rng.below(2) } else { 0 }
}

pub fn random_piece(edit rng: random.Rng, owner: Owner) -> Piece {
  (width, depth, height_cm) = (1 + rng.below(5), 1 + rng.below(3), 1 + rng.below(7))
  from_cm = if rng.below(8) == 0 { height_cm + rng.below(2) } else { rng.below(height_cm) }
  clear = Clearance {
    front: rng.below(3),
    back: seldom(edit rng),
    left: seldom(edit rng),
    right: seldom(edit rng),
    from_cm,
    to_cm: if from_cm < height_cm and rng.below(2) == 0 {
      none
    } else {
      from_cm + 1 + rng.below(3)
    },
    above_cm: seldom(edit rng),
  }

  var design = Design {
    name: "piece",
    kind: Kind.all[rng.below(if owner is :building { 3 } else { 2 })],
    width,
    depth,
    height_cm,
    raised_cm: rng.below(height_cm),
    leg_width: rng.below(min(width, depth) + 1),
    clear,
  }

  if design.kind is :bed and design.leg_width > 0 { design.max_lift_cm = rng.below(5) }
  at = Position { ..random_position(edit rng), lift_cm: rng.below(design.max_lift_cm + 1) }
  Piece { design, at, owner }
}

// On one of the pieces, at a cell of its top.
pub fn random_perch(edit rng: random.Rng, pieces: Pieces) -> Position {
  at = random_position(edit rng)
  id = rng.choice(pieces.keys()) else return at
  support = pieces[id]
  (x, y) = cell_of(support, rng.below(support.design.width), rng.below(support.design.depth))
  Position { ..at, x: min(x, 99), y: min(y, 99), on: id }
}

// A piece on another, which is usually small enough to be supported.
pub fn random_load(edit rng: random.Rng, pieces: Pieces, owner: Owner) -> Piece {
  (width, height_cm) = (1 + rng.below(2), 1 + rng.below(3))
  design = if rng.below(4) == 0 {
    random_piece(edit rng, owner).design
  } else {
    Design {
      name: "load",
      kind: :furniture,
      width,
      depth: 1,
      height_cm,
      raised_cm: rng.below(height_cm),
      leg_width: rng.below(2),
      clear: Clearance { front: seldom(edit rng), above_cm: seldom(edit rng) },
    }
  }

  Piece { design, at: random_perch(edit rng, pieces), owner }
}

// Piece 1 is older furniture with something on it, and the rest are mostly solid, and in front of
// it.
pub fn random_walling_in(edit rng: random.Rng) -> Pieces {
  design = Design {
    name: "older",
    kind: :furniture,
    width: 1 + rng.below(4),
    depth: 1,
    height_cm: 1,
    clear: Clearance { front: 1 + rng.below(4), from_cm: 5, to_cm: 6 },
  }

  older = Piece { design, at: random_position(edit rng), owner: :housing }
  var pieces: Pieces = Map.of_pairs([(1, older)])
  loads = List.filled_by(1 + rng.below(2), _ => random_load(edit rng, pieces, :housing))
  for load in loads { pieces[pieces.size + 1] = load }
  for _ in 0..1 + rng.below(4) {
    var other = random_piece(edit rng, if rng.below(3) == 0 { :building } else { :housing })
    if rng.below(4) > 0 { other.design.raised_cm = 0 }
    (x, y) = cell_of(older, rng.below(design.width), 1 + rng.below(design.clear.front + 1))
    other.at = Position { ..other.at, x: max(x - rng.below(2), 0), y: max(y - rng.below(2), 0) }
    pieces[pieces.size + 1] = other
  }

  pieces
}
