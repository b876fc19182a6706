// Finds walks from the door, by a breadth-first search over the spots where a person can stand.
part search_proof

import ./clash { Clash }
import ./geometry { Space }
import ./grid { Grid }
import ./older_design
import ./piece { Piece, Pieces, max_pieces }
import ./walk { Route, Spot }

// A set of pieces has one bit for each, in the order of their Map.
type PieceSet = u64

expect max_pieces <= 64  // A room with more would need a wider PieceSet.

fn only(index: Int) -> PieceSet { u64(1) << index }

// The pieces that are wanted, or none as soon as one of those isn't `allowed`.
fn subset_where(pieces: Pieces, allowed: PieceSet, is_wanted: fn(Piece) -> Bool) -> PieceSet? {
  claim result == 0 or any _, piece in pieces { is_wanted(piece) }

  var found: PieceSet = 0, index = 0
  for _, piece in pieces {
    if is_wanted(piece) { found |= only(index) }
    if (found & ~allowed) != 0 { return none }
    index += 1
  }

  found
}

// Spots are numbered row by row. For each, `blockers` has the pieces that a person would hit there,
// and `neighbors` has the spots to its north, east, south and west, or itself where there's a wall.
type Floor {
  columns: Int,
  grid: Grid,
  blockers: List<PieceSet>,
  neighbors: List<[Int; 4]>,
  doorway: List<Int> = [],
}

// How many steps each spot is from the door, if it can be reached.
type Distances = List<i32?>

fn Floor.new(grid: Grid, pieces: Pieces) -> Floor {
  require pieces.size <= max_pieces

  claim result.is_map_of(grid, pieces)

  (columns, rows) = (grid.width - grid.path_width + 1, grid.depth - grid.path_width + 1)
  var blockers = List.filled(columns * rows, u64(0))
  for index, piece in pieces.values() {
    invariant blocks_no_free_spot(blockers, columns, grid, pieces)

    // A piece that's on another is only in the way where its support is, and goes when that does.
    if piece.at.on is not none { continue }
    for solid in piece.solids(pieces) {
      if solid.is_empty() or solid.low >= grid.headroom_cm { continue }
      for y in max(solid.area.north - grid.path_width + 1, 0)..min(solid.area.south, rows) {
        for x in max(solid.area.west - grid.path_width + 1, 0)..min(solid.area.east, columns) {
          proof numbering(columns, rows, x, y)
          proof solid_blocks(grid, pieces, piece, solid, x, y)
          blockers[y * columns + x] |= only(index)
        }
      }
    }
  }

  neighbors = List.filled_by(columns * rows, number => {
    (x, y) = (number % columns, number / columns)
    [
      if y > 0 { number - columns } else { number },
      if x < columns - 1 { number + 1 } else { number },
      if y < rows - 1 { number + columns } else { number },
      if x > 0 { number - 1 } else { number },
    ]
  })

  var floor = Floor { columns, grid, blockers, neighbors }
  floor.doorway =
    floor.spots_where(spot => walk.is_in_doorway(grid, spot)).map(spot => floor.number(spot))
  floor
}

fn Floor.spot(self, number: Int) -> Spot { Spot { x: number % @columns, y: number / @columns } }

fn Floor.number(self, spot: Spot) -> Int { spot.y * @columns + spot.x }

fn Floor.spots_where(self, is_wanted: fn(Spot) -> Bool) -> List<Spot> {
  claim every y in 0..@blockers.size / @columns, x in 0..@columns {
    if is_wanted(Spot { x, y }) { result.has(Spot { x, y }) }
  }

  var found = List<Spot>()
  for y in 0..@blockers.size / @columns {
    for x in 0..@columns {
      if is_wanted(Spot { x, y }) { found.push(Spot { x, y }) }
    }
  }

  found
}

// Walks everywhere that it can, as if the `taken_out` pieces weren't there.
fn Floor.explore(self, taken_out: PieceSet = 0) -> Distances {
  claim @is_explored(result)

  var distances = List<i32?>.filled(@blockers.size, none), queue = List<(Int, i32)>()
  queue.reserve(@blockers.size)
  for number in @doorway {
    if (@blockers[number] & ~taken_out) != 0 { continue }
    distances[number] = 0
    queue.push((number, 0))
  }

  var done = 0
  while done < queue.size {
    invariant distances.size == @blockers.size and is_queued(distances, queue)
    invariant 0 <= done <= queue.size and @has_entered(distances, @doorway)

    // Each spot that's reached joins the queue, and has its neighbors tried when it's taken off.
    invariant every i in 0..done { @has_left(distances, queue[i].0) }

    (number, distance) = queue[done]
    done += 1
    for tried, next in @neighbors[number] {
      invariant every i in 0..done - 1 { @has_left(distances, queue[i].0) }
      invariant @has_entered(distances, @neighbors[number][..tried])

      if distances[next] is not none or (@blockers[next] & ~taken_out) != 0 { continue }
      distances[next] = distance + 1
      queue.push((next, distance + 1))
    }
  }

  distances
}

// A spot from which a person could use a piece, once the `walls` between the two have gone. Only a
// piece with an older design has any, as older_design.stet explains.
type Approach { number: Int, walls: PieceSet }

// The approaches to this piece that have no walls but the `suspects`.
fn Floor.approaches(
  self,
  pieces: Pieces,
  id: Int,
  piece: Piece,
  suspects: PieceSet = 0,
) -> List<Approach> {
  proved require @columns > 0 and pieces.get(id) == piece

  claim every spot: Spot {
    if spot.x < @columns
        and spot.y < @blockers.size / @columns
        and walk.is_at_piece(@grid, spot.x, spot.y, piece)
        and not older_design.walls_in_new_furniture(@grid, pieces, spot, id) {
      result.has(Approach { number: spot.y * @columns + spot.x, walls: 0 })
    }
  }

  wall_height_cm = older_design.wall_height_cm(pieces, id)
  var found = List<Approach>()
  spots = @spots_where(spot => walk.can_use(@grid, spot, piece))
  prove every spot: Spot {
    if spot.x < @columns
        and spot.y < @blockers.size / @columns
        and walk.can_use(@grid, spot, piece) {
      spots.has(Spot { x: spot.x, y: spot.y })
    }
  }

  for done, spot in spots {
    invariant every i in 0..done {
      older_design.walls_in_new_furniture(@grid, pieces, spots[i], id)
        or found.has(Approach { number: spots[i].y * @columns + spots[i].x, walls: 0 })
    }

    walls: PieceSet = match wall_height_cm {
      some(top_cm) => subset_where(
        pieces,
        suspects,
        other => older_design.is_wall_between(@grid, spot, piece, top_cm, other),
      ) else continue
      none => 0
    }

    found.push(Approach { number: @number(spot), walls })
  }

  found
}

fn Approach.is_open(self, taken_out: PieceSet) -> Bool { (@walls & ~taken_out) == 0 }

// The nearest of the goals that can be reached, and its distance.
fn nearest(distances: Distances, goals: [Int]) -> (Int, i32)? {
  goals.filter_map(goal => (goal, try distances[goal])).min_by(((_, distance)) => distance)
}

// Every spot on a shortest walk to one of the goals, from there back to the door. It goes straight
// for as long as it can, so that a route has few turns.
fn Floor.trail(self, distances: Distances, goals: [Int]) -> List<Int>? {
  claim if goals.any(goal => is_reached(distances, goal)) { result is not none }

  (goal, length) = try nearest(distances, goals)
  var trail: List<Int> = [goal], here = goal, heading = 0
  for distance in reverse 0..length {
    if distances[@neighbors[here][heading]] != distance {
      heading = @neighbors[here].find_where(next => distances[next] == distance)
        else panic("a spot that was reached has a neighbor that's nearer the door")
    }

    here = @neighbors[here][heading]
    trail.push(here)
  }

  trail
}

fn Floor.route_along(self, trail: [Int]) -> Route {
  var route = List<Spot>()
  for i in reverse 0..trail.size {
    goes_straight = 0 < i < trail.size - 1 and trail[i + 1] - trail[i] == trail[i] - trail[i - 1]
    if not goes_straight { route.push(@spot(trail[i])) }
  }

  route
}

// A shortest route to each piece that can be reached, by its id.
pub fn routes(grid: Grid, pieces: Pieces) -> Map<Int, Route> {
  require pieces.size <= max_pieces

  claim every id, piece in pieces {
    if walk.is_reachable(grid, pieces, id, piece) { result.has(id) }
  }

  floor = Floor(grid, pieces)
  distances = floor.explore()
  var found = Map<Int, Route>()
  for id, piece in pieces {
    goals = floor.approaches(pieces, id, piece).map(each => each.number)
    prove every route: Route {
      if walk.is_walk(grid, pieces, route, piece)
          and not older_design.walls_in_new_furniture(grid, pieces, route[route.size - 1], id) {
        goals.any(goal => is_reached(distances, goal))
      }
    } by {
      walk_is_explored(floor, pieces, distances, route, piece, route.size - 1)
      spec end = route[route.size - 1]
      prove goals.has(end.y * floor.columns + end.x)
    }

    trail = floor.trail(distances, goals) else continue
    found[id] = floor.route_along(trail)
  }

  found
}

// `distances` has to be what `explore` found without those same pieces.
fn opens_a_way(taken_out: PieceSet, distances: Distances, approaches: [Approach]) -> Bool {
  approaches.any(each => each.is_open(taken_out) and distances[each.number] is not none)
}

// Says what's in the way of each `stranded` piece. That's every movable piece whose absence alone
// would open a way, so both sides of a narrow gap are named. If there's no such piece, it's a set
// that would open one together, and of which none can be spared.
pub fn explain(grid: Grid, pieces: Pieces, stranded: [Int]) -> List<Clash> {
  require pieces.size <= max_pieces

  claim result.size == stranded.size

  if stranded.is_empty() { return [] }
  (floor, ids) = (Floor(grid, pieces), pieces.keys())
  var movable: PieceSet = 0, without_one = List<(PieceSet, Distances)>()
  for index, piece in pieces.values() {
    if piece.owner is :building or piece.at.on is not none { continue }
    movable |= only(index)
    without_one.push((only(index), floor.explore(only(index))))
  }

  stranded.map(id => {
    others = ~only(ids.find(id) else panic("a stranded piece is one of the pieces"))
    approaches = floor.approaches(pieces, id, pieces[id], suspects: others)
    var culprits: PieceSet = 0
    for (one, distances) in without_one {
      if opens_a_way(one, distances, approaches) { culprits |= one & others }
    }

    // Built-in pieces are only blamed if moving the others wouldn't help, and nothing is if the
    // walls are in the way.
    if culprits == 0 {
      culprits =
        floor.barrier(approaches, movable & others) else floor.barrier(approaches, others) else 0
    }

    var obstructed_by = List<Int>()
    for index, other_id in ids {
      if (culprits & only(index)) != 0 { obstructed_by.push(other_id) }
    }

    Clash { problem: :unreachable, piece: id, obstructed_by }
  })
}

// Some of the `suspects` that have to go to reach a goal, or none if taking them all out isn't
// enough.
fn Floor.barrier(self, approaches: [Approach], suspects: PieceSet) -> PieceSet? {
  goals = approaches.filter(each => each.is_open(suspects))
  trail = try @trail(@explore(suspects), goals.map(goal => goal.number))
  end = goals.first_where(goal => goal.number == trail[0]) else panic("a trail starts at a goal")
  var taken_out = end.walls
  for number in trail { taken_out |= @blockers[number] }

  // Put back each piece that a person could walk around.
  for index in 0..max_pieces {
    fewer = taken_out & ~only(index)
    if fewer != taken_out and opens_a_way(fewer, @explore(fewer), approaches) { taken_out = fewer }
  }

  taken_out
}
