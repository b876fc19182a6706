// Why the search finds a route whenever there is one. It reaches each free spot in the doorway, and
// each free neighbor of a spot that it has reached, so it reaches every spot of any walk.
part of search

spec fn Floor.rows(self) -> Int { @grid.depth - @grid.path_width + 1 }

spec fn Floor.is_map_of(self, grid: Grid, pieces: Pieces) -> Bool {
  @grid == grid
    and @columns == grid.width - grid.path_width + 1
    and @blockers.size == @columns * @rows()
    and @blockers.size / @columns == @rows()
    and @neighbors.size == @blockers.size
    and blocks_no_free_spot(@blockers, @columns, grid, pieces)
    and (every number, around in @neighbors { are_neighbors(@columns, @rows(), number, around) })
    and every y in 0..@rows(), x in 0..@columns {
      if walk.is_at_door(grid, x, y) { @doorway.has(y * @columns + x) }
    }
}

spec fn blocks_no_free_spot(
  blockers: [PieceSet],
  columns: Int,
  grid: Grid,
  pieces: Pieces,
) -> Bool {
  columns > 0 and every number, blocking in blockers {
    blocking == 0 or not walk.can_stand(grid, pieces, number % columns, number / columns)
  }
}

spec fn are_neighbors(columns: Int, rows: Int, number: Int, around: [Int; 4]) -> Bool {
  columns > 0
    and (number / columns <= 0 or around[0] == number - columns)
    and (number % columns >= columns - 1 or around[1] == number + 1)
    and (number / columns >= rows - 1 or around[2] == number + columns)
    and (number % columns <= 0 or around[3] == number - 1)
}

spec fn is_reached(distances: Distances, number: Int) -> Bool {
  0 <= number < distances.size and distances[number] is not none
}

spec fn is_queued(distances: Distances, queue: [(Int, i32)]) -> Bool {
  every number, distance in distances {
    distance is none or any i in 0..queue.size { queue[i].0 == number }
  }
}

// Whether each of these spots that's free has been reached.
spec fn Floor.has_entered(self, distances: Distances, numbers: [Int]) -> Bool {
  every number in numbers { @blockers.get(number) != 0 or is_reached(distances, number) }
}

spec fn Floor.has_left(self, distances: Distances, number: Int) -> Bool {
  0 <= number < @neighbors.size and @has_entered(distances, @neighbors[number])
}

spec fn Floor.is_explored(self, distances: Distances) -> Bool {
  @has_entered(distances, @doorway)
    and every number, distance in distances { distance is none or @has_left(distances, number) }
}

proof fn numbering(columns: Int, rows: Int, x: Int, y: Int) {
  require 0 <= x < columns, 0 <= y < rows

  claim 0 <= y * columns + x < columns * rows
  claim (y * columns + x) % columns == x and (y * columns + x) / columns == y
}

proof fn solid_blocks(grid: Grid, pieces: Pieces, piece: Piece, solid: Space, x: Int, y: Int) {
  require any _, each in pieces { each == piece }
  require piece.solids(pieces).has(solid), not solid.is_empty(), solid.low < grid.headroom_cm
  require solid.area.west - grid.path_width < x < solid.area.east
  require solid.area.north - grid.path_width < y < solid.area.south

  claim not walk.can_stand(grid, pieces, x, y)

  prove solid.has(max(x, solid.area.west), max(y, solid.area.north), solid.low)
}

proof fn free_spot(floor: Floor, pieces: Pieces, x: Int, y: Int) {
  require floor.is_map_of(floor.grid, pieces), walk.can_stand(floor.grid, pieces, x, y)
  require 0 <= x < 100, 0 <= y < 100

  claim x < floor.columns and y < floor.rows() and floor.blockers.get(y * floor.columns + x) == 0

  prove floor.grid.has(x + floor.grid.path_width - 1, y + floor.grid.path_width - 1, 0)
}

proof fn step_is_explored(
  floor: Floor,
  pieces: Pieces,
  distances: Distances,
  from: Spot,
  to: Spot,
) {
  require floor.is_map_of(floor.grid, pieces), floor.is_explored(distances)
  require walk.can_stand(floor.grid, pieces, from.x, from.y)
  require walk.can_stand(floor.grid, pieces, to.x, to.y)
  require steps_between(from, to) == 1, is_reached(distances, from.y * floor.columns + from.x)

  claim is_reached(distances, to.y * floor.columns + to.x)

  free_spot(floor, pieces, to.x, to.y)
}

spec fn steps_between(from: Spot, to: Spot) -> Int {
  max(from.x - to.x, to.x - from.x) + max(from.y - to.y, to.y - from.y)
}

spec fn toward(n: Int, goal: Int) -> Int {
  if n < goal { n + 1 } else if n > goal { n - 1 } else { n }
}

proof fn line_is_explored(
  floor: Floor,
  pieces: Pieces,
  distances: Distances,
  from: Spot,
  to: Spot,
) {
  require floor.is_map_of(floor.grid, pieces), floor.is_explored(distances)
  require walk.is_clear_line(floor.grid, pieces, from, to)
  require is_reached(distances, from.y * floor.columns + from.x)
  decreases steps_between(from, to)

  claim is_reached(distances, to.y * floor.columns + to.x)

  if from != to {
    next = Spot { x: toward(from.x, to.x), y: toward(from.y, to.y) }
    step_is_explored(floor, pieces, distances, from, next)
    line_is_explored(floor, pieces, distances, next, to)
  }
}

proof fn walk_is_explored(
  floor: Floor,
  pieces: Pieces,
  distances: Distances,
  route: [Spot],
  piece: Piece,
  i: Int,
) {
  require floor.is_map_of(floor.grid, pieces), floor.is_explored(distances)
  require walk.is_walk(floor.grid, pieces, route, piece), 0 <= i < route.size
  decreases i

  claim route[i].x < floor.columns and route[i].y < floor.rows()
  claim is_reached(distances, route[i].y * floor.columns + route[i].x)

  free_spot(floor, pieces, route[i].x, route[i].y)
  if i > 0 {
    walk_is_explored(floor, pieces, distances, route, piece, i - 1)
    line_is_explored(floor, pieces, distances, route[i - 1], route[i])
  }
}
