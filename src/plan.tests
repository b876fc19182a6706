import random
import ./model
import ./geometry { Direction }
import ./piece { Clearance, Design }
import ./samples {
  bed, double, dresser, microwave, numbered, on_top_of, partition, placed, plain_microwave,
}

test "an empty room is usable" { expect judge(double, Map()) is :usable(_) }

test "an obstacle needs no route" {
  expect judge(double, numbered([placed(partition(40), 0, 16), placed(partition(5), 0, 0)]))
    is :usable(_)
}

test "all of an arrangement's clashes are reported together" {
  pieces =
    numbered([placed(bed, 0, 0, :east), placed(partition(40), 0, 16), placed(bed, 0, 21, :east)])
  expect judge(double, pieces) == :clashing([
    Clash { problem: :door_blocked, piece: none, obstructed_by: [3] },
    Clash { problem: :unreachable, piece: 1, obstructed_by: [2, 3] },
    Clash { problem: :unreachable, piece: 3 },
  ])
}

test "a plan's clashes are the ones that a plain model finds" (seed: u32) {
  var rng = random.new(seed)
  grid = model.random_grid(edit rng)
  var pieces = numbered(List.filled_by(1 + rng.below(7), i => {
    model.random_piece(edit rng, if i == 1 { :building } else { :housing })
  }))

  for _ in 0..rng.below(4) {
    pieces[pieces.size + 1] = model.random_load(edit rng, pieces, :housing)
  }

  check_clashes(grid, pieces)
}

test "the model also agrees on what walls in new furniture that's on an older piece" (seed: u32) {
  var rng = random.new(seed)
  for _ in 0..10 {
    check_clashes(model.random_grid(edit rng), model.random_walling_in(edit rng))
  }
}

fn check_clashes(grid: Grid, pieces: Pieces) {
  clashes: List<Clash> = if judge(grid, pieces) is :clashing(found) { found } else { [] }
  expect clashes.filter(clash => clash.problem is not :unreachable) == model.misfits(grid, pieces)
  for id, _ in pieces {
    reported = clashes.first_where(clash => clash.problem is :unreachable and clash.piece == id)
    expect (reported is not none) == model.is_stranded(grid, pieces, id)
    if reported is some(clash) { check_blame(grid, pieces, id, clash.obstructed_by) }
  }
}

fn check_blame(grid: Grid, pieces: Pieces, id: Int, blamed: [Int]) {
  others = pieces.keys().filter(other => other != id and pieces[other].at.on is none)
  movable = others.filter(other => pieces[other].owner is not :building)
  enough_alone = movable.filter(other => model.can_reach(grid, pieces, id, [other]))
  if enough_alone != [] {
    expect blamed == enough_alone
  } else if not model.can_reach(grid, pieces, id, others) {
    expect blamed == []
  } else {
    expect model.can_reach(grid, pieces, id, blamed) and not blamed.has(id)
    expect blamed.all(
      spared => not model.can_reach(grid, pieces, id, blamed.filter(other => other != spared))
    )
    expect blamed.all(other => movable.has(other)) == model.can_reach(grid, pieces, id, movable)
  }
}

// Its clear space in front is all above it, which was once accepted.
const older_dresser = Design { ..dresser, clear: Clearance { front: 12, from_cm: 200, to_cm: 240 } }

test "new furniture on an older piece isn't reached through a wall that's as high as its top" {
  (facing, x, y, wall_x, wall_y) = each(
    (Direction.south, 0, 0, 0, 5),
    (Direction.west, 35, 0, 29, 0),
    (Direction.north, 0, 25, 0, 19),
    (Direction.east, 0, 0, 5, 0),
  )

  height_cm = each(119, 120)
  wall = Design { ..partition(8), depth: 6, height_cm }
  room = [placed(older_dresser, x, y, facing), placed(wall, wall_x, wall_y, facing)]
  expect judge(double, numbered(room)) is :usable(_)

  pieces = numbered(room + [on_top_of(1, placed(plain_microwave, x, y))])
  expect model.is_usable(double, pieces) == (height_cm < 120)
  if height_cm < 120 {
    expect judge(double, pieces) is :usable(_)
  } else {
    expect judge(double, pieces)
      == :clashing([Clash { problem: :unreachable, piece: 1, obstructed_by: [2] }])
  }
}

test "a walk to new furniture on an older piece goes around such a wall if it can" {
  pieces = numbered([
    placed(older_dresser, 0, 0),
    placed(Design { ..partition(8), height_cm: 190 }, 0, 11),
    on_top_of(1, placed(microwave, 0, 0)),
  ])

  :usable(plan) = judge(double, pieces) else panic("there's room between the two")
  expect plan.route_to(3)?.last()?.y == 5
}
