import random
import ./model
import ./samples { bed, double, numbered, partition, placed }

test "an empty room is usable" { expect judge(double, Map()) is :usable(_) }

test "an obstacle needs no route" {
  expect judge(double, numbered([placed(partition(40), 0, 16), placed(partition(5), 0, 0)]))
    is :usable(_)
}

test "all of an arrangement's clashes are reported together" {
  pieces =
    numbered([placed(bed, 0, 0, :east), placed(partition(40), 0, 16), placed(bed, 0, 21, :east)])
  expect judge(double, pieces) == :clashing([
    Clash { problem: :door_blocked, piece: none, obstructed_by: [3] },
    Clash { problem: :unreachable, piece: 1, obstructed_by: [2, 3] },
    Clash { problem: :unreachable, piece: 3 },
  ])
}

test "a plan's clashes are the ones that a plain model finds" (seed: u32) {
  var rng = random.new(seed)
  grid = model.random_grid(edit rng)
  var pieces = numbered(List.filled_by(1 + rng.below(7), i => {
    model.random_piece(edit rng, if i == 1 { :building } else { :housing })
  }))

  for _ in 0..rng.below(4) {
    pieces[pieces.size + 1] = model.random_load(edit rng, pieces, :housing)
  }

  check_clashes(grid, pieces)
}

test "the model also agrees on what walls in new furniture that's on an older piece" (seed: u32) {
  var rng = random.new(seed)
  for _ in 0..10 {
    check_clashes(model.random_grid(edit rng), model.random_walling_in(edit rng))
  }
}

fn check_clashes(grid: Grid, pieces: Pieces) {
  clashes: List<Clash> = if judge(grid, pieces) is :clashing(found) { found } else { [] }
  expect clashes.filter(clash => clash.problem is not :unreachable) == model.misfits(grid, pieces)
  for id, _ in pieces {
    reported = clashes.first_where(clash => clash.problem is :unreachable and clash.piece == id)
    expect (reported is not none) == model.is_stranded(grid, pieces, id)
    if reported is some(clash) { check_blame(grid, pieces, id, clash.obstructed_by) }
  }
}

fn check_blame(grid: Grid, pieces: Pieces, id: Int, blamed: [Int]) {
  others = pieces.keys().filter(other => other != id and pieces[other].at.on is none)
  movable = others.filter(other => pieces[other].owner is not :building)
  enough_alone = movable.filter(other => model.can_reach(grid, pieces, id, [other]))
  if enough_alone != [] {
    expect blamed == enough_alone
  } else if not model.can_reach(grid, pieces, id, others) {
    expect blamed == []
  } else {
    expect model.can_reach(grid, pieces, id, blamed) and not blamed.has(id)
    expect blamed.all(
      spared => not model.can_reach(grid, pieces, id, blamed.filter(other => other != spared))
    )
    expect blamed.all(other => movable.has(other)) == model.can_reach(grid, pieces, id, movable)
  }
}
