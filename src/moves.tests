import ./alternative
import ./geometry { Direction }
import ./model
import ./samples { bed, desk, dresser, microwave, numbered, on_top_of, owned_by, partition, placed }

fn ann() -> Mover { Mover { id: "ann", roommates: ["ann", "bo"] } }

// Cy has moved out.
fn furnished() -> Pieces {
  numbered([
    placed(partition(2), 10, 0),
    placed(bed, 0, 0),
    owned_by("ann", placed(desk, 20, 0, :east)),
    owned_by("bo", placed(dresser, 30, 0)),
    owned_by("cy", placed(dresser, 30, 10)),
  ])
}

const corner = Position { x: 1, y: 2, facing: :west }

test "a swap trades both place and facing, whoever owns the pieces" {
  swapped = draft(furnished(), ann(), [:swap(3, 4)]).pieces
  expect swapped[3] == owned_by("ann", placed(desk, 30, 0))
  expect swapped[4] == owned_by("bo", placed(dresser, 20, 0, :east))
}

test "moves are made in order" {
  lamp = owned_by("ann", placed(dresser, 5, 5))
  changed = draft(furnished(), ann(), [:add(6, lamp), :place_alone(2, corner), :swap(2, 6)]).pieces
  expect changed[6].at == corner and changed[2].at == lamp.at
}

test "a roommate removes what's theirs or was left behind, and nothing else" {
  expect draft(furnished(), ann(), [:remove(3), :remove(5)]).pieces.keys() == [1, 2, 4]
  id = each(1, 2, 4)
  expect draft(furnished(), ann(), [:remove(id)]) fails BadMove.not_yours(_)
}

test "a roommate adds only their own belongings" {
  piece = each(placed(bed, 0, 0), owned_by("bo", placed(bed, 0, 0)))
  expect draft(furnished(), ann(), [:add(6, piece)]) fails BadMove.not_yours(6)
}

test "what's built in doesn't move" {
  move = each(Move.place_alone(1, corner), Move.swap(1, 2), Move.swap(2, 1))
  expect draft(furnished(), ann(), [move]) fails BadMove.built_in(1)
}

test "a missing piece is noted if it was to be moved" {
  changed = draft(furnished(), ann(), [
    :swap(2, 7),
    :place_alone(7, corner),
    :place_alone(8, corner),
    :remove(9),
  ])
  expect changed == Draft { pieces: furnished(), missing: [7, 8] }
}

test "the moves between two drafts lead from one to the other" {
  lamp = owned_by("ann", placed(dresser, 5, 5))
  after = draft(furnished(), ann(), [:add(6, lamp), :swap(2, 6), :remove(3)]).pieces
  net = alternative.moves_between(furnished(), after)
  expect net == [:remove(3), :place_alone(2, lamp.at), :add(6, after[6])]
  expect draft(furnished(), ann(), net).pieces == after
}

// Piece 2 is on 1, and 4 is on 3.
fn stacked() -> Pieces {
  numbered([
    placed(dresser, 0, 0),
    on_top_of(1, placed(microwave, 1, 0)),
    placed(desk, 20, 0, :east),
    on_top_of(3, placed(microwave, 21, 2, :north)),
  ])
}

test "a carried piece keeps its spot, however it and its support are turned" {
  support = placed(desk, 10, 10, each(Direction.all))
  load = on_top_of(1, placed(microwave, 11, 10, each(Direction.all)))
  to = Position { x: 3, y: 4, facing: each(Direction.all) }
  expect draft(numbered([support, load]), ann(), [:place_carrying(1, to)]).pieces[2].at
    == model.carried(load, support, to)
}

test "a swap carries what's on both of its pieces" {
  swapped = draft(stacked(), ann(), [each(Move.swap(1, 3), Move.swap(3, 1))]).pieces
  expect swapped[2].at == Position { x: 20, y: 2, facing: :east, on: 1 }
  expect swapped[4].at == Position { x: 7, y: 1, facing: :east, on: 3 }
  expect draft(stacked(), ann(), [:swap(1, 1)]).pieces == stacked()
}

test "a swap's own two pieces aren't carried" {
  swapped = draft(stacked(), ann(), [each(Move.swap(1, 2), Move.swap(2, 1))]).pieces
  expect swapped[1].at == stacked()[2].at and swapped[2].at == stacked()[1].at
}

test "only what's supported at that point in the batch is carried" {
  overhanging = Position { x: 4, y: 0, on: 1 }
  left =
    draft(stacked(), ann(), [:place_carrying(2, overhanging), :place_carrying(1, corner)]).pieces
  expect left[2].at == overhanging

  on_desk = Position { x: 20, y: 0, facing: :east, on: 3 }
  dropped =
    draft(stacked(), ann(), [:place_carrying(1, on_desk), :place_carrying(1, corner)]).pieces
  expect dropped[2].at == Position { x: 20, y: 2, facing: :east, on: 1 }

  joined = Position { x: 0, y: 0, on: 1 }
  taken = draft(stacked(), ann(), [
    :place_carrying(4, joined),
    :place_carrying(1, Position { x: 5, y: 6 }),
  ]).pieces
  expect taken[4].at == Position { x: 5, y: 6, on: 1 }
}

test "nothing is carried past cell 99" {
  expect draft(stacked(), ann(), [:place_carrying(1, Position { x: 98, y: 99 })]).pieces[2].at
    == Position { x: 99, y: 99, on: 1 }
  edge = each(Position { x: 99, y: 0 }, Position { x: 0, y: 98, facing: :east })
  moves: List<Move> =
    each([Move.place_carrying(1, edge)], [Move.place_alone(3, edge), Move.swap(3, 1)])
  expect draft(stacked(), ann(), moves) fails BadMove.carried_too_far(2)
}
