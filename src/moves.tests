import ./samples { bed, desk, dresser, numbered, owned_by, partition, placed }

fn ann() -> Mover { Mover { id: "ann", roommates: ["ann", "bo"] } }

// Cy has moved out.
fn furnished() -> Pieces {
  numbered([
    placed(partition(2), 10, 0),
    placed(bed, 0, 0),
    owned_by("ann", placed(desk, 20, 0, :east)),
    owned_by("bo", placed(dresser, 30, 0)),
    owned_by("cy", placed(dresser, 30, 10)),
  ])
}

const corner = Position { x: 1, y: 2, facing: :west }

test "a swap trades both place and facing, whoever owns the pieces" {
  swapped = draft(furnished(), ann(), [:swap(3, 4)]).pieces
  expect swapped[3] == owned_by("ann", placed(desk, 30, 0))
  expect swapped[4] == owned_by("bo", placed(dresser, 20, 0, :east))
}

test "moves are made in order" {
  lamp = owned_by("ann", placed(dresser, 5, 5))
  changed = draft(furnished(), ann(), [:add(6, lamp), :place(2, corner), :swap(2, 6)]).pieces
  expect changed[6].at == corner and changed[2].at == lamp.at
}

test "a roommate removes what's theirs or was left behind, and nothing else" {
  expect draft(furnished(), ann(), [:remove(3), :remove(5)]).pieces.keys() == [1, 2, 4]
  id = each(1, 2, 4)
  expect draft(furnished(), ann(), [:remove(id)]) fails Forbidden.not_yours(_)
}

test "a roommate adds only their own belongings" {
  piece = each(placed(bed, 0, 0), owned_by("bo", placed(bed, 0, 0)))
  expect draft(furnished(), ann(), [:add(6, piece)]) fails Forbidden.not_yours(6)
}

test "what's built in doesn't move" {
  move = each(Move.place(1, corner), Move.swap(1, 2), Move.swap(2, 1))
  expect draft(furnished(), ann(), [move]) fails Forbidden.built_in(1)
}

test "a missing piece is noted if it was to be moved" {
  changed =
    draft(furnished(), ann(), [:swap(2, 7), :place(7, corner), :place(8, corner), :remove(9)])
  expect changed == Draft { pieces: furnished(), missing: [7, 8] }
}

test "the moves between two drafts lead from one to the other" {
  lamp = owned_by("ann", placed(dresser, 5, 5))
  after = draft(furnished(), ann(), [:add(6, lamp), :swap(2, 6), :remove(3)]).pieces
  net = between(furnished(), after)
  expect net == [:remove(3), :place(2, lamp.at), :add(6, after[6])]
  expect draft(furnished(), ann(), net).pieces == after
}
