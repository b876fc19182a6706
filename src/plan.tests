import ./samples { bed, double, numbered, partition, placed }

test "an empty room is usable" { expect judge(double, Map()) is :usable(_) }

test "an obstacle needs no route" {
  expect judge(double, numbered([placed(partition(40), 0, 16), placed(partition(5), 0, 0)]))
    is :usable(_)
}

test "all of an arrangement's clashes are reported together" {
  pieces =
    numbered([placed(bed, 0, 0, :east), placed(partition(40), 0, 16), placed(bed, 0, 21, :east)])
  expect judge(double, pieces) == :clashing([
    Clash { problem: :door_blocked, piece: none, obstructed_by: [3] },
    Clash { problem: :unreachable, piece: 1, obstructed_by: [2, 3] },
    Clash { problem: :unreachable, piece: 3 },
  ])
}
