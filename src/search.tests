import ./piece { Clearance, Design }
import ./samples { bed, desk, double, dresser, loft_bed, numbered, partition, placed }

// The ids of the pieces that can be reached. Each route also has to satisfy the judge.
fn reached(list: [Piece]) -> List<Int> {
  pieces = numbered(list)
  found = routes(double, pieces)
  for id, route in found { expect walk.leads_to(double, pieces, route, pieces[id]) }
  found.keys()
}

test "a route starts in the doorway and lists only its turns" {
  found = routes(double, numbered([placed(dresser, 0, 0)]))
  expect found[1] == [Spot { x: 16, y: 24 }, Spot { x: 16, y: 9 }, Spot { x: 2, y: 9 }]
}

test "a gap has to be as wide as the path" {
  expect reached([placed(bed, 0, 0, :east), placed(partition(34), 0, 16)]) == [1]
  expect reached([placed(bed, 0, 0, :east), placed(partition(35), 0, 16)]) == []
}

test "a person walks beneath what clears their head" {
  beam = Design { ..partition(40), raised_cm: 190, leg_width: 0 }
  expect reached([placed(bed, 0, 0, :east), placed(beam, 0, 16)]) == [1]
  expect reached([placed(bed, 0, 0, :east), placed(Design { ..beam, raised_cm: 189 }, 0, 16)]) == []
}

test "a desk beneath a loft is reached across its chair's space" {
  expect reached([placed(loft_bed, 0, 0), placed(desk, 4, 0)]) == [1, 2]
  shallow = Design { ..desk, clear: Clearance { front: 2 } }
  expect reached([placed(loft_bed, 0, 0), placed(shallow, 4, 0)]) == [1]
}

test "a crack at a bed's corner is no way into it" {
  expect reached([
    placed(bed, 0, 0),
    placed(partition(20), 9, 0, :east),
    placed(partition(4), 0, 20),
  ]) == []
  expect reached([
    placed(bed, 0, 0),
    placed(partition(20), 9, 0, :east),
    placed(partition(3), 0, 20),
  ]) == [1]
}

test "furniture is reached from its front" {
  expect reached([placed(Design { ..dresser, clear: Clearance {} }, 0, 2, :north)]) == []
}
