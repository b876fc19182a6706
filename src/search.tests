import ./grid { Length }
import ./piece { Clearance, Design }
import ./samples { bed, desk, double, dresser, loft_bed, numbered, partition, placed }

// The ids of the pieces that can be reached. Each route also has to satisfy the judge.
fn reached(list: [Piece]) -> List<Int> {
  pieces = numbered(list)
  found = routes(double, pieces)
  for id, route in found { expect walk.leads_to(double, pieces, route, pieces[id]) }
  found.keys()
}

test "a route starts in the doorway and lists only its turns" {
  found = routes(double, numbered([placed(dresser, 0, 0)]))
  expect found[1] == [Spot { x: 16, y: 24 }, Spot { x: 16, y: 9 }, Spot { x: 2, y: 9 }]
}

test "a gap has to be as wide as the path" {
  expect reached([placed(bed, 0, 0, :east), placed(partition(34), 0, 16)]) == [1]
  expect reached([placed(bed, 0, 0, :east), placed(partition(35), 0, 16)]) == []
}

test "a person walks beneath what clears their head" {
  beam = Design { ..partition(40), raised_cm: 190, leg_width: 0 }
  expect reached([placed(bed, 0, 0, :east), placed(beam, 0, 16)]) == [1]
  expect reached([placed(bed, 0, 0, :east), placed(Design { ..beam, raised_cm: 189 }, 0, 16)]) == []
}

test "a desk beneath a loft is reached across its chair's space" {
  expect reached([placed(loft_bed, 0, 0), placed(desk, 4, 0)]) == [1, 2]
  shallow = Design { ..desk, clear: Clearance { front: 2 } }
  expect reached([placed(loft_bed, 0, 0), placed(shallow, 4, 0)]) == [1]
}

test "a crack at a bed's corner is no way into it" {
  expect reached([
    placed(bed, 0, 0),
    placed(partition(20), 9, 0, :east),
    placed(partition(4), 0, 20),
  ]) == []
  expect reached([
    placed(bed, 0, 0),
    placed(partition(20), 9, 0, :east),
    placed(partition(3), 0, 20),
  ]) == [1]
}

test "furniture is reached from its front" {
  expect reached([placed(Design { ..dresser, clear: Clearance {} }, 0, 2, :north)]) == []
}

fn in_the_way_of_first(list: [Piece]) -> List<Int> {
  expect not reached(list).has(1)
  explain(double, numbered(list), [1])[0].obstructed_by
}

fn screen(width: Length) -> Design { Design { ..partition(width), kind: :furniture } }

test "both sides of a narrow gap are named, and no bystander is" {
  expect in_the_way_of_first([
    placed(bed, 0, 0, :east),
    placed(screen(20), 0, 16),
    placed(screen(15), 25, 16),
    placed(dresser, 0, 25, :north),
  ]) == [2, 3]
}

test "two barriers in a row are both named, but not a piece that can be walked around" {
  expect in_the_way_of_first([
    placed(bed, 0, 0, :east),
    placed(screen(40), 0, 16),
    placed(screen(4), 16, 12),
    placed(screen(40), 0, 19),
  ]) == [2, 4]
}

test "a built-in piece is named only if moving the others wouldn't help" {
  target = placed(bed, 0, 0, :east)
  expect in_the_way_of_first([target, placed(partition(20), 0, 16), placed(screen(20), 20, 16)])
    == [3]
  expect in_the_way_of_first([target, placed(partition(40), 0, 16)]) == [2]
}

test "nothing is named for a piece that faces a wall" {
  expect in_the_way_of_first([placed(screen(8), 0, 0, :north), placed(bed, 20, 0)]) == []
}
