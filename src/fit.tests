import ./grid { Door }
import ./piece { Design }
import ./samples { bed, desk, double, dresser, loft_bed, numbered, placed }

fn clashes_in(pieces: [Piece]) -> List<Clash> { clashes(double, numbered(pieces)) }

test "a desk beneath a raised bed is no clash" {
  expect clashes_in([placed(loft_bed, 0, 0), placed(desk, 4, 0), placed(bed, 31, 10)]) == []
}

test "a piece can't stick through a wall or the ceiling" {
  piece =
    each(placed(bed, 32, 0), placed(bed, 0, 11), placed(Design { ..bed, height_cm: 261 }, 0, 0))
  expect clashes_in([piece]) == [Clash { problem: :outside_room, piece: 1 }]
}

test "a drawer can't open into a wall, and a loft needs room beneath the ceiling" {
  piece = each(placed(dresser, 0, 3, :north), placed(Design { ..loft_bed, height_cm: 191 }, 0, 0))
  expect clashes_in([piece]) == [Clash { problem: :no_room_to_use, piece: 1 }]
  expect clashes_in([placed(dresser, 0, 4, :north)]) == []
}

test "an overlap names every piece that's in the way" {
  expect clashes_in([placed(bed, 0, 0), placed(bed, 9, 0), placed(bed, 0, 0, :east)])
    == [Clash { problem: :overlap, piece: 3, obstructed_by: [1, 2] }]
}

test "a piece in front of a drawer is named" {
  expect clashes_in([placed(dresser, 0, 0), placed(bed, 0, 8)])
    == [Clash { problem: :clear_space_blocked, piece: 1, obstructed_by: [2] }]
  expect clashes_in([placed(dresser, 0, 0), placed(bed, 0, 9)]) == []
}

test "two drawers may open into the same space" {
  expect clashes_in([placed(dresser, 0, 0), placed(dresser, 0, 9, :north)]) == []
}

test "a door that opens inward needs its whole swing" {
  pieces = numbered([placed(bed, 8, 3)])
  expect clashes(double, pieces)
    == [Clash { problem: :door_blocked, piece: none, obstructed_by: [1] }]
  expect clashes_in([placed(bed, 8, 2)]) == [] and clashes_in([placed(bed, 7, 3)]) == []

  outward = Grid { ..double, door: Door { ..double.door, opens: :outward } }
  expect clashes(outward, pieces) == []
  expect clashes(outward, numbered([placed(bed, 8, 10)])).size == 1
}
