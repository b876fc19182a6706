import ./grid { Door }
import ./piece { Clearance, Design }
import ./samples { bed, desk, double, dresser, loft_bed, microwave, numbered, on_top_of, placed }

fn clashes_in(pieces: [Piece]) -> List<Clash> { clashes(double, numbered(pieces)) }

test "a desk beneath a raised bed is no clash" {
  expect clashes_in([placed(loft_bed, 0, 0), placed(desk, 4, 0), placed(bed, 31, 10)]) == []
}

test "a piece can't stick through a wall or the ceiling" {
  piece =
    each(placed(bed, 32, 0), placed(bed, 0, 11), placed(Design { ..bed, height_cm: 261 }, 0, 0))
  expect clashes_in([piece]) == [Clash { problem: :outside_room, piece: 1 }]
}

test "a drawer can't open into a wall, and a loft needs room beneath the ceiling" {
  piece = each(placed(dresser, 0, 3, :north), placed(Design { ..loft_bed, height_cm: 191 }, 0, 0))
  expect clashes_in([piece]) == [Clash { problem: :no_room_to_use, piece: 1 }]
  expect clashes_in([placed(dresser, 0, 4, :north)]) == []
}

test "an overlap names every piece that's in the way" {
  expect clashes_in([placed(bed, 0, 0), placed(bed, 9, 0), placed(bed, 0, 0, :east)])
    == [Clash { problem: :overlap, piece: 3, obstructed_by: [1, 2] }]
}

test "a piece in front of a drawer is named" {
  expect clashes_in([placed(dresser, 0, 0), placed(bed, 0, 8)])
    == [Clash { problem: :clear_space_blocked, piece: 1, obstructed_by: [2] }]
  expect clashes_in([placed(dresser, 0, 0), placed(bed, 0, 9)]) == []
}

test "two drawers may open into the same space" {
  expect clashes_in([placed(dresser, 0, 0), placed(dresser, 0, 9, :north)]) == []
}

test "a door that opens inward needs its whole swing" {
  pieces = numbered([placed(bed, 8, 3)])
  expect clashes(double, pieces)
    == [Clash { problem: :door_blocked, piece: none, obstructed_by: [1] }]
  expect clashes_in([placed(bed, 8, 2)]) == [] and clashes_in([placed(bed, 7, 3)]) == []

  outward = Grid { ..double, door: Door { ..double.door, opens: :outward } }
  expect clashes(outward, pieces) == []
  expect clashes(outward, numbered([placed(bed, 8, 10)])).size == 1
}

test "a piece is supported just when all of it is on the top" {
  (x, y) = (each(1..7), each(1..6))
  found = clashes_in([placed(dresser, 2, 2), on_top_of(1, placed(microwave, x, y))])
  if 2 <= x <= 5 and 2 <= y <= 4 {
    expect found == []
  } else {
    expect found == [Clash { problem: :unsupported, piece: 2, obstructed_by: [1] }]
  }
}

test "the ceiling, the door and clear spaces are judged up where a piece stands" {
  oven = on_top_of(1, placed(microwave, 0, 0))
  expect clashes_in([placed(Design { ..dresser, height_cm: 230 }, 0, 0), oven]) == []
  expect clashes_in([placed(Design { ..dresser, height_cm: 231 }, 0, 0), oven])
    == [Clash { problem: :outside_room, piece: 2 }, Clash { problem: :no_room_to_use, piece: 2 }]
  expect clashes_in([placed(Design { ..dresser, clear: Clearance { above_cm: 1 } }, 0, 0), oven])
    == [Clash { problem: :clear_space_blocked, piece: 1, obstructed_by: [2] }]

  shelf = Design { ..dresser, raised_cm: 200, height_cm: 205, leg_width: 0, clear: Clearance {} }
  over_door = on_top_of(1, placed(microwave, 16, 23))
  expect clashes_in([placed(shelf, 16, 23), over_door]) == []
  expect clashes_in([placed(Design { ..shelf, raised_cm: 0, height_cm: 199 }, 16, 23), over_door])
    == [Clash { problem: :door_blocked, piece: none, obstructed_by: [1, 2] }]
}
