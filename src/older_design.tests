import ./clash { Clash }
import ./geometry { Direction }
import ./model
import ./piece { Clearance }
import ./plan { judge }
import ./samples {
  double, dresser, microwave, numbered, on_top_of, partition, placed, plain_microwave,
}

// Its clear space in front is all above it, which was once accepted.
const older_dresser = Design { ..dresser, clear: Clearance { front: 12, from_cm: 200, to_cm: 240 } }

test "new furniture on an older piece isn't reached through a wall that's as high as its top" {
  (facing, x, y, wall_x, wall_y) = each(
    (Direction.south, 0, 0, 0, 5),
    (Direction.west, 35, 0, 29, 0),
    (Direction.north, 0, 25, 0, 19),
    (Direction.east, 0, 0, 5, 0),
  )

  height_cm = each(119, 120)
  wall = Design { ..partition(8), depth: 6, height_cm }
  room = [placed(older_dresser, x, y, facing), placed(wall, wall_x, wall_y, facing)]
  expect judge(double, numbered(room)) is :usable(_)

  pieces = numbered(room + [on_top_of(1, placed(plain_microwave, x, y))])
  expect model.is_usable(double, pieces) == (height_cm < 120)
  if height_cm < 120 {
    expect judge(double, pieces) is :usable(_)
  } else {
    expect judge(double, pieces)
      == :clashing([Clash { problem: :unreachable, piece: 1, obstructed_by: [2] }])
  }
}

test "a walk to new furniture on an older piece goes around such a wall if it can" {
  pieces = numbered([
    placed(older_dresser, 0, 0),
    placed(Design { ..partition(8), height_cm: 190 }, 0, 11),
    on_top_of(1, placed(microwave, 0, 0)),
  ])

  :usable(found) = judge(double, pieces) else panic("there's room between the two")
  expect found.route_to(3)?.last()?.y == 5
}
