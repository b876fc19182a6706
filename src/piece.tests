import ./samples { bed, desk, dresser, loft_bed, placed }

test "a quarter turn trades a piece's width for its depth" {
  expect placed(bed, 2, 3, each(:north, :south)).footprint()
    == Area { west: 2, north: 3, east: 11, south: 23 }
  expect placed(bed, 2, 3, each(:east, :west)).footprint()
    == Area { west: 2, north: 3, east: 22, south: 12 }
}

test "pieces may touch, but not share a cell" {
  expect not placed(bed, 0, 0).collides_with(placed(bed, 9, 0), Map())
  expect placed(bed, 0, 0).collides_with(placed(bed, 8, 19), Map())
}

test "a desk fits beneath a raised bed, between its legs" {
  loft = placed(loft_bed, 0, 0)
  expect not loft.collides_with(placed(desk, 1, 0), Map())
    and not loft.crowds(placed(desk, 1, 0), Map())
  expect loft.collides_with(placed(desk, each(0, 8), each(0, 3)), Map())
  expect not loft.collides_with(placed(Design { ..desk, height_cm: 150 }, 1, 0), Map())
  expect loft.collides_with(placed(Design { ..desk, height_cm: 151 }, 1, 0), Map())
}

test "a bed that's too low to sit beneath crowds the desk" {
  low_loft = placed(Design { ..loft_bed, raised_cm: 100 }, 0, 0)
  expect not low_loft.collides_with(placed(desk, 1, 0), Map())
    and low_loft.crowds(placed(desk, 1, 0), Map())
}

test "the clear spaces turn with the piece" {
  clear = Clearance { front: 1, left: 2, back: 3, right: 4 }
  (facing, north, east, south, west) = each(
    (Direction.south, 3, 4, 1, 2),
    (Direction.west, 2, 3, 4, 1),
    (Direction.north, 1, 2, 3, 4),
    (Direction.east, 4, 1, 2, 3),
  )

  spaces = placed(Design { ..dresser, width: 5, clear }, 10, 10, facing).clear_spaces(Map())
  areas = spaces.map(space => space.area)
  expect areas.has(Area { west: 10, north: 10 - north, east: 15, south: 10 })
  expect areas.has(Area { west: 15, north: 10, east: 15 + east, south: 15 })
  expect areas.has(Area { west: 10, north: 15, east: 15, south: 15 + south })
  expect areas.has(Area { west: 10 - west, north: 10, east: 10, south: 15 })
}

test "a shelf may hang over a drawer, but not just over a sleeper" {
  shelf = Design { ..dresser, height_cm: 230, raised_cm: 200, leg_width: 0 }
  expect not placed(shelf, 0, 5).crowds(placed(dresser, 0, 0), Map())
  expect placed(shelf, 0, 5).crowds(placed(loft_bed, 0, 0), Map())
}
