import ./samples { double }

test "the door's space lies against whichever wall it's on" {
  (wall, area) = each(
    (Direction.north, Area { west: 16, north: 0, east: 24, south: 8 }),
    (Direction.east, Area { west: 32, north: 16, east: 40, south: 24 }),
    (Direction.south, Area { west: 16, north: 22, east: 24, south: 30 }),
    (Direction.west, Area { west: 0, north: 16, east: 8, south: 24 }),
  )

  expect Grid { ..double, door: Door { ..double.door, wall } }.door_space()
    == Space { area, low: 0, high: 200 }
}

test "a path may be as wide as the door and the room, and no wider" {
  (grid, widest) = each(
    (double, 8),
    (Grid { ..double, depth: 7 }, 7),
    (Grid { ..double, width: 7, door: Door { ..double.door, wall: :west } }, 7),
  )

  expect grid.with_path_width(widest) == Grid { ..grid, path_width: widest }
  expect grid.with_path_width(widest + 1) is none
}
