// A room for the tests.
import ./grid { Door, Grid }

// 4 m by 3 m, with a door in the middle of the south wall.
pub const double = Grid {
  cell_cm: 10,
  width: 40,
  depth: 30,
  ceiling_cm: 260,
  path_width: 6,
  door: Door { wall: :south, offset: 16, width: 8 },
}
