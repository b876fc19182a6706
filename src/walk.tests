// The search never offers a bad route, so these do.
import ./samples { bed, double, numbered, partition, placed }

fn is_accepted(corners: [(Offset, Offset)]) -> Bool {
  pieces = numbered([placed(bed, 0, 0, :east), placed(partition(34), 0, 16)])
  leads_to(double, pieces, corners.map(((x, y)) => Spot { x, y }), pieces[1])
}

test "a route goes from the doorway to the piece, in straight lines over free floor" {
  expect is_accepted([(18, 24), (34, 24), (34, 0), (20, 0)])

  expect not is_accepted([])
  expect not is_accepted([(19, 24), (34, 24), (34, 0), (20, 0)])  // It starts beside the door.
  expect not is_accepted([(18, 23), (34, 23), (34, 0), (20, 0)])  // It starts inside the room.
  expect not is_accepted([(18, 24), (34, 24), (34, 0), (21, 0)])  // It stops short.
  expect not is_accepted([(18, 24), (33, 24), (33, 0), (20, 0)])  // It grazes the partition.
  expect not is_accepted([(18, 24), (35, 24), (35, 0), (20, 0)])  // It grazes the east wall.
  expect not is_accepted([(18, 24), (34, 23), (34, 0), (20, 0)])  // It isn't straight.
}
