// A room and some furniture for the tests.
import ./geometry { Direction }
import ./grid { Door, Grid, Length, Offset }
import ./piece { Clearance, Design, Owner, Piece, Pieces, Position }
import ./plan
import ./room { Room }

// 4 m by 3 m, with a door in the middle of the south wall.
pub const double = Grid {
  cell_cm: 10,
  width: 40,
  depth: 30,
  ceiling_cm: 260,
  path_width: 6,
  door: Door { wall: :south, offset: 16, width: 8 },
}

pub const bed = Design { name: "bed", kind: :bed, width: 9, depth: 20, height_cm: 50 }

pub const adjustable_bed = Design {
  ..bed,
  width: 20,
  depth: 10,
  height_cm: 60,
  clear: Clearance { above_cm: 70 },
  max_lift_cm: 150,
}

pub const loft_bed = Design {
  name: "loft bed",
  kind: :bed,
  width: 20,
  depth: 9,
  height_cm: 175,
  raised_cm: 150,
  clear: Clearance { above_cm: 70 },
}

pub const desk = Design {
  name: "desk",
  kind: :furniture,
  width: 12,
  depth: 6,
  height_cm: 75,
  clear: Clearance { front: 6, to_cm: 130 },
}

pub const dresser = Design {
  name: "dresser",
  kind: :furniture,
  width: 8,
  depth: 5,
  height_cm: 90,
  clear: Clearance { front: 4 },
}

pub const low_dresser = Design { ..dresser, height_cm: 80, clear: Clearance { front: 5 } }
pub const fridge = Design { ..low_dresser, name: "fridge", width: 5, height_cm: 85 }

pub const wardrobe = Design {
  name: "wardrobe",
  kind: :furniture,
  width: 8,
  depth: 6,
  height_cm: 190,
}

pub const microwave = Design {
  name: "microwave",
  kind: :furniture,
  width: 5,
  depth: 3,
  height_cm: 30,
  clear: Clearance { front: 3 },
}

pub const plain_microwave = Design { ..microwave, clear: Clearance {} }

pub fn partition(width: Length) -> Design {
  Design { name: "partition", kind: :obstacle, width, depth: 1, height_cm: 260 }
}

pub fn placed(design: Design, x: Offset, y: Offset, facing: Direction = :south) -> Piece {
  owner: Owner = if design.kind is :obstacle { :building } else { :housing }
  Piece { design, at: Position { x, y, facing }, owner }
}

pub fn on_top_of(support: Int, piece: Piece) -> Piece {
  Piece { ..piece, at: Position { ..piece.at, on: support } }
}

pub fn owned_by(student: Str, piece: Piece) -> Piece { Piece { ..piece, owner: :student(student) } }

// Gives the pieces the ids 1, 2, 3 and so on.
pub fn numbered(list: [Piece]) -> Pieces {
  var pieces = Map<Int, Piece>()
  for index, piece in list { pieces[index + 1] = piece }
  pieces
}

pub fn room_with(pieces: [Piece]) -> Room {
  :usable(first_plan) = plan.judge(double, numbered(pieces)) else panic("the sample isn't usable")
  Room("Elm 12", first_plan)
}
