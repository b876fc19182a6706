// Writes the JSON of requests, and reads that of replies.
import json
import server/scenarios { Reply }
import ../geometry { Direction }
import ../grid { Door, Grid, Offset }
import ../piece { Design, Position, Rise }
import ../samples { bed, dresser, low_dresser, partition }
import ../views { AlternativeView, RoomView }

pub data Supplied is json.Json { design: Design, at: Position }

// Piece 1 is a pillar on the north wall, 2 and 3 are beds along the west and east walls, and 4 is a
// dresser between them.
pub fn room_json(name: Str) -> Text {
  built_in: List<Supplied> = [Supplied { design: partition(2), at: Position { x: 10, y: 0 } }]
  furniture: List<Supplied> = [
    Supplied { design: bed, at: Position { x: 0, y: 0 } },
    Supplied { design: bed, at: Position { x: 31, y: 0 } },
    Supplied { design: dresser, at: Position { x: 16, y: 0 } },
  ]

  json.object()
    .put("name", name)
    .put("grid", samples.double)
    .put("built_in", built_in)
    .put("furniture", furniture)
    .finish()
}

// 4.5 m by 3.6 m, with only these pieces in it.
pub fn large_room_json(furniture: List<Supplied> = [], built_in: List<Supplied> = []) -> Text {
  door = Door { wall: :south, offset: 18, width: 9 }
  json.object()
    .put("name", "Oak 3")
    .put("grid", Grid { ..samples.double, width: 45, depth: 36, door })
    .put("built_in", built_in)
    .put("furniture", furniture)
    .finish()
}

// Piece 1 is a built-in wall with a gap of 15 cells at its east end, 2 is a bed behind it, and 3 is
// a dresser on the door's side.
pub fn divided_room_json() -> Text {
  wall = Design { ..partition(30), height_cm: 200 }
  low_bed = Design { ..bed, width: 20, depth: 10, height_cm: 60 }
  large_room_json(
    furniture: [
      Supplied { design: low_bed, at: Position { x: 0, y: 0 } },
      Supplied { design: low_dresser, at: Position { x: 0, y: 20 } },
    ],
    built_in: [Supplied { design: wall, at: Position { x: 0, y: 15 } }],
  )
}

pub fn batch(base_version: Int, moves: [Text]) -> Text {
  "\{\"base_version\":{base_version},\"moves\":[{moves.join(",")}]}"
}

pub fn add(design: Design, x: Offset, y: Offset, facing: Direction = :south) -> Text {
  add_at(design, Position { x, y, facing })
}

pub fn add_at(design: Design, at: Position) -> Text {
  json.object().put("type", "add").put("design", design).put("at", at).finish()
}

pub fn place(piece: Int, x: Offset, y: Offset, facing: Direction = :south) -> Text {
  place_at(piece, Position { x, y, facing })
}

pub fn place_at(piece: Int, at: Position) -> Text {
  json.object().put("type", "place").put("piece", piece).put("at", at).finish()
}

pub fn swap_of(piece: Int, other: Int) -> Text {
  json.object().put("type", "swap").put("piece", piece).put("other", other).finish()
}

pub fn remove(piece: Int) -> Text {
  json.object().put("type", "remove").put("piece", piece).finish()
}

pub fn on(support: Int, x: Offset, y: Offset, facing: Direction = :south) -> Position {
  Position { x, y, facing, on: support }
}

pub fn lifted(x: Offset, y: Offset, lift_cm: Rise) -> Position { Position { x, y, lift_cm } }

// Adds `on_new` to each `at` in this JSON.
pub fn on_new(number: Int, sent: Str) -> Text {
  sent.replace(`"at":{`, "\"at\":\{\"on_new\":{number},")
}

// Where a piece is in the merged plan, or else in the alternative.
pub fn shown_at(reply: Reply, id: Int) -> Position? {
  pieces = if reply.status() == 200 {
    json.decode<RoomView>(reply.json_at("room")).pieces
  } else {
    json.decode<AlternativeView>(reply.json_at("alternative")).pieces
  }

  pieces.first_where(piece => piece.id == id)?.at
}

// The clashes of a batch that was set aside. Each has its problem, its piece and those that
// obstruct it.
pub fn clashes_in(reply: Reply) -> List<Text> {
  expect reply.status() == 201
  json.decode<AlternativeView>(reply.json_at("alternative")).clashes.map(clash => {
    "{clash.problem.name} {clash.piece?.id else 0} {clash.obstructed_by.map(label => label.id)}"
  })
}

pub fn expect_unprocessable(reply: Reply, code: Str) {
  expect reply.status() == 422 and reply.text_at("error") == code
}
