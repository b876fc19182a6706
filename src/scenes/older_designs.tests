// Designs that are no longer accepted, and the pieces with them that rooms already have.
import json
import server/http
import server/members
import server/private_rows { Private }
import server/saved_state
import server/scenarios { Reply, start }
import server/verbs { Verbs }
import ../access
import ../alternative { Alternative }
import ../main { staff_account, with_server }
import ../moves { Move }
import ../piece { Clearance, Design, Piece, Position, Rise }
import ../room { Batch, Clashed }
import ../samples { bed, desk, dresser, partition, plain_microwave, wardrobe }
import ../state { database }
import ./dorm { Dorm, log_in, set_up_dorm }
import ./wire { Supplied, add, add_at, batch, clashes_in, large_room_json, on, place }

// A dresser that's 80 cm high.
fn dresser_clear_from(from_cm: Rise) -> Design {
  Design { ..dresser, height_cm: 80, clear: Clearance { front: 6, from_cm, to_cm: 240 } }
}

fn expect_clear_space_refused(reply: Reply) {
  expect reply.status() == 400
  expect reply.text_at("message").contains("clear.from_cm has to be less than height_cm")
}

test "nobody adds furniture whose clear space in front is all above it" with scenarios {
  with_server(() => {
    dorm = set_up_dorm(large_room_json())
    for from_cm in [200, 80] {
      overhead = add(dresser_clear_from(from_cm), 0, 0)
      expect_clear_space_refused(dorm.send(dorm.ann, 1, [overhead, add(wardrobe, 0, 5)]))
      expect_clear_space_refused(dorm.send(dorm.ann, 1, [overhead]))
    }

    expect dorm.ann.get(dorm.path).int_at("version") == 1 and dorm.authors() == []

    alternative = dorm.clash(dorm.ann, 1, [add(wardrobe, 44, 0)])
    mend = batch(1, [place(1, 0, 5), add(dresser_clear_from(200), 0, 0)])
    expect_clear_space_refused(dorm.ann.post("{alternative}/adopt", mend))
    expect dorm.ann.get(dorm.path).int_at("version") == 1
    expect dorm.ann.get(alternative).status() == 200
  })
}

test "staff can't supply furniture whose clear space in front is all above it" with scenarios {
  with_server(() => {
    staff = log_in("housing")
    for from_cm in [200, 80] {
      piece = Supplied { design: dresser_clear_from(from_cm), at: Position { x: 0, y: 0 } }
      expect_clear_space_refused(staff.post("/rooms", large_room_json(furniture: [piece])))
      expect_clear_space_refused(staff.post("/rooms", large_room_json(built_in: [piece])))
    }

    expect staff.get("/rooms").int_at("rooms.size") == 0
  })
}

test "a clear space that starts just below a dresser's top keeps a wardrobe out" with scenarios {
  with_server(() => {
    dorm = set_up_dorm(large_room_json())
    expect dorm.send(dorm.ann, 1, [add(dresser_clear_from(79), 0, 0)]).status() == 200
    expect dorm.send(dorm.ann, 2, [add(wardrobe, 0, 5)]).json_at("alternative.clashes")
      == `[{"problem":"clear_space_blocked","piece":{"id":1,"name":"dresser"},"obstructed_by":[{"id":2,"name":"wardrobe"}]}]`
  })
}

test "other clear spaces may be overhead" with scenarios {
  with_server(() => {
    overhead = Clearance { front: 3, from_cm: 100, to_cm: 150 }
    radiator = Design { ..partition(4), name: "radiator", height_cm: 60, clear: overhead }
    dorm = set_up_dorm(large_room_json(built_in: [
      Supplied { design: radiator, at: Position { x: 0, y: 30 } },
    ]))

    beside = Clearance { right: 3, from_cm: 50, to_cm: 100 }
    chest = Design { ..dresser, name: "chest", height_cm: 50, clear: beside }
    cabinet = Design {
      name: "cabinet",
      kind: :furniture,
      width: 8,
      depth: 3,
      height_cm: 200,
      raised_cm: 150,
      leg_width: 0,
      clear: Clearance { front: 4, from_cm: 150 },
    }

    sent = dorm.send(dorm.ann, 1, [
      add(chest, 0, 0),
      add(Design { ..bed, width: 20, depth: 10, height_cm: 60, clear: overhead }, 25, 0),
      add(Design { ..desk, width: 11 }, 12, 0),
      add(cabinet, 12, 0),
    ])
    expect sent.status() == 200
  })
}

// No route of the service accepts an older design, so these scenes store one through a back door.
// That's a second server on the same data, which a start with BACK_DOOR=open runs in main's place.
fn with_back_door(scenario: fn()) {
  scenarios.run(main_or_back_door, settings: staff_account, scenario)
}

fn main_or_back_door() -> u8 {
  if Env.get("BACK_DOOR") != "open" { return main.main() }
  serve_back_door() catch _ { return 1 }
  0
}

fn serve_back_door() {
  with saved_state.Store = database.open() {
    http.serve(
      "127.0.0.1",
      8090,
      http.Config {},
      request => members.identify_caller(request, database.members()),
      http.coded_errors,
      router => router.write("POST /rooms/:room_id/older", add_unchecked),
      store: database.upkeep(),
    )
  }
}

data Unchecked is json.Json { pieces: List<Supplied> }

// Adds the pieces in one batch, whatever their designs. If that clashes, it's kept as the
// alternative "older".
fn add_unchecked(caller: http.SignedIn<Text>, room_id: Str, sent: Unchecked) {
  // The store's rules take a piece for an older one if its id was given out in a change before.
  ids = database.change(caller, (stored, tx) => {
    var room = access.room_to_arrange(stored, tx, room_id)
    new_ids = sent.pieces.map(_ => room.new_piece_id())
    stored.save_room(room_id, room)
    new_ids
  })

  moves = List.filled_by(ids.size, i => {
    Supplied { design, at } = sent.pieces[i]
    Move.add(ids[i], Piece { design, at, owner: :student(caller.id) })
  })

  database.change(caller, (stored, tx) => {
    var room = access.room_to_arrange(stored, tx, room_id)
    outcome = room.merge(caller.id, Batch { base_version: room.version, moves }) catch _ {
      panic("it's allowed")
    }

    if outcome is :clashed(Clashed { pieces, clashes }) {
      kept = Alternative { author: caller.id, version: room.version, pieces, moves, clashes }
      stored.alternatives.insert((room_id, "older"), Private(room_id, kept))
    }

    stored.save_room(room_id, room)
  })
}

// Ann adds these pieces, as an earlier version would have let her.
fn Dorm.add_older(self, pieces: List<Supplied>) {
  start(["BACK_DOOR=open"])
  expect @ann.post("{@path}/older", json.encode(Unchecked { pieces })).status() == 204
  start(["BACK_DOOR=shut"])
}

const older_dresser = Supplied { design: dresser_clear_from(200), at: Position { x: 0, y: 0 } }

test "a stored room and alternative with an overhead clear space still work" with scenarios {
  with_back_door(() => {
    dorm = set_up_dorm(large_room_json())
    dorm.add_older([older_dresser, Supplied { design: wardrobe, at: Position { x: 0, y: 5 } }])
    dorm.add_older([older_dresser])  // This one is in the same place, so it's an alternative.

    shown = dorm.bo.get(dorm.path)
    expect shown.int_at("pieces.size") == 2 and shown.int_at("pieces.0.design.clear.from_cm") == 200
    expect clashes_in(dorm.send(dorm.bo, 2, [add_at(plain_microwave, on(1, 0, 0))]))
      == ["unreachable 1 [2]"]
    expect dorm.send(dorm.bo, 2, [place(1, 20, 0)]).status() == 200

    adopted = dorm.ann.post("{dorm.path}/alternatives/older/adopt", batch(3, [place(3, 20, 0)]))
    again = dorm.alternative_in(adopted)
    expect dorm.ann.post("{again}/adopt", batch(3, [place(3, 0, 0)])).int_at("room.pieces.size")
      == 3
  })
}

test "just the wardrobe that walls in a dresser is blamed, if moving it is enough" with scenarios {
  with_back_door(() => {
    at = Position { x: 0, y: 9 }
    radiator = Design { ..partition(8), name: "radiator", height_cm: 40 }
    chest = Design { name: "chest", kind: :furniture, width: 8, depth: 2, height_cm: 40 }
    dorm = set_up_dorm(
      each(
        large_room_json(built_in: [Supplied { design: radiator, at }]),
        large_room_json(furniture: [Supplied { design: chest, at }]),
      )
    )

    // The dresser is piece 2, and the wardrobe is 3.
    narrow = Design { ..wardrobe, width: 3, depth: 8 }
    dorm.add_older([
      older_dresser,
      Supplied { design: narrow, at: Position { x: 0, y: 5, facing: :east } },
    ])

    clashed = dorm.send(dorm.ann, 2, [add_at(plain_microwave, on(2, 1, 0))])
    expect clashes_in(clashed) == ["unreachable 2 [3]"]
    alternative = dorm.alternative_in(clashed)
    expect dorm.ann.post("{alternative}/adopt", batch(2, [place(3, 30, 0)])).status() == 200
  })
}
