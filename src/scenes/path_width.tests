// Changing a room's path width.
import tasks
import server/scenarios { anonymous, kill, start }
import ../grid { Grid }
import ../main { with_server }
import ../samples { bed, dresser, plain_microwave }
import ./dorm { Dorm, set_up_divided_room, sign_up }
import ./wire { add_at, batch, clashes_in, expect_unprocessable, on, place }

test "staff change a room's path width, and nothing else in it" with scenarios {
  with_server(() => {
    dorm = set_up_divided_room()
    before = dorm.shown()
    changed = dorm.set_path_width(dorm.staff, 8)
    expect changed.status() == 200 and changed.body == dorm.staff.get(dorm.path).body

    after = dorm.shown()
    expect after.version == 2 and after.grid == Grid { ..before.grid, path_width: 8 }
    expect after.pieces.map(piece => piece.at) == before.pieces.map(piece => piece.at)
    expect changed.int_at("pieces.1.route.0.y") == 36 - 8  // A wider person is in the doorway.

    again = dorm.set_path_width(dorm.staff, 8)
    expect again.status() == 200 and again.body == changed.body

    kill()
    start([])
    expect dorm.ann.get(dorm.path).body == changed.body
  })
}

test "a batch from before a new path width goes by it, and finds no piece moved" with scenarios {
  with_server(() => {
    dorm = set_up_divided_room()
    expect dorm.set_path_width(dorm.staff, 8).status() == 200
    expect clashes_in(dorm.send(dorm.ann, 1, [place(3, 30, 15)])) == ["unreachable 2 [3]"]
    expect dorm.send(dorm.ann, 1, [place(3, 0, 22)]).int_at("room.version") == 3
  })
}

test "an alternative shows what it did, and is adopted by the new path width" with scenarios {
  with_server(() => {
    dorm = set_up_divided_room()
    clashed = dorm.send(dorm.ann, 1, [place(3, 32, 15)])
    expect clashes_in(clashed) == ["unreachable 2 [3]"]
      and clashed.int_at("alternative.version") == 1
    expect dorm.set_path_width(dorm.staff, 5).status() == 200

    alternative = dorm.alternative_in(clashed)
    expect dorm.ann.get("{dorm.path}/alternatives").int_at("alternatives.0.version") == 1
    expect dorm.ann.get(alternative).body == clashed.json_at("alternative")
    expect dorm.ann.post("{alternative}/adopt", batch(1, [])).int_at("room.version") == 3
  })
}

test "a new path width doesn't make the room forget when a piece moved" with scenarios {
  with_server(() => {
    dorm = set_up_divided_room()
    expect dorm.send(dorm.ann, 1, [place(3, 0, 22)]).status() == 200
    expect dorm.set_path_width(dorm.staff, 7).int_at("version") == 3
    expect clashes_in(dorm.send(dorm.bo, 1, [place(3, 5, 22)])) == ["moved_meanwhile 3 []"]
    expect dorm.send(dorm.bo, 2, [place(3, 5, 22)]).int_at("room.version") == 4
  })
}

test "a microwave keeps its owner and its support under a new path width" with scenarios {
  with_server(() => {
    dorm = set_up_divided_room()
    expect dorm.send(dorm.ann, 1, [add_at(plain_microwave, on(3, 1, 20))]).status() == 200
    changed = dorm.set_path_width(dorm.staff, 9)
    expect changed.int_at("version") == 3 and changed.text_at("pieces.3.roommate") == "ann"
    expect dorm.shown().pieces[3].at == on(3, 1, 20)
    expect changed.json_at("pieces.3.route") == changed.json_at("pieces.2.route")
  })
}

test "a path width that makes no sense is refused" with scenarios {
  with_server(() => {
    dorm = set_up_divided_room()
    before = dorm.staff.get(dorm.path).body
    for body in [
      `{"path_width": 0}`,
      `{"path_width": 10}`,
      `{}`,
      `{"path_width": 7, "width": 50}`,
      `{"path_width": -1}`,
      `{"path_width": 101}`,
      `{"path_width": 7.5}`,
      `{"path_width": "7"}`,
      `{"path_width": null}`,
      `7`,
      "",
    ] {
      expect dorm.staff.put("{dorm.path}/path_width", body).status() == 400
    }

    expect dorm.staff.get(dorm.path).body == before
  })
}

test "only staff set a path width, whether or not anyone lives there" with scenarios {
  with_server(() => {
    dorm = set_up_divided_room()
    expect dorm.set_path_width(dorm.ann, 7).status() == 403
    expect dorm.set_path_width(sign_up("cy"), 7).status() == 403
    expect dorm.set_path_width(anonymous(), 7).status() == 401
    expect dorm.shown().version == 1

    nowhere = Dorm { ..dorm, path: "/rooms/nowhere" }
    expect nowhere.set_path_width(dorm.staff, 7).status() == 404
    expect nowhere.set_path_width(dorm.ann, 7).status() == 403

    for name in ["ann", "bo"] { _ = dorm.move_out(name) }
    changed = dorm.set_path_width(dorm.staff, 7)
    expect changed.status() == 200 and changed.json_at("roommates") == "[]"
    expect changed.int_at("grid.path_width") == 7
  })
}

test "a path width that would cut off a bed is refused until the roommates make way"
    with scenarios {
  with_server(() => {
    dorm = set_up_divided_room()
    narrowed = dorm.send(dorm.ann, 1, [place(3, 30, 15)])  // That leaves a gap of 7.
    staff = dorm.staff.with_header("idempotency-key", "wider")
    refused = dorm.set_path_width(staff, 8)
    expect_unprocessable(refused, "unusable_room")
    expect refused.json_at("clashes")
      == `[{"problem":"unreachable","piece":{"id":2,"name":"bed"},"obstructed_by":[{"id":3,"name":"dresser"}]}]`
    expect dorm.ann.get(dorm.path).body == narrowed.json_at("room") and dorm.authors() == []

    expect dorm.send(dorm.ann, 2, [place(3, 0, 20)]).status() == 200
    expect dorm.set_path_width(staff, 8).int_at("version") == 4
  })
}

test "when staff widen the path as a roommate narrows a gap, only one goes in" with scenarios {
  with_server(() => {
    dorm = set_up_divided_room()
    statuses = simulate(only: [], () => tasks.map_index(2, i => {
      if i == 0 {
        dorm.set_path_width(dorm.staff, 8).status()
      } else {
        dorm.send(dorm.ann, 1, [place(3, 30, 15)]).status()
      }
    }))

    room = dorm.shown()
    ending = (statuses, room.grid.path_width, room.pieces[2].at.x)
    expect ending == ([200, 201], 8, 0) or ending == ([422, 200], 6, 30)
    expect room.version == 2
  })
}
