// Supplying, seeing and deleting a room.
import json
import server/scenarios { anonymous, kill, start, wait }
import ../geometry { Direction }
import ../grid { Door, Grid, Swing }
import ../main { with_server }
import ../piece { Position, max_pieces }
import ../samples { bed, fridge }
import ./dorm { Dorm, log_in, set_up_divided_room, set_up_dorm, sign_up }
import ./wire { Supplied, add, divided_room_json, large_room_json, room_json }

test "only staff can supply a room" with scenarios {
  with_server(() => {
    created = log_in("housing").post("/rooms", room_json("Elm 12"))
    expect created.status() == 201 and created.int_at("grid.door.offset") == 16
    expect created.text_at("pieces.0.owner") == "building"
    expect created.text_at("pieces.1.owner") == "housing"
    expect created.json_at("pieces.3.route") == `[{"x":16,"y":24},{"x":16,"y":9}]`
    expect sign_up("ann").post("/rooms", room_json("Elm 13")).status() == 403
    expect anonymous().post("/rooms", room_json("Elm 13")).status() == 401
  })
}

test "a room that makes no sense is refused" with scenarios {
  with_server(() => {
    staff = log_in("housing")
    for (good, bad) in [
      (`"offset":16`, `"offset":33`),
      (`"path_width":6`, `"path_width":9`),
      (`"ceiling_cm":260`, `"ceiling_cm":199`),
      (`"headroom_cm":190`, `"headroom_cm":201`),
      (`"width":40`, `"width":101`),
      (`"kind":"bed"`, `"kind":"obstacle"`),
      (`"raised_cm":0`, `"raised_cm":50`),
      (`"leg_width":1`, `"leg_width":2`),
      (`"from_cm":0`, `"from_cm":50`),
    ] {
      expect staff.post("/rooms", room_json("Elm 12").replace(good, bad)).status() == 400
    }
  })
}

test "a new room and a batch are told the same limit on pieces" with scenarios {
  with_server(() => {
    dorm = set_up_dorm(large_room_json())
    heap = List.filled(max_pieces + 1, Supplied { design: fridge, at: Position { x: 0, y: 0 } })
    supplied = dorm.staff.post("/rooms", large_room_json(furniture: heap))
    sent = dorm.send(dorm.ann, 1, List.filled(max_pieces + 1, add(fridge, 0, 0)))
    expect supplied.status() == 400 and sent.status() == 409
    expect supplied.text_at("message").contains(sent.text_at("message"))
  })
}

test "a door that opens inward can't swing through the opposite wall" with scenarios {
  with_server(() => {
    staff = log_in("housing")
    for wall in Direction.all {
      for (across, opens, status) in [
        (8, Swing.inward, 201),
        (7, :inward, 400),
        (7, :outward, 201),
      ] {
        door = Door { ..samples.double.door, wall, opens }
        (width, depth) = if wall.is_north_or_south() { (40, across) } else { (across, 30) }
        grid = Grid { ..samples.double, width, depth, door }
        sent = json.object().put("name", "Elm 12").put("grid", grid).finish()
        expect staff.post("/rooms", sent).status() == status
      }
    }
  })
}

test "a room has to be usable as it's supplied" with scenarios {
  with_server(() => {
    refused = log_in("housing").post("/rooms", room_json("Elm 12").replace(`"x":31`, `"x":1`))
    expect refused.status() == 422
    expect refused.json_at("clashes")
      == `[{"problem":"overlap","piece":{"id":3,"name":"bed"},"obstructed_by":[{"id":2,"name":"bed"}]}]`
  })
}

test "a room is seen by its roommates and by staff, and survives a crash" with scenarios {
  with_server(() => {
    Dorm { staff, ann, path, .. } = set_up_dorm()
    cy = sign_up("cy")
    _ = staff.post("/rooms", room_json("Elm 13"))
    kill()
    start([])

    expect ann.get(path).json_at("roommates") == `["ann","bo"]`
    expect ann.get(path).body == staff.get(path).body
    expect cy.get(path).status() == 404
    expect [staff, ann, cy].map(client => client.get("/rooms").int_at("rooms.size")) == [2, 1, 0]

    next = staff.get("/rooms?limit=1").text_at("next")
    expect staff.get("/rooms?from={next}").int_at("rooms.size") == 1
  })
}

test "a student's rooms are listed in pages of up to 200" with scenarios {
  with_server(() => {
    dorm = set_up_divided_room()
    others = List.filled_by(2, _ => dorm.another(divided_room_json(), roommates: ["ann"]))
    first = dorm.ann.get("/rooms?limit=2")
    rest = dorm.ann.get("/rooms?limit=2&from={first.text_at("next")}")
    expect first.int_at("rooms.size") == 2 and rest.int_at("rooms.size") == 1
    expect "/rooms/{rest.text_at("rooms.0.id")}" == others[1].path and not rest.contains("next")
    expect [200, 0, 201].map(limit => dorm.ann.get("/rooms?limit={limit}").status())
      == [200, 400, 400]
  })
}

test "a room can be deleted once everyone has moved out or left" with scenarios {
  with_server(() => {
    Dorm { staff, ann, bo, path } = set_up_dorm()
    expect staff.delete("{path}/roommates/ann").status() == 204
    expect ann.get(path).status() == 404
    expect staff.delete(path).text_at("error") == "occupied"

    expect bo.delete("/me").status() == 204
    wait(10m)
    expect staff.delete(path).status() == 204
    expect staff.get(path).status() == 404
  })
}
