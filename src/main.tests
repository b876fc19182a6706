// These tests run the real server on a simulated network, disk and clock.
import json
import server/scenarios { Reply, TestClient, anonymous, as_user, day, kill, start, wait }
import ./piece { Design, Position }
import ./samples { bed, dresser, partition }

fn with_server(scenario: fn()) {
  scenarios.run(main, settings: ["STAFF_NAME=housing", "STAFF_PASSWORD=housing password"], scenario)
}

fn sign_up(name: Str) -> TestClient {
  as_user(name).with_login(anonymous().post("/join", "name={name}&password={name}+password", :form))
}

fn log_in(name: Str) -> TestClient {
  as_user(name)
    .with_login(anonymous().post("/login", "name={name}&password={name}+password", :form))
}

data Supplied is json.Json { design: Design, at: Position }

// Piece 1 is a pillar on the north wall, 2 and 3 are beds along the west and east walls, and 4 is a
// dresser between them.
fn room_json(name: Str) -> Text {
  built_in: List<Supplied> = [Supplied { design: partition(2), at: Position { x: 10, y: 0 } }]
  furniture: List<Supplied> = [
    Supplied { design: bed, at: Position { x: 0, y: 0 } },
    Supplied { design: bed, at: Position { x: 31, y: 0 } },
    Supplied { design: dresser, at: Position { x: 16, y: 0 } },
  ]

  json.object()
    .put("name", name)
    .put("grid", samples.double)
    .put("built_in", built_in)
    .put("furniture", furniture)
    .finish()
}

// Ann and Bo's room, and its path.
data Dorm { staff: TestClient, ann: TestClient, bo: TestClient, path: Text }

fn set_up_dorm() -> Dorm {
  (staff, ann, bo) = (log_in("housing"), sign_up("ann"), sign_up("bo"))
  path = "/rooms/{staff.post("/rooms", room_json("Elm 12")).text_at("id")}"
  for name in ["ann", "bo"] {
    expect staff.put("{path}/roommates/{name}", "").status() == 204
  }

  Dorm { staff, ann, bo, path }
}

test "only staff can supply a room" with scenarios {
  with_server(() => {
    created = log_in("housing").post("/rooms", room_json("Elm 12"))
    expect created.status() == 201 and created.int_at("grid.door.offset") == 16
    expect created.text_at("pieces.0.owner") == "building"
    expect created.text_at("pieces.1.owner") == "housing"
    expect created.json_at("pieces.3.route") == `[{"x":16,"y":24},{"x":16,"y":9}]`
    expect sign_up("ann").post("/rooms", room_json("Elm 13")).status() == 403
    expect anonymous().post("/rooms", room_json("Elm 13")).status() == 401
  })
}

test "a room that makes no sense is refused" with scenarios {
  with_server(() => {
    staff = log_in("housing")
    for (good, bad) in [
      (`"offset":16`, `"offset":33`),
      (`"path_width":6`, `"path_width":9`),
      (`"ceiling_cm":260`, `"ceiling_cm":199`),
      (`"headroom_cm":190`, `"headroom_cm":201`),
      (`"width":40`, `"width":101`),
      (`"kind":"bed"`, `"kind":"obstacle"`),
      (`"raised_cm":0`, `"raised_cm":50`),
      (`"leg_width":1`, `"leg_width":2`),
      (`"from_cm":0`, `"from_cm":50`),
    ] {
      expect staff.post("/rooms", room_json("Elm 12").replace(good, bad)).status() == 400
    }
  })
}

test "a room has to be usable as it's supplied" with scenarios {
  with_server(() => {
    refused = log_in("housing").post("/rooms", room_json("Elm 12").replace(`"x":31`, `"x":1`))
    expect refused.status() == 422
    expect refused.json_at("clashes")
      == `[{"problem":"overlap","piece":{"id":3,"name":"bed"},"obstructed_by":[{"id":2,"name":"bed"}]}]`
  })
}

test "a room is seen by its roommates and by staff, and survives a crash" with scenarios {
  with_server(() => {
    Dorm { staff, ann, path, .. } = set_up_dorm()
    cy = sign_up("cy")
    _ = staff.post("/rooms", room_json("Elm 13"))
    kill()
    start([])

    expect ann.get(path).json_at("roommates") == `["ann","bo"]`
    expect ann.get(path).body == staff.get(path).body
    expect cy.get(path).status() == 404
    expect [staff, ann, cy].map(client => client.get("/rooms").int_at("rooms.size")) == [2, 1, 0]

    next = staff.get("/rooms?limit=1").text_at("next")
    expect staff.get("/rooms?from={next}").int_at("rooms.size") == 1
  })
}

test "staff assign students who have signed up, while there's space" with scenarios {
  with_server(() => {
    Dorm { staff, ann, path, .. } = set_up_dorm()
    expect staff.put("{path}/roommates/nobody", "").status() == 404
    expect staff.put("{path}/roommates/housing", "").text_at("error") == "is_staff"
    expect ann.delete("{path}/roommates/bo").status() == 403
    for number in 3..=17 {
      wait(1h)  // Sign-ups have a rate limit.
      _ = sign_up("student{number}")
      expected = if number <= 16 { 204 } else { 409 }
      expect staff.put("{path}/roommates/student{number}", "").status() == expected
    }

    expect staff.put("{path}/roommates/ann", "").status() == 204
  })
}

test "a room can be deleted once everyone has moved out or left" with scenarios {
  with_server(() => {
    Dorm { staff, ann, bo, path } = set_up_dorm()
    expect staff.delete("{path}/roommates/ann").status() == 204
    expect ann.get(path).status() == 404
    expect staff.delete(path).text_at("error") == "occupied"

    expect bo.delete("/me").status() == 204
    wait(10m)
    expect staff.delete(path).status() == 204
    expect staff.get(path).status() == 404
  })
}

test "an old session needs the password to delete the account" with scenarios {
  with_server(() => {
    ann = sign_up("ann")
    wait(day)
    expect ann.delete("/me").status() == 403
    expect ann.call("DELETE", "/me", `{"password":"ann password"}`).status() == 204
  })
}
