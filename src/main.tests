// These tests run the real server on a simulated network, disk and clock.
import json
import server/scenarios { Reply, TestClient, anonymous, as_user, day, kill, start, wait }
import ./samples

fn with_server(scenario: fn()) {
  scenarios.run(main, settings: ["STAFF_NAME=housing", "STAFF_PASSWORD=housing password"], scenario)
}

fn sign_up(name: Str) -> TestClient {
  as_user(name).with_login(anonymous().post("/join", "name={name}&password={name}+password", :form))
}

fn log_in(name: Str) -> TestClient {
  as_user(name)
    .with_login(anonymous().post("/login", "name={name}&password={name}+password", :form))
}

fn room_json(name: Str) -> Text {
  json.object().put("name", name).put("grid", samples.double).finish()
}

test "only staff can supply a room" with scenarios {
  with_server(() => {
    created = log_in("housing").post("/rooms", room_json("Elm 12"))
    expect created.status() == 201 and created.int_at("grid.door.offset") == 16
    expect sign_up("ann").post("/rooms", room_json("Elm 13")).status() == 403
    expect anonymous().post("/rooms", room_json("Elm 13")).status() == 401
  })
}

test "a grid that makes no sense is refused" with scenarios {
  with_server(() => {
    staff = log_in("housing")
    for (good, bad) in [
      (`"offset":16`, `"offset":33`),
      (`"path_width":6`, `"path_width":9`),
      (`"ceiling_cm":260`, `"ceiling_cm":199`),
      (`"headroom_cm":190`, `"headroom_cm":201`),
      (`"width":40`, `"width":101`),
    ] {
      expect staff.post("/rooms", room_json("Elm 12").replace(good, bad)).status() == 400
    }
  })
}

test "an old session needs the password to delete the account" with scenarios {
  with_server(() => {
    ann = sign_up("ann")
    wait(day)
    expect ann.delete("/me").status() == 403
    expect ann.call("DELETE", "/me", `{"password":"ann password"}`).status() == 204
  })
}
