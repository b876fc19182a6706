// The people and the rooms that scenes start from, and the requests that they send most. A scene
// runs the real server on a simulated network, disk and clock. The other files here have the scenes
// of one subject each.
import json
import server/scenarios { Reply, TestClient, anonymous, as_user }
import ../piece { Design, Position }
import ../samples { adjustable_bed, desk, low_dresser }
import ../views { RoomView }
import ./wire { Supplied, batch, divided_room_json, large_room_json, room_json }

pub fn send_password(path: Str, name: Str) -> Reply {
  anonymous()
    .post(path, json.object().put("name", name).put("password", "{name} password").finish())
}

pub fn sign_up(name: Str) -> TestClient { as_user(name).with_login(send_password("/join", name)) }
pub fn log_in(name: Str) -> TestClient { as_user(name).with_login(send_password("/login", name)) }

// Returns the new room's path.
pub fn supply(staff: TestClient, room: Str) -> Text {
  "/rooms/{staff.post("/rooms", room).text_at("id")}"
}

// Ann and Bo's room, and its path.
pub data Dorm { staff: TestClient, ann: TestClient, bo: TestClient, path: Text }

pub fn set_up_dorm(room: Str = room_json("Elm 12")) -> Dorm {
  (staff, ann, bo) = (log_in("housing"), sign_up("ann"), sign_up("bo"))
  dorm = Dorm { staff, ann, bo, path: supply(staff, room) }
  for name in ["ann", "bo"] { expect dorm.move_in(name).status() == 204 }
  dorm
}

// Housing supplies a bed that can be raised as piece 1, a desk as 2, and dressers as 3 and 4.
pub fn set_up_bedroom() -> Dorm {
  set_up_dorm(large_room_json([
    Supplied { design: adjustable_bed, at: Position { x: 0, y: 0 } },
    Supplied { design: Design { ..desk, width: 11 }, at: Position { x: 25, y: 0 } },
    Supplied { design: low_dresser, at: Position { x: 0, y: 20 } },
    Supplied { design: low_dresser, at: Position { x: 35, y: 20 } },
  ]))
}

pub fn set_up_divided_room() -> Dorm { set_up_dorm(divided_room_json()) }

// Another room, for the same people.
pub fn Dorm.another(self, room: Str, roommates: [Str]) -> Dorm {
  other = Dorm { ..self, path: supply(@staff, room) }
  for name in roommates { expect other.move_in(name).status() == 204 }
  other
}

pub fn Dorm.move_in(self, name: Str) -> Reply { @staff.put("{@path}/roommates/{name}", "") }
pub fn Dorm.move_out(self, name: Str) -> Reply { @staff.delete("{@path}/roommates/{name}") }

pub fn Dorm.send(self, client: TestClient, base_version: Int, moves: [Text]) -> Reply {
  client.post("{@path}/batches", batch(base_version, moves))
}

// Sends a batch that has to clash, and returns its alternative's path.
pub fn Dorm.clash(self, client: TestClient, base_version: Int, moves: [Text]) -> Text {
  @alternative_in(@send(client, base_version, moves))
}

// The path of the alternative that a batch or an adoption became.
pub fn Dorm.alternative_in(self, reply: Reply) -> Text {
  "{@path}/alternatives/{reply.text_at("alternative.id")}"
}

pub fn Dorm.set_path_width(self, client: TestClient, path_width: Int) -> Reply {
  client.put("{@path}/path_width", json.object().put("path_width", path_width).finish())
}

pub fn Dorm.shown(self) -> RoomView { json.decode<RoomView>(@staff.get(@path).body) }

pub fn Dorm.authors(self) -> List<Text> {
  listed = @staff.get("{@path}/alternatives")
  List.filled_by(listed.int_at("alternatives.size"), i => listed.text_at("alternatives.{i}.author"))
}

// A batch that was sent with an idempotency key, and its reply.
pub data Keyed { client: TestClient, path: Text, body: Text, reply: Reply }

pub fn send_keyed(sender: TestClient, key: Str, path: Str, body: Str) -> Keyed {
  client = sender.with_header("idempotency-key", key)
  reply = client.post(path, body)
  expect reply.status() == 200 or reply.status() == 201
  Keyed { client, path, body, reply }
}

// Repeats the request, to see whether the server has kept its reply.
pub fn Keyed.is_kept(self) -> Bool {
  repeat = @client.post(@path, @body)
  is_same = repeat.status() == @reply.status() and repeat.body == @reply.body
  expect is_same or (repeat.status() == 409 and repeat.text_at("error") == "already_done")
  is_same
}
