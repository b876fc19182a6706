// How a test starts the real server, on a simulated network, disk and clock, and the tests that
// find each route by themselves. Those of one subject are in src/scenes/.
import json
import server/access_test { Customer }
import server/request_search
import server/scenarios { TestClient, anonymous }
import server/two_worlds
import ./geometry { Direction }
import ./grid { Door, Grid }
import ./piece { Design }
import ./samples { desk, dresser, fridge, microwave }
import ./scenes/dorm { Dorm, log_in, set_up_dorm, sign_up, supply }
import ./scenes/wire { add, add_at, batch, on, on_new, place, place_at, remove, room_json, swap_of }

pub const staff_account: [Str] = ["STAFF_NAME=housing", "STAFF_PASSWORD=housing password"]

pub fn with_server(scenario: fn()) { scenarios.run(main, settings: staff_account, scenario) }

fn empty_room_json(name: Str, wall: Direction) -> Text {
  grid = Grid { ..samples.double, door: Door { ..samples.double.door, wall } }
  json.object().put("name", name).put("grid", grid).finish()
}

// To the tests below, a customer is one room.
fn set_up_customer(name: Str) -> Customer { set_up_around(name, sign_up(name)) }

fn set_up_around(name: Str, ann: TestClient) -> Customer {
  (staff, bo, spare) = (log_in("housing"), sign_up("{name}2"), sign_up("{name}3"))
  path = supply(staff, room_json("{name}'s room"))
  for suffix in ["", "2", "3"] { _ = staff.put("{path}/roommates/{name}{suffix}", "") }

  // In the furnished room, a bed would block a door on either of these walls.
  for wall in [Direction.east, :west] {
    expect staff.post("/rooms", empty_room_json("{name}'s spare room", wall)).status() == 201
  }

  dorm = Dorm { staff, ann, bo, path }
  anns_dresser = Design { ..dresser, name: "{name}'s dresser" }
  expect dorm.send(ann, 1, [add(anns_dresser, 0, 22, :east)]).status() == 200
  expect dorm.send(bo, 2, [swap_of(2, 3), place(5, 35, 22, :west)]).status() == 200
  alternative = dorm.clash(ann, 3, [remove(5), place(3, 31, 0)])
  expect ann.post("{alternative}/adopt", batch(3, [])).status() == 201
  _ = dorm.clash(bo, 1, [swap_of(2, 3)])
  expect dorm.send(bo, 3, [add(dresser, 0, 22, :east)]).status() == 200
  expect dorm.send(bo, 4, [remove(6)]).status() == 200
  overhanging = dorm.clash(ann, 5, [add_at(microwave, on(4, 20, 0))])
  mend = batch(5, [
    place_at(7, on(4, 17, 0)),
    add(fridge, 0, 22, :east),
    on_new(1, add(microwave, 0, 22, :east)),
  ])
  expect ann.post("{overhanging}/adopt", mend).status() == 200
  expect dorm.set_path_width(staff, 5).status() == 200
  Customer {
    people: [ann, bo],
    staff: [staff],
    staff_only: [
      "POST /rooms",
      "DELETE /rooms/:room_id",
      "PUT /rooms/:room_id/path_width",
      "/rooms/:room_id/roommates/*",
    ],
    leavers: [(spare, staff.new_request("DELETE", "{path}/roommates/{name}3", ""))],
  }
}

// When the access test makes up a move, it starts with 73 for each piece and varies one at a time.
// So for its swaps and removals to work, each customer gets a room where a piece 73 was left
// behind. That's done before the set-up, since the test runs out of memory in varying so long a
// batch.
fn with_used_rooms(scenario: fn()) {
  with_server(() => {
    (staff, graduate) = (log_in("housing"), sign_up("graduate"))
    passing = List.filled_by(68, i => "{add(desk, 0, 0)},{remove(5 + i)}")
    for name in access_test.names {
      path = supply(staff, room_json("{name}'s used room"))
      _ = staff.put("{path}/roommates/graduate", "")
      sent = batch(1, passing + [add(dresser, 35, 22, :west)])
      expect graduate.post("{path}/batches", sent).int_at("room.pieces.4.id") == 73
      expect staff.delete("{path}/roommates/graduate").status() == 204
    }

    scenario()
  })
}

fn set_up_in_used_room(name: Str) -> Customer {
  staff = log_in("housing")
  index = access_test.names.find(name) else panic("it's one of the test's names")
  path = "/rooms/{staff.get("/rooms").text_at("rooms.{index}.id")}"
  ann = sign_up(name)
  expect staff.put("{path}/roommates/{name}", "").status() == 204
  expect ann.post("{path}/batches", batch(2, [add(dresser, 0, 22, :east)])).status() == 200
  set_up_around(name, ann)
}

// It notes that no batch worked with an obstacle, nor a new room with `on`, and none should.
test "each route keeps rooms apart" with scenarios {
  set_time_limit(5m)
  access_test.run(with_used_rooms, set_up_in_used_room)
}

test "no sequence of requests breaks a rule" (seed: request_search.Seed) with scenarios {
  set_time_limit(5m)
  request_search.run(with_server, seed, set_up_customer, requests: 250)
}

test "nobody outside the room can tell what Ann has brought" with scenarios {
  set_time_limit(5m)
  two_worlds.run(with_server, worlds => {
    dorm = set_up_dorm()
    outsider = set_up_customer("cy").people[0]
    _ = worlds.secretly(
      owner: dorm.ann,
      outsiders: [outsider, anonymous()],
      () => dorm.send(dorm.ann, 1, [add(dresser, 0, 22, :east)]),
    )
  })
}
