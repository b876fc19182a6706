// These tests run the real server on a simulated network, disk and clock.
import json
import random
import server/access_test { Customer }
import server/request_search
import server/scenarios { TestClient, anonymous, kill, start }
import server/two_worlds
import ./clash { Clash }
import ./dorm_model { Model, Sending }
import ./geometry { Direction }
import ./grid { Door, Grid, Length }
import ./moves { Move }
import ./piece { Design, Owner, Pieces }
import ./samples { desk, dresser, fridge, microwave }
import ./scenes/dorm { Dorm, log_in, set_up_dorm, sign_up, supply }
import ./scenes/wire {
  Supplied, add, add_at, batch, expect_unprocessable, on, on_new, place, place_at, remove,
  room_json, swap_of,
}
import ./views { AlternativeView, ClashView, OwnerView, PieceView }

pub const staff_account: [Str] = ["STAFF_NAME=housing", "STAFF_PASSWORD=housing password"]

pub fn with_server(scenario: fn()) { scenarios.run(main, settings: staff_account, scenario) }

fn empty_room_json(name: Str, wall: Direction) -> Text {
  grid = Grid { ..samples.double, door: Door { ..samples.double.door, wall } }
  json.object().put("name", name).put("grid", grid).finish()
}

fn Model.room_json(self) -> Text {
  json.object()
    .put("name", "Elm 12")
    .put("grid", @grid)
    .put("built_in", supplied_by(:building, @latest()))
    .put("furniture", supplied_by(:housing, @latest()))
    .finish()
}

fn supplied_by(owner: Owner, pieces: Pieces) -> List<Supplied> {
  pieces.values()
    .filter(piece => piece.owner == owner)
    .map(piece => Supplied { design: piece.design, at: piece.at })
}

fn move_json(move: Move) -> Text {
  match move {
    :add(_, piece) => add_at(piece.design, piece.at)
    :place(id, at) | :carry(id, at) => place_at(id, at)
    :swap(a, b) => swap_of(a, b)
    :remove(id) => remove(id)
  }
}

// A student can't know the ids that their new pieces will get, so those go by `on_new`.
fn moves_json(moves: [Move]) -> List<Text> {
  added = moves.filter_map(move => if move is :add(id, _) { some(id) } else { none })
  moves.map(move => {
    support = move.support() else return move_json(move)
    index = added.find(support) else return move_json(move)
    move_json(move).replace("\"on\":{support}", "\"on_new\":{index + 1}")
  })
}

fn Model.expect_shown(self, shown: [PieceView], pieces: Pieces) {
  expect shown.map(view => view.id).sorted() == pieces.keys().sorted()
  for view in shown {
    piece = pieces[view.id]
    owner: (OwnerView, Text?) = match piece.owner {
      :building => (:building, none)
      :housing => (:housing, none)
      :student(name) => if @roommates.has(name) { (:roommate, name) } else { (:left_behind, none) }
    }

    expect view.design == piece.design and view.at == piece.at
    expect (view.owner, view.roommate) == owner
  }
}

// Sends the batch to both. `ids` has the server's id for each alternative that there has been.
fn Model.send_to_both(
  edit self,
  dorm: Dorm,
  client: TestClient,
  sending: Sending,
  edit ids: List<Text>,
) {
  target = match sending.adopting {
    none => "{dorm.path}/batches"
    some(kept) => "{dorm.path}/alternatives/{ids[kept.number - 1]}/adopt"
  }

  reply = client.post(target, batch(sending.base_version, moves_json(sending.moves)))
  match @send(sending) {
    :refused(code) => {
      expect reply.status() == match code {
        "bad_request" => 400
        "piece_removed" => 409
        "too_high" => 422
        else => 403
      }

      expect reply.text_at("error") == code
    }
    :merged => expect reply.status() == 200 and reply.json_at("room") == client.get(dorm.path).body
    :set_aside(pieces, clashes) => {
      expect reply.status() == 201
      shown = json.decode<AlternativeView>(reply.json_at("alternative"))
      ids.push(shown.id)
      @expect_shown(shown.pieces, pieces)
      expect shown.version == @history.size
      expect clashes == summary_of(shown.clashes)
    }
  }
}

fn summary_of(shown: [ClashView]) -> List<Text> {
  dorm_model.summary(shown.map(view => Clash {
    problem: view.problem,
    piece: view.piece?.id,
    obstructed_by: view.obstructed_by.map(label => label.id),
  }))
}

fn Model.set_width_in_both(edit self, dorm: Dorm, path_width: Length) {
  reply = dorm.set_path_width(dorm.staff, path_width)
  match @set_path_width(path_width) {
    :set => expect reply.status() == 200 and reply.body == dorm.staff.get(dorm.path).body
    :too_wide => expect reply.status() == 400
    :cuts_off(clashes) => {
      expect_unprocessable(reply, "unusable_room")
      expect clashes == summary_of(json.decode<List<ClashView>>(reply.json_at("clashes")))
    }
  }
}

data Listed { id: Text, author: Text }
data Listing is json.Json { alternatives: List<Listed> }

test "the server agrees with a plain model of a room, across crashes" (seed: u32) with scenarios {
  set_time_limit(5m)
  with_server(() => {
    var rng = random.new(seed), ids = List<Text>()
    var model = dorm_model.random_model(edit rng)
    dorm = set_up_dorm(model.room_json())
    clients =
      Map<Text, TestClient>.of_pairs([("ann", dorm.ann), ("bo", dorm.bo), ("cy", sign_up("cy"))])
    expect dorm.move_in("cy").status() == 204

    for _ in 0..46 {
      match model.random_step(edit rng) {
        :send(sending) => model.send_to_both(dorm, clients[sending.author], sending, edit ids)
        :set_path_width(path_width) => model.set_width_in_both(dorm, path_width)
        :move_in(name) => {
          expect dorm.move_in(name).status() == 204
          model.move_in(name)
        }
        :move_out(name) => {
          expected = if model.move_out(name) { 204 } else { 404 }
          expect dorm.move_out(name).status() == expected
          expect clients[name].get(dorm.path).status() == 404
        }
      }

      if rng.below(20) == 0 {
        kill()
        start([])
      }

      room = dorm.shown()
      expect room.version == model.history.size and room.grid == model.grid
      expect room.roommates == model.roommates
      model.expect_shown(room.pieces, model.latest())
      for view in room.pieces {
        support = view.at.on else continue
        expect view.route is not none
          and view.route == room.pieces.first_where(other => other.id == support)?.route
      }

      expect json.decode<Listing>(dorm.staff.get("{dorm.path}/alternatives").body).alternatives
        == model.alternatives.map(kept => Listed { id: ids[kept.number - 1], author: kept.author })
    }
  })
}

// A customer is one room. The next tests find each route by themselves.
fn set_up_customer(name: Str) -> Customer { set_up_around(name, sign_up(name)) }

fn set_up_around(name: Str, ann: TestClient) -> Customer {
  (staff, bo, spare) = (log_in("housing"), sign_up("{name}2"), sign_up("{name}3"))
  path = supply(staff, room_json("{name}'s room"))
  for suffix in ["", "2", "3"] { _ = staff.put("{path}/roommates/{name}{suffix}", "") }

  // In the furnished room, a bed would block a door on either of these walls.
  for wall in [Direction.east, :west] {
    expect staff.post("/rooms", empty_room_json("{name}'s spare room", wall)).status() == 201
  }

  dorm = Dorm { staff, ann, bo, path }
  anns_dresser = Design { ..dresser, name: "{name}'s dresser" }
  expect dorm.send(ann, 1, [add(anns_dresser, 0, 22, :east)]).status() == 200
  expect dorm.send(bo, 2, [swap_of(2, 3), place(5, 35, 22, :west)]).status() == 200
  alternative = dorm.clash(ann, 3, [remove(5), place(3, 31, 0)])
  expect ann.post("{alternative}/adopt", batch(3, [])).status() == 201
  _ = dorm.clash(bo, 1, [swap_of(2, 3)])
  expect dorm.send(bo, 3, [add(dresser, 0, 22, :east)]).status() == 200
  expect dorm.send(bo, 4, [remove(6)]).status() == 200
  overhanging = dorm.clash(ann, 5, [add_at(microwave, on(4, 20, 0))])
  mend = batch(5, [
    place_at(7, on(4, 17, 0)),
    add(fridge, 0, 22, :east),
    on_new(1, add(microwave, 0, 22, :east)),
  ])
  expect ann.post("{overhanging}/adopt", mend).status() == 200
  expect dorm.set_path_width(staff, 5).status() == 200
  Customer {
    people: [ann, bo],
    staff: [staff],
    staff_only: [
      "POST /rooms",
      "DELETE /rooms/:room_id",
      "PUT /rooms/:room_id/path_width",
      "/rooms/:room_id/roommates/*",
    ],
    leavers: [(spare, staff.new_request("DELETE", "{path}/roommates/{name}3", ""))],
  }
}

// When the access test makes up a move, it starts with 73 for each piece and varies one at a time.
// So for its swaps and removals to work, each customer gets a room where a piece 73 was left
// behind. That's done before the set-up, since the test runs out of memory in varying so long a
// batch.
fn with_used_rooms(scenario: fn()) {
  with_server(() => {
    (staff, graduate) = (log_in("housing"), sign_up("graduate"))
    passing = List.filled_by(68, i => "{add(desk, 0, 0)},{remove(5 + i)}")
    for name in access_test.names {
      path = supply(staff, room_json("{name}'s used room"))
      _ = staff.put("{path}/roommates/graduate", "")
      sent = batch(1, passing + [add(dresser, 35, 22, :west)])
      expect graduate.post("{path}/batches", sent).int_at("room.pieces.4.id") == 73
      expect staff.delete("{path}/roommates/graduate").status() == 204
    }

    scenario()
  })
}

fn set_up_in_used_room(name: Str) -> Customer {
  staff = log_in("housing")
  index = access_test.names.find(name) else panic("it's one of the test's names")
  path = "/rooms/{staff.get("/rooms").text_at("rooms.{index}.id")}"
  ann = sign_up(name)
  expect staff.put("{path}/roommates/{name}", "").status() == 204
  expect ann.post("{path}/batches", batch(2, [add(dresser, 0, 22, :east)])).status() == 200
  set_up_around(name, ann)
}

// It notes that no batch worked with an obstacle, nor a new room with `on`, and none should.
test "each route keeps rooms apart" with scenarios {
  set_time_limit(5m)
  access_test.run(with_used_rooms, set_up_in_used_room)
}

test "no sequence of requests breaks a rule" (seed: request_search.Seed) with scenarios {
  set_time_limit(5m)
  request_search.run(with_server, seed, set_up_customer, requests: 250)
}

test "nobody outside the room can tell what Ann has brought" with scenarios {
  set_time_limit(5m)
  two_worlds.run(with_server, worlds => {
    dorm = set_up_dorm()
    outsider = set_up_customer("cy").people[0]
    _ = worlds.secretly(
      owner: dorm.ann,
      outsiders: [outsider, anonymous()],
      () => dorm.send(dorm.ann, 1, [add(dresser, 0, 22, :east)]),
    )
  })
}
