// These tests run the real server on a simulated network, disk and clock.
import json
import random
import tasks
import server/access_test { Customer }
import server/request_search
import server/scenarios { TestClient, anonymous, kill, start }
import server/two_worlds
import ./clash { Clash }
import ./dorm_model { Model, Sending }
import ./geometry { Direction }
import ./grid { Door, Grid, Length }
import ./moves { Move }
import ./piece { Clearance, Design, Owner, Pieces, Position, Rise }
import ./samples {
  adjustable_bed, desk, dresser, fridge, low_dresser, microwave, plain_microwave, wardrobe,
}
import ./scenes/dorm {
  Dorm, log_in, set_up_bedroom, set_up_divided_room, set_up_dorm, sign_up, supply,
}
import ./scenes/wire {
  Supplied, add, add_at, batch, clashes_in, expect_unprocessable, large_room_json, lifted, on,
  on_new, place, place_at, remove, room_json, shown_at, swap_of,
}
import ./views { AlternativeView, ClashView, OwnerView, PieceView }

pub const staff_account: [Str] = ["STAFF_NAME=housing", "STAFF_PASSWORD=housing password"]

pub fn with_server(scenario: fn()) { scenarios.run(main, settings: staff_account, scenario) }

fn empty_room_json(name: Str, wall: Direction) -> Text {
  grid = Grid { ..samples.double, door: Door { ..samples.double.door, wall } }
  json.object().put("name", name).put("grid", grid).finish()
}

fn desk_beneath_bed(lift_cm: Rise) -> List<Text> {
  [place_at(1, lifted(0, 0, lift_cm)), place(2, 4, 0)]
}

test "a bed is raised just enough for a desk beneath it, and a sleeper above" with scenarios {
  with_server(() => {
    dorm = set_up_bedroom()
    expect clashes_in(dorm.send(dorm.ann, 1, desk_beneath_bed(129)))
      == ["clear_space_blocked 2 [1]"]
    expect clashes_in(dorm.send(dorm.ann, 1, desk_beneath_bed(131))) == ["no_room_to_use 1 []"]
    merged = dorm.send(dorm.ann, 1, desk_beneath_bed(130))
    expect merged.json_at("room.pieces.0.at") == `{"x":0,"y":0,"facing":"south","lift_cm":130}`
    expect merged.int_at("room.pieces.0.design.max_lift_cm") == 150
    expect merged.int_at("room.pieces.1.at.lift_cm") == 0
    expect merged.int_at("room.pieces.1.design.max_lift_cm") == 0

    // Its legs reach the floor, where one is in the desk and one in the chair's space.
    expect clashes_in(dorm.send(dorm.ann, 2, [place(2, 0, 0)]))
      == ["overlap 2 [1]", "clear_space_blocked 2 [1]"]
  })
}

test "no piece is raised by more than its design allows" with scenarios {
  with_server(() => {
    dorm = set_up_bedroom()
    for moves in [
      desk_beneath_bed(151),
      [place_at(1, lifted(0, 0, 151)), place(1, 0, 0)],
      [place_at(3, lifted(0, 20, 1))],
      [add_at(adjustable_bed, lifted(10, 12, 151))],
    ] {
      expect_unprocessable(dorm.send(dorm.ann, 1, moves), "too_high")
    }

    expect dorm.ann.get(dorm.path).int_at("version") == 1 and dorm.authors() == []

    high = Supplied { design: adjustable_bed, at: lifted(0, 0, 151) }
    for room in [large_room_json(furniture: [high]), large_room_json(built_in: [high])] {
      expect_unprocessable(dorm.staff.post("/rooms", room), "too_high")
      supplied = dorm.staff.post("/rooms", room.replace("151", "130"))
      expect supplied.int_at("pieces.0.at.lift_cm") == 130
    }
  })
}

test "only a bed with legs can have a lift, of up to 10 m" with scenarios {
  with_server(() => {
    dorm = set_up_bedroom()
    for move in [
      add(low_dresser, 10, 20).replace(`"max_lift_cm":0`, `"max_lift_cm":10`),
      add(adjustable_bed, 10, 12).replace(`"leg_width":1`, `"leg_width":0`),
      add(adjustable_bed, 10, 12).replace(`"max_lift_cm":150`, `"max_lift_cm":1001`),
      place(1, 0, 0).replace(`"lift_cm":0`, `"lift_cm":1001`),
      place(1, 0, 0).replace(`"lift_cm":0`, `"lift_cm":-1`),
    ] {
      expect dorm.send(dorm.ann, 1, [move]).status() == 400
    }

    clear = Clearance { front: 1, above_cm: 1_000 }
    tallest = Design { ..adjustable_bed, height_cm: 1_000, clear, max_lift_cm: 1_000 }
    expect clashes_in(dorm.send(dorm.ann, 1, [add_at(tallest, lifted(10, 12, 1_000))]))
      == ["outside_room 5 []", "no_room_to_use 5 []"]
  })
}

test "raising a bed is a move, which a swap keeps and a place undoes" with scenarios {
  with_server(() => {
    dorm = set_up_bedroom()
    expect dorm.send(dorm.ann, 1, [place_at(1, lifted(0, 0, 100))]).status() == 200
    expect clashes_in(dorm.send(dorm.bo, 1, [place(1, 0, 5)])) == ["moved_meanwhile 1 []"]

    swapped = dorm.send(dorm.bo, 2, [swap_of(1, 2)])
    expect swapped.status() == 200
    expect shown_at(swapped, 1) == lifted(25, 0, 100) and shown_at(swapped, 2) == lifted(0, 0, 0)
    lowered = dorm.send(dorm.bo, 3, [`{"type":"place","piece":1,"at":{"x":25,"y":0}}`])
    expect lowered.int_at("room.pieces.0.at.lift_cm") == 0
  })
}

test "my alternative stays if a roommate adopts it with another lift" with scenarios {
  with_server(() => {
    dorm = set_up_bedroom()
    alternative = dorm.clash(dorm.bo, 1, desk_beneath_bed(129))
    adopted = dorm.ann.post("{alternative}/adopt", batch(1, [place_at(1, lifted(0, 0, 130))]))
    expect adopted.status() == 200 and dorm.authors() == ["bo"]
  })
}

// Ann's microwave is piece 5, on dresser 3, in version 2.
fn set_up_microwave() -> Dorm {
  dorm = set_up_bedroom()
  added = dorm.send(dorm.ann, 1, [add_at(microwave, on(3, 1, 20))])
  expect added.json_at("added") == "[5]" and added.int_at("room.version") == 2
  dorm
}

test "a microwave stands on a dresser, and is reached when that is" with scenarios {
  with_server(() => {
    dorm = set_up_microwave()
    room = dorm.bo.get(dorm.path)
    expect room.json_at("pieces.4.at") == `{"x":1,"y":20,"facing":"south","lift_cm":0,"on":3}`
    expect room.json_at("pieces.4.route") == room.json_at("pieces.2.route")

    // It isn't blamed, or cut off, when its support is.
    barrier = add(Design { ..wardrobe, width: 36, depth: 1 }, 9, 0, :east)
    expect clashes_in(dorm.send(dorm.ann, 2, [place(1, 10, 0, :east), barrier]))
      == ["unreachable 3 [6]"]

    floored = dorm.send(dorm.bo, 2, [place(5, 10, 20)])
    expect floored.json_at("room.pieces.4.at") == `{"x":10,"y":20,"facing":"south","lift_cm":0}`
  })
}

test "a piece isn't supported by an edge, a bed, a stacked piece or itself" with scenarios {
  with_server(() => {
    dorm = set_up_microwave()
    kettle = Design { name: "kettle", kind: :furniture, width: 2, depth: 2, height_cm: 25 }
    for (move, clash) in [
      (place_at(5, on(3, 4, 20)), "unsupported 5 [3]"),
      (place_at(5, on(1, 1, 0)), "unsupported 5 [1]"),
      (add_at(kettle, on(5, 1, 20)), "unsupported 6 [5]"),
      (add_at(Design { ..kettle, kind: :bed }, on(4, 35, 20)), "unsupported 7 [4]"),
      (place_at(5, on(5, 1, 20)), "unsupported 5 [5]"),
      (place_at(5, on(3, 99, 99)), "unsupported 5 [3]"),
    ] {
      expect clashes_in(dorm.send(dorm.ann, 2, [move])) == [clash]
    }
  })
}

test "a support has to have existed, so a new room has none" with scenarios {
  with_server(() => {
    dorm = set_up_microwave()
    for move in [
      place_at(5, on(99, 1, 20)),
      place_at(5, on(0, 1, 20)),
      add_at(microwave, on(7, 1, 20)),
    ] {
      expect_unprocessable(dorm.send(dorm.ann, 2, [move]), "no_such_piece")
    }

    expect dorm.authors() == []
    together = [add_at(microwave, on(7, 10, 20)), add(low_dresser, 10, 20)]
    expect dorm.send(dorm.ann, 2, together).json_at("room.pieces.5.at.on") == "7"

    stack: List<Supplied> = [
      Supplied { design: low_dresser, at: Position { x: 0, y: 20 } },
      Supplied { design: microwave, at: on(1, 1, 20) },
    ]

    expect dorm.staff.post("/rooms", large_room_json(furniture: stack)).status() == 400
    expect dorm.staff.post("/rooms", large_room_json(built_in: stack)).status() == 400
  })
}

test "a swap trades supports" with scenarios {
  with_server(() => {
    dorm = set_up_microwave()
    swapped = dorm.send(dorm.bo, 2, [add(microwave, 10, 20), swap_of(5, 6)])
    expect swapped.status() == 200
    expect shown_at(swapped, 5) == Position { x: 10, y: 20 }
      and shown_at(swapped, 6) == on(3, 1, 20)
  })
}

test "removing a support removes nothing else" with scenarios {
  with_server(() => {
    dorm = set_up_bedroom()
    expect dorm.send(dorm.ann, 1, [add(fridge, 10, 20)]).status() == 200
    expect dorm.send(dorm.bo, 2, [add_at(microwave, on(5, 10, 20))]).status() == 200
    expect clashes_in(dorm.send(dorm.ann, 3, [remove(5)])) == ["unsupported 6 []"]
    expect dorm.send(dorm.ann, 3, [remove(5), remove(6)]).status() == 403

    merged = dorm.send(dorm.ann, 3, [remove(5), place_at(6, on(4, 36, 20))])
    expect merged.text_at("room.pieces.4.roommate") == "bo" and shown_at(merged, 6) == on(4, 36, 20)
  })
}

test "a microwave comes along when its dresser is turned or swapped" with scenarios {
  with_server(() => {
    dorm = set_up_microwave()
    turned = dorm.send(dorm.bo, 2, [place(3, 0, 14, :east)])
    expect turned.status() == 200 and shown_at(turned, 5) == on(3, 0, 16, :east)

    swapped = dorm.send(dorm.bo, 3, [swap_of(3, 4)])
    expect swapped.status() == 200 and shown_at(swapped, 3) == Position { x: 35, y: 20 }
    expect shown_at(swapped, 5) == on(3, 36, 20)
    expect swapped.text_at("room.pieces.4.roommate") == "ann"

    kill()
    start([])
    expect_unprocessable(dorm.send(dorm.bo, 4, [place(3, 99, 20)]), "carried_too_far")
    expect dorm.ann.get(dorm.path).body == swapped.json_at("room") and dorm.authors() == []
  })
}

test "a microwave has to fit beneath a raised bed along with its dresser" with scenarios {
  with_server(() => {
    dorm = set_up_microwave()
    low = dorm.send(dorm.bo, 2, [place_at(1, lifted(0, 0, 109)), place(3, 4, 0)])
    expect clashes_in(low) == ["overlap 5 [1]", "clear_space_blocked 5 [1]"]
    expect shown_at(low, 5) == on(3, 5, 0)
    expect dorm.send(dorm.bo, 2, [place_at(1, lifted(0, 0, 110)), place(3, 4, 0)]).status() == 200
  })
}

test "carrying a piece that I hadn't seen is a clash" with scenarios {
  with_server(() => {
    dorm = set_up_microwave()
    unseen = dorm.send(dorm.bo, 1, [place(3, 10, 20)])
    expect clashes_in(unseen) == ["moved_meanwhile 5 []"] and shown_at(unseen, 5) == on(3, 11, 20)

    alternative = dorm.alternative_in(unseen)
    adopted = dorm.bo.post("{alternative}/adopt", batch(2, [place(3, 12, 20)]))
    expect adopted.status() == 200 and shown_at(adopted, 5) == on(3, 13, 20)

    // Being carried was a move too.
    expect clashes_in(dorm.send(dorm.ann, 2, [remove(5)])) == ["moved_meanwhile 5 []"]
  })
}

test "adopting an alternative carries nothing" with scenarios {
  with_server(() => {
    dorm = set_up_bedroom()
    alternative = dorm.clash(dorm.bo, 1, [place(3, 35, 20)])
    expect dorm.send(dorm.ann, 1, [add_at(microwave, on(3, 1, 20))]).status() == 200
    adopted = dorm.bo.post("{alternative}/adopt", batch(2, [place(4, 20, 14)]))
    expect clashes_in(adopted) == ["unsupported 5 [3]"] and shown_at(adopted, 5) == on(3, 1, 20)
  })
}

test "when one roommate moves a dresser as the other puts something on it, one gets an alternative"
    with scenarios {
  with_server(() => {
    dorm = set_up_bedroom()
    sendings = [(dorm.ann, add_at(microwave, on(3, 1, 20))), (dorm.bo, place(3, 10, 20))]
    statuses = simulate(only: [], () => {
      tasks.map_index(2, i => dorm.send(sendings[i].0, 1, [sendings[i].1]).status())
    })

    expect statuses.sorted() == [200, 201] and dorm.ann.get(dorm.path).int_at("version") == 2
  })
}

test "two new pieces are stacked, whichever ids a roommate has used up" with scenarios {
  with_server(() => {
    dorm = set_up_divided_room()
    expect dorm.send(dorm.bo, 1, [add(fridge, 0, 0)]).json_at("added") == "[4]"
    stacked = dorm.send(dorm.ann, 1, [add(fridge, 35, 0), on_new(1, add(plain_microwave, 35, 0))])
    expect stacked.status() == 200 and stacked.json_at("added") == "[5,6]"
    expect stacked.json_at("room.pieces.4.at")
      == `{"x":35,"y":0,"facing":"south","lift_cm":0,"on":5}`

    // Only adds are counted, and a place may have it too.
    moved = dorm.send(dorm.bo, 2, [on_new(1, place(6, 28, 0)), swap_of(3, 3), add(fridge, 28, 0)])
    expect moved.status() == 200 and shown_at(moved, 6) == on(7, 28, 0)
  })
}

test "on_new may name a later add, or its own" with scenarios {
  with_server(() => {
    dorm = set_up_divided_room()
    stacked = dorm.send(dorm.ann, 1, [on_new(2, add(plain_microwave, 35, 0)), add(fridge, 35, 0)])
    expect stacked.status() == 200 and shown_at(stacked, 4) == on(5, 35, 0)
    expect clashes_in(dorm.send(dorm.ann, 2, [on_new(1, add(fridge, 28, 0))]))
      == ["unsupported 6 [6]"]
  })
}

test "an on_new that makes no sense is refused" with scenarios {
  with_server(() => {
    dorm = set_up_divided_room()
    (first, second) = (add(fridge, 35, 0), add(plain_microwave, 35, 0))
    for moves in [
      [first, on_new(3, second)],
      [first, on_new(Int.max_value(), second)],
      [swap_of(3, 3), on_new(1, place(3, 35, 0))],
    ] {
      expect_unprocessable(dorm.send(dorm.ann, 1, moves), "no_such_piece")
    }

    for move in [
      on_new(0, second),
      on_new(-1, second),
      on_new(1, add_at(plain_microwave, on(3, 35, 0))),
      on_new(1, place_at(3, on(3, 35, 0))),
    ] {
      expect dorm.send(dorm.ann, 1, [first, move]).status() == 400
    }

    expect dorm.shown().version == 1 and dorm.authors() == []
    expect dorm.send(dorm.ann, 1, [first]).json_at("added") == "[4]"

    piece = Supplied { design: fridge, at: Position { x: 35, y: 0 } }
    for room in [large_room_json(furniture: [piece]), large_room_json(built_in: [piece])] {
      expect dorm.staff.post("/rooms", on_new(1, room)).status() == 400
    }
  })
}

test "on_new doesn't count an adopted alternative's pieces" with scenarios {
  with_server(() => {
    dorm = set_up_divided_room()
    alternative = dorm.clash(dorm.ann, 1, [add(fridge, 0, 0)])
    chest = Design { name: "chest", kind: :furniture, width: 5, depth: 5, height_cm: 50 }
    mend = [place(4, 35, 0), add(chest, 40, 0), on_new(1, add(plain_microwave, 40, 0))]
    past = batch(1, [mend[0], on_new(2, mend[1])])
    expect_unprocessable(dorm.ann.post("{alternative}/adopt", past), "no_such_piece")

    adopted = dorm.ann.post("{alternative}/adopt", batch(1, mend))
    expect adopted.status() == 200 and adopted.text_at("room.pieces.4.design.name") == "chest"
    expect shown_at(adopted, 6) == on(5, 40, 0)
  })
}

fn Model.room_json(self) -> Text {
  json.object()
    .put("name", "Elm 12")
    .put("grid", @grid)
    .put("built_in", supplied_by(:building, @latest()))
    .put("furniture", supplied_by(:housing, @latest()))
    .finish()
}

fn supplied_by(owner: Owner, pieces: Pieces) -> List<Supplied> {
  pieces.values()
    .filter(piece => piece.owner == owner)
    .map(piece => Supplied { design: piece.design, at: piece.at })
}

fn move_json(move: Move) -> Text {
  match move {
    :add(_, piece) => add_at(piece.design, piece.at)
    :place(id, at) | :carry(id, at) => place_at(id, at)
    :swap(a, b) => swap_of(a, b)
    :remove(id) => remove(id)
  }
}

// A student can't know the ids that their new pieces will get, so those go by `on_new`.
fn moves_json(moves: [Move]) -> List<Text> {
  added = moves.filter_map(move => if move is :add(id, _) { some(id) } else { none })
  moves.map(move => {
    support = move.support() else return move_json(move)
    index = added.find(support) else return move_json(move)
    move_json(move).replace("\"on\":{support}", "\"on_new\":{index + 1}")
  })
}

fn Model.expect_shown(self, shown: [PieceView], pieces: Pieces) {
  expect shown.map(view => view.id).sorted() == pieces.keys().sorted()
  for view in shown {
    piece = pieces[view.id]
    owner: (OwnerView, Text?) = match piece.owner {
      :building => (:building, none)
      :housing => (:housing, none)
      :student(name) => if @roommates.has(name) { (:roommate, name) } else { (:left_behind, none) }
    }

    expect view.design == piece.design and view.at == piece.at
    expect (view.owner, view.roommate) == owner
  }
}

// Sends the batch to both. `ids` has the server's id for each alternative that there has been.
fn Model.send_to_both(
  edit self,
  dorm: Dorm,
  client: TestClient,
  sending: Sending,
  edit ids: List<Text>,
) {
  target = match sending.adopting {
    none => "{dorm.path}/batches"
    some(kept) => "{dorm.path}/alternatives/{ids[kept.number - 1]}/adopt"
  }

  reply = client.post(target, batch(sending.base_version, moves_json(sending.moves)))
  match @send(sending) {
    :refused(code) => {
      expect reply.status() == match code {
        "bad_request" => 400
        "piece_removed" => 409
        "too_high" => 422
        else => 403
      }

      expect reply.text_at("error") == code
    }
    :merged => expect reply.status() == 200 and reply.json_at("room") == client.get(dorm.path).body
    :set_aside(pieces, clashes) => {
      expect reply.status() == 201
      shown = json.decode<AlternativeView>(reply.json_at("alternative"))
      ids.push(shown.id)
      @expect_shown(shown.pieces, pieces)
      expect shown.version == @history.size
      expect clashes == summary_of(shown.clashes)
    }
  }
}

fn summary_of(shown: [ClashView]) -> List<Text> {
  dorm_model.summary(shown.map(view => Clash {
    problem: view.problem,
    piece: view.piece?.id,
    obstructed_by: view.obstructed_by.map(label => label.id),
  }))
}

fn Model.set_width_in_both(edit self, dorm: Dorm, path_width: Length) {
  reply = dorm.set_path_width(dorm.staff, path_width)
  match @set_path_width(path_width) {
    :set => expect reply.status() == 200 and reply.body == dorm.staff.get(dorm.path).body
    :too_wide => expect reply.status() == 400
    :cuts_off(clashes) => {
      expect_unprocessable(reply, "unusable_room")
      expect clashes == summary_of(json.decode<List<ClashView>>(reply.json_at("clashes")))
    }
  }
}

data Listed { id: Text, author: Text }
data Listing is json.Json { alternatives: List<Listed> }

test "the server agrees with a plain model of a room, across crashes" (seed: u32) with scenarios {
  set_time_limit(5m)
  with_server(() => {
    var rng = random.new(seed), ids = List<Text>()
    var model = dorm_model.random_model(edit rng)
    dorm = set_up_dorm(model.room_json())
    clients =
      Map<Text, TestClient>.of_pairs([("ann", dorm.ann), ("bo", dorm.bo), ("cy", sign_up("cy"))])
    expect dorm.move_in("cy").status() == 204

    for _ in 0..46 {
      match model.random_step(edit rng) {
        :send(sending) => model.send_to_both(dorm, clients[sending.author], sending, edit ids)
        :set_path_width(path_width) => model.set_width_in_both(dorm, path_width)
        :move_in(name) => {
          expect dorm.move_in(name).status() == 204
          model.move_in(name)
        }
        :move_out(name) => {
          expected = if model.move_out(name) { 204 } else { 404 }
          expect dorm.move_out(name).status() == expected
          expect clients[name].get(dorm.path).status() == 404
        }
      }

      if rng.below(20) == 0 {
        kill()
        start([])
      }

      room = dorm.shown()
      expect room.version == model.history.size and room.grid == model.grid
      expect room.roommates == model.roommates
      model.expect_shown(room.pieces, model.latest())
      for view in room.pieces {
        support = view.at.on else continue
        expect view.route is not none
          and view.route == room.pieces.first_where(other => other.id == support)?.route
      }

      expect json.decode<Listing>(dorm.staff.get("{dorm.path}/alternatives").body).alternatives
        == model.alternatives.map(kept => Listed { id: ids[kept.number - 1], author: kept.author })
    }
  })
}

// A customer is one room. The next tests find each route by themselves.
fn set_up_customer(name: Str) -> Customer { set_up_around(name, sign_up(name)) }

fn set_up_around(name: Str, ann: TestClient) -> Customer {
  (staff, bo, spare) = (log_in("housing"), sign_up("{name}2"), sign_up("{name}3"))
  path = supply(staff, room_json("{name}'s room"))
  for suffix in ["", "2", "3"] { _ = staff.put("{path}/roommates/{name}{suffix}", "") }

  // In the furnished room, a bed would block a door on either of these walls.
  for wall in [Direction.east, :west] {
    expect staff.post("/rooms", empty_room_json("{name}'s spare room", wall)).status() == 201
  }

  dorm = Dorm { staff, ann, bo, path }
  anns_dresser = Design { ..dresser, name: "{name}'s dresser" }
  expect dorm.send(ann, 1, [add(anns_dresser, 0, 22, :east)]).status() == 200
  expect dorm.send(bo, 2, [swap_of(2, 3), place(5, 35, 22, :west)]).status() == 200
  alternative = dorm.clash(ann, 3, [remove(5), place(3, 31, 0)])
  expect ann.post("{alternative}/adopt", batch(3, [])).status() == 201
  _ = dorm.clash(bo, 1, [swap_of(2, 3)])
  expect dorm.send(bo, 3, [add(dresser, 0, 22, :east)]).status() == 200
  expect dorm.send(bo, 4, [remove(6)]).status() == 200
  overhanging = dorm.clash(ann, 5, [add_at(microwave, on(4, 20, 0))])
  mend = batch(5, [
    place_at(7, on(4, 17, 0)),
    add(fridge, 0, 22, :east),
    on_new(1, add(microwave, 0, 22, :east)),
  ])
  expect ann.post("{overhanging}/adopt", mend).status() == 200
  expect dorm.set_path_width(staff, 5).status() == 200
  Customer {
    people: [ann, bo],
    staff: [staff],
    staff_only: [
      "POST /rooms",
      "DELETE /rooms/:room_id",
      "PUT /rooms/:room_id/path_width",
      "/rooms/:room_id/roommates/*",
    ],
    leavers: [(spare, staff.new_request("DELETE", "{path}/roommates/{name}3", ""))],
  }
}

// When the access test makes up a move, it starts with 73 for each piece and varies one at a time.
// So for its swaps and removals to work, each customer gets a room where a piece 73 was left
// behind. That's done before the set-up, since the test runs out of memory in varying so long a
// batch.
fn with_used_rooms(scenario: fn()) {
  with_server(() => {
    (staff, graduate) = (log_in("housing"), sign_up("graduate"))
    passing = List.filled_by(68, i => "{add(desk, 0, 0)},{remove(5 + i)}")
    for name in access_test.names {
      path = supply(staff, room_json("{name}'s used room"))
      _ = staff.put("{path}/roommates/graduate", "")
      sent = batch(1, passing + [add(dresser, 35, 22, :west)])
      expect graduate.post("{path}/batches", sent).int_at("room.pieces.4.id") == 73
      expect staff.delete("{path}/roommates/graduate").status() == 204
    }

    scenario()
  })
}

fn set_up_in_used_room(name: Str) -> Customer {
  staff = log_in("housing")
  index = access_test.names.find(name) else panic("it's one of the test's names")
  path = "/rooms/{staff.get("/rooms").text_at("rooms.{index}.id")}"
  ann = sign_up(name)
  expect staff.put("{path}/roommates/{name}", "").status() == 204
  expect ann.post("{path}/batches", batch(2, [add(dresser, 0, 22, :east)])).status() == 200
  set_up_around(name, ann)
}

// It notes that no batch worked with an obstacle, nor a new room with `on`, and none should.
test "each route keeps rooms apart" with scenarios {
  set_time_limit(5m)
  access_test.run(with_used_rooms, set_up_in_used_room)
}

test "no sequence of requests breaks a rule" (seed: request_search.Seed) with scenarios {
  set_time_limit(5m)
  request_search.run(with_server, seed, set_up_customer, requests: 250)
}

test "nobody outside the room can tell what Ann has brought" with scenarios {
  set_time_limit(5m)
  two_worlds.run(with_server, worlds => {
    dorm = set_up_dorm()
    outsider = set_up_customer("cy").people[0]
    _ = worlds.secretly(
      owner: dorm.ann,
      outsiders: [outsider, anonymous()],
      () => dorm.send(dorm.ann, 1, [add(dresser, 0, 22, :east)]),
    )
  })
}
