// Sending batches, and sending them again with an idempotency key.
import tasks
import server/scenarios { Reply, day, wait }
import ../main { with_server }
import ../piece { Design }
import ../samples { bed, desk, dresser, fridge, loft_bed, partition, plain_microwave }
import ./dorm { Dorm, Keyed, send_keyed, set_up_divided_room, set_up_dorm }
import ./wire { add, add_at, batch, lifted, on_new, place, remove, swap_of }

test "each roommate's batch is merged with the other's" with scenarios {
  with_server(() => {
    dorm = set_up_dorm()
    first = dorm.send(dorm.ann, 1, [
      place(4, 22, 0),
      place(2, 0, 10),
      add(loft_bed, 2, 1),
      add(desk, 9, 1),
    ])
    expect first.status() == 200 and first.text_at("outcome") == "merged"
    expect first.json_at("added") == "[5,6]"
    expect dorm.send(dorm.bo, 1, [place(3, 31, 10)]).status() == 200

    room = dorm.ann.get(dorm.path)
    expect room.int_at("version") == 3 and room.int_at("pieces.2.at.y") == 10
    expect room.text_at("pieces.5.design.name") == "desk"
      and room.text_at("pieces.5.roommate") == "ann"
  })
}

test "a clashing batch becomes an alternative that names what's in the way" with scenarios {
  with_server(() => {
    dorm = set_up_dorm()
    expect dorm.send(dorm.ann, 1, [place(2, 0, 12, :east)]).status() == 200
    before = dorm.ann.get(dorm.path).body
    clashed = dorm.send(dorm.bo, 1, [place(3, 20, 12, :east)])
    expect clashed.status() == 201 and clashed.text_at("outcome") == "alternative"
    expect dorm.ann.get(dorm.path).body == before

    kept = dorm.ann.get(dorm.alternative_in(clashed))
    expect kept.body == clashed.json_at("alternative")
    expect kept.text_at("author") == "bo" and kept.int_at("version") == 2
    expect kept.int_at("pieces.1.at.y") == 12 and kept.int_at("pieces.2.at.y") == 12
    expect kept.json_at("clashes")
      == `[{"problem":"unreachable","piece":{"id":4,"name":"dresser"},"obstructed_by":[{"id":2,"name":"bed"},{"id":3,"name":"bed"}]}]`
  })
}

test "a batch that makes no sense is refused" with scenarios {
  with_server(() => {
    dorm = set_up_dorm()
    expect dorm.send(dorm.ann, 1, []).status() == 400
    expect dorm.send(dorm.ann, 1, List.filled(257, swap_of(2, 3))).status() == 400
    expect dorm.send(dorm.ann, 1, [add(partition(2), 12, 0)]).status() == 400
    expect dorm.send(dorm.ann, 1, [place(1, 12, 0)]).text_at("error") == "built_in"
    expect dorm.send(dorm.ann, 1, [remove(2)]).text_at("error") == "not_yours"
    expect dorm.send(dorm.ann, 1, [remove(5)]).text_at("error") == "no_such_piece"
    expect dorm.send(dorm.ann, 2, [swap_of(2, 3)]).text_at("error") == "no_such_version"
    expect dorm.send(dorm.ann, 1, List.filled(61, add(desk, 0, 0))).text_at("error")
      == "too_many_pieces"
  })
}

test "a batch with two faults is refused for the one that's checked first" with scenarios {
  with_server(() => {
    dorm = set_up_divided_room()
    raised_fridge = add_at(fridge, lifted(35, 0, 1))
    refusals = [
      dorm.send(dorm.ann, 1, [remove(2), raised_fridge]),
      dorm.send(dorm.ann, 1, [raised_fridge, remove(2)]),
      dorm.send(dorm.ann, 1, [remove(2), remove(9)]),
      dorm.send(dorm.ann, 2, [remove(9)]),
      dorm.send(dorm.ann, 2, [on_new(2, add(plain_microwave, 35, 0))]),
    ]

    expect refusals.map(reply => "{reply.status()} {reply.text_at("error")}") == [
      "403 not_yours",
      "422 too_high",
      "422 no_such_piece",
      "422 no_such_version",
      "422 no_such_piece",
    ]

    expect dorm.send(dorm.ann, 1, [add(fridge, 35, 0)]).json_at("added") == "[4]"
  })
}

// `simulate` runs a test like this one many times, with the server's tasks in other orders.
test "when both roommates claim the same corner at once, one gets an alternative" with scenarios {
  with_server(() => {
    dorm = set_up_dorm()
    clients = [dorm.ann, dorm.bo]
    statuses = simulate(only: [], () => {
      tasks.map_index(2, i => dorm.send(clients[i], 1, [add(dresser, 0, 22, :east)]).status())
    })

    expect statuses.sorted() == [200, 201]
    expect dorm.ann.get(dorm.path).int_at("pieces.size") == 5 and dorm.authors().size == 1
  })
}

// Ann swaps the beds, while Bo moves the dresser and then sends a batch that clashes.
fn Dorm.send_with_key(self, i: Int) -> Reply {
  (client, move) = [(@ann, swap_of(2, 3)), (@bo, place(4, 18, 0)), (@bo, add(desk, 0, 0))][i]
  @send(client.with_header("idempotency-key", "key-{i}"), 1, [move])
}

test "whatever fails, a swap is whole, an acknowledged batch is kept, and a retry isn't doubled"
    with scenarios {
  set_time_limit(5m)
  with_server(() => {
    dorm = set_up_dorm()
    replies = simulate(() => tasks.map_index(3, i => dorm.send_with_key(i)))

    room = dorm.ann.get(dorm.path)
    beds = (room.int_at("pieces.1.at.x"), room.int_at("pieces.2.at.x"))
    expect beds == (31, 0) or (beds == (0, 31) and replies[0].end is not :status(200))
    if replies[1].end is :status(200) { expect room.int_at("pieces.3.at.x") == 18 }
    if replies[2].end is :status(201) { expect dorm.authors() == ["bo"] }

    expect tasks.map_index(3, i => dorm.send_with_key(i).status()) == [200, 200, 201]
    settled = dorm.ann.get(dorm.path)
    expect settled.int_at("version") == 3 and settled.int_at("pieces.1.at.x") == 31
    expect dorm.authors() == ["bo"]
  })
}

test "someone who has moved out can't see the room by repeating a request" with scenarios {
  with_server(() => {
    dorm = set_up_dorm()
    expect dorm.send_with_key(0).contains("Elm 12")
    _ = dorm.move_out("ann")
    expect not dorm.send_with_key(0).contains("Elm 12")
  })
}

test "the replies to 500 of a student's batches are kept in a day, and none is done twice"
    with scenarios {
  set_time_limit(5m)
  with_server(() => {
    dorm = set_up_dorm()
    batches = "{dorm.path}/batches"
    var alternative = dorm.clash(dorm.bo, 1, [place(3, 0, 0)]), sent = List<Keyed>()
    for version in 1..=255 {
      sent.push(send_keyed(dorm.ann, "swap-{version}", batches, batch(version, [swap_of(2, 3)])))
      heap = batch(version + 1, [place(2, 0, 0), place(3, 0, 0)])
      adopted = send_keyed(dorm.ann, "heap-{version}", "{alternative}/adopt", heap)
      alternative = dorm.alternative_in(adopted.reply)
      sent.push(adopted)
    }

    for i, keyed in sent { expect keyed.is_kept() == (i < 500) }
    expect dorm.ann.get(dorm.path).int_at("version") == 256 and dorm.authors() == ["bo", "ann"]
    expect send_keyed(dorm.bo, "key", batches, batch(256, [swap_of(2, 3)])).is_kept()
    wait(2 * day)
    expect send_keyed(dorm.ann, "key", batches, batch(257, [swap_of(2, 3)])).is_kept()
  })
}

test "a reply is kept if it's within 64 KiB, as a full room's is" with scenarios {
  with_server(() => {
    dorm = set_up_dorm()
    batches = "{dorm.path}/batches"
    box = Design { name: "📦".repeat(60), kind: :furniture, width: 1, depth: 1, height_cm: 30 }
    for count in [1, 10, 20, 30, 60] {
      heap = batch(1, List.filled(count, add(box, 0, 0)))
      heaped = send_keyed(dorm.ann, "heap-{count}", batches, heap)
      expect heaped.is_kept() == (heaped.reply.body.size <= 65_536)
    }

    stack = List.filled_by(60, i => {
      add(Design { ..box, raised_cm: i, height_cm: i + 1, leg_width: 0 }, 0, 25, :east)
    })

    stacked = send_keyed(dorm.ann, "stack", batches, batch(1, stack))
    expect stacked.is_kept() and stacked.reply.int_at("room.pieces.size") == 64
  })
}
