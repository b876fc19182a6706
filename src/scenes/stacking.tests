// Standing one piece on another, and carrying it along.
import tasks
import server/scenarios { kill, start }
import ../main { with_server }
import ../piece { Design, Position }
import ../samples { fridge, low_dresser, microwave, plain_microwave, wardrobe }
import ./dorm { Dorm, set_up_bedroom, set_up_divided_room }
import ./wire {
  Supplied, add, add_at, batch, clashes_in, expect_unprocessable, large_room_json, lifted, on,
  on_new, place, place_at, remove, shown_at, swap_of,
}

// Ann's microwave is piece 5, on dresser 3, in version 2.
fn set_up_microwave() -> Dorm {
  dorm = set_up_bedroom()
  added = dorm.send(dorm.ann, 1, [add_at(microwave, on(3, 1, 20))])
  expect added.json_at("added") == "[5]" and added.int_at("room.version") == 2
  dorm
}

test "a microwave stands on a dresser, and is reached when that is" with scenarios {
  with_server(() => {
    dorm = set_up_microwave()
    room = dorm.bo.get(dorm.path)
    expect room.json_at("pieces.4.at") == `{"x":1,"y":20,"facing":"south","lift_cm":0,"on":3}`
    expect room.json_at("pieces.4.route") == room.json_at("pieces.2.route")

    // It isn't blamed, or cut off, when its support is.
    barrier = add(Design { ..wardrobe, width: 36, depth: 1 }, 9, 0, :east)
    expect clashes_in(dorm.send(dorm.ann, 2, [place(1, 10, 0, :east), barrier]))
      == ["unreachable 3 [6]"]

    floored = dorm.send(dorm.bo, 2, [place(5, 10, 20)])
    expect floored.json_at("room.pieces.4.at") == `{"x":10,"y":20,"facing":"south","lift_cm":0}`
  })
}

test "a piece isn't supported by an edge, a bed, a stacked piece or itself" with scenarios {
  with_server(() => {
    dorm = set_up_microwave()
    kettle = Design { name: "kettle", kind: :furniture, width: 2, depth: 2, height_cm: 25 }
    for (move, clash) in [
      (place_at(5, on(3, 4, 20)), "unsupported 5 [3]"),
      (place_at(5, on(1, 1, 0)), "unsupported 5 [1]"),
      (add_at(kettle, on(5, 1, 20)), "unsupported 6 [5]"),
      (add_at(Design { ..kettle, kind: :bed }, on(4, 35, 20)), "unsupported 7 [4]"),
      (place_at(5, on(5, 1, 20)), "unsupported 5 [5]"),
      (place_at(5, on(3, 99, 99)), "unsupported 5 [3]"),
    ] {
      expect clashes_in(dorm.send(dorm.ann, 2, [move])) == [clash]
    }
  })
}

test "a support has to have existed, so a new room has none" with scenarios {
  with_server(() => {
    dorm = set_up_microwave()
    for move in [
      place_at(5, on(99, 1, 20)),
      place_at(5, on(0, 1, 20)),
      add_at(microwave, on(7, 1, 20)),
    ] {
      expect_unprocessable(dorm.send(dorm.ann, 2, [move]), "no_such_piece")
    }

    expect dorm.authors() == []
    together = [add_at(microwave, on(7, 10, 20)), add(low_dresser, 10, 20)]
    expect dorm.send(dorm.ann, 2, together).json_at("room.pieces.5.at.on") == "7"

    stack: List<Supplied> = [
      Supplied { design: low_dresser, at: Position { x: 0, y: 20 } },
      Supplied { design: microwave, at: on(1, 1, 20) },
    ]

    expect dorm.staff.post("/rooms", large_room_json(furniture: stack)).status() == 400
    expect dorm.staff.post("/rooms", large_room_json(built_in: stack)).status() == 400
  })
}

test "a swap trades supports" with scenarios {
  with_server(() => {
    dorm = set_up_microwave()
    swapped = dorm.send(dorm.bo, 2, [add(microwave, 10, 20), swap_of(5, 6)])
    expect swapped.status() == 200
    expect shown_at(swapped, 5) == Position { x: 10, y: 20 }
      and shown_at(swapped, 6) == on(3, 1, 20)
  })
}

test "removing a support removes nothing else" with scenarios {
  with_server(() => {
    dorm = set_up_bedroom()
    expect dorm.send(dorm.ann, 1, [add(fridge, 10, 20)]).status() == 200
    expect dorm.send(dorm.bo, 2, [add_at(microwave, on(5, 10, 20))]).status() == 200
    expect clashes_in(dorm.send(dorm.ann, 3, [remove(5)])) == ["unsupported 6 []"]
    expect dorm.send(dorm.ann, 3, [remove(5), remove(6)]).status() == 403

    merged = dorm.send(dorm.ann, 3, [remove(5), place_at(6, on(4, 36, 20))])
    expect merged.text_at("room.pieces.4.roommate") == "bo" and shown_at(merged, 6) == on(4, 36, 20)
  })
}

test "a microwave comes along when its dresser is turned or swapped" with scenarios {
  with_server(() => {
    dorm = set_up_microwave()
    turned = dorm.send(dorm.bo, 2, [place(3, 0, 14, :east)])
    expect turned.status() == 200 and shown_at(turned, 5) == on(3, 0, 16, :east)

    swapped = dorm.send(dorm.bo, 3, [swap_of(3, 4)])
    expect swapped.status() == 200 and shown_at(swapped, 3) == Position { x: 35, y: 20 }
    expect shown_at(swapped, 5) == on(3, 36, 20)
    expect swapped.text_at("room.pieces.4.roommate") == "ann"

    kill()
    start([])
    expect_unprocessable(dorm.send(dorm.bo, 4, [place(3, 99, 20)]), "carried_too_far")
    expect dorm.ann.get(dorm.path).body == swapped.json_at("room") and dorm.authors() == []
  })
}

test "a microwave has to fit beneath a raised bed along with its dresser" with scenarios {
  with_server(() => {
    dorm = set_up_microwave()
    low = dorm.send(dorm.bo, 2, [place_at(1, lifted(0, 0, 109)), place(3, 4, 0)])
    expect clashes_in(low) == ["overlap 5 [1]", "clear_space_blocked 5 [1]"]
    expect shown_at(low, 5) == on(3, 5, 0)
    expect dorm.send(dorm.bo, 2, [place_at(1, lifted(0, 0, 110)), place(3, 4, 0)]).status() == 200
  })
}

test "carrying a piece that I hadn't seen is a clash" with scenarios {
  with_server(() => {
    dorm = set_up_microwave()
    unseen = dorm.send(dorm.bo, 1, [place(3, 10, 20)])
    expect clashes_in(unseen) == ["moved_meanwhile 5 []"] and shown_at(unseen, 5) == on(3, 11, 20)

    alternative = dorm.alternative_in(unseen)
    adopted = dorm.bo.post("{alternative}/adopt", batch(2, [place(3, 12, 20)]))
    expect adopted.status() == 200 and shown_at(adopted, 5) == on(3, 13, 20)

    // Being carried was a move too.
    expect clashes_in(dorm.send(dorm.ann, 2, [remove(5)])) == ["moved_meanwhile 5 []"]
  })
}

test "adopting an alternative carries nothing" with scenarios {
  with_server(() => {
    dorm = set_up_bedroom()
    alternative = dorm.clash(dorm.bo, 1, [place(3, 35, 20)])
    expect dorm.send(dorm.ann, 1, [add_at(microwave, on(3, 1, 20))]).status() == 200
    adopted = dorm.bo.post("{alternative}/adopt", batch(2, [place(4, 20, 14)]))
    expect clashes_in(adopted) == ["unsupported 5 [3]"] and shown_at(adopted, 5) == on(3, 1, 20)
  })
}

test "when one roommate moves a dresser as the other puts something on it, one gets an alternative"
    with scenarios {
  with_server(() => {
    dorm = set_up_bedroom()
    sendings = [(dorm.ann, add_at(microwave, on(3, 1, 20))), (dorm.bo, place(3, 10, 20))]
    statuses = simulate(only: [], () => {
      tasks.map_index(2, i => dorm.send(sendings[i].0, 1, [sendings[i].1]).status())
    })

    expect statuses.sorted() == [200, 201] and dorm.ann.get(dorm.path).int_at("version") == 2
  })
}

test "two new pieces are stacked, whichever ids a roommate has used up" with scenarios {
  with_server(() => {
    dorm = set_up_divided_room()
    expect dorm.send(dorm.bo, 1, [add(fridge, 0, 0)]).json_at("added") == "[4]"
    stacked = dorm.send(dorm.ann, 1, [add(fridge, 35, 0), on_new(1, add(plain_microwave, 35, 0))])
    expect stacked.status() == 200 and stacked.json_at("added") == "[5,6]"
    expect stacked.json_at("room.pieces.4.at")
      == `{"x":35,"y":0,"facing":"south","lift_cm":0,"on":5}`

    // Only adds are counted, and a place may have it too.
    moved = dorm.send(dorm.bo, 2, [on_new(1, place(6, 28, 0)), swap_of(3, 3), add(fridge, 28, 0)])
    expect moved.status() == 200 and shown_at(moved, 6) == on(7, 28, 0)
  })
}

test "on_new may name a later add, or its own" with scenarios {
  with_server(() => {
    dorm = set_up_divided_room()
    stacked = dorm.send(dorm.ann, 1, [on_new(2, add(plain_microwave, 35, 0)), add(fridge, 35, 0)])
    expect stacked.status() == 200 and shown_at(stacked, 4) == on(5, 35, 0)
    expect clashes_in(dorm.send(dorm.ann, 2, [on_new(1, add(fridge, 28, 0))]))
      == ["unsupported 6 [6]"]
  })
}

test "an on_new that makes no sense is refused" with scenarios {
  with_server(() => {
    dorm = set_up_divided_room()
    (first, second) = (add(fridge, 35, 0), add(plain_microwave, 35, 0))
    for moves in [
      [first, on_new(3, second)],
      [first, on_new(Int.max_value(), second)],
      [swap_of(3, 3), on_new(1, place(3, 35, 0))],
    ] {
      expect_unprocessable(dorm.send(dorm.ann, 1, moves), "no_such_piece")
    }

    for move in [
      on_new(0, second),
      on_new(-1, second),
      on_new(1, add_at(plain_microwave, on(3, 35, 0))),
      on_new(1, place_at(3, on(3, 35, 0))),
    ] {
      expect dorm.send(dorm.ann, 1, [first, move]).status() == 400
    }

    expect dorm.shown().version == 1 and dorm.authors() == []
    expect dorm.send(dorm.ann, 1, [first]).json_at("added") == "[4]"

    piece = Supplied { design: fridge, at: Position { x: 35, y: 0 } }
    for room in [large_room_json(furniture: [piece]), large_room_json(built_in: [piece])] {
      expect dorm.staff.post("/rooms", on_new(1, room)).status() == 400
    }
  })
}

test "on_new doesn't count an adopted alternative's pieces" with scenarios {
  with_server(() => {
    dorm = set_up_divided_room()
    alternative = dorm.clash(dorm.ann, 1, [add(fridge, 0, 0)])
    chest = Design { name: "chest", kind: :furniture, width: 5, depth: 5, height_cm: 50 }
    mend = [place(4, 35, 0), add(chest, 40, 0), on_new(1, add(plain_microwave, 40, 0))]
    past = batch(1, [mend[0], on_new(2, mend[1])])
    expect_unprocessable(dorm.ann.post("{alternative}/adopt", past), "no_such_piece")

    adopted = dorm.ann.post("{alternative}/adopt", batch(1, mend))
    expect adopted.status() == 200 and adopted.text_at("room.pieces.4.design.name") == "chest"
    expect shown_at(adopted, 6) == on(5, 40, 0)
  })
}
