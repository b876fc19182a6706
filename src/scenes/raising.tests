// Raising a bed.
import server/scenarios
import ../main { with_server }
import ../piece { Clearance, Design, Rise }
import ../samples { adjustable_bed, low_dresser }
import ./dorm { set_up_bedroom }
import ./wire {
  Supplied, add, add_at, batch, clashes_in, expect_unprocessable, large_room_json, lifted, place,
  place_at, shown_at, swap_of,
}

fn desk_beneath_bed(lift_cm: Rise) -> List<Text> {
  [place_at(1, lifted(0, 0, lift_cm)), place(2, 4, 0)]
}

test "a bed is raised just enough for a desk beneath it, and a sleeper above" with scenarios {
  with_server(() => {
    dorm = set_up_bedroom()
    expect clashes_in(dorm.send(dorm.ann, 1, desk_beneath_bed(129)))
      == ["clear_space_blocked 2 [1]"]
    expect clashes_in(dorm.send(dorm.ann, 1, desk_beneath_bed(131))) == ["no_room_to_use 1 []"]
    merged = dorm.send(dorm.ann, 1, desk_beneath_bed(130))
    expect merged.json_at("room.pieces.0.at") == `{"x":0,"y":0,"facing":"south","lift_cm":130}`
    expect merged.int_at("room.pieces.0.design.max_lift_cm") == 150
    expect merged.int_at("room.pieces.1.at.lift_cm") == 0
    expect merged.int_at("room.pieces.1.design.max_lift_cm") == 0

    // Its legs reach the floor, where one is in the desk and one in the chair's space.
    expect clashes_in(dorm.send(dorm.ann, 2, [place(2, 0, 0)]))
      == ["overlap 2 [1]", "clear_space_blocked 2 [1]"]
  })
}

test "no piece is raised by more than its design allows" with scenarios {
  with_server(() => {
    dorm = set_up_bedroom()
    for moves in [
      desk_beneath_bed(151),
      [place_at(1, lifted(0, 0, 151)), place(1, 0, 0)],
      [place_at(3, lifted(0, 20, 1))],
      [add_at(adjustable_bed, lifted(10, 12, 151))],
    ] {
      expect_unprocessable(dorm.send(dorm.ann, 1, moves), "too_high")
    }

    expect dorm.ann.get(dorm.path).int_at("version") == 1 and dorm.authors() == []

    high = Supplied { design: adjustable_bed, at: lifted(0, 0, 151) }
    for room in [large_room_json(furniture: [high]), large_room_json(built_in: [high])] {
      expect_unprocessable(dorm.staff.post("/rooms", room), "too_high")
      supplied = dorm.staff.post("/rooms", room.replace("151", "130"))
      expect supplied.int_at("pieces.0.at.lift_cm") == 130
    }
  })
}

test "only a bed with legs can have a lift, of up to 10 m" with scenarios {
  with_server(() => {
    dorm = set_up_bedroom()
    for move in [
      add(low_dresser, 10, 20).replace(`"max_lift_cm":0`, `"max_lift_cm":10`),
      add(adjustable_bed, 10, 12).replace(`"leg_width":1`, `"leg_width":0`),
      add(adjustable_bed, 10, 12).replace(`"max_lift_cm":150`, `"max_lift_cm":1001`),
      place(1, 0, 0).replace(`"lift_cm":0`, `"lift_cm":1001`),
      place(1, 0, 0).replace(`"lift_cm":0`, `"lift_cm":-1`),
    ] {
      expect dorm.send(dorm.ann, 1, [move]).status() == 400
    }

    clear = Clearance { front: 1, above_cm: 1_000 }
    tallest = Design { ..adjustable_bed, height_cm: 1_000, clear, max_lift_cm: 1_000 }
    expect clashes_in(dorm.send(dorm.ann, 1, [add_at(tallest, lifted(10, 12, 1_000))]))
      == ["outside_room 5 []", "no_room_to_use 5 []"]
  })
}

test "raising a bed is a move, which a swap keeps and a place undoes" with scenarios {
  with_server(() => {
    dorm = set_up_bedroom()
    expect dorm.send(dorm.ann, 1, [place_at(1, lifted(0, 0, 100))]).status() == 200
    expect clashes_in(dorm.send(dorm.bo, 1, [place(1, 0, 5)])) == ["moved_meanwhile 1 []"]

    swapped = dorm.send(dorm.bo, 2, [swap_of(1, 2)])
    expect swapped.status() == 200
    expect shown_at(swapped, 1) == lifted(25, 0, 100) and shown_at(swapped, 2) == lifted(0, 0, 0)
    lowered = dorm.send(dorm.bo, 3, [`{"type":"place","piece":1,"at":{"x":25,"y":0}}`])
    expect lowered.int_at("room.pieces.0.at.lift_cm") == 0
  })
}

test "my alternative stays if a roommate adopts it with another lift" with scenarios {
  with_server(() => {
    dorm = set_up_bedroom()
    alternative = dorm.clash(dorm.bo, 1, desk_beneath_bed(129))
    adopted = dorm.ann.post("{alternative}/adopt", batch(1, [place_at(1, lifted(0, 0, 130))]))
    expect adopted.status() == 200 and dorm.authors() == ["bo"]
  })
}
