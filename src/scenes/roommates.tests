// Moving students in and out, and what becomes of their belongings.
import tasks
import server/scenarios { start, wait }
import ../main { with_server }
import ../samples { dresser, fridge }
import ./dorm { send_keyed, send_password, set_up_divided_room, set_up_dorm, sign_up }
import ./wire { add, batch, divided_room_json, large_room_json, place, remove, swap_of }

test "staff assign students who have signed up, while there's space" with scenarios {
  with_server(() => {
    dorm = set_up_dorm()
    expect dorm.move_in("nobody").status() == 404
    expect dorm.move_in("housing").text_at("error") == "is_staff"
    expect dorm.ann.delete("{dorm.path}/roommates/bo").status() == 403
    for number in 3..=17 {
      wait(1h)  // Sign-ups have a rate limit.
      _ = sign_up("student{number}")
      expected = if number <= 16 { 204 } else { 409 }
      expect dorm.move_in("student{number}").status() == expected
    }

    expect dorm.move_in("ann").status() == 204
  })
}

test "a student who's named by an email address is moved in and out" with scenarios {
  with_server(() => {
    dorm = set_up_divided_room()
    dee = sign_up("dee@x.edu")
    start([])
    expect dorm.move_in("dee@x.edu").status() == 204
    expect dee.get(dorm.path).json_at("roommates") == `["ann","bo","dee@x.edu"]`
    expect dorm.send(dee, 1, [add(fridge, 35, 0)]).status() == 200
    expect dorm.move_out("DEE%40X.EDU").status() == 204
    expect dee.get(dorm.path).status() == 404
    expect dorm.move_in("nobody@x.edu").status() == 404
  })
}

test "anyone who can sign up can be moved in and out" with scenarios {
  with_server(() => {
    dorm = set_up_divided_room()
    marked = ` !"#$%&'()*+,-.:;<=>?@[\]^_{|}~`.char_list().map(mark => "a{mark}b@x.edu")
    for name in marked + ["hal@", "@gus", "i@n", "Ève@Uni.edu", "%40", "...", "é".repeat(32)] {
      student = sign_up(name)
      roommate = "{dorm.path}/roommates/{name.percent_encode()}"
      expect dorm.staff.put(roommate, "").status() == 204 and student.get(dorm.path).status() == 200
      expect dorm.staff.delete(roommate).status() == 204 and student.get(dorm.path).status() == 404
    }

    // No path could name these.
    for name in ["a/b@x.edu", ".", ".."] { expect send_password("/join", name).status() == 400 }
  })
}

test "moving a student out of a room that she doesn't live in is refused" with scenarios {
  with_server(() => {
    dorm = set_up_divided_room()
    sent = send_keyed(dorm.ann, "key", "{dorm.path}/batches", batch(1, [add(fridge, 35, 0)]))
    refused = dorm.another(large_room_json(), roommates: []).move_out("ann")
    expect refused.status() == 404 and refused.text_at("error") == "not_found"
    expect refused.text_at("message").contains("doesn't live")
    expect sent.reply.status() == 200 and sent.is_kept()

    expect dorm.move_out("ann").status() == 204
    expect dorm.move_out("ann").status() == 404
  })
}

test "when staff move a student out twice at once, only one is told that it worked" with scenarios {
  with_server(() => {
    dorm = set_up_dorm()
    statuses = simulate(only: [], () => { tasks.map_index(2, _ => dorm.move_out("ann").status()) })

    expect statuses.sorted() == [204, 404] and dorm.shown().roommates == ["bo"]
  })
}

test "nobody removes a roommate's belongings until they've moved out" with scenarios {
  with_server(() => {
    dorm = set_up_dorm()
    expect dorm.send(dorm.ann, 1, [add(dresser, 0, 22, :east)]).status() == 200
    before = dorm.ann.get(dorm.path).body
    refused = dorm.send(dorm.bo, 2, [swap_of(2, 3), remove(5)])
    expect refused.status() == 403 and refused.text_at("error") == "not_yours"
    expect dorm.send(dorm.staff, 2, [remove(5)]).text_at("error") == "not_a_roommate"
    expect dorm.ann.get(dorm.path).body == before

    _ = dorm.move_out("ann")
    expect dorm.bo.get(dorm.path).text_at("pieces.4.owner") == "left_behind"
    expect dorm.send(dorm.bo, 2, [remove(5)]).int_at("room.pieces.size") == 4
  })
}

test "someone who moves back in owns what they left behind" with scenarios {
  with_server(() => {
    dorm = set_up_divided_room()
    expect dorm.send(dorm.ann, 1, [add(fridge, 35, 0)]).json_at("added") == "[4]"
    expect dorm.move_out("ann").status() == 204 and dorm.shown().pieces[3].owner == :left_behind
    expect dorm.move_in("ann").status() == 204 and dorm.shown().pieces[3].roommate == "ann"

    refused = dorm.send(dorm.bo, 2, [remove(4)])
    expect refused.status() == 403 and refused.text_at("error") == "not_yours"
    expect dorm.shown().version == 2
  })
}

test "a deleted account leaves all of its rooms, and its name's next owner inherits nothing"
    with scenarios {
  with_server(() => {
    first = set_up_divided_room()
    dorms = [first, first.another(divided_room_json(), roommates: ["ann", "bo"])]
    for dorm in dorms {
      expect dorm.send(dorm.ann, 1, [add(fridge, 35, 0)]).status() == 200
      expect dorm.send(dorm.ann, 2, [place(3, 0, 0)]).status() == 201
    }

    expect first.ann.delete("/me").status() == 204
    wait(10m)
    newcomer = sign_up("ann")
    for dorm in dorms {
      expect dorm.shown().roommates == ["bo"] and dorm.authors() == []
      expect dorm.shown().pieces[3].owner == :left_behind
      expect newcomer.get(dorm.path).status() == 404
      expect dorm.move_in("ann").status() == 204 and dorm.shown().pieces[3].owner == :left_behind
    }
  })
}
