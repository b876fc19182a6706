// Adopting and withdrawing alternatives.
import tasks
import server/scenarios { kill, start }
import ../main { with_server }
import ../piece { Position }
import ../samples { dresser, fridge, low_dresser, wardrobe }
import ./dorm { Dorm, set_up_divided_room, set_up_dorm }
import ./wire { Supplied, add, batch, large_room_json, place, remove, shown_at, swap_of }

test "a roommate adopts an alternative, with a move that makes room for it" with scenarios {
  with_server(() => {
    dorm = set_up_dorm()
    _ = dorm.send(dorm.ann, 1, [place(2, 0, 12, :east)])
    alternative = dorm.clash(dorm.bo, 1, [place(3, 20, 12, :east)])
    adopted = dorm.ann.post("{alternative}/adopt", batch(2, [place(2, 0, 0)]))
    expect adopted.status() == 200 and adopted.text_at("room.pieces.2.at.facing") == "east"
    expect dorm.authors() == []
  })
}

// Housing supplies piece 1 at (0, 0), and piece 2 at (20, 0).
fn set_up_two_dressers() -> Dorm {
  set_up_dorm(large_room_json([
    Supplied { design: low_dresser, at: Position { x: 0, y: 0 } },
    Supplied { design: low_dresser, at: Position { x: 20, y: 0 } },
  ]))
}

test "my alternative stays if a roommate adopts it and puts my piece back" with scenarios {
  with_server(() => {
    dorm = set_up_two_dressers()
    alternative = dorm.clash(dorm.bo, 1, [place(1, 20, 0)])
    before = dorm.bo.get(alternative).body
    expect dorm.ann.post("{alternative}/adopt", batch(1, [place(1, 0, 0)])).status() == 200
    expect dorm.authors() == ["bo"] and dorm.bo.get(alternative).body == before

    kill()
    start([])
    expect dorm.authors() == ["bo"] and dorm.bo.get(alternative).body == before
    expect dorm.bo.delete(alternative).status() == 204
  })
}

test "my alternative goes once a roommate has put all of it into the plan" with scenarios {
  with_server(() => {
    dorm = set_up_two_dressers()
    alternative = dorm.clash(dorm.bo, 1, [place(1, 20, 0)])
    adopted = dorm.ann.post("{alternative}/adopt", batch(1, [place(2, 0, 0)]))
    expect adopted.int_at("room.pieces.0.at.x") == 20 and dorm.authors() == []
  })
}

test "my alternative stays if a roommate turns my piece, but not if I move it" with scenarios {
  with_server(() => {
    dorm = set_up_two_dressers()
    alternative = dorm.clash(dorm.bo, 1, [place(1, 20, 0)])
    turning = batch(1, [place(2, 0, 0), place(1, 20, 0, :east)])
    expect dorm.ann.post("{alternative}/adopt", turning).status() == 200
    expect dorm.authors() == ["bo"]
    expect dorm.bo.post("{alternative}/adopt", batch(2, [place(1, 30, 0)])).status() == 200
    expect dorm.authors() == []
  })
}

test "my alternative stays if a roommate takes only part of it" with scenarios {
  with_server(() => {
    dorm = set_up_two_dressers()
    alternative = dorm.clash(dorm.bo, 1, [place(1, 20, 0), place(2, 24, 0)])
    adopted = dorm.ann.post("{alternative}/adopt", batch(1, [place(2, 30, 0)]))
    expect adopted.int_at("room.pieces.0.at.x") == 20 and dorm.authors() == ["bo"]
  })
}

test "my alternative stays if a roommate adopts it and removes a piece that it moves"
    with scenarios {
  with_server(() => {
    dorm = set_up_two_dressers()
    expect dorm.send(dorm.ann, 1, [add(wardrobe, 30, 0)]).status() == 200
    alternative = dorm.clash(dorm.bo, 2, [place(3, 20, 0)])
    expect dorm.ann.post("{alternative}/adopt", batch(2, [remove(3)])).status() == 200
    expect dorm.authors() == ["bo"]
  })
}

test "adopting an alternative that still clashes replaces it only for its author" with scenarios {
  with_server(() => {
    dorm = set_up_dorm()
    alternative = dorm.clash(dorm.bo, 1, [place(3, 0, 0)])
    expect dorm.ann.post("{alternative}/adopt", batch(1, [])).status() == 201
    expect dorm.authors() == ["bo", "ann"]
    expect dorm.bo.post("{alternative}/adopt", batch(1, [])).status() == 201
    expect dorm.authors() == ["ann", "bo"] and dorm.bo.get(alternative).status() == 404
  })
}

test "adopting overrules only the moves that the adopter has seen" with scenarios {
  with_server(() => {
    dorm = set_up_dorm()
    _ = dorm.send(dorm.ann, 1, [place(4, 18, 0)])
    first = dorm.clash(dorm.bo, 1, [place(4, 14, 0)])
    _ = dorm.send(dorm.ann, 2, [place(4, 20, 0)])
    again = dorm.bo.post("{first}/adopt", batch(2, []))
    expect again.text_at("alternative.clashes.0.problem") == "moved_meanwhile"

    second = dorm.alternative_in(again)
    expect dorm.bo.post("{second}/adopt", batch(3, [])).int_at("room.pieces.3.at.x") == 14
  })
}

test "a swap can't be adopted once one of its pieces has been removed" with scenarios {
  with_server(() => {
    dorm = set_up_dorm()
    _ = dorm.send(dorm.ann, 1, [add(dresser, 0, 22, :east)])
    swap = dorm.clash(dorm.bo, 1, [swap_of(4, 5)])
    expect dorm.send(dorm.ann, 2, [remove(5)]).status() == 200
    before = dorm.ann.get(dorm.path).body

    refused = each(dorm.ann, dorm.bo).post("{swap}/adopt", batch(3, []))
    expect refused.status() == 409 and refused.text_at("error") == "piece_removed"
    expect dorm.ann.get(dorm.path).body == before
    expect dorm.authors() == ["bo"] and dorm.bo.get(swap).status() == 200
  })
}

test "a batch that swapped with a missing piece is adopted without its swap" with scenarios {
  with_server(() => {
    dorm = set_up_divided_room()
    expect dorm.send(dorm.ann, 1, [add(fridge, 35, 0)]).status() == 200
    expect dorm.send(dorm.ann, 2, [remove(4)]).status() == 200
    clashed = dorm.send(dorm.bo, 2, [swap_of(4, 2), place(3, 1, 20)])
    expect clashed.json_at("alternative.clashes")
      == `[{"problem":"missing","piece":{"id":4},"obstructed_by":[]}]`

    adopted = dorm.bo.post("{dorm.alternative_in(clashed)}/adopt", batch(3, []))
    expect adopted.status() == 200
    expect shown_at(adopted, 2) == Position { x: 0, y: 0 }
    expect shown_at(adopted, 3) == Position { x: 1, y: 20 }
  })
}

test "only its author adopts an alternative that adds or removes their belongings" with scenarios {
  with_server(() => {
    dorm = set_up_dorm()
    adding = dorm.clash(dorm.ann, 1, [add(dresser, 0, 0, :east)])
    mend = batch(1, [place(5, 0, 22, :east)])
    expect dorm.bo.post("{adding}/adopt", mend).text_at("error") == "not_yours"
    expect dorm.ann.post("{adding}/adopt", mend).text_at("room.pieces.4.roommate") == "ann"

    removing = dorm.clash(dorm.ann, 2, [remove(5), place(2, 31, 0)])
    expect dorm.bo.post("{removing}/adopt", batch(2, [place(2, 0, 0)])).status() == 403
    expect dorm.bo.get(dorm.path).int_at("pieces.size") == 5 and dorm.authors() == ["ann"]
  })
}

test "when both roommates adopt the same alternative at once, it's merged once" with scenarios {
  with_server(() => {
    dorm = set_up_dorm()
    clients = [dorm.ann, dorm.bo]
    alternative = dorm.clash(dorm.ann, 1, [place(2, 31, 0)])
    statuses = simulate(only: [], () => {
      tasks.map_index(
        2,
        i => clients[i].post("{alternative}/adopt", batch(1, [place(3, 0, 0)])).status(),
      )
    })

    expect statuses.sorted() == [200, 404] and dorm.ann.get(dorm.path).int_at("version") == 2
  })
}

test "an alternative is withdrawn by its author, or when they move out" with scenarios {
  with_server(() => {
    dorm = set_up_dorm()
    alternative = dorm.clash(dorm.ann, 1, [place(3, 0, 0)])
    for client in [dorm.ann, dorm.bo] { _ = dorm.clash(client, 1, [place(3, 1, 0)]) }
    expect dorm.bo.delete(alternative).status() == 403
    expect dorm.staff.delete(alternative).status() == 403
    expect dorm.ann.delete(alternative).status() == 204
    _ = dorm.move_out("bo")
    expect dorm.authors() == ["ann"]
  })
}

test "each roommate may keep 50 alternatives" with scenarios {
  with_server(() => {
    dorm = set_up_dorm()
    kept = List.filled_by(50, _ => dorm.clash(dorm.ann, 1, [place(3, 0, 0)]))
    expect dorm.send(dorm.ann, 1, [place(3, 0, 0)]).text_at("error") == "too_many_alternatives"
    expect dorm.ann.post("{kept[0]}/adopt", batch(1, [])).status() == 201
    expect dorm.send(dorm.bo, 1, [place(3, 0, 0)]).status() == 201
    expect dorm.send(dorm.ann, 1, [swap_of(2, 3)]).status() == 200
  })
}
