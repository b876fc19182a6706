// These tests break each rule in `State.rules` on purpose. The routes never do, so nothing else
// would notice if a rule were weakened or removed.
import ./piece { Design, Piece }
import ./samples { dresser, owned_by, placed }

fn anns_dresser() -> Piece { owned_by("ann", placed(dresser, 0, 0)) }

fn room_of(names: [Str]) -> Room { furnished(names, [anns_dresser()]) }

fn furnished(names: [Str], pieces: [Piece]) -> Room {
  var room = samples.room_with(pieces)
  for name in names { expect room.move_in(name, name) }
  room
}

// Returns whether the rules let this user make the edit, starting from a State with one room, where
// Ann and Bo live, and Ann has a dresser.
fn is_allowed(user_id: Str, make_edit: fn(edit State), role: Int = 0) -> Bool {
  var before = State {}
  before.save_room("r", room_of(["ann", "bo"]))
  var after = copy before, tx = saved_state.fake_tx(user_id, Moment.epoch(), role: role)
  make_edit(edit after)
  saved_state.run_rules(before, after, edit tx)
  tx.broken_rule is none
}

test "only staff add or delete a room" {
  room = Private("s", samples.room_with([]))
  expect is_allowed("housing", state => state.rooms.insert("s", room), role: 1)
  expect not is_allowed("ann", state => state.rooms.insert("s", room))
}

test "a room isn't deleted while someone lives in it" {
  expect not is_allowed("housing", state => state.rooms.remove("r"), role: 1)
}

test "only staff move someone else in or out" {
  expect is_allowed("housing", state => state.save_room("r", room_of(["cy"])), role: 1)
  expect is_allowed("ann", state => state.save_room("r", room_of(["bo"])))
  expect not is_allowed("ann", state => state.save_room("r", room_of(["ann"])))
  expect not is_allowed("cy", state => state.save_room("r", room_of(["ann", "bo", "cy"])))
}

fn may_arrange(user_id: Str, pieces: [Piece], role: Int = 0) -> Bool {
  is_allowed(user_id, state => state.save_room("r", furnished(["ann", "bo"], pieces)), role: role)
}

test "only its roommates arrange a room" {
  moved = [owned_by("ann", placed(dresser, 1, 0))]
  expect may_arrange("bo", moved)
  expect not may_arrange("cy", moved) and not may_arrange("housing", moved, role: 1)
}

test "nobody removes, takes over or shrinks another roommate's belongings" {
  expect may_arrange("ann", []) and not may_arrange("bo", [])
  expect not may_arrange("bo", [owned_by("bo", anns_dresser())])
  expect not may_arrange("bo", [Piece { ..anns_dresser(), design: Design { ..dresser, width: 1 } }])
}

test "an alternative is by the roommate who sent it" {
  kept =
    Private("r", Alternative { author: "ann", version: 1, pieces: Map(), moves: [], clashes: [] })
  expect is_allowed("ann", state => state.alternatives.insert(("r", "a"), kept))
  expect not is_allowed("bo", state => state.alternatives.insert(("r", "a"), kept))
}
