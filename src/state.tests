// These tests break each rule in `State.rules` on purpose. The routes never do, so nothing else
// would notice if a rule were weakened or removed.
import ./samples

// Returns whether the rules let this user make the edit, starting from a State with one room.
fn is_allowed(user_id: Str, make_edit: fn(edit State), role: Int = 0) -> Bool {
  var before = State {}
  before.rooms.insert("r", Private("r", samples.room_with([])))
  var after = copy before, tx = saved_state.fake_tx(user_id, Moment.epoch(), role: role)
  make_edit(edit after)
  saved_state.run_rules(before, after, edit tx)
  tx.broken_rule is none
}

test "only staff add or delete a room" {
  room = Private("s", samples.room_with([]))
  expect is_allowed("housing", state => state.rooms.insert("s", room), role: 1)
  expect not is_allowed("ann", state => state.rooms.insert("s", room))
  expect not is_allowed("ann", state => state.rooms.remove("r"))
}
