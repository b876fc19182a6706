// These tests break each rule in `State.rules` on purpose. The routes never do, so nothing else
// would notice if a rule were weakened or removed.
import ./grid { Door, Grid }
import ./moves { Move }
import ./piece { Clearance, Design, Piece, Position }
import ./plan
import ./room { Batch }
import ./samples { bed, dresser, owned_by, partition, placed }

// Piece 1 is built in, 2 is housing's, and 3 is Ann's.
fn first_pieces() -> List<Piece> {
  [placed(partition(2), 10, 0), placed(bed, 31, 0), owned_by("ann", placed(dresser, 0, 0))]
}

fn room_of(names: [Str], pieces: [Piece] = first_pieces(), grid: Grid = samples.double) -> Room {
  :usable(first_plan) = plan.judge(grid, samples.numbered(pieces)) else panic("it isn't usable")
  var room = Room("Elm 12", first_plan)
  for name in names { expect room.move_in(name, name) }
  room
}

fn first_room() -> Room { room_of(["ann", "bo"]) }

// Returns the first rule that's broken if this user makes the edit, starting from a State with one
// room, where Ann and Bo live.
fn broken_by(user_id: Str, make_edit: fn(edit State), start: Room? = none) -> Text? {
  var before = State {}
  before.save_room("r", start else first_room())
  broken_from(before, user_id, make_edit)
}

fn broken_from(before: State, user_id: Str, make_edit: fn(edit State)) -> Text? {
  role = if user_id == "housing" { 1 } else { 0 }
  var after = copy before, tx = saved_state.fake_tx(user_id, Moment.epoch(), role: role)
  make_edit(edit after)
  saved_state.run_rules(before, after, edit tx)
  tx.broken_rule.map(rule => "{rule.text()}")
}

fn broken_by_saving(user_id: Str, room: Room, start: Room? = none) -> Text? {
  broken_by(user_id, state => state.save_room("r", room), start)
}

// The first room, after a batch of Ann's.
fn after_batch(take moves: List<Move>) -> Room {
  var room = first_room()
  _ = room.new_piece_id()
  expect room.merge("ann", Batch { base_version: 1, moves }) is :merged
  room
}

// The first room, built afresh with one of its pieces replaced.
fn with_piece(id: Int, piece: Piece) -> Room {
  var pieces = first_pieces()
  pieces[id - 1] = piece
  room_of(["ann", "bo"], pieces)
}

test "only staff add or delete a room" {
  room = Private("s", room_of([]))
  expect broken_by("housing", state => state.rooms.insert("s", room)) is none
  expect broken_by("ann", state => state.rooms.insert("s", room))
    == "only staff add or delete a room"
}

test "a room is stored under its own id" {
  expect broken_by("housing", state => state.rooms.put(each("r", "s"), Private("t", room_of([]))))
    == "a room is stored under its own id"
}

test "a new room's door clears its walls, but an older room stays in use" {
  cramped = room_of([], [], Grid { ..samples.double, depth: 7 })
  expect broken_by("housing", state => state.save_room("s", cramped))
    == "a new room's door clears its walls"
  expect broken_by_saving("housing", room_of(["ann"], [], cramped.plan.grid), cramped) is none
}

test "new furniture can't be walled in, but an older piece stays in use" {
  rule = "new furniture can't be walled in"
  overhead = Design { ..dresser, clear: Clearance { front: 4, from_cm: 90, to_cm: 240 } }
  piece = owned_by("ann", placed(overhead, 16, 0))
  expect broken_by("housing", state => state.save_room("s", room_of([], [piece]))) == rule

  added = after_batch([:add(4, piece)])
  kept = Private("r", Alternative {
    author: "ann",
    version: 1,
    pieces: added.plan.pieces,
    moves: [],
    clashes: [],
  })

  expect broken_by_saving("ann", added) == rule
  expect broken_by("ann", state => state.alternatives.insert(("r", "a"), kept)) == rule

  var older = first_room()
  _ = older.new_piece_id()
  expect broken_by_saving("ann", added, older) is none
  expect broken_by("ann", state => state.alternatives.insert(("r", "a"), kept), older) is none
}

test "a room isn't deleted while someone lives in it" {
  expect broken_by("housing", state => state.rooms.remove("r"), room_of([])) is none
  expect broken_by("housing", state => state.rooms.remove("r"))
    == "nobody removes another roommate's belongings"
}

test "only staff move someone else in or out" {
  rule = "only staff move someone else in or out"
  expect broken_by_saving("housing", room_of(["cy"])) is none
  expect broken_by_saving("ann", room_of(["bo"])) is none
  expect broken_by_saving("ann", room_of(["ann"])) == rule
  expect broken_by_saving("cy", room_of(["ann", "bo", "cy"])) == rule
}

test "only its roommates arrange a room" {
  moved = after_batch([:place_alone(3, Position { x: 1, y: 0 })])
  expect broken_by_saving("bo", moved) is none
  expect broken_by_saving(each("cy", "housing"), moved) == "only its roommates arrange a room"
}

test "nobody removes, takes over or shrinks another roommate's belongings" {
  expect broken_by_saving("ann", after_batch([:remove(3)])) is none
  changed = each(
    after_batch([:remove(3)]),
    with_piece(3, owned_by("bo", placed(dresser, 0, 0))),
    with_piece(3, owned_by("ann", placed(Design { ..dresser, width: 1 }, 0, 0))),
  )

  expect broken_by_saving("bo", changed) == "nobody removes another roommate's belongings"
}

test "a roommate can't change the grid, move what's built in or remove housing's furniture" {
  expect broken_by_saving("ann", after_batch([:place_alone(2, Position { x: 31, y: 1 })])) is none
  changed = each(
    room_of(["ann", "bo"], grid: Grid { ..samples.double, ceiling_cm: 261 }),
    with_piece(1, placed(partition(2), 11, 0)),
    room_of(["ann", "bo"], []),
    room_of(["ann", "bo"], first_pieces()[..1]),
  )

  expect broken_by_saving("ann", changed) == "a room keeps what housing supplied"
}

fn narrowed(take room: Room) -> Room {
  var changed = room
  expect changed.set_path_width(5) == :set
  changed
}

test "only staff change a room's path width" {
  expect broken_by_saving("housing", narrowed(first_room())) is none
  expect broken_by_saving(each("ann", "cy"), narrowed(first_room()))
    == "only staff change a room's path width"
}

test "not even staff change anything else in a grid" {
  grid = each(
    Grid { ..samples.double, cell_cm: 11 },
    Grid { ..samples.double, width: 41 },
    Grid { ..samples.double, depth: 31 },
    Grid { ..samples.double, ceiling_cm: 261 },
    Grid { ..samples.double, headroom_cm: 191 },
    Grid { ..samples.double, door: Door { ..samples.double.door, offset: 17 } },
  )

  expect broken_by_saving("housing", narrowed(room_of(["ann", "bo"], grid: grid)))
    == "a room keeps what housing supplied"
}

test "a new path width moves, adds and removes no piece" {
  changed = narrowed(
    each(
      after_batch([:place_alone(2, Position { x: 31, y: 1 })]),
      after_batch([:add(4, owned_by("ann", placed(dresser, 16, 0)))]),
      after_batch([:remove(3)]),
    )
  )

  expect broken_by_saving(each("ann", "housing"), changed)
    == "a new path width leaves the pieces alone"
}

test "a piece keeps its design and its owner, and a new one belongs to whoever added it" {
  rule = "a piece keeps its design, and belongs to who added it"
  added = after_batch([:add(4, owned_by("ann", placed(dresser, 16, 0)))])
  expect broken_by_saving("ann", added) is none and broken_by_saving("bo", added) == rule
  changed = each(
    with_piece(2, owned_by("ann", placed(bed, 31, 0))),
    with_piece(2, placed(Design { ..bed, width: 8 }, 31, 0)),
    with_piece(3, owned_by("bo", placed(dresser, 0, 0))),
    with_piece(3, owned_by("ann", placed(Design { ..dresser, width: 1 }, 0, 0))),
    room_of(["ann", "bo"], first_pieces() + [placed(dresser, 16, 0)]),
  )

  expect broken_by_saving("ann", changed) == rule
}

test "a room isn't rolled back, or changed without noting when each piece moved" {
  rule = "a room remembers when each piece moved"
  moved = after_batch([:place_alone(2, Position { x: 31, y: 1 })])
  expect broken_by_saving("bo", first_room(), moved) == rule
  expect broken_by_saving("bo", with_piece(2, placed(bed, 31, 1))) == rule
  expect broken_by_saving("ann", room_of(["ann", "bo"], first_pieces()[..2])) == rule

  // This has a later version, but forgets that the bed has moved.
  var forgetful = with_piece(2, placed(bed, 31, 1))
  for _ in 0..2 {
    _ = forgetful.merge("bo", Batch { base_version: 1, moves: [] })
  }

  expect broken_by_saving("bo", forgetful, each(first_room(), moved)) == rule
}

test "an alternative is by the roommate who sent it" {
  kept =
    Private("r", Alternative { author: "ann", version: 1, pieces: Map(), moves: [], clashes: [] })
  expect broken_by("ann", state => state.alternatives.insert(("r", "a"), kept)) is none
  expect broken_by("bo", state => state.alternatives.insert(("r", "a"), kept))
    == "an alternative is by the roommate who sent it"
}

// Ann has an alternative that moves housing's bed and removes her dresser. Returns the rule that's
// broken if, in this room, the user removes that or replaces it with their own.
fn broken_by_dropping(user_id: Str, room: Room, is_replaced: Bool = false) -> Text? {
  changes: List<Move> = [:remove(3), :place_alone(2, Position { x: 31, y: 1 })]
  pieces = after_batch(changes).plan.pieces
  kept = Alternative { author: "ann", version: 1, pieces, moves: changes, clashes: [] }
  var before = State {}
  before.save_room("r", room)
  before.alternatives.insert(("r", "a"), Private("r", kept))
  broken_from(before, user_id, state => {
    if is_replaced {
      state.alternatives.put(("r", "a"), Private("r", Alternative { ..kept, author: user_id }))
    } else {
      state.alternatives.remove(("r", "a"))
    }
  })
}

test "another roommate's alternative stays until it's all in the plan" {
  rule = "another roommate's alternative stays until it's all in the plan"
  moved = Move.place_alone(2, Position { x: 31, y: 1 })
  whole = after_batch([moved, :remove(3)])
  expect broken_by_dropping("bo", whole) is none
  expect broken_by_dropping("bo", whole, is_replaced: true) == rule
  expect broken_by_dropping("ann", first_room()) is none
  expect broken_by_dropping("housing", room_of(["bo"])) is none

  partial = each(first_room(), after_batch([moved]), after_batch([:remove(3)]))
  expect broken_by_dropping(each("bo", "housing"), partial) == rule
}
