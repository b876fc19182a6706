// The rules that every change to the stored data has to pass. Their numbers are those in NOTES.md.
//
// Each is checked at every save, and a change that breaks one gets 500. A `keeps_rule`, with its
// `proved require`, is also proved of every route. A `guard_rule` isn't, and its comment says why.
// If a change breaks several, the log names the first, and state.tests relies on that order.
part of state

pub State is saved_state.Stored {
  keeps_members = true

  // A `proved require` only reaches the routes from here, so each rule has its lines in this list.
  fn rules(before: State, after: State, edit tx: Tx) {
    // A new table won't compile until it's listed here.
    State { rooms: _, alternatives: _ } = after
    (user, is_staff) = (copy tx.user_id, access.is_staff(tx.role))

    // Rooms, and who lives in them. These four have no number.
    readable = tx.keeps_rule("a room is stored under its own id", are_readable(before, after))
    proved require readable

    supplied =
      tx.keeps_rule("only staff add or delete a room", is_staff or has_same_rooms(before, after))
    proved require supplied

    doors = tx.keeps_rule("a new room's door clears its walls", new_doors_open(before, after))
    proved require doors

    // To prove this, `send_batch` and `State.move_out` would have to claim who lives in the room.
    tx.guard_rule(
      "only staff move someone else in or out",
      is_staff or moves_nobody_else(before, after, user),
    )

    // The path width.
    rule_14 =
      tx.keeps_rule("a new path width leaves the pieces alone", widths_move_no_piece(before, after))
    proved require rule_14

    rule_13 = tx.keeps_rule(
      "only staff change a room's path width",
      is_staff or keeps_widths(before, after),
    )
    proved require rule_13

    // The pieces.
    rule_7 = tx.keeps_rule(
      "only its roommates arrange a room",
      is_arranged_by_roommate(before, after, user),
    )
    proved require rule_7

    rule_5 = tx.keeps_rule(
      "nobody removes another roommate's belongings",
      keeps_belongings(before, after, user),
    )
    proved require rule_5

    rule_8_fixtures = tx.keeps_rule(
      "a room keeps what housing supplied",
      all_room_edits(before, after, room.keeps_fixtures),
    )
    proved require rule_8_fixtures

    rule_8_designs = tx.keeps_rule(
      "a piece keeps its design, and belongs to who added it",
      all_room_edits(before, after, (was, now) => room.keeps_designs(was, now, user)),
    )
    proved require rule_8_designs

    rule_6 = tx.keeps_rule(
      "a room remembers when each piece moved",
      all_room_edits(before, after, room.remembers_moves),
    )
    proved require rule_6

    // Rule 9. It isn't proved because it tells an older piece by its id, and no claim says that a
    // stored piece's id is one that its room has given out.
    tx.guard_rule("new furniture can't be walled in", has_acceptable_designs(before, after))

    // The alternatives. The first has no number, but rule 10 relies on it. To prove it,
    // `send_batch` would have to claim whose alternative it stores.
    tx.guard_rule(
      "an alternative is by the roommate who sent it",
      all_saved_alternatives(before, after, (_, kept) => kept.author == user),
    )

    rule_10 = tx.keeps_rule(
      "another roommate's alternative stays until it's all in the plan",
      keeps_alternatives(before, after, user),
    )
    proved require rule_10
  }
}

// The other rules couldn't look inside a room that was stored under another owner.
fn are_readable(before: State, after: State) -> Bool {
  after.rooms.all_changes(before.rooms, (id, _, now) => now is none or now?.owner == id)
}

fn has_same_rooms(before: State, after: State) -> Bool {
  after.rooms.all_changes(before.rooms, (_, was, now) => was is not none and now is not none)
}

fn new_doors_open(before: State, after: State) -> Bool {
  all_room_changes(before, after, (was, now) => {
    now_room = now else return true
    was is not none or now_room.plan.grid.door_clears_walls()
  })
}

// A student may leave, as when they delete their account.
fn moves_nobody_else(before: State, after: State, user: Str) -> Bool {
  all_room_edits(before, after, (was, now) => {
    now.roommates.all((member, _) => was.roommates.has(member))
      and was.roommates.all((member, _) => member == user or now.roommates.has(member))
  })
}

fn widths_move_no_piece(before: State, after: State) -> Bool {
  all_room_edits(before, after, (was, now) => {
    now.plan.grid.path_width == was.plan.grid.path_width or now.plan.pieces == was.plan.pieces
  })
}

fn keeps_widths(before: State, after: State) -> Bool {
  all_room_edits(before, after, (was, now) => now.plan.grid.path_width == was.plan.grid.path_width)
}

fn is_arranged_by_roommate(before: State, after: State, user: Str) -> Bool {
  all_room_edits(
    before,
    after,
    (was, now) => was.roommates.has(user) or now.plan.pieces == was.plan.pieces,
  )
}

// A room can't be deleted while anyone lives in it, since their belongings would go with it.
fn keeps_belongings(before: State, after: State, user: Str) -> Bool {
  all_room_changes(before, after, (was, now) => {
    was_room = was else return true
    now_room = now else return was_room.roommates.is_empty()
    room.keeps_belongings(was_room, now_room, user)
  })
}

fn has_acceptable_designs(before: State, after: State) -> Bool {
  in_plans = all_room_changes(before, after, (was, now) => {
    now_room = now else return true
    room.has_acceptable_designs(was, now_room.plan.pieces)
  })

  in_plans and all_saved_alternatives(before, after, (room_id, kept) => {
    reader = private_rows.read_as(room_id)
    room.has_acceptable_designs(before.rooms.get(room_id)?.read(reader), kept.pieces)
  })
}

fn keeps_alternatives(before: State, after: State, user: Str) -> Bool {
  after.alternatives.all_changes(before.alternatives, (key, was, now) => {
    reader = private_rows.read_as(key.0)
    kept = was?.read(reader) else return true
    now_room = after.rooms.get(key.0)?.read(reader) else return true
    kept.author == user
      or not now_room.roommates.has(kept.author)
      or (now is none and kept.is_all_in(now_room.plan.pieces))
  })
}

// Tests each room that a change adds, edits or deletes, as it was before and as it is now.
fn all_room_changes(
  before: State,
  after: State,
  is_fine: fn(read Room?, read Room?) -> Bool,
) -> Bool {
  after.rooms.all_changes(before.rooms, (id, was, now) => {
    reader = private_rows.read_as(id)
    is_fine(was?.read(reader), now?.read(reader))
  })
}

// Tests each room that a change edits, but not one that it adds or deletes.
fn all_room_edits(before: State, after: State, is_fine: fn(Room, Room) -> Bool) -> Bool {
  all_room_changes(before, after, (was, now) => is_fine(was else return true, now else return true))
}

// Tests each alternative that a change adds or edits, with its room's id.
fn all_saved_alternatives(
  before: State,
  after: State,
  is_fine: fn(Str, Alternative) -> Bool,
) -> Bool {
  after.alternatives.all_changes(before.alternatives, (key, _, now) => {
    stored = now else return true
    kept = stored.read(private_rows.read_as(stored.owner)) else return false
    is_fine(key.0, kept)
  })
}
