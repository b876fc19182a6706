// The stored data, and the rules that every change to it has to pass.
import error
import server/private_rows { Private }
import server/saved_state { Tx }
import server/store
import ./access
import ./alternative { Alternative }
import ./room { Room }

pub data RoomIndexes { roommate: store.Index<Text> }

pub RoomIndexes is store.Indexes<Text, Private<Room>> {
  fn add_keys(edit self, _id: Text, stored: Private<Room>) {
    for member_id in stored.read_for_index(@roommate).roommates.keys() { @roommate.add(member_id) }
  }
}

// By room and member.
pub data AlternativeIndexes { author: store.Index<(Text, Text)> }

pub AlternativeIndexes is store.Indexes<(Text, Text), Private<Alternative>> {
  fn add_keys(edit self, key: (Text, Text), stored: Private<Alternative>) {
    @author.add((key.0, stored.read_for_index(@author).author))
  }
}

// An alternative's key is its room's id and its own. A row's owner is the id of its room,
// and only access.stet can look inside it.
pub type State {
  pub rooms: store.Table<Text, Private<Room>, store.InMemory, RoomIndexes> = store.Table(),
  pub alternatives: store.Table<(
    Text,
    Text,
  ), Private<Alternative>, store.InMemory, AlternativeIndexes> = store.Table(),
}

pub State is store.Tables

pub const database = saved_state.Database<State>.new()

pub fn State.save_room(edit self, room_id: Str, take room: Room) {
  @rooms.put(room_id, Private(room_id, room))
}

pub fn State.move_out(edit self, edit tx: Tx, room_id: Str, member_id: Str) {
  claim has_same_plans(old self, self)
  claim if succeeds {
    @rooms.row(room_id)?.read(private_rows.read_as(room_id)) is some(now)
      and not now.roommates.has(member_id)
  }

  claim withdraws_only(old self, self, room_id, member_id)

  // It works just for someone who lives in a room that the caller may see, or else changes nothing.
  claim succeeds
    == (access.writer_for(old self, old tx, room_id) returns viewer
      and access.room(old self, viewer) returns was
      and was.roommates.has(member_id))
  claim if fails { identical(self, old self) }

  var room = access.room(self, access.writer_for(self, tx, room_id))
  if not room.move_out(member_id) {
    fail error.not_found("that student doesn't live in this room")
  }

  @save_room(room_id, room)
  theirs = @alternatives.all_with_key(it => it.author, (room_id, member_id)).keys()
  prove every key in theirs { is_by(old self, key, room_id, member_id) }
  for key in theirs {
    invariant withdraws_only(old self, self, room_id, member_id)

    @alternatives.remove(key)
  }

  // Otherwise they could see the room again by repeating an old request.
  tx.withhold_stored_responses(member_id)
}

spec fn has_same_plans(before: State, after: State) -> Bool {
  every id: Text {
    reader = private_rows.read_as(id)
    match (before.rooms.row(id)?.read(reader), after.rooms.row(id)?.read(reader)) {
      (some(was), some(now)) => room.has_same_plan(was, now)
      (none, none) => (before.rooms.row(id) is none) == (after.rooms.row(id) is none)
      else => false
    }
  }
}

// Whether every alternative is as it was, apart from this member's in this room.
spec fn withdraws_only(before: State, after: State, room_id: Str, member_id: Str) -> Bool {
  every key: (Text, Text) {
    identical(after.alternatives.row(key), before.alternatives.row(key))
      or (after.alternatives.row(key) is none and is_by(before, key, room_id, member_id))
  }
}

spec fn is_by(state: State, key: (Text, Text), room_id: Str, member_id: Str) -> Bool {
  kept = state.alternatives.row(key)?.read(private_rows.read_as(room_id))
  key.0 == room_id and (kept is none or kept?.author == member_id)
}

// Moves a deleted account out of its rooms. The library calls it as that member.
pub fn State.remove_member(edit self, edit tx: Tx, _member_id: Str) {
  State { rooms: _, alternatives: _ } = self  // A new table won't compile until it's listed here.
  member_id = copy tx.user_id
  for room_id in @rooms.all_with_key(it => it.roommate, member_id).keys() {
    invariant every key: (Text, Text) {
      identical(@alternatives.row(key), (old self).alternatives.row(key))
        or (@alternatives.row(key) is none and is_by(old self, key, key.0, member_id))
    }

    @move_out(edit tx, room_id, member_id)
  }
}

// Tests each room that a change edits, but not one that it adds or deletes.
fn all_room_edits(before: State, after: State, is_fine: fn(Room, Room) -> Bool) -> Bool {
  after.rooms.all_changes(before.rooms, (id, was, now) => {
    reader = private_rows.read_as(id)
    was_room = was?.read(reader) else return true
    now_room = now?.read(reader) else return true
    is_fine(was_room, now_room)
  })
}

pub State is saved_state.Stored {
  keeps_members = true

  fn rules(before: State, after: State, edit tx: Tx) {
    State { rooms, alternatives } = after  // A new table won't compile until it's listed here.
    (user, is_staff) = (copy tx.user_id, access.is_staff(tx.role))

    by_staff = is_staff
      or rooms.all_changes(before.rooms, (_, was, now) => was is not none and now is not none)
    tx.guard_rule("only staff add or delete a room", by_staff)

    // The rules below couldn't look inside a room that was stored under another owner.
    can_be_read = rooms.all_changes(before.rooms, (id, _, now) => now is none or now?.owner == id)
    kept_readable = tx.keeps_rule("a room is stored under its own id", can_be_read)
    proved require kept_readable

    doors_open = rooms.all_changes(before.rooms, (id, was, now) => {
      now_room = now?.read(private_rows.read_as(id)) else return true
      was is not none or now_room.plan.grid.door_clears_walls()
    })

    tx.guard_rule("a new room's door clears its walls", doors_open)

    plans_acceptable = rooms.all_changes(before.rooms, (id, was, now) => {
      reader = private_rows.read_as(id)
      now_room = now?.read(reader) else return true
      room.has_acceptable_designs(was?.read(reader), now_room.plan.pieces)
    })

    alternatives_acceptable = alternatives.all_changes(before.alternatives, (key, _, now) => {
      stored = now else return true
      reader = private_rows.read_as(stored.owner)
      kept = stored.read(reader) else return false
      room.has_acceptable_designs(before.rooms.get(key.0)?.read(reader), kept.pieces)
    })

    tx.guard_rule("new furniture can't be walled in", plans_acceptable and alternatives_acceptable)

    assigned_by_staff = is_staff or all_room_edits(before, after, (was_room, now_room) => {
      now_room.roommates.all((member, _) => was_room.roommates.has(member))
        and was_room.roommates.all((member, _) => member == user or now_room.roommates.has(member))
    })

    tx.guard_rule("only staff move someone else in or out", assigned_by_staff)

    pieces_stay = all_room_edits(before, after, (was, now) => {
      now.plan.grid.path_width == was.plan.grid.path_width or now.plan.pieces == was.plan.pieces
    })

    kept_pieces = tx.keeps_rule("a new path width leaves the pieces alone", pieces_stay)
    proved require kept_pieces

    arranged_by_roommates = all_room_edits(before, after, (was_room, now_room) => {
      was_room.roommates.has(user) or now_room.plan.pieces == was_room.plan.pieces
    })

    kept_arranged = tx.keeps_rule("only its roommates arrange a room", arranged_by_roommates)
    proved require kept_arranged

    // A room can't be deleted while anyone lives in it, since their belongings would go with it.
    belongings_stay = rooms.all_changes(before.rooms, (id, was, now) => {
      reader = private_rows.read_as(id)
      was_room = was?.read(reader) else return true
      now_room = now?.read(reader) else return was_room.roommates.is_empty()
      room.keeps_belongings(was_room, now_room, user)
    })

    kept_belongings = tx.keeps_rule("nobody removes another roommate's belongings", belongings_stay)
    proved require kept_belongings

    fixtures_stay = all_room_edits(before, after, (was, now) => room.keeps_fixtures(was, now))
    kept_fixtures = tx.keeps_rule("a room keeps what housing supplied", fixtures_stay)
    proved require kept_fixtures

    widths_by_staff = is_staff or all_room_edits(before, after, (was, now) => {
      now.plan.grid.path_width == was.plan.grid.path_width
    })

    kept_widths = tx.keeps_rule("only staff change a room's path width", widths_by_staff)
    proved require kept_widths

    designs_stay = all_room_edits(before, after, (was, now) => room.keeps_designs(was, now, user))
    kept_designs =
      tx.keeps_rule("a piece keeps its design, and belongs to who added it", designs_stay)
    proved require kept_designs

    moves_are_known = all_room_edits(before, after, (was, now) => room.remembers_moves(was, now))
    kept_moves = tx.keeps_rule("a room remembers when each piece moved", moves_are_known)
    proved require kept_moves

    has_author = alternatives.all_changes(before.alternatives, (_, _, now) => {
      stored = now else return true
      stored.read(private_rows.read_as(stored.owner))?.author == user
    })

    tx.guard_rule("an alternative is by the roommate who sent it", has_author)

    alternatives_stay = alternatives.all_changes(before.alternatives, (key, was, now) => {
      reader = private_rows.read_as(key.0)
      kept = was?.read(reader) else return true
      now_room = rooms.get(key.0)?.read(reader) else return true
      kept.author == user
        or not now_room.roommates.has(kept.author)
        or (now is none and kept.is_all_in(now_room.plan.pieces))
    })

    kept_alternatives = tx.keeps_rule(
      "another roommate's alternative stays until it's all in the plan",
      alternatives_stay,
    )
    proved require kept_alternatives
  }
}
