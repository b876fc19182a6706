// The stored data. The rules that every change to it has to pass are in state_rules.stet.
part state_rules

import error
import server/private_rows { Private }
import server/saved_state { Tx }
import server/store
import ./access
import ./alternative { Alternative }
import ./room { Room }

pub data RoomIndexes { roommate: store.Index<Text> }

pub RoomIndexes is store.Indexes<Text, Private<Room>> {
  fn add_keys(edit self, _id: Text, stored: Private<Room>) {
    for member_id in stored.read_for_index(@roommate).roommates.keys() { @roommate.add(member_id) }
  }
}

// By room and member.
pub data AlternativeIndexes { author: store.Index<(Text, Text)> }

pub AlternativeIndexes is store.Indexes<(Text, Text), Private<Alternative>> {
  fn add_keys(edit self, key: (Text, Text), stored: Private<Alternative>) {
    @author.add((key.0, stored.read_for_index(@author).author))
  }
}

// An alternative's key is its room's id and its own. A row's owner is the id of its room,
// and only access.stet can look inside it.
pub type State {
  pub rooms: store.Table<Text, Private<Room>, store.InMemory, RoomIndexes> = store.Table(),
  pub alternatives: store.Table<(
    Text,
    Text,
  ), Private<Alternative>, store.InMemory, AlternativeIndexes> = store.Table(),
}

pub State is store.Tables

pub const database = saved_state.Database<State>.new()

pub fn State.save_room(edit self, room_id: Str, take room: Room) {
  @rooms.put(room_id, Private(room_id, room))
}

pub fn State.move_out(edit self, edit tx: Tx, room_id: Str, member_id: Str) {
  claim has_same_plans(old self, self)
  claim if succeeds {
    @rooms.row(room_id)?.read(private_rows.read_as(room_id)) is some(now)
      and not now.roommates.has(member_id)
  }

  claim withdraws_only(old self, self, room_id, member_id)

  // It works just for someone who lives in a room that the caller may see, or else changes nothing.
  claim succeeds
    == (access.writer_for(old self, old tx, room_id) returns viewer
      and access.room(old self, viewer) returns was
      and was.roommates.has(member_id))
  claim if fails { identical(self, old self) }

  var room = access.room(self, access.writer_for(self, tx, room_id))
  if not room.move_out(member_id) {
    fail error.not_found("that student doesn't live in this room")
  }

  @save_room(room_id, room)
  theirs = @alternatives.all_with_key(it => it.author, (room_id, member_id)).keys()
  prove every key in theirs { is_by(old self, key, room_id, member_id) }
  for key in theirs {
    invariant withdraws_only(old self, self, room_id, member_id)

    @alternatives.remove(key)
  }

  // Otherwise they could see the room again by repeating an old request.
  tx.withhold_stored_responses(member_id)
}

spec fn has_same_plans(before: State, after: State) -> Bool {
  every id: Text {
    reader = private_rows.read_as(id)
    match (before.rooms.row(id)?.read(reader), after.rooms.row(id)?.read(reader)) {
      (some(was), some(now)) => room.has_same_plan(was, now)
      (none, none) => (before.rooms.row(id) is none) == (after.rooms.row(id) is none)
      else => false
    }
  }
}

// Whether every alternative is as it was, apart from this member's in this room.
spec fn withdraws_only(before: State, after: State, room_id: Str, member_id: Str) -> Bool {
  every key: (Text, Text) {
    identical(after.alternatives.row(key), before.alternatives.row(key))
      or (after.alternatives.row(key) is none and is_by(before, key, room_id, member_id))
  }
}

spec fn is_by(state: State, key: (Text, Text), room_id: Str, member_id: Str) -> Bool {
  kept = state.alternatives.row(key)?.read(private_rows.read_as(room_id))
  key.0 == room_id and (kept is none or kept?.author == member_id)
}

// Moves a deleted account out of its rooms. The library calls it as that member.
pub fn State.remove_member(edit self, edit tx: Tx, _member_id: Str) {
  State { rooms: _, alternatives: _ } = self  // A new table won't compile until it's listed here.
  member_id = copy tx.user_id
  for room_id in @rooms.all_with_key(it => it.roommate, member_id).keys() {
    invariant every key: (Text, Text) {
      identical(@alternatives.row(key), (old self).alternatives.row(key))
        or (@alternatives.row(key) is none and is_by(old self, key, key.0, member_id))
    }

    @move_out(edit tx, room_id, member_id)
  }
}
