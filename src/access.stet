// Who may do what. Handlers look inside rows only through these functions, and don't test the
// caller themselves.
import error
import server/http
import server/members { Member }
import server/private_rows { Reader }
import server/saved_state { Tx }
import server/store
import ./alternative { Alternative }
import ./room { Room }
import ./state { State }

pub const staff_role = 1

pub fn is_staff(role: Int) -> Bool { role >= staff_role }

// Staff can move people out, so one who lived in a room could get at a roommate's belongings.
pub fn may_move_in(member: Member) -> Bool { not is_staff(member.role) }

// Someone who may see one room.
pub check Viewer { reader: Reader }

pub fn viewer_for(state: State, caller: http.SignedIn<Text>, room_id: Str) -> Viewer {
  claim if succeeds { may_see(state, caller.id, caller.role, result.reader) }

  // Anyone else gets the same refusal, whatever is in the room, and whether or not there is one.
  claim succeeds == may_see(state, caller.id, caller.role, private_rows.read_as(room_id))
  claim if fails refusal { identical(refusal, error.not_found()) }

  admit(state, caller.id, caller.role, private_rows.read_as(room_id))
}

// The same for whoever a change is made for, which a handler can't set.
pub fn writer_for(state: State, tx: Tx, room_id: Str) -> Viewer {
  claim if succeeds {
    result.reader.owner == room_id and may_see(state, tx.user_id, tx.role, result.reader)
  }

  claim succeeds == may_see(state, tx.user_id, tx.role, private_rows.read_as(room_id))
  claim if fails refusal { identical(refusal, error.not_found()) }

  admit(state, tx.user_id, tx.role, private_rows.read_as(room_id))
}

spec fn may_see(state: State, member_id: Str, role: Int, reader: Reader) -> Bool {
  state.rooms.row(reader.owner) is some(stored)
    and stored.read(reader) is some(found)
    and (role >= staff_role or found.roommates.has(member_id))
}

// Someone else's room gets 404, as if it didn't exist.
fn admit(state: State, member_id: Str, role: Int, take reader: Reader) -> Viewer {
  viewer = Viewer { reader }
  found = room(state, viewer)
  if not is_staff(role) and not found.roommates.has(member_id) { fail error.not_found() }
  viewer
}

pub fn room(state: State, viewer: Viewer) -> Room {
  stored = error.found(state.rooms.get(viewer.reader.owner))
  error.found(stored.read(viewer.reader))
}

// Staff can see a room, but only those who live in it arrange it.
pub fn room_to_arrange(state: State, tx: Tx, room_id: Str) -> Room {
  claim if succeeds { result.roommates.has(tx.user_id) }
  claim if succeeds {
    state.rooms.row(room_id) is some(stored)
      and stored.read(private_rows.read_as(room_id)) is some(found)
      and identical(found, result)
  }

  found = room(state, writer_for(state, tx, room_id))
  if not found.roommates.has(tx.user_id) {
    fail error.forbidden("only its roommates arrange a room", code: "not_a_roommate")
  }

  found
}

// Only staff say how wide a room's paths have to be.
pub fn room_to_set_path_width(state: State, tx: Tx, room_id: Str) -> Room {
  if not is_staff(tx.role) { fail error.forbidden() }
  room(state, writer_for(state, tx, room_id))
}

pub fn alternative(state: State, viewer: Viewer, id: Str) -> Alternative {
  stored = error.found(state.alternatives.get((viewer.reader.owner, id)))
  error.found(stored.read(viewer.reader))
}

pub fn alternative_ids(state: State, viewer: Viewer) -> List<Text> {
  state.alternatives.all().under(viewer.reader.owner).keys().map(((_, id)) => id)
}

pub fn is_author(tx: Tx, kept: Alternative) -> Bool { kept.author == tx.user_id }

// A page of the rooms that the caller may see.
pub fn room_ids(
  state: State,
  caller: http.SignedIn<Text>,
  cursor: Str,
  limit: Int,
) -> store.Page<Text> {
  if is_staff(caller.role) {
    return state.rooms.all().page<Text>(cursor, limit, (id, _) => id)
  }

  state.rooms.all_with_key(it => it.roommate, caller.id).page<Text>(cursor, limit, (id, _) => id)
}
