// The routes for rooms, and for who lives in them.
import json { Json }
import server/http { Created, Reply, Request, Response, SignedIn, Staff }
import server/members { Member }
import server/private_rows { Private }
import server/saved_state { Tx }
import server/verbs { Verbs }
import ./access
import ./plan
import ./refusals
import ./requests { NewPathWidth, NewRoom, WantedPage }
import ./room { Room }
import ./state { database }
import ./views { RoomView }

pub fn add_routes(edit router: http.Router<Text>) {
  router.write("POST /rooms", create)
  router.read("GET /rooms", list)
  router.read("GET /rooms/:room_id", show)
  router.write("DELETE /rooms/:room_id", delete)
  router.write("PUT /rooms/:room_id/path_width", set_path_width)
  router.write("PUT /rooms/:room_id/roommates/:name", move_in)
  router.write("DELETE /rooms/:room_id/roommates/:name", move_out)
}

fn create(staff: Staff<Text>, request: Request, new: NewRoom) -> Response {
  pieces = new.pieces()
  for id, piece in pieces {
    if piece.is_too_high() { fail refusals.bad_move(:too_high(id)) }
  }

  room = match plan.judge(new.grid, pieces) {
    :usable(first_plan) => Room(new.name, first_plan)
    :clashing(clashes) =>
      return refusals.unusable_room("the room has to be usable as it's supplied", clashes, pieces)
  }

  database.write(request, staff, (state, tx) => {
    id = tx.new_id()
    state.rooms.insert(id, Private(id, room))
    Created(views.room_view(id, room)).respond()
  })
}

data RoomSummary { id: Text, name: Text, roommates: List<Text> }
data RoomList is Json { rooms: List<RoomSummary>, next: Text? }

fn list(caller: SignedIn<Text>, request: Request, wanted: WantedPage) -> RoomList {
  database.read(request, state => {
    page = access.room_ids(state, caller, wanted.from, wanted.limit)
    rooms = page.items.map(id => {
      room = access.room(state, access.viewer_for(state, caller, id))
      RoomSummary { id, name: room.name, roommates: room.roommates.values() }
    })

    RoomList { rooms, next: page.next }
  })
}

fn show(caller: SignedIn<Text>, request: Request, room_id: Str) -> RoomView {
  database.read(request, state => {
    views.room_view(room_id, access.room(state, access.viewer_for(state, caller, room_id)))
  })
}

fn delete(staff: Staff<Text>, request: Request, room_id: Str) -> Response {
  database.write(request, staff, (state, tx) => {
    room = access.room(state, access.writer_for(state, tx, room_id))
    if not room.roommates.is_empty() { fail refusals.occupied() }
    state.rooms.remove(room_id)
    http.empty(204)
  })
}

fn set_path_width(
  staff: Staff<Text>,
  request: Request,
  room_id: Str,
  new: NewPathWidth,
) -> Response {
  database.write(request, staff, (state, tx) => {
    var room = access.room_to_set_path_width(state, tx, room_id)
    match room.set_path_width(new.path_width) {
      :set => state.save_room(room_id, room)
      :too_wide => fail refusals.path_too_wide()
      :cuts_off(clashes) => {
        message = "a path of that width wouldn't reach every piece"
        return refusals.unusable_room(message, clashes, room.plan.pieces)
      }
    }

    http.json_of(200, views.room_view(room_id, room))
  })
}

// Nothing checks who is behind a name, so an email address needn't have been confirmed.
fn member_named(tx: Tx, name: Str) -> Member {
  tx.members.any_by_name(name) else fail refusals.no_such_student()
}

fn move_in(staff: Staff<Text>, request: Request, room_id: Str, name: Str) -> Response {
  database.write(request, staff, (state, tx) => {
    var room = access.room(state, access.writer_for(state, tx, room_id))
    member = member_named(tx, name)
    if not access.may_move_in(member) { fail refusals.is_staff() }
    if not room.move_in(member.id, member.name) { fail refusals.room_full() }
    state.save_room(room_id, room)
    http.empty(204)
  })
}

fn move_out(staff: Staff<Text>, request: Request, room_id: Str, name: Str) -> Response {
  database.write(request, staff, (state, tx) => {
    member = member_named(tx, name)
    state.move_out(edit tx, room_id, member.id)
    http.empty(204)
  })
}
