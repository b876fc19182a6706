// The routes for rooms, and for who lives in them.
import error
import json { Json }
import server/http { Created, Reply, Request, Response, SignedIn, Staff }
import server/members { Member }
import server/private_rows { Private }
import server/saved_state { Tx }
import server/verbs { Verbs }
import ./access
import ./grid { Grid, Length }
import ./older_design { NewDesign }
import ./piece { Piece, Pieces, Position }
import ./plan
import ./room { Room, RoomName }
import ./search
import ./state { database }
import ./views { ClashView, RoomView }

pub fn add_routes(edit router: http.Router<Text>) {
  router.write("POST /rooms", create)
  router.read("GET /rooms", list)
  router.read("GET /rooms/:room_id", show)
  router.write("DELETE /rooms/:room_id", delete)
  router.write("PUT /rooms/:room_id/path_width", set_path_width)
  router.write("PUT /rooms/:room_id/roommates/:name", move_in)
  router.write("DELETE /rooms/:room_id/roommates/:name", move_out)
}

data BuiltIn { design: NewDesign, at: Position }

pub data Movable<At> { design: NewDesign, at: At }
  where design.kind is not :obstacle, "only a built-in piece can be an obstacle"

data NewRoom {
  name: RoomName,
  grid: Grid,
  built_in: List<BuiltIn> = [],
  furniture: List<Movable<Position>> = [],
}
  where built_in.size + furniture.size <= search.max_pieces, "a room holds at most 64 pieces",
    grid.door_clears_walls(), "the door would hit the opposite wall",
    built_in.all(each => each.at.on is none) and furniture.all(each => each.at.on is none),
    "in a new room, no piece can be on another"

NewRoom is Json

// The pieces get the ids 1, 2, 3 and so on, with the built-in ones first.
fn NewRoom.pieces(self) -> Pieces {
  var pieces = Map<Int, Piece>()
  for each in @built_in {
    pieces[pieces.size + 1] = Piece { design: each.design, at: each.at, owner: :building }
  }

  for each in @furniture {
    pieces[pieces.size + 1] = Piece { design: each.design, at: each.at, owner: :housing }
  }

  pieces
}

data UnusableRoom is Json { error: Text, message: Text, clashes: List<ClashView> }

fn refuse_room(message: Str, clashes: List<ClashView>) -> Response {
  http.json(422, json.encode(UnusableRoom { error: "unusable_room", message, clashes }))
}

pub fn too_high(id: Int) -> error.Error {
  error.new(422, "piece {id} can't be raised by more than its max_lift_cm", code: "too_high")
}

fn create(staff: Staff<Text>, request: Request, new: NewRoom) -> Response {
  pieces = new.pieces()
  for id, piece in pieces {
    if piece.is_too_high() { fail too_high(id) }
  }

  room = match plan.judge(new.grid, pieces) {
    :usable(first_plan) => Room(new.name, first_plan)
    :clashing(clashes) => {
      shown = views.clash_views(clashes, pieces)
      return refuse_room("the room has to be usable as it's supplied", shown)
    }
  }

  database.write(request, staff, (state, tx) => {
    id = tx.new_id()
    state.rooms.insert(id, Private(id, room))
    Created(views.room_view(id, room)).respond()
  })
}

type PageSize = Int where 1 <= it <= 200
data Wanted is http.Query { from: Text = "", limit: PageSize = 50 }
data RoomSummary { id: Text, name: Text, roommates: List<Text> }
data RoomList is Json { rooms: List<RoomSummary>, next: Text? }

fn list(caller: SignedIn<Text>, request: Request, wanted: Wanted) -> RoomList {
  database.read(request, state => {
    page = access.room_ids(state, caller, wanted.from, wanted.limit)
    rooms = page.items.map(id => {
      room = access.room(state, access.viewer_for(state, caller, id))
      RoomSummary { id, name: room.name, roommates: room.roommates.values() }
    })

    RoomList { rooms, next: page.next }
  })
}

fn show(caller: SignedIn<Text>, request: Request, room_id: Str) -> RoomView {
  database.read(request, state => {
    views.room_view(room_id, access.room(state, access.viewer_for(state, caller, room_id)))
  })
}

fn delete(staff: Staff<Text>, request: Request, room_id: Str) -> Response {
  database.write(request, staff, (state, tx) => {
    room = access.room(state, access.writer_for(state, tx, room_id))
    if not room.roommates.is_empty() {
      fail error.conflict("move the roommates out first", code: "occupied")
    }

    state.rooms.remove(room_id)
    http.empty(204)
  })
}

data NewPathWidth is Json { path_width: Length }

fn set_path_width(
  staff: Staff<Text>,
  request: Request,
  room_id: Str,
  new: NewPathWidth,
) -> Response {
  database.write(request, staff, (state, tx) => {
    var room = access.room_to_set_path_width(state, tx, room_id)
    match room.set_path_width(new.path_width) {
      :set => state.save_room(room_id, room)
      :too_wide => fail error.bad_request("the path can't be wider than the door or the room")
      :cuts_off(clashes) => {
        shown = views.clash_views(clashes, room.plan.pieces)
        return refuse_room("a path of that width wouldn't reach every piece", shown)
      }
    }

    http.json_of(200, views.room_view(room_id, room))
  })
}

// Nothing checks who is behind a name, so an email address needn't have been confirmed.
fn member_named(tx: Tx, name: Str) -> Member {
  tx.members.any_by_name(name) else fail error.not_found("nobody has signed up by that name")
}

fn move_in(staff: Staff<Text>, request: Request, room_id: Str, name: Str) -> Response {
  database.write(request, staff, (state, tx) => {
    var room = access.room(state, access.writer_for(state, tx, room_id))
    member = member_named(tx, name)
    if not access.may_move_in(member) {
      fail error.conflict("a staff account can't be a roommate", code: "is_staff")
    }

    if not room.move_in(member.id, member.name) {
      fail error.conflict("the room is full", code: "room_full")
    }

    state.save_room(room_id, room)
    http.empty(204)
  })
}

fn move_out(staff: Staff<Text>, request: Request, room_id: Str, name: Str) -> Response {
  database.write(request, staff, (state, tx) => {
    member = member_named(tx, name)
    state.move_out(edit tx, room_id, member.id)
    http.empty(204)
  })
}
