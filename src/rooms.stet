// The routes for rooms.
import json { Json }
import server/http { Created, Reply, Request, Response, Staff }
import server/private_rows { Private }
import server/verbs { Verbs }
import ./grid { Grid }
import ./piece { Design, Piece, Pieces, Position }
import ./plan
import ./room { Room, RoomName }
import ./search
import ./state { database }
import ./views { ClashView }

pub fn add_routes(edit router: http.Router<Text>) { router.write("POST /rooms", create) }

data BuiltIn { design: Design, at: Position }

pub data Movable { design: Design, at: Position }
  where design.kind is not :obstacle, "only a built-in piece can be an obstacle"

data NewRoom {
  name: RoomName,
  grid: Grid,
  built_in: List<BuiltIn> = [],
  furniture: List<Movable> = [],
} where built_in.size + furniture.size <= search.max_pieces, "a room holds at most 64 pieces"

NewRoom is Json

// The pieces get the ids 1, 2, 3 and so on, with the built-in ones first.
fn NewRoom.pieces(self) -> Pieces {
  var pieces = Map<Int, Piece>()
  for each in @built_in {
    pieces[pieces.size + 1] = Piece { design: each.design, at: each.at, owner: :building }
  }

  for each in @furniture {
    pieces[pieces.size + 1] = Piece { design: each.design, at: each.at, owner: :housing }
  }

  pieces
}

data UnusableRoom is Json { error: Text, message: Text, clashes: List<ClashView> }

fn refuse_room(clashes: List<ClashView>) -> Response {
  message = "the room has to be usable as it's supplied"
  http.json(422, json.encode(UnusableRoom { error: "unusable_room", message, clashes }))
}

fn create(staff: Staff<Text>, request: Request, new: NewRoom) -> Response {
  pieces = new.pieces()
  room = match plan.judge(new.grid, pieces) {
    :usable(first_plan) => Room(new.name, first_plan)
    :clashing(clashes) => return refuse_room(views.clash_views(clashes, pieces))
  }

  database.write(request, staff, (state, tx) => {
    id = tx.new_id()
    state.rooms.insert(id, Private(id, room))
    Created(views.room_view(id, room)).respond()
  })
}
