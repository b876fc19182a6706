// The routes for rooms.
import json { Json }
import server/http { Created, Reply, Request, Response, Staff }
import server/private_rows { Private }
import server/verbs { Verbs }
import ./grid { Grid }
import ./room { Room, RoomName }
import ./state { database }

pub fn add_routes(edit router: http.Router<Text>) { router.write("POST /rooms", create) }

data NewRoom is Json { name: RoomName, grid: Grid }
data RoomView is Json { id: Text, name: Text, grid: Grid }

fn create(staff: Staff<Text>, request: Request, new: NewRoom) -> Response {
  database.write(request, staff, (state, tx) => {
    id = tx.new_id()
    state.rooms.insert(id, Private(id, Room(new.name, new.grid)))
    Created(RoomView { id, name: new.name, grid: new.grid }).respond()
  })
}
