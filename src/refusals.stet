// How the routes for rooms and batches say no. Who may ask at all is up to access.stet.
import error { Error }
import json { Json }
import server/http { Response }
import ./clash { Clash }
import ./moves { BadMove }
import ./piece { Pieces, max_pieces }
import ./room { BadBatch }
import ./views { ClashView }

data UnusableRoom is Json { error: Text, message: Text, clashes: List<ClashView> }

// This is a whole response, since an Error has no place for the clashes.
pub fn unusable_room(message: Str, clashes: [Clash], pieces: Pieces) -> Response {
  shown = views.clash_views(clashes, pieces)
  http.json(422, json.encode(UnusableRoom { error: "unusable_room", message, clashes: shown }))
}

pub fn occupied() -> Error {
  error.conflict("move the roommates out first", code: "occupied")
}

pub fn path_too_wide() -> Error {
  error.bad_request("the path can't be wider than the door or the room")
}

pub fn no_such_student() -> Error { error.not_found("nobody has signed up by that name") }

pub fn is_staff() -> Error {
  error.conflict("a staff account can't be a roommate", code: "is_staff")
}

pub fn room_full() -> Error { error.conflict("the room is full", code: "room_full") }

pub fn bad_move(why: BadMove) -> Error {
  match why {
    :not_yours(id) => error.forbidden("piece {id} isn't yours to add or remove", code: "not_yours")
    :built_in(id) => error.forbidden("piece {id} is built in", code: "built_in")
    :too_high(id) =>
      error.new(422, "piece {id} can't be raised by more than its max_lift_cm", code: "too_high")
    :carried_too_far(id) =>
      error.new(422, "piece {id} would be carried past cell 99", code: "carried_too_far")
  }
}

pub fn bad_batch(why: BadBatch) -> Error {
  match why {
    :no_such_version =>
      error.new(422, "the plan has never had that version", code: "no_such_version")
    :no_such_piece(id) => no_such_piece("there has never been a piece {id}")
    :too_many_pieces =>
      error.conflict("a room holds at most {max_pieces} pieces", code: "too_many_pieces")
  }
}

// An `on_new` is past the request's last `add`.
pub fn no_such_add(number: Int) -> Error {
  no_such_piece("this request adds fewer than {number} pieces")
}

fn no_such_piece(take message: error.Sentence) -> Error {
  error.new(422, message, code: "no_such_piece")
}

pub fn piece_removed(id: Int) -> Error {
  error.conflict("this moves piece {id}, which has been removed", code: "piece_removed")
}

pub fn too_many_alternatives() -> Error {
  error.conflict(
    "this batch clashes, and you have too many alternatives to keep another",
    code: "too_many_alternatives",
  )
}

pub fn not_the_author() -> Error {
  error.forbidden("only its author withdraws an alternative", code: "not_yours")
}
