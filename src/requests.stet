// What clients send, and how it becomes a room's pieces or a batch's moves. A request that breaks a
// `where` here gets 400.
import format
import json { Json }
import server/http
import ./grid { Grid, Length }
import ./moves { Move }
import ./older_design { NewDesign }
import ./piece { Piece, Pieces, Position, max_pieces }
import ./refusals
import ./room { Batch, Room, RoomName }

pub data BuiltIn { design: NewDesign, at: Position }

pub data Movable<At> { design: NewDesign, at: At }
  where design.kind is not :obstacle, "only a built-in piece can be an obstacle"

// A `where`'s message can't name a constant, so a scene checks that this one agrees with
// max_pieces.
pub data NewRoom {
  name: RoomName,
  grid: Grid,
  built_in: List<BuiltIn> = [],
  furniture: List<Movable<Position>> = [],
}
  where built_in.size + furniture.size <= max_pieces, "a room holds at most 64 pieces",
    grid.door_clears_walls(), "the door would hit the opposite wall",
    built_in.all(each => each.at.on is none) and furniture.all(each => each.at.on is none),
    "in a new room, no piece can be on another"

pub NewRoom is Json

// The pieces get the ids 1, 2, 3 and so on, with the built-in ones first.
pub fn NewRoom.pieces(self) -> Pieces {
  var pieces = Map<Int, Piece>()
  for each in @built_in {
    pieces[pieces.size + 1] = Piece { design: each.design, at: each.at, owner: :building }
  }

  for each in @furniture {
    pieces[pieces.size + 1] = Piece { design: each.design, at: each.at, owner: :housing }
  }

  pieces
}

pub type PageSize = Int where 1 <= it <= 200
pub data WantedPage is http.Query { from: Text = "", limit: PageSize = 50 }

pub data NewPathWidth is Json { path_width: Length }

// Which of a request's `add` moves.
pub type AddNumber = Int where it >= 1

pub data SentPosition { position: format.Flat<Position>, on_new: AddNumber? = none }
  where position.value.on is none or on_new is none, "a piece can't have both on and on_new"

pub data Placing { piece: Int, at: SentPosition }
pub data Swapping { piece: Int, other: Int }
pub data Removing { piece: Int }
pub type SentMove = add(Movable<SentPosition>) | place(Placing) | swap(Swapping) | remove(Removing)
SentMove is Json { tag = :member("type") }

pub data SentBatch is Json { base_version: Int, moves: List<SentMove> = [] }
  where moves.size <= 256, "a batch has at most 256 moves"

// The `adopted` moves, and then the request's own. The room gives out its new pieces' ids.
pub fn SentBatch.to_batch(self, edit room: Room, author: Str, adopted: [Move]) -> Batch {
  // The ids are given out first, since `on_new` may name a later move.
  var new_ids = List<Int>()
  for move in @moves {
    if move is :add(_) { new_ids.push(room.new_piece_id()) }
  }

  Batch { base_version: @base_version, moves: adopted + @to_moves(new_ids, author) }
}

// Gives each new piece its owner, and the next of `new_ids`.
fn SentBatch.to_moves(self, new_ids: [Int], author: Str) -> List<Move> {
  var made = List<Move>(), add_count = 0
  for move in @moves {
    made.push(match move {
      :add(new) => {
        at = new.at.to_position(new_ids)
        add_count += 1
        :add(new_ids[add_count - 1], Piece { design: new.design, at, owner: :student(author) })
      }
      :place(placing) => :place_carrying(placing.piece, placing.at.to_position(new_ids))
      :swap(swapping) => :swap(swapping.piece, swapping.other)
      :remove(removing) => :remove(removing.piece)
    })
  }

  made
}

fn SentPosition.to_position(self, new_ids: [Int]) -> Position {
  number = @on_new else return @position.value
  id = new_ids.get(number - 1) else fail refusals.no_such_add(number)
  Position { ..@position.value, on: id }
}
