// Carries out a roommate's moves on a draft of the plan, and refuses those that they may not make.
// Nothing here looks at geometry, so a piece may pass through another on the way.
import ./piece { Owner, Piece, Pieces, Position }

pub type Move = add(Int, Piece) | place(Int, Position) | swap(Int, Int) | remove(Int)

pub fn Move.ids(self) -> List<Int> {
  match self {
    :add(id, _) | :place(id, _) | :remove(id) => [id]
    :swap(first, second) => [first, second]
  }
}

// Who is making the moves, and everyone who lives in the room, by member id.
pub data Mover { id: Text, roommates: List<Text> }

// What someone left behind when they moved out is anyone's to clear away.
fn Mover.may_remove(self, owner: Owner) -> Bool {
  match owner {
    :building | :housing => false
    :student(id) => id == @id or not @roommates.has(id)
  }
}

// These say which piece the move was for.
pub type Forbidden = not_yours(Int) | built_in(Int)

// `missing` has the pieces that couldn't be moved because they aren't there.
pub data Draft { pieces: Pieces, missing: List<Int> = [] }

// Whether the piece is still there, as the same thing with the same owner, wherever it stands.
pub fn is_kept(pieces: Pieces, id: Int, was: Piece) -> Bool {
  pieces.get(id) is some(now) and now.design == was.design and now.owner == was.owner
}

// Nothing is taken from housing or from another roommate, and nothing that's built in moves.
pub spec fn respects_others(before: Pieces, after: Pieces, mover: Mover) -> Bool {
  every id, was in before {
    match was.owner {
      :building => after.get(id) == was
      :housing => is_kept(after, id, was)
      :student(owner) =>
        owner == mover.id or not mover.roommates.has(owner) or is_kept(after, id, was)
    }
  }
}

pub fn draft(pieces: Pieces, mover: Mover, moves: [Move]) -> Draft {
  claim if succeeds { respects_others(pieces, result.pieces, mover) }

  // A piece that no move names is left alone.
  claim if succeeds {
    every id: Int {
      moves.any(move => move.ids().has(id)) or result.pieces.get(id) == pieces.get(id)
    }
  }

  var changed = Draft { pieces }
  for move in moves { changed.apply(mover, move) }

  changed
}

fn Draft.apply(edit self, mover: Mover, move: Move) {
  claim respects_others(old @pieces, @pieces, mover)
  claim every id: Int {
    move.ids().has(id) or @pieces.get(id) == (old @pieces).get(id)
  }

  // A swap moves both of its pieces or neither.
  claim if move is :swap(a, b) {
    if succeeds and (old @pieces).has(a) and (old @pieces).has(b) {
      @pieces[a].at == (old @pieces)[b].at and @pieces[b].at == (old @pieces)[a].at
    } else {
      identical(@pieces, old @pieces) and (fails or not @missing.is_empty())
    }
  }

  match move {
    :add(id, piece) => {
      if piece.owner != :student(mover.id) { fail Forbidden.not_yours(id) }
      if @pieces.has(id) { panic("a new piece's id is in use") }
      @pieces[id] = piece
    }
    :place(id, to) => if @find_movable(id) is some(piece) {
      @pieces[id] = Piece { ..piece, at: to }
    }
    :swap(a, b) => {
      (some(first), some(second)) = (@find_movable(a), @find_movable(b)) else return
      @pieces[a] = Piece { ..first, at: second.at }
      @pieces[b] = Piece { ..second, at: first.at }
    }
    :remove(id) => {
      piece = @pieces.get(id) else return  // It's gone already, which is what was wanted.
      if not mover.may_remove(piece.owner) { fail Forbidden.not_yours(id) }
      @pieces.retain((other_id, _) => other_id != id)
    }
  }
}

// Returns none, and makes a note of that, if the piece isn't there.
fn Draft.find_movable(edit self, id: Int) -> Piece? {
  piece = @pieces.get(id) else {
    @missing.push_unique(id)
    return none
  }

  if piece.owner is :building { fail Forbidden.built_in(id) }
  piece
}

// Moves that make `after` from `before`. They name exact positions and have no swaps, so when
// they're made on a later plan, they still put each piece where `after` shows it.
pub fn between(before: Pieces, after: Pieces) -> List<Move> {
  var moves = List<Move>()
  for id, _ in before {
    if not after.has(id) { moves.push(:remove(id)) }
  }

  for id, now in after {
    match before.get(id) {
      none => moves.push(:add(id, now))
      some(was) => if was.at != now.at { moves.push(:place(id, now.at)) }
    }
  }

  moves
}
