// Carries out a roommate's moves on a draft of the plan, and refuses those that they may not make.
// Nothing here looks for clashes, so a piece may pass through another on the way.
part moves_proof

import server/store
import ./piece { Owner, Piece, Pieces, Position }

// A request's "place" is a `place_carrying`, which takes along the piece's loads. A `place_alone`
// moves just that piece, and is how an alternative says where each piece goes.
pub type Move =
  | add(Int, Piece)
  | place_alone(Int, Position)
  | place_carrying(Int, Position)
  | swap(Int, Int)
  | remove(Int)

// Stored alternatives keep the names that these cases once had.
pub Move is store.Row {
  place_alone as "place"
  place_carrying as "carry"
}

pub fn Move.ids(self) -> List<Int> {
  match self {
    :add(id, _) | :place_carrying(id, _) | :place_alone(id, _) | :remove(id) => [id]
    :swap(first, second) => [first, second]
  }
}

// The piece that the move puts something on.
pub fn Move.support(self) -> Int? {
  match self {
    :add(_, piece) => piece.at.on
    :place_carrying(_, to) | :place_alone(_, to) => to.on
    :swap(_, _) | :remove(_) => none
  }
}

// Who is making the moves, and everyone who lives in the room, by member id.
pub data Mover { id: Text, roommates: List<Text> }

// What someone left behind when they moved out is anyone's to clear away.
fn Mover.may_remove(self, owner: Owner) -> Bool {
  match owner {
    :building | :housing => false
    :student(id) => id == @id or not @roommates.has(id)
  }
}

// Why a move refuses its whole batch, and which piece it was for.
pub type BadMove = not_yours(Int) | built_in(Int) | too_high(Int) | carried_too_far(Int)

// `missing` has the pieces that couldn't be moved because they aren't there.
pub data Draft { pieces: Pieces, missing: List<Int> = [] }

// Makes the moves in order, or fails at the first that isn't allowed.
pub fn draft(pieces: Pieces, mover: Mover, moves: [Move]) -> Draft {
  claim succeeds == every i in 0..moves.size { is_allowed(pieces, mover, moves, i) }
  claim if succeeds {
    every id: Int {
      result.pieces.get(id) == piece_after(pieces, moves, moves.size, id)
    }
  }

  claim if succeeds {
    every id: Int {
      result.missing.has(id) == any i in 0..moves.size { misses(pieces, moves, i, id) }
    }
  }

  claim if succeeds { respects_others(pieces, result.pieces, mover) }
  claim if succeeds { is_made_from(pieces, result.pieces, mover) }

  // A piece is left alone if no move names it or its support.
  claim if succeeds {
    every id: Int {
      moves.any(move => touches(move, id, pieces.get(id)))
        or result.pieces.get(id) == pieces.get(id)
    }
  }

  var changed = Draft { pieces }
  for done, move in moves {
    invariant every id: Int {
      changed.pieces.get(id) == piece_after(pieces, moves, done, id)
    }

    invariant every i in 0..done { is_allowed(pieces, mover, moves, i) }
    invariant every id: Int {
      changed.missing.has(id) == any i in 0..done { misses(pieces, moves, i, id) }
    }

    invariant is_made_from(pieces, changed.pieces, mover)

    // Not even a piece that this batch has removed gives up its id.
    if move is :add(id, _) and pieces.has(id) { panic("a new piece's id has been used") }
    changed.apply(mover, move)
  }

  changed
}

fn Draft.apply(edit self, mover: Mover, move: Move) {
  claim respects_others(old @pieces, @pieces, mover)
  claim every id: Int {
    touches(move, id, (old @pieces).get(id)) or @pieces.get(id) == (old @pieces).get(id)
  }

  // A swap moves both of its pieces or neither.
  claim if move is :swap(a, b) {
    if succeeds and (old @pieces).has(a) and (old @pieces).has(b) {
      @pieces[a] == traded((old @pieces)[a], (old @pieces)[b])
        and @pieces[b] == traded((old @pieces)[b], (old @pieces)[a])
    } else {
      identical(@pieces, old @pieces) and (fails or not @missing.is_empty())
    }
  }

  match move {
    :add(id, piece) => {
      if piece.owner != :student(mover.id) { fail BadMove.not_yours(id) }
      if piece.is_too_high() { fail BadMove.too_high(id) }
      if @pieces.has(id) { panic("a new piece's id is in use") }
      @pieces[id] = piece
    }
    :place_carrying(id, to) | :place_alone(id, to) => if @find_movable(id) is some(piece) {
      moved = Piece { ..piece, at: to }
      if moved.is_too_high() { fail BadMove.too_high(id) }
      if move is :place_carrying(_, _) { @set_down(@loads(id, piece, to, except: id)) }
      @pieces[id] = moved
    }
    :swap(a, b) => {
      (some(first), some(second)) = (@find_movable(a), @find_movable(b)) else return
      if a == b { return }
      on_first = @loads(a, first, second.at, except: b)
      on_second = @loads(b, second, first.at, except: a)
      @set_down(on_first)
      @set_down(on_second)
      @pieces[a] = Piece { ..first, at: Position { ..second.at, lift_cm: first.at.lift_cm } }
      @pieces[b] = Piece { ..second, at: Position { ..first.at, lift_cm: second.at.lift_cm } }
    }
    :remove(id) => {
      piece = @pieces.get(id) else return  // It's gone already, which is what was wanted.
      if not mover.may_remove(piece.owner) { fail BadMove.not_yours(id) }
      @pieces.retain((other_id, _) => other_id != id)
    }
  }
}

// The pieces that `support`, which has this id, takes along to `to`, as they'll be there.
fn Draft.loads(self, id: Int, support: Piece, to: Position, except: Int) -> Pieces {
  claim fails == any load_id, load in @pieces {
    load_id != except
      and load.at.on == id
      and load.lies_on(support)
      and load.carried_with(support, to) is none
  }

  claim if succeeds {
    every load_id: Int {
      result.get(load_id)
        == if load_id == except { none } else { as_carried(@pieces.get(load_id), id, support, to) }
    }
  }

  var loads = Map<Int, Piece>()
  for load_id, load in @pieces {
    invariant every each_id: Int {
      loads.get(each_id)
        == if each_id == except or _rest.has(each_id) {
          none
        } else {
          as_carried(@pieces.get(each_id), id, support, to)
        }
    }

    if load_id == except or load.at.on != id or not load.fits_on(support) { continue }
    at = load.carried_with(support, to) else fail BadMove.carried_too_far(load_id)
    loads[load_id] = Piece { ..load, at }
  }

  loads
}

fn Draft.set_down(edit self, loads: Pieces) {
  claim every id: Int {
    @pieces.get(id) == (loads.get(id) else (old @pieces).get(id))
  }

  for id, load in loads { @pieces[id] = load }
}

// Returns none, and makes a note of that, if the piece isn't there.
fn Draft.find_movable(edit self, id: Int) -> Piece? {
  piece = @pieces.get(id) else {
    @missing.push_unique(id)
    return none
  }

  if piece.owner is :building { fail BadMove.built_in(id) }
  piece
}
