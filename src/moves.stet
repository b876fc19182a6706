// Carries out a roommate's moves on a draft of the plan, and refuses those that they may not make.
// Nothing here looks for clashes, so a piece may pass through another on the way.
import server/store
import ./piece { Owner, Piece, Pieces, Position }

// A request's "place" is a `place_carrying`, which takes along the piece's loads. A `place_alone`
// moves just that piece, and is how an alternative says where each piece goes.
pub type Move =
  | add(Int, Piece)
  | place_alone(Int, Position)
  | place_carrying(Int, Position)
  | swap(Int, Int)
  | remove(Int)

// Stored alternatives keep the names that these cases once had.
pub Move is store.Row {
  place_alone as "place"
  place_carrying as "carry"
}

pub fn Move.ids(self) -> List<Int> {
  match self {
    :add(id, _) | :place_carrying(id, _) | :place_alone(id, _) | :remove(id) => [id]
    :swap(first, second) => [first, second]
  }
}

// The piece that the move puts something on.
pub fn Move.support(self) -> Int? {
  match self {
    :add(_, piece) => piece.at.on
    :place_carrying(_, to) | :place_alone(_, to) => to.on
    :swap(_, _) | :remove(_) => none
  }
}

// Who is making the moves, and everyone who lives in the room, by member id.
pub data Mover { id: Text, roommates: List<Text> }

// What someone left behind when they moved out is anyone's to clear away.
fn Mover.may_remove(self, owner: Owner) -> Bool {
  match owner {
    :building | :housing => false
    :student(id) => id == @id or not @roommates.has(id)
  }
}

// Why a move refuses its whole batch, and which piece it was for.
pub type BadMove = not_yours(Int) | built_in(Int) | too_high(Int) | carried_too_far(Int)

// `missing` has the pieces that couldn't be moved because they aren't there.
pub data Draft { pieces: Pieces, missing: List<Int> = [] }

// Whether the piece is still there, as the same thing with the same owner, wherever it stands.
pub fn is_kept(pieces: Pieces, id: Int, was: Piece) -> Bool {
  pieces.get(id) is some(now) and now.design == was.design and now.owner == was.owner
}

// Nothing is taken from housing or from another roommate, and nothing that's built in moves.
pub spec fn respects_others(before: Pieces, after: Pieces, mover: Mover) -> Bool {
  every id, was in before {
    match was.owner {
      :building => after.get(id) == was
      :housing => is_kept(after, id, was)
      :student(owner) =>
        owner == mover.id or not mover.roommates.has(owner) or is_kept(after, id, was)
    }
  }
}

// Each piece is the same thing that it was, with the same owner, or else it's new and the mover's.
pub spec fn is_made_from(before: Pieces, after: Pieces, mover: Mover) -> Bool {
  every id, now in after {
    if before.has(id) { is_kept(before, id, now) } else { now.owner == :student(mover.id) }
  }
}

// What the first `count` moves make of one piece. It's what the claims mean by doing as asked.
pub spec fn piece_after(pieces: Pieces, moves: [Move], count: Int, id: Int) -> Piece? {
  decreases count

  if not (0 < count <= moves.size) { return pieces.get(id) }
  was = piece_after(pieces, moves, count - 1, id)
  match moves[count - 1] {
    :add(new, piece) if new == id => piece
    :remove(gone) if gone == id => none
    :place_carrying(moved, to) | :place_alone(moved, to) if moved == id => Piece {
      ..try was,
      at: to,
    }
    :swap(a, b) if a == id or b == id => {
      other = piece_after(pieces, moves, count - 1, if a == id { b } else { a }) else return was
      traded(try was, other)
    }
    else => {
      load = try was
      support_id = load.at.on else return was
      support = piece_after(pieces, moves, count - 1, support_id) else return was
      other = piece_after(pieces, moves, count - 1, partner(moves[count - 1], support_id))
      to = carries_to(moves[count - 1], support_id, other) else return was
      if not load.lies_on(support) { return was }
      Piece { ..load, at: load.carried_with(support, to) else load.at }
    }
  }
}

// The piece that the move swaps this one with, or else this one.
spec fn partner(move: Move, id: Int) -> Int {
  match move {
    :swap(a, b) if a == id => b
    :swap(a, b) if b == id => a
    else => id
  }
}

// Where the move takes this piece along with what it supports, if it does. `other` is its partner.
spec fn carries_to(move: Move, id: Int, other: Piece?) -> Position? {
  if move is :place_carrying(moved, to) and moved == id { return to }
  if partner(move, id) == id { none } else { other?.at }
}

// Whether the move at this index would carry this piece past the last cell that a room can have.
pub spec fn carries_too_far(pieces: Pieces, moves: [Move], index: Int, id: Int) -> Bool {
  move = moves.get(index) else return false
  load = piece_after(pieces, moves, index, id) else return false
  support_id = load.at.on else return false
  support = piece_after(pieces, moves, index, support_id) else return false
  other = piece_after(pieces, moves, index, partner(move, support_id))
  to = carries_to(move, support_id, other) else return false
  not move.ids().has(id) and load.lies_on(support) and load.carried_with(support, to) is none
}

// A piece that has taken the other's place, and kept its own lift.
spec fn traded(piece: Piece, other: Piece) -> Piece {
  Piece { ..piece, at: Position { ..other.at, lift_cm: piece.at.lift_cm } }
}

// Whether the move at this index is the mover's to make, once those before it have been made.
pub spec fn is_allowed(pieces: Pieces, mover: Mover, moves: [Move], index: Int) -> Bool {
  move = moves.get(index) else return true
  if any id: Int { carries_too_far(pieces, moves, index, id) } { return false }
  match move {
    :add(_, piece) =>
      piece.owner == :student(mover.id) and piece.at.lift_cm <= piece.design.max_lift_cm
    :place_carrying(id, to) | :place_alone(id, to) => {
      piece = piece_after(pieces, moves, index, id) else return true
      piece.owner != :building and to.lift_cm <= piece.design.max_lift_cm
    }
    :swap(a, b) => piece_after(pieces, moves, index, a)?.owner != :building
      and piece_after(pieces, moves, index, b)?.owner != :building
    :remove(id) => {
      piece = piece_after(pieces, moves, index, id) else return true
      piece.owner is :student(owner) and (owner == mover.id or not mover.roommates.has(owner))
    }
  }
}

// Whether the move at this index places or swaps this piece, though it isn't there by then.
pub spec fn misses(pieces: Pieces, moves: [Move], index: Int, id: Int) -> Bool {
  move = moves.get(index) else return false
  is_named = match move {
    :place_carrying(moved, _) | :place_alone(moved, _) => moved == id
    :swap(a, b) => a == id or b == id
    :add(_, _) | :remove(_) => false
  }

  is_named and piece_after(pieces, moves, index, id) is none
}

// Whether the move names this piece, or the one that it's on.
pub spec fn touches(move: Move, id: Int, piece: Piece?) -> Bool {
  move.ids().has(id) or (piece?.at.on is some(support) and move.ids().has(support))
}

pub fn draft(pieces: Pieces, mover: Mover, moves: [Move]) -> Draft {
  claim succeeds == every i in 0..moves.size { is_allowed(pieces, mover, moves, i) }
  claim if succeeds {
    every id: Int {
      result.pieces.get(id) == piece_after(pieces, moves, moves.size, id)
    }
  }

  claim if succeeds {
    every id: Int {
      result.missing.has(id) == any i in 0..moves.size { misses(pieces, moves, i, id) }
    }
  }

  claim if succeeds { respects_others(pieces, result.pieces, mover) }
  claim if succeeds { is_made_from(pieces, result.pieces, mover) }

  // A piece is left alone if no move names it or its support.
  claim if succeeds {
    every id: Int {
      moves.any(move => touches(move, id, pieces.get(id)))
        or result.pieces.get(id) == pieces.get(id)
    }
  }

  var changed = Draft { pieces }
  for done, move in moves {
    invariant every id: Int {
      changed.pieces.get(id) == piece_after(pieces, moves, done, id)
    }

    invariant every i in 0..done { is_allowed(pieces, mover, moves, i) }
    invariant every id: Int {
      changed.missing.has(id) == any i in 0..done { misses(pieces, moves, i, id) }
    }

    invariant is_made_from(pieces, changed.pieces, mover)

    // Not even a piece that this batch has removed gives up its id.
    if move is :add(id, _) and pieces.has(id) { panic("a new piece's id has been used") }
    changed.apply(mover, move)
  }

  changed
}

fn Draft.apply(edit self, mover: Mover, move: Move) {
  claim respects_others(old @pieces, @pieces, mover)
  claim every id: Int {
    touches(move, id, (old @pieces).get(id)) or @pieces.get(id) == (old @pieces).get(id)
  }

  // A swap moves both of its pieces or neither.
  claim if move is :swap(a, b) {
    if succeeds and (old @pieces).has(a) and (old @pieces).has(b) {
      @pieces[a] == traded((old @pieces)[a], (old @pieces)[b])
        and @pieces[b] == traded((old @pieces)[b], (old @pieces)[a])
    } else {
      identical(@pieces, old @pieces) and (fails or not @missing.is_empty())
    }
  }

  match move {
    :add(id, piece) => {
      if piece.owner != :student(mover.id) { fail BadMove.not_yours(id) }
      if piece.is_too_high() { fail BadMove.too_high(id) }
      if @pieces.has(id) { panic("a new piece's id is in use") }
      @pieces[id] = piece
    }
    :place_carrying(id, to) | :place_alone(id, to) => if @find_movable(id) is some(piece) {
      moved = Piece { ..piece, at: to }
      if moved.is_too_high() { fail BadMove.too_high(id) }
      if move is :place_carrying(_, _) { @set_down(@loads(id, piece, to, except: id)) }
      @pieces[id] = moved
    }
    :swap(a, b) => {
      (some(first), some(second)) = (@find_movable(a), @find_movable(b)) else return
      if a == b { return }
      on_first = @loads(a, first, second.at, except: b)
      on_second = @loads(b, second, first.at, except: a)
      @set_down(on_first)
      @set_down(on_second)
      @pieces[a] = Piece { ..first, at: Position { ..second.at, lift_cm: first.at.lift_cm } }
      @pieces[b] = Piece { ..second, at: Position { ..first.at, lift_cm: second.at.lift_cm } }
    }
    :remove(id) => {
      piece = @pieces.get(id) else return  // It's gone already, which is what was wanted.
      if not mover.may_remove(piece.owner) { fail BadMove.not_yours(id) }
      @pieces.retain((other_id, _) => other_id != id)
    }
  }
}

// The pieces that `support`, which has this id, takes along to `to`, as they'll be there.
fn Draft.loads(self, id: Int, support: Piece, to: Position, except: Int) -> Pieces {
  claim fails == any load_id, load in @pieces {
    load_id != except
      and load.at.on == id
      and load.lies_on(support)
      and load.carried_with(support, to) is none
  }

  claim if succeeds {
    every load_id: Int {
      result.get(load_id)
        == if load_id == except { none } else { as_carried(@pieces.get(load_id), id, support, to) }
    }
  }

  var loads = Map<Int, Piece>()
  for load_id, load in @pieces {
    invariant every each_id: Int {
      loads.get(each_id)
        == if each_id == except or _rest.has(each_id) {
          none
        } else {
          as_carried(@pieces.get(each_id), id, support, to)
        }
    }

    if load_id == except or load.at.on != id or not load.fits_on(support) { continue }
    at = load.carried_with(support, to) else fail BadMove.carried_too_far(load_id)
    loads[load_id] = Piece { ..load, at }
  }

  loads
}

spec fn as_carried(piece: Piece?, id: Int, support: Piece, to: Position) -> Piece? {
  claim if result is some(now) {
    piece is some(was)
      and was.owner is not :building
      and now.owner == was.owner
      and now.design == was.design
  }

  load = try piece
  if load.at.on != id or not load.lies_on(support) { return none }
  at = try load.carried_with(support, to)
  Piece { ..load, at }
}

fn Draft.set_down(edit self, loads: Pieces) {
  claim every id: Int {
    @pieces.get(id) == (loads.get(id) else (old @pieces).get(id))
  }

  for id, load in loads { @pieces[id] = load }
}

// Returns none, and makes a note of that, if the piece isn't there.
fn Draft.find_movable(edit self, id: Int) -> Piece? {
  piece = @pieces.get(id) else {
    @missing.push_unique(id)
    return none
  }

  if piece.owner is :building { fail BadMove.built_in(id) }
  piece
}

// At the end of a batch, a swap's pieces are each where the other was, unless a later move names
// one, or what it's on.
pub proof fn swap_stands(pieces: Pieces, moves: [Move], index: Int, a: Int, b: Int) {
  require moves.get(index) == :swap(a, b)
  require not misses(pieces, moves, index, a), not misses(pieces, moves, index, b)
  require every i in index + 1..moves.size {
    not touches(moves[i], a, piece_after(pieces, moves, index + 1, a))
      and not touches(moves[i], b, piece_after(pieces, moves, index + 1, b))
  }

  claim piece_after(pieces, moves, index, a) is some(first)
    and piece_after(pieces, moves, index, b) is some(second)
    and piece_after(pieces, moves, moves.size, a) == traded(first, second)
    and piece_after(pieces, moves, moves.size, b) == traded(second, first)

  stays_put(pieces, moves, index + 1, moves.size, a)
  stays_put(pieces, moves, index + 1, moves.size, b)
}

// Rule 12. When a move places or swaps a piece, what that supports is then in the same spot on it.
pub proof fn load_comes_along(
  pieces: Pieces,
  mover: Mover,
  moves: [Move],
  index: Int,
  load_id: Int,
  support_id: Int,
) {
  require is_allowed(pieces, mover, moves, index)
  require moves.get(index) is some(move)
    and (move is :place_carrying(_, _) or move is :swap(_, _))
    and move.ids().has(support_id)
    and not move.ids().has(load_id)

  claim if piece_after(pieces, moves, index, load_id) is some(load)
      and piece_after(pieces, moves, index, support_id) is some(support)
      and load.at.on == support_id
      and load.lies_on(support) {
    piece_after(pieces, moves, index + 1, load_id) is some(now)
      and piece_after(pieces, moves, index + 1, support_id) is some(support_now)
      and now.at.on == support_id
      and load.has_same_spot(support, now, support_now)
  }

  prove not carries_too_far(pieces, moves, index, load_id)
}

// So every move stands until a later one names its piece, or what that's on.
pub proof fn stays_put(pieces: Pieces, moves: [Move], from: Int, to: Int, id: Int) {
  require 0 <= from <= to <= moves.size
  require every i in from..to {
    not touches(moves[i], id, piece_after(pieces, moves, from, id))
  }

  decreases to

  claim piece_after(pieces, moves, to, id) == piece_after(pieces, moves, from, id)

  if from < to { stays_put(pieces, moves, from, to - 1, id) }
}
