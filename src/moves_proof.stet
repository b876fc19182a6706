// What the claims mean by making a batch's moves, and what follows from that. The specs go one
// piece at a time, and call nothing of `draft`.
part of moves

// What the first `count` moves make of one piece. It's what the claims mean by doing as asked.
pub spec fn piece_after(pieces: Pieces, moves: [Move], count: Int, id: Int) -> Piece? {
  decreases count

  if not (0 < count <= moves.size) { return pieces.get(id) }
  was = piece_after(pieces, moves, count - 1, id)
  match moves[count - 1] {
    :add(new, piece) if new == id => piece
    :remove(gone) if gone == id => none
    :place_carrying(moved, to) | :place_alone(moved, to) if moved == id => Piece {
      ..try was,
      at: to,
    }
    :swap(a, b) if a == id or b == id => {
      other = piece_after(pieces, moves, count - 1, if a == id { b } else { a }) else return was
      traded(try was, other)
    }
    else => {
      load = try was
      support_id = load.at.on else return was
      support = piece_after(pieces, moves, count - 1, support_id) else return was
      other = piece_after(pieces, moves, count - 1, partner(moves[count - 1], support_id))
      to = carries_to(moves[count - 1], support_id, other) else return was
      if not load.lies_on(support) { return was }
      Piece { ..load, at: load.carried_with(support, to) else load.at }
    }
  }
}

// The piece that the move swaps this one with, or else this one.
spec fn partner(move: Move, id: Int) -> Int {
  match move {
    :swap(a, b) if a == id => b
    :swap(a, b) if b == id => a
    else => id
  }
}

// Where the move takes this piece along with what it supports, if it does. `other` is its partner.
spec fn carries_to(move: Move, id: Int, other: Piece?) -> Position? {
  if move is :place_carrying(moved, to) and moved == id { return to }
  if partner(move, id) == id { none } else { other?.at }
}

// A piece that has taken the other's place, and kept its own lift.
spec fn traded(piece: Piece, other: Piece) -> Piece {
  Piece { ..piece, at: Position { ..other.at, lift_cm: piece.at.lift_cm } }
}

spec fn as_carried(piece: Piece?, id: Int, support: Piece, to: Position) -> Piece? {
  claim if result is some(now) {
    piece is some(was)
      and was.owner is not :building
      and now.owner == was.owner
      and now.design == was.design
  }

  load = try piece
  if load.at.on != id or not load.lies_on(support) { return none }
  at = try load.carried_with(support, to)
  Piece { ..load, at }
}

// Whether the move at this index is the mover's to make, once those before it have been made.
pub spec fn is_allowed(pieces: Pieces, mover: Mover, moves: [Move], index: Int) -> Bool {
  move = moves.get(index) else return true
  if any id: Int { carries_too_far(pieces, moves, index, id) } { return false }
  match move {
    :add(_, piece) =>
      piece.owner == :student(mover.id) and piece.at.lift_cm <= piece.design.max_lift_cm
    :place_carrying(id, to) | :place_alone(id, to) => {
      piece = piece_after(pieces, moves, index, id) else return true
      piece.owner != :building and to.lift_cm <= piece.design.max_lift_cm
    }
    :swap(a, b) => piece_after(pieces, moves, index, a)?.owner != :building
      and piece_after(pieces, moves, index, b)?.owner != :building
    :remove(id) => {
      piece = piece_after(pieces, moves, index, id) else return true
      piece.owner is :student(owner) and (owner == mover.id or not mover.roommates.has(owner))
    }
  }
}

// Whether the move at this index would carry this piece past the last cell that a room can have.
pub spec fn carries_too_far(pieces: Pieces, moves: [Move], index: Int, id: Int) -> Bool {
  move = moves.get(index) else return false
  load = piece_after(pieces, moves, index, id) else return false
  support_id = load.at.on else return false
  support = piece_after(pieces, moves, index, support_id) else return false
  other = piece_after(pieces, moves, index, partner(move, support_id))
  to = carries_to(move, support_id, other) else return false
  not move.ids().has(id) and load.lies_on(support) and load.carried_with(support, to) is none
}

// Whether the move at this index places or swaps this piece, though it isn't there by then.
pub spec fn misses(pieces: Pieces, moves: [Move], index: Int, id: Int) -> Bool {
  move = moves.get(index) else return false
  is_named = match move {
    :place_carrying(moved, _) | :place_alone(moved, _) => moved == id
    :swap(a, b) => a == id or b == id
    :add(_, _) | :remove(_) => false
  }

  is_named and piece_after(pieces, moves, index, id) is none
}

// Whether the move names this piece, or the one that it's on.
pub spec fn touches(move: Move, id: Int, piece: Piece?) -> Bool {
  move.ids().has(id) or (piece?.at.on is some(support) and move.ids().has(support))
}

// Nothing is taken from housing or from another roommate, and nothing that's built in moves.
pub spec fn respects_others(before: Pieces, after: Pieces, mover: Mover) -> Bool {
  every id, was in before {
    match was.owner {
      :building => after.get(id) == was
      :housing => is_kept(after, id, was)
      :student(owner) =>
        owner == mover.id or not mover.roommates.has(owner) or is_kept(after, id, was)
    }
  }
}

// Each piece is the same thing that it was, with the same owner, or else it's new and the mover's.
pub spec fn is_made_from(before: Pieces, after: Pieces, mover: Mover) -> Bool {
  every id, now in after {
    if before.has(id) { is_kept(before, id, now) } else { now.owner == :student(mover.id) }
  }
}

// Whether the piece is still there, as the same thing with the same owner, wherever it stands.
spec fn is_kept(pieces: Pieces, id: Int, was: Piece) -> Bool {
  pieces.get(id) is some(now) and now.design == was.design and now.owner == was.owner
}

// Every move stands until a later one names its piece, or what that's on.
pub proof fn stays_put(pieces: Pieces, moves: [Move], from: Int, to: Int, id: Int) {
  require 0 <= from <= to <= moves.size
  require every i in from..to {
    not touches(moves[i], id, piece_after(pieces, moves, from, id))
  }

  decreases to

  claim piece_after(pieces, moves, to, id) == piece_after(pieces, moves, from, id)

  if from < to { stays_put(pieces, moves, from, to - 1, id) }
}

// At the end of a batch, a swap's pieces are each where the other was, unless a later move names
// one, or what it's on.
pub proof fn swap_stands(pieces: Pieces, moves: [Move], index: Int, a: Int, b: Int) {
  require moves.get(index) == :swap(a, b)
  require not misses(pieces, moves, index, a), not misses(pieces, moves, index, b)
  require every i in index + 1..moves.size {
    not touches(moves[i], a, piece_after(pieces, moves, index + 1, a))
      and not touches(moves[i], b, piece_after(pieces, moves, index + 1, b))
  }

  claim piece_after(pieces, moves, index, a) is some(first)
    and piece_after(pieces, moves, index, b) is some(second)
    and piece_after(pieces, moves, moves.size, a) == traded(first, second)
    and piece_after(pieces, moves, moves.size, b) == traded(second, first)

  stays_put(pieces, moves, index + 1, moves.size, a)
  stays_put(pieces, moves, index + 1, moves.size, b)
}

// Rule 12. When a move places or swaps a piece, what that supports is then in the same spot on it.
pub proof fn load_comes_along(
  pieces: Pieces,
  mover: Mover,
  moves: [Move],
  index: Int,
  load_id: Int,
  support_id: Int,
) {
  require is_allowed(pieces, mover, moves, index)
  require moves.get(index) is some(move)
    and (move is :place_carrying(_, _) or move is :swap(_, _))
    and move.ids().has(support_id)
    and not move.ids().has(load_id)

  claim if piece_after(pieces, moves, index, load_id) is some(load)
      and piece_after(pieces, moves, index, support_id) is some(support)
      and load.at.on == support_id
      and load.lies_on(support) {
    piece_after(pieces, moves, index + 1, load_id) is some(now)
      and piece_after(pieces, moves, index + 1, support_id) is some(support_now)
      and now.at.on == support_id
      and load.has_same_spot(support, now, support_now)
  }

  prove not carries_too_far(pieces, moves, index, load_id)
}
