// What the claims mean by an alternative's changes, and why adopting it makes just those.
part of alternative

// The moves are just those for the pieces that differ.
pub spec fn is_difference(before: Pieces, after: Pieces, moves: [Move]) -> Bool {
  (every move in moves { is_change(before, after, move) })
    and (every id, _ in before { after.has(id) or moves.has(:remove(id)) })
    and every id, now in after { brings(before, moves, id, now) }
}

spec fn brings(before: Pieces, moves: [Move], id: Int, now: Piece) -> Bool {
  match before.get(id) {
    none => moves.has(:add(id, now))
    some(was) => was.at == now.at or moves.has(:place_alone(id, now.at))
  }
}

spec fn is_change(before: Pieces, after: Pieces, move: Move) -> Bool {
  match move {
    :add(id, piece) => not before.has(id) and after.get(id) == piece
    :place_alone(id, to) => before.get(id) is some(was) and was.at != to and after.get(id)?.at == to
    :remove(id) => before.has(id) and not after.has(id)
    :place_carrying(_, _) | :swap(_, _) => false
  }
}

// What adopting `after`, an alternative to `before`, should make of one piece of the `latest` plan.
pub spec fn adopted(before: Pieces, after: Pieces, latest: Pieces, id: Int) -> Piece? {
  match (before.get(id), after.get(id)) {
    (none, some(added)) => added
    (some(_), none) => none
    (some(was), some(now)) if was.at != now.at => Piece { ..try latest.get(id), at: now.at }
    else => latest.get(id)
  }
}

// Whether all of an alternative's moves can still be made on the `latest` plan.
pub spec fn loses_no_move(latest: Pieces, moves: [Move]) -> Bool {
  every move in moves {
    if move is :place_alone(id, _) { latest.has(id) }
  }
}

// However the plan has changed since, an alternative's moves put each piece that it changed where
// it shows it, and undo nothing else.
pub proof fn adopting_is_as_shown(
  before: Pieces,
  after: Pieces,
  latest: Pieces,
  moves: [Move],
  id: Int,
) {
  require is_difference(before, after, moves)

  claim piece_after(latest, moves, moves.size, id) == adopted(before, after, latest, id)

  adopts_so_far(before, after, latest, moves, moves.size, id)
}

// If no move is lost, adopting makes every change that it shows, and so both halves of a swap.
pub proof fn adopting_is_whole(
  before: Pieces,
  after: Pieces,
  latest: Pieces,
  moves: [Move],
  id: Int,
) {
  require is_difference(before, after, moves), loses_no_move(latest, moves)
  require after.get(id)?.at != before.get(id)?.at

  claim piece_after(latest, moves, moves.size, id)?.at == after.get(id)?.at

  adopting_is_as_shown(before, after, latest, moves, id)
}

proof fn adopts_so_far(
  before: Pieces,
  after: Pieces,
  latest: Pieces,
  moves: [Move],
  count: Int,
  id: Int,
) {
  require every move in moves { is_change(before, after, move) }
  require 0 <= count <= moves.size
  decreases count

  claim piece_after(latest, moves, count, id)
    == if any i in 0..count { moves[i].ids().has(id) } {
      adopted(before, after, latest, id)
    } else {
      latest.get(id)
    }

  if count > 0 { adopts_so_far(before, after, latest, moves, count - 1, id) }
}

// `is_all_in` covers every difference from the plan that it was an alternative to, and no other
// piece.
pub proof fn all_in_is_every_change(before: Pieces, kept: Alternative, plan: Pieces) {
  require is_difference(before, kept.pieces, kept.moves)

  claim kept.is_all_in(plan) == every id: Int {
    shown = kept.pieces.get(id)?.at
    shown == before.get(id)?.at or shown == plan.get(id)?.at
  }
}
