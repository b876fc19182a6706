// A batch that clashed, kept as the plan that it would have made: what it changes, and when it can
// be adopted. Adopting it sends its `moves` again as a batch.
part alternative_proof

import ./clash { Clash }
import ./moves { Move, piece_after }
import ./piece { Piece, Pieces }

pub const max_per_roommate = 50

// It's a record of one moment: `pieces` is version `version` of the shared plan, with the batch.
// `moves` is what's different between the two.
pub data Alternative {
  author: Text,
  version: Int,
  pieces: Pieces,
  moves: List<Move>,
  clashes: List<Clash>,
}

// Moves that make `after` from `before`. They name exact positions and carry nothing, so when
// they're made on a later plan, they still put each piece where `after` shows it.
pub fn moves_between(before: Pieces, after: Pieces) -> List<Move> {
  claim is_difference(before, after, result)

  var moves = List<Move>()
  for id, _ in before {
    invariant every gone, _ in before {
      _rest.has(gone) or after.has(gone) or moves.has(:remove(gone))
    }

    if not after.has(id) { moves.push(:remove(id)) }
  }

  for id, now in after {
    invariant every move in moves { is_change(before, after, move) }
    invariant every gone, _ in before { after.has(gone) or moves.has(:remove(gone)) }

    match before.get(id) {
      none => moves.push(:add(id, now))
      some(was) => if was.at != now.at { moves.push(:place_alone(id, now.at)) }
    }
  }

  moves
}

// A piece that an alternative moves, but that has been removed from the `latest` plan.
pub fn removed_piece(latest: Pieces, moves: [Move]) -> Int? {
  claim (result is none) == loses_no_move(latest, moves)

  for move in moves {
    if move is :place_alone(id, _) and not latest.has(id) { return id }
  }

  none
}

// Whether each piece that this changed is where it shows it in `plan`, or gone if it was removed.
pub fn Alternative.is_all_in(self, plan: Pieces) -> Bool {
  @moves.all(move => move.ids().all(id => plan.get(id)?.at == @pieces.get(id)?.at))
}
