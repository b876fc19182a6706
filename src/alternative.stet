// A batch that clashed, kept as the plan that it would have made.
import ./clash { Clash }
import ./moves { Move }
import ./piece { Pieces }

pub const max_per_roommate = 50

// It's a record of one moment: `pieces` is version `version` of the shared plan, with the batch.
// `moves` is what's different between the two.
pub data Alternative {
  author: Text,
  version: Int,
  pieces: Pieces,
  moves: List<Move>,
  clashes: List<Clash>,
}

// Whether each piece that this changed is where it shows it in `plan`, or gone if it was removed.
pub fn Alternative.is_all_in(self, plan: Pieces) -> Bool {
  @moves.all(move => move.ids().all(id => plan.get(id)?.at == @pieces.get(id)?.at))
}

// That covers every difference from the plan that it was an alternative to, and no other piece.
pub proof fn all_in_is_every_change(before: Pieces, kept: Alternative, plan: Pieces) {
  require moves.is_difference(before, kept.pieces, kept.moves)

  claim kept.is_all_in(plan) == every id: Int {
    shown = kept.pieces.get(id)?.at
    shown == before.get(id)?.at or shown == plan.get(id)?.at
  }
}
