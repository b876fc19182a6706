// A batch that clashed, kept as the plan that it would have made.
import ./clash { Clash }
import ./moves { Move }
import ./piece { Pieces }

pub const max_per_roommate = 50

// It's a record of one moment: `pieces` is version `version` of the shared plan, with the batch.
// `moves` is what's different between the two.
pub data Alternative {
  author: Text,
  version: Int,
  pieces: Pieces,
  moves: List<Move>,
  clashes: List<Clash>,
}
