// One dorm room: who lives in it, their shared plan, and how a batch of moves is merged into it.
part room_changes

import server/store
import ./clash { Clash }
import ./grid { Grid, Length }
import ./moves { Move, Mover }
import ./older_design { NewDesign }
import ./piece { Pieces, Position, max_pieces }
import ./plan { Plan }

pub const max_roommates = 16

pub type RoomName = Text where 1 <= it.char_count() <= 80

pub type Room {
  pub readonly name: RoomName,
  pub readonly roommates: Map<Text, Text> = Map(),  // Each one's name, by their member id.
  pub readonly plan: Plan,
  pub readonly version: Int = 1,      // Each merged batch adds 1, as does a new path width.
  last_moved: Map<Int, Int> = Map(),  // The version in which a roommate last placed each piece.
  last_piece_id: Int,
}

// Stored rooms keep the name that the field once had.
pub Room is store.Row { last_moved as "moved_in" }
pub Room is Equal

pub fn Room.new(take name: RoomName, take plan: Plan) -> Room {
  last_piece_id = plan.pieces.keys().max() else 0
  Room { name, plan, last_piece_id }
}

// Returns false if the room is full.
pub fn Room.move_in(edit self, member_id: Str, name: Str) -> Bool {
  if @roommates.size >= max_roommates and not @roommates.has(member_id) { return false }
  @roommates[member_id] = name
  true
}

// Returns false if they don't live here.
pub fn Room.move_out(edit self, member_id: Str) -> Bool {
  if not @roommates.has(member_id) { return false }
  @roommates.retain((id, _) => id != member_id)
  true
}

// No id is given out twice, so a late move can't land on a different piece.
pub fn Room.new_piece_id(edit self) -> Int {
  @last_piece_id += 1
  @last_piece_id
}

pub type WidthOutcome = set | too_wide | cuts_off(List<Clash>)

// No piece moves, so a width that would leave one out of reach isn't set.
pub fn Room.set_path_width(edit self, path_width: Length) -> WidthOutcome {
  // The pieces stay where they are, and none counts as moved.
  claim identical(@plan.pieces, old @plan.pieces) and identical(@last_moved, old @last_moved)
  claim identical(@roommates, old @roommates) and @plan.grid.matches_but_for_path(old @plan.grid)

  claim if result is :set and path_width != old @plan.grid.path_width {
    @plan.grid.path_width == path_width and @version == old @version + 1
  } else {
    identical(self, old self)
  }

  // A width is refused just when there's cause.
  spec was = old @plan
  claim if path_width <= min(was.grid.door.width, min(was.grid.width, was.grid.depth)) {
    result is not :too_wide
      and (result is :set) == plan.is_usable(Grid { ..was.grid, path_width }, was.pieces)
  } else {
    result is :too_wide
  }

  proof plan.every_plan_is_usable(@plan)
  if path_width == @plan.grid.path_width { return :set }
  grid = @plan.grid.with_path_width(path_width) else return :too_wide
  match plan.judge(grid, @plan.pieces) {
    :clashing(clashes) => :cuts_off(clashes)
    :usable(rerouted) => {
      @version += 1
      @plan = rerouted
      :set
    }
  }
}

// `base_version` is the plan that the batch's author was looking at.
pub data Batch { base_version: Int, moves: List<Move> }

// The ids of the new pieces, in the order of their moves.
pub fn Batch.added(self) -> List<Int> {
  @moves.filter_map(move => if move is :add(id, _) { some(id) } else { none })
}

pub type BadBatch = no_such_version | no_such_piece(Int) | too_many_pieces

// `pieces` is the shared plan as it would have been with the batch.
pub data Clashed { pieces: Pieces, clashes: List<Clash> }
pub type Outcome = merged | clashed(Clashed)

fn Room.mover(self, author: Str) -> Mover { Mover { id: author, roommates: @roommates.keys() } }

fn Room.has_moved_since(self, id: Int, version: Int) -> Bool {
  @last_moved.get(id) is some(latest) and latest > version
}

spec fn Room.has_had(self, id: Int) -> Bool { 1 <= id <= @last_piece_id }

spec fn Room.knows_of(self, batch: Batch) -> Bool {
  1 <= batch.base_version <= @version and every move in batch.moves {
    match move {
      :add(id, piece) => @has_had(id) and @has_had(piece.at.on else id)
      :place_carrying(id, to) | :place_alone(id, to) => @has_had(id) and @has_had(to.on else id)
      :remove(id) => @has_had(id)
      :swap(a, b) => @has_had(a) and @has_had(b)
    }
  }
}

spec fn Room.undoes_unseen_move(self, wanted: Pieces, base_version: Int) -> Bool {
  any id, piece in @plan.pieces {
    @last_moved.get(id) is some(version)
      and version > base_version
      and wanted.get(id)?.at != piece.at
  }
}

// Makes the batch's moves on top of whatever has been merged since its base version.
pub fn Room.merge(edit self, author: Str, batch: Batch) -> Outcome {
  claim identical(@roommates, old @roommates) and @plan.grid == old @plan.grid
  claim moves.respects_others(old @plan.pieces, @plan.pieces, (old self).mover(author))
  claim is_fair_change(old self, self, author)

  // A batch that isn't merged changes nothing.
  claim if succeeds and result is :merged {
    @version == old @version + 1
  } else {
    identical(self, old self)
  }

  claim if succeeds and result is :clashed(clashed) { not clashed.clashes.is_empty() }

  // The shared plan, or else the alternative, is just what the moves asked for.
  claim if succeeds {
    made = if result is :clashed(clashed) { clashed.pieces } else { @plan.pieces }
    every id: Int {
      made.get(id) == moves.piece_after(old @plan.pieces, batch.moves, batch.moves.size, id)
    }
  }

  // A batch is refused, or set aside, just when there's cause.
  spec sender = Mover { id: author, roommates: (old @roommates).keys() }
  claim if succeeds {
    every i in 0..batch.moves.size { moves.is_allowed(old @plan.pieces, sender, batch.moves, i) }
  }

  claim if moves.draft(old @plan.pieces, sender, batch.moves) returns wanted {
    succeeds == ((old self).knows_of(batch) and wanted.pieces.size <= 64)
      and if succeeds {
        (result is :merged)
          == (wanted.missing.is_empty()
            and not (old self).undoes_unseen_move(wanted.pieces, batch.base_version)
            and plan.is_usable(@plan.grid, wanted.pieces))
      }
  }

  // A piece that has moved since the author looked stays where it is.
  claim every id, was in old @plan.pieces {
    if (old @last_moved).get(id) is some(version) and version > batch.base_version {
      @plan.pieces.get(id)?.at == was.at
    }
  }

  // The room remembers each move, for as long as the piece is there.
  claim every id, now in @plan.pieces {
    if (old @plan.pieces).get(id)?.at == now.at {
      @last_moved.get(id) == (old @last_moved).get(id)
    } else {
      @last_moved.get(id) == @version
    }
  }

  @check_references(batch)
  draft = moves.draft(@plan.pieces, @mover(author), batch.moves)
  if draft.pieces.size > max_pieces { fail BadBatch.too_many_pieces }

  conflicts = draft.missing.map(id => Clash { problem: :missing, piece: id })
    + @overruled(draft.pieces, batch.base_version)
      .map(id => Clash { problem: :moved_meanwhile, piece: id })

  match plan.judge(@plan.grid, draft.pieces) {
    :clashing(clashes) => :clashed(Clashed { pieces: draft.pieces, clashes: conflicts + clashes })
    :usable(merged) => {
      if not conflicts.is_empty() {
        return :clashed(Clashed { pieces: draft.pieces, clashes: conflicts })
      }

      @version += 1
      @last_moved = @last_moved_after(merged.pieces)
      @plan = merged
      :merged
    }
  }
}

fn Room.check_references(self, batch: Batch) {
  claim succeeds == @knows_of(batch)

  if not (1 <= batch.base_version <= @version) { fail BadBatch.no_such_version }
  for move in batch.moves {
    for id in move.ids() { @check_piece_id(id) }
    if move.support() is some(id) { @check_piece_id(id) }
  }
}

fn Room.check_piece_id(self, id: Int) {
  if not (1 <= id <= @last_piece_id) { fail BadBatch.no_such_piece(id) }
}

// The pieces that `wanted` moves or removes, though they've been moved since `base_version`.
fn Room.overruled(self, wanted: Pieces, base_version: Int) -> List<Int> {
  claim result.is_empty() == not @undoes_unseen_move(wanted, base_version)

  @plan.pieces.keys().filter(id => {
    @has_moved_since(id, base_version) and wanted.get(id)?.at != @plan.pieces[id].at
  })
}

fn Room.last_moved_after(self, merged: Pieces) -> Map<Int, Int> {
  claim every id, piece in merged { result.get(id) == @last_moved_for(id, piece.at) }

  var last_moved = Map<Int, Int>()
  for id, piece in merged {
    invariant every each_id, each in merged {
      last_moved.get(each_id)
        == if _rest.has(each_id) { none } else { @last_moved_for(each_id, each.at) }
    }

    if @last_moved_for(id, piece.at) is some(version) { last_moved[id] = version }
  }

  last_moved
}

fn Room.last_moved_for(self, id: Int, at: Position) -> Int? {
  if @plan.pieces.get(id)?.at == at { @last_moved.get(id) } else { @version }
}
