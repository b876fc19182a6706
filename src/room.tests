import random
import ./geometry { Direction }
import ./grid { Offset }
import ./model
import ./piece { Clearance, Design, Position }
import ./samples { bed, dresser, owned_by, placed }

// Pieces 1 and 2 are beds along the west and east walls, and 3 is a dresser between them.
fn shared_room() -> Room {
  var room = samples.room_with([placed(bed, 0, 0), placed(bed, 31, 0), placed(dresser, 16, 0)])
  for name in ["ann", "bo"] { expect room.move_in(name, name) }
  room
}

fn place(id: Int, x: Offset, y: Offset, facing: Direction = :south) -> Move {
  :place(id, Position { x, y, facing })
}

// Returns the batch's clashes, which are none if it was merged.
fn Room.send(edit self, author: Str, base_version: Int, take moves: List<Move>) -> List<Clash> {
  match @merge(author, Batch { base_version, moves }) {
    :merged => []
    :clashed(clashed) => clashed.clashes
  }
}

test "two batches from the same version are both kept" {
  var room = shared_room()
  expect room.send("ann", 1, [place(1, 0, 5)]) == [] and room.send("bo", 1, [place(2, 31, 7)]) == []
  expect room.version == 3 and room.plan.pieces[1].at.y == 5 and room.plan.pieces[2].at.y == 7
}

test "two batches that are each fine may close a path together" {
  var room = samples.room_with([placed(dresser, 16, 0), placed(bed, 0, 0), placed(bed, 31, 0)])
  var alone = copy room
  expect alone.send("bo", 1, [place(3, 20, 12, :east)]) == []

  expect room.send("ann", 1, [place(2, 0, 12, :east)]) == []
  expect room.send("bo", 1, [place(3, 20, 12, :east)])
    == [Clash { problem: :unreachable, piece: 1, obstructed_by: [2, 3] }]
  expect room.version == 2 and room.plan.pieces[3].at.x == 31
}

test "two pieces can trade places, though neither could go first" {
  var room = shared_room()
  expect room.send("ann", 1, [place(1, 31, 0)])[0].problem == :overlap
  expect room.send("ann", 1, each([Move.swap(1, 2)], [place(1, 31, 0), place(2, 0, 0)])) == []
  expect room.plan.pieces[1].at.x == 31 and room.plan.pieces[2].at.x == 0
}

test "a swap that only fits one way moves neither piece" {
  var room = shared_room()
  expect room.send("ann", 1, [place(3, 16, 15, :north)]) == []
  before = copy room
  expect room.send("ann", 2, [:swap(1, 3)]).any(clash => clash.problem == :outside_room)
  expect room == before
}

test "a move that its author hadn't seen isn't undone" {
  var room = shared_room()
  expect room.send("ann", 1, [place(3, 18, 0)]) == []
  expect room.send("ann", 2, [place(1, 0, 1)]) == []
  expect room.send("bo", 1, [place(3, 14, 0)]) == [Clash { problem: :moved_meanwhile, piece: 3 }]
  expect room.send("bo", 1, [place(3, 18, 0)]) == []  // They agree.
  expect room.send("bo", 2, [place(3, 14, 0)]) == []
}

test "the same swap from both roommates doesn't cancel out" {
  var room = shared_room()
  expect room.send("ann", 1, [:swap(1, 2)]) == []
  expect room.send("bo", 1, [:swap(1, 2)]).map(clash => clash.problem)
    == [:moved_meanwhile, :moved_meanwhile]
}

test "moving a piece that has been removed holds back the whole batch" {
  var room = shared_room()
  id = room.new_piece_id()
  expect room.send("ann", 1, [:add(id, owned_by("ann", placed(dresser, 0, 22, :east)))]) == []
  expect room.send("ann", 2, [:remove(id)]) == []
  expect room.send("bo", 2, [place(3, 14, 0), :swap(1, id)])
    == [Clash { problem: :missing, piece: id }]
  expect room.plan.pieces[3].at.x == 16
}

test "a batch can't name a version or a piece that never was" {
  var room = shared_room()
  expect room.send("ann", each(0, 2), []) fails BadBatch.no_such_version
  expect room.send("ann", 1, [:remove(each(0, 4))]) fails BadBatch.no_such_piece(_)
}

test "a room holds 64 pieces" {
  var room = shared_room(), additions = List<Move>()
  for level in 0..62 {
    shelf = Design {
      ..dresser,
      raised_cm: 190 + level,
      height_cm: 191 + level,
      leg_width: 0,
      clear: Clearance {},
    }

    additions.push(:add(room.new_piece_id(), owned_by("ann", placed(shelf, 16, 10))))
  }

  expect room.send("ann", 1, additions) fails BadBatch.too_many_pieces
  expect room.send("ann", 1, additions[1..]) == []
}

// The pieces after these moves, with whether all of them were there to move, or none if a move
// isn't the author's to make.
fn modeled(take pieces: Pieces, author: Str, sent: [Move]) -> (Pieces, Bool)? {
  var now = pieces, found_all = true
  for move in sent {
    match move {
      :add(id, piece) => now[id] = piece
      :remove(id) => if now.swap_remove(id) is some(piece) and piece.owner != :student(author) {
        return none
      }
      :place(id, at) => if now.has(id) { now[id].at = at } else { found_all = false }
      :swap(a, b) => if now.has(a) and now.has(b) {
        (at_a, at_b) = (now[a].at, now[b].at)
        now[a].at = at_b
        now[b].at = at_a
      } else {
        found_all = false
      }
    }
  }

  (now, found_all)
}

fn Room.random_move(edit self, edit rng: random.Rng, author: Str) -> Move {
  ids = if rng.below(8) == 0 {
    List.filled_by(@last_piece_id, i => i + 1)
  } else {
    @plan.pieces.keys()
  }

  match (rng.below(6), rng.choice(ids), rng.choice(ids)) {
    (0 | 1, some(id), _) => :place(id, model.random_position(edit rng))
    (2, some(a), some(b)) => :swap(a, b)
    (3, some(id), _) => :remove(id)
    else => :add(@new_piece_id(), model.random_piece(edit rng, :student(author)))
  }
}

test "batches are merged as by a plain model that keeps every version" (seed: u32) {
  set_time_limit(120s)
  var rng = random.new(seed)
  grid = model.random_grid(edit rng)
  :usable(empty) = plan.judge(grid, Map()) else panic("an empty room is usable")
  var room = Room("Elm 12", empty), history: List<Pieces> = [Map()]
  for name in ["ann", "bo"] { expect room.move_in(name, name) }

  for _ in 0..40 {
    author = if rng.below(2) == 0 { "ann" } else { "bo" }
    base = max(1, history.size - rng.below(3))
    sent = List.filled_by(1 + rng.below(3) / 2, _ => room.random_move(edit rng, author))
    shared = copy history[history.size - 1]
    if modeled(shared, author, sent) is some((wanted, found_all)) {
      undoes_a_move = shared.any((id, piece) => {
        wanted.get(id)?.at != piece.at
          and history[base - 1..].any(seen => seen.get(id)?.at != piece.at)
      })

      should_merge = found_all and not undoes_a_move and model.is_usable(grid, wanted)
      match room.merge(author, Batch { base_version: base, moves: sent }) {
        :merged => expect should_merge
        :clashed(clashed) => expect not should_merge and clashed.pieces == wanted
      }

      expect modeled(shared, author, moves.between(shared, wanted)) == (wanted, true)
      if should_merge { history.push(wanted) }
    } else {
      expect room.send(author, base, sent) fails moves.Forbidden.not_yours(_)
    }

    expect room.plan.pieces == history[history.size - 1] and room.version == history.size
  }
}
