import random
import ./alternative
import ./geometry { Direction }
import ./grid { Grid, Offset }
import ./dorm_model { Ending, Sending }
import ./piece { Clearance, Design, Position }
import ./samples { bed, dresser, owned_by, placed }

// Pieces 1 and 2 are beds along the west and east walls, and 3 is a dresser between them.
fn shared_room() -> Room {
  var room = samples.room_with([placed(bed, 0, 0), placed(bed, 31, 0), placed(dresser, 16, 0)])
  for name in ["ann", "bo"] { expect room.move_in(name, name) }
  room
}

fn place(id: Int, x: Offset, y: Offset, facing: Direction = :south) -> Move {
  :place_carrying(id, Position { x, y, facing })
}

// Returns the batch's clashes, which are none if it was merged.
fn Room.send(edit self, author: Str, base_version: Int, take moves: List<Move>) -> List<Clash> {
  match @merge(author, Batch { base_version, moves }) {
    :merged => []
    :clashed(clashed) => clashed.clashes
  }
}

test "two batches from the same version are both kept" {
  var room = shared_room()
  expect room.send("ann", 1, [place(1, 0, 5)]) == [] and room.send("bo", 1, [place(2, 31, 7)]) == []
  expect room.version == 3 and room.plan.pieces[1].at.y == 5 and room.plan.pieces[2].at.y == 7
}

test "two batches that are each fine may close a path together" {
  var room = samples.room_with([placed(dresser, 16, 0), placed(bed, 0, 0), placed(bed, 31, 0)])
  var alone = copy room
  expect alone.send("bo", 1, [place(3, 20, 12, :east)]) == []

  expect room.send("ann", 1, [place(2, 0, 12, :east)]) == []
  expect room.send("bo", 1, [place(3, 20, 12, :east)])
    == [Clash { problem: :unreachable, piece: 1, obstructed_by: [2, 3] }]
  expect room.version == 2 and room.plan.pieces[3].at.x == 31
}

test "two pieces can trade places, though neither could go first" {
  var room = shared_room()
  expect room.send("ann", 1, [place(1, 31, 0)])[0].problem == :overlap
  expect room.send("ann", 1, each([Move.swap(1, 2)], [place(1, 31, 0), place(2, 0, 0)])) == []
  expect room.plan.pieces[1].at.x == 31 and room.plan.pieces[2].at.x == 0
}

test "a swap that only fits one way moves neither piece" {
  var room = shared_room()
  expect room.send("ann", 1, [place(3, 16, 15, :north)]) == []
  before = copy room
  expect room.send("ann", 2, [:swap(1, 3)]).any(clash => clash.problem == :outside_room)
  expect room == before
}

test "a move that its author hadn't seen isn't undone" {
  var room = shared_room()
  expect room.send("ann", 1, [place(3, 18, 0)]) == []
  expect room.send("ann", 2, [place(1, 0, 1)]) == []
  expect room.send("bo", 1, [place(3, 14, 0)]) == [Clash { problem: :moved_meanwhile, piece: 3 }]
  expect room.send("bo", 1, [place(3, 18, 0)]) == []  // They agree.
  expect room.send("bo", 2, [place(3, 14, 0)]) == []
}

test "the same swap from both roommates doesn't cancel out" {
  var room = shared_room()
  expect room.send("ann", 1, [:swap(1, 2)]) == []
  expect room.send("bo", 1, [:swap(1, 2)]).map(clash => clash.problem)
    == [:moved_meanwhile, :moved_meanwhile]
}

test "moving a piece that has been removed holds back the whole batch" {
  var room = shared_room()
  id = room.new_piece_id()
  expect room.send("ann", 1, [:add(id, owned_by("ann", placed(dresser, 0, 22, :east)))]) == []
  expect room.send("ann", 2, [:remove(id)]) == []
  expect room.send("bo", 2, [place(3, 14, 0), :swap(1, id)])
    == [Clash { problem: :missing, piece: id }]
  expect room.plan.pieces[3].at.x == 16
}

test "adopting a swap moves neither piece if one has since been removed" {
  var room = shared_room()
  id = room.new_piece_id()
  expect room.send("ann", 1, [:add(id, owned_by("ann", placed(dresser, 0, 22, :east)))]) == []
  :clashed(clashed) = room.merge("bo", Batch { base_version: 1, moves: [:swap(3, id)] })
    else panic("Bo hadn't seen Ann's dresser")
  kept = alternative.moves_between(room.plan.pieces, clashed.pieces)

  expect room.send("ann", 2, [:remove(id)]) == []
  before = copy room
  expect room.send("bo", 3, kept) == [Clash { problem: :missing, piece: id }] and room == before
}

test "a batch can't name a version or a piece that never was" {
  var room = shared_room()
  expect room.send("ann", each(0, 2), []) fails BadBatch.no_such_version
  expect room.send("ann", 1, [:remove(each(0, 4))]) fails BadBatch.no_such_piece(_)
}

test "a room holds 64 pieces" {
  var room = shared_room(), additions = List<Move>()
  for level in 0..62 {
    shelf = Design {
      ..dresser,
      raised_cm: 190 + level,
      height_cm: 191 + level,
      leg_width: 0,
      clear: Clearance {},
    }

    additions.push(:add(room.new_piece_id(), owned_by("ann", placed(shelf, 16, 10))))
  }

  expect room.send("ann", 1, additions) fails BadBatch.too_many_pieces
  expect room.send("ann", 1, additions[1..]) == []
}

test "a new path width is a new version, in which no piece has moved" {
  var room = shared_room()
  before = copy room
  path_width = each(1, 8)
  expect room.set_path_width(6) == :set and room.set_path_width(9) == :too_wide and room == before
  expect room.set_path_width(path_width) == :set
  expect room.version == 2 and room.plan.pieces == before.plan.pieces
  expect room.plan.grid == Grid { ..samples.double, path_width }
  expect room.send("bo", 1, [place(3, 14, 0)]) == []
}

test "a path width that would cut off a piece isn't set" {
  // There are 7 cells between the partition and the east wall.
  var room = samples.room_with([placed(bed, 0, 0, :east), placed(samples.partition(33), 0, 16)])
  before = copy room
  expect room.set_path_width(8)
    == :cuts_off([Clash { problem: :unreachable, piece: 1, obstructed_by: [2] }])
  expect room == before
  expect room.set_path_width(7) == :set
}

test "an older room whose door hits the opposite wall can have another path width" {
  :usable(cramped) = plan.judge(Grid { ..samples.double, depth: 7 }, Map()) else panic("it's empty")
  var room = Room("Elm 12", cramped)
  expect room.set_path_width(7) == :set and room.plan.grid.path_width == 7
}

// Whether an adoption is merged or set aside again, it has every change that the alternative shows,
// unless the adopter's own moves name that piece or its support. So no run of adoptions drops part
// of a batch.
fn expect_whole(sending: Sending, made: Pieces) {
  kept = sending.adopting else return
  mended = sending.moves.flat_map(move => move.ids())
  for id in kept.before.keys() + kept.after.keys() {
    is_mended = mended.has(id) or mended.has(kept.after.get(id)?.at.on else id)
    if kept.after.get(id) != kept.before.get(id) and not is_mended {
      expect made.get(id) == kept.after.get(id)
    }
  }
}

// Sends it as the routes do, which keep nothing of a batch that's refused.
fn Room.send_modeled(edit self, sending: Sending) -> Ending {
  if sending.moves.any(move => move is :add(_, piece) and NewDesign.of(piece.design) is none) {
    return :refused("bad_request")
  }

  var room = copy self, batch = Batch { base_version: sending.base_version, moves: [] }
  if sending.adopting is some(kept) {
    batch.moves = alternative.moves_between(kept.before, kept.after)
  }

  if alternative.removed_piece(@plan.pieces, batch.moves) is not none {
    return :refused("piece_removed")
  }

  for move in sending.moves {
    if move is :add(id, _) { expect room.new_piece_id() == id }
    batch.moves.push(move)
  }

  outcome = room.merge(sending.author, batch) catch moves.BadMove(bad_move) {
    return :refused(match bad_move {
      :not_yours(_) => "not_yours"
      :built_in(_) => "built_in"
      :too_high(_) => "too_high"
      :carried_too_far(_) => "carried_too_far"
    })
  }

  self = room
  expect_whole(sending, if outcome is :clashed(clashed) { clashed.pieces } else { @plan.pieces })
  match outcome {
    :merged => :merged
    :clashed(clashed) => :set_aside(clashed.pieces, dorm_model.summary(clashed.clashes))
  }
}

test "batches are merged and adopted as by a plain model that keeps every version" (seed: u32) {
  set_time_limit(120s)
  var rng = random.new(seed)
  var model = dorm_model.random_model(edit rng)
  :usable(first_plan) = plan.judge(model.grid, model.latest()) else panic("it starts out usable")
  var room = Room("Elm 12", first_plan)
  for name in model.roommates { expect room.move_in(name, name) }

  for _ in 0..46 {
    match model.random_step(edit rng) {
      :send(sending) => expect room.send_modeled(sending) == model.send(sending)
      :set_path_width(path_width) => {
        ending: dorm_model.WidthEnding = match room.set_path_width(path_width) {
          :set => :set
          :too_wide => :too_wide
          :cuts_off(clashes) => :cuts_off(dorm_model.summary(clashes))
        }

        if path_width <= model.grid.path_width { expect ending == :set }  // Narrowing always works.
        expect ending == model.set_path_width(path_width)
      }
      :move_in(name) => {
        expect room.move_in(name, name)
        model.move_in(name)
      }
      :move_out(name) => expect room.move_out(name) == model.move_out(name)
    }

    expect room.plan.pieces == model.latest() and room.version == model.history.size
    expect room.plan.grid == model.grid
  }
}
