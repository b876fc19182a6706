// A slow, plain version of life in one room, from NOTES.md's words, and random things to do there.
// It keeps every version of the plan, and an alternative is just the plans before and after.
import random
import ./clash { Clash }
import ./grid { Grid, Length }
import ./model
import ./moves { Move }
import ./piece { Design, Owner, Pieces, Position }
import ./plan

pub const students: [Str] = ["ann", "bo", "cy"]

pub data Kept { number: Int, author: Text, before: Pieces, after: Pieces }

pub data Model {
  grid: Grid,
  history: List<Pieces>,
  last_piece_id: Int,
  roommates: List<Text> = ["ann", "bo", "cy"],
  alternatives: List<Kept> = [],
  clashed_batches: Int = 0,
}

pub data Sending { author: Text, base_version: Int, adopting: Kept?, moves: List<Move> }
pub type Step = send(Sending) | move_out(Text) | move_in(Text) | set_path_width(Length)

// A refusal has its error's code, and the clashes are as `summary` gives them.
pub type Ending = merged | set_aside(Pieces, List<Text>) | refused(Text)

pub type WidthEnding = set | too_wide | cuts_off(List<Text>)

type Refused { code: Text }

pub fn Model.latest(self) -> Pieces { @history[@history.size - 1] }

pub fn Model.move_in(edit self, name: Str) { @roommates.push_unique(name) }

// Returns false if they don't live here.
pub fn Model.move_out(edit self, name: Str) -> Bool {
  if not @roommates.has(name) { return false }
  @roommates.retain(each => each != name)
  @alternatives.retain(kept => kept.author != name)
  true
}

// A new width makes a version with the same pieces. Rule 3 has to hold in that one too.
pub fn Model.set_path_width(edit self, path_width: Length) -> WidthEnding {
  if [@grid.door.width, @grid.width, @grid.depth].any(most => path_width > most) {
    return :too_wide
  }

  wanted = Model { ..self, grid: Grid { ..@grid, path_width } }
  clashes = wanted.clashes_of(@latest(), @history.size)
  if clashes != [] { return :cuts_off(summary(clashes)) }

  if path_width != @grid.path_width { @history.push(@latest()) }
  @grid = wanted.grid
  :set
}

pub fn Model.send(edit self, sending: Sending) -> Ending {
  (wanted, missing) = @drafted(sending) catch refused { return :refused(refused.code) }
  @last_piece_id += sending.moves.count(move => move is :add(_, _))

  clashes = missing.keys().map(id => Clash { problem: :missing, piece: id })
    + @clashes_of(wanted, sending.base_version)
  if sending.adopting is some(adopted)
      and (adopted.author == sending.author
        or (clashes == [] and has_every_change(wanted, adopted))) {
    @alternatives.retain(kept => kept.number != adopted.number)
  }

  if clashes == [] {
    @history.push(wanted)
    return :merged
  }

  @clashed_batches += 1
  @alternatives.push(Kept {
    number: @clashed_batches,
    author: sending.author,
    before: @latest(),
    after: wanted,
  })

  :set_aside(wanted, summary(clashes))
}

// Each piece that the alternative moved is just where it shows it, and each that it removed is
// gone. Only its author can adopt one that adds a piece.
fn has_every_change(merged: Pieces, kept: Kept) -> Bool {
  kept.before.all((id, was) => match kept.after.get(id) {
    some(shown) => shown.at == was.at or merged.get(id)?.at == shown.at
    none => not merged.has(id)
  })
}

// The pieces after the batch, and those that weren't there to move.
fn Model.drafted(self, sending: Sending) -> (Pieces, Set<Int>) {
  if sending.moves.any(move => move is :add(_, piece) and not model.is_accepted(piece.design)) {
    fail Refused { code: "bad_request" }
  }

  var now = @latest(), missing = Set<Int>()
  if sending.adopting is some(kept) {
    for id, shown in kept.after {
      was_moved = kept.before.get(id) is some(was) and was != shown
      if was_moved and not now.has(id) { fail Refused { code: "piece_removed" } }
    }

    for id in 1..=@last_piece_id {
      move: Move = match (kept.before.get(id), kept.after.get(id)) {
        (none, some(added)) => :add(id, added)
        (some(_), none) => :remove(id)
        (some(was), some(shown)) if was != shown => :place_alone(id, shown.at)
        else => continue
      }

      @make(move, sending.author, edit now, edit missing)
    }
  }

  for move in sending.moves { @make(move, sending.author, edit now, edit missing) }
  (now, missing)
}

fn Model.make(self, move: Move, author: Str, edit now: Pieces, edit missing: Set<Int>) {
  match move {
    :add(id, piece) => {
      if piece.owner != :student(author) { fail Refused { code: "not_yours" } }
      if piece.at.lift_cm > piece.design.max_lift_cm { fail Refused { code: "too_high" } }
      now[id] = piece
    }
    :remove(id) => if now.swap_remove(id) is some(piece) {
      :student(owner) = piece.owner else fail Refused { code: "not_yours" }
      if owner != author and @roommates.has(owner) { fail Refused { code: "not_yours" } }
    }
    :place_carrying(id, at) | :place_alone(id, at) => if can_move([id], now, edit missing) {
      if at.lift_cm > now[id].design.max_lift_cm { fail Refused { code: "too_high" } }
      if move is :place_carrying(_, _) { carry_loads([(id, at)], edit now) }
      now[id].at = at
    }
    :swap(a, b) => if can_move([a, b], now, edit missing) {
      (at_a, at_b) = (now[a].at, now[b].at)
      carry_loads([(a, at_b), (b, at_a)], edit now)
      now[a].at = Position { ..at_b, lift_cm: at_a.lift_cm }
      now[b].at = Position { ..at_a, lift_cm: at_b.lift_cm }
    }
  }
}

// Moves what's supported by the pieces that are going somewhere, other than those pieces.
fn carry_loads(going: [(Int, Position)], edit now: Pieces) {
  before = copy now
  for id, piece in before {
    if going.any(((moved, _)) => moved == id) or not model.is_supported(before, piece) { continue }
    for (support, to) in going {
      if piece.at.on == support { now[id].at = model.carried(piece, before[support], to) }
    }
  }
}

fn can_move(ids: [Int], now: Pieces, edit missing: Set<Int>) -> Bool {
  if ids.any(id => now.get(id)?.owner == :building) { fail Refused { code: "built_in" } }
  missing.extend(ids.filter(id => not now.has(id)))
  ids.all(id => now.has(id))
}

fn Model.clashes_of(self, wanted: Pieces, base_version: Int) -> List<Clash> {
  var clashes = model.misfits(@grid, wanted)
  for id, _ in wanted {
    if model.is_stranded(@grid, wanted, id) {
      clashes.push(Clash { problem: :unreachable, piece: id })
    }
  }

  for id, piece in @latest() {
    has_moved = @history[base_version - 1..].any(seen => seen.get(id)?.at != piece.at)
    if has_moved and wanted.get(id)?.at != piece.at {
      clashes.push(Clash { problem: :moved_meanwhile, piece: id })
    }
  }

  clashes
}

// Leaves out their order, and who's blamed for cutting off a walk, which plan.tests looks at.
pub fn summary(clashes: [Clash]) -> List<Text> {
  clashes
    .map(clash => {
      blamed: List<Int> = if clash.problem is :unreachable {
        []
      } else {
        clash.obstructed_by.sorted()
      }

      "{clash.problem.name} {clash.piece else 0} {blamed}"
    })
    .sorted()
}

// Most random arrangements clash, so the real judge helps to choose some that don't. It has no say
// in what's expected.
fn is_promising(grid: Grid, pieces: Pieces) -> Bool { plan.judge(grid, pieces) is :usable(_) }

// A room with a built-in piece and two of housing's, if there's space for them.
pub fn random_model(edit rng: random.Rng) -> Model {
  grid = model.random_grid(edit rng)
  var pieces: Pieces = Map()
  for owner in [Owner.building, :housing, :housing] {
    for _ in 0..50 {
      var more = copy pieces
      more[pieces.size + 1] = model.random_piece(edit rng, owner)
      if model.is_accepted(more[more.size].design) and is_promising(grid, more) {
        pieces = more
        break
      }
    }
  }

  Model { grid, history: [pieces], last_piece_id: pieces.size }
}

pub fn Model.random_step(self, edit rng: random.Rng) -> Step {
  if rng.below(8) == 0 { return :set_path_width(1 + rng.below(@grid.door.width + 1)) }

  name = students[rng.below(students.size)]
  if not @roommates.has(name) and rng.below(4) == 0 { return :move_in(name) }
  author = rng.choice(@roommates) else return :move_in(name)
  if rng.below(8) == 0 { return :move_out(name) }

  adopting: Kept? = if rng.below(3) == 0 { rng.choice(@alternatives) } else { none }
  base_version = max(1, @history.size - rng.below(2) * rng.below(4))
  var sending = Sending { author, base_version, adopting, moves: [] }
  move_count = rng.below(2) + if adopting is none { 1 } else { 0 }
  for _ in 0..(if rng.below(2) == 0 { 1 } else { 20 }) {
    sending.moves = @random_moves(edit rng, author, move_count)
    if adopting is some(kept) { sending.moves.append(random_undoing(edit rng, kept)) }
    (wanted, _) = @drafted(sending) catch _ { continue }
    if is_promising(@grid, wanted) { break }
  }

  :send(sending)
}

// Moves that put back some of the pieces that an alternative moves.
fn random_undoing(edit rng: random.Rng, kept: Kept) -> List<Move> {
  var chosen = List<Move>()
  for id, was in kept.before {
    was_moved = kept.after.get(id) is some(shown) and shown.at != was.at
    if was_moved and rng.below(3) == 0 { chosen.push(:place_carrying(id, was.at)) }
  }

  chosen
}

fn Model.random_moves(self, edit rng: random.Rng, author: Str, count: Int) -> List<Move> {
  var chosen = List<Move>(), last_id = @last_piece_id
  for _ in 0..count {
    ids = if rng.below(4) == 0 { List.filled_by(last_id, i => i + 1) } else { @latest().keys() }
    supports = @latest().values().filter_map(piece => piece.at.on)
    if rng.below(2) == 0 and rng.choice(supports) is some(id) and rng.choice(ids) is some(other) {
      chosen.push(
        if rng.below(3) == 0 {
          :swap(id, other)
        } else {
          :place_carrying(id, @random_place(edit rng, id))
        }
      )
      continue
    }

    if rng.below(6) == 0 {
      chosen.append(random_stack(edit rng, author, last_id + 1))
      last_id += 2
      continue
    }

    chosen.push(match (rng.below(10), rng.choice(ids), rng.choice(ids)) {
      (0..=2, some(id), _) => :place_carrying(id, @random_place(edit rng, id))
      (3, some(a), some(b)) => :swap(a, b)
      (4, some(a), some(b)) => :remove(max(a, b))  // Students' pieces have the higher ids.
      (5, some(a), some(b)) => :place_carrying(max(a, b), model.random_perch(edit rng, @latest()))
      (6 | 7, _, _) => {
        last_id += 1
        :add(last_id, model.random_load(edit rng, @latest(), :student(author)))
      }
      else => {
        last_id += 1
        var piece = model.random_piece(edit rng, :student(author))
        if rng.below(30) == 0 { piece.at.lift_cm += 1 }
        :add(last_id, piece)
      }
    })
  }

  chosen
}

// Adds two pieces, of which either may be on the other.
fn random_stack(edit rng: random.Rng, author: Str, first_id: Int) -> List<Move> {
  support_id = first_id + rng.below(2)
  support = model.random_piece(edit rng, :student(author))
  load = model.random_load(edit rng, Map.of_pairs([(support_id, support)]), :student(author))
  List.filled_by(
    2,
    i => :add(first_id + i, if first_id + i == support_id { support } else { load }),
  )
}

// Now and then its lift may be too high.
fn Model.random_place(self, edit rng: random.Rng, id: Int) -> Position {
  most = @latest().get(id)?.design.max_lift_cm else 0
  lift_cm = rng.below(most + if rng.below(15) == 0 { 2 } else { 1 })
  Position { ..model.random_position(edit rng), lift_cm }
}
