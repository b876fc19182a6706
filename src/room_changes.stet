// Ways to compare a room before and after a change. The store's rules in state_rules.stet ask these
// of every change that's saved.
part of room

// Whether everything that belongs to a roommate other than `user` is still there, and still theirs.
pub fn keeps_belongings(was: Room, now: Room, user: Str) -> Bool {
  every id, piece in was.plan.pieces {
    is_anothers = piece.owner is :student(owner) and owner != user and was.roommates.has(owner)
    not is_anothers
      or (now.plan.pieces.get(id) is some(kept)
        and kept.owner == piece.owner
        and kept.design == piece.design)
  }
}

// Whether the grid is the same but for its path width, housing's furniture is all there, and what's
// built in hasn't moved.
pub fn keeps_fixtures(was: Room, now: Room) -> Bool {
  now.plan.grid.matches_but_for_path(was.plan.grid) and every id, piece in was.plan.pieces {
    match piece.owner {
      :building => now.plan.pieces.get(id) == piece
      :housing => now.plan.pieces.has(id)
      :student(_) => true
    }
  }
}

// Whether each piece has the design and the owner that it had, or else is new and belongs to
// `user`.
pub fn keeps_designs(was: Room, now: Room, user: Str) -> Bool {
  every id, piece in now.plan.pieces {
    match was.plan.pieces.get(id) {
      some(before) => piece.design == before.design and piece.owner == before.owner
      none => piece.owner is :student(owner) and owner == user
    }
  }
}

// Whether each of these pieces has a design that's accepted today, or else already had its id in
// `was`. An older alternative's pieces have theirs, so it can still be adopted.
pub fn has_acceptable_designs(was: Room?, pieces: Pieces) -> Bool {
  last_id = was?.last_piece_id else 0
  pieces.all((id, piece) => id <= last_id or NewDesign.of(piece.design) is not none)
}

// Whether a changed plan has a later version, and the room knows when each piece last moved. That's
// how a merge tells that someone hasn't seen a move.
pub fn remembers_moves(was: Room, now: Room) -> Bool {
  (now.version > was.version or (now.version == was.version and now.plan.pieces == was.plan.pieces))
    and every id, piece in now.plan.pieces {
      has_moved = was.plan.pieces.get(id)?.at != piece.at
      now.last_moved.get(id) == if has_moved { some(now.version) } else { was.last_moved.get(id) }
    }
}

// What a batch has to keep to, whether or not it's merged, so that those rules let it be saved.
pub spec fn is_fair_change(was: Room, now: Room, user: Str) -> Bool {
  keeps_belongings(was, now, user)
    and keeps_fixtures(was, now)
    and now.plan.grid == was.plan.grid
    and keeps_designs(was, now, user)
    and remembers_moves(was, now)
}

// Whether the rooms have the same plan, with the same history.
pub spec fn has_same_plan(was: Room, now: Room) -> Bool {
  identical(now.plan, was.plan)
    and now.version == was.version
    and identical(now.last_moved, was.last_moved)
}
