// What clients are sent. These are apart from the stored types, so that a field that's added to one
// of those isn't sent by accident.
import json { Json }
import ./alternative { Alternative }
import ./clash { Clash, Problem }
import ./grid { Grid }
import ./piece { Design, Pieces, Position }
import ./room { Room }
import ./walk { Route }

pub type OwnerView = building | housing | roommate | left_behind

pub data PieceView {
  id: Int,
  owner: OwnerView,
  roommate: Text?,
  design: Design,
  at: Position,
  route: Route?,
}

pub data RoomView {
  id: Text,
  name: Text,
  roommates: List<Text>,
  version: Int,
  grid: Grid,
  pieces: List<PieceView>,
}

pub RoomView is Json

pub fn room_view(id: Str, room: Room) -> RoomView {
  RoomView {
    id,
    name: room.name,
    roommates: room.roommates.values(),
    version: room.version,
    grid: room.plan.grid,
    pieces: piece_views(room, room.plan.pieces, piece_id => room.plan.route_to(piece_id)),
  }
}

pub data AlternativeView {
  id: Text,
  author: Text,
  version: Int,
  clashes: List<ClashView>,
  pieces: List<PieceView>,
}

pub AlternativeView is Json

pub fn alternative_view(id: Str, kept: Alternative, room: Room) -> AlternativeView {
  AlternativeView {
    id,
    author: author_name(kept, room),
    version: kept.version,
    clashes: clash_views(kept.clashes, kept.pieces),
    pieces: piece_views(room, kept.pieces, _ => none),
  }
}

pub fn author_name(kept: Alternative, room: Room) -> Text {
  room.roommates.get(kept.author) else panic("an alternative leaves with its author")
}

fn piece_views(room: Room, pieces: Pieces, route_to: fn(Int) -> Route?) -> List<PieceView> {
  pieces.map((id, piece) => {
    roommate: Text? = if piece.owner is :student(member_id) {
      room.roommates.get(member_id)
    } else {
      none
    }

    owner: OwnerView = match piece.owner {
      :building => :building
      :housing => :housing
      :student(_) => if roommate is none { :left_behind } else { :roommate }
    }

    PieceView { id, owner, roommate, design: piece.design, at: piece.at, route: route_to(id) }
  })
}

pub data PieceLabel { id: Int, name: Text? }
pub data ClashView { problem: Problem, piece: PieceLabel?, obstructed_by: List<PieceLabel> }
pub ClashView is Json

pub fn clash_views(clashes: [Clash], pieces: Pieces) -> List<ClashView> {
  clashes.map(clash => ClashView {
    problem: clash.problem,
    piece: clash.piece.map(id => label(pieces, id)),
    obstructed_by: clash.obstructed_by.map(id => label(pieces, id)),
  })
}

// A piece that isn't in the plan has no name.
fn label(pieces: Pieces, id: Int) -> PieceLabel {
  PieceLabel { id, name: pieces.get(id)?.design.name }
}
