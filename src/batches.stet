// The routes for batches of moves, and for the alternative plans that clashing ones become.
import error
import json { Json }
import server/http { Request, Response, SignedIn }
import server/private_rows { Private }
import server/rate
import server/saved_state { Tx }
import server/verbs { Verbs }
import ./access
import ./alternative { Alternative }
import ./moves { BadMove, Move }
import ./refusals
import ./requests { SentBatch }
import ./room { BadBatch, Batch, Clashed, Outcome, Room, is_fair_change }
import ./state { database, State }
import ./views { AlternativeView, RoomView }

pub fn add_routes(edit router: http.Router<Text>) {
  router.write("POST /rooms/:room_id/batches", submit)
  router.read("GET /rooms/:room_id/alternatives", list)
  router.read("GET /rooms/:room_id/alternatives/:id", show)
  router.write("POST /rooms/:room_id/alternatives/:id/adopt", adopt)
  router.write("DELETE /rooms/:room_id/alternatives/:id", withdraw)
}

// `added` has the ids of the new pieces, in the order of their moves.
data Merged { added: List<Int>, room: RoomView }
data SetAside { added: List<Int>, alternative: AlternativeView }
type BatchReply = merged(Merged) | alternative(SetAside)
BatchReply is Json { tag = :member("outcome") }

fn BatchReply.respond(self) -> Response {
  http.json_of(if self is :merged(_) { 200 } else { 201 }, self)
}

const kept_replies = rate.Rate { name: "kept_replies", n: 500, per: 24h }

// The reply to a request with an idempotency key stays in memory for a day, and a batch's shows a
// whole plan. So past a student's allowance only the key is kept, which still stops a repeat.
fn write_batch(
  caller: SignedIn<Text>,
  request: Request,
  send: saved_state.Edit<State, BatchReply>,
) -> Response {
  may_keep_reply = rate.spend(kept_replies, caller.id, 1)
  database.write(request, caller, (state, tx) => {
    if not may_keep_reply { tx.mark_response_secret() }
    send(edit state, edit tx).respond()
  })
}

fn submit(caller: SignedIn<Text>, request: Request, room_id: Str, sent: SentBatch) -> Response {
  error.check(not sent.moves.is_empty(), "a batch needs a move")
  write_batch(caller, request, (state, tx) => send_batch(edit state, edit tx, room_id, [], sent))
}

// Sends an alternative's moves again, followed by any that the caller adds to mend it. They count
// as the caller's own batch, so adopting allows nothing that submitting doesn't.
fn adopt(
  caller: SignedIn<Text>,
  request: Request,
  room_id: Str,
  id: Str,
  sent: SentBatch,
) -> Response {
  write_batch(caller, request, (state, tx) => {
    viewer = access.writer_for(state, tx, room_id)
    kept = access.alternative(state, viewer, id)

    // If it clashes again, its author gets a new one in its place, and anyone else gets a copy.
    if access.is_author(tx, kept) { state.alternatives.remove((room_id, id)) }
    reply = send_batch(edit state, edit tx, room_id, kept.moves, sent)

    // Anyone else uses it up only if their own moves have undone none of it.
    if reply is :merged(_) and kept.is_all_in(access.room(state, viewer).plan.pieces) {
      state.alternatives.remove((room_id, id))
    }

    reply
  })
}

// Merges the `adopted` moves and the request's as one batch, or else keeps that as an alternative.
fn send_batch(
  edit state: State,
  edit tx: Tx,
  room_id: Str,
  adopted: [Move],
  sent: SentBatch,
) -> BatchReply {
  claim state.rooms.differs_only_at((old state).rooms, room_id)
  claim every key: (Text, Text) {
    was = (old state).alternatives.row(key)
    was is none or identical(state.alternatives.row(key), was)
  }

  claim if succeeds {
    reader = private_rows.read_as(room_id)
    (old state).rooms.row(room_id)?.read(reader) is some(was)
      and state.rooms.row(room_id)?.read(reader) is some(now)
      and was.roommates.has(tx.user_id)
      and is_fair_change(was, now, tx.user_id)
      and alternative.loses_no_move(was.plan.pieces, adopted)
  }

  var room = access.room_to_arrange(state, tx, room_id)
  spec found = room
  check_adoptable(room, adopted)
  batch = sent.to_batch(edit room, tx.user_id, adopted)
  outcome = merge_or_refuse(edit room, tx.user_id, batch)
  prove is_fair_change(found, room, tx.user_id)

  // Even a batch that clashes changes the room, which reserves the ids of its new pieces.
  state.save_room(room_id, room)
  match outcome {
    :merged => :merged(Merged { added: batch.added(), room: views.room_view(room_id, room) })
    :clashed(clashed) => {
      kept = set_aside(edit state, edit tx, room_id, room, clashed)
      :alternative(SetAside { added: batch.added(), alternative: kept })
    }
  }
}

// Refuses an alternative that moves a piece that's gone. Setting it aside again would keep its
// other moves alone, which may be half of a swap.
fn check_adoptable(room: Room, adopted: [Move]) {
  if alternative.removed_piece(room.plan.pieces, adopted) is some(id) {
    fail refusals.piece_removed(id)
  }
}

fn merge_or_refuse(edit room: Room, author: Str, batch: Batch) -> Outcome {
  room.merge(author, batch) catch refusal {
    fail match refusal {
      BadMove(why) => refusals.bad_move(why)
      BadBatch(why) => refusals.bad_batch(why)
    }
  }
}

fn set_aside(
  edit state: State,
  edit tx: Tx,
  room_id: Str,
  room: Room,
  clashed: Clashed,
) -> AlternativeView {
  // What's stored is the plan that clashed, with the moves that lead to it from the shared one.
  claim if succeeds {
    state.alternatives.row((room_id, result.id))?.read(private_rows.read_as(room_id))
        is some(stored)
      and identical(stored.pieces, clashed.pieces)
      and stored.clashes == clashed.clashes
      and alternative.is_difference(room.plan.pieces, clashed.pieces, stored.moves)
  }

  count = state.alternatives.count_by(it => it.author, (room_id, tx.user_id))
  if count >= alternative.max_per_roommate { fail refusals.too_many_alternatives() }

  id = tx.new_id()
  kept = Alternative {
    author: tx.user_id,
    version: room.version,
    pieces: clashed.pieces,
    moves: alternative.moves_between(room.plan.pieces, clashed.pieces),
    clashes: clashed.clashes,
  }

  state.alternatives.insert((room_id, id), Private(room_id, kept))
  views.alternative_view(id, kept, room)
}

data AlternativeSummary { id: Text, author: Text, version: Int }
data AlternativeList is Json { alternatives: List<AlternativeSummary> }

fn list(caller: SignedIn<Text>, request: Request, room_id: Str) -> AlternativeList {
  database.read(request, state => {
    viewer = access.viewer_for(state, caller, room_id)
    room = access.room(state, viewer)
    alternatives = access.alternative_ids(state, viewer).map(id => {
      kept = access.alternative(state, viewer, id)
      AlternativeSummary { id, author: views.author_name(kept, room), version: kept.version }
    })

    AlternativeList { alternatives }
  })
}

fn show(caller: SignedIn<Text>, request: Request, room_id: Str, id: Str) -> AlternativeView {
  database.read(request, state => {
    viewer = access.viewer_for(state, caller, room_id)
    views.alternative_view(id, access.alternative(state, viewer, id), access.room(state, viewer))
  })
}

fn withdraw(caller: SignedIn<Text>, request: Request, room_id: Str, id: Str) -> Response {
  database.write(request, caller, (state, tx) => {
    kept = access.alternative(state, access.writer_for(state, tx, room_id), id)
    if not access.is_author(tx, kept) { fail refusals.not_the_author() }
    state.alternatives.remove((room_id, id))
    http.empty(204)
  })
}
