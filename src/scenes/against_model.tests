// Compares the whole server with the plain model of a room in src/dorm_model.tests.
import json
import random
import server/scenarios { TestClient, kill, start }
import ../clash { Clash }
import ../dorm_model { Model, Sending }
import ../grid { Length }
import ../main { with_server }
import ../moves { Move }
import ../piece { Owner, Pieces }
import ../views { AlternativeView, ClashView, OwnerView, PieceView }
import ./dorm { Dorm, set_up_dorm, sign_up }
import ./wire { Supplied, add_at, batch, expect_unprocessable, place_at, remove, swap_of }

fn Model.room_json(self) -> Text {
  json.object()
    .put("name", "Elm 12")
    .put("grid", @grid)
    .put("built_in", supplied_by(:building, @latest()))
    .put("furniture", supplied_by(:housing, @latest()))
    .finish()
}

fn supplied_by(owner: Owner, pieces: Pieces) -> List<Supplied> {
  pieces.values()
    .filter(piece => piece.owner == owner)
    .map(piece => Supplied { design: piece.design, at: piece.at })
}

fn move_json(move: Move) -> Text {
  match move {
    :add(_, piece) => add_at(piece.design, piece.at)
    :place_carrying(id, at) | :place_alone(id, at) => place_at(id, at)
    :swap(a, b) => swap_of(a, b)
    :remove(id) => remove(id)
  }
}

// A student can't know the ids that their new pieces will get, so those go by `on_new`.
fn moves_json(moves: [Move]) -> List<Text> {
  added = moves.filter_map(move => if move is :add(id, _) { some(id) } else { none })
  moves.map(move => {
    support = move.support() else return move_json(move)
    index = added.find(support) else return move_json(move)
    move_json(move).replace("\"on\":{support}", "\"on_new\":{index + 1}")
  })
}

fn Model.expect_shown(self, shown: [PieceView], pieces: Pieces) {
  expect shown.map(view => view.id).sorted() == pieces.keys().sorted()
  for view in shown {
    piece = pieces[view.id]
    owner: (OwnerView, Text?) = match piece.owner {
      :building => (:building, none)
      :housing => (:housing, none)
      :student(name) => if @roommates.has(name) { (:roommate, name) } else { (:left_behind, none) }
    }

    expect view.design == piece.design and view.at == piece.at
    expect (view.owner, view.roommate) == owner
  }
}

// Sends the batch to both. `ids` has the server's id for each alternative that there has been.
fn Model.send_to_both(
  edit self,
  dorm: Dorm,
  client: TestClient,
  sending: Sending,
  edit ids: List<Text>,
) {
  target = match sending.adopting {
    none => "{dorm.path}/batches"
    some(kept) => "{dorm.path}/alternatives/{ids[kept.number - 1]}/adopt"
  }

  reply = client.post(target, batch(sending.base_version, moves_json(sending.moves)))
  match @send(sending) {
    :refused(code) => {
      expect reply.status() == match code {
        "bad_request" => 400
        "piece_removed" => 409
        "too_high" => 422
        else => 403
      }

      expect reply.text_at("error") == code
    }
    :merged => expect reply.status() == 200 and reply.json_at("room") == client.get(dorm.path).body
    :set_aside(pieces, clashes) => {
      expect reply.status() == 201
      shown = json.decode<AlternativeView>(reply.json_at("alternative"))
      ids.push(shown.id)
      @expect_shown(shown.pieces, pieces)
      expect shown.version == @history.size
      expect clashes == summary_of(shown.clashes)
    }
  }
}

fn summary_of(shown: [ClashView]) -> List<Text> {
  dorm_model.summary(shown.map(view => Clash {
    problem: view.problem,
    piece: view.piece?.id,
    obstructed_by: view.obstructed_by.map(label => label.id),
  }))
}

fn Model.set_width_in_both(edit self, dorm: Dorm, path_width: Length) {
  reply = dorm.set_path_width(dorm.staff, path_width)
  match @set_path_width(path_width) {
    :set => expect reply.status() == 200 and reply.body == dorm.staff.get(dorm.path).body
    :too_wide => expect reply.status() == 400
    :cuts_off(clashes) => {
      expect_unprocessable(reply, "unusable_room")
      expect clashes == summary_of(json.decode<List<ClashView>>(reply.json_at("clashes")))
    }
  }
}

data Listed { id: Text, author: Text }
data Listing is json.Json { alternatives: List<Listed> }

test "the server agrees with a plain model of a room, across crashes" (seed: u32) with scenarios {
  set_time_limit(5m)
  with_server(() => {
    var rng = random.new(seed), ids = List<Text>()
    var model = dorm_model.random_model(edit rng)
    dorm = set_up_dorm(model.room_json())
    clients =
      Map<Text, TestClient>.of_pairs([("ann", dorm.ann), ("bo", dorm.bo), ("cy", sign_up("cy"))])
    expect dorm.move_in("cy").status() == 204

    for _ in 0..46 {
      match model.random_step(edit rng) {
        :send(sending) => model.send_to_both(dorm, clients[sending.author], sending, edit ids)
        :set_path_width(path_width) => model.set_width_in_both(dorm, path_width)
        :move_in(name) => {
          expect dorm.move_in(name).status() == 204
          model.move_in(name)
        }
        :move_out(name) => {
          expected = if model.move_out(name) { 204 } else { 404 }
          expect dorm.move_out(name).status() == expected
          expect clients[name].get(dorm.path).status() == 404
        }
      }

      if rng.below(20) == 0 {
        kill()
        start([])
      }

      room = dorm.shown()
      expect room.version == model.history.size and room.grid == model.grid
      expect room.roommates == model.roommates
      model.expect_shown(room.pieces, model.latest())
      for view in room.pieces {
        support = view.at.on else continue
        expect view.route is not none
          and view.route == room.pieces.first_where(other => other.id == support)?.route
      }

      expect json.decode<Listing>(dorm.staff.get("{dorm.path}/alternatives").body).alternatives
        == model.alternatives.map(kept => Listed { id: ids[kept.number - 1], author: kept.author })
    }
  })
}
