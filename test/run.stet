// Sends the built server the largest room and the costliest batch that its limits allow, and then
// kills it to see that they were saved. Then one student tries to fill its memory, and carries
// the most that a batch can. Last, staff send the costliest path width.
import exec
import json { Json }
import settings
import unix
import web

data Login is Json { name: Text, password: Text }
data Joined is Json { token: Text }

const password = "a long password"

// Starts the server, and waits until it says that it's ready.
fn start() -> exec.Child {
  program = settings.program("PROGRAM") else panic("PROGRAM isn't set")
  options = exec.Start {
    output: :pipe,
    error: :inherit,
    overrides: exec.any_environment(),
    env: [
      exec.Variable { name: "STAFF_NAME", value: "housing" },
      exec.Variable { name: "STAFF_PASSWORD", value: password },
      exec.Variable { name: "STET_MEMORY", value: "256M" },
    ],
  }

  :started(server) = exec.start(program, options) else panic("the server didn't start")
  if Exec.stream(server, :output)?.next() is none { panic("the server didn't start") }
  server
}

fn signed_in(path: Url, name: Str) -> web.Client {
  url = settings.url("URL") else panic("URL isn't set")
  var api = web.Client { site: web.site(url) }
  token = api.post_json<Joined>(path, json.encode(Login { name, password })).token
  api.auth = web.bearer_from_secret(token, url)
  api
}

data Door { wall: Text = "south", offset: Int = 0, width: Int = 1 }

data Grid {
  cell_cm: Int = 10,
  width: Int = 100,
  depth: Int = 100,
  ceiling_cm: Int = 300,
  path_width: Int = 1,
  door: Door = Door {},
}

data Design {
  name: Text = "é".repeat(60),
  kind: Text,
  width: Int,
  depth: Int = 1,
  height_cm: Int = 50,
}

data Position { x: Int, y: Int, facing: Text, on: Int? = none }
data Piece { design: Design, at: Position }
data NewRoom is Json { name: Text, grid: Grid, built_in: List<Piece>, furniture: List<Piece> }
data Place { type: Text = "place", piece: Int, at: Position }
data Batch is Json { base_version: Int, moves: List<Place> }

data Known is Json { id: Text }
data Label { id: Int }
data Clash { obstructed_by: List<Label> }
data Alternative is Json { id: Text, clashes: List<Clash> }
data SetAside is Json { alternative: Alternative }
data Room is Json { version: Int, pieces: List<Piece> }
data Merged is Json { room: Room }
data PathWidth is Json { path_width: Int }
data Unusable is Json { clashes: List<Clash> }

// A built-in wall makes a corridor, one cell wide, along the north wall.
fn largest_room() -> NewRoom {
  wall = Piece {
    design: Design { kind: "obstacle", width: 70 },
    at: Position { x: 0, y: 1, facing: "south" },
  }

  boxes = List.filled_by(63, i => Piece {
    design: Design { kind: "furniture", width: 1 },
    at: Position { x: 10 + i, y: 50, facing: "south" },
  })

  NewRoom { name: "Hall", grid: Grid {}, built_in: [wall], furniture: boxes }
}

// The boxes fill the corridor, so that each is cut off by all of those in front of it. Showing that
// none of those can be spared takes some 2,000 searches of the whole floor.
fn costliest_batch() -> Batch {
  Batch {
    base_version: 1,
    moves: List.filled_by(256, i => Place {
      piece: 2 + i % 63,
      at: Position { x: i % 63, y: 0, facing: "east" },
    }),
  }
}

fn send_with_key(student: web.Client, room: Str, key: Str, batch: Batch) -> web.Response {
  body = json.encode(batch)
  student.request("/rooms/{room}/batches", web.Request {
    method: "POST",
    headers: [("idempotency-key", key)],
    body: :json(body),
  })
}

// Ann heaps up the boxes again and again, each time under a new key. Her replies come to more than
// half of the server's memory, but Bo's retry still has to get his.
fn flood_with_keys(staff: web.Client, ann: web.Client, room: Str) {
  corner = Position { x: 90, y: 90, facing: "north" }
  heap = Batch {
    base_version: 2,
    moves: List.filled_by(63, i => Place { piece: 2 + i, at: corner }),
  }

  for i in 0..600 {
    kept = json.decode<SetAside>(send_with_key(ann, room, "heap-{i}", heap).full_body()).alternative
    _ = ann.request("/rooms/{room}/alternatives/{kept.id}", web.Request { method: "DELETE" })
  }

  bo = signed_in("/join", "bo")
  _ = staff.request("/rooms/{room}/roommates/bo", web.Request { method: "PUT" })
  one_box = Batch { base_version: 2, moves: [Place { piece: 2, at: corner }] }
  first = send_with_key(bo, room, "box", one_box)
  retry = send_with_key(bo, room, "box", one_box)
  if first.status != 200 or retry.full_body() != first.full_body() {
    panic("Bo's retry didn't get his first reply")
  }
}

// Ann puts 63 boxes on one table, and then turns it with each of a batch's moves.
fn carry_the_most(staff: web.Client, ann: web.Client) {
  long_table = Piece {
    design: Design { kind: "furniture", width: 63 },
    at: Position { x: 0, y: 1, facing: "south" },
  }

  new = NewRoom {
    ..largest_room(),
    built_in: [],
    furniture: [long_table] + largest_room().furniture,
  }

  room = staff.post_json<Known>("/rooms", json.encode(new)).id
  _ = staff.request("/rooms/{room}/roommates/ann", web.Request { method: "PUT" })
  loading = Batch {
    base_version: 1,
    moves: List.filled_by(63, i => Place {
      piece: 2 + i,
      at: Position { x: i, y: 1, facing: "south", on: 1 },
    }),
  }

  _ = ann.post_json<Merged>("/rooms/{room}/batches", json.encode(loading))
  turning = Batch {
    base_version: 2,
    moves: List.filled_by(256, i => Place {
      piece: 1,
      at: Position { x: 30, y: 20, facing: ["south", "west", "north", "east"][i % 4] },
    }),
  }

  began = Clock.monotonic()
  pieces = ann.post_json<Merged>("/rooms/{room}/batches", json.encode(turning)).room.pieces
  Console.print("carrying 63 boxes 256 times took {Clock.monotonic() - began}")
  if pieces[1..].map(box => box.at)
      != List.filled_by(63, i => Position { x: 30, y: 82 - i, facing: "east", on: 1 }) {
    panic("the boxes didn't keep their spots")
  }
}

// The boxes stand on alternate sides of a corridor that's three cells wide, so a person of that
// width is cut off from each by all of those in front of it.
fn widen_the_most(staff: web.Client) {
  var new = largest_room()
  new.grid.door.width = 3
  new.built_in[0].at.y = 3
  for i, edit box in new.furniture { box.at = Position { x: i, y: i % 2 * 2, facing: "east" } }

  room = staff.post_json<Known>("/rooms", json.encode(new)).id
  began = Clock.monotonic()
  sent = staff.send("/rooms/{room}/path_width", web.Request {
    method: "PUT",
    body: :json(json.encode(PathWidth { path_width: 3 })),
  })

  Console.print("the costliest path width took {Clock.monotonic() - began}")
  :response(refused) = sent else panic("the path width got no reply")
  clashes = json.decode<Unusable>(refused.full_body()).clashes
  if clashes.map(clash => clash.obstructed_by.size) != List.filled_by(62, i => 62 - i) {
    panic("the wrong boxes are blamed for the path width")
  }
}

fn main() {
  var server = start()
  (staff, ann) = (signed_in("/login", "housing"), signed_in("/join", "ann"))
  room = staff.post_json<Known>("/rooms", json.encode(largest_room())).id
  _ = staff.request("/rooms/{room}/roommates/ann", web.Request { method: "PUT" })

  began = Clock.monotonic()
  kept =
    ann.post_json<SetAside>("/rooms/{room}/batches", json.encode(costliest_batch())).alternative
  Console.print("the costliest batch took {Clock.monotonic() - began}")
  if kept.clashes.map(clash => clash.obstructed_by.size) != List.filled_by(62, i => 62 - i) {
    panic("the wrong boxes are blamed")
  }

  _ = exec.stop(server, :kill, 0s)
  server = start()
  if ann.get_json<Alternative>("/rooms/{room}/alternatives/{kept.id}") != kept {
    panic("the alternative is lost")
  }

  mend = Batch {
    base_version: 1,
    moves: List.filled_by(62, i => Place {
      piece: 2 + i,
      at: Position { x: i, y: 20, facing: "north" },
    }),
  }

  merged = ann.post_json<Merged>("/rooms/{room}/alternatives/{kept.id}/adopt", json.encode(mend))
  if merged.room.version != 2 { panic("the mended alternative wasn't merged") }

  flood_with_keys(staff, ann, room)
  carry_the_most(staff, ann)
  widen_the_most(staff)

  // On Windows, :term is a kill.
  stopped = exec.stop(server, :term, 10s)
  if stopped is not :exited(0) and Process.system() is not :windows {
    panic("the server didn't stop cleanly")
  }
}
