# Roommates' Floor Plan

An HTTP service where incoming roommates arrange their dorm room. Housing staff supply the grid and
assign the students, who send batches of moves. A batch is merged into the shared plan if everything
still fits and can be walked to. Otherwise it's kept as an alternative plan that names the pieces in
the way. NOTES.md has the rules.

## Running it

    stet build
    STAFF_NAME=housing STAFF_PASSWORD='a long password' tmp/main

It listens on 127.0.0.1:8080 and keeps its data in data/. `HOST`, `PORT` and `DATA` change those.
Then try this:

```sh
URL=http://127.0.0.1:8080
field() { python3 -c "import json, sys; print(json.load(sys.stdin)$1)"; }
token() { curl -s $URL/$1 --json "{\"name\": \"$2\", \"password\": \"a long password\"}" | field "['token']"; }
STAFF="Authorization: Bearer $(token login housing)"
ANN="Authorization: Bearer $(token join ann)"

# Staff supply a room of 4 m by 3 m with a loft bed, and assign Ann to it.
ROOM=$URL/rooms/$(curl -s $URL/rooms -H "$STAFF" --json '{
  "name": "Elm 12",
  "grid": {"cell_cm": 10, "width": 40, "depth": 30, "ceiling_cm": 260, "path_width": 6,
           "door": {"wall": "south", "offset": 16, "width": 8}},
  "furniture": [{"at": {"x": 0, "y": 0}, "design": {"name": "loft bed", "kind": "bed",
                 "width": 20, "depth": 9, "height_cm": 175, "raised_cm": 150}}]
}' | field "['id']")
curl -s -X PUT $ROOM/roommates/ann -H "$STAFF"

# Ann's desk hits one of the bed's legs, so her batch becomes an alternative.
ALTERNATIVE=$ROOM/alternatives/$(curl -s $ROOM/batches -H "$ANN" --json '{
  "base_version": 1,
  "moves": [{"type": "add", "at": {"x": 0, "y": 0}, "design": {"name": "desk", "kind": "furniture",
             "width": 12, "depth": 6, "height_cm": 75, "clear": {"front": 6, "to_cm": 130}}}]
}' | field "['alternative']['id']")
curl -s $ALTERNATIVE -H "$ANN" | field "['clashes']"

# She slides it between the legs, and it's merged.
curl -s $ALTERNATIVE/adopt -H "$ANN" --json '{
  "base_version": 1, "moves": [{"type": "place", "piece": 2, "at": {"x": 4, "y": 0}}]
}' | field "['outcome']"

# She brings a bed that can be raised, and a fridge with a microwave on top. The fridge is her
# second add. The reply gives their ids, which are 3, 4 and 5.
curl -s $ROOM/batches -H "$ANN" --json '{
  "base_version": 2,
  "moves": [{"type": "add", "at": {"x": 31, "y": 0}, "design": {"name": "bed", "kind": "bed",
             "width": 9, "depth": 20, "height_cm": 50, "max_lift_cm": 150}},
            {"type": "add", "at": {"x": 0, "y": 15}, "design": {"name": "fridge",
             "kind": "furniture", "width": 5, "depth": 5, "height_cm": 85, "clear": {"front": 5}}},
            {"type": "add", "at": {"x": 0, "y": 15, "on_new": 2}, "design": {"name": "microwave",
             "kind": "furniture", "width": 5, "depth": 3, "height_cm": 30}}]
}' | field "['added']"

# She raises the bed and moves the fridge beneath it. The microwave comes along, and turns with it.
curl -s $ROOM/batches -H "$ANN" --json '{
  "base_version": 3,
  "moves": [{"type": "place", "piece": 3, "at": {"x": 31, "y": 0, "lift_cm": 120}},
            {"type": "place", "piece": 4, "at": {"x": 35, "y": 12, "facing": "west"}}]
}' | field "['room']['pieces'][4]['at']"

# Staff learn that Ann uses crutches, and widen the paths to 70 cm.
curl -s -X PUT $ROOM/path_width -H "$STAFF" --json '{"path_width": 7}' | field "['grid']['path_width']"
```

## Staff accounts

To add another staff account, start the service with another `STAFF_NAME`. `STAFF_PASSWORD` counts
only when its account is first added, so changing it does nothing. If a password leaks, replace the
account:

    STAFF_NAME=office STAFF_PASSWORD='another long password' STAFF_REPLACES=housing tmp/main

That adds `office`, and shuts `housing` out for good. Its tokens get 401, its login gets 403, and
its name stays taken. Rooms and other accounts are unchanged. From then on the service starts as
usual, with or without that setting.

Otherwise, if `STAFF_REPLACES` names no staff account, or the new one can't be added, the service
says why and exits with 2, and no account changes. The new one needs a valid password, and a free
name that no staff account has ever had.

## Routes

| Route | Who | What it does |
|-|-|-|
| `POST /join`, `POST /login` | anyone | Takes `name` and `password`, and returns a bearer `token` |
| `POST /logout`, `DELETE /me` | signed in | Ends the session, or deletes the account. That takes `password` unless the login was recent |
| `POST /rooms` | staff | Takes `name`, `grid`, and lists of `built_in` pieces and `furniture`. It's 422, with `clashes`, if the room isn't usable |
| `DELETE /rooms/:room` | staff | Deletes a room that nobody lives in |
| `PUT /rooms/:room/path_width` | staff | Takes `path_width`, and returns the room. It's 422, with `clashes`, if a path that wide wouldn't reach every piece |
| `PUT`, `DELETE /rooms/:room/roommates/:name` | staff | Moves a student in or out. Moving out someone who doesn't live there is 404, and changes nothing |
| `GET /rooms?from=&limit=` | signed in | Lists your rooms, or for staff all of them. Pass `next` as `from` |
| `GET /rooms/:room` | roommates, staff | The shared plan: its `version`, and each piece with a `route` from the door |
| `POST /rooms/:room/batches` | roommates | Takes `base_version` and `moves`. It's 200 with the `room`, or 201 with an `alternative`, as `outcome` says. `added` has the new pieces' ids |
| `GET /rooms/:room/alternatives`, and `/:id` | roommates, staff | Lists the alternatives, or shows one's `pieces` and `clashes` |
| `POST /rooms/:room/alternatives/:id/adopt` | roommates | Sends it again as your own batch, with your `base_version` and any more `moves`. Someone else's stays listed unless all of it is merged |
| `DELETE /rooms/:room/alternatives/:id` | its author | Withdraws it |
| `GET /healthz` | anyone | Says that the server is up |

An error is `{"error": code, "message": …}`. To retry a batch safely, send an `idempotency-key`
header. A repeat within a day isn't done again, and gets the first reply. It gets 409 `already_done`
instead if that was over 64 KiB, or if you'd already sent 500 batches in the day before it. Being
moved out of any room does the same to your earlier replies, for all of your rooms.

**The grid.** Lengths along the floor are in cells, and heights in centimeters. Cell (0, 0) is the
north-west corner. A person is a square of `path_width` cells, `headroom_cm` tall (190), who starts
in the doorway. The door's `offset` counts from the west or north end of its `wall`. It has a
`height_cm` (200), and `opens` `inward` (the default) or `outward`. To open inward, it can't be
wider than the room is across.

**Changing the path width.** It's the one part of a grid that can change. As in a new room, it's at
least 1 and no wider than the door or the room, or else the request is 400. A change adds 1 to the
plan's `version` and finds each `route` afresh, and later batches and adoptions go by it. No piece
moves or counts as moved, and alternatives show what they did before. Setting the width that the
room already has changes nothing. Nor does a width that would leave a piece `unreachable`, which is
422 `unusable_room`. Its `clashes` name what's in the way, for the roommates to move first.

**A piece** is a `design` and a position, `at`. That's its north-west cell once it's turned, and
where its front is `facing`: `south` (the default), `west`, `north` or `east`. It may also have a
`lift_cm` or be `on` another piece, as below.

| In a design | Means |
|-|-|
| `name`, `width`, `depth`, `height_cm` | `width` runs along the front |
| `kind` | A `bed` is reached from right beside it, and `furniture` at its front or across the clear space there. An `obstacle` has to be built in, and needn't be reached |
| `raised_cm` (0), `leg_width` (1) | It's open below that height, but for a leg in each corner. With legs of 0 it hangs, as on a wall, and nothing checks what holds it up |
| `clear.front`, `back`, `left`, `right` | Cells to keep clear, as seen from in front, between `clear.from_cm` (0) and `clear.to_cm` (its own height) |
| `clear.above_cm` | Space to keep clear above it |
| `max_lift_cm` (0) | How far it can be raised, up to 1000. Above 0, it has to be a `bed` with legs |

New `furniture` with a `clear.front` has to have `clear.from_cm` below its `height_cm`, or the
request is 400. Across a clear space, a person still reaches over what's below it and under what's
above it, however far that is.

**Raising a bed.** With `lift_cm` (0) in its `at`, a bed's body and clear spaces rise by that much,
and its legs grow to reach the floor. More than its `max_lift_cm` is 422 `too_high`.

**Standing on another piece.** In a move, `at.on` is the id of the piece beneath, its support,
whoever owns it. `x`, `y` and `facing` are still the room's. Both have to be `furniture`, the
support can't itself be `on` anything, and all of the piece's cells have to lie within the
support's. The piece then rises by the support's `height_cm`, with its legs and clear spaces, and
has the support's `route`. An id that never existed is 422 `no_such_piece`.

You can't tell which id a new piece will get, so to stand on one, give `at.on_new` in place of `on`.
It counts the request's own `add` moves from 1, earlier or later, but not an adopted alternative's
pieces. It acts as `on` with that piece's id, which is what replies show. Past the last `add`, it's
422 `no_such_piece`. Below 1 or together with `on`, it's 400, and so is either one in a new room.

**A move** has a `type`: `add` (`design`, `at`), `place` (`piece`, `at`), `swap` (`piece`, `other`)
or `remove` (`piece`). `base_version` is the version of the plan that you were looking at.
- A `place` sets all of `at`, so without `lift_cm` or `on` it puts the piece down on the floor. A
  `swap` trades all but the lifts.
- Both carry whatever the piece supports at that point, which keeps its spot on the top and turns
  with it. A swap's own two pieces aren't carried. Carrying a piece to an `x` or `y` over 99 is 422
  `carried_too_far`.
- Removing a support removes nothing else. Adopting an alternative puts its pieces just where it
  shows them, and only the adoption's own moves carry anything.

**A clash** has a `problem`, the `piece` that has it, and the pieces that it's `obstructed_by`.

| Problem | Means |
|-|-|
| `overlap`, `outside_room` | It shares space with other pieces, or sticks through a wall or the ceiling |
| `clear_space_blocked`, `no_room_to_use` | Other pieces are in its clear space, or a wall or the ceiling is |
| `door_blocked` | Pieces are in the door's way. It has no `piece` |
| `unreachable` | Moving any one of the named pieces would open a way. If no single piece would, they all have to go |
| `unsupported` | It's `on` a piece that doesn't hold it, or that's gone. It's left out of the checks above |
| `moved_meanwhile`, `missing` | The piece has been moved, raised, lowered or carried since `base_version`, or isn't in the plan |

**Limits.** A room has up to 100 by 100 cells, 64 pieces and 16 roommates, who may each keep 50
alternatives. A batch has up to 256 moves.
- The service knows nothing of a loft's ladder. Any side of a bed will do, so a plan may seal the
  ladder in.
- It doesn't check which part of a long support a person gets to. A fridge at one end of a bench
  counts as reached even if only the other end can be.

## How we know that it works

The numbers are those of the rules in NOTES.md. The proofs trust sign-in and the store.

**Proved**
- **1 and 2.** In a shared plan, no two pieces occupy the same space, and none sticks out of the
  room. No piece stands in a clear space or in the door's space, and no piece's clear space goes
  through a wall or the ceiling. That holds for each way of facing, and for pieces that are raised
  or on another.
- **3.** In a shared plan, every bed and all other furniture has a route. It starts in the door's
  opening, and a person on it hits nothing. It ends squarely against a side of a bed, and never just
  at its corner. For other furniture it ends squarely in front, on the clear space there or right
  next to it. It doesn't matter how high up the bed or that space is. A piece that's on another has
  its support's route. Each route that the search finds is checked on every call, by a proved judge.
- **4.** A merge makes the shared plan just what the moves ask for, or leaves it as it was. A swap
  moves both pieces or neither, and stands unless a later move names one of them or what it's on.
  A batch is merged only if no piece is missing or unsupported, it undoes no unseen move, and the
  result keeps rules 1 to 3. One that's set aside comes with the plan that it asked for, and at
  least one clash.
- **4, on adoption.** An alternative's moves put each piece that it changed where it shows it, on
  any later plan, and leave the others alone. If a piece that they move has been removed, the
  adoption is refused.
- **5.** No request removes, takes over or reshapes a piece that belongs to another current
  roommate.
- **6.** A merge never moves or removes a piece that has been moved since the batch's base version,
  and no request moves a piece without recording when. It takes the client's word for what they saw.
- **7.** Only roommates change a room's pieces. A stored room is read only for its roommates and for
  staff, and anyone else gets the same 404 whether or not it exists. Moving someone out leaves them
  no longer a roommate.
- **8.** No request changes anything in a room's grid but its path width, moves what's built in or
  removes housing's furniture, short of deleting a room that nobody lives in. None changes a piece's
  design or owner, or adds a piece to a room in another's name. That a new piece doesn't take the id
  of one in the plan is checked on every call.
- **9.** In a shared plan, furniture with a design that's accepted today is never reached through a
  piece that's solid from the floor up and at least as tall. If it's on another piece, that goes for
  the way to the support's front, and their two heights together. It may still be reached across a
  lower piece, or through a taller one on legs, however short those are.
- **10.** No request changes an alternative of someone else who still lives in the room. None removes
  it, unless every change that it shows is then in the plan.
- **11.** In a shared plan, a piece that's on another has all of its cells on that one's top, and
  both are furniture. Only a bed with legs has a `lift_cm`, and no more than its design allows.
- **12.** After a batch's place or swap, each other piece that the moved one supported is over the
  same cells of its top, and the same way around. It stays there until a later move names it or its
  support. Carrying refuses a batch only if that spot would be past cell 99. This doesn't cover an
  adopted alternative's moves, which carry nothing.
- **13 and 14.** No request changes a room's path width for anyone but staff. None moves, adds or
  removes a piece as it does so, or makes one count as moved.
- **14, on a new path width.** It's set only if it's no wider than the door or the room, and the
  plan keeps rules 1 to 3 with it. That adds 1 to the version. A width that's refused, or the one
  that the room already has, leaves the room as it was.
- **16, on moving out.** Moving someone out of a room that the caller may see works just when they
  live there. Otherwise it changes no room or alternative.

Each of those about what no request does is also checked at every save, as is who changes the
pieces.

**Partly proved:** that nothing good is refused. It's proved that the search misses no route, and
that an allowed batch or path width goes in if it's within the limits and meets the conditions
above. But those proofs take one check on trust, the one that keeps new furniture off an older piece
that's walled in. That it refuses nothing else is only tested.

**Only checked at every save:** that only staff add or delete a room, or move someone else in or
out, that a new room's door doesn't swing through the opposite wall, that a new piece has a
design that's accepted today, and that an alternative is by whoever sent it.

**Only tested**
- **17.** That a clash names the right pieces, against a plain model on random rooms.
- What the handlers do around a merge: passing it the request's moves and base version, after an
  adopted alternative's, turning `on_new` into `on`, keeping alternatives, dropping those that are
  withdrawn or used up, and writing the JSON. The whole server is compared with a plain model of a
  room, in which students send and adopt batches and move out and back in, staff change the path
  width, and the server crashes.
- What the handler does around a new path width: passing on the request's, saving the room, leaving
  its alternatives alone and choosing the status. Also that a narrower path is never refused.
- That a request's `place` is the kind of move that carries, and that a new room refuses `on` and
  answers `too_high`.
- **The rest of 16.** Finding the student whom staff name, moving them in, choosing the status, and
  keeping their replies if they weren't moved out. Also moving out someone who has deleted their
  account.
- **15.** That replacing a staff account shuts out that one alone, whatever starts and faults come
  before or after, and that a refused start changes no account. The compiler does check that no code
  calls the library to enable an account again.
- That a design is refused just when it should be, and that stored ones like it still work.
- That an outsider can't tell from any reply, including the list of rooms, what someone has
  brought, and that someone who has moved out can't see the room by repeating a request.
- That the replies which are kept for one student's retries are limited in number and size.
- Races, disk faults, retries, strangers' requests, the largest room and the largest load.
