# Roommates' Floor Plan

This is an HTTP service where new students arrange their shared dorm room before they meet. Housing
staff supply the room as a grid with its furniture, and assign the students, who send batches of
moves. A batch is merged into the shared plan if everything still fits and can be walked to.
Otherwise it's kept as an alternative plan that names the pieces in the way. NOTES.md has the rules.

## Running it

Build the service, and start it with a first staff account:

    stet build
    STAFF_NAME=housing STAFF_PASSWORD='a long password' tmp/main

It listens on 127.0.0.1:8080 and keeps its data in data/. `HOST`, `PORT` and `DATA` change those.
Then run this in another terminal. It needs curl 7.82 or later, and Python 3.

```sh
URL=http://127.0.0.1:8080
field() { python3 -c "import json, sys; print(json.load(sys.stdin)$1)"; }
token() { curl -s $URL/$1 --json "{\"name\": \"$2\", \"password\": \"a long password\"}" | field "['token']"; }
STAFF="Authorization: Bearer $(token login housing)"
ANN="Authorization: Bearer $(token join ann)"

# Staff supply a room of 4 m by 3 m with a loft bed, and assign Ann to it.
ROOM=$URL/rooms/$(curl -s $URL/rooms -H "$STAFF" --json '{
  "name": "Elm 12",
  "grid": {"cell_cm": 10, "width": 40, "depth": 30, "ceiling_cm": 260, "path_width": 6,
           "door": {"wall": "south", "offset": 16, "width": 8}},
  "furniture": [{"at": {"x": 0, "y": 0}, "design": {"name": "loft bed", "kind": "bed",
                 "width": 20, "depth": 9, "height_cm": 175, "raised_cm": 150}}]
}' | field "['id']")
curl -s -X PUT $ROOM/roommates/ann -H "$STAFF"

# Ann's desk hits one of the bed's legs, so her batch becomes an alternative.
ALTERNATIVE=$ROOM/alternatives/$(curl -s $ROOM/batches -H "$ANN" --json '{
  "base_version": 1,
  "moves": [{"type": "add", "at": {"x": 0, "y": 0}, "design": {"name": "desk", "kind": "furniture",
             "width": 12, "depth": 6, "height_cm": 75, "clear": {"front": 6, "to_cm": 130}}}]
}' | field "['alternative']['id']")
curl -s $ALTERNATIVE -H "$ANN" | field "['clashes'][0]"

# She slides it between the legs, and it's merged.
curl -s $ALTERNATIVE/adopt -H "$ANN" --json '{
  "base_version": 1, "moves": [{"type": "place", "piece": 2, "at": {"x": 4, "y": 0}}]
}' | field "['outcome']"

# She brings a bed that can be raised, and a fridge with a microwave on top. The fridge is her
# second add. The reply gives their ids, which are 3, 4 and 5.
curl -s $ROOM/batches -H "$ANN" --json '{
  "base_version": 2,
  "moves": [{"type": "add", "at": {"x": 31, "y": 0}, "design": {"name": "bed", "kind": "bed",
             "width": 9, "depth": 20, "height_cm": 50, "max_lift_cm": 150}},
            {"type": "add", "at": {"x": 0, "y": 15}, "design": {"name": "fridge",
             "kind": "furniture", "width": 5, "depth": 5, "height_cm": 85, "clear": {"front": 5}}},
            {"type": "add", "at": {"x": 0, "y": 15, "on_new": 2}, "design": {"name": "microwave",
             "kind": "furniture", "width": 5, "depth": 3, "height_cm": 30}}]
}' | field "['added']"

# She raises the bed and moves the fridge beneath it. The microwave comes along, and turns with it.
curl -s $ROOM/batches -H "$ANN" --json '{
  "base_version": 3,
  "moves": [{"type": "place", "piece": 3, "at": {"x": 31, "y": 0, "lift_cm": 120}},
            {"type": "place", "piece": 4, "at": {"x": 35, "y": 12, "facing": "west"}}]
}' | field "['room']['pieces'][4]['at']"

# Staff learn that Ann uses crutches, and widen the paths to 70 cm.
curl -s -X PUT $ROOM/path_width -H "$STAFF" --json '{"path_width": 7}' | field "['grid']['path_width']"
```

That prints the first of the desk's clashes, the outcome of mending it, the new pieces' ids, where
the microwave ends up, and the new path width:

```text
{'problem': 'overlap', 'piece': {'id': 2, 'name': 'desk'}, 'obstructed_by': [{'id': 1, 'name': 'loft bed'}]}
merged
[3, 4, 5]
{'x': 37, 'y': 12, 'facing': 'west', 'lift_cm': 0, 'on': 4}
7
```

## Staff accounts

To add another staff account, start the service with another `STAFF_NAME`. `STAFF_PASSWORD` counts
only when its account is first added, so changing it does nothing. If a password leaks, replace the
account:

    STAFF_NAME=office STAFF_PASSWORD='another long password' STAFF_REPLACES=housing tmp/main

That adds `office`, and shuts `housing` out for good. Its tokens get 401, its login gets 403, and
its name stays taken. Rooms and other accounts are unchanged. From then on the service starts as
usual, with or without that setting.

Otherwise, if `STAFF_REPLACES` names no staff account, or the new one can't be added, the service
says why and exits with 2, and no account changes. The new one needs a valid password, and a free
name that no staff account has ever had.

Whoever has the leaked password may already have deleted that account. Its tokens then get 401, and
there's nothing left to replace, so the start above exits with 2. Run the same command without
`STAFF_REPLACES`. That adds `office`, which sees all of the rooms.

## Routes

| Route | Who | What it does |
|-|-|-|
| `POST /join`, `POST /login` | anyone | Takes `name` and `password`, and returns a bearer `token` |
| `POST /logout`, `DELETE /me` | signed in | Ends the session, or deletes the account. That takes `password` unless the login was recent |
| `POST /rooms` | staff | Takes `name`, `grid`, and lists of `built_in` pieces and `furniture`. It's 422, with `clashes`, if the room isn't usable |
| `DELETE /rooms/:room` | staff | Deletes a room that nobody lives in |
| `PUT /rooms/:room/path_width` | staff | Takes `path_width`, and returns the room. It's 422, with `clashes`, if a path that wide wouldn't reach every piece |
| `PUT`, `DELETE /rooms/:room/roommates/:name` | staff | Moves a student in or out. Moving out someone who doesn't live there is 404, and changes nothing |
| `GET /rooms?from=&limit=` | signed in | Lists your rooms, or for staff all of them. Pass `next` as `from` |
| `GET /rooms/:room` | roommates, staff | The shared plan: its `version`, and each piece with a `route` from the door |
| `POST /rooms/:room/batches` | roommates | Takes `base_version` and `moves`. It's 200 with the `room`, or 201 with an `alternative`, as `outcome` says. `added` has the new pieces' ids |
| `GET /rooms/:room/alternatives`, and `/:id` | roommates, staff | Lists the alternatives, or shows one's `pieces` and `clashes` |
| `POST /rooms/:room/alternatives/:id/adopt` | roommates | Sends it again as your own batch, with your `base_version` and any more `moves`. Someone else's stays listed unless all of it is merged |
| `DELETE /rooms/:room/alternatives/:id` | its author | Withdraws it |
| `GET /healthz` | anyone | Says that the server is up |

An error is `{"error": code, "message": …}`. Someone else's room is 404, as if it didn't exist. A
page of rooms has 50, or the `limit` that you give, from 1 to 200.

To retry a batch safely, send an `idempotency-key` header. A repeat within a day isn't done again,
and gets the first reply. It gets 409 `already_done` instead if that was over 64 KiB, or if you'd
already sent 500 batches in the day before it. Being moved out of any room does the same to your
earlier replies, for all of your rooms.

**The grid.** Lengths along the floor are in cells, and heights in centimeters. Cell (0, 0) is the
north-west corner. A person is a square of `path_width` cells, `headroom_cm` tall (190), who starts
in the doorway. The door's `offset` counts from the west or north end of its `wall`. It has a
`height_cm` (200), and `opens` `inward` (the default) or `outward`. To open inward, it can't be
wider than the room is across.

**Changing the path width.** It's the one part of a grid that can change. As in a new room, it's at
least 1 and no wider than the door or the room, or else the request is 400. A change adds 1 to the
plan's `version` and finds each `route` afresh, and later batches and adoptions go by it. No piece
moves or counts as moved, and alternatives show what they did before. Setting the width that the
room already has changes nothing. Nor does a width that would leave a piece `unreachable`, which is
422 `unusable_room`. Its `clashes` name what's in the way, for the roommates to move first.

**A piece** is a `design` and a position, `at`. That's its north-west cell once it's turned, and
where its front is `facing`: `south` (the default), `west`, `north` or `east`. It may also have a
`lift_cm` or be `on` another piece, as below.

| In a design | Means |
|-|-|
| `name`, `width`, `depth`, `height_cm` | `width` runs along the front |
| `kind` | A `bed` is reached from right beside it, and `furniture` at its front or across the clear space there. An `obstacle` has to be built in, and needn't be reached |
| `raised_cm` (0), `leg_width` (1) | It's open below that height, but for a leg in each corner. With legs of 0 it hangs, as on a wall, and nothing checks what holds it up |
| `clear.front`, `back`, `left`, `right` | Cells to keep clear, as seen from in front, between `clear.from_cm` (0) and `clear.to_cm` (its own height) |
| `clear.above_cm` | Space to keep clear above it |
| `max_lift_cm` (0) | How far it can be raised, up to 1000. Above 0, it has to be a `bed` with legs |

New `furniture` with a `clear.front` has to have `clear.from_cm` below its `height_cm`, or the
request is 400. Across a clear space, a person still reaches over what's below it and under what's
above it, however far that is. So furniture may count as reached across a lower piece, or through a
taller one on legs, however short those are.

**Raising a bed.** With `lift_cm` (0) in its `at`, a bed's body and clear spaces rise by that much,
and its legs grow to reach the floor. More than its `max_lift_cm` is 422 `too_high`.

**Standing on another piece.** In a move, `at.on` is the id of the piece beneath, its support,
whoever owns it. `x`, `y` and `facing` are still the room's. Both have to be `furniture`, the
support can't itself be `on` anything, and all of the piece's cells have to lie within the
support's. The piece then rises by the support's `height_cm`, with its legs and clear spaces, and
has the support's `route`. An id that never existed is 422 `no_such_piece`.

You can't tell which id a new piece will get, so to stand on one, give `at.on_new` in place of `on`.
It counts the request's own `add` moves from 1, earlier or later, but not an adopted alternative's
pieces. It acts as `on` with that piece's id, which is what replies show. Past the last `add`, it's
422 `no_such_piece`. Below 1 or together with `on`, it's 400, and so is either one in a new room.

**A move** has a `type`: `add` (`design`, `at`), `place` (`piece`, `at`), `swap` (`piece`, `other`)
or `remove` (`piece`). `base_version` is the version of the plan that you were looking at.
- A `place` sets all of `at`, so without `lift_cm` or `on` it puts the piece down on the floor. A
  `swap` trades all but the lifts.
- Both carry whatever the piece supports at that point, which keeps its spot on the top and turns
  with it. A swap's own two pieces aren't carried. Carrying a piece to an `x` or `y` over 99 is 422
  `carried_too_far`.
- Removing a support removes nothing else. Adopting an alternative puts its pieces just where it
  shows them, and only the adoption's own moves carry anything.

**A clash** has a `problem`, the `piece` that has it, and the pieces that it's `obstructed_by`.

| Problem | Means |
|-|-|
| `overlap`, `outside_room` | It shares space with other pieces, or sticks through a wall or the ceiling |
| `clear_space_blocked`, `no_room_to_use` | Other pieces are in its clear space, or a wall or the ceiling is |
| `door_blocked` | Pieces are in the door's way. It has no `piece` |
| `unreachable` | Moving any one of the named pieces would open a way. If no single piece would, they all have to go |
| `unsupported` | It's `on` a piece that doesn't hold it, or that's gone. It's left out of the checks above |
| `moved_meanwhile`, `missing` | The piece has been moved, raised, lowered or carried since `base_version`, or isn't in the plan |

**Limits.** A room has up to 100 by 100 cells, 64 pieces and 16 roommates, who may each keep 50
alternatives. A batch has up to 256 moves.
- The service knows nothing of a loft's ladder. Any side of a bed will do, so a plan may seal the
  ladder in.
- It doesn't check which part of a long support a person gets to. A fridge at one end of a bench
  counts as reached even if only the other end can be.

## What is proved, and what is only tested

`stet prove` proves the statements below for every input. It trusts the libraries for sign-in and
storage, and doesn't prove that a request never crashes or runs out of time.

- **A shared plan is usable.** No two pieces occupy the same space, and none sticks out of the room
  or stands in a space that a door or a drawer needs. A stacked piece lies wholly on its support,
  and no bed is raised by more than its design allows.
- **Every bed and all other furniture can be walked to,** by a path of the required width, and a
  stacked piece by way of its support. Furniture whose design is accepted today is never reached
  through a piece that's solid from the floor up and at least as high. For a stacked piece, that
  goes for the way to its support's front. The search misses no route, and each one that it finds
  is checked on every call by a proved function.
- **A batch goes in whole or not at all.** A merge does just what the moves ask, so a swap moves
  both pieces or neither, and a piece that's placed or swapped carries what it supports. An allowed
  batch within the limits is merged exactly when the result is usable, no piece is missing, and it
  undoes no move made since its `base_version`. Otherwise it has at least one clash.
- **An alternative's moves put each piece that it changed where it shows it,** on any later plan,
  and carry nothing. If a piece that they move is gone, the adoption is refused. While its author
  lives in the room, nobody else can change an alternative, or remove it before all of it is in the
  plan.
- **Nobody can remove, take over or reshape another current roommate's belongings.** While a room
  exists, housing's furniture stays in it, and what's built in stays where it is.
- **A stored room is read only for its roommates and for staff,** and only roommates rearrange it.
  Only staff add or delete a room, or change its path width. The rest of its grid never changes.
- **A new path width moves no piece,** and is set exactly when it fits the door and the room, and
  leaves the plan usable.
- **Moving a student out works exactly when they live in the room.** Finding them by their name is
  only tested.

Three rules aren't proved, but are checked whenever anything is saved. Only staff move someone else
in or out, a new piece has a design that's accepted today, and an alternative is by whoever sent it.

Everything else is only tested, by `stet test --scripts`. That includes:

- A clash names the right pieces. The tests compare it with a slow, plain model, on random rooms.
- The routes turn each request into the right moves, keep and drop alternatives, and give the right
  status and JSON. The whole server is compared with a model while it's crashed and restarted.
- Staff can move students in, and a staff account that has been replaced stays shut out.
- No reply tells an outsider what's in a room, even if they once lived there.
- The service copes with races, disk faults, retries, older data and the largest requests.
