# Roommates' Floor Plan

An HTTP service where incoming roommates arrange their dorm room. Housing staff supply the grid and
assign the students, who send batches of moves. A batch is merged into the shared plan if everything
still fits and can be walked to. Otherwise it's kept as an alternative plan that names the pieces in
the way. NOTES.md has the rules and the open questions.

## Running it

    stet build
    STAFF_NAME=housing STAFF_PASSWORD='a long password' tmp/main

It listens on 127.0.0.1:8080 and keeps its data in data/. `HOST`, `PORT` and `DATA` change those.
To add another staff account, start it with another name. Then try this:

```sh
URL=http://127.0.0.1:8080
field() { python3 -c "import json, sys; print(json.load(sys.stdin)$1)"; }
token() { curl -s $URL/$1 --json "{\"name\": \"$2\", \"password\": \"a long password\"}" | field "['token']"; }
STAFF="Authorization: Bearer $(token login housing)"
ANN="Authorization: Bearer $(token join ann)"

# Staff supply a room of 4 m by 3 m with a loft bed, and assign Ann to it.
ROOM=$URL/rooms/$(curl -s $URL/rooms -H "$STAFF" --json '{
  "name": "Elm 12",
  "grid": {"cell_cm": 10, "width": 40, "depth": 30, "ceiling_cm": 260, "path_width": 6,
           "door": {"wall": "south", "offset": 16, "width": 8}},
  "furniture": [{"at": {"x": 0, "y": 0}, "design": {"name": "loft bed", "kind": "bed",
                 "width": 20, "depth": 9, "height_cm": 175, "raised_cm": 150}}]
}' | field "['id']")
curl -s -X PUT $ROOM/roommates/ann -H "$STAFF"

# Ann's desk hits one of the bed's legs, so her batch becomes an alternative.
ALTERNATIVE=$ROOM/alternatives/$(curl -s $ROOM/batches -H "$ANN" --json '{
  "base_version": 1,
  "moves": [{"type": "add", "at": {"x": 0, "y": 0}, "design": {"name": "desk", "kind": "furniture",
             "width": 12, "depth": 6, "height_cm": 75, "clear": {"front": 6, "to_cm": 130}}}]
}' | field "['alternative']['id']")
curl -s $ALTERNATIVE -H "$ANN" | field "['clashes']"

# She slides it between the legs, and it's merged.
curl -s $ALTERNATIVE/adopt -H "$ANN" --json '{
  "base_version": 1, "moves": [{"type": "place", "piece": 2, "at": {"x": 4, "y": 0}}]
}' | field "['outcome']"
```

## Routes

| Route | Who | What it does |
|-|-|-|
| `POST /join`, `POST /login` | anyone | Takes `name` and `password`, and returns a bearer `token` |
| `POST /logout`, `DELETE /me` | signed in | Ends the session, or deletes the account. That takes `password` unless the login was recent |
| `POST /rooms` | staff | Takes `name`, `grid`, and lists of `built_in` pieces and `furniture`. It's 422, with `clashes`, if the room isn't usable |
| `DELETE /rooms/:room` | staff | Deletes a room that nobody lives in |
| `PUT`, `DELETE /rooms/:room/roommates/:name` | staff | Moves a student in or out |
| `GET /rooms?from=&limit=` | signed in | Lists your rooms, or for staff all of them. Pass `next` as `from` |
| `GET /rooms/:room` | roommates, staff | The shared plan: its `version`, and each piece with a `route` from the door |
| `POST /rooms/:room/batches` | roommates | Takes `base_version` and `moves`. It's 200 with the `room`, or 201 with an `alternative`, as `outcome` says. `added` has the new pieces' ids |
| `GET /rooms/:room/alternatives`, and `/:id` | roommates, staff | Lists the alternatives, or shows one's `pieces` and `clashes` |
| `POST /rooms/:room/alternatives/:id/adopt` | roommates | Sends it again as your own batch, with your `base_version` and any more `moves` |
| `DELETE /rooms/:room/alternatives/:id` | its author | Withdraws it |
| `GET /healthz` | anyone | Says that the server is up |

An error is `{"error": code, "message": …}`. To retry a batch safely, send an `idempotency-key`
header.

**The grid.** Lengths along the floor are in cells, and heights in centimeters. Cell (0, 0) is the
north-west corner. A person is a square of `path_width` cells, `headroom_cm` tall (190), who starts
in the doorway. The door's `offset` counts from the west or north end of its `wall`. It has a
`height_cm` (200), and `opens` `inward` (the default) or `outward`.

**A piece** is a `design` and a position, `at`. That's its north-west cell once it's turned, and
where its front is `facing`: `south` (the default), `west`, `north` or `east`.

| In a design | Means |
|-|-|
| `name`, `width`, `depth`, `height_cm` | `width` runs along the front |
| `kind` | A `bed` is reached from right beside it, and `furniture` at its front or across the clear space there. An `obstacle` has to be built in, and needn't be reached |
| `raised_cm` (0), `leg_width` (1) | It's open below that height, but for a leg in each corner. With legs of 0 it hangs on the wall |
| `clear.front`, `back`, `left`, `right` | Cells to keep clear, as seen from in front, between `clear.from_cm` (0) and `clear.to_cm` (its own height) |
| `clear.above_cm` | Space to keep clear above it |

**A move** has a `type`: `add` (`design`, `at`), `place` (`piece`, `at`), `swap` (`piece`, `other`)
or `remove` (`piece`). `base_version` is the version of the plan that you were looking at.

**A clash** has a `problem`, the `piece` that has it, and the pieces that it's `obstructed_by`.

| Problem | Means |
|-|-|
| `overlap`, `outside_room` | It shares space with other pieces, or sticks through a wall or the ceiling |
| `clear_space_blocked`, `no_room_to_use` | Other pieces are in its clear space, or a wall or the ceiling is |
| `door_blocked` | Pieces are in the door's way. It has no `piece` |
| `unreachable` | Moving any one of the named pieces would open a way. If no single piece would, they all have to go |
| `moved_meanwhile`, `missing` | The piece has been moved since `base_version`, or isn't in the plan |

**Limits.** A room has up to 100 by 100 cells, 64 pieces and 16 roommates, who may each keep 50
alternatives. A batch has up to 256 moves.

## How we know that it works

Proved:
- In a shared plan, no two pieces occupy the same space, and none sticks out of the room.
- No piece stands in a clear space or in the door's space, and no clear space goes through a wall.
  Working out where those spaces lie, and which cells a turned piece covers, is only tested.
- A merge makes the whole drafted batch the shared plan, or leaves the plan as it was. A swap in the
  draft moves both of its pieces or neither, and a piece that no move names stays put. That the
  draft follows the other moves is only tested.
- A merge never moves or removes a piece that has been moved since the batch's base version.
- No route removes, takes over or reshapes a piece that belongs to another current roommate, and
  only roommates change a room's pieces. Both are also checked at every save.
- A handler can only read a stored room for its roommates and for staff. That trusts sign-in and the
  store.

Checked on every call: a plan is only accepted with a route from the doorway to each bed and to all
other furniture. It's proved that a person on such a route hits nothing, and that a bed's route ends
against the bed.

Only tested, against a plain model on random rooms: that a route is found whenever there is one,
that a batch is merged whenever it can be, and that a clash names the right pieces. Tests of the
whole server cover alternatives, the JSON, races, crashes, retries, strangers' requests and the
largest room.
