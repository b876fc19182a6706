# Reviews

## 2027-01-07, at 4c8cce3

**Tried,** on the built server:
- About 200,000 random batches, adoptions, path widths and moves in and out, in 1,400 small rooms
  with 400 kills among them. Statuses, plans, routes, clashes and blame all matched a separate model.
- Strangers, retries, four callers at once, a path width racing a batch, kills during swaps, a
  second server on the same data, a journal cut short, and data saved by the build at c4bc51d.
- Odd names, text, numbers and bodies, paging, README.md's example, and 64 pieces heaped up in a
  room of 100 by 100 cells (0.1 s).

### Bug: a student who signs up with an email address can never be put in a room
**Input.** `POST /join` with `{"name": "dee@x.edu", "password": "a long password"}`, which is 200
with a token. Then staff send `PUT /rooms/:room/roommates/dee@x.edu`.

**Right answer.** 204, and Dee can see the room. NOTES.md says "Students sign up under any free
name, and staff assign that name to a room", and a college address is a likely name to choose.

**What it did.** 404 `not_found`, "nobody has signed up by that name", and the room stays 404 for
Dee. Yet she can log in, and signing up with that name again is 409. It's the same with `%40`, in
capitals, by her id and after a restart, and for `Eve@Uni.edu`, `i@n` and `hal@`. Nothing tells her
or staff that she needs another account. `@gus` and `jo.x.edu` work.

### For the owner to decide
I saw each of these, and don't count them as bugs. README.md or NOTES.md names the first seven.
Positions are in the room of the path width ticket's cases.

1. **A wider path can be refused.** With the dresser at (30, 15), a width of 8 is 422, though the
   ticket says that it's set. Staff can't move the dresser, even in an empty room. This is the open
   question in NOTES.md.
2. **A dresser can still be walled in.** Add one (8 by 3, 80 cm) at (36, 0) with a `clear` of
   `{"front": 4, "to_cm": 5}`, and a wardrobe (10 by 4, 200 cm, `raised_cm` 5) at (35, 3). It's
   merged, and the dresser's route ends on the far side of the wardrobe. So is a solid chest of 79 cm
   there, if the dresser's `clear.from_cm` is 79. Adopting an older alternative also still brings in
   a dresser behind a solid wardrobe.
3. **A bed can hang in the middle of the room.** One at (20, 18) with `raised_cm` 200 and
   `leg_width` 0 is merged, and counts as reached from the floor.
4. **An adoption doesn't keep rule 12.** Ann's alternative moves the dresser to (1, 20). Bo then puts
   a microwave on it at (2, 20), and Ann adopts, based on version 1. It's merged with no warning, and
   the dresser slides beneath the microwave, which stays at (2, 20).
5. **A batch can go in without its swap.** Bo swaps with a piece that Ann has removed, and moves the
   dresser too. Adopting the alternative moves just the dresser, as it shows.
6. **Moving someone out by mistake can't be fully undone.** Their alternatives go at once, and any
   roommate may remove their belongings.
7. **Anyone can take a student's name first,** and be assigned in their place. `аnn`, with a
   Cyrillic а, is also accepted beside `ann`.
8. **Stacking two new pieces in one batch means guessing an id.** README.md's example counts on
   from the plan's last one. But after Bo's clashing batch has used up id 4, Ann's fridge is 5, and
   her microwave `on` 4 is `unsupported`. Nothing in the room's plan shows the next id.
9. **Being moved out of one room ends the kept replies for all rooms.** Ann's retry of a batch in
   the room where she still lives gets 409 `already_done`. It isn't done twice, but README.md gives
   only two other reasons for that answer.
10. **One roommate can use up all 64 pieces.** The others then get 409 for anything that they add,
    and neither they nor staff can remove those pieces while she lives there.

## 2027-01-07, at cc5a817

The code is as it was at the review above, so this one looked elsewhere. Its bug with email
addresses is still there.

**Tried,** on the built server:
- Rooms, alternatives and retries saved by the builds at d0806f7, c4bc51d and f4d134a, and then
  stacking on the older pieces that only those first two accept.
- 120 accounts deleted while their batches and moves in were under way, half of them with a kill.
  Retries after a change of room, a new login and a restart.
- About 160 names, with each ASCII punctuation mark and in several scripts, moved in and out.
- 3,000 rooms with 18,000 alternatives (a restart takes 0.2 s), eight costly batches (0.2 s at most),
  100 of one at once, full memory, SIGTERM while busy, and a data folder that's linked or replaced.

### Bug: a clash blames a piece that needn't move, even one that's built in
It's minor. It takes an older piece that's walled in, and the batch is rightly set aside.

**Input.** With the build at c4bc51d, staff supply the grid of the path width ticket's cases, and:
- piece 1, a built-in radiator (`obstacle`, 8 by 1, 40 cm) at (0, 9)
- piece 2, a dresser (8 by 5, 80 cm, clear front 6 from 200 to 240 cm) at (0, 0)
- piece 3, a wardrobe (3 by 8, 190 cm) at (0, 5), facing east

Start today's build on that data. Ann adds a microwave (5 by 3, 30 cm) at (1, 0) on 2.

**Right answer.** An alternative in which the dresser is `unreachable`, obstructed by the wardrobe
alone. Moving just that opens a way: adopting the alternative with a move that places 3 at (30, 0)
is merged. README.md names several pieces that all have to go only "if no single piece would", and
NOTES.md says that built-in pieces are blamed "only if moving the others wouldn't help".

**What it did.** The dresser is obstructed by the radiator and the wardrobe. That tells Ann that the
radiator has to go, so that her plan can't be mended. With a movable chest (8 by 2, 40 cm) in the
radiator's place, the chest is wrongly named too.

### For the owner to decide
I saw each of these, and don't count them as bugs. They're in an empty room with that same grid.

1. **Furniture on a long support can be sealed in.** Add a bench (30 by 5, 40 cm) at (0, 0), and a
   fridge (5 by 5, 85 cm, clear front 5) on it at (0, 0). Close that corner with wardrobes of 200 cm:
   5 by 5 at (5, 5) facing east, and 10 by 5 at (0, 10). It's merged, and the fridge's route ends at
   (18, 5), beyond them. On the floor it's `unreachable`. That follows rule 3, but isn't what a
   reader of rule 9 would expect.
2. **A loft's ladder can be sealed in.** Add a bed (9 by 20, 175 cm, `raised_cm` 150, clear front 5
   for its ladder) at (0, 0), and wardrobes of 200 cm: 5 by 5 at (9, 20) facing east, and 14 by 5 at
   (0, 25). It's merged, since any side of a bed will do, though nobody can get to the ladder.
3. **A staff account can't be shut out.** A restart with a new `STAFF_PASSWORD` leaves the old one in
   force, and logs no warning. After one with a new `STAFF_NAME`, the old account is still staff. No
   route changes anyone's password, or removes someone else's account.
4. **Moving a student out of the wrong room is 204,** so staff aren't told that she still lives in
   her own. It also ends her kept replies, as in item 9 above.
