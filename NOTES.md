# Notes

## Open questions
None.

## Rules that must always hold
1. No two pieces in our plan occupy the same space, and none sticks through a wall or the ceiling.
   This and the next two rules go by the heights where things really are, raised or stacked.
2. Our door opens, and so does every drawer: nothing stands in a space that has to stay clear.
3. I can walk from the door to every bed, and to all other furniture, by a path of the required
   width. A piece that's on another is reached when its support is.
4. My batch goes in whole or not at all, so a swap never stops halfway. If it clashes, it's kept as
   an alternative plan that names the pieces in the way.
5. Nobody else can remove my belongings.
6. A move of mine is never undone by a roommate who hadn't seen it.
7. Only my roommates and housing staff can see our room, and only roommates can rearrange it.
8. Housing's furniture can be moved but not removed, and what's built in can't be moved. A piece's design
   and owner never change, and nor does a room's grid, apart from its path width.
9. New furniture never counts as reached through a piece that's solid from the floor up and at least
   as tall as it. A piece that's on another is as tall as its top is high.
10. While I live in the room, nobody else can make my alternative disappear, except by putting all
    of it into our plan.
11. In our plan, a piece that's on another lies wholly on its top, and no bed is raised more than
    its design allows.
12. When I place or swap a piece, what it supports comes along in the same spot, or neither moves.
13. Only housing staff can change our room's path width.
14. Changing the path width never moves, adds or removes a piece. A width that would cut one off is
    refused, even in a room that nobody lives in.
15. A staff account that has been shut out can never again see or change anything.
16. Staff can move any student who has signed up into a room that has space, and out again, and are
    told that it worked only if it did.
17. If moving one piece that isn't built in would open a way, an `unreachable` clash names just the
    pieces that would.

## Other rules that a user would notice
- Only the end of a batch has to be usable. Its moves are made in order, on the latest plan.
- Roommates may move each other's belongings.
- A swap trades the two pieces' north-west cells, facings and supports. Each keeps its own lift.
- A move carries only what the piece supports at that point in the batch. So it leaves behind a
  piece that overhangs it, and carries nothing while it's itself on another piece.
- A lift that's too high, or a piece that would be carried past cell 99, refuses the batch even if a
  later move would put it right.
- `on` may name a piece that's added later in the same batch. A piece that's on itself, as after a
  swap with what it supports, is `unsupported`, and obstructed by itself.
- Being raised, lowered, carried somewhere or given another support counts as being moved.
- Putting a piece where a roommate has just put it is no clash, and nor is removing one that's gone.
  Removing one that has been moved since the base version is a clash, even for its owner.
- A move that isn't allowed, or that names a piece or a version that never existed, refuses the
  whole batch, and leaves no alternative.
- Every piece is somewhere in the room. Nothing can be put aside, which would be a way to remove it.
- A piece without legs needs nothing to hold it up, unless it says that it's `on` something.
- Clear spaces may overlap each other, the door's space and the paths.
- A door that opens inward keeps a whole square clear, and one that opens outward a strip one cell
  deep. A closet's or a bathroom's door is a built-in piece of furniture with a clear space.
- A stored room whose door swings through the opposite wall stays in use, and its path width can
  be changed.
- A person can't step over anything, so rugs are left out of a plan.
- A person has to stand right against any side of a bed. For other furniture they stand at its
  front, or at the clear space in front of it, which is how they get to a desk beneath a raised bed.
- So new `furniture` with a clear space in front has to have that space start below its top, or the
  whole request is 400. Stored rooms and alternatives that have such a piece still work as before.
- An older alternative may still bring in furniture that would now be refused, and rule 9 doesn't
  cover that piece.
- New furniture may not stand on an older piece that's walled in. That support is `unreachable`
  unless a person can get to it with no piece in between that's solid from the floor up to the top
  of the new one.
- To reach a piece, a person faces as much of its side as they're wide, or all of a shorter side.
- Built-in pieces are blamed for cutting off a walk only if moving the others wouldn't help. Nothing
  is blamed if the piece faces a wall, or itself cuts off the way to its front. A piece that's on
  another is never blamed for that, even if its support could be reached without it.
- Of two pieces that overlap, the one with the higher id has the clash and the other obstructs it,
  whichever of them the batch moved.
- An alternative shows the plan and the clashes as they were when it was made. Adopting it puts its
  changed pieces where it shows them, on the latest plan, which is checked afresh. That carries
  nothing, so a piece that has since been put on one of them stays at its cell.
- An alternative can't be adopted once a piece that it moves has been removed, since the rest might
  be half of a swap. That's 409 `piece_removed`, and it stays until its author withdraws it.
- A batch that named a missing piece may be adopted, since its alternative shows just what will go
  in. There a `swap` with that piece has moved neither.
- Only its author can adopt an alternative that adds or removes their belongings.
- An alternative disappears once its author's adoption is merged. After anyone else's, it does so
  only if each piece that it moved has that cell, facing, lift and support, and each that it removed
  is gone, which is always so if it changes nothing. Otherwise the merge stands, and it stays as it
  was.
- If an adoption clashes, the author gets a new alternative in place of the old, and anyone else
  gets one of their own.
- Moving out, or deleting an account, withdraws that person's alternatives. Someone who moves back
  in owns again whatever of theirs is still there.
- Those who remain may remove what someone left behind, however that person came to be moved out.
- Students sign up under any free name, and staff assign that name to a room. Nothing checks who is
  behind it, even if it's an email address.
- A staff account can't be a roommate, even once it's shut out. A student may be assigned to more
  than one room.
- An empty `STAFF_REPLACES` counts as not set.
- Someone else's room is 404, as if it didn't exist.
