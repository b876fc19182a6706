# Notes

## Rules that must always hold
1. No two pieces in our plan occupy the same space, and none sticks through a wall or the ceiling.
   This and the next two rules go by the heights where things really are, raised or stacked.
2. Our door opens, and so does every drawer: nothing stands in a space that has to stay clear.
3. I can walk from the door to every bed, and to all other furniture, by a path of the required
   width. A piece that's on another is reached when its support is.
4. My batch goes in whole or not at all, so a swap never stops halfway. If it clashes, it's kept as
   an alternative plan that names the pieces in the way.
5. Nobody else can remove my belongings.
6. A move of mine is never undone by a roommate who hadn't seen it.
7. Only my roommates and housing staff can see our room, and only roommates can rearrange it.
8. Housing's furniture can be moved but not removed, and what's built in can't be moved. A piece's
   design and owner never change, and nor does a room's grid, apart from its path width.
9. New furniture never counts as reached through a piece that's solid from the floor up and at least
   as tall as it. A piece that's on another is as tall as its top is high. Only older furniture,
   whose design is no longer accepted, may be walled in like that, whether it's in our plan or an
   older alternative brings it in. If that would wall in new furniture that stands on it, the older
   piece is `unreachable`.
10. While I live in the room, nobody else can make my alternative disappear, except by putting all
    of it into our plan.
11. In our plan, a piece that's on another lies wholly on its top, and no bed is raised more than
    its design allows.
12. When I place or swap a piece, what it supports comes along in the same spot, or neither moves.
13. Only housing staff can change our room's path width.
14. Changing the path width never moves, adds or removes a piece. A width that would cut one off is
    refused, even in a room that nobody lives in.
15. A staff account that has been shut out can never again see or change anything.
16. Staff can move any student who has signed up into a room that has space, and out again, and are
    told that it worked only if it did.
17. If moving one piece that isn't built in would open a way, an `unreachable` clash names just the
    pieces that would. Built-in pieces are blamed only if moving the others wouldn't help, and
    nothing is if the piece faces a wall, or itself cuts off the way to its front. A piece that's on
    another is never blamed, even if its support could be reached without it.

## Other rules that a user would notice

### The room
- Every piece is somewhere in the room. Nothing can be put aside, which would be a way to remove it.
- Clear spaces may overlap each other, the door's space and the paths.
- A door that opens inward keeps a whole square clear, and one that opens outward a strip one cell
  deep. Only a new room's door has to clear the opposite wall. A closet's or a bathroom's door is a
  built-in piece of furniture with a clear space.
- A person can't step over anything, so rugs are left out of a plan.
- To reach a piece, a person faces as much of its side as they're wide, or all of a shorter side.

### Batches
- A batch's moves are made in order, on the latest plan, and only the end has to be usable.
- A move that isn't allowed, such as a lift that's too high, or that names a piece or a version that
  never existed, refuses the whole batch and leaves no alternative. That's so even if a later move
  would put it right.
- Roommates may move each other's belongings.
- A move leaves behind a piece that overhangs the one that's moved. A piece that's itself on another
  carries nothing.
- `on` may name a piece that's added later in the same batch. A piece that's on itself, as after a
  swap with what it supports, is `unsupported`, and obstructed by itself.
- Putting a piece where a roommate has just put it is no clash, and nor is removing one that's gone.
  Removing one that has been moved since the base version is a clash, even for its owner. Being
  given another support counts as being moved.
- Of two pieces that overlap, the one with the higher id has the clash and the other obstructs it,
  whichever of them the batch moved.

### Alternatives
- An alternative shows the plan and the clashes as they were when it was made. If its batch named a
  missing piece, it shows the rest, and a `swap` with that piece has moved neither.
- Adopting an alternative makes the changes that it shows on the latest plan, which is checked
  afresh. Only its author can adopt one that adds or removes their belongings. Nobody can once a
  piece that it moves has been removed, since the rest might be half of a swap. That's 409
  `piece_removed`, and the alternative stays.
- Its author's adoption uses an alternative up, and a new one takes its place if that clashes.
  Anyone else whose adoption clashes gets one of their own. Their merge uses it up only if each
  piece that it moved has that cell, facing, lift and support, and each that it removed is gone,
  which is always so if it changes nothing.

### People
- Students sign up under any free name, and staff assign that name to one room or more. Nothing
  checks who is behind it, even if it's an email address.
- Moving out, or deleting an account, withdraws that person's alternatives, and those who remain may
  remove what they left behind. Someone who moves back in owns again whatever of theirs is still
  there, but a new account with the same name doesn't.
- A staff account can't be a roommate, even once it's shut out.
- An empty `STAFF_REPLACES` counts as not set.
