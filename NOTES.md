# Notes

## Open questions
SPEC.md is a short brief, so these were decided without the owner.

- **May a roommate move another's belongings?** Yes, since swapping two pieces needs that. Only
  removing them is forbidden.
- **What becomes of the belongings of someone who moves out?** They stay in the plan, so that a
  mistake by staff loses nothing. They're no longer a roommate's, so those who remain may remove
  them.
- **What does it take to reach a piece?** A person has to stand right against any side of a bed.
  For other furniture they stand at its front, or at the clear space in front of it, which is how
  they get to a desk beneath a raised bed.
- **How do students get into a room?** They sign up under any free name, and staff assign that name
  to a room. Nothing here checks who is behind a name, so staff have to learn it from the student.

## Rules that must always hold
1. No two pieces in our plan occupy the same space, and none sticks through a wall or the ceiling.
2. Our door opens, and so does every drawer: nothing stands in a space that has to stay clear.
3. I can walk from the door to every bed, and to all other furniture, by a path of the required
   width.
4. My batch goes in whole or not at all, so a swap never stops halfway. If it clashes, it's kept as
   an alternative plan that names the pieces in the way.
5. Nobody else can remove my belongings.
6. A move of mine is never undone by a roommate who hadn't seen it.
7. Only my roommates and housing staff can see our room, and only roommates can rearrange it.
