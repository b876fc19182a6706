// Why an arrangement can't be the room's shared plan.
import json { Json }

pub type Problem =
  | outside_room
  | overlap
  | no_room_to_use
  | clear_space_blocked
  | door_blocked
  | unreachable
  | moved_meanwhile
  | missing
  | unsupported

pub Problem is Json

// `piece` is the one that has the problem, which is none for the door.
pub data Clash { problem: Problem, piece: Int?, obstructed_by: List<Int> = [] }
