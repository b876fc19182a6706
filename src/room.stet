// One dorm room: who lives in it, and their shared plan.
import server/store
import ./plan { Plan }

pub const max_roommates = 16

pub type RoomName = Text where 1 <= it.char_count() <= 80

pub type Room {
  pub readonly name: RoomName,
  pub readonly roommates: Map<Text, Text> = Map(),  // Each one's name, by their member id.
  pub readonly plan: Plan,
}

pub Room is store.Row
pub Room is Equal

pub fn Room.new(take name: RoomName, take plan: Plan) -> Room { Room { name, plan } }

// Returns false if the room is full.
pub fn Room.move_in(edit self, member_id: Str, name: Str) -> Bool {
  if @roommates.size >= max_roommates and not @roommates.has(member_id) { return false }
  @roommates[member_id] = name
  true
}

pub fn Room.move_out(edit self, member_id: Str) { @roommates.retain((id, _) => id != member_id) }
