// One dorm room, and its shared plan.
import server/store
import ./plan { Plan }

pub type RoomName = Text where 1 <= it.char_count() <= 80

pub type Room { pub readonly name: RoomName, pub readonly plan: Plan }
pub Room is store.Row
pub Room is Equal

pub fn Room.new(take name: RoomName, take plan: Plan) -> Room { Room { name, plan } }
