// One dorm room.
import server/store
import ./grid { Grid }

pub type RoomName = Text where 1 <= it.char_count() <= 80

pub type Room { pub readonly name: RoomName, pub readonly grid: Grid }
pub Room is store.Row
pub Room is Equal

pub fn Room.new(take name: RoomName, grid: Grid) -> Room { Room { name, grid } }
