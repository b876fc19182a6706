// The stored data, and the rules that every change to it has to pass.
import server/private_rows { Private }
import server/saved_state { Tx }
import server/store
import ./access
import ./room { Room }

// A row's owner is the id of its room, and only access.stet can look inside it.
pub type State { pub rooms: store.Table<Text, Private<Room>> = store.Table() }
pub State is store.Tables

pub const database = saved_state.Database<State>.new()

pub State is saved_state.Stored {
  keeps_members = true

  fn rules(before: State, after: State, edit tx: Tx) {
    State { rooms } = after  // A new table won't compile until it's listed here.

    by_staff = tx.role >= access.staff_role
      or rooms.all_changes(before.rooms, (_, was, now) => was is not none and now is not none)
    tx.guard_rule("only staff add or delete a room", by_staff)
  }
}
