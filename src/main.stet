// A server where incoming roommates arrange their dorm room. NOTES.md lists the rules that must
// always hold, and README.md says which of them are proved.

import cores
import settings
import system
import server/auth
import server/config
import server/http
import server/members
import server/private_rows
import server/saved_state
import ./access
import ./accounts
import ./batches
import ./rooms
import ./state { database }

// A stored room can only be read for its roommates and for staff, or by the rules that judge a
// change. That takes this claim and the ones in access.stet.
claim never uses private_rows.read_as except [
  access.viewer_for,
  access.writer_for,
  state.State.rules,
]

// A staff account that has been shut out stays so, and keeps its name.
claim never uses members.enable
claim never uses members.set_name

fn add_routes(edit router: http.Router<Text>) {
  accounts.add_routes(edit router)

  // Explaining the clashes in a large, crowded room can come close to the usual CPU limit.
  router.with(http.Options { cpu: 1s }, group => {
    rooms.add_routes(edit group)
    batches.add_routes(edit group)
  })

  router.health("/healthz", () => true)
}

fn sign_in(request: http.SignInRequest) -> auth.SignIn<Text> {
  members.identify_caller(request, database.members())
}

// HOSTS lists the names that the server answers to, and DATA is the folder for its data.
fn main() {
  system.private_file_modes()  // so that this machine's other users can't read what it saves
  host = settings.host("HOST") else "127.0.0.1"
  port = settings.port("PORT") else 8080

  http_config = http.Config {
    max_body: 262_144,
    max_kept_response: 65_536,  // for a retry, and enough for a full room
    staff_role: access.staff_role,
    logged_params: ["room_id"],
  }

  // Check the settings first, since opening the data may upgrade it, and that can't be undone.
  http_config.validate(host)
  with saved_state.Store = database.open() {
    accounts.set_up_staff()
    cores.each(config.core_count(port), _ => {
      http.serve(
        host,
        port,
        http_config,
        sign_in,
        http.coded_errors,
        add_routes,
        store: database.upkeep(),
      )
    })
  }
}
