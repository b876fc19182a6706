// Signing up, logging in and leaving, and the staff accounts that the settings ask for.
import settings
import server/account
import server/http { Anyone, NoLimit, Request, Response, SignedIn }
import server/members
import server/verbs { Verbs }
import ./access
import ./state { database, State }

pub fn add_routes(edit router: http.Router<Text>) {
  router.write("POST /logout", log_out)

  // These hash a password, so they get a longer time limit.
  router.with(members.slow, group => {
    group.write("POST /join", join)
    group.write("POST /login", log_in)
    group.write("DELETE /me", leave)
  })

  members.on_removed(edit router, database, State.remove_member)
}

// server/members limits the rate of these two itself.
fn join(_: Anyone<NoLimit>, request: Request) -> Response {
  members.sign_up_by_name(request, database)
}

fn log_in(_: Anyone<NoLimit>, request: Request) -> Response {
  members.log_in_by_name(request, database)
}

fn log_out(caller: SignedIn<Text>, request: Request) -> Response {
  members.log_out(request, caller, database)
}

// Ten minutes after logging in, a member has to send their password to do this.
fn leave(caller: SignedIn<Text>, request: Request) -> Response {
  password = account.password_if_sent(request)
  members.delete_account(request, caller, password, database, password_grace: 600s)
}

// STAFF_NAME and STAFF_PASSWORD add an account for a member of the housing staff. STAFF_REPLACES
// names one to shut out as that's done.
pub fn set_up_staff() {
  if staff_to_replace() is some(id) { return replace_staff(id) }
  members.add_admin_from_env("STAFF_NAME", "STAFF_PASSWORD", database, access.staff_role)
}

// Returns their id, unless an earlier start has shut them out.
fn staff_to_replace() -> Text? {
  name = try settings.text("STAFF_REPLACES")
  found = database.members().any_by_name(name)
  if found is some(member) and access.is_staff(member.role) {
    return if member.disabled { none } else { member.id }
  }

  fail settings.invalid("STAFF_REPLACES", "no staff account has that name")
}

fn replace_staff(id: Str) {
  name = settings.text("STAFF_NAME")
    else fail settings.invalid("STAFF_NAME", "has to be set, to replace a staff account")
  if database.members().any_by_name(name) is not none {
    fail settings.invalid("STAFF_NAME", "that name is taken, and a replacement needs a new one")
  }

  // This is one change, so the old account is shut out just if the new one is added.
  members.add_admin_from_env_with(
    "STAFF_NAME",
    "STAFF_PASSWORD",
    database,
    access.staff_role,
    (draft, _) => members.disable(edit draft.tx, id, members.allowed_by_app(), database),
  )

  // The library doesn't fail if it adds nobody. It logs why, unless the name has been used before.
  if database.members().get(id)?.disabled != true {
    fail settings.invalid(
      "STAFF_NAME",
      "the account couldn't be added, so the service won't start. It needs a valid STAFF_PASSWORD, and a valid name that staff have never had",
    )
  }
}
