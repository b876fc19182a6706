// Sessions and deleted accounts, and the staff accounts that the settings ask for.
import random
import shlex
import server/scenarios { TestClient, anonymous, day, kill, power_loss, start, start_command, wait }
import ../main { with_server }
import ./dorm { Dorm, log_in, send_password, set_up_divided_room, sign_up }

test "logging out ends just that session, and the health check needs none" with scenarios {
  with_server(() => {
    dorm = set_up_divided_room()
    again = log_in("ann")
    expect again.post("/logout", "").status() == 204
    expect again.get(dorm.path).status() == 401 and dorm.ann.get(dorm.path).status() == 200
    expect anonymous().get("/healthz").status() == 200
  })
}

test "an old session needs the password to delete the account" with scenarios {
  with_server(() => {
    ann = sign_up("ann")
    wait(day)
    expect ann.delete("/me").status() == 403
    expect ann.call("DELETE", "/me", `{"password":"ann password"}`).status() == 204
  })
}

// Settings stay in force for later starts, so this gives all three. An empty one isn't set.
fn staff_settings(name: Str, replaces: Str, password: Str? = none) -> List<Text> {
  [
    "STAFF_NAME={name}",
    "STAFF_PASSWORD={password else "{name} password"}",
    "STAFF_REPLACES={replaces}",
  ]
}

// Returns what the service said as it gave up.
fn refused_start(settings: [Text]) -> Text {
  kill()
  service = start_command(shlex.join(settings))
  expect service.wait_for_exit(1m) == 2
  service.stderr()
}

test "a staff account that's replaced is shut out for good" with scenarios {
  with_server(() => {
    dorm = set_up_divided_room()
    keyed = Dorm { ..dorm, staff: dorm.staff.with_header("idempotency-key", "key") }
    before = keyed.set_path_width(keyed.staff, 7).body
    replacing = staff_settings("office@x.edu", replaces: "housing")
    for i, settings in [replacing, replacing, staff_settings("housing", replaces: "")] {
      start(settings)
      expect dorm.staff.get(dorm.path).status() == 401
      expect keyed.set_path_width(keyed.staff, 7).status() == 401
      expect send_password("/login", "housing").status() == 403
      expect send_password("/join", "housing").status() == 409

      office = log_in("office@x.edu")
      if i == 0 { expect office.get(dorm.path).body == before }
      expect dorm.set_path_width(office, 8).status() == 200
      for name in ["office@x.edu", "housing"] {
        refused = office.put("{dorm.path}/roommates/{name}", "")
        expect refused.status() == 409 and refused.text_at("error") == "is_staff"
      }

      expect dorm.ann.get(dorm.path).status() == 200
    }
  })
}

test "the service doesn't start if it can't replace a staff account as it's told" with scenarios {
  with_server(() => {
    dorm = set_up_divided_room()
    for (settings, why) in [
      (staff_settings("office", replaces: "ann"), "no staff account"),
      (staff_settings("office", replaces: "nobody"), "no staff account"),
      (staff_settings("office", replaces: "office"), "no staff account"),
      (staff_settings("housing", replaces: "housing"), "is taken"),
      (staff_settings("ann", replaces: "housing"), "is taken"),
      (staff_settings("", replaces: "housing"), "has to be set"),
      (staff_settings("office", replaces: "housing", password: "short"), "couldn't be added"),
      (staff_settings("office", replaces: "housing", password: ""), "couldn't be added"),
      (staff_settings("a/b", replaces: "housing"), "couldn't be added"),
    ] {
      expect refused_start(settings).contains(why)
      start(staff_settings("housing", replaces: ""))
      expect dorm.set_path_width(dorm.staff, 6).status() == 200
      expect dorm.ann.get(dorm.path).status() == 200
      expect dorm.set_path_width(dorm.ann, 6).status() == 403
    }

    expect send_password("/login", "office").status() == 401
  })
}

test "a staff account isn't replaced by one that has been deleted" with scenarios {
  with_server(() => {
    start(staff_settings("office", replaces: ""))
    expect log_in("office").delete("/me").status() == 204
    expect refused_start(staff_settings("office", replaces: "housing")).contains("never had")
  })
}

test "a staff account that has deleted itself can't be replaced, but another can be added"
    with scenarios {
  with_server(() => {
    dorm = set_up_divided_room()
    expect dorm.staff.delete("/me").status() == 204
    expect refused_start(staff_settings("office", replaces: "housing")).contains("no staff account")

    start(staff_settings("office", replaces: ""))
    expect log_in("office").get(dorm.path).status() == 200
    expect dorm.staff.get(dorm.path).status() == 401
  })
}

type Standing = student | staff | shut_out

test "after any starts, just the staff who haven't been replaced get in" (seed: u32)
    with scenarios {
  set_time_limit(5m)
  with_server(() => {
    var rng = random.new(seed)
    Dorm { staff, ann, path, .. } = set_up_divided_room()
    var accounts = Map<Text, (Standing, TestClient)>()
    accounts["housing"] = (:staff, staff)
    accounts["ann"] = (:student, ann)
    names: List<Text> = ["", "housing", "ann", "office", "desk", "warden@x.edu", "dean@x.edu"]
    for _ in 0..8 {
      name = names[rng.below(names.size)]
      replaces = rng.choice(if rng.below(2) == 0 { names } else { accounts.keys() }) else ""
      has_password = rng.below(5) > 0
      settings = staff_settings(
        name,
        if rng.below(2) == 0 { replaces } else { replaces.upper_ascii() },
        if has_password { none } else { some("") },
      )

      can_add = name != "" and has_password and not accounts.has(name)
      standing = accounts.get(replaces)?.0
      if replaces == "" or standing == :shut_out or (standing == :staff and can_add) {
        start(settings)
        if can_add { accounts[name] = (:staff, log_in(name)) }
        if standing == :staff { accounts[replaces].0 = :shut_out }
      } else {
        expect refused_start(settings).contains("STAFF_")
        start(staff_settings("", replaces: ""))
        if can_add { expect send_password("/login", name).status() == 401 }
      }

      for each_name, (each_standing, client) in accounts {
        statuses = [
          send_password("/login", each_name).status(),
          client.get(path).status(),
          client.put("{path}/roommates/bo", "").status(),
        ]

        expect statuses == match each_standing {
          :student => [200, 200, 403]
          :staff => [200, 200, 204]
          :shut_out => [403, 401, 401]
        }
      }
    }
  })
}

test "whatever fails, a staff account is replaced wholly or not at all" with scenarios {
  set_time_limit(5m)
  with_server(() => {
    dorm = set_up_divided_room()
    simulate(() => start(staff_settings("office", replaces: "housing")))

    // This would be refused if the new account had been added, and the old one left open.
    start([])
    power_loss()
    start(staff_settings("housing", replaces: ""))
    expect dorm.staff.get(dorm.path).status() == 401
    expect log_in("office").get(dorm.path).status() == 200
  })
}
