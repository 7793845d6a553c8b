import server/scenarios { Reply, TestClient, anonymous, as_user, checkpoint, move_clock, start }
import ./helpers { hire, logged_in, password_of, try_hiring, try_password }
import ./main { with_server }

with scenarios

test "the first admin logs in with their password, and no other" {
  with_server(() => {
    expect try_password("root", "a guess at the password").status() == 401
    root = logged_in("root")
    expect root.get("/staff").text_at("0.role") == "admin"
    expect root.post("/logout", "").status() == 204
    expect root.get("/staff").status() == 401
  })
}

test "only an admin adds staff, and a disabled account stays out" {
  with_server(() => {
    root = logged_in("root")
    (ann, bill) = (hire(root, "ann", :admin), hire(root, "bill", :billing))
    expect try_hiring(bill, "eve", :support).status() == 403
    expect try_hiring(ann, "bill", :support).status() == 409

    listed = ann.get("/staff")
    (root_id, bill_id) = (listed.text_at("0.id"), listed.text_at("2.id"))
    expect listed.text_at("2.role") == "billing"
    expect ann.post("/staff/{root_id}/disable", "").status() == 403
    expect ann.post("/staff/{bill_id}/disable", "").status() == 204
    expect bill.post("/logout", "").status() == 401
    expect try_password("bill", password_of("bill")).status() == 403
  })
}

test "a new password ends the old one and its logins" {
  with_server(() => {
    root = logged_in("root")
    form = json.object().put("old_password", password_of("root")).put("new_password", "quite new")
    changed = root.post("/password", form.finish())
    expect as_user("root").with_login(changed).get("/staff").status() == 200
    expect root.get("/staff").status() == 401
    expect try_password("root", password_of("root")).status() == 401
    expect try_password("root", "quite new").status() == 200
  })
}

test "a login ends after 12 hours, whether it's busy or idle" {
  with_server(() => {
    (busy, idle) = (logged_in("root"), logged_in("root"))
    for _ in 0..11 {
      move_clock(1h)
      expect busy.get("/staff").status() == 200
    }

    move_clock(59m)
    expect [busy, idle].all(login => login.get("/staff").status() == 200)
    move_clock(2m)
    expect [busy, idle].all(login => login.get("/staff").status() == 401)
    expect logged_in("root").get("/staff").status() == 200
  })
}

test "an admin can't disable another, but the admin from the settings can" {
  with_server(() => {
    root = logged_in("root")
    (ada, bea) = (hire(root, "ada", :admin), hire(root, "bea", :admin))
    bea_id = root.get("/staff").text_at("2.id")
    expect ada.post("/staff/{bea_id}/disable", "").status() == 403
    expect bea.get("/staff").status() == 200
    expect root.post("/staff/{bea_id}/disable", "").status() == 204
    expect bea.get("/staff").status() == 401
  })
}

// Restarts the server with another admin in its settings.
fn appoint(name: Str) -> TestClient {
  start(["ADMIN_NAME={name}", "ADMIN_PASSWORD={password_of(name)}"])
  logged_in(name)
}

test "a new admin from the settings can disable the first" {
  with_server(() => {
    root = logged_in("root")
    root_id = root.get("/staff").text_at("0.id")
    expect appoint("rhea").post("/staff/{root_id}/disable", "").status() == 204
    expect root.get("/staff").status() == 401
    expect try_password("root", password_of("root")).status() == 403
  })
}

type Arrival = hired(Role) | appointed

test "however staff arrived, the last admin from the settings can shut each one out" (
  arrivals: [Arrival; 4],
) {
  with_server(() => {
    var chief = "root", others = List<Text>()
    for at, arrival in arrivals {
      name = "person{at}"
      if arrival is :hired(role) {
        _ = hire(logged_in(chief), name, role)
        others.push(name)
      } else {
        _ = appoint(name)
        others.push(replace(edit chief, name))
      }
    }

    start([])
    admin = logged_in(chief)
    for name in others {
      other = logged_in(name)
      expect other.post("/staff/{id_of(admin, chief)}/disable", "").status() == 403
      expect admin.post("/staff/{id_of(admin, name)}/disable", "").status() == 204
      expect other.get("/plans").status() == 401
    }
  })
}

fn id_of(admin: TestClient, name: Str) -> Text {
  listed = admin.get("/staff")
  for at in 0..listed.int_at("size") {
    if listed.text_at("{at}.name") == name { return listed.text_at("{at}.id") }
  }

  panic("{name} isn't listed")
}

// Restarts the server with this admin in its settings.
fn does_start_warn(name: Str) -> Bool {
  since = checkpoint()
  start(["ADMIN_NAME={name}", "ADMIN_PASSWORD={password_of(name)}"])
  since.was_logged("WARNING: no working admin has the admin's name")
}

test "a restart warns of its admin only once they've been disabled" {
  with_server(() => {
    expect not does_start_warn("root")
    root_id = id_of(logged_in("root"), "root")

    expect not does_start_warn("root2")
    expect logged_in("root2").post("/staff/{root_id}/disable", "").status() == 204
    expect does_start_warn("root")
    expect try_password("root", password_of("root")).status() == 403
  })
}

test "however staff arrived or left, a start warns just if the one that it names is no admin" (
  people: [(Arrival, Bool); 4],
) {
  with_server(() => {
    var chief = "root"
    for at, (arrival, _) in people {
      if arrival is :hired(role) {
        _ = hire(logged_in(chief), "person{at}", role)
      } else {
        chief = "person{at}"
        expect not does_start_warn(chief)
      }
    }

    admin = logged_in(chief)
    for at, (_, has_left) in people {
      name = "person{at}"
      if has_left and name != chief {
        expect admin.post("/staff/{id_of(admin, name)}/disable", "").status() == 204
      }

      before = try_password(name, password_of(name))
      is_admin = before.status() == 200 and logged_in(name).get("/staff").status() == 200
      expect does_start_warn(name) == not is_admin

      // Nor does it bring them back, or change their rank.
      after = try_password(name, password_of(name))
      expect after.status() == before.status()
      if after.status() == 200 { expect after.int_at("role") == before.int_at("role") }
    }
  })
}
