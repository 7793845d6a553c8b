// These tests run the real server beside an empty database, on a simulated network and clock.
import json
import keys { FakeKeys }
import server/db { Schema }
import server/scenarios { Reply, anonymous }
import server/test_db

with scenarios

// The test database accepts any client, so its password is empty.
with Keys, KeyChecks = FakeKeys.with_keys([("DATABASE_URL", "".bytes)])

fn password_of(name: Str) -> Text { "a long secret for {name}" }

fn with_server(scene: fn()) {
  first_admin = ["ADMIN_NAME=root", "ADMIN_PASSWORD={password_of("root")}"]
  test_db.run(main, database.Migrations.steps, settings: first_admin.map(each => each[..]), scene)
}

fn log_in(name: Str, password: Str) -> Reply {
  anonymous().post("/login", json.object().put("name", name).put("password", password).finish())
}

test "the first admin logs in with their password, and no other" {
  with_server(() => {
    expect log_in("root", "a guess at the password").status() == 401
    expect not log_in("root", password_of("root")).text_at("token").is_empty()
  })
}
