// These tests run the real server beside an empty database, on a simulated network and clock.
import json
import keys { FakeKeys }
import server/db { Schema }
import server/scenarios { Reply, TestClient, anonymous, as_user }
import server/test_db

with scenarios

// The test database accepts any client, so its password is empty.
with Keys, KeyChecks = FakeKeys.with_keys([("DATABASE_URL", "".bytes)])

fn with_server(scene: fn()) {
  admin_settings: List<Text> = ["ADMIN_NAME=root", "ADMIN_PASSWORD={password_of("root")}"]
  test_db.run(main, database.Migrations.steps, settings: admin_settings, scene)
}

// ## Accounts and partners

fn password_of(name: Str) -> Text { "the password of {name}" }

fn login_body(name: Str, password: Str) -> Text {
  json.object().put("name", name).put("password", password).finish()
}

fn log_in(name: Str) -> TestClient {
  as_user(name).with_login(anonymous().post("/login", login_body(name, password_of(name))))
}

test "the admin logs in and adds a partner, whose name is unique" {
  with_server(() => {
    expect anonymous().post("/login", login_body("root", "a wrong guess")).status() == 401
    expect anonymous().post("/partners", `{"name":"Bank"}`).status() == 401

    admin = log_in("root")
    added = admin.post("/partners", `{"name":"Bank"}`)
    expect added.status() == 201 and added.text_at("name") == "Bank"
    expect admin.post("/partners", `{"name":"Bank"}`).text_at("code") == "name_taken"
    expect admin.post("/partners", `{"name":""}`).status() == 400
  })
}
