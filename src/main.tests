// These tests run the real server beside an empty database, on a simulated network and clock.
import json
import keys { FakeKeys }
import server/db { Schema }
import server/scenarios { Reply, TestClient, anonymous, as_user }
import server/test_db

with scenarios

// The test database accepts any client, so its password is empty.
with Keys, KeyChecks = FakeKeys.with_keys([("DATABASE_URL", "".bytes)])

fn with_server(scene: fn()) {
  admin_settings: List<Text> = ["ADMIN_NAME=root", "ADMIN_PASSWORD={password_of("root")}"]
  test_db.run(main, database.Migrations.steps, settings: admin_settings, scene)
}

// ## Accounts and partners

fn password_of(name: Str) -> Text { "the password of {name}" }

fn login_body(name: Str, password: Str) -> Text {
  json.object().put("name", name).put("password", password).finish()
}

fn log_in(name: Str) -> TestClient {
  as_user(name).with_login(anonymous().post("/login", login_body(name, password_of(name))))
}

test "the admin logs in and adds a partner, whose name is unique" {
  with_server(() => {
    expect anonymous().post("/login", login_body("root", "a wrong guess")).status() == 401
    expect anonymous().post("/partners", `{"name":"Bank"}`).status() == 401

    admin = log_in("root")
    added = admin.post("/partners", `{"name":"Bank"}`)
    expect added.status() == 201 and added.text_at("name") == "Bank"
    expect admin.post("/partners", `{"name":"Bank"}`).text_at("code") == "name_taken"
    expect admin.post("/partners", `{"name":""}`).status() == 400
  })
}

fn add_operator(admin: TestClient, name: Str) -> TestClient {
  expect admin.post("/operators", login_body(name, password_of(name))).status() == 201
  log_in(name)
}

test "only the admin adds and removes operators and adds partners" {
  with_server(() => {
    admin = log_in("root")
    ann = add_operator(admin, "ann")
    _ = admin.post("/partners", `{"name":"Bank"}`)
    expect ann.get("/partners").text_at("items.0.name") == "Bank"
    expect ann.post("/partners", `{"name":"Other"}`).status() == 403
    expect ann.post("/operators", login_body("bo", password_of("bo"))).status() == 403
    expect ann.get("/operators").status() == 403
    expect admin.post("/operators", login_body("ann", password_of("bo"))).status() == 409

    listed = admin.get("/operators")
    (admin_id, ann_id) = (listed.text_at("items.0.id"), listed.text_at("items.1.id"))
    expect ann.delete("/operators/{admin_id}").status() == 403
    expect admin.delete("/operators/{admin_id}").status() == 403
    expect admin.delete("/operators/{ann_id}").status() == 204
    expect ann.get("/partners").status() == 401
  })
}

test "a session ends at a new password, or when its operator logs out" {
  with_server(() => {
    ann = add_operator(log_in("root"), "ann")
    change =
      json.object().put("old_password", password_of("ann")).put("new_password", "only mine now")
    renewed = as_user("ann").with_login(ann.post("/password", change.finish()))
    expect ann.get("/partners").status() == 401 and renewed.get("/partners").status() == 200
    expect anonymous().post("/login", login_body("ann", password_of("ann"))).status() == 401

    expect renewed.post("/logout", "").status() == 204
    expect renewed.get("/partners").status() == 401
  })
}

// ## Batches

// These two return the path of what they add.
fn add_partner(admin: TestClient, name: Str) -> Text {
  "/partners/{admin.post("/partners", json.object().put("name", name).finish()).int_at("id")}"
}

fn add_batch(operator: TestClient, partner: Str, name: Str = "March") -> Text {
  added = operator.post("{partner}/batches", json.object().put("name", name).finish())
  "{partner}/batches/{added.int_at("id")}"
}

test "a new batch is empty and open, and is found only under its own partner" {
  with_server(() => {
    admin = log_in("root")
    (bank, other) = (add_partner(admin, "Bank"), add_partner(admin, "Other"))
    ann = add_operator(admin, "ann")
    batch = add_batch(ann, bank)
    expect ann.get(batch).body
      == `{"id":1,"name":"March","payment_count":0,"total_cents":0,"is_sealed":false}`

    expect ann.get("{bank}/batches").int_at("items.size") == 1
    expect ann.get("{other}/batches").int_at("items.size") == 0
    expect ann.get("{other}/batches/1").status() == 404
    expect ann.post("/partners/99/batches", `{"name":"March"}`).status() == 404
    expect anonymous().get(batch).status() == 401
  })
}
