// Operators, their sessions, and the admins who add and remove them.
import json
import server/scenarios { TestClient, anonymous, as_user, start }
import /src/main { with_server, with_settings }
import ./requests {
  add_batch, add_operator, add_partner, issue_key, log_in, login_body, password_of, seal,
}
import ./set_up { pay, with_empty_batch }

with main

test "only the admin adds and removes operators and adds partners" {
  with_server(() => {
    admin = log_in("root")
    ann = add_operator(admin, "ann")
    _ = admin.post("/partners", `{"name":"Bank"}`)
    expect ann.get("/partners").text_at("items.0.name") == "Bank"
    expect ann.post("/partners", `{"name":"Other"}`).status() == 403
    expect ann.post("/operators", login_body("bo", password_of("bo"))).status() == 403
    expect ann.get("/operators").status() == 403
    expect admin.post("/operators", login_body("ann", password_of("bo"))).status() == 409

    listed = admin.get("/operators")
    (admin_id, ann_id) = (listed.text_at("items.0.id"), listed.text_at("items.1.id"))
    expect ann.delete("/operators/{admin_id}").status() == 403
    expect admin.delete("/operators/{admin_id}").status() == 403
    expect admin.delete("/operators/{ann_id}").status() == 204
    expect ann.get("/partners").status() == 401
  })
}

test "a session ends at a new password, or when its operator logs out" {
  with_server(() => {
    ann = add_operator(log_in("root"), "ann")
    change =
      json.object().put("old_password", password_of("ann")).put("new_password", "only mine now")
    renewed = as_user("ann").with_login(ann.post("/password", change.finish()))
    expect ann.get("/partners").status() == 401 and renewed.get("/partners").status() == 200
    expect anonymous().post("/login", login_body("ann", password_of("ann"))).status() == 401

    expect renewed.post("/logout", "").status() == 204
    expect renewed.get("/partners").status() == 401
  })
}

// ## Admins and their roles

fn restart_with_admin(name: Str, role: Int) {
  start(["ADMIN_NAME={name}", "ADMIN_PASSWORD={password_of(name)}", "ADMIN_ROLE={role}"])
}

fn login_status(name: Str) -> Int {
  anonymous().post("/login", login_body(name, password_of(name))).status()
}

// Returns the path and the role of an account.
fn account_named(admin: TestClient, name: Str) -> (Text, Int) {
  listed = admin.get("/operators")
  for i in 0..listed.int_at("items.size") {
    if listed.text_at("items.{i}.name") == name {
      return ("/operators/{listed.text_at("items.{i}.id")}", listed.int_at("items.{i}.role"))
    }
  }

  panic("there's no such account")
}

test "a higher admin ends a stolen account, whose operators and keys stay until they're ended too" {
  with_empty_batch((root, batch) => {
    (bank, key) = issue_key(root, "/partners/1", "bank")
    ann = add_operator(root, "ann")
    restart_with_admin("root2", 2)
    root2 = log_in("root2")

    refused = root.delete(account_named(root, "root2").0)
    expect refused.status() == 403 and refused.text_at("code") == "outranked"
    (stolen, _) = account_named(root2, "root")
    expect root2.delete(stolen).status() == 204
    expect root.get("/partners").status() == 401 and login_status("root") == 401

    expect bank.get("{batch}/file").status() == 200 and ann.get(batch).status() == 200
    listed = root2.get("/partners/1/keys")
    expect key == "/partners/1/keys/{listed.text_at("items.0.id")}"
    expect stolen == "/operators/{listed.text_at("items.0.creator")}"
    expect root2.delete(key).status() == 204 and bank.get("{batch}/file").status() == 401
    expect root2.delete(account_named(root2, "ann").0).status() == 204
    expect ann.get(batch).status() == 401

    for role in [1, 3] {
      restart_with_admin("root", role)
      expect login_status("root") == 401 and root.get("/partners").status() == 401
    }
  })
}

test "an admin can remove just those whose role is lower" {
  set_time_limit(2m)
  roles = [1, 2, 99, 100]
  (own_role, other_role) = (each(roles), each(roles))
  with_server(() => {
    restart_with_admin("own", own_role)
    restart_with_admin("other", other_role)
    (own, other) = (log_in("own"), log_in("other"))
    expect own.delete(account_named(own, "own").0).status() == 403

    removal = own.delete(account_named(own, "other").0)
    if other_role < own_role {
      expect removal.status() == 204 and other.get("/operators").status() == 401
      start([])
      expect login_status("other") == 401
    } else {
      expect removal.status() == 403 and removal.text_at("code") == "outranked"
      expect other.get("/operators").status() == 200
    }
  })
}

test "an admin of any role can use every admin's route, and adds only plain operators" {
  role = each(1, 2, 100)
  with_settings(["ADMIN_ROLE={role}"], () => {
    admin = log_in("root")
    expect account_named(admin, "root").1 == role

    partner = add_partner(admin, "Bank")
    (_, key) = issue_key(admin, partner, "bank")
    expect admin.get("{partner}/keys").int_at("items.size") == 1
    expect admin.delete(key).status() == 204

    batch = add_batch(admin, partner)
    expect seal(admin, batch, pay(admin, batch, :ann_and_bo)).status() == 200

    ranked = json.object().put("name", "ann").put("password", password_of("ann")).put("role", 1)
    expect admin.post("/operators", ranked.finish()).status() == 400
    expect add_operator(admin, "ann").get("/operators").status() == 403
    (ann, ann_role) = account_named(admin, "ann")
    expect ann_role == 0 and admin.delete(ann).status() == 204
  })
}

test "a restart never changes an account's role, which is 1 for an admin unless it's set" {
  with_server(() => {
    admin = log_in("root")
    _ = add_operator(admin, "ann")
    for name in ["root", "ROOT", "ann"] { restart_with_admin(name, 5) }
    expect account_named(admin, "root").1 == 1 and account_named(admin, "ann").1 == 0
    expect admin.get("/operators").int_at("items.size") == 2
  })
}
