// Partners, their keys, and what each can reach.
import codec
import sha256
import time
import server/access_test { Customer }
import server/scenarios { Reply, anonymous }
import server/two_worlds
import /src/batch_file
import /src/main { with_server }
import ./requests {
  add_batch, add_operator, add_partner, add_payments, current_hash, expect_bad_field, issue_key,
  key_request, log_in, login_body, pages, password_of, payment, post_name, records, reject, rename,
  seal, settle, take_batch, withdraw,
}
import ./set_up { with_batch, with_empty_batch, with_partner }

with main

test "the admin logs in and adds a partner, whose name is unique" {
  with_server(() => {
    expect anonymous().post("/login", login_body("root", "a wrong guess")).status() == 401
    expect anonymous().post("/partners", `{"name":"Bank"}`).status() == 401

    admin = log_in("root")
    added = admin.post("/partners", `{"name":"Bank"}`)
    expect added.status() == 201 and added.text_at("name") == "Bank"
    expect admin.post("/partners", `{"name":"Bank"}`).text_at("code") == "name_taken"
    expect admin.post("/partners", `{"name":""}`).status() == 400
  })
}

test "a partner's or a batch's name is 1 to 100 characters, and has no NUL" {
  with_partner(
    admin => for path in ["/partners", "/partners/1/batches"] {
      longest = "é".repeat(100)
      added = post_name(admin, path, longest)
      expect added.status() == 201 and added.text_at("name") == longest
      for bad in ["x".repeat(101), ""] { expect_bad_field(post_name(admin, path, bad), "name") }
      expect post_name(admin, path, "a\u{0}b").status() == 400
    }
  )
}

test "the pages of partners have each once, lowest id first" {
  with_partner(admin => {
    for name in ["Zed", "Acme"] { _ = add_partner(admin, name) }
    expect pages(admin, "/partners", "limit=1")
      == [[`{"id":1,"name":"Bank"}`], [`{"id":2,"name":"Zed"}`], [`{"id":3,"name":"Acme"}`]]
  })
}

test "every route under a partner that doesn't exist gives 404" {
  with_empty_batch((admin, batch) => {
    _ = add_payments(admin, batch, [payment("Ann", 5)])
    (_, key) = issue_key(admin, "/partners/1", "bank")
    (lost_batch, lost_key) = ("/partners/9/batches/1", key.replace("/partners/1", "/partners/9"))
    replies: List<Reply> = [
      admin.get("/partners/9/keys"),
      admin.post("/partners/9/keys", key_request("x", password_of("root"))),
      admin.delete(lost_key),
      admin.get("/partners/9/batches"),
      admin.post("/partners/9/batches", `{"name":"March"}`),
      add_payments(admin, lost_batch, [payment("Bo", 1)]),
      admin.put("{lost_batch}/payments/1", payment("Bo", 1)),
      admin.delete("{lost_batch}/payments/1"),
      seal(admin, lost_batch, current_hash(admin, batch)),
      withdraw(admin, lost_batch),
      rename(admin, "Ann", "Bo", "/partners/9"),
    ]
    expect replies.map(reply => reply.status()) == List.filled(replies.size, 404)

    for part in ["", "/payments", "/export", "/report", "/file", "/rejections"] {
      expect admin.get("{lost_batch}{part}").status() == 404
    }
  })
}

// ## Keys

test "a key takes the admin's password, is shown once, and works until it's revoked" {
  with_empty_batch((admin, batch) => {
    ann = add_operator(admin, "ann")
    expect ann.post("/partners/1/keys", key_request("x", password_of("ann"))).status() == 403
    expect admin.post("/partners/1/keys", key_request("x", "a wrong guess")).status() == 403
    expect admin.post("/partners/9/keys", key_request("x", password_of("root"))).status() == 404
    expect admin.get("/partners/9/keys").status() == 404

    (first, first_path) = issue_key(admin, "/partners/1", "first")
    (second, _) = issue_key(admin, "/partners/1", "second")
    listed = admin.get("/partners/1/keys")
    expect listed.int_at("items.size") == 2 and not listed.contains(`"key"`)
    expect first.get("{batch}/file").status() == 200

    expect ann.delete(first_path).status() == 403
    expect admin.delete(first_path).status() == 204 and admin.delete(first_path).status() == 404
    expect first.get("{batch}/file").status() == 401
    expect second.get("{batch}/file").status() == 200
  })
}

test "a partner fetches what an operator does, before and after the seal, and can't change it" {
  with_batch(:open, :amounts([5]), (admin, bank, batch, _) => {
    expect bank.get("/partners/1/batches").int_at("items.0.total_cents") == 5
    expect bank.get("{batch}/export").body == admin.get("{batch}/export").body

    hash = current_hash(bank, batch)
    expect add_payments(bank, batch, [payment("Bo", 1)]).status() == 401
    expect seal(bank, batch, hash).status() == 401
    expect bank.get("/partners").status() == 401
    expect bank.post("/password", `{"old_password":"","new_password":"any new one"}`).status()
      == 401

    _ = seal(admin, batch, hash)
    expect bank.get("{batch}/report").json_at("is_sealed") == "true"
    expect records(bank, batch) == ["Ann 5 2027-03-01"]
  })
}

test "an operator gets 403 on a partner's steps, even if there's no such partner or batch" {
  with_server(() => {
    (ann, lost) = (add_operator(log_in("root"), "ann"), "/partners/9/batches/9")
    expect take_batch(ann, lost, "0".repeat(64)).status() == 403
    expect reject(ann, lost, [(1, "closed")]).status() == 403
    expect settle(ann, lost, 2, 1200).status() == 403
  })
}

// ## Keeping partners apart

test "a partner can't fetch another's batch, even once it's cached" {
  with_empty_batch((admin, batch) => {
    (other, _) = issue_key(admin, add_partner(admin, "Other"), "other")
    for part in ["", "/export", "/report", "/file", "/rejections"] {
      expect admin.get("{batch}{part}").status() == 200
      expect other.get("{batch}{part}").status() == 404
      expect other.get("/partners/2/batches/1{part}").status() == 404
    }

    expect other.get("/partners/1/batches").status() == 404
    expect other.get("/partners/2/batches").int_at("items.size") == 0
  })
}

// The secret is that the batch exists at all, or else what's in it and whether it's sealed.
test "nothing that a partner is sent depends on another's batch" {
  set_time_limit(5m)
  is_batch_secret = each(true, false)
  two_worlds.run(with_server, worlds => {
    admin = log_in("root")
    (bank, other) = (add_partner(admin, "Bank"), add_partner(admin, "Other"))
    (bank_system, bank_key) = issue_key(admin, bank, "bank")
    (other_system, _) = issue_key(admin, other, "other")
    _ = add_payments(admin, add_batch(admin, other), [payment("Bo", 7)])

    batch = "{bank}/batches/2"
    if not is_batch_secret { _ = add_batch(admin, bank) }
    file = batch_file.encode(batch_file.Contents {
      batch_id: 2,
      total_cents: 5,
      payments: [
        batch_file.Payment {
          payee: "Ann",
          amount_cents: 5,
          value_date: time.Date.from_day_number(20_878),
        },
      ],
    })

    sealed_hash = codec.hex(sha256.sha256(file))
    _ = worlds.secretly(owner: bank_system, outsiders: [other_system, anonymous()], () => {
      if is_batch_secret { _ = add_batch(admin, bank) }
      _ = add_payments(admin, batch, [payment("Ann", 5)])
      seal(admin, batch, sealed_hash)
    })

    admin_id = admin.get("/operators").text_at("items.0.id")
    for path in [bank_key, "/operators/{admin_id}"] {
      expect other_system.delete(path).status() == 401
    }

    // Another partner's take has the right hash, so only its key can stop it.
    for path in [batch, "{other}/batches/2"] {
      expect take_batch(other_system, path, sealed_hash).status() == 404
      expect take_batch(anonymous(), path, sealed_hash).status() == 401
      expect reject(other_system, path, [(1, "closed")]).status() == 404
      expect reject(anonymous(), path, [(1, "closed")]).status() == 401
      expect settle(other_system, path, 1, 5).status() == 404
      expect settle(anonymous(), path, 1, 5).status() == 401
    }

    for part in ["", "/export", "/report", "/file", "/payments", "/rejections"] {
      worlds.also_get(["{batch}{part}", "{other}/batches/2{part}"])
    }
  })
}

fn set_up_partner(name: Str) -> Customer {
  admin = log_in("root")
  partner = add_partner(admin, name)
  (system, _) = issue_key(admin, partner, name)
  (spare, spare_path) = issue_key(admin, partner, "{name} spare")
  batch = add_batch(admin, partner, name)
  _ = add_payments(admin, batch, [payment(name, 5), payment(name, 6)])
  taken = add_batch(admin, partner, name)
  _ = add_payments(admin, taken, [payment(name, 5), payment(name, 6)])
  hash = current_hash(admin, taken)
  _ = seal(admin, taken, hash)
  _ = take_batch(system, taken, hash, name)
  _ = reject(system, taken, [(1, name), (2, name)], name)
  next = system.get("{taken}/rejections?limit=1").text_at("next")
  _ = system.get("{taken}/rejections?after={next}")
  _ = settle(system, taken, 0, 0, name)
  _ = system.get(
    "{partner}/batches?after={system.get("{partner}/batches?limit=1").text_at("next")}"
  )
  Customer {
    people: [system],
    staff: [admin],
    staff_only: [
      "/operators/*",
      "/logout",
      "/partners",
      "/partners/:partner/keys/*",
      "/partners/:partner/rename-payee",
      "POST /partners/:partner/batches",
      "/partners/:partner/batches/:batch/payments/*",
      "/partners/:partner/batches/:batch/seal",
      "/partners/:partner/batches/:batch/withdraw",
    ],
    leavers: [(spare, admin.new_request("DELETE", spare_path, ""))],
  }
}

// This finds each route by itself, including any that's added later.
test "each route keeps partners apart" {
  set_time_limit(5m)
  access_test.run(with_server, set_up_partner, [
    :untested("/password"),  // It would end the admin's session, so other tests cover it.
  ])
}
