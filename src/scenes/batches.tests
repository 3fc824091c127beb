// Starting batches, and listing them with their states.
import server/scenarios { anonymous }
import /src/states { State }
import /src/main { with_server }
import ./other_program { tamper }
import ./requests { add_batch, add_operator, add_partner, expect_bad_field, ids_by_page, log_in }
import ./set_up { add_batch_in, with_bank, with_partner }

with main

test "a new batch is empty and open, and is found only under its own partner" {
  with_server(() => {
    admin = log_in("root")
    (bank, other) = (add_partner(admin, "Bank"), add_partner(admin, "Other"))
    ann = add_operator(admin, "ann")
    batch = add_batch(ann, bank)
    expect ann.get(batch).body
      == `{"id":1,"name":"March","payment_count":0,"total_cents":0,"is_sealed":false,"sealed_sha256":null,`
        + `"state":"open","reference":null,"rejected_count":0,"rejected_total_cents":0}`

    expect ann.get("{bank}/batches").int_at("items.size") == 1
    expect ann.get("{other}/batches").int_at("items.size") == 0
    expect ann.get("{other}/batches/1").status() == 404
    expect ann.post("/partners/99/batches", `{"name":"March"}`).status() == 404
    expect anonymous().get(batch).status() == 401
  })
}

test "a batch, its report and the list show the state that another program has left it in" {
  with_bank((admin, bank) => {
    for _ in 1..=7 { _ = add_batch(admin, "/partners/1") }
    _ = add_batch(admin, add_partner(admin, "Other"))
    tamper("update batch set is_sealed = true where id not in (3, 7)")
    tamper("update batch set reference = 'run-1' where id in (1, 5)")
    tamper("update batch set is_settled = true where id = 1")
    tamper("update batch set is_withdrawn = true where id in (4, 7)")

    for i, state in ["settled", "sealed", "open", "withdrawn", "taken", "sealed", "withdrawn"] {
      for part in ["", "/report", "/export"] {
        expect bank.get("/partners/1/batches/{i + 1}{part}").text_at("state") == state
      }
    }

    expect ids_by_page(bank, "state=open") == [[3]] and ids_by_page(bank, "state=taken") == [[5]]
    expect ids_by_page(bank, "state=sealed&limit=1") == [[2], [6]]
    expect ids_by_page(bank, "state=settled") == [[1]]
    expect ids_by_page(admin, "state=withdrawn") == [[4, 7]]
    for all in ["", "state="] { expect ids_by_page(bank, all) == [[1, 2, 3, 4, 5, 6, 7]] }
    for unknown in ["paid", "Sealed", "1"] {
      expect bank.get("/partners/1/batches?state={unknown}").status() == 400
    }
  })
}

test "the list pages through just the batches that the routes have left sealed" {
  with_bank((admin, bank) => {
    for state in [State.settled, :sealed, :open, :withdrawn, :taken, :sealed] {
      _ = add_batch_in(admin, bank, state, :ann_cy_and_di)
    }

    expect ids_by_page(bank, "state=sealed&limit=1") == [[2], [6]]
    listed = bank.get("/partners/1/batches")
    expect List.filled_by(listed.int_at("items.size"), i => listed.text_at("items.{i}.state"))
      == ["settled", "sealed", "open", "withdrawn", "taken", "sealed"]
  })
}

test "a page has 100 batches at most, which is its size if there's no limit" {
  with_partner(admin => {
    for _ in 1..=101 { _ = add_batch(admin, "/partners/1") }
    first = admin.get("/partners/1/batches")
    expect first.int_at("items.size") == 100 and not first.text_at("next").is_empty()
    for limit in [0, 101] {
      expect_bad_field(admin.get("/partners/1/batches?limit={limit}"), "limit")
    }
  })
}
