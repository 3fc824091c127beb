// Adding, correcting, removing and listing a batch's payments.
import tasks
import server/test_db
import /src/main
import ./other_program { tamper }
import ./requests {
  add_batch, add_payments, count_and_total, current_hash, expect_bad_field, listed_as, pages,
  payment, records, refusal, seal,
}
import ./set_up { with_batch, with_empty_batch }

with main

test "payments keep their order and numbers through corrections and removals" {
  with_empty_batch((admin, batch) => {
    added = add_payments(admin, batch, [payment("Ann", 100), payment("Bo", -30), payment("Cy", 5)])
    expect added.status() == 201 and added.body == `{"first_number":1,"last_number":3}`
    expect admin.put("{batch}/payments/1", payment("Anne", 200, "2027-04-01")).status() == 204
    expect admin.delete("{batch}/payments/3").status() == 204
    expect add_payments(admin, batch, [payment("Di", 1)]).int_at("first_number") == 4
    expect count_and_total(admin, batch) == (3, 171)

    listed = admin.get("{batch}/payments")
    expect listed.json_at("items.0")
      == `{"number":1,"payee":"Anne","amount_cents":200,"value_date":"2027-04-01"}`
    expect listed.int_at("items.1.number") == 2 and listed.int_at("items.2.number") == 4

    expect admin.put("{batch}/payments/3", payment("Cy", 5)).status() == 404
    expect admin.delete("{batch}/payments/3").status() == 404
    expect add_payments(admin, "{batch}9", [payment("Di", 1)]).status() == 404
    expect admin.delete("{batch}9/payments/1").status() == 404
    expect admin.get("{batch}9/payments").status() == 404
  })
}

test "a request with one bad payment adds none" {
  with_empty_batch((admin, batch) => {
    bad_payments: List<Text> = [
      payment("", 1),
      payment("é".repeat(51), 1),
      payment("a\u{0}b", 1),
      payment("Ann", 1, "2027-02-29"),
      payment("Ann", 1, "0000-12-31"),
      `{"payee":"Ann","amount_cents":1.5,"value_date":"2027-03-01"}`,
      `{"payee":"Ann","amount_cents":9223372036854775808,"value_date":"2027-03-01"}`,
    ]
    for bad in bad_payments {
      expect add_payments(admin, batch, [payment("Bo", 1), bad]).status() == 400
    }

    expect add_payments(admin, batch, []).status() == 400

    too_much = add_payments(admin, batch, [payment("Bo", 1), payment("Ann", Int.max_value())])
    expect too_much.status() == 409 and too_much.text_at("code") == "total_too_large"
    expect count_and_total(admin, batch) == (0, 0)
    expect admin.get("{batch}/payments").int_at("items.size") == 0
  })
}

test "operators who edit a batch at once lose nothing" {
  with_empty_batch((admin, batch) => {
    _ = add_payments(admin, batch, [payment("Ann", 1), payment("Bo", 2)])
    statuses = tasks.map_index(6, i => match i {
      0 | 1 => add_payments(admin, batch, [payment("Cy", 10), payment("Di", 20)]).status()
      2 | 3 => admin.put("{batch}/payments/1", payment("Ann", 100)).status()
      else => admin.delete("{batch}/payments/2").status()
    })

    expect statuses.sorted() == [201, 201, 204, 204, 204, 404]
    expect count_and_total(admin, batch) == (5, 160)
    expect test_db.rows("select number, amount_cents from payment order by number")
      == [["1", "100"], ["3", "10"], ["4", "20"], ["5", "10"], ["6", "20"]]
  })
}

test "a retry doesn't add a payment twice, even if a reply is lost" {
  with_empty_batch((admin, batch) => {
    retrying = admin.with_header("idempotency-key", "k")
    _ = simulate(only: [:lost_reply], () => add_payments(retrying, batch, [payment("Ann", 7)]))
    expect add_payments(retrying, batch, [payment("Ann", 7)]).int_at("first_number") == 1
    expect count_and_total(admin, batch) == (1, 7)
  })
}

// The triggers here stand in for a slip in the code that saves new payments.
test "a route that saves other rows than it counted is rolled back at its commit" {
  with_empty_batch((admin, batch) => {
    _ = add_payments(admin, batch, [payment("Ann", 5)])
    tamper("""
      create function slip() returns trigger language plpgsql as $$
        begin
          if new.payee = 'Lost' then return null; end if;
          if new.payee = 'Off' then new.amount_cents = new.amount_cents + 1; end if;
          return new;
        end $$
      """)
    tamper("create trigger slip before insert on payment for each row execute function slip()")

    slipped = payment(each("Lost", "Off"), 0)
    expect add_payments(admin, batch, [payment("Bo", 1), slipped]).status() == 500
    expect count_and_total(admin, batch) == (1, 5) and records(admin, batch) == ["Ann 5 2027-03-01"]
    expect add_payments(admin, batch, [payment("Bo", 1)]).int_at("first_number") == 2
  })
}

// ## Pages

test "a batch's pages have each of its payments once, in order, and no other batch's" {
  with_empty_batch((admin, batch) => {
    other = add_batch(admin, "/partners/1")
    sent = List.filled_by(12, i => payment("Ann {i}", -i))
    _ = add_payments(admin, batch, sent)
    _ = add_payments(admin, other, List.filled(14, payment("Bo", 1)))
    _ = admin.put("{batch}/payments/1", sent[0])  // This moves its row to the table's end.
    _ = admin.delete("{batch}/payments/4")

    expected = [1, 2, 3, 5, 6, 7, 8, 9, 10, 11, 12].map(n => listed_as(n, sent[n - 1]))
    for limit in [1, 3, 10, 11, 12] {
      expect pages(admin, "{batch}/payments", "limit={limit}")
        == expected.chunks(limit).map(page => copy page)
    }
  })
}

test "the next page of payments goes on from its place, whatever has been edited since" {
  with_empty_batch((admin, batch) => {
    _ = add_payments(admin, batch, List.filled(4, payment("Ann", 1)))
    next = admin.get("{batch}/payments?limit=2").text_at("next")
    for number in [1, 2] { _ = admin.delete("{batch}/payments/{number}") }
    _ = add_payments(admin, batch, [payment("Bo", 2)])

    rest = admin.get("{batch}/payments?after={next}")
    expect List.filled_by(rest.int_at("items.size"), i => rest.int_at("items.{i}.number"))
      == [3, 4, 5]
    expect admin.get("{batch}/payments?after=nonsense").status() == 400
  })
}

test "a page can't have over 1,000 payments" {
  with_batch(:open, :ann_and_bo, (admin, _, batch, _) => {
    expect admin.get("{batch}/payments?limit=1000").status() == 200
    expect_bad_field(admin.get("{batch}/payments?limit=1001"), "limit")
  })
}

// ## Numbers

test "new payments go after one that another program has added, and reuse no number" {
  with_empty_batch((admin, batch) => {
    _ = add_payments(admin, batch, [payment("Ann", 5)])
    number = each(2, 50)
    tamper("""
      with added as (insert into payment values (1, 1, {number}, 'Bo', 7, '2027-03-01'))
      update batch set payment_count = 2, total_cents = 12
      """)

    added = add_payments(admin, batch, [payment("Cy", 1)])
    expect added.status() == 201 and added.int_at("first_number") == number + 1
    expect records(admin, batch) == ["Ann 5 2027-03-01", "Bo 7 2027-03-01", "Cy 1 2027-03-01"]

    expect admin.delete("{batch}/payments/{number + 1}").status() == 204
    tamper("update batch set last_number = 1")  // It saves the row back as it had read it.
    expect add_payments(admin, batch, [payment("Di", 1)]).int_at("first_number") == number + 2
  })
}

// Another program adds Ann's 5 cents to the one batch.
fn add_numbered(number: Int) {
  tamper("""
    with added as (insert into payment values (1, 1, {number}, 'Ann', 5, '2027-03-01'))
    update batch set payment_count = payment_count + 1, total_cents = total_cents + 5
    """)
}

test "the last number is given out once, and then all but adding still works" {
  with_empty_batch((admin, batch) => {
    (last, bo) = (Int.max_value(), payment("Bo", 7))
    add_numbered(last - 1)
    expect refusal(add_payments(admin, batch, [bo, bo])) == (409, "numbers_used_up")
    expect count_and_total(admin, batch) == (1, 5)

    added = add_payments(admin, batch, [bo])
    expect added.status() == 201
    expect added.int_at("first_number") == last and added.int_at("last_number") == last
    expect refusal(add_payments(admin, batch, [bo])) == (409, "numbers_used_up")
    expect refusal(add_payments(admin, batch, [payment("Cy", Int.max_value())]))
      == (409, "total_too_large")

    expect admin.put("{batch}/payments/{last}", payment("Cy", 1)).status() == 204
    expect pages(admin, "{batch}/payments", "limit=1")
      == [[listed_as(last - 1, payment("Ann", 5))], [listed_as(last, payment("Cy", 1))]]
    expect admin.delete("{batch}/payments/{last}").status() == 204
    expect refusal(add_payments(admin, batch, [bo])) == (409, "numbers_used_up")
    expect records(admin, batch) == ["Ann 5 2027-03-01"]

    expect seal(admin, batch, current_hash(admin, batch)).status() == 200
    expect refusal(add_payments(admin, batch, [bo])) == (409, "sealed")
  })
}

test "a request adds all of its payments if there are numbers for them, and otherwise none" {
  set_time_limit(2m)
  (room, wanted) = (each(0, 1, 2, 999, 1_000), each(1, 2, 1_000))
  with_empty_batch((admin, batch) => {
    used = Int.max_value() - room
    add_numbered(used)
    reply = add_payments(admin, batch, List.filled(wanted, payment("Bo", 1)))
    if wanted <= room {
      expect reply.body == "\{\"first_number\":{used + 1},\"last_number\":{used + wanted}}"
    } else {
      expect refusal(reply) == (409, "numbers_used_up")
    }

    added = if wanted <= room { wanted } else { 0 }
    expect count_and_total(admin, batch) == (1 + added, 5 + added)
    expect test_db.rows("select max(number), count(*) from payment")
      == [["{used + added}", "{1 + added}"]]
  })
}
