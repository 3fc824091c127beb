import time { Date }

fn paid(amount_cents: Int) -> Payment {
  Payment { payee: "Ann", amount_cents, value_date: Date.from_day_number(20_878) }
}

type Edit = add(List<Payment>) | replace(u8, Payment?)

test "after any edits, the count and the total agree with the payments" (edits: List<Edit>) {
  var head = Head {}, rows = List<Payment?>()
  for change in edits {
    match change {
      :add(payments) => {
        first = head.add(payments) catch _ { continue }
        expect first == rows.size + 1
        for payment in payments { rows.push(payment) }
      }
      :replace(at, new) => if not rows.is_empty() {
        head.replace(edit rows[Int(at) % rows.size], new) catch _ {}
      }
    }
  }

  var count = 0, total: i128 = 0
  for payment in rows.filter_map(row => row) {
    count += 1
    total += payment.amount_cents
  }

  expect head.payment_count == count and head.total_cents == total
}

test "a correction may cross the whole range of amounts" {
  var head = Head {}, payment: Payment? = paid(Int.min_value())
  _ = head.add([paid(Int.min_value())])
  head.replace(edit payment, paid(Int.max_value()))
  expect head.payment_count == 1 and head.total_cents == Int.max_value()
}

test "a removal that would overflow the total is refused" {
  var head = Head {}, payment: Payment? = paid(-1)
  _ = head.add([paid(Int.max_value()), paid(1), paid(-1)])
  expect head.replace(edit payment, none) fails error.Error { status: 409, .. }
}

test "a full batch takes corrections, but no more payments" {
  var head = Head { payment_count: 99_999 }, last: Payment? = paid(1)
  _ = head.add([paid(1)])
  expect head.add([paid(1)]) fails error.Error { status: 409, .. }
  head.replace(edit last, paid(2))
  expect head.payment_count == 100_000 and head.total_cents == 2
}

test "a batch that's both full and out of numbers is refused as full" {
  var head = Head { payment_count: each(100_000, Int.max_value()), last_number: Int.max_value() }
  expect head.add([paid(1)]) fails error.Error { code: "batch_full", .. }
}
