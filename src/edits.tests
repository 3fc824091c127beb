import time { Date }

fn paid(amount_cents: Int) -> Payment {
  Payment { payee: "Ann", amount_cents, value_date: Date.from_day_number(20_878) }
}

test "after any edits, the count and the total agree with the payments" (steps: List<(u8, Edit)>) {
  var head = Head {}, payments = List<Payment?>.filled(4, none)
  for (at, change) in steps {
    head.apply(edit payments[at % 4], change) catch _ {}
  }

  var count = 0, total: i128 = 0
  for payment in payments.filter_map(payment => payment) {
    count += 1
    total += payment.amount_cents
  }

  expect head.payment_count == count and head.total_cents == total
}

test "a correction may cross the whole range of amounts" {
  var head = Head {}, payment: Payment? = none
  head.apply(edit payment, :add(paid(Int.min_value())))
  head.apply(edit payment, :correct(paid(Int.max_value())))
  expect head == Head { payment_count: 1, total_cents: Int.max_value() }
}

test "a removal that would overflow the total is refused" {
  var head = Head { payment_count: 3, total_cents: Int.max_value() }, payment: Payment? = paid(-1)
  expect head.apply(edit payment, :remove) fails error.Error { status: 409, .. }
}

test "a full batch takes corrections, but no more payments" {
  var head = Head { payment_count: 99_999 }, last: Payment? = none, extra: Payment? = none
  head.apply(edit last, :add(paid(1)))
  expect head.apply(edit extra, :add(paid(1))) fails error.Error { status: 409, .. }
  head.apply(edit last, :correct(paid(2)))
  expect head == Head { payment_count: 100_000, total_cents: 2 }
}
