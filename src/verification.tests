import time { Date }
import ./batch_file { Payment }

fn stored_batch(amounts: [Int], total_cents: Int) -> Stored {
  value_date = Date.from_day_number(20_878)
  payments = amounts.map(amount_cents => Payment { payee: "Ann", amount_cents, value_date })
  Stored {
    contents: Contents { batch_id: 1, total_cents, payments },
    payment_count: amounts.size,
    sealed_sha256: none,
  }
}

test "a batch that adds up has its file" {
  made = export(stored_batch([5, -7], -2))
  file = made.file else panic("there's no file")
  expect made.report == Report {
    passed: true,
    problems: [],
    stored_count: 2,
    decoded_count: 2,
    stored_total_cents: -2,
    decoded_total_cents: -2,
    size_bytes: 21,
    sha256: codec.hex(sha256.sha256(file)),
  }
}

test "a batch that's a cent out has no file" {
  made = export(stored_batch([5, -7], -1))
  expect made.file is none and made.report.problems == [:total_differs]
  expect made.report.stored_total_cents == -1 and made.report.decoded_total_cents == some(-2)
}

test "a lost payment is noticed even if it was for nothing" {
  made = export(Stored { ..stored_batch([5], 5), payment_count: 2 })
  expect made.file is none and made.report.problems == [:count_differs]
}

test "a sum is exact, and doesn't wrap" {
  most = Int.max_value()
  expect export(stored_batch([most, most, -most], most)).report.passed

  wrapped = export(stored_batch([most, most], -2))
  expect wrapped.file is none and wrapped.report.decoded_total_cents is none
}

test "the check notices payments in another order, and another batch's file" {
  stored = stored_batch([1, 2], 3)
  swapped = batch_file.encode(stored_batch([2, 1], 3).contents)
  expect verify(swapped, stored).problems == [:records_differ]

  other = batch_file.encode(Contents { ..copy stored.contents, batch_id: 2 })
  expect verify(other, stored).problems == [:header_differs]
  expect verify([], stored).problems == [:unreadable]
}

test "the check notices any flipped bit" {
  stored = stored_batch([300, -7], 293)
  var file = batch_file.encode(stored.contents)
  file[each(0..file.size)] ^= u8(1) << each(0..8)
  expect not verify(file, stored).passed
}
