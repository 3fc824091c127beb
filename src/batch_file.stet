// The file that a partner is given. README.md describes the format.
//
// Each part of it has a spec function that gives its bytes. Its writer claims to append those, and
// its reader claims to return the same value when they come next.

import sql { Row }
import time { Date, DayNumber }
import ./varint { signed_bytes, unsigned_bytes }

pub type Payee = Text where 1 <= it.size <= 100
pub data Payment { payee: Payee, amount_cents: Int, value_date: Date }
pub Payment is Row

pub data Contents { batch_id: Int, total_cents: Int, payments: List<Payment> }

// Part of a sum may need over 64 bits even if the whole doesn't.
pub fn exact_total(payments: [Payment]) -> i128 {
  claim result == payments.sum(payment => payment.amount_cents)

  var total: i128 = 0
  for payment in payments { total += payment.amount_cents }
  total
}

const magic: [u8] = "VPB1".bytes

// The first record's delta counts from 1970-01-01.
const first_day: DayNumber = 0

pub fn encode(contents: Contents) -> List<u8> {
  claim result == file_bytes(contents)

  var out = copy magic
  varint.put_signed(edit out, contents.batch_id)
  varint.put_signed(edit out, contents.total_cents)
  varint.put_unsigned(edit out, u64(contents.payments.size))
  put_records(edit out, contents.payments)
  out
}

// Returns none unless all of `file` is in the format. It doesn't compare the total with the
// records.
pub fn decode(file: [u8]) -> Contents? {
  claim every contents: Contents {
    if file == file_bytes(contents) { result == some(contents) }
  }

  (batch_id, after_id) = try varint.read_signed(try file.strip_prefix(magic))
  (total_cents, after_total) = try varint.read_signed(after_id)
  (count, records) = try varint.read_unsigned(after_total)
  Contents { batch_id, total_cents, payments: try read_records(records, count) }
}

// Decoding gives back the same payments in the same order, with the same dates and total.
pub proof fn reads_back(contents: Contents) { claim decode(encode(contents)) == some(contents) }

pub spec fn file_bytes(contents: Contents) -> List<u8> {
  magic
    + signed_bytes(contents.batch_id)
    + signed_bytes(contents.total_cents)
    + unsigned_bytes(u64(contents.payments.size))
    + records_bytes(first_day, contents.payments)
}

// ## The records

spec fn records_bytes(previous: DayNumber, payments: [Payment]) -> List<u8> {
  first = payments.first() else return []
  record_bytes(previous, first) + records_bytes(first.value_date.day_number(), payments[1..])
}

fn put_records(edit out: List<u8>, payments: [Payment]) {
  claim out == old out + records_bytes(first_day, payments)

  var previous: DayNumber = first_day
  for i, payment in payments {
    // What's written so far, followed by the records that remain, is the whole.
    invariant out + records_bytes(previous, payments[i..])
      == old out + records_bytes(first_day, payments)

    put_record(edit out, previous, payment)
    previous = payment.value_date.day_number()
  }
}

fn read_records(input: [u8], count: u64) -> List<Payment>? {
  claim every payments: List<Payment> {
    if count == payments.size and input == records_bytes(first_day, payments) {
      result == some(payments)
    }
  }

  var found = List<Payment>(), rest = input, previous: DayNumber = first_day
  while found.size < count {
    invariant every payments: List<Payment> {
      if count == payments.size and input == records_bytes(first_day, payments) {
        found.size <= count
          and found == payments[..found.size]
          and rest == records_bytes(previous, payments[found.size..])
      }
    }

    (payment, after) = try read_record(rest, previous)
    previous = payment.value_date.day_number()
    rest = after
    found.push(payment)
  }

  if rest.is_empty() { found } else { none }
}

// ## One record

spec fn record_bytes(previous: DayNumber, payment: Payment) -> List<u8> {
  signed_bytes(payment.value_date.day_number() - previous)
    + signed_bytes(payment.amount_cents)
    + unsigned_bytes(u64(payment.payee.size))
    + payment.payee.bytes
}

fn put_record(edit out: List<u8>, previous: DayNumber, payment: Payment) {
  claim out == old out + record_bytes(previous, payment)

  varint.put_signed(edit out, payment.value_date.day_number() - previous)
  varint.put_signed(edit out, payment.amount_cents)
  varint.put_unsigned(edit out, u64(payment.payee.size))
  out.extend(payment.payee)
}

fn read_record(input: [u8], previous: DayNumber) -> (Payment, [u8])? {
  claim every payment: Payment {
    if input.starts_with(record_bytes(previous, payment)) {
      result is some(found)
        and found.0 == payment
        and input == record_bytes(previous, payment) + found.1
    }
  }

  (delta, after_delta) = try varint.read_signed(input)
  day = try DayNumber.of(try delta.checked_add(previous))
  (amount_cents, after_amount) = try varint.read_signed(after_delta)
  (payee_size, rest) = try varint.read_unsigned(after_amount)
  if payee_size > rest.size { return none }
  payee = try Payee.of(copy try rest[..Int(payee_size)].utf8())
  (Payment { payee, amount_cents, value_date: Date.from_day_number(day) }, rest[Int(payee_size)..])
}
