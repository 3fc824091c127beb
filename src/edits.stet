// How a batch may change. No other module can set a Head's fields, so these are the only edits.

import error
import sql { Row }
import ./batch_file { Payment }

// A file is built and checked in memory, so a batch has a quota.
pub const max_payments = 100_000

// A batch's own row. Its payments are numbered from 1 as they're added, and no number is used
// twice.
pub type Head {
  pub readonly payment_count: Int = 0,
  pub readonly total_cents: Int = 0,
  pub readonly last_number: Int = 0,
  pub readonly is_sealed: Bool = false,
}

pub Head is Row
pub Head is Equal

pub fn Head.new() -> Head { Head {} }

pub type Edit = add(Payment) | correct(Payment) | remove

fn Head.check_open(self) {
  if @is_sealed { fail error.conflict("That batch is sealed.", code: "sealed") }
}

pub fn Head.seal(edit self) {
  claim fails == (old self).is_sealed
  claim self == Head { ..old self, is_sealed: true }

  @check_open()
  @is_sealed = true
}

// Returns the first of `count` numbers for new payments.
pub fn Head.take_numbers(edit self, count: Size) -> Int {
  claim if (old self).is_sealed { fails and self == old self }
  claim if succeeds {
    result == old @last_number + 1 and self == Head { ..old self, last_number: result + count - 1 }
  }

  @check_open()
  first = @last_number + 1
  @last_number += count
  first
}

// `payment` is the row that has the edit's number, if there is one.
pub fn Head.apply(edit self, edit payment: Payment?, change: Edit) {
  // The count and the total move exactly as the payment does.
  claim @payment_count - count_of(payment) == old @payment_count - count_of(old payment)
  claim @total_cents - cents_of(payment) == old @total_cents - cents_of(old payment)

  claim if (old self).is_sealed { fails }
  claim if fails { self == old self and payment == old payment }
  claim @is_sealed == old @is_sealed and @last_number == old @last_number
  claim if succeeds { payment == outcome(change) }

  // A new payment never replaces another, and a correction never brings back one that was removed.
  claim if succeeds { (change is :add(_)) == (old payment is none) }

  // An edit to an open batch is refused only for that, or at a limit.
  spec wanted_total = old @total_cents - cents_of(old payment) + cents_of(outcome(change))
  claim if not (old self).is_sealed
      and (change is :add(_)) == (old payment is none)
      and (change is not :add(_) or old @payment_count < 100_000)
      and Int.min_value() <= wanted_total <= Int.max_value() {
    succeeds
  }

  @check_open()
  var count = @payment_count, total = i128(@total_cents)
  if change is :add(_) {
    if payment is not none { fail error.other("a new payment's number is taken") }
    if count >= max_payments {
      fail error.conflict("A batch holds at most {max_payments} payments.", code: "batch_full")
    }
  } else {
    replaced = payment else fail error.not_found()
    count -= 1
    total -= replaced.amount_cents
  }

  changed: Payment? = match change {
    :add(new) | :correct(new) => new
    :remove => none
  }

  if changed is some(new) {
    count += 1
    total += new.amount_cents
  }

  @total_cents = Int.of(total)
    else fail error.conflict("The batch's total wouldn't fit in 64 bits.", code: "total_too_large")
  @payment_count = count
  payment = changed
}

spec fn count_of(payment: Payment?) -> Int {
  if payment is none { 0 } else { 1 }
}

spec fn cents_of(payment: Payment?) -> Int { payment?.amount_cents else 0 }

spec fn outcome(change: Edit) -> Payment? {
  match change {
    :add(payment) | :correct(payment) => payment
    :remove => none
  }
}
