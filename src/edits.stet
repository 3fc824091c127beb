// How a batch may change. No other module can set a Head's fields, so these are the only edits.

import error
import sql { Row }
import ./batch_file { Payment }
import ./states { State }

// A file is built and checked in memory, so a batch has a quota. The database has it too.
pub const max_payments = 100_000

// The partner's name for its run, or its reason for a rejection. Postgres can't keep a NUL.
pub type Label = Text where 1 <= it.char_count() <= 100 and not it.contains("\u{0}")

// A batch's own row. Its payments are numbered from 1 as they're added, and no number is used
// twice.
pub type Head {
  pub readonly payment_count: Int = 0,
  pub readonly total_cents: Int = 0,
  pub readonly last_number: Int = 0,
  pub readonly is_sealed: Bool = false,
  pub readonly sealed_sha256: Text? = none,
  pub readonly reference: Text? = none,
  pub readonly rejected_count: Int = 0,
  pub readonly rejected_total_cents: Int = 0,
  pub readonly is_settled: Bool = false,
  pub readonly is_withdrawn: Bool = false,
}
  // The database has these as constraints, so every row meets them.
  claim @reference is none or (@is_sealed and not @is_withdrawn)
  claim @reference is not none or not @is_settled

  // No step is undone, and nothing follows the last.
  claim every method {
    if old @is_settled or old @is_withdrawn { self == old self }
  }

  claim every method {
    if old @reference is not none { @reference == old @reference }
  }

  // Whatever follows the seal leaves the batch's contents alone.
  claim every method {
    if old @is_sealed {
      @is_sealed
        and @sealed_sha256 == old @sealed_sha256
        and @payment_count == old @payment_count
        and @total_cents == old @total_cents
    }
  }

pub Head is Row
pub Head is Equal

pub fn Head.new() -> Head { Head {} }

pub fn Head.state(self) -> State {
  if @is_withdrawn { return :withdrawn }
  if @is_settled { return :settled }
  if @reference is not none { return :taken }
  if @is_sealed { :sealed } else { :open }
}

spec fn is_open(head: Head) -> Bool { not head.is_sealed and not head.is_withdrawn }

// An edit is told `sealed` even if the batch has since been taken or settled.
pub fn Head.check_open(self) {
  if @is_withdrawn { fail State.withdrawn.refusal() }
  if @is_sealed { fail State.sealed.refusal() }
}

pub fn Head.seal(edit self, sha256: Text) {
  claim succeeds == is_open(old self)
  claim if succeeds {
    self == Head { ..old self, is_sealed: true, sealed_sha256: sha256 }
  }

  claim if fails { self == old self }

  @check_open()
  @is_sealed = true
  @sealed_sha256 = sha256
}

pub fn Head.withdraw(edit self) {
  claim succeeds == (old @reference is none and not old @is_withdrawn)
  claim if succeeds { self == Head { ..old self, is_withdrawn: true } }
  claim if fails { self == old self }

  if @state() is not :open | :sealed { fail @state().refusal() }
  @is_withdrawn = true
}

spec fn is_taken_for(head: Head, reference: Str) -> Bool {
  head.reference == some(reference) and not head.is_settled
}

// Fails unless the batch is taken under this reference, and isn't settled yet.
pub fn Head.check_taken_for(self, reference: Str) {
  if @state() != :taken or @reference != some(reference) { fail @state().refusal() }
}

// A take under the batch's own reference is a retry.
pub fn Head.check_takeable(self, reference: Str) {
  if @state() != :sealed { @check_taken_for(reference) }
}

pub fn Head.take_for(edit self, reference: Text) {
  spec is_free = old @reference is none or old @reference == some(reference)
  claim succeeds == (old @is_sealed and not old @is_withdrawn and not old @is_settled and is_free)
  claim if succeeds { self == Head { ..old self, reference } }
  claim if fails { self == old self }

  @check_takeable(reference)
  @reference = reference
}

// Counts payments as rejected. None of them may have been counted before.
pub fn Head.reject(edit self, reference: Str, payments: [Payment]) {
  spec wanted_total = old @rejected_total_cents + payments.sum(payment => payment.amount_cents)
  claim succeeds
    == (is_taken_for(old self, reference)
      and fits(wanted_total)
      and fits(old @total_cents - wanted_total))
  claim if succeeds {
    @rejected_count == old @rejected_count + payments.size
      and @rejected_total_cents == wanted_total
      and not @is_settled
  }

  claim if fails { self == old self }

  @check_taken_for(reference)
  total = batch_file.exact_total(payments) + @rejected_total_cents

  // The settlement has to name what remains, so that has to fit too.
  _ = checked_total(@total_cents - total)
  @rejected_total_cents = checked_total(total)
  @rejected_count = @rejected_count.checked_add(payments.size)
    else panic("the database holds the rejected count to its rows")
}

pub fn Head.settle(edit self, reference: Str, paid_count: Int, paid_total_cents: Int) {
  spec adds_up = paid_count + old @rejected_count == old @payment_count
    and paid_total_cents + old @rejected_total_cents == old @total_cents
  claim succeeds == (is_taken_for(old self, reference) and adds_up)
  claim if succeeds { self == Head { ..old self, is_settled: true } }
  claim if fails { self == old self }

  @check_taken_for(reference)
  if @payment_count.checked_sub(@rejected_count) != some(paid_count)
      or @total_cents.checked_sub(@rejected_total_cents) != some(paid_total_cents) {
    fail error.conflict(
      "Those aren't the batch's count and total less the rejected ones.",
      code: "totals_differ",
    )
  }

  @is_settled = true
}

// Counts new payments in, and returns the number that the first of them is to have.
pub fn Head.add(edit self, payments: [Payment]) -> Int {
  spec wanted_count = old @payment_count + payments.size
  spec wanted_total = old @total_cents + payments.sum(payment => payment.amount_cents)
  spec has_numbers = fits(old @last_number + 1) and fits(old @last_number + payments.size)
  claim succeeds
    == (is_open(old self) and wanted_count <= 100_000 and fits(wanted_total) and has_numbers)
  claim if succeeds {
    @payment_count == wanted_count and @total_cents == wanted_total
  }

  claim if succeeds {
    result == old @last_number + 1 and @last_number == result + payments.size - 1
  }

  claim if fails { self == old self }
  claim @is_sealed == old @is_sealed

  @check_open()
  if @payment_count > max_payments - payments.size {
    fail error.conflict("A batch holds at most {max_payments} payments.", code: "batch_full")
  }

  total = checked_total(batch_file.exact_total(payments) + @total_cents)
  first = @number_ahead(1)
  @last_number = @number_ahead(payments.size)
  @total_cents = total
  @payment_count += payments.size
  first
}

// Another program may have used any number, even the highest.
fn Head.number_ahead(self, places: Int) -> Int {
  @last_number.checked_add(places) else fail error.conflict(
    "That batch has too few payment numbers left.",
    code: "numbers_used_up",
  )
}

// Corrects a payment, or removes it if `new` is none. `payment` is none if there's no such row.
pub fn Head.replace(edit self, edit payment: Payment?, new: Payment?) {
  // The count and the total move exactly as the payment does.
  claim @payment_count - count_of(payment) == old @payment_count - count_of(old payment)
  claim @total_cents - cents_of(payment) == old @total_cents - cents_of(old payment)

  spec wanted_total = old @total_cents - cents_of(old payment) + cents_of(new)
  claim succeeds == (is_open(old self) and old payment is not none and fits(wanted_total))
  claim if succeeds { payment == new }
  claim if fails { self == old self and payment == old payment }
  claim @is_sealed == old @is_sealed and @last_number == old @last_number

  @check_open()
  replaced = payment else fail error.not_found()
  var total = i128(@total_cents) - replaced.amount_cents
  if new is some(corrected) { total += corrected.amount_cents }
  @total_cents = checked_total(total)
  if new is none { @payment_count -= 1 }
  payment = new
}

fn checked_total(total: i128) -> Int {
  Int.of(total)
    else fail error.conflict("The batch's total wouldn't fit in 64 bits.", code: "total_too_large")
}

spec fn fits(total: Int) -> Bool { Int.min_value() <= total <= Int.max_value() }

spec fn count_of(payment: Payment?) -> Int {
  if payment is none { 0 } else { 1 }
}

spec fn cents_of(payment: Payment?) -> Int { payment?.amount_cents else 0 }
