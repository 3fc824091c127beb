// Encodes a batch, decodes the file again, and compares that with what's stored. Only this module
// can build an Export, and it keeps the file only if the check has passed. Reading one from JSON,
// as the cache does, doesn't check its file again.

import codec
import json { Json }
import sha256
import ./batch_file { Contents }

// The count and the total are the batch's own, which are kept as its payments are edited. They
// aren't worked out from the rows, so they show if a row has been lost or changed in another way.
// The hash shows any change since the seal, and is none if the batch has kept none.
pub data Stored { contents: Contents, payment_count: Int, sealed_sha256: Text? }

pub type Problem =
  | unreadable
  | header_differs
  | records_differ
  | count_differs
  | total_differs
  | seal_differs

pub data Report {
  passed: Bool,
  problems: List<Problem>,
  stored_count: Int,
  decoded_count: Int?,
  stored_total_cents: Int,
  decoded_total_cents: Int?,  // This is also none if the sum needs over 64 bits.
  size_bytes: Int,
  sha256: Text,
}

pub Report is Json { writes_null = true }

pub type Export { pub readonly report: Report, pub readonly file: List<u8>? }
  claim (@file is not none) == @report.passed

pub Export is Json

// The cache keeps an export as JSON, which loses nothing.
pub proof fn survives_the_cache(made: Export) {
  claim json.try_decode<Export>(json.encode(made)) == some(made)
}

pub fn export(stored: Stored) -> Export {
  spec payments = stored.contents.payments
  spec sum = payments.sum(payment => payment.amount_cents)
  spec hash = codec.hex(sha256.sha256(batch_file.encode(stored.contents)))
  spec breaks_seal = stored.sealed_sha256 is some(sealed) and sealed != hash

  // A batch passes just when its payments agree with its count, its total and any kept hash.
  claim result.report.passed
    == (payments.size == stored.payment_count
      and sum == stored.contents.total_cents
      and not breaks_seal)

  // No file is offered but the one that was sealed.
  claim if result.file is some(file) and stored.sealed_sha256 is some(sealed) {
    codec.hex(sha256.sha256(file)) == sealed
  }

  // Whoever decodes a file that's offered gets the stored payments, and they add up to the total.
  claim if result.file is some(file) {
    batch_file.decode(file) is some(decoded)
      and decoded == stored.contents
      and decoded.payments.sum(payment => payment.amount_cents) == stored.contents.total_cents
  }

  // The report's size and hash are those of the file that's offered.
  claim if result.file is some(file) {
    result.report.size_bytes == file.size and result.report.sha256 == codec.hex(sha256.sha256(file))
  }

  // Even if it's withheld, they're those of the stored batch's encoding.
  claim result.report.size_bytes == batch_file.encode(stored.contents).size
  claim result.report.sha256 == hash

  // The stored figures are the batch's own, and the decoded ones are its payments'.
  claim result.report.stored_count == stored.payment_count
  claim result.report.stored_total_cents == stored.contents.total_cents
  claim result.report.decoded_count is some(count) and count == payments.size
  claim match result.report.decoded_total_cents {
    some(total) => total == sum
    none => sum < Int.min_value() or sum > Int.max_value()
  }

  // The problems are just those that the batch has.
  claim result.report.problems
    == (if payments.size != stored.payment_count { [Problem.count_differs] } else { [] })
      + (if sum != stored.contents.total_cents { [Problem.total_differs] } else { [] })
      + (if breaks_seal { [Problem.seal_differs] } else { [] })

  file = batch_file.encode(stored.contents)
  report = verify(file, stored)
  Export { file: if report.passed { file } else { none }, report }
}

// Sealing a batch at its own report's hash never gets it withheld.
pub proof fn survives_its_seal(open: Stored) {
  require open.sealed_sha256 is none

  spec unsealed = export(open)
  spec sealed = export(Stored { ..open, sealed_sha256: unsealed.report.sha256 })
  claim sealed.report.passed == unsealed.report.passed
    and sealed.report.sha256 == unsealed.report.sha256
}

fn verify(file: [u8], stored: Stored) -> Report {
  var problems = List<Problem>(), decoded_count: Int? = none, decoded_total_cents: Int? = none
  expected = stored.contents

  if batch_file.decode(file) is some(decoded) {
    decoded_count = decoded.payments.size
    decoded_total_cents = Int.of(batch_file.exact_total(decoded.payments))
    if decoded.batch_id != expected.batch_id or decoded.total_cents != expected.total_cents {
      problems.push(:header_differs)
    }

    if decoded.payments != expected.payments { problems.push(:records_differ) }
    if decoded_count != some(stored.payment_count) { problems.push(:count_differs) }
    if decoded_total_cents != some(expected.total_cents) { problems.push(:total_differs) }
  } else {
    problems.push(:unreadable)
  }

  hash = codec.hex(sha256.sha256(file))
  if stored.sealed_sha256 is some(sealed) and sealed != hash { problems.push(:seal_differs) }

  Report {
    passed: problems.is_empty(),
    problems,
    stored_count: stored.payment_count,
    decoded_count,
    stored_total_cents: expected.total_cents,
    decoded_total_cents,
    size_bytes: file.size,
    sha256: hash,
  }
}
