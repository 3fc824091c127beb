// The check that comes before a seal, a take, a rejection or a settlement. It never uses the cache.

import error
import server/db { Tx }
import ./access { PartnerRows }
import ./batch_file { Payment }
import ./doubts
import ./editions { Edition }
import ./verification { Report }

// A batch that has just passed its check, and the records of its file.
pub type Passed { pub readonly report: Report, pub readonly records: List<Payment> }
  claim @report.passed

// Fails unless the batch's rows pass as they now are.
pub fn check_afresh(edit tx: Tx, partner: PartnerRows, batch: Int) -> Passed {
  // The report and the records are those of this batch's own row, and of the payments read for it.
  claim if succeeds {
    last editions.find_current(batch: batch) returned row
      and last Edition.load(loaded, _, _) returned stored
      and last verification.export(checked) returned made
      and loaded == row.edition
      and checked == stored
      and result.report == made.report
      and made.report.passed
      and result.records == stored.contents.payments
  }

  // Those are the records that the file decodes to.
  claim if succeeds {
    last verification.export returned made
      and made.file is some(file)
      and batch_file.decode(file) is some(decoded)
      and result.records == decoded.payments
  }

  edition = editions.find_current(edit tx, partner, batch).edition
  stored = edition.load(partner, edit tx)
  report = verification.export(stored).report
  if not report.passed { fail doubts.attach(check_failed(), edition.payments_version) }
  Passed { report, records: take stored.contents.payments }
}

// Fails unless the batch's file is the one that the caller has seen.
pub fn Passed.check_hash(self, sha256: Str) {
  claim succeeds == (@report.sha256 == sha256)

  if @report.sha256 != sha256 {
    fail error.conflict("That isn't the hash of the batch's current file.", code: "file_changed")
  }
}

pub fn check_failed() -> error.Error {
  error.conflict("That batch has failed its check. Its report says why.", code: "check_failed")
}
