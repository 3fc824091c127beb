// The routes for a batch's file and its verification report, which are built together and cached.
// The check that comes before a step is here too.
import error
import json { Json }
import sql { Row }
import server/cached
import server/db { Tx }
import server/http { Request, Response }
import server/verbs { Verbs }
import ./access { PartnerRows, Reader }
import ./batch_file { Contents, Payment }
import ./doubts { Doubts }
import ./states { State }
import ./verification { Export, Report, Stored }

// Building the largest batch takes longer than a request is usually given.
pub const building_cpu = 5s

pub fn add_routes(edit router: http.Router<Text>) {
  router.with(http.Options { ..access.open_to_partners, cpu: building_cpu }, group => {
    group.query("GET /partners/:partner/batches/:batch/export", show_export)
    group.query("GET /partners/:partner/batches/:batch/report", show_report)
    group.query("GET /partners/:partner/batches/:batch/file", download)
  })
}

// ## The cache

// This is the cache's key, and it settles all that an export is built from. The database gives a
// batch a new `payments_version` whenever one of its payments is written, by any program.
data Edition is Json, Row {
  id: Int,
  payment_count: Int,
  total_cents: Int,
  payments_version: Text,
  sealed_sha256: Text?,
}

Edition is cached.Question<PartnerRows> {
  name = "exports"
  ttl = 24h

  // An edit changes the key, so it needn't end the entries of the partner's other batches.
  ends_at_changes = false

  fn answer(self, partner: PartnerRows, edit tx: Tx) -> Export { @build(partner, edit tx) }
}

fn Edition.build(self, partner: PartnerRows, edit tx: Tx) -> Export {
  // What's checked is the rows that were read, against the batch's own count, total and hash.
  claim before verification.export(stored) {
    stored.payment_count == @payment_count
      and stored.contents.total_cents == @total_cents
      and stored.sealed_sha256 == @sealed_sha256
      and stored.contents.batch_id == @id
      and any Tx.all<Payment> returned rows { rows == stored.contents.payments }
  }

  claim if succeeds {
    any verification.export returned made { identical(result, made) }
  }

  payments = tx.all<Payment>("""
    select payee, amount_cents, value_date from {access.payments(partner, @id)} order by number
    """)
  contents = Contents { batch_id: @id, total_cents: @total_cents, payments }
  verification.export(Stored {
    contents,
    payment_count: @payment_count,
    sealed_sha256: @sealed_sha256,
  })
}

data Current is Row { edition: Edition, is_sealed: Bool, state: State }

// A batch's export, and how far the batch has got. That's read at each fetch, and never cached.
pub type Fetched {
  pub readonly report: Report,
  pub readonly file: List<u8>?,
  pub readonly is_sealed: Bool,
  pub readonly state: State,
}
  claim (@file is not none) == (@report.passed and @state != :withdrawn)

fn find_current(edit tx: Tx, partner: PartnerRows, batch: Int) -> Current {
  rows = access.batches(partner)
  error.found(tx.one<Current>("select *, {states.column} from {rows} where id = {batch}"))
}

fn Current.with_export(self, export: Export) -> Fetched {
  Fetched {
    report: export.report,
    file: if @state == :withdrawn { none } else { export.file },
    is_sealed: @is_sealed,
    state: @state,
  }
}

fn fetch(edit tx: Tx, partner: PartnerRows, batch: Int) -> Fetched {
  claim if succeeds {
    last Tx.one<Current> returned some(row)
      and result.state == row.state
      and result.is_sealed == row.is_sealed
  }

  current = find_current(edit tx, partner, batch)
  export = if Doubts.has(current.edition.payments_version) {
    current.edition.build(partner, edit tx)
  } else {
    cached.get(edit tx, partner, current.edition)
  }

  current.with_export(export)
}

// ## The check before a step

// Fails unless the batch's rows pass as they now are.
pub fn check_afresh(edit tx: Tx, partner: PartnerRows, batch: Int) -> Fetched {
  claim if succeeds {
    last find_current(batch: batch) returned row
      and last Edition.build(built, _, _) returned made
      and built == row.edition
      and result.report == made.report
      and made.report.passed
  }

  current = find_current(edit tx, partner, batch)
  export = current.edition.build(partner, edit tx)

  if not export.report.passed {
    fail doubts.attach(check_failed(), current.edition.payments_version)
  }

  current.with_export(export)
}

// Fails unless the batch's file is the one that the caller has seen.
pub fn Fetched.check_hash(self, sha256: Str) {
  claim succeeds == (@report.sha256 == sha256)

  if @report.sha256 != sha256 {
    fail error.conflict("That isn't the hash of the batch's current file.", code: "file_changed")
  }
}

pub fn Fetched.records(self) -> List<Payment> {
  file = @file else panic("the batch has passed, and isn't withdrawn")
  (batch_file.decode(file) else panic("a file that has passed can be read")).payments
}

// ## The routes

data Shown is Json { batch_id: Int, is_sealed: Bool, state: State, report: Report, file: List<u8>? }

fn show_export(reader: Reader, edit tx: Tx, batch: Int) -> Shown {
  claim if succeeds {
    last fetch(batch: batch) returned found
      and result.report == found.report
      and result.file == found.file
      and result.is_sealed == found.is_sealed
      and result.state == found.state
  }

  claim if succeeds {
    (result.file is not none) == (result.report.passed and result.state != :withdrawn)
  }

  Fetched { report, file, is_sealed, state } = fetch(edit tx, reader.partner, batch)
  Shown { batch_id: batch, is_sealed, state, report, file }
}

fn show_report(reader: Reader, edit tx: Tx, batch: Int) -> Shown {
  claim if succeeds {
    last fetch(batch: batch) returned found
      and result.report == found.report
      and result.file is none
      and result.is_sealed == found.is_sealed
      and result.state == found.state
  }

  Fetched { report, file: _, is_sealed, state } = fetch(edit tx, reader.partner, batch)
  Shown { batch_id: batch, is_sealed, state, report, file: none }
}

fn download(reader: Reader, edit tx: Tx, request: Request, batch: Int) -> Response {
  // There's a reply just when the check has passed and the batch isn't withdrawn, and it's made
  // from that export's file.
  claim succeeds
    == (last fetch(batch: batch) returned found
      and found.report.passed
      and found.state != :withdrawn)
  claim before http.bytes(_, _, body) {
    last fetch(batch: batch) returned found and found.file == some(body)
  }

  export = fetch(edit tx, reader.partner, batch)
  if export.state == :withdrawn { fail export.state.refusal() }
  file = export.file else fail check_failed()
  var response = http.bytes(200, "application/octet-stream", file)
    .as_attachment("batch-{batch}.vpb")
    .header("etag", "\"{export.report.sha256}\"")

  response.apply_conditions(request)
  response
}

fn check_failed() -> error.Error {
  error.conflict("That batch has failed its check. Its report says why.", code: "check_failed")
}
