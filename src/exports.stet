// The routes for a batch's file and its verification report, which are built together and cached.
import error
import json { Json }
import sql { Row }
import server/cached
import server/db { Tx }
import server/http { Request, Response }
import server/verbs { Verbs }
import ./access { PartnerRows, Reader }
import ./batch_file { Contents, Payment }
import ./states { State }
import ./verification { Export, Report, Stored }

// Building the largest batch takes longer than a request is usually given.
pub const building_cpu = 5s

pub fn add_routes(edit router: http.Router<Text>) {
  router.with(http.Options { ..access.open_to_partners, cpu: building_cpu }, group => {
    group.query("GET /partners/:partner/batches/:batch/export", show_export)
    group.query("GET /partners/:partner/batches/:batch/report", show_report)
    group.query("GET /partners/:partner/batches/:batch/file", download)
  })
}

// ## The cache

// This is the cache's key, and it settles all that an export is built from. The database gives a
// batch a new `payments_version` whenever one of its payments is written, by any program.
data Edition is Json, Row {
  id: Int,
  payment_count: Int,
  total_cents: Int,
  payments_version: Text,
  sealed_sha256: Text?,
}

Edition is cached.Question<PartnerRows> {
  name = "exports"
  ttl = 24h

  // An edit changes the key, so it needn't end the entries of the partner's other batches.
  ends_at_changes = false

  fn answer(self, partner: PartnerRows, edit tx: Tx) -> Export { @build(partner, edit tx) }
}

fn Edition.build(self, partner: PartnerRows, edit tx: Tx) -> Export {
  // What's checked is the rows that were read, against the batch's own count, total and hash.
  claim before verification.export(stored) {
    stored.payment_count == @payment_count
      and stored.contents.total_cents == @total_cents
      and stored.sealed_sha256 == @sealed_sha256
      and stored.contents.batch_id == @id
      and any Tx.all<Payment> returned rows { rows == stored.contents.payments }
  }

  claim if succeeds {
    any verification.export returned made { identical(result, made) }
  }

  payments = tx.all<Payment>("""
    select payee, amount_cents, value_date from {access.payments(partner, @id)} order by number
    """)
  contents = Contents { batch_id: @id, total_cents: @total_cents, payments }
  verification.export(Stored {
    contents,
    payment_count: @payment_count,
    sealed_sha256: @sealed_sha256,
  })
}

data Current is Row { edition: Edition, is_sealed: Bool, state: State }

// A batch's export, and how far the batch has got. That's read at each fetch, and never cached.
pub type Fetched {
  pub readonly report: Report,
  pub readonly file: List<u8>?,
  pub readonly is_sealed: Bool,
  pub readonly state: State,
}
  claim (@file is not none) == (@report.passed and @state != :withdrawn)

pub fn fetch(edit tx: Tx, partner: PartnerRows, batch: Int) -> Fetched {
  claim if succeeds {
    last Tx.one<Current> returned some(row)
      and result.state == row.state
      and result.is_sealed == row.is_sealed
  }

  rows = access.batches(partner)
  current = error.found(tx.one<Current>("select *, {states.column} from {rows} where id = {batch}"))
  export = cached.get(edit tx, partner, current.edition)
  Fetched {
    report: export.report,
    file: if current.state == :withdrawn { none } else { export.file },
    is_sealed: current.is_sealed,
    state: current.state,
  }
}

// Returns the file's records, or fails if it's withheld.
pub fn Fetched.records(self) -> List<Payment> {
  file = @file else fail check_failed()
  (batch_file.decode(file) else panic("a file that has passed can be read")).payments
}

pub fn Fetched.check_passed(self) {
  if not @report.passed { fail check_failed() }
}

// Fails unless the batch passes its check, and its file is the one that the caller has seen.
pub fn Fetched.check_hash(self, sha256: Str) {
  claim succeeds == (@report.passed and @report.sha256 == sha256)

  @check_passed()
  if @report.sha256 != sha256 {
    fail error.conflict("That isn't the hash of the batch's current file.", code: "file_changed")
  }
}

// ## The routes

data Shown is Json { batch_id: Int, is_sealed: Bool, state: State, report: Report, file: List<u8>? }

fn show_export(reader: Reader, edit tx: Tx, batch: Int) -> Shown {
  claim if succeeds {
    last fetch(batch: batch) returned found
      and result.report == found.report
      and result.file == found.file
      and result.is_sealed == found.is_sealed
      and result.state == found.state
  }

  claim if succeeds {
    (result.file is not none) == (result.report.passed and result.state != :withdrawn)
  }

  Fetched { report, file, is_sealed, state } = fetch(edit tx, reader.partner, batch)
  Shown { batch_id: batch, is_sealed, state, report, file }
}

fn show_report(reader: Reader, edit tx: Tx, batch: Int) -> Shown {
  claim if succeeds {
    last fetch(batch: batch) returned found
      and result.report == found.report
      and result.file is none
      and result.is_sealed == found.is_sealed
      and result.state == found.state
  }

  Fetched { report, file: _, is_sealed, state } = fetch(edit tx, reader.partner, batch)
  Shown { batch_id: batch, is_sealed, state, report, file: none }
}

fn download(reader: Reader, edit tx: Tx, request: Request, batch: Int) -> Response {
  // There's a reply just when the check has passed and the batch isn't withdrawn, and it's made
  // from that export's file.
  claim succeeds
    == (last fetch(batch: batch) returned found
      and found.report.passed
      and found.state != :withdrawn)
  claim before http.bytes(_, _, body) {
    last fetch(batch: batch) returned found and found.file == some(body)
  }

  export = fetch(edit tx, reader.partner, batch)
  if export.state == :withdrawn { fail export.state.refusal() }
  file = export.file else fail check_failed()
  var response = http.bytes(200, "application/octet-stream", file)
    .as_attachment("batch-{batch}.vpb")
    .header("etag", "\"{export.report.sha256}\"")

  response.apply_conditions(request)
  response
}

fn check_failed() -> error.Error {
  error.conflict("That batch has failed its check. Its report says why.", code: "check_failed")
}
