// The routes for a batch's file and its verification report, which are built together and cached.
import json { Json }
import server/cached
import server/db { Tx }
import server/http { Request, Response }
import server/verbs { Verbs }
import ./access { PartnerRows, Reader }
import ./doubts { Doubts }
import ./editions { Current }
import ./states { State }
import ./step_check
import ./verification { Report }

pub fn add_routes(edit router: http.Router<Text>) {
  router.with(http.Options { ..access.open_to_partners, cpu: editions.building_cpu }, group => {
    group.query("GET /partners/:partner/batches/:batch/export", show_export)
    group.query("GET /partners/:partner/batches/:batch/report", show_report)
    group.query("GET /partners/:partner/batches/:batch/file", download)
  })
}

// A batch's export, and how far the batch has got.
type Fetched { report: Report, file: List<u8>?, is_sealed: Bool, state: State }
  claim (@file is not none) == (@report.passed and @state != :withdrawn)

fn fetch(edit tx: Tx, partner: PartnerRows, batch: Int) -> Fetched {
  claim if succeeds {
    last Tx.one<Current> returned some(row)
      and result.state == row.state
      and result.is_sealed == row.is_sealed
  }

  current = editions.find_current(edit tx, partner, batch)
  export = if Doubts.has(current.edition.payments_version) {
    current.edition.build(partner, edit tx)
  } else {
    cached.get(edit tx, partner, current.edition)
  }

  Fetched {
    report: export.report,
    file: if current.state == :withdrawn { none } else { export.file },
    is_sealed: current.is_sealed,
    state: current.state,
  }
}

data Shown is Json { batch_id: Int, is_sealed: Bool, state: State, report: Report, file: List<u8>? }

fn show_export(reader: Reader, edit tx: Tx, batch: Int) -> Shown {
  claim if succeeds {
    last fetch(batch: batch) returned found
      and result.report == found.report
      and result.file == found.file
      and result.is_sealed == found.is_sealed
      and result.state == found.state
  }

  claim if succeeds {
    (result.file is not none) == (result.report.passed and result.state != :withdrawn)
  }

  Fetched { report, file, is_sealed, state } = fetch(edit tx, reader.partner, batch)
  Shown { batch_id: batch, is_sealed, state, report, file }
}

fn show_report(reader: Reader, edit tx: Tx, batch: Int) -> Shown {
  claim if succeeds {
    last show_export(batch: batch) returned both and result == Shown { ..both, file: none }
  }

  Shown { ..show_export(reader, edit tx, batch), file: none }
}

fn download(reader: Reader, edit tx: Tx, request: Request, batch: Int) -> Response {
  // There's a reply just when the check has passed and the batch isn't withdrawn, and it's made
  // from the file that was fetched.
  claim succeeds
    == (last fetch(batch: batch) returned found
      and found.report.passed
      and found.state != :withdrawn)
  claim before http.bytes(_, _, body) {
    last fetch(batch: batch) returned found and found.file == some(body)
  }

  fetched = fetch(edit tx, reader.partner, batch)
  if fetched.state == :withdrawn { fail fetched.state.refusal() }
  file = fetched.file else fail step_check.check_failed()
  var response = http.bytes(200, "application/octet-stream", file)
    .as_attachment("batch-{batch}.vpb")
    .header("etag", "\"{fetched.report.sha256}\"")

  response.apply_conditions(request)
  response
}
