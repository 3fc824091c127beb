// Fetching a batch's file and its report, and the cache that keeps them.
import codec
import sha256
import tasks
import /src/main
import ./other_program { tamper }
import ./requests { add_batch, add_payments, payment, records }
import ./set_up { with_batch, with_empty_batch }

with main

test "the file, the report and the two together agree" {
  with_empty_batch((admin, batch) => {
    expect records(admin, batch) == []
    (most, least) = (Int.max_value(), Int.min_value())
    _ = add_payments(admin, batch, [
      payment("Zoë", most, "9999-12-31"),
      payment("Ann", least, "0001-01-01"),
    ])
    expect records(admin, batch) == ["Zoë {most} 9999-12-31", "Ann {least} 0001-01-01"]

    (download, both) = (admin.get("{batch}/file"), admin.get("{batch}/export"))
    expect both.text_at("file") == codec.base64(download.bytes())
    expect both.text_at("report.sha256") == codec.hex(sha256.sha256(download.bytes()))
    expect both.json_at("report.passed") == "true"
      and both.int_at("report.decoded_total_cents") == -1

    report = admin.get("{batch}/report")
    expect report.json_at("report") == both.json_at("report") and not report.contains(`"file"`)
    expect admin.get("{batch}9/file").status() == 404
  })
}

test "a download is an attachment of bytes, named after its batch" {
  with_batch(:open, :ann_and_bo, (_, bank, batch, _) => {
    download = bank.get("{batch}/file")
    expect download.header("content-type") == "application/octet-stream"
    expect download.header("content-disposition")
      == `attachment; filename="batch-1.vpb"; filename*=UTF-8''batch-1.vpb`
  })
}

test "a fetch during edits gets the batch as it was at one moment" {
  with_empty_batch((admin, batch) => {
    _ = simulate(only: [], () => tasks.map_index(4, i => {
      expect add_payments(admin, batch, [payment("Ann", i), payment("Bo", 10)]).status() == 201
      fetched = records(admin, batch)
      expect fetched.size % 2 == 0 and fetched.has("Ann {i} 2027-03-01")
    }))

    expect records(admin, batch).size == 8
  })
}

// ## The cache

test "every kind of edit shows at the next fetch, even if it keeps the total" {
  with_empty_batch((admin, batch) => {
    _ = add_payments(admin, batch, [payment("Ann", 5)])
    polling = admin.with_header("if-none-match", admin.get("{batch}/file").header("etag"))
    expect polling.get("{batch}/file").status() == 304

    _ = admin.put("{batch}/payments/1", payment("Ann", 5, "2027-03-02"))
    expect records(polling, batch) == ["Ann 5 2027-03-02"]
    _ = add_payments(admin, batch, [payment("Bo", 5)])
    expect records(polling, batch) == ["Ann 5 2027-03-02", "Bo 5 2027-03-01"]
    _ = admin.delete("{batch}/payments/1")
    expect records(polling, batch) == ["Bo 5 2027-03-01"]
    tamper("update payment set payee = 'Cy'")
    expect records(polling, batch) == ["Cy 5 2027-03-01"]
  })
}

test "a program that saves a batch's row back as it had read it doesn't bring an old file back" {
  with_empty_batch((admin, batch) => {
    _ = add_payments(admin, batch, [payment("Ann", 5)])
    expect records(admin, batch) == ["Ann 5 2027-03-01"]

    tamper("create table loaded as select * from batch")
    _ = admin.put("{batch}/payments/1", payment("Bo", 5))
    tamper("update batch set payments_version = (select payments_version from loaded)")
    expect records(admin, batch) == ["Bo 5 2027-03-01"]
  })
}

// With the triggers off, a changed row can only show if the file is built again.
test "a file isn't built again until a payment in its own batch changes" {
  with_empty_batch((admin, batch) => {
    other = add_batch(admin, "/partners/1")
    _ = add_payments(admin, batch, [payment("Ann", 5)])
    expect records(admin, batch) == ["Ann 5 2027-03-01"]

    tamper("alter table payment disable trigger user")
    tamper("update payment set payee = 'Bo'")
    tamper("alter table payment enable trigger user")
    _ = add_payments(admin, other, [payment("Cy", 1)])
    expect records(admin, batch) == ["Ann 5 2027-03-01"]

    _ = add_payments(admin, batch, [payment("Di", 1)])
    expect records(admin, batch) == ["Bo 5 2027-03-01", "Di 1 2027-03-01"]
  })
}
