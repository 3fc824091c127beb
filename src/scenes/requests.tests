// What the scenes send to each route, and how they read its replies.
import json
import server/scenarios { Reply, TestClient, anonymous, as_user }
import /src/batch_file

// ## Any route

pub fn refusal(reply: Reply) -> (Int, Text) { (reply.status(), reply.text_at("code")) }

pub fn expect_bad_field(reply: Reply, field: Str) {
  expect reply.status() == 400 and reply.text_at("field") == field
}

pub fn post_name(client: TestClient, path: Str, name: Str) -> Reply {
  client.post(path, json.object().put("name", name).finish())
}

// Follows a list to its end, and returns the JSON of each item on each page.
pub fn pages(client: TestClient, path: Str, query: Str = "") -> List<List<Text>> {
  var found = List<List<Text>>(), after = ""
  loop {
    page = client.get("{path}?after={after}&{query}")
    found.push(List.filled_by(page.int_at("items.size"), i => page.json_at("items.{i}")))
    after = json.parse(page.body).at("next").opt_text() else return found
  }
}

// ## Accounts, partners and keys

pub fn password_of(name: Str) -> Text { "the password of {name}" }

pub fn login_body(name: Str, password: Str) -> Text {
  json.object().put("name", name).put("password", password).finish()
}

pub fn log_in(name: Str) -> TestClient {
  as_user(name).with_login(anonymous().post("/login", login_body(name, password_of(name))))
}

pub fn add_operator(admin: TestClient, name: Str) -> TestClient {
  expect admin.post("/operators", login_body(name, password_of(name))).status() == 201
  log_in(name)
}

// Returns its path.
pub fn add_partner(admin: TestClient, name: Str) -> Text {
  "/partners/{post_name(admin, "/partners", name).int_at("id")}"
}

pub fn key_request(label: Str, password: Str) -> Text {
  json.object().put("label", label).put("password", password).finish()
}

// Returns a client that has a new key, and the key's path.
pub fn issue_key(admin: TestClient, partner: Str, label: Str) -> (TestClient, Text) {
  issued = admin.post("{partner}/keys", key_request(label, password_of("root")))
  client = as_user(label).with_header("authorization", "Bearer {issued.text_at("key")}")
  (client, "{partner}/keys/{issued.text_at("id")}")
}

// ## Batches and payments

// Returns its path.
pub fn add_batch(operator: TestClient, partner: Str, name: Str = "March") -> Text {
  added = post_name(operator, "{partner}/batches", name)
  "{partner}/batches/{added.int_at("id")}"
}

pub fn ids_by_page(client: TestClient, query: Str) -> List<List<Int>> {
  pages(client, "/partners/1/batches", query)
    .map(page => page.map(item => json.parse(item).at("id").int()))
}

pub fn count_and_total(operator: TestClient, batch: Str) -> (Int, Int) {
  shown = operator.get(batch)
  (shown.int_at("payment_count"), shown.int_at("total_cents"))
}

pub fn payment(payee: Str, amount_cents: Int, value_date: Str = "2027-03-01") -> Text {
  json.object()
    .put("payee", payee)
    .put("amount_cents", amount_cents)
    .put("value_date", value_date)
    .finish()
}

// Returns the JSON that the list of payments should have for one that was sent.
pub fn listed_as(number: Int, sent: Str) -> Text { "\{\"number\":{number},{sent[1..]}" }

pub fn add_payments(operator: TestClient, batch: Str, sent: [Text]) -> Reply {
  operator.post("{batch}/payments", "\{\"payments\":[{sent.join(",")}]}")
}

pub fn rename(client: TestClient, from: Str, to: Str, partner: Str = "/partners/1") -> Reply {
  sent = json.object().put("old_payee", from).put("new_payee", to)
  client.post("{partner}/rename-payee", sent.finish())
}

// Returns the reply that a rename should get.
pub fn renamed(count: Int, batch_ids: [Int]) -> Text {
  json.object().put("payment_count", count).put("batch_ids", batch_ids).finish()
}

// ## Files and reports

// Downloads a batch, and returns each of its records as text.
pub fn records(client: TestClient, batch: Str) -> List<Text> {
  contents =
    batch_file.decode(client.get("{batch}/file").bytes()) else panic("it isn't a batch's file")
  contents.payments.map(paid => "{paid.payee} {paid.amount_cents} {paid.value_date}")
}

pub fn current_hash(client: TestClient, batch: Str) -> Text {
  client.get("{batch}/report").text_at("report.sha256")
}

pub fn problems(client: TestClient, batch: Str) -> Text {
  client.get("{batch}/report").json_at("report.problems")
}

pub fn expect_withheld(client: TestClient, batch: Str, polled_hashes: [Str]) {
  both = client.get("{batch}/export")
  expect both.json_at("report.passed") == "false" and not both.contains(`"file"`)

  polling = polled_hashes.map(hash => client.with_header("if-none-match", "\"{hash}\""))
  for fetcher in [client] + polling {
    refused = fetcher.get("{batch}/file")
    expect refused.status() == 409 and refused.text_at("code") == "check_failed"
  }
}

// ## Steps

pub fn seal(operator: TestClient, batch: Str, hash: Str) -> Reply {
  operator.post("{batch}/seal", json.object().put("sha256", hash).finish())
}

pub fn withdraw(operator: TestClient, batch: Str) -> Reply { operator.post("{batch}/withdraw", "") }

pub fn take_batch(client: TestClient, batch: Str, hash: Str, reference: Str = "run-1") -> Reply {
  client.post(
    "{batch}/take",
    json.object().put("sha256", hash).put("reference", reference).finish(),
  )
}

pub fn reject(
  client: TestClient,
  batch: Str,
  named: [(Int, Str)],
  reference: Str = "run-1",
) -> Reply {
  items = named.map(
    ((position, reason)) => json.object().put("position", position).put("reason", reason).finish()
  )
  client.post(
    "{batch}/rejections",
    "\{\"reference\":{json.quote(reference)},\"rejections\":[{items.join(",")}]}",
  )
}

pub fn rejected_figures(shown: Reply) -> (Int, Int) {
  (shown.int_at("rejected_count"), shown.int_at("rejected_total_cents"))
}

// Returns the JSON that the list of rejections should have for a payment that was sent.
pub fn rejected_as(position: Int, number: Int, sent: Str, reason: Str) -> Text {
  fields = sent[1..sent.size - 1]
  "\{\"position\":{position},\"number\":{number},{fields},\"reason\":{json.quote(reason)}}"
}

pub fn settle(
  client: TestClient,
  batch: Str,
  count: Int,
  cents: Int,
  reference: Str = "run-1",
) -> Reply {
  sent = json.object()
    .put("reference", reference)
    .put("paid_count", count)
    .put("paid_total_cents", cents)
  client.post("{batch}/settle", sent.finish())
}

// Expects a step to be replayed under its idempotency key, and refused with this code without one.
pub fn expect_replayed(client: TestClient, code: Str, send: fn(TestClient) -> Reply) {
  retrying = client.with_header("idempotency-key", "k")
  (first, again) = (send(retrying), send(retrying))
  expect first.status() == 200 and again.status() == 200 and again.body == first.body
  expect refusal(send(client)) == (409, code)
}

pub fn expect_edits_refused(operator: TestClient, batch: Str, code: Str) {
  replies: List<Reply> = [
    add_payments(operator, batch, [payment("Eve", 1)]),
    operator.put("{batch}/payments/1", payment("Eve", 1)),
    operator.delete("{batch}/payments/1"),
    operator.delete("{batch}/payments/99"),
    seal(operator, batch, current_hash(operator, batch)),
  ]
  for reply in replies { expect refusal(reply) == (409, code) }
}
