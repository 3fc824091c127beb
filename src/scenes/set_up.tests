// What a scene starts with. Each runs the real server beside a new database, on a simulated network
// and clock.
import server/scenarios { TestClient }
import /src/states { State }
import /src/main { with_server }
import ./requests {
  add_batch, add_partner, add_payments, count_and_total, current_hash, issue_key, log_in, payment,
  seal, settle, take_batch, withdraw,
}

// Gives the scene the admin, who's an operator too, once it has added the first partner.
pub fn with_partner(scene: fn(TestClient)) {
  with_server(() => {
    admin = log_in("root")
    expect add_partner(admin, "Bank") == "/partners/1"
    scene(admin)
  })
}

// Gives the scene the admin, and the path of that partner's first batch.
pub fn with_empty_batch(scene: fn(TestClient, Str)) {
  with_partner(admin => scene(admin, add_batch(admin, "/partners/1")))
}

// Gives the scene the admin, and a client that has the partner's key.
pub fn with_bank(scene: fn(TestClient, TestClient)) {
  with_partner(admin => scene(admin, issue_key(admin, "/partners/1", "bank").0))
}

// Gives the scene those two, and the path and the hash of the first batch. Its file is cached.
pub fn with_batch(state: State, holding: Holding, scene: fn(TestClient, TestClient, Str, Str)) {
  with_bank((admin, bank) => {
    (batch, hash) = add_batch_in(admin, bank, state, holding)
    expect bank.get("{batch}/file").status() == if state == :withdrawn { 409 } else { 200 }
    scene(admin, bank, batch, hash)
  })
}

// Starts a batch for the first partner, and leads it to this state by the routes. It's taken as
// "run-1", and sealed before it's withdrawn. Returns its path and its hash.
pub fn add_batch_in(
  admin: TestClient,
  bank: TestClient,
  state: State,
  holding: Holding,
) -> (Text, Text) {
  batch = add_batch(admin, "/partners/1")
  hash = pay(admin, batch, holding)
  if state != :open { expect seal(admin, batch, hash).text_at("state") == "sealed" }
  if state == :withdrawn { expect withdraw(admin, batch).status() == 200 }
  if state is :taken | :settled { expect take_batch(bank, batch, hash).status() == 200 }
  if state == :settled {
    (count, cents) = count_and_total(bank, batch)
    expect settle(bank, batch, count, cents).status() == 200
  }

  (batch, hash)
}

// A batch's payments.
pub type Holding =
  | ann_and_bo          // Ann 500 and Bo 700.
  | ann_cy_and_di       // Ann 500, Cy -200 and Di 900, whose numbers are 1, 3 and 4.
  | amounts(List<Int>)  // Each is to Ann.

// Fills an empty batch, and returns the hash in its report.
pub fn pay(operator: TestClient, batch: Str, holding: Holding) -> Text {
  ann_and_bo: List<Text> = [payment("Ann", 500), payment("Bo", 700)]
  sent = match holding {
    :ann_and_bo => ann_and_bo
    :ann_cy_and_di => ann_and_bo + [payment("Cy", -200), payment("Di", 900)]
    :amounts(amounts) => amounts.map(amount => payment("Ann", amount))
  }

  if not sent.is_empty() { expect add_payments(operator, batch, sent).status() == 201 }
  if holding is :ann_cy_and_di { expect operator.delete("{batch}/payments/2").status() == 204 }
  current_hash(operator, batch)
}
