// Compares the whole service with a plain list, after generated edits and steps. The model shares
// no code with the program, so that one slip can't change both.
import codec
import json
import sha256
import server/scenarios { TestClient, kill, start }
import /src/main
import ./requests {
  add_batch, add_payments, count_and_total, current_hash, listed_as, pages, payment, records,
  refusal, reject, rejected_as, rename, renamed, seal, settle, take_batch, withdraw,
}
import ./set_up { with_bank }

with main

// ## The model

type Amount = zero | small | refund | most | least
type Day = first | middle | last
data Drawn { amount: Amount, day: Day, is_ann: Bool }
type Number = Int where 1 <= it <= 3
type MoreDrawn = List<Drawn> where it.size <= 2

type Action =
  | add(Drawn, MoreDrawn)
  | correct(Number, Drawn)
  | remove(Number)
  | rename(to_ann: Bool)
  | seal
  | restart

type Actions = List<Action> where it.size <= 10

fn payee_named(is_ann: Bool) -> Str {
  if is_ann { "Ann" } else { "Zoë" }
}

fn Drawn.payee(self) -> Str { payee_named(@is_ann) }
fn Drawn.cents(self) -> Int { [0, 5, -5, Int.max_value(), Int.min_value()][Int(@amount)] }
fn Drawn.date(self) -> Str { ["0001-01-01", "2027-03-01", "9999-12-31"][Int(@day)] }
fn Drawn.sent(self) -> Text { payment(@payee(), @cents(), @date()) }

// A payment's number is its place plus one, and one that's removed leaves a gap.
data Model {
  places: List<Drawn?> = [],
  is_sealed: Bool = false,
  state: Text = "open",
  reference: Text? = none,
  reasons: Map<Int, Text> = Map(),  // By position.
}

fn Model.kept(self) -> List<Drawn> { @places.filter_map(place => place) }

fn Model.total(self) -> Int? {
  var total: i128 = 0
  for drawn in @kept() { total += drawn.cents() }
  Int.of(total)
}

fn Model.has(self, number: Int) -> Bool { @places.get(number - 1) is some(some(_)) }

// Gives one of the two names to the payments that have the other, and returns how many did.
fn Model.rename(edit self, to_ann: Bool) -> Int {
  if @state != "open" { return 0 }
  count = @kept().count(drawn => drawn.is_ann != to_ann)
  @places = @places.map(place => place.map(drawn => Drawn { ..drawn, is_ann: to_ann }))
  count
}

// Returns the status that the action should get.
fn Model.apply(edit self, action: Action) -> Int {
  if @state != "open" { return 409 }
  var next = copy self
  match action {
    :add(first, more) => for drawn in [first] + more { next.places.push(drawn) }
    :correct(number, drawn) if @has(number) => next.places[number - 1] = drawn
    :remove(number) if @has(number) => next.places[number - 1] = none
    :seal => next = Model { ..next, is_sealed: true, state: "sealed" }
    else => return 404
  }

  if next.total() is none { return 409 }
  self = next
  match action {
    :add(_, _) => 201
    :seal => 200
    else => 204
  }
}

type Run = first | second
type Place = Int where 1 <= it <= 4
type MorePlaces = List<Place> where it.size <= 2
type Sent = right | wrong_count | wrong_total

type Step =
  | act(Action)
  | withdraw
  | take_for(Run)
  | reject(Run, Place, MorePlaces)
  | settle(Run, Sent)

type Steps = List<Step> where it.size <= 10

// Returns the count and the total of the payments that are rejected, or of those that aren't.
fn Model.figures(self, is_rejected: Bool) -> (Int, Int?) {
  var count = 0, total: i128 = 0
  for i, drawn in @kept() {
    if @reasons.has(i + 1) == is_rejected {
      count += 1
      total += drawn.cents()
    }
  }

  (count, Int.of(total))
}

// Returns the code that a step after the edits is refused with, or none if it's taken.
fn Model.advance(edit self, step: Step, reasons: [(Int, Str)]) -> Text? {
  var next = copy self
  match step {
    :withdraw if @state is "open" | "sealed" => next.state = "withdrawn"
    :take_for(run) if @state == "sealed" => next = Model {
      ..next,
      state: "taken",
      reference: run.name,
    }
    :take_for(run) if @is_taken_for(run) => {}
    :reject(run, _, _) if @is_taken_for(run) => {
      for (position, reason) in reasons {
        if position > @kept().size { return "no_such_position" }
        if not next.reasons.has(position) { next.reasons[position] = reason }
      }

      if next.figures(true).1 is none or next.figures(false).1 is none { return "total_too_large" }
    }
    :settle(run, sent) if @is_taken_for(run) => {
      if sent != :right { return "totals_differ" }
      next.state = "settled"
    }
    else => return @state
  }

  self = next
  none
}

fn Model.is_taken_for(self, run: Run) -> Bool { @state == "taken" and @reference == some(run.name) }

// ## Comparing the service with it

fn expect_steps_shown(model: Model, bank: TestClient, batch: Str) {
  (shown, (count, total)) = (bank.get(batch), model.figures(true))
  expect shown.text_at("state") == model.state
    and shown.json_at("reference") == json.encode(model.reference)
  expect shown.int_at("rejected_count") == count
    and some(shown.int_at("rejected_total_cents")) == total

  var listed = List<Text>(), position = 0
  for i, place in model.places {
    drawn = place else continue
    position += 1
    if model.reasons.get(position) is some(reason) {
      listed.push(rejected_as(position, i + 1, drawn.sent(), reason))
    }
  }

  expect pages(bank, "{batch}/rejections", "limit=2").flat_map(page => page) == listed
}

fn expect_shown(model: Model, admin: TestClient, bank: TestClient, batch: Str) {
  (kept, total) = (model.kept(), model.total() else panic("the model keeps its total in range"))
  expect count_and_total(bank, batch) == (kept.size, total)
  expect_steps_shown(model, bank, batch)

  var listed = List<Text>()
  for i, place in model.places {
    if place is some(drawn) { listed.push(listed_as(i + 1, drawn.sent())) }
  }

  expect pages(admin, "{batch}/payments", "limit=4").flat_map(page => page) == listed

  (download, shown) = (bank.get("{batch}/file"), bank.get("{batch}/report"))
  hash = shown.text_at("report.sha256")
  if model.state == "withdrawn" {
    expect refusal(download) == (409, "withdrawn")
  } else {
    expect records(bank, batch) == kept.map(paid => "{paid.payee()} {paid.cents()} {paid.date()}")
    expect download.header("etag") == "\"{hash}\""
      and codec.hex(sha256.sha256(download.bytes())) == hash
    expect shown.int_at("report.size_bytes") == download.bytes().size
  }

  expect shown.text_at("state") == model.state
  expect shown.int_at("report.decoded_total_cents") == total
  expect shown.json_at("is_sealed") == "{model.is_sealed}"
  expect bank.get(batch).json_at("sealed_sha256")
    == if model.is_sealed { json.quote(hash) } else { "null" }
}

// Takes a step after the edits, in both the service and the model.
fn compare_step(
  edit model: Model,
  step: Step,
  turn: Int,
  admin: TestClient,
  bank: TestClient,
  batch: Str,
) {
  positions: List<Int> = if step is :reject(_, first, more) {
    ([first] + more).map(place => place)
  } else {
    []
  }

  words = List.filled_by(positions.size, i => "reason {turn}.{i}")
  reasons = List.filled_by(positions.size, i => (positions[i], words[i][..]))
  reply = match step {
    :take_for(run) => take_batch(bank, batch, current_hash(bank, batch), run.name)
    :reject(run, _, _) => reject(bank, batch, reasons, run.name)
    :settle(run, sent) => {
      (count, total) = model.figures(false)
      cents = total else panic("the model keeps what remains in range")
      settle(
        bank,
        batch,
        count + if sent == :wrong_count { 1 } else { 0 },
        if sent == :wrong_total { cents ^ 1 } else { cents },
        run.name,
      )
    }
    else => withdraw(admin, batch)
  }

  match model.advance(step, reasons) {
    some(code) => expect refusal(reply) == (409, code)
    none => expect reply.status() == 200 and reply.body == bank.get(batch).body
  }
}

fn compare_with_model(actions: [Action], steps: [Step] = []) {
  with_bank((admin, bank) => {
    batch = add_batch(admin, "/partners/1")
    var model = Model {}

    // This one has the same numbers, and no action may reach it.
    other = add_batch(admin, "/partners/1")
    _ = add_payments(admin, other, [payment("Cy", 1), payment("Di", 2)])

    for turn, step in actions.map(action => Step.act(action)) + steps {
      :act(action) = step else {
        compare_step(edit model, step, turn, admin, bank, batch)
        expect_shown(model, admin, bank, batch)
        continue
      }

      reply = match action {
        :add(first, more) => add_payments(admin, batch, ([first] + more).map(drawn => drawn.sent()))
        :correct(number, drawn) => admin.put("{batch}/payments/{number}", drawn.sent())
        :remove(number) => admin.delete("{batch}/payments/{number}")
        :seal => seal(admin, batch, current_hash(admin, batch))
        :rename(to_ann) => {
          count = model.rename(to_ann)
          expect rename(admin, payee_named(not to_ann), payee_named(to_ann)).body
            == if count == 0 { renamed(0, []) } else { renamed(count, [1]) }
          expect_shown(model, admin, bank, batch)
          continue
        }
        :restart => {
          kill()
          start([])
          continue
        }
      }

      expect reply.status() == model.apply(action)
      expect_shown(model, admin, bank, batch)
    }

    expect_shown(model, admin, bank, batch)
    expect records(bank, other) == ["Cy 1 2027-03-01", "Di 2 2027-03-01"]
    expect_steps_shown(Model {}, bank, other)
  })
}

// ## The tests

test "after any edits, a partner is shown what a plain list holds" (actions: Actions) {
  set_time_limit(5m)
  compare_with_model(actions)
}

// A quick run draws few actions, and they may find no payment to correct or remove.
test "after any edits to a batch of three payments, a partner is shown what a plain list holds" (
  actions: Actions,
) {
  set_time_limit(5m)
  opening: Action = :add(Drawn { amount: :most, day: :last, is_ann: true }, [
    Drawn { amount: :least, day: :first, is_ann: false },
    Drawn { amount: :small, day: :middle, is_ann: true },
  ])
  compare_with_model([opening] + actions)
}

// Its amounts can overflow either total, and a removal sets its positions apart from its numbers.
fn uneven_batch() -> List<Action> {
  paid = [Amount.small, :most, :least, :small].map(amount => Drawn {
    amount,
    day: :middle,
    is_ann: true,
  })

  [:add(paid[0], []), :add(paid[1], [paid[2], paid[3]]), :remove(1)]
}

test "after any steps from an open, a sealed or a taken batch, a partner is shown what a plain list holds" (
  steps: Steps,
) {
  set_time_limit(5m)
  opening: List<Step> = [:act(:seal), :take_for(:first)]
  compare_with_model(uneven_batch(), opening[..each(0..=2)] + steps)
}

// Drawn steps seldom get as far as a second rejection.
test "after any two rejections and a settlement, a partner is shown what a plain list holds" {
  set_time_limit(5m)
  compare_with_model(uneven_batch() + [Action.seal], [
    :take_for(:first),
    :reject(:first, each(1..=3), []),
    :reject(:first, each(1..=3), [2]),
    :settle(:first, :right),
  ])
}
