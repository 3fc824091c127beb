// A partner takes a sealed batch, unless an operator has withdrawn it.
import codec
import error
import sha256
import tasks
import /src/states { State }
import /src/main
import ./other_program {
  at_each_stage, damage, is_saved, race, rename_payees_beside_temporary_batch,
}
import ./requests {
  add_batch, add_operator, add_partner, expect_edits_refused, expect_replayed, issue_key, pages,
  refusal, seal, take_batch, withdraw,
}
import ./set_up { add_batch_in, with_bank, with_batch }

with main

// ## Taking

test "only its own partner takes a batch, once it's sealed, and under one reference" {
  with_batch(:open, :ann_cy_and_di, (admin, bank, batch, hash) => {
    (second, _) = issue_key(admin, "/partners/1", "second")
    (other, _) = issue_key(admin, add_partner(admin, "Other"), "other")
    for sent in [hash, "wrong"] {
      expect refusal(take_batch(bank, batch, sent)) == (409, "open")
    }

    sealed = seal(admin, batch, hash)
    expect sealed.text_at("state") == "sealed" and sealed.json_at("reference") == "null"
    expect sealed.int_at("rejected_count") == 0 and sealed.int_at("rejected_total_cents") == 0
    expect take_batch(admin, batch, hash).status() == 403
    expect take_batch(other, batch, hash).status() == 404
    expect take_batch(other, "/partners/2/batches/1", hash).status() == 404
    expect refusal(take_batch(bank, batch, "0".repeat(64))) == (409, "file_changed")
    expect bank.get(batch).body == sealed.body

    taken = take_batch(bank, batch, hash)
    expect taken.status() == 200
    expect taken.body
      == sealed.body.replace(`"sealed","reference":null`, `"taken","reference":"run-1"`)
    expect take_batch(second, batch, hash).body == taken.body
    expect refusal(take_batch(bank, batch, "wrong")) == (409, "file_changed")

    for reference in ["run-2", "RUN-1", "run-1 "] {
      for sent in [hash, "wrong"] {
        expect refusal(take_batch(bank, batch, sent, reference)) == (409, "taken")
      }
    }

    expect refusal(withdraw(admin, batch)) == (409, "taken")
    expect_edits_refused(admin, batch, "sealed")
    expect bank.get(batch).body == taken.body
    expect codec.hex(sha256.sha256(bank.get("{batch}/file").bytes())) == hash
  })
}

test "a bad reference gets 400 whatever the batch's state, and a good one counts characters" {
  with_batch(:sealed, :ann_cy_and_di, (admin, bank, batch, hash) => {
    withdrawn = add_batch(admin, "/partners/1")
    _ = withdraw(admin, withdrawn)
    for bad in ["", "x".repeat(101), "a\u{0}b"] {
      for path in [batch, withdrawn] { expect take_batch(bank, path, hash, bad).status() == 400 }
    }

    expect take_batch(bank, "{batch}9", hash).status() == 404
    expect refusal(take_batch(bank, withdrawn, hash)) == (409, "withdrawn")
    expect take_batch(bank, batch, hash, "😀".repeat(100)).text_at("reference") == "😀".repeat(100)
  })
}

// ## Withdrawing

test "a withdrawn batch's file isn't offered, even from the cache, and the rest can be read" {
  with_batch(:sealed, :ann_cy_and_di, (admin, bank, batch, hash) => {
    polling = bank.with_header("if-none-match", bank.get("{batch}/file").header("etag"))
    (report, listed) =
      (bank.get("{batch}/report").json_at("report"), pages(admin, "{batch}/payments"))
    expect withdraw(bank, batch).status() == 401

    withdrawn = withdraw(admin, batch)
    expect withdrawn.status() == 200 and withdrawn.text_at("state") == "withdrawn"
    expect withdrawn.json_at("is_sealed") == "true" and withdrawn.text_at("sealed_sha256") == hash

    for client in [polling, bank, admin] {
      expect refusal(client.get("{batch}/file")) == (409, "withdrawn")
      both = client.get("{batch}/export")
      expect both.text_at("state") == "withdrawn" and not both.contains(`"file"`)
      expect both.json_at("report.passed") == "true" and both.json_at("report") == report
    }

    expect_edits_refused(admin, batch, "withdrawn")
    expect refusal(withdraw(admin, batch)) == (409, "withdrawn")
    expect bank.get("{batch}/report").json_at("report") == report
    expect pages(admin, "{batch}/payments") == listed
  })
}

test "an open batch can be withdrawn, even if it fails its check, and is then final" {
  with_batch(:open, :ann_cy_and_di, (admin, _, batch, _) => {
    if each(false, true) { damage("update payment set amount_cents = 6") }
    expect withdraw(admin, "{batch}9").status() == 404

    withdrawn = withdraw(add_operator(admin, "ann"), batch)
    expect withdrawn.text_at("state") == "withdrawn" and withdrawn.json_at("is_sealed") == "false"
    expect_edits_refused(admin, batch, "withdrawn")
    expect refusal(admin.get("{batch}/file")) == (409, "withdrawn")
    expect not is_saved("update payment set payee = 'Eve'")
    expect rename_payees_beside_temporary_batch() fails error.Error { status: 500, .. }
  })
}

test "a withdrawal is replayed under its idempotency key" {
  with_batch(each(State.open, :sealed), :ann_and_bo, (admin, _, batch, _) => {
    expect_replayed(admin, "withdrawn", client => withdraw(client, batch))
  })
}

// ## At once

test "of two takes and a withdrawal at once, just one is saved" {
  with_batch(:sealed, :ann_cy_and_di, (admin, bank, batch, hash) => {
    replies = simulate(only: [], () => tasks.map_index(3, i => match i {
      0 => withdraw(admin, batch)
      else => take_batch(bank, batch, hash, "run-{i}")
    }))

    winner = replies.find_where(reply => reply.status() == 200) else panic("none was saved")
    (shown, state) = (bank.get(batch), if winner == 0 { "withdrawn" } else { "taken" })
    expect shown.body == replies[winner].body and shown.text_at("state") == state
    expect shown.json_at("reference") == if winner == 0 { "null" } else { "\"run-{winner}\"" }
    for i, reply in replies {
      if i != winner { expect refusal(reply) == (409, state) }
    }
  })
}

test "of a take or a withdrawal and another program's take at once, just one is saved" {
  set_time_limit(2m)
  withdraws = each(false, true)
  with_bank((admin, bank) => at_each_stage(id => {
    (batch, hash) = add_batch_in(admin, bank, :sealed, :amounts([]))
    (reply, _) = race(
      id,
      () => if withdraws { withdraw(admin, batch) } else { take_batch(bank, batch, hash) },
      () => is_saved("update batch set reference = 'other' where id = {id} and not is_withdrawn"),
    )

    is_first = reply.status() == 200
    expect is_first or refusal(reply) == (409, "taken")
    expect (bank.get(batch).json_at("reference") == `"other"`) != is_first
    is_first
  }))
}
