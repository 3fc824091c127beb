// A partner rejects some of a taken batch's payments, and settles the rest.
import codec
import sha256
import tasks
import server/scenarios { Reply, kill, start }
import /src/main
import ./other_program { at_each_stage, is_saved, race, tamper }
import ./requests {
  count_and_total, current_hash, expect_edits_refused, expect_replayed, pages, payment, refusal,
  reject, rejected_as, rejected_figures, settle, take_batch, withdraw,
}
import ./set_up { add_batch_in, with_bank, with_batch }

with main

// ## Rejecting

test "a payment is rejected by its place in the file, counts once and keeps its first reason" {
  with_batch(:sealed, :ann_cy_and_di, (admin, bank, batch, hash) => {
    expect refusal(reject(bank, batch, [(9, "closed")])) == (409, "sealed")
    expect pages(bank, "{batch}/rejections") == [[]]
    _ = take_batch(bank, batch, hash)

    expect refusal(reject(bank, batch, [(3, "closed"), (4, "closed")])) == (409, "no_such_position")
    expect refusal(reject(bank, batch, [(Int.max_value(), "closed")])) == (409, "no_such_position")
    for position in [1, 4] {
      expect refusal(reject(bank, batch, [(position, "closed")], "run-2")) == (409, "taken")
    }

    expect reject(admin, batch, [(1, "closed")]).status() == 403
    expect rejected_figures(bank.get(batch)) == (0, 0) and pages(bank, "{batch}/rejections") == [[]]

    expect rejected_figures(reject(bank, batch, [(3, "closed"), (2, "no mandate"), (3, "again")]))
      == (2, 700)
    again = reject(bank, batch, [(2, "other")])
    expect again.status() == 200 and rejected_figures(again) == (2, 700)
    expect take_batch(bank, batch, hash).body == again.body

    cy = rejected_as(2, 3, payment("Cy", -200), "no mandate")
    di = rejected_as(3, 4, payment("Di", 900), "closed")
    expect pages(bank, "{batch}/rejections") == [[cy, di]]
    expect pages(admin, "{batch}/rejections", "limit=1") == [[cy], [di]]
    expect count_and_total(bank, batch) == (3, 1200) and current_hash(bank, batch) == hash
  })
}

test "a bad rejection gets 400 whatever the batch's state, and a missing batch gets 404" {
  with_batch(:sealed, :ann_cy_and_di, (_, bank, batch, hash) => {
    if each(false, true) { _ = take_batch(bank, batch, hash) }
    bad_ones: List<(Int, Str)> = [
      (0, "x"),
      (-1, "x"),
      (1, ""),
      (1, "x".repeat(101)),
      (1, "a\u{0}b"),
    ]
    for bad in bad_ones {
      expect reject(bank, batch, [(1, "closed"), bad]).status() == 400
    }

    for size in [0, 1_001] {
      expect reject(bank, batch, List.filled(size, (1, "x"))).status() == 400
    }

    expect reject(bank, batch, [(1, "closed")], "").status() == 400
    expect reject(bank, "{batch}9", [(1, "closed")]).status() == 404
    expect bank.get("{batch}9/rejections").status() == 404
    expect rejected_figures(bank.get(batch)) == (0, 0)
  })
}

test "a rejection is refused if the rejected or the remaining total wouldn't fit" {
  with_batch(:taken, :amounts([Int.max_value(), -Int.max_value(), 5]), (_, bank, batch, _) => {
    expect refusal(reject(bank, batch, [(1, "x"), (3, "x")])) == (409, "total_too_large")
    expect refusal(reject(bank, batch, [(2, "x")])) == (409, "total_too_large")
    expect refusal(reject(bank, batch, [(2, "x"), (4, "x")])) == (409, "no_such_position")
    expect pages(bank, "{batch}/rejections") == [[]]
    expect rejected_figures(reject(bank, batch, [(1, "x"), (2, "x")])) == (2, 0)
  })
}

// ## Settling

test "a batch settles at just what wasn't rejected, and is then final" {
  with_batch(:sealed, :ann_cy_and_di, (admin, bank, batch, hash) => {
    (report, retrying) =
      (bank.get("{batch}/report").json_at("report"), bank.with_header("idempotency-key", "k"))
    expect refusal(settle(bank, batch, 3, 1200)) == (409, "sealed")
    _ = take_batch(retrying, batch, hash)
    _ = reject(bank, batch, [(3, "closed"), (2, "no mandate")])
    rejected = pages(bank, "{batch}/rejections")

    for (count, cents) in [(3, 1200), (1, 501), (2, 500), (Int.min_value(), Int.max_value())] {
      expect refusal(settle(bank, batch, count, cents)) == (409, "totals_differ")
    }

    for cents in [500, 501] {
      expect refusal(settle(bank, batch, 1, cents, "run-2")) == (409, "taken")
    }

    expect settle(admin, batch, 1, 500).status() == 403
    expect settle(bank, batch, 1, 500, "").status() == 400
    expect settle(bank, "{batch}9", 1, 500).status() == 404

    settled = settle(bank, batch, 1, 500)
    expect settled.status() == 200 and settled.text_at("state") == "settled"
    for _ in 0..2 {
      replies: List<Reply> = [
        take_batch(retrying, batch, hash),
        take_batch(bank, batch, hash, "run-2"),
        reject(bank, batch, [(1, "late")]),
        settle(bank, batch, 1, 500),
        withdraw(admin, batch),
      ]
      for reply in replies { expect refusal(reply) == (409, "settled") }
      expect_edits_refused(admin, batch, "sealed")

      expect bank.get(batch).body == settled.body and count_and_total(bank, batch) == (3, 1200)
      expect pages(bank, "{batch}/rejections") == rejected
      expect bank.get("{batch}/report").json_at("report") == report
      expect codec.hex(sha256.sha256(bank.get("{batch}/file").bytes())) == hash
      kill()
      start([])
    }
  })
}

test "a batch settles when its largest amounts are rejected and cancel" {
  with_batch(:taken, :amounts([Int.max_value(), -Int.max_value(), 5]), (_, bank, batch, _) => {
    _ = reject(bank, batch, [(1, "x"), (2, "x")])
    expect settle(bank, batch, 1, 5).text_at("state") == "settled"
  })
}

test "a batch that's empty or wholly rejected settles at nothing" {
  amounts: List<Int> = if each(false, true) { [5] } else { [] }
  with_batch(:taken, :amounts(amounts), (_, bank, batch, _) => {
    expect reject(bank, batch, [(1, "x")]).status() == if amounts.is_empty() { 409 } else { 200 }
    expect settle(bank, batch, 0, 0).text_at("state") == "settled"
  })
}

test "a settlement is replayed under its idempotency key" {
  with_batch(:taken, :ann_and_bo, (_, bank, batch, _) => {
    expect_replayed(bank, "settled", client => settle(client, batch, 2, 1200))
  })
}

// ## At once

test "rejections that overlap and come at once count each payment once" {
  with_batch(:taken, :amounts([1, 10, 100, 1_000]), (_, bank, batch, _) => {
    statuses = simulate(only: [], () => tasks.map_index(3, i => {
      reject(bank, batch, [(i + 1, "x"), (i + 2, "x"), (1, "x")]).status()
    }))

    expect statuses == [200, 200, 200] and rejected_figures(bank.get(batch)) == (4, 1_111)
    expect bank.get("{batch}/rejections").int_at("items.size") == 4
  })
}

test "of a settlement and a rejection at once, only one is saved" {
  with_batch(:taken, :amounts([5, 7]), (_, bank, batch, _) => {
    replies = simulate(only: [], () => tasks.map_index(2, i => match i {
      0 => settle(bank, batch, 2, 12)
      else => reject(bank, batch, [(1, "closed")])
    }))

    shown = bank.get(batch)
    if replies[0].status() == 200 {
      expect refusal(replies[1]) == (409, "settled") and rejected_figures(shown) == (0, 0)
    } else {
      expect refusal(replies[0]) == (409, "totals_differ") and rejected_figures(shown) == (1, 5)
      expect shown.text_at("state") == "taken"
    }
  })
}

test "of a settlement and another program's rejection at once, only one is saved" {
  set_time_limit(2m)
  with_bank((admin, bank) => at_each_stage(id => {
    (batch, _) = add_batch_in(admin, bank, :open, :amounts([5]))
    tamper("update batch set is_sealed = true, reference = 'run-1' where id = {id}")
    (reply, is_rejected) = race(
      id,
      () => settle(bank, batch, 1, 5),
      () => is_saved("""
        with added as (insert into rejection values (1, {id}, 1, 1, 'Ann', 5, '2027-03-01', 'x'))
        update batch set rejected_count = 1, rejected_total_cents = 5 where id = {id}
        """),
    )

    is_settled = reply.status() == 200
    expect is_settled or refusal(reply) == (409, "totals_differ")
    expect is_settled != is_rejected
    is_settled
  }))
}
