#!/usr/bin/env python3
"""Edits batches through one copy of the server, and fetches them through another.

Each case is given the same partner, as it's reached through each copy.
"""
import hashlib
from concurrent.futures import ThreadPoolExecutor

from service import add_partner, decode, payment, renamed, servers


def each_edit_ends_the_other_copys_entry(editor, reader):
    batch = editor.new_batch([payment("Ann")])
    assert reader.records(batch) == [payment("Ann")]

    # The first two keep the count and the total, so only the batch's version shows them.
    bo, later, cy = payment("Bo"), payment("Bo", 5, "2027-03-02"), payment("Cy", -7)
    for method, path, body, status, expected in [
        ("PUT", "payments/1", bo, 204, [bo]),
        ("PUT", "payments/1", later, 204, [later]),
        ("POST", "payments", {"payments": [cy]}, 201, [later, cy]),
        ("DELETE", "payments/1", None, 204, [cy]),
    ]:
        stale = reader.report(batch)["sha256"]
        polling = {"if-none-match": f'"{stale}"'}
        reader.bank.call("GET", f"{batch}/file", expect=304, headers=polling)

        editor.admin.call(method, f"{batch}/{path}", body, status)
        file = reader.bank.call("GET", f"{batch}/file", headers=polling)
        assert decode(file)[2] == expected
        assert reader.report(batch)["sha256"] == hashlib.sha256(file).hexdigest()
        refused = reader.admin.call("POST", f"{batch}/seal", {"sha256": stale}, 409)
        assert refused["code"] == "file_changed"

    editor.admin.call("POST", f"{batch}/seal", {"sha256": reader.report(batch)["sha256"]})
    assert reader.bank.call("GET", f"{batch}/report")["is_sealed"]
    assert reader.admin.call("PUT", f"{batch}/payments/2", bo, 409)["code"] == "sealed"


def edits_at_once_are_all_kept_and_seen(copies):
    operators, turns = 4, 20
    batch = copies[0].new_batch([payment("Ann")] * operators)

    def work(operator):
        for turn in range(turns):
            editor, reader = copies[(operator + turn) % 2], copies[(operator + turn + 1) % 2]
            added, corrected = payment(f"Added {operator} {turn}", turn), payment(f"Ann {turn}")
            editor.add_payments(batch, [added])
            assert added in reader.records(batch)
            editor.admin.call("PUT", f"{batch}/payments/{operator + 1}", corrected, 204)
            assert reader.records(batch)[operator] == corrected

    with ThreadPoolExecutor(operators) as pool:
        list(pool.map(work, range(operators)))

    final = copies[0].records(batch)
    assert final == copies[1].records(batch)
    assert final[:operators] == [payment(f"Ann {turns - 1}")] * operators
    for operator in range(operators):
        own = [each for each in final if each["payee"].startswith(f"Added {operator} ")]
        assert own == [payment(f"Added {operator} {turn}", turn) for turn in range(turns)]


def a_seal_or_a_correction_wins(sealer, editor):
    batch = sealer.new_batch([payment("Ann")])
    reviewed = {"sha256": editor.report(batch)["sha256"]}
    with ThreadPoolExecutor(2) as pool:
        seal = pool.submit(sealer.admin.send, "POST", f"{batch}/seal", reviewed)
        correction = pool.submit(editor.admin.send, "PUT", f"{batch}/payments/1", payment("Bo"))

    left = {(200, 409): payment("Ann"), (409, 204): payment("Bo")}
    expected = left[seal.result()[0], correction.result()[0]]
    assert sealer.records(batch) == editor.records(batch) == [expected]


def sealed_batch(copy, payments):
    batch = copy.new_batch(payments)
    sha256 = copy.report(batch)["sha256"]
    copy.admin.call("POST", f"{batch}/seal", {"sha256": sha256})
    return batch, sha256


def one_take_or_the_withdrawal_wins(copies, turn):
    batch, sha256 = sealed_batch(copies[0], [payment("Ann")])
    references = ["run-1", "run-2", "run-3", "run-4"]
    references.insert(turn % 5, None)

    def ask(i):
        if references[i] is None:
            return copies[i % 2].admin.send("POST", f"{batch}/withdraw")
        taking = {"sha256": sha256, "reference": references[i]}
        return copies[i % 2].bank.send("POST", f"{batch}/take", taking)

    with ThreadPoolExecutor(5) as pool:
        replies = list(pool.map(ask, range(5)))

    (winner,) = [i for i, (status, _) in enumerate(replies) if status == 200]
    state = "taken" if references[winner] else "withdrawn"
    refusals = [(status, body["code"]) for status, body in replies if status != 200]
    assert refusals == [(409, state)] * 4
    for copy in copies:
        shown = copy.bank.call("GET", batch)
        assert (shown["state"], shown["reference"]) == (state, references[winner])


def a_withdrawal_ends_the_other_copys_file(withdrawer, reader):
    batch, sha256 = sealed_batch(withdrawer, [payment("Ann")])
    assert reader.records(batch) == [payment("Ann")]
    withdrawer.admin.call("POST", f"{batch}/withdraw")
    for headers in [None, {"if-none-match": f'"{sha256}"'}]:
        refused = reader.bank.call("GET", f"{batch}/file", expect=409, headers=headers)
        assert refused["code"] == "withdrawn"
    assert "file" not in reader.bank.call("GET", f"{batch}/export")


def a_settlement_or_a_rejection_wins(settler, rejecter):
    batch, sha256 = sealed_batch(settler, [payment("Ann")])
    settler.bank.call("POST", f"{batch}/take", {"sha256": sha256, "reference": "run-1"})
    paid = {"reference": "run-1", "paid_count": 1, "paid_total_cents": 5}
    named = {"reference": "run-1", "rejections": [{"position": 1, "reason": "closed"}]}
    with ThreadPoolExecutor(2) as pool:
        settlement = pool.submit(settler.bank.send, "POST", f"{batch}/settle", paid)
        rejection = pool.submit(rejecter.bank.send, "POST", f"{batch}/rejections", named)

    left = {(200, 409): ("settled", 0), (409, 200): ("taken", 1)}
    shown = settler.bank.call("GET", batch)
    expected = left[settlement.result()[0], rejection.result()[0]]
    assert (shown["state"], shown["rejected_count"]) == expected


def a_retry_at_the_other_copy_adds_nothing(copies):
    batch = copies[0].new_batch([payment("Ann")])
    for copy in copies:
        added = copy.add_payments(batch, [payment("Bo")], headers={"idempotency-key": "k"})
        assert added["last_number"] == 2
    assert copies[0].records(batch) == [payment("Ann"), payment("Bo")]


def one_rename_gets_every_payment(copies, turn):
    ann, names = f"Ann of turn {turn}", ["X", "Y"]
    a = copies[0].new_batch([payment(ann, 500), payment("Bo", 700), payment(ann, -200)])
    b = copies[0].new_batch([payment("Bo", 100)])
    c = copies[0].new_batch([payment(ann, 900), payment(ann.lower(), 1)])
    hashes = [[copy.report(batch)["sha256"] for batch in (a, b, c)] for copy in copies]

    with ThreadPoolExecutor(2) as pool:
        replies = list(pool.map(lambda i: copies[i].rename(ann, names[i]), range(2)))

    winner = replies.index(renamed(3, [a, c]))
    assert replies[1 - winner] == renamed(0, [])
    name = names[winner]
    for copy, (_, b_hash, _) in zip(copies, hashes):
        assert copy.records(a) == [payment(name, 500), payment("Bo", 700), payment(name, -200)]
        assert copy.records(c) == [payment(name, 900), payment(ann.lower(), 1)]
        copy.bank.call("GET", f"{b}/file", expect=304, headers={"if-none-match": f'"{b_hash}"'})


def a_seal_or_a_rename_wins(sealer, renamer, turn):
    di = f"Di of turn {turn}"
    raced, other = sealer.new_batch([payment(di)]), sealer.new_batch([payment(di)])
    reviewed = {"sha256": renamer.report(raced)["sha256"]}
    with ThreadPoolExecutor(2) as pool:
        seal = pool.submit(sealer.admin.send, "POST", f"{raced}/seal", reviewed)
        renaming = pool.submit(renamer.rename, di, "Z")

    payee, changed = {200: (di, [other]), 409: ("Z", [raced, other])}[seal.result()[0]]
    assert renaming.result() == renamed(len(changed), changed)
    assert sealer.records(raced) == [payment(payee)] and sealer.records(other) == [payment("Z")]


def run(first, second):
    each_edit_ends_the_other_copys_entry(first, second)
    each_edit_ends_the_other_copys_entry(second, first)
    edits_at_once_are_all_kept_and_seen([first, second])
    for _ in range(30):
        a_seal_or_a_correction_wins(first, second)
    a_retry_at_the_other_copy_adds_nothing([first, second])
    for turn in range(30):
        one_take_or_the_withdrawal_wins([first, second], turn)
        a_settlement_or_a_rejection_wins(first, second)
        one_rename_gets_every_payment([first, second], turn)
        a_seal_or_a_rename_wins(first, second, turn)
    a_withdrawal_ends_the_other_copys_file(first, second)

    first.admin.call("DELETE", f"{first.path}/keys/{first.key['id']}", expect=204)
    second.bank.call("GET", f"{second.path}/batches/1/file", expect=401)


def main():
    with servers(2) as (one, other):
        partner = add_partner(one)
        run(partner, partner.through(other))


main()
