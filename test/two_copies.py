#!/usr/bin/env python3
"""Edits batches through one copy of the server, and fetches them through another."""
import hashlib
from concurrent.futures import ThreadPoolExecutor

from service import PASSWORD, decode, servers


def payment(payee, amount_cents=5, value_date="2027-03-01"):
    return {"payee": payee, "amount_cents": amount_cents, "value_date": value_date}


def new_batch(server, payments):
    batch_id = server.call(admin, "POST", "/partners/1/batches", {"name": "March"}, 201)["id"]
    batch = f"/partners/1/batches/{batch_id}"
    server.call(admin, "POST", f"{batch}/payments", {"payments": payments}, 201)
    return batch


def records(server, batch):
    _, total, payments = decode(server.call(key, "GET", f"{batch}/file"))
    assert total == sum(each["amount_cents"] for each in payments)
    return payments


def current_hash(server, batch):
    return server.call(key, "GET", f"{batch}/report")["report"]["sha256"]


def each_edit_ends_the_other_copys_entry(editor, reader):
    batch = new_batch(editor, [payment("Ann")])
    assert records(reader, batch) == [payment("Ann")]

    # The first two keep the count and the total, so only the batch's version shows them.
    bo, later, cy = payment("Bo"), payment("Bo", 5, "2027-03-02"), payment("Cy", -7)
    for method, path, body, status, expected in [
        ("PUT", "payments/1", bo, 204, [bo]),
        ("PUT", "payments/1", later, 204, [later]),
        ("POST", "payments", {"payments": [cy]}, 201, [later, cy]),
        ("DELETE", "payments/1", None, 204, [cy]),
    ]:
        stale = current_hash(reader, batch)
        polling = {"if-none-match": f'"{stale}"'}
        reader.call(key, "GET", f"{batch}/file", expect=304, headers=polling)

        editor.call(admin, method, f"{batch}/{path}", body, status)
        file = reader.call(key, "GET", f"{batch}/file", headers=polling)
        assert decode(file)[2] == expected
        assert current_hash(reader, batch) == hashlib.sha256(file).hexdigest()
        refused = reader.call(admin, "POST", f"{batch}/seal", {"sha256": stale}, 409)
        assert refused["code"] == "file_changed"

    editor.call(admin, "POST", f"{batch}/seal", {"sha256": current_hash(reader, batch)})
    assert reader.call(key, "GET", f"{batch}/report")["is_sealed"]
    assert reader.call(admin, "PUT", f"{batch}/payments/2", bo, 409)["code"] == "sealed"


def edits_at_once_are_all_kept_and_seen(copies):
    operators, turns = 4, 20
    batch = new_batch(copies[0], [payment("Ann")] * operators)

    def work(operator):
        for turn in range(turns):
            editor, reader = copies[(operator + turn) % 2], copies[(operator + turn + 1) % 2]
            added, corrected = payment(f"Added {operator} {turn}", turn), payment(f"Ann {turn}")
            editor.call(admin, "POST", f"{batch}/payments", {"payments": [added]}, 201)
            assert added in records(reader, batch)
            editor.call(admin, "PUT", f"{batch}/payments/{operator + 1}", corrected, 204)
            assert records(reader, batch)[operator] == corrected

    with ThreadPoolExecutor(operators) as pool:
        list(pool.map(work, range(operators)))

    final = records(copies[0], batch)
    assert final == records(copies[1], batch)
    assert final[:operators] == [payment(f"Ann {turns - 1}")] * operators
    for operator in range(operators):
        own = [each for each in final if each["payee"].startswith(f"Added {operator} ")]
        assert own == [payment(f"Added {operator} {turn}", turn) for turn in range(turns)]


def a_seal_or_a_correction_wins(sealer, editor):
    batch = new_batch(sealer, [payment("Ann")])
    reviewed = {"sha256": current_hash(editor, batch)}
    with ThreadPoolExecutor(2) as pool:
        seal = pool.submit(sealer.send, admin, "POST", f"{batch}/seal", reviewed)
        correction = pool.submit(editor.send, admin, "PUT", f"{batch}/payments/1", payment("Bo"))

    left = {(200, 409): payment("Ann"), (409, 204): payment("Bo")}
    expected = left[seal.result()[0], correction.result()[0]]
    assert records(sealer, batch) == records(editor, batch) == [expected]


def sealed_batch(server, payments):
    batch = new_batch(server, payments)
    sha256 = current_hash(server, batch)
    server.call(admin, "POST", f"{batch}/seal", {"sha256": sha256})
    return batch, sha256


def one_take_or_the_withdrawal_wins(copies, turn):
    batch, sha256 = sealed_batch(copies[0], [payment("Ann")])
    references = ["run-1", "run-2", "run-3", "run-4"]
    references.insert(turn % 5, None)

    def ask(i):
        if references[i] is None:
            return copies[i % 2].send(admin, "POST", f"{batch}/withdraw")
        taking = {"sha256": sha256, "reference": references[i]}
        return copies[i % 2].send(key, "POST", f"{batch}/take", taking)

    with ThreadPoolExecutor(5) as pool:
        replies = list(pool.map(ask, range(5)))

    (winner,) = [i for i, (status, _) in enumerate(replies) if status == 200]
    state = "taken" if references[winner] else "withdrawn"
    refusals = [(status, body["code"]) for status, body in replies if status != 200]
    assert refusals == [(409, state)] * 4
    for server in copies:
        shown = server.call(key, "GET", batch)
        assert (shown["state"], shown["reference"]) == (state, references[winner])


def a_withdrawal_ends_the_other_copys_file(withdrawer, reader):
    batch, sha256 = sealed_batch(withdrawer, [payment("Ann")])
    assert records(reader, batch) == [payment("Ann")]
    withdrawer.call(admin, "POST", f"{batch}/withdraw")
    for headers in [None, {"if-none-match": f'"{sha256}"'}]:
        refused = reader.call(key, "GET", f"{batch}/file", expect=409, headers=headers)
        assert refused["code"] == "withdrawn"
    assert "file" not in reader.call(key, "GET", f"{batch}/export")


def a_settlement_or_a_rejection_wins(settler, rejecter):
    batch, sha256 = sealed_batch(settler, [payment("Ann")])
    settler.call(key, "POST", f"{batch}/take", {"sha256": sha256, "reference": "run-1"})
    paid = {"reference": "run-1", "paid_count": 1, "paid_total_cents": 5}
    named = {"reference": "run-1", "rejections": [{"position": 1, "reason": "closed"}]}
    with ThreadPoolExecutor(2) as pool:
        settlement = pool.submit(settler.send, key, "POST", f"{batch}/settle", paid)
        rejection = pool.submit(rejecter.send, key, "POST", f"{batch}/rejections", named)

    left = {(200, 409): ("settled", 0), (409, 200): ("taken", 1)}
    shown = settler.call(key, "GET", batch)
    expected = left[settlement.result()[0], rejection.result()[0]]
    assert (shown["state"], shown["rejected_count"]) == expected


def a_retry_at_the_other_copy_adds_nothing(copies):
    batch = new_batch(copies[0], [payment("Ann")])
    for server in copies:
        body, retry = {"payments": [payment("Bo")]}, {"idempotency-key": "k"}
        assert server.call(admin, "POST", f"{batch}/payments", body, 201, retry)["last_number"] == 2
    assert records(copies[0], batch) == [payment("Ann"), payment("Bo")]


def id_of(batch):
    return int(batch.split("/")[-1])


def rename(server, old_payee, new_payee):
    sent = {"old_payee": old_payee, "new_payee": new_payee}
    return server.call(admin, "POST", "/partners/1/rename-payee", sent)


def one_rename_gets_every_payment(copies, turn):
    ann, names = f"Ann of turn {turn}", ["X", "Y"]
    a = new_batch(copies[0], [payment(ann, 500), payment("Bo", 700), payment(ann, -200)])
    b = new_batch(copies[0], [payment("Bo", 100)])
    c = new_batch(copies[0], [payment(ann, 900), payment(ann.lower(), 1)])
    hashes = [[current_hash(server, batch) for batch in (a, b, c)] for server in copies]

    with ThreadPoolExecutor(2) as pool:
        replies = list(pool.map(lambda i: rename(copies[i], ann, names[i]), range(2)))

    winner = replies.index({"payment_count": 3, "batch_ids": [id_of(a), id_of(c)]})
    assert replies[1 - winner] == {"payment_count": 0, "batch_ids": []}
    name = names[winner]
    for server, (_, b_hash, _) in zip(copies, hashes):
        assert records(server, a) == [payment(name, 500), payment("Bo", 700), payment(name, -200)]
        assert records(server, c) == [payment(name, 900), payment(ann.lower(), 1)]
        server.call(key, "GET", f"{b}/file", expect=304, headers={"if-none-match": f'"{b_hash}"'})


def a_seal_or_a_rename_wins(sealer, renamer, turn):
    di = f"Di of turn {turn}"
    raced, other = new_batch(sealer, [payment(di)]), new_batch(sealer, [payment(di)])
    reviewed = {"sha256": current_hash(renamer, raced)}
    with ThreadPoolExecutor(2) as pool:
        seal = pool.submit(sealer.send, admin, "POST", f"{raced}/seal", reviewed)
        renaming = pool.submit(rename, renamer, di, "Z")

    payee, changed = {200: (di, [other]), 409: ("Z", [raced, other])}[seal.result()[0]]
    ids = [id_of(batch) for batch in changed]
    assert renaming.result() == {"payment_count": len(ids), "batch_ids": ids}
    assert records(sealer, raced) == [payment(payee)] and records(sealer, other) == [payment("Z")]


with servers(2) as (first, second):
    second.log_in()
    admin = first.log_in()
    first.call(admin, "POST", "/partners", {"name": "Bank"}, 201)
    issued = first.call(admin, "POST", "/partners/1/keys", {"label": "a", "password": PASSWORD}, 201)
    key = issued["key"]

    each_edit_ends_the_other_copys_entry(first, second)
    each_edit_ends_the_other_copys_entry(second, first)
    edits_at_once_are_all_kept_and_seen([first, second])
    for _ in range(30):
        a_seal_or_a_correction_wins(first, second)
    a_retry_at_the_other_copy_adds_nothing([first, second])
    for turn in range(30):
        one_take_or_the_withdrawal_wins([first, second], turn)
        a_settlement_or_a_rejection_wins(first, second)
        one_rename_gets_every_payment([first, second], turn)
        a_seal_or_a_rename_wins(first, second, turn)
    a_withdrawal_ends_the_other_copys_file(first, second)

    first.call(admin, "DELETE", f"/partners/1/keys/{issued['id']}", expect=204)
    second.call(key, "GET", "/partners/1/batches/1/file", expect=401)
