#!/usr/bin/env python3
"""Renames all of a full batch through the built server, and then a payee of many batches."""
import time

from service import decode, servers

MAX_PAYMENTS, MAX_PER_REQUEST, MANY_BATCHES = 100_000, 1_000, 500


def payment(payee, amount_cents):
    return {"payee": payee, "amount_cents": amount_cents, "value_date": "2027-03-01"}


def new_batch(payments):
    batch_id = server.call(admin, "POST", "/partners/1/batches", {"name": "March"}, 201)["id"]
    for i in range(0, len(payments), MAX_PER_REQUEST):
        sent = {"payments": payments[i : i + MAX_PER_REQUEST]}
        server.call(admin, "POST", f"/partners/1/batches/{batch_id}/payments", sent, 201)
    return batch_id


def fetch(batch_id, part):
    return server.call(admin, "GET", f"/partners/1/batches/{batch_id}/{part}")


def rename(old_payee, new_payee):
    start, sent = time.monotonic(), {"old_payee": old_payee, "new_payee": new_payee}
    reply = server.call(admin, "POST", "/partners/1/rename-payee", sent)
    print(f"rename {old_payee}: {time.monotonic() - start:.2f} s", flush=True)
    return reply


with servers(1) as (server,):
    admin = server.log_in()
    server.call(admin, "POST", "/partners", {"name": "Bank"}, 201)
    small = [new_batch([payment("Ann", 500), payment("Bo", 700)]) for _ in range(MANY_BATCHES)]
    amounts, longest = range(MAX_PAYMENTS), "x" * 100
    full = new_batch([payment("Cy", amount) for amount in amounts])
    assert fetch(full, "report")["report"]["passed"]  # The file is now cached.

    assert rename("Cy", longest) == {"payment_count": MAX_PAYMENTS, "batch_ids": [full]}
    report = fetch(full, "report")["report"]
    assert report["passed"]
    assert (report["stored_count"], report["stored_total_cents"]) == (MAX_PAYMENTS, sum(amounts))
    renamed = [payment(longest, amount) for amount in amounts]
    assert decode(fetch(full, "file")) == (full, sum(amounts), renamed)

    assert rename("Ann", "Di") == {"payment_count": MANY_BATCHES, "batch_ids": small}
    for batch_id in small:
        assert decode(fetch(batch_id, "file"))[2] == [payment("Di", 500), payment("Bo", 700)]
