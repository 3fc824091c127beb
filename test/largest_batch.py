#!/usr/bin/env python3
"""Runs the largest allowed batch through the built server."""
import base64
import datetime
import hashlib
import random
import time
from concurrent.futures import ThreadPoolExecutor

from service import PASSWORD, decode, servers

MAX_PAYMENTS, MAX_PER_REQUEST = 100_000, 1_000


def timed(label, action):
    start = time.monotonic()
    result = action()
    print(f"{label}: {time.monotonic() - start:.2f} s", flush=True)
    return result


def largest_payments():
    """Each has the longest payee and a ten-byte amount. Pairs cancel, so the total stays in range."""
    rng = random.Random(1)
    payments = []
    for i in range(MAX_PAYMENTS):
        amount = -payments[-1]["amount_cents"] + 1 if i % 2 else -rng.randrange(2**62 + 1, 2**63)
        date = datetime.date.fromordinal(rng.randint(1, datetime.date.max.toordinal()))
        payee = f'é"{i}'.ljust(99, "x")
        payments.append({"payee": payee, "amount_cents": amount, "value_date": date.isoformat()})
    return payments


def run(server):
    call, admin = server.call, server.log_in()
    partner = f"/partners/{call(admin, 'POST', '/partners', {'name': 'Bank'}, 201)['id']}"
    key = call(admin, "POST", f"{partner}/keys", {"label": "bank", "password": PASSWORD}, 201)["key"]
    batch_id = call(admin, "POST", f"{partner}/batches", {"name": "Largest"}, 201)["id"]
    batch = f"{partner}/batches/{batch_id}"
    payments = largest_payments()

    def add(some, expect=201):
        return call(admin, "POST", f"{batch}/payments", {"payments": some}, expect)

    add(payments[: MAX_PER_REQUEST + 1], 400)
    starts = range(0, MAX_PAYMENTS, MAX_PER_REQUEST)
    timed("add", lambda: [add(payments[i : i + MAX_PER_REQUEST]) for i in starts])
    assert add(payments[:1], 409)["code"] == "batch_full"

    timed("first report", lambda: call(key, "GET", f"{batch}/report"))
    timed("cached report", lambda: call(key, "GET", f"{batch}/report"))
    timed("cached file", lambda: call(key, "GET", f"{batch}/file"))

    payments[0] = {"payee": "Ann", "amount_cents": -(2**63), "value_date": "0001-01-01"}
    timed("correction", lambda: call(admin, "PUT", f"{batch}/payments/1", payments[0], 204))

    with ThreadPoolExecutor(4) as pool:
        fetches = pool.map(lambda _: call(key, "GET", f"{batch}/export"), range(4))
        export, *others = timed("four exports at once", lambda: list(fetches))
    assert all(other == export for other in others)

    file, report = call(key, "GET", f"{batch}/file"), export["report"]
    total = sum(payment["amount_cents"] for payment in payments)
    assert decode(file) == (batch_id, total, payments)
    assert base64.b64decode(export["file"]) == file
    assert report["passed"] and report["decoded_total_cents"] == total
    assert report["sha256"] == hashlib.sha256(file).hexdigest()

    listed = timed("list", lambda: server.pages(admin, f"{batch}/payments"))
    assert [len(page) for page in listed] == [1000] * 100
    numbered = [{"number": i + 1, **payment} for i, payment in enumerate(payments)]
    assert [item for page in listed for item in page] == numbered

    timed("seal", lambda: call(admin, "POST", f"{batch}/seal", {"sha256": report["sha256"]}))
    assert call(key, "GET", batch)["sealed_sha256"] == report["sha256"]
    assert timed("sealed file", lambda: call(key, "GET", f"{batch}/file")) == file

    # Every payment is rejected, from the end, with the text that's longest as JSON.
    longest = "\U0001F600" * 100
    taking = {"sha256": report["sha256"], "reference": longest}
    timed("take", lambda: call(key, "POST", f"{batch}/take", taking))

    def reject(positions, expect=200):
        named = [{"position": position, "reason": longest} for position in positions]
        sent = {"reference": longest, "rejections": named}
        return call(key, "POST", f"{batch}/rejections", sent, expect)

    reject(range(1, MAX_PER_REQUEST + 2), 400)
    assert reject([MAX_PAYMENTS + 1], 409)["code"] == "no_such_position"
    pieces = [range(i + 1, i + MAX_PER_REQUEST + 1) for i in reversed(starts)]
    *_, shown = timed("reject", lambda: [reject(piece) for piece in pieces])
    assert (shown["rejected_count"], shown["rejected_total_cents"]) == (MAX_PAYMENTS, total)
    assert timed("reject again", lambda: reject(pieces[0])) == shown

    listed = timed("list rejections", lambda: server.pages(key, f"{batch}/rejections"))
    assert [len(page) for page in listed] == [1000] * 100
    rejected = [{"position": each["number"], **each, "reason": longest} for each in numbered]
    assert [item for page in listed for item in page] == rejected

    settling = {"reference": longest, "paid_count": 0, "paid_total_cents": 0}
    settled = timed("settle", lambda: call(key, "POST", f"{batch}/settle", settling))
    assert settled == {**shown, "state": "settled"}
    assert call(key, "GET", f"{batch}/file") == file


with servers(1) as (server,):
    run(server)
