#!/usr/bin/env python3
"""Runs the largest allowed batch through the built server.

The decoder here is written from README.md's description of the format, as a partner's would be.
"""
import base64
import datetime
import hashlib
import json
import os
import random
import subprocess
import time
import urllib.error
import urllib.request
from concurrent.futures import ThreadPoolExecutor

MAX_PAYMENTS, MAX_PER_REQUEST = 100_000, 1_000
PASSWORD = "the password of this script"
EPOCH = datetime.date(1970, 1, 1)


def call(token, method, path, body=None, expect=200):
    request = urllib.request.Request(os.environ["URL"] + path, method=method)
    if token:
        request.add_header("authorization", f"Bearer {token}")
    if body is not None:
        request.add_header("content-type", "application/json")
        request.data = json.dumps(body).encode()
    try:
        reply = urllib.request.urlopen(request, timeout=60)
    except urllib.error.HTTPError as refusal:
        reply = refusal
    data = reply.read()
    assert reply.status == expect, (method, path, reply.status, data[:300])
    return json.loads(data) if "json" in reply.headers.get("content-type", "") else data


def pages(token, path):
    found, after = [], ""
    while after is not None:
        page = call(token, "GET", f"{path}?after={after}")
        found.append(page["items"])
        after = page.get("next")
    return found


def timed(label, action):
    start = time.monotonic()
    result = action()
    print(f"{label}: {time.monotonic() - start:.2f} s", flush=True)
    return result


def decode(file):
    assert file[:4] == b"VPB1"
    at = 4

    def unsigned():
        nonlocal at
        number = 0
        for i in range(10):
            byte = file[at]
            at += 1
            number |= (byte & 0x7F) << (7 * i)
            if byte < 0x80:
                assert byte != 0 or i == 0, "a varint ends with a zero continuation byte"
                return number
        raise AssertionError("a varint has over ten bytes")

    def signed():
        code = unsigned()
        return code // 2 if code % 2 == 0 else -(code + 1) // 2

    batch_id, total, count = signed(), signed(), unsigned()
    payments, date = [], EPOCH
    for _ in range(count):
        date += datetime.timedelta(days=signed())
        amount, size = signed(), unsigned()
        payee = file[at : at + size].decode()
        at += size
        payments.append({"payee": payee, "amount_cents": amount, "value_date": date.isoformat()})
    assert at == len(file)
    return batch_id, total, payments


def largest_payments():
    """Each has the longest payee and a ten-byte amount. Pairs cancel, so the total stays in range."""
    rng = random.Random(1)
    payments = []
    for i in range(MAX_PAYMENTS):
        amount = -payments[-1]["amount_cents"] + 1 if i % 2 else -rng.randrange(2**62 + 1, 2**63)
        date = datetime.date.fromordinal(rng.randint(1, datetime.date.max.toordinal()))
        payee = f'é"{i}'.ljust(99, "x")
        payments.append({"payee": payee, "amount_cents": amount, "value_date": date.isoformat()})
    return payments


def log_in():
    for _ in range(300):
        try:
            return call(None, "POST", "/login", {"name": "root", "password": PASSWORD})["token"]
        except urllib.error.URLError:
            time.sleep(0.1)
    raise AssertionError("the server didn't start")


def run():
    admin = log_in()
    partner = f"/partners/{call(admin, 'POST', '/partners', {'name': 'Bank'}, 201)['id']}"
    key = call(admin, "POST", f"{partner}/keys", {"label": "bank", "password": PASSWORD}, 201)["key"]
    batch_id = call(admin, "POST", f"{partner}/batches", {"name": "Largest"}, 201)["id"]
    batch = f"{partner}/batches/{batch_id}"
    payments = largest_payments()

    def add(some, expect=201):
        return call(admin, "POST", f"{batch}/payments", {"payments": some}, expect)

    add(payments[: MAX_PER_REQUEST + 1], 400)
    starts = range(0, MAX_PAYMENTS, MAX_PER_REQUEST)
    timed("add", lambda: [add(payments[i : i + MAX_PER_REQUEST]) for i in starts])
    assert add(payments[:1], 409)["code"] == "batch_full"

    timed("first report", lambda: call(key, "GET", f"{batch}/report"))
    timed("cached report", lambda: call(key, "GET", f"{batch}/report"))
    timed("cached file", lambda: call(key, "GET", f"{batch}/file"))

    payments[0] = {"payee": "Ann", "amount_cents": -(2**63), "value_date": "0001-01-01"}
    timed("correction", lambda: call(admin, "PUT", f"{batch}/payments/1", payments[0], 204))

    with ThreadPoolExecutor(4) as pool:
        fetches = pool.map(lambda _: call(key, "GET", f"{batch}/export"), range(4))
        export, *others = timed("four exports at once", lambda: list(fetches))
    assert all(other == export for other in others)

    file, report = call(key, "GET", f"{batch}/file"), export["report"]
    total = sum(payment["amount_cents"] for payment in payments)
    assert decode(file) == (batch_id, total, payments)
    assert base64.b64decode(export["file"]) == file
    assert report["passed"] and report["decoded_total_cents"] == total
    assert report["sha256"] == hashlib.sha256(file).hexdigest()

    listed = timed("list", lambda: pages(admin, f"{batch}/payments"))
    assert [len(page) for page in listed] == [1000] * 100
    numbered = [{"number": i + 1, **payment} for i, payment in enumerate(payments)]
    assert [item for page in listed for item in page] == numbered

    timed("seal", lambda: call(admin, "POST", f"{batch}/seal", {"sha256": report["sha256"]}))
    assert call(key, "GET", f"{batch}/file") == file


settings = {**os.environ, "ADMIN_NAME": "root", "ADMIN_PASSWORD": PASSWORD}
server = subprocess.Popen([os.environ["PROGRAM"]], env=settings)
try:
    run()
finally:
    server.terminate()
    server.wait(timeout=60)
