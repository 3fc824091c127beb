#!/usr/bin/env python3
"""Runs the largest allowed batch through the built server."""
import base64
import datetime
import hashlib
import random
from concurrent.futures import ThreadPoolExecutor

from service import MAX_PAYMENTS, MAX_PER_REQUEST, add_partner, decode, id_of, payment, servers, timed


def largest_payments():
    """Each has the longest payee and a ten-byte amount. Pairs cancel, so the total stays in range."""
    rng = random.Random(1)
    payments = []
    for i in range(MAX_PAYMENTS):
        amount = -payments[-1]["amount_cents"] + 1 if i % 2 else -rng.randrange(2**62 + 1, 2**63)
        date = datetime.date.fromordinal(rng.randint(1, datetime.date.max.toordinal()))
        payments.append(payment(f'é"{i}'.ljust(99, "x"), amount, date.isoformat()))
    return payments


def run(partner):
    admin, bank = partner.admin, partner.bank
    batch, payments = partner.new_batch([]), largest_payments()
    partner.add_payments(batch, payments[: MAX_PER_REQUEST + 1], 400)
    with timed("add"):
        partner.fill(batch, payments)
    assert partner.add_payments(batch, payments[:1], 409)["code"] == "batch_full"

    with timed("first report"):
        partner.report(batch)
    with timed("cached report"):
        partner.report(batch)
    with timed("cached file"):
        bank.call("GET", f"{batch}/file")

    payments[0] = payment("Ann", -(2**63), "0001-01-01")
    with timed("correction"):
        admin.call("PUT", f"{batch}/payments/1", payments[0], 204)

    with timed("four exports at once"), ThreadPoolExecutor(4) as pool:
        export, *others = pool.map(lambda _: bank.call("GET", f"{batch}/export"), range(4))
    assert all(other == export for other in others)

    file, report = bank.call("GET", f"{batch}/file"), export["report"]
    total = sum(each["amount_cents"] for each in payments)
    assert decode(file) == (id_of(batch), total, payments)
    assert base64.b64decode(export["file"]) == file
    assert report["passed"] and report["decoded_total_cents"] == total
    assert report["sha256"] == hashlib.sha256(file).hexdigest()

    with timed("list"):
        listed = admin.pages(f"{batch}/payments")
    assert [len(page) for page in listed] == [1000] * 100
    numbered = [{"number": i + 1, **each} for i, each in enumerate(payments)]
    assert [item for page in listed for item in page] == numbered

    with timed("seal"):
        admin.call("POST", f"{batch}/seal", {"sha256": report["sha256"]})
    assert bank.call("GET", batch)["sealed_sha256"] == report["sha256"]
    with timed("sealed file"):
        assert bank.call("GET", f"{batch}/file") == file

    # Every payment is rejected, from the end, with the text that's longest as JSON.
    longest = "\U0001F600" * 100
    with timed("take"):
        bank.call("POST", f"{batch}/take", {"sha256": report["sha256"], "reference": longest})

    def reject(positions, expect=200):
        named = [{"position": position, "reason": longest} for position in positions]
        sent = {"reference": longest, "rejections": named}
        return bank.call("POST", f"{batch}/rejections", sent, expect)

    reject(range(1, MAX_PER_REQUEST + 2), 400)
    assert reject([MAX_PAYMENTS + 1], 409)["code"] == "no_such_position"
    starts = reversed(range(0, MAX_PAYMENTS, MAX_PER_REQUEST))
    pieces = [range(i + 1, i + MAX_PER_REQUEST + 1) for i in starts]
    with timed("reject"):
        *_, shown = [reject(piece) for piece in pieces]
    assert (shown["rejected_count"], shown["rejected_total_cents"]) == (MAX_PAYMENTS, total)
    with timed("reject again"):
        assert reject(pieces[0]) == shown

    with timed("list rejections"):
        listed = bank.pages(f"{batch}/rejections")
    assert [len(page) for page in listed] == [1000] * 100
    rejected = [{"position": each["number"], **each, "reason": longest} for each in numbered]
    assert [item for page in listed for item in page] == rejected

    settling = {"reference": longest, "paid_count": 0, "paid_total_cents": 0}
    with timed("settle"):
        assert bank.call("POST", f"{batch}/settle", settling) == {**shown, "state": "settled"}
    assert bank.call("GET", f"{batch}/file") == file


def main():
    with servers(1) as (admin,):
        run(add_partner(admin))


main()
