#!/usr/bin/env python3
"""Renames all of a full batch through the built server, and then a payee of many batches."""
from service import MAX_PAYMENTS, add_partner, payment, renamed, servers, timed

MANY_BATCHES = 500


def run(partner):
    ann_and_bo = [payment("Ann", 500), payment("Bo", 700)]
    small = [partner.new_batch(ann_and_bo) for _ in range(MANY_BATCHES)]
    amounts, longest = range(MAX_PAYMENTS), "x" * 100
    full = partner.new_batch([payment("Cy", amount) for amount in amounts])
    assert partner.report(full)["passed"]  # The file is now cached.

    with timed("rename a full batch"):
        assert partner.rename("Cy", longest) == renamed(MAX_PAYMENTS, [full])
    report = partner.report(full)
    assert report["passed"]
    assert (report["stored_count"], report["stored_total_cents"]) == (MAX_PAYMENTS, sum(amounts))
    assert partner.records(full) == [payment(longest, amount) for amount in amounts]

    with timed("rename in many batches"):
        assert partner.rename("Ann", "Di") == renamed(MANY_BATCHES, small)
    for batch in small:
        assert partner.records(batch) == [payment("Di", 500), payment("Bo", 700)]


def main():
    with servers(1) as (admin,):
        run(add_partner(admin))


main()
