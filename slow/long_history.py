#!/usr/bin/env python3
"""Renames a few payments through the built server, for a partner with five million sealed ones.

Run it with the built program in PROGRAM, a free port in PORT and an empty database in DATABASE_URL.
"""
import os
import sys

sys.path.insert(0, os.path.join(os.path.dirname(__file__), "..", "test"))
from service import add_full_batches, add_partner, payment, renamed, servers, sql, timed


def run(partner):
    add_full_batches(partner, 50, "'Supplier ' || n % 20")
    sql("update batch set is_sealed = true")
    sql("analyze")
    batches = [partner.new_batch([payment("Acme")]) for _ in range(100)]

    with timed("rename a payee of the open batches", limit_seconds=1):
        assert partner.rename("Acme", "Acme Ltd") == renamed(100, batches)
    with timed("rename a payee of the history", limit_seconds=1):
        assert partner.rename("Supplier 7", "Zed") == renamed(0, [])


def main():
    with servers(1) as (admin,):
        run(add_partner(admin))


main()
