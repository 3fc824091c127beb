#!/usr/bin/env python3
"""Renames a few payments through the built server, for a partner with five million sealed ones.

Run it with the built program in PROGRAM, a free port in PORT and an empty database in DATABASE_URL.
"""
import os
import sys
import time

sys.path.insert(0, os.path.join(os.path.dirname(__file__), "..", "test"))
from service import add_full_batches, servers, sql


def add_acme_batch():
    batch_id = server.call(admin, "POST", "/partners/1/batches", {"name": "March"}, 201)["id"]
    sent = {"payments": [{"payee": "Acme", "amount_cents": 5, "value_date": "2027-03-01"}]}
    server.call(admin, "POST", f"/partners/1/batches/{batch_id}/payments", sent, 201)
    return batch_id


def rename_promptly(old_payee, new_payee):
    start, sent = time.monotonic(), {"old_payee": old_payee, "new_payee": new_payee}
    reply = server.call(admin, "POST", "/partners/1/rename-payee", sent)
    seconds = time.monotonic() - start
    print(f"rename {old_payee}: {seconds:.2f} s", flush=True)
    assert seconds < 1
    return reply


with servers(1) as (server,):
    admin = server.log_in()
    server.call(admin, "POST", "/partners", {"name": "Bank"}, 201)
    add_full_batches(1, 50, "'Supplier ' || n % 20")
    sql("update batch set is_sealed = true")
    sql("analyze")
    ids = [add_acme_batch() for _ in range(100)]

    assert rename_promptly("Acme", "Acme Ltd") == {"payment_count": 100, "batch_ids": ids}
    assert rename_promptly("Supplier 7", "Zed") == {"payment_count": 0, "batch_ids": []}
