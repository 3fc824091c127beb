#!/usr/bin/env python3
"""Renames a payee through the built server while batches are being imported for it."""
import contextlib
import threading
import time
from concurrent.futures import ThreadPoolExecutor

from service import add_full_batches, servers, sql

ANN_AND_BO = [{"payee": name, "amount_cents": 5, "value_date": "2027-03-01"} for name in ("Ann", "Bo")]


def import_batch(server, partner):
    batches = f"/partners/{partner}/batches"
    batch_id = server.call(admin, "POST", batches, {"name": "March"}, 201)["id"]
    server.call(admin, "POST", f"{batches}/{batch_id}/payments", {"payments": ANN_AND_BO}, 201)
    return batch_id


@contextlib.contextmanager
def importing(server, partner):
    """Gives a list of the batches that have their payments so far."""
    imported, is_done = [], threading.Event()

    def work():
        while not is_done.wait(0.1):
            imported.append(import_batch(server, partner))

    with ThreadPoolExecutor(1) as pool:
        worker = pool.submit(work)
        try:
            yield imported
        finally:
            is_done.set()
        worker.result()


def post_promptly(server, path, body=None):
    start = time.monotonic()
    reply = server.call(admin, "POST", path, body)
    seconds = time.monotonic() - start
    print(f"{path}: {seconds:.2f} s", flush=True)
    assert seconds < 3
    return reply


def an_import_holds_up_no_rename_or_withdrawal(server):
    add_full_batches(1, 10, "'Cy'")
    first = import_batch(server, 1)
    with importing(server, 1) as imported, ThreadPoolExecutor(1) as pool:
        time.sleep(1)
        earlier, sent = set(imported), {"old_payee": "Ann", "new_payee": "Zed"}
        renaming = pool.submit(post_promptly, server, "/partners/1/rename-payee", sent)
        time.sleep(0.05)
        post_promptly(server, f"/partners/1/batches/{first}/withdraw")
        reply = renaming.result()
        later = import_batch(server, 1)

    paying = sql("select batch_id from payment where payee = 'Zed' order by 1").split()
    assert reply == {"payment_count": len(paying), "batch_ids": [int(each) for each in paying]}
    assert earlier and earlier <= set(reply["batch_ids"]) and later not in reply["batch_ids"]


def swap_names_during_imports(copies):
    def rename_often(server, old_payee, new_payee):
        sent, end = {"old_payee": old_payee, "new_payee": new_payee}, time.monotonic() + 5
        while time.monotonic() < end:
            server.call(admin, "POST", "/partners/2/rename-payee", sent)

    with importing(copies[0], 2), importing(copies[1], 2), ThreadPoolExecutor(2) as pool:
        list(pool.map(rename_often, copies, ["Ann", "Bo"], ["Bo", "Ann"]))


def count_deadlocks():
    """A session may not report its deadlocks until it ends."""
    others = """
        select count(*) from pg_stat_activity
        where datname = current_database() and usename = current_user and pid <> pg_backend_pid()"""
    while sql(others) != "0":
        time.sleep(0.1)
    return sql("select deadlocks from pg_stat_database where datname = current_database()")


deadlocks = count_deadlocks()
with servers(2) as (one, other):
    other.log_in()
    admin = one.log_in()
    for name in ["Bank", "Other"]:
        one.call(admin, "POST", "/partners", {"name": name}, 201)
    an_import_holds_up_no_rename_or_withdrawal(one)
    swap_names_during_imports([one, other])
assert count_deadlocks() == deadlocks
