#!/usr/bin/env python3
"""Renames a payee through the built server while batches are being imported for it."""
import contextlib
import threading
import time
from concurrent.futures import ThreadPoolExecutor

from service import add_full_batches, add_partner, id_of, payment, servers, sql, timed

ANN_AND_BO = [payment("Ann"), payment("Bo")]


@contextlib.contextmanager
def importing(partner):
    """Gives a list of the batches that have their payments so far."""
    imported, is_done = [], threading.Event()

    def work():
        while not is_done.wait(0.1):
            imported.append(partner.new_batch(ANN_AND_BO))

    with ThreadPoolExecutor(1) as pool:
        worker = pool.submit(work)
        try:
            yield imported
        finally:
            is_done.set()
        worker.result()


def an_import_holds_up_no_rename_or_withdrawal(partner):
    def rename():
        with timed("rename", limit_seconds=3):
            return partner.rename("Ann", "Zed")

    add_full_batches(partner, 10, "'Cy'")
    first = partner.new_batch(ANN_AND_BO)
    with importing(partner) as imported, ThreadPoolExecutor(1) as pool:
        time.sleep(1)
        earlier = {id_of(batch) for batch in list(imported)}
        renaming = pool.submit(rename)
        time.sleep(0.05)
        with timed("withdraw", limit_seconds=3):
            partner.admin.call("POST", f"{first}/withdraw")
        reply = renaming.result()
        later = id_of(partner.new_batch(ANN_AND_BO))

    paying = sql("select batch_id from payment where payee = 'Zed' order by 1").split()
    assert reply == {"payment_count": len(paying), "batch_ids": [int(each) for each in paying]}
    assert earlier and earlier <= set(reply["batch_ids"]) and later not in reply["batch_ids"]


def swap_names_during_imports(copies):
    def rename_often(partner, old_payee, new_payee):
        end = time.monotonic() + 5
        while time.monotonic() < end:
            partner.rename(old_payee, new_payee)

    with importing(copies[0]), importing(copies[1]), ThreadPoolExecutor(2) as pool:
        list(pool.map(rename_often, copies, ["Ann", "Bo"], ["Bo", "Ann"]))


def count_deadlocks():
    """A session may not report its deadlocks until it ends."""
    others = """
        select count(*) from pg_stat_activity
        where datname = current_database() and usename = current_user and pid <> pg_backend_pid()"""
    while sql(others) != "0":
        time.sleep(0.1)
    return sql("select deadlocks from pg_stat_database where datname = current_database()")


def main():
    deadlocks = count_deadlocks()
    with servers(2) as admins:
        an_import_holds_up_no_rename_or_withdrawal(add_partner(admins[0]))
        other = add_partner(admins[0], "Other")
        swap_names_during_imports([other.through(admin) for admin in admins])
    assert count_deadlocks() == deadlocks


main()
