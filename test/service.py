"""What the scripts share: copies of the built server, and a decoder for its files.

The decoder is written from README.md's description of the format, as a partner's would be.
"""
import contextlib
import datetime
import json
import os
import subprocess
import time
import urllib.error
import urllib.request

PASSWORD = "the password of this script"
EPOCH = datetime.date(1970, 1, 1)


class Server:
    def __init__(self, port):
        self.url = f"http://127.0.0.1:{port}"
        settings = {"PORT": str(port), "ADMIN_NAME": "root", "ADMIN_PASSWORD": PASSWORD}
        self.process = subprocess.Popen([os.environ["PROGRAM"]], env={**os.environ, **settings})

    def send(self, token, method, path, body=None, headers=None):
        """Returns the reply's status and its body."""
        request = urllib.request.Request(self.url + path, method=method, headers=headers or {})
        if token:
            request.add_header("authorization", f"Bearer {token}")
        if body is not None:
            request.add_header("content-type", "application/json")
            request.data = json.dumps(body).encode()
        try:
            reply = urllib.request.urlopen(request, timeout=60)
        except urllib.error.HTTPError as refusal:
            reply = refusal
        data = reply.read()
        is_json = "json" in reply.headers.get("content-type", "")
        return reply.status, json.loads(data) if is_json else data

    def call(self, token, method, path, body=None, expect=200, headers=None):
        status, data = self.send(token, method, path, body, headers)
        assert status == expect, (method, path, status, str(data)[:300])
        return data

    def pages(self, token, path):
        found, after = [], ""
        while after is not None:
            page = self.call(token, "GET", f"{path}?after={after}")
            found.append(page["items"])
            after = page.get("next")
        return found

    def log_in(self):
        """Waits for the server to start, and returns the admin's token."""
        login = {"name": "root", "password": PASSWORD}
        for _ in range(300):
            try:
                return self.call(None, "POST", "/login", login)["token"]
            except urllib.error.URLError:
                time.sleep(0.1)
        raise AssertionError("the server didn't start")


@contextlib.contextmanager
def servers(count):
    """Starts copies together, on the script's one database."""
    started = [Server(int(os.environ["PORT"]) + i) for i in range(count)]
    try:
        yield started
    finally:
        for server in started:
            server.process.terminate()
        for server in started:
            server.process.wait(timeout=60)


def sql(statement):
    """Runs a statement as another program, and returns what it prints."""
    command = ["psql", "-XAtqc", statement, os.environ["DATABASE_URL"]]
    return subprocess.run(command, check=True, stdout=subprocess.PIPE, text=True).stdout.strip()


def add_full_batches(partner, count, payee):
    """This is quicker than the routes. `payee` is SQL, and `n` is the payment's number."""
    for _ in range(count):
        sql(f"""
            with started as (
              insert into batch (partner_id, name, payment_count, total_cents)
              values ({partner}, 'Full', 100000, 100000) returning id)
            insert into payment
            select {partner}, id, n, {payee}, 1, '2027-03-01'
            from started, generate_series(1, 100000) n""")


def decode(file):
    assert file[:4] == b"VPB1"
    at = 4

    def unsigned():
        nonlocal at
        number = 0
        for i in range(10):
            byte = file[at]
            at += 1
            number |= (byte & 0x7F) << (7 * i)
            if byte < 0x80:
                assert byte != 0 or i == 0, "a varint ends with a zero continuation byte"
                return number
        raise AssertionError("a varint has over ten bytes")

    def signed():
        code = unsigned()
        return code // 2 if code % 2 == 0 else -(code + 1) // 2

    batch_id, total, count = signed(), signed(), unsigned()
    payments, date = [], EPOCH
    for _ in range(count):
        date += datetime.timedelta(days=signed())
        amount, size = signed(), unsigned()
        payee = file[at : at + size].decode()
        at += size
        payments.append({"payee": payee, "amount_cents": amount, "value_date": date.isoformat()})
    assert at == len(file)
    return batch_id, total, payments
