"""What the scripts share: copies of the built server, clients for them, and a decoder for its files.

The decoder is written from README.md's description of the format, as a partner's would be.
"""
import contextlib
import datetime
import json
import math
import os
import subprocess
import time
import urllib.error
import urllib.request

MAX_PAYMENTS, MAX_PER_REQUEST = 100_000, 1_000
PASSWORD = "the password of this script"
EPOCH = datetime.date(1970, 1, 1)


class Client:
    """Calls one copy of the server, with a session's token, a partner's key or neither."""

    def __init__(self, url, token=None):
        self.url, self.token = url, token

    def send(self, method, path, body=None, headers=None):
        """Returns the reply's status and its body."""
        request = urllib.request.Request(self.url + path, method=method, headers=headers or {})
        if self.token:
            request.add_header("authorization", f"Bearer {self.token}")
        if body is not None:
            request.add_header("content-type", "application/json")
            request.data = json.dumps(body).encode()
        try:
            reply = urllib.request.urlopen(request, timeout=60)
        except urllib.error.HTTPError as refusal:
            reply = refusal
        data = reply.read()
        is_json = "json" in reply.headers.get("content-type", "")
        return reply.status, json.loads(data) if is_json else data

    def call(self, method, path, body=None, expect=200, headers=None):
        status, data = self.send(method, path, body, headers)
        assert status == expect, (method, path, status, str(data)[:300])
        return data

    def pages(self, path):
        found, after = [], ""
        while after is not None:
            page = self.call("GET", f"{path}?after={after}")
            found.append(page["items"])
            after = page.get("next")
        return found


def log_in(url):
    """Waits for that copy to start, and returns a client for the admin."""
    login = {"name": "root", "password": PASSWORD}
    for _ in range(300):
        try:
            return Client(url, Client(url).call("POST", "/login", login)["token"])
        except urllib.error.URLError:
            time.sleep(0.1)
    raise AssertionError("the server didn't start")


@contextlib.contextmanager
def servers(count):
    """Starts copies together, on the script's one database.

    Gives a client for the admin at each. They share one session, as they would behind a balancer.
    """
    ports = [int(os.environ["PORT"]) + i for i in range(count)]
    settings = {**os.environ, "ADMIN_NAME": "root", "ADMIN_PASSWORD": PASSWORD}
    started = [
        subprocess.Popen([os.environ["PROGRAM"]], env={**settings, "PORT": str(port)})
        for port in ports
    ]
    try:
        admins = [log_in(f"http://127.0.0.1:{port}") for port in ports]
        yield [Client(admin.url, admins[0].token) for admin in admins]
    finally:
        for process in started:
            process.terminate()
        for process in started:
            process.wait(timeout=60)


class Partner:
    """A partner, as it's reached through one copy. `bank` is a client that has the partner's key."""

    def __init__(self, admin, path, key):
        self.admin, self.path, self.key = admin, path, key
        self.bank = Client(admin.url, key["key"])

    def through(self, admin):
        """Returns the same partner, with the same key, at the copy that this client calls."""
        return Partner(admin, self.path, self.key)

    def new_batch(self, payments):
        """Returns its path."""
        started = self.admin.call("POST", f"{self.path}/batches", {"name": "March"}, 201)
        batch = f"{self.path}/batches/{started['id']}"
        self.fill(batch, payments)
        return batch

    def fill(self, batch, payments):
        """Adds them in as many requests as that takes."""
        for i in range(0, len(payments), MAX_PER_REQUEST):
            self.add_payments(batch, payments[i : i + MAX_PER_REQUEST])

    def add_payments(self, batch, payments, expect=201, headers=None):
        return self.admin.call("POST", f"{batch}/payments", {"payments": payments}, expect, headers)

    def rename(self, old_payee, new_payee):
        sent = {"old_payee": old_payee, "new_payee": new_payee}
        return self.admin.call("POST", f"{self.path}/rename-payee", sent)

    def report(self, batch):
        return self.bank.call("GET", f"{batch}/report")["report"]

    def records(self, batch):
        batch_id, total, payments = decode(self.bank.call("GET", f"{batch}/file"))
        assert (batch_id, total) == (id_of(batch), sum(each["amount_cents"] for each in payments))
        return payments


def add_partner(admin, name="Bank"):
    path = f"/partners/{admin.call('POST', '/partners', {'name': name}, 201)['id']}"
    key = admin.call("POST", f"{path}/keys", {"label": name, "password": PASSWORD}, 201)
    return Partner(admin, path, key)


def id_of(path):
    return int(path.split("/")[-1])


def payment(payee, amount_cents=5, value_date="2027-03-01"):
    return {"payee": payee, "amount_cents": amount_cents, "value_date": value_date}


def renamed(count, batches):
    """Returns the reply that a rename should get."""
    return {"payment_count": count, "batch_ids": [id_of(batch) for batch in batches]}


@contextlib.contextmanager
def timed(label, limit_seconds=math.inf):
    """Prints how long its block takes, and fails if that reaches the limit."""
    start = time.monotonic()
    yield
    seconds = time.monotonic() - start
    print(f"{label}: {seconds:.2f} s", flush=True)
    assert seconds < limit_seconds, f"{label} took too long"


def sql(statement):
    """Runs a statement as another program, and returns what it prints."""
    command = ["psql", "-XAtqc", statement, os.environ["DATABASE_URL"]]
    return subprocess.run(command, check=True, stdout=subprocess.PIPE, text=True).stdout.strip()


def add_full_batches(partner, count, payee):
    """This is quicker than the routes. `payee` is SQL, and `n` is the payment's number."""
    partner_id = id_of(partner.path)
    for _ in range(count):
        sql(f"""
            with started as (
              insert into batch (partner_id, name, payment_count, total_cents)
              values ({partner_id}, 'Full', {MAX_PAYMENTS}, {MAX_PAYMENTS}) returning id)
            insert into payment
            select {partner_id}, id, n, {payee}, 1, '2027-03-01'
            from started, generate_series(1, {MAX_PAYMENTS}) n""")


def decode(file):
    assert file[:4] == b"VPB1"
    at = 4

    def unsigned():
        nonlocal at
        number = 0
        for i in range(10):
            byte = file[at]
            at += 1
            number |= (byte & 0x7F) << (7 * i)
            if byte < 0x80:
                assert byte != 0 or i == 0, "a varint ends with a zero continuation byte"
                return number
        raise AssertionError("a varint has over ten bytes")

    def signed():
        code = unsigned()
        return code // 2 if code % 2 == 0 else -(code + 1) // 2

    batch_id, total, count = signed(), signed(), unsigned()
    payments, date = [], EPOCH
    for _ in range(count):
        date += datetime.timedelta(days=signed())
        amount, size = signed(), unsigned()
        payee = file[at : at + size].decode()
        at += size
        payments.append({"payee": payee, "amount_cents": amount, "value_date": date.isoformat()})
    assert at == len(file)
    return batch_id, total, payments
