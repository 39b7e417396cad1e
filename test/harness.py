"""What the scripts share: two copies of the built server on one database, and ways to call them."""
import contextlib
import csv
import io
import itertools
import json
import os
import re
import subprocess
import time
import urllib.error
import urllib.request

ADMIN = "the-admin-token-for-this-script"
PORTS = [int(os.environ["PORT"]), int(os.environ["PORT"]) + 1]
serial = itertools.count(1)


@contextlib.contextmanager
def two_copies():
    settings = {"ADMIN_TOKEN": ADMIN, "SMTP": "log", "MAIL_FROM": "portal@example.com"}
    servers = [
        subprocess.Popen(
            [os.environ["PROGRAM"]],
            env={**os.environ, **settings, "PORT": str(port)},
            stdout=open(f"{port}.log", "w"),
            stderr=subprocess.STDOUT,
        )
        for port in PORTS
    ]
    try:
        wait_for(both_are_up)
        yield
    finally:
        for server in servers:
            server.terminate()
        for server in servers:
            server.wait()


def call(token, method, path, body=None, copy=0):
    request = urllib.request.Request(
        f"http://127.0.0.1:{PORTS[copy]}{path}",
        data=None if body is None else json.dumps(body).encode(),
        headers={"authorization": f"Bearer {token}", "content-type": "application/json"},
        method=method,
    )
    try:
        with urllib.request.urlopen(request, timeout=60) as reply:
            return reply.status, reply.read().decode("utf-8-sig")
    except urllib.error.HTTPError as refusal:
        return refusal.code, refusal.read().decode()


def post(token, path, body=None):
    status, text = call(token, "POST", path, body)
    assert status < 300, (path, status, text)
    return json.loads(text)


def wait_for(find):
    deadline = time.monotonic() + 60
    while not (found := find()):
        assert time.monotonic() < deadline, f"gave up on {find.__name__}:\n{logs()}"
        time.sleep(0.1)
    return found


def logs():
    return "".join(open(f"{port}.log").read() for port in PORTS)


def both_are_up():
    try:
        return all(call(ADMIN, "GET", "/tenants", copy=copy)[0] == 200 for copy in (0, 1))
    except OSError:
        return False


def psql(statements):
    command = ["psql", os.environ["DATABASE_URL"], "-qAt", "-v", "ON_ERROR_STOP=1"]
    return subprocess.run(command, check=True, text=True, input=statements, stdout=subprocess.PIPE).stdout.strip()


def codes():
    return set(re.findall(r"Your code is (\w{4}-\w{4}-\w{4})", logs()))


def confirm(token):
    earlier = codes()
    post(token, "/me/email/code")
    post(token, "/me/email/confirm", {"code": wait_for(lambda: codes() - earlier).pop()})


def notices(token):
    found, after = [], ""
    while after is not None:
        page = json.loads(call(token, "GET", f"/me/notices?after={after}")[1])
        found += page["items"]
        after = page.get("next")
    return found


def add_tenant(name, email="noc@example.com"):
    tenant = post(ADMIN, "/tenants", {"name": name})["id"]
    contact = post(ADMIN, "/contacts", {"tenant_id": tenant, "name": name, "email": email})
    token = post(ADMIN, f"/accounts/{contact['id']}/token")["token"]
    return tenant, contact["id"], token


def add_port(tenant, label):
    return post(ADMIN, "/ports", {"tenant_id": tenant, "label": label})["id"]


class Person:
    """The confirmed contact of a new tenant. Their name is made up to the longest that's allowed."""

    def __init__(self, name):
        name = f"{name} {next(serial)} ".ljust(100, "Ž")
        self.tenant, self.id, self.token = add_tenant(name, f"{next(serial)}@example.com")
        confirm(self.token)

    def new_port(self):
        return add_port(self.tenant, f"{self.id}-{next(serial)}")

    def ask(self, port, other):
        return post(self.token, "/cross-connects", {"a_port_id": port, "z_contact_id": other.id})["id"]


def add_orders(count, requester_id, z_contact_id, first_port):
    """Making these by HTTP would take minutes. They have the longest labels, and no notices."""
    a_tenant, z_tenant = (psql(f"select tenant_id from contact where id = {id}") for id in (requester_id, z_contact_id))
    psql(f"""
        insert into port (id, tenant_id, label)
          select {first_port} + n, case when n < {count} then {a_tenant} else {z_tenant} end,
            lpad(({first_port} + n)::text, 100, 'P')
          from generate_series(0, 2 * {count} - 1) n;
        analyze port;
        insert into cross_connect (a_tenant_id, a_port_id, requested_by, z_tenant_id, z_contact_id)
          select {a_tenant}, {first_port} + n, {requester_id}, {z_tenant}, {z_contact_id}
          from generate_series(0, {count} - 1) n;
        analyze cross_connect;
        update cross_connect set status = 'approved', z_port_id = a_port_id + {count},
          letter_email = (select email from contact where id = {z_contact_id}), issued_at = now()
          where a_port_id between {first_port} and {first_port} + {count} - 1;
        analyze cross_connect;
        """)


def sheet():
    status, text = call(ADMIN, "GET", "/work-orders.csv", copy=1)
    assert status == 200, (status, text)
    return list(csv.DictReader(io.StringIO(text)))
