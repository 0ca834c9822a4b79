"""What the scripts share: starting the built server, calling it, and setting up a company."""
import contextlib
import http.client
import json
import os
import select
import shutil
import subprocess
import sys
import threading
import time
from decimal import Decimal

ADMIN = "the-admin-token-for-this-script"
FIRST_PORT = int(os.environ["PORT"])

# These are the ids that `found_company` gives its forwarder and its contract.
FORWARDER_ID, CONTRACT_ID = 2, 1


# ## The server

@contextlib.contextmanager
def server(copies=1, **settings):
    """Starts all of the copies at once, on one database, and stops them afterward."""
    processes = []
    try:
        for copy in range(copies):
            env = dict(os.environ, ADMIN_TOKEN=ADMIN, PORT=str(FIRST_PORT + copy), **settings)
            with open(f"server-{copy}.log", "a") as log:
                processes.append(subprocess.Popen([os.environ["PROGRAM"]], env=env, stderr=log))
        for copy, process in enumerate(processes):
            wait_until_up(copy, process)
        yield
    finally:
        for process in processes:
            process.terminate()
            process.wait()


def wait_until_up(copy, process):
    for _ in range(600):
        assert process.poll() is None, "the server stopped"
        with contextlib.suppress(OSError):
            return call_for_bytes(ADMIN, "GET", "/healthz", copy=copy)
        time.sleep(0.1)
    sys.exit("the server didn't start")


# ## Calling it

this_thread = threading.local()


def connection_to(copy, timeout):
    """Each thread keeps its connections open, until the server closes them."""
    kept = vars(this_thread).setdefault("connections", {})
    connection = kept.get((copy, timeout))
    if not connection or not connection.sock or select.select([connection.sock], [], [], 0)[0]:
        connection = http.client.HTTPConnection("127.0.0.1", FIRST_PORT + copy, timeout)
        kept[copy, timeout] = connection
    return connection


def call_for_bytes(token, method, path, body=None, status=200, copy=0, timeout=120):
    connection = connection_to(copy, timeout)
    headers = {"Authorization": f"Bearer {token}", "Content-Type": "application/json"}
    connection.request(method, path, None if body is None else json.dumps(body), headers)
    reply = connection.getresponse()
    text = reply.read()
    assert reply.status == status, (method, path, reply.status, text[:300])
    return text


def call(token, method, path, body=None, status=200, copy=0):
    """Returns the reply's JSON, or None if it has none."""
    text = call_for_bytes(token, method, path, body, status, copy)
    return json.loads(text, parse_float=Decimal) if text else None


def timed(what, action):
    began = time.monotonic()
    result = action()
    print(f"{what}: {time.monotonic() - began:.2f} s", flush=True)
    return result


def found_company(zone, first_month, currency="USD"):
    """Returns the tokens of a forwarder, a buyer and an accountant. Its one contract passes at loading."""
    tokens = []
    for role in ["forwarder", "buyer", "accountant"]:
        account = call(ADMIN, "POST", "/accounts", {"name": role, "role": role}, 201)["id"]
        tokens.append(call(ADMIN, "POST", f"/accounts/{account}/token", status=201)["token"])
    forwarder, buyer, accountant = tokens
    call(accountant, "PUT", "/books", {"zone": zone, "currency": currency, "first_month": first_month}, 204)
    terms = {"reference": "PO", "kind": "purchase", "counterparty": "Acme", "passes_at": "loading"}
    call(buyer, "POST", "/contracts", terms, 201)
    return forwarder, buyer, accountant


def add_shipment(buyer, reference, goods, quantity, unit_cost):
    """Returns its id."""
    body = {"reference": reference, "goods": goods, "quantity": quantity, "unit_cost": unit_cost,
            "purchase_id": CONTRACT_ID, "forwarder_id": FORWARDER_ID}
    return call(buyer, "POST", "/shipments", body, 201)["id"]


# ## Large books
# Their rows are added by SQL, since the routes would take hours. Only these scripts need psql.

def skip_without_psql():
    if not shutil.which("psql"):
        with open(os.environ["SKIP_FILE"], "w") as reason:
            reason.write("it needs psql")
        sys.exit()


def sql(statements):
    command = ["psql", "-qAt", "-v", "ON_ERROR_STOP=1", os.environ["DATABASE_URL"]]
    return subprocess.run(command, input=f"set timezone = 'UTC'; {statements}", text=True,
                          check=True, stdout=subprocess.PIPE).stdout


def add_handoffs(rows):
    """Adds rows of a shipment's id, a step, a quantity and a moment, which have to fit."""
    sql(f"""
        alter table handoff disable trigger handoffs_fit;
        insert into handoff (shipment_id, step, quantity, at, reference, local_time, zone, recorded_by)
        select *, 'R', '', 'UTC', 1 from ({rows}) rows;
        alter table handoff enable trigger handoffs_fit""")


def read_large_month(accountant, month):
    """Returns the report's bytes."""
    text = timed(f"reading {month}", lambda: call_for_bytes(accountant, "GET", f"/months/{month}", timeout=1800))
    print(f"its report has {len(text):,} bytes")
    return text


def lock_large_month(accountant, month):
    path = f"/months/{month}/lock"
    timed(f"locking {month}", lambda: call_for_bytes(accountant, "POST", path, status=201, timeout=1800))
