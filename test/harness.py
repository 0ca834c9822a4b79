"""What the scripts for large books share. They add rows by SQL, since the routes would take hours."""
import contextlib
import http.client
import json
import os
import shutil
import subprocess
import sys
import time

ADMIN = "the-admin-token-for-this-script"

if not shutil.which("psql"):
    with open(os.environ["SKIP_FILE"], "w") as reason:
        reason.write("it needs psql")
    sys.exit()


def sql(statements):
    command = ["psql", "-qAt", "-v", "ON_ERROR_STOP=1", os.environ["DATABASE_URL"]]
    return subprocess.run(command, input=f"set timezone = 'UTC'; {statements}", text=True,
                          check=True, stdout=subprocess.PIPE).stdout


def add_handoffs(rows):
    """Adds rows of a shipment's id, a step, a quantity and a moment, which have to fit."""
    sql(f"""
        alter table handoff disable trigger handoffs_fit;
        insert into handoff (shipment_id, step, quantity, at, reference, local_time, zone, recorded_by)
        select *, 'R', '', 'UTC', 1 from ({rows}) rows;
        alter table handoff enable trigger handoffs_fit""")


def call(token, method, path, body=None, status=200):
    """Returns the reply's bytes."""
    connection = http.client.HTTPConnection("127.0.0.1", int(os.environ["PORT"]), timeout=1800)
    headers = {"Authorization": f"Bearer {token}", "Content-Type": "application/json"}
    began = time.monotonic()
    connection.request(method, path, None if body is None else json.dumps(body), headers)
    reply = connection.getresponse()
    text = reply.read()
    if path.startswith("/months/"):
        print(f"{method} {path}: {len(text):,} bytes in {time.monotonic() - began:.2f} s", flush=True)
    assert reply.status == status, (method, path, reply.status, text[:300])
    return text


@contextlib.contextmanager
def server(**settings):
    with open("server.log", "a") as log:
        settings = dict(os.environ, ADMIN_TOKEN=ADMIN, **settings)
        process = subprocess.Popen([os.environ["PROGRAM"]], env=settings, stderr=log)
    try:
        while True:
            assert process.poll() is None, "the server didn't start"
            with contextlib.suppress(OSError):
                call(ADMIN, "GET", "/healthz")
                break
            time.sleep(0.1)
        yield
    finally:
        process.terminate()
        process.wait()


def found_company(zone, first_month):
    """Returns a buyer's token and an accountant's. Contract 1 passes at loading, and account 2 is a forwarder."""
    tokens = []
    for role in ["forwarder", "buyer", "accountant"]:
        account = json.loads(call(ADMIN, "POST", "/accounts", {"name": role, "role": role}, 201))["id"]
        tokens.append(json.loads(call(ADMIN, "POST", f"/accounts/{account}/token", status=201))["token"])
    _, buyer, accountant = tokens
    call(accountant, "PUT", "/books", {"zone": zone, "currency": "USD", "first_month": first_month}, 204)
    terms = {"reference": "PO", "kind": "purchase", "counterparty": "Acme", "passes_at": "loading"}
    call(buyer, "POST", "/contracts", terms, 201)
    return buyer, accountant
