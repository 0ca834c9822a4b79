#!/usr/bin/env python3
"""Gives one shipment as many records as it can have, all within a day that spans a closing.

Half have only a date, and each of those could be on either side of all the rest, which is the most
work that dates can make for a report.
"""
import http.client
import json
import os
import subprocess
import sys
import time

HALF = 1500
ADMIN = "the-admin-token-for-this-script"


def connect():
    for _ in range(600):
        try:
            connection = http.client.HTTPConnection("127.0.0.1", int(os.environ["PORT"]), 120)
            connection.connect()
            return connection
        except OSError:
            time.sleep(0.1)
    sys.exit("the server didn't start")


def busy_day(connection):
    def call(token, method, path, body=None, status=201):
        headers = {"Authorization": f"Bearer {token}", "Content-Type": "application/json"}
        connection.request(method, path, None if body is None else json.dumps(body), headers)
        reply = connection.getresponse()
        text = reply.read()
        assert reply.status == status, (method, path, reply.status, text[:300])
        return json.loads(text) if text else None

    def hire(role):
        account = call(ADMIN, "POST", "/accounts", {"name": role, "role": role})["id"]
        return account, call(ADMIN, "POST", f"/accounts/{account}/token")["token"]

    def enter(kind, fields, number, local_time, status=201):
        body = {"quantity": 1, "reference": str(number), "local_time": local_time,
                "zone": "Asia/Shanghai", **fields}
        return call(forwarder, "POST", f"/shipments/1/{kind}", body, status)

    (_, buyer), (_, accountant) = hire("buyer"), hire("accountant")
    forwarder_id, forwarder = hire("forwarder")
    call(accountant, "PUT", "/books",
         {"zone": "America/New_York", "currency": "USD", "first_month": "2024-07"}, 204)
    call(buyer, "POST", "/contracts",
         {"reference": "PO", "kind": "purchase", "counterparty": "Acme", "passes_at": "loading"})
    call(buyer, "POST", "/shipments", {"reference": "S", "goods": "Tea", "quantity": 10**9,
                                       "unit_cost": 1000, "purchase_id": 1, "forwarder_id": forwarder_id})

    # New York's midnight is noon in Shanghai, and every pickup is before it.
    for number in range(HALF):
        enter("handoffs", {"step": "pickup"}, number, f"2024-08-01T08:{number // 60:02}:{number % 60:02}")
    for number in range(HALF - 100):
        enter("handoffs", {"step": "loading"}, number, "2024-08-01")
    for number in range(100):
        enter("losses", {"after": "loading"}, number, "2024-08-01")
    for kind, fields in [("handoffs", {"step": "loading"}), ("losses", {"after": "loading"})]:
        assert enter(kind, fields, HALF, "2024-08-01", 409)["code"] == "too_many_handoffs"

    began = time.monotonic()
    owners = call(accountant, "GET", "/shipments/1/ownership/2024-07", status=200)["owners"]
    assert (owners["company"], owners["undecided"]) == (0, HALF - 100), owners
    call(accountant, "POST", "/months/2024-07/lock")
    july, august = (call(accountant, "GET", f"/months/2024-0{month}", status=200) for month in (7, 8))
    print(f"its owners, a lock and two reports: {time.monotonic() - began:.2f} s")
    assert not july["entries"] and not july["losses"] and len(august["losses"]) == 100
    assert august["totals"]["company"] == (HALF - 200) * 1000 and not august["totals"]["undecided"]


with open("server.log", "w") as log:
    server = subprocess.Popen([os.environ["PROGRAM"]], env=dict(os.environ, ADMIN_TOKEN=ADMIN), stderr=log)
try:
    busy_day(connect())
finally:
    server.terminate()
    server.wait()
