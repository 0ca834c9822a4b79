#!/usr/bin/env python3
"""Gives one shipment as many records as it can have, all within a day that spans a closing.

Half have only a date, and each of those could be on either side of all the rest, which is the most
work that dates can make for a report.
"""
import time

from harness import add_shipment, call, found_company, server

HALF = 1500


def enter(kind, fields, number, local_time, status=201):
    body = {"quantity": 1, "reference": str(number), "local_time": local_time,
            "zone": "Asia/Shanghai", **fields}
    return call(forwarder, "POST", f"/shipments/1/{kind}", body, status)


with server():
    forwarder, buyer, accountant = found_company("America/New_York", "2024-07")
    add_shipment(buyer, "S", "Tea", quantity=10**9, unit_cost=1000)

    # New York's midnight is noon in Shanghai, and every pickup is before it.
    for number in range(HALF):
        enter("handoffs", {"step": "pickup"}, number, f"2024-08-01T08:{number // 60:02}:{number % 60:02}")
    for number in range(HALF - 100):
        enter("handoffs", {"step": "loading"}, number, "2024-08-01")
    for number in range(100):
        enter("losses", {"after": "loading"}, number, "2024-08-01")
    for kind, fields in [("handoffs", {"step": "loading"}), ("losses", {"after": "loading"})]:
        assert enter(kind, fields, HALF, "2024-08-01", 409)["code"] == "too_many_handoffs"

    began = time.monotonic()
    owners = call(accountant, "GET", "/shipments/1/ownership/2024-07")["owners"]
    assert (owners["company"], owners["undecided"]) == (0, HALF - 100), owners
    call(accountant, "POST", "/months/2024-07/lock", status=201)
    july, august = (call(accountant, "GET", f"/months/2024-0{month}") for month in (7, 8))
    print(f"its owners, a lock and two reports: {time.monotonic() - began:.2f} s")
    assert not july["entries"] and not july["losses"] and len(august["losses"]) == 100
    assert august["totals"]["company"] == (HALF - 200) * 1000 and not august["totals"]["undecided"]
