#!/usr/bin/env python3
"""Runs two copies of the built server on one database, through a busy month's end.

The first argument is the number of shipments.
"""
import sys
from concurrent.futures import ThreadPoolExecutor

from harness import add_shipment, call, found_company, server, timed

SHIPMENTS = int(sys.argv[1]) if len(sys.argv) > 1 else 1000
MAX_HANDOFFS = 3000


def owed_for(month, reports):
    entries = [entry for report in reports for entry in report["entries"]]
    lines = [line for entry in entries if entry["for_month"] == month for line in entry["lines"]]
    return sum(line["credit"] - line["debit"] for line in lines if line["account"] == "payables")


def month_end(pool):
    forwarder, buyer, accountant = found_company("Europe/Berlin", "2024-01", "EUR")

    def ship(number, quantity=100, unit_cost=2.5):
        return add_shipment(buyer, f"{number:0200}", "g" * 200, quantity, unit_cost)

    def enter(shipment, step, quantity, day, number=0, status=201):
        body = {"step": step, "quantity": quantity, "reference": f"{day}/{number}",
                "local_time": f"{day}T12:00", "zone": "Asia/Shanghai"}
        copy = (shipment + number) % 2
        return call(forwarder, "POST", f"/shipments/{shipment}/handoffs", body, status, copy)

    def lose(shipment, day, number=0, status=201):
        body = {"after": "loading", "quantity": 1, "reference": f"{number:0200}",
                "local_time": f"{day}T12:00", "zone": "Asia/Shanghai"}
        return call(forwarder, "POST", f"/shipments/{shipment}/losses", body, status, number % 2)

    def lock(month):
        call(accountant, "POST", f"/months/{month}/lock", status=201)

    def report(month):
        return call(accountant, "GET", f"/months/{month}", copy=1)

    def for_each(items, action):
        return lambda: list(pool.map(action, items))

    ids = timed("shipments", for_each(range(SHIPMENTS), ship))
    timed("loadings", for_each(ids, lambda each: enter(each, "loading", 60, "2024-01-20")))
    timed("deliveries", for_each(ids, lambda each: enter(each, "delivery", 100, "2024-02-20")))

    largest = ship(-1, quantity=10**9, unit_cost=1000)
    timed("the largest shipment", for_each(
        range(MAX_HANDOFFS), lambda number: enter(largest, "loading", 1, "2024-01-21", number)))
    assert enter(largest, "loading", 1, "2024-01-22", status=409)["code"] == "too_many_handoffs"
    assert lose(largest, "2024-01-22", status=409)["code"] == "too_many_handoffs"

    draft = timed("an open report", lambda: report("2024-01"))
    assert draft["totals"]["company"] == SHIPMENTS * 150 + MAX_HANDOFFS * 1000
    assert draft["totals"]["undecided"] == SHIPMENTS * 100
    assert len(draft["uncertain"]) == SHIPMENTS

    # January is locked while its missing loadings are still pouring in.
    news = [pool.submit(enter, each, "loading", 40, "2024-01-30") for each in ids]
    news[len(news) // 4].result()
    timed("a lock", lambda: lock("2024-01"))
    january = timed("a locked report", lambda: report("2024-01"))
    timed("the rest of the news", for_each(news, lambda item: item.result()))

    later = [f"{2024 + index // 12}-{index % 12 + 1:02}" for index in range(1, 24)]
    timed("23 more locks", lambda: [lock(month) for month in later])
    reports = [january] + [report(month) for month in later]
    reports.append(timed("a report two years on", lambda: report("2026-01")))
    assert report("2024-01") == january
    assert owed_for("2024-01", reports) == SHIPMENTS * 250 + MAX_HANDOFFS * 1000
    assert not any(each["entries"] for each in reports[2:])

    # News of as many losses as a shipment can have comes two years late.
    sunk = ship(-2, quantity=10**9, unit_cost=1000)
    losses = timed("the most losses", for_each(
        range(MAX_HANDOFFS), lambda number: lose(sunk, "2024-01-25", number)))
    assert lose(sunk, "2024-01-26", MAX_HANDOFFS, status=409)["code"] == "too_many_handoffs"
    assert enter(sunk, "pickup", 1, "2024-01-02", status=409)["code"] == "too_many_handoffs"
    call(forwarder, "DELETE", f"/shipments/{sunk}/losses/{losses[0]['id']}", status=204)
    enter(sunk, "pickup", 1, "2024-01-02")

    timed("a lock with those losses", lambda: lock("2026-01"))
    late = report("2026-01")
    listed = [loss["loss_id"] for loss in late["losses"]]
    assert listed == sorted(loss["id"] for loss in losses[1:])
    assert late["entries"][0]["lines"][0] == {
        "account": "transit_losses", "debit": (MAX_HANDOFFS - 1) * 1000, "credit": 0}
    assert not report("2026-02")["losses"] and not report("2026-02")["entries"]


with server(copies=2), ThreadPoolExecutor(4) as threads:
    month_end(threads)
