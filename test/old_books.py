#!/usr/bin/env python3
"""Locks years of the same business in turn, and then corrects the oldest of it.

The arguments are the number of new shipments in each month, and the number of months.
"""
import json
import sys
import time

from harness import (CONTRACT_ID, FORWARDER_ID, add_handoffs, call, found_company, lock_large_month,
                     read_large_month, server, skip_without_psql, sql)

skip_without_psql()

SHIPMENTS, MONTHS = map(int, sys.argv[1:] or [200, 36])


def name(month):
    return f"{2018 + (month - 1) // 12}-{(month - 1) % 12 + 1:02}"


def ship(month, count=SHIPMENTS, arrives=True):
    last_id = int(sql("select coalesce(max(id), 0) from shipment"))
    sql(f"""
        insert into shipment (reference, goods, quantity, unit_cost, purchase_id, forwarder_id, entered_at)
        select 'S-' || {last_id} + number, 'Kettles', 10, 12.50, {CONTRACT_ID}, {FORWARDER_ID}, '{name(month)}-02'
        from generate_series(1, {count}) number""")
    add_handoffs(f"""
        select id, step, 10, at::timestamptz from shipment, (values ('pickup', '{name(month)}-18'),
          ('loading', '{name(month)}-20'), ('delivery', '{name(month + 1)}-10')) handoffs (step, at)
        where id > {last_id} and (step <> 'delivery' or {arrives}) order by id""")


def lock(month):
    lock_large_month(accountant, name(month))


def report(month):
    return read_large_month(accountant, name(month))


def rows_read():
    """A connection's counts are only sure to be in once it has closed."""
    while int(sql("""select count(*) from pg_stat_activity
            where datname = current_database() and backend_type = 'client backend'""")) > 1:
        time.sleep(0.1)

    # `closing` has just one row for each month.
    return int(sql("""select sum(count) from (
        select relname, seq_tup_read as count from pg_stat_user_tables
        union all select relname, idx_tup_read from pg_stat_user_indexes) counts
        where relname <> 'closing'"""))


def close(month):
    """Returns the month's draft, and the seconds and the rows that it and its lock took."""
    ship(month)
    rows_before = rows_read()
    with server():
        began = time.monotonic()
        draft = report(month)
        lock(month)
        seconds = time.monotonic() - began
    return json.loads(draft), seconds, rows_read() - rows_before


with server():
    _, buyer, accountant = found_company("UTC", name(1))
    ship(1, count=1, arrives=False)
    ship(1)
    lock(1)

early, early_seconds, early_rows = close(2)
assert (len(early["shipments"]), len(early["entries"])) == (SHIPMENTS + 1, 2 * SHIPMENTS)

with server():
    for month in range(3, MONTHS):
        ship(month)
        lock(month)
    call(buyer, "PATCH", "/shipments/2", {"unit_cost": 13})

late, late_seconds, late_rows = close(MONTHS)
assert (len(late["shipments"]), len(late["entries"])) == (SHIPMENTS + 1, 2 * SHIPMENTS + 2)
assert late["shipments"][0]["shipment_id"] == 1
assert [(entry["kind"], entry["for_month"], *(tuple(line.values()) for line in entry["lines"]))
        for entry in late["entries"][:2]] == [
    ("adjustment", name(1), ("goods_in_transit", 5, 0), ("payables", 0, 5)),
    ("adjustment", name(2), ("inventory", 5, 0), ("goods_in_transit", 0, 5))]

print(f"rows read: {early_rows:,} in month 2, and {late_rows:,} in month {MONTHS}")
assert late_rows < 2 * early_rows, (late_rows, early_rows)

# A smaller month is over too soon to be timed.
if SHIPMENTS >= 5_000:
    assert late_seconds < 2 * early_seconds, (late_seconds, early_seconds)

# Each shipment is adjusted for the month that it was loaded in, and the one that it arrived in.
with server():
    call(buyer, "PATCH", f"/contracts/{CONTRACT_ID}", {"passes_at": "delivery"})
    lock(MONTHS + 1)
    assert report(MONTHS + 1).count(b'"adjustment"') == (2 * MONTHS - 1) * SHIPMENTS + 1
    assert not json.loads(report(MONTHS + 2))["entries"]
