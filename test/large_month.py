#!/usr/bin/env python3
"""Reads and locks a month whose report has over 300 MB.

The arguments are the number of shipments, and how many characters to pad their names with. Each of
those takes six bytes in JSON, so that a few shipments make a large report.
"""
import json
import sys

from harness import (CONTRACT_ID, FORWARDER_ID, add_handoffs, found_company, lock_large_month,
                     read_large_month, server, skip_without_psql, sql)

skip_without_psql()

SHIPMENTS, PADDING = map(int, sys.argv[1:] or [65_000, 190])

with server():
    _, _, accountant = found_company("America/New_York", "2026-07")
    sql(f"""
        insert into shipment (reference, goods, quantity, unit_cost, purchase_id, forwarder_id)
        select 'S-' || number || padding, 'Kettles' || padding, 100, 12.50, {CONTRACT_ID}, {FORWARDER_ID}
        from generate_series(1, {SHIPMENTS}) number, repeat(chr(1), {PADDING}) padding""")
    add_handoffs("""
        select id, step, units, at::timestamptz from shipment, (values
          ('loading', 60, '2026-07-20 14:00'), ('delivery', 100, '2026-08-20 14:00')
        ) handoffs (step, units, at) order by id""")
    draft = read_large_month(accountant, "2026-07")

# This server has less memory than the report's size, so it can't be holding all of it at once.
with server(STET_MEMORY="200M"):
    lock_large_month(accountant, "2026-07")
    locked = read_large_month(accountant, "2026-07")

assert locked == draft.replace(b'"status":"open"', b'"status":"locked"', 1)
july = json.loads(locked)
assert (july["totals"]["company"], july["totals"]["undecided"]) == (SHIPMENTS * 750, SHIPMENTS * 500)
for name in ["shipments", "uncertain", "entries"]:
    assert [item["shipment_id"] for item in july[name]] == list(range(1, SHIPMENTS + 1)), name
assert sql("select sum(payables) from entry").strip() == f"{SHIPMENTS * -750}.00"
