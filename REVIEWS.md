# Reviews

## 2027-01-09, at ff89e88
**No bug found.**

### What was tried
All of it went through the built server, on Postgres.
- 3,600 drawn shipments with known real histories, under every pair of terms, with losses, dates alone and records left out, in nine zones and four zones' books. The news came shuffled, and raced five months' locks. Owners, ledger balances, adjustments and listed losses all agreed with what had really happened, within `undecided` and `unconfirmed`.
- Skipped and repeated days and hours, 1970, today, and malformed dates, zones, amounts, references and patches.
- A stranger, a rival forwarder, repeated and reused idempotency keys, two locks at once, a kill and a restart, and an upgrade from the build before dates.
- Sizes, with rows added by SQL. A lock took 1.4 s for 200 shipments of 3,000 records, 3 s for a 90 MB report, 10 s for 330,000 shipments, and 9 s for 100,000 shipments in the books' 60th month.

### For the owner to decide
Each of these follows from the ticket or from a written rule, but could hurt a user. The books are in `America/New_York`. Unless a case says otherwise, so are its records, and a shipment is 10 units at 12.50, bought at loading. Dates are in 2026.

1. **A date alone can get a true record with a time refused.** The goods are bought at pickup. 5 are picked up at `07-10T15:00` and loaded on `07-10`. The pickup of the other 5 at `07-25T09:00` gets 409 `contradiction`, which doesn't point to the loading. Until someone finds that loading's hour, 5 units stay undecided, and July owes 62.50 and not 125.00. NOTES.md's question 2 only mentions refusing the dated record itself. Should a record be accepted if any hour would fit?
2. **Records with one date can be refused if their zones differ.** A pickup of 10 on `07-10` in `America/Chicago`, and then a loading of 10 on `07-10` in New York, gets 409, since New York's noon comes first. So does a pickup of 10 on `07-10` after a loading at `07-10T09:00`. README.md says that the steps "may all have one date".
3. **Noon can decide a closing, though README.md says that it never does where another hour would change it.** All 10 are picked up at `07-10T09:00`, 5 are loaded at `08-12T09:00`, and 5 are delivered on `08-12`. August gives 5 to the supplier, as `unconfirmed`, and credits `payables` 62.50. Nothing is `uncertain`. With the delivery at 08:00, the company has all 10 and owes 125.00, and July has 5 undecided. The answer is the ticket's and the likelier one, so it's probably the promise that should change, there and in NOTES.md's question 1.
4. **A date at the month's end isn't booked in the month of its noon** (question 1). A loading on `07-31` in Chicago or Los Angeles leaves July with 10 undecided and no entry, though the ticket's noon would book 125.00. A delivery on `07-31` in Los Angeles reaches `inventory` in August, and that shipment isn't under `uncertain`, so nothing prompts anyone to ask for the hour.
5. **Locked reports can overstate the losses.** July is locked with a loss of 3 on `07-20`. The forwarder learns the time, voids it and enters it again, as the ticket tells them to. August lists a second loss of 37.50 for July, with no sign that the first was voided. The entries are right, but the lists add up to 75.00. If a supplier's listed loss is simply voided, no later report says so.
6. **Silence never makes a shipment uncertain.** With only a pickup on `07-01`, December still gives all 10 to the supplier and books nothing. They're `unconfirmed`, but neither `uncertain` nor `totals` shows that.
7. **A sale that's added later is booked in the past.** Adding one to goods that were delivered on `07-20`, once July is locked, gives August an adjustment with July revenue. README.md warns of it, but the PATCH doesn't.
8. **An old copy that's still running after the upgrade can lock a month by noon.** With a loading on `08-31` in Los Angeles, it locked August with 125.00 booked and nothing undecided. September's adjustment put the books right, but August's report stays so. README.md says to stop such copies, and nothing enforces it until they restart.

## 2027-01-09, second review, at 14996a8
**Two bugs, in both of which a month can't be locked.** Each needs hundreds of thousands of shipments on record, or more. No wrong owner or amount was found.

### Bugs
Both were seen in a release build on four cores, with Postgres 15 on the same machine. The shipments, their handoffs and most of the earlier months' locks and entries were added by SQL. Real locks on top of those rows, in months 12 to 60, found nothing to adjust.

The business is the same in both, at README.md's size of 30,000 under way. The books are in UTC. Each month has 30,000 new shipments of 10 units at 12.50, on one contract that passes at loading. They're picked up on the 18th, loaded on the 20th and delivered on the next month's 10th. Every month is locked in turn.

1. **A lock takes longer every month, until no month can be locked.**
   - Input: that business, with no late news or correction.
   - Right answer: 201, in seconds. Every report is of the same size, with 30,000 shipments and 60,000 entries. README.md says that a report goes over every shipment, but also that with 30,000 under way it takes about a second, and it gives no limit on the books' age.
   - What it did: see the table. In month 96, on a vacuumed database and a restarted server, the draft got 504 too, and `next_open` didn't move. Nothing can be deleted and months lock in order, so no caller can get past it. From month 48, a PATCH sent during the lock waited 30 s and got 503.

   | Month | Shipments on record | `POST /months/:month/lock` |
   |-|-|-|
   | 12 | 360,000 | 201 in 10 s |
   | 24 | 720,000 | 201 in 18 s |
   | 48 | 1,440,000 | 201 in 49 s |
   | 60 | 1,800,000 | 201 in 62 s |
   | 72 | 2,160,000 | 503 after 120 s, and then 201 in 107 s |
   | 96 | 2,880,000 | 503 after 120 s, both times |

2. **A month with a very large report can be read as a draft, but its lock gets 500.**
   - Input: lock 24 months of that business, `PATCH` the contract to `{"passes_at":"delivery"}`, which gets 200, and lock month 25.
   - Right answer: 201, with the adjustments that the draft shows, by rule 6. The only limit that NOTES.md puts on a report is on its totals, and these are far below it.
   - What it did: the draft got 200, with 300 MB. The lock got 500 `it failed` after 20 s, both times, and the next month got 409 `earlier_month_open`. Nothing was saved. The month could be locked once the correction was undone, which leaves the books wrong.
   - It needs no correction or history. Take 450,000 shipments of 100 units, each with 60 loaded on `2026-07-20` and 100 delivered on `2026-08-20`, in books that begin in July. July's draft has 327 MB, and its lock gets 500 for going over a request's memory limit. With 350,000, it has 254 MB and is locked.

### What else was tried
All of it went through the built server, and none of it found a bug.
- 72,000 drawn writes on 2,400 shipments, with records that needn't be true, dates around month ends in zones up to 25 hours apart, voids, and corrections of costs, quantities and terms, between six locks. Each draft matched its locked report, the posted entries matched every month's owners, and no loss was listed twice.
- Closings in 518 zones, against Python's: every month since 2026, and each since 1971 with a change of clocks near its midnight. They differed only from October 2026, in 12 zones of Canada, Cuba, Morocco and Western Sahara. The program's rules are the newer (2026f against 2025b).
- A lock whose database connection was cut or whose caller hung up, and then its retry. A lock beside 40 drafts, or ahead of 50 writers. A draft during corrections. A dump and a restore.
- 200 shipments that each have 1,500 dates and 1,500 times within one day, which were locked in 1.6 s.
- Offsets and fractions in times, NUL and other odd text, paging, nulls in patches, and idempotency keys across paths and accounts.

### For the owner to decide
These go on from the first review's cases, with the same books and shipment.

9. **A retyped document can count twice, though rule 9 says "whatever capitals".** Loadings of 5 as `ТН-1` and `тн-1`, in Cyrillic, both get 201, and July owes 125.00 and not 62.50. So do `BL-1` and the full-width `ＢＬ－１`, or `BL-1` with a zero-width space in it. README.md says that only A to Z are matched, so either rule 9 or the matching should change.
10. **A mistyped year is booked without a warning.** With July and August locked, a loading on `2025-09-20`, meant for 2026, gets 201, though it's ten months before the books begin. September gets an adjustment of 125.00 for July, and nothing is `uncertain`.
11. **Shipments that ended before the books began are booked in the first month.** One delivered on `03-10` debits `inventory` and credits `payables` 125.00 in July, as a `regular` entry. A company that enters its past shipments, and has them in its ledger already, counts them twice.
12. **A forwarder can undo a finished purchase in locked months.** A shipment is loaded in July and delivered in August, both are locked, and it's given to another forwarder, who voids both records. September takes 125.00 out of `inventory` and `payables`. Nobody in the office approves that, and it isn't under `uncertain`.
13. **Nothing shows who corrected a price or a term, or what it was.** A buyer changes a `unit_cost` from 12.50 to 99.00, and the accountant sees an adjustment of 865.00 with no reason. A buyer who patches `passes_at` because the contract was renegotiated rebooks all of its past shipments too.
14. **Restoring a backup brings back the tokens that were replaced since.** A forwarder's token that had been getting 401 saved a handoff after the restore. README.md doesn't say to replace them again.
