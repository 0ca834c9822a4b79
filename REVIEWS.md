# Reviews

## 2027-01-09, at ff89e88
**No bug found.**

### What was tried
All of it went through the built server, on Postgres.
- 3,600 drawn shipments with known real histories, under every pair of terms, with losses, dates alone and records left out, in nine zones and four zones' books. The news came shuffled, and raced five months' locks. Owners, ledger balances, adjustments and listed losses all agreed with what had really happened, within `undecided` and `unconfirmed`.
- Skipped and repeated days and hours, 1970, today, and malformed dates, zones, amounts, references and patches.
- A stranger, a rival forwarder, repeated and reused idempotency keys, two locks at once, a kill and a restart, and an upgrade from the build before dates.
- Sizes, with rows added by SQL. A lock took 1.4 s for 200 shipments of 3,000 records, 3 s for a 90 MB report, 10 s for 330,000 shipments, and 9 s for 100,000 shipments in the books' 60th month.

### For the owner to decide
Each of these follows from the ticket or from a written rule, but could hurt a user. The books are in `America/New_York`. Unless a case says otherwise, so are its records, and a shipment is 10 units at 12.50, bought at loading. Dates are in 2026.

1. **A date alone can get a true record with a time refused.** The goods are bought at pickup. 5 are picked up at `07-10T15:00` and loaded on `07-10`. The pickup of the other 5 at `07-25T09:00` gets 409 `contradiction`, which doesn't point to the loading. Until someone finds that loading's hour, 5 units stay undecided, and July owes 62.50 and not 125.00. NOTES.md's question 2 only mentions refusing the dated record itself. Should a record be accepted if any hour would fit?
2. **Records with one date can be refused if their zones differ.** A pickup of 10 on `07-10` in `America/Chicago`, and then a loading of 10 on `07-10` in New York, gets 409, since New York's noon comes first. So does a pickup of 10 on `07-10` after a loading at `07-10T09:00`. README.md says that the steps "may all have one date".
3. **Noon can decide a closing, though README.md says that it never does where another hour would change it.** All 10 are picked up at `07-10T09:00`, 5 are loaded at `08-12T09:00`, and 5 are delivered on `08-12`. August gives 5 to the supplier, as `unconfirmed`, and credits `payables` 62.50. Nothing is `uncertain`. With the delivery at 08:00, the company has all 10 and owes 125.00, and July has 5 undecided. The answer is the ticket's and the likelier one, so it's probably the promise that should change, there and in NOTES.md's question 1.
4. **A date at the month's end isn't booked in the month of its noon** (question 1). A loading on `07-31` in Chicago or Los Angeles leaves July with 10 undecided and no entry, though the ticket's noon would book 125.00. A delivery on `07-31` in Los Angeles reaches `inventory` in August, and that shipment isn't under `uncertain`, so nothing prompts anyone to ask for the hour.
5. **Locked reports can overstate the losses.** July is locked with a loss of 3 on `07-20`. The forwarder learns the time, voids it and enters it again, as the ticket tells them to. August lists a second loss of 37.50 for July, with no sign that the first was voided. The entries are right, but the lists add up to 75.00. If a supplier's listed loss is simply voided, no later report says so.
6. **Silence never makes a shipment uncertain.** With only a pickup on `07-01`, December still gives all 10 to the supplier and books nothing. They're `unconfirmed`, but neither `uncertain` nor `totals` shows that.
7. **A sale that's added later is booked in the past.** Adding one to goods that were delivered on `07-20`, once July is locked, gives August an adjustment with July revenue. README.md warns of it, but the PATCH doesn't.
8. **An old copy that's still running after the upgrade can lock a month by noon.** With a loading on `08-31` in Los Angeles, it locked August with 125.00 booked and nothing undecided. September's adjustment put the books right, but August's report stays so. README.md says to stop such copies, and nothing enforces it until they restart.
