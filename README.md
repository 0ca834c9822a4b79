# Whose Goods at Midnight

When a month ends, an importer may own goods that are still at sea, and hold goods that already belong to its customers. This HTTP service works out who owned each shipment at that midnight, and what the company has to book for it. It keeps its data in Postgres.

Each unit of a shipment goes through three handoffs, which are pickup, loading and delivery. Three kinds of people use the service:
- **Buyers** enter contracts and shipments, and say at which handoff each contract passes ownership.
- **Forwarders** enter the handoffs, and any losses on the way, in local time. This page calls both of those records.
- **Accountants** read each month's values, journal entries, losses and uncertain shipments, and then lock the month.

If a missing record leaves a unit's owner in doubt, the report lists it as undecided and doesn't guess. News that comes after a lock becomes an adjustment in the next open month. NOTES.md has the other rules, which an accountant should check.

## Running it
You need Postgres 14 or later to be installed. These commands start the server at http://127.0.0.1:8080 on a development database, and wait until it answers.

    stet build
    export ADMIN_TOKEN=$(openssl rand -hex 16)
    kit/bin/with-database tmp/main &
    until curl -sf -o /dev/null 127.0.0.1:8080/healthz; do sleep 1; done

For production, build with `stet release`. Set DATABASE_URL, ADMIN_TOKEN and HOSTS (the names that it answers to), and HOST and PORT if need be. Several copies can share a database.

Account 1 is an admin who signs in by ADMIN_TOKEN alone. To end that token, change the setting and restart every copy. Other accounts' tokens outlast the change, so after a leak, replace those too.

## Closing a month
Run this example in the same bash shell, on the new database. First the admin adds an account for each role, and gets their tokens.

    api() { curl -sS -H "Authorization: Bearer $1" -X "$2" "127.0.0.1:8080$3" ${4:+--json "$4"}; echo; }
    api $ADMIN_TOKEN POST /accounts '{"name":"Bea","role":"buyer"}'
    api $ADMIN_TOKEN POST /accounts '{"name":"Fred","role":"forwarder"}'
    api $ADMIN_TOKEN POST /accounts '{"name":"Ada","role":"accountant"}'
    token() { api $ADMIN_TOKEN POST /accounts/$1/token | cut -d'"' -f4; }
    BEA=$(token 2) FRED=$(token 3) ADA=$(token 4)

The accountant sets up the books. The buyer enters 100 kettles, which become the company's when they're loaded.

    api $ADA PUT /books '{"zone":"America/New_York","currency":"USD","first_month":"2025-12"}'
    api $BEA POST /contracts '{"reference":"PO-1","kind":"purchase","counterparty":"Acme","passes_at":"loading"}'
    api $BEA POST /shipments '{"reference":"S-1","goods":"Kettles","quantity":100,"unit_cost":12.50,"purchase_id":1,"forwarder_id":3}'

The forwarder reports that 60 were loaded on the morning of January 1 in Shanghai, which is still December in New York. All 100 then arrive, with no record of when the other 40 were loaded.

    api $FRED POST /shipments/1/handoffs '{"step":"loading","quantity":60,"reference":"BL-1","local_time":"2026-01-01T09:00","zone":"Asia/Shanghai"}'
    api $FRED POST /shipments/1/handoffs '{"step":"delivery","quantity":100,"reference":"POD-1","local_time":"2026-01-29T14:00","zone":"America/New_York"}'

To close December, the accountant reads its draft, locks the month, and posts the entries from the locked report.

    api $ADA GET /months/2025-12
    api $ADA POST /months/2025-12/lock
    api $ADA GET /months/2025-12

The company owned 60 units, so the entry debits `goods_in_transit` and credits `payables` 750.00. The other 40 are under `uncertain`, with their `missing` loading. When that turns up, with only a date, December's report stays as it is, and January's gets an adjustment of 500.00 for December.

    api $FRED POST /shipments/1/handoffs '{"step":"loading","quantity":40,"reference":"BL-2","local_time":"2025-12-30","zone":"Asia/Shanghai"}'
    api $ADA GET /months/2026-01

## Warnings
- **Shipments that ended before the books began are booked in the first month.** Its entries take in everything that happened before it. So if you enter past shipments that are already in your ledger, they're counted twice.
- **Correcting a contract rebooks all of its past shipments, so renegotiated terms need a new contract.** Any correction applies to a shipment's whole history, and only locked reports keep what it replaced.
- **A sale that's added to a shipment counts from that shipment's start,** and not from the day that you add it. Adding one in September to goods that reached the warehouse in July books the revenue for July. So goods sold from the warehouse need a new shipment, with a `sale_id` and no `purchase_id`.
- **Restoring a backup brings back the tokens that were replaced since.** Replace them again after a restore.

## Routes
"The office" is every role but the forwarders.

| Route | Who may call it | What it does |
|-|-|-|
| `POST /accounts` | admin | It adds an account with a `name`, and a `role` of `buyer`, `forwarder`, `accountant` or `admin`. |
| `POST /accounts/:id/token` | admin | It returns a new token, and ends the last one. Account 1 gets 409 `token_is_a_setting`. |
| `PUT /books` | accountant | It sets the `zone`, `currency` and `first_month`, which are fixed once a month is locked. |
| `POST /contracts` | buyer | It adds a contract with a `reference`, a `kind` (`purchase` or `sale`), a `counterparty`, and `passes_at` (`pickup`, `loading` or `delivery`). |
| `POST /shipments` | buyer | It adds a shipment with a `reference`, `goods`, a `quantity`, a `unit_cost` and a `forwarder_id`. That needs a `purchase_id`, or a `sale_id` and a `unit_price`, or both. |
| `PATCH /contracts/:id`, `PATCH /shipments/:id` | buyer | They correct any of those fields but `kind`. |
| `GET /accounts`, `/books`, `/contracts`, `/contracts/:id`, `/shipments`, `/shipments/:id` | office | They show what has been entered. |
| `GET /assignments` | any account | It lists shipments without their terms or prices. A forwarder gets its own. |
| `POST /shipments/:id/handoffs` | its forwarder | It adds a handoff with a `step`, a `quantity`, its document's `reference`, a `local_time` (a date and a time, or a date alone) and a `zone`. If the clocks showed that time twice, it needs an `occurrence` of `first` or `second`. |
| `DELETE /shipments/:id/handoffs/:handoff_id` | its forwarder | It voids a mistaken handoff. |
| `POST /shipments/:id/losses` | its forwarder | It adds a loss, which has a handoff's fields with `after` (`pickup` or `loading`) in place of `step`. |
| `DELETE /shipments/:id/losses/:loss_id` | its forwarder | It voids a loss, as when the goods turn up. |
| `GET /shipments/:id/handoffs`, `/shipments/:id/losses`, `/shipments/:id/missing` | its forwarder, office | They list what's recorded, and what must have happened but isn't recorded. |
| `GET /shipments/:id/ownership/:month` | office | It shows any shipment's owners and lost units at a closing, by what's known today. |
| `GET /months` | office | It lists the locked months, and names the next open one. |
| `GET /months/:month` | office | It returns the report, which is a draft until the month is locked. |
| `POST /months/:month/lock` | accountant | It locks the next open month, once that has ended. |

A list returns `items`, and a `next` to pass as `?after=`. A write can be retried safely with an `idempotency-key` header. An error has an `error`, and often a `code` or a `field`. `GET /healthz` needs no token.

## A report
A report has these fields, after its month, status, closing time, zone and currency.
- `shipments` has the shipments that were under way at closing. `owners` splits each one's units among `supplier`, `company`, `customer` and `undecided`. Of those, `company_in_transit` are the company's and outside its warehouse, `held_for_customer` are sold and not yet delivered, and `unconfirmed` could have another owner if a handoff has gone unreported.
- A shipment's `lost` has how many of its units the `supplier`, the `company` and the `customer` had each lost by that closing, in any month. They're left out of `owners`, the other counts, `value` and `totals`. A shipment is no longer under way once every unit is delivered or lost.
- Each shipment has a `value` at cost, and `totals` adds those up.
- `uncertain` has the shipments with undecided units at this closing or the last, and their `missing` records. If late news leaves an earlier closing in doubt, the next open month lists that too, once.
- `losses` has each of the month's losses that isn't voided, whoever bears it: `shipment_id`, the shipment's `reference`, `loss_id`, `month`, `quantity`, `borne_by`, and `value` at cost. The next open month also lists those of locked months that no locked report has listed. After that, a correction shows only as an adjustment.
- `voided_losses` has each loss that a locked report listed and that has since been voided: `shipment_id`, the shipment's `reference`, `loss_id`, and `listed_in`, the month of the report that listed it. They're in order of shipment, then of `loss_id`. Only the next open month has any, so locked reports list each void once. To total the losses, leave these out.
- `entries` has the debits and credits for each shipment. An `adjustment` names the locked month that it corrects in `for_month`. Post them from the locked report, since news can change a draft.

The entries are made up of these movements.

| When units are | Debit | Credit |
|-|-|-|
| Bought | `goods_in_transit` | `payables` |
| Delivered to the company | `inventory` | `goods_in_transit` |
| Picked up from its stock | `goods_in_transit` | `inventory` |
| Sold | `cost_of_sales`, `receivables` | `goods_in_transit`, `revenue` |
| Perhaps sold, or perhaps lost | `undecided_goods` | `goods_in_transit` |
| Lost while they're the company's | `transit_losses` | `goods_in_transit` |

An entry is the net of these for its month. Units that were only perhaps bought aren't booked.

### Large books
A report goes over the shipments that hadn't ended by the last locked closing, and those that have had news since that lock. So the books' age doesn't slow it, though correcting a contract's `passes_at` is news for all of its shipments. With 30,000 new shipments a month, a draft takes about a second, and a lock about three. Other writes wait while a month is being locked. If enough of them are waiting to use up the database connections, so do reads.

**A draft has to fit in 1 GiB of memory, and be made within 2 minutes.** That's about 900 MB of JSON, or 1,200,000 shipments under way that are each uncertain. Past that it gets 507 or 504, but the month can still be locked. A lock saves its report a little at a time, and a locked report is sent the same way, so neither has a limit on its size. A lock has 30 minutes, and takes two or three times as long as its draft.

## Losses
A loss's `after` is the last step that its units went through, and its time is when it was found. **A forwarder who can't tell where units went missing gives the last step at which they were counted.** Lost units take no further step, so a loss, a handoff or a correction that can't be true along with the other records gets 409 `contradiction`. Like a later handoff, a loss proves the steps that its units went through, but never when.

A loss is borne by whoever owned the units once they'd been through `after`, by the shipment's terms as they now stand, and a forwarder is never told who that is. It counts from its own moment, or with a date alone, once that's surely past.
- The company's loss is written off at cost, and the supplier is still owed.
- Nothing is owed or booked for the supplier's loss.
- The customer's loss leaves the sale standing.

**Insurance claims and losses after delivery aren't covered.**

## A date alone
If a document shows no time, a handoff's or a loss's `local_time` may be just its date, such as `2026-07-20`. It still needs a `zone`, and never an `occurrence`. Its `at` shows noon of that day in that zone, and `local_time` is shown as it was typed. It gets 400 if the zone skipped that day, or if its noon is before 1970 or still to come. A forwarder who learns the time voids the record and enters it again.

**Noon decides no owner, no contradiction and nothing that's `missing`.** The record may have happened at any time of its day, up to when it was entered, and its units needn't have moved together.
- **A handoff, a loss or a correction is a contradiction only if no such times would fit.** So a pickup, a loading, a delivery and a loss may all have one date, and so may a loading whose pickup was at 23:59.
- **A handoff is `missing` only if it's needed whichever times are chosen.** If 5 of 10 units are picked up at 15:00, and 5 are loaded that day, they're taken to be the same 5. A loading before 15:00 would prove that the other 5 had moved too, but nothing shows that, so those stay with their earlier owner, as `unconfirmed`.
- **The company's midnight may fall within the day,** as New York's does within August 1 in Shanghai, or July 31 in Los Angeles. Units whose owner depends on the hour are undecided at that closing, unless another record settles which side it was on, and so are those that may have been lost. The record counts in the next month, so until then a delivery's goods stay in transit, and a loss isn't listed or written off. A record that was entered before that midnight is known to have come before it.

A shipment with such undecided units is under `uncertain`, perhaps with nothing `missing`. Look in its lists for a `local_time` with no time, and ask the forwarder for the hour.

## References
A reference is unique among contracts, among shipments, among a shipment's handoffs of one step that aren't voided, and among its losses that aren't voided. A repeat gets 409 `reference_taken`, whether it's added or made by a PATCH.

Two references are the same if they differ only in the case of the letters A to Z, or in white space, wherever it stands. That's every character that Unicode calls white space, such as a tab, a no-break space or the ideographic space U+3000. Every other character counts, even one with no width. So `BL-1` is the same as `b l-1`, but not as `BL1`. A reference is shown exactly as it was typed.

## Time zones
A handoff, a loss and `PUT /books` accept a `zone` only if it's `UTC`, `Etc/UTC`, or a name in the time zone database that has a `/` and doesn't begin with `Etc/`. Any other gets 400. So name a place, such as `Asia/Shanghai`, and not `EST`, which has no summer time, or `Etc/GMT+8`, which is eight hours *behind* UTC.

## Upgrading from an earlier build
Stop every copy of the earlier build before you upgrade. It can't read all that this one saves, and could lock a month wrongly. It won't start again on the upgraded database.

The first start on books that an earlier build locked goes over every shipment once, before it serves anyone. That takes about half a minute for each million. If it's stopped, the next start goes on from there.

This is what becomes of the data that an earlier build saved:
- A report that it locked stays as it was, and may have no `lost`, `losses` or `voided_losses`.
- A date that it took for noon is now read as "A date alone" describes, and any difference in a locked month is an adjustment.
- It may have saved twins, whose references are now the same. Both count until someone corrects them. A PATCH that leaves a twin's reference exactly as it is isn't refused for it, but one that retypes it has to make it differ from the other's.
- Handoffs that it saved in a zone that's now refused keep their moments, and books that it set up in one go on working in it. `PUT /books` refuses that zone even so.
- A token that it stored for account 1 has ended.

## What's proved
The compiler proves the rules below for every input. They hold for one shipment, given its terms, prices, handoffs and losses. They take it that no loss has gone unrecorded.

These are proved of every shipment:
- Its records are found contradictory exactly when they need more units than it has. That counts their order, so units that are picked up after a loading can't be the ones that were loaded. A record with a date alone counts as before or after another only if it would at every time of their days.
- Records that could all be true are never a contradiction, in any order, even if a dated record's units moved at different times.
- Working through its records can't crash, and those that fit still do after any of them is voided. That holds for dates as well as times, but stops short of the owners and amounts at a closing.
- Its owned, undecided and lost units add up to its quantity, and none of those counts is negative.
- The company's units are on the books at cost, with those in transit kept apart. Its lost units are written off at cost, and nobody else's are.
- What's written off, in transit and sold is never worth more, at cost, than the company has bought or taken from its stock.
- An entry's debits equal its credits, if those of the earlier entries did. With what's already booked for its month, it takes each account from its opening balance to its closing one.
- A report that includes the shipment lists that closing's undecided units under `uncertain`. Its totals take in their value, and that of the goods in transit and those held for customers. A report is put together from parts, and writing each item into its list and adding up the parts' totals are only tested.

These are proved if all of its records have a time of day:
- Each party is given exactly the units that it must have owned, whenever the missing handoffs really were. The rest, unless they're lost, are undecided, and each counts once. `company_in_transit` and `held_for_customer` are likewise the fewest that there can have been. This takes it that nothing has happened beyond what the records prove.
- If more handoffs have happened than that, no more units are given to the wrong party than are `unconfirmed`.
- Each loss from before the closing counts once in `lost`, for whoever owned its units once they'd been through its last step. No other does. A handoff or a loss at the closing's very moment counts as after it.
- Revenue, receivables and the cost of sales are for just the units that the customer surely owned or had lost.
- Payables are for just the bought units that can't still have been the supplier's, and weren't its loss. `undecided_goods` holds the undecided units that the company had surely bought, or that came from its stock.

**If even one record has a date alone, that second list is only tested,** with the differences that "A date alone" describes. The program first works out how far the units can have got, and which may have been lost, and that part isn't proved. What's proved is that the owners and amounts follow from its answer.

The proofs don't cover turning local times and midnight into moments, loading, saving, JSON, the routes or a month's lock. Nor do they cover what's `missing`, which shipments a report goes over or which entries and losses it lists, or show that no other call panics.

## What's checked at run time
The database refuses any write, from any program, that would:
- leave a shipment with handoffs and losses that don't fit its quantity, past the limits on quantity and value, or sold before it's bought
- move the `at` of a date alone outside the day that's saved with it
- store an entry that doesn't balance, or that's for a later month than its own
- change or delete a locked report or a stored entry, or add to either for a month that's already locked
- lock a month out of order, or change the books once one is locked
- store a token for account 1

It also notes each write to a shipment, its handoffs, its losses or its terms as news, from any program. With the triggers turned off, a report can overlook such a write. A report or an upgrade fails if it meets a shipment that got past those rules. Either also fails if what's worked out from a shipment's dates is impossible, such as more units loaded than picked up.

## What's only tested
- **Whole reports.** A plain model tries every place that a few units could have been. The server is compared with it through partial handoffs, losses, dates alone, voids, corrections and locks, on every field of `shipments`, `totals`, `uncertain`, `losses`, `voided_losses` and `entries`. That's what covers loading and saving, which shipments are listed, the company's total, the missing records, each line's account, that `unconfirmed` is no larger than need be, that each adjustment lands once in the next open month, that each loss and each void is listed once and in the right report, and that no doubt about a locked month goes unlisted.
- **Late news.** The model also follows news of shipments that ended in a locked month, with upgrades in between, to check that none is overlooked. Each kind of write is tried on the database itself, and one during a lock.
- **Large books.** A 340 MB report is locked and read back by a server with 200 MB of memory. A draft and a lock have to read about as many rows after three years as after a month. slow/real_sizes.sh runs those with 450,000 shipments under way, and with 30,000 new ones in each of 96 months.
- **References.** They're tested with drawn ways to type a few documents, with every ASCII character, and on a database that already has twins. It's the server that refuses a retyped one. The database only refuses an exact repeat, or for a loss, a retyped one too.
- **Dates alone.** What's `missing`, and how far the units can have got, are compared with every way to give a few dated units an hour, and the owners with drawn units' real histories. Noon and the day's ends are tried around every change of clocks since 1970.
- **Local times and midnight.** They're tested by examples, and in the model. Which zones are accepted is tried with every name in the time zone database.
- **Who may do what.** Every route is called with every role, and every write with a token that ends on the way. Drawn replacements and changes of ADMIN_TOKEN have to leave only each account's latest token working.
- **What a forwarder can tell.** It calls every route on two servers that differ in a price, a contract's terms, whose a loss is, or a rival's shipment or handoff, and has to be sent the same bytes. That leaves out how long a reply takes, and the gaps between ids, which do count a rival's shipments, handoffs and losses (NOTES.md).
- **Races and faults.** Writers race each other and a lock, and a month is locked under simulated faults.
- **The database's rules.** Each is tried with statements that no route would send, and the database has to accept just the handoffs and losses that the proved code does.
