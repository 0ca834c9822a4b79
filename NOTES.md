# Notes

## Open questions
None.

## Rules that must always hold
1. At every closing, each unit has one owner, is listed as undecided, or is one party's loss. So a shipment's `owners` and `lost` add up to its quantity.
2. A later handoff or a loss proves that the earlier handoffs happened, but never when. If the owner depends on a time that nobody recorded, the unit is undecided. A handoff that nobody recorded has happened only if it's proved whatever the times of any dated records were. Otherwise its units stay with their earlier owner, as `unconfirmed`.
3. A handoff or a loss counts toward a month only if it came before the company's midnight, wherever in the world it was entered.
4. Records that could all be true are never a contradiction, in any order.
5. Lost units take no further step.
6. Every entry balances, and only what the company owned is valued as its goods. Only units that it owned when they were lost are written off, and each only once.
7. A locked month never changes.
8. Late news or a correction is booked once, in the next open month, however old its shipment. It brings the books to where they'd be had it come on time.
9. Any month whose draft can be read can be locked, and read again.
10. A document counts once, whatever white space or capitals A to Z it's retyped with. Twins that an earlier build saved are the exception, since nothing that's saved may be lost or revalued by an upgrade.
11. A forwarder reaches only its own shipments, and never sees a price or learns whose a loss is. Only buyers set terms, and only accountants lock a month.
12. Once a token has been replaced, nothing more is saved with it. Once ADMIN_TOKEN is changed, no earlier token acts as account 1.

## Other rules

### The books
- One database serves one company, whose books have one time zone and one currency.
- Goods are worth their unit cost, in whole cents. There's no freight, duty or exchange rate.
- The general ledger is taken to book nothing else about these shipments. The entries cover each purchase, receipt and sale in full, and aren't accruals to reverse. If another system books warehouse receipts too, they're counted twice.

### Shipments
- Ownership passes at one of the three handoffs, and never before pickup, as it would in a bill-and-hold sale.
- A shipment with both a purchase and a sale goes straight from the supplier to the customer, and can't be sold at an earlier step than it's bought.
- To close a shipment that left short, a buyer lowers its quantity. If it arrived short, its forwarder records a loss. To cancel one that has no handoffs or losses, a buyer sets its quantity to 0. Nothing is deleted.
- A shipment has one forwarder at a time, who may void an earlier forwarder's handoffs and losses.
- A forwarder may know how busy the others are. Shipments, handoffs and losses are each numbered in one sequence, so the gaps between its own ids count the others', though they say nothing else about them.
- A shipment has at most 1,000,000,000 units and 3,000 handoffs and losses, together, that aren't voided. One more of either gets 409 `too_many_handoffs`. Its whole cost, and its whole price, are at most 1,000,000,000,000. A report fails with 500 if a total passes 92,233 times that.

### Handoffs and losses
- A shipment's units are counted, not named. A handoff or a loss is taken to be of units that were ready for it, and only otherwise to prove that others came through the earlier steps unrecorded.
- Handoffs at the same moment are taken in the order pickup, loading, delivery, and losses come after them.
- Until a loss's moment its units can't have taken a step beyond its `after`, so they aren't `unconfirmed` for such a step.
- A time of day has to be from 1970 up to now, and can't be one that the clocks skipped. If they skipped a date's noon but not the whole day, as Khartoum's did on 2000-01-15, its `at` is when noon would have been without the change.
- Of the times that a dated record may have had, a closing goes by the ones that need no more handoffs than are `missing`. Rarely, the units that are undecided because they may have been lost take in some whose loss the day's later records would show to be after the closing.
- Time zones' rules are built into the program, so it has to be rebuilt when a country changes its clocks. Saved handoffs, losses and locked closings keep their moments, and a saved date keeps its day's start and end.

### Reports
- A shipment is under way at a closing if some unit was neither delivered nor lost, and it either had been entered or may have been picked up.
- A month can be locked with undecided units. They're booked in the first month by whose end a handoff or a loss proves that they had passed.
- Late news gets an adjustment for each locked month whose entry it changes, even if they cancel out. News that changes no amount gets none.
- A doubt about a locked closing is listed again whenever its number of units changes, unless to 0. Of the locked closings before a shipment's first handoff or loss can have been, the last stands for all the earlier ones.
- A report's `losses` are in order of shipment, then of `at`, then of id. One from before the books' first month has that month as its `month`.
- A loss that's voided and entered again is a new loss, so it's listed again, even if no amount changes.
