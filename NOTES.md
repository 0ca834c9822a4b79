# Notes

## Open questions
None.

## Rules that must always hold
1. At every closing, each unit has one owner, is listed as undecided, or is one party's loss. So a shipment's `owners` and `lost` add up to its quantity.
2. A later handoff or a loss proves that the earlier handoffs happened, but never when. If the owner depends on a time that nobody recorded, the unit is undecided. But a unit that only some times within a date's day would prove to have moved stays with its earlier owner, as `unconfirmed`.
3. A handoff or a loss counts toward a month only if it came before the company's midnight, wherever in the world it was entered.
4. Every entry balances, and only what the company owned is valued as its goods.
5. A locked month never changes.
6. Late news is booked once, in the next open month, and brings the books to where they'd be had it come on time.
7. A forwarder reaches only its own shipments, and never sees a price or learns whose a loss is. Only buyers set terms, and only accountants lock a month.
8. Once a token has been replaced, nothing more is saved with it.
9. A document counts once, whatever white space or capitals A to Z it's retyped with. Twins that an earlier build saved are the exception, since nothing that's saved may be lost or revalued by an upgrade.
10. Once ADMIN_TOKEN is changed, no earlier token acts as account 1.
11. Only units that the company owned when they were lost are written off, and each only once.
12. Lost units take no further step.
13. Records that could all be true are never a contradiction, in any order.
14. No late news or correction is overlooked, however old its shipment.
15. Any month whose draft can be read can be locked, and read again.

## Other rules
- A handoff that nobody recorded has happened only if a later one proves it, whatever the times of any dated records were. Otherwise the units stay with their earlier owner, and the report counts them as `unconfirmed`, not as undecided.
- The general ledger is taken to book nothing else about these shipments. The entries cover each purchase, receipt and sale in full, and aren't accruals to reverse. If another system books warehouse receipts too, they're counted twice.
- Ownership passes at one of the three handoffs, and never before pickup, as it would in a bill-and-hold sale. Goods "held for customers" are those that are sold and not yet delivered.
- Goods are worth their unit cost, in whole cents of the books' one currency. There's no freight, duty or exchange rate.
- Midnight is the company's, in the one time zone of its books. One database serves one company.
- A forwarder may know how busy the others are. Shipments, handoffs and losses are each numbered in one sequence, so the gaps between its own ids count the others', though they say nothing else about them.
- A sale that's added later counts from the shipment's start. Adding one in September to goods that reached the warehouse in July books the revenue for July, so a sale from stock needs a shipment of its own.
- A shipment's units are counted, not named. A handoff or a loss is taken to be of units that were ready for it, and only otherwise to prove that others came through the earlier steps unrecorded.
- Handoffs and losses may be entered in any order. One that can't be true along with the others gets 409 `contradiction`, and so does a correction that would cause that.
- Handoffs at the same moment are taken in the order pickup, loading, delivery, and losses come after them.
- A handoff or a loss needs a time of day, or a date alone, whose `at` is noon. That moment has to be from 1970 up to now. A time or a whole day that the clocks skipped is refused. If they skipped only noon, as Khartoum's did on 2000-01-15, it's when noon would have been without the change.
- A record with a date alone may have happened at any time of its day, up to when it was entered, and its units needn't have moved together. Of those times, a closing goes by the ones that need no more handoffs than are `missing`. Units whose owner depends on which it was are undecided, and so are those that may already have been lost. Rarely, that takes in some whose loss the day's later records would show to be after the closing.
- Such a record counts toward a month only if all of that time came before the closing. Until then, its delivered goods stay in transit, and its loss isn't listed or written off.
- `PUT /books` refuses a zone that isn't a place's or UTC, even if the books are already in it.
- A PATCH that retypes a twin's reference is refused, unless it ends up different from the other's.
- A shipment with both a purchase and a sale goes straight from the supplier to the customer, and can't be sold at an earlier step than it's bought.
- A correction applies to a shipment's whole history. Only locked reports keep what it replaced.
- To close a shipment that left short, a buyer lowers its quantity. If it arrived short, its forwarder records a loss. To cancel one that has no handoffs or losses, a buyer sets its quantity to 0. Nothing is deleted.
- A shipment has one forwarder at a time, who may void an earlier forwarder's handoffs and losses.
- A shipment is under way at a closing if some unit was neither delivered nor lost, and it either had been entered or may have been picked up.
- The first month's entries take in everything that happened before it.
- A month can be locked with undecided units. They're booked in the first month by whose end a handoff or a loss proves that they had passed.
- Late news gets an adjustment for each locked month whose entry it changes, even if they cancel out. News that changes no amount gets none.
- A doubt about a locked closing is listed again whenever its number of units changes, unless to 0. Of the locked closings before a shipment's first handoff or loss can have been, the last stands for all the earlier ones.
- Until a loss's moment its units are like any others, except that they can't have taken a step beyond its `after`. So they aren't `unconfirmed` for such a step.
- A loss may have the same reference as a handoff, as when one receipt shows what arrived and what didn't.
- A report's `losses` are in order of shipment, then of `at`, then of id. One from before the books' first month has that month as its `month`.
- Locked reports list each loss once. One that's voided and entered again is a new loss, so it's listed again, even if no amount changes, and the old one is under `voided_losses`.
- A shipment has at most 1,000,000,000 units and 3,000 handoffs and losses, together, that aren't voided. One more of either gets 409 `too_many_handoffs`. Its whole cost, and its whole price, are at most 1,000,000,000,000. A report fails with 500 if a total passes 92,233 times that.
- Time zones' rules are built into the program, so it has to be rebuilt when a country changes its clocks. Saved handoffs, losses and locked closings keep their moments, and a saved date keeps its day's start and end.
