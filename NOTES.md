# Notes

## Open questions
Each has the answer that the program gives today.

1. **Which characters are a reference's spaces, line breaks and no-break spaces?** The space is U+0020. The line breaks are all of Unicode's: U+000A to U+000D, U+0085, U+2028 and U+2029. The no-break spaces are U+00A0, U+2007 and U+202F. Other spaces count, such as the ideographic one (U+3000) that a Chinese keyboard can type, and so do characters with no width.

## Rules that must always hold
1. Every unit has one owner at closing, or is listed as undecided. None is lost or counted twice.
2. A later handoff proves that the earlier ones happened, but never when. If the owner depends on a time that nobody recorded, the unit is undecided.
3. A handoff counts toward a month only if it came before the company's midnight, wherever in the world it was entered.
4. Every entry balances, and only what the company owned is valued as its goods.
5. A locked month never changes.
6. Late news is booked once, in the next open month, and brings the books to where they'd be had it come on time.
7. A forwarder reaches only its own shipments, and never sees a price. Only buyers set terms, and only accountants lock a month.
8. Once a token has been replaced, nothing more is saved with it.
9. A document counts once, whatever capitals or spaces it's retyped with. Twins that an earlier build saved are the exception, since nothing that's saved may be lost or revalued by an upgrade.
10. Once ADMIN_TOKEN is changed, no earlier token acts as account 1.

## Other rules
- A handoff that nobody recorded has happened only if a later one proves it. Otherwise the units stay with their earlier owner, and the report counts them as `unconfirmed`, not as undecided.
- The general ledger is taken to book nothing else about these shipments. The entries cover each purchase, receipt and sale in full, and aren't accruals to reverse. If another system books warehouse receipts too, they're counted twice.
- Ownership passes at one of the three handoffs, and never before pickup, as it would in a bill-and-hold sale. Goods "held for customers" are those that are sold and not yet delivered.
- Goods are worth their unit cost, in whole cents of the books' one currency. There's no freight, duty or exchange rate.
- Midnight is the company's, in the one time zone of its books. One database serves one company.
- A forwarder may know how busy the others are. Shipments and handoffs are each numbered in one sequence, so the gaps between its own ids count the others', though they say nothing else about them.
- A sale that's added later counts from the shipment's start. Adding one in September to goods that reached the warehouse in July books the revenue for July, so a sale from stock needs a shipment of its own.
- A shipment's units are counted, not named. A handoff is taken to move units that were ready for it, and only otherwise to prove that others came through the earlier steps unrecorded.
- Handoffs may be entered in any order. One that can't be true along with the others gets 409 `contradiction`, and so does a correction that would cause that.
- Handoffs at the same moment are taken in the order pickup, loading, delivery.
- A handoff needs a time of day, from 1970 up to now. A time that the clocks skipped is refused.
- `PUT /books` refuses a zone that isn't a place's or UTC, even if the books are already in it.
- A PATCH that retypes a twin's reference is refused, unless it ends up different from the other's.
- A shipment with both a purchase and a sale goes straight from the supplier to the customer, and can't be sold at an earlier step than it's bought.
- A correction applies to a shipment's whole history. Only locked reports keep what it replaced.
- To close a short shipment, a buyer lowers its quantity. To cancel one that has no handoffs, they set it to 0. Nothing is deleted.
- A shipment has one forwarder at a time, who may void an earlier forwarder's handoffs.
- A shipment is under way at a closing if it wasn't fully delivered, and either had been entered or may have been picked up.
- The first month's entries take in everything that happened before it.
- A month can be locked with undecided units. They're booked in the first month by whose end a handoff proves that they had passed.
- Late news gets an adjustment for each locked month whose entry it changes, even if they cancel out. News that changes no amount gets none.
- A doubt about a locked closing is listed again whenever its number of units changes, unless to 0. Of the locked closings before a shipment's first handoff, the last stands for all the earlier ones.
- A shipment has at most 1,000,000,000 units and 3,000 handoffs that aren't voided. Its whole cost, and its whole price, are at most 1,000,000,000,000. A report fails with 500 if a total passes 92,233 times that.
- Time zones' rules are built into the program, so it has to be rebuilt when a country changes its clocks. Saved handoffs and locked closings keep their moments.
