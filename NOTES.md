# Notes

## Open questions
SPEC.md is silent on these. Each has the answer that the program gives today.

1. **Has a handoff that nobody recorded happened?** Only if a later handoff proves it. Otherwise the units stay with their earlier owner, and the report counts them as `unconfirmed`. Calling them undecided would put nearly every moving shipment on the uncertain list.
2. **What does the general ledger already book?** Nothing about these shipments. The entries cover each purchase, receipt and sale in full, and aren't accruals to reverse. If another system books warehouse receipts too, they'd be counted twice.
3. **Can ownership pass before pickup,** as in a bill-and-hold sale? No: it passes at one of the three handoffs. Goods "held for customers" are those that are sold and not yet delivered.
4. **What are goods worth?** Their unit cost, in whole cents of the books' one currency. There's no freight, duty or exchange rate.
5. **Whose midnight is it?** The company's, in the one time zone of its books. One database serves one company.

## Rules that must always hold
1. Every unit has one owner at closing, or is listed as undecided. None is lost or counted twice.
2. A later handoff proves that the earlier ones happened, but never when. If the owner depends on a time that nobody recorded, the unit is undecided.
3. A handoff counts toward a month only if it came before the company's midnight, wherever in the world it was entered.
4. Every entry balances, and only what the company owned is valued as its goods.
5. A locked month never changes.
6. Late news is booked once, in the next open month, and brings the books to where they'd be had it come on time.
7. A forwarder reaches only its own shipments, and never sees a price. Only buyers set terms, and only accountants lock a month.
