# Notes

## Open questions about the spec
- **What does `until` do to coffee that's already agreed?** Delivered and outstanding must add up to
  the amount agreed, so `until` can't forgive part of a delivery. It calls off whole deliveries that
  are neither begun nor overdue, and the report takes those out of the amount agreed and says so.
- **May an event be entered late?** Events are applied by their dates, wherever they are in the file,
  so a late weighing ticket doesn't put a grower in default. The command keeps no state, so whoever
  edits the file can rewrite the past, even a fixing, by adding an earlier one.
- **What if the price is never fixed?** The coffee still has to be paid for, so the price is fixed at
  the quote of the window's last day, or the first one after it.
- **Is money owed too?** The spec names no payments, but a price and a bonus mean little without
  them. Each delivery raises a bill, and the buyer's payments are events.

## Rules that must always hold
1. Only the party who holds a choice can exercise it, only once, and only within its window.
2. Delivered and outstanding kilograms always add up to the amount agreed.
3. A fixed price never changes.
4. An event that fits no obligation is set aside with a reason, and changes nothing.
5. Every kilogram that I deliver is billed once, at its price and bonus, and `until` never takes away
   a delivery that I've begun.
6. Whoever misses a deadline is named, and still owes what was due. Nobody else is blamed.
