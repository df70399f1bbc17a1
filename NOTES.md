# Notes

## Open questions about the spec
- **May a late entry change a fixed price or a choice?** Today it can, so rules 1 and 3 below hold only
  for one events file. Events are applied by their dates, wherever they are in the file, so that a late
  weighing ticket doesn't put a grower in default. But add a second fixing or choice with an earlier
  date, and it replaces the first, even after delivery and payment. Add the missing quote for a lapsed
  right's last day, and its price moves too. To stop that, either the file has to be in order of
  arrival, with such lines set aside, or the command has to save what it has reported as settled.
- **What does `until` do to coffee that's already agreed?** Delivered and outstanding must add up to
  the amount agreed, so `until` can't forgive part of a delivery. It calls off whole deliveries that
  are neither begun nor overdue, and the report takes those out of the amount agreed and says so. It
  acts at the end of the day, so a grower who sees the quote pass the limit can keep a whole delivery
  alive with 0.01 kg. It could instead act as the day begins.
- **What if the price is never fixed?** The coffee still has to be paid for, so the price is fixed at
  the quote of the window's last day, or the first one after it.
- **Should a late delivery cost the other party its right?** Deadlines don't move, so a grower whose
  sample comes after the buyer's window has closed takes away the buyer's choice. The window could
  instead be extended.
- **Should an overweight lot count in part?** 100.5 kg for a delivery of 100 kg is set aside whole, and
  the grower is named as 100 kg short until the line is corrected. Only the excess could be set aside.
- **Is money owed too?** The spec names no payments, but a price and a bonus mean little without
  them. Each delivery raises a bill, and the buyer's payments are events.

## Rules that must always hold
1. Only the party who holds a choice can exercise it, only once, and only within its window.
2. Delivered and outstanding kilograms always add up to the amount agreed.
3. A fixed price never changes.
4. An event that fits no obligation is set aside with a reason, and changes nothing.
5. Every kilogram that I deliver is billed once, at its price and bonus, and `until` never takes away
   a delivery that I've begun.
6. Whoever misses a deadline is named, and still owes what was due. Nobody else is blamed.
7. If I fix within my window and in my turn, I'm never named for letting it lapse.

## Other rules
- A contract has one grower and one buyer. Only the grower delivers and only the buyer pays, and
  either may hold a choice or a fixing.
- A name is one word of letters, digits, `-` and `_`, and begins with a letter. Capitals and accents
  matter. No two contracts share a name, and nor do two pieces of one contract.
- Both files are UTF-8, or the command stops. Any of Unicode's line breaks ends a line and its comment,
  even a bare CR.
- One mistake in the contracts stops the command. These are mistakes too: a date before the signing, a
  deadline before that of a piece that it waits for (or on the same day, if that piece is a choice or
  a fixing), and a price that's fixed inside an alternative that the delivery isn't in.
- An event is applied whole or not at all. A lot that's more than its delivery's outstanding weight is
  set aside, and so is a payment of more than is billed and unpaid, such as an advance.
- Payments go to the oldest bills first. Half a peso rounds up. A lot with no score earns no bonus.
- A bill that's raised at the end of a day, when a right to fix ends unused, is due on the next day at
  the earliest, even with `payment within 0 days`.
- A market has one quote a day, which holds for that whole day. A second one is set aside, and so is a
  quote for a market that no contract names.
- A fixing on a day with no quote uses up the right that day, so what waits for it gets its turn. Its
  lots wait for the next quote.
- Deadlines, defaults and `until` take effect at the end of a day. The report's own day hasn't ended,
  and events after it are only counted.
- Deadlines don't move when an earlier piece is late. A right that lapses is listed as a missed
  deadline, unless it closed before its turn came.
- `until` goes before that day's deadlines, so nobody is blamed for what it calls off. `above` and
  `below` leave out the limit itself. It watches the market from the signing, or inside an alternative
  from the day that it comes into force, even while its pieces wait or aren't open yet.
- If an alternative comes into force after the date of an `until` inside it, that `until` takes effect
  at once, and any price in it is fixed from that day.
- The report's lists allow for an `until` that's sure to come first, by its date or by today's quote. An
  option is listed with that day. A delivery says when it has to be begun, and is left out of "To do
  next" if it won't be open by then. A limit that the market hasn't passed shows only in the remainder.
- The remainder shows coffee and rights. Unpaid bills are under "To do next".
- So that the arithmetic is exact, a contract is for at most a billion kg, in hundredths of a kg. A
  price, premium or bonus is at most a billion pesos, dates in the files are before the year 9000,
  payment is within 9,999 days, and braces nest fewer than 200 deep.
