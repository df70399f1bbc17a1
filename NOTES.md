# Notes

## Rules that must always hold
1. Only the party who holds a choice can exercise it, only once, and only within its window.
2. Delivered and outstanding kilograms always add up to the amount agreed, in which a finished delivery
   counts at its delivered weight.
3. A fixed price never changes. A late line can move it only until an event settles it, as in rule 10.
   The one exception is a line that comes within 180 days and so regains its say, as in rule 11.
4. An event that fits no obligation is set aside with a reason, and changes nothing.
5. Every kilogram that's accepted is billed once, at its price and bonus. A delivery that's begun ends
   short by more than its margin only if both parties close it, so no `until` takes it away.
6. No delivery takes more than its signed weight plus its margin.
7. Whoever misses a deadline is named, even if it's extended afterwards, and still owes what was due
   unless both parties close it. Nobody else is blamed, so a grower is never named for a deadline by
   which her accepted lots were within the margin.
8. Whoever uses a right in their turn and within its window, as last extended, is never named for letting
   it lapse, unless that line is entered too late.
9. A deadline moves only if both parties agree, and only to a later day.
10. A back-dated line that's appended never undoes an accepted event, or changes a price that was fixed
    by the day of that contract's latest one. A line that does neither counts just as if it had been
    entered on time, even if it makes an extension or a closing needless. That agreement's day still
    settles prices.
11. A line that's dated more than 180 days after the report's day changes nothing in the report but "Not
    applied yet", unless it can't be read.

## Other rules
These are the ones that neither SPEC.md nor README.md gives.

### The files
- A name is one word of letters, digits, `-` and `_`, and begins with a letter. Capitals and accents
  matter.
- Both files are UTF-8, or the command stops. Any of Unicode's line breaks ends a line and its comment,
  even a bare CR.
- These are mistakes in the contracts too: a date before the signing, a deadline before that of a piece
  that it waits for (or on the same day, if that piece is a right), and a price that's fixed inside an
  alternative that the delivery isn't in.
- So that the arithmetic is exact, a contract's signed weights come to at most a billion kg, in
  hundredths of a kg, and no lot is heavier. A price, premium or bonus is at most a billion pesos,
  dates in the files are before the year 9000, payment is within 9,999 days, and braces nest fewer than
  200 deep.

### Lots, bills and payments
- A finished delivery takes further lots even after an `until` around it has taken effect.
- A lot may name a delivery twice. If its first share finished it, it's a finished delivery the second
  time.
- Half a peso rounds up. A lot with no score earns no bonus.
- A payment of more than is billed and unpaid, such as an advance, is set aside whole.
- A bill that's raised at the end of a day, when a right to fix ends unused, is due on the next day at
  the earliest, even with `payment within 0 days`.

### Quotes and prices
- A market has one quote a day, which holds for that whole day. A second one is set aside, and so is a
  quote for a market that no contract names. One that was too late doesn't use up its day.
- A fixing on a day with no quote uses up the right that day, so what waits for it gets its turn. Its
  lots wait for the next quote.

### Closings and extensions
- A closing or an extension names one or two parties. A line with more can't be read.
- Closing a choice or a fixing that's in force gets `NAME isn't a delivery`, whatever its holder, window
  and turn.
- A piece that waits stops an extension past its deadline even if it's overdue itself, or an `until` is
  sure to end it first. A delivery doesn't wait for the fixing that prices it, unless a `then` says so.

### The end of a day
- Deadlines, defaults and `until` take effect at the end of a day, and the report's own day hasn't ended.
  So an event doesn't settle a price that's fixed as its own day ends, and a lot of an `until`'s own day
  begins a delivery in time.
- Deadlines don't move when an earlier piece is late. A right that lapses is listed as a missed
  deadline, unless its window ended before its turn came.
- `until` goes before that day's deadlines, so nobody is blamed for what it calls off. `above` and
  `below` leave out the limit itself. It watches the market from the signing, or inside an alternative
  from the day that it comes into force, even while its pieces wait or aren't open yet.
- If an alternative comes into force after the date of an `until` inside it, that `until` takes effect
  at once, and any price in it is fixed from that day.

### Lines that are late, or dated ahead
- A line that's entered too late clears nobody of a lapse or a miss, even if it's dated in time.
- A quote for the very day of a contract's latest event is never too late for that contract, even if it
  makes a refused line fit and so gets an accepted one set aside.
- Any late line, even a quote, can make an agreement needless, by making a refused lot fit. An agreement
  that was never accepted settles no price, even if it was refused because its delivery had finished.
- The 180 days apply to a line's own date, and not to the new day of an extension. They apply to quotes
  too, and to a line that names no known contract or market.

### The report
- The lists allow for an `until` that's sure to come first, by its date or by today's quote. An option is
  listed with that day. A delivery says when it has to be begun, and is left out of "To do next" if it
  won't be open by then. A limit that the market hasn't passed shows only in the remainder.
- "So far" says what an `until` has called off.
- The remainder shows coffee and rights. Unpaid bills are under "To do next".
