# Notes

## Open questions about the spec
- **Should extending an overdue delivery forgive its miss?** The ticket says that the old deadline "no
  longer counts", but rule 6 says that whoever misses one is named and still owes what was due. Rule 6
  is kept: the miss stays on record, and no `until` calls that delivery off, even if it isn't begun. In
  all else the new day counts, so the delivery is no longer overdue, and can be missed a second time.
  So rule 11 is read as being about the deadline that stood on the day of a miss.

## Rules that must always hold
1. Only the party who holds a choice can exercise it, only once, and only within its window.
2. Delivered and outstanding kilograms always add up to the amount agreed, in which a finished delivery
   counts at its delivered weight.
3. A fixed price never changes. Only until an event settles it can a late line move it, as in rule 8.
   The one exception is a line that comes within 180 days and so regains its say, as in rule 16.
4. An event that fits no obligation is set aside with a reason, and changes nothing.
5. Every kilogram that's accepted is billed once, at its price and bonus, and `until` never takes away
   a delivery that I've begun.
6. Whoever misses a deadline is named, and still owes what was due unless both parties close it. Nobody
   else is blamed.
7. If I fix within my window and in my turn, I'm never named for letting it lapse, unless my line is
   entered too late.
8. A back-dated line that's appended never undoes an accepted event, or changes a price that was fixed
   by the day of that contract's latest one. It may make an extension or a closing needless, whose day
   still counts.
9. A late line that does neither counts just as if it had been entered on time.
10. No delivery takes more than its signed weight plus its margin.
11. I'm never named for a delivery whose accepted lots were within its margin by its deadline.
12. A delivery that I've begun ends short by more than its margin only if we both close it.
13. A deadline moves only if we both agree, and only to a later day.
14. If I use my right in my turn and by its new day, I'm never named for letting it lapse, unless my
    line is entered too late.
15. My late ticket is never refused just because it makes an extension or a closing needless.
16. A line that's dated more than 180 days after the report's day changes nothing in the report but "Not
    applied yet", unless it can't be read.

## Other rules
- A contract has one grower and one buyer. Only the grower delivers and only the buyer pays, and
  either may hold a choice or a fixing.
- A name is one word of letters, digits, `-` and `_`, and begins with a letter. Capitals and accents
  matter. No two contracts share a name, and nor do two pieces of one contract.
- Both files are UTF-8, or the command stops. Any of Unicode's line breaks ends a line and its comment,
  even a bare CR.
- One mistake in the contracts stops the command. These are mistakes too: a date before the signing, a
  deadline before that of a piece that it waits for (or on the same day, if that piece is a choice or
  a fixing), and a price that's fixed inside an alternative that the delivery isn't in.
- An event is applied whole or not at all. A payment of more than is billed and unpaid, such as an
  advance, is set aside whole.
- A finished delivery takes further lots as README.md says even after an `until` around it has taken
  effect.
- A lot may name a delivery twice. If its first share finished it, it's a finished delivery the second
  time.
- A closing or an extension names one or two parties. A line with more can't be read.
- Closing a choice or a fixing that's in force gets `NAME isn't a delivery`, whatever its holder, window
  and turn.
- A piece that waits stops an extension past its deadline even if it's overdue itself, or an `until` is
  sure to end it first. A delivery doesn't wait for the fixing that prices it, unless a `then` says so.
- A line that's entered too late counts for nothing, so it clears nobody of a lapse or a miss, even if
  it's dated in time.
- A refused line stays among the lines above, so a late line that would make it fit, and so undo another
  event, is too late. A quote for the very day of a contract's latest event is never too late for that
  contract, even if it swaps which of two such events is accepted.
- Any late line, even a quote, can make an agreement needless, by making a refused lot fit. An agreement
  that was never accepted settles no price, even if it was refused because its delivery had finished.
- The 180 days apply to a line's own date, and not to the new day of an extension. They apply to quotes
  too, and to a line that names no known contract or market.
- Each lot raises a bill, and the buyer's payments go to the oldest bills first. Half a peso rounds up.
  A lot with no score earns no bonus.
- A bill that's raised at the end of a day, when a right to fix ends unused, is due on the next day at
  the earliest, even with `payment within 0 days`.
- A market has one quote a day, which holds for that whole day. A second one is set aside, and so is a
  quote for a market that no contract names. One that was too late doesn't use up its day.
- A right to fix that isn't used fixes at its last day's quote, or else the next one.
- A fixing on a day with no quote uses up the right that day, so what waits for it gets its turn. Its
  lots wait for the next quote.
- Deadlines, defaults and `until` take effect at the end of a day. The report's own day hasn't ended,
  and events after it are only counted. So an event doesn't settle a price that's fixed as its own day
  ends.
- `until` calls off only whole deliveries that aren't begun and have never been overdue, and a lot of
  that same day begins one. The report takes what's called off out of the amount agreed, and says so.
- Deadlines don't move when an earlier piece is late. A right that lapses is listed as a missed
  deadline, unless it closed before its turn came.
- `until` goes before that day's deadlines, so nobody is blamed for what it calls off. `above` and
  `below` leave out the limit itself. It watches the market from the signing, or inside an alternative
  from the day that it comes into force, even while its pieces wait or aren't open yet.
- If an alternative comes into force after the date of an `until` inside it, that `until` takes effect
  at once, and any price in it is fixed from that day.
- The report's lists allow for an `until` that's sure to come first, by its date or by today's quote. An
  option is listed with that day. A delivery says when it has to be begun, and is left out of "To do
  next" if it won't be open by then. A limit that the market hasn't passed shows only in the remainder.
- The remainder shows coffee and rights. Unpaid bills are under "To do next".
- So that the arithmetic is exact, a contract's signed weights come to at most a billion kg, in
  hundredths of a kg, and no lot is heavier. A price, premium or bonus is at most a billion pesos,
  dates in the files are before the year 9000, payment is within 9,999 days, and braces nest fewer than
  200 deep.
