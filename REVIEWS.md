# Reviews

## 2027-01-08, at 5934bdd

Two bugs were found. Neither gives a wrong weight, price or bill.

**What I tried,** through the built program:
- Extensions with `until`, lapses, overdue deliveries and late lines, and the gaps that README.md and
  NOTES.md name.
- About 12,000 random one-contract seasons with nested terms, two markets, shared lots, closings and
  extensions. None panicked, the kilograms added up, and each option that was listed could be used. The
  7,000 lines that were too late were just those that README.md's rule gives, with the same reasons.
- Dates and amounts at their limits, odd spaces, a byte-order mark in mid-file, repeated lines, empty and
  cut files, a link, a pipe, a full disk, time zones, and large seasons in different orders.

### Bug 1: a season takes a minute or more when its quotes come after its lots

Here are 5,000 contracts and 80,000 lots. Each fixes on one market, with an `until` on another.

    awk 'BEGIN { for (c = 1; c <= 5000; c++) {
      print "contract c" c " grower Luz buyer Andes signed 2026-01-01 payment within 30 days"
      print "both { base: Luz fixes FNC by 2026-09-15 until ICE above 90,000 } and { nothing"
      for (m = 1; m <= 8; m++) print "then s" m ": Luz delivers 200 kg at base by 2026-0" m "-28"
      print "}" } }' > contracts
    awk 'BEGIN { for (m = 1; m <= 8; m++) for (d = 10; d <= 20; d += 10) for (c = 1; c <= 5000; c++)
      print "2026-0" m "-" d " c" c ": Luz delivers 100 kg for s" m }' > lots
    awk 'BEGIN { for (m = 1; m <= 8; m++) for (d = 1; d <= 28; d++)
      printf "2026-0%d-%02d market FNC 24,000\n2026-0%d-%02d market ICE 30,000\n", m, d, m, d }' > quotes
    cat lots quotes > events
    tmp/main contracts events --on 2026-09-01

- **Right:** a report in seconds. Pasting the season's prices below the scale's tickets is an ordinary way
  to make the file, and these quotes fix no price and set off no `until`. With `cat quotes lots`, the very
  same report takes 0.4 s. README.md warns only of thousands of late lines in one contract, and there are
  448 quotes.
- **It did:** took 59 s. A like season with its lots spread over all the days took 132 s, against 1.1 s.
  One market is enough if it passes the limit: 500 contracts with `until FNC above 26,000` and a rising
  price took 12 s, against 0.1 s.

### Bug 2: a quote from before the signing hides a delivery from "To do next"

    contract loma grower Luz buyer Andes signed 2026-09-01 payment within 10 days
      first: Luz delivers 500 kg at 24,000 by 2026-10-31 until FNC above 26,000

The only event is `2026-08-31 market FNC 27,000`, and the report is `--on 2026-08-31`.

- **Right:** `by 2026-10-31  loma: Luz must deliver 500 kg for first, not before 2026-09-01`, as it prints
  with a quote of 25,000. NOTES.md says that an `until` watches the market from the signing, so this quote
  calls off nothing.
- **It did:** printed `none` under "To do next", with no warning, though 500 kg is outstanding. The next
  day's report lists the delivery. So this only affects a report for a day before the signing.

### For the owner to decide

These follow the written rules, but could hurt someone. Unless it says otherwise, `first` is 500 kg that's
due by 2026-10-31.

1. **An extension can cost the grower a delivery that she made in time.** They extend `first` on 10-28,
   and then her ticket of 10-27 for all 500 kg is entered. It's too late, since it "would undo" the
   extension that it makes needless. Nothing is billed, and she's named as 500 kg short on the new day.
2. **A mistyped year in one contract can change another's price.** A lot that's dated 2027-10-01 is shown
   only as "Not applied yet", but it makes lines that are entered on time too late. With
   `until FNC above 26,000` on its delivery, the quote of 27,000 on 2026-10-05 is set aside for everyone.
   Another grower who fixed that day gets the next day's 25,000, and the `until` doesn't take effect.
   Likewise, a lot of 100 kg that's dated 2062 gets the lot that really finishes `first` set aside.
3. **A late quote is refused for all contracts if one has settled.** Two growers fix on 10-05, and one
   delivers on 10-06. The quote for 10-05, of 25,000, is entered after that. Both get 10-06's 20,000.
4. **Agreeing a day late doesn't clear the grower.** They extend `first` on 11-01 to 11-10, and she
   delivers on 11-05. She's still named for 10-31. If she doesn't deliver, she's named twice, even under
   `until 2026-11-05`. This is the open question in NOTES.md.
5. **An extension past an `until` is accepted with no word that it won't help.** Under `until 2026-11-05`,
   they extend `first` in time to 11-10. It's called off on 11-05, and her lot of 11-08 is set aside.
6. **A fixing that's entered late can be lost.** She fixes on 10-10 at 25,000, but the line comes after a
   lot of 10-16. She gets her last day's 20,000, and is named for letting the right lapse.
7. **A price that a report showed as fixed can still move.** A right lapses on 10-15 at 20,000, and the
   contract has no later event. An extension that's dated 10-15 and entered after 10-30 makes it 25,000.
8. **Paying one peso too much counts as paying nothing.** 2,400,001 on a bill of 2,400,000 is set aside,
   and the buyer is named as 2,400,000 short. A mistyped payment that's left in the file can also get a
   late lot set aside, as README.md warns.
9. **A repeated or cut line gets no warning.** A lot that's entered twice is billed twice if it fits. A
   file that's cut at `score 8` gives a lot with no bonus.
