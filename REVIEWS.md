# Reviews

## 2027-01-08, at 5934bdd

Two bugs were found. Neither gives a wrong weight, price or bill.

**What I tried,** through the built program:
- Extensions with `until`, lapses, overdue deliveries and late lines, and the gaps that README.md and
  NOTES.md name.
- About 12,000 random one-contract seasons with nested terms, two markets, shared lots, closings and
  extensions. None panicked, the kilograms added up, and each option that was listed could be used. The
  7,000 lines that were too late were just those that README.md's rule gives, with the same reasons.
- Dates and amounts at their limits, odd spaces, a byte-order mark in mid-file, repeated lines, empty and
  cut files, a link, a pipe, a full disk, time zones, and large seasons in different orders.

### Bug 1: a season takes a minute or more when its quotes come after its lots

Here are 5,000 contracts and 80,000 lots. Each fixes on one market, with an `until` on another.

    awk 'BEGIN { for (c = 1; c <= 5000; c++) {
      print "contract c" c " grower Luz buyer Andes signed 2026-01-01 payment within 30 days"
      print "both { base: Luz fixes FNC by 2026-09-15 until ICE above 90,000 } and { nothing"
      for (m = 1; m <= 8; m++) print "then s" m ": Luz delivers 200 kg at base by 2026-0" m "-28"
      print "}" } }' > contracts
    awk 'BEGIN { for (m = 1; m <= 8; m++) for (d = 10; d <= 20; d += 10) for (c = 1; c <= 5000; c++)
      print "2026-0" m "-" d " c" c ": Luz delivers 100 kg for s" m }' > lots
    awk 'BEGIN { for (m = 1; m <= 8; m++) for (d = 1; d <= 28; d++)
      printf "2026-0%d-%02d market FNC 24,000\n2026-0%d-%02d market ICE 30,000\n", m, d, m, d }' > quotes
    cat lots quotes > events
    tmp/main contracts events --on 2026-09-01

- **Right:** a report in seconds. Pasting the season's prices below the scale's tickets is an ordinary way
  to make the file, and these quotes fix no price and set off no `until`. With `cat quotes lots`, the very
  same report takes 0.4 s. README.md warns only of thousands of late lines in one contract, and there are
  448 quotes.
- **It did:** took 59 s. A like season with its lots spread over all the days took 132 s, against 1.1 s.
  One market is enough if it passes the limit: 500 contracts with `until FNC above 26,000` and a rising
  price took 12 s, against 0.1 s.

### Bug 2: a quote from before the signing hides a delivery from "To do next"

    contract loma grower Luz buyer Andes signed 2026-09-01 payment within 10 days
      first: Luz delivers 500 kg at 24,000 by 2026-10-31 until FNC above 26,000

The only event is `2026-08-31 market FNC 27,000`, and the report is `--on 2026-08-31`.

- **Right:** `by 2026-10-31  loma: Luz must deliver 500 kg for first, not before 2026-09-01`, as it prints
  with a quote of 25,000. NOTES.md says that an `until` watches the market from the signing, so this quote
  calls off nothing.
- **It did:** printed `none` under "To do next", with no warning, though 500 kg is outstanding. The next
  day's report lists the delivery. So this only affects a report for a day before the signing.

### For the owner to decide

These follow the written rules, but could hurt someone. Unless it says otherwise, `first` is 500 kg that's
due by 2026-10-31.

1. **An extension can cost the grower a delivery that she made in time.** They extend `first` on 10-28,
   and then her ticket of 10-27 for all 500 kg is entered. It's too late, since it "would undo" the
   extension that it makes needless. Nothing is billed, and she's named as 500 kg short on the new day.
2. **A mistyped year in one contract can change another's price.** A lot that's dated 2027-10-01 is shown
   only as "Not applied yet", but it makes lines that are entered on time too late. With
   `until FNC above 26,000` on its delivery, the quote of 27,000 on 2026-10-05 is set aside for everyone.
   Another grower who fixed that day gets the next day's 25,000, and the `until` doesn't take effect.
   Likewise, a lot of 100 kg that's dated 2062 gets the lot that really finishes `first` set aside.
3. **A late quote is refused for all contracts if one has settled.** Two growers fix on 10-05, and one
   delivers on 10-06. The quote for 10-05, of 25,000, is entered after that. Both get 10-06's 20,000.
4. **Agreeing a day late doesn't clear the grower.** They extend `first` on 11-01 to 11-10, and she
   delivers on 11-05. She's still named for 10-31. If she doesn't deliver, she's named twice, even under
   `until 2026-11-05`. This is the open question in NOTES.md.
5. **An extension past an `until` is accepted with no word that it won't help.** Under `until 2026-11-05`,
   they extend `first` in time to 11-10. It's called off on 11-05, and her lot of 11-08 is set aside.
6. **A fixing that's entered late can be lost.** She fixes on 10-10 at 25,000, but the line comes after a
   lot of 10-16. She gets her last day's 20,000, and is named for letting the right lapse.
7. **A price that a report showed as fixed can still move.** A right lapses on 10-15 at 20,000, and the
   contract has no later event. An extension that's dated 10-15 and entered after 10-30 makes it 25,000.
8. **Paying one peso too much counts as paying nothing.** 2,400,001 on a bill of 2,400,000 is set aside,
   and the buyer is named as 2,400,000 short. A mistyped payment that's left in the file can also get a
   late lot set aside, as README.md warns.
9. **A repeated or cut line gets no warning.** A lot that's entered twice is billed twice if it fits. A
   file that's cut at `score 8` gives a lot with no bonus.

## 2027-01-08, a second review, at 1fe573b

One more bug was found, which is a slow run. No weight, price or bill broke the written rules. The code
hasn't changed since the first review, so bugs 1 and 2 are still open. The numbers go on from that review's.

**What I tried,** through the built program:
- 10,000 random seasons of two or three contracts that share two markets, with late lines and second
  quotes, across a leap day. Each was reported on three days, and compared with a day-by-day model that I
  wrote in Python. They agreed on every weight, price, bill, due date, miss, listed delivery and option,
  accepted event and too-late line. About 1,270 of those last were quotes. I didn't compare the deliveries
  that are listed before the signing, because of bug 2.
- The 2,500 of those seasons that have no extension, against a build from before extensions (a2145e3).
  The reports were the same, byte for byte.
- What one party can gain by holding back or back-dating, refused lines that come to fit, and typing slips.
- Pieces that are named like keywords, a remainder fed back in as terms, swapped files, UTF-16 and Latin-1,
  and a file of 300 MB.
- Large seasons with years of old quotes, with the payments last, with the newest line first, and with a
  mistyped year.

### Bug 3: one mistyped year makes a busy contract take six minutes

Here is one contract with 20 lots a day, each paid at once, all in date order. One line above them has
2062 for 2026.

    echo 'contract big grower Luz buyer Andes signed 2026-01-01 payment within 30 days
      crop: Luz delivers 500,000 kg at 24,000 by 2026-12-31' > contracts
    echo '2062-01-01 big: Andes pays 2,400,000' > events
    awk 'BEGIN { for (m = 1; m <= 10; m++) for (d = 1; d <= 25; d++) for (n = 1; n <= 20; n++) {
      printf "2026-%02d-%02d big: Luz delivers 100 kg for crop\n", m, d
      printf "2026-%02d-%02d big: Andes pays 2,400,000\n", m, d } }' >> events
    tmp/main contracts events --on 2026-11-01

- **Right:** a report in seconds. Without the first line it takes 0.07 s. README.md says that thousands of
  late lines in one contract "take longer", but this user entered every line on time and made one slip.
  The report is also the only thing that would show her the slip.
- **It did:** printed nothing for 384 s. A mistyped line that's refused is slow too: with
  `2062-01-01 big: Luz delivers 100 kg for al`, which names no piece, a like file of 3,000 lots took 44 s,
  against 0.03 s. It takes a very busy contract, such as a whole cooperative's sale: 1,000 lots took 3 s.

### For the owner to decide

These follow the written rules, but could hurt someone. `first` is 500 kg at 24,000 that's due by
2026-10-31, unless it says otherwise, and payment is within 10 days.

10. **A refused line can come back, and count twice with no warning.** An advance of 2,400,000 on 10-06 is
    set aside, so the clerk enters it again after the lot of 100 kg on 10-08. Then a ticket for 100 kg on
    10-05 arrives. Now both payments count, nothing is set aside, and the grower is shown as paid in full,
    though she's owed 2,400,000. A refused lot can come back in the same way. README.md warns only that a
    refused line can make another too late.
11. **A grower can get out of a contract by holding back ten grams.** The buyer's choice between 400 kg
    and 300 kg waits for a sample of 5 kg, and has no `otherwise`. She delivers 4.99 kg. His choice is set
    aside as waiting, and then closes. She owes 0.01 kg, and is named only for that.
12. **A price can be picked with hindsight, a month after the right lapsed.** She delivers on 10-01, and
    her fixing lapses on 10-31 at 20,000. On 12-01, with the bill still unpaid, a fixing that's dated 10-05
    is appended, when the quote was 30,000. The bill goes from 10,000,000 to 15,000,000, and her lapse
    is gone. Nothing in the report says that the line was late.
13. **A late ticket gets the buyer named for a bill that he paid in time.** He pays for the 100 kg of 10-10
    on 10-18, as the report asks. A ticket for 100 kg on 10-01 then arrives, and he pays for it on 10-25.
    His first payment moves to the older bill, so he's named for both.
14. **A closing can cost the grower a lot that she delivered in time,** as an extension does in case 1. With
    400 kg on record, they close `first` on 11-02. Her ticket of 10-20 for the last 100 kg then "would undo"
    the closing. It isn't billed, and she's still named.
15. **A mistyped market in a contract means that the grower's lots are never billed.** With `fixes FCN` for
    FNC, she delivers and fixes. A year later all four lists say `none`. Only the contract's own part says
    that 500 kg is waiting for a price.
16. **A quote with last year's date vanishes.** `2025-10-05 market FNC 30,000` is neither set aside nor
    mentioned. She fixes on 2026-10-05, and gets the next day's 20,000.
17. **A grower can be named for a stage that never had its turn.** `first` runs `until 2026-10-31`, and
    `second` waits for it and is due that same day. She lets `first` be called off, as she may. Her lot of
    10-31 for `second` is set aside as waiting, and she's named for `second`.
18. **A slip in an extension gets a hint to close the delivery.** `Luz and Andes extends first to …` gets
    ``expected `close`, but found `extends` ``, with no word of `extend`.
19. **Some ordinary ways to build the file are slow,** for 5,000 contracts and 80,000 lots that take 1 s in
    date order. With 23 years of daily quotes at the top it took 11 s, with 80,000 payments below the lots
    12 s, and with both 60 s. With the newest line first it took 31 s. The reports were the same.
