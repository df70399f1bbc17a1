# Coffee Contracts That Unfold

`unfold` reads a cooperative's coffee contracts and a file of dated events, and rewrites each contract
into what remains owed. It prints who must do what next, which options are open, who missed a
deadline and which events were set aside, and then each contract's totals and remainder.

    stet build
    tmp/main example/contracts.txt example/events.txt --on 2026-11-20

That prints [example/report.txt](example/report.txt). Without `--on`, the report is as of today.
Leave out the events file to check the contracts alone. The command changes no file.

It exits with 0 after a report, 1 after a report that set aside an unreadable line, 2 for a mistake in
the contracts or the command line or a file that can't be read, and 3 if the report couldn't be
written, or 141 if its reader went away.

## Contracts

    contract esperanza
      grower Luz
      buyer Andes
      signed 2026-09-01
      payment within 10 days

      both base: Luz fixes FNC plus 800 from 2026-10-01 by 2026-12-15
      and {
        first: Luz delivers 500 kg at base by 2026-10-31
          bonus 600 for score 84
        then second: Luz delivers 750 kg at base from 2026-11-01 by 2026-12-10
      }

A file holds any number of contracts. Each has that heading, and then terms that are built from named
pieces. Square brackets mark what may be left out.

| Piece | Meaning |
|-|-|
| `NAME: GROWER delivers N kg at PRICE [from DATE] by DATE [bonus N for score S]…` | Coffee, in one lot or several. PRICE is a number, or the name of a piece that fixes one. A lot earns the best bonus that its cupping score reaches. |
| `NAME: PARTY fixes MARKET [plus N] [from DATE] by DATE` | The right to fix a price at one day's quote. If it isn't used, its last day counts. A day with no quote takes the next one, even after the window. |
| `NAME: PARTY chooses [from DATE] by DATE either X { … } or Y { … } [or …] [otherwise X]` | The right to pick one alternative. If it isn't used, the `otherwise` one applies, or else none does. |
| `nothing` | Nothing is owed. |

| Joined as | Meaning |
|-|-|
| `both A and B [and …]` | All of them, in any order. |
| `A then B [then …]` | B waits until nothing remains of A. |
| `A until DATE`, `A until MARKET above N`, `A until MARKET below N` | At the end of that day, A's choices are withdrawn, its prices are fixed, and its deliveries are called off, unless they're begun or have been overdue. |

To mix these, use braces, as in `both A and { B then C }`. Line breaks don't matter, and `#` begins a
comment. A window includes both of its days, and opens at the signing if it has no `from`. Prices are
whole pesos for a kilogram. Write numbers as `1,250.5` or `1250.5`: the point is for decimals, so
`1.500` and `12,5` are refused.

### Tolerance

A heading may end with a tolerance, from 0 to 20 with two decimals at most. Without one, it's 0.

    payment within 30 days
    tolerance 2 percent

Each delivery's **margin** is that share of its signed weight, rounded down to a hundredth of a kg. So
500 kg has a margin of 10 kg, and this is what becomes of its lots:

| They come to | What happens |
|-|-|
| less than 490 kg | What's outstanding, or short at the deadline, counts to the signed 500 kg. |
| 490 to 510 kg | The delivery is finished, and what waits for it gets its turn. It still takes the grower's lots up to 510 kg, through its deadline or the day that it finished, whichever is later. |
| more than 510 kg | The lot that would pass that is set aside whole. |

A finished delivery counts in the amount agreed at its delivered weight. If that isn't what was signed,
the report says so: `Weight first: 499.5 kg delivered against 500 kg signed`.

## Events

One on each line, in the order that they arrive. They're applied by date, and those of one day in the
order they're written.

    2026-10-05 market FNC 23,400
    2026-10-05 esperanza: Luz delivers 320 kg for first score 87.25
    2026-10-05 esperanza: Luz fixes base
    2026-10-12 esperanza: Andes pays 7,936,000
    2026-10-12 mirador: Efraín delivers 5 kg for sample
    2026-11-02 mirador: Nórdica chooses natural for process

The score may be left out. Each lot is billed when its price is known, and the days to pay count from
then. A late delivery or payment is accepted, and the missed deadline stays on record.

### One lot for several deliveries

    2026-10-20 loma: Inés delivers 700 kg for first then second score 86

A lot may name any number of deliveries. In that order, one that can take all that's left does so, and
later names are ignored. Otherwise it takes what it has outstanding, or nothing if it's finished, and
passes the rest on. The last name is offered all that's left.

Each share is a lot of its own, with the line's score and its delivery's price and bonus, as if the
shares were on consecutive lines. If any is refused, the whole line is set aside with that reason.

### Closing by agreement

    2026-11-19 loma: Inés and Andes close third

This calls off what's outstanding of an unfinished delivery that's in force, even one that's waiting,
overdue or not yet open. It needs both the grower and the buyer, in either order, and can't be dated
before the signing. That weight leaves the amount agreed, the delivery takes no more lots, and what
waited only for it gets its turn. Its lots, its bills and any miss on record stay.

### Agreeing on more time

    2026-11-19 esperanza: Luz and Andes extend second to 2026-12-22

This gives a new deadline to any delivery, choice or fixing that's in force, even one that's waiting or
not yet open, as often as the parties like. The names come in either order. Nothing else moves: no
opening day, no other deadline and no `until`. The line is set aside with the first reason that fits:

| If | The reason |
|-|-|
| it doesn't name both the grower and the buyer, as in `Andes extends first to DATE` | `extending first needs both Luz and Andes` |
| it's dated before the signing, or the piece is closed or absent | the one that a closing gets |
| the new day isn't after the present deadline, or is before the line's own date | `first can't be extended to 2026-10-20` |
| the new day is after the deadline of a piece that waits for this one, or on it when this one is a choice or a fixing | `first would hold up second, which is due by 2026-11-15`, with the one that's due earliest, and of those the first written |

So extend the last of several stages first. The pieces in a choice's alternatives wait for it too, and
can't be extended until they're in force.

**Agree by the old deadline.** A right that has lapsed is closed. An overdue delivery can still be
extended, but its miss stays on record, no `until` calls it off, and it can be missed again.

### Lines that are entered late

A late line, such as a weighing ticket, counts as if it had been entered on time, unless it would
rewrite what's settled. Each line is judged against those above it, leaving out any that were too late
themselves or are dated more than 180 days ahead. An event or a quote is too late if it's dated before
the latest event that a contract accepts from those lines, and in that contract it would do one of these:

| It would | The reason |
|-|-|
| get one of those accepted events set aside, unless that only becomes needless | `entered too late: it would undo line N`, with the lowest such line |
| otherwise, change or unfix a price that's fixed in the report as of that latest event's date. The same amount from another day is no change | `entered too late: it would change a fixed price of CONTRACT`, with the first such contract |

Such a line is set aside, and counts for no contract. One that's refused anyway keeps its usual reason.

An extension or a closing is **needless**, and doesn't count as undone, if with the late line its
delivery was already finished by its lots. So a ticket of 10-27 for all of `first` counts, though they
extended `first` on 10-28. The agreement is then set aside with its usual reason, `first is closed: on
2026-10-27, Luz finished delivering first`. Its day still counts in finding the contract's latest event,
so the prices that it settled stay settled.

**Remove any refused line before you enter it again.** Though it's set aside, it stays among the lines
above, and a late ticket can make both count. An advance that's entered again after the first lot is
then shown as paid twice. A refused line can also make another too late. If a payment is mistyped as too
much, a late lot that makes it fit would undo the correct payment, and so that lot is set aside.

**The limit:** the command saves nothing, so a report settles nothing. A default, or a price that's
taken from a lapse, an `until` or a later quote, can still move until an event of that contract settles
it as above. To correct something deliberately, edit its line or move it up.

Each late event replays its contract, and a late quote replays those that it may change. A season of 5,000
contracts and 80,000 lots takes a few seconds, with a tenth of its lots late or with all of its quotes
pasted below them. Thousands of late lines in one contract take longer. So do quotes that really are too
late: a hundred that would each change all 5,000 contracts take over half a minute.

### Lines that are dated ahead

A line that's dated after the report's day is only counted, under "Not applied yet". Up to **180 days**
ahead, it still has its say in whether the lines below it are too late. Beyond that it has none, and the
first such line in the file is named:

    Not applied yet: 1 event after 2026-10-07 (line 1 is dated 2027-10-01)

**Correct a mistyped date.** That line regains its say once the report's day comes within 180 days of it,
even if that changes a price. A nearer slip has its say at once, and isn't named. It can make the lines
below it too late, even another grower's quote, and it slows a very busy contract.

## What's proved

Three limits apply to all of these rules:
- They start from the files as they were read, and stop before the report is worded.
- Each rule is about one run. That a price stays the same after more lines are added is only tested.
- The rules on what's accepted are about an event that reaches its contract. A line that's entered too
  late never does, even if it's dated in time. That no other event is held back is only tested.

**The contract**
- No two pieces of a contract share a name, and only its grower has deliveries.
- What remains has the parties, opening days, margins, prices and bonuses that were signed, and the
  deadlines that were last agreed. No piece gets ahead of one that it was signed to wait for.

**Events**
- Each line that isn't blank or a comment is applied, set aside or counted as later, exactly once. It's
  counted as later just if it can be read and is dated after the report's day. An event is applied
  only to the contract that it names.
- An event that a contract refuses leaves that contract as it was.
- A choice or a fixing is accepted exactly when it's from the holder, within its window as last agreed,
  in its turn, and not already used or ended. A choice must also name one of its alternatives.
- A choice brings in the alternative that was asked for, apart from what ran only until an earlier day.
- No event brings in an `until` whose date has passed, provided that the earlier ones ended on time.
  That they did is only tested.
- A holder whose choice or fixing is accepted is never on record for letting that right lapse, and no
  right lapses before a day that it was extended to.
- An unused right stays open until its last day is over, unless an `until` around it takes effect.
- A lot for one delivery is accepted exactly when it's the grower's, it keeps the delivery within its
  signed weight plus its margin, and the delivery is either in force, open and in its turn, or finished
  and still taking lots. A payment is accepted exactly when it's from the buyer, and that much is billed
  and unpaid.
- A closing is accepted exactly when it names the grower and the buyer, isn't before the signing, and is
  for an unfinished delivery in force. It calls off just what's outstanding, and changes no lot, bill or
  miss.
- An extension is accepted exactly when it names the grower and the buyer, isn't before the signing, and
  is for a piece in force, with a new day that's after its deadline, hasn't passed and holds up no piece
  that waits for it.
- An extension makes that day the deadline, and changes no other piece, lot, bill, price or miss. A
  delivery that's begun or was overdue stays safe from an `until`.
- A deadline moves only to a later day, which an event of that contract asks for in both parties' names.

**Late lines**
- A line is too late only if it's dated before an event that's above it. It then reaches no contract and
  no market, and has no say in how the lines below it are judged.
- A late line mustn't undo an accepted event or change a settled price. Only the comparison is proved:
  given a contract with and without the line, it finds any such change, and no other, leaving out the
  events that are taken for needless. Finding the contracts and prices to compare, and setting the line
  aside when it does harm, are only tested.
- Only an extension or a closing of a delivery that its lots have finished is ever taken for needless.
  That it's so just when the lots came first, and that its day keeps prices settled, are only tested.
- A line that's dated more than 180 days after the report's day is only counted. It reaches no contract
  and no market, and has no say in how other lines are judged. That the first is named, and that a nearer
  line keeps its say, are only tested.

**Kilograms**
- A contract's delivered and outstanding kilograms add up to the amount agreed. That's the amount
  signed, plus the alternatives that came into force, less what was called off. A finished delivery
  counts at the weight of its lots.
- An accepted lot adds exactly its weight to what's delivered.
- No delivery's lots come to more than its signed weight plus its margin.
- A delivery remains, and so can miss its deadline, only while its lots are short by more than its margin.
- A delivery that's begun is still owed, or within its margin, unless both parties have closed it.
- The end of a day leaves each delivery owed in full, unless an `until` takes effect before it's begun
  or missed.

**Prices and bills**
- Every quote comes from a line of the events, and a market's first quote for a day stands, leaving out
  any that are too late.
- A price is its signed premium plus its market's quote on the day that its right was used or ended, or
  else the first quote after that. Once it's fixed, nothing later in the run changes it.
- A line for one delivery adds one lot, with the weight and score that were reported. A line for several
  adds lots that come to its weight, with its date and score, and only for deliveries that it names. Each
  lot has its delivery's signed price, and the best bonus that its score reaches.
- The kilograms that are billed or waiting for a price add up to those delivered, and a lot waits only
  while its price is unknown. Each bill is its lot's weight times its price and bonus, to the nearest
  peso.
- Paid and unpaid add up to what's billed, no bill is overpaid, and the oldest are paid first.

**Deadlines**
- Every piece's deadline before the report's day takes effect on its own date, and no later one does.
- The misses that are then put on record are exactly those of the parties who still owe a delivery
  that's due, or let a right lapse in their turn, apart from what an `until` calls off. Nothing else
  adds a miss, and none is removed.
- A payment counts as in time just if it's made by the bill's due date, and a bill that's raised at the
  end of a day isn't due on that day. That each bill gets the right due date is only tested.
- The list of missed deadlines gets one item, with its date, for each miss on record and each bill that
  wasn't paid in time.

## What's only tested

- Reading the files: where lines end, and that the words become the right terms and events. That
  includes giving each delivery its contract's tolerance, though the margin's arithmetic is proved.
- How a lot is split among several deliveries, and just when such a line is refused.
- That each event is put to its contract just as it was read, and is set aside only if that contract
  refuses it or it's too late.
- That just the right lines are too late, with the right reasons. So it's tested, and not proved, that a
  back-dated line that's appended undoes no accepted event, though it may make an agreement needless, and
  changes no settled price, and that one that does neither counts as if it were on time.
- That one day's events are applied in the order they're written, and that quotes are taken for just
  the markets that some contract names.
- That an `until` keeps the date or limit and the pieces that it was signed with, and removes all that
  it should, that the right default comes into force, and that a waiting piece gets its turn as soon as
  it should.
- Which piece is named when an extension would hold up several that are due on the same day.
- That a bill gets its own contract's days to pay, counted from the right day.
- The reasons for setting a line aside, and the report's lists, order and wording, including the names
  that it prints.
- That what the report lists can be done on the day that it gives, unless a later quote ends it.
- That a quote from before the signing ends nothing, and hides nothing from the report's lists.
- That a report for a later day, on the same files, keeps each fixed price, bill and missed deadline,
  provided that no line was more than 180 days ahead of the earlier one.
- That parties who deliver and pay what each day's report asks aren't blamed for those.

The tests compare the report with a separate, plain model on made-up seasons. Those have up to three
contracts and two markets, lots at the edges of a margin, shared lots, closings, extensions, late and
shuffled lines, second quotes, unreadable lines, events from before the signing and after the report's
day, and dates that are mistyped to either side of 180 days ahead.

That the sums fit in 64 bits, that no two contracts share a name, and that each share that was worked out
for a lot is accepted, are checked at run time.
