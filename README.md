# Coffee Contracts That Unfold

`unfold` is a command for a coffee cooperative. It reads a file of contracts and a file of dated events,
such as deliveries, payments and market prices, and works out what remains owed under each contract. It
prints who must do what next, which options are open and who missed a deadline. It changes no file.

## A first example

Luz sells coffee to Andes in two stages. The first is at 24,000 pesos a kilogram, with a bonus for
quality. The second is at the price of the FNC market plus 800, on a day of her choosing. This is
[example/small/contracts.txt](example/small/contracts.txt):

    contract esperanza
      grower Luz
      buyer Andes
      signed 2026-09-01
      payment within 30 days

      both base: Luz fixes FNC plus 800 by 2026-12-15
      and {
        first: Luz delivers 500 kg at 24,000 by 2026-10-31
          bonus 600 for score 84
        then second: Luz delivers 750 kg at base by 2026-12-10
      }

She brings part of the first stage. Then Andes tries to fix the price, which only she may do. This is
[example/small/events.txt](example/small/events.txt):

    2026-10-20 esperanza: Luz delivers 320 kg for first score 87
    2026-11-03 market FNC 25,100
    2026-11-03 esperanza: Andes fixes base

In this folder, build the command, which is saved as tmp/main, and ask for the report of November 5:

    stet build
    tmp/main example/small/contracts.txt example/small/events.txt --on 2026-11-05

It prints this, where COP stands for Colombian pesos:

    As of 2026-11-05

    To do next
      by 2026-10-31  esperanza: Luz must deliver 180 kg for first (5 days overdue)
      by 2026-11-19  esperanza: Andes must pay 7,872,000 COP for the 320 kg of 2026-10-20

    Open options
      by 2026-12-15  esperanza: Luz may fix base at the day's FNC plus 800

    Missed deadlines
      2026-10-31  esperanza: Luz missed the deadline for first, 180 kg short

    Set aside
      line 3: base belongs to Luz, not to Andes

    Contract esperanza: Luz sells to Andes
      Coffee: 1,250 kg agreed = 320 kg delivered + 930 kg outstanding
      Money: 7,872,000 COP billed = 0 COP paid + 7,872,000 COP unpaid
      So far:
        2026-10-20  Luz delivered 320 kg for first at 24,000 + 600 bonus = 7,872,000 COP
        2026-10-31  Luz missed the deadline for first, 180 kg short
      Remainder:
        both base: Luz fixes FNC plus 800 by 2026-12-15
        and {
          first: Luz delivers 180 kg at 24,000 by 2026-10-31
            bonus 600 for score 84
          then second: Luz delivers 750 kg at base by 2026-12-10
        }

The folder example/ also has a whole season, with [four contracts](example/contracts.txt),
[their events](example/events.txt) and [the report](example/report.txt) for `--on 2026-11-20`.

## Running the command

    tmp/main CONTRACTS [EVENTS] [--on DATE]

Square brackets mark what may be left out, here and below. Without `--on`, the report is as of today.
Leave out the events file to check the contracts alone.

| Exit code | What happened |
|-|-|
| 0 | The report was printed. |
| 1 | The report was printed, but a line of the events can't be read. It's listed under "Set aside". |
| 2 | There's no report, because the contracts or the command line have a mistake, or a file can't be read. |
| 3 | The report couldn't be written. |
| 141 | The program that was reading the report went away. |

## The words that this page uses

- A contract has two **parties**, a grower and a buyer. Only the grower delivers, and only the buyer pays.
- A **piece** is one named thing that a party must or may do, such as `first` or `base` above. It's a
  delivery, a choice or a fixing.
- A **delivery** is a duty to bring a weight of coffee. A **lot** is the coffee that's handed over at one
  time, so a delivery may be made in several lots. What's still to be brought is **outstanding**.
- A **choice** lets a party pick one of several **alternatives**, each with terms of its own. A **fixing**
  lets a party set a price from a **quote**, which is a market's price on one day. Both are **rights**,
  which either party may hold, and the report lists them as options. A right **lapses** if its last day
  ends before it's used.
- A piece's **window** runs from the day that it **opens** to its **deadline**, and includes both.
- A piece is **in force** from the signing until it's finished, used, lapsed or called off. One inside an
  alternative comes into force only when that alternative applies.
- A piece in force has its **turn** unless a `then` makes it **wait** for another, as `second` waits for
  `first` above. Coffee can be brought, or a right used, only once its piece is open and has its turn.
- The **remainder** is what's left of a contract's terms, written in the same language.
- The **amount agreed** is the weight that was signed, plus any alternatives that have come into force,
  less what was **called off** and so is no longer owed.
- An event that fits no obligation is **set aside**: none of it is applied, and the report says why.

## Writing contracts

A file holds any number of contracts. Each begins with a heading like the example's first five lines,
and goes on with terms that are built from pieces. No two contracts may share a name, and nor may two
pieces of one contract. One mistake in this file stops the command.

| Piece | Meaning |
|-|-|
| `NAME: GROWER delivers N kg at PRICE [from DATE] by DATE [bonus N for score S]…` | The grower must bring this much coffee. PRICE is a number, or the name of a fixing. A lot earns the best bonus that its cupping score, a measure of quality, reaches. |
| `NAME: PARTY fixes MARKET [plus N] [from DATE] by DATE` | The party may fix a price at one day's quote, plus a premium of N. If the right lapses, its last day counts. A day with no quote takes the next one, even after the window. |
| `NAME: PARTY chooses [from DATE] by DATE either X { … } or Y { … } [or …] [otherwise X]` | The party may pick one alternative. If the right lapses, the `otherwise` one applies by default, or else none does. |
| `nothing` | Nothing is owed. |

| Joined as | Meaning |
|-|-|
| `both A and B [and …]` | All of them apply, in any order. |
| `A then B [then …]` | B waits until nothing remains of A. |
| `A until DATE`, `A until MARKET above N`, `A until MARKET below N` | At the end of that day, A's choices are withdrawn, its prices are fixed, and its deliveries are called off. A delivery that's begun, or has ever been overdue, stays owed in full. |

To mix these, use braces, as in `both A and { B then C }`. Line breaks don't matter, and `#` begins a
comment. A piece opens at the signing if it has no `from`. Prices are whole pesos for a kilogram. Write
numbers as `1,250.5` or `1250.5`: the point is for decimals, so `1.500` and `12,5` are refused.

### Tolerance

A heading may end with a tolerance, from 0 to 20 with two decimals at most. Without one, it's 0.

    payment within 30 days
    tolerance 2 percent

Each delivery's **margin** is that share of its signed weight, rounded down to a hundredth of a kg. So
500 kg has a margin of 10 kg, and this is what becomes of its lots:

| They come to | What happens |
|-|-|
| less than 490 kg | What's outstanding, or short at the deadline, counts to the signed 500 kg. |
| 490 to 510 kg | The delivery is finished, and what waits for it gets its turn. It still takes the grower's lots up to 510 kg, through its deadline or the day that it finished, whichever is later. |
| more than 510 kg | The lot that would pass that is set aside whole. |

A finished delivery counts in the amount agreed at its delivered weight. If that isn't what was signed,
the report says so: `Weight first: 499.5 kg delivered against 500 kg signed`.

## Writing events

Write one event on each line, in the order that the news of them arrives. They're applied by date, and
those of one day in the order they're written. The samples from here on are for the contracts in
[example/contracts.txt](example/contracts.txt).

    2026-10-05 market FNC 23,400
    2026-10-05 esperanza: Luz delivers 320 kg for first score 87.25
    2026-10-05 esperanza: Luz fixes base
    2026-10-12 esperanza: Andes pays 7,936,000
    2026-10-12 mirador: Efraín delivers 5 kg for sample
    2026-11-02 mirador: Nórdica chooses natural for process

The score may be left out. Each lot gets a bill when its price is known, and the days to pay count from
then. Payments go to the oldest bills first. An overdue delivery or payment is still accepted, and the
missed deadline stays on record.

### One lot for several deliveries

    2026-10-20 loma: Inés delivers 700 kg for first then second score 86

A lot may name any number of deliveries. In that order, one that can take all that's left does so, and
later names are ignored. Otherwise it takes what it has outstanding, or nothing if it's finished, and
passes the rest on. The last name is offered all that's left.

Each share is a lot of its own, with the line's score and its delivery's price and bonus, as if the
shares were on consecutive lines. If any is refused, the whole line is set aside with that reason.

### Closing by agreement

    2026-11-19 loma: Inés and Andes close third

A **closing** calls off what's outstanding of a delivery that's in force, even one that's waiting,
overdue or not yet open. It needs both the grower and the buyer, in either order, and can't be dated
before the signing. That weight leaves the amount agreed, the delivery takes no more lots, and what
waited only for it gets its turn. Its lots, its bills and any missed deadline stay on record.

The report's reasons use the word more widely. They say that a piece `is closed` once it's no longer in
force for any cause, and then give the cause.

### Agreeing on more time

    2026-11-19 esperanza: Luz and Andes extend second to 2026-12-22

An **extension** gives a new deadline to any piece that's in force, even one that's waiting or
not yet open, as often as the parties like. The names come in either order. Nothing else moves: no
opening day, no other deadline and no `until`. The line is set aside with the first reason that fits:

| If | The reason |
|-|-|
| it doesn't name both the grower and the buyer, as in `Andes extends first to DATE` | `extending first needs both Luz and Andes` |
| it's dated before the signing, or the piece isn't in force | the one that a closing gets, such as `loma has no piece named fourth` |
| the new day isn't after the present deadline, or is before the line's own date | `first can't be extended to 2026-10-20` |
| the new day is after the deadline of a piece that waits for this one, or on it when this one is a choice or a fixing | `first would hold up second, which is due by 2026-11-15`, with the one that's due earliest, and of those the first written |

So extend the last of several stages first. The pieces in a choice's alternatives wait for it too, and
can't be extended until they're in force.

**Agree by the old deadline.** A right that has lapsed can't be extended. An overdue delivery still
can be, but its miss stays on record, no `until` calls it off, and it can be missed again.

### Lines that are entered late

A line is **late** if it's entered below one with a later date, as a weighing ticket often is. It counts
as if it had been entered on time, unless it would rewrite what's **settled**: the events that a contract
has accepted, and the prices that were fixed by the latest of them.

Each line is judged against those above it, leaving out any that were too late themselves or are dated
more than 180 days after the report's day. An event or a quote is **too late** if it's dated before the
latest event that a contract accepts from those lines, and in that contract it would do one of these:

| It would | The reason |
|-|-|
| get one of those accepted events set aside, unless that only becomes needless | `entered too late: it would undo line N`, with the lowest such line |
| otherwise, change or unfix a price that's fixed in the report as of that latest event's date. The same amount from another day is no change | `entered too late: it would change a fixed price of CONTRACT`, with the first such contract |

Such a line is set aside, and counts for no contract. One that's refused anyway keeps its usual reason.

An extension or a closing is **needless**, and doesn't count as undone, if with the late line its
delivery was already finished by its lots. So a ticket of 10-27 for all of `first` counts, though they
extended `first` on 10-28. The agreement is then set aside with its usual reason, `first is closed: on
2026-10-27, Luz finished delivering first`. Its day still counts in finding the contract's latest event,
so the prices that it settled stay settled.

**Remove any refused line before you enter it again.** Though it's set aside, it stays among the lines
above, and a late ticket can make both count. An advance that's entered again after the first lot is
then shown as paid twice. A refused line can also make another too late. If a payment is mistyped as too
much, a late lot that makes it fit would undo the correct payment, and so that lot is set aside.

**A report settles nothing,** because the command saves nothing. A default, or a price that's
taken from a lapse, an `until` or a later quote, can still move until an event of that contract settles
it as above. To correct something deliberately, edit its line or move it up.

Each late event replays its contract, and a late quote replays those that it may change. A season of 5,000
contracts and 80,000 lots takes a few seconds, with a tenth of its lots late or with all of its quotes
pasted below them. Thousands of late lines in one contract take longer. So do quotes that really are too
late: a hundred that would each change all 5,000 contracts take over half a minute.

### Lines that are dated ahead

A line that's dated after the report's day is only counted, under "Not applied yet". Up to **180 days**
ahead, it still has its say in whether the lines below it are too late. Beyond that it has none, and the
first such line in the file is named:

    Not applied yet: 1 event after 2026-10-07 (line 1 is dated 2027-10-01)

**Correct a mistyped date.** That line regains its say once the report's day comes within 180 days of it,
even if that changes a price. A nearer slip has its say at once, and isn't named. It can make the lines
below it too late, even another grower's quote, and it slows a very busy contract.

## What's proved

The compiler proves the rules in this section for every input. Each is about one run of the command, from
the files as they were read until the report is worded. The rules on what's accepted are about an event
that reaches its contract, and a line that's too late never does.

### The four promises

1. **Only the party who holds a choice can exercise it, once and within its window.** A choice or a fixing
   is accepted exactly when it's the holder's, in force, in its turn and within its window as last agreed.
   A choice must also name one of its alternatives.
2. **Delivered and outstanding kilograms always add up to the amount agreed.** A finished delivery counts
   at the weight of its lots, and an accepted lot adds exactly its weight to what's delivered.
3. **A fixed price never changes** for the rest of the run. It's the signed premium plus the quote on the
   day that its right was used or ended, or else the first quote after that.
4. **An event that fits no obligation is set aside,** and leaves its contract as it was. Each line that
   isn't blank or a comment is applied, set aside or counted as after the report's day, exactly once.

### The other rules

- **The contract is kept as it was agreed.** What remains has the signed parties, opening days, margins,
  prices and bonuses. No piece gets ahead of one that it waits for, and an event is applied only to the
  contract that it names.
- **A right stays open** until its last day is over, unless it's used or an `until` ends it, and whoever
  uses it is never on record for letting it lapse. A choice brings in the alternative that was asked for,
  apart from what ran only until an earlier day.
- **A lot for one delivery is accepted exactly when it fits.** It must be the grower's, and keep the
  delivery within its signed weight plus its margin. The delivery must be open and in its turn, or
  finished and still taking lots. A shared lot's shares add up to its weight, go only to the deliveries
  that it names, and take none past its margin.
- **A delivery that's begun is still owed, or is within its margin,** unless both parties close it. It can
  miss its deadline only while it's short by more than its margin. The end of a day takes away a delivery
  only if an `until` takes effect before it's begun or missed.
- **Every kilogram that's delivered is billed once,** or waits while its price is unknown. A bill is its
  lot's weight times its price and best bonus, to the nearest peso.
- **A payment is accepted exactly when it's the buyer's, and that much is billed and unpaid.** Paid and
  unpaid add up to what's billed, the oldest bills are paid first, and a payment is in time just if it's
  made by the bill's due date.
- **A closing or an extension takes both parties,** and is accepted exactly when its section above says so.
  A closing calls off just what's outstanding, and an extension moves just one deadline, to a later day.
  Neither changes a lot, a bill or a missed deadline, and nothing else moves a deadline.
- **Whoever misses a deadline is on record, and nobody else is.** That's whoever still owes a delivery
  that's due, or lets a right lapse in their turn, apart from what an `until` calls off. No miss is ever
  removed. Each gets one item among the missed deadlines, and so does each bill that wasn't paid in time.
- **A line is too late only if it's dated before an event above it.** A line that's too late, or more than
  180 days ahead, reaches no contract and no market, and has no say in how others are judged.
- **Comparing a contract with and without a late line** finds any event that's undone and any settled price
  that's changed, and nothing else. Only an extension or a closing of a finished delivery is ever let off
  as needless.

## What's only tested

The rules in this section are tried on examples, and against a separate, plain model on made-up seasons.
Those have up to three contracts and two markets, every kind of event, and lines that are late, shuffled,
unreadable or mistyped.

- **The files are read correctly.** The words become the right terms and events, each delivery gets its
  contract's tolerance, and quotes are taken for just the markets that some contract names.
- **Each event reaches its contract as it was read,** unless it's too late, and one day's events are
  applied in the order they're written.
- **Just the right lines are too late.** The right contracts and prices are compared, so a back-dated line
  that's appended undoes no accepted event and changes no settled price, and one that does neither counts
  as if it were on time. An agreement is needless just when the lots came first, and its day keeps prices
  settled. A line keeps its say up to 180 days ahead, and the first one beyond that is named.
- **A report for a later day keeps each fixed price, bill and missed deadline,** if the files are the same
  and no line was more than 180 days ahead of the earlier report.
- **A lot is split among several deliveries as described above,** and is refused just when it should be.
- **An `until` keeps what it was signed with, and removes all that it should on time.** A quote from before
  the signing ends nothing and hides nothing. The right default comes into force, and a waiting piece
  gets its turn as soon as it should.
- **A bill gets the right due date,** from its own contract's days to pay.
- **The report says the right things.** That covers its lists, their order, the names in them, and the
  reason for each line that's set aside. What it lists can be done on the day that it gives, unless a
  later quote ends it, and parties who deliver and pay what it asks aren't blamed for those.

Three things are checked each time the command runs: that the sums fit in 64 bits, that no two contracts
share a name, and that each share that was worked out for a lot is accepted.

## Changing the program

[SPEC.md](SPEC.md) is the owner's brief, and [NOTES.md](NOTES.md) has the rules that must always hold and
the finer points. A change has to pass `stet prove --thorough` and `stet test --thorough --scripts`.

| In src/ | What it does |
|-|-|
| main.stet | It reads the files and prints the report. |
| parser.stet, events.stet | They read the contracts and the events. |
| terms.stet, terms/ | They define the contract language, with a file for each thing that's done with terms. |
| book.stet, arrivals.stet | They sort the lines out by contract, and judge which are too late. |
| replay.stet | It takes one contract through its days. |
| deal.stet, deal/ | They apply one event, with a file for each kind. |
| expiry.stet | It applies deadlines, defaults and `until`. |
| account.stet, prices.stet | They keep the bills and the fixed prices. |
| report.stet, writer.stet | They word the report and the remainder. |
| proofs/ | It has the steps that proofs need. The rules that users rely on are stated beside their code. |

Each subject's tests are in the .tests file beside its code. whole_program.tests runs the program on the
seasons that season.tests makes up, and compares it with the plain model in model.tests. That model and
the spec functions repeat the code on purpose, so that one slip can't change both. Don't merge them with
it.
