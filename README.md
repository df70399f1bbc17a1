# Coffee Contracts That Unfold

`unfold` reads a cooperative's coffee contracts and a file of dated events, and rewrites each contract
into what remains owed. It prints who must do what next, which options are open, who missed a
deadline and which events were set aside, and then each contract's totals and remainder.

    stet build
    tmp/main example/contracts.txt example/events.txt --on 2026-11-20

That prints [example/report.txt](example/report.txt). Without `--on`, the report is as of today.
Leave out the events file to check the contracts alone. The command changes no file.

It exits with 0 after a report, 1 after a report that set aside an unreadable line, 2 for a mistake in
the contracts or the command line or a file that can't be read, and 3 if the report couldn't be
written.

## Contracts

    contract esperanza
      grower Luz
      buyer Andes
      signed 2026-09-01
      payment within 10 days

      both base: Luz fixes FNC plus 800 from 2026-10-01 by 2026-12-15
      and {
        first: Luz delivers 500 kg at base by 2026-10-31
          bonus 600 for score 84
        then second: Luz delivers 750 kg at base from 2026-11-01 by 2026-12-10
      }

A file holds any number of contracts. Each has that heading, and then terms that are built from named
pieces. Square brackets mark what may be left out.

| Piece | Meaning |
|-|-|
| `NAME: GROWER delivers N kg at PRICE [from DATE] by DATE [bonus N for score S]…` | Coffee, in one lot or several. PRICE is a number, or the name of a piece that fixes one. A lot earns the best bonus that its cupping score reaches. |
| `NAME: PARTY fixes MARKET [plus N] [from DATE] by DATE` | The right to fix a price at one day's quote. If it isn't used, the last day's quote applies, or else the next one. |
| `NAME: PARTY chooses [from DATE] by DATE either X { … } or Y { … } [or …] [otherwise X]` | The right to pick one alternative. If it isn't used, the `otherwise` one applies, or else none does. |
| `nothing` | Nothing is owed. |

| Joined as | Meaning |
|-|-|
| `both A and B [and …]` | All of them, in any order. |
| `A then B [then …]` | B waits until nothing remains of A. |
| `A until DATE`, `A until MARKET above N`, `A until MARKET below N` | At the end of that day, A's choices are withdrawn, its prices are fixed, and its deliveries are called off, unless they're begun or overdue. |

To mix these, use braces, as in `both A and { B then C }`. Line breaks don't matter, and `#` begins a
comment. A window includes both of its days, and opens at the signing if it has no `from`. Prices are
whole pesos for a kilogram. Write numbers as `1,250.5` or `1250.5`: the point is for decimals, so
`1.500` and `12,5` are refused.

## Events

One on each line. They're applied by date, and those of one day in the order they're written.

    2026-10-05 market FNC 23,400
    2026-10-05 esperanza: Luz delivers 320 kg for first score 87.25
    2026-10-05 esperanza: Luz fixes base
    2026-10-12 esperanza: Andes pays 7,936,000
    2026-10-12 mirador: Efraín delivers 5 kg for sample
    2026-11-02 mirador: Nórdica chooses natural for process

The score may be left out. Each lot is billed when its price is known, and the days to pay count from
then. A late delivery or payment is accepted, and the missed deadline stays on record.

## What's proved

For any contract's remainder, and any event that's applied to it:
- A choice or a fixing is accepted only from its holder, once, and within its window. It's always
  accepted then, if its turn has come and the alternative or the day's quote exists.
- A contract's delivered and outstanding kilograms add up to the amount agreed. That's the amount
  signed, plus the alternatives that came into force, less what was called off. A delivery moves
  exactly its weight from outstanding to delivered.
- The end of a day never reduces the total that's owed on begun or overdue deliveries.
- A fixed price never changes as later events and quotes are applied.
- An event that a contract refuses leaves that contract as it was.
- The kilograms that are billed or waiting for a price add up to those delivered. Each bill is its
  lot's weight times its price and bonus, to the nearest peso. Paid and unpaid add up to what's
  billed, and no bill is overpaid.

## What's only tested

Reading the files, putting events in order, and the report's lists and wording. So are which deliveries
are accepted, which quote fixes a price, which price and bonus a lot gets, when an `until` or a default
takes effect, that rewriting keeps each piece's holder and window, and who is named for a missed
deadline. The tests compare these with a separate, plain model on made-up contracts and events.
That the sums fit in 64 bits is checked at run time.
