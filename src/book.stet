// Applies a file of events to all of the contracts.
import time { Date }
import ./deal { Deal, is_quiet }
import ./events { Event }
import ./market { Markets }
import ./history { misses }
import ./terms { Contract, is_caught_up }

// Where things stand on a day, with that day's events applied.
pub data Book {
  today: Date,
  deals: List<Deal> = [],
  set_aside: List<SetAside> = [],  // in the order of their lines
  later_events: Int = 0,           // how many are dated after today, and so aren't applied
  has_unreadable_line: Bool = false,
}

pub data SetAside { line: Int, reason: Text }

data Numbered { line: Int, event: Event }

// The events up to today, sorted out by what they're about.
data Inbox { markets: Markets, by_contract: Map<Text, List<Numbered>> }

pub fn unfold(take contracts: List<Contract>, events_text: Str, today: Date) -> Book {
  var book = Book { today }
  inbox = book.sort_out(events_text, contracts)
  for contract in take contracts {
    own = inbox.by_contract[contract.name]
    book.replay(contract, own, inbox.markets)
  }

  book.set_aside.sort_by(each => each.line)
  book
}

fn Book.sort_out(edit self, events_text: Str, contracts: [Contract]) -> Inbox {
  var by_contract = Map.of(contracts, contract => (contract.name, List<Numbered>()))
  var markets = Markets.new(), followed = Set<Text>()
  for contract in contracts { followed.add_all(contract.mentions.markets) }
  for index, text in events_text.lines() {
    line = index + 1
    parsed = events.parse_line(text) catch mistake {
      @refuse(line, "can't be read: {mistake.message}")
      @has_unreadable_line = true
      continue
    }

    if parsed.date() is some(date) and date > @today {
      @later_events += 1
      continue
    }

    match take parsed {
      :blank => {}
      :quote(quote) => if not followed.has(quote.market) {
        @refuse(line, "no contract follows a market named {quote.market}")
      } else if not markets.publish(quote.market, quote.date, quote.price) {
        @refuse(line, "{quote.market} already has a quote for {quote.date}")
      }
      :event(event) => if edit by_contract.get(event.contract) is some(own) {
        own.push(Numbered { line, event })
      } else {
        @refuse(line, "there's no contract named {event.contract}")
      }
    }
  }

  Inbox { markets, by_contract }
}

fn Book.refuse(edit self, line: Int, take reason: Text) {
  @set_aside.push(SetAside { line, reason })
}

// The days on which something can happen to a contract, in order, ending with today.
fn days_to_visit(
  contract: Contract,
  event_days: [Date],
  markets: Markets,
  today: Date,
) -> List<Date> {
  claim result.last() == today
  claim every i in 0..result.size {
    every j in 0..i { result[j] < result[i] }
  }

  claim every day in event_days { today < day or result.has(day) }
  claim every day: Date {
    today < day or result.has(day) or is_quiet(contract, markets, day)
  }

  var days = contract.mentions.dates + event_days
  for market in contract.mentions.markets {
    invariant every seen in contract.mentions.markets {
      every day: Date {
        _rest.has(seen) or markets.quote(seen, day) is none or days.has(day)
      }
    }

    days += markets.quoted_days(market)
  }

  days.retain(day => day < today)
  days.sort()
  days.dedup()
  days.push(today)
  days
}

// Today hasn't ended, so it isn't closed.
fn Book.replay(edit self, take contract: Contract, own: [Numbered], markets: Markets) {
  claim @deals.size == (old @deals).size + 1 and (old @deals).is_prefix_of(@deals)
  claim @deals.last() is some(last) and identical(last.contract, old contract)

  // Each price is fixed at the first quote from the day it was asked for, if there has been one.
  claim @deals.last() is some(last) and last.prices.are_current(markets, @today)

  // Each day with a deadline has been closed, up to yesterday, and nobody is blamed for a later
  // one.
  claim @deals.last() is some(last) and is_caught_up(last.remainder, @today)
  claim @deals.last() is some(last) and misses(last.history).all(miss => miss.date < @today)

  by_day = own.group_by(numbered => numbered.event.date)
  days = days_to_visit(contract, by_day.keys(), markets, @today)
  var deal = Deal(contract)
  for index, day in days {
    invariant identical(deal.contract, old contract)
    invariant is_caught_up(deal.remainder, days.get(index) else @today)
    invariant misses(deal.history).all(miss => miss.date < @today)
    invariant if index < days.size {
      deal.prices.are_right(markets, days[index])
    } else {
      deal.prices.are_current(markets, @today)
    }

    deal.observe(day, markets)
    if by_day.get(day) is some(of_day) { @apply_all(edit deal, of_day, proof_only(day), markets) }

    // A quote from before the signing mustn't set off an `until`.
    if deal.contract.signed <= day < @today { deal.close_day(day, markets) }
    proof if day < deal.contract.signed { deal.has_nothing_due_before_signing(day) }
    prove day < @today or index + 1 == days.size
    proof if index + 1 < days.size { deal.skips_quiet_days(markets, day, days[index + 1]) }
  }

  @deals.push(deal)
}

fn Book.apply_all(
  edit self,
  edit deal: Deal,
  of_day: [Numbered],
  day: ProofOnly<Date>,
  markets: Markets,
) {
  proved require every numbered in of_day { numbered.event.date == day }
  proved require deal.prices.are_current(markets, day) and is_caught_up(deal.remainder, day)
  claim is_caught_up(deal.remainder, day) and misses(deal.history) == misses((old deal).history)
  claim deal.prices.are_current(markets, day) and identical(deal.contract, (old deal).contract)

  for numbered in of_day {
    deal.apply(numbered.event, markets) catch refusal { @refuse(numbered.line, refusal.reason) }
  }
}
