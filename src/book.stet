// Applies a file of events to all of the contracts.
import time { Date }
import ./deal { Deal }
import ./events { Event }
import ./market { Markets }
import ./terms { Contract }

// Where things stand on a day, with that day's events applied.
pub data Book {
  today: Date,
  deals: List<Deal> = [],
  set_aside: List<SetAside> = [],  // in the order of their lines
  later_events: Int = 0,           // how many are dated after today, and so aren't applied
  has_unreadable_line: Bool = false,
}

pub data SetAside { line: Int, reason: Text }

data Numbered { line: Int, event: Event }

// The events up to today, sorted out by what they're about.
data Inbox { markets: Markets, by_contract: Map<Text, List<Numbered>> }

pub fn unfold(take contracts: List<Contract>, events_text: Str, today: Date) -> Book {
  var book = Book { today }
  inbox = book.sort_out(events_text, contracts)
  for contract in take contracts {
    own = inbox.by_contract[contract.name]
    book.replay(contract, own, inbox.markets)
  }

  book.set_aside.sort_by(each => each.line)
  book
}

fn Book.sort_out(edit self, events_text: Str, contracts: [Contract]) -> Inbox {
  var by_contract = Map.of(contracts, contract => (contract.name, List<Numbered>()))
  var markets = Markets.new(), followed = Set<Text>()
  for contract in contracts { followed.add_all(contract.mentions.markets) }
  for index, text in events_text.lines() {
    line = index + 1
    parsed = events.parse_line(text) catch mistake {
      @refuse(line, "can't be read: {mistake.message}")
      @has_unreadable_line = true
      continue
    }

    if parsed.date() is some(date) and date > @today {
      @later_events += 1
      continue
    }

    match take parsed {
      :blank => {}
      :quote(quote) => if not followed.has(quote.market) {
        @refuse(line, "no contract follows a market named {quote.market}")
      } else if not markets.publish(quote.market, quote.date, quote.price) {
        @refuse(line, "{quote.market} already has a quote for {quote.date}")
      }
      :event(event) => if edit by_contract.get(event.contract) is some(own) {
        own.push(Numbered { line, event })
      } else {
        @refuse(line, "there's no contract named {event.contract}")
      }
    }
  }

  Inbox { markets, by_contract }
}

fn Book.refuse(edit self, line: Int, take reason: Text) {
  @set_aside.push(SetAside { line, reason })
}

// Visits each day on which something can happen. Today hasn't ended, so it isn't closed.
fn Book.replay(edit self, take contract: Contract, own: [Numbered], markets: Markets) {
  by_day = own.group_by(numbered => numbered.event.date)
  var days = contract.mentions.dates + by_day.keys()
  for market in contract.mentions.markets { days += markets.quoted_days(market) }
  days.retain(day => day <= @today)
  days.sort()
  days.dedup()

  var deal = Deal(contract)
  for day in days {
    deal.observe(day, markets)
    if by_day.get(day) is some(of_day) {
      for numbered in of_day {
        deal.apply(numbered.event, markets) catch refusal { @refuse(numbered.line, refusal.reason) }
      }
    }

    // A quote from before the signing mustn't set off an `until`.
    if deal.contract.signed <= day < @today { deal.close_day(day, markets) }
  }

  @deals.push(deal)
}
