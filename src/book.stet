// Applies a file of events to all of the contracts.
part proofs/book

import time { Date }
import ./arrivals { Arrivals }
import ./deal { Deal }
import ./events { Event, Line }
import ./market { Markets }
import ./replay { Replay, SetAside, is_up_to_date, times_listed, times_refused }
import ./terms { Contract }

// A line that's dated further than this after the report's day is taken for a slip.
const max_days_ahead = 180

// Where things stand on a day, with that day's events applied.
pub data Book {
  today: Date,
  deals: List<Deal> = [],
  markets: Markets = Markets.new(),
  set_aside: List<SetAside> = [],  // in the order of their lines
  later_events: Int = 0,           // how many are dated after today, and so aren't applied
  first_far_ahead: FarAhead? = none,
  has_unreadable_line: Bool = false,
  later_lines: ProofOnly<List<Int>> = proof_only([]),
  quote_lines: ProofOnly<List<Int>> = proof_only([]),  // those whose quote was published
}

// A line that's more than `max_days_ahead` after today.
pub data FarAhead { line: Int, date: Date }

// The events up to today, sorted out by what they're about.
data Inbox { markets: Markets, by_contract: Map<Text, List<Event>> }

pub fn unfold(take contracts: List<Contract>, events_text: Str, today: Date) -> Book {
  // Each line that isn't blank is applied, set aside or counted as later, exactly once.
  claim every line: Int {
    result.times_handled(line) == Int(has_event(events_text.lines(), line))
  }

  // It's counted as later just if it's dated after today.
  claim result.later_events == result.later_lines.size
  claim every line: Int {
    result.later_lines.has(line) == has_later_event(events_text.lines(), line, today)
  }

  // Each contract has its deal, with only its own events, and with every deadline before today
  // dealt with.
  claim result.today == today and result.deals.size == (old contracts).size
  claim every index, each in result.deals {
    identical(each.contract, (old contracts)[index]) and is_up_to_date(each, today)
  }

  // Each price is the right day's, among quotes that all come from the file.
  claim every each in result.deals { each.prices.are_current(result.markets, today) }
  claim are_quoted_in(result.markets, events_text.lines())

  var book = Book { today }
  var inbox = book.sort_out(events_text.lines(), contracts)
  for index, contract in take contracts {
    invariant is_sorted_out(inbox.by_contract, today) and book.today == today
    invariant every name, _ in inbox.by_contract {
      (old contracts)[index..].any(each => each.name == name)
    }

    invariant book.deals.size == index and every at, each in book.deals {
      identical(each.contract, (old contracts)[at]) and is_up_to_date(each, today)
    }

    invariant every each in book.deals { each.prices.are_current(inbox.markets, today) }
    invariant every line: Int {
      book.times_handled(line) + times_waiting(inbox.by_contract, line)
        == Int(has_event(events_text.lines(), line))
    }

    own = inbox.by_contract.swap_remove(contract.name) else panic("no two contracts share a name")
    book.add(Replay(contract, own, inbox.markets, today))
  }

  prove inbox.by_contract.is_empty()
  prove every line: Int { times_waiting(inbox.by_contract, line) == 0 }
  book.markets = inbox.markets
  book.set_aside.sort_by(each => each.line)
  book
}

fn Book.sort_out(edit self, lines: [Str], contracts: [Contract]) -> Inbox {
  proved require identical(self, Book { today: @today })
  claim is_sorted_out(result.by_contract, @today)
  claim are_quoted_in(result.markets, lines)
  claim every name, _ in result.by_contract { contracts.any(each => each.name == name) }
  claim @later_events == @later_lines.size
  claim every line: Int {
    @later_lines.has(line) == has_later_event(lines, line, @today)
  }

  claim every line: Int {
    @times_handled(line) + times_waiting(result.by_contract, line) == Int(has_event(lines, line))
  }

  var inbox = Inbox {
    markets: Markets.new(),
    by_contract: Map.of(contracts, contract => (contract.name, List<Event>())),
  }

  var above = Arrivals(contracts), followed = Set<Text>()
  for contract in contracts { followed.add_all(contract.mentions.markets) }
  for index, text in lines {
    invariant every line: Int {
      @times_handled(line) + times_waiting(inbox.by_contract, line)
        == Int(line <= index and has_event(lines, line))
    }

    @sort_line(edit inbox, edit above, text, index + 1, followed)
  }

  inbox
}

// Decides whether a line is set aside, only counted, or filed. `above` has the lines before it.
fn Book.sort_line(
  edit self,
  edit inbox: Inbox,
  edit above: Arrivals,
  text: Str,
  line: Int,
  followed: Set<Text>,
) {
  claim if is_sorted_out((old inbox).by_contract, @today) {
    is_sorted_out(inbox.by_contract, @today)
  }

  claim every name, _ in inbox.by_contract { (old inbox).by_contract.has(name) }
  claim @later_lines
    == if is_later(text, line, @today) { old @later_lines + [line] } else { old @later_lines }
  claim @later_events - @later_lines.size == old @later_events - (old @later_lines).size

  // A quote for a followed market is published, unless it's too late or its day has one already.
  claim if events.parse_line(text, line) returns :quote(quote)
      and quote.date <= @today
      and Arrivals.admit returned none
      and followed.has(quote.market) {
    inbox.markets.quote(quote.market, quote.date)
      == ((old inbox).markets.quote(quote.market, quote.date) else quote.price)
  }

  // A line that's too late reaches no contract and no market.
  claim Arrivals.admit returned none or identical(inbox, old inbox)

  // One that's dated more than 180 days ahead isn't judged, and has no say in how the others are.
  claim if events.parse_line(text, line) returns parsed
      and parsed.date() is some(date)
      and date.day_number() > @today.day_number() + 180 {
    Arrivals.admit never called
      and identical(above, old above)
      and identical(inbox, old inbox)
      and @set_aside == old @set_aside
  }

  // No other quote appears or changes.
  claim every market: Text {
    every date: Date {
      inbox.markets.quote(market, date) == (old inbox).markets.quote(market, date)
        or (events.parse_line(text, line) returns :quote(quote)
          and quote.market == market
          and quote.date == date
          and inbox.markets.quote(market, date) == quote.price)
    }
  }

  claim every other: Int {
    @times_handled(other) + times_waiting(inbox.by_contract, other)
      == (old self).times_handled(other)
        + times_waiting((old inbox).by_contract, other)
        + if other != line or events.parse_line(text, line) returns :blank { 0 } else { 1 }
  }

  parsed = events.parse_line(text, line) catch mistake {
    @refuse(line, "can't be read: {mistake.message}")
    @has_unreadable_line = true
    return
  }

  date = parsed.date() else return
  if time.days_between(@today, date) > max_days_ahead { return @count_far_ahead(line, date) }

  // A nearer line has its say already, so that what's too late doesn't change when its day comes.
  verdict = above.admit(parsed)
  if date > @today { return @count_later(line) }
  if verdict is some(harm) { return @refuse(line, harm.reason()) }
  @file(edit inbox, parsed, line, followed)
}

fn Book.count_later(edit self, line: Int) {
  @later_events += 1
  @later_lines = proof_only(@later_lines + [line])
}

fn Book.count_far_ahead(edit self, line: Int, date: Date) {
  @count_later(line)
  if @first_far_ahead is none { @first_far_ahead = FarAhead { line, date } }
}

// Publishes a quote, or puts an event with its contract's others.
fn Book.file(edit self, edit inbox: Inbox, take parsed: Line, line: Int, followed: Set<Text>) {
  match take parsed {
    :blank => {}
    :quote(quote) => if not followed.has(quote.market) {
      @refuse(line, "no contract follows a market named {quote.market}")
    } else if inbox.markets.publish(quote.market, quote.date, quote.price) {
      @quote_lines = proof_only(@quote_lines + [line])
    } else {
      @refuse(line, "{quote.market} already has a quote for {quote.date}")
    }
    :event(event) => if edit inbox.by_contract.get(event.contract) is some(own) {
      own.push(event)
    } else {
      @refuse(line, "there's no contract named {event.contract}")
    }
  }
}

fn Book.refuse(edit self, line: Int, take reason: Text) {
  @set_aside.push(SetAside { line, reason })
}

fn Book.add(edit self, take replayed: Replay) {
  claim @deals.size == (old @deals).size + 1 and (old @deals).is_prefix_of(@deals)
  claim @deals.last() is some(last) and identical(last, (old replayed).deal)
  claim every line: Int {
    @times_handled(line) == (old self).times_handled(line) + (old replayed).times_handled(line)
  }

  Replay { deal, set_aside } = take replayed
  @deals.push(deal)
  @set_aside += set_aside
}

// The rest of this file defines the words that claims use, and never runs.

spec fn Book.times_applied(self, line: Int) -> Int {
  @deals.sum(each => times_listed(each.applied, line))
}

// How often the line has been applied to a contract or a market, set aside, or counted as later.
spec fn Book.times_handled(self, line: Int) -> Int {
  @times_applied(line)
    + @quote_lines.count_of(line)
    + times_refused(@set_aside, line)
    + @later_lines.count_of(line)
}

// Whether there's a line with this number, which is more than a comment or blank.
spec fn has_event(lines: [Str], line: Int) -> Bool {
  1 <= line <= lines.size and not (events.parse_line(lines[line - 1], line) returns :blank)
}

spec fn has_later_event(lines: [Str], line: Int, today: Date) -> Bool {
  1 <= line <= lines.size and is_later(lines[line - 1], line, today)
}

spec fn is_later(text: Str, line: Int, today: Date) -> Bool {
  events.parse_line(text, line) returns parsed and match parsed {
    :blank => false
    :quote(quote) => quote.date > today
    :event(event) => event.date > today
  }
}

// Whether each of the markets' quotes is on one of the lines.
spec fn are_quoted_in(markets: Markets, lines: [Str]) -> Bool {
  opaque
  every market: Text {
    every date: Date {
      if markets.quote(market, date) is some(price) {
        any index, text in lines {
          events.parse_line(text, index + 1) returns :quote(quote)
            and quote.market == market
            and quote.date == date
            and quote.price == price
        }
      }
    }
  }
}
