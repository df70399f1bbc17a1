// The daily prices that markets have published.
import time { Date }
import ./amounts { PerKg }

pub type Markets { quotes: Map<Text, Map<Date, PerKg>> = Map() }

pub fn Markets.new() -> Markets { Markets {} }

pub fn Markets.quote(self, market: Str, day: Date) -> PerKg? { (try @quotes.get(market)).get(day) }

// Whether the market has no quote from the first day up to the day before `end`.
pub spec fn Markets.is_silent(self, market: Str, first: Date, end: Date) -> Bool {
  every day: Date {
    if first <= day < end { @quote(market, day) is none }
  }
}

// Returns false if the market has a quote for that day already. The first one stands.
pub fn Markets.publish(edit self, market: Str, day: Date, price: PerKg) -> Bool {
  claim result == ((old self).quote(market, day) is none)
  claim @quote(market, day) == ((old self).quote(market, day) else price)
  claim every name: Text {
    every other: Date {
      (name == market and other == day) or @quote(name, other) == (old self).quote(name, other)
    }
  }

  edit by_day = @quotes.get_or_insert(market, Map())
  if by_day.has(day) { return false }
  by_day[day] = price
  true
}

pub fn Markets.quoted_days(self, market: Str) -> List<Date> {
  claim every day: Date { result.has(day) == (@quote(market, day) is not none) }

  @quotes.get(market)?.keys() else []
}

pub data Quoted { date: Date, price: PerKg }

// Each market's quotes up to the day, newest first.
pub fn Markets.back_from(self, day: Date) -> Map<Text, List<Quoted>> {
  var by_market = Map<Text, List<Quoted>>()
  for market, by_day in @quotes {
    var listed =
      by_day.filter_map((date, price) => if date <= day { Quoted { date, price } } else { none })
    listed.sort_by_int(each => -each.date.day_number())
    by_market[market] = listed
  }

  by_market
}
