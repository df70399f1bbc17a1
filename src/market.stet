// The daily prices that markets have published.
import time { Date }
import ./amounts { PerKg }

pub type Markets { quotes: Map<Text, Map<Date, PerKg>> = Map() }

pub fn Markets.new() -> Markets { Markets {} }

pub fn Markets.quote(self, market: Str, day: Date) -> PerKg? { (try @quotes.get(market)).get(day) }

// Returns false if the market has a quote for that day already. The first one stands.
pub fn Markets.publish(edit self, market: Str, day: Date, price: PerKg) -> Bool {
  edit by_day = @quotes.get_or_insert(market, Map())
  if by_day.has(day) { return false }
  by_day[day] = price
  true
}

pub fn Markets.quoted_days(self, market: Str) -> List<Date> { @quotes.get(market)?.keys() else [] }
