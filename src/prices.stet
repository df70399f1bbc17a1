// The prices of a contract whose right to fix has been used, or has ended.
import time { Date }
import ./amounts { PerKg }
import ./market { Markets }
import ./terms { Formula, Rate }

// A price awaits a quote until it's fixed.
pub data Price { formula: Formula, asked_on: Date, fixed: Fixed? = none }

pub data Fixed { date: Date, quote: PerKg }

pub fn Price.per_kg(self) -> Int? { (try @fixed).quote + @formula.premium }

// Whether the price is fixed at its market's first quote since it was asked for, or else there was
// no such quote before today.
spec fn Price.is_right(self, markets: Markets, today: Date) -> Bool {
  market = @formula.market
  fixed = @fixed else return @asked_on <= today and markets.is_silent(market, @asked_on, today)
  @asked_on <= fixed.date
    and markets.quote(market, fixed.date) == fixed.quote
    and markets.is_silent(market, @asked_on, fixed.date)
}

pub type Prices { pub readonly by_name: Map<Text, Price> = Map() }
  // A fixed price never changes.
  claim every method { keeps_fixed(old self, self) }

pub spec fn keeps_fixed(before: Prices, after: Prices) -> Bool {
  every name, price in before.by_name {
    if price.fixed is not none { after.by_name.get(name) == price }
  }
}

pub spec fn Prices.are_right(self, markets: Markets, today: Date) -> Bool {
  every _, price in @by_name { price.is_right(markets, today) }
}

// Whether, besides that, no price is still waiting though today has a quote for it.
pub spec fn Prices.are_current(self, markets: Markets, today: Date) -> Bool {
  opaque
  @are_right(markets, today) and every _, price in @by_name {
    price.fixed is not none or markets.quote(price.formula.market, today) is none
  }
}

// Whether the same prices are asked for, and each one that was waiting has the day's quote, if any.
pub spec fn Prices.has_observed(self, before: Prices, day: Date, markets: Markets) -> Bool {
  (every name, _ in @by_name { before.by_name.has(name) }) and every name, price in before.by_name {
    @by_name.get(name) is some(now)
      and now.formula == price.formula
      and now.asked_on == price.asked_on
      and if price.fixed is none and markets.quote(price.formula.market, day) is some(quote) {
        now.fixed == Fixed { date: day, quote }
      } else {
        now.fixed == price.fixed
      }
  }
}

// Whether the price was asked for on the day, and has that day's quote or else awaits the next.
pub spec fn Prices.is_fixed_from(self, name: Str, day: Date, markets: Markets) -> Bool {
  @by_name.get(name) is some(price)
    and price.asked_on == day
    and match markets.quote(price.formula.market, day) {
      some(quote) => price.fixed == Fixed { date: day, quote }
      none => price.fixed is none
    }
}

pub fn Prices.new() -> Prices { Prices {} }

// Returns none until the price is fixed.
pub fn Prices.per_kg(self, rate: Rate) -> Int? {
  claim if rate is :stated(price) { result == price }
  claim if rate is :fixed_by(name) {
    if @by_name.get(name) is some(price) and price.fixed is some(fixed) {
      result == fixed.quote + price.formula.premium
    } else {
      result is none
    }
  }

  match rate {
    :stated(price) => price
    :fixed_by(name) => (try @by_name.get(name)).per_kg()
  }
}

// Has the price fixed at the next quote that's observed, unless that was asked for before.
pub fn Prices.request(edit self, name: Str, formula: Formula, day: Date) {
  if not @by_name.has(name) { @by_name[name] = Price { formula, asked_on: day } }
}

pub fn Prices.observe(edit self, day: Date, markets: Markets) {
  claim @has_observed(old self, day, markets)
  claim if (old self).are_right(markets, day) { @are_current(markets, day) }

  for _, edit price in @by_name {
    if price.fixed is none and markets.quote(price.formula.market, day) is some(quote) {
      price.fixed = Fixed { date: day, quote }
    }
  }
}
