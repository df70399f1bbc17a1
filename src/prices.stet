// The prices of a contract whose right to fix has been used, or has ended.
import time { Date }
import ./amounts { PerKg }
import ./market { Markets }
import ./terms { Formula, Rate }

// A price awaits a quote until it's fixed.
pub data Price { formula: Formula, fixed: Fixed? = none }

pub data Fixed { date: Date, quote: PerKg }

pub fn Price.per_kg(self) -> Int? { (try @fixed).quote + @formula.premium }

pub type Prices { pub readonly by_name: Map<Text, Price> = Map() }
  // A fixed price never changes.
  claim every method { keeps_fixed(old self, self) }

pub spec fn keeps_fixed(before: Prices, after: Prices) -> Bool {
  every name, price in before.by_name {
    if price.fixed is not none { after.by_name.get(name) == price }
  }
}

pub fn Prices.new() -> Prices { Prices {} }

// Returns none until the price is fixed.
pub fn Prices.per_kg(self, rate: Rate) -> Int? {
  match rate {
    :stated(price) => price
    :fixed_by(name) => (try @by_name.get(name)).per_kg()
  }
}

// Has the price fixed at the next quote that's observed, unless that was asked for before.
pub fn Prices.request(edit self, name: Str, formula: Formula) {
  if not @by_name.has(name) { @by_name[name] = Price { formula } }
}

pub fn Prices.observe(edit self, day: Date, markets: Markets) {
  for _, edit price in @by_name {
    if price.fixed is none and markets.quote(price.formula.market, day) is some(quote) {
      price.fixed = Fixed { date: day, quote }
    }
  }
}
