// The money side of a contract. Each lot of coffee is billed as soon as its price is known.
import time { Date }
import ./amounts { PerKg, Score, Weight }
import ./prices { Prices }
import ./terms { Bonus, Rate }

// Coffee that was handed over at one time, for one delivery.
pub data Lot { delivery: Text, date: Date, kg: Weight, rate: Rate, bonus: PerKg }

// `price` is without the lot's bonus, and `amount` is in pesos.
pub data Bill { lot: Lot, price: Int, amount: Int }

pub type Account { pub readonly unpriced: List<Lot> = [], pub readonly bills: List<Bill> = [] }

pub fn Account.new() -> Account { Account {} }

// Bonuses don't add up: a lot earns the best one that its score reaches.
pub fn earned_bonus(bonuses: [Bonus], score: Score?) -> PerKg {
  reached = score else return 0
  bonuses.filter(bonus => reached >= bonus.score).map(bonus => bonus.per_kg).max() else 0
}

pub fn Account.receive(edit self, take lot: Lot, prices: Prices) {
  match prices.per_kg(lot.rate) {
    some(price) => @bills.push(bill_for(lot, price))
    none => @unpriced.push(lot)
  }
}

// Bills the lots whose price has been fixed since they were received.
pub fn Account.reprice(edit self, prices: Prices) {
  for lot in replace(edit @unpriced, []) { @receive(lot, prices) }
}

fn bill_for(take lot: Lot, price: Int) -> Bill {
  amount = (price + lot.bonus).mul_div(lot.kg.units, 100, :half_up)
    else panic("the ranges of weights and prices keep a bill within an Int")
  Bill { lot, price, amount }
}

pub fn Account.billed(self) -> Int { @bills.sum(bill => bill.amount) }
