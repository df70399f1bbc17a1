// The money side of a contract. Each lot of coffee is billed as soon as its price is known.
import time { Date }
import ./amounts { Days, PerKg, Score, Weight }
import ./prices { Prices }
import ./terms { Bonus, Rate }

// Coffee that was handed over at one time, for one delivery.
pub data Lot { delivery: Text, date: Date, kg: Weight, rate: Rate, bonus: PerKg }

pub data Bill {
  lot: Lot,
  price: Int,  // for a kg, without the lot's bonus
  amount: Int,
  due: Date,
  unpaid: Int,
  not_paid_in_time: Int,  // what payments up to the due date have left unpaid
}

pub data Payment { date: Date, pesos: Int }

pub type Account {
  days_to_pay: Days,
  pub readonly unpriced: List<Lot> = [],
  pub readonly bills: List<Bill> = [],  // oldest first
  pub readonly payments: List<Payment> = [],
}

pub fn Account.new(days_to_pay: Days) -> Account { Account { days_to_pay } }

// Bonuses don't add up: a lot earns the best one that its score reaches.
pub fn earned_bonus(bonuses: [Bonus], score: Score?) -> PerKg {
  reached = score else return 0
  bonuses.filter(bonus => reached >= bonus.score).map(bonus => bonus.per_kg).max() else 0
}

pub fn Account.receive(edit self, take lot: Lot, prices: Prices, today: Date) {
  match prices.per_kg(lot.rate) {
    some(price) => @bills.push(bill_for(lot, price, today, @days_to_pay))
    none => @unpriced.push(lot)
  }
}

// Bills the lots whose price has been fixed since they were received.
pub fn Account.reprice(edit self, prices: Prices, today: Date) {
  for lot in replace(edit @unpriced, []) { @receive(lot, prices, today) }
}

fn bill_for(take lot: Lot, price: Int, today: Date, days_to_pay: Days) -> Bill {
  amount = (price + lot.bonus).mul_div(lot.kg.units, 100, :half_up)
    else panic("the ranges of weights and prices keep a bill within an Int")
  due = today.plus_days(days_to_pay) else panic("the dates that are read are before the year 9000")
  Bill { lot, price, amount, due, unpaid: amount, not_paid_in_time: amount }
}

// Pays the oldest bills first. Returns false, and changes nothing, if that much isn't owed.
pub fn Account.pay(edit self, payment: Payment) -> Bool {
  if not 0 < payment.pesos <= @unpaid() { return false }
  var left = payment.pesos
  for edit bill in @bills {
    share = min(left, bill.unpaid)
    left -= share
    bill.unpaid -= share
    if payment.date <= bill.due { bill.not_paid_in_time -= share }
  }

  @payments.push(payment)
  true
}

pub fn Account.billed(self) -> Int { @bills.sum(bill => bill.amount) }
pub fn Account.paid(self) -> Int { @payments.sum(payment => payment.pesos) }
pub fn Account.unpaid(self) -> Int { @bills.sum(bill => bill.unpaid) }
