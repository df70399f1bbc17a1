// The money side of a contract. Each lot of coffee is billed as soon as its price is known.
import time { Date }
import ./amounts { Days, Kg, PerKg, Score, Weight }
import ./prices { Prices }
import ./terms { Bonus, Piece, Rate }

// Coffee that was handed over at one time, for one delivery.
pub data Lot { delivery: Text, date: Date, kg: Weight, score: Score?, rate: Rate, bonus: PerKg }

pub fn Lot.new(
  take delivery: Text,
  date: Date,
  kg: Weight,
  score: Score?,
  take rate: Rate,
  bonuses: [Bonus],
) -> Lot {
  Lot { delivery, date, kg, score, rate, bonus: earned_bonus(bonuses, score) }
}

// Whether the lot is for this signed delivery, at its price and the best bonus that it reaches.
pub spec fn Lot.fits(self, clause: Piece) -> Bool {
  clause.name == @delivery
    and clause.window.first <= @date
    and clause.kind is :delivery(delivery)
    and @rate == delivery.rate
    and is_best_bonus(@bonus, delivery.bonuses, @score)
}

pub spec fn is_best_bonus(per_kg: PerKg, bonuses: [Bonus], score: Score?) -> Bool {
  given = score else return per_kg == 0
  bonuses.all(bonus => given < bonus.score or bonus.per_kg <= per_kg)
    and (per_kg == 0 or bonuses.any(bonus => given >= bonus.score and bonus.per_kg == per_kg))
}

pub data Bill {
  lot: Lot,
  price: Int,  // for a kg, without the lot's bonus
  amount: Int,
  due: Date,
  unpaid: Int,
  not_paid_in_time: Int,  // what payments up to the due date have left unpaid
}

pub data Payment { date: Date, pesos: Int }

pub type Account {
  days_to_pay: Days,
  pub readonly unpriced: List<Lot> = [],
  pub readonly bills: List<Bill> = [],  // oldest first
  pub readonly payments: List<Payment> = [],
}
  // A bill is the weight times the price and bonus, to the nearest peso.
  claim every bill in @bills {
    -50 < 100 * bill.amount - (bill.price + bill.lot.bonus) * bill.lot.kg.units <= 50
  }

  // Paid and unpaid add up to what's billed, and no bill is overpaid.
  claim @payments.sum(payment => payment.pesos) + @bills.sum(bill => bill.unpaid)
    == @bills.sum(bill => bill.amount)
  claim every bill in @bills { 0 <= bill.unpaid <= bill.amount }

  // What's still unpaid wasn't paid in time, and only a late payment makes the two differ.
  claim every bill in @bills { bill.unpaid <= bill.not_paid_in_time <= bill.amount }
  claim every bill in @bills {
    bill.not_paid_in_time == bill.unpaid or @payments.any(payment => payment.date > bill.due)
  }

pub spec fn Account.received_kg(self) -> Kg {
  @bills.sum(bill => bill.lot.kg) + @unpriced.sum(lot => lot.kg)
}

spec fn Lot.kg_for(self, name: Text) -> Kg {
  if @delivery == name { @kg } else { 0 }
}

// The weight of the named delivery's lots.
pub spec fn Account.kg_for(self, name: Text) -> Kg {
  @bills.sum(bill => bill.lot.kg_for(name)) + @unpriced.sum(lot => lot.kg_for(name))
}

pub spec fn Account.keeps_weights(self, before: Account) -> Bool {
  every name: Text { @kg_for(name) == before.kg_for(name) }
}

pub spec fn Account.lots(self) -> [Lot] { @bills.map(bill => bill.lot) + @unpriced }

pub spec fn Account.is_priced_by(self, prices: Prices) -> Bool {
  every bill in @bills { prices.per_kg(bill.lot.rate) == bill.price }
}

pub spec fn Account.has_billed_all(self, prices: Prices) -> Bool {
  every lot in @unpriced { prices.per_kg(lot.rate) is none }
}

// Whether each new bill gives the buyer all of the days to pay, and at least one that isn't over.
pub spec fn Account.has_billed_on(self, before: Account, today: Date, is_day_over: Bool) -> Bool {
  before.bills.is_prefix_of(@bills) and every bill in @bills[before.bills.size..] {
    bill.unpaid == bill.amount
      and today.plus_days(if is_day_over and @days_to_pay == 0 { 1 } else { @days_to_pay })
        == bill.due
  }
}

pub fn Account.new(days_to_pay: Days) -> Account { Account { days_to_pay } }

// Bonuses don't add up: a lot earns the best one that its score reaches.
fn earned_bonus(bonuses: [Bonus], score: Score?) -> PerKg {
  claim is_best_bonus(result, bonuses, score)

  reached = score else return 0
  bonuses.filter(bonus => reached >= bonus.score).map(bonus => bonus.per_kg).max() else 0
}

pub fn Account.receive(edit self, take lot: Lot, prices: Prices, today: Date, is_day_over: Bool) {
  claim @has_billed_on(old self, today, is_day_over)
  claim every name: Text {
    @kg_for(name) == (old self).kg_for(name) + (old lot).kg_for(name)
  }

  claim every each: Lot {
    @lots().count_of(each) == (old self).lots().count_of(each) + Int(each == old lot)
  }

  // A bill can't fall due on a day that's over, or the buyer would have no chance to pay it.
  days_to_pay = if is_day_over { max(@days_to_pay, 1) } else { @days_to_pay }
  match prices.per_kg(lot.rate) {
    some(price) => @bills.push(bill_for(lot, price, today, days_to_pay))
    none => @unpriced.push(lot)
  }
}

// Bills the lots whose price has been fixed since they were received.
pub fn Account.reprice(edit self, prices: Prices, today: Date, is_day_over: Bool) {
  claim @received_kg() == (old self).received_kg() and @keeps_weights(old self)
  claim if (old self).is_priced_by(prices) { @is_priced_by(prices) }
  claim @has_billed_on(old self, today, is_day_over)
  claim @has_billed_all(prices) and is_permutation(@lots(), (old self).lots())

  waiting = replace(edit @unpriced, [])
  for index, lot in waiting {
    invariant @received_kg() + waiting[index..].sum(each => each.kg) == (old self).received_kg()
    invariant every name: Text {
      @kg_for(name) + waiting[index..].sum(each => each.kg_for(name)) == (old self).kg_for(name)
    }

    invariant every each: Lot {
      @lots().count_of(each) + waiting[index..].count_of(each) == (old self).lots().count_of(each)
    }

    @receive(lot, prices, today, is_day_over)
  }
}

fn bill_for(take lot: Lot, price: Int, today: Date, days_to_pay: Days) -> Bill {
  amount = (price + lot.bonus).mul_div(lot.kg.units, 100, :half_up)
    else panic("the ranges of weights and prices keep a bill within an Int")
  due = today.plus_days(days_to_pay) else panic("the dates that are read are before the year 9000")
  Bill { lot, price, amount, due, unpaid: amount, not_paid_in_time: amount }
}

spec fn Bill.is_paid_from(self, before: Bill, date: Date) -> Bool {
  share = before.unpaid - @unpaid
  share >= 0
    and @amount == before.amount
    and @due == before.due
    and @not_paid_in_time == before.not_paid_in_time - if date <= @due { share } else { 0 }
}

// Pays the oldest bills first. Returns false, and changes nothing, if that much isn't owed.
pub fn Account.pay(edit self, payment: Payment) -> Bool {
  claim result == (0 < payment.pesos <= (old @bills).sum(bill => bill.unpaid))
  claim if result { @payments == old @payments + [payment] } else { identical(self, old self) }
  claim @received_kg() == (old self).received_kg() and @keeps_weights(old self)
  claim @lots() == (old self).lots() and @unpriced == old @unpriced
  claim @bills.size == (old @bills).size and every index, bill in @bills {
    bill.lot == (old @bills)[index].lot and bill.price == (old @bills)[index].price
  }

  // What a bill gets counts as in time up to its due date, and it gets nothing until the older ones
  // are paid.
  claim every index, bill in @bills { bill.is_paid_from((old @bills)[index], payment.date) }
  claim every index, bill in @bills {
    bill.unpaid == (old @bills)[index].unpaid or @bills[..index].all(older => older.unpaid == 0)
  }

  if not 0 < payment.pesos <= @unpaid() { return false }
  var left = payment.pesos
  for index, edit bill in @bills {
    invariant left == 0 or @bills[..index].all(older => older.unpaid == 0)
    invariant 0 <= left <= @bills[index..].sum(each => each.unpaid)
    invariant @bills.sum(each => each.unpaid) - left
      == (old @bills).sum(each => each.unpaid) - payment.pesos

    share = min(left, bill.unpaid)
    left -= share
    bill.unpaid -= share
    if payment.date <= bill.due { bill.not_paid_in_time -= share }
  }

  @payments.push(payment)
  true
}

pub fn Account.billed(self) -> Int { @bills.sum(bill => bill.amount) }
pub fn Account.paid(self) -> Int { @payments.sum(payment => payment.pesos) }
pub fn Account.unpaid(self) -> Int { @bills.sum(bill => bill.unpaid) }
