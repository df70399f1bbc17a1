// A delivery that has left the remainder because it's within its margin of the signed weight.
import time { Date }
import ./amounts { Kg, Weight }
import ./terms { Bonus, Delivery, Piece, Rate, Window }

pub data Finished {
  signed_kg: Weight,
  margin: Kg,
  rate: Rate,
  bonuses: List<Bonus>,
  delivered: Kg,
  window: Window,  // when it takes further lots, which is from the day that it finished
} where signed_kg - margin <= delivered <= signed_kg + margin

// The delivery once a lot of that weight and date has brought it within its margin.
pub fn Finished.new(take delivery: Delivery, deadline: Date, kg: Weight, date: Date) -> Finished {
  require -delivery.margin <= delivery.outstanding - kg <= delivery.margin

  Finished {
    signed_kg: delivery.signed_kg,
    margin: delivery.margin,
    rate: delivery.rate,
    bonuses: delivery.bonuses,
    delivered: delivery.signed_kg - delivery.outstanding + kg,
    window: Window { first: date, last: max(date, deadline) },
  }
}

// How it changes the amount agreed, which is negative if it's short.
pub fn Finished.excess(self) -> Kg { @delivered - @signed_kg }

pub fn Finished.takes(self, kg: Weight, date: Date) -> Bool {
  @window.first <= date <= @window.last and @excess() + kg <= @margin
}

// Whether it has the weight, margin, price and bonuses of this agreed piece, and finished once that
// was open.
pub spec fn Finished.fits(self, name: Text, clause: Piece) -> Bool {
  clause.name == name
    and clause.kind is :delivery(delivery)
    and @signed_kg == delivery.signed_kg
    and @margin == delivery.margin
    and @rate == delivery.rate
    and @bonuses == delivery.bonuses
    and clause.window.first <= @window.first
    and @window.last == max(clause.window.last, @window.first)
}
