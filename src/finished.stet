// A delivery that has left the remainder because it's within its margin of the signed weight.
import time { Date }
import ./amounts { Kg, Weight }
import ./terms { Bonus, Piece, Rate, Window }

pub data Finished {
  signed_kg: Weight,
  margin: Kg,
  rate: Rate,
  bonuses: List<Bonus>,
  delivered: Kg,
  window: Window,  // the days on which it takes further lots
} where signed_kg - margin <= delivered <= signed_kg + margin

// Whether it has the weight, margin, price and bonuses of this agreed piece, and finished once that
// was open.
pub spec fn Finished.fits(self, name: Text, clause: Piece) -> Bool {
  clause.name == name
    and clause.kind is :delivery(delivery)
    and @signed_kg == delivery.signed_kg
    and @margin == delivery.margin
    and @rate == delivery.rate
    and @bonuses == delivery.bonuses
    and clause.window.first <= @window.first
    and @window.last == max(clause.window.last, @window.first)
}

// How it changes the amount agreed, which is negative if it's short.
pub fn Finished.excess(self) -> Kg { @delivered - @signed_kg }

pub fn Finished.takes(self, kg: Weight, date: Date) -> Bool {
  @window.first <= date <= @window.last and @excess() + kg <= @margin
}
