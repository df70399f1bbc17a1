// The contract language. A contract's terms and what remains of them have the same type.
import time { Date }
import ./amounts { Kg, Weight }

pub data Contract { name: Text, grower: Text, buyer: Text, signed: Date, terms: Term }

pub type Term =
  | nothing
  | piece(Piece)
  | both(Term, Term)
  | then(Term, Term)  // The second waits until nothing remains of the first.

// One thing that one party must or may do. No other piece of its contract has the same name.
pub data Piece { name: Text, party: Text, window: Window, kind: Kind }

// Both days are included.
pub data Window { first: Date, last: Date }

pub type Kind = delivery(Delivery)

pub data Delivery { agreed: Weight, outstanding: Kg } where 0 < outstanding <= agreed

// `both` and `then` leave out a side of which nothing remains.
pub fn both(take left: Term, take right: Term) -> Term {
  if left is :nothing { right } else if right is :nothing { left } else { :both(left, right) }
}

pub fn then(take first: Term, take second: Term) -> Term {
  if first is :nothing { second } else if second is :nothing { first } else { :then(first, second) }
}
