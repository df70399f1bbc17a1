// The contract language. A contract's terms and what remains of them have the same type.
part terms/weights, terms/turns, terms/extending, terms/rewriting, terms/wording
part terms/clauses, terms/deadlines, proofs/terms

import time { Date }
import ./amounts { Days, Kg, PerKg, Score, Weight }

pub type Contract {
  pub readonly name: Text,
  pub readonly grower: Text,
  pub readonly buyer: Text,
  pub readonly signed: Date,
  pub readonly days_to_pay: Days,
  pub readonly terms: Term,
  pub readonly mentions: Mentions,
}
  claim is_well_formed(@terms, @signed, @grower, @mentions)
  claim is_staged(@terms)

pub fn Contract.new(
  take name: Text,
  take grower: Text,
  take buyer: Text,
  signed: Date,
  days_to_pay: Days,
  take terms: Term,
  take mentions: Mentions,
) -> Contract {
  proved require is_well_formed(terms, signed, grower, mentions)

  Contract { name, grower, buyer, signed, days_to_pay, terms, mentions }
}

// All that a contract's terms mention, even inside alternatives.
pub data Mentions { pieces: Set<Text> = Set(), markets: Set<Text> = Set(), dates: List<Date> = [] }

pub type Term =
  | nothing
  | piece(Piece)
  | both(Term, Term)
  | then(Term, Term)  // The second waits until nothing remains of the first.
  | until(Term, End)

// What an `until` waits for. It takes effect at the end of the day.
pub type End = date(Date) | limit(Limit)

// A price that a market's quote has to go above, or below.
pub data Limit { market: Text, side: Side, price: PerKg }

pub type Side = above | below

pub fn Limit.is_passed_by(self, quote: PerKg) -> Bool {
  match @side {
    :above => quote > @price
    :below => quote < @price
  }
}

// One thing that one party must or may do. No other piece of its contract has the same name.
pub data Piece { name: Text, party: Text, window: Window, kind: Kind }

// Both days are included.
pub data Window { first: Date, last: Date }

pub type Kind = delivery(Delivery) | choice(Choice) | fixing(Formula)

pub data Delivery {
  signed_kg: Weight,
  margin: Kg,  // how much less or more than that will do
  outstanding: Kg,
  rate: Rate,
  bonuses: List<Bonus>,
  is_overdue: Bool = false,
  has_been_overdue: Bool = false,  // This stays true after an extension.
} where 0 <= margin < outstanding <= signed_kg and (has_been_overdue or not is_overdue)

// A delivery's price is stated outright, or is the one that the named piece fixes.
pub type Rate = stated(PerKg) | fixed_by(Text)

// What's added to the price of a lot with at least this score.
pub data Bonus { per_kg: PerKg, score: Score }

// `otherwise` is the position of the alternative that applies if the window ends unused.
pub data Choice { alternatives: List<Alternative>, otherwise: Size? }

pub fn Choice.default(self) -> read Alternative? { @alternatives[try @otherwise] }

pub data Alternative { name: Text, terms: Term }

// How a price is worked out on the day that it's fixed.
pub data Formula { market: Text, premium: PerKg }
