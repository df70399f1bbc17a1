// The contract language. A contract's terms and what remains of them have the same type.
part proofs/terms

import time { Date }
import ./amounts { Days, Kg, PerKg, Score, Weight }

pub type Contract {
  pub readonly name: Text,
  pub readonly grower: Text,
  pub readonly buyer: Text,
  pub readonly signed: Date,
  pub readonly days_to_pay: Days,
  pub readonly terms: Term,
  pub readonly mentions: Mentions,
}
  claim is_well_formed(@terms, @signed, @grower, @mentions)
  claim is_staged(@terms)

pub fn Contract.new(
  take name: Text,
  take grower: Text,
  take buyer: Text,
  signed: Date,
  days_to_pay: Days,
  take terms: Term,
  take mentions: Mentions,
) -> Contract {
  proved require is_well_formed(terms, signed, grower, mentions)

  Contract { name, grower, buyer, signed, days_to_pay, terms, mentions }
}

// Each piece as it was signed, and again as each extension left it.
pub spec fn Contract.versions(self, extended: [Piece]) -> [Piece] { clauses(@terms) + extended }

// Whether the clause is one that was signed, apart from a deadline that's later.
pub spec fn Contract.is_extended_by(self, clause: Piece) -> Bool {
  any signed in clauses(@terms) {
    signed.window.last < clause.window.last and clause == signed.due_by(clause.window.last)
  }
}

// Whether no extension has given the clause a later deadline than this one.
pub spec fn is_latest(clause: Piece, extended: [Piece]) -> Bool {
  every other in extended {
    other.name != clause.name or other.window.last <= clause.window.last
  }
}

// Whether the named piece was agreed to be the party's, with a window that includes the date. A
// delivery may be late.
pub spec fn Contract.grants(self, extended: [Piece], name: Str, party: Str, date: Date) -> Bool {
  opaque
  any clause in @versions(extended) {
    clause.name == name
      and clause.party == party
      and clause.window.first <= date
      and (date <= clause.window.last or clause.kind is :delivery(_))
  }
}

// All that a contract's terms mention, even inside alternatives.
pub data Mentions { pieces: Set<Text> = Set(), markets: Set<Text> = Set(), dates: List<Date> = [] }

pub type Term =
  | nothing
  | piece(Piece)
  | both(Term, Term)
  | then(Term, Term)  // The second waits until nothing remains of the first.
  | until(Term, End)

// What an `until` waits for. It takes effect at the end of the day.
pub type End = date(Date) | above(market: Text, PerKg) | below(market: Text, PerKg)

// One thing that one party must or may do. No other piece of its contract has the same name.
pub data Piece { name: Text, party: Text, window: Window, kind: Kind }

// Both days are included.
pub data Window { first: Date, last: Date }

pub type Kind = delivery(Delivery) | choice(Choice) | fixing(Formula)

pub data Delivery {
  signed_kg: Weight,
  margin: Kg,  // how much less or more than that will do
  outstanding: Kg,
  rate: Rate,
  bonuses: List<Bonus>,
  is_overdue: Bool = false,
  has_been_overdue: Bool = false,  // This stays true after an extension.
} where 0 <= margin < outstanding <= signed_kg and (has_been_overdue or not is_overdue)

// A delivery's price is stated outright, or is the one that the named piece fixes.
pub type Rate = stated(PerKg) | fixed_by(Text)

// What's added to the price of a lot with at least this score.
pub data Bonus { per_kg: PerKg, score: Score }

// `otherwise` is the position of the alternative that applies if the window ends unused.
pub data Choice { alternatives: List<Alternative>, otherwise: Size? }

pub data Alternative { name: Text, terms: Term }

// How a price is worked out on the day that it's fixed.
pub data Formula { market: Text, premium: PerKg }

// The heaviest lot that it can take.
pub fn Delivery.room(self) -> Kg { @outstanding + @margin }

// Whether it's too late to call the delivery off.
pub fn Delivery.is_firm(self) -> Bool { @outstanding < @signed_kg or @has_been_overdue }

// Whether the other piece's deadline could pass while it waits for this one, if this were due by
// the new day. The holder may leave a right open until its last day is over.
pub fn Piece.would_hold_up(self, other: Piece, new_day: Date) -> Bool {
  match @kind {
    :delivery(_) => other.window.last < new_day
    :choice(_) | :fixing(_) => other.window.last <= new_day
  }
}

// The piece with a new deadline, which hasn't passed.
pub fn Piece.extended_to(self, new_day: Date) -> Piece {
  window = Window { ..@window, last: new_day }
  :delivery(delivery) = @kind else return Piece { ..self, window }
  Piece { ..self, window, kind: :delivery(Delivery { ..delivery, is_overdue: false }) }
}

// `both`, `then` and `until` leave out a part of which nothing remains.
pub fn both(take left: Term, take right: Term) -> Term {
  if left is :nothing { right } else if right is :nothing { left } else { :both(left, right) }
}

pub fn then(take first: Term, take second: Term) -> Term {
  if first is :nothing { second } else if second is :nothing { first } else { :then(first, second) }
}

pub fn until(take inner: Term, take end: End) -> Term {
  if inner is :nothing { :nothing } else { :until(inner, end) }
}

// The kilograms that a term still owes, whether or not their turn has come.
pub spec fn owed(term: Term) -> Kg {
  match term {
    :nothing => 0
    :piece(piece) => piece.outstanding()
    :both(left, right) | :then(left, right) => owed(left) + owed(right)
    :until(inner, _) => owed(inner)
  }
}

// The part of that which belongs to firm deliveries.
pub spec fn firm(term: Term) -> Kg {
  claim result >= 0

  match term {
    :nothing => 0
    :piece(piece) => if piece.kind is :delivery(delivery)
        and (delivery.outstanding != delivery.signed_kg or delivery.has_been_overdue) {
      delivery.outstanding
    } else {
      0
    }
    :both(left, right) | :then(left, right) => firm(left) + firm(right)
    :until(inner, _) => firm(inner)
  }
}

// What the named delivery has received, if it's still in force.
pub spec fn received(term: Term, name: Text) -> Kg {
  match term {
    :nothing => 0
    :piece(piece) => if piece.name == name and piece.kind is :delivery(delivery) {
      delivery.signed_kg - delivery.outstanding
    } else {
      0
    }
    :both(left, right) | :then(left, right) => received(left, name) + received(right, name)
    :until(inner, _) => received(inner, name)
  }
}

// A choice owes no coffee until it's made.
pub fn Piece.outstanding(self) -> Kg {
  match @kind {
    :delivery(delivery) => delivery.outstanding
    :choice(_) | :fixing(_) => 0
  }
}

pub fn Term.outstanding(self) -> Kg {
  claim result == owed(self)

  match self {
    :nothing => 0
    :piece(piece) => piece.outstanding()
    :both(left, right) | :then(left, right) => left.outstanding() + right.outstanding()
    :until(inner, _) => inner.outstanding()
  }
}

// A term's pieces, whether or not their turn has come, apart from those inside a choice.
pub spec fn in_force(term: Term) -> [Piece] {
  match term {
    :nothing => []
    :piece(piece) => [piece]
    :both(left, right) | :then(left, right) => in_force(left) + in_force(right)
    :until(inner, _) => in_force(inner)
  }
}

// Those of them that aren't waiting for another.
pub spec fn in_turn(term: Term) -> [Piece] {
  claim every piece in result { in_force(term).has(piece) }

  match term {
    :nothing => []
    :piece(piece) => [piece]
    :both(left, right) => in_turn(left) + in_turn(right)
    :then(inner, _) | :until(inner, _) => in_turn(inner)
  }
}

pub spec fn Piece.due_by(self, day: Date) -> Piece {
  Piece { ..self, window: Window { first: @window.first, last: day } }
}

// A piece with its present deadline, before anything was delivered or missed.
pub spec fn as_agreed(piece: Piece) -> Piece {
  :delivery(delivery) = piece.kind else return piece
  untouched = Delivery {
    ..delivery,
    outstanding: delivery.signed_kg,
    is_overdue: false,
    has_been_overdue: false,
  }

  Piece { ..piece, kind: :delivery(untouched) }
}

// All of a term's pieces as they're agreed, even those inside a choice.
pub spec fn clauses(term: Term) -> [Piece] {
  claim every piece in in_force(term) { result.has(as_agreed(piece)) }

  match term {
    :nothing => []
    :piece(piece) => match piece.kind {
      :choice(choice) => [piece] + choice.alternatives.flat_map(each => clauses(each.terms))
      :delivery(_) | :fixing(_) => [as_agreed(piece)]
    }
    :both(left, right) | :then(left, right) => clauses(left) + clauses(right)
    :until(inner, _) => clauses(inner)
  }
}

// Whether each of a term's pieces is one of the other's, with the same party, window and terms.
pub spec fn stems_from(term: Term, source: Term) -> Bool {
  every clause in clauses(term) { clauses(source).has(clause) }
}

pub spec fn has_clause(term: Term, name: Text) -> Bool {
  any clause in clauses(term) { clause.name == name }
}

// Whether the term lets the first named piece go ahead while the second is still to be done.
pub spec fn may_precede(term: Term, one: Text, other: Text) -> Bool {
  match term {
    :nothing => false
    :piece(piece) => piece.kind is :choice(choice)
      and choice.alternatives.count(each => may_precede(each.terms, one, other)) > 0
    :both(left, right) => may_precede(left, one, other)
      or may_precede(right, one, other)
      or (has_clause(left, one) and has_clause(right, other))
      or (has_clause(right, one) and has_clause(left, other))
    :then(first, second) => may_precede(first, one, other)
      or may_precede(second, one, other)
      or (has_clause(first, one) and has_clause(second, other))
    :until(inner, _) => may_precede(inner, one, other)
  }
}

// Whether the term lets no piece go ahead of one that it had to wait for in the source.
pub spec fn keeps_order(term: Term, source: Term) -> Bool {
  opaque
  every one: Text {
    every other: Text {
      may_precede(source, one, other) or not may_precede(term, one, other)
    }
  }
}

pub spec fn has_fixing(term: Term, name: Text, formula: Formula) -> Bool {
  any clause in clauses(term) { clause.name == name and clause.kind == :fixing(formula) }
}

pub spec fn Piece.is_overdue(self) -> Bool { @kind is :delivery(delivery) and delivery.is_overdue }

// Whether the deliveries that were due before today are overdue, and nothing else was due by then.
pub spec fn is_caught_up(term: Term, today: Date) -> Bool {
  every piece in in_force(term) { piece.is_overdue() == (piece.window.last < today) }
}

// The same, once the day has ended.
pub spec fn is_past(term: Term, day: Date) -> Bool {
  every piece in in_force(term) { piece.is_overdue() == (piece.window.last <= day) }
}

// The date of each `until` in force that has one.
pub spec fn end_dates(term: Term) -> [Date] {
  match term {
    :nothing | :piece(_) => []
    :both(left, right) | :then(left, right) => end_dates(left) + end_dates(right)
    :until(inner, :date(date)) => [date] + end_dates(inner)
    :until(inner, _) => end_dates(inner)
  }
}

// Whether no `until` is in force after its date.
pub spec fn outlives_no_until(term: Term, today: Date) -> Bool {
  opaque
  every date in end_dates(term) { today <= date }
}

pub spec fn has_received_nothing(term: Term) -> Bool {
  opaque
  every name: Text { received(term, name) == 0 }
}

pub spec fn is_due_after(term: Term, day: Date) -> Bool {
  every piece in in_force(term) { not piece.is_overdue() and day < piece.window.last }
}

// Whether each choice's alternatives are untouched, and due after it.
pub spec fn is_staged(term: Term) -> Bool {
  every clause in clauses(term) {
    if clause.kind is :choice(choice) {
      every alternative in choice.alternatives {
        is_due_after(alternative.terms, clause.window.last)
          and has_received_nothing(alternative.terms)
      }
    }
  }
}

// Whether nothing in force has been delivered or missed, and nothing is due before the given day.
pub spec fn is_fresh(term: Term, day_number: Int) -> Bool {
  every piece in in_force(term) {
    piece == as_agreed(piece) and day_number <= piece.window.last.day_number()
  }
}

// Each deadline is among the days that are visited, and an alternative is due after its choice.
pub spec fn is_sound(clause: Piece, signed: Date, grower: Text, mentions: Mentions) -> Bool {
  signed <= clause.window.first <= clause.window.last
    and mentions.dates.has(clause.window.last)
    and match clause.kind {
      :delivery(_) => clause.party == grower
      :fixing(formula) => mentions.markets.has(formula.market)
      :choice(choice) => every alternative in choice.alternatives {
        is_fresh(alternative.terms, clause.window.last.day_number() + 1)
      }
    }
}

// What the rules rely on in a contract's terms, including that no two pieces share a name.
pub spec fn is_well_formed(term: Term, signed: Date, grower: Text, mentions: Mentions) -> Bool {
  opaque
  is_fresh(term, signed.day_number())
    and clauses(term).all(clause => is_sound(clause, signed, grower, mentions))
    and every name: Text { times_named(term, name) <= 1 }
}

// How many of a term's pieces have this name, even inside a choice.
pub spec fn times_named(term: Term, name: Text) -> Int {
  clauses(term).count(clause => clause.name == name)
}

// The piece with this name, if it's part of the term.
pub spec fn named(term: Term, name: Str) -> Piece? {
  claim if result is some(piece) { piece.name == name and in_force(term).has(piece) }
  claim if result is some(piece) { stems_from(:piece(piece), term) }
  claim if result is none {
    every piece in in_force(term) { piece.name != name }
  }

  match term {
    :nothing => none
    :piece(piece) => if piece.name == name { piece } else { none }
    :both(left, right) | :then(left, right) => named(left, name) else named(right, name)
    :until(inner, _) => named(inner, name)
  }
}

// A piece is waiting if it comes after a `then` whose first side isn't finished.
pub spec fn is_waiting(term: Term, name: Str) -> Bool {
  match term {
    :nothing | :piece(_) => false
    :both(left, right) => if named(left, name) is none {
      is_waiting(right, name)
    } else {
      is_waiting(left, name)
    }
    :then(first, _) => named(first, name) is none or is_waiting(first, name)
    :until(inner, _) => is_waiting(inner, name)
  }
}

pub data Found { piece: read Piece, is_waiting: Bool }

pub fn Term.find(self, name: Str) -> Found? {
  from self
  claim (result is none) == (named(self, name) is none)
  claim if result is some(found) { named(self, name) == found.piece }
  claim if result is some(found) { found.is_waiting == is_waiting(self, name) }

  match self {
    :nothing => none
    :piece(piece) => if piece.name == name { Found { piece, is_waiting: false } } else { none }
    :both(left, right) => left.find(name) else right.find(name)
    :then(first, second) => first.find(name)
      else Found { piece: (try second.find(name)).piece, is_waiting: true }
    :until(inner, _) => inner.find(name)
  }
}

// Whether the named piece would have its turn if the `done` ones had left the term, each in its
// turn.
pub fn Term.has_turn_after(self, name: Str, done: Set<Text>) -> Bool {
  match self {
    :nothing => false
    :piece(piece) => piece.name == name
    :both(left, right) => left.has_turn_after(name, done) or right.has_turn_after(name, done)
    :then(first, second) => first.has_turn_after(name, done)
      or (second.has_turn_after(name, done) and first.ends_among(done))
    :until(inner, _) => inner.has_turn_after(name, done)
  }
}

// Whether each piece that no other waits for is among the names.
fn Term.ends_among(self, names: Set<Text>) -> Bool {
  match self {
    :nothing => true
    :piece(piece) => names.has(piece.name)
    :both(left, right) => left.ends_among(names) and right.ends_among(names)
    :then(_, inner) | :until(inner, _) => inner.ends_among(names)
  }
}

// The pieces that wait for the named one, in the order they were written. Those inside its own
// alternatives do, and any other choice stands for what's inside it.
pub spec fn waiting_for(term: Term, name: Str) -> [Piece] {
  claim if named(term, name) is none { result == [] }

  match term {
    :nothing => []
    :piece(piece) => if piece.name == name and piece.kind is :choice(choice) {
      choice.alternatives.flat_map(each => in_force(each.terms))
    } else {
      []
    }
    :both(left, right) => if named(left, name) is none {
      waiting_for(right, name)
    } else {
      waiting_for(left, name)
    }
    :then(first, second) => if named(first, name) is none {
      waiting_for(second, name)
    } else {
      waiting_for(first, name) + in_force(second)
    }
    :until(inner, _) => waiting_for(inner, name)
  }
}

// Whether what was found is one of the pieces, if there are any, and none is due before it.
spec fn is_due_first(found: Piece?, pieces: [Piece]) -> Bool {
  first = found else return pieces == []
  pieces.has(first) and every piece in pieces { first.window.last <= piece.window.last }
}

// Of the pieces that wait for the named one, the first of those that are due earliest.
pub fn Term.due_next_after(self, name: Str) -> read Piece? {
  from self
  claim is_due_first(result, waiting_for(self, name))

  match self {
    :nothing => none
    :piece(piece) => {
      if piece.name != name { return none }
      :choice(choice) = piece.kind else return none
      due_first_among(choice.alternatives)
    }
    :both(left, right) => if left.find(name) is none {
      right.due_next_after(name)
    } else {
      left.due_next_after(name)
    }
    :then(first, second) => if first.find(name) is none {
      second.due_next_after(name)
    } else {
      earlier(first.due_next_after(name), second.due_first())
    }
    :until(inner, _) => inner.due_next_after(name)
  }
}

// A choice is due before all that's inside it, so there's no need to look there.
fn Term.due_first(self) -> read Piece? {
  claim is_due_first(result, in_force(self))

  match self {
    :nothing => none
    :piece(piece) => piece
    :both(left, right) | :then(left, right) => earlier(left.due_first(), right.due_first())
    :until(inner, _) => inner.due_first()
  }
}

fn due_first_among(alternatives: [Alternative]) -> read Piece? {
  claim is_due_first(result, alternatives.flat_map(each => in_force(each.terms)))

  var soonest: read Piece? = none
  for index, alternative in alternatives {
    invariant is_due_first(soonest, alternatives[..index].flat_map(each => in_force(each.terms)))

    soonest = earlier(soonest, alternative.terms.due_first())
  }

  soonest
}

// A tie goes to the first.
fn earlier(one: read Piece?, other: read Piece?) -> read Piece? {
  (some(first), some(second)) = (one, other) else return one else other
  if second.window.last < first.window.last { other } else { one }
}

// Whether each piece with another name is still there, and hasn't lost its turn.
pub spec fn keeps_others(before: Term, after: Term, name: Str) -> Bool {
  opaque
  (every piece in in_force(before) { piece.name == name or in_force(after).has(piece) })
    and every piece in in_turn(before) { piece.name == name or in_turn(after).has(piece) }
}

// Puts `replacement` in place of the named piece, and returns whether there was one.
pub fn Term.rewrite(edit self, name: Str, replacement: Term) -> Bool {
  claim result == (named(old self, name) is not none)
  claim owed(self) == match named(old self, name) {
    some(piece) => owed(old self) - piece.outstanding() + owed(replacement)
    none => owed(old self)
  }

  claim if named(old self, name) is some(gone) {
    every other: Text {
      received(self, other) + received(:piece(gone), other)
        == received(old self, other) + received(replacement, other)
    }
  }

  claim if not result { identical(self, old self) }
  claim keeps_others(old self, self, name)
  claim every date in end_dates(self) {
    end_dates(old self).has(date) or end_dates(replacement).has(date)
  }

  claim if named(old self, name) is some(gone) and stems_from(replacement, :piece(gone)) {
    stems_from(self, old self)
  }

  claim if named(old self, name) is some(gone)
      and keeps_names(replacement, :piece(gone))
      and keeps_order(replacement, :piece(gone)) {
    keeps_names(self, old self) and keeps_order(self, old self)
  }

  claim every clause in clauses(self) {
    clauses(old self).has(clause) or clauses(replacement).has(clause)
  }

  claim if named(old self, name) is some(gone) {
    every other: Text {
      times_named(self, other) + times_named(:piece(gone), other)
        == times_named(old self, other) + times_named(replacement, other)
    }
  }

  claim if named(old self, name) is some(gone) {
    every piece: Piece {
      in_force(self).count_of(piece) + Int(piece == gone)
        == in_force(old self).count_of(piece) + in_force(replacement).count_of(piece)
    }
  }

  if self is :piece(piece) and piece.name == name {
    self = copy replacement
    return true
  }

  is_found = match edit self {
    :nothing | :piece(_) => false
    :both(left, right) | :then(left, right) =>
      left.rewrite(name, replacement) or right.rewrite(name, replacement)
    :until(inner, _) => inner.rewrite(name, replacement)
  }

  if is_found { self = tidied(replace(edit self, :nothing)) }
  is_found
}

fn tidied(take term: Term) -> Term {
  match take term {
    :nothing => :nothing
    :piece(piece) => :piece(piece)
    :both(left, right) => both(left, right)
    :then(first, second) => then(first, second)
    :until(inner, end) => until(inner, end)
  }
}

pub fn Choice.default(self) -> read Alternative? { @alternatives[try @otherwise] }

// As in "washed or natural".
pub fn Choice.menu(self) -> Text { @alternatives.map(each => each.name).join(" or ") }

// As in "FNC plus 800".
pub fn Formula.wording(self) -> Text {
  if @premium == 0 { @market } else { "{@market} plus {@premium.with_commas()}" }
}

// As in "until FNC above 30,000".
pub fn End.wording(self) -> Text {
  match self {
    :date(date) => "until {date}"
    :above(market, limit) => "until {market} above {limit.with_commas()}"
    :below(market, limit) => "until {market} below {limit.with_commas()}"
  }
}
