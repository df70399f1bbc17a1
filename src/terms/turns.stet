// Which pieces are in force, and which of those have their turn.
part of terms

pub data Found { piece: read Piece, is_waiting: Bool }

pub fn Term.find(self, name: Str) -> Found? {
  from self
  claim (result is none) == (named(self, name) is none)
  claim if result is some(found) { named(self, name) == found.piece }
  claim if result is some(found) { found.is_waiting == is_waiting(self, name) }

  match self {
    :nothing => none
    :piece(piece) => if piece.name == name { Found { piece, is_waiting: false } } else { none }
    :both(left, right) => left.find(name) else right.find(name)
    :then(first, second) => first.find(name)
      else Found { piece: (try second.find(name)).piece, is_waiting: true }
    :until(inner, _) => inner.find(name)
  }
}

// Whether the named piece would have its turn if the `done` ones had left the term, each in its
// turn.
pub fn Term.has_turn_after(self, name: Str, done: Set<Text>) -> Bool {
  match self {
    :nothing => false
    :piece(piece) => piece.name == name
    :both(left, right) => left.has_turn_after(name, done) or right.has_turn_after(name, done)
    :then(first, second) => first.has_turn_after(name, done)
      or (second.has_turn_after(name, done) and first.ends_among(done))
    :until(inner, _) => inner.has_turn_after(name, done)
  }
}

// Whether each piece that no other waits for is among the names.
fn Term.ends_among(self, names: Set<Text>) -> Bool {
  match self {
    :nothing => true
    :piece(piece) => names.has(piece.name)
    :both(left, right) => left.ends_among(names) and right.ends_among(names)
    :then(_, inner) | :until(inner, _) => inner.ends_among(names)
  }
}

// The rest of this file defines the words that claims use, and never runs.

// A term's pieces, whether or not their turn has come, apart from those inside a choice.
pub spec fn in_force(term: Term) -> [Piece] {
  match term {
    :nothing => []
    :piece(piece) => [piece]
    :both(left, right) | :then(left, right) => in_force(left) + in_force(right)
    :until(inner, _) => in_force(inner)
  }
}

// Those of them that aren't waiting for another.
pub spec fn in_turn(term: Term) -> [Piece] {
  claim every piece in result { in_force(term).has(piece) }

  match term {
    :nothing => []
    :piece(piece) => [piece]
    :both(left, right) => in_turn(left) + in_turn(right)
    :then(inner, _) | :until(inner, _) => in_turn(inner)
  }
}

// The piece with this name, if it's part of the term.
pub spec fn named(term: Term, name: Str) -> Piece? {
  claim if result is some(piece) { piece.name == name and in_force(term).has(piece) }
  claim if result is some(piece) { stems_from(:piece(piece), term) }
  claim if result is none {
    every piece in in_force(term) { piece.name != name }
  }

  match term {
    :nothing => none
    :piece(piece) => if piece.name == name { piece } else { none }
    :both(left, right) | :then(left, right) => named(left, name) else named(right, name)
    :until(inner, _) => named(inner, name)
  }
}

// A piece is waiting if it comes after a `then` whose first side isn't finished.
pub spec fn is_waiting(term: Term, name: Str) -> Bool {
  match term {
    :nothing | :piece(_) => false
    :both(left, right) => if named(left, name) is none {
      is_waiting(right, name)
    } else {
      is_waiting(left, name)
    }
    :then(first, _) => named(first, name) is none or is_waiting(first, name)
    :until(inner, _) => is_waiting(inner, name)
  }
}

// Whether the term lets the first named piece go ahead while the second is still to be done.
pub spec fn may_precede(term: Term, one: Text, other: Text) -> Bool {
  match term {
    :nothing => false
    :piece(piece) => piece.kind is :choice(choice)
      and choice.alternatives.count(each => may_precede(each.terms, one, other)) > 0
    :both(left, right) => may_precede(left, one, other)
      or may_precede(right, one, other)
      or (has_clause(left, one) and has_clause(right, other))
      or (has_clause(right, one) and has_clause(left, other))
    :then(first, second) => may_precede(first, one, other)
      or may_precede(second, one, other)
      or (has_clause(first, one) and has_clause(second, other))
    :until(inner, _) => may_precede(inner, one, other)
  }
}

// Whether the term lets no piece go ahead of one that it had to wait for in the source.
pub spec fn keeps_order(term: Term, source: Term) -> Bool {
  opaque
  every one: Text {
    every other: Text {
      may_precede(source, one, other) or not may_precede(term, one, other)
    }
  }
}
