// A piece with a later deadline, and the search for what that would hold up.
part of terms

// The piece with a new deadline, which hasn't passed.
pub fn Piece.extended_to(self, new_day: Date) -> Piece {
  window = Window { ..@window, last: new_day }
  :delivery(delivery) = @kind else return Piece { ..self, window }
  Piece { ..self, window, kind: :delivery(Delivery { ..delivery, is_overdue: false }) }
}

// Whether the other piece's deadline could pass while it waits for this one, if this were due by
// the new day. The holder may leave a right open until its last day is over.
pub fn Piece.would_hold_up(self, other: Piece, new_day: Date) -> Bool {
  match @kind {
    :delivery(_) => other.window.last < new_day
    :choice(_) | :fixing(_) => other.window.last <= new_day
  }
}

// Of the pieces that wait for the named one, the first of those that are due earliest.
pub fn Term.due_next_after(self, name: Str) -> read Piece? {
  from self
  claim is_due_first(result, waiting_for(self, name))

  match self {
    :nothing => none
    :piece(piece) => {
      if piece.name != name { return none }
      :choice(choice) = piece.kind else return none
      due_first_among(choice.alternatives)
    }
    :both(left, right) => if left.find(name) is none {
      right.due_next_after(name)
    } else {
      left.due_next_after(name)
    }
    :then(first, second) => if first.find(name) is none {
      second.due_next_after(name)
    } else {
      earlier(first.due_next_after(name), second.due_first())
    }
    :until(inner, _) => inner.due_next_after(name)
  }
}

// A choice is due before all that's inside it, so there's no need to look there.
fn Term.due_first(self) -> read Piece? {
  claim is_due_first(result, in_force(self))

  match self {
    :nothing => none
    :piece(piece) => piece
    :both(left, right) | :then(left, right) => earlier(left.due_first(), right.due_first())
    :until(inner, _) => inner.due_first()
  }
}

fn due_first_among(alternatives: [Alternative]) -> read Piece? {
  claim is_due_first(result, alternatives.flat_map(each => in_force(each.terms)))

  var soonest: read Piece? = none
  for index, alternative in alternatives {
    invariant is_due_first(soonest, alternatives[..index].flat_map(each => in_force(each.terms)))

    soonest = earlier(soonest, alternative.terms.due_first())
  }

  soonest
}

// A tie goes to the first.
fn earlier(one: read Piece?, other: read Piece?) -> read Piece? {
  (some(first), some(second)) = (one, other) else return one else other
  if second.window.last < first.window.last { other } else { one }
}

// The rest of this file defines the words that claims use, and never runs.

// The pieces that wait for the named one, in the order they were written. Those inside its own
// alternatives do, and any other choice stands for what's inside it.
pub spec fn waiting_for(term: Term, name: Str) -> [Piece] {
  claim if named(term, name) is none { result == [] }

  match term {
    :nothing => []
    :piece(piece) => if piece.name == name and piece.kind is :choice(choice) {
      choice.alternatives.flat_map(each => in_force(each.terms))
    } else {
      []
    }
    :both(left, right) => if named(left, name) is none {
      waiting_for(right, name)
    } else {
      waiting_for(left, name)
    }
    :then(first, second) => if named(first, name) is none {
      waiting_for(second, name)
    } else {
      waiting_for(first, name) + in_force(second)
    }
    :until(inner, _) => waiting_for(inner, name)
  }
}

// Whether what was found is one of the pieces, if there are any, and none is due before it.
spec fn is_due_first(found: Piece?, pieces: [Piece]) -> Bool {
  first = found else return pieces == []
  pieces.has(first) and every piece in pieces { first.window.last <= piece.window.last }
}

pub spec fn Piece.due_by(self, day: Date) -> Piece {
  Piece { ..self, window: Window { first: @window.first, last: day } }
}

// Each piece as it was signed, and again as each extension left it.
pub spec fn Contract.versions(self, extended: [Piece]) -> [Piece] { clauses(@terms) + extended }

// Whether the clause is one that was signed, apart from a deadline that's later.
pub spec fn Contract.is_extended_by(self, clause: Piece) -> Bool {
  any signed in clauses(@terms) {
    signed.window.last < clause.window.last and clause == signed.due_by(clause.window.last)
  }
}

// Whether no extension has given the clause a later deadline than this one.
pub spec fn is_latest(clause: Piece, extended: [Piece]) -> Bool {
  every other in extended {
    other.name != clause.name or other.window.last <= clause.window.last
  }
}
