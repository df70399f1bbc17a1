// Steps in the proofs about terms. None of this is a rule that a user relies on.
part of terms

// Whether each of a term's pieces has the name of one of the other's.
pub spec fn keeps_names(term: Term, source: Term) -> Bool {
  every clause in clauses(term) { has_clause(source, clause.name) }
}

proof fn fresh_is_due_after(term: Term, day: Date) {
  about is_due_after(term, day)
  claim if is_fresh(term, day.day_number() + 1) { is_due_after(term, day) }
}

proof fn fresh_has_received_nothing(term: Term) {
  about has_received_nothing(term)
  claim if in_force(term).all(piece => piece == as_agreed(piece)) { has_received_nothing(term) }
}

proof fn names_in_alternatives(alternatives: [Alternative], name: Text) {
  claim alternatives.flat_map(each => clauses(each.terms)).count(clause => clause.name == name)
    == alternatives.sum(each => times_named(each.terms, name))
}

pub proof fn names_in_choice(term: Term, name: Text) {
  about times_named(term, name)
  claim if term is :piece(piece) and piece.kind is :choice(choice) {
    times_named(term, name)
      == Int(piece.name == name) + choice.alternatives.sum(each => times_named(each.terms, name))
  }

  if term is :piece(piece) and piece.kind is :choice(choice) {
    names_in_alternatives(choice.alternatives, name)
  }
}

pub proof fn alternative_is_part(piece: Piece, alternative: Alternative) {
  require piece.kind is :choice(choice) and choice.alternatives.has(alternative)
  claim stems_from(alternative.terms, :piece(piece))
    and keeps_order(alternative.terms, :piece(piece))
  claim every name: Text {
    times_named(alternative.terms, name) + Int(piece.name == name)
      <= times_named(:piece(piece), name)
  }
}

// A name that's used once leads to its piece.
pub proof fn found_by_name(term: Term, piece: Piece) {
  require in_force(term).has(piece) and times_named(term, piece.name) <= 1
  claim named(term, piece.name) == piece
  claim is_waiting(term, piece.name) == not in_turn(term).has(piece)
}

// So what a name has received is what its piece has, or nothing if it isn't in force.
pub proof fn received_by_name(term: Term, name: Text) {
  require times_named(term, name) <= 1
  claim received(term, name) == match named(term, name) {
    some(piece) => received(:piece(piece), name)
    none => 0
  }

  claim named(term, name) is none or times_named(term, name) == 1

  match term {
    :nothing | :piece(_) => {}
    :both(left, right) | :then(left, right) => {
      received_by_name(left, name)
      received_by_name(right, name)
    }
    :until(inner, _) => received_by_name(inner, name)
  }
}

pub proof fn turn_may_precede(term: Term, one: Piece, other: Piece) {
  require in_turn(term).has(one) and in_force(term).has(other) and one != other
  claim may_precede(term, one.name, other.name)
}

pub proof fn alternatives_wait(term: Term, name: Str) {
  claim if named(term, name) is some(piece) and piece.kind is :choice(choice) {
    every alternative in choice.alternatives {
      every inner in in_force(alternative.terms) { waiting_for(term, name).has(inner) }
    }
  }
}

pub proof fn still_extends(contract: Contract, extended: [Piece], clause: Piece, new_day: Date) {
  require every each in extended { contract.is_extended_by(each) }
  require contract.versions(extended).has(clause) and clause.window.last < new_day
  claim contract.is_extended_by(clause.due_by(new_day))
}

pub proof fn extension_is_like(piece: Piece, extended: Piece) {
  require extended == piece.extended_to(extended.window.last)
  claim keeps_names(:piece(extended), :piece(piece))
    and keeps_order(:piece(extended), :piece(piece))
  claim every name: Text {
    times_named(:piece(extended), name) == times_named(:piece(piece), name)
  }

  claim every clause in clauses(:piece(extended)) {
    clause == as_agreed(extended) or clauses(:piece(piece)).has(clause)
  }
}
