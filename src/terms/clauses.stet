// The words that claims use for what was agreed. None of this runs. A clause is a piece as it was
// agreed, whatever has become of it since.
part of terms

// A piece with its present deadline, before anything was delivered or missed.
pub spec fn as_agreed(piece: Piece) -> Piece {
  :delivery(delivery) = piece.kind else return piece
  untouched = Delivery {
    ..delivery,
    outstanding: delivery.signed_kg,
    is_overdue: false,
    has_been_overdue: false,
  }

  Piece { ..piece, kind: :delivery(untouched) }
}

// All of a term's pieces as they're agreed, even those inside a choice.
pub spec fn clauses(term: Term) -> [Piece] {
  claim every piece in in_force(term) { result.has(as_agreed(piece)) }

  match term {
    :nothing => []
    :piece(piece) => match piece.kind {
      :choice(choice) => [piece] + choice.alternatives.flat_map(each => clauses(each.terms))
      :delivery(_) | :fixing(_) => [as_agreed(piece)]
    }
    :both(left, right) | :then(left, right) => clauses(left) + clauses(right)
    :until(inner, _) => clauses(inner)
  }
}

// Whether each of a term's pieces is one of the other's, with the same party, window and terms.
pub spec fn stems_from(term: Term, source: Term) -> Bool {
  every clause in clauses(term) { clauses(source).has(clause) }
}

pub spec fn has_clause(term: Term, name: Text) -> Bool {
  any clause in clauses(term) { clause.name == name }
}

pub spec fn has_fixing(term: Term, name: Text, formula: Formula) -> Bool {
  any clause in clauses(term) { clause.name == name and clause.kind == :fixing(formula) }
}

// How many of a term's pieces have this name, even inside a choice.
pub spec fn times_named(term: Term, name: Text) -> Int {
  clauses(term).count(clause => clause.name == name)
}

// Whether the named piece was agreed to be the party's, with a window that includes the date. A
// delivery may be late.
pub spec fn Contract.grants(self, extended: [Piece], name: Str, party: Str, date: Date) -> Bool {
  opaque
  any clause in @versions(extended) {
    clause.name == name
      and clause.party == party
      and clause.window.first <= date
      and (date <= clause.window.last or clause.kind is :delivery(_))
  }
}

// What the rules rely on in a contract's terms, including that no two pieces share a name.
pub spec fn is_well_formed(term: Term, signed: Date, grower: Text, mentions: Mentions) -> Bool {
  opaque
  is_fresh(term, signed.day_number())
    and clauses(term).all(clause => is_sound(clause, signed, grower, mentions))
    and every name: Text { times_named(term, name) <= 1 }
}

// Whether nothing in force has been delivered or missed, and nothing is due before the given day.
pub spec fn is_fresh(term: Term, day_number: Int) -> Bool {
  every piece in in_force(term) {
    piece == as_agreed(piece) and day_number <= piece.window.last.day_number()
  }
}

// Each deadline is among the days that are visited, and an alternative is due after its choice.
pub spec fn is_sound(clause: Piece, signed: Date, grower: Text, mentions: Mentions) -> Bool {
  signed <= clause.window.first <= clause.window.last
    and mentions.dates.has(clause.window.last)
    and match clause.kind {
      :delivery(_) => clause.party == grower
      :fixing(formula) => mentions.markets.has(formula.market)
      :choice(choice) => every alternative in choice.alternatives {
        is_fresh(alternative.terms, clause.window.last.day_number() + 1)
      }
    }
}

// Whether each choice's alternatives are untouched, and due after it.
pub spec fn is_staged(term: Term) -> Bool {
  every clause in clauses(term) {
    if clause.kind is :choice(choice) {
      every alternative in choice.alternatives {
        is_due_after(alternative.terms, clause.window.last)
          and has_received_nothing(alternative.terms)
      }
    }
  }
}
