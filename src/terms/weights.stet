// How much coffee a term owes.
part of terms

// The heaviest lot that it can take.
pub fn Delivery.room(self) -> Kg { @outstanding + @margin }

// Whether it's too late to call the delivery off.
pub fn Delivery.is_firm(self) -> Bool { @outstanding < @signed_kg or @has_been_overdue }

// A choice owes no coffee until it's made.
pub fn Piece.outstanding(self) -> Kg {
  match @kind {
    :delivery(delivery) => delivery.outstanding
    :choice(_) | :fixing(_) => 0
  }
}

pub fn Term.outstanding(self) -> Kg {
  claim result == owed(self)

  match self {
    :nothing => 0
    :piece(piece) => piece.outstanding()
    :both(left, right) | :then(left, right) => left.outstanding() + right.outstanding()
    :until(inner, _) => inner.outstanding()
  }
}

// The rest of this file defines the words that claims use, and never runs.

// The kilograms that a term still owes, whether or not their turn has come.
pub spec fn owed(term: Term) -> Kg {
  match term {
    :nothing => 0
    :piece(piece) => piece.outstanding()
    :both(left, right) | :then(left, right) => owed(left) + owed(right)
    :until(inner, _) => owed(inner)
  }
}

// The part of that which belongs to firm deliveries.
pub spec fn firm(term: Term) -> Kg {
  claim result >= 0

  match term {
    :nothing => 0
    :piece(piece) => if piece.kind is :delivery(delivery)
        and (delivery.outstanding != delivery.signed_kg or delivery.has_been_overdue) {
      delivery.outstanding
    } else {
      0
    }
    :both(left, right) | :then(left, right) => firm(left) + firm(right)
    :until(inner, _) => firm(inner)
  }
}

// What the named delivery has received, if it's still in force.
pub spec fn received(term: Term, name: Text) -> Kg {
  match term {
    :nothing => 0
    :piece(piece) => if piece.name == name and piece.kind is :delivery(delivery) {
      delivery.signed_kg - delivery.outstanding
    } else {
      0
    }
    :both(left, right) | :then(left, right) => received(left, name) + received(right, name)
    :until(inner, _) => received(inner, name)
  }
}

pub spec fn has_received_nothing(term: Term) -> Bool {
  opaque
  every name: Text { received(term, name) == 0 }
}
