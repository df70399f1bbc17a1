// Builds terms, and replaces one piece of them.
part of terms

// `both`, `then` and `until` leave out a part of which nothing remains.
pub fn both(take left: Term, take right: Term) -> Term {
  if left is :nothing { right } else if right is :nothing { left } else { :both(left, right) }
}

pub fn then(take first: Term, take second: Term) -> Term {
  if first is :nothing { second } else if second is :nothing { first } else { :then(first, second) }
}

pub fn until(take inner: Term, take end: End) -> Term {
  if inner is :nothing { :nothing } else { :until(inner, end) }
}

// Puts `replacement` in place of the named piece, and returns whether there was one.
pub fn Term.rewrite(edit self, name: Str, replacement: Term) -> Bool {
  claim result == (named(old self, name) is not none)
  claim owed(self) == match named(old self, name) {
    some(piece) => owed(old self) - piece.outstanding() + owed(replacement)
    none => owed(old self)
  }

  claim if named(old self, name) is some(gone) {
    every other: Text {
      received(self, other) + received(:piece(gone), other)
        == received(old self, other) + received(replacement, other)
    }
  }

  claim if not result { identical(self, old self) }
  claim keeps_others(old self, self, [name])
  claim every date in end_dates(self) {
    end_dates(old self).has(date) or end_dates(replacement).has(date)
  }

  claim if named(old self, name) is some(gone) and stems_from(replacement, :piece(gone)) {
    stems_from(self, old self)
  }

  claim if named(old self, name) is some(gone)
      and keeps_names(replacement, :piece(gone))
      and keeps_order(replacement, :piece(gone)) {
    keeps_names(self, old self) and keeps_order(self, old self)
  }

  claim every clause in clauses(self) {
    clauses(old self).has(clause) or clauses(replacement).has(clause)
  }

  claim if named(old self, name) is some(gone) {
    every other: Text {
      times_named(self, other) + times_named(:piece(gone), other)
        == times_named(old self, other) + times_named(replacement, other)
    }
  }

  claim if named(old self, name) is some(gone) {
    every piece: Piece {
      in_force(self).count_of(piece) + Int(piece == gone)
        == in_force(old self).count_of(piece) + in_force(replacement).count_of(piece)
    }
  }

  if self is :piece(piece) and piece.name == name {
    self = copy replacement
    return true
  }

  is_found = match edit self {
    :nothing | :piece(_) => false
    :both(left, right) | :then(left, right) =>
      left.rewrite(name, replacement) or right.rewrite(name, replacement)
    :until(inner, _) => inner.rewrite(name, replacement)
  }

  if is_found { self = tidied(replace(edit self, :nothing)) }
  is_found
}

fn tidied(take term: Term) -> Term {
  match take term {
    :nothing => :nothing
    :piece(piece) => :piece(piece)
    :both(left, right) => both(left, right)
    :then(first, second) => then(first, second)
    :until(inner, end) => until(inner, end)
  }
}

// The rest of this file defines the words that claims use, and never runs.

// Whether each piece but the named ones is still there, and hasn't lost its turn.
pub spec fn keeps_others(before: Term, after: Term, names: [Text]) -> Bool {
  opaque
  (every piece in in_force(before) { names.has(piece.name) or in_force(after).has(piece) })
    and every piece in in_turn(before) { names.has(piece.name) or in_turn(after).has(piece) }
}
