// The words that claims use for which of a term's dates have passed. None of this runs.
part of terms

pub spec fn Piece.is_overdue(self) -> Bool { @kind is :delivery(delivery) and delivery.is_overdue }

// Whether the deliveries that were due before today are overdue, and nothing else was due by then.
pub spec fn is_caught_up(term: Term, today: Date) -> Bool {
  every piece in in_force(term) { piece.is_overdue() == (piece.window.last < today) }
}

// Whether the deliveries that were due by the day's end are overdue, and nothing else was due.
pub spec fn is_past(term: Term, day: Date) -> Bool {
  every piece in in_force(term) { piece.is_overdue() == (piece.window.last <= day) }
}

// Whether nothing in force is overdue, or due by the day's end.
pub spec fn is_due_after(term: Term, day: Date) -> Bool {
  every piece in in_force(term) { not piece.is_overdue() and day < piece.window.last }
}

// The date of each `until` in force that has one.
pub spec fn end_dates(term: Term) -> [Date] {
  match term {
    :nothing | :piece(_) => []
    :both(left, right) | :then(left, right) => end_dates(left) + end_dates(right)
    :until(inner, :date(date)) => [date] + end_dates(inner)
    :until(inner, _) => end_dates(inner)
  }
}

// Whether no `until` is in force after its date.
pub spec fn outlives_no_until(term: Term, today: Date) -> Bool {
  opaque
  every date in end_dates(term) { today <= date }
}
