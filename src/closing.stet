// Rewrites a remainder at the end of a day, for what happens without anyone acting.
import time { Date }
import ./history { Entry }
import ./terms { Delivery, Piece, Term, owed }

// `is_waiting` says whether the whole term is waiting for an earlier piece.
pub fn close_day(take term: Term, day: Date, is_waiting: Bool, edit entries: List<Entry>) -> Term {
  // What's owed changes only by what the history records.
  claim owed(result) - history.added(entries) == owed(old term) - history.added(old entries)

  match take term {
    :nothing => :nothing
    :piece(piece) if day < piece.window.last => :piece(piece)
    :piece(piece) => expire(piece, day, is_waiting, edit entries)
    :both(left, right) => {
      rest = close_day(left, day, is_waiting, edit entries)
      terms.both(rest, close_day(right, day, is_waiting, edit entries))
    }
    :then(first, second) => {
      rest = close_day(first, day, is_waiting, edit entries)
      terms.then(rest, close_day(second, day, true, edit entries))
    }
  }
}

fn expire(take piece: Piece, day: Date, is_waiting: Bool, edit entries: List<Entry>) -> Term {
  claim owed(result) - history.added(entries)
    == (old piece).outstanding() - history.added(old entries)

  match piece.kind {
    :delivery(delivery) => {
      if delivery.is_overdue { return :piece(piece) }
      entries.push(history.entry(piece, day, :missed(delivery.outstanding)))
      :piece(Piece { ..piece, kind: :delivery(Delivery { ..delivery, is_overdue: true }) })
    }
    :choice(choice) => {
      selected = choice.default().map(default => history.selection(default))
      entries.push(history.entry(piece, day, :lapsed(selected, is_waiting)))
      default = choice.default() else return :nothing
      close_day(default.terms, day, is_waiting, edit entries)
    }
  }
}
