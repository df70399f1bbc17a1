// Rewrites a remainder at the end of a day, for what happens without anyone acting.
import time { Date }
import ./history { Entry }
import ./terms { Delivery, Piece, Term, owed }

pub fn close_day(take term: Term, day: Date, edit entries: List<Entry>) -> Term {
  // A missed deadline forgives nothing.
  claim owed(result) == owed(old term)

  match take term {
    :nothing => :nothing
    :piece(piece) => if day < piece.window.last {
      :piece(piece)
    } else {
      expire(piece, edit entries)
    }
    :both(left, right) =>
      terms.both(close_day(left, day, edit entries), close_day(right, day, edit entries))
    :then(first, second) =>
      terms.then(close_day(first, day, edit entries), close_day(second, day, edit entries))
  }
}

fn expire(take piece: Piece, edit entries: List<Entry>) -> Term {
  :delivery(delivery) = piece.kind
  if delivery.is_overdue { return :piece(piece) }
  entries.push(history.entry(piece, piece.window.last, :missed(delivery.outstanding)))
  :piece(Piece { ..piece, kind: :delivery(Delivery { ..delivery, is_overdue: true }) })
}
