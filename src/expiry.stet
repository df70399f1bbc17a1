// Rewrites a remainder for what happens without anyone acting: deadlines pass, defaults apply and
// an `until` takes effect.
part proofs/expiry

import time { Date }
import ./history { Entry, Miss, misses, times_removed }
import ./market { Markets }
import ./terms {
  Delivery, End, Formula, Limit, Piece, Term, firm, in_force, in_turn, is_caught_up, is_due_after,
  is_past, is_staged, keeps_order, outlives_no_until, owed, stems_from, times_named,
}

// The day on which pieces expire, and what that has caused so far.
pub data Expiry {
  day: Date,
  markets: read Markets,
  entries: List<Entry> = [],
  to_fix: List<(Text, Formula)> = [],  // the rights to fix a price that have ended unused
}

// `is_waiting` says whether the whole term is waiting for an earlier piece.
pub fn Expiry.end_day(edit self, take term: Term, is_waiting: Bool = false) -> Term {
  proved require is_caught_up(term, @day) and is_staged(term)
  claim is_past(result, @day)
  claim misses(@entries)
    == misses(old @entries) + at_fault(old term, @day, @markets, is_waiting, false)

  claim firm(result) >= firm(old term)
  claim spares(old term, result, @day, @markets)
  claim keeps_deliveries(old term, result, @day, @markets)
  claim stems_from(result, old term)
  claim keeps_order(result, old term)
  claim keeps_received(old term, result)
  claim @accounts_for(old self, old term, result)
  claim @fixes_ended(old self, old term, result)

  match take term {
    :nothing => :nothing
    :piece(piece) if @day < piece.window.last => :piece(piece)
    :piece(piece) => @expire(piece, is_waiting)
    :both(left, right) => terms.both(@end_day(left, is_waiting), @end_day(right, is_waiting))
    :then(first, second) =>
      terms.then(@end_day(first, is_waiting), @end_day(second, is_waiting: true))

    // An `until` goes before that day's deadlines, so nobody is blamed for what it calls off.
    :until(inner, end) if has_reached(end, @day, @markets) =>
      @end_day(@call_off(inner, end), is_waiting)
    :until(inner, end) => terms.until(@end_day(inner, is_waiting), end)
  }
}

// An alternative may be chosen after the date of an `until` inside it, which then can't wait for
// the end of the day.
pub fn Expiry.call_off_outlived(edit self, take term: Term) -> Term {
  proved require is_due_after(term, @day)
  claim is_due_after(result, @day) and misses(@entries) == misses(old @entries)
  claim outlives_no_until(result, @day)
  claim every piece in unexpired(old term, @day) { in_force(result).has(piece) }
  claim stems_from(result, old term)
  claim keeps_order(result, old term)
  claim keeps_received(old term, result)
  claim @accounts_for(old self, old term, result)
  claim @fixes_ended(old self, old term, result)

  match take term {
    :nothing => :nothing
    :piece(piece) => :piece(piece)
    :both(left, right) => terms.both(@call_off_outlived(left), @call_off_outlived(right))
    :then(first, second) => terms.then(@call_off_outlived(first), @call_off_outlived(second))
    :until(inner, :date(date)) if date < @day => @call_off(inner, :date(date))
    :until(inner, end) => terms.until(@call_off_outlived(inner), end)
  }
}

// Whether the `until` takes effect when the day ends.
pub fn has_reached(end: End, day: Date, markets: Markets) -> Bool {
  claim result == is_reached(end, day, markets)

  match end {
    :date(date) => day >= date
    :limit(limit) => markets.quote(limit.market, day) is some(quote) and limit.is_passed_by(quote)
  }
}

// Ends every piece but the firm deliveries. A price is still needed for what has been delivered,
// so a right to fix one ends in a fixing.
fn Expiry.call_off(edit self, take term: Term, end: End) -> Term {
  proved require is_caught_up(term, @day)
  claim is_caught_up(result, @day) and misses(@entries) == misses(old @entries)
  claim every was_waiting: Bool {
    every is_waiting: Bool {
      at_fault(result, @day, @markets, is_waiting, false)
        == at_fault(old term, @day, @markets, was_waiting, true)
    }
  }

  claim terms.end_dates(result) == []
  claim every piece in in_force(result) { in_force(old term).has(piece) }
  claim firm(result) == firm(old term) and owed(result) == firm(old term)
  claim every piece in in_force(old term) {
    firm(:piece(piece)) == 0 or in_force(result).has(piece)
  }

  claim stems_from(result, old term)
  claim keeps_order(result, old term)
  claim keeps_received(old term, result)
  claim @accounts_for(old self, old term, result)
  claim @fixes_ended(old self, old term, result)

  match take term {
    :nothing => :nothing
    :piece(piece) if piece.kind is :delivery(delivery) and delivery.is_firm() => :piece(piece)
    :piece(piece) => {
      @entries.push(history.entry(piece, @day, :ended(end, piece.outstanding())))
      if piece.kind is :fixing(formula) { @to_fix.push((piece.name, formula)) }
      :nothing
    }
    :both(left, right) => terms.both(@call_off(left, end), @call_off(right, end))
    :then(first, second) => terms.then(@call_off(first, end), @call_off(second, end))
    :until(inner, _) => @call_off(inner, end)
  }
}

fn Expiry.expire(edit self, take piece: Piece, is_waiting: Bool) -> Term {
  proved require piece.window.last <= @day
  proved require is_caught_up(:piece(piece), @day) and is_staged(:piece(piece))
  claim is_past(result, @day)
  claim misses(@entries)
    == misses(old @entries) + at_fault(:piece(old piece), @day, @markets, is_waiting, false)

  claim firm(result) >= firm(:piece(old piece))
  claim keeps_deliveries(:piece(old piece), result, @day, @markets)
  claim stems_from(result, :piece(old piece))
  claim keeps_order(result, :piece(old piece))
  claim keeps_received(:piece(old piece), result)
  claim @accounts_for(old self, :piece(old piece), result)
  claim @fixes_ended(old self, :piece(old piece), result)

  match piece.kind {
    :delivery(delivery) => {
      if delivery.is_overdue { return :piece(piece) }
      @entries.push(history.entry(piece, @day, :missed(delivery.outstanding)))
      overdue = Delivery { ..delivery, is_overdue: true, has_been_overdue: true }
      :piece(Piece { ..piece, kind: :delivery(overdue) })
    }
    :choice(choice) => {
      selected = choice.default().map(default => history.selection(default))
      @entries.push(history.entry(piece, @day, :lapsed(selected, is_waiting)))
      default = choice.default() else return :nothing
      proof terms.alternative_is_part(piece, default)
      @end_day(default.terms, is_waiting)
    }
    :fixing(formula) => {
      @entries.push(history.entry(piece, @day, :lapsed(none, is_waiting)))
      @to_fix.push((piece.name, formula))
      :nothing
    }
  }
}

// The rest of this file defines the words that claims use, and never runs.

spec fn is_reached(end: End, day: Date, markets: Markets) -> Bool {
  match end {
    :date(date) => date <= day
    :limit(Limit { market, side: :above, price }) => (markets.quote(market, day) else price) > price
    :limit(Limit { market, side: :below, price }) => (markets.quote(market, day) else price) < price
  }
}

// The pieces inside an `until` that takes effect at the end of the day.
pub spec fn cut_off(term: Term, day: Date, markets: Markets) -> [Piece] {
  match term {
    :nothing | :piece(_) => []
    :both(left, right) | :then(left, right) =>
      cut_off(left, day, markets) + cut_off(right, day, markets)
    :until(inner, end) => if is_reached(end, day, markets) {
      in_force(inner)
    } else {
      cut_off(inner, day, markets)
    }
  }
}

// The pieces in force that aren't inside an `until` with a date before the day.
pub spec fn unexpired(term: Term, day: Date) -> [Piece] {
  match term {
    :nothing => []
    :piece(piece) => [piece]
    :both(left, right) | :then(left, right) => unexpired(left, day) + unexpired(right, day)
    :until(_, :date(date)) if date < day => []
    :until(inner, _) => unexpired(inner, day)
  }
}

// Who misses a deadline when the day ends: whoever still owes a delivery that's due, or holds an
// unused right that is. A right doesn't count if it's waiting or cut off, and nor does a delivery
// that's cut off before it's begun or missed.
pub spec fn at_fault(
  term: Term,
  day: Date,
  markets: Markets,
  is_waiting: Bool,
  is_cut: Bool,
) -> [Miss] {
  claim if is_due_after(term, day) { result == [] }
  claim every miss in result { miss.date == day }

  match term {
    :nothing => []
    :piece(piece) => {
      is_excused = match piece.kind {
        :delivery(delivery) =>
          is_cut and delivery.outstanding == delivery.signed_kg and not delivery.has_been_overdue
        :choice(_) | :fixing(_) => is_waiting or is_cut
      }

      if piece.window.last != day or is_excused { return [] }
      [Miss { date: day, piece: piece.name, party: piece.party, short: piece.outstanding() }]
    }
    :both(left, right) => at_fault(left, day, markets, is_waiting, is_cut)
      + at_fault(right, day, markets, is_waiting, is_cut)
    :then(first, second) => at_fault(first, day, markets, is_waiting, is_cut)
      + at_fault(second, day, markets, true, is_cut)
    :until(inner, end) =>
      at_fault(inner, day, markets, is_waiting, is_cut or is_reached(end, day, markets))
  }
}

// Whether each piece that isn't due or cut off is still there, and hasn't lost its turn.
pub spec fn spares(before: Term, after: Term, day: Date, markets: Markets) -> Bool {
  cut = cut_off(before, day, markets)
  (every piece in in_force(before) {
    piece.window.last <= day or cut.has(piece) or in_force(after).has(piece)
  })
    and every piece in in_turn(before) {
      piece.window.last <= day or cut.has(piece) or in_turn(after).has(piece)
    }
}

// Whether each delivery is still owed in full, unless it's cut off before it's begun or missed.
pub spec fn keeps_deliveries(before: Term, after: Term, day: Date, markets: Markets) -> Bool {
  opaque
  every piece in in_force(before) {
    piece.kind is not :delivery(_)
      or (cut_off(before, day, markets).has(piece) and firm(:piece(piece)) == 0)
      or in_force(after)
        .any(rest => rest.name == piece.name and rest.outstanding() == piece.outstanding())
  }
}
