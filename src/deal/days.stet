// What a day's quote and a day's end do to a deal, without anyone acting.
part of deal

// Fixes the prices that were waiting for a quote, if the day has one.
pub fn Deal.observe(edit self, day: Date, markets: Markets, is_day_over: Bool = false) {
  claim identical(@remainder, old @remainder) and identical(@history, old @history)
  claim if (old @prices).are_right(markets, day) { @prices.are_current(markets, day) }
  claim is_permutation(@account.lots(), (old @account).lots())
  claim @prices.has_observed(old @prices, day, markets)
  claim @account.has_billed_on(old @account, day, is_day_over)

  // On most days no price is waiting, and going through the unpriced lots would be wasted.
  if @prices.by_name.all((_, price) => price.fixed is not none) { return }
  @prices.observe(day, markets)
  @account.reprice(@prices, day, is_day_over)
}

pub fn Deal.end_day(edit self, day: Date, markets: Markets) {
  proved require is_caught_up(@remainder, day)
  claim is_past(@remainder, day)

  // Whoever misses a deadline is named, and nobody else is.
  claim misses(@history)
    == misses(old @history) + expiry.at_fault(old @remainder, day, markets, false, false)

  // A bill that's raised now isn't due on the day that has ended.
  claim @account.has_billed_on(old @account, day, is_day_over: true)

  // The passing of time never shrinks a delivery that's begun or was missed.
  claim terms.firm(@remainder) >= terms.firm(old @remainder)
  claim expiry.keeps_deliveries(old @remainder, @remainder, day, markets)

  // An unused right stays open until its last day is over, unless an `until` ends it.
  claim expiry.spares(old @remainder, @remainder, day, markets)

  // A right to fix that ends unused still gives a price.
  claim every piece in in_force(old @remainder) {
    piece.kind is not :fixing(_)
      or in_force(@remainder).has(piece)
      or @prices.by_name.has(piece.name)
  }

  claim if (old @prices).are_right(markets, day) { @prices.are_current(markets, day) }

  var expired = Expiry { day, markets }
  @remainder = expired.end_day(replace(edit @remainder, :nothing))
  @history += expired.entries
  @fix_ended(expired.to_fix, day, markets, is_day_over: true)
}

// Gives a price to each right to fix that has ended unused.
fn Deal.fix_ended(
  edit self,
  ended: [(Text, Formula)],
  day: Date,
  markets: Markets,
  is_day_over: Bool,
) {
  proved require every each in ended {
    terms.has_fixing(@contract.terms, each.0, each.1)
      and history.is_removed_on(@history, each.0, day)
  }

  claim identical(@remainder, old @remainder) and identical(@history, old @history)
  claim every each in ended { @prices.by_name.has(each.0) }
  claim if (old @prices).are_right(markets, day) { @prices.are_current(markets, day) }
  claim is_permutation(@account.lots(), (old @account).lots())
  claim @account.has_billed_on(old @account, day, is_day_over)

  for (name, formula) in ended {
    invariant if (old @prices).are_right(markets, day) { @prices.are_right(markets, day) }

    @prices.request(name, formula, day)
  }

  @observe(day, markets, is_day_over)
}
