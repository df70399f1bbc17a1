// Uses a right, which is a choice or a fixing.
part of deal

fn Deal.choose(edit self, piece: Piece, name: Str, date: Date, markets: Markets) {
  proved require @is_open(piece, date)
  claim succeeds
    == (piece.kind is :choice(choice) and choice.alternatives.any(each => each.name == name))
  claim if succeeds { @has_chosen(old self, piece.name, name, date) }
  claim if succeeds { @is_removed(piece.name) }
  claim is_permutation(@account.lots(), (old @account).lots())
  claim @keeps_all_but(old self, [piece.name], date)
  claim @revives_nothing(old self, date)
  claim if (old @prices).are_current(markets, date) { @prices.are_current(markets, date) }

  :choice(choice) = piece.kind else fail Refusal { reason: "{piece.name} isn't a choice" }
  alternative = choice.alternatives.first_where(each => each.name == name)
    else fail Refusal { reason: "{piece.name} offers {choice.menu()}, but not {name}" }
  proof terms.alternative_is_part(piece, alternative)
  prove terms.is_due_after(alternative.terms, piece.window.last)
  prove terms.has_received_nothing(alternative.terms)
  var expired = Expiry { day: date, markets }
  rest = expired.call_off_outlived(alternative.terms)
  prove is_caught_up(rest, date)
  prove terms.has_received_nothing(rest)
  _ = @remainder.rewrite(piece.name, rest)
  prove expiry.keeps_received(old @remainder, @remainder)
  prove every each in in_force(@remainder) {
    in_force(old @remainder).has(each) or in_force(rest).has(each)
  }

  prove if is_caught_up(old @remainder, date) { is_caught_up(@remainder, date) }
  entry = history.entry(piece, date, :chosen(history.selection(alternative)))
  prove entry.fits(piece)
  prove @contract.versions(@extended).has(piece) and is_latest(piece, @extended)
  prove terms.stems_from(alternative.terms, old @remainder)
  prove every each in expired.entries { each.stems_from(old @remainder) }
  @history.push(entry)
  @history += expired.entries
  prove every other: Text {
    history.is_closed_by_both(@history, other) or not history.is_closed_by_both(old @history, other)
  }

  @fix_ended(expired.to_fix, date, markets, is_day_over: false)
}

fn Deal.fix(edit self, piece: Piece, date: Date, markets: Markets) {
  proved require @is_open(piece, date)
  claim succeeds == (piece.kind is :fixing(_))
  claim if succeeds { @prices.is_fixed_from(piece.name, date, markets) }
  claim is_permutation(@account.lots(), (old @account).lots())
  claim @keeps_all_but(old self, [piece.name], date)
  claim @revives_nothing(old self, date)
  claim if (old @prices).are_current(markets, date) { @prices.are_current(markets, date) }

  :fixing(formula) = piece.kind else fail Refusal { reason: "{piece.name} isn't a price" }
  prove times_named(@remainder, piece.name) >= 1
  prove history.times_removed(@history, piece.name) == 0
  prove not @prices.by_name.has(piece.name)
  prove terms.has_fixing(@contract.terms, piece.name, formula)
  _ = @remainder.rewrite(piece.name, :nothing)
  @history.push(history.entry(piece, date, :fixed))
  @prices.request(piece.name, formula, date)
  prove @prices.by_name.get(piece.name) == prices.Price { formula, asked_on: date }
  @observe(date, markets)
}

// The rest of this file states rules, and defines the words that claims use. It never runs.

// Whoever has fixed a price or made a choice is never named for letting that right lapse.
pub proof fn used_right_never_lapses(deal: Deal, used: Entry, other: Entry) {
  require deal.history.has(used) and used.outcome is :fixed | :chosen(_)
  require deal.history.has(other) and other.piece == used.piece
  claim other.outcome is not :lapsed(_, _)

  prove history.times_removed(deal.history, used.piece) <= 1
}

// Whether the named piece offers what the event asks for.
spec fn Deal.offers(self, name: Str, event: Event) -> Bool {
  terms.named(@remainder, name) is some(right) and match event.action {
    :choose(_, wanted) =>
      right.kind is :choice(choice) and choice.alternatives.any(each => each.name == wanted)
    :fix(_) => right.kind is :fixing(_)
    :deliver(_, _, _) | :pay(_) | :close(_, _) | :extend(_, _, _) => false
  }
}

spec fn Deal.has_chosen(self, before: Deal, name: Str, wanted: Str, date: Date) -> Bool {
  opaque
  terms.named(before.remainder, name) is some(right)
    and right.kind is :choice(choice)
    and any alternative in choice.alternatives {
      alternative.name == wanted
        and expiry.unexpired(alternative.terms, date).all(piece => in_force(@remainder).has(piece))
    }
}
