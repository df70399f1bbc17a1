// Steps in the proofs about a deal. None of this is a rule that a user relies on.
part of deal

// What `apply` looks up by name is the piece that remains, so its party can always use it.
pub proof fn remaining_piece_is_usable(deal: Deal, piece: Piece) {
  require in_force(deal.remainder).has(piece)
  claim terms.named(deal.remainder, piece.name) == piece and not deal.is_removed(piece.name)
  claim terms.is_waiting(deal.remainder, piece.name) == not in_turn(deal.remainder).has(piece)

  terms.found_by_name(deal.remainder, piece)
}

// Whether the taker is the named delivery as it stands, and is open if it's unfinished.
spec fn Deal.is_taker(self, name: Str, taker: Taker, date: Date) -> Bool {
  match taker {
    :unfinished(piece, delivery) =>
      piece.name == name and @is_open(piece, date) and piece.kind == :delivery(delivery)
    :finished(done) => @finished.get(name) == done
  }
}

// Whether the day has no signed deadline of the contract's, and no quote in any of its markets.
pub spec fn is_quiet(contract: Contract, markets: Markets, day: Date) -> Bool {
  not contract.mentions.dates.has(day)
    and every market in contract.mentions.markets { markets.quote(market, day) is none }
}

pub proof fn Deal.has_nothing_due_before_signing(self, day: Date) {
  require day < @contract.signed and is_caught_up(@remainder, day)
  claim is_past(@remainder, day)
}

pub proof fn Deal.skips_quiet_days(self, markets: Markets, day: Date, next: Date) {
  require day < next
  require every between: Date {
    if day < between < next { is_quiet(@contract, markets, between) }
  }

  require every clause in @extended { not day < clause.window.last < next }
  require @prices.are_current(markets, day) and is_past(@remainder, day)
  claim @prices.are_right(markets, next) and is_caught_up(@remainder, next)
}
