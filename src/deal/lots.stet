// Takes the grower's coffee.
part of deal

// Nothing is taken until every share is known to fit.
fn Deal.take_shares(edit self, names: Names, kg: Weight, score: Score?, event: Event) {
  claim if fails { identical(self, old self) }
  claim if names is [name] {
    succeeds == ((old self).awaits(name, kg, event) or (old self).has_room_left(name, kg, event))
  }

  claim if succeeds and names is [name] {
    @has_received(old self, name, kg, score, event.date)
      and @contract.grants(@extended, name, event.party, event.date)
  }

  claim if succeeds {
    @has_moved(old self, kg) and @has_added_lots(old self, names, score, event)
  }

  claim @keeps_all_but(old self, names, event.date) and @revives_nothing(old self, event.date)

  if names is [only] { return @take_lot(only, kg, score, event) }
  shares = @shares_of(names, kg, event)
  for index, share in shares {
    invariant @has_moved(old self, shares[..index].sum(each => each.kg))
    invariant @has_added_lots(old self, names, score, event)
    invariant @keeps_all_but(old self, names, event.date) and @revives_nothing(old self, event.date)

    @take_lot(share.name, share.kg, score, event) catch _ { panic("each share was found to fit") }
  }
}

fn Deal.take_lot(edit self, name: Text, kg: Weight, score: Score?, event: Event) {
  claim if fails { identical(self, old self) }
  claim succeeds
    == ((old self).awaits(name, kg, event) or (old self).has_room_left(name, kg, event))
  claim if succeeds { @contract.grants(@extended, name, event.party, event.date) }
  claim if succeeds { @has_received(old self, name, kg, score, event.date) }
  claim if succeeds { @has_moved(old self, kg) }
  claim @keeps_all_but(old self, [name], event.date) and @revives_nothing(old self, event.date)

  if @tops_up(name, kg, event) { return @top_up(name, kg, score, event.date) }
  piece = @piece_for(name, event)
  :delivery(delivery) = piece.kind else fail not_a_delivery(name)
  if kg > delivery.room() { fail too_heavy(name, delivery) }
  if delivery.outstanding - kg > delivery.margin {
    @reduce(piece, delivery, kg, score, event.date)
  } else {
    @finish(piece, delivery, kg, score, event.date)
  }
}

// Whether the lot is for a finished delivery that still takes it.
fn Deal.tops_up(self, name: Str, kg: Weight, event: Event) -> Bool {
  event.party == @contract.grower
    and @finished.get(name) is some(done)
    and done.takes(kg, event.date)
}

fn Deal.top_up(edit self, name: Text, kg: Weight, score: Score?, date: Date) {
  proved require @finished.get(name) is some(done) and done.takes(kg, date)
  claim @has_received(old self, name, kg, score, date) and @has_moved(old self, kg)

  edit done = @finished[name]
  done.delivered += kg
  @delivered += kg
  lot = Lot(name, date, kg, score, done.rate, done.bonuses)
  @account.receive(lot, @prices, date, is_day_over: false)
}

// Takes a lot that leaves the delivery short by more than its margin.
fn Deal.reduce(edit self, piece: Piece, delivery: Delivery, kg: Weight, score: Score?, date: Date) {
  proved require @is_open(piece, date) and piece.kind == :delivery(delivery)
  proved require delivery.outstanding - kg > delivery.margin
  claim @has_received(old self, piece.name, kg, score, date) and @has_moved(old self, kg)
  claim @keeps_all_but(old self, [piece.name], date) and @revives_nothing(old self, date)

  proof what_remains_is_outside_its_margin(self, piece, delivery)
  prove @contract.versions(@extended).has(terms.as_agreed(piece))
  reduced = Delivery { ..delivery, outstanding: delivery.outstanding - kg }
  rest: Term = :piece(Piece { ..piece, kind: :delivery(reduced) })
  _ = @remainder.rewrite(piece.name, rest)
  prove every each in in_force(@remainder) {
    in_force(old @remainder).has(each) or in_force(rest).has(each)
  }

  prove if is_caught_up(old @remainder, date) { is_caught_up(@remainder, date) }
  @delivered += kg
  lot = Lot(piece.name, date, kg, score, delivery.rate, delivery.bonuses)
  @account.receive(lot, @prices, date, is_day_over: false)
  prove allows(@contract, piece.name, @account.kg_for(piece.name))
}

// Takes a lot that brings the delivery within its margin.
fn Deal.finish(edit self, piece: Piece, delivery: Delivery, kg: Weight, score: Score?, date: Date) {
  proved require @is_open(piece, date) and piece.kind == :delivery(delivery)
  proved require -delivery.margin <= delivery.outstanding - kg <= delivery.margin
  claim @has_received(old self, piece.name, kg, score, date) and @has_moved(old self, kg)
  claim @keeps_all_but(old self, [piece.name], date) and @revives_nothing(old self, date)

  proof what_remains_is_outside_its_margin(self, piece, delivery)
  prove @contract.versions(@extended).has(terms.as_agreed(piece))
  done = Finished {
    signed_kg: delivery.signed_kg,
    margin: delivery.margin,
    rate: delivery.rate,
    bonuses: delivery.bonuses,
    delivered: delivery.signed_kg - delivery.outstanding + kg,
    window: Window { first: date, last: max(date, piece.window.last) },
  }

  prove done.fits(piece.name, terms.as_agreed(piece))
  _ = @remainder.rewrite(piece.name, :nothing)
  @history.push(history.entry(piece, date, :finished))
  prove misses(@history) == misses(old @history)
  @finished[piece.name] = done
  @delivered += kg
  lot = Lot(piece.name, date, kg, score, delivery.rate, delivery.bonuses)
  @account.receive(lot, @prices, date, is_day_over: false)
  prove allows(@contract, piece.name, @account.kg_for(piece.name))
}

fn too_heavy(name: Str, delivery: Delivery) -> Refusal {
  room = kg_text(delivery.room())
  if delivery.margin == 0 {
    return Refusal { reason: "only {room} of {name} is outstanding" }
  }

  Refusal { reason: "only {room} more fits in {name}" }
}

// The rest of this file states rules, and defines the words that claims use. It never runs.

// Only a delivery that remains can miss its deadline, and its lots are then short of the signed
// weight by what's outstanding, which is more than the margin.
pub proof fn what_remains_is_outside_its_margin(deal: Deal, piece: Piece, delivery: Delivery) {
  require in_force(deal.remainder).has(piece) and piece.kind == :delivery(delivery)
  claim deal.account.kg_for(piece.name) + delivery.outstanding == delivery.signed_kg
  claim deal.account.kg_for(piece.name) < delivery.signed_kg - delivery.margin
  claim not deal.finished.has(piece.name)

  prove times_named(deal.remainder, piece.name) >= 1
  prove history.times_removed(deal.history, piece.name) == 0

  terms.found_by_name(deal.remainder, piece)
  terms.received_by_name(deal.remainder, piece.name)
}

// A delivery that's begun is still owed, or within its margin, unless both parties have closed it.
pub proof fn nothing_begun_ends_short(deal: Deal, name: Text) {
  require deal.account.kg_for(name) > 0 and not history.is_closed_by_both(deal.history, name)
  require terms.named(deal.remainder, name) is none
  claim any clause in clauses(deal.contract.terms) {
    clause.name == name
      and clause.kind is :delivery(delivery)
      and deal.account.kg_for(name) >= delivery.signed_kg - delivery.margin
  }

  terms.received_by_name(deal.remainder, name)
}

// Whether the party may act on the named piece, and it's a delivery with room for that much.
spec fn Deal.awaits(self, name: Str, kg: Weight, event: Event) -> Bool {
  @lets_act(name, event)
    and terms.named(@remainder, name) is some(piece)
    and piece.kind is :delivery(delivery)
    and kg <= delivery.outstanding + delivery.margin
}

// Whether the named delivery is finished, but has room and time for this lot of the grower's.
spec fn Deal.has_room_left(self, name: Str, kg: Weight, event: Event) -> Bool {
  @finished.get(name) is some(done)
    and event.party == @contract.grower
    and done.window.first <= event.date <= done.window.last
    and done.delivered + kg <= done.signed_kg + done.margin
}

spec fn Deal.has_received(
  self,
  before: Deal,
  name: Text,
  kg: Weight,
  score: Score?,
  date: Date,
) -> Bool {
  opaque
  before.lot_for(name, kg, score, date) is some(lot)
    and is_permutation(@account.lots(), before.account.lots() + [lot])
}

spec fn Deal.lot_for(self, name: Text, kg: Weight, score: Score?, date: Date) -> Lot? {
  if @finished.get(name) is some(done) {
    return Lot(name, date, kg, score, done.rate, done.bonuses)
  }

  piece = terms.named(@remainder, name) else return none
  :delivery(delivery) = piece.kind else return none
  Lot(name, date, kg, score, delivery.rate, delivery.bonuses)
}

// Whether that much has moved from outstanding to delivered, apart from what a finished delivery is
// over or short by.
spec fn Deal.has_moved(self, before: Deal, kg: Kg) -> Bool {
  @delivered == before.delivered + kg
    and owed(@remainder) - excess(@finished)
      == owed(before.remainder) - excess(before.finished) - kg
}

// Whether no lot is lost or altered, and each new one has the line's date and score, and is for a
// delivery that the line names and its party was signed to make.
spec fn Deal.has_added_lots(
  self,
  before: Deal,
  names: [Text],
  score: Score?,
  event: Event,
) -> Bool {
  opaque
  every lot: Lot {
    before.account.lots().count_of(lot) == @account.lots().count_of(lot)
      or (before.account.lots().count_of(lot) < @account.lots().count_of(lot)
        and lot.date == event.date
        and lot.score == score
        and names.has(lot.delivery)
        and @contract.grants(@extended, lot.delivery, event.party, event.date))
  }
}
