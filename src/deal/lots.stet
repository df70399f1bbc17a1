// Takes the grower's coffee.
part of deal

// Nothing is taken until every share is known to fit.
fn Deal.take_shares(edit self, names: Names, kg: Weight, score: Score?, event: Event) {
  claim if fails { identical(self, old self) }
  claim if names is [name] {
    succeeds == ((old self).awaits(name, kg, event) or (old self).has_room_left(name, kg, event))
  }

  claim if succeeds and names is [name] {
    @has_received(old self, name, kg, score, event.date)
      and @contract.grants(@extended, name, event.party, event.date)
  }

  claim if succeeds {
    @has_moved(old self, kg) and @has_added_lots(old self, names, score, event)
  }

  claim @keeps_all_but(old self, names, event.date) and @revives_nothing(old self, event.date)

  if names is [only] { return @take_lot(only, kg, score, event) }
  shares = @shares_of(names, kg, event)
  for index, share in shares {
    invariant @has_moved(old self, shares[..index].sum(each => each.kg))
    invariant @has_added_lots(old self, names, score, event)

    // Each share touches only its own delivery, which is among the names.
    invariant @keeps_all_but(old self, names, event.date) and @revives_nothing(old self, event.date)

    prove names.has(share.name)
    @take_lot(share.name, share.kg, score, event) catch _ { panic("each share was found to fit") }
    prove terms.keeps_others(old @remainder, @remainder, names)
  }
}

fn Deal.take_lot(edit self, name: Text, kg: Weight, score: Score?, event: Event) {
  claim if fails { identical(self, old self) }
  claim succeeds
    == ((old self).awaits(name, kg, event) or (old self).has_room_left(name, kg, event))
  claim if succeeds { @contract.grants(@extended, name, event.party, event.date) }
  claim if succeeds { @has_received(old self, name, kg, score, event.date) }
  claim if succeeds { @has_moved(old self, kg) }
  claim @keeps_all_but(old self, [name], event.date) and @revives_nothing(old self, event.date)

  taker = @taker_for(name, event)
  if not @has_room(taker, kg, event) { fail @no_room(name, taker) }
  @record_lot(name, taker, kg, score, event.date)
}

// A delivery that a lot is offered to.
type Taker = unfinished(Piece, Delivery) | finished(Finished)

// Returns the named delivery, if it's finished or the event's party may act on it. It's as it will
// be once the same lot's earlier shares have brought the `filled` ones to their signed weight.
fn Deal.taker_for(self, name: Str, event: Event, filled: Set<Text> = Set()) -> Taker {
  claim if filled.is_empty() {
    succeeds
      == (@finished.has(name)
        or (@lets_act(name, event) and terms.named(@remainder, name)?.kind is some(:delivery(_))))
  }

  claim if succeeds and filled.is_empty() { @is_taker(name, result, event.date) }
  claim if succeeds and not @finished.has(name) {
    @contract.grants(@extended, name, event.party, event.date)
  }

  if @finished.get(name) is some(done) { return :finished(done) }
  found = @find_own(name, event)
  if found.is_waiting and (filled.is_empty() or not @remainder.has_turn_after(name, filled)) {
    fail still_waiting(name)
  }

  piece = found.piece
  :delivery(delivery) = piece.kind else fail not_a_delivery(name)
  if not filled.has(name) { return :unfinished(piece, delivery) }
  :finished(Finished(delivery, piece.window.last, delivery.outstanding, event.date))
}

// Whether the delivery takes all of that weight.
fn Deal.has_room(self, taker: Taker, kg: Weight, event: Event) -> Bool {
  match taker {
    :unfinished(_, delivery) => kg <= delivery.room()
    :finished(done) => event.party == @contract.grower and done.takes(kg, event.date)
  }
}

fn Deal.no_room(self, name: Str, taker: Taker) -> Refusal {
  match taker {
    :unfinished(_, delivery) => too_heavy(name, delivery)
    :finished(done) => {
      date = done.window.first
      already_removed(Entry { date, piece: name, party: @contract.grower, outcome: :finished })
    }
  }
}

fn too_heavy(name: Str, delivery: Delivery) -> Refusal {
  room = kg_text(delivery.room())
  if delivery.margin == 0 {
    return Refusal { reason: "only {room} of {name} is outstanding" }
  }

  Refusal { reason: "only {room} more fits in {name}" }
}

// Takes a lot that fits. It tops up a finished delivery, reduces one that it leaves short by more
// than the margin, and finishes any other.
fn Deal.record_lot(
  edit self,
  name: Text,
  take taker: Taker,
  kg: Weight,
  score: Score?,
  date: Date,
) {
  proved require @is_taker(name, taker, date)
  proved require match taker {
    :unfinished(_, delivery) => kg <= delivery.room()
    :finished(done) => done.takes(kg, date)
  }

  claim @has_received(old self, name, kg, score, date) and @has_moved(old self, kg)
  claim @keeps_all_but(old self, [name], date) and @revives_nothing(old self, date)

  lot = taker.lot(name, date, kg, score)
  prove any clause in @contract.versions(@extended) { lot.fits(clause) }
  prove any clause in clauses(@contract.terms) { lot.fits(clause) }
  match take taker {
    :finished(_) => @finished[name].delivered += kg
    :unfinished(piece, delivery) if delivery.outstanding - kg > delivery.margin => {
      proof what_remains_is_outside_its_margin(self, piece, delivery)
      prove @contract.versions(@extended).has(terms.as_agreed(piece))
      reduced = Delivery { ..delivery, outstanding: delivery.outstanding - kg }
      rest: Term = :piece(Piece { ..piece, kind: :delivery(reduced) })
      _ = @remainder.rewrite(name, rest)
      prove every each in in_force(@remainder) {
        in_force(old @remainder).has(each) or in_force(rest).has(each)
      }

      prove if is_caught_up(old @remainder, date) { is_caught_up(@remainder, date) }
    }
    :unfinished(piece, delivery) => {
      proof what_remains_is_outside_its_margin(self, piece, delivery)
      prove @contract.versions(@extended).has(terms.as_agreed(piece))
      done = Finished(delivery, piece.window.last, kg, date)
      prove done.fits(name, terms.as_agreed(piece))
      _ = @remainder.rewrite(name, :nothing)
      @history.push(history.entry(piece, date, :finished))
      prove misses(@history) == misses(old @history)
      @finished[name] = done
    }
  }

  prove terms.keeps_others(old @remainder, @remainder, [name])
  prove if is_caught_up(old @remainder, date) { is_caught_up(@remainder, date) }
  prove misses(@history) == misses(old @history)
  prove if terms.outlives_no_until(old @remainder, date) {
    terms.outlives_no_until(@remainder, date)
  }

  @delivered += kg
  @account.receive(lot, @prices, date, is_day_over: false)
  prove allows(@contract, name, @account.kg_for(name))
}

fn Taker.lot(self, name: Text, date: Date, kg: Weight, score: Score?) -> Lot {
  match self {
    :unfinished(_, Delivery { rate, bonuses, .. }) | :finished(Finished { rate, bonuses, .. }) =>
      Lot(name, date, kg, score, rate, bonuses)
  }
}

// The rest of this file states rules, and defines the words that claims use. It never runs.

// Only a delivery that remains can miss its deadline, and its lots are then short of the signed
// weight by what's outstanding, which is more than the margin.
pub proof fn what_remains_is_outside_its_margin(deal: Deal, piece: Piece, delivery: Delivery) {
  require in_force(deal.remainder).has(piece) and piece.kind == :delivery(delivery)
  claim deal.account.kg_for(piece.name) + delivery.outstanding == delivery.signed_kg
  claim deal.account.kg_for(piece.name) < delivery.signed_kg - delivery.margin
  claim not deal.finished.has(piece.name)

  prove times_named(deal.remainder, piece.name) >= 1
  prove history.times_removed(deal.history, piece.name) == 0

  terms.found_by_name(deal.remainder, piece)
  terms.received_by_name(deal.remainder, piece.name)
}

// A delivery that's begun is still owed, or within its margin, unless both parties have closed it.
pub proof fn nothing_begun_ends_short(deal: Deal, name: Text) {
  require deal.account.kg_for(name) > 0 and not history.is_closed_by_both(deal.history, name)
  require terms.named(deal.remainder, name) is none
  claim any clause in clauses(deal.contract.terms) {
    clause.name == name
      and clause.kind is :delivery(delivery)
      and deal.account.kg_for(name) >= delivery.signed_kg - delivery.margin
  }

  terms.received_by_name(deal.remainder, name)
}

// Whether the party may act on the named piece, and it's a delivery with room for that much.
spec fn Deal.awaits(self, name: Str, kg: Weight, event: Event) -> Bool {
  @lets_act(name, event)
    and terms.named(@remainder, name) is some(piece)
    and piece.kind is :delivery(delivery)
    and kg <= delivery.outstanding + delivery.margin
}

// Whether the named delivery is finished, but has room and time for this lot of the grower's.
spec fn Deal.has_room_left(self, name: Str, kg: Weight, event: Event) -> Bool {
  @finished.get(name) is some(done)
    and event.party == @contract.grower
    and done.window.first <= event.date <= done.window.last
    and done.delivered + kg <= done.signed_kg + done.margin
}

spec fn Deal.has_received(
  self,
  before: Deal,
  name: Text,
  kg: Weight,
  score: Score?,
  date: Date,
) -> Bool {
  opaque
  before.lot_for(name, kg, score, date) is some(lot)
    and is_permutation(@account.lots(), before.account.lots() + [lot])
}

spec fn Deal.lot_for(self, name: Text, kg: Weight, score: Score?, date: Date) -> Lot? {
  if @finished.get(name) is some(done) {
    return Lot(name, date, kg, score, done.rate, done.bonuses)
  }

  piece = terms.named(@remainder, name) else return none
  :delivery(delivery) = piece.kind else return none
  Lot(name, date, kg, score, delivery.rate, delivery.bonuses)
}

// Whether that much has moved from outstanding to delivered, apart from what a finished delivery is
// over or short by.
spec fn Deal.has_moved(self, before: Deal, kg: Kg) -> Bool {
  @delivered == before.delivered + kg
    and owed(@remainder) - excess(@finished)
      == owed(before.remainder) - excess(before.finished) - kg
}

// Whether no lot is lost or altered, and each new one has the line's date and score, and is for a
// delivery that the line names and its party was signed to make.
spec fn Deal.has_added_lots(
  self,
  before: Deal,
  names: [Text],
  score: Score?,
  event: Event,
) -> Bool {
  opaque
  every lot: Lot {
    before.account.lots().count_of(lot) == @account.lots().count_of(lot)
      or (before.account.lots().count_of(lot) < @account.lots().count_of(lot)
        and lot.date == event.date
        and lot.score == score
        and names.has(lot.delivery)
        and @contract.grants(@extended, lot.delivery, event.party, event.date))
  }
}
