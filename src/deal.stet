// One contract as it unfolds: each event rewrites its remainder, or is refused.
part shares, proofs/deal

import time { Date }
import ./account { Account, Lot, Payment }
import ./amounts { Kg, Score, Weight, kg_text, pesos_text }
import ./events { Event, Names }
import ./expiry { Expiry }
import ./finished { Finished }
import ./history { Entry, misses }
import ./market { Markets }
import ./prices { Prices }
import ./terms {
  Contract, Delivery, Formula, Found, Piece, Term, Window, clauses, in_force, in_turn, is_caught_up,
  is_latest, is_past, owed, times_named,
}

pub type Deal {
  pub readonly contract: Contract,
  pub readonly remainder: Term,
  pub readonly delivered: Kg = 0,
  pub readonly finished: Map<Text, Finished> = Map(),  // in the order that they finished
  pub readonly history: List<Entry> = [],
  pub readonly prices: Prices = Prices.new(),
  pub readonly account: Account,
  pub readonly applied: ProofOnly<List<Event>> = proof_only([]),
  pub readonly extended: ProofOnly<List<Piece>> = proof_only([]),  // as each extension left them
}
  // Delivered and outstanding kilograms add up to the amount agreed.
  claim @delivered + owed(@remainder)
    == owed(@contract.terms) + history.added(@history) + excess(@finished)

  // An extension changes nothing that was signed but a deadline, which it makes later.
  claim every clause in @extended { @contract.is_extended_by(clause) }

  // A finished delivery has the terms that were signed, and the deadline that was last agreed.
  claim every name, done in @finished {
    history.is_removed_on(@history, name, done.window.first)
      and any clause in @contract.versions(@extended) {
        done.fits(name, clause) and is_latest(clause, @extended)
      }
  }

  // So does what remains.
  claim every clause in clauses(@remainder) {
    @contract.versions(@extended).has(clause) and is_latest(clause, @extended)
  }

  // No choice is extended as far as a deadline in its alternatives.
  claim terms.is_staged(@remainder)

  // No piece has got ahead of one that it was signed to wait for.
  claim terms.keeps_order(@remainder, @contract.terms)

  // Nothing is on record but what was agreed: in particular, each choice and fixing was by the
  // party that was signed, within its window, and a right lapses only on the day that was last
  // agreed.
  claim every entry in @history {
    any clause in @contract.versions(@extended) {
      entry.fits(clause) and (is_latest(clause, @extended) or not entry.is_removal())
    }
  }

  // A piece is removed at most once, and doesn't remain after that.
  claim every name: Text {
    times_named(@remainder, name) + history.times_removed(@history, name) <= 1
  }

  // Every kilogram that's delivered is billed once, or is waiting for its price.
  claim @delivered == @account.received_kg()

  // A delivery's lots add up to what the remainder or its finished weight says, unless both parties
  // have closed it.
  claim every name, done in @finished { @account.kg_for(name) == done.delivered }
  claim every name: Text {
    history.is_closed_by_both(@history, name)
      or @finished.has(name)
      or @account.kg_for(name) == terms.received(@remainder, name)
  }

  // No delivery takes more than its signed weight plus its margin.
  claim every name: Text {
    @account.kg_for(name) == 0 or allows(@contract, name, @account.kg_for(name))
  }

  // Every bill is at the price that was stated or fixed for its delivery.
  claim @account.is_priced_by(@prices)

  // A lot is billed as soon as its price is known.
  claim @account.has_billed_all(@prices)

  // Every lot has the price and the bonus that were signed for its delivery.
  claim every lot in @account.lots() {
    any clause in clauses(@contract.terms) { lot.fits(clause) }
  }

  // Each price has the market and premium that were signed, and was asked for on the day that its
  // right was used or ended.
  claim every name, price in @prices.by_name {
    terms.has_fixing(@contract.terms, name, price.formula)
      and history.is_removed_on(@history, name, price.asked_on)
  }

  // A fixed price never changes.
  claim every method { prices.keeps_fixed(old @prices, @prices) }

  // The contract stays as it was signed.
  claim every method { identical(@contract, old @contract) }

  // A delivery that has finished stays finished.
  claim every method {
    every name, _ in old @finished { @finished.has(name) }
  }

  // The history only grows, so a piece that's removed stays so, and a miss stays on record.
  claim every method { (old @history).is_prefix_of(@history) }

// Why an event fits no obligation.
pub data Refusal { reason: Text }

pub fn Deal.new(take contract: Contract) -> Deal {
  prove terms.has_received_nothing(contract.terms)
  Deal { remainder: contract.terms, account: Account(contract.days_to_pay), contract }
}

pub fn Deal.agreed_kg(self) -> Kg {
  claim result == @delivered + owed(@remainder)

  @contract.terms.outstanding()
    + @history.sum(entry => entry.added_kg())
    + @finished.values().sum(done => done.excess())
}

// How much more than was signed the finished deliveries have taken.
spec fn excess(finished: Map<Text, Finished>) -> Kg {
  finished.values().sum(done => done.delivered - done.signed_kg)
}

spec fn allows(contract: Contract, name: Text, kg: Kg) -> Bool {
  any clause in clauses(contract.terms) {
    clause.name == name
      and clause.kind is :delivery(delivery)
      and kg <= delivery.signed_kg + delivery.margin
  }
}

spec fn Deal.is_removed(self, name: Str) -> Bool {
  any entry in @history { entry.piece == name and entry.is_removal() }
}

// Whether the event's party holds the named right, unused, with a window that includes its date.
spec fn Deal.is_holder_in_window(self, name: Str, event: Event) -> Bool {
  not @is_removed(name)
    and terms.named(@remainder, name) is some(right)
    and right.party == event.party
    and right.window.first <= event.date <= right.window.last
}

// Whether the named piece isn't waiting, and offers what the event asks for.
spec fn Deal.offers(self, name: Str, event: Event) -> Bool {
  not terms.is_waiting(@remainder, name)
    and terms.named(@remainder, name) is some(right)
    and match event.action {
      :choose(_, wanted) =>
        right.kind is :choice(choice) and choice.alternatives.any(each => each.name == wanted)
      :fix(_) => right.kind is :fixing(_)
      :deliver(_, _, _) | :pay(_) | :close(_, _) | :extend(_, _, _) => false
    }
}

// Whether the named piece is the party's own delivery, open and in its turn, with room for that
// much. It may be past its deadline.
spec fn Deal.awaits(self, name: Str, kg: Weight, event: Event) -> Bool {
  not @is_removed(name)
    and not terms.is_waiting(@remainder, name)
    and terms.named(@remainder, name) is some(piece)
    and piece.party == event.party
    and piece.window.first <= event.date
    and piece.kind is :delivery(delivery)
    and kg <= delivery.outstanding + delivery.margin
}

// Whether the named delivery is finished, but has room and time for this lot of the grower's.
spec fn Deal.has_room_left(self, name: Str, kg: Weight, event: Event) -> Bool {
  @finished.get(name) is some(done)
    and event.party == @contract.grower
    and done.window.first <= event.date <= done.window.last
    and done.delivered + kg <= done.signed_kg + done.margin
}

// Whether the event names the grower and the buyer, in either order, once they have signed.
spec fn is_by_both(contract: Contract, event: Event, other_party: Text?) -> Bool {
  other_party is some(other)
    and [event.party, other].has(contract.grower)
    and [event.party, other].has(contract.buyer)
    and [contract.grower, contract.buyer].has(event.party)
    and [contract.grower, contract.buyer].has(other)
    and contract.signed <= event.date
}

// Whether the named delivery has left the remainder, and just what it still owed is called off.
spec fn Deal.has_called_off(self, before: Deal, name: Str) -> Bool {
  @is_removed(name)
    and terms.named(before.remainder, name) is some(piece)
    and owed(@remainder) == owed(before.remainder) - piece.outstanding()
    and identical(@account, before.account)
}

// Whether the named piece remains, and the day is after its deadline and hasn't passed, but leaves
// each piece that waits for it a day to act.
spec fn Deal.may_extend(self, name: Str, new_day: Date, today: Date) -> Bool {
  terms.named(@remainder, name) is some(piece)
    and piece.window.last < new_day
    and today <= new_day
    and every other in terms.waiting_for(@remainder, name) {
      new_day < other.window.last or (new_day == other.window.last and piece.kind is :delivery(_))
    }
}

// Whether the named piece has the new deadline, and is otherwise as it was. In particular, a
// delivery that no `until` could call off still can't be.
spec fn Deal.has_extended(self, before: Deal, name: Str, new_day: Date) -> Bool {
  opaque
  terms.named(before.remainder, name) is some(piece)
    and terms.named(@remainder, name) is some(now)
    and terms.as_agreed(now) == terms.as_agreed(piece).due_by(new_day)
    and now.outstanding() == piece.outstanding()
    and terms.firm(:piece(now)) == terms.firm(:piece(piece))
    and @extended == before.extended + [terms.as_agreed(now)]
    and identical(@account, before.account)
    and identical(@prices, before.prices)
}

// Whether each extension that's new is what one of the events asks for, in both parties' names.
pub spec fn Deal.is_extended_only_by(self, before: [Piece], listed: [Event]) -> Bool {
  every clause in @extended {
    before.has(clause) or listed.any(event => asks_for(@contract, event, clause))
  }
}

pub spec fn asks_for(contract: Contract, event: Event, clause: Piece) -> Bool {
  event.action is :extend(name, other_party, new_day)
    and is_by_both(contract, event, other_party)
    and name == clause.name
    and new_day == clause.window.last
}

pub spec fn Deal.keeps_the_rest(self, before: Deal, name: Str, today: Date) -> Bool {
  opaque
  terms.keeps_others(before.remainder, @remainder, name)
    and (is_caught_up(@remainder, today) or not is_caught_up(before.remainder, today))
    and misses(@history) == misses(before.history)
}

// The same, for an event that names several pieces.
spec fn Deal.keeps_all_but(self, before: Deal, names: [Text], today: Date) -> Bool {
  opaque
  (every piece in in_force(before.remainder) {
    names.has(piece.name) or in_force(@remainder).has(piece)
  })
    and (every piece in in_turn(before.remainder) {
      names.has(piece.name) or in_turn(@remainder).has(piece)
    })
    and (is_caught_up(@remainder, today) or not is_caught_up(before.remainder, today))
    and misses(@history) == misses(before.history)
}

spec fn Deal.revives_nothing(self, before: Deal, today: Date) -> Bool {
  terms.outlives_no_until(@remainder, today) or not terms.outlives_no_until(before.remainder, today)
}

spec fn Deal.has_chosen(self, before: Deal, name: Str, wanted: Str, date: Date) -> Bool {
  opaque
  terms.named(before.remainder, name) is some(right)
    and right.kind is :choice(choice)
    and any alternative in choice.alternatives {
      alternative.name == wanted
        and expiry.unexpired(alternative.terms, date).all(piece => in_force(@remainder).has(piece))
    }
}

spec fn Deal.has_received(
  self,
  before: Deal,
  name: Text,
  kg: Weight,
  score: Score?,
  date: Date,
) -> Bool {
  opaque
  before.lot_for(name, kg, score, date) is some(lot)
    and is_permutation(@account.lots(), before.account.lots() + [lot])
}

// Whether that much has moved from outstanding to delivered, apart from what a finished delivery is
// over or short by.
spec fn Deal.has_moved(self, before: Deal, kg: Kg) -> Bool {
  @delivered == before.delivered + kg
    and owed(@remainder) - excess(@finished)
      == owed(before.remainder) - excess(before.finished) - kg
}

// Whether no lot is lost or altered, and each new one has the line's date and score, and is for a
// delivery that the line names and its party was signed to make.
spec fn Deal.has_added_lots(
  self,
  before: Deal,
  names: [Text],
  score: Score?,
  event: Event,
) -> Bool {
  opaque
  every lot: Lot {
    before.account.lots().count_of(lot) == @account.lots().count_of(lot)
      or (before.account.lots().count_of(lot) < @account.lots().count_of(lot)
        and lot.date == event.date
        and lot.score == score
        and names.has(lot.delivery)
        and @contract.grants(@extended, lot.delivery, event.party, event.date))
  }
}

spec fn Deal.lot_for(self, name: Text, kg: Weight, score: Score?, date: Date) -> Lot? {
  if @finished.get(name) is some(done) {
    return Lot(name, date, kg, score, done.rate, done.bonuses)
  }

  piece = terms.named(@remainder, name) else return none
  :delivery(delivery) = piece.kind else return none
  Lot(name, date, kg, score, delivery.rate, delivery.bonuses)
}

pub fn Deal.apply(edit self, event: Event, markets: Markets) fails Refusal {
  // An event that's set aside changes nothing.
  claim if fails { identical(self, old self) }
  claim if succeeds { @applied == old @applied + [event] }

  // Only the holder can exercise a right, once and within its window, and the holder always can.
  claim if event.action is :choose(name, _) | :fix(name) {
    succeeds == ((old self).is_holder_in_window(name, event) and (old self).offers(name, event))
  }

  claim if succeeds and event.action is :choose(name, _) | :fix(name) { @is_removed(name) }

  // The party and the window that count are those that were agreed.
  claim if succeeds and event.action is :deliver([name], _, _) | :choose(name, _) | :fix(name) {
    @contract.grants(@extended, name, event.party, event.date)
  }

  // No event takes away another piece or its turn, brings in a deadline that has passed, or has
  // anybody blamed.
  claim match event.action {
    :deliver(names, _, _) => @keeps_all_but(old self, names, event.date)
    :choose(name, _) | :fix(name) | :close(name, _) | :extend(name, _, _) =>
      @keeps_the_rest(old self, name, event.date)
    :pay(_) => identical(@remainder, old @remainder) and identical(@history, old @history)
  }

  // No event brings in anything that ran only until an earlier day.
  claim @revives_nothing(old self, event.date)

  // A choice brings in all the rest of the alternative that was asked for.
  claim if succeeds and event.action is :choose(name, wanted) {
    @has_chosen(old self, name, wanted, event.date)
  }

  // Coffee and money are accepted exactly when they're owed, and from the party who owes them.
  claim if event.action is :deliver([name], kg, _) {
    succeeds == ((old self).awaits(name, kg, event) or (old self).has_room_left(name, kg, event))
  }

  claim if event.action is :pay(pesos) {
    succeeds
      == (event.party == @contract.buyer
        and 0 < pesos <= (old @account).bills.sum(bill => bill.unpaid))
  }

  claim if succeeds and event.action is :pay(pesos) {
    @account.payments == (old @account).payments + [Payment { date: event.date, pesos }]
  }

  // A delivery moves exactly its weight from outstanding to delivered, apart from what a finished
  // delivery is over or short by, and no other event moves any.
  claim if succeeds and event.action is :deliver(_, kg, _) { @has_moved(old self, kg) }
  claim if event.action is not :deliver(_, _, _) { @delivered == old @delivered }

  // A delivery adds one lot just as it was reported, or else its shares, and no other event adds or
  // alters one.
  claim if succeeds and event.action is :deliver(names, _, score) {
    @has_added_lots(old self, names, score, event)
  }

  claim if succeeds and event.action is :deliver([name], kg, score) {
    @has_received(old self, name, kg, score, event.date)
  }

  claim if event.action is not :deliver(_, _, _) {
    is_permutation(@account.lots(), (old @account).lots())
  }

  // It takes both parties to close a delivery, and they can close any that remains.
  claim if event.action is :close(name, other_party) {
    succeeds
      == (is_by_both(@contract, event, other_party)
        and terms.named(old @remainder, name) is some(piece)
        and piece.kind is :delivery(_))
  }

  claim if succeeds and event.action is :close(name, _) { @has_called_off(old self, name) }

  // It takes both parties to move a deadline, and they can move any to a later day that holds up
  // nothing.
  claim if event.action is :extend(name, other_party, new_day) {
    succeeds
      == (is_by_both(@contract, event, other_party)
        and (old self).may_extend(name, new_day, event.date))
  }

  claim if succeeds and event.action is :extend(name, _, new_day) {
    @has_extended(old self, name, new_day)
  }

  claim @is_extended_only_by(old @extended, [event])

  // Every price stays the right day's.
  claim if (old @prices).are_current(markets, event.date) {
    @prices.are_current(markets, event.date)
  }

  // A fixing fixes its price at once if that day has a quote, and otherwise it waits for the next.
  claim if succeeds and event.action is :fix(name) {
    @prices.is_fixed_from(name, event.date, markets)
  }

  match event.action {
    :deliver(names, kg, score) => @take_shares(names, kg, score, event)
    :choose(name, alternative) => @choose(@piece_for(name, event), alternative, event.date, markets)
    :fix(name) => @fix(@piece_for(name, event), event.date, markets)
    :pay(pesos) => @pay(event.party, Payment { date: event.date, pesos })
    :close(name, other_party) => @close(name, other_party, event)
    :extend(name, other_party, new_day) => @extend(name, other_party, new_day, event)
  }

  @applied = proof_only(@applied + [event])
}

// Only a delivery that remains can miss its deadline, and its lots are then short of the signed
// weight by what's outstanding, which is more than the margin.
pub proof fn what_remains_is_outside_its_margin(deal: Deal, piece: Piece, delivery: Delivery) {
  require in_force(deal.remainder).has(piece) and piece.kind == :delivery(delivery)
  claim deal.account.kg_for(piece.name) + delivery.outstanding == delivery.signed_kg
  claim deal.account.kg_for(piece.name) < delivery.signed_kg - delivery.margin
  claim not deal.finished.has(piece.name)

  prove times_named(deal.remainder, piece.name) >= 1
  prove history.times_removed(deal.history, piece.name) == 0

  terms.found_by_name(deal.remainder, piece)
  terms.received_by_name(deal.remainder, piece.name)
}

// A delivery that's begun is still owed, or within its margin, unless both parties have closed it.
pub proof fn nothing_begun_ends_short(deal: Deal, name: Text) {
  require deal.account.kg_for(name) > 0 and not history.is_closed_by_both(deal.history, name)
  require terms.named(deal.remainder, name) is none
  claim any clause in clauses(deal.contract.terms) {
    clause.name == name
      and clause.kind is :delivery(delivery)
      and deal.account.kg_for(name) >= delivery.signed_kg - delivery.margin
  }

  terms.received_by_name(deal.remainder, name)
}

// A piece has its turn while another remains only if the signed contract lets it go first.
pub proof fn nobody_jumps_the_queue(deal: Deal, one: Piece, other: Piece) {
  require in_turn(deal.remainder).has(one) and in_force(deal.remainder).has(other) and one != other
  claim terms.may_precede(deal.contract.terms, one.name, other.name)

  terms.turn_may_precede(deal.remainder, one, other)
}

// Whoever has fixed a price or made a choice is never named for letting that right lapse.
pub proof fn used_right_never_lapses(deal: Deal, used: Entry, other: Entry) {
  require deal.history.has(used) and used.outcome is :fixed | :chosen(_)
  require deal.history.has(other) and other.piece == used.piece
  claim other.outcome is not :lapsed(_, _)

  prove history.times_removed(deal.history, used.piece) <= 1
}

// Nor does a right lapse before any day that it was extended to.
pub proof fn no_lapse_before_new_day(deal: Deal, lapse: Entry, right: Piece) {
  require deal.history.has(lapse) and lapse.outcome is :lapsed(_, _)
  require deal.extended.has(right) and right.name == lapse.piece
  claim right.window.last <= lapse.date
}

// Fixes the prices that were waiting for a quote, if the day has one.
pub fn Deal.observe(edit self, day: Date, markets: Markets, is_day_over: Bool = false) {
  claim identical(@remainder, old @remainder) and identical(@history, old @history)
  claim if (old @prices).are_right(markets, day) { @prices.are_current(markets, day) }
  claim is_permutation(@account.lots(), (old @account).lots())
  claim @prices.has_observed(old @prices, day, markets)
  claim @account.has_billed_on(old @account, day, is_day_over)

  // On most days no price is waiting, and going through the unpriced lots would be wasted.
  if @prices.by_name.all((_, price) => price.fixed is not none) { return }
  @prices.observe(day, markets)
  @account.reprice(@prices, day, is_day_over)
}

pub fn Deal.end_day(edit self, day: Date, markets: Markets) {
  proved require is_caught_up(@remainder, day)
  claim is_past(@remainder, day)

  // Whoever misses a deadline is named, and nobody else is.
  claim misses(@history)
    == misses(old @history) + expiry.at_fault(old @remainder, day, markets, false, false)

  // A bill that's raised now isn't due on the day that has ended.
  claim @account.has_billed_on(old @account, day, is_day_over: true)

  // The passing of time never shrinks a delivery that's begun or was missed.
  claim terms.firm(@remainder) >= terms.firm(old @remainder)
  claim expiry.keeps_deliveries(old @remainder, @remainder, day, markets)

  // An unused right stays open until its last day is over, unless an `until` ends it.
  claim expiry.spares(old @remainder, @remainder, day, markets)

  // A right to fix that ends unused still gives a price.
  claim every piece in in_force(old @remainder) {
    piece.kind is not :fixing(_)
      or in_force(@remainder).has(piece)
      or @prices.by_name.has(piece.name)
  }

  claim if (old @prices).are_right(markets, day) { @prices.are_current(markets, day) }

  var expired = Expiry { day, markets }
  @remainder = expired.end_day(replace(edit @remainder, :nothing))
  @history += expired.entries
  @fix_ended(expired.to_fix, day, markets, is_day_over: true)
}

// Gives a price to each right to fix that has ended unused.
fn Deal.fix_ended(
  edit self,
  ended: [(Text, Formula)],
  day: Date,
  markets: Markets,
  is_day_over: Bool,
) {
  proved require every each in ended {
    terms.has_fixing(@contract.terms, each.0, each.1)
      and history.is_removed_on(@history, each.0, day)
  }

  claim identical(@remainder, old @remainder) and identical(@history, old @history)
  claim every each in ended { @prices.by_name.has(each.0) }
  claim if (old @prices).are_right(markets, day) { @prices.are_current(markets, day) }
  claim is_permutation(@account.lots(), (old @account).lots())
  claim @account.has_billed_on(old @account, day, is_day_over)

  for (name, formula) in ended {
    invariant if (old @prices).are_right(markets, day) { @prices.are_right(markets, day) }

    @prices.request(name, formula, day)
  }

  @observe(day, markets, is_day_over)
}

spec fn Deal.is_open(self, piece: Piece, date: Date) -> Bool {
  terms.named(@remainder, piece.name) == piece
    and piece.window.first <= date
    and (date <= piece.window.last or piece.kind is :delivery(_))
}

spec fn Deal.lets_act(self, name: Str, event: Event) -> Bool {
  not @is_removed(name)
    and not terms.is_waiting(@remainder, name)
    and terms.named(@remainder, name) is some(piece)
    and piece.party == event.party
    and @is_open(piece, event.date)
}

// Returns the named piece, if it's in force and hasn't been removed.
fn Deal.find(self, name: Str) -> Found {
  claim succeeds == (not @is_removed(name) and terms.named(@remainder, name) is not none)
  claim if succeeds {
    terms.named(@remainder, name) == result.piece
      and result.is_waiting == terms.is_waiting(@remainder, name)
  }

  if @history.first_where(entry => entry.piece == name and entry.is_removal()) is some(entry) {
    fail already_removed(entry)
  }

  @remainder.find(name) else fail Refusal { reason: @why_absent(name) }
}

fn already_removed(entry: Entry) -> Refusal {
  Refusal { reason: "{entry.piece} is closed: on {entry.date}, {entry.sentence()}" }
}

// Returns the named piece, if the event's party may act on it on the event's date. It needn't wait
// for the `filled` deliveries, which the same event is about to finish.
fn Deal.piece_for(self, name: Str, event: Event, filled: Set<Text> = Set()) -> Piece {
  claim if succeeds { terms.named(@remainder, name) == result }
  claim if filled.is_empty() { succeeds == @lets_act(name, event) }
  claim if succeeds { @contract.grants(@extended, name, event.party, event.date) }

  found = @find(name)
  piece = found.piece
  if event.party != piece.party {
    fail Refusal { reason: "{name} belongs to {piece.party}, not to {event.party}" }
  }

  if event.date < piece.window.first {
    fail Refusal { reason: "{name} doesn't open until {piece.window.first}" }
  }

  // A late delivery is still wanted, but a right ends with its window.
  if event.date > piece.window.last and piece.kind is not :delivery(_) {
    fail Refusal { reason: "{name} closed on {piece.window.last}" }
  }

  if found.is_waiting and (filled.is_empty() or not @remainder.has_turn_after(name, filled)) {
    fail Refusal { reason: "{name} is waiting for an earlier piece" }
  }

  piece
}

// Returns the named piece, if the event is by the grower and the buyer, and they have signed.
fn Deal.piece_for_both(self, doing: Str, name: Str, other_party: Text?, event: Event) -> Piece {
  claim succeeds
    == (is_by_both(@contract, event, other_party) and terms.named(@remainder, name) is not none)
  claim if succeeds { terms.named(@remainder, name) == result }

  grower = @contract.grower
  buyer = @contract.buyer
  names_both = (event.party == grower and other_party == buyer)
    or (event.party == buyer and other_party == grower)
  if not names_both {
    fail Refusal { reason: "{doing} {name} needs both {grower} and {buyer}" }
  }

  if event.date < @contract.signed {
    fail Refusal { reason: "{@contract.name} wasn't signed until {@contract.signed}" }
  }

  proof if terms.named(@remainder, name) is some(live) { remaining_piece_is_usable(self, live) }
  @find(name).piece
}

fn Deal.why_absent(self, name: Str) -> Text {
  if not @contract.mentions.pieces.has(name) { return "{@contract.name} has no piece named {name}" }
  "{name} is in an alternative that isn't in force"
}

// Nothing is taken until every share is known to fit.
fn Deal.take_shares(edit self, names: Names, kg: Weight, score: Score?, event: Event) {
  claim if fails { identical(self, old self) }
  claim if names is [name] {
    succeeds == ((old self).awaits(name, kg, event) or (old self).has_room_left(name, kg, event))
  }

  claim if succeeds and names is [name] {
    @has_received(old self, name, kg, score, event.date)
      and @contract.grants(@extended, name, event.party, event.date)
  }

  claim if succeeds {
    @has_moved(old self, kg) and @has_added_lots(old self, names, score, event)
  }

  claim @keeps_all_but(old self, names, event.date) and @revives_nothing(old self, event.date)

  if names is [only] { return @take_lot(only, kg, score, event) }
  shares = @shares_of(names, kg, event)
  for index, share in shares {
    invariant @has_moved(old self, shares[..index].sum(each => each.kg))
    invariant @has_added_lots(old self, names, score, event)
    invariant @keeps_all_but(old self, names, event.date) and @revives_nothing(old self, event.date)

    @take_lot(share.name, share.kg, score, event) catch _ { panic("each share was found to fit") }
  }
}

fn Deal.take_lot(edit self, name: Text, kg: Weight, score: Score?, event: Event) {
  claim if fails { identical(self, old self) }
  claim succeeds
    == ((old self).awaits(name, kg, event) or (old self).has_room_left(name, kg, event))
  claim if succeeds { @contract.grants(@extended, name, event.party, event.date) }
  claim if succeeds { @has_received(old self, name, kg, score, event.date) }
  claim if succeeds { @has_moved(old self, kg) }
  claim @keeps_the_rest(old self, name, event.date) and @revives_nothing(old self, event.date)

  if @tops_up(name, kg, event) { return @top_up(name, kg, score, event.date) }
  piece = @piece_for(name, event)
  :delivery(delivery) = piece.kind else fail not_a_delivery(name)
  if kg > delivery.room() { fail too_heavy(name, delivery) }
  if delivery.outstanding - kg > delivery.margin {
    @reduce(piece, delivery, kg, score, event.date)
  } else {
    @finish(piece, delivery, kg, score, event.date)
  }
}

// Whether the lot is for a finished delivery that still takes it.
fn Deal.tops_up(self, name: Str, kg: Weight, event: Event) -> Bool {
  event.party == @contract.grower
    and @finished.get(name) is some(done)
    and done.takes(kg, event.date)
}

fn Deal.top_up(edit self, name: Text, kg: Weight, score: Score?, date: Date) {
  proved require @finished.get(name) is some(done) and done.takes(kg, date)
  claim @has_received(old self, name, kg, score, date) and @has_moved(old self, kg)

  edit done = @finished[name]
  done.delivered += kg
  @delivered += kg
  lot = Lot(name, date, kg, score, done.rate, done.bonuses)
  @account.receive(lot, @prices, date, is_day_over: false)
}

// Takes a lot that leaves the delivery short by more than its margin.
fn Deal.reduce(edit self, piece: Piece, delivery: Delivery, kg: Weight, score: Score?, date: Date) {
  proved require @is_open(piece, date) and piece.kind == :delivery(delivery)
  proved require delivery.outstanding - kg > delivery.margin
  claim @has_received(old self, piece.name, kg, score, date) and @has_moved(old self, kg)
  claim @keeps_the_rest(old self, piece.name, date) and @revives_nothing(old self, date)

  proof what_remains_is_outside_its_margin(self, piece, delivery)
  prove @contract.versions(@extended).has(terms.as_agreed(piece))
  reduced = Delivery { ..delivery, outstanding: delivery.outstanding - kg }
  rest: Term = :piece(Piece { ..piece, kind: :delivery(reduced) })
  _ = @remainder.rewrite(piece.name, rest)
  prove every each in in_force(@remainder) {
    in_force(old @remainder).has(each) or in_force(rest).has(each)
  }

  prove if is_caught_up(old @remainder, date) { is_caught_up(@remainder, date) }
  @delivered += kg
  lot = Lot(piece.name, date, kg, score, delivery.rate, delivery.bonuses)
  @account.receive(lot, @prices, date, is_day_over: false)
  prove allows(@contract, piece.name, @account.kg_for(piece.name))
}

// Takes a lot that brings the delivery within its margin.
fn Deal.finish(edit self, piece: Piece, delivery: Delivery, kg: Weight, score: Score?, date: Date) {
  proved require @is_open(piece, date) and piece.kind == :delivery(delivery)
  proved require -delivery.margin <= delivery.outstanding - kg <= delivery.margin
  claim @has_received(old self, piece.name, kg, score, date) and @has_moved(old self, kg)
  claim @keeps_the_rest(old self, piece.name, date) and @revives_nothing(old self, date)

  proof what_remains_is_outside_its_margin(self, piece, delivery)
  prove @contract.versions(@extended).has(terms.as_agreed(piece))
  done = Finished {
    signed_kg: delivery.signed_kg,
    margin: delivery.margin,
    rate: delivery.rate,
    bonuses: delivery.bonuses,
    delivered: delivery.signed_kg - delivery.outstanding + kg,
    window: Window { first: date, last: max(date, piece.window.last) },
  }

  prove done.fits(piece.name, terms.as_agreed(piece))
  _ = @remainder.rewrite(piece.name, :nothing)
  @history.push(history.entry(piece, date, :finished))
  prove misses(@history) == misses(old @history)
  @finished[piece.name] = done
  @delivered += kg
  lot = Lot(piece.name, date, kg, score, delivery.rate, delivery.bonuses)
  @account.receive(lot, @prices, date, is_day_over: false)
  prove allows(@contract, piece.name, @account.kg_for(piece.name))
}

fn not_a_delivery(name: Str) -> Refusal { Refusal { reason: "{name} isn't a delivery" } }

fn too_heavy(name: Str, delivery: Delivery) -> Refusal {
  room = kg_text(delivery.room())
  if delivery.margin == 0 {
    return Refusal { reason: "only {room} of {name} is outstanding" }
  }

  Refusal { reason: "only {room} more fits in {name}" }
}

// Calls off what's outstanding of a delivery, whatever its window and its turn.
fn Deal.close(edit self, name: Str, other_party: Text?, event: Event) {
  claim succeeds
    == (is_by_both(@contract, event, other_party)
      and terms.named(old @remainder, name) is some(piece)
      and piece.kind is :delivery(_))
  claim if succeeds { @has_called_off(old self, name) }
  claim @keeps_the_rest(old self, name, event.date)
  claim @revives_nothing(old self, event.date)

  piece = @piece_for_both("closing", name, other_party, event)
  :delivery(delivery) = piece.kind else fail not_a_delivery(name)
  entry = history.entry(piece, event.date, :closed_with(@contract.buyer, delivery.outstanding))
  _ = @remainder.rewrite(name, :nothing)
  @history.push(entry)
}

// Moves a piece's deadline to a later day, whatever its window and its turn.
fn Deal.extend(edit self, name: Str, other_party: Text?, new_day: Date, event: Event) {
  claim succeeds
    == (is_by_both(@contract, event, other_party)
      and (old self).may_extend(name, new_day, event.date))
  claim if succeeds { @has_extended(old self, name, new_day) }
  claim @keeps_the_rest(old self, name, event.date)
  claim @revives_nothing(old self, event.date)

  piece = @piece_for_both("extending", name, other_party, event)
  if new_day <= piece.window.last or new_day < event.date {
    fail Refusal { reason: "{name} can't be extended to {new_day}" }
  }

  if @remainder.due_next_after(name) is some(next) and piece.would_hold_up(next, new_day) {
    fail Refusal { reason: "{name} would hold up {next.name}, which is due by {next.window.last}" }
  }

  proof terms.alternatives_wait(@remainder, name)
  @move_deadline(piece, new_day, event.date)
}

fn Deal.move_deadline(edit self, piece: Piece, new_day: Date, date: Date) {
  proved require terms.named(@remainder, piece.name) == piece
  proved require piece.window.last < new_day and date <= new_day
  proved require if piece.kind is :choice(choice) {
    every alternative in choice.alternatives {
      every inner in in_force(alternative.terms) { new_day < inner.window.last }
    }
  }

  claim @has_extended(old self, piece.name, new_day)
  claim @keeps_the_rest(old self, piece.name, date) and @revives_nothing(old self, date)

  spec later = piece.extended_to(new_day)
  spec was = terms.as_agreed(piece)
  spec now = terms.as_agreed(later)
  prove now == was.due_by(new_day)
  prove @contract.versions(@extended).has(was) and is_latest(was, @extended)
  proof terms.still_extends(@contract, @extended, was, new_day)
  proof terms.extension_is_like(piece, later)
  prove times_named(@remainder, piece.name) == 1
    and history.times_removed(@history, piece.name) == 0
  rest: Term = :piece(piece.extended_to(new_day))
  _ = @remainder.rewrite(piece.name, rest)
  prove in_force(@remainder).has(later) and times_named(@remainder, piece.name) == 1
  proof terms.found_by_name(@remainder, later)
  prove every each in in_force(@remainder) { in_force(old @remainder).has(each) or each == later }
  prove if is_caught_up(old @remainder, date) { is_caught_up(@remainder, date) }
  prove every clause in clauses(@remainder) { clause.name != piece.name or clause == now }
  prove every clause in clauses(@remainder) { clause == now or clauses(old @remainder).has(clause) }
  prove terms.is_staged(@remainder)
  old_day = piece.window.last
  entry = history.entry(piece, date, :extended(@contract.grower, @contract.buyer, old_day, new_day))
  prove entry.fits(was)
  @history.push(entry)
  prove misses(@history) == misses(old @history)
  @extended = proof_only(@extended + [now])
}

fn Deal.choose(edit self, piece: Piece, name: Str, date: Date, markets: Markets) {
  proved require @is_open(piece, date)
  claim succeeds
    == (piece.kind is :choice(choice) and choice.alternatives.any(each => each.name == name))
  claim if succeeds { @has_chosen(old self, piece.name, name, date) }
  claim if succeeds { @is_removed(piece.name) }
  claim is_permutation(@account.lots(), (old @account).lots())
  claim @keeps_the_rest(old self, piece.name, date)
  claim @revives_nothing(old self, date)
  claim if (old @prices).are_current(markets, date) { @prices.are_current(markets, date) }

  :choice(choice) = piece.kind else fail Refusal { reason: "{piece.name} isn't a choice" }
  alternative = choice.alternatives.first_where(each => each.name == name)
    else fail Refusal { reason: "{piece.name} offers {choice.menu()}, but not {name}" }
  proof terms.alternative_is_part(piece, alternative)
  prove terms.is_due_after(alternative.terms, piece.window.last)
  prove terms.has_received_nothing(alternative.terms)
  var expired = Expiry { day: date, markets }
  rest = expired.call_off_outlived(alternative.terms)
  prove is_caught_up(rest, date)
  prove terms.has_received_nothing(rest)
  _ = @remainder.rewrite(piece.name, rest)
  prove expiry.keeps_received(old @remainder, @remainder)
  prove every each in in_force(@remainder) {
    in_force(old @remainder).has(each) or in_force(rest).has(each)
  }

  prove if is_caught_up(old @remainder, date) { is_caught_up(@remainder, date) }
  entry = history.entry(piece, date, :chosen(history.selection(alternative)))
  prove entry.fits(piece)
  prove @contract.versions(@extended).has(piece) and is_latest(piece, @extended)
  prove terms.stems_from(alternative.terms, old @remainder)
  prove every each in expired.entries { each.stems_from(old @remainder) }
  @history.push(entry)
  @history += expired.entries
  prove every other: Text {
    history.is_closed_by_both(@history, other) or not history.is_closed_by_both(old @history, other)
  }

  @fix_ended(expired.to_fix, date, markets, is_day_over: false)
}

fn Deal.fix(edit self, piece: Piece, date: Date, markets: Markets) {
  proved require @is_open(piece, date)
  claim succeeds == (piece.kind is :fixing(_))
  claim if succeeds { @prices.is_fixed_from(piece.name, date, markets) }
  claim is_permutation(@account.lots(), (old @account).lots())
  claim @keeps_the_rest(old self, piece.name, date)
  claim @revives_nothing(old self, date)
  claim if (old @prices).are_current(markets, date) { @prices.are_current(markets, date) }

  :fixing(formula) = piece.kind else fail Refusal { reason: "{piece.name} isn't a price" }
  prove times_named(@remainder, piece.name) >= 1
  prove history.times_removed(@history, piece.name) == 0
  prove not @prices.by_name.has(piece.name)
  prove terms.has_fixing(@contract.terms, piece.name, formula)
  _ = @remainder.rewrite(piece.name, :nothing)
  @history.push(history.entry(piece, date, :fixed))
  @prices.request(piece.name, formula, date)
  prove @prices.by_name.get(piece.name) == prices.Price { formula, asked_on: date }
  @observe(date, markets)
}

fn Deal.pay(edit self, party: Str, payment: Payment) {
  if party != @contract.buyer {
    fail Refusal { reason: "the buyer is {@contract.buyer}, not {party}" }
  }

  if not @account.pay(payment) {
    fail Refusal { reason: "only {pesos_text(@account.unpaid())} is billed and unpaid" }
  }
}
