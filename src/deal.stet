// One contract as it unfolds: each event rewrites its remainder, or is refused. This file has the
// rules that every deal and every event keep, and each kind of event has its code in deal/.
part deal/pieces, deal/lots, deal/shares, deal/rights, deal/closings, deal/extensions
part deal/payments, deal/days, proofs/deal

import time { Date }
import ./account { Account, Lot, Payment }
import ./amounts { Kg, Score, Weight, kg_text, pesos_text }
import ./events { Event, Names }
import ./expiry { Expiry }
import ./finished { Finished }
import ./history { Entry, misses }
import ./market { Markets }
import ./prices { Prices }
import ./terms {
  Contract, Delivery, Formula, Found, Piece, Term, Window, clauses, in_force, in_turn, is_caught_up,
  is_latest, is_past, owed, times_named,
}

pub type Deal {
  pub readonly contract: Contract,
  pub readonly remainder: Term,
  pub readonly delivered: Kg = 0,
  pub readonly finished: Map<Text, Finished> = Map(),  // in the order that they finished
  pub readonly history: List<Entry> = [],
  pub readonly prices: Prices = Prices.new(),
  pub readonly account: Account,
  pub readonly applied: ProofOnly<List<Event>> = proof_only([]),
  pub readonly extended: ProofOnly<List<Piece>> = proof_only([]),  // as each extension left them
}
  // Delivered and outstanding kilograms add up to the amount agreed.
  claim @delivered + owed(@remainder)
    == owed(@contract.terms) + history.added(@history) + excess(@finished)

  // An extension changes nothing that was signed but a deadline, which it makes later.
  claim every clause in @extended { @contract.is_extended_by(clause) }

  // A finished delivery has the terms that were signed, and the deadline that was last agreed.
  claim every name, done in @finished {
    history.is_removed_on(@history, name, done.window.first)
      and any clause in @contract.versions(@extended) {
        done.fits(name, clause) and is_latest(clause, @extended)
      }
  }

  // So does what remains.
  claim every clause in clauses(@remainder) {
    @contract.versions(@extended).has(clause) and is_latest(clause, @extended)
  }

  // No choice is extended as far as a deadline in its alternatives.
  claim terms.is_staged(@remainder)

  // No piece has got ahead of one that it was signed to wait for.
  claim terms.keeps_order(@remainder, @contract.terms)

  // Nothing is on record but what was agreed: in particular, each choice and fixing was by the
  // party that was signed, within its window, and a right lapses only on the day that was last
  // agreed.
  claim every entry in @history {
    any clause in @contract.versions(@extended) {
      entry.fits(clause) and (is_latest(clause, @extended) or not entry.is_removal())
    }
  }

  // A piece is removed at most once, and doesn't remain after that.
  claim every name: Text {
    times_named(@remainder, name) + history.times_removed(@history, name) <= 1
  }

  // Every kilogram that's delivered is billed once, or is waiting for its price.
  claim @delivered == @account.received_kg()

  // A delivery's lots add up to what the remainder or its finished weight says, unless both parties
  // have closed it.
  claim every name, done in @finished { @account.kg_for(name) == done.delivered }
  claim every name: Text {
    history.is_closed_by_both(@history, name)
      or @finished.has(name)
      or @account.kg_for(name) == terms.received(@remainder, name)
  }

  // No delivery takes more than its signed weight plus its margin.
  claim every name: Text {
    @account.kg_for(name) == 0 or allows(@contract, name, @account.kg_for(name))
  }

  // Every bill is at the price that was stated or fixed for its delivery.
  claim @account.is_priced_by(@prices)

  // A lot is billed as soon as its price is known.
  claim @account.has_billed_all(@prices)

  // Every lot has the price and the bonus that were signed for its delivery.
  claim every lot in @account.lots() {
    any clause in clauses(@contract.terms) { lot.fits(clause) }
  }

  // Each price has the market and premium that were signed, and was asked for on the day that its
  // right was used or ended.
  claim every name, price in @prices.by_name {
    terms.has_fixing(@contract.terms, name, price.formula)
      and history.is_removed_on(@history, name, price.asked_on)
  }

  // A fixed price never changes.
  claim every method { prices.keeps_fixed(old @prices, @prices) }

  // The contract stays as it was signed.
  claim every method { identical(@contract, old @contract) }

  // A delivery that has finished stays finished.
  claim every method {
    every name, _ in old @finished { @finished.has(name) }
  }

  // The history only grows, so a piece that's removed stays so, and a miss stays on record.
  claim every method { (old @history).is_prefix_of(@history) }

// Why an event fits no obligation.
pub data Refusal { reason: Text }

pub fn Deal.new(take contract: Contract) -> Deal {
  prove terms.has_received_nothing(contract.terms)
  Deal { remainder: contract.terms, account: Account(contract.days_to_pay), contract }
}

pub fn Deal.agreed_kg(self) -> Kg {
  claim result == @delivered + owed(@remainder)

  @contract.terms.outstanding()
    + @history.sum(entry => entry.added_kg())
    + @finished.values().sum(done => done.excess())
}

pub fn Deal.apply(edit self, event: Event, markets: Markets) fails Refusal {
  // An event that's set aside changes nothing.
  claim if fails { identical(self, old self) }
  claim if succeeds { @applied == old @applied + [event] }

  // Only the holder can exercise a right, once and within its window, and the holder always can.
  claim if event.action is :choose(name, _) | :fix(name) {
    succeeds == ((old self).lets_act(name, event) and (old self).offers(name, event))
  }

  claim if succeeds and event.action is :choose(name, _) | :fix(name) { @is_removed(name) }

  // The party and the window that count are those that were agreed.
  claim if succeeds and event.action is :deliver([name], _, _) | :choose(name, _) | :fix(name) {
    @contract.grants(@extended, name, event.party, event.date)
  }

  // No event takes away another piece or its turn, brings in a deadline that has passed, or has
  // anybody blamed.
  claim match event.action {
    :deliver(names, _, _) => @keeps_all_but(old self, names, event.date)
    :choose(name, _) | :fix(name) | :close(name, _) | :extend(name, _, _) =>
      @keeps_all_but(old self, [name], event.date)
    :pay(_) => identical(@remainder, old @remainder) and identical(@history, old @history)
  }

  // No event brings in anything that ran only until an earlier day.
  claim @revives_nothing(old self, event.date)

  // A choice brings in all the rest of the alternative that was asked for.
  claim if succeeds and event.action is :choose(name, wanted) {
    @has_chosen(old self, name, wanted, event.date)
  }

  // Coffee and money are accepted exactly when they're owed, and from the party who owes them.
  claim if event.action is :deliver([name], kg, _) {
    succeeds == ((old self).awaits(name, kg, event) or (old self).has_room_left(name, kg, event))
  }

  claim if event.action is :pay(pesos) {
    succeeds
      == (event.party == @contract.buyer
        and 0 < pesos <= (old @account).bills.sum(bill => bill.unpaid))
  }

  claim if succeeds and event.action is :pay(pesos) {
    @account.payments == (old @account).payments + [Payment { date: event.date, pesos }]
  }

  // A delivery moves exactly its weight from outstanding to delivered, apart from what a finished
  // delivery is over or short by, and no other event moves any.
  claim if succeeds and event.action is :deliver(_, kg, _) { @has_moved(old self, kg) }
  claim if event.action is not :deliver(_, _, _) { @delivered == old @delivered }

  // A delivery adds one lot just as it was reported, or else its shares, and no other event adds or
  // alters one.
  claim if succeeds and event.action is :deliver(names, _, score) {
    @has_added_lots(old self, names, score, event)
  }

  claim if succeeds and event.action is :deliver([name], kg, score) {
    @has_received(old self, name, kg, score, event.date)
  }

  claim if event.action is not :deliver(_, _, _) {
    is_permutation(@account.lots(), (old @account).lots())
  }

  // It takes both parties to close a delivery, and they can close any that remains.
  claim if event.action is :close(name, other_party) {
    succeeds
      == (is_by_both(@contract, event, other_party)
        and terms.named(old @remainder, name) is some(piece)
        and piece.kind is :delivery(_))
  }

  claim if succeeds and event.action is :close(name, _) { @has_called_off(old self, name) }

  // It takes both parties to move a deadline, and they can move any to a later day that holds up
  // nothing.
  claim if event.action is :extend(name, other_party, new_day) {
    succeeds
      == (is_by_both(@contract, event, other_party)
        and (old self).may_extend(name, new_day, event.date))
  }

  claim if succeeds and event.action is :extend(name, _, new_day) {
    @has_extended(old self, name, new_day)
  }

  claim @is_extended_only_by(old @extended, [event])

  // Every price stays the right day's.
  claim if (old @prices).are_current(markets, event.date) {
    @prices.are_current(markets, event.date)
  }

  // A fixing fixes its price at once if that day has a quote, and otherwise it waits for the next.
  claim if succeeds and event.action is :fix(name) {
    @prices.is_fixed_from(name, event.date, markets)
  }

  match event.action {
    :deliver(names, kg, score) => @take_shares(names, kg, score, event)
    :choose(name, alternative) => @choose(@piece_for(name, event), alternative, event.date, markets)
    :fix(name) => @fix(@piece_for(name, event), event.date, markets)
    :pay(pesos) => @pay(event.party, Payment { date: event.date, pesos })
    :close(name, other_party) => @close(name, other_party, event)
    :extend(name, other_party, new_day) => @extend(name, other_party, new_day, event)
  }

  @applied = proof_only(@applied + [event])
}

// The rest of this file defines the words that claims use, and never runs.

// How much more than was signed the finished deliveries have taken.
spec fn excess(finished: Map<Text, Finished>) -> Kg {
  finished.values().sum(done => done.delivered - done.signed_kg)
}

// Whether that much is within the named delivery's signed weight plus its margin.
spec fn allows(contract: Contract, name: Text, kg: Kg) -> Bool {
  any clause in clauses(contract.terms) {
    clause.name == name
      and clause.kind is :delivery(delivery)
      and kg <= delivery.signed_kg + delivery.margin
  }
}

// Whether each piece but the named ones is still there and keeps its turn, no deadline has come in
// that has already passed, and nobody more is blamed.
spec fn Deal.keeps_all_but(self, before: Deal, names: [Text], today: Date) -> Bool {
  opaque
  terms.keeps_others(before.remainder, @remainder, names)
    and (is_caught_up(@remainder, today) or not is_caught_up(before.remainder, today))
    and misses(@history) == misses(before.history)
}

// Whether no `until` is in force after its date, unless one already was.
spec fn Deal.revives_nothing(self, before: Deal, today: Date) -> Bool {
  terms.outlives_no_until(@remainder, today) or not terms.outlives_no_until(before.remainder, today)
}
