// Both parties agree on a later deadline.
part of deal

// Moves a piece's deadline to a later day, whatever its window and its turn.
fn Deal.extend(edit self, name: Str, other_party: Text?, new_day: Date, event: Event) {
  claim succeeds
    == (is_by_both(@contract, event, other_party)
      and (old self).may_extend(name, new_day, event.date))
  claim if succeeds { @has_extended(old self, name, new_day) }
  claim @keeps_all_but(old self, [name], event.date)
  claim @revives_nothing(old self, event.date)

  piece = @piece_for_both("extending", name, other_party, event)
  if new_day <= piece.window.last or new_day < event.date {
    fail Refusal { reason: "{name} can't be extended to {new_day}" }
  }

  if @remainder.due_next_after(name) is some(next) and piece.would_hold_up(next, new_day) {
    fail Refusal { reason: "{name} would hold up {next.name}, which is due by {next.window.last}" }
  }

  proof terms.alternatives_wait(@remainder, name)
  @move_deadline(piece, new_day, event.date)
}

fn Deal.move_deadline(edit self, piece: Piece, new_day: Date, date: Date) {
  proved require terms.named(@remainder, piece.name) == piece
  proved require piece.window.last < new_day and date <= new_day
  proved require if piece.kind is :choice(choice) {
    every alternative in choice.alternatives {
      every inner in in_force(alternative.terms) { new_day < inner.window.last }
    }
  }

  claim @has_extended(old self, piece.name, new_day)
  claim @keeps_all_but(old self, [piece.name], date) and @revives_nothing(old self, date)

  spec later = piece.extended_to(new_day)
  spec was = terms.as_agreed(piece)
  spec now = terms.as_agreed(later)
  prove now == was.due_by(new_day)
  prove @contract.versions(@extended).has(was) and is_latest(was, @extended)
  proof terms.still_extends(@contract, @extended, was, new_day)
  proof terms.extension_is_like(piece, later)
  prove times_named(@remainder, piece.name) == 1
    and history.times_removed(@history, piece.name) == 0
  rest: Term = :piece(piece.extended_to(new_day))
  _ = @remainder.rewrite(piece.name, rest)
  prove in_force(@remainder).has(later) and times_named(@remainder, piece.name) == 1
  proof terms.found_by_name(@remainder, later)
  prove every each in in_force(@remainder) { in_force(old @remainder).has(each) or each == later }
  prove if is_caught_up(old @remainder, date) { is_caught_up(@remainder, date) }
  prove every clause in clauses(@remainder) { clause.name != piece.name or clause == now }
  prove every clause in clauses(@remainder) { clause == now or clauses(old @remainder).has(clause) }
  prove terms.is_staged(@remainder)
  old_day = piece.window.last
  entry = history.entry(piece, date, :extended(@contract.grower, @contract.buyer, old_day, new_day))
  prove entry.fits(was)
  @history.push(entry)
  prove misses(@history) == misses(old @history)
  @extended = proof_only(@extended + [now])
}

// The rest of this file states rules, and defines the words that claims use. It never runs.

// Nor does a right lapse before any day that it was extended to.
pub proof fn no_lapse_before_new_day(deal: Deal, lapse: Entry, right: Piece) {
  require deal.history.has(lapse) and lapse.outcome is :lapsed(_, _)
  require deal.extended.has(right) and right.name == lapse.piece
  claim right.window.last <= lapse.date
}

// Whether the named piece remains, and the day is after its deadline and hasn't passed, but leaves
// each piece that waits for it a day to act.
spec fn Deal.may_extend(self, name: Str, new_day: Date, today: Date) -> Bool {
  terms.named(@remainder, name) is some(piece)
    and piece.window.last < new_day
    and today <= new_day
    and every other in terms.waiting_for(@remainder, name) {
      new_day < other.window.last or (new_day == other.window.last and piece.kind is :delivery(_))
    }
}

// Whether the named piece has the new deadline, and is otherwise as it was. In particular, a
// delivery that no `until` could call off still can't be.
spec fn Deal.has_extended(self, before: Deal, name: Str, new_day: Date) -> Bool {
  opaque
  terms.named(before.remainder, name) is some(piece)
    and terms.named(@remainder, name) is some(now)
    and terms.as_agreed(now) == terms.as_agreed(piece).due_by(new_day)
    and now.outstanding() == piece.outstanding()
    and terms.firm(:piece(now)) == terms.firm(:piece(piece))
    and @extended == before.extended + [terms.as_agreed(now)]
    and identical(@account, before.account)
    and identical(@prices, before.prices)
}

// Whether each extension that's new is what one of the events asks for, in both parties' names.
pub spec fn Deal.is_extended_only_by(self, before: [Piece], listed: [Event]) -> Bool {
  every clause in @extended {
    before.has(clause) or listed.any(event => asks_for(@contract, event, clause))
  }
}

pub spec fn asks_for(contract: Contract, event: Event, clause: Piece) -> Bool {
  event.action is :extend(name, other_party, new_day)
    and is_by_both(contract, event, other_party)
    and name == clause.name
    and new_day == clause.window.last
}
