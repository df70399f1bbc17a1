// Finds the piece that an event names, and checks who may act on it and when.
part of deal

// Returns the named piece, if the event's party may act on it on the event's date.
fn Deal.piece_for(self, name: Str, event: Event) -> Piece {
  claim succeeds == @lets_act(name, event)
  claim if succeeds { terms.named(@remainder, name) == result }
  claim if succeeds { @contract.grants(@extended, name, event.party, event.date) }

  found = @find_own(name, event)
  if found.is_waiting { fail still_waiting(name) }
  found.piece
}

// Returns the named piece, if the event is by the grower and the buyer, and they have signed.
fn Deal.piece_for_both(self, doing: Str, name: Str, other_party: Text?, event: Event) -> Piece {
  claim succeeds
    == (is_by_both(@contract, event, other_party) and terms.named(@remainder, name) is not none)
  claim if succeeds { terms.named(@remainder, name) == result }

  grower = @contract.grower
  buyer = @contract.buyer
  names_both = (event.party == grower and other_party == buyer)
    or (event.party == buyer and other_party == grower)
  if not names_both {
    fail Refusal { reason: "{doing} {name} needs both {grower} and {buyer}" }
  }

  if event.date < @contract.signed {
    fail Refusal { reason: "{@contract.name} wasn't signed until {@contract.signed}" }
  }

  proof if terms.named(@remainder, name) is some(live) { remaining_piece_is_usable(self, live) }
  @find(name).piece
}

// Returns the named piece, if it's the party's own and is open, whatever its turn.
fn Deal.find_own(self, name: Str, event: Event) -> Found {
  claim succeeds == @is_open_to(name, event)
  claim if succeeds {
    terms.named(@remainder, name) == result.piece
      and result.is_waiting == terms.is_waiting(@remainder, name)
      and @contract.grants(@extended, name, event.party, event.date)
  }

  found = @find(name)
  piece = found.piece
  if event.party != piece.party {
    fail Refusal { reason: "{name} belongs to {piece.party}, not to {event.party}" }
  }

  if event.date < piece.window.first {
    fail Refusal { reason: "{name} doesn't open until {piece.window.first}" }
  }

  // A late delivery is still wanted, but a right ends with its window.
  if event.date > piece.window.last and piece.kind is not :delivery(_) {
    fail Refusal { reason: "{name} closed on {piece.window.last}" }
  }

  found
}

// Returns the named piece, if it's in force and hasn't been removed.
fn Deal.find(self, name: Str) -> Found {
  claim succeeds == (not @is_removed(name) and terms.named(@remainder, name) is not none)
  claim if succeeds {
    terms.named(@remainder, name) == result.piece
      and result.is_waiting == terms.is_waiting(@remainder, name)
  }

  if @history.first_where(entry => entry.piece == name and entry.is_removal()) is some(entry) {
    fail already_removed(entry)
  }

  @remainder.find(name) else fail Refusal { reason: @why_absent(name) }
}

fn Deal.why_absent(self, name: Str) -> Text {
  if not @contract.mentions.pieces.has(name) { return "{@contract.name} has no piece named {name}" }
  "{name} is in an alternative that isn't in force"
}

fn already_removed(entry: Entry) -> Refusal {
  Refusal { reason: "{entry.piece} is closed: on {entry.date}, {entry.sentence()}" }
}

fn still_waiting(name: Str) -> Refusal {
  Refusal { reason: "{name} is waiting for an earlier piece" }
}

fn not_a_delivery(name: Str) -> Refusal { Refusal { reason: "{name} isn't a delivery" } }

// The rest of this file states rules, and defines the words that claims use. It never runs.

// A piece has its turn while another remains only if the signed contract lets it go first.
pub proof fn nobody_jumps_the_queue(deal: Deal, one: Piece, other: Piece) {
  require in_turn(deal.remainder).has(one) and in_force(deal.remainder).has(other) and one != other
  claim terms.may_precede(deal.contract.terms, one.name, other.name)

  terms.turn_may_precede(deal.remainder, one, other)
}

spec fn Deal.is_removed(self, name: Str) -> Bool {
  any entry in @history { entry.piece == name and entry.is_removal() }
}

// Whether the piece remains, with a window that includes the date. A delivery may be late.
spec fn Deal.is_open(self, piece: Piece, date: Date) -> Bool {
  terms.named(@remainder, piece.name) == piece
    and piece.window.first <= date
    and (date <= piece.window.last or piece.kind is :delivery(_))
}

// Whether the named piece is the party's own, unused and open on the event's date.
spec fn Deal.is_open_to(self, name: Str, event: Event) -> Bool {
  not @is_removed(name)
    and terms.named(@remainder, name) is some(piece)
    and piece.party == event.party
    and @is_open(piece, event.date)
}

// Whether the named piece is open to the party, and has its turn.
spec fn Deal.lets_act(self, name: Str, event: Event) -> Bool {
  @is_open_to(name, event) and not terms.is_waiting(@remainder, name)
}

// Whether the event names the grower and the buyer, in either order, once they have signed.
spec fn is_by_both(contract: Contract, event: Event, other_party: Text?) -> Bool {
  other_party is some(other)
    and [event.party, other].has(contract.grower)
    and [event.party, other].has(contract.buyer)
    and [contract.grower, contract.buyer].has(event.party)
    and [contract.grower, contract.buyer].has(other)
    and contract.signed <= event.date
}
