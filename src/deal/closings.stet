// Both parties agree to call off what's outstanding of a delivery.
part of deal

// Calls off what's outstanding of a delivery, whatever its window and its turn.
fn Deal.close(edit self, name: Str, other_party: Text?, event: Event) {
  claim succeeds
    == (is_by_both(@contract, event, other_party)
      and terms.named(old @remainder, name) is some(piece)
      and piece.kind is :delivery(_))
  claim if succeeds { @has_called_off(old self, name) }
  claim @keeps_all_but(old self, [name], event.date)
  claim @revives_nothing(old self, event.date)

  piece = @piece_for_both("closing", name, other_party, event)
  :delivery(delivery) = piece.kind else fail not_a_delivery(name)
  entry = history.entry(piece, event.date, :closed_with(@contract.buyer, delivery.outstanding))
  _ = @remainder.rewrite(name, :nothing)
  prove if is_caught_up(old @remainder, event.date) { is_caught_up(@remainder, event.date) }
  @history.push(entry)
  prove misses(@history) == misses(old @history)
}

// The rest of this file defines the words that claims use, and never runs.

// Whether the named delivery has left the remainder, and just what it still owed is called off.
spec fn Deal.has_called_off(self, before: Deal, name: Str) -> Bool {
  @is_removed(name)
    and terms.named(before.remainder, name) is some(piece)
    and owed(@remainder) == owed(before.remainder) - piece.outstanding()
    and identical(@account, before.account)
}
