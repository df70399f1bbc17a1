// Splits a lot among the deliveries that its line names.
part of deal

// What one delivery gets of a lot.
data Share { name: Text, kg: Weight }

// Works out the shares, or why one of them would be refused. Trying them on a copy of the deal
// would be simpler, but each lot would then cost as much as the whole contract.
fn Deal.shares_of(self, names: Names, kg: Weight, event: Event) -> List<Share> {
  // All of the lot is shared out, and only among the deliveries that are named.
  claim if succeeds { result.sum(share => share.kg) == kg }
  claim if succeeds { result.all(share => names.has(share.name)) }

  var shares = List<Share>(), filled = Set<Text>(), left = kg
  for index, name in names {
    invariant shares.sum(share => share.kg) + left == kg

    taker = @taker_for(name, event, filled)
    if @has_room(taker, left, event) { return shares + [Share { name, kg: left }] }
    if index + 1 == names.size { fail @no_room(name, taker) }
    :unfinished(_, delivery) = taker else continue
    shares.push(Share { name, kg: delivery.outstanding })
    filled.add(name)
    left -= delivery.outstanding
  }

  panic("the last name takes all that's left, or refuses it")
}
