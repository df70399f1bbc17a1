// How the proof keeps count of the events that are on their way to a contract.
part of book

spec fn times_waiting(by_contract: Map<Text, List<Event>>, line: Int) -> Int {
  by_contract.values().sum(own => times_listed(own, line))
}

spec fn is_sorted_out(by_contract: Map<Text, List<Event>>, today: Date) -> Bool {
  every name, own in by_contract {
    own.all(event => event.contract == name and event.date <= today)
  }
}
