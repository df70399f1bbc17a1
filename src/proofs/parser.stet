// What the parser's claims say of each part that it has read.
part of parser

// Reading only adds to what's known.
spec fn Context.follows(self, before: Context) -> Bool {
  @grower == before.grower
    and @signed == before.signed
    and @turn_day >= before.turn_day
    and (every date in before.mentions.dates { @mentions.dates.has(date) })
    and (every market in before.mentions.markets { @mentions.markets.has(market) })
    and (every name in before.mentions.pieces { @mentions.pieces.has(name) })
}

spec fn Context.knows(self, name: Text) -> Int { Int(@mentions.pieces.has(name)) }

spec fn Context.admits(self, term: Term) -> Bool {
  every clause in clauses(term) { is_sound(clause, @signed, @grower, @mentions) }
}

// Whether the term could have been read between `before` and now, with a new name for each piece.
spec fn Context.has_read(self, term: Term, before: Context) -> Bool {
  @follows(before)
    and @admits(term)
    and is_fresh(term, before.turn_day)
    and every name: Text { times_named(term, name) == @knows(name) - before.knows(name) }
}

spec fn Context.has_read_all(self, alternatives: [Alternative], before: Context) -> Bool {
  @follows(before)
    and alternatives.all(each => @admits(each.terms) and is_fresh(each.terms, before.turn_day))
    and every name: Text {
      alternatives.sum(each => times_named(each.terms, name)) == @knows(name) - before.knows(name)
    }
}

spec fn Context.has_read_window(self, window: Window, before: Context) -> Bool {
  @follows(before)
    and identical(@mentions.pieces, before.mentions.pieces)
    and @signed <= window.first <= window.last
    and @mentions.dates.has(window.last)
    and before.turn_day <= window.last.day_number() == @turn_day
}
