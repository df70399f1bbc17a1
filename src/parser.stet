// Reads a file of contracts. README.md has the grammar.
part proofs/parser

import time { Date }
import ./amounts { Kg, PerKg, Tolerance, margin_of, max_kg }
import ./terms {
  Alternative, Bonus, Choice, Contract, Delivery, End, Formula, Kind, Limit, Mentions, Piece, Rate,
  Term, Window, clauses, is_fresh, is_sound, times_named,
}
import ./words { Mistake, Words }

// What's known about the contract that's being read.
type Context {
  grower: Text,
  buyer: Text,
  signed: Date,
  tolerance: Tolerance,
  mentions: Mentions = Mentions {},
  total_kg: Kg = 0,
  scope: Scope = Scope {},

  // The number of the day by which the next piece has its turn, if everybody keeps their word.
  turn_day: Int,
}

// The prices that are fixed and used in one alternative, or outside them all. A delivery can't
// use a price from an alternative that it isn't in, since that price might never be fixed.
type Scope { fixings: Set<Text> = Set(), uses: List<PriceUse> = [] }

type PriceUse { name: Text, line: Int }

fn Scope.unresolved(self) -> List<PriceUse> { @uses.filter(used => not @fixings.has(used.name)) }

pub fn parse_contracts(text: Str) -> List<Contract> {
  var input = Words(text), contracts = List<Contract>(), names = Set<Text>()
  while not input.is_at_end() {
    line = input.line()
    contract = parse_contract(edit input) catch TooDeep {} {
      fail Mistake { line: input.line(), message: "the braces are nested too deeply" }
    }

    if names.has(contract.name) {
      fail Mistake { line, message: "there's already a contract named {contract.name}" }
    }

    names.add(contract.name)
    contracts.push(contract)
  }

  contracts
}

fn parse_contract(edit input: Words) -> Contract {
  input.skip("contract")
  name = input.name("the contract's name")
  input.skip("grower")
  grower = input.name("the grower's name")
  input.skip("buyer")
  line = input.line()
  buyer = input.name("the buyer's name")
  if buyer == grower {
    fail Mistake { line, message: "{buyer} can't be both grower and buyer" }
  }

  input.skip("signed")
  signed = input.date()
  input.skip("payment")
  input.skip("within")
  days_to_pay = input.days()
  has_tolerance = not input.is_next(":", ahead: 1) and input.accept("tolerance")
  tolerance: Tolerance = if has_tolerance { input.tolerance() } else { 0 }

  var context = Context { grower, buyer, signed, tolerance, turn_day: signed.day_number() }
  body = parse_terms(edit input, edit context)
  if context.scope.unresolved().first() is some(used) {
    fail Mistake { line: used.line, message: "no piece that's sure to apply fixes {used.name}" }
  }

  Contract(name, grower, buyer, signed, days_to_pay, body, context.mentions)
}

// No connecting word binds tighter than another, so that a contract can be read in only one way.
fn parse_terms(edit input: Words, edit context: Context) -> Term {
  max_depth 200  // This keeps every walk over the terms within the stack.
  claim if succeeds { context.has_read(result, old context) }

  is_both = not input.is_next(":", ahead: 1) and input.accept("both")
  start_day = context.turn_day
  var parts: List<Term> = [parse_part(edit input, edit context)], end_day = context.turn_day
  if is_both and not input.is_next("and") { fail input.expected("`and`") }
  while input.accept(if is_both { "and" } else { "then" }) {
    invariant context.follows(old context) and end_day >= start_day
    invariant every part in parts { context.admits(part) and is_fresh(part, start_day) }
    invariant every name: Text {
      parts.sum(part => times_named(part, name)) == context.knows(name) - (old context).knows(name)
    }

    if is_both { context.turn_day = start_day }
    parts.push(parse_part(edit input, edit context))
    end_day = max(end_day, context.turn_day)
  }

  context.turn_day = end_day
  var whole = join(parts, is_both)
  if parts.size == 1 and input.accept("until") {
    whole = terms.until(whole, parse_end(edit input, edit context))
  }

  if ["and", "then", "until"].any(word => input.is_next(word)) {
    message = "use braces to show what goes together, as in `both A and \{ B then C }`"
    fail Mistake { line: input.line(), message }
  }

  whole
}

fn parse_end(edit input: Words, edit context: Context) -> End {
  if not input.is_name_next() { return :date(parse_date(edit input, edit context)) }
  market = parse_market(edit input, edit context)
  if input.accept("above") {
    return :limit(Limit { market, side: :above, price: input.per_kg() })
  }

  if input.accept("below") {
    return :limit(Limit { market, side: :below, price: input.per_kg() })
  }

  fail input.expected("`above` or `below`")
}

// Joins by halves, so that a long list of stages makes a shallow tree.
fn join(parts: [Term], is_both: Bool) -> Term {
  claim clauses(result) == parts.flat_map(part => clauses(part))
  claim every name: Text {
    times_named(result, name) == parts.sum(part => times_named(part, name))
  }

  claim terms.in_force(result) == parts.flat_map(part => terms.in_force(part))

  if parts is [only] { return only }
  left = join(parts[..parts.size / 2], is_both)
  right = join(parts[parts.size / 2..], is_both)
  if is_both { terms.both(left, right) } else { terms.then(left, right) }
}

fn parse_part(edit input: Words, edit context: Context) -> Term {
  claim if succeeds { context.has_read(result, old context) }

  if input.is_next(":", ahead: 1) { return :piece(parse_piece(edit input, edit context)) }
  if input.accept("nothing") { return :nothing }
  if not input.is_next("\{") { fail input.expected("a piece's name and a colon, or `\{`") }
  parse_braced(edit input, edit context)
}

fn parse_braced(edit input: Words, edit context: Context) -> Term {
  claim if succeeds { context.has_read(result, old context) }

  input.skip("\{")
  inner = parse_terms(edit input, edit context)
  input.skip("}")
  inner
}

fn parse_piece(edit input: Words, edit context: Context) -> Piece {
  claim if succeeds { context.has_read(:piece(result), old context) }

  line = input.line()
  name = input.name("the piece's name")
  if context.mentions.pieces.has(name) {
    fail Mistake { line, message: "two pieces are named {name}" }
  }

  context.mentions.pieces.add(name)
  input.skip(":")
  party = input.name("a party's name")
  if party != context.grower and party != context.buyer {
    fail Mistake { line, message: "{party} is neither the grower nor the buyer" }
  }

  if input.accept("delivers") {
    if party != context.grower {
      fail Mistake { line, message: "only the grower, {context.grower}, delivers coffee" }
    }

    (window, delivery) = parse_delivery(edit input, edit context)
    return Piece { name, party, window, kind: :delivery(delivery) }
  }

  if input.accept("fixes") {
    context.scope.fixings.add(name)
    market = parse_market(edit input, edit context)
    premium: PerKg = if input.accept("plus") { input.per_kg() } else { 0 }
    window = parse_right_window(edit input, edit context)
    return Piece { name, party, window, kind: :fixing(Formula { market, premium }) }
  }

  if not input.accept("chooses") { fail input.expected("`delivers`, `fixes` or `chooses`") }
  window = parse_right_window(edit input, edit context)
  Piece { name, party, window, kind: :choice(parse_choice(edit input, edit context)) }
}

fn parse_delivery(edit input: Words, edit context: Context) -> (Window, Delivery) {
  claim if succeeds { context.has_read_window(result.0, old context) }
  claim if succeeds {
    result.1.outstanding == result.1.signed_kg
      and not result.1.is_overdue
      and not result.1.has_been_overdue
  }

  line = input.line()
  signed_kg = input.weight()
  context.total_kg += signed_kg
  if context.total_kg > max_kg {
    fail Mistake { line, message: "the contract's deliveries come to more than a billion kg" }
  }

  input.skip("at")
  rate: Rate = if input.is_name_next() {
    :fixed_by(input.name("a price"))
  } else {
    :stated(input.per_kg())
  }

  if rate is :fixed_by(name) { context.scope.uses.push(PriceUse { name, line }) }
  window = parse_window(edit input, edit context)

  var bonuses = List<Bonus>()
  while input.accept("bonus") {
    per_kg = input.per_kg()
    input.skip("for")
    input.skip("score")
    bonuses.push(Bonus { per_kg, score: input.score() })
  }

  margin = margin_of(signed_kg, context.tolerance)
  (window, Delivery { signed_kg, margin, outstanding: signed_kg, rate, bonuses })
}

fn parse_right_window(edit input: Words, edit context: Context) -> Window {
  window = parse_window(edit input, edit context)
  context.turn_day += 1  // The holder may leave a right open until its last day is over.
  window
}

fn parse_choice(edit input: Words, edit context: Context) -> Choice {
  claim if succeeds { context.has_read_all(result.alternatives, old context) }

  start_day = context.turn_day
  var alternatives = List<Alternative>(), end_day = start_day
  input.skip("either")
  loop {
    invariant context.has_read_all(alternatives, old context) and end_day >= start_day

    line = input.line()
    name = input.name("an alternative's name")
    if alternatives.any(other => other.name == name) {
      fail Mistake { line, message: "two alternatives are named {name}" }
    }

    context.turn_day = start_day
    outer = replace(edit context.scope, Scope {})
    alternatives.push(Alternative { name, terms: parse_braced(edit input, edit context) })
    inner = replace(edit context.scope, outer)
    context.scope.uses += inner.unresolved()
    end_day = max(end_day, context.turn_day)
    if alternatives.size == 1 { input.skip("or") } else if not input.accept("or") { break }
  }

  context.turn_day = end_day
  if not input.accept("otherwise") { return Choice { alternatives, otherwise: none } }
  unknown = input.expected("one of the alternatives")
  default = input.name("one of the alternatives")
  otherwise = alternatives.find_where(each => each.name == default) else fail unknown
  Choice { alternatives, otherwise }
}

fn parse_window(edit input: Words, edit context: Context) -> Window {
  claim if succeeds { context.has_read_window(result, old context) }

  line = input.line()
  first = if input.accept("from") { parse_date(edit input, edit context) } else { context.signed }
  input.skip("by")
  last = parse_date(edit input, edit context)
  if last < first {
    fail Mistake { line, message: "the window closes before it opens" }
  }

  // Otherwise a party could miss a deadline without ever having had its turn.
  if last.day_number() < context.turn_day {
    fail Mistake { line, message: "{last} could pass while this waits for an earlier piece" }
  }

  context.turn_day = last.day_number()
  Window { first, last }
}

fn parse_date(edit input: Words, edit context: Context) -> Date {
  line = input.line()
  date = input.date()
  if date < context.signed {
    fail Mistake { line, message: "{date} is before the contract was signed" }
  }

  context.mentions.dates.push(date)
  date
}

fn parse_market(edit input: Words, edit context: Context) -> Text {
  market = input.name("a market's name")
  context.mentions.markets.add(market)
  market
}
