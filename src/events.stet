// Reads the lines of an events file. README.md has the grammar.
import time { Date }
import ./amounts { PerKg, Score, Weight }
import ./words { Words }

pub type Line = blank | quote(Quote) | event(Event)

pub data Quote { date: Date, market: Text, price: PerKg }

// Something that a party did under a contract, and the number of the line that says so.
pub data Event { line: Int, date: Date, contract: Text, party: Text, action: Action }

pub type Action =
  | deliver(pieces: Names, kg: Weight, score: Score?)
  | choose(piece: Text, alternative: Text)
  | fix(piece: Text)
  | pay(pesos: Int)
  | close(piece: Text, other_party: Text?)
  | extend(piece: Text, other_party: Text?, new_day: Date)

// The deliveries that a lot is offered to, in order.
pub type Names = List<Text> where it.size > 0

pub fn Line.date(self) -> Date? {
  match self {
    :blank => none
    :quote(quote) => quote.date
    :event(event) => event.date
  }
}

// The deadline that the event asks for, if it's an extension.
pub fn Event.new_day(self) -> Date? {
  if @action is :extend(_, _, new_day) { new_day } else { none }
}

pub fn parse_line(text: Str, number: Int = 1) -> Line {
  claim if succeeds and result is :event(event) { event.line == number }

  var input = Words(text)
  if input.is_at_end() { return :blank }
  date = input.date()
  line: Line = if not input.is_next(":", ahead: 1) and input.accept("market") {
    :quote(Quote { date, market: input.name("a market's name"), price: input.per_kg() })
  } else {
    contract = input.name("a contract's name, or `market`")
    input.skip(":")
    party = input.name("a party's name")
    :event(Event { line: number, date, contract, party, action: parse_action(edit input) })
  }

  if not input.is_at_end() { fail input.expected("the end of the line") }
  line
}

fn parse_action(edit input: Words) -> Action {
  if input.accept("delivers") {
    kg = input.weight()
    input.skip("for")
    var pieces: List<Text> = [input.name("a delivery's name")]
    while input.accept("then") { pieces.push(input.name("a delivery's name")) }
    :deliver(pieces, kg, if input.accept("score") { input.score() } else { none })
  } else if input.accept("chooses") {
    alternative = input.name("an alternative's name")
    input.skip("for")
    :choose(input.name("a choice's name"), alternative)
  } else if input.accept("fixes") {
    :fix(input.name("a price's name"))
  } else if input.accept("pays") {
    :pay(input.pesos())
  } else if input.accept("and") {
    other_party = input.name("a party's name")
    if input.accept("extend") { return parse_extension(edit input, other_party) }
    if not input.accept("close") { fail input.expected("`close` or `extend`") }
    :close(input.name("a delivery's name"), other_party)
  } else if input.accept("closes") {
    :close(input.name("a delivery's name"), none)  // This is read only to be refused with a reason.
  } else if input.accept("extends") {
    parse_extension(edit input, none)  // So is this.
  } else {
    fail input.expected("`delivers`, `chooses`, `fixes`, `pays`, `closes` or `extends`")
  }
}

fn parse_extension(edit input: Words, take other_party: Text?) -> Action {
  piece = input.name("a piece's name")
  input.skip("to")
  :extend(piece, other_party, input.date())
}

test "a delivery is read" {
  line = parse_line("2026-10-05 finca: Luz delivers 12.5 kg for first score 86  # ticket 17")
  :event(event) = line else panic("that's an event")
  expect "{event.date} {event.contract} {event.party}" == "2026-10-05 finca Luz"
  expect event.action == :deliver(["first"], 12.5, 86)
}

test "a lot may name several deliveries, whatever they're called" {
  line = parse_line("2026-10-05 finca: Luz delivers 1 kg for then then score then b score 86")
  expect line is :event(event) and event.action == :deliver(["then", "score", "b"], 1, 86)
  expect parse_line("2026-10-05 finca: Luz delivers 1 kg for a then") fails words.Mistake { .. }
}

expect parse_line("  # a comment") is :blank
expect parse_line("2026-10-05 market FNC 24,000") is :quote(Quote { price: 24_000, .. })
expect parse_line("2026-10-05 market: Luz fixes base") is :event(_)
expect parse_line("2026-10-05 finca: Luz delivers 1 kg for first second") fails words.Mistake { .. }
expect parse_line("2026-10-05 finca: Luz and Andes pay 1") fails words.Mistake { .. }
expect parse_line("2026-10-05 finca: Luz and Andes extend first") fails words.Mistake { .. }
