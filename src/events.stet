// Reads the lines of an events file. README.md has the grammar.
import time { Date }
import ./amounts { Weight }
import ./words { Words }

// Something that a party did under a contract.
pub data Event { date: Date, contract: Text, party: Text, action: Action }

pub type Action = deliver(piece: Text, kg: Weight) | choose(piece: Text, alternative: Text)

// Returns none for a line that's blank or only a comment.
pub fn parse_line(line: Str) -> Event? {
  var input = Words(line)
  if input.is_at_end() { return none }
  date = input.date()
  contract = input.name("a contract's name")
  input.skip(":")
  party = input.name("a party's name")
  action = parse_action(edit input)
  if not input.is_at_end() { fail input.expected("the end of the line") }
  Event { date, contract, party, action }
}

fn parse_action(edit input: Words) -> Action {
  if input.accept("delivers") {
    kg = input.weight()
    input.skip("for")
    :deliver(input.name("a delivery's name"), kg)
  } else if input.accept("chooses") {
    alternative = input.name("an alternative's name")
    input.skip("for")
    :choose(input.name("a choice's name"), alternative)
  } else {
    fail input.expected("`delivers` or `chooses`")
  }
}

test "a delivery is read" {
  event = try parse_line("2026-10-05 finca: Luz delivers 12.5 kg for first  # ticket 17")
  expect "{event.date} {event.contract} {event.party}" == "2026-10-05 finca Luz"
  expect event.action == :deliver("first", 12.5)
}

expect parse_line("  # a comment") is none
expect parse_line("2026-10-05 finca: Luz delivers 1 kg for first second") fails words.Mistake { .. }
