// What the tests share.
import time { Date }
import ./book { Book }
import ./parser
import ./writer

pub const heading =
  "contract finca grower Luz buyer Andes signed 2026-09-01 payment within 10 days\n"

pub fn day(text: Str) -> Date { Date.parse(text) else panic("that's a date") }

// Unfolds one contract between Luz and Andes.
pub fn unfolded(terms: Str, events: Str, today: Str) -> Book {
  book.unfold(parser.parse_contracts(heading + terms), events, day(today))
}

pub fn remainder(state: Book) -> Text {
  writer.lines(state.deals[0].remainder, state.deals[0].contract.signed).join("\n")
}

pub fn reasons(state: Book) -> List<Text> {
  state.set_aside.map(aside => "{aside.line}: {aside.reason}")
}

pub fn story(state: Book) -> List<Text> {
  state.deals[0].history.map(entry => "{entry.date} {entry.sentence()}")
}
