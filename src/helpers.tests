// What the tests share.
import time { Date }
import ./book { Book }
import ./parser
import ./report
import ./writer

pub const heading =
  "contract finca grower Luz buyer Andes signed 2026-09-01 payment within 10 days\n"

pub const loma = """
  contract loma
    grower Luz
    buyer Andes
    signed 2026-09-01
    payment within 10 days

    both base: Luz fixes FNC plus 800 by 2026-10-15
    and first: Luz delivers 500 kg at base by 2026-10-31
  """

pub const stages_of_loma = """
  contract loma
    grower Luz
    buyer Andes
    signed 2026-09-01
    payment within 30 days
    tolerance 2 percent

    first: Luz delivers 500 kg at 24,000 by 2026-10-31
    then second: Luz delivers 750 kg at 25,000 by 2026-12-10
  """

pub fn day(text: Str) -> Date { Date.parse(text) else panic("that's a date") }

// Unfolds one contract between Luz and Andes.
pub fn unfolded(terms: Str, events: Str, today: Str) -> Book {
  book.unfold(parser.parse_contracts(heading + terms), events, day(today))
}

pub fn report_on(contracts: Str, events: Str, today: Str) -> Text {
  report.text(book.unfold(parser.parse_contracts(contracts), events, day(today)))
}

pub fn remainder(state: Book) -> Text {
  writer.lines(state.deals[0].remainder, state.deals[0].contract.signed).join("\n")
}

pub fn reasons(state: Book) -> List<Text> {
  state.set_aside.map(aside => "{aside.line}: {aside.reason}")
}

pub fn story(state: Book) -> List<Text> {
  state.deals[0].history.map(entry => "{entry.date} {entry.sentence()}")
}
