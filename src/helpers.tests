// What the tests share.
import time { Date }
import ./book { Book }
import ./parser
import ./report
import ./writer

pub const finca_heading =
  "contract finca grower Luz buyer Andes signed 2026-09-01 payment within 10 days\n"

// A contract with Andes, whose heading takes five lines. The terms may begin with a tolerance.
pub fn contract_named(name: Str, terms: Str, grower: Str = "Luz", days_to_pay: Int = 30) -> Text {
  """
    contract {name}
      grower {grower}
      buyer Andes
      signed 2026-09-01
      payment within {days_to_pay} days
      {terms}

    """
}

pub fn loma(terms: Str, days_to_pay: Int = 30) -> Text {
  contract_named("loma", terms, days_to_pay: days_to_pay)
}

pub const loma_with_fixing = loma(
  """
    both base: Luz fixes FNC plus 800 by 2026-10-15
    and first: Luz delivers 500 kg at base by 2026-10-31
    """,
  days_to_pay: 10,
)

pub const stages_of_loma = loma("""
  tolerance 2 percent
  first: Luz delivers 500 kg at 24,000 by 2026-10-31
  then second: Luz delivers 750 kg at 25,000 by 2026-12-10
  """)

pub const stages_from_october = """
  first: Luz delivers 500 kg at 20,000 from 2026-10-01 by 2026-10-31
  then second: Luz delivers 300 kg at 20,000 by 2026-11-30
  """

pub const choice_of_process = """
  process: Luz chooses from 2026-10-01 by 2026-10-15
    either washed \{ wet: Luz delivers 500 kg at 20,000 by 2026-11-30 }
    or natural \{ dry: Luz delivers 400 kg at 20,000 by 2026-12-31 }
  """

pub fn delivery(name: Str, deadline: Str = "2026-10-31") -> Text {
  "{name}: Luz delivers 100 kg at 20,000 by {deadline}"
}

pub fn day(text: Str) -> Date { Date.parse(text) else panic("that's a date") }

// Unfolds one contract between Luz and Andes.
pub fn unfolded(terms: Str, events: Str, today: Str) -> Book {
  book.unfold(parser.parse_contracts(finca_heading + terms), events, day(today))
}

pub fn report_on(contracts: Str, events: Str, today: Str) -> Text {
  report.text(book.unfold(parser.parse_contracts(contracts), events, day(today)))
}

pub fn remainder(state: Book) -> Text {
  writer.lines(state.deals[0].remainder, state.deals[0].contract.signed).join("\n")
}

pub fn reasons(state: Book) -> List<Text> {
  state.set_aside.map(aside => "{aside.line}: {aside.reason}")
}

pub fn story(state: Book) -> List<Text> {
  state.deals[0].history.map(entry => "{entry.date} {entry.sentence()}")
}

// The lines of one section of a report.
pub fn lines_under(title: Str, printed: Str) -> List<Text> {
  body = printed.cut_text("\n{title}\n").1 else panic("the report has this section")
  body.cut_text("\n\n").0.lines().map(line => "{line.trim()}").filter(line => line != "none")
}
