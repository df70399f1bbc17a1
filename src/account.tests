import ./book { Book }
import ./helpers { day, reasons, unfolded }
import ./parser
import ./report

fn amounts_in(book: Book) -> List<Int> { book.deals[0].account.bills.map(bill => bill.amount) }

test "a lot earns the best bonus that its score reaches" {
  terms_text = """
    all: Luz delivers 500 kg at 20,000 by 2026-10-31
      bonus 1,500 for score 87
      bonus 600 for score 84.5
    """
  events_text = """
    2026-10-01 finca: Luz delivers 10 kg for all
    2026-10-01 finca: Luz delivers 10 kg for all score 84.49
    2026-10-01 finca: Luz delivers 10 kg for all score 84.5
    2026-10-01 finca: Luz delivers 10 kg for all score 100
    2026-10-01 finca: Luz delivers 10 kg for all score 101
    """
  book = unfolded(terms_text, events_text, "2026-10-01")
  expect amounts_in(book) == [200_000, 200_000, 206_000, 215_000]
  expect reasons(book) == ["5: can't be read: expected a score from 0 to 100, but found `101`"]
  expect report.text(book)
    .contains("Luz delivered 10 kg for all at 20,000 + 1,500 bonus = 215,000 COP")
}

test "a bill is rounded to the nearest peso, and half goes to the grower" {
  events_text = """
    2026-10-01 finca: Luz delivers 0.5 kg for all
    2026-10-01 finca: Luz delivers 0.49 kg for all
    """
  book = unfolded("all: Luz delivers 1 kg at 101 by 2026-10-31", events_text, "2026-10-01")
  expect amounts_in(book) == [51, 49]
}

test "coffee that's delivered before its price is fixed is billed when it is" {
  terms_text = """
    all: Luz delivers 100 kg at base by 2026-10-31
    then base: Luz fixes FNC plus 800 by 2026-11-30
    """
  events_text = """
    2026-10-01 finca: Luz delivers 100 kg for all
    2026-11-05 market FNC 24,000
    2026-11-05 finca: Luz fixes base
    """
  waiting = unfolded(terms_text, events_text, "2026-11-04")
  expect amounts_in(waiting).is_empty()
  expect report.text(waiting).contains("100 kg is waiting for a price")
  expect amounts_in(unfolded(terms_text, events_text, "2026-11-05")) == [2_480_000]

  // The buyer's days to pay begin when the amount is known.
  expect "{unfolded(terms_text, events_text, "2026-12-01").deals[0].account.bills[0].due}"
    == "2026-11-15"
}

test "with no days to pay, a bill that's raised at the end of a day is due on the next" {
  contracts = parser.parse_contracts("""
    contract finca grower Luz buyer Andes signed 2026-09-01 payment within 0 days
      both base: Luz fixes FNC by 2026-10-15
      and all: Luz delivers 30 kg at base by 2026-10-31
    """)
  events_text = """
    2026-10-01 finca: Luz delivers 10 kg for all
    2026-10-15 market FNC 100
    2026-10-16 finca: Luz delivers 20 kg for all
    2026-10-16 finca: Andes pays 3,000
    """
  state = book.unfold(contracts, events_text, day("2026-10-17"))
  expect state.deals[0].account.bills.map(bill => "{bill.due}") == ["2026-10-16", "2026-10-16"]
  expect not report.text(state).contains("missed the deadline")
}

test "the largest contract's bill fits" {
  terms_text = """
    both base: Luz fixes FNC plus 1,000,000,000 by 2026-10-01
    and all: Luz delivers 1,000,000,000 kg at base by 2026-10-31 bonus 1,000,000,000 for score 0
    """
  events_text = """
    2026-10-01 market FNC 1,000,000,000
    2026-10-02 finca: Luz delivers 1,000,000,000 kg for all score 0
    """
  expect amounts_in(unfolded(terms_text, events_text, "2026-10-02")) == [3_000_000_000_000_000_000]
}
