import ./book { Book }
import ./helpers { reasons, remainder, story, unfolded }
import ./report

const right = "base: Luz fixes FNC plus 800 from 2026-10-01 by 2026-10-15"

fn price_in(book: Book) -> Int? { try book.deals[0].prices.by_name.get("base")?.per_kg() }

test "the holder fixes the price at that day's quote, and it never changes" {
  events_text = """
    2026-10-05 market FNC 23,000
    2026-10-06 finca: Luz fixes base
    2026-10-06 market FNC 24,000
    2026-10-06 market FNC 99,000
    2026-10-07 market FNC 30,000
    2026-10-07 finca: Luz fixes base
    2026-10-15 market FNC 20,000
    """
  expect price_in(unfolded(right, events_text, "2026-10-05")) is none
  expect price_in(unfolded(right, events_text, "2026-10-06")) == 24_800
  book = unfolded(right, events_text, "2026-12-31")
  expect price_in(book) == 24_800
  expect remainder(book) == "nothing"
  expect reasons(book) == [
    "4: FNC already has a quote for 2026-10-06",
    "6: base is closed: on 2026-10-06, Luz fixed base",
  ]
  expect report.text(book).contains("Price base: 24,800 COP/kg, from FNC 24,000 on 2026-10-06")
}

test "a fixing that's set aside leaves the right open" {
  events_text = """
    2026-09-30 market FNC 24,000
    2026-09-30 finca: Luz fixes base
    2026-10-01 market FNC 24,000
    2026-10-01 finca: Andes fixes base
    2026-10-02 market FCN 24,000
    2026-10-02 finca: Luz fixes base
    """
  book = unfolded(right, events_text, "2026-10-03")
  expect reasons(book) == [
    "2: base doesn't open until 2026-10-01",
    "4: base belongs to Luz, not to Andes",
    "5: no contract follows a market named FCN",
    "6: FNC has no quote for 2026-10-02",
  ]
  expect remainder(book) == right
  expect report.text(book).contains("Luz may fix base at the day's FNC plus 800")
}

test "an unused right fixes the price at its last day's quote" {
  events_text = "2026-10-15 market FNC 24,000\n2026-10-16 market FNC 30,000"
  expect price_in(unfolded(right, events_text, "2026-10-15")) is none
  book = unfolded(right, events_text, "2026-10-16")
  expect price_in(book) == 24_800
  expect story(book) == ["2026-10-15 Luz let base lapse"]
}

test "if the last day has no quote, the price waits for the next one" {
  events_text = """
    2026-10-14 market FNC 10,000
    2026-10-18 market FNC 24,000
    2026-10-19 market FNC 30,000
    """
  waiting = unfolded(right, events_text, "2026-10-17")
  expect report.text(waiting).contains("Price base: will be fixed at the next FNC plus 800")
  expect price_in(unfolded(right, events_text, each("2026-10-18", "2026-10-20"))) == 24_800
}
