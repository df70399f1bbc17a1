import ./book { Book }
import ./helpers { loma, loma_with_fixing, reasons, remainder, report_on, story, unfolded }
import ./report

const right = "base: Luz fixes FNC plus 800 from 2026-10-01 by 2026-10-15"

fn price_in(book: Book) -> Int? { try book.deals[0].prices.by_name.get("base")?.per_kg() }

test "the holder fixes the price at that day's quote, and it never changes" {
  events_text = """
    2026-10-05 market FNC 23,000
    2026-10-06 finca: Luz fixes base
    2026-10-06 market FNC 24,000
    2026-10-06 market FNC 99,000
    2026-10-07 market FNC 30,000
    2026-10-07 finca: Luz fixes base
    2026-10-15 market FNC 20,000
    """
  expect price_in(unfolded(right, events_text, "2026-10-05")) is none
  expect price_in(unfolded(right, events_text, "2026-10-06")) == 24_800
  book = unfolded(right, events_text, "2026-12-31")
  expect price_in(book) == 24_800
  expect remainder(book) == "nothing"
  expect reasons(book) == [
    "4: FNC already has a quote for 2026-10-06",
    "6: base is closed: on 2026-10-06, Luz fixed base",
  ]
  expect report.text(book).contains("Price base: 24,800 COP/kg, from FNC 24,000 on 2026-10-06")
}

test "a fixing that's set aside leaves the right open" {
  events_text = """
    2026-09-30 market FNC 24,000
    2026-09-30 finca: Luz fixes base
    2026-10-01 market FNC 24,000
    2026-10-01 finca: Andes fixes base
    2026-10-02 market FCN 24,000
    """
  book = unfolded(right, events_text, "2026-10-03")
  expect reasons(book) == [
    "2: base doesn't open until 2026-10-01",
    "4: base belongs to Luz, not to Andes",
    "5: no contract follows a market named FCN",
  ]
  expect remainder(book) == right
  expect report.text(book).contains("Luz may fix base at the day's FNC plus 800")
}

test "an unused right fixes the price at its last day's quote" {
  events_text = "2026-10-15 market FNC 24,000\n2026-10-16 market FNC 30,000"
  expect price_in(unfolded(right, events_text, "2026-10-15")) is none
  book = unfolded(right, events_text, "2026-10-16")
  expect price_in(book) == 24_800
  expect story(book) == ["2026-10-15 Luz let base lapse"]
}

test "if the last day has no quote, the price waits for the next one" {
  events_text = """
    2026-10-14 market FNC 10,000
    2026-10-18 market FNC 24,000
    2026-10-19 market FNC 30,000
    """
  waiting = unfolded(right, events_text, "2026-10-17")
  expect report.text(waiting).contains("Price base: will be fixed at the next FNC plus 800")
  expect price_in(unfolded(right, events_text, each("2026-10-18", "2026-10-20"))) == 24_800
}

test "a holder who fixes on a last day with no quote isn't blamed" {
  events_text = """
    2026-10-06 loma: Luz delivers 500 kg for first
    2026-10-14 market FNC 24,000
    2026-10-15 loma: Luz fixes base
    """
  expect report_on(loma_with_fixing, events_text, "2026-10-17") == """
    As of 2026-10-17

    To do next
      none

    Open options
      none

    Missed deadlines
      none

    Set aside
      none

    Contract loma: Luz sells to Andes
      Coffee: 500 kg agreed = 500 kg delivered + 0 kg outstanding
      Money: 0 COP billed = 0 COP paid + 0 COP unpaid, and 500 kg is waiting for a price
      Price base: will be fixed at the next FNC plus 800
      So far:
        2026-10-06  Luz delivered 500 kg for first at a price to be fixed
        2026-10-06  Luz finished delivering first
        2026-10-15  Luz fixed base
      Remainder:
        nothing

    """
}

test "a fixing on a day with no quote uses up the right, and takes the next quote" {
  contracts_text = loma(
    """
      base: Luz fixes FNC plus 800 by 2026-10-15
      then first: Luz delivers 500 kg at base by 2026-10-31
      """,
    days_to_pay: 10,
  )
  events_text = """
    2026-10-02 market FNC 25,000
    2026-10-03 loma: Luz fixes base
    2026-10-04 loma: Luz delivers 200 kg for first
    2026-10-05 market FNC 24,600
    2026-10-06 market FNC 26,000
    2026-10-06 loma: Luz fixes base
    """
  expect report_on(contracts_text, events_text, "2026-10-07") == """
    As of 2026-10-07

    To do next
      by 2026-10-15  loma: Andes must pay 5,080,000 COP for the 200 kg of 2026-10-04
      by 2026-10-31  loma: Luz must deliver 300 kg for first

    Open options
      none

    Missed deadlines
      none

    Set aside
      line 6: base is closed: on 2026-10-03, Luz fixed base

    Contract loma: Luz sells to Andes
      Coffee: 500 kg agreed = 200 kg delivered + 300 kg outstanding
      Money: 5,080,000 COP billed = 0 COP paid + 5,080,000 COP unpaid
      Price base: 25,400 COP/kg, from FNC 24,600 on 2026-10-05
      So far:
        2026-10-03  Luz fixed base
        2026-10-04  Luz delivered 200 kg for first at 25,400 = 5,080,000 COP
      Remainder:
        first: Luz delivers 300 kg at base by 2026-10-31

    """
}
