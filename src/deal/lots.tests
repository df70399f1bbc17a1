// Taking a lot for one delivery, with or without a margin.
import ../helpers {
  loma, reasons, remainder, report_on, stages_from_october, stages_of_loma, story, unfolded,
}
import ../report

test "a delivery reduces its piece, and a finished piece leaves the remainder" {
  events_text = """
    2026-10-01 finca: Luz delivers 199.5 kg for first
    2026-10-02 finca: Luz delivers 300.5 kg for first
    2026-10-03 finca: Luz delivers 300 kg for second
    """
  expect remainder(unfolded(stages_from_october, events_text, "2026-10-01"))
    .starts_with("first: Luz delivers 300.5 kg")
  expect remainder(unfolded(stages_from_october, events_text, "2026-10-02"))
    == "second: Luz delivers 300 kg at 20,000 by 2026-11-30"
  expect remainder(unfolded(stages_from_october, events_text, "2026-10-03")) == "nothing"
  expect unfolded(stages_from_october, events_text, "2026-10-01").later_events == 2
}

test "a delivery that fits no obligation is set aside with a reason" {
  book = unfolded(
    stages_from_october,
    """
      2026-09-30 finca: Luz delivers 1 kg for first
      2026-10-01 finca: Ana delivers 1 kg for first
      2026-10-01 finca: Luz delivers 500.01 kg for first
      2026-10-01 finca: Luz delivers 1 kg for third
      2026-10-01 granja: Luz delivers 1 kg for first
      2026-10-01 finca: Luz delivers 500 kg for first
      2026-10-01 finca: Luz delivers 1 kg for first
      2026-10-01 finca: Luz delivers 1 lb for second
      """,
    "2026-10-02",
  )
  expect reasons(book) == [
    "1: first doesn't open until 2026-10-01",
    "2: first belongs to Luz, not to Ana",
    "3: only 500 kg of first is outstanding",
    "4: finca has no piece named third",
    "5: there's no contract named granja",
    "7: first is closed: on 2026-10-01, Luz finished delivering first",
    "8: can't be read: expected `kg`, but found `lb`",
  ]
  expect book.deals[0].delivered == 500
}

test "a delivery may be short or over by its margin, and counts at its delivered weight" {
  events_text = """
    2026-10-28 loma: Luz delivers 499.5 kg for first
    2026-11-10 loma: Andes pays 11,988,000
    2026-12-01 loma: Luz delivers 765.01 kg for second
    2026-12-01 loma: Luz delivers 765 kg for second
    """
  expect report_on(stages_of_loma, events_text, "2026-12-15") == """
    As of 2026-12-15

    To do next
      by 2026-12-31  loma: Andes must pay 19,125,000 COP for the 765 kg of 2026-12-01

    Open options
      none

    Missed deadlines
      none

    Set aside
      line 3: only 765 kg more fits in second

    Contract loma: Luz sells to Andes
      Coffee: 1,264.5 kg agreed = 1,264.5 kg delivered + 0 kg outstanding
      Money: 31,113,000 COP billed = 11,988,000 COP paid + 19,125,000 COP unpaid
      Weight first: 499.5 kg delivered against 500 kg signed
      Weight second: 765 kg delivered against 750 kg signed
      So far:
        2026-10-28  Luz delivered 499.5 kg for first at 24,000 = 11,988,000 COP
        2026-10-28  Luz finished delivering first
        2026-11-10  Andes paid 11,988,000 COP
        2026-12-01  Luz delivered 765 kg for second at 25,000 = 19,125,000 COP
        2026-12-01  Luz finished delivering second
      Remainder:
        nothing

    """
}

test "a delivery that finishes late takes further lots only on that day" {
  events_text = """
    2026-10-28 loma: Luz delivers 489.99 kg for first
    2026-11-01 loma: Luz delivers 100 kg for second
    2026-11-02 loma: Luz delivers 20.02 kg for first
    2026-11-03 loma: Luz delivers 0.01 kg for first
    2026-11-03 loma: Luz delivers 4 kg for first
    2026-11-04 loma: Luz delivers 1 kg for first
    """
  expect report_on(stages_of_loma, events_text, "2026-11-05") == """
    As of 2026-11-05

    To do next
      by 2026-11-27  loma: Andes must pay 11,759,760 COP for the 489.99 kg of 2026-10-28
      by 2026-12-03  loma: Andes must pay 240 COP for the 0.01 kg of 2026-11-03
      by 2026-12-03  loma: Andes must pay 96,000 COP for the 4 kg of 2026-11-03
      by 2026-12-10  loma: Luz must deliver 750 kg for second

    Open options
      none

    Missed deadlines
      2026-10-31  loma: Luz missed the deadline for first, 10.01 kg short

    Set aside
      line 2: second is waiting for an earlier piece
      line 3: only 20.01 kg more fits in first
      line 6: first is closed: on 2026-11-03, Luz finished delivering first

    Contract loma: Luz sells to Andes
      Coffee: 1,244 kg agreed = 494 kg delivered + 750 kg outstanding
      Money: 11,856,000 COP billed = 0 COP paid + 11,856,000 COP unpaid
      Weight first: 494 kg delivered against 500 kg signed
      So far:
        2026-10-28  Luz delivered 489.99 kg for first at 24,000 = 11,759,760 COP
        2026-10-31  Luz missed the deadline for first, 10.01 kg short
        2026-11-03  Luz delivered 0.01 kg for first at 24,000 = 240 COP
        2026-11-03  Luz delivered 4 kg for first at 24,000 = 96,000 COP
        2026-11-03  Luz finished delivering first
      Remainder:
        second: Luz delivers 750 kg at 25,000 by 2026-12-10

    """
}

test "a finished delivery takes the grower's lots up to its ceiling, through its deadline" {
  contracts_text = loma("""
    tolerance 2.5 percent
    first: Luz delivers 125.5 kg at 24,000 by 2026-10-31
    """)
  events_text = """
    2026-10-20 loma: Luz delivers 122.37 kg for first
    2026-10-21 loma: Andes delivers 1 kg for first
    2026-10-30 loma: Luz delivers 6.27 kg for first
    2026-10-31 loma: Luz delivers 6.26 kg for first
    """
  expect report_on(contracts_text, events_text, "2026-11-05") == """
    As of 2026-11-05

    To do next
      by 2026-11-19  loma: Andes must pay 2,936,880 COP for the 122.37 kg of 2026-10-20
      by 2026-11-30  loma: Andes must pay 150,240 COP for the 6.26 kg of 2026-10-31

    Open options
      none

    Missed deadlines
      none

    Set aside
      line 2: first is closed: on 2026-10-20, Luz finished delivering first
      line 3: first is closed: on 2026-10-20, Luz finished delivering first

    Contract loma: Luz sells to Andes
      Coffee: 128.63 kg agreed = 128.63 kg delivered + 0 kg outstanding
      Money: 3,087,120 COP billed = 0 COP paid + 3,087,120 COP unpaid
      Weight first: 128.63 kg delivered against 125.5 kg signed
      So far:
        2026-10-20  Luz delivered 122.37 kg for first at 24,000 = 2,936,880 COP
        2026-10-20  Luz finished delivering first
        2026-10-31  Luz delivered 6.26 kg for first at 24,000 = 150,240 COP
      Remainder:
        nothing

    """
}

const loose = "tolerance 2 percent"

test "a margin that rounds down to nothing gives the usual reason" {
  events_text = "2026-10-01 finca: Luz delivers 0.5 kg for all"
  book =
    unfolded("{loose} all: Luz delivers 0.49 kg at 100 by 2026-10-31", events_text, "2026-10-01")
  expect reasons(book) == ["1: only 0.49 kg of all is outstanding"]
}

test "a further lot has its delivery's price and bonus, even after an until" {
  terms_text = """
    {loose} \{
      both base: Luz fixes FNC by 2026-10-31
      and all: Luz delivers 100 kg at base by 2026-10-31 bonus 5 for score 84
    } until 2026-10-10
    """
  events_text = """
    2026-10-01 finca: Luz delivers 98 kg for all
    2026-10-11 finca: Luz delivers 2 kg for all score 84
    2026-10-12 market FNC 100
    """
  book = unfolded(terms_text, events_text, "2026-11-01")
  expect book.deals[0].account.bills.map(bill => bill.amount) == [9800, 210]
  expect story(book).count(line => line.contains("finished")) == 1
  expect remainder(book) == "nothing" and not report.text(book).contains("Weight")
}

test "the largest contract's bills fit with the largest margin" {
  terms_text = """
    tolerance 20 percent
    both base: Luz fixes FNC plus 1,000,000,000 by 2026-10-01
    and all: Luz delivers 1,000,000,000 kg at base by 2026-10-31 bonus 1,000,000,000 for score 0
    """
  events_text = """
    2026-10-01 market FNC 1,000,000,000
    2026-10-02 finca: Luz delivers 1,000,000,000 kg for all score 0
    2026-10-02 finca: Luz delivers 200,000,000 kg for all score 0
    """
  printed = report.text(unfolded(terms_text, events_text, "2026-10-02"))
  expect printed.contains("Money: 3,600,000,000,000,000,000 COP billed")
  expect printed.contains("Weight all: 1,200,000,000 kg delivered against 1,000,000,000 kg signed")
}
