import ./helpers { day, lines_under, loma, report_on, unfolded }
import ./parser

test "the lists cover every contract, earliest first" {
  contracts = parser.parse_contracts("""
    contract finca grower Luz buyer Andes signed 2026-09-01 payment within 10 days
      first: Luz delivers 1,500 kg at 20,000 from 2026-12-01 by 2026-12-31
      then second: Luz delivers 300 kg at 20,000 by 2027-01-31
    contract granja grower Ana buyer Andes signed 2026-09-01 payment within 10 days
      all: Ana delivers 100 kg at 20,000 by 2026-10-31
    """)
  events_text = """
    2026-10-05 granja: Ana delivers 40.5 kg for all
    2026-10-06 finca: Luz delivers 10 kg for first
    2026-12-06 finca: Luz delivers 10 kg for first
    """
  expect text(book.unfold(contracts, events_text, day("2026-11-01"))) == """
    As of 2026-11-01

    To do next
      by 2026-10-15  granja: Andes must pay 810,000 COP for the 40.5 kg of 2026-10-05 (17 days overdue)
      by 2026-10-31  granja: Ana must deliver 59.5 kg for all (1 day overdue)
      by 2026-12-31  finca: Luz must deliver 1,500 kg for first, not before 2026-12-01

    Open options
      none

    Missed deadlines
      2026-10-15  granja: Andes missed the deadline to pay for the 40.5 kg of 2026-10-05, 810,000 COP short
      2026-10-31  granja: Ana missed the deadline for all, 59.5 kg short

    Set aside
      line 2: first doesn't open until 2026-12-01

    Not applied yet: 1 event after 2026-11-01

    Contract finca: Luz sells to Andes
      Coffee: 1,800 kg agreed = 0 kg delivered + 1,800 kg outstanding
      Money: 0 COP billed = 0 COP paid + 0 COP unpaid
      Remainder:
        first: Luz delivers 1,500 kg at 20,000 from 2026-12-01 by 2026-12-31
        then second: Luz delivers 300 kg at 20,000 by 2027-01-31

    Contract granja: Ana sells to Andes
      Coffee: 100 kg agreed = 40.5 kg delivered + 59.5 kg outstanding
      Money: 810,000 COP billed = 0 COP paid + 810,000 COP unpaid
      So far:
        2026-10-05  Ana delivered 40.5 kg for all at 20,000 = 810,000 COP
        2026-10-31  Ana missed the deadline for all, 59.5 kg short
      Remainder:
        all: Ana delivers 59.5 kg at 20,000 by 2026-10-31

    """
}

const cut_short = """
  both c: Andes chooses by 2026-11-15 either x \{ nothing } or y \{ nothing } otherwise x
  and base: Luz fixes FNC by 2026-12-15
  and open: Luz delivers 100 kg at base by 2026-11-30
  and later: Luz delivers 200 kg at base from 2026-11-01 by 2026-11-30
  and begun: Luz delivers 300 kg at base by 2026-11-30
  """

test "the lists allow for an until that's sure to come first" {
  end = each("2026-10-15", "FNC below 20,000")
  events_text = """
    2026-10-01 finca: Luz delivers 1 kg for begun
    2026-10-15 market FNC 19,000
    """
  printed = text(unfolded("\{ {cut_short} } until {end}", events_text, "2026-10-15"))
  expect lines_under("Open options", printed) == [
    "by 2026-10-15  finca: Andes may choose x or y for c, or else it's withdrawn",
    "by 2026-10-15  finca: Luz may fix base at the day's FNC",
  ]
  expect lines_under("To do next", printed) == [
    "by 2026-11-30  finca: Luz must deliver 100 kg for open, called off unless begun by 2026-10-15",
    "by 2026-11-30  finca: Luz must deliver 299 kg for begun",
  ]
}

test "the lists allow for an until whose date is still ahead" {
  contracts_text = loma("""
    \{
      both base: Luz fixes FNC by 2026-12-15
      and first: Luz delivers 500 kg at base by 2026-10-31
      and second: Luz delivers 750 kg at base from 2026-11-01 by 2026-11-30
    }
    until 2026-10-15
    """)
  expect report_on(contracts_text, "", "2026-10-01") == """
    As of 2026-10-01

    To do next
      by 2026-10-31  loma: Luz must deliver 500 kg for first, called off unless begun by 2026-10-15

    Open options
      by 2026-10-15  loma: Luz may fix base at the day's FNC

    Missed deadlines
      none

    Set aside
      none

    Contract loma: Luz sells to Andes
      Coffee: 1,250 kg agreed = 0 kg delivered + 1,250 kg outstanding
      Money: 0 COP billed = 0 COP paid + 0 COP unpaid
      Remainder:
        \{
          both base: Luz fixes FNC by 2026-12-15
          and first: Luz delivers 500 kg at base by 2026-10-31
          and second: Luz delivers 750 kg at base from 2026-11-01 by 2026-11-30
        }
        until 2026-10-15

    """
}

test "a quote from before the signing hides no delivery" {
  contracts_text = loma("""
    first: Luz delivers 500 kg at 24,000 by 2026-10-31
    until FNC above 26,000
    """)
  events_text = """
    2026-08-31 market FNC 27,000
    """
  expect report_on(contracts_text, events_text, "2026-08-31") == """
    As of 2026-08-31

    To do next
      by 2026-10-31  loma: Luz must deliver 500 kg for first, not before 2026-09-01

    Open options
      none

    Missed deadlines
      none

    Set aside
      none

    Contract loma: Luz sells to Andes
      Coffee: 500 kg agreed = 0 kg delivered + 500 kg outstanding
      Money: 0 COP billed = 0 COP paid + 0 COP unpaid
      Remainder:
        first: Luz delivers 500 kg at 24,000 by 2026-10-31
        until FNC above 26,000

    """
}
