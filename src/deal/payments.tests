import ../helpers { loma, reasons, report_on, unfolded }
import ../report

const two_lots = """
  2026-10-01 finca: Luz delivers 10 kg for all
  2026-10-05 finca: Luz delivers 20 kg for all

  """

const thirty_kg = "all: Luz delivers 30 kg at 100 by 2026-10-31"

test "a payment goes to the oldest bills, and a late one doesn't erase the miss" {
  events_text = two_lots + """
    2026-10-11 finca: Andes pays 600
    2026-10-12 finca: Andes pays 900
    """
  expect not report.text(unfolded(thirty_kg, events_text, "2026-10-11")).contains("missed")
  text = report.text(unfolded(thirty_kg, events_text, "2026-10-12"))
  expect text.contains(
    "Andes missed the deadline to pay for the 10 kg of 2026-10-01, 400 COP short"
  )
  expect text.contains("To do next\n  by 2026-10-15  finca: Andes must pay 1,500 COP for the 20 kg")
  expect text.contains("Money: 3,000 COP billed = 1,500 COP paid + 1,500 COP unpaid")
}

test "a payment that isn't owed is set aside" {
  events_text = two_lots + """
    2026-09-30 finca: Andes pays 1
    2026-10-05 finca: Luz pays 1
    2026-10-05 finca: Andes pays 9,223,372,036,854,775,807
    2026-10-05 finca: Andes pays 3,000
    """
  expect reasons(unfolded(thirty_kg, events_text, "2026-10-12")) == [
    "3: only 0 COP is billed and unpaid",
    "4: the buyer is Andes, not Luz",
    "5: only 3,000 COP is billed and unpaid",
  ]
}

test "an advance is set aside, and the buyer is named for what he paid late" {
  contracts_text = loma("first: Luz delivers 500 kg at 24,001 by 2026-10-31", days_to_pay: 10)
  events_text = """
    2026-09-30 loma: Andes pays 1,000,000
    2026-10-01 loma: Luz delivers 100.5 kg for first
    2026-10-05 loma: Luz delivers 100 kg for first
    2026-10-11 loma: Luz pays 2,000,000
    2026-10-11 loma: Andes pays 2,000,000
    2026-10-12 loma: Andes pays 1,000,000
    """
  expect report_on(contracts_text, events_text, "2026-10-15") == """
    As of 2026-10-15

    To do next
      by 2026-10-15  loma: Andes must pay 1,812,201 COP for the 100 kg of 2026-10-05
      by 2026-10-31  loma: Luz must deliver 299.5 kg for first

    Open options
      none

    Missed deadlines
      2026-10-11  loma: Andes missed the deadline to pay for the 100.5 kg of 2026-10-01, 412,101 COP short

    Set aside
      line 1: only 0 COP is billed and unpaid
      line 4: the buyer is Andes, not Luz

    Contract loma: Luz sells to Andes
      Coffee: 500 kg agreed = 200.5 kg delivered + 299.5 kg outstanding
      Money: 4,812,201 COP billed = 3,000,000 COP paid + 1,812,201 COP unpaid
      So far:
        2026-10-01  Luz delivered 100.5 kg for first at 24,001 = 2,412,101 COP
        2026-10-05  Luz delivered 100 kg for first at 24,001 = 2,400,100 COP
        2026-10-11  Andes paid 2,000,000 COP
        2026-10-12  Andes paid 1,000,000 COP
      Remainder:
        first: Luz delivers 299.5 kg at 24,001 by 2026-10-31

    """
}
