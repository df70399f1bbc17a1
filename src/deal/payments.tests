import ../helpers { reasons, unfolded }
import ../report

const two_lots = """
  2026-10-01 finca: Luz delivers 10 kg for all
  2026-10-05 finca: Luz delivers 20 kg for all

  """

const thirty_kg = "all: Luz delivers 30 kg at 100 by 2026-10-31"

test "a payment goes to the oldest bills, and a late one doesn't erase the miss" {
  events_text = two_lots + """
    2026-10-11 finca: Andes pays 600
    2026-10-12 finca: Andes pays 900
    """
  expect not report.text(unfolded(thirty_kg, events_text, "2026-10-11")).contains("missed")
  text = report.text(unfolded(thirty_kg, events_text, "2026-10-12"))
  expect text.contains(
    "Andes missed the deadline to pay for the 10 kg of 2026-10-01, 400 COP short"
  )
  expect text.contains("To do next\n  by 2026-10-15  finca: Andes must pay 1,500 COP for the 20 kg")
  expect text.contains("Money: 3,000 COP billed = 1,500 COP paid + 1,500 COP unpaid")
}

test "a payment that isn't owed is set aside" {
  events_text = two_lots + """
    2026-09-30 finca: Andes pays 1
    2026-10-05 finca: Luz pays 1
    2026-10-05 finca: Andes pays 9,223,372,036,854,775,807
    2026-10-05 finca: Andes pays 3,000
    """
  expect reasons(unfolded(thirty_kg, events_text, "2026-10-12")) == [
    "3: only 0 COP is billed and unpaid",
    "4: the buyer is Andes, not Luz",
    "5: only 3,000 COP is billed and unpaid",
  ]
}
