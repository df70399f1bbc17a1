import ../helpers { loma, report_on }

test "a piece's party, window and turn are checked before its kind" {
  contracts_text = loma("""
    first: Luz delivers 500 kg at 24,000 by 2026-10-31
    then base: Luz fixes FNC from 2026-10-10 by 2026-11-15
    """)
  events_text = """
    2026-10-09 loma: Andes delivers 5 kg for base
    2026-10-09 loma: Luz delivers 5 kg for base
    2026-10-10 loma: Luz delivers 5 kg for base
    2026-10-10 loma: Luz delivers 505 kg for first then base
    2026-10-10 loma: Luz fixes first
    2026-10-10 loma: Luz chooses washed for first
    2026-10-10 cima: Luz fixes base
    2026-10-10 market FCN 24,000
    """
  expect report_on(contracts_text, events_text, "2026-10-11") == """
    As of 2026-10-11

    To do next
      by 2026-10-31  loma: Luz must deliver 500 kg for first

    Open options
      none

    Missed deadlines
      none

    Set aside
      line 1: base belongs to Luz, not to Andes
      line 2: base doesn't open until 2026-10-10
      line 3: base is waiting for an earlier piece
      line 4: base isn't a delivery
      line 5: first isn't a price
      line 6: first isn't a choice
      line 7: there's no contract named cima
      line 8: no contract follows a market named FCN

    Contract loma: Luz sells to Andes
      Coffee: 500 kg agreed = 0 kg delivered + 500 kg outstanding
      Money: 0 COP billed = 0 COP paid + 0 COP unpaid
      Remainder:
        first: Luz delivers 500 kg at 24,000 by 2026-10-31
        then base: Luz fixes FNC from 2026-10-10 by 2026-11-15

    """
}
