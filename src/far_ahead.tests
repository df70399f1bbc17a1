// Lines that are dated far ahead of the report's day, as when a year is mistyped.
import ./helpers { contract_named, loma, report_on }

test "a mistyped year in one contract doesn't change another's price" {
  stated = "first: Luz delivers 500 kg at 24,000 by 2026-10-31 until FNC above 26,000"
  floating = """
    both base: Ana fixes FNC by 2026-10-15
    and first: Ana delivers 500 kg at base by 2026-10-31
    """
  contracts_text = loma(stated) + contract_named("cima", floating, grower: "Ana")
  events_text = """
    2027-10-01 loma: Luz delivers 100 kg for first
    2026-10-05 market FNC 27,000
    2026-10-05 cima: Ana fixes base
    2026-10-06 market FNC 25,000
    """
  expect report_on(contracts_text, events_text, "2026-10-07") == """
    As of 2026-10-07

    To do next
      by 2026-10-31  cima: Ana must deliver 500 kg for first

    Open options
      none

    Missed deadlines
      none

    Set aside
      none

    Not applied yet: 1 event after 2026-10-07 (line 1 is dated 2027-10-01)

    Contract loma: Luz sells to Andes
      Coffee: 0 kg agreed = 0 kg delivered + 0 kg outstanding
      Money: 0 COP billed = 0 COP paid + 0 COP unpaid
      So far:
        2026-10-05  first ended, as it ran only until FNC above 26,000 (500 kg called off)
      Remainder:
        nothing

    Contract cima: Ana sells to Andes
      Coffee: 500 kg agreed = 0 kg delivered + 500 kg outstanding
      Money: 0 COP billed = 0 COP paid + 0 COP unpaid
      Price base: 27,000 COP/kg, from FNC 27,000 on 2026-10-05
      So far:
        2026-10-05  Ana fixed base
      Remainder:
        first: Ana delivers 500 kg at base by 2026-10-31

    """
}

test "a line has its say up to 180 days ahead, and the first one beyond that is named" {
  contracts_text = loma("first: Luz delivers 500 kg at 24,000 by 2026-10-31")
    + contract_named("cima", "first: Ana delivers 500 kg at 24,000 by 2026-10-31", grower: "Ana")
  events_text = """
    2027-04-05 loma: Luz delivers 100 kg for first
    2027-04-06 cima: Ana delivers 100 kg for first
    2062-10-01 cima: Ana delivers 100 kg for first
    2026-10-05 loma: Luz delivers 500 kg for first
    2026-10-05 cima: Ana delivers 500 kg for first
    """
  expect report_on(contracts_text, events_text, "2026-10-07") == """
    As of 2026-10-07

    To do next
      by 2026-10-31  loma: Luz must deliver 500 kg for first
      by 2026-11-04  cima: Andes must pay 12,000,000 COP for the 500 kg of 2026-10-05

    Open options
      none

    Missed deadlines
      none

    Set aside
      line 4: entered too late: it would undo line 1

    Not applied yet: 3 events after 2026-10-07 (line 2 is dated 2027-04-06)

    Contract loma: Luz sells to Andes
      Coffee: 500 kg agreed = 0 kg delivered + 500 kg outstanding
      Money: 0 COP billed = 0 COP paid + 0 COP unpaid
      Remainder:
        first: Luz delivers 500 kg at 24,000 by 2026-10-31

    Contract cima: Ana sells to Andes
      Coffee: 500 kg agreed = 500 kg delivered + 0 kg outstanding
      Money: 12,000,000 COP billed = 0 COP paid + 12,000,000 COP unpaid
      So far:
        2026-10-05  Ana delivered 500 kg for first at 24,000 = 12,000,000 COP
        2026-10-05  Ana finished delivering first
      Remainder:
        nothing

    """
}
