// Closing a delivery by agreement.
import ../helpers { choice_of_process, loma, reasons, report_on, unfolded }

test "both parties can close a delivery, even one that's waiting or overdue" {
  contracts_text = loma("""
    tolerance 2 percent
    first: Luz delivers 500 kg at 24,000 by 2026-10-31
    then second: Luz delivers 750 kg at 25,000 by 2026-12-10
    then third: Luz delivers 300 kg at 26,000 by 2026-12-20
    """)
  events_text = """
    2026-08-31 loma: Luz and Andes close first
    2026-10-20 loma: Luz delivers 450 kg for first
    2026-10-22 loma: Luz and Andes close second
    2026-10-23 loma: Luz delivers 100 kg for third
    2026-11-01 loma: Andes closes first
    2026-11-01 loma: Luz and Luz close first
    2026-11-02 loma: Andes and Luz close first
    2026-11-02 loma: Luz delivers 5 kg for first
    2026-11-03 loma: Luz delivers 100 kg for third
    """
  expect report_on(contracts_text, events_text, "2026-11-05") == """
    As of 2026-11-05

    To do next
      by 2026-11-19  loma: Andes must pay 10,800,000 COP for the 450 kg of 2026-10-20
      by 2026-12-03  loma: Andes must pay 2,600,000 COP for the 100 kg of 2026-11-03
      by 2026-12-20  loma: Luz must deliver 200 kg for third

    Open options
      none

    Missed deadlines
      2026-10-31  loma: Luz missed the deadline for first, 50 kg short

    Set aside
      line 1: loma wasn't signed until 2026-09-01
      line 4: third is waiting for an earlier piece
      line 5: closing first needs both Luz and Andes
      line 6: closing first needs both Luz and Andes
      line 8: first is closed: on 2026-11-02, Luz and Andes closed first (50 kg called off)

    Contract loma: Luz sells to Andes
      Coffee: 750 kg agreed = 550 kg delivered + 200 kg outstanding
      Money: 13,400,000 COP billed = 0 COP paid + 13,400,000 COP unpaid
      So far:
        2026-10-20  Luz delivered 450 kg for first at 24,000 = 10,800,000 COP
        2026-10-22  Luz and Andes closed second (750 kg called off)
        2026-10-31  Luz missed the deadline for first, 50 kg short
        2026-11-02  Luz and Andes closed first (50 kg called off)
        2026-11-03  Luz delivered 100 kg for third at 26,000 = 2,600,000 COP
      Remainder:
        third: Luz delivers 200 kg at 26,000 by 2026-12-20

    """
}

test "only an unfinished delivery that's in force can be closed" {
  terms_text = """
    tolerance 2 percent
    both done: Luz delivers 100 kg at 100 by 2026-10-31
    and later: Luz delivers 100 kg at 100 from 2026-12-01 by 2026-12-31
    and {choice_of_process.replace("Luz chooses", "Andes chooses")}
    """
  events_text = """
    2026-08-31 finca: Luz and Ana close nada
    2026-08-31 finca: Luz and Andes close nada
    2026-09-01 finca: Luz and Andes close nada
    2026-09-01 finca: Luz and Andes close wet
    2026-09-01 finca: Luz and Andes close process
    2026-09-01 finca: Luz and Andes close later
    2026-09-01 finca: Luz and Andes close later
    2026-09-02 finca: Luz delivers 98 kg for done
    2026-09-02 finca: Luz and Andes close done
    """
  expect reasons(unfolded(terms_text, events_text, "2026-10-01")) == [
    "1: closing nada needs both Luz and Andes",
    "2: finca wasn't signed until 2026-09-01",
    "3: finca has no piece named nada",
    "4: wet is in an alternative that isn't in force",
    "5: process isn't a delivery",
    "7: later is closed: on 2026-09-01, Luz and Andes closed later (100 kg called off)",
    "9: done is closed: on 2026-09-02, Luz finished delivering done",
  ]
}

test "a piece or a party may be named close" {
  contracts_text = """
    contract close grower and buyer close signed 2026-09-01 payment within 10 days
      close: and delivers 100 kg at 100 by 2026-10-31
    """
  events_text = """
    2026-10-01 close: and delivers 1 kg for close
    2026-10-01 close: close and and close close
    """
  expect report_on(contracts_text, events_text, "2026-10-01")
    .contains("2026-10-01  and and close closed close (99 kg called off)")
}
