import ./helpers { loma, reasons, remainder, report_on, story, unfolded }
import ./report

const process = """
  process: Luz chooses from 2026-10-01 by 2026-10-15
    either washed \{ wet: Luz delivers 500 kg at 20,000 by 2026-11-30 }
    or natural \{ dry: Luz delivers 400 kg at 20,000 by 2026-12-31 }
  """

test "a choice becomes the chosen alternative, on any day of its window" {
  date = each("2026-10-01", "2026-10-15")
  book = unfolded(process, "{date} finca: Luz chooses natural for process", "2026-10-20")
  expect remainder(book) == "dry: Luz delivers 400 kg at 20,000 by 2026-12-31"
  expect story(book) == ["{date} Luz chose natural for process (400 kg more agreed)"]
  expect book.deals[0].agreed_kg() == 400
}

test "only the holder chooses, once, within the window" {
  events_text = """
    2026-09-30 finca: Luz chooses washed for process
    2026-10-01 finca: Andes chooses washed for process
    2026-10-01 finca: Luz chooses honey for process
    2026-10-01 finca: Luz delivers 1 kg for process
    2026-10-02 finca: Luz chooses natural for process
    2026-10-02 finca: Luz chooses washed for process
    2026-10-03 finca: Luz delivers 1 kg for wet
    2026-10-03 finca: Luz chooses washed for dry
    """
  expect reasons(unfolded(process, events_text, "2026-10-20")) == [
    "1: process doesn't open until 2026-10-01",
    "2: process belongs to Luz, not to Andes",
    "3: process offers washed or natural, but not honey",
    "4: process isn't a delivery",
    "6: process is closed: on 2026-10-02, Luz chose natural for process (400 kg more agreed)",
    "7: wet is in an alternative that isn't in force",
    "8: dry isn't a choice",
  ]
}

test "an unused choice lapses, or falls to its default" {
  late = "2026-10-16 finca: Luz chooses natural for process"
  lapsed = unfolded(process, late, "2026-10-16")
  expect remainder(lapsed) == "nothing"
  expect reasons(lapsed) == ["1: process is closed: on 2026-10-15, Luz let process lapse"]
  expect story(unfolded("{process} otherwise washed", late, "2026-12-01")) == [
    "2026-10-15 Luz let process lapse, so washed applies (500 kg more agreed)",
    "2026-11-30 Luz missed the deadline for wet, 500 kg short",
  ]
}

test "an option is listed only while it's open" {
  listed = "2026-10-15  finca: Luz may choose washed or natural for process, or else it lapses"
  expect report.text(unfolded(process, "", each("2026-10-01", "2026-10-15"))).contains(listed)
  expect not report.text(unfolded(process, "", each("2026-09-30", "2026-10-16"))).contains(listed)
}

test "a holder who never had a turn isn't blamed" {
  book =
    unfolded("sample: Luz delivers 1 kg at 20,000 by 2026-09-15 then {process}", "", "2026-10-16")
  expect story(book)[1] == "2026-10-15 process closed before Luz had a turn"
  expect not book.deals[0].history[1].is_missed_deadline()
}

test "both parties can close a delivery, even one that's waiting or overdue" {
  contracts_text = loma("""
    tolerance 2 percent
    first: Luz delivers 500 kg at 24,000 by 2026-10-31
    then second: Luz delivers 750 kg at 25,000 by 2026-12-10
    then third: Luz delivers 300 kg at 26,000 by 2026-12-20
    """)
  events_text = """
    2026-08-31 loma: Luz and Andes close first
    2026-10-20 loma: Luz delivers 450 kg for first
    2026-10-22 loma: Luz and Andes close second
    2026-10-23 loma: Luz delivers 100 kg for third
    2026-11-01 loma: Andes closes first
    2026-11-01 loma: Luz and Luz close first
    2026-11-02 loma: Andes and Luz close first
    2026-11-02 loma: Luz delivers 5 kg for first
    2026-11-03 loma: Luz delivers 100 kg for third
    """
  expect report_on(contracts_text, events_text, "2026-11-05") == """
    As of 2026-11-05

    To do next
      by 2026-11-19  loma: Andes must pay 10,800,000 COP for the 450 kg of 2026-10-20
      by 2026-12-03  loma: Andes must pay 2,600,000 COP for the 100 kg of 2026-11-03
      by 2026-12-20  loma: Luz must deliver 200 kg for third

    Open options
      none

    Missed deadlines
      2026-10-31  loma: Luz missed the deadline for first, 50 kg short

    Set aside
      line 1: loma wasn't signed until 2026-09-01
      line 4: third is waiting for an earlier piece
      line 5: closing first needs both Luz and Andes
      line 6: closing first needs both Luz and Andes
      line 8: first is closed: on 2026-11-02, Luz and Andes closed first (50 kg called off)

    Contract loma: Luz sells to Andes
      Coffee: 750 kg agreed = 550 kg delivered + 200 kg outstanding
      Money: 13,400,000 COP billed = 0 COP paid + 13,400,000 COP unpaid
      So far:
        2026-10-20  Luz delivered 450 kg for first at 24,000 = 10,800,000 COP
        2026-10-22  Luz and Andes closed second (750 kg called off)
        2026-10-31  Luz missed the deadline for first, 50 kg short
        2026-11-02  Luz and Andes closed first (50 kg called off)
        2026-11-03  Luz delivered 100 kg for third at 26,000 = 2,600,000 COP
      Remainder:
        third: Luz delivers 200 kg at 26,000 by 2026-12-20

    """
}

test "only an unfinished delivery that's in force can be closed" {
  terms_text = """
    tolerance 2 percent
    both done: Luz delivers 100 kg at 100 by 2026-10-31
    and later: Luz delivers 100 kg at 100 from 2026-12-01 by 2026-12-31
    and {process.replace("Luz chooses", "Andes chooses")}
    """
  events_text = """
    2026-08-31 finca: Luz and Ana close nada
    2026-08-31 finca: Luz and Andes close nada
    2026-09-01 finca: Luz and Andes close nada
    2026-09-01 finca: Luz and Andes close wet
    2026-09-01 finca: Luz and Andes close process
    2026-09-01 finca: Luz and Andes close later
    2026-09-01 finca: Luz and Andes close later
    2026-09-02 finca: Luz delivers 98 kg for done
    2026-09-02 finca: Luz and Andes close done
    """
  expect reasons(unfolded(terms_text, events_text, "2026-10-01")) == [
    "1: closing nada needs both Luz and Andes",
    "2: finca wasn't signed until 2026-09-01",
    "3: finca has no piece named nada",
    "4: wet is in an alternative that isn't in force",
    "5: process isn't a delivery",
    "7: later is closed: on 2026-09-01, Luz and Andes closed later (100 kg called off)",
    "9: done is closed: on 2026-09-02, Luz finished delivering done",
  ]
}

test "a piece or a party may be named close" {
  contracts_text = """
    contract close grower and buyer close signed 2026-09-01 payment within 10 days
      close: and delivers 100 kg at 100 by 2026-10-31
    """
  events_text = """
    2026-10-01 close: and delivers 1 kg for close
    2026-10-01 close: close and and close close
    """
  expect report_on(contracts_text, events_text, "2026-10-01")
    .contains("2026-10-01  and and close closed close (99 kg called off)")
}
