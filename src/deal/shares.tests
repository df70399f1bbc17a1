import ../helpers { loma, reasons, report_on, unfolded }

test "each share of a lot has its own delivery's price and bonus" {
  contracts_text = loma("""
    tolerance 2 percent
    both base: Luz fixes FNC plus 800 by 2026-12-15
    and \{
      first: Luz delivers 500 kg at 24,000 by 2026-10-31 bonus 600 for score 84
      then second: Luz delivers 750 kg at base by 2026-12-10 bonus 900 for score 86
      then third: Luz delivers 300 kg at 26,000 by 2026-12-20
    }
    """)
  events_text = """
    2026-10-20 loma: Luz delivers 700 kg for first then second score 86
    2026-11-02 market FNC 24,200
    2026-11-02 loma: Luz fixes base
    2026-11-10 loma: Luz delivers 556 kg for first then second then third score 85
    """
  expect report_on(contracts_text, events_text, "2026-11-12") == """
    As of 2026-11-12

    To do next
      by 2026-11-19  loma: Andes must pay 12,300,000 COP for the 500 kg of 2026-10-20
      by 2026-12-02  loma: Andes must pay 5,180,000 COP for the 200 kg of 2026-10-20
      by 2026-12-10  loma: Andes must pay 13,900,000 COP for the 556 kg of 2026-11-10
      by 2026-12-20  loma: Luz must deliver 300 kg for third

    Open options
      none

    Missed deadlines
      none

    Set aside
      none

    Contract loma: Luz sells to Andes
      Coffee: 1,556 kg agreed = 1,256 kg delivered + 300 kg outstanding
      Money: 31,380,000 COP billed = 0 COP paid + 31,380,000 COP unpaid
      Price base: 25,000 COP/kg, from FNC 24,200 on 2026-11-02
      Weight second: 756 kg delivered against 750 kg signed
      So far:
        2026-10-20  Luz delivered 500 kg for first at 24,000 + 600 bonus = 12,300,000 COP
        2026-10-20  Luz delivered 200 kg for second at 25,000 + 900 bonus = 5,180,000 COP
        2026-10-20  Luz finished delivering first
        2026-11-02  Luz fixed base
        2026-11-10  Luz delivered 556 kg for second at 25,000 = 13,900,000 COP
        2026-11-10  Luz finished delivering second
      Remainder:
        third: Luz delivers 300 kg at 26,000 by 2026-12-20

    """
}

test "if one share is refused, the whole line is" {
  contracts_text = loma("""
    first: Luz delivers 500 kg at 24,000 by 2026-10-31
    then second: Luz delivers 750 kg at 25,000 from 2026-10-25 by 2026-12-10
    """)
  events_text = """
    2026-10-20 loma: Luz delivers 502 kg for first
    2026-10-20 loma: Luz delivers 502 kg for first then second
    2026-10-25 loma: Luz delivers 1,251 kg for first then second
    2026-10-26 loma: Luz delivers 502 kg for first then second
    """
  expect report_on(contracts_text, events_text, "2026-11-05") == """
    As of 2026-11-05

    To do next
      by 2026-11-25  loma: Andes must pay 12,000,000 COP for the 500 kg of 2026-10-26
      by 2026-11-25  loma: Andes must pay 50,000 COP for the 2 kg of 2026-10-26
      by 2026-12-10  loma: Luz must deliver 748 kg for second

    Open options
      none

    Missed deadlines
      none

    Set aside
      line 1: only 500 kg of first is outstanding
      line 2: second doesn't open until 2026-10-25
      line 3: only 750 kg of second is outstanding

    Contract loma: Luz sells to Andes
      Coffee: 1,250 kg agreed = 502 kg delivered + 748 kg outstanding
      Money: 12,050,000 COP billed = 0 COP paid + 12,050,000 COP unpaid
      So far:
        2026-10-26  Luz delivered 500 kg for first at 24,000 = 12,000,000 COP
        2026-10-26  Luz delivered 2 kg for second at 25,000 = 50,000 COP
        2026-10-26  Luz finished delivering first
      Remainder:
        second: Luz delivers 748 kg at 25,000 from 2026-10-25 by 2026-12-10

    """
}

const stages_with_margins = """
  tolerance 10 percent
  a: Luz delivers 100 kg at 100 by 2026-10-31
  then b: Luz delivers 10 kg at 100 by 2026-10-31
  then c: Luz delivers 100 kg at 100 by 2026-10-31
  then base: Luz fixes FNC by 2026-11-30
  """

// The lots that the events give, and then the reasons for those that are set aside.
fn outcome_of(actions: [Text]) -> List<Text> {
  events_text = actions.map(action => "2026-10-01 finca: {action}").join("\n")
  book = unfolded(stages_with_margins, events_text, "2026-10-01")
  lots = book.deals[0].account.bills.map(bill => "{bill.lot.delivery} {kg_text(bill.lot.kg)}")
  lots + reasons(book)
}

test "a delivery that can take all that's left does, and later names are ignored" {
  expect outcome_of(["Luz delivers 110 kg for a then nada"]) == ["a 110 kg"]
  expect outcome_of(["Luz delivers 110.01 kg for a then b then nada"]) == ["a 100 kg", "b 10.01 kg"]
  expect outcome_of(["Luz delivers 111.01 kg for a then b then c"])
    == ["a 100 kg", "b 10 kg", "c 1.01 kg"]
}

test "a finished delivery takes all that's left or nothing" {
  first = "Luz delivers 95 kg for a"
  expect outcome_of([first, "Luz delivers 15 kg for a then b"]) == ["a 95 kg", "a 15 kg"]
  expect outcome_of([first, "Luz delivers 16 kg for a then b then c"])
    == ["a 95 kg", "b 10 kg", "c 6 kg"]
  expect outcome_of([first, "Andes delivers 1 kg for a then b"])
    == ["a 95 kg", "2: b belongs to Luz, not to Andes"]
}

test "a delivery that's named twice is finished the second time" {
  expect outcome_of(["Luz delivers 120 kg for a then b then a"])
    == ["a 100 kg", "b 10 kg", "a 10 kg"]
  expect outcome_of(["Luz delivers 111 kg for a then a then b"]) == ["a 100 kg", "b 11 kg"]
  expect outcome_of(["Luz delivers 120.01 kg for a then b then a"])
    == ["1: a is closed: on 2026-10-01, Luz finished delivering a"]
}

test "a delivery that's named again takes up to its margin, at its own price and bonus" {
  contracts_text = loma("""
    tolerance 2 percent
    first: Luz delivers 500 kg at 24,000 by 2026-10-31
      bonus 600 for score 84
    then second: Luz delivers 100 kg at 25,000 by 2026-11-15
    """)
  events_text = """
    2026-10-20 loma: Luz delivers 610.01 kg for first then second then first score 85
    2026-10-20 loma: Luz delivers 610 kg for first then second then first score 85
    """
  expect report_on(contracts_text, events_text, "2026-10-21") == """
    As of 2026-10-21

    To do next
      by 2026-11-19  loma: Andes must pay 12,300,000 COP for the 500 kg of 2026-10-20
      by 2026-11-19  loma: Andes must pay 2,500,000 COP for the 100 kg of 2026-10-20
      by 2026-11-19  loma: Andes must pay 246,000 COP for the 10 kg of 2026-10-20

    Open options
      none

    Missed deadlines
      none

    Set aside
      line 1: first is closed: on 2026-10-20, Luz finished delivering first

    Contract loma: Luz sells to Andes
      Coffee: 610 kg agreed = 610 kg delivered + 0 kg outstanding
      Money: 15,046,000 COP billed = 0 COP paid + 15,046,000 COP unpaid
      Weight first: 510 kg delivered against 500 kg signed
      So far:
        2026-10-20  Luz delivered 500 kg for first at 24,000 + 600 bonus = 12,300,000 COP
        2026-10-20  Luz delivered 100 kg for second at 25,000 = 2,500,000 COP
        2026-10-20  Luz delivered 10 kg for first at 24,000 + 600 bonus = 246,000 COP
        2026-10-20  Luz finished delivering first
        2026-10-20  Luz finished delivering second
      Remainder:
        nothing

    """
}

test "a line is set aside with the reason of its first share that's refused" {
  expect outcome_of([
    "Luz delivers 150 kg for a then c",
    "Luz delivers 150 kg for b then a",
    "Luz delivers 150 kg for a then nada then b",
    "Luz delivers 150 kg for a then b",
    "Luz delivers 300 kg for a then b then c then base",
    "Luz and Andes close b",
    "Luz delivers 150 kg for a then b then c",
  ])
    == [
      "1: c is waiting for an earlier piece",
      "2: b is waiting for an earlier piece",
      "3: finca has no piece named nada",
      "4: only 11 kg more fits in b",
      "5: base isn't a delivery",
      "7: b is closed: on 2026-10-01, Luz and Andes closed b (10 kg called off)",
    ]
}

test "a share has its turn once the same lot has finished all that it waits for" {
  terms_text = """
    \{
      both a: Luz delivers 1 kg at 100 by 2026-10-31
      and \{ b: Luz delivers 1 kg at 100 by 2026-10-31 then c: Luz delivers 1 kg at 100 by 2026-10-31 }
    }
    then d: Luz delivers 1 kg at 100 by 2026-10-31
    """
  events_text = """
    2026-10-01 finca: Luz delivers 3 kg for a then b then d
    2026-10-01 finca: Luz delivers 3 kg for b then c then d
    2026-10-01 finca: Luz delivers 4 kg for b then a then c then d
    """
  book = unfolded(terms_text, events_text, "2026-10-01")
  expect reasons(book)
    == ["1: d is waiting for an earlier piece", "2: d is waiting for an earlier piece"]
  expect book.deals[0].delivered == 4
}
