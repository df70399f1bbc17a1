import ./helpers {
  contract_named, loma_with_fixing, reasons, remainder, report_on, stages_from_october, unfolded,
}

test "a delivery reduces its piece, and a finished piece leaves the remainder" {
  events_text = """
    2026-10-01 finca: Luz delivers 199.5 kg for first
    2026-10-02 finca: Luz delivers 300.5 kg for first
    2026-10-03 finca: Luz delivers 300 kg for second
    """
  expect remainder(unfolded(stages_from_october, events_text, "2026-10-01"))
    .starts_with("first: Luz delivers 300.5 kg")
  expect remainder(unfolded(stages_from_october, events_text, "2026-10-02"))
    == "second: Luz delivers 300 kg at 20,000 by 2026-11-30"
  expect remainder(unfolded(stages_from_october, events_text, "2026-10-03")) == "nothing"
  expect unfolded(stages_from_october, events_text, "2026-10-01").later_events == 2
}

test "events are applied by date, and those of one day by line" {
  book = unfolded(
    stages_from_october,
    """
      2026-10-02 finca: Luz delivers 300 kg for second
      2026-10-01 finca: Luz delivers 1 kg for second
      2026-10-01 finca: Luz delivers 500 kg for first
      """,
    "2026-10-02",
  )
  expect reasons(book) == ["2: second is waiting for an earlier piece"]
  expect book.deals[0].delivered == 800
}

test "a delivery that fits no obligation is set aside with a reason" {
  book = unfolded(
    stages_from_october,
    """
      2026-09-30 finca: Luz delivers 1 kg for first
      2026-10-01 finca: Ana delivers 1 kg for first
      2026-10-01 finca: Luz delivers 500.01 kg for first
      2026-10-01 finca: Luz delivers 1 kg for third
      2026-10-01 granja: Luz delivers 1 kg for first
      2026-10-01 finca: Luz delivers 500 kg for first
      2026-10-01 finca: Luz delivers 1 kg for first
      2026-10-01 finca: Luz delivers 1 lb for second
      """,
    "2026-10-02",
  )
  expect reasons(book) == [
    "1: first doesn't open until 2026-10-01",
    "2: first belongs to Luz, not to Ana",
    "3: only 500 kg of first is outstanding",
    "4: finca has no piece named third",
    "5: there's no contract named granja",
    "7: first is closed: on 2026-10-01, Luz finished delivering first",
    "8: can't be read: expected `kg`, but found `lb`",
  ]
  expect book.deals[0].delivered == 500
}

const fixed_twice = """
  2026-10-01 market FNC 26,000
  2026-10-05 market FNC 23,400
  2026-10-05 loma: Luz fixes base
  2026-10-06 loma: Luz delivers 500 kg for first
  2026-10-08 loma: Andes pays 12,100,000
  2026-10-01 loma: Luz fixes base
  """

test "a back-dated fixing doesn't rewrite a closed deal" {
  expect report_on(loma_with_fixing, fixed_twice, "2026-10-20") == """
    As of 2026-10-20

    To do next
      none

    Open options
      none

    Missed deadlines
      none

    Set aside
      line 6: entered too late: it would undo line 3

    Contract loma: Luz sells to Andes
      Coffee: 500 kg agreed = 500 kg delivered + 0 kg outstanding
      Money: 12,100,000 COP billed = 12,100,000 COP paid + 0 COP unpaid
      Price base: 24,200 COP/kg, from FNC 23,400 on 2026-10-05
      So far:
        2026-10-05  Luz fixed base
        2026-10-06  Luz delivered 500 kg for first at 24,200 = 12,100,000 COP
        2026-10-06  Luz finished delivering first
        2026-10-08  Andes paid 12,100,000 COP
      Remainder:
        nothing

    """
}

test "a line is too late even in a report from before what it would undo" {
  expect report_on(loma_with_fixing, fixed_twice, "2026-10-03") == """
    As of 2026-10-03

    To do next
      by 2026-10-31  loma: Luz must deliver 500 kg for first

    Open options
      by 2026-10-15  loma: Luz may fix base at the day's FNC plus 800

    Missed deadlines
      none

    Set aside
      line 6: entered too late: it would undo line 3

    Not applied yet: 4 events after 2026-10-03

    Contract loma: Luz sells to Andes
      Coffee: 500 kg agreed = 0 kg delivered + 500 kg outstanding
      Money: 0 COP billed = 0 COP paid + 0 COP unpaid
      Remainder:
        both base: Luz fixes FNC plus 800 by 2026-10-15
        and first: Luz delivers 500 kg at base by 2026-10-31

    """
}

test "a back-dated choice or lot doesn't undo a finished delivery" {
  contracts_text = contract_named(
    "vega",
    """
      process: Andes chooses by 2026-10-10
        either washed \{ wet: Rosa delivers 400 kg at 27,000 by 2026-10-31 }
        or natural \{ dry: Rosa delivers 300 kg at 32,000 by 2026-10-31 }
        otherwise washed
      """,
    grower: "Rosa",
  )
  events_text = """
    2026-10-20 vega: Rosa delivers 150 kg for wet
    2026-10-27 vega: Rosa delivers 250 kg for wet
    2026-10-08 vega: Andes chooses natural for process
    2026-10-19 vega: Rosa delivers 150 kg for wet
    """
  expect report_on(contracts_text, events_text, "2026-11-05") == """
    As of 2026-11-05

    To do next
      by 2026-11-19  vega: Andes must pay 4,050,000 COP for the 150 kg of 2026-10-20
      by 2026-11-26  vega: Andes must pay 6,750,000 COP for the 250 kg of 2026-10-27

    Open options
      none

    Missed deadlines
      2026-10-10  vega: Andes let process lapse, so washed applies (400 kg more agreed)

    Set aside
      line 3: entered too late: it would undo line 1
      line 4: entered too late: it would undo line 2

    Contract vega: Rosa sells to Andes
      Coffee: 400 kg agreed = 400 kg delivered + 0 kg outstanding
      Money: 10,800,000 COP billed = 0 COP paid + 10,800,000 COP unpaid
      So far:
        2026-10-10  Andes let process lapse, so washed applies (400 kg more agreed)
        2026-10-20  Rosa delivered 150 kg for wet at 27,000 = 4,050,000 COP
        2026-10-27  Rosa delivered 250 kg for wet at 27,000 = 6,750,000 COP
        2026-10-27  Rosa finished delivering wet
      Remainder:
        nothing

    """
}

test "a late quote or fixing doesn't move a price that has been paid" {
  events_text = """
    2026-10-06 loma: Luz delivers 500 kg for first
    2026-10-16 market FNC 23,000
    2026-10-19 loma: Andes pays 11,900,000
    2026-10-15 market FNC 25,000
    2026-10-14 market FNC 24,000
    2026-10-14 loma: Luz fixes base
    """
  expect report_on(loma_with_fixing, events_text, "2026-11-05") == """
    As of 2026-11-05

    To do next
      none

    Open options
      none

    Missed deadlines
      2026-10-15  loma: Luz let base lapse

    Set aside
      line 4: entered too late: it would change a fixed price of loma
      line 6: entered too late: it would change a fixed price of loma

    Contract loma: Luz sells to Andes
      Coffee: 500 kg agreed = 500 kg delivered + 0 kg outstanding
      Money: 11,900,000 COP billed = 11,900,000 COP paid + 0 COP unpaid
      Price base: 23,800 COP/kg, from FNC 23,000 on 2026-10-16
      So far:
        2026-10-06  Luz delivered 500 kg for first at 23,800 = 11,900,000 COP
        2026-10-06  Luz finished delivering first
        2026-10-15  Luz let base lapse
        2026-10-19  Andes paid 11,900,000 COP
      Remainder:
        nothing

    """
}

test "late lines that undo nothing count as if they were on time" {
  events_text = """
    2026-10-09 loma: Luz delivers 300 kg for first
    2026-10-05 loma: Luz fixes base
    2026-10-05 market FNC 23,400
    2026-10-12 loma: Andes pays 7,260,000
    2026-11-03 market FNC 22,000
    2026-10-07 loma: Luz delivers 200 kg for first
    2026-10-10 loma: Andes pays 4,840,000
    """
  expect report_on(loma_with_fixing, events_text, "2026-11-05") == """
    As of 2026-11-05

    To do next
      none

    Open options
      none

    Missed deadlines
      none

    Set aside
      none

    Contract loma: Luz sells to Andes
      Coffee: 500 kg agreed = 500 kg delivered + 0 kg outstanding
      Money: 12,100,000 COP billed = 12,100,000 COP paid + 0 COP unpaid
      Price base: 24,200 COP/kg, from FNC 23,400 on 2026-10-05
      So far:
        2026-10-05  Luz fixed base
        2026-10-07  Luz delivered 200 kg for first at 24,200 = 4,840,000 COP
        2026-10-09  Luz delivered 300 kg for first at 24,200 = 7,260,000 COP
        2026-10-09  Luz finished delivering first
        2026-10-10  Andes paid 4,840,000 COP
        2026-10-12  Andes paid 7,260,000 COP
      Remainder:
        nothing

    """
}

test "a lapsed right's price can move until an event settles it" {
  events_text = """
    2026-10-06 loma: Luz delivers 500 kg for first
    2026-10-16 market FNC 23,000
    2026-10-15 market FNC 25,000
    """
  expect report_on(loma_with_fixing, events_text, "2026-10-20") == """
    As of 2026-10-20

    To do next
      by 2026-10-25  loma: Andes must pay 12,900,000 COP for the 500 kg of 2026-10-06

    Open options
      none

    Missed deadlines
      2026-10-15  loma: Luz let base lapse

    Set aside
      none

    Contract loma: Luz sells to Andes
      Coffee: 500 kg agreed = 500 kg delivered + 0 kg outstanding
      Money: 12,900,000 COP billed = 0 COP paid + 12,900,000 COP unpaid
      Price base: 25,800 COP/kg, from FNC 25,000 on 2026-10-15
      So far:
        2026-10-06  Luz delivered 500 kg for first at 25,800 = 12,900,000 COP
        2026-10-06  Luz finished delivering first
        2026-10-15  Luz let base lapse
      Remainder:
        nothing

    """
}

const floating = """
  contract one grower Luz buyer Andes signed 2026-09-01 payment within 10 days
    both base: Luz fixes FNC by 2026-10-15 and all: Luz delivers 9 kg at base by 2026-10-31

  """

test "a late quote counts for no contract, and an undone line is named before a price" {
  contracts_text =
    ["one", "two", "three", "four"].map(name => floating.replace("one", name)).join("")
  settled = """
    2026-10-16 market FNC 100
    2026-10-17 four: Luz delivers 1 kg for all
    2026-10-17 three: Luz delivers 1 kg for all
    2026-10-17 two: Luz delivers 1 kg for all
    2026-10-18 four: Andes pays 100
    2026-10-18 three: Andes pays 100

    """
  late = """
    2026-10-15 market FNC 99
    2026-10-15 market FNC 101

    """
  printed = report_on(contracts_text, settled + late, "2026-10-20")
  expect printed.contains("line 7: entered too late: it would undo line 5\n")
  expect printed.contains("line 8: entered too late: it would change a fixed price of two\n")
  expect printed.count("from FNC 100 on 2026-10-16") == 4

  // The same amount from another day is no change, and that day has no quote yet.
  same = report_on(contracts_text, settled + late + "2026-10-15 market FNC 100", "2026-10-20")
  expect same.count("from FNC 100 on 2026-10-15") == 4
}

test "a late line keeps its usual reason, and is only counted if it's after the report's day" {
  events_text = fixed_twice + """

    2026-10-01 loma: Andes fixes base
    2026-10-05 market FNC 1
    """
  expect report_on(loma_with_fixing, events_text, "2026-10-20").contains("""
    Set aside
      line 6: entered too late: it would undo line 3
      line 7: base belongs to Luz, not to Andes
      line 8: FNC already has a quote for 2026-10-05
    """)
  expect report_on(loma_with_fixing, events_text, "2026-09-30")
    .contains("Set aside\n  none\n\nNot applied yet: 8 events")
}

test "only an accepted event settles a price, and not one that's fixed as its day ends" {
  event = each("2026-10-19 loma: Luz pays 1", "2026-10-15 loma: Luz delivers 1 kg for first")
  events_text = """
    2026-10-14 market FNC 24,000
    2026-10-15 market FNC 23,000
    {event}
    2026-10-20 loma: Luz pays 1
    2026-10-14 loma: Luz fixes base
    """
  expect report_on(loma_with_fixing, events_text, "2026-10-20").contains("Price base: 24,800")
}

test "a late choice doesn't unfix a price" {
  terms_text = """
    both all: Luz delivers 9 kg at 100 by 2026-10-31
    and c: Luz chooses by 2026-10-10
      either x \{ base: Luz fixes FNC by 2026-10-15 } or y \{ nothing } otherwise x
    """
  events_text = """
    2026-10-15 market FNC 100
    2026-10-16 finca: Luz delivers 1 kg for all
    2026-10-10 finca: Luz chooses y for c
    2026-10-10 finca: Luz chooses x for c
    """
  expect reasons(unfolded(terms_text, events_text, "2026-10-20"))
    == ["3: entered too late: it would change a fixed price of finca"]
}

test "a late quote doesn't move a settled price, however its right ended" {
  right = "base: Luz fixes FNC by 2026-10-31"
  expired = "either x \{ {right} until 2026-10-01 } or y \{ nothing } otherwise x"
  lapsing = "either x \{ base: Luz fixes FNC by 2026-10-10 } or y \{ nothing } otherwise x"
  extension = "2026-10-05 finca: Luz and Andes extend p to 2026-10-10"
  endings: List<(Text, Text)> = [
    (right, "2026-10-10 finca: Luz fixes base"),
    ("base: Luz fixes FNC by 2026-10-10", ""),
    ("{right} until 2026-10-10", ""),
    ("{right} until FNC above 150", ""),
    ("{right} until ICE above 500", "2026-10-10 market ICE 501"),
    ("{right} until ICE below 5", "2026-10-10 market ICE 4"),
    ("c: Luz chooses by 2026-10-20 {expired}", "2026-10-10 finca: Luz chooses x for c"),
    ("c: Luz chooses by 2026-10-10 {expired}", ""),
    ("c: Luz chooses by 2026-10-01 {lapsing}", ""),
    ("p: Luz fixes FNC by 2026-10-05", extension),
    ("p: Luz chooses by 2026-10-05 {expired}", extension),
  ]
  (terms_text, cause) = endings[each(0..endings.size)]
  events_text = """
    2026-10-09 market FNC 100
    {cause}
    2026-10-12 market FNC 200
    2026-10-13 finca: Luz delivers 1 kg for all
    2026-10-{each(10, 11)} market FNC 300
    """
  delivery = "all: Luz delivers 9 kg at 100 by 2026-10-31"
  expect reasons(unfolded("both {delivery} and \{ {terms_text} }", events_text, "2026-10-20"))
    == ["5: entered too late: it would change a fixed price of finca"]
}

test "a late quote is too late even if its limit was passed before the until began to watch" {
  right = "base: Luz fixes FNC by 2026-10-31 until {each("FNC above 150", "ICE below 5")}"
  sides = "either x \{ {right} } or y \{ nothing } otherwise x"
  extension = "2026-10-01 finca: Luz and Andes extend c to 2026-10-07"
  beginnings: List<(Text, Text, Text)> = [
    ("2026-08-31", right, ""),
    ("2026-10-06", "c: Luz chooses by 2026-10-20 {sides}", "2026-10-07 finca: Luz chooses x for c"),
    ("2026-10-06", "c: Luz chooses by 2026-10-07 {sides}", ""),
    ("2026-10-06", "c: Luz chooses by 2026-10-05 {sides}", extension),
  ]
  (passed_on, terms_text, cause) = beginnings[each(0..beginnings.size)]
  events_text = """
    {passed_on} market FNC 151
    {passed_on} market ICE 4
    {cause}
    2026-10-09 market FNC 100
    2026-10-10 market ICE 4
    2026-10-12 market FNC 200
    2026-10-13 finca: Luz delivers 1 kg for all
    2026-10-11 market FNC 300
    """
  delivery = "all: Luz delivers 9 kg at 100 by 2026-10-31"
  expect reasons(unfolded("both {delivery} and \{ {terms_text} }", events_text, "2026-10-20"))
      .last()
    == "8: entered too late: it would change a fixed price of finca"
}

test "a market's earliest quote is too late if a limit was passed on both sides of the signing" {
  terms_text = """
    both all: Luz delivers 9 kg at 100 by 2026-10-31
    and \{ base: Luz fixes FNC by 2026-10-31 until ICE below 5 }
    """
  events_text = """
    2026-08-31 market ICE 4
    2026-09-02 market ICE 4
    2026-09-04 market FNC 200
    2026-09-05 finca: Luz delivers 1 kg for all
    2026-09-03 market FNC 300
    """
  expect reasons(unfolded(terms_text, events_text, "2026-10-20"))
    == ["5: entered too late: it would change a fixed price of finca"]
}

test "a late quote doesn't call off coffee that has been delivered" {
  events_text = """
    2026-10-05 finca: Luz delivers 500 kg for first
    2026-10-04 market FNC 100
    """
  terms_text = "\{ {stages_from_october} } until FNC {each("above 99", "below 101")}"
  expect reasons(unfolded(terms_text, events_text, "2026-10-20"))
    == ["2: entered too late: it would undo line 1"]
}

test "a late line is too late if what it makes fit would undo an event" {
  events_text = """
    2026-10-01 finca: Luz delivers 10 kg for first
    2026-10-05 finca: Andes pays 220,000
    2026-10-05 finca: Andes pays 200,000
    2026-10-02 finca: Luz delivers 1 kg for first
    """
  expect reasons(unfolded(stages_from_october, events_text, "2026-10-20"))
    == ["2: only 200,000 COP is billed and unpaid", "4: entered too late: it would undo line 3"]
}
