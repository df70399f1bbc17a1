// Lines that are entered late. First come late events, then late quotes, then the agreements that a
// late line makes needless, and last the lines that are dated too far ahead to have a say.
import random
import ./helpers {
  contract_named, delivery, loma, loma_with_fixing, reasons, report_on, stages_from_october,
  stages_of_loma, story, unfolded,
}
import ./report

const fixed_twice = """
  2026-10-01 market FNC 26,000
  2026-10-05 market FNC 23,400
  2026-10-05 loma: Luz fixes base
  2026-10-06 loma: Luz delivers 500 kg for first
  2026-10-08 loma: Andes pays 12,100,000
  2026-10-01 loma: Luz fixes base
  """

test "a back-dated fixing doesn't rewrite a closed deal" {
  expect report_on(loma_with_fixing, fixed_twice, "2026-10-20") == """
    As of 2026-10-20

    To do next
      none

    Open options
      none

    Missed deadlines
      none

    Set aside
      line 6: entered too late: it would undo line 3

    Contract loma: Luz sells to Andes
      Coffee: 500 kg agreed = 500 kg delivered + 0 kg outstanding
      Money: 12,100,000 COP billed = 12,100,000 COP paid + 0 COP unpaid
      Price base: 24,200 COP/kg, from FNC 23,400 on 2026-10-05
      So far:
        2026-10-05  Luz fixed base
        2026-10-06  Luz delivered 500 kg for first at 24,200 = 12,100,000 COP
        2026-10-06  Luz finished delivering first
        2026-10-08  Andes paid 12,100,000 COP
      Remainder:
        nothing

    """
}

test "a line is too late even in a report from before what it would undo" {
  expect report_on(loma_with_fixing, fixed_twice, "2026-10-03") == """
    As of 2026-10-03

    To do next
      by 2026-10-31  loma: Luz must deliver 500 kg for first

    Open options
      by 2026-10-15  loma: Luz may fix base at the day's FNC plus 800

    Missed deadlines
      none

    Set aside
      line 6: entered too late: it would undo line 3

    Not applied yet: 4 events after 2026-10-03

    Contract loma: Luz sells to Andes
      Coffee: 500 kg agreed = 0 kg delivered + 500 kg outstanding
      Money: 0 COP billed = 0 COP paid + 0 COP unpaid
      Remainder:
        both base: Luz fixes FNC plus 800 by 2026-10-15
        and first: Luz delivers 500 kg at base by 2026-10-31

    """
}

test "a back-dated choice or lot doesn't undo a finished delivery" {
  contracts_text = contract_named(
    "vega",
    """
      process: Andes chooses by 2026-10-10
        either washed \{ wet: Rosa delivers 400 kg at 27,000 by 2026-10-31 }
        or natural \{ dry: Rosa delivers 300 kg at 32,000 by 2026-10-31 }
        otherwise washed
      """,
    grower: "Rosa",
  )
  events_text = """
    2026-10-20 vega: Rosa delivers 150 kg for wet
    2026-10-27 vega: Rosa delivers 250 kg for wet
    2026-10-08 vega: Andes chooses natural for process
    2026-10-19 vega: Rosa delivers 150 kg for wet
    """
  expect report_on(contracts_text, events_text, "2026-11-05") == """
    As of 2026-11-05

    To do next
      by 2026-11-19  vega: Andes must pay 4,050,000 COP for the 150 kg of 2026-10-20
      by 2026-11-26  vega: Andes must pay 6,750,000 COP for the 250 kg of 2026-10-27

    Open options
      none

    Missed deadlines
      2026-10-10  vega: Andes let process lapse, so washed applies (400 kg more agreed)

    Set aside
      line 3: entered too late: it would undo line 1
      line 4: entered too late: it would undo line 2

    Contract vega: Rosa sells to Andes
      Coffee: 400 kg agreed = 400 kg delivered + 0 kg outstanding
      Money: 10,800,000 COP billed = 0 COP paid + 10,800,000 COP unpaid
      So far:
        2026-10-10  Andes let process lapse, so washed applies (400 kg more agreed)
        2026-10-20  Rosa delivered 150 kg for wet at 27,000 = 4,050,000 COP
        2026-10-27  Rosa delivered 250 kg for wet at 27,000 = 6,750,000 COP
        2026-10-27  Rosa finished delivering wet
      Remainder:
        nothing

    """
}

test "a late quote or fixing doesn't move a price that has been paid" {
  events_text = """
    2026-10-06 loma: Luz delivers 500 kg for first
    2026-10-16 market FNC 23,000
    2026-10-19 loma: Andes pays 11,900,000
    2026-10-15 market FNC 25,000
    2026-10-14 market FNC 24,000
    2026-10-14 loma: Luz fixes base
    """
  expect report_on(loma_with_fixing, events_text, "2026-11-05") == """
    As of 2026-11-05

    To do next
      none

    Open options
      none

    Missed deadlines
      2026-10-15  loma: Luz let base lapse

    Set aside
      line 4: entered too late: it would change a fixed price of loma
      line 6: entered too late: it would change a fixed price of loma

    Contract loma: Luz sells to Andes
      Coffee: 500 kg agreed = 500 kg delivered + 0 kg outstanding
      Money: 11,900,000 COP billed = 11,900,000 COP paid + 0 COP unpaid
      Price base: 23,800 COP/kg, from FNC 23,000 on 2026-10-16
      So far:
        2026-10-06  Luz delivered 500 kg for first at 23,800 = 11,900,000 COP
        2026-10-06  Luz finished delivering first
        2026-10-15  Luz let base lapse
        2026-10-19  Andes paid 11,900,000 COP
      Remainder:
        nothing

    """
}

test "late lines that undo nothing count as if they were on time" {
  events_text = """
    2026-10-09 loma: Luz delivers 300 kg for first
    2026-10-05 loma: Luz fixes base
    2026-10-05 market FNC 23,400
    2026-10-12 loma: Andes pays 7,260,000
    2026-11-03 market FNC 22,000
    2026-10-07 loma: Luz delivers 200 kg for first
    2026-10-10 loma: Andes pays 4,840,000
    """
  expect report_on(loma_with_fixing, events_text, "2026-11-05") == """
    As of 2026-11-05

    To do next
      none

    Open options
      none

    Missed deadlines
      none

    Set aside
      none

    Contract loma: Luz sells to Andes
      Coffee: 500 kg agreed = 500 kg delivered + 0 kg outstanding
      Money: 12,100,000 COP billed = 12,100,000 COP paid + 0 COP unpaid
      Price base: 24,200 COP/kg, from FNC 23,400 on 2026-10-05
      So far:
        2026-10-05  Luz fixed base
        2026-10-07  Luz delivered 200 kg for first at 24,200 = 4,840,000 COP
        2026-10-09  Luz delivered 300 kg for first at 24,200 = 7,260,000 COP
        2026-10-09  Luz finished delivering first
        2026-10-10  Andes paid 4,840,000 COP
        2026-10-12  Andes paid 7,260,000 COP
      Remainder:
        nothing

    """
}

test "a late line keeps its usual reason, and is only counted if it's after the report's day" {
  events_text = fixed_twice + """

    2026-10-01 loma: Andes fixes base
    2026-10-05 market FNC 1
    """
  expect report_on(loma_with_fixing, events_text, "2026-10-20").contains("""
    Set aside
      line 6: entered too late: it would undo line 3
      line 7: base belongs to Luz, not to Andes
      line 8: FNC already has a quote for 2026-10-05
    """)
  expect report_on(loma_with_fixing, events_text, "2026-09-30")
    .contains("Set aside\n  none\n\nNot applied yet: 8 events")
}

test "only an accepted event settles a price, and not one that's fixed as its day ends" {
  event = each("2026-10-19 loma: Luz pays 1", "2026-10-15 loma: Luz delivers 1 kg for first")
  events_text = """
    2026-10-14 market FNC 24,000
    2026-10-15 market FNC 23,000
    {event}
    2026-10-20 loma: Luz pays 1
    2026-10-14 loma: Luz fixes base
    """
  expect report_on(loma_with_fixing, events_text, "2026-10-20").contains("Price base: 24,800")
}

test "a late choice doesn't unfix a price" {
  terms_text = """
    both all: Luz delivers 9 kg at 100 by 2026-10-31
    and c: Luz chooses by 2026-10-10
      either x \{ base: Luz fixes FNC by 2026-10-15 } or y \{ nothing } otherwise x
    """
  events_text = """
    2026-10-15 market FNC 100
    2026-10-16 finca: Luz delivers 1 kg for all
    2026-10-10 finca: Luz chooses y for c
    2026-10-10 finca: Luz chooses x for c
    """
  expect reasons(unfolded(terms_text, events_text, "2026-10-20"))
    == ["3: entered too late: it would change a fixed price of finca"]
}

test "a late line is too late if what it makes fit would undo an event" {
  events_text = """
    2026-10-01 finca: Luz delivers 10 kg for first
    2026-10-05 finca: Andes pays 220,000
    2026-10-05 finca: Andes pays 200,000
    2026-10-02 finca: Luz delivers 1 kg for first
    """
  expect reasons(unfolded(stages_from_october, events_text, "2026-10-20"))
    == ["2: only 200,000 COP is billed and unpaid", "4: entered too late: it would undo line 3"]
}

test "a late lot is too late if a later one would no longer be taken" {
  events_text = """
    2026-10-20 loma: Luz delivers 480 kg for first
    2026-11-02 loma: Luz delivers 10 kg for first
    2026-10-21 loma: Luz delivers 10 kg for first
    """
  expect report_on(stages_of_loma, events_text, "2026-11-05")
    .contains("line 3: entered too late: it would undo line 2")
}

test "a late lot may change how a later one is shared, but a late closing can't undo it" {
  events_text = """
    2026-10-20 loma: Luz delivers 700 kg for first then second
    2026-10-15 loma: Luz and Andes close second
    2026-10-10 loma: Luz delivers 100 kg for first
    """
  expect report_on(stages_of_loma, events_text, "2026-11-05") == """
    As of 2026-11-05

    To do next
      by 2026-11-09  loma: Andes must pay 2,400,000 COP for the 100 kg of 2026-10-10
      by 2026-11-19  loma: Andes must pay 9,600,000 COP for the 400 kg of 2026-10-20
      by 2026-11-19  loma: Andes must pay 7,500,000 COP for the 300 kg of 2026-10-20
      by 2026-12-10  loma: Luz must deliver 450 kg for second

    Open options
      none

    Missed deadlines
      none

    Set aside
      line 2: entered too late: it would undo line 1

    Contract loma: Luz sells to Andes
      Coffee: 1,250 kg agreed = 800 kg delivered + 450 kg outstanding
      Money: 19,500,000 COP billed = 0 COP paid + 19,500,000 COP unpaid
      So far:
        2026-10-10  Luz delivered 100 kg for first at 24,000 = 2,400,000 COP
        2026-10-20  Luz delivered 400 kg for first at 24,000 = 9,600,000 COP
        2026-10-20  Luz delivered 300 kg for second at 25,000 = 7,500,000 COP
        2026-10-20  Luz finished delivering first
      Remainder:
        second: Luz delivers 450 kg at 25,000 by 2026-12-10

    """
}

test "a late extension doesn't move a settled price" {
  contracts_text = loma("""
    both base: Luz fixes FNC plus 800 by 2026-10-15
    and first: Luz delivers 100 kg at base by 2026-10-31
    """)
  events_text = """
    2026-10-15 market FNC 23,000
    2026-10-20 loma: Luz delivers 100 kg for first
    2026-10-14 loma: Luz and Andes extend base to 2026-10-30
    """
  expect report_on(contracts_text, events_text, "2026-10-21") == """
    As of 2026-10-21

    To do next
      by 2026-11-19  loma: Andes must pay 2,380,000 COP for the 100 kg of 2026-10-20

    Open options
      none

    Missed deadlines
      2026-10-15  loma: Luz let base lapse

    Set aside
      line 3: entered too late: it would change a fixed price of loma

    Contract loma: Luz sells to Andes
      Coffee: 100 kg agreed = 100 kg delivered + 0 kg outstanding
      Money: 2,380,000 COP billed = 0 COP paid + 2,380,000 COP unpaid
      Price base: 23,800 COP/kg, from FNC 23,000 on 2026-10-15
      So far:
        2026-10-15  Luz let base lapse
        2026-10-20  Luz delivered 100 kg for first at 23,800 = 2,380,000 COP
        2026-10-20  Luz finished delivering first
      Remainder:
        nothing

    """
}

test "an extension that's entered late clears a lapse and a miss, unless it undoes an event" {
  terms_text = "both base: Luz fixes FNC by 2026-10-15 and {delivery("a", "2026-10-31")}"
  events_text = """
    2026-10-22 market FNC 100
    2026-10-22 finca: Luz fixes base
    2026-11-05 finca: Luz and Andes extend a to 2026-11-20
    2026-10-14 finca: Luz and Andes extend base to 2026-10-30
    2026-10-30 finca: Luz and Andes extend a to 2026-11-20
    2026-10-30 finca: Luz and Andes extend a to 2026-11-10
    """
  book = unfolded(terms_text, events_text, "2026-11-15")
  expect reasons(book) == ["5: entered too late: it would undo line 3"]
  expect story(book) == [
    "2026-10-14 Luz and Andes extended base from 2026-10-15 to 2026-10-30",
    "2026-10-22 Luz fixed base",
    "2026-10-30 Luz and Andes extended a from 2026-10-31 to 2026-11-10",
    "2026-11-05 Luz and Andes extended a from 2026-11-10 to 2026-11-20",
  ]
}

test "a lapsed right's price can move until an event settles it" {
  events_text = """
    2026-10-06 loma: Luz delivers 500 kg for first
    2026-10-16 market FNC 23,000
    2026-10-15 market FNC 25,000
    """
  expect report_on(loma_with_fixing, events_text, "2026-10-20") == """
    As of 2026-10-20

    To do next
      by 2026-10-25  loma: Andes must pay 12,900,000 COP for the 500 kg of 2026-10-06

    Open options
      none

    Missed deadlines
      2026-10-15  loma: Luz let base lapse

    Set aside
      none

    Contract loma: Luz sells to Andes
      Coffee: 500 kg agreed = 500 kg delivered + 0 kg outstanding
      Money: 12,900,000 COP billed = 0 COP paid + 12,900,000 COP unpaid
      Price base: 25,800 COP/kg, from FNC 25,000 on 2026-10-15
      So far:
        2026-10-06  Luz delivered 500 kg for first at 25,800 = 12,900,000 COP
        2026-10-06  Luz finished delivering first
        2026-10-15  Luz let base lapse
      Remainder:
        nothing

    """
}

const floating = """
  contract one grower Luz buyer Andes signed 2026-09-01 payment within 10 days
    both base: Luz fixes FNC by 2026-10-15 and all: Luz delivers 9 kg at base by 2026-10-31

  """

test "a late quote counts for no contract, and an undone line is named before a price" {
  contracts_text =
    ["one", "two", "three", "four"].map(name => floating.replace("one", name)).join("")
  settled = """
    2026-10-16 market FNC 100
    2026-10-17 four: Luz delivers 1 kg for all
    2026-10-17 three: Luz delivers 1 kg for all
    2026-10-17 two: Luz delivers 1 kg for all
    2026-10-18 four: Andes pays 100
    2026-10-18 three: Andes pays 100

    """
  late = """
    2026-10-15 market FNC 99
    2026-10-15 market FNC 101

    """
  printed = report_on(contracts_text, settled + late, "2026-10-20")
  expect printed.contains("line 7: entered too late: it would undo line 5\n")
  expect printed.contains("line 8: entered too late: it would change a fixed price of two\n")
  expect printed.count("from FNC 100 on 2026-10-16") == 4

  // The same amount from another day is no change, and that day has no quote yet.
  same = report_on(contracts_text, settled + late + "2026-10-15 market FNC 100", "2026-10-20")
  expect same.count("from FNC 100 on 2026-10-15") == 4
}

test "a late quote doesn't move a settled price, however its right ended" {
  right = "base: Luz fixes FNC by 2026-10-31"
  expired = "either x \{ {right} until 2026-10-01 } or y \{ nothing } otherwise x"
  lapsing = "either x \{ base: Luz fixes FNC by 2026-10-10 } or y \{ nothing } otherwise x"
  extension = "2026-10-05 finca: Luz and Andes extend p to 2026-10-10"
  endings: List<(Text, Text)> = [
    (right, "2026-10-10 finca: Luz fixes base"),
    ("base: Luz fixes FNC by 2026-10-10", ""),
    ("{right} until 2026-10-10", ""),
    ("{right} until FNC above 150", ""),
    ("{right} until ICE above 500", "2026-10-10 market ICE 501"),
    ("{right} until ICE below 5", "2026-10-10 market ICE 4"),
    ("c: Luz chooses by 2026-10-20 {expired}", "2026-10-10 finca: Luz chooses x for c"),
    ("c: Luz chooses by 2026-10-10 {expired}", ""),
    ("c: Luz chooses by 2026-10-01 {lapsing}", ""),
    ("p: Luz fixes FNC by 2026-10-05", extension),
    ("p: Luz chooses by 2026-10-05 {expired}", extension),
  ]
  (terms_text, cause) = endings[each(0..endings.size)]
  events_text = """
    2026-10-09 market FNC 100
    {cause}
    2026-10-12 market FNC 200
    2026-10-13 finca: Luz delivers 1 kg for all
    2026-10-{each(10, 11)} market FNC 300
    """
  delivery = "all: Luz delivers 9 kg at 100 by 2026-10-31"
  expect reasons(unfolded("both {delivery} and \{ {terms_text} }", events_text, "2026-10-20"))
    == ["5: entered too late: it would change a fixed price of finca"]
}

test "a late quote is too late even if its limit was passed before the until began to watch" {
  right = "base: Luz fixes FNC by 2026-10-31 until {each("FNC above 150", "ICE below 5")}"
  sides = "either x \{ {right} } or y \{ nothing } otherwise x"
  extension = "2026-10-01 finca: Luz and Andes extend c to 2026-10-07"
  beginnings: List<(Text, Text, Text)> = [
    ("2026-08-31", right, ""),
    ("2026-10-06", "c: Luz chooses by 2026-10-20 {sides}", "2026-10-07 finca: Luz chooses x for c"),
    ("2026-10-06", "c: Luz chooses by 2026-10-07 {sides}", ""),
    ("2026-10-06", "c: Luz chooses by 2026-10-05 {sides}", extension),
  ]
  (passed_on, terms_text, cause) = beginnings[each(0..beginnings.size)]
  events_text = """
    {passed_on} market FNC 151
    {passed_on} market ICE 4
    {cause}
    2026-10-09 market FNC 100
    2026-10-10 market ICE 4
    2026-10-12 market FNC 200
    2026-10-13 finca: Luz delivers 1 kg for all
    2026-10-11 market FNC 300
    """
  delivery = "all: Luz delivers 9 kg at 100 by 2026-10-31"
  expect reasons(unfolded("both {delivery} and \{ {terms_text} }", events_text, "2026-10-20"))
      .last()
    == "8: entered too late: it would change a fixed price of finca"
}

test "a market's earliest quote is too late if a limit was passed on both sides of the signing" {
  terms_text = """
    both all: Luz delivers 9 kg at 100 by 2026-10-31
    and \{ base: Luz fixes FNC by 2026-10-31 until ICE below 5 }
    """
  events_text = """
    2026-08-31 market ICE 4
    2026-09-02 market ICE 4
    2026-09-04 market FNC 200
    2026-09-05 finca: Luz delivers 1 kg for all
    2026-09-03 market FNC 300
    """
  expect reasons(unfolded(terms_text, events_text, "2026-10-20"))
    == ["5: entered too late: it would change a fixed price of finca"]
}

test "a late quote may set off an until sooner, but only at the same price" {
  contracts_text = loma("""
    both \{
      base: Luz fixes FNC plus 800 by 2026-12-15
      until FNC below 21,000
    }
    and first: Luz delivers 500 kg at base by 2026-10-31
    """)
  events_text = """
    2026-10-08 market FNC 20,000
    2026-10-09 loma: Luz delivers 100 kg for first
    2026-10-05 market FNC 20,999
    2026-10-05 market FNC 21,000
    2026-10-07 market FNC 20,000
    """
  expect report_on(contracts_text, events_text, "2026-10-10") == """
    As of 2026-10-10

    To do next
      by 2026-10-31  loma: Luz must deliver 400 kg for first
      by 2026-11-08  loma: Andes must pay 2,080,000 COP for the 100 kg of 2026-10-09

    Open options
      none

    Missed deadlines
      none

    Set aside
      line 3: entered too late: it would change a fixed price of loma

    Contract loma: Luz sells to Andes
      Coffee: 500 kg agreed = 100 kg delivered + 400 kg outstanding
      Money: 2,080,000 COP billed = 0 COP paid + 2,080,000 COP unpaid
      Price base: 20,800 COP/kg, from FNC 20,000 on 2026-10-07
      So far:
        2026-10-07  base ended, as it ran only until FNC below 21,000
        2026-10-09  Luz delivered 100 kg for first at 20,800 = 2,080,000 COP
      Remainder:
        first: Luz delivers 400 kg at base by 2026-10-31

    """
}

test "a late quote doesn't call off coffee that has been delivered" {
  events_text = """
    2026-10-05 finca: Luz delivers 500 kg for first
    2026-10-04 market FNC 100
    """
  terms_text = "\{ {stages_from_october} } until FNC {each("above 99", "below 101")}"
  expect reasons(unfolded(terms_text, events_text, "2026-10-20"))
    == ["2: entered too late: it would undo line 1"]
}

test "a late line can't undo a closing, unless it makes that needless" {
  closed = """
    2026-11-02 loma: Luz and Andes close first
    2026-10-20 loma: Luz delivers 450 kg for first

    """
  finished = closed + "2026-10-21 loma: Luz delivers 40 kg for first"
  expect report_on(stages_of_loma, finished, "2026-11-05").contains(
    "Set aside\n  line 1: first is closed: on 2026-10-21, Luz finished delivering first\n\n"
  )

  closed_sooner = closed + "2026-10-21 loma: Luz and Andes close first"
  printed = report_on(stages_of_loma, closed_sooner, "2026-11-05")
  expect printed.contains("Luz and Andes closed first (50 kg called off)")
  expect printed.contains("Set aside\n  line 3: entered too late: it would undo line 1\n")
}

const first = "first: Luz delivers 500 kg at 24,000 by 2026-10-31"

test "a late ticket counts though it makes an extension needless" {
  events_text = """
    2026-10-28 loma: Luz and Andes extend first to 2026-11-10
    2026-10-27 loma: Luz delivers 500 kg for first
    """
  expect report_on(loma(first), events_text, "2026-11-12") == """
    As of 2026-11-12

    To do next
      by 2026-11-26  loma: Andes must pay 12,000,000 COP for the 500 kg of 2026-10-27

    Open options
      none

    Missed deadlines
      none

    Set aside
      line 1: first is closed: on 2026-10-27, Luz finished delivering first

    Contract loma: Luz sells to Andes
      Coffee: 500 kg agreed = 500 kg delivered + 0 kg outstanding
      Money: 12,000,000 COP billed = 0 COP paid + 12,000,000 COP unpaid
      So far:
        2026-10-27  Luz delivered 500 kg for first at 24,000 = 12,000,000 COP
        2026-10-27  Luz finished delivering first
      Remainder:
        nothing

    """
}

test "a late ticket that brings a delivery within its margin makes its closing needless" {
  contracts_text = loma("""
    tolerance 2 percent
    first: Luz delivers 500 kg at 24,000 by 2026-10-31
    """)
  events_text = """
    2026-10-10 loma: Luz delivers 400 kg for first
    2026-11-02 loma: Luz and Andes close first
    2026-10-20 loma: Luz delivers 95 kg for first
    """
  expect report_on(contracts_text, events_text, "2026-11-05") == """
    As of 2026-11-05

    To do next
      by 2026-11-09  loma: Andes must pay 9,600,000 COP for the 400 kg of 2026-10-10
      by 2026-11-19  loma: Andes must pay 2,280,000 COP for the 95 kg of 2026-10-20

    Open options
      none

    Missed deadlines
      none

    Set aside
      line 2: first is closed: on 2026-10-20, Luz finished delivering first

    Contract loma: Luz sells to Andes
      Coffee: 495 kg agreed = 495 kg delivered + 0 kg outstanding
      Money: 11,880,000 COP billed = 0 COP paid + 11,880,000 COP unpaid
      Weight first: 495 kg delivered against 500 kg signed
      So far:
        2026-10-10  Luz delivered 400 kg for first at 24,000 = 9,600,000 COP
        2026-10-20  Luz delivered 95 kg for first at 24,000 = 2,280,000 COP
        2026-10-20  Luz finished delivering first
      Remainder:
        nothing

    """
}

test "a ticket that makes an extension needless is too late if it undoes a lot too" {
  events_text = """
    2026-10-28 loma: Luz and Andes extend first to 2026-11-10
    2026-11-05 loma: Luz delivers 300 kg for first
    2026-10-27 loma: Luz delivers 500 kg for first
    """
  expect report_on(loma(first), events_text, "2026-11-06") == """
    As of 2026-11-06

    To do next
      by 2026-11-10  loma: Luz must deliver 200 kg for first
      by 2026-12-05  loma: Andes must pay 7,200,000 COP for the 300 kg of 2026-11-05

    Open options
      none

    Missed deadlines
      none

    Set aside
      line 3: entered too late: it would undo line 2

    Contract loma: Luz sells to Andes
      Coffee: 500 kg agreed = 300 kg delivered + 200 kg outstanding
      Money: 7,200,000 COP billed = 0 COP paid + 7,200,000 COP unpaid
      So far:
        2026-10-28  Luz and Andes extended first from 2026-10-31 to 2026-11-10
        2026-11-05  Luz delivered 300 kg for first at 24,000 = 7,200,000 COP
      Remainder:
        first: Luz delivers 200 kg at 24,000 by 2026-11-10

    """
}

test "the price that a needless closing settled stays settled" {
  contracts_text = loma("""
    both base: Luz fixes FNC by 2026-10-15
    and first: Luz delivers 500 kg at base by 2026-10-31
    """)
  events_text = """
    2026-10-10 loma: Luz delivers 400 kg for first
    2026-10-14 market FNC 25,000
    2026-10-15 market FNC 20,000
    2026-11-02 loma: Luz and Andes close first
    2026-10-12 loma: Luz delivers 100 kg for first
    2026-10-14 loma: Luz fixes base
    """
  expect report_on(contracts_text, events_text, "2026-11-05") == """
    As of 2026-11-05

    To do next
      by 2026-11-14  loma: Andes must pay 8,000,000 COP for the 400 kg of 2026-10-10
      by 2026-11-14  loma: Andes must pay 2,000,000 COP for the 100 kg of 2026-10-12

    Open options
      none

    Missed deadlines
      2026-10-15  loma: Luz let base lapse

    Set aside
      line 4: first is closed: on 2026-10-12, Luz finished delivering first
      line 6: entered too late: it would change a fixed price of loma

    Contract loma: Luz sells to Andes
      Coffee: 500 kg agreed = 500 kg delivered + 0 kg outstanding
      Money: 10,000,000 COP billed = 0 COP paid + 10,000,000 COP unpaid
      Price base: 20,000 COP/kg, from FNC 20,000 on 2026-10-15
      So far:
        2026-10-10  Luz delivered 400 kg for first at 20,000 = 8,000,000 COP
        2026-10-12  Luz delivered 100 kg for first at 20,000 = 2,000,000 COP
        2026-10-12  Luz finished delivering first
        2026-10-15  Luz let base lapse
      Remainder:
        nothing

    """
}

test "an agreement is undone, and not needless, if its delivery finishes only after it" {
  events_text = """
    2026-10-28 finca: Luz and Andes extend first to 2026-11-10
    2026-10-{each(28, 29)} finca: Luz delivers 500 kg for first
    2026-10-27 finca: Luz and Andes extend first to 2026-11-10
    """
  expect reasons(unfolded(first, events_text, "2026-11-12"))
    == ["3: entered too late: it would undo line 1"]
}

const price_beside = "both base: Luz fixes FNC by 2026-10-15 and \{ {first} }"

test "an agreement that was refused from the start settles no price" {
  events_text = """
    2026-10-12 finca: Luz delivers 500 kg for first
    2026-10-15 market FNC 20,000
    2026-11-02 finca: Luz and Andes close first
    2026-10-14 finca: Luz fixes base
    """
  expect reasons(unfolded(price_beside, events_text, "2026-11-05"))
    == ["3: first is closed: on 2026-10-12, Luz finished delivering first"]
}

test "a late quote can make an agreement needless, whose day still counts" {
  terms_text = """
    both base: Luz fixes FNC by 2026-10-15
    and \{ \{ sample: Luz delivers 5 kg at 100 by 2026-10-20 until ICE above 500 } then {first} }
    """
  events_text = """
    2026-10-12 finca: Luz delivers 500 kg for first
    2026-10-15 market FNC 20,000
    2026-11-02 finca: Luz and Andes close first
    2026-10-10 market ICE 501
    2026-10-14 market FNC 25,000
    2026-10-14 finca: Luz fixes base
    """
  expect reasons(unfolded(terms_text, events_text, "2026-11-05")) == [
    "3: first is closed: on 2026-10-12, Luz finished delivering first",
    "6: entered too late: it would change a fixed price of finca",
  ]
}

test "a late quote that gives a refused lot its turn makes an extension needless" {
  contracts_text = loma("""
    \{ sample: Luz delivers 5 kg at 30,000 by 2026-10-25 until ICE above 90,000 }
    then first: Luz delivers 500 kg at 24,000 by 2026-10-31
    """)
  events_text = """
    2026-10-12 loma: Luz delivers 500 kg for first
    2026-10-20 loma: Luz and Andes extend first to 2026-11-10
    2026-10-10 market ICE 90,001
    """
  expect report_on(contracts_text, events_text, "2026-10-21") == """
    As of 2026-10-21

    To do next
      by 2026-11-11  loma: Andes must pay 12,000,000 COP for the 500 kg of 2026-10-12

    Open options
      none

    Missed deadlines
      none

    Set aside
      line 2: first is closed: on 2026-10-12, Luz finished delivering first

    Contract loma: Luz sells to Andes
      Coffee: 500 kg agreed = 500 kg delivered + 0 kg outstanding
      Money: 12,000,000 COP billed = 0 COP paid + 12,000,000 COP unpaid
      So far:
        2026-10-10  sample ended, as it ran only until ICE above 90,000 (5 kg called off)
        2026-10-12  Luz delivered 500 kg for first at 24,000 = 12,000,000 COP
        2026-10-12  Luz finished delivering first
      Remainder:
        nothing

    """
}

test "punctual lots are all billed, whatever was agreed before their tickets came" (seed: u64) {
  var rng = random.new(seed), lines = List<Text>()
  total = 490 + rng.below(21)
  var left = total
  while left > 0 {
    kg = min(left, 1 + rng.below(600))
    lines.push("2026-10-{10 + rng.below(10)} finca: Luz delivers {kg} kg for first")
    left -= kg
  }

  for _ in 0..1 + rng.below(3) {
    date = ["2026-10-20", "2026-10-31", "2026-11-02"][rng.below(3)]
    agreement = ["close first", "extend first to 2026-11-{10 + rng.below(3)}"][rng.below(2)]
    lines.push("{date} finca: Luz and Andes {agreement}")
  }

  rng.shuffle(edit lines)
  book = unfolded("tolerance 2 percent {first}", lines.join("\n"), "2026-11-20")
  expect book.deals[0].account.billed() == total * 24_000
  expect not report.text(book).contains("Luz missed")
}

test "a mistyped year in one contract doesn't change another's price" {
  stated = "first: Luz delivers 500 kg at 24,000 by 2026-10-31 until FNC above 26,000"
  to_be_fixed = """
    both base: Ana fixes FNC by 2026-10-15
    and first: Ana delivers 500 kg at base by 2026-10-31
    """
  contracts_text = loma(stated) + contract_named("cima", to_be_fixed, grower: "Ana")
  events_text = """
    2027-10-01 loma: Luz delivers 100 kg for first
    2026-10-05 market FNC 27,000
    2026-10-05 cima: Ana fixes base
    2026-10-06 market FNC 25,000
    """
  expect report_on(contracts_text, events_text, "2026-10-07") == """
    As of 2026-10-07

    To do next
      by 2026-10-31  cima: Ana must deliver 500 kg for first

    Open options
      none

    Missed deadlines
      none

    Set aside
      none

    Not applied yet: 1 event after 2026-10-07 (line 1 is dated 2027-10-01)

    Contract loma: Luz sells to Andes
      Coffee: 0 kg agreed = 0 kg delivered + 0 kg outstanding
      Money: 0 COP billed = 0 COP paid + 0 COP unpaid
      So far:
        2026-10-05  first ended, as it ran only until FNC above 26,000 (500 kg called off)
      Remainder:
        nothing

    Contract cima: Ana sells to Andes
      Coffee: 500 kg agreed = 0 kg delivered + 500 kg outstanding
      Money: 0 COP billed = 0 COP paid + 0 COP unpaid
      Price base: 27,000 COP/kg, from FNC 27,000 on 2026-10-05
      So far:
        2026-10-05  Ana fixed base
      Remainder:
        first: Ana delivers 500 kg at base by 2026-10-31

    """
}

test "a line has its say up to 180 days ahead, and the first one beyond that is named" {
  contracts_text = loma(first)
    + contract_named("cima", "first: Ana delivers 500 kg at 24,000 by 2026-10-31", grower: "Ana")
  events_text = """
    2027-04-05 loma: Luz delivers 100 kg for first
    2027-04-06 cima: Ana delivers 100 kg for first
    2062-10-01 cima: Ana delivers 100 kg for first
    2026-10-05 loma: Luz delivers 500 kg for first
    2026-10-05 cima: Ana delivers 500 kg for first
    """
  expect report_on(contracts_text, events_text, "2026-10-07") == """
    As of 2026-10-07

    To do next
      by 2026-10-31  loma: Luz must deliver 500 kg for first
      by 2026-11-04  cima: Andes must pay 12,000,000 COP for the 500 kg of 2026-10-05

    Open options
      none

    Missed deadlines
      none

    Set aside
      line 4: entered too late: it would undo line 1

    Not applied yet: 3 events after 2026-10-07 (line 2 is dated 2027-04-06)

    Contract loma: Luz sells to Andes
      Coffee: 500 kg agreed = 0 kg delivered + 500 kg outstanding
      Money: 0 COP billed = 0 COP paid + 0 COP unpaid
      Remainder:
        first: Luz delivers 500 kg at 24,000 by 2026-10-31

    Contract cima: Ana sells to Andes
      Coffee: 500 kg agreed = 500 kg delivered + 0 kg outstanding
      Money: 12,000,000 COP billed = 0 COP paid + 12,000,000 COP unpaid
      So far:
        2026-10-05  Ana delivered 500 kg for first at 24,000 = 12,000,000 COP
        2026-10-05  Ana finished delivering first
      Remainder:
        nothing

    """
}
