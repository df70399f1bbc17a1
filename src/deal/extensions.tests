// Extending a deadline by agreement.
import ../helpers { contract_named, delivery, loma, reasons, remainder, report_on, story, unfolded }
import ../report

const two_stages = loma("""
  first: Luz delivers 500 kg at 24,000 by 2026-10-31
  then second: Luz delivers 750 kg at 25,000 from 2026-11-01 by 2026-11-15
  """)

test "an extended delivery is due on its new day, and nobody is named for the old one" {
  events_text = """
    2026-10-20 loma: Luz delivers 200 kg for first
    2026-10-28 loma: Luz and Andes extend first to 2026-11-10
    """
  expect report_on(two_stages, events_text, "2026-11-05") == """
    As of 2026-11-05

    To do next
      by 2026-11-10  loma: Luz must deliver 300 kg for first
      by 2026-11-19  loma: Andes must pay 4,800,000 COP for the 200 kg of 2026-10-20

    Open options
      none

    Missed deadlines
      none

    Set aside
      none

    Contract loma: Luz sells to Andes
      Coffee: 1,250 kg agreed = 200 kg delivered + 1,050 kg outstanding
      Money: 4,800,000 COP billed = 0 COP paid + 4,800,000 COP unpaid
      So far:
        2026-10-20  Luz delivered 200 kg for first at 24,000 = 4,800,000 COP
        2026-10-28  Luz and Andes extended first from 2026-10-31 to 2026-11-10
      Remainder:
        first: Luz delivers 300 kg at 24,000 by 2026-11-10
        then second: Luz delivers 750 kg at 25,000 from 2026-11-01 by 2026-11-15

    """
}

test "a delivery can be extended again, and is missed on its latest day" {
  events_text = """
    2026-10-31 loma: Andes and Luz extend first to 2026-11-05
    2026-11-04 loma: Luz and Andes extend first to 2026-11-09
    2026-11-07 loma: Luz delivers 450 kg for first
    """
  expect report_on(two_stages, events_text, "2026-11-12") == """
    As of 2026-11-12

    To do next
      by 2026-11-09  loma: Luz must deliver 50 kg for first (3 days overdue)
      by 2026-12-07  loma: Andes must pay 10,800,000 COP for the 450 kg of 2026-11-07

    Open options
      none

    Missed deadlines
      2026-11-09  loma: Luz missed the deadline for first, 50 kg short

    Set aside
      none

    Contract loma: Luz sells to Andes
      Coffee: 1,250 kg agreed = 450 kg delivered + 800 kg outstanding
      Money: 10,800,000 COP billed = 0 COP paid + 10,800,000 COP unpaid
      So far:
        2026-10-31  Luz and Andes extended first from 2026-10-31 to 2026-11-05
        2026-11-04  Luz and Andes extended first from 2026-11-05 to 2026-11-09
        2026-11-07  Luz delivered 450 kg for first at 24,000 = 10,800,000 COP
        2026-11-09  Luz missed the deadline for first, 50 kg short
      Remainder:
        first: Luz delivers 50 kg at 24,000 by 2026-11-09
        then second: Luz delivers 750 kg at 25,000 from 2026-11-01 by 2026-11-15

    """
}

test "an extended fixing can be used until its new day, and lapses then" {
  terms_text = """
    both base: Luz fixes FNC plus 800 by 2026-10-15
    and first: Luz delivers 100 kg at base by 2026-10-31
    """
  contracts_text = loma(terms_text) + contract_named("vega", terms_text)
  events_text = """
    2026-10-05 loma: Luz delivers 100 kg for first
    2026-10-05 vega: Luz delivers 100 kg for first
    2026-10-14 loma: Luz and Andes extend base to 2026-10-30
    2026-10-14 vega: Luz and Andes extend base to 2026-10-30
    2026-10-15 market FNC 23,000
    2026-10-22 market FNC 25,000
    2026-10-22 loma: Luz fixes base
    2026-10-30 market FNC 24,000
    2026-10-31 loma: Luz and Andes extend base to 2026-11-20
    """
  expect report_on(contracts_text, events_text, "2026-11-02") == """
    As of 2026-11-02

    To do next
      by 2026-11-21  loma: Andes must pay 2,580,000 COP for the 100 kg of 2026-10-05
      by 2026-11-29  vega: Andes must pay 2,480,000 COP for the 100 kg of 2026-10-05

    Open options
      none

    Missed deadlines
      2026-10-30  vega: Luz let base lapse

    Set aside
      line 9: base is closed: on 2026-10-22, Luz fixed base

    Contract loma: Luz sells to Andes
      Coffee: 100 kg agreed = 100 kg delivered + 0 kg outstanding
      Money: 2,580,000 COP billed = 0 COP paid + 2,580,000 COP unpaid
      Price base: 25,800 COP/kg, from FNC 25,000 on 2026-10-22
      So far:
        2026-10-05  Luz delivered 100 kg for first at 25,800 = 2,580,000 COP
        2026-10-05  Luz finished delivering first
        2026-10-14  Luz and Andes extended base from 2026-10-15 to 2026-10-30
        2026-10-22  Luz fixed base
      Remainder:
        nothing

    Contract vega: Luz sells to Andes
      Coffee: 100 kg agreed = 100 kg delivered + 0 kg outstanding
      Money: 2,480,000 COP billed = 0 COP paid + 2,480,000 COP unpaid
      Price base: 24,800 COP/kg, from FNC 24,000 on 2026-10-30
      So far:
        2026-10-05  Luz delivered 100 kg for first at 24,800 = 2,480,000 COP
        2026-10-05  Luz finished delivering first
        2026-10-14  Luz and Andes extended base from 2026-10-15 to 2026-10-30
        2026-10-30  Luz let base lapse
      Remainder:
        nothing

    """
}

test "an extension moves the last day for further lots, but no until, whatever the names" {
  contracts_text = loma("""
    tolerance 2 percent
    both extend: Luz delivers 500 kg at 24,000 by 2026-10-31
    and \{ to: Luz delivers 200 kg at 25,000 by 2026-11-05 until 2026-11-02 }
    """)
  events_text = """
    2026-10-25 loma: Luz and Andes extend extend to 2026-11-10
    2026-10-25 loma: Luz and Andes extend to to 2026-11-20
    2026-10-28 loma: Luz delivers 495 kg for extend
    2026-11-10 loma: Luz delivers 8 kg for extend
    2026-11-11 loma: Luz delivers 1 kg for extend
    2026-11-11 loma: Luz and Andes extend extend to 2026-11-20
    """
  expect report_on(contracts_text, events_text, "2026-11-12") == """
    As of 2026-11-12

    To do next
      by 2026-11-27  loma: Andes must pay 11,880,000 COP for the 495 kg of 2026-10-28
      by 2026-12-10  loma: Andes must pay 192,000 COP for the 8 kg of 2026-11-10

    Open options
      none

    Missed deadlines
      none

    Set aside
      line 5: extend is closed: on 2026-10-28, Luz finished delivering extend
      line 6: extend is closed: on 2026-10-28, Luz finished delivering extend

    Contract loma: Luz sells to Andes
      Coffee: 503 kg agreed = 503 kg delivered + 0 kg outstanding
      Money: 12,072,000 COP billed = 0 COP paid + 12,072,000 COP unpaid
      Weight extend: 503 kg delivered against 500 kg signed
      So far:
        2026-10-25  Luz and Andes extended extend from 2026-10-31 to 2026-11-10
        2026-10-25  Luz and Andes extended to from 2026-11-05 to 2026-11-20
        2026-10-28  Luz delivered 495 kg for extend at 24,000 = 11,880,000 COP
        2026-10-28  Luz finished delivering extend
        2026-11-02  to ended, as it ran only until 2026-11-02 (200 kg called off)
        2026-11-10  Luz delivered 8 kg for extend at 24,000 = 192,000 COP
      Remainder:
        nothing

    """
}

test "an extension is set aside with the first reason that fits" {
  events_text = """
    2026-08-30 loma: Luz and Andes extend first to 2026-11-10
    2026-10-10 loma: Andes extends first to 2026-11-10
    2026-10-10 loma: Luz and Rosa extend third to 2026-11-10
    2026-10-10 loma: Luz and Andes extend third to 2026-11-10
    2026-10-10 loma: Luz and Andes extend first to 2026-10-20
    2026-10-10 loma: Luz and Andes extend first to 2026-10-31
    2026-10-10 loma: Luz and Andes extend first to 2026-11-16
    2026-10-10 loma: Luz and Andes extend first to 2026-11-15
    2026-10-11 loma: Luz and Andes extend second to 2026-12-01
    """
  expect report_on(two_stages, events_text, "2026-10-12") == """
    As of 2026-10-12

    To do next
      by 2026-11-15  loma: Luz must deliver 500 kg for first

    Open options
      none

    Missed deadlines
      none

    Set aside
      line 1: loma wasn't signed until 2026-09-01
      line 2: extending first needs both Luz and Andes
      line 3: extending third needs both Luz and Andes
      line 4: loma has no piece named third
      line 5: first can't be extended to 2026-10-20
      line 6: first can't be extended to 2026-10-31
      line 7: first would hold up second, which is due by 2026-11-15

    Contract loma: Luz sells to Andes
      Coffee: 1,250 kg agreed = 0 kg delivered + 1,250 kg outstanding
      Money: 0 COP billed = 0 COP paid + 0 COP unpaid
      So far:
        2026-10-10  Luz and Andes extended first from 2026-10-31 to 2026-11-15
        2026-10-11  Luz and Andes extended second from 2026-11-15 to 2026-12-01
      Remainder:
        first: Luz delivers 500 kg at 24,000 by 2026-11-15
        then second: Luz delivers 750 kg at 25,000 from 2026-11-01 by 2026-12-01

    """
}

test "a choice is extended before what it waits for, and an alternative once it's in force" {
  contracts_text = contract_named(
    "mirador",
    """
      sample: Luz delivers 5 kg at 30,000 by 2026-10-15
      then process: Andes chooses by 2026-10-20
        either washed \{ wet: Luz delivers 400 kg at 27,000 by 2027-01-20 }
        or natural \{ dry: Luz delivers 300 kg at 32,000 by 2026-12-20 }
        otherwise washed
      """,
  )
  events_text = """
    2026-10-14 mirador: Luz and Andes extend sample to 2026-10-25
    2026-10-14 mirador: Luz and Andes extend process to 2026-12-20
    2026-10-14 mirador: Luz and Andes extend dry to 2027-01-10
    2026-10-14 mirador: Luz and Andes extend process to 2026-10-30
    2026-10-14 mirador: Luz and Andes extend sample to 2026-10-25
    2026-10-16 mirador: Luz and Andes close process
    2026-10-24 mirador: Luz delivers 5 kg for sample
    2026-10-30 mirador: Andes chooses natural for process
    2026-11-02 mirador: Luz and Andes extend dry to 2027-01-10
    """
  expect report_on(contracts_text, events_text, "2026-11-03") == """
    As of 2026-11-03

    To do next
      by 2026-11-23  mirador: Andes must pay 150,000 COP for the 5 kg of 2026-10-24
      by 2027-01-10  mirador: Luz must deliver 300 kg for dry

    Open options
      none

    Missed deadlines
      none

    Set aside
      line 1: sample would hold up process, which is due by 2026-10-20
      line 2: process would hold up dry, which is due by 2026-12-20
      line 3: dry is in an alternative that isn't in force
      line 6: process isn't a delivery

    Contract mirador: Luz sells to Andes
      Coffee: 305 kg agreed = 5 kg delivered + 300 kg outstanding
      Money: 150,000 COP billed = 0 COP paid + 150,000 COP unpaid
      So far:
        2026-10-14  Luz and Andes extended process from 2026-10-20 to 2026-10-30
        2026-10-14  Luz and Andes extended sample from 2026-10-15 to 2026-10-25
        2026-10-24  Luz delivered 5 kg for sample at 30,000 = 150,000 COP
        2026-10-24  Luz finished delivering sample
        2026-10-30  Andes chose natural for process (300 kg more agreed)
        2026-11-02  Luz and Andes extended dry from 2026-12-20 to 2027-01-10
      Remainder:
        dry: Luz delivers 300 kg at 32,000 by 2027-01-10

    """
}

// Why the two parties can't extend a piece, as in "a to 2026-10-20", if they can't.
fn objections(terms_text: Str, extension: Str) -> List<Text> {
  events_text = "2026-09-01 finca: Luz and Andes extend {extension}"
  reasons(unfolded(terms_text, events_text, "2026-09-01"))
}

test "a right has to end before the deadline of what waits for it" {
  right =
    each("fixes FNC by 2026-10-10", "chooses by 2026-10-10 either x \{ nothing } or y \{ nothing }")
  terms_text = "a: Andes {right} then {delivery("b", "2026-10-20")}"
  expect objections(terms_text, "a to 2026-10-19") == []
  expect objections(terms_text, "a to 2026-10-20")
    == ["1: a would hold up b, which is due by 2026-10-20"]
}

test "the piece that's named is the one due earliest, and of those the first written" {
  terms_text = """
    both {delivery("beside", "2026-10-11")}
    and \{
      \{ \{ {delivery("a", "2026-10-10")} until 2026-12-01 } then {delivery("b", "2026-10-15")} }
      then \{ both {delivery("c", "2026-10-25")} and {delivery("d", "2026-10-15")} and {delivery("e", "2026-10-15")} }
    }
    """
  expect objections(terms_text, "a to 2026-10-15") == []
  expect objections(terms_text, "a to 2026-10-30")
    == ["1: a would hold up b, which is due by 2026-10-15"]
  expect objections(terms_text, "b to 2026-10-30")
    == ["1: b would hold up d, which is due by 2026-10-15"]
  expect objections(terms_text, "{each("beside", "c", "d", "e")} to 2026-10-30") == []
}

test "a choice's alternatives come before what follows it, even if they're sure to end first" {
  terms_text = """
    a: Luz chooses by 2026-10-10
      either x \{ nothing }
      or y \{ {delivery("b", "2026-10-20")} until 2026-10-12 }
      or z \{ {delivery("c", "2026-10-20")} }
    then {delivery("d", "2026-10-20")}
    """
  expect objections(terms_text, "a to 2026-10-20")
    == ["1: a would hold up b, which is due by 2026-10-20"]
}

test "a closed delivery no longer stops an extension, but what waited behind it does" {
  terms_text = """
    {delivery("a", "2026-10-10")}
    then {delivery("b", "2026-10-15")}
    then {delivery("c", "2026-10-20")}
    """
  events_text = """
    2026-10-01 finca: Luz and Andes close b
    2026-10-01 finca: Luz and Andes extend a to 2026-10-21
    2026-10-01 finca: Luz and Andes extend a to 2026-10-20
    """
  expect reasons(unfolded(terms_text, events_text, "2026-10-01"))
    == ["2: a would hold up c, which is due by 2026-10-20"]
}

test "an overdue delivery keeps its miss, is no longer overdue, and can be missed again" {
  events_text = """
    2026-11-03 finca: Luz and Andes extend a to 2026-11-02
    2026-11-03 finca: Luz and Andes extend a to 2026-11-03
    """
  terms_text = delivery("a", "2026-10-31")
  same_day = unfolded(terms_text, events_text, "2026-11-03")
  expect reasons(same_day) == ["1: a can't be extended to 2026-11-02"]
  expect report.text(same_day).contains("by 2026-11-03  finca: Luz must deliver 100 kg for a\n")
  expect story(unfolded(terms_text, events_text, "2026-11-04")) == [
    "2026-10-31 Luz missed the deadline for a, 100 kg short",
    "2026-11-03 Luz and Andes extended a from 2026-10-31 to 2026-11-03",
    "2026-11-03 Luz missed the deadline for a, 100 kg short",
  ]
}

test "a delivery that was missed is still owed after an until, however often it's extended" {
  terms_text = "{delivery("a", "2026-10-31")} until {each("2026-11-10", "FNC above 100")}"
  events_text = """
    2026-11-02 finca: Luz and Andes extend a to 2026-11-08
    2026-11-03 finca: Luz and Andes extend a to 2026-11-20
    2026-11-10 market FNC 101
    """
  expect report.text(unfolded(terms_text, events_text, "2026-11-10"))
    .contains("by 2026-11-20  finca: Luz must deliver 100 kg for a\n")
  expect remainder(unfolded(terms_text, events_text, "2026-11-11")) == delivery("a", "2026-11-20")
}

test "an until calls off a delivery that was extended in time, but not one that was overdue" {
  contracts_text = loma("""
    \{
      both first: Luz delivers 500 kg at 24,000 by 2026-10-31
      and second: Luz delivers 200 kg at 24,000 by 2026-10-31
    }
    until 2026-11-05
    """)
  events_text = """
    2026-10-31 loma: Luz and Andes extend second to 2026-11-10
    2026-11-01 loma: Luz and Andes extend first to 2026-11-10
    """
  expect report_on(contracts_text, events_text, "2026-11-12") == """
    As of 2026-11-12

    To do next
      by 2026-11-10  loma: Luz must deliver 500 kg for first (2 days overdue)

    Open options
      none

    Missed deadlines
      2026-10-31  loma: Luz missed the deadline for first, 500 kg short
      2026-11-10  loma: Luz missed the deadline for first, 500 kg short

    Set aside
      none

    Contract loma: Luz sells to Andes
      Coffee: 500 kg agreed = 0 kg delivered + 500 kg outstanding
      Money: 0 COP billed = 0 COP paid + 0 COP unpaid
      So far:
        2026-10-31  Luz and Andes extended second from 2026-10-31 to 2026-11-10
        2026-10-31  Luz missed the deadline for first, 500 kg short
        2026-11-01  Luz and Andes extended first from 2026-10-31 to 2026-11-10
        2026-11-05  second ended, as it ran only until 2026-11-05 (200 kg called off)
        2026-11-10  Luz missed the deadline for first, 500 kg short
      Remainder:
        first: Luz delivers 500 kg at 24,000 by 2026-11-10

    """
}
