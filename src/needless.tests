// Agreements that a late line makes needless.
import random
import ./helpers { loma, reasons, report_on, unfolded }
import ./report

const one_delivery = loma("first: Luz delivers 500 kg at 24,000 by 2026-10-31")

test "a late ticket counts though it makes an extension needless" {
  events_text = """
    2026-10-28 loma: Luz and Andes extend first to 2026-11-10
    2026-10-27 loma: Luz delivers 500 kg for first
    """
  expect report_on(one_delivery, events_text, "2026-11-12") == """
    As of 2026-11-12

    To do next
      by 2026-11-26  loma: Andes must pay 12,000,000 COP for the 500 kg of 2026-10-27

    Open options
      none

    Missed deadlines
      none

    Set aside
      line 1: first is closed: on 2026-10-27, Luz finished delivering first

    Contract loma: Luz sells to Andes
      Coffee: 500 kg agreed = 500 kg delivered + 0 kg outstanding
      Money: 12,000,000 COP billed = 0 COP paid + 12,000,000 COP unpaid
      So far:
        2026-10-27  Luz delivered 500 kg for first at 24,000 = 12,000,000 COP
        2026-10-27  Luz finished delivering first
      Remainder:
        nothing

    """
}

test "a late ticket that brings a delivery within its margin makes its closing needless" {
  contracts_text = loma("""
    tolerance 2 percent
    first: Luz delivers 500 kg at 24,000 by 2026-10-31
    """)
  events_text = """
    2026-10-10 loma: Luz delivers 400 kg for first
    2026-11-02 loma: Luz and Andes close first
    2026-10-20 loma: Luz delivers 95 kg for first
    """
  expect report_on(contracts_text, events_text, "2026-11-05") == """
    As of 2026-11-05

    To do next
      by 2026-11-09  loma: Andes must pay 9,600,000 COP for the 400 kg of 2026-10-10
      by 2026-11-19  loma: Andes must pay 2,280,000 COP for the 95 kg of 2026-10-20

    Open options
      none

    Missed deadlines
      none

    Set aside
      line 2: first is closed: on 2026-10-20, Luz finished delivering first

    Contract loma: Luz sells to Andes
      Coffee: 495 kg agreed = 495 kg delivered + 0 kg outstanding
      Money: 11,880,000 COP billed = 0 COP paid + 11,880,000 COP unpaid
      Weight first: 495 kg delivered against 500 kg signed
      So far:
        2026-10-10  Luz delivered 400 kg for first at 24,000 = 9,600,000 COP
        2026-10-20  Luz delivered 95 kg for first at 24,000 = 2,280,000 COP
        2026-10-20  Luz finished delivering first
      Remainder:
        nothing

    """
}

test "a ticket that makes an extension needless is too late if it undoes a lot too" {
  events_text = """
    2026-10-28 loma: Luz and Andes extend first to 2026-11-10
    2026-11-05 loma: Luz delivers 300 kg for first
    2026-10-27 loma: Luz delivers 500 kg for first
    """
  expect report_on(one_delivery, events_text, "2026-11-06") == """
    As of 2026-11-06

    To do next
      by 2026-11-10  loma: Luz must deliver 200 kg for first
      by 2026-12-05  loma: Andes must pay 7,200,000 COP for the 300 kg of 2026-11-05

    Open options
      none

    Missed deadlines
      none

    Set aside
      line 3: entered too late: it would undo line 2

    Contract loma: Luz sells to Andes
      Coffee: 500 kg agreed = 300 kg delivered + 200 kg outstanding
      Money: 7,200,000 COP billed = 0 COP paid + 7,200,000 COP unpaid
      So far:
        2026-10-28  Luz and Andes extended first from 2026-10-31 to 2026-11-10
        2026-11-05  Luz delivered 300 kg for first at 24,000 = 7,200,000 COP
      Remainder:
        first: Luz delivers 200 kg at 24,000 by 2026-11-10

    """
}

test "the price that a needless closing settled stays settled" {
  contracts_text = loma("""
    both base: Luz fixes FNC by 2026-10-15
    and first: Luz delivers 500 kg at base by 2026-10-31
    """)
  events_text = """
    2026-10-10 loma: Luz delivers 400 kg for first
    2026-10-14 market FNC 25,000
    2026-10-15 market FNC 20,000
    2026-11-02 loma: Luz and Andes close first
    2026-10-12 loma: Luz delivers 100 kg for first
    2026-10-14 loma: Luz fixes base
    """
  expect report_on(contracts_text, events_text, "2026-11-05") == """
    As of 2026-11-05

    To do next
      by 2026-11-14  loma: Andes must pay 8,000,000 COP for the 400 kg of 2026-10-10
      by 2026-11-14  loma: Andes must pay 2,000,000 COP for the 100 kg of 2026-10-12

    Open options
      none

    Missed deadlines
      2026-10-15  loma: Luz let base lapse

    Set aside
      line 4: first is closed: on 2026-10-12, Luz finished delivering first
      line 6: entered too late: it would change a fixed price of loma

    Contract loma: Luz sells to Andes
      Coffee: 500 kg agreed = 500 kg delivered + 0 kg outstanding
      Money: 10,000,000 COP billed = 0 COP paid + 10,000,000 COP unpaid
      Price base: 20,000 COP/kg, from FNC 20,000 on 2026-10-15
      So far:
        2026-10-10  Luz delivered 400 kg for first at 20,000 = 8,000,000 COP
        2026-10-12  Luz delivered 100 kg for first at 20,000 = 2,000,000 COP
        2026-10-12  Luz finished delivering first
        2026-10-15  Luz let base lapse
      Remainder:
        nothing

    """
}

const first = "first: Luz delivers 500 kg at 24,000 by 2026-10-31"

test "an agreement is undone, and not needless, if its delivery finishes only after it" {
  events_text = """
    2026-10-28 finca: Luz and Andes extend first to 2026-11-10
    2026-10-{each(28, 29)} finca: Luz delivers 500 kg for first
    2026-10-27 finca: Luz and Andes extend first to 2026-11-10
    """
  expect reasons(unfolded(first, events_text, "2026-11-12"))
    == ["3: entered too late: it would undo line 1"]
}

const price_beside = "both base: Luz fixes FNC by 2026-10-15 and \{ {first} }"

test "an agreement that was refused from the start settles no price" {
  events_text = """
    2026-10-12 finca: Luz delivers 500 kg for first
    2026-10-15 market FNC 20,000
    2026-11-02 finca: Luz and Andes close first
    2026-10-14 finca: Luz fixes base
    """
  expect reasons(unfolded(price_beside, events_text, "2026-11-05"))
    == ["3: first is closed: on 2026-10-12, Luz finished delivering first"]
}

test "a late quote can make an agreement needless, whose day still counts" {
  terms_text = """
    both base: Luz fixes FNC by 2026-10-15
    and \{ \{ sample: Luz delivers 5 kg at 100 by 2026-10-20 until ICE above 500 } then {first} }
    """
  events_text = """
    2026-10-12 finca: Luz delivers 500 kg for first
    2026-10-15 market FNC 20,000
    2026-11-02 finca: Luz and Andes close first
    2026-10-10 market ICE 501
    2026-10-14 market FNC 25,000
    2026-10-14 finca: Luz fixes base
    """
  expect reasons(unfolded(terms_text, events_text, "2026-11-05")) == [
    "3: first is closed: on 2026-10-12, Luz finished delivering first",
    "6: entered too late: it would change a fixed price of finca",
  ]
}

test "punctual lots are all billed, whatever was agreed before their tickets came" (seed: u64) {
  var rng = random.new(seed), lines = List<Text>()
  total = 490 + rng.below(21)
  var left = total
  while left > 0 {
    kg = min(left, 1 + rng.below(600))
    lines.push("2026-10-{10 + rng.below(10)} finca: Luz delivers {kg} kg for first")
    left -= kg
  }

  for _ in 0..1 + rng.below(3) {
    date = ["2026-10-20", "2026-10-31", "2026-11-02"][rng.below(3)]
    agreement = ["close first", "extend first to 2026-11-{10 + rng.below(3)}"][rng.below(2)]
    lines.push("{date} finca: Luz and Andes {agreement}")
  }

  rng.shuffle(edit lines)
  book = unfolded("tolerance 2 percent {first}", lines.join("\n"), "2026-11-20")
  expect book.deals[0].account.billed() == total * 24_000
  expect not report.text(book).contains("Luz missed")
}
