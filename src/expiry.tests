import ./helpers { reasons, remainder, story, unfolded }

const stages_from_signing = """
  first: Luz delivers 500 kg at 20,000 by 2026-10-31
  then second: Luz delivers 300 kg at 20,000 by 2026-11-30
  """

test "a deadline includes its last day" {
  expect story(unfolded(stages_from_signing, "", "2026-10-31")).is_empty()
  on_time =
    unfolded(stages_from_signing, "2026-10-31 finca: Luz delivers 500 kg for first", "2026-11-01")
  expect story(on_time) == ["2026-10-31 Luz finished delivering first"]
}

test "a missed delivery stays owed, and stays on record after it's made up" {
  events_text = """
    2026-10-20 finca: Luz delivers 400 kg for first
    2026-11-02 finca: Luz delivers 100 kg for first
    """
  missed = "2026-10-31 Luz missed the deadline for first, 100 kg short"
  late = unfolded(stages_from_signing, events_text, "2026-11-01")
  expect story(late) == [missed]
  expect remainder(late).starts_with("first: Luz delivers 100 kg")
  expect story(unfolded(stages_from_signing, events_text, "2026-11-02"))
    == [missed, "2026-11-02 Luz finished delivering first"]
}

test "being late with one stage doesn't stop the next one's deadline" {
  expect story(unfolded(stages_from_signing, "", "9999-12-31")) == [
    "2026-10-31 Luz missed the deadline for first, 500 kg short",
    "2026-11-30 Luz missed the deadline for second, 300 kg short",
  ]
}

test "until calls off the deliveries that aren't begun, at the end of its day" {
  terms_text = "\{ {stages_from_signing} } until 2026-10-20"
  begun = "2026-10-20 finca: Luz delivers 100 kg for first"
  expect unfolded(terms_text, begun, "2026-10-20").deals[0].agreed_kg() == 800
  book = unfolded(terms_text, begun, "2026-10-21")
  expect remainder(book) == "first: Luz delivers 400 kg at 20,000 by 2026-10-31"
  expect story(book)
    == ["2026-10-20 second ended, as it ran only until 2026-10-20 (300 kg called off)"]
  expect book.deals[0].agreed_kg() == 500
}

test "until doesn't forgive an overdue delivery, but wins a tie with its deadline" {
  expect remainder(unfolded("\{ {stages_from_signing} } until 2026-11-01", "", "2026-12-31"))
    == "first: Luz delivers 500 kg at 20,000 by 2026-10-31"
  tie = unfolded("\{ {stages_from_signing} } until 2026-10-31", "", "2026-12-31")
  expect remainder(tie) == "nothing"
  expect not tie.deals[0].history.any(entry => entry.is_missed_deadline())
}

test "until watches the market from the signing, for a quote past its limit" {
  events_text = """
    2026-08-31 market FNC 40,000
    2026-09-10 market FNC 30,000
    2026-09-11 market FNC 30,001
    """
  book = unfolded("\{ {stages_from_signing} } until FNC above 30,000", events_text, "2026-09-12")
  expect story(book)[0].starts_with("2026-09-11 first ended")
  expect remainder(book) == "nothing"
}

test "a right to fix that until ends is fixed at that day's quote" {
  events_text = """
    2026-09-10 market FNC 20,000
    2026-09-11 market FNC 19,500
    2026-09-12 market FNC 15,000
    """
  stop_loss = "base: Luz fixes FNC plus 800 by 2026-12-31 until FNC below 20,000"
  expect unfolded(stop_loss, events_text, "2027-01-01").deals[0].prices.by_name["base"].per_kg()
    == 20_300
}

test "a choice that until ends doesn't fall to its default" {
  terms_text = """
    c: Andes chooses by 2026-09-30 either all \{ {stages_from_signing} } or no \{ nothing } otherwise all
    until 2026-09-20
    """
  expect remainder(unfolded(terms_text, "", "2026-10-01")) == "nothing"
}

test "an until inside a default alternative applies from the day of the default" {
  terms_text = """
    c: Andes chooses by 2026-09-30
      either all \{ \{ {stages_from_signing} } until 2026-09-20 } or no \{ nothing } otherwise all
    """
  expect remainder(unfolded(terms_text, "", "2026-10-01")) == "nothing"
}

test "choosing an alternative doesn't revive what ran only until an earlier day" {
  terms_text = """
    c: Luz chooses by 2026-10-30
      either early \{
        \{
          both lot: Luz delivers 100 kg at 20,000 by 2026-11-30
          and more: Luz chooses by 2026-11-10 either yes \{ nothing } or no \{ nothing }
        }
        until 2026-10-15
      }
      or late \{ nothing }
    """
  events_text = """
    2026-10-16 finca: Luz chooses early for c
    2026-10-16 finca: Luz delivers 1 kg for lot
    2026-10-16 finca: Luz chooses yes for more
    """
  book = unfolded(terms_text, events_text, "2026-10-16")
  expect book.deals[0].agreed_kg() == 0
  expect reasons(book) == [
    "2: lot is closed: on 2026-10-16, lot ended, as it ran only until 2026-10-15 (100 kg called off)",
    "3: more is closed: on 2026-10-16, more ended, as it ran only until 2026-10-15",
  ]

  in_time = unfolded(terms_text, events_text.replace("10-16", "10-15"), "2026-10-16")
  expect in_time.deals[0].agreed_kg() == 100 and reasons(in_time).is_empty()
}

test "a right to fix that's chosen after its until's date is fixed at once" {
  terms_text = """
    c: Luz chooses by 2026-10-30
      either early \{ base: Luz fixes FNC plus 800 by 2026-11-30 until 2026-10-15 }
      or late \{ nothing }
    """
  events_text = """
    2026-10-15 market FNC 20,000
    2026-10-16 market FNC 24,000
    2026-10-16 finca: Luz chooses early for c
    """
  expect unfolded(terms_text, events_text, "2026-10-16").deals[0].prices.by_name["base"].per_kg()
    == 24_800
}
