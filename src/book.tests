import ./helpers { reasons, remainder, stages_from_october, unfolded }

test "a delivery reduces its piece, and a finished piece leaves the remainder" {
  events_text = """
    2026-10-01 finca: Luz delivers 199.5 kg for first
    2026-10-02 finca: Luz delivers 300.5 kg for first
    2026-10-03 finca: Luz delivers 300 kg for second
    """
  expect remainder(unfolded(stages_from_october, events_text, "2026-10-01"))
    .starts_with("first: Luz delivers 300.5 kg")
  expect remainder(unfolded(stages_from_october, events_text, "2026-10-02"))
    == "second: Luz delivers 300 kg at 20,000 by 2026-11-30"
  expect remainder(unfolded(stages_from_october, events_text, "2026-10-03")) == "nothing"
  expect unfolded(stages_from_october, events_text, "2026-10-01").later_events == 2
}

test "events are applied by date, and those of one day by line" {
  book = unfolded(
    stages_from_october,
    """
      2026-10-02 finca: Luz delivers 300 kg for second
      2026-10-01 finca: Luz delivers 1 kg for second
      2026-10-01 finca: Luz delivers 500 kg for first
      """,
    "2026-10-02",
  )
  expect reasons(book) == ["2: second is waiting for an earlier piece"]
  expect book.deals[0].delivered == 800
}

test "a delivery that fits no obligation is set aside with a reason" {
  book = unfolded(
    stages_from_october,
    """
      2026-09-30 finca: Luz delivers 1 kg for first
      2026-10-01 finca: Ana delivers 1 kg for first
      2026-10-01 finca: Luz delivers 500.01 kg for first
      2026-10-01 finca: Luz delivers 1 kg for third
      2026-10-01 granja: Luz delivers 1 kg for first
      2026-10-01 finca: Luz delivers 500 kg for first
      2026-10-01 finca: Luz delivers 1 kg for first
      2026-10-01 finca: Luz delivers 1 lb for second
      """,
    "2026-10-02",
  )
  expect reasons(book) == [
    "1: first doesn't open until 2026-10-01",
    "2: first belongs to Luz, not to Ana",
    "3: only 500 kg of first is outstanding",
    "4: finca has no piece named third",
    "5: there's no contract named granja",
    "7: first is closed: on 2026-10-01, Luz finished delivering first",
    "8: can't be read: expected `kg`, but found `lb`",
  ]
  expect book.deals[0].delivered == 500
}
