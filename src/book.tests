import ./helpers { reasons, stages_from_october, unfolded }

test "events are applied by date, and those of one day by line" {
  book = unfolded(
    stages_from_october,
    """
      2026-10-02 finca: Luz delivers 300 kg for second
      2026-10-01 finca: Luz delivers 1 kg for second
      2026-10-01 finca: Luz delivers 500 kg for first
      """,
    "2026-10-02",
  )
  expect reasons(book) == ["2: second is waiting for an earlier piece"]
  expect book.deals[0].delivered == 800
}
