import ./helpers { remainder, story, unfolded }

const stages = """
  first: Luz delivers 500 kg by 2026-10-31
  then second: Luz delivers 300 kg by 2026-11-30
  """

test "a deadline includes its last day" {
  expect story(unfolded(stages, "", "2026-10-31")).is_empty()
  on_time = unfolded(stages, "2026-10-31 finca: Luz delivers 500 kg for first", "2026-11-01")
  expect story(on_time) == ["2026-10-31 Luz finished delivering first"]
}

test "a missed delivery stays owed, and stays on record after it's made up" {
  events_text = """
    2026-10-20 finca: Luz delivers 400 kg for first
    2026-11-02 finca: Luz delivers 100 kg for first
    """
  missed = "2026-10-31 Luz missed the deadline for first, 100 kg short"
  late = unfolded(stages, events_text, "2026-11-01")
  expect story(late) == [missed]
  expect remainder(late).starts_with("first: Luz delivers 100 kg")
  expect story(unfolded(stages, events_text, "2026-11-02"))
    == [missed, "2026-11-02 Luz finished delivering first"]
}

test "being late with one stage doesn't stop the next one's deadline" {
  expect story(unfolded(stages, "", "9999-12-31")) == [
    "2026-10-31 Luz missed the deadline for first, 500 kg short",
    "2026-11-30 Luz missed the deadline for second, 300 kg short",
  ]
}
