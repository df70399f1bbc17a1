// Making a choice. prices.tests has the tests on fixing a price.
import ../helpers { choice_of_process, reasons, remainder, story, unfolded }
import ../report

test "a choice becomes the chosen alternative, on any day of its window" {
  date = each("2026-10-01", "2026-10-15")
  book = unfolded(choice_of_process, "{date} finca: Luz chooses natural for process", "2026-10-20")
  expect remainder(book) == "dry: Luz delivers 400 kg at 20,000 by 2026-12-31"
  expect story(book) == ["{date} Luz chose natural for process (400 kg more agreed)"]
  expect book.deals[0].agreed_kg() == 400
}

test "only the holder chooses, once, within the window" {
  events_text = """
    2026-09-30 finca: Luz chooses washed for process
    2026-10-01 finca: Andes chooses washed for process
    2026-10-01 finca: Luz chooses honey for process
    2026-10-01 finca: Luz delivers 1 kg for process
    2026-10-02 finca: Luz chooses natural for process
    2026-10-02 finca: Luz chooses washed for process
    2026-10-03 finca: Luz delivers 1 kg for wet
    2026-10-03 finca: Luz chooses washed for dry
    """
  expect reasons(unfolded(choice_of_process, events_text, "2026-10-20")) == [
    "1: process doesn't open until 2026-10-01",
    "2: process belongs to Luz, not to Andes",
    "3: process offers washed or natural, but not honey",
    "4: process isn't a delivery",
    "6: process is closed: on 2026-10-02, Luz chose natural for process (400 kg more agreed)",
    "7: wet is in an alternative that isn't in force",
    "8: dry isn't a choice",
  ]
}

test "an unused choice lapses, or falls to its default" {
  late = "2026-10-16 finca: Luz chooses natural for process"
  lapsed = unfolded(choice_of_process, late, "2026-10-16")
  expect remainder(lapsed) == "nothing"
  expect reasons(lapsed) == ["1: process is closed: on 2026-10-15, Luz let process lapse"]
  expect story(unfolded("{choice_of_process} otherwise washed", late, "2026-12-01")) == [
    "2026-10-15 Luz let process lapse, so washed applies (500 kg more agreed)",
    "2026-11-30 Luz missed the deadline for wet, 500 kg short",
  ]
}

test "an option is listed only while it's open" {
  listed = "2026-10-15  finca: Luz may choose washed or natural for process, or else it lapses"
  expect report.text(unfolded(choice_of_process, "", each("2026-10-01", "2026-10-15")))
    .contains(listed)
  expect not report.text(unfolded(choice_of_process, "", each("2026-09-30", "2026-10-16")))
    .contains(listed)
}

test "a holder who never had a turn isn't blamed" {
  book = unfolded(
    "sample: Luz delivers 1 kg at 20,000 by 2026-09-15 then {choice_of_process}",
    "",
    "2026-10-16",
  )
  expect story(book)[1] == "2026-10-15 process closed before Luz had a turn"
  expect not book.deals[0].history[1].is_missed_deadline()
}
