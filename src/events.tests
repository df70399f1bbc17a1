import ./helpers { loma, report_on }
import ./season { Season }

test "a slip in an extension gets a hint that has the word for extending" {
  contracts_text = loma("first: Luz delivers 500 kg at 24,000 by 2026-10-31")
  events_text = """
    2026-10-20 loma: Luz and Andes extends first to 2026-11-12
    2026-10-20 loma: Luz extend first to 2026-11-12
    """
  expect report_on(contracts_text, events_text, "2026-10-22") == """
    As of 2026-10-22

    To do next
      by 2026-10-31  loma: Luz must deliver 500 kg for first

    Open options
      none

    Missed deadlines
      none

    Set aside
      line 1: can't be read: expected `close` or `extend`, but found `extends`
      line 2: can't be read: expected `delivers`, `chooses`, `fixes`, `pays`, `closes` or `extends`, but found `extend`

    Contract loma: Luz sells to Andes
      Coffee: 500 kg agreed = 0 kg delivered + 500 kg outstanding
      Money: 0 COP billed = 0 COP paid + 0 COP unpaid
      Remainder:
        first: Luz delivers 500 kg at 24,000 by 2026-10-31

    """
}

test "the hint for any misspelled verb has the verb that was meant" (seed: u64) {
  for line in Season(seed).lines {
    if line.news is not some(:act(_, _)) { continue }
    var parts = line.text.words().map(word => "{word}")
    at = if parts[3] == "and" { 5 } else { 3 }
    verb = replace(edit parts[at], "slip")
    expect hint_for(parts.join(" ")).contains("`{verb}`")
  }
}

fn hint_for(text: Str) -> Text {
  _ = parse_line(text) catch mistake { return mistake.message }
  panic("that line can't be read")
}
