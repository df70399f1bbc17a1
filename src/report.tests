import ./helpers { day, remainder, unfolded }
import ./model { Model }
import ./parser

test "the lists cover every contract, earliest first" {
  contracts = parser.parse_contracts("""
    contract finca grower Luz buyer Andes signed 2026-09-01 payment within 10 days
      first: Luz delivers 1,500 kg at 20,000 from 2026-12-01 by 2026-12-31
      then second: Luz delivers 300 kg at 20,000 by 2027-01-31
    contract granja grower Ana buyer Andes signed 2026-09-01 payment within 10 days
      all: Ana delivers 100 kg at 20,000 by 2026-10-31
    """)
  events_text = """
    2026-10-05 granja: Ana delivers 40.5 kg for all
    2026-10-06 finca: Luz delivers 10 kg for first
    2026-12-06 finca: Luz delivers 10 kg for first
    """
  expect text(book.unfold(contracts, events_text, day("2026-11-01"))) == """
    As of 2026-11-01

    To do next
      by 2026-10-15  granja: Andes must pay 810,000 COP for the 40.5 kg of 2026-10-05 (17 days overdue)
      by 2026-10-31  granja: Ana must deliver 59.5 kg for all (1 day overdue)
      by 2026-12-31  finca: Luz must deliver 1,500 kg for first, not before 2026-12-01

    Open options
      none

    Missed deadlines
      2026-10-15  granja: Andes missed the deadline to pay for the 40.5 kg of 2026-10-05, 810,000 COP short
      2026-10-31  granja: Ana missed the deadline for all, 59.5 kg short

    Set aside
      line 2: first doesn't open until 2026-12-01

    Not applied yet: 1 event after 2026-11-01

    Contract finca: Luz sells to Andes
      Coffee: 1,800 kg agreed = 0 kg delivered + 1,800 kg outstanding
      Money: 0 COP billed = 0 COP paid + 0 COP unpaid
      Remainder:
        first: Luz delivers 1,500 kg at 20,000 from 2026-12-01 by 2026-12-31
        then second: Luz delivers 300 kg at 20,000 by 2027-01-31

    Contract granja: Ana sells to Andes
      Coffee: 100 kg agreed = 40.5 kg delivered + 59.5 kg outstanding
      Money: 810,000 COP billed = 0 COP paid + 810,000 COP unpaid
      So far:
        2026-10-05  Ana delivered 40.5 kg for all at 20,000 = 810,000 COP
        2026-10-31  Ana missed the deadline for all, 59.5 kg short
      Remainder:
        all: Ana delivers 59.5 kg at 20,000 by 2026-10-31

    """
}

// Expects one line under the title for each beginning, in any order.
fn expect_section(printed: Str, title: Str, beginnings: [Text]) {
  body = printed.cut_text("\n{title}\n").1 else panic("every report has this section")
  lines = body.cut_text("\n\n").0.lines().map(line => line.trim()).filter(line => line != "none")
  expect lines.size == beginnings.size
  for beginning in beginnings { expect lines.any(line => line.starts_with(beginning)) }
}

test "the report agrees with a plain model" (seed: u64) {
  plain = Model(seed)
  state = unfolded(plain.terms, plain.events.join("\n"), "{model.date(plain.today)}")
  expect state.set_aside.map(aside => aside.line) == plain.refused_lines

  printed = text(state)
  expect_section(printed, "To do next", plain.duties())
  expect_section(printed, "Open options", plain.options())
  expect_section(printed, "Missed deadlines", plain.missed())
  for figure in plain.figures() { expect printed.contains("\n  {figure}") }
  expect printed.count(" COP/kg") == plain.figures().size - 2
}

test "any contract's terms read back as they're written" (seed: u64) {
  signed = unfolded(Model(seed).terms, "", "2026-09-01")
  reread = unfolded(remainder(signed), "", "2026-09-01")
  expect remainder(reread) == remainder(signed)
  expect reread.deals[0].contract.mentions.pieces == signed.deals[0].contract.mentions.pieces
  expect text(reread) == text(signed)
}

test "the lines that are set aside change nothing" (seed: u64) {
  plain = Model(seed)
  var kept = List<Text>()
  for index, line in plain.events {
    if not plain.refused_lines.has(index + 1) { kept.push(line) }
  }

  today = "{model.date(plain.today)}"
  with_all = unfolded(plain.terms, plain.events.join("\n"), today)
  expect text(Book { ..with_all, set_aside: [] })
    == text(unfolded(plain.terms, kept.join("\n"), today))
}
