// These tests run the real main on a simulated machine.
import random
import server/scenarios { CommandResult, run_command, start_command, write_file }
import ./helpers { finca_heading, stages_of_loma }

const contracts = "{finca_heading}first: Luz delivers 500 kg at 20,000 by 2026-10-31"

fn with_tool(scene: fn()) {
  scenarios.run(main, autostart: false, files: [("contracts", contracts)], scene)
}

test "the report is as of today, or of the day that's asked for" with scenarios {
  with_tool(() => {
    expect run_command("contracts").stdout.starts_with("As of {time.date(Clock.now())}\n")
    write_file("events", "2026-10-05 finca: Luz delivers 100 kg for first")
    result = run_command("contracts events --on 2026-10-05")
    expect result.exit_code == 0
    expect result.stdout.contains("2026-10-31  finca: Luz must deliver 400 kg for first\n")
    expect run_command("contracts --on 2026-13-01").exit_code == 2
  })
}

test "an unreadable event gives a report and exit code 1, and a refused one gives 0"
    with scenarios {
  with_tool(() => {
    write_file("events", "2026-10-05 finca: Luz delivers 1.500 kg for first")
    result = run_command("contracts events --on 2026-10-05")
    expect result.exit_code == 1 and result.stdout.contains("line 1: can't be read")
    write_file("events", "2026-10-05 finca: Luz delivers 1,500 kg for first")
    expect run_command("contracts events --on 2026-10-05").exit_code == 0
  })
}

test "a byte-order mark is ignored" with scenarios {
  with_tool(() => {
    write_file("marked", "\u{feff}{contracts}")
    expect run_command("marked") == run_command("contracts")
  })
}

test "a comment ends with its line, even if that ends in a bare CR" with scenarios {
  with_tool(() => {
    write_file("events", "# October\r2026-10-05 finca: Luz delivers 500 kg for first\r")
    expect run_command("contracts events --on 2026-11-01").stdout.contains("= 500 kg delivered")
  })
}

test "a mistake in the contracts, or a missing file, stops the command" with scenarios {
  with_tool(() => {
    write_file("bad", "\ncontract finca buyer")
    message = "unfold: line 2 of the contracts: expected `grower`, but found `buyer`\n"
    expect run_command("bad") == CommandResult { exit_code: 2, stderr: message }
    expect run_command(each("x", "contracts x"))
      == CommandResult { exit_code: 2, stderr: "unfold: \"x\": no such file or folder\n" }
  })
}

test "a tolerance of more than 20 percent stops the command" with scenarios {
  with_tool(() => {
    write_file("loose", stages_of_loma.replace("tolerance 2 ", "tolerance 20.01 "))
    result = run_command("loose --on 2026-11-05")
    expect result.exit_code == 2 and result.stdout == ""
    expect result.stderr.starts_with("unfold: line 6 of the contracts: expected a number from 0")
  })
}

test "a reader that goes away ends the command with 141" with scenarios {
  with_tool(() => {
    process = start_command("contracts")
    process.close_output()
    expect process.wait_for_exit(1m) == 141
  })
}

const example_contracts: [u8] = embed "../example/contracts.txt"
const example_events: [u8] = embed "../example/events.txt"
const example_report: [u8] = embed "../example/report.txt"

test "the example gives its report" with scenarios {
  with_tool(() => {
    write_file("contracts", example_contracts)
    write_file("events", example_events)
    result = run_command("contracts events --on 2026-11-20")
    expect result == CommandResult { stdout: example_report.utf8_lossy() }
  })
}

const readme: [u8] = embed "../README.md"
const small_contracts: [u8] = embed "../example/small/contracts.txt"
const small_events: [u8] = embed "../example/small/events.txt"

fn is_shown_in_readme(text: Str) -> Bool {
  block = text.lines().map(line => "{"    {line}".trim_end()}").join("\n")
  readme.utf8_lossy().contains("\n\n{block}\n\n")
}

test "README.md's first example runs as it's shown" with scenarios {
  with_tool(() => {
    write_file("contracts", small_contracts)
    write_file("events", small_events)
    result = run_command("contracts events --on 2026-11-05")
    expect result.exit_code == 0 and is_shown_in_readme(result.stdout)
    expect is_shown_in_readme(small_contracts.utf8_lossy())
    expect is_shown_in_readme(small_events.utf8_lossy())
  })
}

// Ends each line with any of Unicode's line breaks, and some of them with a comment too.
fn with_mixed_breaks(text: [u8], edit rng: random.Rng) -> Text {
  breaks = ["\n", "\r\n", "\r", "\u{b}", "\u{c}", "\u{85}", "\u{2028}", "\u{2029}"]
  var mixed = ""
  for line in text.utf8_lossy().lines() {
    mixed += "{line}{[" ", " # a note"][rng.below(2)]}{breaks[rng.below(breaks.size)]}"
  }

  mixed
}

test "the report is the same however the files' lines end" (seed: u64) with scenarios {
  with_tool(() => {
    var rng = random.new(seed)
    write_file("contracts", with_mixed_breaks(example_contracts, edit rng))
    write_file("events", with_mixed_breaks(example_events, edit rng))
    result = run_command("contracts events --on 2026-11-20")
    expect result == CommandResult { stdout: example_report.utf8_lossy() }
  })
}

// Changes one byte, or cuts the text off there.
fn damaged(text: [u8], position: u16, new_byte: u8?) -> Text {
  var bytes = copy text
  index = Int(position) % bytes.size
  if new_byte is some(byte) { bytes[index] = byte } else { bytes.truncate(index) }
  bytes.utf8_lossy()
}

test "damaged files give a mistake or a report, and never a panic" (
  position: u16,
  new_byte: u8?,
  is_in_events: Bool,
  today: Date,
) {
  var contracts_text = example_contracts.utf8_lossy(), events_text = example_events.utf8_lossy()
  if is_in_events {
    events_text = damaged(example_events, position, new_byte)
  } else {
    contracts_text = damaged(example_contracts, position, new_byte)
  }

  parsed = parser.parse_contracts(contracts_text) catch mistake {
    expect 1 <= mistake.line <= contracts_text.lines().size
    return
  }

  expect report.text(book.unfold(parsed, events_text, today)).starts_with("As of {today}")
}
