// The command. Only this module uses files, the clock or the terminal.
import cli
import io
import system
import time { Date }
import zone
import ./book
import ./parser
import ./report

// Applies dated events to coffee contracts, and prints what remains owed.
data Options {
  contracts: cli.File,
  events: cli.File?,
  on: Date?,  // report as of this day, such as 2026-11-20, and not today
}

Options is cli.Cli {
  contracts as "CONTRACTS", events as "EVENTS", on as "--on DATE"
}

// Some editors begin a file with a byte-order mark, or end its lines with something other than LF.
fn read_text(file: cli.File) -> Text {
  var text: Text = io.read_text(file.path()).trim_prefix("\u{feff}")
  for line_break in ["\r\n", "\r", "\u{b}", "\u{c}", "\u{85}", "\u{2028}", "\u{2029}"] {
    text = text.replace(line_break, "\n")
  }

  text
}

fn local_date() -> Date { zone.local(system.time_zone()).to_local(Clock.now()).date }

fn complain(exit_code: u8, message: Str) -> u8 {
  io.report(exit_code, "unfold: {system.unquoted_line(message)}")
}

fn main() -> u8 {
  options = cli.read<Options>("unfold") catch e { return cli.report(e) }
  contracts_text = read_text(options.contracts) catch e { return complain(2, "{e}") }
  contracts = parser.parse_contracts(contracts_text) catch mistake {
    return complain(2, "line {mistake.line} of the contracts: {mistake.message}")
  }

  events_text = (if options.events is some(file) { read_text(file) } else { "" }) catch e {
    return complain(2, "{e}")
  }

  today = (options.on else local_date()) catch e { return complain(2, "{e}") }
  state = book.unfold(contracts, events_text, today)
  io.with_stdout(print => print(report.text(state))) catch e {
    return complain(3, "the report is incomplete: {e}")
  }

  if state.has_unreadable_line {
    return complain(1, "some events can't be read: see Set aside")
  }

  0
}
