// The command. Only this module uses files, the clock or the terminal.
import cli
import io
import system
import ./parser
import ./writer

// Prints what remains owed under each coffee contract.
data Options { contracts: cli.File }

Options is cli.Cli { contracts as "CONTRACTS" }

// Some editors begin a file with a byte-order mark.
fn read_text(file: cli.File) -> Text { io.read_text(file.path()).trim_prefix("\u{feff}") }

fn complain(exit_code: u8, message: Str) -> u8 {
  io.report(exit_code, "unfold: {system.unquoted_line(message)}")
}

fn main() -> u8 {
  options = cli.read<Options>("unfold") catch e { return cli.report(e) }
  contracts_text = read_text(options.contracts) catch e { return complain(2, "{e}") }
  contracts = parser.parse_contracts(contracts_text) catch mistake {
    return complain(2, "line {mistake.line} of the contracts: {mistake.message}")
  }

  for contract in contracts {
    Console.print(contract.name)
    for line in writer.lines(contract.terms, contract.signed) { Console.print("  {line}") }
  }

  0
}
