// These tests run the real main on a simulated machine.
import server/scenarios { CommandResult, run_command, write_file }

const contracts = """
  contract finca grower Luz buyer Andes signed 2026-09-01 payment within 10 days
    first: Luz delivers 500 kg at 20,000 by 2026-10-31
  """

fn with_tool(scene: fn()) {
  scenarios.run(main, autostart: false, files: [("contracts", contracts)], scene)
}

test "the report is as of today, or of the day that's asked for" with scenarios {
  with_tool(() => {
    expect run_command("contracts").stdout.starts_with("As of {time.date(Clock.now())}\n")
    write_file("events", "2026-10-05 finca: Luz delivers 100 kg for first")
    result = run_command("contracts events --on 2026-10-05")
    expect result.exit_code == 0
    expect result.stdout.contains("2026-10-31  finca: Luz must deliver 400 kg for first\n")
    expect run_command("contracts --on 2026-13-01").exit_code == 2
  })
}

test "an unreadable event gives a report and exit code 1, and a refused one gives 0"
    with scenarios {
  with_tool(() => {
    write_file("events", "2026-10-05 finca: Luz delivers 1.500 kg for first")
    result = run_command("contracts events --on 2026-10-05")
    expect result.exit_code == 1 and result.stdout.contains("line 1: can't be read")
    write_file("events", "2026-10-05 finca: Luz delivers 1,500 kg for first")
    expect run_command("contracts events --on 2026-10-05").exit_code == 0
  })
}

test "a byte-order mark is ignored" with scenarios {
  with_tool(() => {
    write_file("marked", "\u{feff}{contracts}")
    expect run_command("marked") == run_command("contracts")
  })
}

test "a mistake in the contracts, or a missing file, stops the command" with scenarios {
  with_tool(() => {
    write_file("bad", "\ncontract finca buyer")
    message = "unfold: line 2 of the contracts: expected `grower`, but found `buyer`\n"
    expect run_command("bad") == CommandResult { exit_code: 2, stderr: message }
    expect run_command(each("x", "contracts x"))
      == CommandResult { exit_code: 2, stderr: "unfold: \"x\": no such file or folder\n" }
  })
}
