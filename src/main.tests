// These tests run the real main on a simulated machine.
import server/scenarios { CommandResult, run_command, write_file }

const contracts = """
  contract finca grower Luz buyer Andes signed 2026-09-01
    first: Luz delivers 500 kg by 2026-10-31
  """

fn with_tool(scene: fn()) {
  scenarios.run(main, autostart: false, files: [("contracts", contracts)], scene)
}

test "the contracts are printed" with scenarios {
  with_tool(() => {
    expect run_command("contracts")
      == CommandResult { stdout: "finca\n  first: Luz delivers 500 kg by 2026-10-31\n" }
  })
}

test "a byte-order mark is ignored" with scenarios {
  with_tool(() => {
    write_file("marked", "\u{feff}{contracts}")
    expect run_command("marked") == run_command("contracts")
  })
}

test "a mistake in the contracts, or a missing file, stops the command" with scenarios {
  with_tool(() => {
    write_file("bad", "\ncontract finca buyer")
    message = "unfold: line 2 of the contracts: expected `grower`, but found `buyer`\n"
    expect run_command("bad") == CommandResult { exit_code: 2, stderr: message }
    expect run_command("x")
      == CommandResult { exit_code: 2, stderr: "unfold: \"x\": no such file or folder\n" }
  })
}
