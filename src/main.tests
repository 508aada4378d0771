// These tests run the real main on a simulated machine.
import server/scenarios { CommandResult, run_command, write_file }

fn with_tool(scene: fn()) {
  scenarios.run(main, autostart: false, files: [("ledger", "invoice,amount\na,1200\nb,5\n")], scene)
}

fn refused(message: Str) -> CommandResult {
  CommandResult { exit_code: 2, stderr: "rehearse: {message}\n" }
}

test "a ledger is added up, or refused with the reason" with scenarios {
  with_tool(() => {
    expect run_command("ledger")
      == CommandResult { stdout: "Ledger: 2 invoices, 1,205.00 in all\n" }
    expect run_command("x") == refused("x: no such file or folder")
    write_file("twice", "invoice,amount\na,1\na,2\n")
    expect run_command("twice") == refused("twice: line 3: invoice a is also on line 2")
  })
}
