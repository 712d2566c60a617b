// These tests run the real main on a simulated machine.
import server/scenarios { CommandResult, run_command }

const sample = "# size count\n8 100\n24 50\n30 40\n100 10\n1000\n"

fn with_tool(scene: fn()) {
  scenarios.run(main, autostart: false, files: [("in", sample)], scene)
}

fn refused(message: Str) -> CommandResult {
  CommandResult { exit_code: 2, stderr: "sizeclass: {message}\n" }
}

test "a histogram comes from a file or from standard input" with scenarios {
  with_tool(() => {
    from_file = run_command("in")
    expect from_file == CommandResult { stdout: "201 requests in classes [16, 32, 112, 1008]\n" }
    expect run_command("", input: sample) == from_file
    expect run_command("-", input: sample.replace("\n", "\r\n")) == from_file
  })
}

test "input that can't be used is refused" with scenarios {
  with_tool(() => {
    expect run_command("x") == refused("\"x\": no such file or folder")
    expect run_command("", input: "8 1\n\n8 x\n")
      == refused("line 3: expected SIZE or SIZE COUNT, in decimal digits")
    expect run_command("", input: "# nothing\n8 0\n")
      == refused("there are no requests to design for")
  })
}

test "the alignment and the budget are options" with scenarios {
  with_tool(() => {
    expect run_command("in -a 8 -n 2").stdout == "201 requests in classes [32, 1000]\n"
    for options in ["-a 0", "-a 24", "-n 0"] { expect run_command("in {options}").exit_code == 2 }
  })
}
