// These tests run the real main on a simulated machine.
import server/scenarios { CommandResult, run_command, start_command }

const towns = """
  town,mayor,rail,cuts,worked
  Ash,yes,yes,no,yes
  Bay,yes,no,no,yes
  Cove,no,yes,yes,no
  Dale,no,no,no,yes
  Elm,no,no,no,no
  """

fn with_tool(scene: fn()) {
  scenarios.run(main, autostart: false, files: [("towns.csv", towns)], scene)
}

test "reads a file or standard input" with scenarios {
  with_tool(() => {
    from_file = run_command("towns.csv")
    expect from_file.stdout.starts_with("The program worked in 3 of 5 towns")
    expect run_command("-", input: towns) == from_file
  })
}

test "shows towns with identical conditions but different outcomes" with scenarios {
  with_tool(() => {
    expect run_command("towns.csv").stdout.contains("""
      - Outcomes differ where "mayor", "rail" and "cuts" are absent.
        Worked in: Dale
        Failed in: Elm
      """)
  })
}

test "lists the merged patterns when asked" with scenarios {
  with_tool(() => {
    expect run_command("towns.csv --list-merged").stdout
      == run_command("towns.csv").stdout
        + "\nMERGED PATTERNS\n- where \"mayor\" is present, and \"cuts\" is absent\n"
  })
}

test "each exit code" with scenarios {
  with_tool(() => {
    expect run_command("-", input: "town,a,worked\nAsh,?,no") == CommandResult {
      exit_code: 1,
      stderr: "conditions: line 2: \"a\" must be yes or no, but is \"?\"\n",
    }

    expect run_command("x")
      == CommandResult { exit_code: 2, stderr: "conditions: \"x\": no such file or folder\n" }
    expect run_command("").exit_code == 2
    expect run_command("--help").stdout.contains("usage")
  })
}

test "a reader that goes away ends the tool with 141" with scenarios {
  with_tool(() => {
    process = start_command("towns.csv")
    process.close_output()
    expect process.wait_for_exit(1m) == 141
  })
}
