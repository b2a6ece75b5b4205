// These tests run the real main on a simulated machine, and so do those in end_to_end/.
import server/scenarios { CommandResult, run_command, start_command }

// Every scene has this table as towns.csv.
const towns = """
  town,mayor,rail,cuts,worked
  Ash,yes,yes,no,yes
  Bay,yes,no,no,yes
  Cove,no,yes,yes,no
  Dale,no,no,no,yes
  Elm,no,no,no,no
  """

// Three of its four patterns have towns with both outcomes.
pub const contradictory_towns = """
  town,mayor,rail,cuts,worked
  Ash,yes,no,no,yes
  Bay,yes,yes,no,yes
  Cove,yes,no,no,no
  Dale,yes,yes,no,yes
  Elm,yes,no,no,yes
  Fir,yes,yes,no,no
  Glen,yes,yes,no,yes
  Holt,yes,yes,no,yes
  Ivy,no,yes,no,yes
  Kent,no,yes,no,no
  Lea,yes,no,yes,yes
  """

pub fn with_tool(scene: fn()) {
  scenarios.run(main, autostart: false, files: [("towns.csv", towns)], scene)
}

test "reads a file or standard input" with scenarios {
  with_tool(() => {
    from_file = run_command("towns.csv")
    expect from_file.stdout.starts_with("The program worked in 3 of 5 towns")
    expect run_command("-", input: towns) == from_file
  })
}

test "each exit code" with scenarios {
  with_tool(() => {
    expect run_command("-", input: "town,a,worked\nAsh,?,no") == CommandResult {
      exit_code: 1,
      stderr: "conditions: line 2: \"a\" must be yes or no, but is \"?\"\n",
    }

    expect run_command("x")
      == CommandResult { exit_code: 2, stderr: "conditions: \"x\": no such file or folder\n" }
    expect run_command("").exit_code == 2
    expect run_command("--help").stdout.contains("usage")
  })
}

test "a reader that goes away ends the tool with 141" with scenarios {
  with_tool(() => {
    process = start_command("towns.csv")
    process.close_output()
    expect process.wait_for_exit(1m) == 141
  })
}
