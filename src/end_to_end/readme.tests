// The examples that README.md shows.
import server/scenarios { CommandResult, run_command, write_file }
import /src/main { with_tool }

const readme: Str = embed "../../README.md"

const small_example: Str = embed "../../examples/small.csv"

const example: [u8] = embed "../../examples/towns.csv"

const mixed_example: Str = embed "../../examples/mixed.csv"

// Returns the text as README.md would show it, indented and between two paragraphs.
fn as_block(text: Str) -> Text {
  lines = text.lines().map(line => if line.is_empty() { "\n" } else { "    {line}\n" })
  ":\n\n{lines.join("")}\n"
}

test "the README's first run shows the whole table and the whole report" with scenarios {
  with_tool(() => {
    write_file("small.csv", small_example)
    expect readme.contains(as_block(small_example))
    expect readme.contains(as_block(run_command("small.csv").stdout))
  })
}

test "the README's example of sixty towns" with scenarios {
  with_tool(() => {
    write_file("example.csv", example)
    output = run_command("example.csv --allow-unobserved").stdout
    expect output.contains("""
      1. The program worked where "matching funds" and "earlier pilot" are present.
         Supported by 9 towns:
      """)
    expect output.contains("  Worked in: Elmbury\n  Failed in: Claywick\n")
    expect run_command("example.csv --allow-unobserved --max-names 2").stdout.contains("""
      1. The program worked where "matching funds" and "earlier pilot" are present.
         Supported by 9 towns: Alderfield, Claybury, and 7 more
         Under no other combination: Alderfield, Claybury, and 5 more
      """)
  })
}

test "the truth table, without cut-offs" with scenarios {
  with_tool(() => {
    expect run_command("- --truth-table", input: mixed_example) == CommandResult {
      stdout: """
        The program worked in 8 of 13 towns, going by the column "worked".
        The table has 6 patterns of 3 conditions.

        COMBINATIONS
        The set below covers 3 towns where the program worked, and none where it failed.
        It was chosen from 1 merged pattern. No smaller set of them covers those towns.

        1. The program worked where "mayor" is present, and "rail" is absent.
           Supported by 3 towns: Bay, Fir, Lea
           Under no other combination: all of these

        CONTRADICTIONS
        These towns have identical conditions but different outcomes. Their patterns are
        classed as failures, so the successes among them are left unexplained.

        - Outcomes differ where "mayor" and "rail" are present, and "cuts" is absent.
          Worked in: Ash, Dale, Glen
          Failed in: Cove

        - Outcomes differ where "rail" and "cuts" are present, and "mayor" is absent.
          Worked in: Elm, Ivy
          Failed in: Holt

        ASSUMPTIONS
        None. No combination covers a pattern that no town has.

        TRUTH TABLE
        - success, 100% (2 of 2), where "mayor" is present, and "rail" and "cuts" are absent: Bay, Fir
        - success, 100% (1 of 1), where "mayor" and "cuts" are present, and "rail" is absent: Lea
        - failure, 75% (3 of 4), where "mayor" and "rail" are present, and "cuts" is absent: Ash, Cove, Dale, Glen
        - failure, 66% (2 of 3), where "rail" and "cuts" are present, and "mayor" is absent: Elm, Holt, Ivy
        - failure, 0% (0 of 2), where "cuts" is present, and "mayor" and "rail" are absent: Kent, Nook
        - failure, 0% (0 of 1), where "mayor", "rail" and "cuts" are absent: Moor

        """,
    }
  })
}

test "the README's example of cut-offs" with scenarios {
  with_tool(() => {
    write_file("mixed.csv", mixed_example)
    output = run_command("mixed.csv --consistency 66 --min-towns 2").stdout
    expect output.contains("""
      1. The program worked where "mayor" is present, and "cuts" is absent.
         Consistency 83% (5 of 6), coverage 62% (5 of 8)
         Supported by 5 towns: Ash, Bay, Dale, Fir, Glen
         Under no other combination: all of these
         Failed in: Cove
      """)
    expect output.contains("\nUNEXPLAINED\nWorked in: Lea\n")
  })
}
