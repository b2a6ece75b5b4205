// These tests run the real main on a simulated machine.
import server/scenarios { CommandResult, run_command, start_command, write_file }

const towns = """
  town,mayor,rail,cuts,worked
  Ash,yes,yes,no,yes
  Bay,yes,no,no,yes
  Cove,no,yes,yes,no
  Dale,no,no,no,yes
  Elm,no,no,no,no
  """

fn with_tool(scene: fn()) {
  scenarios.run(main, autostart: false, files: [("towns.csv", towns)], scene)
}

test "reads a file or standard input" with scenarios {
  with_tool(() => {
    from_file = run_command("towns.csv")
    expect from_file.stdout.starts_with("The program worked in 3 of 5 towns")
    expect run_command("-", input: towns) == from_file
  })
}

test "shows towns with identical conditions but different outcomes" with scenarios {
  with_tool(() => {
    expect run_command("towns.csv").stdout.contains("""
      - Outcomes differ where "mayor", "rail" and "cuts" are absent.
        Worked in: Dale
        Failed in: Elm
      """)
  })
}

test "prints each combination as a sentence, with its towns" with scenarios {
  input = "town,a,b,ok\nAsh,1,1,1\nBay,1,0,1\nCove,0,1,1\nDale,0,0,0\nElm,0,1,1"
  with_tool(() => {
    expect run_command("-", input: input) == CommandResult {
      stdout: """
        The program worked in 4 of 5 towns, going by the column "ok".
        The table has 4 patterns of 2 conditions.

        COMBINATIONS
        The set below covers 4 towns where the program worked, and none where it failed.
        It was chosen from 2 merged patterns. No smaller set of them covers those towns.

        1. The program worked where "a" is present.
           Supported by 2 towns: Ash, Bay
           Under no other combination: Bay

        2. The program worked where "b" is present.
           Supported by 3 towns: Ash, Cove, Elm
           Under no other combination: Cove, Elm

        CONTRADICTIONS
        None. No two towns have identical conditions but different outcomes.

        ASSUMPTIONS
        None. No combination covers a pattern that no town has.

        """,
    }
  })
}

test "unobserved patterns are used only with permission, and are then shown" with scenarios {
  with_tool(() => {
    cautious = run_command("towns.csv").stdout
    expect cautious.contains(
      `1. The program worked where "mayor" is present, and "cuts" is absent.`
    )
    expect cautious.contains("ASSUMPTIONS\nNone.")
    expect run_command("towns.csv --allow-unobserved") == CommandResult {
      stdout: """
        The program worked in 3 of 5 towns, going by the column "worked".
        The table has 4 patterns of 3 conditions.

        COMBINATIONS
        The set below covers 2 towns where the program worked, and none where it failed.
        It was chosen from 2 merged patterns. No smaller set of them covers those towns.

        1. The program worked where "mayor" is present.
           Supported by 2 towns: Ash, Bay
           Under no other combination: all of these
           Assumes success in 2 patterns that no town has

        CONTRADICTIONS
        These towns have identical conditions but different outcomes. Their patterns are
        classed as failures, so the successes among them are left unexplained.

        - Outcomes differ where "mayor", "rail" and "cuts" are absent.
          Worked in: Dale
          Failed in: Elm

        ASSUMPTIONS
        No town has these patterns, so there's no evidence that the program works in them.

        Combination 1 assumes that it would still work:
        - where "cuts" is present (2 patterns)

        """,
    }
  })
}

test "a program that worked everywhere, or nowhere" with scenarios {
  with_tool(() => {
    expect run_command("-", input: "town,a,ok\nAsh,1,1\nBay,0,1").stdout
      .contains("1. The program worked whatever the conditions.\n")
    expect run_command("-", input: "town,a,ok\nAsh,1,0\nBay,0,0").stdout
      .contains("COMBINATIONS\nNone. No pattern is classed as a success.\n")
  })
}

test "says when the search for a smaller set stopped early" with scenarios {
  // Each success is in two merged patterns, in a ring, and the greedy choice takes four of them.
  ring = "t,a,b,c,ok\nA,0,0,0,1\nB,1,0,0,1\nC,0,1,0,1\nD,1,0,1,1\nE,0,1,1,1\nF,1,1,1,1"
  with_tool(() => {
    expect run_command("- --effort 0", input: ring).stdout.contains("The search stopped early")
    expect run_command("-", input: ring).stdout
      .contains("No smaller set of them covers those towns.")
  })
}

test "lists the merged patterns when asked" with scenarios {
  with_tool(() => {
    expect run_command("towns.csv --list-merged").stdout
      == run_command("towns.csv").stdout
        + "\nMERGED PATTERNS\n- where \"mayor\" is present, and \"cuts\" is absent\n"
  })
}

test "each exit code" with scenarios {
  with_tool(() => {
    expect run_command("-", input: "town,a,worked\nAsh,?,no") == CommandResult {
      exit_code: 1,
      stderr: "conditions: line 2: \"a\" must be yes or no, but is \"?\"\n",
    }

    expect run_command("x")
      == CommandResult { exit_code: 2, stderr: "conditions: \"x\": no such file or folder\n" }
    expect run_command("").exit_code == 2
    expect run_command("--help").stdout.contains("usage")
  })
}

test "a reader that goes away ends the tool with 141" with scenarios {
  with_tool(() => {
    process = start_command("towns.csv")
    process.close_output()
    expect process.wait_for_exit(1m) == 141
  })
}

const example: [u8] = embed "../examples/towns.csv"

test "the README's example" with scenarios {
  with_tool(() => {
    write_file("example.csv", example)
    output = run_command("example.csv --allow-unobserved").stdout
    expect output.contains("""
      1. The program worked where "matching funds" and "earlier pilot" are present.
         Supported by 9 towns:
      """)
    expect output.contains("  Worked in: Elmbury\n  Failed in: Claywick\n")
    expect run_command("example.csv --allow-unobserved --max-names 2").stdout.contains("""
      1. The program worked where "matching funds" and "earlier pilot" are present.
         Supported by 9 towns: Alderfield, Claybury, and 7 more
         Under no other combination: Alderfield, Claybury, and 5 more
      """)
  })
}

const mixed_example: [u8] = embed "../examples/mixed.csv"

test "the README's example of cut-offs" with scenarios {
  with_tool(() => {
    write_file("mixed.csv", mixed_example)
    output = run_command("mixed.csv --consistency 66 --min-towns 2").stdout
    expect output.contains("""
      1. The program worked where "mayor" is present, and "cuts" is absent.
         Consistency 83% (5 of 6), coverage 62% (5 of 8)
         Supported by 5 towns: Ash, Bay, Dale, Fir, Glen
         Under no other combination: all of these
         Failed in: Cove
      """)
    expect output.contains("\nUNEXPLAINED\nWorked in: Lea\n")
  })
}

test "the truth table, without cut-offs" with scenarios {
  input = """
    town,mayor,rail,cuts,worked
    Ash,yes,yes,no,yes
    Bay,yes,no,no,yes
    Cove,yes,yes,no,no
    Dale,yes,yes,no,yes
    Elm,no,yes,yes,yes
    Fir,yes,no,no,yes
    Glen,yes,yes,no,yes
    Holt,no,yes,yes,no
    Ivy,no,yes,yes,yes
    Kent,no,no,yes,no
    Lea,yes,no,yes,yes
    Moor,no,no,no,no
    Nook,no,no,yes,no
    """
  with_tool(() => {
    expect run_command("- --truth-table", input: input) == CommandResult {
      stdout: """
        The program worked in 8 of 13 towns, going by the column "worked".
        The table has 6 patterns of 3 conditions.

        COMBINATIONS
        The set below covers 3 towns where the program worked, and none where it failed.
        It was chosen from 1 merged pattern. No smaller set of them covers those towns.

        1. The program worked where "mayor" is present, and "rail" is absent.
           Supported by 3 towns: Bay, Fir, Lea
           Under no other combination: all of these

        CONTRADICTIONS
        These towns have identical conditions but different outcomes. Their patterns are
        classed as failures, so the successes among them are left unexplained.

        - Outcomes differ where "mayor" and "rail" are present, and "cuts" is absent.
          Worked in: Ash, Dale, Glen
          Failed in: Cove

        - Outcomes differ where "rail" and "cuts" are present, and "mayor" is absent.
          Worked in: Elm, Ivy
          Failed in: Holt

        ASSUMPTIONS
        None. No combination covers a pattern that no town has.

        TRUTH TABLE
        - success, 100% (2 of 2), where "mayor" is present, and "rail" and "cuts" are absent: Bay, Fir
        - success, 100% (1 of 1), where "mayor" and "cuts" are present, and "rail" is absent: Lea
        - failure, 75% (3 of 4), where "mayor" and "rail" are present, and "cuts" is absent: Ash, Cove, Dale, Glen
        - failure, 66% (2 of 3), where "rail" and "cuts" are present, and "mayor" is absent: Elm, Holt, Ivy
        - failure, 0% (0 of 2), where "cuts" is present, and "mayor" and "rail" are absent: Kent, Nook
        - failure, 0% (0 of 1), where "mayor", "rail" and "cuts" are absent: Moor

        """,
    }
  })
}

test "a contradiction is a success or a failure by its exact consistency" with scenarios {
  input = """
    town,mayor,rail,cuts,worked
    Ash,yes,yes,no,yes
    Bay,yes,no,no,yes
    Cove,yes,yes,no,no
    Dale,yes,yes,no,yes
    Elm,no,yes,yes,yes
    Fir,yes,no,no,yes
    Glen,yes,yes,no,yes
    Holt,no,yes,yes,no
    Ivy,no,yes,yes,yes
    Kent,yes,no,yes,no
    Lea,no,no,yes,yes
    Moor,no,no,no,no
    """
  with_tool(() => {
    expect run_command("- --consistency 67 --truth-table", input: input) == CommandResult {
      stdout: """
        The program worked in 8 of 12 towns, going by the column "worked".
        The table has 6 patterns of 3 conditions.
        Cut-offs: consistency 67%, at least 1 town.

        COMBINATIONS
        The set below covers 6 towns where the program worked, and 1 where it failed.
        Consistency 85% (6 of 7), coverage 75% (6 of 8)
        It was chosen from 2 merged patterns. No smaller set of them covers those towns.

        1. The program worked where "mayor" is present, and "cuts" is absent.
           Consistency 83% (5 of 6), coverage 62% (5 of 8)
           Supported by 5 towns: Ash, Bay, Dale, Fir, Glen
           Under no other combination: all of these
           Failed in: Cove

        2. The program worked where "cuts" is present, and "mayor" and "rail" are absent.
           Consistency 100% (1 of 1), coverage 12% (1 of 8)
           Supported by 1 town: Lea
           Under no other combination: all of these

        CONTRADICTIONS
        These towns have identical conditions but different outcomes.

        - Outcomes differ where "mayor" and "rail" are present, and "cuts" is absent.
          Worked in: Ash, Dale, Glen
          Failed in: Cove
          Classed as: success

        - Outcomes differ where "rail" and "cuts" are present, and "mayor" is absent.
          Worked in: Elm, Ivy
          Failed in: Holt
          Classed as: failure

        UNEXPLAINED
        Worked in: Elm, Ivy

        ASSUMPTIONS
        None. No combination covers a pattern that no town has.

        TRUTH TABLE
        - success, 100% (2 of 2), where "mayor" is present, and "rail" and "cuts" are absent: Bay, Fir
        - success, 100% (1 of 1), where "cuts" is present, and "mayor" and "rail" are absent: Lea
        - success, 75% (3 of 4), where "mayor" and "rail" are present, and "cuts" is absent: Ash, Cove, Dale, Glen
        - failure, 66% (2 of 3), where "rail" and "cuts" are present, and "mayor" is absent: Elm, Holt, Ivy
        - failure, 0% (0 of 1), where "mayor" and "cuts" are present, and "rail" is absent: Kent
        - failure, 0% (0 of 1), where "mayor", "rail" and "cuts" are absent: Moor

        """,
    }
  })
}

test "a town under two combinations counts once" with scenarios {
  input = """
    town,mayor,rail,cuts,worked
    Ash,yes,yes,no,yes
    Bay,yes,yes,no,no
    Cove,yes,yes,no,yes
    Dale,yes,yes,no,yes
    Elm,yes,no,no,yes
    Fir,yes,no,yes,yes
    Glen,yes,yes,yes,yes
    Holt,no,yes,yes,yes
    Ivy,no,no,no,no
    Kent,no,yes,no,no
    Lea,no,no,yes,no
    Moor,yes,yes,yes,yes
    Nook,yes,yes,yes,no
    Oak,yes,yes,yes,yes
    """
  with_tool(() => {
    expect run_command("- --consistency 75", input: input) == CommandResult {
      stdout: """
        The program worked in 9 of 14 towns, going by the column "worked".
        The table has 8 patterns of 3 conditions.
        Cut-offs: consistency 75%, at least 1 town.

        COMBINATIONS
        The set below covers 9 towns where the program worked, and 2 where it failed.
        Consistency 81% (9 of 11), coverage 100% (9 of 9)
        It was chosen from 2 merged patterns. No smaller set of them covers those towns.

        1. The program worked where "mayor" is present.
           Consistency 80% (8 of 10), coverage 88% (8 of 9)
           Supported by 8 towns: Ash, Cove, Dale, Elm, Fir, Glen, Moor, Oak
           Under no other combination: Ash, Cove, Dale, Elm, Fir
           Failed in: Bay, Nook

        2. The program worked where "rail" and "cuts" are present.
           Consistency 80% (4 of 5), coverage 44% (4 of 9)
           Supported by 4 towns: Glen, Holt, Moor, Oak
           Under no other combination: Holt
           Failed in: Nook

        CONTRADICTIONS
        These towns have identical conditions but different outcomes.

        - Outcomes differ where "mayor" and "rail" are present, and "cuts" is absent.
          Worked in: Ash, Cove, Dale
          Failed in: Bay
          Classed as: success

        - Outcomes differ where "mayor", "rail" and "cuts" are present.
          Worked in: Glen, Moor, Oak
          Failed in: Nook
          Classed as: success

        UNEXPLAINED
        None.

        ASSUMPTIONS
        None. No combination covers a pattern that no town has.

        """,
    }
  })
}

const rare_towns = """
  town,mayor,rail,cuts,worked
  Ash,yes,yes,no,yes
  Bay,yes,yes,no,yes
  Cove,yes,no,no,yes
  Dale,yes,no,yes,yes
  Elm,no,yes,no,no
  Fir,no,no,yes,yes
  Glen,no,no,no,no
  Holt,no,no,no,no
  """

test "without permission, too-rare patterns are left unexplained" with scenarios {
  with_tool(() => {
    expect run_command("- --min-towns 2", input: rare_towns) == CommandResult {
      stdout: """
        The program worked in 5 of 8 towns, going by the column "worked".
        The table has 6 patterns of 3 conditions.
        Cut-offs: consistency 100%, at least 2 towns.

        COMBINATIONS
        The set below covers 2 towns where the program worked, and none where it failed.
        Consistency 100% (2 of 2), coverage 40% (2 of 5)
        It was chosen from 1 merged pattern. No smaller set of them covers those towns.

        1. The program worked where "mayor" and "rail" are present, and "cuts" is absent.
           Consistency 100% (2 of 2), coverage 40% (2 of 5)
           Supported by 2 towns: Ash, Bay
           Under no other combination: all of these

        CONTRADICTIONS
        None. No two towns have identical conditions but different outcomes.

        UNEXPLAINED
        Worked in: Cove, Dale, Fir

        ASSUMPTIONS
        None. No combination covers a pattern that no town has.

        """,
    }
  })
}

test "with permission, too-rare patterns are named, and aren't assumptions" with scenarios {
  with_tool(() => {
    expect run_command(
      "- --min-towns 2 --allow-unobserved --truth-table --list-merged",
      input: rare_towns,
    )
      == CommandResult {
        stdout: """
          The program worked in 5 of 8 towns, going by the column "worked".
          The table has 6 patterns of 3 conditions.
          Cut-offs: consistency 100%, at least 2 towns.

          COMBINATIONS
          The set below covers 4 towns where the program worked, and none where it failed.
          Consistency 100% (4 of 4), coverage 80% (4 of 5)
          It was chosen from 1 merged pattern. No smaller set of them covers those towns.

          1. The program worked where "mayor" is present.
             Consistency 100% (4 of 4), coverage 80% (4 of 5)
             Supported by 4 towns: Ash, Bay, Cove, Dale
             Under no other combination: all of these
             Too rare to class: Cove, Dale
             Assumes success in 1 pattern that no town has

          CONTRADICTIONS
          None. No two towns have identical conditions but different outcomes.

          UNEXPLAINED
          Worked in: Fir

          ASSUMPTIONS
          No town has these patterns, so there's no evidence that the program works in them.

          Combination 1 assumes that it would still work:
          - where "rail" and "cuts" are present (1 pattern)

          TRUTH TABLE
          - success, 100% (2 of 2), where "mayor" and "rail" are present, and "cuts" is absent: Ash, Bay
          - too rare, 100% (1 of 1), where "mayor" is present, and "rail" and "cuts" are absent: Cove
          - too rare, 100% (1 of 1), where "mayor" and "cuts" are present, and "rail" is absent: Dale
          - too rare, 100% (1 of 1), where "cuts" is present, and "mayor" and "rail" are absent: Fir
          - failure, 0% (0 of 2), where "mayor", "rail" and "cuts" are absent: Glen, Holt
          - failure, 0% (0 of 1), where "rail" is present, and "mayor" and "cuts" are absent: Elm

          MERGED PATTERNS
          - where "mayor" is present

          """,
      }
  })
}

const mixed_towns = """
  town,mayor,rail,cuts,worked
  Ash,yes,no,no,yes
  Bay,yes,yes,no,yes
  Cove,yes,no,no,no
  Dale,yes,yes,no,yes
  Elm,yes,no,no,yes
  Fir,yes,yes,no,no
  Glen,yes,yes,no,yes
  Holt,yes,yes,no,yes
  Ivy,no,yes,no,yes
  Kent,no,yes,no,no
  Lea,yes,no,yes,yes
  """

test "a contradiction can be in any class" with scenarios {
  with_tool(() => {
    expect run_command("- --consistency 60 --min-towns 4 --allow-unobserved", input: mixed_towns)
      == CommandResult {
        stdout: """
          The program worked in 8 of 11 towns, going by the column "worked".
          The table has 4 patterns of 3 conditions.
          Cut-offs: consistency 60%, at least 4 towns.

          COMBINATIONS
          The set below covers 7 towns where the program worked, and 2 where it failed.
          Consistency 77% (7 of 9), coverage 87% (7 of 8)
          It was chosen from 1 merged pattern. No smaller set of them covers those towns.

          1. The program worked where "mayor" is present.
             Consistency 77% (7 of 9), coverage 87% (7 of 8)
             Supported by 7 towns: Ash, Bay, Dale, Elm, Glen, Holt, Lea
             Under no other combination: all of these
             Failed in: Cove, Fir
             Too rare to class: Ash, Cove, Elm, Lea
             Assumes success in 1 pattern that no town has

          CONTRADICTIONS
          These towns have identical conditions but different outcomes.

          - Outcomes differ where "mayor" is present, and "rail" and "cuts" are absent.
            Worked in: Ash, Elm
            Failed in: Cove
            Classed as: too rare

          - Outcomes differ where "mayor" and "rail" are present, and "cuts" is absent.
            Worked in: Bay, Dale, Glen, Holt
            Failed in: Fir
            Classed as: success

          - Outcomes differ where "rail" is present, and "mayor" and "cuts" are absent.
            Worked in: Ivy
            Failed in: Kent
            Classed as: failure

          UNEXPLAINED
          Worked in: Ivy

          ASSUMPTIONS
          No town has these patterns, so there's no evidence that the program works in them.

          Combination 1 assumes that it would still work:
          - where "rail" and "cuts" are present (1 pattern)

          """,
      }
  })
}

test "with no success pattern, every town where it worked is unexplained" with scenarios {
  with_tool(() => {
    expect run_command("- --consistency 60 --min-towns 6 --allow-unobserved", input: mixed_towns)
      == CommandResult {
        stdout: """
          The program worked in 8 of 11 towns, going by the column "worked".
          The table has 4 patterns of 3 conditions.
          Cut-offs: consistency 60%, at least 6 towns.

          COMBINATIONS
          None. No pattern is classed as a success.

          CONTRADICTIONS
          These towns have identical conditions but different outcomes.

          - Outcomes differ where "mayor" is present, and "rail" and "cuts" are absent.
            Worked in: Ash, Elm
            Failed in: Cove
            Classed as: too rare

          - Outcomes differ where "mayor" and "rail" are present, and "cuts" is absent.
            Worked in: Bay, Dale, Glen, Holt
            Failed in: Fir
            Classed as: too rare

          - Outcomes differ where "rail" is present, and "mayor" and "cuts" are absent.
            Worked in: Ivy
            Failed in: Kent
            Classed as: failure

          UNEXPLAINED
          Worked in: Ash, Bay, Dale, Elm, Glen, Holt, Ivy, Lea

          ASSUMPTIONS
          None. No combination covers a pattern that no town has.

          """,
      }
  })
}

test "a cut-off that's out of range, or not a whole number, is a bad option" with scenarios {
  with_tool(() => {
    for (option, values) in [
      ("--consistency", ["50", "101", "-75", "75.5", "75%", "most"]),
      ("--min-towns", ["0", "-1", "2.5", "2%", "1e3", "few"]),
    ] {
      for value in values {
        refusal = run_command("- {option} {value}", input: mixed_towns)
        expect refusal.exit_code == 2 and refusal.stdout == "" and refusal.stderr.contains(option)
      }
    }
  })
}

test "either cut-off changes the report, even at its default" with scenarios {
  with_tool(() => {
    for (options, line) in [
      ("--consistency 100", "consistency 100%, at least 1 town"),
      ("--min-towns 1", "consistency 100%, at least 1 town"),
      ("--consistency 51 --min-towns 1000", "consistency 51%, at least 1,000 towns"),
    ] {
      report = run_command("towns.csv {options}").stdout
      expect report.lines()[2] == "Cut-offs: {line}." and report.contains("\nUNEXPLAINED\n")
    }
  })
}

const nine_towns = """
  town,mayor,rail,cuts,worked
  Ash,yes,yes,no,yes
  Bay,yes,no,no,yes
  Cove,no,no,no,no
  Dale,no,yes,no,yes
  Elm,yes,yes,no,yes
  Fir,yes,no,yes,yes
  Glen,no,yes,yes,no
  Holt,yes,yes,yes,yes
  Ivy,no,no,yes,no
  """

test "a list of over --max-names towns gives the first ones, and how many more" with scenarios {
  with_tool(() => {
    expect run_command("- --max-names 2", input: nine_towns) == CommandResult {
      stdout: """
        The program worked in 6 of 9 towns, going by the column "worked".
        The table has 8 patterns of 3 conditions.

        COMBINATIONS
        The set below covers 6 towns where the program worked, and none where it failed.
        It was chosen from 2 merged patterns. No smaller set of them covers those towns.

        1. The program worked where "mayor" is present.
           Supported by 5 towns: Ash, Bay, and 3 more
           Under no other combination: Bay, Fir, and 1 more

        2. The program worked where "rail" is present, and "cuts" is absent.
           Supported by 3 towns: Ash, Dale, and 1 more
           Under no other combination: Dale

        CONTRADICTIONS
        None. No two towns have identical conditions but different outcomes.

        ASSUMPTIONS
        None. No combination covers a pattern that no town has.

        """,
    }
  })
}

test "a list of just --max-names towns is whole" with scenarios {
  with_tool(() => {
    expect run_command("- --max-names 3", input: nine_towns) == CommandResult {
      stdout: """
        The program worked in 6 of 9 towns, going by the column "worked".
        The table has 8 patterns of 3 conditions.

        COMBINATIONS
        The set below covers 6 towns where the program worked, and none where it failed.
        It was chosen from 2 merged patterns. No smaller set of them covers those towns.

        1. The program worked where "mayor" is present.
           Supported by 5 towns: Ash, Bay, Elm, and 2 more
           Under no other combination: Bay, Fir, Holt

        2. The program worked where "rail" is present, and "cuts" is absent.
           Supported by 3 towns: Ash, Dale, Elm
           Under no other combination: Dale

        CONTRADICTIONS
        None. No two towns have identical conditions but different outcomes.

        ASSUMPTIONS
        None. No combination covers a pattern that no town has.

        """,
    }
  })
}

test "the truth table's towns are shortened, and lists of conditions aren't" with scenarios {
  input = """
    town,mayor,rail,cuts,worked
    Moor,yes,yes,yes,yes
    Ash,yes,yes,yes,yes
    Kent,no,yes,yes,no
    Bay,yes,yes,yes,yes
    Lea,no,yes,yes,no
    Cove,yes,yes,yes,yes
    Nook,yes,no,no,no
    """
  with_tool(() => {
    expect run_command("- --max-names 1 --truth-table --list-merged", input: input)
      == CommandResult {
        stdout: """
          The program worked in 4 of 7 towns, going by the column "worked".
          The table has 3 patterns of 3 conditions.

          COMBINATIONS
          The set below covers 4 towns where the program worked, and none where it failed.
          It was chosen from 1 merged pattern. No smaller set of them covers those towns.

          1. The program worked where "mayor", "rail" and "cuts" are present.
             Supported by 4 towns: Moor, and 3 more
             Under no other combination: all of these

          CONTRADICTIONS
          None. No two towns have identical conditions but different outcomes.

          ASSUMPTIONS
          None. No combination covers a pattern that no town has.

          TRUTH TABLE
          - success, 100% (4 of 4), where "mayor", "rail" and "cuts" are present: Moor, and 3 more
          - failure, 0% (0 of 2), where "rail" and "cuts" are present, and "mayor" is absent: Kent, and 1 more
          - failure, 0% (0 of 1), where "mayor" is present, and "rail" and "cuts" are absent: Nook

          MERGED PATTERNS
          - where "mayor", "rail" and "cuts" are present

          """,
      }
  })
}

test "--max-names works with cut-offs" with scenarios {
  input = """
    town,mayor,rail,cuts,worked
    Ash,yes,yes,no,yes
    Bay,yes,no,no,yes
    Cove,yes,yes,no,no
    Dale,yes,yes,no,yes
    Elm,yes,no,no,yes
    Fir,yes,no,no,yes
    Glen,yes,no,no,yes
    Holt,no,no,no,no
    Ivy,no,no,no,no
    Kent,no,no,no,no
    Lea,no,no,no,no
    Moor,no,no,no,no
    Nook,no,yes,yes,yes
    """
  with_tool(() => {
    expect run_command("- --max-names 3 --consistency 60 --min-towns 2 --truth-table", input: input)
      == CommandResult {
        stdout: """
          The program worked in 7 of 13 towns, going by the column "worked".
          The table has 4 patterns of 3 conditions.
          Cut-offs: consistency 60%, at least 2 towns.

          COMBINATIONS
          The set below covers 6 towns where the program worked, and 1 where it failed.
          Consistency 85% (6 of 7), coverage 85% (6 of 7)
          It was chosen from 1 merged pattern. No smaller set of them covers those towns.

          1. The program worked where "mayor" is present, and "cuts" is absent.
             Consistency 85% (6 of 7), coverage 85% (6 of 7)
             Supported by 6 towns: Ash, Bay, Dale, and 3 more
             Under no other combination: all of these
             Failed in: Cove

          CONTRADICTIONS
          These towns have identical conditions but different outcomes.

          - Outcomes differ where "mayor" and "rail" are present, and "cuts" is absent.
            Worked in: Ash, Dale
            Failed in: Cove
            Classed as: success

          UNEXPLAINED
          Worked in: Nook

          ASSUMPTIONS
          None. No combination covers a pattern that no town has.

          TRUTH TABLE
          - success, 100% (4 of 4), where "mayor" is present, and "rail" and "cuts" are absent: Bay, Elm, Fir, and 1 more
          - too rare, 100% (1 of 1), where "rail" and "cuts" are present, and "mayor" is absent: Nook
          - success, 66% (2 of 3), where "mayor" and "rail" are present, and "cuts" is absent: Ash, Cove, Dale
          - failure, 0% (0 of 5), where "mayor", "rail" and "cuts" are absent: Holt, Ivy, Kent, and 2 more

          """,
      }
  })
}

test "a name with a comma counts as one town" with scenarios {
  input = """
    town,mayor,rail,worked
    "Bay, East",yes,yes,yes
    "Bay, West",yes,no,yes
    Ash,no,no,no
    Cove,yes,yes,yes
    "Dale, Upper",yes,no,yes
    """
  with_tool(() => {
    expect run_command("- --max-names 2", input: input) == CommandResult {
      stdout: """
        The program worked in 4 of 5 towns, going by the column "worked".
        The table has 3 patterns of 2 conditions.

        COMBINATIONS
        The set below covers 4 towns where the program worked, and none where it failed.
        It was chosen from 1 merged pattern. No smaller set of them covers those towns.

        1. The program worked where "mayor" is present.
           Supported by 4 towns: "Bay, East", "Bay, West", and 2 more
           Under no other combination: all of these

        CONTRADICTIONS
        None. No two towns have identical conditions but different outcomes.

        ASSUMPTIONS
        None. No combination covers a pattern that no town has.

        """,
    }
  })
}

test "--max-names leaves the assumptions as they are" with scenarios {
  input = """
    town,mayor,rail,cuts,worked
    Ash,yes,yes,no,yes
    Bay,yes,no,no,yes
    Cove,no,no,no,no
    Dale,yes,no,yes,yes
    Elm,yes,yes,no,yes
    Fir,no,yes,yes,no
    """
  with_tool(() => {
    expect run_command("- --max-names 1 --allow-unobserved", input: input) == CommandResult {
      stdout: """
        The program worked in 4 of 6 towns, going by the column "worked".
        The table has 5 patterns of 3 conditions.

        COMBINATIONS
        The set below covers 4 towns where the program worked, and none where it failed.
        It was chosen from 3 merged patterns. No smaller set of them covers those towns.

        1. The program worked where "mayor" is present.
           Supported by 4 towns: Ash, and 3 more
           Under no other combination: all of these
           Assumes success in 1 pattern that no town has

        CONTRADICTIONS
        None. No two towns have identical conditions but different outcomes.

        ASSUMPTIONS
        No town has these patterns, so there's no evidence that the program works in them.

        Combination 1 assumes that it would still work:
        - where "rail" and "cuts" are present (1 pattern)

        """,
    }
  })
}

test "the number of further towns is written like other counts" with scenarios {
  successes = List.filled_by(1003, at => "s{at + 1},1,1\n").join("")
  input = "town,mayor,worked\n{successes}s1004,0,0\n"
  with_tool(() => {
    expect run_command("- --max-names 2", input: input) == CommandResult {
      stdout: """
        The program worked in 1,003 of 1,004 towns, going by the column "worked".
        The table has 2 patterns of 1 condition.

        COMBINATIONS
        The set below covers 1,003 towns where the program worked, and none where it failed.
        It was chosen from 1 merged pattern. No smaller set of them covers those towns.

        1. The program worked where "mayor" is present.
           Supported by 1,003 towns: s1, s2, and 1,001 more
           Under no other combination: all of these

        CONTRADICTIONS
        None. No two towns have identical conditions but different outcomes.

        ASSUMPTIONS
        None. No combination covers a pattern that no town has.

        """,
    }
  })
}

test "--max-names is in the help, and only takes a whole number from 1" with scenarios {
  with_tool(() => {
    expect run_command("--help").stdout.contains("--max-names N")
    for value in ["0", "-1", "2.5", "1e3", "1,000", "few", "", "9223372036854775808"] {
      refusal = run_command("- --max-names {value}", input: nine_towns)
      expect refusal.exit_code == 2 and refusal.stdout == ""
      expect refusal.stderr.contains("--max-names")
    }

    expect run_command("- --max-names 9223372036854775807", input: nine_towns)
      == run_command("-", input: nine_towns)
  })
}

test "--max-names hides no failed, too-rare, contradictory or unexplained town" with scenarios {
  with_tool(() => {
    options = "- --max-names 1 --consistency 60 --allow-unobserved"
    expect run_command("{options} --min-towns 4", input: mixed_towns).stdout.contains("""
      Supported by 7 towns: Ash, and 6 more
         Under no other combination: all of these
         Failed in: Cove, Fir
         Too rare to class: Ash, Cove, Elm, Lea
      """)
    expect run_command("{options} --min-towns 6", input: mixed_towns).stdout
      .contains("\nUNEXPLAINED\nWorked in: Ash, Bay, Dale, Elm, Glen, Holt, Ivy, Lea\n")

    twins = "town,a,ok\nAsh,1,1\nBay,1,0\nCove,1,1\nDale,1,0"
    expect run_command("- --max-names 1", input: twins).stdout
      .contains("  Worked in: Ash, Cove\n  Failed in: Bay, Dale\n")
  })
}

fn refused(message: Str) -> CommandResult {
  CommandResult { exit_code: 1, stderr: "conditions: {message}\n" }
}

test "stray quotes and ditto marks are refused at the row where they begin" with scenarios {
  stray = """
    town,mayor,rail,worked
    Ash,yes,no,yes
    "Bay,yes,no,no
    Cove,no,yes,yes
    Dale",no,no,no
    """
  ditto = """
    town,mayor,rail,worked
    Ash,yes,no,yes
    Bay,no,no,no
    ",yes,no,no
    ",no,yes,yes
    """
  with_tool(() => {
    problem = "the town's name has a line break, so look for a stray quote"
    expect run_command("-", input: stray + "\n") == refused("line 3: {problem}")
    expect run_command("-", input: ditto + "\n") == refused("line 4: {problem}")
  })
}

test "a name that's repeated with another i or other spaces is refused" with scenarios {
  with_tool(() => {
    turkish = "town,mayor,rail,worked\nİzmir,yes,no,yes\nİZMİR,yes,no,yes\nBursa,no,no,no\n"
    expect run_command("- --min-towns 2", input: turkish)
      == refused(`line 3: two towns are named "İZMİR"`)

    columns = "town,kira yardımı,KİRA YARDIMI,worked\nAsh,yes,no,yes\nBay,no,no,no\n"
    expect run_command("-", input: columns)
      == refused(`line 1: two columns are named "KİRA YARDIMI"`)

    spaced = "town,mayor,rail,worked\nNew Ash,yes,no,yes\nBay,no,no,no\nCove,no,yes,no\n"
    expect run_command("-", input: spaced + "New\u{a0} Ash\u{200b},yes,no,yes\n")
      == refused("line 5: two towns are named \"New\u{a0} Ash\u{200b}\"")
  })
}

test "other accents and a space still count, and names print as written" with scenarios {
  input = """
    town,mayor,rail,worked
    Évry,yes,no,yes
    Evry,yes,yes,yes
    New  Ash,yes,no,yes
    Newash,no,no,no
    İzmir,yes,yes,yes
    Aydın,no,yes,no
    """
  with_tool(() => {
    expect run_command("-", input: input + "\n") == CommandResult {
      stdout: """
        The program worked in 4 of 6 towns, going by the column "worked".
        The table has 4 patterns of 2 conditions.

        COMBINATIONS
        The set below covers 4 towns where the program worked, and none where it failed.
        It was chosen from 1 merged pattern. No smaller set of them covers those towns.

        1. The program worked where "mayor" is present.
           Supported by 4 towns: Évry, Evry, New  Ash, İzmir
           Under no other combination: all of these

        CONTRADICTIONS
        None. No two towns have identical conditions but different outcomes.

        ASSUMPTIONS
        None. No combination covers a pattern that no town has.

        """,
    }
  })
}

test "a heading that's wrapped in its cell reads as one line" with scenarios {
  input = "town,\"matching \r\nfunds\",rail,\"program\n\nworked\"\r\n"
    + "Ash,yes,no,yes\r\nBay,no,no,no\r\nCove,yes,no,yes\r\n"
  with_tool(() => {
    expect run_command("- --truth-table", input: input) == CommandResult {
      stdout: """
        The program worked in 2 of 3 towns, going by the column "program worked".
        The table has 2 patterns of 2 conditions.

        COMBINATIONS
        The set below covers 2 towns where the program worked, and none where it failed.
        It was chosen from 1 merged pattern. No smaller set of them covers those towns.

        1. The program worked where "matching funds" is present, and "rail" is absent.
           Supported by 2 towns: Ash, Cove
           Under no other combination: all of these

        CONTRADICTIONS
        None. No two towns have identical conditions but different outcomes.

        ASSUMPTIONS
        None. No combination covers a pattern that no town has.

        TRUTH TABLE
        - success, 100% (2 of 2), where "matching funds" is present, and "rail" is absent: Ash, Cove
        - failure, 0% (0 of 1), where "matching funds" and "rail" are absent: Bay

        """,
    }
  })
}

test "names that could read as something else are quoted" with scenarios {
  input = `town,"a"" and ""b","6"" mains",worked`
    + "\n"
    + `"Ash"", ""Bay",yes,no,yes`
    + "\n"
    + "and 3 more,yes,no,yes\nall of these,yes,no,yes\nAndover,yes,no,yes\n"
    + `"Big ""K""",no,no,no`
    + "\n"
    + "Cove,no,no,yes\n"
  with_tool(() => {
    expect run_command("- --max-names 3", input: input) == CommandResult {
      stdout: """
        The program worked in 5 of 6 towns, going by the column "worked".
        The table has 2 patterns of 2 conditions.

        COMBINATIONS
        The set below covers 4 towns where the program worked, and none where it failed.
        It was chosen from 1 merged pattern. No smaller set of them covers those towns.

        1. The program worked where "a"" and ""b" is present, and "6"" mains" is absent.
           Supported by 4 towns: "Ash"", ""Bay", "and 3 more", "all of these", and 1 more
           Under no other combination: all of these

        CONTRADICTIONS
        These towns have identical conditions but different outcomes. Their patterns are
        classed as failures, so the successes among them are left unexplained.

        - Outcomes differ where "a"" and ""b" and "6"" mains" are absent.
          Worked in: Cove
          Failed in: "Big ""K""\"

        ASSUMPTIONS
        None. No combination covers a pattern that no town has.

        """,
    }
  })
}
