// Which lists --max-names shortens, and how.
import server/scenarios { CommandResult, run_command }
import /src/main { contradictory_towns, with_tool }

const nine_towns = """
  town,mayor,rail,cuts,worked
  Ash,yes,yes,no,yes
  Bay,yes,no,no,yes
  Cove,no,no,no,no
  Dale,no,yes,no,yes
  Elm,yes,yes,no,yes
  Fir,yes,no,yes,yes
  Glen,no,yes,yes,no
  Holt,yes,yes,yes,yes
  Ivy,no,no,yes,no
  """

test "--max-names is in the help, and only takes a whole number from 1" with scenarios {
  with_tool(() => {
    expect run_command("--help").stdout.contains("--max-names N")
    for value in ["0", "-1", "2.5", "1e3", "1,000", "few", "", "9223372036854775808"] {
      refusal = run_command("- --max-names {value}", input: nine_towns)
      expect refusal.exit_code == 2 and refusal.stdout == ""
      expect refusal.stderr.contains("--max-names")
    }

    expect run_command("- --max-names 9223372036854775807", input: nine_towns)
      == run_command("-", input: nine_towns)
  })
}

test "a list of over --max-names towns gives the first ones, and how many more" with scenarios {
  with_tool(() => {
    expect run_command("- --max-names 2", input: nine_towns) == CommandResult {
      stdout: """
        The program worked in 6 of 9 towns, going by the column "worked".
        The table has 8 patterns of 3 conditions.

        COMBINATIONS
        The set below covers 6 towns where the program worked, and none where it failed.
        It was chosen from 2 merged patterns. No smaller set of them covers those towns.

        1. The program worked where "mayor" is present.
           Supported by 5 towns: Ash, Bay, and 3 more
           Under no other combination: Bay, Fir, and 1 more

        2. The program worked where "rail" is present, and "cuts" is absent.
           Supported by 3 towns: Ash, Dale, and 1 more
           Under no other combination: Dale

        CONTRADICTIONS
        None. No two towns have identical conditions but different outcomes.

        ASSUMPTIONS
        None. No combination covers a pattern that no town has.

        """,
    }
  })
}

test "a list of just --max-names towns is whole" with scenarios {
  with_tool(() => {
    expect run_command("- --max-names 3", input: nine_towns) == CommandResult {
      stdout: """
        The program worked in 6 of 9 towns, going by the column "worked".
        The table has 8 patterns of 3 conditions.

        COMBINATIONS
        The set below covers 6 towns where the program worked, and none where it failed.
        It was chosen from 2 merged patterns. No smaller set of them covers those towns.

        1. The program worked where "mayor" is present.
           Supported by 5 towns: Ash, Bay, Elm, and 2 more
           Under no other combination: Bay, Fir, Holt

        2. The program worked where "rail" is present, and "cuts" is absent.
           Supported by 3 towns: Ash, Dale, Elm
           Under no other combination: Dale

        CONTRADICTIONS
        None. No two towns have identical conditions but different outcomes.

        ASSUMPTIONS
        None. No combination covers a pattern that no town has.

        """,
    }
  })
}

test "a name with a comma counts as one town" with scenarios {
  input = """
    town,mayor,rail,worked
    "Bay, East",yes,yes,yes
    "Bay, West",yes,no,yes
    Ash,no,no,no
    Cove,yes,yes,yes
    "Dale, Upper",yes,no,yes
    """
  with_tool(() => {
    expect run_command("- --max-names 2", input: input) == CommandResult {
      stdout: """
        The program worked in 4 of 5 towns, going by the column "worked".
        The table has 3 patterns of 2 conditions.

        COMBINATIONS
        The set below covers 4 towns where the program worked, and none where it failed.
        It was chosen from 1 merged pattern. No smaller set of them covers those towns.

        1. The program worked where "mayor" is present.
           Supported by 4 towns: "Bay, East", "Bay, West", and 2 more
           Under no other combination: all of these

        CONTRADICTIONS
        None. No two towns have identical conditions but different outcomes.

        ASSUMPTIONS
        None. No combination covers a pattern that no town has.

        """,
    }
  })
}

test "the number of further towns is written like other counts" with scenarios {
  successes = List.filled_by(1003, at => "s{at + 1},1,1\n").join("")
  input = "town,mayor,worked\n{successes}s1004,0,0\n"
  with_tool(() => {
    expect run_command("- --max-names 2", input: input) == CommandResult {
      stdout: """
        The program worked in 1,003 of 1,004 towns, going by the column "worked".
        The table has 2 patterns of 1 condition.

        COMBINATIONS
        The set below covers 1,003 towns where the program worked, and none where it failed.
        It was chosen from 1 merged pattern. No smaller set of them covers those towns.

        1. The program worked where "mayor" is present.
           Supported by 1,003 towns: s1, s2, and 1,001 more
           Under no other combination: all of these

        CONTRADICTIONS
        None. No two towns have identical conditions but different outcomes.

        ASSUMPTIONS
        None. No combination covers a pattern that no town has.

        """,
    }
  })
}

test "the truth table's towns are shortened, and lists of conditions aren't" with scenarios {
  input = """
    town,mayor,rail,cuts,worked
    Moor,yes,yes,yes,yes
    Ash,yes,yes,yes,yes
    Kent,no,yes,yes,no
    Bay,yes,yes,yes,yes
    Lea,no,yes,yes,no
    Cove,yes,yes,yes,yes
    Nook,yes,no,no,no
    """
  with_tool(() => {
    expect run_command("- --max-names 1 --truth-table --list-merged", input: input)
      == CommandResult {
        stdout: """
          The program worked in 4 of 7 towns, going by the column "worked".
          The table has 3 patterns of 3 conditions.

          COMBINATIONS
          The set below covers 4 towns where the program worked, and none where it failed.
          It was chosen from 1 merged pattern. No smaller set of them covers those towns.

          1. The program worked where "mayor", "rail" and "cuts" are present.
             Supported by 4 towns: Moor, and 3 more
             Under no other combination: all of these

          CONTRADICTIONS
          None. No two towns have identical conditions but different outcomes.

          ASSUMPTIONS
          None. No combination covers a pattern that no town has.

          TRUTH TABLE
          - success, 100% (4 of 4), where "mayor", "rail" and "cuts" are present: Moor, and 3 more
          - failure, 0% (0 of 2), where "rail" and "cuts" are present, and "mayor" is absent: Kent, and 1 more
          - failure, 0% (0 of 1), where "mayor" is present, and "rail" and "cuts" are absent: Nook

          MERGED PATTERNS
          - where "mayor", "rail" and "cuts" are present

          """,
      }
  })
}

test "--max-names works with cut-offs" with scenarios {
  input = """
    town,mayor,rail,cuts,worked
    Ash,yes,yes,no,yes
    Bay,yes,no,no,yes
    Cove,yes,yes,no,no
    Dale,yes,yes,no,yes
    Elm,yes,no,no,yes
    Fir,yes,no,no,yes
    Glen,yes,no,no,yes
    Holt,no,no,no,no
    Ivy,no,no,no,no
    Kent,no,no,no,no
    Lea,no,no,no,no
    Moor,no,no,no,no
    Nook,no,yes,yes,yes
    """
  with_tool(() => {
    expect run_command("- --max-names 3 --consistency 60 --min-towns 2 --truth-table", input: input)
      == CommandResult {
        stdout: """
          The program worked in 7 of 13 towns, going by the column "worked".
          The table has 4 patterns of 3 conditions.
          Cut-offs: consistency 60%, at least 2 towns.

          COMBINATIONS
          The set below covers 6 towns where the program worked, and 1 where it failed.
          Consistency 85% (6 of 7), coverage 85% (6 of 7)
          It was chosen from 1 merged pattern. No smaller set of them covers those towns.

          1. The program worked where "mayor" is present, and "cuts" is absent.
             Consistency 85% (6 of 7), coverage 85% (6 of 7)
             Supported by 6 towns: Ash, Bay, Dale, and 3 more
             Under no other combination: all of these
             Failed in: Cove

          CONTRADICTIONS
          These towns have identical conditions but different outcomes.

          - Outcomes differ where "mayor" and "rail" are present, and "cuts" is absent.
            Worked in: Ash, Dale
            Failed in: Cove
            Classed as: success

          UNEXPLAINED
          Worked in: Nook

          ASSUMPTIONS
          None. No combination covers a pattern that no town has.

          TRUTH TABLE
          - success, 100% (4 of 4), where "mayor" is present, and "rail" and "cuts" are absent: Bay, Elm, Fir, and 1 more
          - too rare, 100% (1 of 1), where "rail" and "cuts" are present, and "mayor" is absent: Nook
          - success, 66% (2 of 3), where "mayor" and "rail" are present, and "cuts" is absent: Ash, Cove, Dale
          - failure, 0% (0 of 5), where "mayor", "rail" and "cuts" are absent: Holt, Ivy, Kent, and 2 more

          """,
      }
  })
}

test "--max-names leaves the assumptions as they are" with scenarios {
  input = """
    town,mayor,rail,cuts,worked
    Ash,yes,yes,no,yes
    Bay,yes,no,no,yes
    Cove,no,no,no,no
    Dale,yes,no,yes,yes
    Elm,yes,yes,no,yes
    Fir,no,yes,yes,no
    """
  with_tool(() => {
    expect run_command("- --max-names 1 --allow-unobserved", input: input) == CommandResult {
      stdout: """
        The program worked in 4 of 6 towns, going by the column "worked".
        The table has 5 patterns of 3 conditions.

        COMBINATIONS
        The set below covers 4 towns where the program worked, and none where it failed.
        It was chosen from 3 merged patterns. No smaller set of them covers those towns.

        1. The program worked where "mayor" is present.
           Supported by 4 towns: Ash, and 3 more
           Under no other combination: all of these
           Assumes success in 1 pattern that no town has

        CONTRADICTIONS
        None. No two towns have identical conditions but different outcomes.

        ASSUMPTIONS
        No town has these patterns, so there's no evidence that the program works in them.

        Combination 1 assumes that it would still work:
        - where "rail" and "cuts" are present (1 pattern)

        """,
    }
  })
}

test "--max-names hides no failed, too-rare, contradictory or unexplained town" with scenarios {
  with_tool(() => {
    options = "- --max-names 1 --consistency 60 --allow-unobserved"
    expect run_command("{options} --min-towns 4", input: contradictory_towns).stdout.contains("""
      Supported by 7 towns: Ash, and 6 more
         Under no other combination: all of these
         Failed in: Cove, Fir
         Too rare to class: Ash, Cove, Elm, Lea
      """)
    expect run_command("{options} --min-towns 6", input: contradictory_towns).stdout
      .contains("\nUNEXPLAINED\nWorked in: Ash, Bay, Dale, Elm, Glen, Holt, Ivy, Lea\n")

    twins = "town,a,ok\nAsh,1,1\nBay,1,0\nCove,1,1\nDale,1,0"
    expect run_command("- --max-names 1", input: twins).stdout
      .contains("  Worked in: Ash, Cove\n  Failed in: Bay, Dale\n")
  })
}
