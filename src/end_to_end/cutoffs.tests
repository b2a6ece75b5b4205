// --consistency and --min-towns.
import server/scenarios { CommandResult, run_command }
import /src/main { contradictory_towns, with_tool }

const rare_towns = """
  town,mayor,rail,cuts,worked
  Ash,yes,yes,no,yes
  Bay,yes,yes,no,yes
  Cove,yes,no,no,yes
  Dale,yes,no,yes,yes
  Elm,no,yes,no,no
  Fir,no,no,yes,yes
  Glen,no,no,no,no
  Holt,no,no,no,no
  """

test "a cut-off that's out of range, or not a whole number, is a bad option" with scenarios {
  with_tool(() => {
    for (option, values) in [
      ("--consistency", ["50", "101", "-75", "75.5", "75%", "most"]),
      ("--min-towns", ["0", "-1", "2.5", "2%", "1e3", "few"]),
    ] {
      for value in values {
        refusal = run_command("- {option} {value}", input: contradictory_towns)
        expect refusal.exit_code == 2 and refusal.stdout == "" and refusal.stderr.contains(option)
      }
    }
  })
}

test "either cut-off changes the report, even at its default" with scenarios {
  with_tool(() => {
    for (options, line) in [
      ("--consistency 100", "consistency 100%, at least 1 town"),
      ("--min-towns 1", "consistency 100%, at least 1 town"),
      ("--consistency 51 --min-towns 1000", "consistency 51%, at least 1,000 towns"),
    ] {
      report = run_command("towns.csv {options}").stdout
      expect report.lines()[2] == "Cut-offs: {line}." and report.contains("\nUNEXPLAINED\n")
    }
  })
}

test "a contradiction is a success or a failure by its exact consistency" with scenarios {
  input = """
    town,mayor,rail,cuts,worked
    Ash,yes,yes,no,yes
    Bay,yes,no,no,yes
    Cove,yes,yes,no,no
    Dale,yes,yes,no,yes
    Elm,no,yes,yes,yes
    Fir,yes,no,no,yes
    Glen,yes,yes,no,yes
    Holt,no,yes,yes,no
    Ivy,no,yes,yes,yes
    Kent,yes,no,yes,no
    Lea,no,no,yes,yes
    Moor,no,no,no,no
    """
  with_tool(() => {
    expect run_command("- --consistency 67 --truth-table", input: input) == CommandResult {
      stdout: """
        The program worked in 8 of 12 towns, going by the column "worked".
        The table has 6 patterns of 3 conditions.
        Cut-offs: consistency 67%, at least 1 town.

        COMBINATIONS
        The set below covers 6 towns where the program worked, and 1 where it failed.
        Consistency 85% (6 of 7), coverage 75% (6 of 8)
        It was chosen from 2 merged patterns. No smaller set of them covers those towns.

        1. The program worked where "mayor" is present, and "cuts" is absent.
           Consistency 83% (5 of 6), coverage 62% (5 of 8)
           Supported by 5 towns: Ash, Bay, Dale, Fir, Glen
           Under no other combination: all of these
           Failed in: Cove

        2. The program worked where "cuts" is present, and "mayor" and "rail" are absent.
           Consistency 100% (1 of 1), coverage 12% (1 of 8)
           Supported by 1 town: Lea
           Under no other combination: all of these

        CONTRADICTIONS
        These towns have identical conditions but different outcomes.

        - Outcomes differ where "mayor" and "rail" are present, and "cuts" is absent.
          Worked in: Ash, Dale, Glen
          Failed in: Cove
          Classed as: success

        - Outcomes differ where "rail" and "cuts" are present, and "mayor" is absent.
          Worked in: Elm, Ivy
          Failed in: Holt
          Classed as: failure

        UNEXPLAINED
        Worked in: Elm, Ivy

        ASSUMPTIONS
        None. No combination covers a pattern that no town has.

        TRUTH TABLE
        - success, 100% (2 of 2), where "mayor" is present, and "rail" and "cuts" are absent: Bay, Fir
        - success, 100% (1 of 1), where "cuts" is present, and "mayor" and "rail" are absent: Lea
        - success, 75% (3 of 4), where "mayor" and "rail" are present, and "cuts" is absent: Ash, Cove, Dale, Glen
        - failure, 66% (2 of 3), where "rail" and "cuts" are present, and "mayor" is absent: Elm, Holt, Ivy
        - failure, 0% (0 of 1), where "mayor" and "cuts" are present, and "rail" is absent: Kent
        - failure, 0% (0 of 1), where "mayor", "rail" and "cuts" are absent: Moor

        """,
    }
  })
}

test "a town under two combinations counts once" with scenarios {
  input = """
    town,mayor,rail,cuts,worked
    Ash,yes,yes,no,yes
    Bay,yes,yes,no,no
    Cove,yes,yes,no,yes
    Dale,yes,yes,no,yes
    Elm,yes,no,no,yes
    Fir,yes,no,yes,yes
    Glen,yes,yes,yes,yes
    Holt,no,yes,yes,yes
    Ivy,no,no,no,no
    Kent,no,yes,no,no
    Lea,no,no,yes,no
    Moor,yes,yes,yes,yes
    Nook,yes,yes,yes,no
    Oak,yes,yes,yes,yes
    """
  with_tool(() => {
    expect run_command("- --consistency 75", input: input) == CommandResult {
      stdout: """
        The program worked in 9 of 14 towns, going by the column "worked".
        The table has 8 patterns of 3 conditions.
        Cut-offs: consistency 75%, at least 1 town.

        COMBINATIONS
        The set below covers 9 towns where the program worked, and 2 where it failed.
        Consistency 81% (9 of 11), coverage 100% (9 of 9)
        It was chosen from 2 merged patterns. No smaller set of them covers those towns.

        1. The program worked where "mayor" is present.
           Consistency 80% (8 of 10), coverage 88% (8 of 9)
           Supported by 8 towns: Ash, Cove, Dale, Elm, Fir, Glen, Moor, Oak
           Under no other combination: Ash, Cove, Dale, Elm, Fir
           Failed in: Bay, Nook

        2. The program worked where "rail" and "cuts" are present.
           Consistency 80% (4 of 5), coverage 44% (4 of 9)
           Supported by 4 towns: Glen, Holt, Moor, Oak
           Under no other combination: Holt
           Failed in: Nook

        CONTRADICTIONS
        These towns have identical conditions but different outcomes.

        - Outcomes differ where "mayor" and "rail" are present, and "cuts" is absent.
          Worked in: Ash, Cove, Dale
          Failed in: Bay
          Classed as: success

        - Outcomes differ where "mayor", "rail" and "cuts" are present.
          Worked in: Glen, Moor, Oak
          Failed in: Nook
          Classed as: success

        UNEXPLAINED
        None.

        ASSUMPTIONS
        None. No combination covers a pattern that no town has.

        """,
    }
  })
}

test "without permission, too-rare patterns are left unexplained" with scenarios {
  with_tool(() => {
    expect run_command("- --min-towns 2", input: rare_towns) == CommandResult {
      stdout: """
        The program worked in 5 of 8 towns, going by the column "worked".
        The table has 6 patterns of 3 conditions.
        Cut-offs: consistency 100%, at least 2 towns.

        COMBINATIONS
        The set below covers 2 towns where the program worked, and none where it failed.
        Consistency 100% (2 of 2), coverage 40% (2 of 5)
        It was chosen from 1 merged pattern. No smaller set of them covers those towns.

        1. The program worked where "mayor" and "rail" are present, and "cuts" is absent.
           Consistency 100% (2 of 2), coverage 40% (2 of 5)
           Supported by 2 towns: Ash, Bay
           Under no other combination: all of these

        CONTRADICTIONS
        None. No two towns have identical conditions but different outcomes.

        UNEXPLAINED
        Worked in: Cove, Dale, Fir

        ASSUMPTIONS
        None. No combination covers a pattern that no town has.

        """,
    }
  })
}

test "with permission, too-rare patterns are named, and aren't assumptions" with scenarios {
  with_tool(() => {
    expect run_command(
      "- --min-towns 2 --allow-unobserved --truth-table --list-merged",
      input: rare_towns,
    )
      == CommandResult {
        stdout: """
          The program worked in 5 of 8 towns, going by the column "worked".
          The table has 6 patterns of 3 conditions.
          Cut-offs: consistency 100%, at least 2 towns.

          COMBINATIONS
          The set below covers 4 towns where the program worked, and none where it failed.
          Consistency 100% (4 of 4), coverage 80% (4 of 5)
          It was chosen from 1 merged pattern. No smaller set of them covers those towns.

          1. The program worked where "mayor" is present.
             Consistency 100% (4 of 4), coverage 80% (4 of 5)
             Supported by 4 towns: Ash, Bay, Cove, Dale
             Under no other combination: all of these
             Too rare to class: Cove, Dale
             Assumes success in 1 pattern that no town has

          CONTRADICTIONS
          None. No two towns have identical conditions but different outcomes.

          UNEXPLAINED
          Worked in: Fir

          ASSUMPTIONS
          No town has these patterns, so there's no evidence that the program works in them.

          Combination 1 assumes that it would still work:
          - where "rail" and "cuts" are present (1 pattern)

          TRUTH TABLE
          - success, 100% (2 of 2), where "mayor" and "rail" are present, and "cuts" is absent: Ash, Bay
          - too rare, 100% (1 of 1), where "mayor" is present, and "rail" and "cuts" are absent: Cove
          - too rare, 100% (1 of 1), where "mayor" and "cuts" are present, and "rail" is absent: Dale
          - too rare, 100% (1 of 1), where "cuts" is present, and "mayor" and "rail" are absent: Fir
          - failure, 0% (0 of 2), where "mayor", "rail" and "cuts" are absent: Glen, Holt
          - failure, 0% (0 of 1), where "rail" is present, and "mayor" and "cuts" are absent: Elm

          MERGED PATTERNS
          - where "mayor" is present

          """,
      }
  })
}

test "a contradiction can be in any class" with scenarios {
  with_tool(() => {
    expect run_command(
      "- --consistency 60 --min-towns 4 --allow-unobserved",
      input: contradictory_towns,
    )
      == CommandResult {
        stdout: """
          The program worked in 8 of 11 towns, going by the column "worked".
          The table has 4 patterns of 3 conditions.
          Cut-offs: consistency 60%, at least 4 towns.

          COMBINATIONS
          The set below covers 7 towns where the program worked, and 2 where it failed.
          Consistency 77% (7 of 9), coverage 87% (7 of 8)
          It was chosen from 1 merged pattern. No smaller set of them covers those towns.

          1. The program worked where "mayor" is present.
             Consistency 77% (7 of 9), coverage 87% (7 of 8)
             Supported by 7 towns: Ash, Bay, Dale, Elm, Glen, Holt, Lea
             Under no other combination: all of these
             Failed in: Cove, Fir
             Too rare to class: Ash, Cove, Elm, Lea
             Assumes success in 1 pattern that no town has

          CONTRADICTIONS
          These towns have identical conditions but different outcomes.

          - Outcomes differ where "mayor" is present, and "rail" and "cuts" are absent.
            Worked in: Ash, Elm
            Failed in: Cove
            Classed as: too rare

          - Outcomes differ where "mayor" and "rail" are present, and "cuts" is absent.
            Worked in: Bay, Dale, Glen, Holt
            Failed in: Fir
            Classed as: success

          - Outcomes differ where "rail" is present, and "mayor" and "cuts" are absent.
            Worked in: Ivy
            Failed in: Kent
            Classed as: failure

          UNEXPLAINED
          Worked in: Ivy

          ASSUMPTIONS
          No town has these patterns, so there's no evidence that the program works in them.

          Combination 1 assumes that it would still work:
          - where "rail" and "cuts" are present (1 pattern)

          """,
      }
  })
}

test "with no success pattern, every town where it worked is unexplained" with scenarios {
  with_tool(() => {
    expect run_command(
      "- --consistency 60 --min-towns 6 --allow-unobserved",
      input: contradictory_towns,
    )
      == CommandResult {
        stdout: """
          The program worked in 8 of 11 towns, going by the column "worked".
          The table has 4 patterns of 3 conditions.
          Cut-offs: consistency 60%, at least 6 towns.

          COMBINATIONS
          None. No pattern is classed as a success.

          CONTRADICTIONS
          These towns have identical conditions but different outcomes.

          - Outcomes differ where "mayor" is present, and "rail" and "cuts" are absent.
            Worked in: Ash, Elm
            Failed in: Cove
            Classed as: too rare

          - Outcomes differ where "mayor" and "rail" are present, and "cuts" is absent.
            Worked in: Bay, Dale, Glen, Holt
            Failed in: Fir
            Classed as: too rare

          - Outcomes differ where "rail" is present, and "mayor" and "cuts" are absent.
            Worked in: Ivy
            Failed in: Kent
            Classed as: failure

          UNEXPLAINED
          Worked in: Ash, Bay, Dale, Elm, Glen, Holt, Ivy, Lea

          ASSUMPTIONS
          None. No combination covers a pattern that no town has.

          """,
      }
  })
}
