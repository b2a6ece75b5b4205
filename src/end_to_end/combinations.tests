// The report without cut-offs: its combinations, contradictions and assumptions.
import server/scenarios { CommandResult, run_command }
import /src/main { with_tool }

test "prints each combination as a sentence, with its towns" with scenarios {
  input = "town,a,b,ok\nAsh,1,1,1\nBay,1,0,1\nCove,0,1,1\nDale,0,0,0\nElm,0,1,1"
  with_tool(() => {
    expect run_command("-", input: input) == CommandResult {
      stdout: """
        The program worked in 4 of 5 towns, going by the column "ok".
        The table has 4 patterns of 2 conditions.

        COMBINATIONS
        The set below covers 4 towns where the program worked, and none where it failed.
        It was chosen from 2 merged patterns. No smaller set of them covers those towns.

        1. The program worked where "a" is present.
           Supported by 2 towns: Ash, Bay
           Under no other combination: Bay

        2. The program worked where "b" is present.
           Supported by 3 towns: Ash, Cove, Elm
           Under no other combination: Cove, Elm

        CONTRADICTIONS
        None. No two towns have identical conditions but different outcomes.

        ASSUMPTIONS
        None. No combination covers a pattern that no town has.

        """,
    }
  })
}

test "a program that worked everywhere, or nowhere" with scenarios {
  with_tool(() => {
    expect run_command("-", input: "town,a,ok\nAsh,1,1\nBay,0,1").stdout
      .contains("1. The program worked whatever the conditions.\n")
    expect run_command("-", input: "town,a,ok\nAsh,1,0\nBay,0,0").stdout
      .contains("COMBINATIONS\nNone. No pattern is classed as a success.\n")
  })
}

test "says when the search for a smaller set stopped early" with scenarios {
  // Each success is in two merged patterns, in a ring, and the greedy choice takes four of them.
  ring = "t,a,b,c,ok\nA,0,0,0,1\nB,1,0,0,1\nC,0,1,0,1\nD,1,0,1,1\nE,0,1,1,1\nF,1,1,1,1"
  with_tool(() => {
    expect run_command("- --effort 0", input: ring).stdout.contains("The search stopped early")
    expect run_command("-", input: ring).stdout
      .contains("No smaller set of them covers those towns.")
  })
}

test "with no effort, the greedy choice is reported in full" with scenarios {
  input = """
    town,mayor,rail,cuts,worked
    Ash,no,no,no,yes
    Bay,yes,no,no,yes
    Cove,no,yes,no,yes
    Dale,yes,no,yes,yes
    Elm,no,yes,yes,yes
    Fir,yes,yes,yes,yes

    """
  with_tool(() => {
    expect run_command("- --effort 0", input: input) == CommandResult {
      stdout: """
        The program worked in 6 of 6 towns, going by the column "worked".
        The table has 6 patterns of 3 conditions.

        COMBINATIONS
        The set below covers 6 towns where the program worked, and none where it failed.
        It was chosen from 6 merged patterns. The search stopped early, so a higher --effort may find a smaller set.

        1. The program worked where "mayor" is present, and "rail" is absent.
           Supported by 2 towns: Bay, Dale
           Under no other combination: Bay

        2. The program worked where "rail" is present, and "mayor" is absent.
           Supported by 2 towns: Cove, Elm
           Under no other combination: Elm

        3. The program worked where "mayor" and "cuts" are absent.
           Supported by 2 towns: Ash, Cove
           Under no other combination: Ash

        4. The program worked where "mayor" and "cuts" are present.
           Supported by 2 towns: Dale, Fir
           Under no other combination: Fir

        CONTRADICTIONS
        None. No two towns have identical conditions but different outcomes.

        ASSUMPTIONS
        None. No combination covers a pattern that no town has.

        """,
    }
  })
}

test "lists the merged patterns when asked" with scenarios {
  with_tool(() => {
    expect run_command("towns.csv --list-merged").stdout
      == run_command("towns.csv").stdout
        + "\nMERGED PATTERNS\n- where \"mayor\" is present, and \"cuts\" is absent\n"
  })
}

test "shows towns with identical conditions but different outcomes" with scenarios {
  with_tool(() => {
    expect run_command("towns.csv").stdout.contains("""
      - Outcomes differ where "mayor", "rail" and "cuts" are absent.
        Worked in: Dale
        Failed in: Elm
      """)
  })
}

test "unobserved patterns are used only with permission, and are then shown" with scenarios {
  with_tool(() => {
    cautious = run_command("towns.csv").stdout
    expect cautious.contains(
      `1. The program worked where "mayor" is present, and "cuts" is absent.`
    )
    expect cautious.contains("ASSUMPTIONS\nNone.")
    expect run_command("towns.csv --allow-unobserved") == CommandResult {
      stdout: """
        The program worked in 3 of 5 towns, going by the column "worked".
        The table has 4 patterns of 3 conditions.

        COMBINATIONS
        The set below covers 2 towns where the program worked, and none where it failed.
        It was chosen from 2 merged patterns. No smaller set of them covers those towns.

        1. The program worked where "mayor" is present.
           Supported by 2 towns: Ash, Bay
           Under no other combination: all of these
           Assumes success in 2 patterns that no town has

        CONTRADICTIONS
        These towns have identical conditions but different outcomes. Their patterns are
        classed as failures, so the successes among them are left unexplained.

        - Outcomes differ where "mayor", "rail" and "cuts" are absent.
          Worked in: Dale
          Failed in: Elm

        ASSUMPTIONS
        No town has these patterns, so there's no evidence that the program works in them.

        Combination 1 assumes that it would still work:
        - where "cuts" is present (2 patterns)

        """,
    }
  })
}

test "with permission and no failure, one combination covers every pattern" with scenarios {
  input = "town,mayor,rail,worked\nAsh,yes,yes,yes\nBay,yes,no,yes\nCove,no,yes,yes\n"
  with_tool(() => {
    expect run_command("- --allow-unobserved --list-merged", input: input) == CommandResult {
      stdout: """
        The program worked in 3 of 3 towns, going by the column "worked".
        The table has 3 patterns of 2 conditions.

        COMBINATIONS
        The set below covers 3 towns where the program worked, and none where it failed.
        It was chosen from 1 merged pattern. No smaller set of them covers those towns.

        1. The program worked whatever the conditions.
           Supported by 3 towns: Ash, Bay, Cove
           Under no other combination: all of these
           Assumes success in 1 pattern that no town has

        CONTRADICTIONS
        None. No two towns have identical conditions but different outcomes.

        ASSUMPTIONS
        No town has these patterns, so there's no evidence that the program works in them.

        Combination 1 assumes that it would still work:
        - where "mayor" and "rail" are absent (1 pattern)

        MERGED PATTERNS
        - whatever the conditions

        """,
    }
  })
}
