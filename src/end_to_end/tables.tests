// Which tables are accepted or refused, and how their names are printed.
import server/scenarios { CommandResult, run_command }
import /src/main { with_tool }

fn refused(message: Str) -> CommandResult {
  CommandResult { exit_code: 1, stderr: "conditions: {message}\n" }
}

// Separators, empty rows and headers.

test "reads a spreadsheet's table, with semicolons between cells and commas in names"
    with scenarios {
  input = "\u{feff}town;roads, rail, bus, tram;mayor;worked\r\n"
    + "Ash, Kent;TRUE;FALSE;TRUE\r\n"
    + ";;;\r\n"
    + " \"Bay, Kent\" ; Y ;y;1\r\n"
    + "\r\n"
    + "Cove, Kent;0;No;n\r\n"
  with_tool(() => {
    expect run_command("-", input: input) == CommandResult {
      stdout: """
        The program worked in 2 of 3 towns, going by the column "worked".
        The table has 3 patterns of 2 conditions.

        COMBINATIONS
        The set below covers 2 towns where the program worked, and none where it failed.
        It was chosen from 1 merged pattern. No smaller set of them covers those towns.

        1. The program worked where "roads, rail, bus, tram" is present.
           Supported by 2 towns: "Ash, Kent", "Bay, Kent"
           Under no other combination: all of these

        CONTRADICTIONS
        None. No two towns have identical conditions but different outcomes.

        ASSUMPTIONS
        None. No combination covers a pattern that no town has.

        """,
    }
  })
}

test "an unclear answer is refused at its own line, after an empty one" with scenarios {
  input = "town|mayor|rail|worked\nAsh|yes|no|yes\n\nBay|no|maybe|no\n"
  with_tool(() => {
    expect run_command("-", input: input)
      == refused("line 4: \"rail\" must be yes or no, but is \"maybe\"")
  })
}

test "a table with no header is refused" with scenarios {
  input = "Ash,yes,N/A,no\nBay,no,no,yes\nCove,yes,yes,yes\n"
  with_tool(() => {
    expect run_command("-", input: input)
      == refused("line 1: expected the columns' names, but found answers")
  })
}

// Line breaks.

test "a heading that's wrapped in its cell reads as one line" with scenarios {
  input = "town,\"matching \r\nfunds\",rail,\"program\n\nworked\"\r\n"
    + "Ash,yes,no,yes\r\nBay,no,no,no\r\nCove,yes,no,yes\r\n"
  with_tool(() => {
    expect run_command("- --truth-table", input: input) == CommandResult {
      stdout: """
        The program worked in 2 of 3 towns, going by the column "program worked".
        The table has 2 patterns of 2 conditions.

        COMBINATIONS
        The set below covers 2 towns where the program worked, and none where it failed.
        It was chosen from 1 merged pattern. No smaller set of them covers those towns.

        1. The program worked where "matching funds" is present, and "rail" is absent.
           Supported by 2 towns: Ash, Cove
           Under no other combination: all of these

        CONTRADICTIONS
        None. No two towns have identical conditions but different outcomes.

        ASSUMPTIONS
        None. No combination covers a pattern that no town has.

        TRUTH TABLE
        - success, 100% (2 of 2), where "matching funds" is present, and "rail" is absent: Ash, Cove
        - failure, 0% (0 of 1), where "matching funds" and "rail" are absent: Bay

        """,
    }
  })
}

test "stray quotes and ditto marks are refused at the row where they begin" with scenarios {
  stray = """
    town,mayor,rail,worked
    Ash,yes,no,yes
    "Bay,yes,no,no
    Cove,no,yes,yes
    Dale",no,no,no
    """
  ditto = """
    town,mayor,rail,worked
    Ash,yes,no,yes
    Bay,no,no,no
    ",yes,no,no
    ",no,yes,yes
    """
  with_tool(() => {
    problem = "the town's name has a line break, so look for a stray quote"
    expect run_command("-", input: stray + "\n") == refused("line 3: {problem}")
    expect run_command("-", input: ditto + "\n") == refused("line 4: {problem}")
  })
}

test "stray quotes that take a town into the header are refused" with scenarios {
  input = "town,mayor,\"rail,worked\nAsh,yes,no\",yes\nBay,no,no,no\n"
  with_tool(() => {
    expect run_command("-", input: input)
      == refused("line 1: a column's name runs into a town's row, so look for a stray quote")
  })
}

test "a line break in a name is reported even if the first guess at the separator is wrong"
    with scenarios {
  input = "town\t;mayor\t;worked\n\"Ash\nVale\";yes;yes\n"
  with_tool(() => {
    expect run_command("-", input: input)
      == refused("line 2: the town's name has a line break, so look for a stray quote")
  })
}

// Repeated names.

test "a name that's repeated with another i or other spaces is refused" with scenarios {
  with_tool(() => {
    turkish = "town,mayor,rail,worked\nİzmir,yes,no,yes\nİZMİR,yes,no,yes\nBursa,no,no,no\n"
    expect run_command("- --min-towns 2", input: turkish)
      == refused(`line 3: two towns are named "İZMİR"`)

    columns = "town,kira yardımı,KİRA YARDIMI,worked\nAsh,yes,no,yes\nBay,no,no,no\n"
    expect run_command("-", input: columns)
      == refused(`line 1: two columns are named "KİRA YARDIMI"`)

    spaced = "town,mayor,rail,worked\nNew Ash,yes,no,yes\nBay,no,no,no\nCove,no,yes,no\n"
    expect run_command("-", input: spaced + "New\u{a0} Ash\u{200b},yes,no,yes\n")
      == refused("line 5: two towns are named \"New\u{a0} Ash\u{200b}\"")
  })
}

test "other accents and a space still count, and names print as written" with scenarios {
  input = """
    town,mayor,rail,worked
    Évry,yes,no,yes
    Evry,yes,yes,yes
    New  Ash,yes,no,yes
    Newash,no,no,no
    İzmir,yes,yes,yes
    Aydın,no,yes,no
    """
  with_tool(() => {
    expect run_command("-", input: input + "\n") == CommandResult {
      stdout: """
        The program worked in 4 of 6 towns, going by the column "worked".
        The table has 4 patterns of 2 conditions.

        COMBINATIONS
        The set below covers 4 towns where the program worked, and none where it failed.
        It was chosen from 1 merged pattern. No smaller set of them covers those towns.

        1. The program worked where "mayor" is present.
           Supported by 4 towns: Évry, Evry, New  Ash, İzmir
           Under no other combination: all of these

        CONTRADICTIONS
        None. No two towns have identical conditions but different outcomes.

        ASSUMPTIONS
        None. No combination covers a pattern that no town has.

        """,
    }
  })
}

// Names in the report.

test "names that could read as something else are quoted" with scenarios {
  input = `town,"a"" and ""b","6"" mains",worked`
    + "\n"
    + `"Ash"", ""Bay",yes,no,yes`
    + "\n"
    + "and 3 more,yes,no,yes\nall of these,yes,no,yes\nAndover,yes,no,yes\n"
    + `"Big ""K""",no,no,no`
    + "\n"
    + "Cove,no,no,yes\n"
  with_tool(() => {
    expect run_command("- --max-names 3", input: input) == CommandResult {
      stdout: """
        The program worked in 5 of 6 towns, going by the column "worked".
        The table has 2 patterns of 2 conditions.

        COMBINATIONS
        The set below covers 4 towns where the program worked, and none where it failed.
        It was chosen from 1 merged pattern. No smaller set of them covers those towns.

        1. The program worked where "a"" and ""b" is present, and "6"" mains" is absent.
           Supported by 4 towns: "Ash"", ""Bay", "and 3 more", "all of these", and 1 more
           Under no other combination: all of these

        CONTRADICTIONS
        These towns have identical conditions but different outcomes. Their patterns are
        classed as failures, so the successes among them are left unexplained.

        - Outcomes differ where "a"" and ""b" and "6"" mains" are absent.
          Worked in: Cove
          Failed in: "Big ""K""\"

        ASSUMPTIONS
        None. No combination covers a pattern that no town has.

        """,
    }
  })
}

test "a town that only looks like the report's words stays unquoted" with scenarios {
  input = "town,mayor,worked\n"
    + "all\u{a0}of these,yes,yes\n"
    + "And 3 more,yes,yes\n"
    + "Bay\u{1b}[2J,yes,yes\n"
    + "Cove,no,no\n"
  with_tool(() => {
    expect run_command("-", input: input) == CommandResult {
      stdout: """
        The program worked in 3 of 4 towns, going by the column "worked".
        The table has 2 patterns of 1 condition.

        COMBINATIONS
        The set below covers 3 towns where the program worked, and none where it failed.
        It was chosen from 1 merged pattern. No smaller set of them covers those towns.

        1. The program worked where "mayor" is present.
           Supported by 3 towns: all\u{a0}of these, And 3 more, Bay\u{fffd}[2J
           Under no other combination: all of these

        CONTRADICTIONS
        None. No two towns have identical conditions but different outcomes.

        ASSUMPTIONS
        None. No combination covers a pattern that no town has.

        """,
    }
  })
}
