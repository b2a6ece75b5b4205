# conditions

Finds the short combinations of local conditions that accompany a pilot program's success. It groups
identical towns, merges patterns that differ in one condition, and chooses a small set of them that
covers the successes. It prints them as sentences, with their towns, any contradictions and any
assumptions. The method is crisp-set qualitative comparative analysis. It shows what went with
success, and not what caused it.

## Running it

    stet build -o tmp/conditions
    tmp/conditions examples/towns.csv
    tmp/conditions examples/towns.csv --allow-unobserved

The example has sixty made-up towns. The second run's report includes this:

    1. The program worked where "matching funds" and "earlier pilot" are present.
       Supported by 9 towns: Alderfield, Claybury, Clayfield, Clayford, Elmfield, Fernfield, Glenwick, Hazelfield, Millwick
       Under no other combination: Alderfield, Claybury, Elmfield, Fernfield, Glenwick, Hazelfield, Millwick
       Assumes success in 10 patterns that no town has

The input is a CSV file in UTF-8, or `-` for standard input. Its first row names the columns. The
first column is the town, the last is the outcome, and up to 64 conditions go between them. Answers
are yes/no, y/n, true/false or 1/0.

Nothing marks the first row as a header, so the table is refused if over half of that row's cells
after the first are answers. That rule has a limit on each side. A real header such as `town,M,N,Y`
needs a column renamed. And in a table with no header, a first town with at least half of its
answers unclear can be taken for the header, which leaves that town out.

A town's name can't have a line break (LF or CR), even at its start or end. Nothing tells such a
name from two stray quotes or ditto marks, which would hide the towns between them, so the table is
refused. A column's name may be on several lines, but the header is refused if one of its later
lines reads as a town's row, with a name and every answer. Any run of white space in a column's name
that has a line break is read as one space.

The table is also refused if two towns have the same name, or two of the other columns do. In
comparing names:
- Case is ignored, and i, I, İ and ı are one letter.
- Invisible characters (Unicode's default-ignorable ones) are ignored.
- Then any run of white space is one space, or nothing at either end.

Other accents count, however they were typed, so `Évry` and `Evry` are two towns, as are `New Ash`
and `Newash`. Two real towns that clash need telling apart by name, as in `Ash (north)` and
`Ash (south)`. Comparing doesn't change how a name is printed.

The report doubles each quote inside a name, as the table does: `"6"" mains"`. A town's name is in
quotes if it could be taken for two, or for the report's own words, such as `and 3 more`. A name
that only looks like those words, as `all of these` does with a no-break space, stays unquoted.

| Option | What it does |
|-|-|
| `--allow-unobserved` | Lets combinations cover patterns that no town has, and too-rare ones. They get shorter, and the report lists what each assumes. |
| `--consistency P` | Classes a pattern as a failure if the program worked in under P% of its towns. P is from 51 to 100, and is 100 by default. |
| `--min-towns N` | Classes any other pattern as too rare if it has under N towns. The default is 1. The rest are successes. |
| `--truth-table` | Also lists each observed pattern, with its class, its consistency and its towns. |
| `--list-merged` | Also lists every merged pattern. Another set of them may fit as well as the one chosen. |
| `--max-names N` | Shortens each list of supporters, and each line of the truth table, to its first N towns and a count of the rest. N is from 1. |
| `--effort N` | Searches for the smallest set for up to N million steps. The default, 200, usually takes well under a second. The report says if it wasn't enough. |

It exits with 1 for a mistake in the table, 2 for a bad option or an unreadable file, and 3 if the
output couldn't be written. A closed pipe, as with `| head`, ends it quietly with 141.

## Choosing cut-offs

The combinations cover every success pattern and no failure pattern. By default, one town where the
program failed makes its pattern a failure, and one where it worked can make a success. To see what
other cut-offs would do, start with the truth table:

    tmp/conditions examples/mixed.csv --truth-table

    - success, 100% (2 of 2), where "mayor" is present, and "rail" and "cuts" are absent: Bay, Fir
    - success, 100% (1 of 1), where "mayor" and "cuts" are present, and "rail" is absent: Lea
    - failure, 75% (3 of 4), where "mayor" and "rail" are present, and "cuts" is absent: Ash, Cove, Dale, Glen
    - failure, 66% (2 of 3), where "rail" and "cuts" are present, and "mayor" is absent: Elm, Holt, Ivy
    - failure, 0% (0 of 2), where "cuts" is present, and "mayor" and "rail" are absent: Kent, Nook
    - failure, 0% (0 of 1), where "mayor", "rail" and "cuts" are absent: Moor

Read down to a gap in the percentages, and give `--consistency` the last one that you'd accept. Here
the wide gap is below 66%. Percentages round down, so `--consistency 66` takes in 2 of 3, and 67
doesn't. Then look at the numbers of towns. One success rests on Lea alone, and `--min-towns 2` sets
it aside as too rare.

    tmp/conditions examples/mixed.csv --consistency 66 --min-towns 2

With either cut-off, the report says how well the set fits, and each combination too:

    1. The program worked where "mayor" is present, and "cuts" is absent.
       Consistency 83% (5 of 6), coverage 62% (5 of 8)
       Supported by 5 towns: Ash, Bay, Dale, Fir, Glen
       Under no other combination: all of these
       Failed in: Cove

Both figures count the covered towns where the program worked. Consistency is out of all the covered
towns, and coverage is out of all the towns where it worked. UNEXPLAINED lists the towns where it
worked that aren't covered, which here is Lea. With `--allow-unobserved`, a combination may cover a
too-rare pattern, and then names its towns after `Too rare to class:`.

## Shortening long lists

    tmp/conditions examples/towns.csv --allow-unobserved --max-names 2

    1. The program worked where "matching funds" and "earlier pilot" are present.
       Supported by 9 towns: Alderfield, Claybury, and 7 more
       Under no other combination: Alderfield, Claybury, and 5 more

The truth table's lines are shortened in the same way, and nothing else changes. The towns that
qualify the answer are always named in full: those after `Failed in:` and `Too rare to class:`, and
those in CONTRADICTIONS and UNEXPLAINED. On a large table, those lists can still be long.

## Speed

These are times on four cores with AVX-512. Without it they're up to a fifth longer.
`slow/time_loads.py tmp/conditions` times them again, with some tables of other shapes.

| Table | Option | Time | Memory |
|-|-|-|-|
| Twenty pilots in turn, of 60 towns and 12 to 40 conditions | `--allow-unobserved` | 55 ms in all | 4 MB |
| 300 towns and 30 conditions | `--allow-unobserved` | 72 ms | 37 MB |
| 100,000 sites and 16 conditions | | 24 ms | 21 MB |

A million sites with 25 rare conditions and 25 common ones take a few seconds and under 200 MB, in
any order of the columns.

With `--allow-unobserved`, the number of merged patterns can grow exponentially with the conditions.
Random tables of sixty towns and 64 conditions took under 50 ms when half of the answers were yes.
With one answer in ten different from the rest, they took up to 5 s, and one with a single success
took 40 s. An unlucky table that wide, or a longer one, can take far longer. `--effort` doesn't
limit that time, and `--list-merged` has to hold all the patterns in memory.

## What's proved and what's tested

The proofs about the analysis start from the towns and options as they were read, and end at the
lists that the report is written from. They cover every run that finishes. They don't show that it
will finish, or that it won't panic. `stet prove --list-claims` prints the claims.

**Proved** (`analyze` and `Findings` in src/analysis.stet):
- Each pattern's towns are counted right, and it's classed as the cut-offs say.
- Under any cut-offs, the merged patterns are exactly those that the plain method gives, each once,
  with and without `--allow-unobserved`. That goes for their count and for `--list-merged`, and it
  covers the vector loops that merge. src/method.stet states the plain method, round by round.
- Each reported combination is one of the merged patterns. So none covers a failure pattern, and
  without `--allow-unobserved`, every pattern that one covers is some town's, and isn't too rare.
- Every combination worked in at least P% of the towns that it covers. At 100%, none covers a town
  where the program failed.
- Any two towns with identical conditions but different outcomes are in one group that's marked as
  a contradiction, under any cut-offs. Each group has just the towns with its conditions.
- A combination's assumptions are just the patterns that it covers and no town has, each once, and
  their number is right. A set is never found to have no assumptions when it has some.
- A combination's towns are just those that it covers, in the table's order. It's right about which
  of them worked, failed, are too rare to class or are under no other combination.
- The set's counts of covered towns are right, with each town counted once. The unexplained towns
  are just those where the program worked that no combination covers.
- The truth table has each observed pattern once.

**Proved of each row of the table** (`parse_town` in src/table_row.stet, `simple_answers` in
src/scan.stet):
- A town is only taken from a row in which every answer is a word for yes or no, and each answer is
  read as it's written. That holds for the quick reader, and for the plain one that it falls back
  on. The plain one is also proved to accept every such word.
- No row may be skipped, so a row with an unclear answer has to stop the run. That's only tested.
  So are finding the rows, trimming their cells and collecting the towns into one table.

**Proved of `--max-names`** (`shorten` in src/report.stet):
- A list of more than N towns is cut to its first N, and those and the number left over add up to
  the whole list. Any other list is kept whole. Printing the names and the number is only tested.

**Checked on every run,** by a check that's proved right:
- Each success pattern is under a combination. So without cut-offs, each town where the program
  worked is too, unless it failed in an identical town. If the search missed one, the program would
  panic and print no report.

**Only tested:**
- The chosen set is the smallest when the report says so. That includes which merged patterns are
  kept as candidates. It's compared with two exact solvers that start from every merged pattern and
  share no code with the search: src/plain_cheapest.tests on random tables, and test/smallest.py on
  tables of 60 to 1,500 towns and 7 to 16 conditions. A search that stops early gives the same set
  as src/plain_cover.tests does.
- The order of the combinations, the assumptions, the truth table and the merged patterns.
- A truth table line or a contradiction has its towns in the table's order, each once. On a truth
  table line, the names and the number that `--max-names` gives rest on that.
- The rest of reading the table: its separator, its header, the towns' names and the messages. The
  quick reader is compared with the plain one. That includes refusing stray quotes, which are tried
  at every pair of places in a small table, and names that are repeated in another spelling.
- No name in the report reads as two, or as the report's own words. Random names are read back.
- The order of the columns makes little difference to the time. test/column_order.py compares
  orders on up to a million sites.
- Passing the options on to the analysis, including `--allow-unobserved` and the cut-offs.
- Which lists `--max-names` shortens, and that it changes nothing else. test/max_names.py compares
  large reports with and without it, line by line.
- No table is too deep for the stack. test/deepest.py takes each stage as deep as it can go, and the
  search through 70,000 combinations.
- Putting the findings into sentences. That includes the percentages, dividing a contradiction's
  towns into `Worked in:` and `Failed in:`, and that each contradiction, each assumption and each
  list of towns is printed. The report is compared with src/plain_report.tests.
  test/full_size.py reads the printed sentences back, and checks them against the table.
  test/same_answers.py checks that the reports on large tables are just what they were before the
  program was tuned.

Merging is also tested against a textbook version, src/plain.tests, which shares nothing with
src/method.stet. The longer proofs are in src/goal.stet and src/proofs/, and `stet doc FILE --code`
prints a module without its proofs.
