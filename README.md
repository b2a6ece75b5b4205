# conditions

A pilot program was tried in many towns, and it worked in only some of them. This command reads a
table of those towns, and finds the short combinations of local conditions that went with success.
The method is crisp-set qualitative comparative analysis. It shows what went with success, and not
what caused it.

## A first run

The file examples/small.csv has six towns, two yes-or-no conditions and each town's outcome:

    town,mayor,rail,worked
    Ash,yes,yes,yes
    Bay,yes,no,yes
    Cove,no,yes,no
    Dale,yes,yes,yes
    Elm,no,no,yes
    Fir,no,no,no

Build the command, and run it on that table:

    stet build -o tmp/conditions
    tmp/conditions examples/small.csv

It prints this report, whose terms are explained below it:

    The program worked in 4 of 6 towns, going by the column "worked".
    The table has 4 patterns of 2 conditions.

    COMBINATIONS
    The set below covers 3 towns where the program worked, and none where it failed.
    It was chosen from 1 merged pattern. No smaller set of them covers those towns.

    1. The program worked where "mayor" is present.
       Supported by 3 towns: Ash, Bay, Dale
       Under no other combination: all of these

    CONTRADICTIONS
    These towns have identical conditions but different outcomes. Their patterns are
    classed as failures, so the successes among them are left unexplained.

    - Outcomes differ where "mayor" and "rail" are absent.
      Worked in: Elm
      Failed in: Fir

    ASSUMPTIONS
    None. No combination covers a pattern that no town has.

## Reading the report

- A **pattern** is one way to answer all of the conditions. Ash and Dale have the same pattern,
  since each has a mayor and rail. By default, a pattern is classed as a success if the program
  worked in all of its towns, and otherwise as a failure.
- A **merged pattern** comes from joining two successes that differ in one condition, and leaving
  that condition out. Ash's pattern and Bay's differ only in rail, so they merge into "mayor is
  present", which *covers* them both. Merging goes on until nothing more can be joined, and all
  that's left then counts as a merged pattern, even a success that had no partner.
- A **combination** is a merged pattern that was chosen for the report. The command looks for the
  smallest set of them that covers every success, and says so if its search stopped early. A
  combination's supporters are the towns that it covers where the program worked.
- A **contradiction** is a pattern whose towns had different outcomes, as Elm and Fir did.
- An **assumption** is a pattern that a combination covers, but that no town has. There are none
  unless you give `--allow-unobserved`, which lets such patterns join in the merging.

With more conditions, many patterns are ones that no town has, and the combinations stay long unless
they may cover those. The file examples/towns.csv has sixty made-up towns and six conditions:

    tmp/conditions examples/towns.csv --allow-unobserved

The report's first combination is this:

    1. The program worked where "matching funds" and "earlier pilot" are present.
       Supported by 9 towns: Alderfield, Claybury, Clayfield, Clayford, Elmfield, Fernfield, Glenwick, Hazelfield, Millwick
       Under no other combination: Alderfield, Claybury, Elmfield, Fernfield, Glenwick, Hazelfield, Millwick
       Assumes success in 10 patterns that no town has

## Options

| Option | What it does |
|-|-|
| `--allow-unobserved` | It lets combinations cover patterns that no town has, and those that `--min-towns` makes too rare. The combinations get shorter, and the report lists what each assumes. It can need much [time and memory](#time-and-memory). |
| `--consistency P` | It classes a pattern as a failure if the program worked in under P% of its towns. P is from 51 to 100, and is 100 by default. |
| `--min-towns N` | It classes any other pattern as too rare if it has under N towns. The default is 1. The rest are successes. |
| `--truth-table` | It also lists each observed pattern, with its class, its towns and its consistency, which is the share of those towns where the program worked. |
| `--list-merged` | It also lists every merged pattern. Another set of them may fit as well as the one chosen. |
| `--max-names N` | It shortens each list of supporters, and each line of the truth table, to its first N towns and a count of the rest. N is from 1. |
| `--effort N` | It searches for the smallest set for up to N million steps. The default, 200, usually takes well under a second. The report says if it wasn't enough. |

The command exits with 1 for a mistake in the table, 2 for a bad option or an unreadable file, and 3
if the output couldn't be written. A closed pipe, as with `| head`, ends it quietly with 141.

## Choosing cut-offs

The two cut-offs, `--consistency` and `--min-towns`, decide how patterns are classed. The
combinations cover every success pattern and no failure pattern. By default, one town where the
program failed makes its pattern a failure, and one where it worked can make a success. To see what
other cut-offs would do, start with the truth table:

    tmp/conditions examples/mixed.csv --truth-table

The report then ends with these lines:

    - success, 100% (2 of 2), where "mayor" is present, and "rail" and "cuts" are absent: Bay, Fir
    - success, 100% (1 of 1), where "mayor" and "cuts" are present, and "rail" is absent: Lea
    - failure, 75% (3 of 4), where "mayor" and "rail" are present, and "cuts" is absent: Ash, Cove, Dale, Glen
    - failure, 66% (2 of 3), where "rail" and "cuts" are present, and "mayor" is absent: Elm, Holt, Ivy
    - failure, 0% (0 of 2), where "cuts" is present, and "mayor" and "rail" are absent: Kent, Nook
    - failure, 0% (0 of 1), where "mayor", "rail" and "cuts" are absent: Moor

Read down to a gap in the percentages, and give `--consistency` the last one that you'd accept. Here
the wide gap is below 66%. Percentages round down, so `--consistency 66` takes in 2 of 3, and 67
doesn't. Then look at the numbers of towns. One success rests on Lea alone, and `--min-towns 2` sets
it aside as too rare.

    tmp/conditions examples/mixed.csv --consistency 66 --min-towns 2

With either cut-off, the report says how well the set fits, and each combination too:

    1. The program worked where "mayor" is present, and "cuts" is absent.
       Consistency 83% (5 of 6), coverage 62% (5 of 8)
       Supported by 5 towns: Ash, Bay, Dale, Fir, Glen
       Under no other combination: all of these
       Failed in: Cove

Both figures count the covered towns where the program worked. Consistency is out of all the covered
towns, and coverage is out of all the towns where it worked. UNEXPLAINED lists the towns where it
worked that aren't covered, which here is Lea. With `--allow-unobserved`, a combination may cover a
too-rare pattern, and then names its towns after `Too rare to class:`.

## Shortening long lists

On a large table, a combination can have thousands of supporters. `--max-names` names only the first
few, and counts the rest:

    tmp/conditions examples/towns.csv --allow-unobserved --max-names 2

The first combination then begins like this:

    1. The program worked where "matching funds" and "earlier pilot" are present.
       Supported by 9 towns: Alderfield, Claybury, and 7 more
       Under no other combination: Alderfield, Claybury, and 5 more

The truth table's lines are shortened in the same way, and nothing else changes. The towns that
qualify the answer are always named in full: those after `Failed in:` and `Too rare to class:`, and
those in CONTRADICTIONS and UNEXPLAINED. On a large table, those lists can still be long.

## Writing the table

The input is a CSV file in UTF-8, or `-` for standard input. Its first row names the columns. The
first column is the town, the last is the outcome, and up to 64 conditions go between them. Answers
are yes/no, y/n, true/false or 1/0, in any mix of upper and lower case. Cells may be separated by
commas, semicolons, tabs or bars. Empty rows and the spaces around a cell are ignored.

A table is refused if an answer is missing or unclear, if it has no header or no towns, or if a
town, a condition or the outcome has no name. The message gives the line of the mistake.

Nothing marks the first row as a header, so the table is refused if over half of that row's cells
after the first are answers. That rule has a limit on each side. A real header such as `town,M,N,Y`
needs a column renamed. And in a table with no header, a first town with at least half of its
answers unclear can be taken for the header, which leaves that town out.

### The fine print on names

A town's name can't have a line break (LF or CR), even at its start or end. Nothing tells such a
name from two stray quotes or ditto marks, which would hide the towns between them, so the table is
refused. A column's name may be on several lines, but the header is refused if one of its later
lines reads as a town's row, with a name and every answer. Any run of white space in a column's name
that has a line break is read as one space.

The table is also refused if two towns have the same name, or two of the other columns do. In
comparing names:
- Case is ignored, and i, I, İ and ı are one letter.
- Invisible characters (Unicode's default-ignorable ones) are ignored.
- Then any run of white space is one space, or nothing at either end.

Other accents count, however they were typed, so `Évry` and `Evry` are two towns, as are `New Ash`
and `Newash`. Two real towns that clash need telling apart by name, as in `Ash (north)` and
`Ash (south)`. Comparing doesn't change how a name is printed.

The report doubles each quote inside a name, as the table does: `"6"" mains"`. A town's name is in
quotes if it could be taken for two, or for the report's own words, such as `and 3 more`. A name
that only looks like those words, as `all of these` does with a no-break space, stays unquoted.

## Time and memory

These are times on four cores with AVX-512. Without it they're up to a fifth longer.
`slow/time_loads.py tmp/conditions` times them again, with some tables of other shapes.

| Table | Option | Time | Memory |
|-|-|-|-|
| Twenty pilots in turn, of 60 towns and 12 to 40 conditions | `--allow-unobserved` | 55 ms in all | 4 MB |
| 300 towns and 30 conditions | `--allow-unobserved` | 72 ms | 37 MB |
| 100,000 sites and 16 conditions | | 24 ms | 21 MB |

A million sites with 25 rare conditions and 25 common ones take a few seconds and under 200 MB, in
any order of the columns.

With `--allow-unobserved`, the number of merged patterns can grow exponentially with the conditions.
Random tables of sixty towns and 64 conditions took under 50 ms when half of the answers were yes.
With one answer in ten different from the rest, they took up to 5 s, and one with a single success
took 40 s. An unlucky table that wide, or a longer one, can take far longer. `--effort` doesn't
limit that time.

**`--allow-unobserved` can also need much memory, even without `--list-merged`.** With 30
conditions, 1,000 towns took 0.8 GB and 2,000 took 3.2 GB. Those tables are `table(1, N, 30, .01)`
from test/loads.py. With `--list-merged`, it also has to hold every merged pattern in memory.

## What's proved and what's tested

The proofs about the analysis start from the towns and options as they were read, and end at the
lists that the report is written from. They cover every run that finishes. They don't show that it
will finish, or that it won't panic. `stet prove --list-claims` prints the claims.

### Proved of the analysis

The claims are on `analyze` and `Findings` in src/analysis.stet.
- Each pattern's towns are counted right, and it's classed as the cut-offs say.
- Under any cut-offs, the merged patterns are exactly those that the plain method gives, each once,
  with and without `--allow-unobserved`. That goes for their count and for `--list-merged`, and it
  covers the vector loops that merge. src/method.stet states the plain method, round by round.
- Each reported combination is one of the merged patterns. So none covers a failure pattern, and
  without `--allow-unobserved`, every pattern that one covers is some town's, and isn't too rare.
- Every combination worked in at least P% of the towns that it covers. At 100%, none covers a town
  where the program failed.
- Any two towns with identical conditions but different outcomes are in one group that's marked as
  a contradiction, under any cut-offs. Each group has just the towns with its conditions.
- A combination's assumptions are just the patterns that it covers and no town has, each once, and
  their number is right. A set is never found to have no assumptions when it has some.
- A combination's towns are just those that it covers, in the table's order. It's right about which
  of them worked, failed, are too rare to class or are under no other combination.
- The set's counts of covered towns are right, with each town counted once. The unexplained towns
  are just those where the program worked that no combination covers.
- The truth table has each observed pattern once.

### Proved of each row of the table

The claims are on `parse_town` in src/table_row.stet and `simple_answers` in src/scan.stet.
- A town is only taken from a row in which every answer is a word for yes or no, and each answer is
  read as it's written. That holds for the quick reader, and for the plain one that it falls back
  on. The plain one is also proved to accept every such word.

### Proved of `--max-names`

The claims are on `shorten` in src/report.stet.
- A list of more than N towns is cut to its first N, and those and the number left over add up to
  the whole list. Any other list is kept whole.

### Checked on every run

The check itself is proved right.
- Each success pattern is under a combination. So without cut-offs, each town where the program
  worked is too, unless it failed in an identical town. If the search missed one, the program would
  panic and print no report.

### Only tested

- The chosen set is the smallest when the report says so. That includes which merged patterns are
  kept as candidates. It's compared with two exact solvers that start from every merged pattern and
  share no code with the search: src/plain_cheapest.tests on random tables, and test/smallest.py on
  tables of 60 to 1,500 towns and 7 to 16 conditions. A search that stops early gives the same set
  as src/plain_cover.tests does.
- The combinations, the assumptions, the truth table and the merged patterns are in the right order.
- A truth table line or a contradiction has its towns in the table's order, each once. On a truth
  table line, the names and the number that `--max-names` gives rest on that.
- No row is skipped, so a row with an unclear answer stops the run. The rows are found, their cells
  are trimmed, and the towns are collected into one table.
- The table's separator, its header and the towns' names are read correctly, and each mistake gets
  the right message. The quick reader is compared with the plain one. Stray quotes are tried at
  every pair of places in a small table, and repeated names are tried in other spellings.
- No name in the report reads as two, or as the report's own words. Random names are read back.
- The order of the columns makes little difference to the time. test/column_order.py compares
  orders on up to a million sites.
- The options are passed on to the analysis, including `--allow-unobserved` and the cut-offs.
- `--max-names` shortens the right lists, prints their names and the number left over, and changes
  nothing else. test/max_names.py compares large reports with and without it, line by line.
- No table is too deep for the stack. test/deepest.py takes each stage as deep as it can go, and the
  search through 70,000 combinations.
- The sentences say what the analysis found. That includes the percentages, dividing a
  contradiction's towns into `Worked in:` and `Failed in:`, and that each contradiction, each
  assumption and each list of towns is printed. The report is compared with src/plain_report.tests.
  test/full_size.py reads the printed sentences back, and checks them against the table.
  test/same_answers.py checks that the reports on large tables are just what they were before the
  program was tuned.

## Working on the code

A run goes from src/main.stet through three modules:
1. src/reader.stet reads the table. It tries the quick reader, src/scan.stet, and falls back on the
   plain one, src/row_by_row.stet. src/mistake.stet lists every reason for refusing a table.
2. src/analysis.stet groups the towns, merges their patterns and chooses the combinations.
3. src/report.stet puts the findings into sentences.

A module's tests are in it or beside it. Those in src/end_to_end/ run the whole command on a
simulated machine, and the scripts in test/ run the built one. To check a change, run
`stet prove --thorough` and `stet test --thorough --scripts`.

The files src/plain*.tests are slow versions that the real code is compared with, so keep them apart
from it and from each other. For example, src/plain.tests merges as a textbook does, and shares
nothing with src/method.stet. The longer proofs are in src/goal.stet and src/proofs/, and
`stet doc FILE --code` prints a module without its proofs.
