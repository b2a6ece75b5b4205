# conditions

Finds the short combinations of local conditions that accompany a pilot program's success. It groups
identical towns, merges patterns that differ in one condition, and chooses a small set of them that
covers the successes. It prints them as sentences, with their towns, any contradictions and any
assumptions. The method is crisp-set qualitative comparative analysis. It shows what went with
success, and not what caused it.

## Running it

    stet build -o tmp/conditions
    tmp/conditions examples/towns.csv
    tmp/conditions examples/towns.csv --allow-unobserved

The example has sixty made-up towns. The second run's report includes this:

    1. The program worked where "matching funds" and "earlier pilot" are present.
       Supported by 9 towns: Alderfield, Claybury, Clayfield, Clayford, Elmfield, Fernfield, Glenwick, Hazelfield, Millwick
       Under no other combination: Alderfield, Claybury, Elmfield, Fernfield, Glenwick, Hazelfield, Millwick
       Assumes success in 10 patterns that no town has

The input is a CSV file in UTF-8, or `-` for standard input. Its first row names the columns. The
first column is the town, the last is the outcome, and up to 64 conditions go between them. Answers
are yes/no, y/n, true/false or 1/0.

| Option | What it does |
|-|-|
| `--allow-unobserved` | Lets combinations cover patterns that no town has. They get shorter, and the report lists what each assumes. |
| `--list-merged` | Also lists every merged pattern. Another set of them may fit as well as the one chosen. |
| `--effort N` | Searches for the smallest set for up to N million steps. The default, 200, usually takes well under a second. The report says if it wasn't enough. |

It exits with 1 for a mistake in the table, 2 for a bad option or an unreadable file, and 3 if the
output couldn't be written. A closed pipe, as with `| head`, ends it quietly with 141.

## Speed

These are times on four cores with AVX-512. Without it they're up to a fifth longer.
`slow/time_loads.py tmp/conditions` times them again, with some tables of other shapes.

| Table | Option | Time | Memory |
|-|-|-|-|
| Twenty pilots in turn, of 60 towns and 12 to 40 conditions | `--allow-unobserved` | 55 ms in all | 4 MB |
| 300 towns and 30 conditions | `--allow-unobserved` | 72 ms | 37 MB |
| 100,000 sites and 16 conditions | | 24 ms | 21 MB |

With `--allow-unobserved`, the number of merged patterns can grow exponentially with the conditions.
Random tables of sixty towns and 64 conditions took under 50 ms when half of the answers were yes.
With one answer in ten different from the rest, they took up to 5 s, and one with a single success
took 40 s. An unlucky table that wide, or a longer one, can take far longer. `--effort` doesn't
limit that time, and `--list-merged` has to hold all the patterns in memory.

## What's proved and what's tested

The proofs about the analysis start from the towns and options as they were read, and end at the
lists that the report is written from. They cover every run that finishes. They don't show that it
will finish, or that it won't panic. `stet prove --list-claims` prints the claims.

**Proved** (`analyze` and `Findings` in src/analysis.stet):
- The merged patterns are exactly those that the plain method gives, each once, with and without
  `--allow-unobserved`. That goes for their count and for `--list-merged`, and it covers the vector
  loops that merge. src/method.stet states the plain method, round by round.
- Each reported combination is one of the merged patterns. So none covers a town where the program
  failed, and without `--allow-unobserved`, every pattern that one covers is some town's.
- Any two towns with identical conditions but different outcomes are in one group that's classed as
  a contradiction. Each group has just the towns with its conditions.
- A combination's assumptions are just the patterns that it covers and no town has, each once, and
  their number is right. The test for whether there are any assumptions never misses one.
- A combination's supporting towns are just those that it covers, in the table's order, and it's
  right about which of them are under no other combination.

**Proved of each row of the table** (`parse_town` in src/study.stet, `simple_answers` in
src/scan.stet):
- Both readers take a row only if each of its answers is a word for yes or no, and they read it as
  it's written. They're proved against one list of words, and the plain one takes every word on it.
- A town is only added from a row that was read that way, and a row that's refused isn't passed
  over. Finding the rows, trimming their cells and joining the cores' parts are only tested.

**Checked on every run,** by a check that's proved right:
- Each town where the program worked is under a combination, unless it failed in an identical town.
  If the search missed one, the program would panic and print no report.

**Only tested:**
- The chosen set is the smallest when the report says so. That includes which merged patterns are
  kept as candidates. It's compared with two exact solvers that start from every merged pattern and
  share no code with the search: src/plain_cheapest.tests on random tables, and test/smallest.py on
  tables of 60 to 1,500 towns and 7 to 16 conditions. A search that stops early gives the same set
  as src/plain_cover.tests does.
- The order of the combinations, the assumptions and the merged patterns.
- The rest of reading the table: its separator, its header, the towns' names and the messages. The
  quick reader is compared with the plain one.
- Passing the options on to the analysis, including `--allow-unobserved`.
- No table is too deep for the stack. test/deepest.py takes each stage as deep as it can go, and the
  search through 70,000 combinations.
- Putting the findings into sentences, including that each contradiction and each assumption is
  printed. The report is compared with src/plain_report.tests. test/full_size.py reads the printed
  sentences back, and checks them against the table. test/same_answers.py checks that the reports on
  large tables are just what they were before the program was tuned.

Merging is also tested against a textbook version, src/plain.tests, which shares nothing with
src/method.stet. The longer proofs are in src/goal.stet and src/proofs/, and `stet doc FILE --code`
prints a module without its proofs.
