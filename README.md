# conditions

Finds the short combinations of local conditions that accompany a pilot program's success. It groups
identical towns, merges patterns that differ in one condition, and chooses a small set of them that
covers the successes. It prints them as sentences, with their towns, any contradictions and any
assumptions. The method is crisp-set qualitative comparative analysis. It shows what went with
success, and not what caused it.

## Running it

    stet build -o tmp/conditions
    tmp/conditions examples/towns.csv
    tmp/conditions examples/towns.csv --allow-unobserved

The example has sixty made-up towns. The second run's report includes this:

    1. The program worked where "matching funds" and "earlier pilot" are present.
       Supported by 9 towns: Alderfield, Claybury, Clayfield, Clayford, Elmfield, Fernfield, Glenwick, Hazelfield, Millwick
       Under no other combination: Alderfield, Claybury, Elmfield, Fernfield, Glenwick, Hazelfield, Millwick
       Assumes success in 10 patterns that no town has

The input is a CSV file in UTF-8, or `-` for standard input. Its first row names the columns. The
first column is the town, the last is the outcome, and up to 64 conditions go between them. Answers
are yes/no, y/n, true/false or 1/0.

| Option | What it does |
|-|-|
| `--allow-unobserved` | Lets combinations cover patterns that no town has. They get shorter, and the report lists what each assumes. |
| `--list-merged` | Also lists every merged pattern. Another set of them may fit as well as the one chosen. |
| `--effort N` | Searches for the smallest set for up to N million steps. The default, 200, usually takes well under a second. The report says if it wasn't enough. |

It exits with 1 for a mistake in the table, 2 for a bad option or an unreadable file, and 3 if the
output couldn't be written.

## Speed

These are times on four cores with AVX-512. Without it they're up to a fifth longer.
`slow/time_loads.py tmp/conditions` times them again, with some tables of other shapes.

| Table | Option | Time | Memory |
|-|-|-|-|
| Twenty pilots in turn, of 60 towns and 12 to 40 conditions | `--allow-unobserved` | 55 ms in all | 4 MB |
| 300 towns and 30 conditions | `--allow-unobserved` | 72 ms | 37 MB |
| 100,000 sites and 16 conditions | | 24 ms | 21 MB |

With `--allow-unobserved`, the number of merged patterns can grow exponentially with the conditions.
Random tables of sixty towns and 64 conditions took under 50 ms, but an unlucky one that wide, or a
longer one, can take far longer, and `--list-merged` has to hold them all in memory.

## What's proved and what's tested

**Proved:** the patterns that the towns are grouped under are just those that the towns have. Which
towns each group lists is only tested.

**Checked on every run,** by a check that is itself only tested:
- No combination covers a town where the program failed.
- Each town where it worked is under a combination, unless it failed in an identical town.
- Without `--allow-unobserved`, every pattern that a combination covers is some town's.

**Only tested:**
- Any two towns with identical conditions but different outcomes are named together in a
  contradiction.
- The merged patterns equal those of a plain version, src/plain.tests. The two are compared on every
  table of up to three conditions, and on random larger ones, with and without unobserved patterns.
  Tables that are too large for it are compared with src/plain_masks.tests.
- The chosen set is the smallest when the report says so. It's compared with trying every subset.
  A search that stops early gives the same set as src/plain_cover.tests does.
- Reading the table, listing the assumptions and printing the report. The quick reader is compared
  with the plain one, and the report with src/plain_report.tests. test/full_size.py reads the
  printed sentences back, and checks them against the table. test/same_answers.py checks that the
  reports on large tables are just what they were before the program was tuned.
