# conditions

Finds the short combinations of local conditions that accompany a pilot program's success. It groups
identical towns, merges patterns that differ in one condition, and chooses a small set of them that
covers the successes. It prints them as sentences, with their towns, any contradictions and any
assumptions. The method is crisp-set qualitative comparative analysis. It shows what went with
success, and not what caused it.

## Running it

    stet build -o tmp/conditions
    tmp/conditions examples/towns.csv
    tmp/conditions examples/towns.csv --allow-unobserved

The example has sixty made-up towns. The second run's report includes this:

    1. The program worked where "matching funds" and "earlier pilot" are present.
       Supported by 9 towns: Alderfield, Claybury, Clayfield, Clayford, Elmfield, Fernfield, Glenwick, Hazelfield, Millwick
       Under no other combination: Alderfield, Claybury, Elmfield, Fernfield, Glenwick, Hazelfield, Millwick
       Assumes success in 10 patterns that no town has

The input is a CSV file in UTF-8, or `-` for standard input. Its first row names the columns. The
first column is the town, the last is the outcome, and up to 64 conditions go between them. Answers
are yes/no, y/n, true/false or 1/0.

| Option | What it does |
|-|-|
| `--allow-unobserved` | Lets combinations cover patterns that no town has. They get shorter, and the report lists what each assumes. |
| `--list-merged` | Also lists every merged pattern. Another set of them may fit as well as the one chosen. |
| `--effort N` | Searches for the smallest set for up to N million steps. The default, 200, takes a few seconds at most. The report says if it wasn't enough. |

It exits with 1 for a mistake in the table, 2 for a bad option or an unreadable file, and 3 if the
output couldn't be written.

## Speed

Sixty towns take a few milliseconds. With `--allow-unobserved`, random tables of sixty towns took
under a second on four cores with up to 32 conditions, and from 1 to 25 seconds with 64. The number
of merged patterns can grow exponentially with the conditions, so an unlucky table that wide can
take far longer, and `--list-merged` has to hold them all in memory.

## What's proved and what's tested

**Proved:** any two towns with identical conditions but different outcomes are named together in a
contradiction, among the findings that the report is written from.

**Checked on every run,** with a proof that the findings can't get past the check otherwise:
- No combination covers a town where the program failed.
- Each town where it worked is under a combination, unless it failed in an identical town.
- Without `--allow-unobserved`, every pattern that a combination covers is some town's.

**Only tested:**
- The merged patterns equal those of a plain version, src/plain.tests. The two are compared on every
  table of up to three conditions, and on random larger ones, with and without unobserved patterns.
- The chosen set is the smallest when the report says so. It's compared with trying every subset.
- Reading the table, listing the assumptions and printing the report. test/full_size.py reads the
  printed sentences back, and checks them against the table.
