# Reviews

## 2027-01-09, at 7e4d36a

One bug, which is about time. I found no wrong answer and no panic.

### Bug: a large table takes minutes if its rare conditions come first

The input is a million sites with 25 rare conditions and then 25 common ones, run with no options:

    import random
    r = random.Random(1)
    print("town", *(f"c{i}" for i in range(50)), "worked", sep=",")
    for t in range(1_000_000):
        print(f"T{t}", *(int(r.random() < p) for p in [.002] * 25 + [.5] * 25 + [.9]), sep=",")

- **Right:** a report in seconds. With its columns in the order c0, c25, c1, c26 and so on, the same
  table takes 2.3 s and has the same number of merged patterns, 751,344. The towns have no limit,
  and README.md only warns of long runs with `--allow-unobserved`.
- **Seen:** 184 s on a four-core machine, and 189 s with `--effort 0`.
- It only matters on very large tables. At 100,000 sites it's 1.0 s against 0.1 s, and 400,000 take
  25 s.

### Gaps for the owner to decide

1. **`--max-names` leaves some very long lines** (NOTES.md's open question). On 100,000 sites with
   16 conditions, `--min-towns 2 --max-names 2` named 7,643 towns on UNEXPLAINED's one line, which
   is what the ticket complained of. A million sites with `--min-towns 20` gave a line of 2.5 MB.
2. **A table with no header can lose its first town without warning** (README.md gives this limit).
   The rows `Ash,?,n/a,yes,no`, `Bay,no,no,yes,yes` and `Cove,yes,yes,no,no` exit with 0, and report
   "1 of 2 towns". The only sign is that the conditions are named "?", "n/a" and "yes".
3. **`--allow-unobserved` has no time limit** (README.md says so). It took 15 s on 100,000 sites with
   20 conditions, and up to 3 s on sixty towns with 64 rare ones. I met nothing slower.
4. **A few odd names print ambiguously.** The counts stay right. Quotes inside a name aren't escaped,
   so the one town `Ash", "Bay` is printed as `"Ash", "Bay"`. Towns named `and 3 more` or
   `all of these` read as the report's own words.

### What I tried

- 78,000 random tables of up to 400 towns, with mixed options, against a model written for this
  review. It checked the merged patterns, the fit, every list of towns, the assumptions, the truth
  table and `--max-names`, and that shuffling the rows keeps the set. An exact solver confirmed "No
  smaller set" on 39,000 of them, with up to 26 success patterns.
- 15,000 tables of up to 3,000 towns and 64 conditions, with repeated, constant, mutually exclusive
  and rare conditions. None failed or took over 1.5 s. I also timed a dozen larger shapes.
- 6,000 tables written with each separator, padding, quotes, empty rows, byte-order marks and line
  breaks in names. Each gave the same report as a tidy copy. Damaged copies caused no panic.
- By hand: the limits of each option, UTF-16, lone CRs, a title row, a repeated header, a file cut
  short, a link, a folder, a full or closed output, and the report piped back in.

### What's called proved

I checked each such sentence of README.md against its claims, and corrected two things. For each, I
made the slip in a scratch copy, and that function's claims were still proved.
- "A row that's refused isn't passed over" said too much. The quick reader can skip a row with an
  unclear answer and still meet its claims.
- No claim gives the order of the towns in a truth table line or a contradiction, or says that each
  is listed once. That matters for the "first N" and the count that `--max-names` prints.

## 2027-01-09, a second review, at 1f9d507

One small bug, in refusing a town that's entered twice. I found no fault in the analysis, and no
panic. The code hasn't changed since the review above, so its bug and gaps still stand.

### Bug: a Turkish name that's repeated in capitals counts as two towns

The input, run with `--min-towns 2`:

    town,mayor,rail,worked
    İzmir,yes,no,yes
    İZMİR,yes,no,yes
    Bursa,no,no,no

- **Right:** exit 1, with `line 3: two towns are named …`. NOTES.md says that a table is refused if
  two towns' names differ only in case.
- **Seen:** exit 0, and `Supported by 2 towns: İzmir, İZMİR`. So one town meets the cut-off of two.
  `Aydın` with `AYDIN` is accepted too.
- I only saw it with the dotted and dotless i of Turkish and Azerbaijani.

### Gaps for the owner to decide

1. **`--allow-unobserved` can need far more memory than README.md suggests.** It warns of the time,
   but of memory only with `--list-merged`. Without that option, a table of 5,000 towns and 30
   conditions, under 1 MB, took 18 GB and 137 s, even with `--effort 0`. It's
   `table(1, 5000, 30, .01)` from test/loads.py. With 1,000, 2,000 and 3,000 towns it took 0.8, 3.2
   and 7 GB. I didn't try a table that runs out of memory.
2. **Two stray quotes can drop the towns between them without warning.** These four towns exit with
   0, and report "1 of 2 towns". Cove's success is lost, and nothing in the report shows why. It's
   valid CSV for one name with line breaks in it, which the program allows. Two ditto marks (`"`)
   in the towns' column do the same.

       town,mayor,rail,worked
       Ash,yes,no,yes
       "Bay,yes,no,no
       Cove,no,yes,yes
       Dale",no,no,no

3. **With `--consistency`, a report can be gigabytes long,** since a common pattern's towns are named
   again under each of thousands of combinations. I used 64 conditions that are each present in 3%
   of sites, and success in 97%. For 100,000 sites, `--consistency 80` took the report from 13 MB to
   785 MB, and for 500,000, from 47 MB to 12 GB. `--max-names 2` still left 35 MB and 407 MB. Most
   of the 35 MB is `Failed in:`, so this bears on NOTES.md's open question.
4. **A heading that's wrapped in a spreadsheet's cell is garbled in every sentence.** Its line break
   is printed as U+FFFD, as NOTES.md says, and not as a space. Also, names that differ only in their
   inner spaces or an invisible character count as separate towns, though they may look the same.

### What I tried

- "No smaller set" on larger tables than before: 4,500 with 27 to 1,330 success patterns, with mixed
  cut-offs, against an exact solver written for this review. It chose from the `--list-merged`
  patterns, and always agreed. It ran out of time on 86 more. A higher `--effort` never gave a
  worse set.
- 150 tables on one core, and without AVX-512. Each report was the same as the usual one.
- 600 large tables with an unclear answer, a short row, a repeated name or a name with line breaks,
  placed where the quick reader's chunks meet or in the last row. Each was refused at the right
  line, or counted right.
- The time of about fifty large tables of dense, rule-following and rare conditions. Without
  `--allow-unobserved`, the slowest analysis was 31 s, for all four million patterns of 22
  conditions. On 1,800 smaller tables, the default `--effort` added at most 1.1 s.
- By hand: mixed line endings, empty cells beside quoted ones, names in other scripts, a table
  given twice, slow and non-blocking pipes, odd file names, and a limit on the output's size.
