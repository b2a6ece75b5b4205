# Reviews

## 2027-01-09, at 7e4d36a

One bug, which is about time. I found no wrong answer and no panic.

### Bug: a large table takes minutes if its rare conditions come first

The input is a million sites with 25 rare conditions and then 25 common ones, run with no options:

    import random
    r = random.Random(1)
    print("town", *(f"c{i}" for i in range(50)), "worked", sep=",")
    for t in range(1_000_000):
        print(f"T{t}", *(int(r.random() < p) for p in [.002] * 25 + [.5] * 25 + [.9]), sep=",")

- **Right:** a report in seconds. With its columns in the order c0, c25, c1, c26 and so on, the same
  table takes 2.3 s and has the same number of merged patterns, 751,344. The towns have no limit,
  and README.md only warns of long runs with `--allow-unobserved`.
- **Seen:** 184 s on a four-core machine, and 189 s with `--effort 0`.
- It only matters on very large tables. At 100,000 sites it's 1.0 s against 0.1 s, and 400,000 take
  25 s.

### Gaps for the owner to decide

1. **`--max-names` leaves some very long lines** (NOTES.md's open question). On 100,000 sites with
   16 conditions, `--min-towns 2 --max-names 2` named 7,643 towns on UNEXPLAINED's one line, which
   is what the ticket complained of. A million sites with `--min-towns 20` gave a line of 2.5 MB.
2. **A table with no header can lose its first town without warning** (README.md gives this limit).
   The rows `Ash,?,n/a,yes,no`, `Bay,no,no,yes,yes` and `Cove,yes,yes,no,no` exit with 0, and report
   "1 of 2 towns". The only sign is that the conditions are named "?", "n/a" and "yes".
3. **`--allow-unobserved` has no time limit** (README.md says so). It took 15 s on 100,000 sites with
   20 conditions, and up to 3 s on sixty towns with 64 rare ones. I met nothing slower.
4. **A few odd names print ambiguously.** The counts stay right. Quotes inside a name aren't escaped,
   so the one town `Ash", "Bay` is printed as `"Ash", "Bay"`. Towns named `and 3 more` or
   `all of these` read as the report's own words.

### What I tried

- 78,000 random tables of up to 400 towns, with mixed options, against a model written for this
  review. It checked the merged patterns, the fit, every list of towns, the assumptions, the truth
  table and `--max-names`, and that shuffling the rows keeps the set. An exact solver confirmed "No
  smaller set" on 39,000 of them, with up to 26 success patterns.
- 15,000 tables of up to 3,000 towns and 64 conditions, with repeated, constant, mutually exclusive
  and rare conditions. None failed or took over 1.5 s. I also timed a dozen larger shapes.
- 6,000 tables written with each separator, padding, quotes, empty rows, byte-order marks and line
  breaks in names. Each gave the same report as a tidy copy. Damaged copies caused no panic.
- By hand: the limits of each option, UTF-16, lone CRs, a title row, a repeated header, a file cut
  short, a link, a folder, a full or closed output, and the report piped back in.

### What's called proved

I checked each such sentence of README.md against its claims, and corrected two things. For each, I
made the slip in a scratch copy, and that function's claims were still proved.
- "A row that's refused isn't passed over" said too much. The quick reader can skip a row with an
  unclear answer and still meet its claims.
- No claim gives the order of the towns in a truth table line or a contradiction, or says that each
  is listed once. That matters for the "first N" and the count that `--max-names` prints.
