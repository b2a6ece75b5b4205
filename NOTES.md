# Notes

## Open questions
- **How is a contradiction classed?** SPEC.md says to show towns with identical conditions and
  different outcomes, but not whether their pattern is a success. It's classed as a failure, since
  a ministry shouldn't be told that a combination works where it's known to have failed. Its
  successful towns are then left unexplained, and the report says so.
- **Are 64 conditions enough?** SPEC.md gives no limit. A condition mask is one 64-bit word, so a
  file with more is refused. There's no limit on towns.
- **Does the report need the number of merged patterns?** It gives that number, so it finds them
  all. With `--allow-unobserved` and 64 conditions that few towns have, sixty towns can have over a
  billion, which takes 40 s or more with no sign of progress. The alternatives are to drop the
  number and skip patterns too long to be chosen, or to give up at a limit.
- **Is the first row a header?** Nothing marks it as one. The table is refused if over half of the
  cells after the first are answers. So `town,M,N,Y` needs a column renamed, and in a table with no
  header, a first town with half of its answers unclear is taken for the header.

## Rules that must always hold
1. The merged patterns are exactly those that the plain method gives.
2. No reported combination covers a town where the program failed.
3. Towns with identical conditions but different outcomes are always shown.
4. A combination that no town has is only relied on if I allow it, and then I'm told which.
5. Every town where the program worked is under a reported combination, or in a contradiction.
6. A missing or unclear answer is never guessed.

## Other rules
- "Smallest" means the fewest combinations, and then the fewest conditions in them. Only one such
  set is reported, and the order of the table's rows doesn't affect which.
- Combinations that cover more successful patterns come first. Towns are in the table's order.
- With `--allow-unobserved`, a merged pattern that no successful town supports is left out, even
  from `--list-merged`.
- A combination's assumptions are listed in full, as groups of patterns that don't overlap.
- Cells may be separated by commas, semicolons, tabs or bars. Empty rows, spaces around a cell and
  the case of an answer are ignored.
- A table is refused if it has no header, no towns, a nameless town, condition or outcome, or two
  towns or two of those columns whose names differ only in case or not at all.
- Control characters in a name are printed as U+FFFD, and a town's name with a comma is quoted.
