# Notes

## Open questions
- Is it right to refuse a header if one of its later lines reads as a town's row, with a name and
  every answer? Two stray quotes that start in the header lose towns that way, against rule 10. The
  ticket only asked to refuse line breaks in towns' names.
- Should a town be quoted if it only looks like the report's words, as `all of these` does with a
  no-break space? The ticket says "exactly", and that other towns stay unquoted, so it isn't.

## Rules that must always hold
1. Under any cut-offs, the merged patterns are exactly those that the plain method gives.
2. Every combination worked in at least P% of the towns it covers, where P is `--consistency`, and
   each covered town where it failed is named beside it. At 100%, the default, there's none.
3. Under any cut-offs, towns with identical conditions but different outcomes are always shown.
4. A combination that no town has is only relied on if I allow it, and then I'm told which.
5. Every town where the program worked is under a combination or, with cut-offs, listed as
   unexplained, never both. Without cut-offs, the uncovered ones are in contradictions.
6. A missing or unclear answer is never guessed.
7. A too-rare pattern is covered only with my permission, and then its towns are named.
8. `--max-names` changes only how lists of towns are written. The combinations, their order, and
   every count and percentage are the same as without it.
9. In a shortened list, the names and the number after them add up to the whole list.
10. No town below the header is left out of the count without a refusal, and no name is counted
    twice.
11. A name in the report can't be mistaken for two names, or for the report's own words.

## Other rules
- "Smallest" means the fewest combinations, and then the fewest conditions in them. Only one such
  set is reported, and the order of the table's rows doesn't affect which.
- The set has to cover the success patterns. Its consistency, and the too-rare patterns that it
  covers, play no part in choosing it.
- Combinations that cover more success patterns come first. Towns are in the table's order.
- With `--allow-unobserved`, a merged pattern that covers no success pattern is left out, even from
  `--list-merged`.
- A too-rare pattern is never counted or listed among the patterns that no town has.
- Either cut-off adds the fit to the report, even at its default. `--truth-table` and
  `--max-names` aren't cut-offs, and don't.
- `--max-names N` shortens `Supported by`, `Under no other combination` and the truth table's lines,
  if they have more than N towns. `all of these` goes by the whole lists. `Failed in:`,
  `Too rare to class:`, contradictions and UNEXPLAINED stay whole, as rules 2, 3, 5 and 7 need.
- A number too large for a 64-bit integer is a bad option.
- The truth table has the highest exact consistency first, then the most towns, and then the pattern
  whose first town comes earliest.
- A combination's assumptions are listed in full, as groups of patterns that don't overlap.
- Cells may be separated by commas, semicolons, tabs or bars. Empty rows, spaces around a cell and
  the case of an answer are ignored.
- A table is refused if it has no header, no towns, or a nameless town, condition or outcome.
- In comparing names, case is folded before invisible characters are dropped. So one of those isn't
  ignored between a Greek iota subscript and a later accent, since the subscript is then a letter.
- Control characters in a name are printed as U+FFFD, and each quote is doubled.
- A town's name is in quotes just if it has a comma or a quote, is exactly `all of these`, or begins
  with `and` and a space, in lower case.
