# Notes

## Rules that must always hold
1. Under any cut-offs, the merged patterns are exactly those that the plain method gives.
2. Every combination worked in at least P% of the towns it covers, where P is `--consistency`, and
   each covered town where it failed is named beside it. At 100%, the default, there's none.
3. Under any cut-offs, towns with identical conditions but different outcomes are always shown.
4. A pattern that no town has is only relied on with the user's permission, and the report then
   says which. Each combination's assumptions are listed in full, in groups that don't overlap.
5. Every town where the program worked is under a combination or, with cut-offs, listed as
   unexplained, never both. Without cut-offs, the uncovered ones are in contradictions.
6. A missing or unclear answer is never guessed.
7. A too-rare pattern is only covered with the user's permission, and its towns are then named. It's
   never counted or listed among the patterns that no town has.
8. `--max-names` changes only how the lists of supporters and the truth table's towns are written.
   The names in a shortened list and the number after them add up to the whole list. The
   combinations, their order, every count and percentage, and `all of these` go by the whole lists.
9. No town below the header is left out of the count without a refusal, and no name is counted
   twice.
10. A name in the report can't be mistaken for two names, or for the report's own words. Its quotes
    are doubled, and its control characters are printed as U+FFFD. A town's name is in quotes just
    if it has a comma or a quote, is exactly `all of these`, or begins with `and` and a space, in
    lower case.

## Other rules
- "Smallest" means the fewest combinations that cover the success patterns, and then the fewest
  conditions in them. A set's consistency, and the too-rare patterns that it covers, play no part.
  Only one such set is reported, and the order of the table's rows doesn't affect which.
- Combinations that cover more success patterns come first. Towns are in the table's order.
- With `--allow-unobserved`, a merged pattern that covers no success pattern is left out, even from
  `--list-merged`.
- Either cut-off adds the fit to the report even when it's given at its default.
- A number too large for a 64-bit integer is a bad option.
- The truth table has the highest exact consistency first, then the most towns, and then the pattern
  whose first town comes earliest.
- In comparing names, case is folded before invisible characters are dropped. So one of those isn't
  ignored between a Greek iota subscript and a later accent, since the subscript is then a letter.
