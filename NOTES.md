# Notes

## Open questions
- **How is a contradiction classed?** SPEC.md says to show towns with identical conditions and
  different outcomes, but not whether their pattern is a success. It's classed as a failure, since
  a ministry shouldn't be told that a combination works where it's known to have failed. Its
  successful towns are then left unexplained, and the report says so.
- **Are 64 conditions enough?** SPEC.md gives no limit. A condition mask is one 64-bit word, so a
  file with more is refused. There's no limit on towns.

## Rules that must always hold
1. The merged patterns are exactly those that the plain method gives.
2. No reported combination covers a town where the program failed.
3. Towns with identical conditions but different outcomes are always shown.
4. A combination that no town has is only relied on if I allow it, and then I'm told which.
5. Every town where the program worked is under a reported combination, or in a contradiction.
6. A missing or unclear answer is never guessed.
