// Works out what a combination says about patterns of conditions that no town has.
import ./groups { Groups }
import ./pattern { Pattern, all_conditions, first_condition }
import ./study { ConditionCount }

// Tests that some town has each row that matches `base` outside `free`. It stops at the first
// that's missing, so it looks up at most one row more than there are groups.
fn has_every_row(groups: Groups, base: u64, free: u64) -> Bool {
  require (base & free) == 0
  claim if result {
    every row: u64 {
      if (row & ~free) == base { groups.has(row) }
    }
  }

  if free == 0 { return groups.has(base) }

  condition = first_condition(free)
  has_every_row(groups, base, free ^ condition)
    and has_every_row(groups, base | condition, free ^ condition)
}

pub fn is_fully_observed(count: ConditionCount, combination: Pattern, groups: Groups) -> Bool {
  claim if result {
    every row: u64 {
      if row <= all_conditions(count) and combination.covers(row) { groups.has(row) }
    }
  }

  has_every_row(groups, combination.present, all_conditions(count) & ~combination.fixed)
}

// Returns the number of ways to answer all of the conditions that the pattern covers.
pub fn row_count(count: ConditionCount, pattern: Pattern) -> i128 {
  i128(1) << (count - pattern.length())
}

// Splitting where the rows are least evenly divided leaves the largest halves empty.
fn most_lopsided_condition(count: ConditionCount, fixed: u64, rows: [u64]) -> u64 {
  free = List.filled_by(count, i => u64(1) << i).filter(condition => (condition & fixed) == 0)
  free.min_by(condition => {
    having = rows.count(row => (row & condition) != 0)
    min(having, rows.size - having)
  }) else panic("a pattern that's partly observed has a free condition")
}

// Returns patterns that don't overlap, and together cover just those rows of `pattern` that aren't
// observed. There may be billions of such rows, but it takes few patterns to describe them.
pub fn gaps(count: ConditionCount, pattern: Pattern, observed: [u64]) -> List<Pattern> {
  inside = observed.filter(row => pattern.covers(row))
  if inside.is_empty() { return [pattern] }
  if inside.size == row_count(count, pattern) { return [] }

  condition = most_lopsided_condition(count, pattern.fixed, inside)
  fixed = pattern.fixed | condition
  gaps(count, Pattern { fixed, present: pattern.present }, inside)
    + gaps(count, Pattern { fixed, present: pattern.present | condition }, inside)
}
