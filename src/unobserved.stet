// Works out what a combination says about patterns of conditions that no town has.
import ./pattern { Pattern, all_conditions, first_condition }
import ./study { ConditionCount }

// Returns the number of ways to answer all of the conditions that the pattern covers.
pub fn row_count(count: ConditionCount, pattern: Pattern) -> i128 {
  i128(1) << (count - pattern.length())
}

// Splitting where the rows are least evenly divided leaves the largest halves empty.
simd fn most_lopsided_condition(free: u64, rows: [u64]) -> u64 {
  var varying: u64 = 0
  for row in rows { varying |= row ^ rows[0] }
  if (free & ~varying) != 0 { return first_condition(free & ~varying) }

  var rest = free, best: u64 = 0, fewest = Int.max_value()
  while rest != 0 and fewest > 1 {
    condition = first_condition(rest)
    rest ^= condition
    having = rows.count(row => (row & condition) != 0)
    minority = min(having, rows.size - having)
    if minority < fewest { (best, fewest) = (condition, minority) }
  }

  best
}

fn add_gaps(
  count: ConditionCount,
  pattern: Pattern,
  edit inside: [u64],
  edit found: List<Pattern>,
) {
  if inside.is_empty() { return found.push(pattern) }
  if inside.size == row_count(count, pattern) { return }

  condition = most_lopsided_condition(all_conditions(count) & ~pattern.fixed, inside)
  var without: Size = 0
  for at in 0..inside.size {
    is_without = (inside[at] & condition) == 0
    inside.swap(at, without)
    without += Int(is_without)
  }

  fixed = pattern.fixed | condition
  add_gaps(count, Pattern { fixed, present: pattern.present }, edit inside[..without], edit found)
  add_gaps(
    count,
    Pattern { fixed, present: pattern.present | condition },
    edit inside[without..],
    edit found,
  )
}

// Returns patterns that don't overlap, and together cover just those rows of `pattern` that aren't
// observed. There may be billions of such rows, but it takes few patterns to describe them.
// `inside` is the observed rows that it covers.
pub fn gaps(count: ConditionCount, pattern: Pattern, take inside: List<u64>) -> List<Pattern> {
  var found = List<Pattern>()
  add_gaps(count, pattern, edit inside, edit found)
  found
}
