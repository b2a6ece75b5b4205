// Works out what a combination says about patterns of conditions that no town has.
import ./pattern {
  ConditionCount, Pattern, all_conditions, first_condition, is_single, is_within, one_fewer,
}

// Returns the number of ways to answer all of the conditions that the pattern covers.
pub fn row_count(count: ConditionCount, pattern: Pattern) -> i128 {
  i128(1) << (all_conditions(count) & ~pattern.fixed).count_ones()
}

// True if `row` is a way to answer all of the conditions, and the pattern covers it.
pub spec fn is_row_of(count: ConditionCount, pattern: Pattern, row: u64) -> Bool {
  row <= all_conditions(count) and pattern.covers(row)
}

// Counting some of a pattern's rows is enough to tell whether any is missing.
pub proof fn counting_finds_gaps(count: ConditionCount, pattern: Pattern, rows: [u64]) {
  spec free = all_conditions(count) & ~pattern.fixed

  require rows.all_distinct(row => row), every row in rows { is_row_of(count, pattern, row) }
  decreases free

  claim rows.size <= row_count(count, pattern)
  claim if rows.size == row_count(count, pattern) {
    every row: u64 {
      if is_row_of(count, pattern, row) { rows.has(row) }
    }
  } else if pattern.present <= all_conditions(count) {
    any row: u64 { is_row_of(count, pattern, row) and not rows.has(row) }
  } else {
    true
  }

  if free == 0 {
    prove every row: u64 {
      if is_row_of(count, pattern, row) { row == pattern.present }
    }

    prove if pattern.present <= all_conditions(count) { is_row_of(count, pattern, pattern.present) }
    prove if rows.size > 1 { rows[0] == rows[1] }
    return
  }

  spec condition = first_condition(free)
  spec without = Pattern { fixed: pattern.fixed | condition, present: pattern.present }
  spec having = Pattern { fixed: pattern.fixed | condition, present: pattern.present | condition }
  halves(count, pattern, condition)
  prove if pattern.present <= all_conditions(count) { having.present <= all_conditions(count) }
  counting_finds_gaps(count, without, rows.filter(row => (row & condition) == 0))
  counting_finds_gaps(count, having, rows.filter(row => (row & condition) != 0))
}

// Fixing one more condition divides a pattern's rows in two.
proof fn halves(count: ConditionCount, pattern: Pattern, condition: u64) {
  spec free = all_conditions(count) & ~pattern.fixed
  spec without = Pattern { fixed: pattern.fixed | condition, present: pattern.present }
  spec having = Pattern { fixed: pattern.fixed | condition, present: pattern.present | condition }

  require is_single(condition), (condition & free) != 0

  claim (all_conditions(count) & ~without.fixed) < free
  claim row_count(count, without) + row_count(count, having) == row_count(count, pattern)
  claim every row: u64 {
    without.covers(row) == (pattern.covers(row) and (row & condition) == 0)
      and having.covers(row) == (pattern.covers(row) and (row & condition) != 0)
  }

  prove (all_conditions(count) & ~without.fixed) == (free ^ condition)
  one_fewer(free, condition)

  prove every row: u64 {
    ((row & having.fixed) == having.present)
      == ((row & pattern.fixed) == pattern.present and (row & condition) != 0)
  } by bits
}

// Splitting where the rows are least evenly divided leaves the largest halves empty.
simd fn most_lopsided_condition(free: u64, rows: [u64]) -> u64 {
  claim if free != 0 { is_single(result) and (result & free) != 0 }

  var varying: u64 = 0
  for row in rows { varying |= row ^ rows[0] }
  if (free & ~varying) != 0 { return first_condition(free & ~varying) }

  var rest = free, best: u64 = 0, fewest = Int.max_value()
  while rest != 0 and fewest > 1 {
    invariant is_within(rest, free)
    invariant (rest == free and fewest == Int.max_value())
      or (is_single(best) and (best & free) != 0)

    condition = first_condition(rest)
    rest ^= condition
    having = rows.count(row => (row & condition) != 0)
    minority = min(having, rows.size - having)
    if minority < fewest { (best, fewest) = (condition, minority) }
  }

  best
}

pub spec fn times_covered(patterns: [Pattern], row: u64) -> Int {
  patterns.count(pattern => pattern.covers(row))
}

pub spec fn total_rows(count: ConditionCount, patterns: [Pattern]) -> Int {
  patterns.sum(pattern => row_count(count, pattern))
}

fn add_gaps(
  count: ConditionCount,
  pattern: Pattern,
  edit inside: [u64],
  edit found: List<Pattern>,
) {
  proved require inside.all_distinct(row => row)
  proved require every row in inside { is_row_of(count, pattern, row) }
  claim (old inside).size == inside.size
  claim every row: u64 {
    if row <= all_conditions(count) {
      times_covered(found, row)
        == times_covered(old found, row) + Int(pattern.covers(row) and not (old inside).has(row))
    }
  }

  claim total_rows(count, found)
    == total_rows(count, old found) + row_count(count, pattern) - inside.size

  proof counting_finds_gaps(count, pattern, inside)
  if inside.is_empty() { return found.push(pattern) }
  if inside.size == row_count(count, pattern) { return }

  condition = most_lopsided_condition(all_conditions(count) & ~pattern.fixed, inside)
  var without: Size = 0
  for at in 0..inside.size {
    invariant without <= at and is_permutation(inside, old inside)
    invariant every done in 0..at { ((inside[done] & condition) == 0) == (done < without) }

    is_without = (inside[at] & condition) == 0
    inside.swap(at, without)
    without += Int(is_without)
  }

  proof halves(count, pattern, condition)
  prove inside.all_distinct(row => row)
  prove every row in inside { is_row_of(count, pattern, row) }
  prove every row: u64 {
    (old inside).has(row)
      == if (row & condition) == 0 {
        inside[..without].has(row)
      } else {
        inside[without..].has(row)
      }
  }

  fixed = pattern.fixed | condition
  add_gaps(count, Pattern { fixed, present: pattern.present }, edit inside[..without], edit found)
  add_gaps(
    count,
    Pattern { fixed, present: pattern.present | condition },
    edit inside[without..],
    edit found,
  )
}

// Returns patterns that don't overlap, and together cover just those rows of `pattern` that aren't
// observed. There may be billions of such rows, but it takes few patterns to describe them.
// `inside` is the observed rows that it covers.
pub fn gaps(count: ConditionCount, pattern: Pattern, take inside: List<u64>) -> List<Pattern> {
  proved require inside.all_distinct(row => row)
  proved require every row in inside { is_row_of(count, pattern, row) }
  claim every row: u64 {
    if row <= all_conditions(count) {
      times_covered(result, row) == Int(pattern.covers(row) and not (old inside).has(row))
    }
  }

  claim total_rows(count, result) == row_count(count, pattern) - (old inside).size

  var found = List<Pattern>()
  add_gaps(count, pattern, edit inside, edit found)
  found
}
