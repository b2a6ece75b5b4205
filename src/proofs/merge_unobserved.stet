// Why the patterns around each success add up to just those that the plain method gives.
part of merge

spec fn is_part_around(part: Part, successes: [u64], at: Int, failures: [u64]) -> Bool {
  opaque

  0 <= at < successes.size and part.success == successes[at] and every fixed: u64 {
    part.all.count_of(fixed) == Int(goal_around(successes, at, failures).accepts(fixed))
  }
}

spec fn has_only_rows(method: Method) -> Bool {
  (every row in method.successes { is_within(row, method.all) })
    and every row in method.failures { is_within(row, method.all) }
}

// With unobserved rows, a pattern is made unless it covers a failure.
proof fn makes_without_failures(method: Method, fixed: u64, present: u64) {
  require method.allow_unobserved, has_only_rows(method)
  claim method.makes(fixed, present)
    == (is_within(fixed, method.all)
      and is_within(present, fixed)
      and every row in method.failures { (row & fixed) != present })
}

proof fn without_failures(method: Method, pattern: Pattern) {
  require method.allow_unobserved,
    has_only_rows(method),
    method.failures.is_empty(),
    not method.successes.is_empty()
  claim method.gives(pattern) == (pattern.fixed == 0)

  gives_primes(method, pattern)
  if pattern.fixed == 0 {} else {
    makes_without_failures(method, pattern.fixed, pattern.present ^ first_condition(pattern.fixed))
  }
}

// A failure blocks a condition when it's in the pattern that would be the partner across it.
proof fn blockers_are_partners(method: Method, at: Int, pattern: Pattern, condition: u64) {
  require 0 <= at < method.successes.size, pattern.covers(method.successes[at])
  require method.allow_unobserved, has_only_rows(method), is_single(condition)
  claim goal_around(method.successes, at, method.failures).blocks(condition, pattern.fixed)
    == any row in method.failures { (row & pattern.fixed) == (pattern.present ^ condition) }
  claim if goal_around(method.successes, at, method.failures).blocks(condition, pattern.fixed) {
    is_within(condition, method.all)
  }

  claim if is_within(pattern.fixed, method.all) {
    method.makes(pattern.fixed, pattern.present ^ condition)
      == ((pattern.fixed & condition) != 0
        and not goal_around(method.successes, at, method.failures).blocks(condition, pattern.fixed))
  }

  spec success = method.successes[at]
  spec goal = goal_around(method.successes, at, method.failures)
  makes_without_failures(method, pattern.fixed, pattern.present ^ condition)
  prove (success & pattern.fixed) == pattern.present and is_within(success, method.all)
  prove every row: u64 {
    (((row ^ success) & pattern.fixed) == condition)
      == ((row & pattern.fixed) == (pattern.present ^ condition))
  } by bits

  prove every index, row in method.failures { goal.failures[index] == (row ^ success) }
  prove every row: u64 {
    if is_within(row, method.all) and ((row ^ success) & pattern.fixed) == condition {
      is_within(condition, method.all)
    }
  } by bits

  prove is_within(pattern.present ^ condition, pattern.fixed) == ((pattern.fixed & condition) != 0)
}

// The goal accepts a prime pattern if this is the first success that it covers.
proof fn accepts_primes(method: Method, at: Int, pattern: Pattern) {
  require 0 <= at < method.successes.size, pattern.covers(method.successes[at])
  require method.allow_unobserved, has_only_rows(method)
  claim goal_around(method.successes, at, method.failures).accepts(pattern.fixed)
    == (method.is_prime(pattern)
      and every row in method.successes[..at] { not pattern.covers(row) })

  spec success = method.successes[at]
  spec goal = goal_around(method.successes, at, method.failures)
  unfold goal.blocks_all(pattern.fixed, pattern.fixed)
  makes_without_failures(method, pattern.fixed, pattern.present)
  prove every row: u64 {
    (((row ^ success) & pattern.fixed) == 0) == ((row & pattern.fixed) == pattern.present)
  } by bits

  prove keeps_out(goal.failures, pattern.fixed)
    == every row in method.failures { (row & pattern.fixed) != pattern.present }
  prove keeps_out(goal.earlier, pattern.fixed)
    == every row in method.successes[..at] { not pattern.covers(row) }
  if is_within(pattern.fixed, method.all) {
    prove every condition: u64 {
      if is_single(condition) {
        method.makes(pattern.fixed, pattern.present ^ condition)
          == ((pattern.fixed & condition) != 0 and not goal.blocks(condition, pattern.fixed))
      }
    } by {
      blockers_are_partners(method, at, pattern, condition)
    }
  } else {
    spec stray = first_condition(pattern.fixed & ~method.all)
    blockers_are_partners(method, at, pattern, stray)
    prove (pattern.fixed & stray) != 0 and not goal.blocks(stray, pattern.fixed)
  }
}

proof fn counts_masks(success: u64, masks: [u64], pattern: Pattern) {
  claim patterns_of(success, masks).count_of(pattern)
    == if pattern.covers(success) { masks.count_of(pattern.fixed) } else { 0 }

  prove every fixed: u64 {
    (Pattern.of(success, fixed) == pattern) == (fixed == pattern.fixed and pattern.covers(success))
  }
}

proof fn parts_add_up(method: Method, parts: [Part], pattern: Pattern) {
  require method.allow_unobserved, has_only_rows(method), parts.size <= method.successes.size
  require every at, part in parts { is_part_around(part, method.successes, at, method.failures) }
  decreases parts.size
  claim all_patterns(parts).count_of(pattern) == Int(
    method.is_prime(pattern) and any row in method.successes[..parts.size] { pattern.covers(row) }
  )

  if parts.last() is some(last) {
    spec at = parts.size - 1
    parts_add_up(method, parts[..at], pattern)
    counts_masks(last.success, last.all, pattern)
    prove is_part_around(last, method.successes, at, method.failures)
    if pattern.covers(last.success) { accepts_primes(method, at, pattern) }
  }
}
