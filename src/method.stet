// The plain method, which the claims about merging refer to. None of this is compiled.
import ./cutoffs { Class, Cutoffs }
import ./pattern { Pattern, first_condition, is_single, is_within, one_fewer }
import ./study { Town }

// `all` is the mask of the study's conditions.
pub spec data Method { all: u64, successes: List<u64>, failures: List<u64>, allow_unobserved: Bool }

// The class of a row that some town has.
pub spec fn class_in(towns: [Town], row: u64, cutoffs: Cutoffs) -> Class {
  opaque

  town_count = towns.count(town => town.conditions == row)
  worked = towns.count(town => town.conditions == row and town.worked)
  if 100 * worked < cutoffs.consistency * town_count {
    :failure
  } else if town_count < cutoffs.min_towns {
    :too_rare
  } else {
    :success
  }
}

// The plain method for a table. A too-rare row is in neither list, just as an unobserved one is.
pub spec fn method_for(
  all: u64,
  towns: [Town],
  cutoffs: Cutoffs,
  allow_unobserved: Bool,
) -> Method {
  rows = towns.map(town => town.conditions)
  successes = rows.filter(row => class_in(towns, row, cutoffs) == :success)
  failures = rows.filter(row => class_in(towns, row, cutoffs) == :failure)
  Method { all, successes, failures, allow_unobserved }
}

pub spec fn Method.starts_with(self, row: u64) -> Bool {
  is_within(row, @all)
    and if @allow_unobserved { not @failures.has(row) } else { @successes.has(row) }
}

// The first round has the rows. Each later one has what comes of merging two patterns of the round
// before that differ in one condition.
spec fn Method.is_in_round(self, round: Int, fixed: u64, present: u64) -> Bool {
  decreases round

  if round <= 0 {
    return round == 0 and fixed == @all and @starts_with(present)
  }

  any condition: u64 {
    is_single(condition)
      and ((fixed | present) & condition) == 0
      and @is_in_round(round - 1, fixed | condition, present)
      and @is_in_round(round - 1, fixed | condition, present | condition)
  }
}

// True if the pattern is in the round, and merges with no other pattern there.
spec fn Method.is_left_in(self, round: Int, pattern: Pattern) -> Bool {
  @is_in_round(round, pattern.fixed, pattern.present) and every condition: u64 {
    if is_single(condition) {
      not @is_in_round(round, pattern.fixed, pattern.present ^ condition)
    }
  }
}

// The method gives the patterns that are left over, apart from those that no success supports.
pub spec fn Method.gives(self, pattern: Pattern) -> Bool {
  opaque

  (any round: Int { @is_left_in(round, pattern) })
    and any success in @successes { pattern.covers(success) }
}

// True if the list has each pattern that the method gives, once, and no others.
pub spec fn Method.gives_just(self, patterns: [Pattern]) -> Bool {
  every pattern: Pattern { patterns.count_of(pattern) == Int(@gives(pattern)) }
}

// Whatever the method gives covers no failure. Without permission, it covers only rows that some
// town has, and that are successes. So those rules don't rest on the checks that `analyze` ends
// with.
pub proof fn gives_nothing_harmful(
  all: u64,
  towns: [Town],
  cutoffs: Cutoffs,
  allow_unobserved: Bool,
  pattern: Pattern,
) {
  spec method = method_for(all, towns, cutoffs, allow_unobserved)

  require method.gives(pattern), every town in towns { is_within(town.conditions, all) }

  claim every town in towns {
    if pattern.covers(town.conditions) { class_in(towns, town.conditions, cutoffs) != :failure }
  }

  claim allow_unobserved or every row: u64 {
    if is_within(row, all) and pattern.covers(row) {
      (any town in towns { town.conditions == row }) and class_in(towns, row, cutoffs) == :success
    }
  }

  gives_primes(method, pattern)
  unfold method.makes(pattern.fixed, pattern.present)
  prove every town in towns {
    if method.starts_with(town.conditions) { class_in(towns, town.conditions, cutoffs) != :failure }
  }
}

pub proof fn one_failure_is_enough(towns: [Town], failed: Town, cutoffs: Cutoffs) {
  require towns.has(failed), not failed.worked, cutoffs.consistency == 100
  claim class_in(towns, failed.conditions, cutoffs) == :failure
}

// How far the pattern's towns are above the cut-off for consistency, in hundredths of a town.
spec fn margin(towns: [Town], pattern: Pattern, cutoffs: Cutoffs) -> Int {
  100 * towns.count(town => pattern.covers(town.conditions) and town.worked)
    - cutoffs.consistency * towns.count(town => pattern.covers(town.conditions))
}

// True if the pattern covers some towns, and the program worked in at least P% of them.
pub spec fn is_consistent(towns: [Town], pattern: Pattern, cutoffs: Cutoffs) -> Bool {
  opaque

  margin(towns, pattern, cutoffs) >= 0 and any town in towns { pattern.covers(town.conditions) }
}

pub proof fn gives_consistent(
  all: u64,
  towns: [Town],
  cutoffs: Cutoffs,
  allow_unobserved: Bool,
  pattern: Pattern,
) {
  spec method = method_for(all, towns, cutoffs, allow_unobserved)

  require method.gives(pattern), every town in towns { is_within(town.conditions, all) }

  claim is_consistent(towns, pattern, cutoffs)

  gives_nothing_harmful(all, towns, cutoffs, allow_unobserved, pattern)
  margins_add_up(towns, pattern, cutoffs)
}

// Rows that each meet the cut-off also meet it together. This takes away one row at a time.
proof fn margins_add_up(towns: [Town], pattern: Pattern, cutoffs: Cutoffs) {
  require every town in towns {
    if pattern.covers(town.conditions) { class_in(towns, town.conditions, cutoffs) != :failure }
  }

  decreases towns.size
  claim margin(towns, pattern, cutoffs) >= 0

  if towns.last() is some(last) {
    spec row = last.conditions
    spec rest = towns.filter(town => town.conditions != row)

    // The other rows keep their towns, and so their classes.
    prove every town in rest {
      class_in(rest, town.conditions, cutoffs) == class_in(towns, town.conditions, cutoffs)
    }

    margins_add_up(rest, pattern, cutoffs)
    row_adds_to_margin(towns, row, pattern, cutoffs)
  }
}

proof fn row_adds_to_margin(towns: [Town], row: u64, pattern: Pattern, cutoffs: Cutoffs) {
  spec rest = towns.filter(town => town.conditions != row)

  require not pattern.covers(row) or class_in(towns, row, cutoffs) != :failure

  claim margin(towns, pattern, cutoffs) >= margin(rest, pattern, cutoffs)

  unfold class_in(towns, row, cutoffs)
  prove towns.count(town => pattern.covers(town.conditions))
    == rest.count(town => pattern.covers(town.conditions))
      + if pattern.covers(row) { towns.count(town => town.conditions == row) } else { 0 }
  prove towns.count(town => pattern.covers(town.conditions) and town.worked)
    == rest.count(town => pattern.covers(town.conditions) and town.worked)
      + if pattern.covers(row) {
        towns.count(town => town.conditions == row and town.worked)
      } else {
        0
      }
}

// The rest of this file describes the same patterns without the rounds, which suits the proofs.

// True if the method starts with every row that the pattern covers.
pub spec fn Method.makes(self, fixed: u64, present: u64) -> Bool {
  opaque

  is_within(fixed, @all) and is_within(present, fixed) and every row: u64 {
    if is_within(row, @all) and (row & fixed) == present { @starts_with(row) }
  }
}

// True if the method makes the pattern, and none that differs from it in one condition.
pub spec fn Method.is_prime(self, pattern: Pattern) -> Bool {
  @makes(pattern.fixed, pattern.present) and every condition: u64 {
    if is_single(condition) { not @makes(pattern.fixed, pattern.present ^ condition) }
  }
}

pub proof fn makes_rows(method: Method, row: u64) {
  claim method.makes(method.all, row) == method.starts_with(row)
}

pub proof fn makes_only_patterns(method: Method, fixed: u64, present: u64) {
  about method.makes(fixed, present)
  claim if method.makes(fixed, present) {
    is_within(fixed, method.all) and is_within(present, fixed)
  }
}

// Each part of a pattern that's made is made too.
pub proof fn makes_parts(method: Method, fixed: u64, present: u64, more: u64, answers: u64) {
  require is_within(fixed, more), is_within(answers, more), (answers & fixed) == present
  claim if method.makes(fixed, present) and is_within(more, method.all) {
    method.makes(more, answers)
  }
}

pub proof fn makes_from_halves(method: Method, fixed: u64, present: u64, condition: u64) {
  require is_single(condition),
    ((fixed | present) & condition) == 0,
    is_within(condition, method.all)
  claim method.makes(fixed, present)
    == (method.makes(fixed | condition, present)
      and method.makes(fixed | condition, present | condition))

  if method.makes(fixed, present) {
    makes_parts(method, fixed, present, fixed | condition, present)
    makes_parts(method, fixed, present, fixed | condition, present | condition)
  } else {
    unfold method.makes(fixed, present)
    unfold method.makes(fixed | condition, present)
    unfold method.makes(fixed | condition, present | condition)
  }
}

// A pattern is in the round that's numbered by how many conditions it has dropped.
proof fn rounds_make(method: Method, round: Int, fixed: u64, present: u64) {
  spec free = method.all & ~fixed

  decreases round

  claim method.is_in_round(round, fixed, present)
    == (method.makes(fixed, present) and round == free.count_ones())

  if round <= 0 {
    prove (free.count_ones() == 0) == (free == 0)
    return
  }

  prove every condition: u64 {
    if is_single(condition) and ((fixed | present) & condition) == 0 {
      (method.is_in_round(round - 1, fixed | condition, present)
          and method.is_in_round(round - 1, fixed | condition, present | condition))
        == ((free & condition) != 0 and method.makes(fixed, present) and round == free.count_ones())
    }
  } by {
    rounds_make(method, round - 1, fixed | condition, present)
    rounds_make(method, round - 1, fixed | condition, present | condition)
    if (free & condition) != 0 {
      makes_from_halves(method, fixed, present, condition)
      one_fewer(free, condition)
      prove (method.all & ~(fixed | condition)) == (free ^ condition)
    }
  }

  if method.makes(fixed, present) and round == free.count_ones() {
    spec first = first_condition(free)
    prove is_single(first) and ((fixed | present) & first) == 0 and (free & first) != 0
  }
}

proof fn left_in_one_round(method: Method, round: Int, pattern: Pattern) {
  spec last = (method.all & ~pattern.fixed).count_ones()
  claim method.is_left_in(round, pattern) == (method.is_prime(pattern) and round == last)

  prove every present: u64 {
    method.is_in_round(round, pattern.fixed, present)
      == (method.makes(pattern.fixed, present) and round == last)
  } by {
    rounds_make(method, round, pattern.fixed, present)
  }
}

pub proof fn gives_primes(method: Method, pattern: Pattern) {
  claim method.gives(pattern)
    == (method.is_prime(pattern) and any success in method.successes { pattern.covers(success) })

  spec last = (method.all & ~pattern.fixed).count_ones()

  // A pattern can only be left over in the round that makes it.
  left_in_one_round(method, last, pattern)
}

// The order of the rows doesn't matter, and nor do repeats.
pub proof fn same_rows_give_same(a: Method, b: Method, pattern: Pattern) {
  require a.all == b.all, a.allow_unobserved == b.allow_unobserved
  require every row: u64 {
    a.successes.has(row) == b.successes.has(row) and a.starts_with(row) == b.starts_with(row)
  }

  claim a.gives(pattern) == b.gives(pattern)

  gives_primes(a, pattern)
  gives_primes(b, pattern)
  prove every present: u64 {
    a.makes(pattern.fixed, present) == b.makes(pattern.fixed, present)
  }

  prove every row in a.successes { b.successes.has(row) } by { prove a.successes.has(row) }
  prove every row in b.successes { a.successes.has(row) } by { prove b.successes.has(row) }
}
