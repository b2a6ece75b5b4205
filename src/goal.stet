// What `around` and `batches` look for, and why each step of their search loses nothing. None of
// this is compiled. As in `around`, a row is the conditions in which it differs from the success,
// and a pattern is the conditions that it keeps.
import ./pattern { first_condition, is_single, is_within }

// `earlier` is the successes that come before this one.
pub spec data Goal { failures: List<u64>, earlier: List<u64> }

pub spec fn keeps_out(rows: [u64], kept: u64) -> Bool {
  every row in rows { (row & kept) != 0 }
}

// True if `covered` has just those of the rows that the pattern covers.
pub spec fn are_covered(covered: [u64], rows: [u64], kept: u64) -> Bool {
  every row: u64 { covered.has(row) == (rows.has(row) and (row & kept) == 0) }
}

// True if a vector of this many lanes has one for each of the conditions.
pub spec fn fits_lanes(conditions: u64, lanes: Int) -> Bool {
  1 <= lanes <= 64 and is_within(conditions, u64.max_value() >> (64 - lanes))
}

// True if the condition is all that keeps out some failure, so the pattern can't merge across it.
pub spec fn Goal.blocks(self, condition: u64, kept: u64) -> Bool {
  any row in @failures { (row & kept) == condition }
}

pub spec fn Goal.blocks_all(self, conditions: u64, kept: u64) -> Bool {
  opaque

  every condition: u64 {
    if is_single(condition) and (conditions & condition) != 0 { @blocks(condition, kept) }
  }
}

// True if the pattern is fully merged, and belongs to this success.
pub spec fn Goal.accepts(self, fixed: u64) -> Bool {
  opaque

  keeps_out(@failures, fixed) and keeps_out(@earlier, fixed) and @blocks_all(fixed, fixed)
}

// True if the pattern is one that a branch of the search has to find.
pub spec fn Goal.is_under(self, kept: u64, open: u64, fixed: u64) -> Bool {
  @accepts(fixed) and is_within(kept, fixed) and is_within(fixed, kept | open)
}

// The same, for a branch that has only these choices left to try.
pub spec fn Goal.is_pending(self, kept: u64, open: u64, choices: u64, fixed: u64) -> Bool {
  @is_under(kept, open, fixed) and (fixed & choices) != 0
}

// True if the pattern is `kept` and one of `last`.
pub spec fn is_finish(kept: u64, last: u64, fixed: u64) -> Bool {
  is_single(fixed ^ kept) and ((fixed ^ kept) & last) != 0
}

// True if the branch still covers a failure, and would after keeping any one open condition.
pub spec fn Goal.is_unfinished(self, kept: u64, open: u64) -> Bool {
  opaque

  not keeps_out(@failures, kept) and every condition: u64 {
    if is_single(condition) and (open & condition) != 0 {
      not keeps_out(@failures, kept | condition)
    }
  }
}

// True if each pattern under the branch has one of the choices.
pub spec fn Goal.forces(self, kept: u64, open: u64, choices: u64) -> Bool {
  is_within(choices, open) and every fixed: u64 {
    if @is_under(kept, open, fixed) { (fixed & choices) != 0 }
  }
}

// How a branch sorts its undecided conditions. After keeping one that's `useful`, each kept one is
// still blocked. One that's `last` also keeps out the failures, and one that's `own` the earlier
// successes too.
pub spec data Sorting { undecided: u64, useful: u64, last: u64, own: u64 }

pub spec fn Goal.sorts(self, kept: u64, sorting: Sorting, condition: u64) -> Bool {
  next = kept | condition
  is_useful = (sorting.undecided & condition) != 0 and @blocks_all(next, next)
  is_last = is_useful and keeps_out(@failures, next)
  ((sorting.useful & condition) != 0) == is_useful
    and ((sorting.last & condition) != 0) == is_last
    and ((sorting.own & condition) != 0) == (is_last and keeps_out(@earlier, next))
}

pub proof fn blocks_one_more(goal: Goal, conditions: u64, condition: u64, kept: u64) {
  require is_single(condition)
  claim goal.blocks_all(conditions | condition, kept)
    == (goal.blocks_all(conditions, kept) and goal.blocks(condition, kept))

  prove every other: u64 {
    if is_single(other) {
      (((conditions | condition) & other) != 0) == ((conditions & other) != 0 or other == condition)
    }
  } by bits
}

// Keeping fewer conditions leaves each of them blocked.
proof fn blocks_fewer(goal: Goal, part: u64, fixed: u64) {
  require goal.blocks_all(fixed, fixed), is_within(part, fixed)
  claim goal.blocks_all(part, part)

  unfold goal.blocks_all(fixed, fixed)
}

// No part of a fully merged pattern keeps out all the failures.
proof fn needs_every_condition(goal: Goal, part: u64, fixed: u64) {
  require goal.blocks_all(fixed, fixed), is_within(part, fixed), part != fixed
  claim not keeps_out(goal.failures, part)

  spec dropped = first_condition(fixed ^ part)
  unfold goal.blocks_all(fixed, fixed)
  prove goal.blocks(dropped, fixed)
  prove every row: u64 {
    if (row & fixed) == dropped { (row & part) == 0 }
  }
}

// Trying one choice divides what's pending between a new branch and the other choices.
pub proof fn choosing_divides(goal: Goal, kept: u64, open: u64, choices: u64, condition: u64) {
  require goal.is_unfinished(kept, open), (kept & open) == 0, is_within(choices, open)
  require is_single(condition), (choices & condition) != 0
  claim goal.is_unfinished(kept, open ^ condition)
    and not keeps_out(goal.failures, kept | condition)
  claim every fixed: u64 {
    Int(goal.is_pending(kept, open, choices, fixed))
      == Int(goal.is_under(kept | condition, open ^ condition, fixed))
        + Int(goal.is_pending(kept, open ^ condition, choices ^ condition, fixed))
  }

  prove (open & condition) != 0
  prove every other: u64 {
    if ((open ^ condition) & other) != 0 { (open & other) != 0 }
  }

  prove every fixed: u64 {
    Int(is_within(kept, fixed) and is_within(fixed, kept | open) and (fixed & choices) != 0)
      == Int(
        is_within(kept | condition, fixed)
          and is_within(fixed, (kept | condition) | (open ^ condition))
      )
        + Int(
          is_within(kept, fixed)
            and is_within(fixed, kept | (open ^ condition))
            and (fixed & (choices ^ condition)) != 0
        )
  } by bits
}

// A pattern under a branch is finished by one condition, or else has only those that are useful and
// aren't last.
pub proof fn sorting_divides(goal: Goal, kept: u64, sorting: Sorting) {
  spec open = sorting.useful ^ sorting.last

  require not keeps_out(goal.failures, kept), (kept & sorting.undecided) == 0
  require is_within(sorting.own, sorting.last),
    is_within(sorting.last, sorting.useful),
    is_within(sorting.useful, sorting.undecided)
  require every condition: u64 {
    if is_single(condition) { goal.sorts(kept, sorting, condition) }
  }

  claim goal.is_unfinished(kept, open)
  claim every fixed: u64 {
    Int(goal.is_under(kept, sorting.undecided, fixed))
      == Int(is_finish(kept, sorting.own, fixed)) + Int(goal.is_under(kept, open, fixed))
  } by {
    sorts_pattern(goal, kept, sorting, fixed)
  }
}

proof fn sorts_pattern(goal: Goal, kept: u64, sorting: Sorting, fixed: u64) {
  spec open = sorting.useful ^ sorting.last

  require (kept & sorting.undecided) == 0
  require is_within(sorting.own, sorting.last),
    is_within(sorting.last, sorting.useful),
    is_within(sorting.useful, sorting.undecided)
  require every condition: u64 {
    if is_single(condition) { goal.sorts(kept, sorting, condition) }
  }

  claim Int(goal.is_under(kept, sorting.undecided, fixed))
    == Int(is_finish(kept, sorting.own, fixed)) + Int(goal.is_under(kept, open, fixed))

  if is_finish(kept, sorting.own, fixed) {
    prove goal.sorts(kept, sorting, fixed ^ kept) and (kept | (fixed ^ kept)) == fixed
  } else if goal.is_under(kept, sorting.undecided, fixed) and not is_within(fixed, kept | open) {
    spec stray = first_condition(fixed & ~(kept | open))
    prove is_single(stray) and (sorting.undecided & stray) != 0 and is_within(kept | stray, fixed)
    blocks_fewer(goal, kept | stray, fixed)
    prove (sorting.last & stray) != 0
    if (kept | stray) != fixed { needs_every_condition(goal, kept | stray, fixed) }
    prove (sorting.own & stray) != 0 and (fixed ^ kept) == stray
  }
}

// Some open condition has to be kept, and so does one that keeps out any row that's still covered.
pub proof fn rows_force_choices(goal: Goal, kept: u64, open: u64) {
  require goal.is_unfinished(kept, open)
  claim goal.forces(kept, open, open)
  claim every row: u64 {
    if (goal.failures.has(row) or goal.earlier.has(row)) and (row & kept) == 0 {
      goal.forces(kept, open, row & open)
    }
  }
}

pub proof fn finishing_divides(kept: u64, last: u64, condition: u64) {
  require (kept & last) == 0, is_single(condition), (last & condition) != 0
  claim every fixed: u64 {
    Int(is_finish(kept, last, fixed))
      == Int(is_finish(kept, last ^ condition, fixed)) + Int(fixed == (kept | condition))
  } by bits
}

pub proof fn drops_choice(kept: u64, open: u64, choices: u64, condition: u64) {
  require is_single(condition),
    (choices & condition) != 0,
    is_within(choices, open),
    (kept & open) == 0
  claim is_within(choices ^ condition, open ^ condition)
    and is_within(open ^ condition, open) by bits
  claim (kept & (open ^ condition)) == 0 and ((kept | (open ^ condition)) & condition) == 0 by bits
}
