// Why the lists of nearby rows tell a branch all that it needs to know.
part of around

// True if `matching` has just those of the rows whose answer to the condition is `wanted`.
spec fn are_matching(matching: [u64], rows: [u64], condition: u64, wanted: u64) -> Bool {
  every row: u64 {
    matching.has(row) == (rows.has(row) and (row & condition) == wanted)
  }
}

// True if `next` is this with the condition kept too.
spec fn Nearby.narrows(self, condition: u64, next: Nearby) -> Bool {
  are_matching(next.failures, @failures, condition, 0)
    and are_matching(next.earlier, @earlier, condition, 0)
    and next.blockers.size == @blockers.size + 1
    and (every at, rows in @blockers { are_matching(next.blockers[at], rows, condition, 0) })
    and are_matching(next.blockers[@blockers.size], @failures, condition, condition)
}

proof fn covered_stand_for_rows(covered: [u64], rows: [u64], kept: u64, more: u64) {
  require are_covered(covered, rows, kept)
  claim keeps_out(covered, more) == keeps_out(rows, kept | more)
}

proof fn covered_stand_for_blockers(
  goal: Goal,
  covered: [u64],
  kept: u64,
  condition: u64,
  more: u64,
) {
  require are_covered(covered, goal.failures, kept),
    is_single(condition),
    ((kept | more) & condition) == 0
  claim goal.blocks(condition, (kept | condition) | more)
    == any row in covered { (row & condition) == condition and (row & more) == 0 }

  prove every row: u64 {
    ((row & ((kept | condition) | more)) == condition)
      == ((row & kept) == 0 and (row & condition) == condition and (row & more) == 0)
  } by bits

  prove every row in covered { goal.failures.has(row) and (row & kept) == 0 }

  prove every row in goal.failures {
    if (row & kept) == 0 { covered.has(row) }
  } by {
    prove goal.failures.has(row)
  }
}

proof fn narrowing_keeps_blockers(
  goal: Goal,
  kept: u64,
  condition: u64,
  nearby: Nearby,
  next: Nearby,
  more: u64,
) {
  spec all = (kept | condition) | more

  require nearby.is_around(goal, kept), nearby.narrows(condition, next)
  require is_single(condition), (kept & condition) == 0, ((kept | condition) & more) == 0

  claim goal.blocks_all(kept | condition, all) == leaves_blockers(next.blockers, more)

  prove (kept | (condition | more)) == all
    and (kept & (condition | more)) == 0
    and ((kept | more) & condition) == 0
  prove goal.blocks_all(kept, all) == leaves_blockers(nearby.blockers, condition | more)
  prove every at in 0..nearby.blockers.size {
    keeps_out(next.blockers[at], more) == keeps_out(nearby.blockers[at], condition | more)
  } by {
    covered_stand_for_rows(next.blockers[at], nearby.blockers[at], condition, more)
  }

  spec newly_blocked = next.blockers[nearby.blockers.size]
  covered_stand_for_blockers(goal, nearby.failures, kept, condition, more)
  prove every row in newly_blocked { nearby.failures.has(row) and (row & condition) == condition }

  prove goal.blocks(condition, all) == not keeps_out(newly_blocked, more)
}

proof fn narrowing_stays_around(
  goal: Goal,
  kept: u64,
  condition: u64,
  nearby: Nearby,
  next: Nearby,
) {
  require nearby.is_around(goal, kept),
    nearby.narrows(condition, next),
    is_single(condition),
    (kept & condition) == 0
  claim next.is_around(goal, kept | condition)

  prove every more: u64 {
    if ((kept | condition) & more) == 0 {
      goal.blocks_all(kept | condition, (kept | condition) | more)
        == leaves_blockers(next.blockers, more)
    }
  } by {
    narrowing_keeps_blockers(goal, kept, condition, nearby, next, more)
  }
}

// True if the sorting's bits for the condition are what the lists say.
spec fn Nearby.sorts(self, sorting: Sorting, condition: u64) -> Bool {
  is_useful = (sorting.undecided & condition) != 0 and @is_useful(condition)
  is_last = is_useful and keeps_out(@failures, condition)
  ((sorting.useful & condition) != 0) == is_useful
    and ((sorting.last & condition) != 0) == is_last
    and ((sorting.own & condition) != 0) == (is_last and keeps_out(@earlier, condition))
}

spec fn Nearby.is_useful(self, condition: u64) -> Bool {
  (any row in @failures { (row & condition) != 0 }) and leaves_blockers(@blockers, condition)
}

proof fn lists_sort(goal: Goal, kept: u64, nearby: Nearby, sorting: Sorting, condition: u64) {
  require nearby.is_around(goal, kept),
    (kept & sorting.undecided) == 0,
    is_single(condition),
    nearby.sorts(sorting, condition)
  claim goal.sorts(kept, sorting, condition)

  if (sorting.undecided & condition) != 0 {
    prove every row: u64 { ((row & condition) != 0) == ((row & condition) == condition) } by bits
    blocks_one_more(goal, kept, condition, kept | condition)
    covered_stand_for_blockers(goal, nearby.failures, kept, condition, 0)
    covered_stand_for_rows(nearby.failures, goal.failures, kept, condition)
  }
}

proof fn useful_fit_lanes(goal: Goal, kept: u64, nearby: Nearby, open: u64, lanes: Int) {
  require 1 <= lanes <= 64,
    nearby.is_around(goal, kept),
    every row in goal.failures { fits_lanes(row, lanes) }
  require every condition: u64 {
    if is_single(condition) and (open & condition) != 0 { nearby.is_useful(condition) }
  }

  claim fits_lanes(open, lanes)

  spec outside = open & ~(u64.max_value() >> (64 - lanes))
  prove every row in nearby.failures { fits_lanes(row, lanes) }

  if outside != 0 { prove nearby.is_useful(first_condition(outside)) }
}
