// Merges around one success, when unobserved patterns may be merged too. There are far too many of
// those to list: 2^40 for a study of 40 conditions. But then every partner is available unless it
// holds a failure, so a pattern can be compared with the failures instead.
//
// `kept` is the success's conditions that will stay fixed, and `open` is those still undecided.
// The others have been merged away. A pattern belongs to the first success that it covers, so it
// has to keep out the earlier successes as well as the failures.
part proofs/around

import ./batches { Batches, max_rows }
import ./compare { fewest_differences, shared_differences }
import ./goal {
  Goal, Sorting, are_covered, blocks_one_more, choosing_divides, finishing_divides, fits_lanes,
  is_finish, keeps_out, rows_force_choices, sorting_divides,
}
import ./merged { Collector }
import ./pattern { combines_masks, first_condition, is_single, is_within }

// The rows that still matter to a pattern, each as the conditions in which it differs from the
// success.
pub data Nearby {
  // The pattern covers these.
  failures: List<u64> = [],
  earlier: List<u64> = [],
  later: List<u64> = [],

  // For each kept condition, the failures that it alone keeps out. If there were none, the pattern
  // could merge across it.
  blockers: List<List<u64>> = [],
}

spec fn leaves_blockers(blockers: [List<u64>], more: u64) -> Bool {
  every rows in blockers { not keeps_out(rows, more) }
}

// True if these are the rows that matter to the pattern. Its blockers have to tell whether the kept
// conditions would stay blocked, whatever else is kept.
pub spec fn Nearby.is_around(self, goal: Goal, kept: u64) -> Bool {
  are_covered(@failures, goal.failures, kept)
    and are_covered(@earlier, goal.earlier, kept)
    and every more: u64 {
      if (kept & more) == 0 {
        goal.blocks_all(kept, kept | more) == leaves_blockers(@blockers, more)
      }
    }
}

// Every row is stored, and then overwritten if it isn't wanted, which saves a branch.
inline fn keep_matching(rows: [u64], condition: u64, wanted: u64, edit kept: List<u64>) {
  claim are_matching(kept, rows, condition, wanted)

  kept.grow_to(rows.size, 0)
  var count: Size = 0
  for row in rows {
    kept[count] = row
    count += Int((row & condition) == wanted)
  }

  kept.truncate(count)
}

// Sets `next` to the rows that matter once the condition is kept too.
simd fn Nearby.keep(self, condition: u64, edit next: Nearby) {
  proved require next.blockers.size <= @blockers.size + 1
  claim @narrows(condition, next)

  keep_matching(@failures, condition, 0, edit next.failures)
  keep_matching(@earlier, condition, 0, edit next.earlier)
  keep_matching(@later, condition, 0, edit next.later)

  next.blockers.grow_to(@blockers.size + 1, [])
  for at, rows in @blockers {
    invariant every done in 0..at {
      are_matching(next.blockers[done], @blockers[done], condition, 0)
    }

    keep_matching(rows, condition, 0, edit next.blockers[at])
  }

  keep_matching(@failures, condition, condition, edit next.blockers[@blockers.size])
}

// Returns the conditions that would keep out a failure, and leave each kept one a blocker.
fn Nearby.useful_conditions(self) -> u64 {
  claim every condition: u64 {
    if is_single(condition) { ((result & condition) != 0) == @is_useful(condition) }
  }

  var useful: u64 = 0
  for at, row in @failures {
    invariant every condition: u64 {
      if is_single(condition) {
        ((useful & condition) != 0) == any done in @failures[..at] { (done & condition) != 0 }
      }
    }

    useful |= row
  }

  spec keeping_out = useful
  for at, rows in @blockers {
    invariant every condition: u64 {
      if is_single(condition) {
        ((useful & condition) != 0)
          == ((keeping_out & condition) != 0 and leaves_blockers(@blockers[..at], condition))
      }
    }

    shared = shared_differences(rows)
    useful &= ~shared
  }

  useful
}

fn Nearby.spread_after(self, condition: u64) -> u64 {
  var spread: u64 = 0
  for row in @later {
    spread |= if (row & condition) == 0 { row } else { 0 }
  }

  spread
}

pub fn Nearby.fits_in_batches(self) -> Bool {
  max(@failures.size, max(@earlier.size, @later.size)) <= max_rows
    and @blockers.all(rows => rows.size <= max_rows)
}

// Finds the patterns that keeping one more condition finishes. Returns the conditions that are
// still open for the others.
inline fn finish_with_one(
  goal: ProofOnly<Goal>,
  kept: u64,
  undecided: u64,
  nearby: Nearby,
  edit found: Collector,
) -> u64 {
  proved require nearby.is_around(goal, kept)
    and (kept & undecided) == 0
    and not keeps_out(goal.failures, kept)
  claim found.follows(old found)
    and goal.is_unfinished(kept, result)
    and is_within(result, undecided)
  claim every condition: u64 {
    if is_single(condition) and (result & condition) != 0 { nearby.is_useful(condition) }
  }

  claim every fixed: u64 {
    found.all.count_of(fixed) + Int(goal.is_under(kept, result, fixed))
      == (old found).all.count_of(fixed) + Int(goal.is_under(kept, undecided, fixed))
  }

  useful = undecided & nearby.useful_conditions()

  // A condition that keeps out all the failures finishes a pattern, so it's in no longer one.
  last = useful & shared_differences(nearby.failures)
  var own = last & shared_differences(nearby.earlier)
  spec sorting = Sorting { undecided, useful, last, own }
  proof {
    combines_masks(undecided, nearby.useful_conditions())
    combines_masks(useful, shared_differences(nearby.failures))
    combines_masks(last, shared_differences(nearby.earlier))
    prove every condition: u64 {
      if is_single(condition) { goal.sorts(kept, sorting, condition) }
    } by {
      lists_sort(goal, kept, nearby, sorting, condition)
    }

    sorting_divides(goal, kept, sorting)
  }

  while own != 0 {
    invariant every fixed: u64 {
      found.all.count_of(fixed) + Int(is_finish(kept, own, fixed))
        == (old found).all.count_of(fixed) + Int(is_finish(kept, sorting.own, fixed))
    }

    condition = first_condition(own)
    proof finishing_divides(kept, own, condition)
    own ^= condition
    found.add_one(kept | condition, nearby.spread_after(condition))
  }

  useful ^ last
}

// Returns a few open conditions, one of which has to stay to keep some row out.
inline fn Nearby.choices(self, goal: ProofOnly<Goal>, kept: ProofOnly<u64>, open: u64) -> u64 {
  proved require @is_around(goal, kept) and goal.is_unfinished(kept, open)
  claim goal.forces(kept, open, result)

  proof rows_force_choices(goal, kept, open)
  prove every row in @failures { goal.forces(kept, open, row & open) }

  fewest_differences(@earlier, open, fewest_differences(@failures, open, open))
}

simd fn merge_from<lanes>(
  goal: ProofOnly<Goal>,
  kept: u64,
  undecided: u64,
  nearby: Nearby,
  edit batches: Batches<lanes>,
  edit found: Collector,
) {
  proved require nearby.is_around(goal, kept)
    and (kept & undecided) == 0
    and not keeps_out(goal.failures, kept)
  proved require every row in goal.failures { fits_lanes(row, lanes) }
  claim found.follows(old found)
  claim every fixed: u64 {
    found.all.count_of(fixed)
      == (old found).all.count_of(fixed) + Int(goal.is_under(kept, undecided, fixed))
  }

  var open = finish_with_one(goal, kept, undecided, nearby, edit found)
  var choices = nearby.choices(goal, proof_only(kept), open)
  if choices == 0 { return }
  if nearby.fits_in_batches() {
    proof useful_fit_lanes(goal, kept, nearby, open, lanes)
    return batches.merge(goal, kept, open, choices, nearby, edit found)
  }

  // Keep each choice in turn, and then merge across it, so that no pattern is made twice.
  var next = Nearby {}
  while choices != 0 {
    invariant goal.is_unfinished(kept, open) and (kept & open) == 0 and is_within(choices, open)
    invariant every fixed: u64 {
      found.all.count_of(fixed) + Int(goal.is_pending(kept, open, choices, fixed))
        == (old found).all.count_of(fixed) + Int(goal.is_under(kept, undecided, fixed))
    }

    condition = first_condition(choices)
    proof choosing_divides(goal, kept, open, choices, condition)
    choices ^= condition
    open ^= condition
    nearby.keep(condition, edit next)
    proof narrowing_stays_around(goal, kept, condition, nearby, next)
    merge_from(goal, kept | condition, open, next, edit batches, edit found)
  }
}

pub spec fn goal_around(successes: [u64], at: Int, failures: [u64]) -> Goal {
  require 0 <= at < successes.size

  Goal {
    failures: failures.map(row => row ^ successes[at]),
    earlier: successes[..at].map(row => row ^ successes[at]),
  }
}

// Finds the fully merged patterns in which `successes[at]` is the first success. There has to be
// a lane for each condition.
pub fn merge_around<lanes>(successes: [u64], at: Size, failures: [u64], edit found: Collector) {
  spec goal = goal_around(successes, at, failures)
  require at < successes.size and not failures.is_empty()
  proved require fits_lanes(successes[at], lanes)
    and every row in failures { fits_lanes(row, lanes) }
  claim found.follows(old found)
  claim every fixed: u64 {
    found.all.count_of(fixed) == (old found).all.count_of(fixed) + Int(goal.accepts(fixed))
  }

  success = successes[at]
  nearby = Nearby {
    failures: failures.map(row => row ^ success),
    earlier: successes[..at].map(row => row ^ success),
    later: successes[at + 1..].map(row => row ^ success),
  }

  var batches = Batches<lanes>()
  merge_from(proof_only(goal), 0, u64.max_value(), nearby, edit batches, edit found)
}
