// Merges around one success, when unobserved patterns may be merged too. There are far too many of
// those to list: 2^40 for a study of 40 conditions. But then every partner is available unless it
// holds a failure, so a pattern can be compared with the failures instead.
//
// `kept` is the success's conditions that will stay fixed, and `open` is those still undecided.
// The others have been merged away. A pattern belongs to the first success that it covers, so it
// has to keep out the earlier successes as well as the failures.
import ./batches { Batches, max_rows }
import ./compare { fewest_differences, shared_differences }
import ./goal { Goal, are_covered, keeps_out }
import ./merged { Collector }
import ./pattern { first_condition }

// The rows that still matter to a pattern, each as the conditions in which it differs from the
// success.
pub data Nearby {
  // The pattern covers these.
  failures: List<u64> = [],
  earlier: List<u64> = [],
  later: List<u64> = [],

  // For each kept condition, the failures that it alone keeps out. If there were none, the pattern
  // could merge across it.
  blockers: List<List<u64>> = [],
}

pub spec fn leaves_blockers(blockers: [List<u64>], more: u64) -> Bool {
  every rows in blockers { not keeps_out(rows, more) }
}

// True if these are the rows that matter to the pattern. Its blockers have to tell whether the kept
// conditions would stay blocked, whatever else is kept.
pub spec fn Nearby.is_around(self, goal: Goal, kept: u64) -> Bool {
  are_covered(@failures, goal.failures, kept)
    and are_covered(@earlier, goal.earlier, kept)
    and every more: u64 {
      if (kept & more) == 0 {
        goal.blocks_all(kept, kept | more) == leaves_blockers(@blockers, more)
      }
    }
}

// Every row is stored, and then overwritten if it isn't wanted, which saves a branch.
inline fn keep_matching(rows: [u64], condition: u64, wanted: u64, edit kept: List<u64>) {
  kept.grow_to(rows.size, 0)
  var count: Size = 0
  for row in rows {
    kept[count] = row
    count += Int((row & condition) == wanted)
  }

  kept.truncate(count)
}

// Sets `next` to the rows that matter once the condition is kept too.
simd fn Nearby.keep(self, condition: u64, edit next: Nearby) {
  keep_matching(@failures, condition, 0, edit next.failures)
  keep_matching(@earlier, condition, 0, edit next.earlier)
  keep_matching(@later, condition, 0, edit next.later)

  next.blockers.grow_to(@blockers.size + 1, [])
  for at, rows in @blockers { keep_matching(rows, condition, 0, edit next.blockers[at]) }
  keep_matching(@failures, condition, condition, edit next.blockers[@blockers.size])
}

// Returns the conditions that would keep out a failure, and leave each kept one a blocker.
fn Nearby.useful_conditions(self) -> u64 {
  var useful: u64 = 0
  for row in @failures { useful |= row }
  for rows in @blockers { useful &= ~shared_differences(rows) }
  useful
}

fn Nearby.spread_after(self, condition: u64) -> u64 {
  var spread: u64 = 0
  for row in @later {
    spread |= if (row & condition) == 0 { row } else { 0 }
  }

  spread
}

pub fn Nearby.fits_in_batches(self) -> Bool {
  max(@failures.size, max(@earlier.size, @later.size)) <= max_rows
    and @blockers.all(rows => rows.size <= max_rows)
}

simd fn merge_from<lanes>(
  goal: ProofOnly<Goal>,
  kept: u64,
  undecided: u64,
  nearby: Nearby,
  edit batches: Batches<lanes>,
  edit found: Collector,
) {
  claim found.follows(old found)

  var open = undecided & nearby.useful_conditions()

  // A condition that keeps out all the failures finishes a pattern, so it's in no longer one.
  finishing = open & shared_differences(nearby.failures)
  open ^= finishing
  var own = finishing & shared_differences(nearby.earlier)
  while own != 0 {
    condition = first_condition(own)
    own ^= condition
    found.add_one(kept | condition, nearby.spread_after(condition))
  }

  // One of the choices has to stay, to keep some row out. Keep each in turn, and then merge across
  // it, so that no pattern is made twice.
  var choices =
    fewest_differences(nearby.earlier, open, fewest_differences(nearby.failures, open, open))
  if choices == 0 { return }
  if nearby.fits_in_batches() {
    return batches.merge(goal, kept, open, choices, nearby, edit found)
  }

  var next = Nearby {}
  while choices != 0 {
    condition = first_condition(choices)
    choices ^= condition
    open ^= condition
    nearby.keep(condition, edit next)
    merge_from(goal, kept | condition, open, next, edit batches, edit found)
  }
}

// Finds the fully merged patterns in which `successes[at]` is the first success. There has to be
// a lane for each condition.
pub fn merge_around<lanes>(successes: [u64], at: Size, failures: [u64], edit found: Collector) {
  require not failures.is_empty()
  claim found.follows(old found)

  success = successes[at]
  nearby = Nearby {
    failures: failures.map(row => row ^ success),
    earlier: successes[..at].map(row => row ^ success),
    later: successes[at + 1..].map(row => row ^ success),
  }

  var batches = Batches<lanes>()
  merge_from(
    proof_only(Goal { failures: nearby.failures, earlier: nearby.earlier }),
    0,
    u64.max_value(),
    nearby,
    edit batches,
    edit found,
  )
}
