// Merges patterns that differ in one condition, until none can be merged further. This is the
// Quine-McCluskey method, and the patterns that are left are its prime implicants.
import parallel
import ./compare { fewest_differences, find_covered, sole_differences }
import ./merged { Merged }
import ./pattern { Pattern, all_conditions, first_condition }
import ./study { ConditionCount }

// Below this many patterns, comparing them all takes less time than sharing out the work.
const min_peers_for_threads = 512

// Returns, for each of the peers, the conditions in which it has a partner to merge with.
fn partner_masks(fixed: u64, peers: [u64]) -> List<u64> {
  if peers.size < min_peers_for_threads {
    peers.map(peer => sole_differences(Pattern.of(peer, fixed), peers))
  } else {
    parallel.map(peers, peer => sole_differences(Pattern.of(peer, fixed), peers))
  }
}

// Only patterns that fix the same conditions can merge, and `peers` is all those that fix `fixed`.
// Merging them across one condition gives all those that fix the rest. So each set of conditions
// need only be reached once, by dropping them in order, and no pattern is ever made twice.
// `droppable` is the conditions that come after the last one dropped.
fn merge_peers(fixed: u64, droppable: u64, peers: [u64], edit finished: List<Pattern>) {
  partners = partner_masks(fixed, peers)
  var mergeable: u64 = 0
  for at, peer in peers {
    if partners[at] == 0 { finished.push(Pattern.of(peer, fixed)) }
    mergeable |= partners[at]
  }

  var later = mergeable & droppable, merged = List<u64>()
  while later != 0 {
    condition = first_condition(later)
    later ^= condition

    // Of each pair, the one without the condition stands for both.
    merged.clear()
    for at, peer in peers {
      if (partners[at] & ~peer & condition) != 0 { merged.push(peer) }
    }

    merge_peers(fixed ^ condition, later, merged, edit finished)
  }
}

// Returns the fully merged patterns that cover only these successes, which have to be distinct.
pub fn observed_only(count: ConditionCount, successes: [u64], list_all: Bool) -> Merged {
  var finished = List<Pattern>()
  merge_peers(all_conditions(count), all_conditions(count), successes, edit finished)
  Merged.of(finished, successes, list_all)
}

// Once unobserved patterns may be merged too, there are far too many to list: 2^40 for a study of
// 40 conditions. But then every partner is available unless it holds a failure, so a pattern can
// be compared with the failures instead, starting from a success.
//
// `kept` is the success's conditions that will stay fixed, and `open` is those still undecided.
// The others have been merged away.
fn merge_around(success: u64, kept: u64, open: u64, failures: [u64], finish: fn(Pattern)) {
  // A condition can only stay if a failure blocks merging across it. Keeping more won't make one.
  pattern = Pattern.of(success, kept)
  if sole_differences(pattern, failures) != kept { return }

  // If no failure is in the way, all the open conditions merge away.
  var choices = fewest_differences(pattern, success, open, failures) else {
    finish(pattern)
    return
  }

  // One of the choices has to stay, to keep that failure out. Keep each in turn, and then merge
  // across it, so that no pattern is made twice.
  var still_open = open
  while choices != 0 {
    condition = first_condition(choices)
    choices ^= condition
    still_open ^= condition
    merge_around(success, kept | condition, still_open, failures, finish)
  }
}

// Returns the fully merged patterns that cover a success and no failure. They may cover rows that
// are in neither list. The successes have to be distinct.
pub fn with_unobserved(
  count: ConditionCount,
  successes: [u64],
  failures: [u64],
  list_all: Bool,
) -> Merged {
  by_success = parallel.filled_by(successes.size, at => {
    var own = Merged.new(list_all), covered = List<u32>()
    merge_around(successes[at], 0, all_conditions(count), failures, pattern => {
      // A pattern is found from each success that it covers, and belongs to the first.
      find_covered(pattern, successes, edit covered)
      if covered[0] == at { own.add(pattern, covered) }
    })

    own
  })

  var merged = Merged.new(list_all)
  for part in by_success { merged.add_all(part) }
  merged
}
