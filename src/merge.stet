// Merges patterns that differ in one condition, until none can be merged further. This is the
// Quine-McCluskey method, and the patterns that are left are its prime implicants.
import parallel
import ./compare { sole_differences }
import ./pattern { Pattern, all_conditions, first_condition }
import ./study { ConditionCount }

// Below this many patterns, comparing them all takes less time than sharing out the work.
const min_peers_for_threads = 512

// Returns, for each of the peers, the conditions in which it has a partner to merge with.
fn partner_masks(fixed: u64, peers: [u64]) -> List<u64> {
  if peers.size < min_peers_for_threads {
    peers.map(peer => sole_differences(Pattern.of(peer, fixed), peers))
  } else {
    parallel.map(peers, peer => sole_differences(Pattern.of(peer, fixed), peers))
  }
}

// Only patterns that fix the same conditions can merge, and `peers` is all those that fix `fixed`.
// Merging them across one condition gives all those that fix the rest. So each set of conditions
// need only be reached once, by dropping them in order, and no pattern is ever made twice.
// `droppable` is the conditions that come after the last one dropped.
fn merge_peers(fixed: u64, droppable: u64, peers: [u64], edit finished: List<Pattern>) {
  partners = partner_masks(fixed, peers)
  var mergeable: u64 = 0
  for at, peer in peers {
    if partners[at] == 0 { finished.push(Pattern.of(peer, fixed)) }
    mergeable |= partners[at]
  }

  var later = mergeable & droppable, merged = List<u64>()
  while later != 0 {
    condition = first_condition(later)
    later ^= condition

    // Of each pair, the one without the condition stands for both.
    merged.clear()
    for at, peer in peers {
      if (partners[at] & ~peer & condition) != 0 { merged.push(peer) }
    }

    merge_peers(fixed ^ condition, later, merged, edit finished)
  }
}

// Returns the fully merged patterns that cover only these successes, which have to be distinct.
pub fn observed_only(count: ConditionCount, successes: [u64]) -> List<Pattern> {
  var finished = List<Pattern>()
  merge_peers(all_conditions(count), all_conditions(count), successes, edit finished)
  finished
}
