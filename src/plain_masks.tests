// Merging as it was before it was tuned. Unlike the textbook's version in plain.tests, it's quick
// enough to check large tables. The results are sorted.
import ./pattern { Pattern, all_conditions, first_condition }
import ./study { ConditionCount }

// Returns each condition that is the only difference between the pattern and one of the others.
fn sole_differences(pattern: Pattern, others: [u64]) -> u64 {
  var found: u64 = 0
  for other in others {
    differences = (other & pattern.fixed) ^ pattern.present
    if differences.count_ones() == 1 { found |= differences }
  }

  found
}

fn merge_peers(fixed: u64, droppable: u64, peers: [u64], edit finished: List<Pattern>) {
  partners = peers.map(peer => sole_differences(Pattern.of(peer, fixed), peers))
  var mergeable: u64 = 0
  for at, peer in peers {
    if partners[at] == 0 { finished.push(Pattern.of(peer, fixed)) }
    mergeable |= partners[at]
  }

  var later = mergeable & droppable
  while later != 0 {
    condition = first_condition(later)
    later ^= condition

    // Of each pair, the one without the condition stands for both.
    var merged = List<u64>()
    for at, peer in peers {
      if (partners[at] & ~peer & condition) != 0 { merged.push(peer) }
    }

    merge_peers(fixed ^ condition, later, merged, edit finished)
  }
}

pub fn observed_only(count: ConditionCount, successes: [u64]) -> List<Pattern> {
  var finished = List<Pattern>()
  merge_peers(all_conditions(count), all_conditions(count), successes, edit finished)
  finished.sorted_by(pattern => pattern.order())
}
