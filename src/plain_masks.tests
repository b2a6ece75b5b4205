// Merging as it was before it was tuned. Unlike the textbook's version in plain.tests, it's quick
// enough to check large tables. The results are sorted.
import ./pattern { ConditionCount, Pattern, all_conditions, first_condition }

// Returns each condition that is the only difference between the pattern and one of the others.
fn sole_differences(pattern: Pattern, others: [u64]) -> u64 {
  var found: u64 = 0
  for other in others {
    differences = (other & pattern.fixed) ^ pattern.present
    if differences.count_ones() == 1 { found |= differences }
  }

  found
}

fn merge_peers(fixed: u64, droppable: u64, peers: [u64], edit finished: List<Pattern>) {
  partners = peers.map(peer => sole_differences(Pattern.of(peer, fixed), peers))
  var mergeable: u64 = 0
  for at, peer in peers {
    if partners[at] == 0 { finished.push(Pattern.of(peer, fixed)) }
    mergeable |= partners[at]
  }

  var later = mergeable & droppable
  while later != 0 {
    condition = first_condition(later)
    later ^= condition

    // Of each pair, the one without the condition stands for both.
    var merged = List<u64>()
    for at, peer in peers {
      if (partners[at] & ~peer & condition) != 0 { merged.push(peer) }
    }

    merge_peers(fixed ^ condition, later, merged, edit finished)
  }
}

pub fn observed_only(count: ConditionCount, successes: [u64]) -> List<Pattern> {
  var finished = List<Pattern>()
  merge_peers(all_conditions(count), all_conditions(count), successes, edit finished)
  finished.sorted_by(pattern => pattern.order())
}

// Returns the shortest pattern for each set of successes that some pattern covers.
pub fn shortest(patterns: [Pattern], successes: [u64]) -> List<Pattern> {
  var seen = Set<List<u64>>(), found = List<Pattern>()
  for pattern in patterns.sorted_by(each => each.order()) {
    if seen.add(successes.filter(row => pattern.covers(row))) { found.push(pattern) }
  }

  found
}

fn merge_around(success: u64, kept: u64, open: u64, failures: [u64], edit found: List<Pattern>) {
  // A condition can only stay if a failure blocks merging across it. Keeping more won't make one.
  pattern = Pattern.of(success, kept)
  if sole_differences(pattern, failures) != kept { return }

  // If no failure is in the way, all the open conditions merge away.
  in_the_way = failures.filter(row => pattern.covers(row)).map(row => (row ^ success) & open)
  var choices = in_the_way.min_by(mask => mask.count_ones()) else return found.push(pattern)
  var still_open = open
  while choices != 0 {
    condition = first_condition(choices)
    choices ^= condition
    still_open ^= condition
    merge_around(success, kept | condition, still_open, failures, edit found)
  }
}

pub fn with_unobserved(count: ConditionCount, successes: [u64], failures: [u64]) -> List<Pattern> {
  var found = List<Pattern>()
  for success in successes {
    merge_around(success, 0, all_conditions(count), failures, edit found)
  }

  found.sort_by(pattern => pattern.order())
  found.dedup()
  found
}
