// Merges patterns that differ in one condition, until none can be merged further. This is the
// Quine-McCluskey method, and the patterns that are left are its prime implicants.
import parallel
import ./around { merge_around }
import ./compare { sole_differences }
import ./merged { Collector, Merged }
import ./pattern { Pattern, all_conditions, each_condition, first_condition }
import ./study { ConditionCount }

// Below this many patterns, merging them takes less time than sharing out the work.
const min_peers_for_threads = 1024

// A pattern among others that fix the same conditions. `partners` has each condition in which it
// alone differs from one of them.
data Peer { present: u64, partners: u64 }

// Returns the partners of each row, among those that agree with it on the `shared` conditions.
fn partners_within(shared: u64, rows: [u64]) -> List<u64> {
  var positions = List.filled_by(rows.size, at => u32(at))
  positions.sort_by_int(at => Int.wrap(rows[at] & shared))

  var partners = List.filled(rows.size, u64(0))
  for run in positions.chunks_by(at => rows[at] & shared) {
    alike = run.map(at => rows[at])
    for at in run { partners[at] = sole_differences(rows[at], alike) }
  }

  partners
}

// Two rows that differ in one condition agree on the first half of the conditions or on the second,
// so those that agree on neither needn't be compared.
fn with_partners(rows: [u64]) -> List<Peer> {
  if rows.size < min_peers_for_threads {
    return rows.map(present => Peer { present, partners: sole_differences(present, rows) })
  }

  var varying: u64 = 0, first_half: u64 = 0
  for row in rows { varying |= row ^ rows[0] }
  for condition in each_condition(varying).first_items(varying.count_ones() / 2) {
    first_half |= condition
  }

  found = parallel.map([first_half, varying ^ first_half], shared => partners_within(shared, rows))
  List.filled_by(rows.size, at => Peer { present: rows[at], partners: found[0][at] | found[1][at] })
}

// Merges each pair of peers that differ in just this condition. The peers are sorted, so those with
// the condition come in the same order as their partners without it. A merged pattern has a partner
// wherever both of its halves had one.
fn merge_across(condition: u64, peers: [Peer]) -> List<Peer> {
  pair_count = peers.count(peer => (peer.partners & condition) != 0) / 2

  // Every peer is stored, and then overwritten if it isn't wanted, which saves a branch.
  var merged = List.filled(pair_count + 1, Peer { present: 0, partners: 0 })
  var upper_partners = List.filled(pair_count + 1, u64(0))
  var lower: Size = 0, upper: Size = 0
  for peer in peers {
    merged[lower] = peer
    upper_partners[upper] = peer.partners
    lower += Int((peer.partners & condition & ~peer.present) != 0)
    upper += Int((peer.partners & condition & peer.present) != 0)
  }

  merged.truncate(pair_count)
  for at, edit peer in merged { peer.partners &= upper_partners[at] & ~condition }
  merged
}

// Only patterns that fix the same conditions can merge, and `peers` is all those that fix `fixed`.
// Merging them across one condition gives all those that fix the rest. So each set of conditions
// need only be reached once, by dropping them in order, and no pattern is ever made twice.
// `droppable` is the conditions that come after the last one dropped.
fn merge_peers(fixed: u64, droppable: u64, peers: [Peer], edit finished: List<Pattern>) {
  var mergeable: u64 = 0
  for peer in peers {
    if peer.partners == 0 { finished.push(Pattern.of(peer.present, fixed)) }
    mergeable |= peer.partners
  }

  conditions = each_condition(mergeable & droppable)
  if peers.size < min_peers_for_threads {
    for condition in conditions { merge_further(fixed, condition, peers, edit finished) }
    return
  }

  parts = parallel.map(conditions, condition => {
    var part = List<Pattern>()
    merge_further(fixed, condition, peers, edit part)
    part
  })

  for part in parts { finished.extend(part) }
}

fn merge_further(fixed: u64, condition: u64, peers: [Peer], edit finished: List<Pattern>) {
  later = ~(condition | (condition - 1))
  merge_peers(fixed ^ condition, later, merge_across(condition, peers), edit finished)
}

// Returns the fully merged patterns that cover only these successes, which have to be distinct.
pub fn observed_only(count: ConditionCount, successes: [u64], list_all: Bool) -> Merged {
  var finished = List<Pattern>()
  merge_peers(
    all_conditions(count),
    all_conditions(count),
    with_partners(successes.sorted()),
    edit finished,
  )
  Merged.of(finished, list_all)
}

// Returns the fully merged patterns that cover a success and no failure. They may cover rows that
// are in neither list. The successes have to be distinct.
pub fn with_unobserved(
  count: ConditionCount,
  successes: [u64],
  failures: [u64],
  list_all: Bool,
) -> Merged {
  if successes.is_empty() { return Merged.of([], list_all) }
  if failures.is_empty() {
    return Merged.of([Pattern { fixed: 0, present: 0 }], list_all)
  }

  parts = parallel.filled_by(successes.size, at => {
    var found = Collector.new(successes[at], list_all)
    match count {
      1..=32 => merge_around<32>(successes, at, failures, edit found)
      33..=48 => merge_around<48>(successes, at, failures, edit found)
      else => merge_around<64>(successes, at, failures, edit found)
    }

    found.finish()
  })

  Merged.join(parts, list_all)
}
