// Merges patterns that differ in one condition, until none can be merged further. This is the
// Quine-McCluskey method, and the patterns that are left are its prime implicants.
part proofs/merge, proofs/merge_unobserved

import parallel
import ./around { goal_around, merge_around }
import ./compare { sole_differences }
import ./goal { keeps_out }
import ./merged { Collector, Merged, Part, all_patterns, patterns_of }
import ./method { Method, gives_primes, makes_from_halves, makes_parts, makes_rows }
import ./pattern {
  ConditionCount, Pattern, all_conditions, each_condition, first_condition, is_single, is_within,
}

// Below this many patterns, merging them takes less time than sharing out the work.
const min_peers_for_threads = 1024

// Below this many rows, comparing every pair takes less time than dividing them first.
const min_rows_to_divide = 1024

// A pattern among others that fix the same conditions. `partners` has each condition in which it
// alone differs from one of them.
data Peer { present: u64, partners: u64 }

// Returns the partners of each row, among those that agree with it on the `shared` conditions.
fn partners_within(shared: u64, rows: [u64]) -> List<u64> {
  claim result.size == rows.size
  claim every at, row in rows { are_partners(result[at], row, rows, ~shared) }

  var positions = List.filled_by(rows.size, at => u32(at))
  positions.sort_by_int(at => Int.wrap(rows[at] & shared))

  spec sorted = positions.map(at => rows[at])
  prove every row: u64 { sorted.has(row) == rows.has(row) }

  var partners = List.filled(rows.size, u64(0)), start: Size = 0
  while start < positions.size {
    invariant start == 0
      or start == sorted.size
      or (sorted[start - 1] & shared) != (sorted[start] & shared)

    answers = rows[positions[start]] & shared
    var end = start + 1
    while end < positions.size and (rows[positions[end]] & shared) == answers { end += 1 }

    alike = positions[start..end].map(at => rows[at])
    prove alike == sorted[start..end]
    peers = with_partners(alike)
    for next in start..end {
      invariant every done in 0..next {
        are_partners(partners[positions[done]], sorted[done], sorted, ~shared)
      }

      partners[positions[next]] = peers[next - start].partners
      proof run_has_partners(shared, sorted, start, end, next, partners[positions[next]])
    }

    start = end
  }

  partners
}

// Two rows that differ in one condition agree on the first half of the conditions or on the second,
// so those that agree on neither needn't be compared. If a half's conditions are rare, most rows
// agree on it, and those are divided again by the conditions that still vary among them. The rows
// are distinct, and each level halves those conditions, so there are few levels.
fn with_partners(rows: [u64]) -> List<Peer> {
  claim result.size == rows.size
  claim every at, peer in result {
    peer.present == rows[at] and are_partners(peer.partners, rows[at], rows, u64.max_value())
  }

  if rows.size < min_rows_to_divide {
    return rows.map(present => Peer { present, partners: sole_differences(present, rows) })
  }

  var varying: u64 = 0, first_half: u64 = 0
  for row in rows { varying |= row ^ rows[0] }
  for condition in each_condition(varying).first_items(varying.count_ones() / 2) {
    first_half |= condition
  }

  second_half = varying & ~first_half
  (first, second) = parallel.both_complete(
    () => partners_within(first_half, rows),
    () => partners_within(second_half, rows),
  )
  prove every at in 0..rows.size {
    are_partners(first[at] | second[at], rows[at], rows, u64.max_value())
  }

  List.filled_by(rows.size, at => Peer { present: rows[at], partners: first[at] | second[at] })
}

// Merges each pair of peers that differ in just this condition. The peers are sorted, so those with
// the condition come in the same order as their partners without it. A merged pattern has a partner
// wherever both of its halves had one.
fn merge_across(condition: u64, peers: [Peer]) -> List<Peer> {
  spec lowers = lower_halves(condition, peers)
  spec uppers = upper_halves(condition, peers)
  proved require is_single(condition) and lowers.size == uppers.size
  claim pairs_up(condition, lowers, uppers, result)

  proof halves_add_up(condition, peers)
  pair_count = peers.count(peer => (peer.partners & condition) != 0) / 2

  // Every peer is stored, and then overwritten if it isn't wanted, which saves a branch.
  var merged = List.filled(pair_count + 1, Peer { present: 0, partners: 0 })
  var upper_partners = List.filled(pair_count + 1, u64(0))
  var lower: Size = 0, upper: Size = 0
  for at, peer in peers {
    invariant merged.size == pair_count + 1 and upper_partners.size == pair_count + 1
    invariant lower <= pair_count and merged[..lower] == lower_halves(condition, peers[..at])
    invariant upper <= pair_count
      and upper_partners[..upper] == upper_halves(condition, peers[..at]).map(half => half.partners)

    merged[lower] = peer
    upper_partners[upper] = peer.partners
    lower += Int((peer.partners & condition & ~peer.present) != 0)
    upper += Int((peer.partners & condition & peer.present) != 0)
  }

  merged.truncate(pair_count)
  prove every i in 0..pair_count { upper_partners[i] == uppers[i].partners }
  for at, edit peer in merged {
    invariant every i in at..pair_count { merged[i] == lowers[i] }
    invariant every i in 0..at { is_pair(condition, lowers[i], uppers[i], merged[i]) }

    peer.partners &= upper_partners[at] & ~condition
  }

  merged
}

// Only patterns that fix the same conditions can merge, and `peers` is all those that fix `fixed`.
// Merging them across one condition gives all those that fix the rest. So each set of conditions
// need only be reached once, by dropping them in order, and no pattern is ever made twice.
// `droppable` is the conditions that come after the last one dropped.
fn merge_peers(
  method: ProofOnly<Method>,
  fixed: u64,
  droppable: u64,
  peers: [Peer],
  edit finished: List<Pattern>,
) {
  proved require are_peers(method, fixed, peers) and is_within(fixed, method.all)
  claim every pattern: Pattern {
    finished.count_of(pattern)
      == (old finished).count_of(pattern) + Int(is_reached(method, fixed, droppable, pattern))
  }

  mergeable = finish_lone_peers(method, fixed, peers, edit finished)
  conditions = each_condition(mergeable & droppable)
  prove every pattern: Pattern {
    Int(is_reached(method, fixed, droppable, pattern))
      == Int(drops_first(method, fixed, 0, pattern))
        + Int(drops_one_of(method, fixed, conditions, pattern))
  } by {
    reached_by_cases(method, fixed, droppable, peers, mergeable, conditions, pattern)
  }

  spec before = finished
  if peers.size < min_peers_for_threads {
    for at, condition in conditions {
      invariant every pattern: Pattern {
        finished.count_of(pattern)
          == before.count_of(pattern) + Int(drops_one_of(method, fixed, conditions[..at], pattern))
      }

      merge_further(method, fixed, condition, peers, edit finished)
    }

    return
  }

  parts = parallel.map(conditions, condition => merged_further(method, fixed, condition, peers))
  for at, part in parts {
    invariant every pattern: Pattern {
      finished.count_of(pattern)
        == before.count_of(pattern) + Int(drops_one_of(method, fixed, conditions[..at], pattern))
    }

    finished.extend(part)
  }
}

// Finishes the peers that have no partners. Returns the conditions across which the others merge.
inline fn finish_lone_peers(
  method: ProofOnly<Method>,
  fixed: u64,
  peers: [Peer],
  edit finished: List<Pattern>,
) -> u64 {
  proved require are_peers(method, fixed, peers)
  claim is_within(result, fixed) and every peer in peers { is_within(peer.partners, result) }
  claim every pattern: Pattern {
    finished.count_of(pattern)
      == (old finished).count_of(pattern) + Int(drops_first(method, fixed, 0, pattern))
  }

  var mergeable: u64 = 0
  for at, peer in peers {
    invariant is_within(mergeable, fixed)
      and every done in peers[..at] { is_within(done.partners, mergeable) }
    invariant every pattern: Pattern {
      finished.count_of(pattern)
        == (old finished).count_of(pattern) + Int(
          method.is_prime(pattern)
            and pattern.fixed == fixed
            and any done in peers[..at] { done.present == pattern.present }
        )
    }

    proof lone_peers_are_prime(method, fixed, peer)
    if peer.partners == 0 { finished.push(Pattern.of(peer.present, fixed)) }
    mergeable |= peer.partners
  }

  mergeable
}

fn merge_further(
  method: ProofOnly<Method>,
  fixed: u64,
  condition: u64,
  peers: [Peer],
  edit finished: List<Pattern>,
) {
  proved require are_peers(method, fixed, peers) and is_within(fixed, method.all)
  proved require is_single(condition) and (fixed & condition) != 0
  claim every pattern: Pattern {
    finished.count_of(pattern)
      == (old finished).count_of(pattern) + Int(drops_first(method, fixed, condition, pattern))
  }

  proof halves_match(method, fixed, condition, peers)
  merged = merge_across(condition, peers)
  proof merging_gives_peers(method, fixed, condition, peers, merged)
  later = ~(condition | (condition - 1))
  prove every pattern: Pattern {
    is_reached(method, fixed ^ condition, later, pattern)
      == drops_first(method, fixed, condition, pattern)
  } by {
    reaches_later(method, fixed, condition, pattern)
  }

  merge_peers(method, fixed ^ condition, later, merged, edit finished)
}

fn merged_further(
  method: ProofOnly<Method>,
  fixed: u64,
  condition: u64,
  peers: [Peer],
) -> List<Pattern> {
  proved require are_peers(method, fixed, peers) and is_within(fixed, method.all)
  proved require is_single(condition) and (fixed & condition) != 0
  claim every pattern: Pattern {
    result.count_of(pattern) == Int(drops_first(method, fixed, condition, pattern))
  }

  var finished = List<Pattern>()
  merge_further(method, fixed, condition, peers, edit finished)
  finished
}

spec fn are_rows(count: ConditionCount, rows: [u64]) -> Bool {
  every row in rows { is_within(row, all_conditions(count)) }
}

// Returns the fully merged patterns that cover only these successes, which have to be distinct.
pub fn observed_only(count: ConditionCount, successes: [u64], list_all: Bool) -> Merged {
  spec plain = Method {
    all: all_conditions(count),
    successes,
    failures: [],
    allow_unobserved: false,
  }

  proved require successes.all_distinct(row => row) and are_rows(count, successes)
  claim plain.gives_just(result.all) and (result.listed is not none) == list_all
  claim plain.gives_just(result.shortest)

  rows = successes.sorted()
  peers = with_partners(rows)
  proof rows_are_peers(plain, rows, peers)
  var finished = List<Pattern>()
  merge_peers(proof_only(plain), all_conditions(count), all_conditions(count), peers, edit finished)
  prove every pattern: Pattern { finished.count_of(pattern) == Int(plain.gives(pattern)) } by {
    primes_are_supported(plain, pattern)
  }

  Merged.of(finished, list_all)
}

fn part_around(
  count: ConditionCount,
  successes: [u64],
  at: Size,
  failures: [u64],
  list_all: Bool,
) -> Part {
  require at < successes.size and not failures.is_empty()
  proved require are_rows(count, successes) and are_rows(count, failures)
  claim result.is_listed == list_all and is_part_around(result, successes, at, failures)

  var found = Collector.new(successes[at], list_all)
  match count {
    1..=32 => merge_around<32>(successes, at, failures, edit found)
    33..=48 => merge_around<48>(successes, at, failures, edit found)
    else => merge_around<64>(successes, at, failures, edit found)
  }

  found.finish()
}

// Returns the fully merged patterns that cover a success and no failure. They may cover rows that
// are in neither list. The successes have to be distinct.
pub fn with_unobserved(
  count: ConditionCount,
  successes: [u64],
  failures: [u64],
  list_all: Bool,
) -> Merged {
  spec plain = Method { all: all_conditions(count), successes, failures, allow_unobserved: true }
  proved require are_rows(count, successes) and are_rows(count, failures)
  claim plain.gives_just(result.all) and (result.listed is not none) == list_all

  if successes.is_empty() {
    prove every pattern: Pattern { not plain.gives(pattern) } by { gives_primes(plain, pattern) }
    return Merged.of([], list_all)
  }

  if failures.is_empty() {
    prove every pattern: Pattern { plain.gives(pattern) == (pattern.fixed == 0) } by {
      without_failures(plain, pattern)
    }

    return Merged.of([Pattern { fixed: 0, present: 0 }], list_all)
  }

  var parts = List.filled(successes.size, Part.empty())
  parts.parallel_each((at, edit part) => {
    invariant every done in 0..at {
      parts[done].is_listed == list_all and is_part_around(parts[done], successes, done, failures)
    }

    part = part_around(count, successes, at, failures, list_all)
  })

  prove has_only_rows(plain)
  prove every at, part in parts { is_part_around(part, successes, at, failures) }
  prove every pattern: Pattern {
    all_patterns(parts).count_of(pattern) == Int(plain.gives(pattern))
  } by {
    parts_add_up(plain, parts, pattern)
    gives_primes(plain, pattern)
  }

  Merged.join(parts, list_all)
}
