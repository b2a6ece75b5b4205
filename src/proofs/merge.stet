// Why merging peers gives just the patterns that the plain method does.
part of merge

// True if `partners` has just the conditions, of those in `among`, in which the row alone differs
// from one of the rows.
spec fn are_partners(partners: u64, row: u64, rows: [u64], among: u64) -> Bool {
  every condition: u64 {
    if is_single(condition) {
      ((partners & condition) != 0) == ((among & condition) != 0 and rows.has(row ^ condition))
    }
  }
}

spec fn is_sorted_on(shared: u64, rows: [u64]) -> Bool {
  every i in 0..rows.size {
    every j in 0..i { Int.wrap(rows[j] & shared) <= Int.wrap(rows[i] & shared) }
  }
}

// A run of rows that agree on the shared conditions has every partner that agrees on them too.
proof fn run_has_partners(shared: u64, rows: [u64], start: Int, end: Int, at: Int, partners: u64) {
  require 0 <= start <= at < end <= rows.size, is_sorted_on(shared, rows)
  require every other in start..end { (rows[other] & shared) == (rows[at] & shared) }
  require start == 0 or (rows[start - 1] & shared) != (rows[at] & shared)
  require end == rows.size or (rows[end] & shared) != (rows[at] & shared)
  require are_partners(partners, rows[at], rows[start..end], u64.max_value())
  claim are_partners(partners, rows[at], rows, ~shared)

  prove every condition: u64 {
    if is_single(condition) {
      (((rows[at] ^ condition) & shared) == (rows[at] & shared)) == ((~shared & condition) != 0)
    }
  } by bits
}

spec fn is_peer(method: Method, fixed: u64, peer: Peer) -> Bool {
  method.makes(fixed, peer.present) and every condition: u64 {
    if is_single(condition) {
      ((peer.partners & condition) != 0) == method.makes(fixed, peer.present ^ condition)
    }
  }
}

spec fn are_in_order(peers: [Peer]) -> Bool {
  every i in 0..peers.size {
    every j in 0..i { peers[j].present < peers[i].present }
  }
}

// True if the peers are all of the method's patterns that fix these conditions, in order.
spec fn are_peers(method: Method, fixed: u64, peers: [Peer]) -> Bool {
  are_in_order(peers)
    and (every peer in peers { is_peer(method, fixed, peer) })
    and every present: u64 {
      if method.makes(fixed, present) {
        any peer in peers { peer.present == present }
      }
    }
}

spec fn lower_halves(condition: u64, peers: [Peer]) -> [Peer] {
  peers.filter(peer => (peer.partners & condition & ~peer.present) != 0)
}

spec fn upper_halves(condition: u64, peers: [Peer]) -> [Peer] {
  peers.filter(peer => (peer.partners & condition & peer.present) != 0)
}

spec fn is_pair(condition: u64, lower: Peer, upper: Peer, merged: Peer) -> Bool {
  merged.present == lower.present
    and merged.partners == (lower.partners & (upper.partners & ~condition))
}

// True if each merged pattern comes from the lower and the upper half at its own position.
spec fn pairs_up(condition: u64, lower: [Peer], upper: [Peer], merged: [Peer]) -> Bool {
  merged.size == lower.size
    and merged.size == upper.size
    and every at, peer in merged { is_pair(condition, lower[at], upper[at], peer) }
}

proof fn halves_add_up(condition: u64, peers: [Peer]) {
  require is_single(condition)
  claim peers.count(peer => (peer.partners & condition) != 0)
    == lower_halves(condition, peers).size + upper_halves(condition, peers).size
}

proof fn halves_are(method: Method, fixed: u64, condition: u64, peer: Peer) {
  require is_peer(method, fixed, peer), is_single(condition)
  claim ((peer.partners & condition & ~peer.present) != 0)
    == ((peer.present & condition) == 0 and method.makes(fixed, peer.present ^ condition))
  claim ((peer.partners & condition & peer.present) != 0)
    == ((peer.present & condition) != 0 and method.makes(fixed, peer.present ^ condition))
}

proof fn flipping_keeps_order(condition: u64, a: u64, b: u64) {
  require (a & condition) == 0, (b & condition) == 0, a < b
  claim (a ^ condition) < (b ^ condition)
}

// The two lists of halves line up.
proof fn halves_match(method: Method, fixed: u64, condition: u64, peers: [Peer]) {
  spec lower = lower_halves(condition, peers)
  spec upper = upper_halves(condition, peers)

  require are_peers(method, fixed, peers), is_single(condition)

  claim lower.size == upper.size and are_in_order(lower)
  claim every at, peer in lower {
    is_peer(method, fixed, peer)
      and is_peer(method, fixed, upper[at])
      and (peer.present & condition) == 0
      and upper[at].present == (peer.present ^ condition)
  }

  claim every present: u64 {
    if (present & condition) == 0
        and method.makes(fixed, present)
        and method.makes(fixed, present ^ condition) {
      any peer in lower { peer.present == present }
    }
  }

  prove every peer in peers {
    ((peer.partners & condition & ~peer.present) != 0)
        == ((peer.present & condition) == 0 and method.makes(fixed, peer.present ^ condition))
      and ((peer.partners & condition & peer.present) != 0)
        == ((peer.present & condition) != 0 and method.makes(fixed, peer.present ^ condition))
  } by {
    halves_are(method, fixed, condition, peer)
  }

  prove are_in_order(lower) and are_in_order(upper)
  prove every peer in lower {
    is_peer(method, fixed, peer)
      and (peer.present & condition) == 0
      and method.makes(fixed, peer.present ^ condition)
  }

  prove every peer in upper {
    is_peer(method, fixed, peer)
      and (peer.present & condition) != 0
      and method.makes(fixed, peer.present ^ condition)
  }

  prove every present: u64 {
    if method.makes(fixed, present) and method.makes(fixed, present ^ condition) {
      if (present & condition) == 0 {
        any peer in lower { peer.present == present }
      } else {
        any peer in upper { peer.present == present }
      }
    }
  }

  spec flipped = lower.map(peer => peer.present ^ condition)
  spec wanted = upper.map(peer => peer.present)
  prove every i in 0..flipped.size {
    every j in 0..i { flipped[j] < flipped[i] }
  } by {
    flipping_keeps_order(condition, lower[j].present, lower[i].present)
  }

  prove every peer in lower { wanted.has(peer.present ^ condition) } by {
    prove ((peer.present ^ condition) ^ condition) == peer.present
      and ((peer.present ^ condition) & condition) != 0
  }

  prove every peer in upper { flipped.has(peer.present) } by {
    prove ((peer.present ^ condition) ^ condition) == peer.present
      and ((peer.present ^ condition) & condition) == 0
    prove any other in lower { other.present == (peer.present ^ condition) }
  }

  same_members_sorted(flipped, wanted, (a, b) => a < b)
}

proof fn merged_is_peer(
  method: Method,
  fixed: u64,
  condition: u64,
  lower: Peer,
  upper: Peer,
  merged: Peer,
) {
  require is_single(condition), is_peer(method, fixed, lower), is_peer(method, fixed, upper)
  require (lower.present & condition) == 0, upper.present == (lower.present ^ condition)
  require is_pair(condition, lower, upper, merged)
  claim is_peer(method, fixed ^ condition, merged)

  prove (fixed & condition) != 0 and is_within(condition, method.all)

  prove every other: u64 {
    if is_single(other) {
      ((merged.partners & other) != 0) == method.makes(fixed ^ condition, merged.present ^ other)
    }
  } by {
    makes_across(method, fixed, condition, lower.present ^ other)
    prove ((lower.present ^ other) ^ condition) == (upper.present ^ other)
    prove (((lower.present ^ other) & condition) == 0) == (other != condition)
    prove ((merged.partners & other) != 0)
      == (other != condition and (lower.partners & other) != 0 and (upper.partners & other) != 0)
  }
}

proof fn makes_across(method: Method, fixed: u64, condition: u64, present: u64) {
  require is_single(condition), (fixed & condition) != 0, is_within(condition, method.all)
  claim method.makes(fixed ^ condition, present)
    == ((present & condition) == 0
      and method.makes(fixed, present)
      and method.makes(fixed, present ^ condition))

  if (present & condition) == 0 {
    prove ((fixed ^ condition) | condition) == fixed
      and (present | condition) == (present ^ condition)
    makes_from_halves(method, fixed ^ condition, present, condition)
  }
}

proof fn merging_gives_peers(
  method: Method,
  fixed: u64,
  condition: u64,
  peers: [Peer],
  merged: [Peer],
) {
  spec lower = lower_halves(condition, peers)
  spec upper = upper_halves(condition, peers)

  require are_peers(method, fixed, peers),
    is_single(condition),
    pairs_up(condition, lower, upper, merged)
  require (fixed & condition) != 0, is_within(condition, method.all)

  claim are_peers(method, fixed ^ condition, merged)

  halves_match(method, fixed, condition, peers)
  prove every at in 0..merged.size { is_peer(method, fixed ^ condition, merged[at]) } by {
    merged_is_peer(method, fixed, condition, lower[at], upper[at], merged[at])
  }

  prove every present: u64 {
    if method.makes(fixed ^ condition, present) {
      any peer in merged { peer.present == present }
    }
  } by {
    makes_across(method, fixed, condition, present)
  }
}

// True if the pattern is prime, fixes only some of these conditions, and drops `condition` first.
// That's 0 if it drops none.
spec fn drops_first(method: Method, fixed: u64, condition: u64, pattern: Pattern) -> Bool {
  method.is_prime(pattern)
    and is_within(pattern.fixed, fixed)
    and first_condition(fixed ^ pattern.fixed) == condition
}

spec fn drops_one_of(method: Method, fixed: u64, conditions: [u64], pattern: Pattern) -> Bool {
  method.is_prime(pattern)
    and is_within(pattern.fixed, fixed)
    and conditions.has(first_condition(fixed ^ pattern.fixed))
}

// The same, for a pattern that drops nothing, or drops a droppable condition first.
spec fn is_reached(method: Method, fixed: u64, droppable: u64, pattern: Pattern) -> Bool {
  method.is_prime(pattern)
    and is_within(pattern.fixed, fixed)
    and is_within(first_condition(fixed ^ pattern.fixed), droppable)
}

proof fn reaches_later(method: Method, fixed: u64, condition: u64, pattern: Pattern) {
  require is_single(condition), (fixed & condition) != 0
  claim is_reached(method, fixed ^ condition, ~(condition | (condition -% 1)), pattern)
    == drops_first(method, fixed, condition, pattern)

  spec kept = pattern.fixed
  spec rest = (fixed ^ condition) ^ kept
  prove (is_within(kept, fixed ^ condition)
      and is_within(rest & (0 -% rest), ~(condition | (condition -% 1))))
    == (is_within(kept, fixed) and ((fixed ^ kept) & (0 -% (fixed ^ kept))) == condition) by bits
}

// A peer is prime if it has no partners.
proof fn lone_peers_are_prime(method: Method, fixed: u64, peer: Peer) {
  require is_peer(method, fixed, peer)
  claim Pattern.of(peer.present, fixed).present == peer.present and is_within(peer.partners, fixed)
  claim method.is_prime(Pattern.of(peer.present, fixed)) == (peer.partners == 0)

  prove (peer.present & fixed) == peer.present

  if not is_within(peer.partners, fixed) {
    prove method.makes(fixed, peer.present ^ first_condition(peer.partners & ~fixed))
  }

  if peer.partners != 0 {
    prove method.makes(fixed, peer.present ^ first_condition(peer.partners))
  }
}

// A condition can only be dropped if some peer has a partner across it.
proof fn dropping_needs_partners(method: Method, fixed: u64, peers: [Peer], pattern: Pattern) {
  spec condition = first_condition(fixed ^ pattern.fixed)

  require are_peers(method, fixed, peers), is_within(fixed, method.all)

  claim if method.is_prime(pattern) and is_within(pattern.fixed, fixed) and fixed != pattern.fixed {
    any peer in peers { (peer.partners & condition) != 0 }
  }

  if method.is_prime(pattern) and is_within(pattern.fixed, fixed) and fixed != pattern.fixed {
    makes_parts(method, pattern.fixed, pattern.present, fixed, pattern.present)
    makes_parts(method, pattern.fixed, pattern.present, fixed, pattern.present ^ condition)
  }
}

proof fn reached_by_cases(
  method: Method,
  fixed: u64,
  droppable: u64,
  peers: [Peer],
  mergeable: u64,
  conditions: [u64],
  pattern: Pattern,
) {
  require are_peers(method, fixed, peers), is_within(fixed, method.all)
  require every peer in peers { is_within(peer.partners, mergeable) }
  require every condition: u64 {
    conditions.has(condition) == (is_single(condition) and (mergeable & droppable & condition) != 0)
  }

  claim Int(is_reached(method, fixed, droppable, pattern))
    == Int(drops_first(method, fixed, 0, pattern))
      + Int(drops_one_of(method, fixed, conditions, pattern))

  prove not conditions.has(0)

  if method.is_prime(pattern) and is_within(pattern.fixed, fixed) and fixed != pattern.fixed {
    dropping_needs_partners(method, fixed, peers, pattern)
  }
}

// Without unobserved rows, a success supports every pattern that's made.
proof fn primes_are_supported(method: Method, pattern: Pattern) {
  require not method.allow_unobserved
  claim method.gives(pattern) == is_reached(method, method.all, method.all, pattern)

  gives_primes(method, pattern)
  if method.is_prime(pattern) {
    makes_parts(method, pattern.fixed, pattern.present, method.all, pattern.present)
    makes_rows(method, pattern.present)
  }
}

proof fn rows_are_peers(method: Method, rows: [u64], peers: [Peer]) {
  require not method.allow_unobserved, is_permutation(rows, method.successes), rows.is_sorted()
  require method.successes.all_distinct(row => row),
    every row in method.successes { is_within(row, method.all) }
  require peers.size == rows.size
  require every at, peer in peers {
    peer.present == rows[at] and are_partners(peer.partners, rows[at], rows, u64.max_value())
  }

  claim are_peers(method, method.all, peers)

  prove every row: u64 { method.makes(method.all, row) == rows.has(row) }
}
