// Collects the fully merged patterns. Sixty towns can have hundreds of millions of them, so unless
// they're all to be listed, only those that could be in a smallest set are kept.
import ./pattern { Pattern }
import ./rows { golden_ratio }
import ./sorting { sorted_patterns }

// Both lists are sorted by `Pattern.order`.
pub type Merged {
  // Every pattern that was found, in no particular order.
  pub readonly all: ProofOnly<List<Pattern>>,
  pub readonly count: Int,

  // Every pattern, if that was asked for.
  pub readonly listed: List<Pattern>?,

  // For each set of successes, the shortest pattern that covers just those.
  pub readonly shortest: List<Pattern>,
}
  claim @count == @all.size
  claim if @listed is some(listed) { is_permutation(listed, @all) }
  claim every pattern in @shortest { @all.has(pattern) }

// No two of these patterns may cover the same successes.
pub fn Merged.of(patterns: [Pattern], list_all: Bool) -> Merged {
  claim result.all == patterns and is_permutation(result.shortest, patterns)
  claim (result.listed is not none) == list_all

  shortest = sorted_patterns(patterns)
  listed = if list_all { copy shortest } else { none }
  Merged { all: proof_only(patterns), count: patterns.size, listed, shortest }
}

// The patterns that belong to one success, each as the conditions that it fixes.
pub type Part {
  pub readonly success: u64,
  pub readonly all: ProofOnly<List<u64>>,
  pub readonly is_listed: ProofOnly<Bool>,
  count: Int,
  listed: List<u64>,
  shortest: List<u64>,
}
  claim @count == @all.size and (not @is_listed or @listed == @all)
  claim every fixed in @shortest { @all.has(fixed) }

pub fn Part.empty() -> Part {
  Part {
    success: 0,
    all: proof_only([]),
    is_listed: proof_only(false),
    count: 0,
    listed: [],
    shortest: [],
  }
}

pub spec fn patterns_of(success: u64, masks: [u64]) -> [Pattern] {
  masks.map(fixed => Pattern.of(success, fixed))
}

pub spec fn all_patterns(parts: [Part]) -> [Pattern] {
  parts.flat_map(part => patterns_of(part.success, part.all))
}

proof fn shortest_are_among_all(parts: [Part], pattern: Pattern) {
  decreases parts.size
  claim if parts.flat_map(part => patterns_of(part.success, part.shortest)).has(pattern) {
    all_patterns(parts).has(pattern)
  }

  if parts.last() is some(last) {
    spec rest = parts[..parts.size - 1]
    shortest_are_among_all(rest, pattern)
    prove if patterns_of(last.success, last.shortest).has(pattern) {
      patterns_of(last.success, last.all).has(pattern)
    }
  }
}

fn gather(parts: [Part], masks_in: fn(Part) -> [u64]) -> List<Pattern> {
  claim result == parts.flat_map(part => patterns_of(part.success, masks_in(part)))

  var patterns = List<Pattern>()
  patterns.reserve_exact(parts.sum(part => masks_in(part).size))
  for part in parts {
    for fixed in masks_in(part) { patterns.push(Pattern.of(part.success, fixed)) }
  }

  patterns
}

pub fn Merged.join(take parts: List<Part>, list_all: Bool) -> Merged {
  proved require every part in parts { part.is_listed == list_all }
  claim result.all == all_patterns(old parts) and (result.listed is not none) == list_all

  spec all = all_patterns(parts)
  count = parts.sum(part => part.count)
  listed = gather(parts, part => part.listed)
  shortest = gather(parts, part => part.shortest)
  prove count == all.size
  prove if list_all { listed == all }
  prove every pattern in shortest { all.has(pattern) } by { shortest_are_among_all(parts, pattern) }
  _ = take parts
  Merged {
    all: proof_only(all),
    count,
    listed: if list_all { sorted_patterns(listed) } else { none },
    shortest: sorted_patterns(shortest),
  }
}

// `spread` is the conditions in which the successes under a pattern differ. Among the patterns that
// cover one success, those with the same spread cover the same successes. A slot that fixes no
// condition is empty.
pub data Found { spread: u64 = 0, fixed: u64 = 0 }

pub spec fn masks_of(patterns: [Found]) -> [u64] { patterns.map(pattern => pattern.fixed) }

// Collects the merged patterns that belong to one success.
pub type Collector {
  pub readonly success: u64,

  // Every mask that has been added.
  pub readonly all: ProofOnly<List<u64>> = proof_only([]),
  count: Int = 0,
  listed: List<u64>?,

  // A hash table with the shortest pattern for each spread. Its size is a power of two.
  slots: List<Found> = List.filled(64, Found {}),
  used: Size = 0,
}
  claim @count == @all.size
  claim if @listed is some(listed) { listed == @all }
  claim every slot in @slots { slot.fixed == 0 or @all.has(slot.fixed) }

pub spec fn Collector.is_listing(self) -> Bool { @listed is not none }

// True if this collector is the other one, perhaps with more patterns added.
pub spec fn Collector.follows(self, earlier: Collector) -> Bool {
  @success == earlier.success and @is_listing() == earlier.is_listing()
}

pub fn Collector.new(success: u64, list_all: Bool) -> Collector {
  claim result.success == success and result.is_listing() == list_all and result.all.is_empty()

  Collector { success, listed: if list_all { List<u64>() } else { none } }
}

inline fn home_of(slots: [Found], spread: u64) -> Size {
  Int((spread *% golden_ratio).mul_high(u64(slots.size)))
}

// Returns the slot that has the spread, or else the empty one where it belongs.
inline fn slot_of(slots: [Found], spread: u64) -> Size {
  var at = home_of(slots, spread)
  while (slots[at].fixed != 0) & (slots[at].spread != spread) { at = (at + 1) & (slots.size - 1) }
  at
}

fn Collector.grow(edit self) {
  claim @follows(old self) and @all == old @all

  smaller = replace(edit @slots, List.filled(4 * @slots.size, Found {}))
  for slot in smaller {
    if slot.fixed != 0 { @slots[slot_of(@slots, slot.spread)] = slot }
  }
}

// This compares the lengths, and breaks a tie as `Pattern.order` does.
inline fn comes_before(fixed: u64, other: u64) -> Bool {
  fixed.count_ones() < other.count_ones() + Int(fixed < other)
}

// Adds the patterns that agree with the success on each of the `fixed` masks, which can't be 0. The
// list is overwritten.
pub simd fn Collector.add(edit self, edit patterns: [Found]) {
  claim @follows(old self) and @all == old @all + masks_of(old patterns)

  @all = proof_only(@all + masks_of(patterns))
  @count += patterns.size
  if edit @listed is some(listed) {
    for pattern in patterns { listed.push(pattern.fixed) }
  }

  // Most lose to one that's held already. A first pass drops those with no branches, and no loads
  // that wait for a store.
  var contenders: Size = 0
  for at in 0..patterns.size {
    invariant every pattern in patterns { @all.has(pattern.fixed) }

    pattern = patterns[at]
    held = @slots[home_of(@slots, pattern.spread)]
    patterns[contenders] = pattern
    is_held = (held.spread == pattern.spread) & (held.fixed != 0)
    contenders += Int(not (is_held & comes_before(held.fixed, pattern.fixed)))
  }

  while 2 * (@used + contenders) > @slots.size { @grow() }

  var used = @used
  for Found { spread, fixed } in patterns[..contenders] {
    invariant every slot in @slots { slot.fixed == 0 or @all.has(slot.fixed) }

    edit slot = @slots[slot_of(@slots, spread)]
    held = slot.fixed
    slot.spread = spread
    slot.fixed = if (held == 0) | comes_before(fixed, held) { fixed } else { held }
    used += Int(held == 0)
  }

  @used = used
}

pub fn Collector.add_one(edit self, fixed: u64, spread: u64) {
  claim @follows(old self) and @all == old @all + [fixed]

  var one = [Found { spread, fixed }]
  @add(edit one)
}

pub fn Collector.finish(take self) -> Part {
  claim result.success == (old self).success and result.all == (old self).all
  claim result.is_listed == (old self).is_listing()

  var shortest = List.filled(@used + 1, u64(0)), count: Size = 0
  for slot in @slots {
    shortest[count] = slot.fixed
    count += Int(slot.fixed != 0)
  }

  shortest.truncate(count)
  spec is_listed = @is_listing()
  Part {
    success: @success,
    all: @all,
    is_listed: proof_only(is_listed),
    count: @count,
    listed: (take @listed) else [],
    shortest,
  }
}

test "counts every pattern, and keeps the shortest for each set of successes" (list_all: Bool) {
  var first = Collector.new(1, list_all), second = Collector.new(2, list_all)
  for fixed in [u64(0b0111), 0b0110, 0b0011, 0b0101] { first.add_one(fixed, 0) }
  first.add_one(0b0001, 0b0010)
  second.add_one(0b1010, 0)

  merged = Merged.join([first.finish(), second.finish()], list_all)
  expect merged.count == 6
  expect merged.listed?.map(each => each.fixed) == if list_all { [1, 3, 5, 6, 10, 7] } else { none }
  expect merged.shortest == [Pattern.of(1, 0b0001), Pattern.of(1, 0b0011), Pattern.of(2, 0b1010)]
}
