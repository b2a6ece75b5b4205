// Collects the fully merged patterns. Sixty towns can have hundreds of millions of them, so unless
// they're all to be listed, only those that could be in a smallest set are kept.
import ./pattern { Pattern, sort_patterns }
import ./rows { golden_ratio }

// Both lists are sorted by `Pattern.order`.
pub data Merged {
  count: Int,

  // Every pattern, if that was asked for.
  listed: List<Pattern>?,

  // For each set of successes, the shortest pattern that covers just those.
  shortest: List<Pattern>,
}

// No two of these patterns may cover the same successes.
pub fn Merged.of(take patterns: List<Pattern>, list_all: Bool) -> Merged {
  sort_patterns(edit patterns)
  listed = if list_all { copy patterns } else { none }
  Merged { count: patterns.size, listed, shortest: patterns }
}

pub fn Merged.join(parts: [Merged], list_all: Bool) -> Merged {
  var listed = List<Pattern>(), shortest = List<Pattern>()
  shortest.reserve_exact(parts.sum(part => part.shortest.size))
  for part in parts {
    shortest.extend(part.shortest)
    if part.listed is some(patterns) { listed.extend(patterns) }
  }

  sort_patterns(edit listed)
  sort_patterns(edit shortest)
  Merged {
    count: parts.sum(part => part.count),
    listed: if list_all { listed } else { none },
    shortest,
  }
}

// `spread` is the conditions in which the successes under a pattern differ. Among the patterns that
// cover one success, those with the same spread cover the same successes. A slot that fixes no
// condition is empty.
data Slot { spread: u64 = 0, fixed: u64 = 0 }

// Collects the merged patterns that belong to one success.
pub type Collector {
  success: u64,
  count: Int = 0,
  listed: List<Pattern>?,

  // A hash table with the shortest pattern for each spread. Its size is a power of two.
  slots: List<Slot> = List.filled(64, Slot {}),
  used: Size = 0,
}

pub fn Collector.new(success: u64, list_all: Bool) -> Collector {
  Collector { success, listed: if list_all { List<Pattern>() } else { none } }
}

// Returns the slot that has the spread, or else the empty one where it belongs.
inline fn slot_of(slots: [Slot], spread: u64) -> Size {
  var at = Int((spread *% golden_ratio).mul_high(u64(slots.size)))
  while (slots[at].fixed != 0) & (slots[at].spread != spread) { at = (at + 1) & (slots.size - 1) }
  at
}

fn Collector.grow(edit self) {
  smaller = replace(edit @slots, List.filled(4 * @slots.size, Slot {}))
  for slot in smaller {
    if slot.fixed != 0 { @slots[slot_of(@slots, slot.spread)] = slot }
  }
}

// Adds the pattern that agrees with the success on the `fixed` conditions.
pub inline fn Collector.add(edit self, fixed: u64, spread: u64) {
  require fixed != 0

  @count += 1
  if edit @listed is some(listed) { listed.push(Pattern.of(@success, fixed)) }

  at = slot_of(@slots, spread)
  held = @slots[at].fixed

  // This compares the lengths, and breaks a tie as `Pattern.order` does.
  is_first = (held == 0) | (fixed.count_ones() < held.count_ones() + Int(fixed < held))
  @slots[at] = Slot { spread, fixed: if is_first { fixed } else { held } }
  @used += Int(held == 0)
  if 2 * @used > @slots.size { @grow() }
}

// Returns a part for `Merged.join`, which isn't sorted yet.
pub fn Collector.finish(take self) -> Merged {
  var shortest = List<Pattern>()
  shortest.reserve_exact(@used)
  for slot in @slots {
    if slot.fixed != 0 { shortest.push(Pattern.of(@success, slot.fixed)) }
  }

  Merged { count: @count, listed: take @listed, shortest }
}

test "counts every pattern, and keeps the shortest for each set of successes" (list_all: Bool) {
  var first = Collector.new(1, list_all), second = Collector.new(2, list_all)
  for fixed in [u64(0b0111), 0b0110, 0b0011, 0b0101] { first.add(fixed, 0) }
  first.add(0b0001, 0b0010)
  second.add(0b1010, 0)

  merged = Merged.join([first.finish(), second.finish()], list_all)
  expect merged.count == 6
  expect merged.listed?.map(each => each.fixed) == if list_all { [1, 3, 5, 6, 10, 7] } else { none }
  expect merged.shortest == [Pattern.of(1, 0b0001), Pattern.of(1, 0b0011), Pattern.of(2, 0b1010)]
}
