// Collects the fully merged patterns. Sixty towns can have hundreds of millions of them, so unless
// they're all to be listed, only those that could be in a smallest set are kept.
import ./compare { find_covered }
import ./pattern { Pattern }

pub type Merged {
  pub readonly count: Int = 0,

  // Every pattern, if that was asked for.
  pub readonly listed: List<Pattern>?,

  // For each set of successes, by position, the shortest pattern that covers just those.
  pub readonly shortest: Map<List<u32>, Pattern> = Map(),
}

pub fn Merged.new(list_all: Bool) -> Merged {
  Merged { listed: if list_all { List<Pattern>() } else { none } }
}

pub fn Merged.of(patterns: [Pattern], successes: [u64], list_all: Bool) -> Merged {
  var merged = Merged.new(list_all), covered = List<u32>()
  for pattern in patterns {
    find_covered(pattern, successes, edit covered)
    merged.add(pattern, covered)
  }

  merged
}

fn Merged.keep_if_shortest(edit self, pattern: Pattern, covered: [u32]) {
  edit best = @shortest.get_or_insert(covered, pattern)
  if pattern.order() < best.order() { best = pattern }
}

// `covered` has the positions of the successes that the pattern covers, in order.
pub fn Merged.add(edit self, pattern: Pattern, covered: [u32]) {
  @count += 1
  if edit @listed is some(listed) { listed.push(pattern) }
  @keep_if_shortest(pattern, covered)
}

pub fn Merged.add_all(edit self, other: Merged) {
  @count += other.count
  if edit @listed is some(listed) {
    listed.extend(other.listed else panic("both collections list their patterns"))
  }

  for covered, pattern in other.shortest { @keep_if_shortest(pattern, covered) }
}

test "counts every pattern, and keeps the shortest for each set of successes" (list_all: Bool) {
  patterns = [Pattern.of(1, 0b111), Pattern.of(1, 0b011), Pattern.of(1, 0b001)]
  var merged = Merged.of(patterns[..1], [1, 3], list_all)
  merged.add_all(Merged.of(patterns[1..], [1, 3], list_all))
  expect merged.count == 3
  expect merged.listed == if list_all { copy patterns[..] } else { none }
  expect merged.shortest.keys() == [[0], [0, 1]]
  expect merged.shortest.values() == patterns[1..]
}
