import random
import ./plain_masks

const plenty = 1_000_000

fn choose_from(patterns: [Pattern], successes: [u64], max_steps: Int) -> Cover {
  choose(plain_masks.shortest(patterns, successes), Rows.of(64, successes), max_steps)
}

fn cost_of(patterns: [Pattern]) -> Cost { (patterns.size, patterns.sum(each => each.length())) }

fn covers_all(patterns: [Pattern], successes: [u64]) -> Bool {
  successes.all(success => patterns.any(pattern => pattern.covers(success)))
}

fn cheapest_of_all_subsets(patterns: [Pattern], successes: [u64]) -> Cost {
  var cheapest = cost_of(patterns)
  for subset in 0..1 << patterns.size {
    var chosen = List<Pattern>()
    for i, pattern in patterns {
      if ((subset >> i) & 1) == 1 { chosen.push(pattern) }
    }

    if cost_of(chosen) < cheapest and covers_all(chosen, successes) { cheapest = cost_of(chosen) }
  }

  cheapest
}

// Returns some patterns of five conditions, and some of the rows that they cover.
fn random_problem(seed: u64) -> (List<Pattern>, List<u64>) {
  var rng = random.new(seed)
  patterns = List.filled_by(10, _ => Pattern.of(rng.next(), (rng.next() & 31) | (rng.next() & 3)))
  rows = rng.sample(List.filled_by(32, row => u64(row)), rng.below(16))
  (patterns, rows.filter(row => patterns.any(pattern => pattern.covers(row))))
}

test "finds as cheap a set as trying every subset does" (seed: u64) {
  (patterns, successes) = random_problem(seed)
  cover = choose_from(patterns, successes, plenty)
  expect cover.is_smallest and covers_all(cover.patterns, successes)
  expect cost_of(cover.patterns) == cheapest_of_all_subsets(patterns, successes)
}

test "a search that's cut short still covers everything, with nothing to spare" (
  seed: u64,
  steps: u8,
) {
  (patterns, successes) = random_problem(seed)
  cover = choose_from(patterns, successes, steps)
  expect covers_all(cover.patterns, successes)
  for spare in cover.patterns {
    expect not covers_all(cover.patterns.filter(other => other != spare), successes)
  }

  if cover.is_smallest {
    expect cost_of(cover.patterns) == cheapest_of_all_subsets(patterns, successes)
  }
}

// Pattern i asks for condition i. The first two cover everything, but the third looks better.
test "the search beats the greedy choice, or says that it stopped" {
  patterns = List.filled_by(5, i => Pattern.of(u64.max_value(), u64(1) << ((i + 3) % 5)))
  successes: List<u64> = [0b01100, 0b101100, 0b01001, 0b10100, 0b110100, 0b10010]
  hurried = choose_from(patterns, successes, 0)
  expect hurried.patterns.size == 3 and not hurried.is_smallest
  expect choose_from(patterns, successes, plenty)
    == Cover { patterns: copy patterns[..2], is_smallest: true }
}

test "no successes need no patterns" {
  expect choose_from([], [], plenty) == Cover { patterns: [], is_smallest: true }
}
