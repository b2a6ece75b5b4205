import random
import ./merge
import ./plain_cheapest { cheapest, price_of }
import ./plain_cover
import ./plain_masks

const plenty = 1_000_000

fn choose_from(patterns: [Pattern], successes: [u64], max_steps: Int) -> Cover {
  choose(plain_masks.shortest(patterns, successes), Rows.of(64, successes), max_steps)
}

fn cost_of(patterns: [Pattern]) -> Cost {
  Cost { patterns: patterns.size, length: patterns.sum(each => each.length()) }
}

fn covers_all(patterns: [Pattern], successes: [u64]) -> Bool {
  successes.all(success => patterns.any(pattern => pattern.covers(success)))
}

fn cheapest_of_all_subsets(patterns: [Pattern], successes: [u64]) -> Cost {
  var cheapest = cost_of(patterns)
  for subset in 0..1 << patterns.size {
    var chosen = List<Pattern>()
    for i, pattern in patterns {
      if ((subset >> i) & 1) == 1 { chosen.push(pattern) }
    }

    if cost_of(chosen) < cheapest and covers_all(chosen, successes) { cheapest = cost_of(chosen) }
  }

  cheapest
}

// Returns some patterns of five conditions, and some of the rows that they cover.
fn random_problem(seed: u64) -> (List<Pattern>, List<u64>) {
  var rng = random.new(seed)
  patterns = List.filled_by(10, _ => Pattern.of(rng.next(), (rng.next() & 31) | (rng.next() & 3)))
  rows = rng.sample(List.filled_by(32, row => u64(row)), rng.below(16))
  (patterns, rows.filter(row => patterns.any(pattern => pattern.covers(row))))
}

test "finds as cheap a set as trying every subset does" (seed: u64) {
  (patterns, successes) = random_problem(seed)
  cover = choose_from(patterns, successes, plenty)
  expect cover.is_smallest and covers_all(cover.patterns, successes)
  expect cost_of(cover.patterns) == cheapest_of_all_subsets(patterns, successes)
}

test "a search that's cut short still covers everything, with nothing to spare" (
  seed: u64,
  steps: u8,
) {
  (patterns, successes) = random_problem(seed)
  cover = choose_from(patterns, successes, steps)
  expect covers_all(cover.patterns, successes)
  for spare in cover.patterns {
    expect not covers_all(cover.patterns.filter(other => other != spare), successes)
  }

  if cover.is_smallest {
    expect cost_of(cover.patterns) == cheapest_of_all_subsets(patterns, successes)
  }
}

// Pattern i asks for condition i. The first two cover everything, but the third looks better.
test "the search beats the greedy choice, or says that it stopped" {
  patterns = List.filled_by(5, i => Pattern.of(u64.max_value(), u64(1) << ((i + 3) % 5)))
  successes: List<u64> = [0b01100, 0b101100, 0b01001, 0b10100, 0b110100, 0b10010]
  hurried = choose_from(patterns, successes, 0)
  expect hurried.patterns.size == 3 and not hurried.is_smallest
  expect choose_from(patterns, successes, plenty)
    == Cover { patterns: copy patterns[..2], is_smallest: true }
}

test "no successes need no patterns" {
  expect choose_from([], [], plenty) == Cover { patterns: [], is_smallest: true }
}

// Returns the candidates and the successes of a random table.
fn random_table(
  seed: u64,
  count: Int,
  towns: Size,
  allow_unobserved: Bool,
) -> (List<Pattern>, List<u64>) {
  var rng = random.new(seed)
  rows = Set.of(List.filled_by(towns, _ => rng.next() >> (64 - count))).keys()
  split = rows.size / 3 + rng.below(rows.size / 2 + 1)
  successes = rows[..split].sorted()
  merged = if allow_unobserved {
    merge.with_unobserved(count, successes, rows[split..], list_all: false)
  } else {
    merge.observed_only(count, successes, list_all: false)
  }

  (merged.shortest, successes)
}

fn check_against_plain(count: Int, patterns: [Pattern], successes: [u64], max_steps: Int) {
  expect choose(patterns, Rows.of(count, successes), max_steps)
    == plain_cover.choose(patterns, successes, max_steps)
}

test "chooses as the plain search does, wherever that's cut short" (
  seed: u64,
  steps: u16,
  allow_unobserved: Bool,
) {
  count = if allow_unobserved { 9 } else { 6 }
  (patterns, successes) = random_table(seed, count, 50, allow_unobserved)
  check_against_plain(count, patterns, successes, 4 * Int(steps))
}

// The plain search is cut short with one step fewer than it needs, and so the real one has to be.
test "counts just as many steps as the plain search" (seed: u64, allow_unobserved: Bool) {
  count = if allow_unobserved { 8 } else { 5 }
  (patterns, successes) = random_table(seed, count, 30, allow_unobserved)
  rows = Rows.of(count, successes)
  var too_few = -1, enough = 1 << 18
  while too_few + 1 < enough {
    steps = (too_few + enough) / 2
    if choose(patterns, rows, steps).is_smallest { enough = steps } else { too_few = steps }
  }

  check_against_plain(count, patterns, successes, too_few)
  check_against_plain(count, patterns, successes, enough)
}

test "chooses as the plain search does among hundreds of successes" {
  (patterns, successes) = random_table(each(1, 2), 10, each(400, 900), each(false, true))
  check_against_plain(10, patterns, successes, each(0, 40_000, 600_000))
}

test "if the steps run out on the first choice, the whole search stops there too" {
  (patterns, successes) = random_table(each(1, 2, 3), 9, 900, allow_unobserved: false)
  expect successes.size > 100
  rows = Rows.of(9, successes)
  var board = Board.new(patterns, rows)
  weight = board.sizes.sum(size => Int(size))
  best = choose_greedily(edit board)
  expect Search { best, steps_left: 0 }.runs_out_on_first_choice(edit board, weight)
  for steps in 0..120_000 by 7000 {
    var search = Search { best, steps_left: steps }
    if not search.runs_out_on_first_choice(edit board, weight) { continue }

    var searched = copy board
    search.explore(edit searched, weight)
    expect search.is_cut_short and search.best == best
  }
}

test "trying every way to make a cover agrees with trying every subset" (seed: u64) {
  (patterns, successes) = random_problem(seed)
  Cost { patterns: count, length } = cheapest_of_all_subsets(patterns, successes)
  expect cheapest(patterns, successes) == (count, length)
}

// `least` is the price of the cheapest cover among all of a table's merged patterns, including
// those that aren't kept as candidates.
data Solved { candidates: List<Pattern>, successes: List<u64>, least: (Int, Int) }

fn solved_table(edit rng: random.Rng, allow_unobserved: Bool) -> Solved {
  count = if allow_unobserved { 7 + rng.below(6) } else { 5 }
  rows = rng.sample(List.filled_by(1 << count, row => u64(row)), if count == 5 { 24 } else { 40 })
  split = if allow_unobserved { 10 + rng.below(7) } else { 14 + rng.below(10) }
  successes = rows[..split].sorted()
  merged = if allow_unobserved {
    merge.with_unobserved(count, successes, rows[split..], list_all: true)
  } else {
    merge.observed_only(count, successes, list_all: true)
  }

  all = merged.listed else panic("the test asked for a list")
  Solved { candidates: merged.shortest, least: cheapest(all, successes), successes }
}

// No pattern names the conditions in which the copies differ, so the cheapest cover stays the same.
fn with_copies(edit rng: random.Rng, successes: [u64], most: Int) -> List<u64> {
  successes.flat_map(row => List.filled_by(1 + rng.below(most), at => row | (u64(at) << 32)))
}

// The copies take a survey to several blocks, and then take the search past surveys and tiles.
test "no set of a table's merged patterns is cheaper, however many successes it has" (
  seed: u64,
  allow_unobserved: Bool,
) {
  var rng = random.new(seed)
  table = solved_table(edit rng, allow_unobserved)
  for most_copies in [1, 6, 20, 60] {
    successes = with_copies(edit rng, table.successes, most_copies)
    cover = choose(table.candidates, Rows.of(64, successes), Int.max_value())
    expect cover.is_smallest and covers_all(cover.patterns, successes)
    expect price_of(cover.patterns) == table.least
  }
}

test "a search that runs short of steps never calls a dearer set the smallest" {
  var rng = random.new(each(1, 2)), improved = 0
  for round in 0..12 {
    table = solved_table(edit rng, allow_unobserved: round % 2 == 0)
    rows = Rows.of(64, with_copies(edit rng, table.successes, if round % 3 == 0 { 60 } else { 1 }))
    var steps = 0, cover = choose(table.candidates, rows, steps)
    improved += Int(price_of(cover.patterns) != table.least)
    while not cover.is_smallest {
      steps = 2 * steps + 1
      cover = choose(table.candidates, rows, steps)
    }

    expect price_of(cover.patterns) == table.least
  }

  // Otherwise the greedy choice alone would pass.
  expect improved >= 2
}
