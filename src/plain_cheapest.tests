// Finds the cheapest cover by trying every way to make one. It has no bound and no greedy start,
// so it shares no reasoning with the real search or with plain_cover.tests.
import ./pattern { Pattern }

// The number of patterns, and then the number of conditions in them.
pub type Price = (Int, Int)

pub fn price_of(patterns: [Pattern]) -> Price {
  (patterns.size, patterns.sum(pattern => pattern.fixed.count_ones()))
}

// `successes` has a bit for each that the pattern covers.
data Option { successes: u64, length: Int }

fn cheapest_for(uncovered: u64, options: [Option], edit known: Map<u64, Price>) -> Price {
  if uncovered == 0 { return (0, 0) }
  if known.get(uncovered) is some(price) { return price }

  // Some pattern has to cover the first success that's left.
  first = uncovered & (0 -% uncovered)
  var cheapest: Price = (Int.max_value(), 0)
  for option in options {
    if (option.successes & first) == 0 { continue }

    (count, length) = cheapest_for(uncovered & ~option.successes, options, edit known)
    if (count + 1, length + option.length) < cheapest {
      cheapest = (count + 1, length + option.length)
    }
  }

  known[uncovered] = cheapest
  cheapest
}

// Each success has to be in one of the patterns.
pub fn cheapest(patterns: [Pattern], successes: [u64]) -> Price {
  require successes.size < 64

  options = patterns.map(pattern => {
    var covered: u64 = 0
    for at, row in successes {
      if (row & pattern.fixed) == pattern.present { covered |= u64(1) << at }
    }

    Option { successes: covered, length: pattern.fixed.count_ones() }
  })

  var known = Map<u64, Price>()
  cheapest_for((u64(1) << successes.size) - 1, options, edit known)
}
