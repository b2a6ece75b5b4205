// Works out whether any way of finishing a choice could beat the best one so far. A candidate's
// cost is split among the successes that it gains. Each uncovered success has to pay at least the
// least share that it's offered, and the total of those is a lower bound.
import ./board { Board }

// Shares are multiples of one over this. They're rounded down, to keep the bound safe.
pub const whole = 1 << 20

// These are the shares of a success that has no offers.
pub const max_pattern_share = whole
pub const max_length_share = 64 * whole

// The number of patterns, and then the number of conditions in them.
pub data Cost { patterns: Int = 0, length: Int = 0 }

Cost is Ordered

pub fn Cost.minus(self, other: Cost) -> Cost {
  Cost { patterns: @patterns - other.patterns, length: @length - other.length }
}

// Tests that the bound is below `budget`, given its totals of shares. The lengths only break a tie.
inline fn is_below(budget: Cost, pattern_shares: Int, length_shares: fn() -> Int) -> Bool {
  patterns = pattern_shares.ceil_div(whole)
  patterns < budget.patterns
    or (patterns == budget.patterns and length_shares().ceil_div(whole) < budget.length)
}

fn total_pattern_shares(board: Board) -> Int {
  var total = 0
  for success in 0..board.successes.masks.size {
    if board.is_covered(success) { continue }

    var top: i32 = 1
    board.offers.for_each(success, id => { top = max(top, board.gains[id]) })
    total += i32(whole) / top
  }

  total
}

simd fn total_length_shares(board: Board) -> Int {
  var total = 0
  for success in 0..board.successes.masks.size {
    if board.is_covered(success) { continue }

    var least = max_length_share
    board.offers.for_each(success, id => {
      gain = board.gains[id]
      if gain > 0 {
        least = min(least, Int(i32(whole) / gain) * board.candidates[id].length())
      }
    })

    total += least
  }

  total
}

// Tests that the uncovered successes might be covered for less than the budget.
pub fn is_promising(board: Board, budget: Cost) -> Bool {
  is_below(budget, total_pattern_shares(board), () => total_length_shares(board))
}
