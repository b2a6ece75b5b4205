import random
import ./merge
import ./rows { Rows }

// Each branch is left out as it's tried, as in the search.
test "agrees with the board's own bound, for every branch and on both sides of a tie" (seed: u64) {
  var rng = random.new(seed)
  rows = rng.sample(List.filled_by(256, row => u64(row)), 20 + rng.below(70))
  successes = Rows.of(8, rows[10..])
  candidates = merge.with_unobserved(8, rows[10..], rows[..10], list_all: false).shortest
  var board = Board.new(candidates, successes), survey = Survey.new(board)
  for id in board.branches(board.rarest_success()) {
    gain = board.gains[id]
    board.leave_out(id)
    _ = board.cover(id)
    var least = Cost { length: 1000 }
    while not bound.is_promising(board, least) { least.patterns += 1 }
    least.length = 0
    while not bound.is_promising(board, least) { least.length += 1 }
    board.uncover(gain)

    expect survey.is_promising(board, id, least)
    expect survey.is_promising(board, id, Cost { patterns: least.patterns + 1, length: 0 })
    expect not survey.is_promising(board, id, Cost { ..least, length: least.length - 1 })
    expect not survey.is_promising(board, id, Cost { patterns: least.patterns - 1, length: 1000 })
  }
}
