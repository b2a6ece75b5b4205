import random
import ./merge
import ./rows { Rows }

// Each branch is left out as it's tried, as in the search.
fn check_each_branch(count: Int, rows: [u64], failure_count: Size) {
  (failures, worked) = (rows[..failure_count], rows[failure_count..])
  successes = Rows.of(count, worked)
  candidates = merge.with_unobserved(count, worked, failures, list_all: false).shortest
  var board = Board.new(candidates, successes), survey = Survey.new(board)
  for id in board.branches(board.rarest_success()) {
    gain = board.gains[id]
    board.leave_out(id)
    _ = board.cover(id)
    var least = Cost { length: 1000 }
    while not bound.is_promising(board, least) { least.patterns += 1 }
    least.length = 0
    while not bound.is_promising(board, least) { least.length += 1 }
    board.uncover(gain)

    expect survey.is_promising(board, id, least)
    expect survey.is_promising(board, id, Cost { patterns: least.patterns + 1, length: 0 })
    expect not survey.is_promising(board, id, Cost { ..least, length: least.length - 1 })
    expect not survey.is_promising(board, id, Cost { patterns: least.patterns - 1, length: 1000 })
  }
}

test "agrees with the board's own bound, for every branch and on both sides of a tie" (seed: u64) {
  var rng = random.new(seed)
  check_each_branch(8, rng.sample(List.filled_by(256, row => u64(row)), 20 + rng.below(70)), 10)
}

// With this many failures, neighboring rows get different shares, so a wrong row shows.
test "agrees with it in every block, up to the largest survey" {
  var rng = random.new(each(1, 2, 3, 4, 5, 6))
  success_count = each(96, 129, 190, 224, max_surveyed - 1, max_surveyed)
  check_each_branch(9, rng.sample(List.filled_by(512, row => u64(row)), 150 + success_count), 150)
}
