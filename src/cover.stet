// Chooses a small set of merged patterns that covers every success: the fewest patterns, and among
// those the fewest conditions. That can take exponential time, so a greedy choice comes first, and
// a search improves on it for as long as its steps last.
import cpu/simd512
import ./board { Board }
import ./bound { Cost, is_promising }
import ./pattern { Pattern }
import ./rows { Rows }
import ./survey { Survey, max_surveyed }

// `is_smallest` is false if the search stopped before it had ruled out every smaller set.
pub data Cover { patterns: List<Pattern>, is_smallest: Bool }

// Some candidates, by id, in the order that they were chosen.
data Choice { ids: List<u32> = [], cost: Cost = Cost {} }

inline fn cost_of_one(board: Board, id: u32) -> Cost {
  Cost { patterns: 1, length: board.candidates[id].length() }
}

fn Choice.add(edit self, board: Board, id: u32) {
  @ids.push(id)
  @cost.patterns += 1
  @cost.length += board.candidates[id].length()
}

fn Choice.remove_at(edit self, board: Board, at: Size) {
  @cost.patterns -= 1
  @cost.length -= board.candidates[@ids.remove(at)].length()
}

fn Choice.remove_redundant(edit self, board: Board) {
  covered = @ids.map(id => board.successes.covered(board.candidates[id]))
  var times_covered = List.filled(board.successes.masks.size, u32(0))
  for successes in covered {
    for success in successes { times_covered[success] += 1 }
  }

  for at, successes in reverse covered {
    if successes.all(success => times_covered[success] > 1) {
      for success in successes { times_covered[success] -= 1 }
      @remove_at(board, at)
    }
  }
}

// Keeps taking the first of the candidates that cover the most of what's left.
fn choose_greedily(edit board: Board) -> Choice {
  var choice = Choice {}, ids = List<u32>()
  while board.uncovered_count() > 0 {
    top = board.top_gain(0, board.candidates.size)
    if top == 0 { panic("every success is in some merged pattern") }

    // Gains only fall, so no other candidate can come level with these.
    ids.clear()
    board.find_gains(0, board.candidates.size, top, top, edit ids)
    for id in ids {
      if board.gains[id] < top { continue }

      choice.add(board, id)
      _ = board.cover(id)
    }
  }

  board.clear()
  choice.remove_redundant(board)
  choice
}

// A branch-and-bound search. Its steps are counted by a rule, so the answer never depends on the
// speed of the machine: bounding a choice costs a step for each success, and one for each success
// of each candidate that was on offer when the choice was made. The total of those candidates'
// sizes is their weight.
data Search {
  current: Choice = Choice {},
  best: Choice,
  steps_left: Int,
  is_cut_short: Bool = false,
}

fn Search.pay_for_bound(edit self, board: Board, weight: Int) {
  @steps_left -= board.successes.masks.size + weight
}

// What's left to spend before the current choice would cost as much as the best one.
fn Search.budget(self) -> Cost { @best.cost.minus(@current.cost) }

// `last` finishes the current choice.
inline fn Search.keep_if_better(edit self, board: Board, last: u32) {
  if cost_of_one(board, last) < @budget() {
    @best = @current
    @best.add(board, last)
    @best.remove_redundant(board)
  }
}

// A survey takes longer to make than a few branches take to bound one at a time.
const min_branches_for_survey = 8

fn survey_if_worthwhile(board: Board, branch_count: Size) -> Survey? {
  is_worthwhile =
    branch_count >= min_branches_for_survey and board.uncovered_count() <= max_surveyed
  if is_worthwhile { Survey.new(board) } else { none }
}

// The candidates that cover one success. One of these branches has to be chosen. Each is left out
// of the later ones, since by then everything with it has been tried.
data Fork {
  branches: List<u32>,
  survey: Survey?,

  // The weight of the candidates that still gain something, and aren't left out.
  on_offer: Int,

  // How many branches have been left out, and how many of those the board has stopped counting.
  tried: Size = 0,
  uncounted: Size = 0,

  // The gain of the branch that's being followed.
  gain: i32 = 0,
}

fn Fork.new(board: Board, weight: Int) -> Fork {
  branches = board.branches(board.rarest_success())
  Fork { survey: survey_if_worthwhile(board, branches.size), branches, on_offer: weight }
}

fn Fork.put_back(self, edit board: Board) {
  for id in @branches { board.put_back(id) }
  for id in @branches[..@uncounted] { board.count_offer(id, 1) }
}

// Adds the fork's next promising branch to the current choice, and returns the weight that's then
// on offer. Returns none if the branches or the steps run out first.
simd fn Search.follow_next(edit self, edit board: Board, edit fork: Fork) -> Int? {
  simd512.enable()
  for at in fork.tried..fork.branches.size {
    if @steps_left <= 0 {
      @is_cut_short = true
      return none
    }

    id = fork.branches[at]
    gain = board.gains[id]
    board.leave_out(id)
    fork.tried = at + 1
    fork.on_offer -= board.sizes[id]
    if gain == board.uncovered_count() {
      @keep_if_better(board, id)
      continue
    }

    @pay_for_bound(board, fork.on_offer)
    budget = @budget().minus(cost_of_one(board, id))
    if edit fork.survey is some(known) and not known.is_promising(board, id, budget) { continue }

    spent = board.cover(id)
    if fork.survey is not none or is_promising(board, budget) {
      for earlier in fork.branches[fork.uncounted..at] { board.count_offer(earlier, -1) }
      fork.uncounted = at
      fork.gain = gain
      @current.add(board, id)
      return fork.on_offer - spent
    }

    board.uncover(gain)
  }

  none
}

// Tries each way of making a choice. `weight` is that of all the candidates. A choice can have a
// fork for each success, which is too many to recurse through.
fn Search.explore(edit self, edit board: Board, weight: Int) {
  var forks: List<Fork> = [Fork.new(board, weight)]
  loop {
    if @follow_next(edit board, edit forks[forks.size - 1]) is some(on_offer) {
      forks.push(Fork.new(board, on_offer))
      continue
    }

    if @is_cut_short { return }

    forks.remove(forks.size - 1).put_back(edit board)
    parent = forks.last() else return
    @current.remove_at(board, @current.ids.size - 1)
    board.uncover(parent.gain)
  }
}

// Among thousands of successes, the steps usually run out before the search has finished even its
// first choice. This follows that choice without bounding it on the way. A bound never falls as a
// choice grows, so if the last one is promising, so were the rest, and the search would end there.
fn Search.runs_out_on_first_choice(self, edit board: Board, weight: Int) -> Bool {
  var trial = copy self, on_offer = weight
  while trial.steps_left > 0 and board.uncovered_count() > 0 {
    id = board.branches(board.rarest_success())[0]
    trial.current.add(board, id)
    trial.pay_for_bound(board, on_offer - board.sizes[id])
    on_offer -= board.cover(id)
  }

  runs_out = board.uncovered_count() > 0 and is_promising(board, trial.budget())
  board.clear()
  runs_out
}

fn is_root_promising(board: Board, budget: Cost) -> Bool {
  var survey =
    survey_if_worthwhile(board, board.candidates.size) else return is_promising(board, budget)
  survey.is_promising(board, none, budget)
}

// The patterns have to be sorted, and every success has to be in one of them.
pub fn choose(patterns: [Pattern], successes: Rows, max_steps: Int) -> Cover {
  claim every pattern in result.patterns { patterns.has(pattern) }

  var board = Board.new(patterns, successes)
  var search = Search { best: choose_greedily(edit board), steps_left: max_steps }
  weight = board.sizes.sum(size => Int(size))
  search.pay_for_bound(board, weight)
  if successes.masks.size > max_surveyed and search.runs_out_on_first_choice(edit board, weight) {
    search.is_cut_short = true
  } else if is_root_promising(board, search.budget()) {
    search.explore(edit board, weight)
  }

  best = search.best.ids.sorted_by(id => (-board.sizes[id], id))
  Cover { patterns: best.map(id => patterns[id]), is_smallest: not search.is_cut_short }
}
