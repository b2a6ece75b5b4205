// Choosing a cover as it was done before it was tuned. The real search has to make the same choices
// and count the same steps, so that it stops at the same place.
import ./cover { Cover }
import ./pattern { Pattern }

// `covered` has the positions of the successes that the pattern covers.
data Candidate { pattern: Pattern, covered: List<u32> }

// The number of patterns, and then the number of conditions in them.
type Cost = (Int, Int)

// A choice that's being built. `times_covered` has a count for each success.
data Choice { chosen: List<u32> = [], times_covered: List<u32>, uncovered: Int, length: Int = 0 }

fn Choice.new(success_count: Size) -> Choice {
  Choice { times_covered: List.filled(success_count, u32(0)), uncovered: success_count }
}

fn Choice.cost(self) -> Cost { (@chosen.size, @length) }

// Returns how many more successes the candidate would cover.
fn Choice.gain(self, candidate: Candidate) -> Int {
  candidate.covered.count(success => @times_covered[success] == 0)
}

fn Choice.add(edit self, candidates: [Candidate], id: u32) {
  @chosen.push(id)
  @length += candidates[id].pattern.length()
  for success in candidates[id].covered {
    if @times_covered[success] == 0 { @uncovered -= 1 }
    @times_covered[success] += 1
  }
}

fn Choice.remove_at(edit self, candidates: [Candidate], at: Size) {
  id = @chosen.remove(at)
  @length -= candidates[id].pattern.length()
  for success in candidates[id].covered {
    @times_covered[success] -= 1
    if @times_covered[success] == 0 { @uncovered += 1 }
  }
}

fn Choice.remove_redundant(edit self, candidates: [Candidate]) {
  for at in reverse 0..@chosen.size {
    if candidates[@chosen[at]].covered.all(success => @times_covered[success] > 1) {
      @remove_at(candidates, at)
    }
  }
}

// What a candidate would add to a choice.
data Offer { id: u32, gain: Int }

// Candidates are sorted with the shortest first, so a tie goes to the shorter one.
fn is_better(a: Offer, b: Offer) -> Bool { a.gain > b.gain or (a.gain == b.gain and a.id < b.id) }

// Keeps taking the candidate that covers the most of what's left. Gains only fall, so an offer is
// only brought up to date when it reaches the top of the heap.
fn choose_greedily(candidates: [Candidate], success_count: Size) -> Choice {
  var choice = Choice.new(success_count)
  var offers = Heap.of(
    List.filled_by(candidates.size, id => Offer { id: u32(id), gain: candidates[id].covered.size }),
    is_better,
  )
  while choice.uncovered > 0 {
    offer = offers.pop(is_better) else panic("every success is in some merged pattern")
    gain = choice.gain(candidates[offer.id])
    if gain == offer.gain {
      choice.add(candidates, offer.id)
    } else if gain > 0 {
      offers.push(Offer { ..offer, gain }, is_better)
    }
  }

  choice.remove_redundant(candidates)
  choice
}

// A bound adds up fractions, as multiples of one over this. They're rounded down, to keep it safe.
const whole = 1 << 20

// What's on offer for one uncovered success: how many candidates cover it, and its least possible
// share of the cost of one, if that cost is split among all the successes that it gains.
data Prospect { offers: Int = 0, pattern_share: Int = whole, length_share: Int = 64 * whole }

// A branch-and-bound search. A step is one look at a success, so the answer never depends on the
// speed of the machine.
data Search { current: Choice, best: Choice, steps_left: Int, is_cut_short: Bool = false }

// Returns the offers of the allowed candidates that still gain something, and what they mean for
// each success.
fn Search.survey(
  edit self,
  candidates: [Candidate],
  allowed: [Offer],
) -> (List<Offer>, List<Prospect>) {
  var offers = List<Offer>(), prospects = List.filled(@current.times_covered.size, Prospect {})
  @steps_left -= prospects.size
  for earlier in allowed {
    candidate = candidates[earlier.id]
    @steps_left -= candidate.covered.size
    gain = @current.gain(candidate)
    if gain == 0 { continue }

    offers.push(Offer { id: earlier.id, gain })
    pattern_share = whole / gain
    length_share = pattern_share * candidate.pattern.length()
    for success in candidate.covered {
      edit prospect = prospects[success]
      prospect.offers += 1
      prospect.pattern_share = min(prospect.pattern_share, pattern_share)
      prospect.length_share = min(prospect.length_share, length_share)
    }
  }

  (offers, prospects)
}

// Returns the uncovered success with the fewest offers, or none if no way of finishing the current
// choice could beat the best one.
fn Search.next_success(self, prospects: [Prospect]) -> u32? {
  var patterns = 0, length = 0, rarest = 0, fewest = Int.max_value()
  for success, prospect in prospects {
    if @current.times_covered[success] > 0 { continue }

    patterns += prospect.pattern_share
    length += prospect.length_share
    if prospect.offers < fewest { (rarest, fewest) = (success, prospect.offers) }
  }

  bound =
    (@current.chosen.size + patterns.ceil_div(whole), @current.length + length.ceil_div(whole))
  if bound < @best.cost() { u32(rarest) } else { none }
}

// Tries each way of finishing the current choice with the allowed candidates.
fn Search.explore(edit self, candidates: [Candidate], allowed: [Offer]) {
  if @current.uncovered == 0 {
    if @current.cost() < @best.cost() {
      @best = @current
      @best.remove_redundant(candidates)
    }

    return
  }

  var (offers, prospects) = @survey(candidates, allowed)
  success = @next_success(prospects) else return

  // One of the branches has to be chosen. They go last, with the best at the end, so that each is
  // left out of the later branches once everything with it has been tried.
  var branches = offers.filter(offer => candidates[offer.id].covered.has(success))
  branches.sort_with((a, b) => is_better(b, a))
  offers.retain(offer => not candidates[offer.id].covered.has(success))
  others = offers.size
  offers.append(branches)
  for at in reverse others..offers.size {
    if @steps_left <= 0 {
      @is_cut_short = true
      return
    }

    @current.add(candidates, offers[at].id)
    @explore(candidates, offers[..at])
    @current.remove_at(candidates, @current.chosen.size - 1)
  }
}

// The patterns have to be sorted, and every success has to be in one of them.
pub fn choose(patterns: [Pattern], successes: [u64], max_steps: Int) -> Cover {
  success_count = successes.size
  positions = List.filled_by(success_count, at => u32(at))
  candidates = patterns.map(pattern => {
    Candidate { pattern, covered: positions.filter(at => pattern.covers(successes[at])) }
  })

  var search = Search {
    current: Choice.new(success_count),
    best: choose_greedily(candidates, success_count),
    steps_left: max_steps,
  }

  search.explore(candidates, List.filled_by(candidates.size, id => Offer { id: u32(id), gain: 0 }))

  var best = search.best.chosen.map(id => candidates[id])
  best.sort_by(candidate => (-candidate.covered.size, candidate.pattern.order()))
  Cover { patterns: best.map(each => each.pattern), is_smallest: not search.is_cut_short }
}
