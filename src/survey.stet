// Gives the answers of `bound.is_promising` for all the branches of one choice, without making
// them. Nearly every branch is hopeless, and the few best offers are usually enough to show that.
import masks
import cpu/simd512
import ./board { Board }
import ./bound { Cost, max_length_share, max_pattern_share, whole }
import ./pattern { Pattern }

// With more uncovered successes than this, masks of them are slower than the board's own lists.
pub const max_surveyed = 256

// The uncovered successes are taken in blocks of 32. A mask has a u32 for each block.
type Shares = [u32; 32]

type Gain = Int where 0 <= it <= max_surveyed

const share_of: List<u32> = List.filled_by(max_surveyed + 1, gain => u32(whole / max(gain, 1)))

// The uncovered successes. The last block is padded, and `all` is the mask of those that are real.
data Uncovered { blocks: List<[u64; 32]>, all: List<u32> }

inline fn Uncovered.under(self, pattern: Pattern, block: Size) -> u32 {
  rows = @blocks[block]
  var covered: u32 = 0
  for part in 0..4 {
    var eight: u8 = 0
    for k in 0..8 {
      eight |= if pattern.covers(rows[8 * part + k]) { u8(1) << k } else { 0 }
    }

    covered |= u32(eight) << (8 * part)
  }

  covered & @all[block]
}

// A run of ids whose candidates have the same price. Those that gain more than `top` are loaded.
data PriceBand { start: Size, end: Size, price: u32, top: Gain }

data Offer { id: u32, price: u32 }

// No offer from `end` on has a share below `next_share`.
data Rung { end: Size, next_share: u32 }

// The offers, roughly in order of their shares, which are loaded only as far as they're needed. In
// a branch, an offer gains no more than it does here, so its share is no lower.
type Ladder {
  bands: List<PriceBand>,
  max_share: u32,
  offers: List<Offer> = [],
  offer_masks: List<u32> = [],
  rungs: List<Rung> = [],

  // The least share that each success is offered before any branch is taken.
  floors: List<Shares>,

  // The same for the branch that was last climbed, or lower bounds if that stopped early.
  least: List<Shares>,
  found: List<u32> = [],
}

fn Ladder.least_share(self, band: PriceBand) -> u32 {
  if band.top == 0 { @max_share } else { band.price * share_of[band.top] }
}

simd fn Ladder.add_rung(edit self, board: Board, uncovered: Uncovered) {
  simd512.enable()
  if @bands.find_min_by(band => @least_share(band)) is some(at) and @bands[at].top > 0 {
    band = @bands[at]
    lowest = band.top - band.top / 6
    @bands[at].top = lowest - 1
    @found.clear()
    board.find_gains(band.start, band.end, i32(lowest), i32(band.top), edit @found)
    for id in @found {
      @offers.push(Offer { id, price: band.price })
      for block in 0..uncovered.all.size {
        @offer_masks.push(uncovered.under(board.candidates[id], block))
      }
    }
  }

  var next_share = @max_share
  for band in @bands { next_share = min(next_share, @least_share(band)) }
  @rungs.push(Rung { end: @offers.size, next_share })
}

inline fn has_lane(mask: u32, k: Int) -> Bool {
  require 0 <= k < 32

  (mask & (u32(1) << k)) != 0
}

// Returns the total of the least shares of the successes in `rest`, if only those are uncovered.
// If that's over the limit, it may return any total that's over the limit too.
simd fn Ladder.climb(
  edit self,
  board: Board,
  uncovered: Uncovered,
  rest: [u32],
  limit: Int,
) -> Int {
  simd512.enable()
  for block, mask in rest {
    for k in 0..32 {
      @least[block][k] = if has_lane(mask, k) { @max_share } else { 0 }
    }
  }

  var start: Size = 0, height: Size = 0
  loop {
    if height == @rungs.size { @add_rung(board, uncovered) }
    Rung { end, next_share } = @rungs[height]
    for at in start..end {
      offer = @offers[at]
      if board.gains[offer.id] < 0 { continue }

      covered = @offer_masks.chunk(at, rest.size)
      var gain = 0
      for block, mask in rest { gain += (covered[block] & mask).count_ones() }
      share = offer.price * share_of[gain]
      for block, mask in covered {
        edit least = @least[block]
        for k in 0..32 {
          least[k] = if has_lane(mask, k) { min(least[k], share) } else { least[k] }
        }
      }
    }

    var total = 0, unsettled: u32 = 0
    for block in 0..rest.size {
      (least, floors) = (@least[block], @floors[block])
      var sum: u32 = 0
      for k in 0..32 { sum += min(least[k], max(floors[k], next_share)) }
      unsettled |= masks.bitmask_x32(k => least[k] > max(floors[k], next_share))
      total += sum
    }

    if total > limit or unsettled == 0 { return total }
    (start, height) = (end, height + 1)
  }
}

inline fn Ladder.floor_total(self, rest: [u32]) -> Int {
  var total = 0
  for block, mask in rest {
    floors = @floors[block]
    var sum: u32 = 0
    for k in 0..32 {
      sum += if has_lane(mask, k) { floors[k] } else { 0 }
    }

    total += sum
  }

  total
}

fn Ladder.new(
  board: Board,
  uncovered: Uncovered,
  take bands: List<PriceBand>,
  max_share: u32,
) -> Ladder {
  zeros = List.filled(uncovered.all.size, [u32(0); 32])
  var ladder = Ladder { bands, max_share, floors: zeros, least: zeros }
  _ = ladder.climb(board, uncovered, uncovered.all, Int.max_value())
  ladder.floors.copy_from(ladder.least)
  ladder
}

pub type Survey { uncovered: Uncovered, patterns: Ladder, lengths: Ladder, rest: List<u32> }

// The survey holds for as long as the board changes only by having candidates left out.
pub fn Survey.new(board: Board) -> Survey {
  require board.uncovered_count() <= max_surveyed

  block_count = board.uncovered_count().ceil_div(32)
  var uncovered = Uncovered {
    blocks: List.filled(block_count, [u64(0); 32]),
    all: List.filled(block_count, u32(0)),
  }

  var at: Size = 0
  for success, row in board.successes.masks {
    if board.is_covered(success) { continue }

    uncovered.blocks[at / 32][at % 32] = row
    uncovered.all[at / 32] |= u32(1) << (at % 32)
    at += 1
  }

  var by_length = List<PriceBand>(), start: Size = 0, top: Gain = 0
  for end in board.length_ends {
    price = u32(board.candidates[start].length())
    band = PriceBand { start, end, price, top: board.top_gain(start, end) }
    by_length.push(band)
    (start, top) = (end, max(top, band.top))
  }

  everything = PriceBand { start: 0, end: board.candidates.size, price: 1, top }
  Survey {
    patterns: Ladder.new(board, uncovered, [everything], max_pattern_share),
    lengths: Ladder.new(board, uncovered, by_length, max_length_share),
    rest: uncovered.all,
    uncovered,
  }
}

// Tests that the successes that are left after the branch might be covered for less than the
// budget. With no branch, it's all the uncovered ones.
pub inline fn Survey.is_promising(edit self, board: Board, branch: u32?, budget: Cost) -> Bool {
  for block, all in @uncovered.all {
    @rest[block] = if branch is some(id) {
      all ^ @uncovered.under(board.candidates[id], block)
    } else {
      all
    }
  }

  // Pattern shares over `to_tie` lose. Those up to `to_win` win, and between them it's the lengths.
  to_tie = budget.patterns * whole
  to_win = to_tie - whole
  length_to_win = (budget.length - 1) * whole

  floor = @patterns.floor_total(@rest)
  if floor > to_tie or (floor > to_win and @lengths.floor_total(@rest) > length_to_win) {
    return false
  }

  shares = @patterns.climb(board, @uncovered, @rest, to_tie)
  shares <= to_win
    or (shares <= to_tie
      and @lengths.climb(board, @uncovered, @rest, length_to_win) <= length_to_win)
}
