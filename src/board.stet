// The state of a choice that's being built: which successes are covered, and how many more each
// candidate would cover, which is its gain.
import masks
import cpu/simd512
import ./offers { Offers, padded }
import ./pattern { Pattern }
import ./rows { Rows }

// This is added to the gain of a candidate that's left out, which makes it negative.
const left_out = i32.min_value()

// This is added to the count of offers for a success that's covered, so it's never the rarest.
const covered_mark = u32(1) << 31

pub type Board {
  // These are sorted, so a lower id wins a tie.
  pub readonly candidates: [Pattern],

  // Where each run of candidates of one length ends.
  pub readonly length_ends: List<Size>,
  pub readonly successes: read Rows,
  pub readonly offers: Offers,

  // How many successes each candidate covers in all, and how many of those are uncovered.
  pub readonly sizes: List<i32>,
  pub readonly gains: List<i32>,

  // For each success, how many of the candidates that are still counted cover it.
  offer_counts: List<u32>,

  // The covered successes, in the order that they were covered.
  covered: List<u32> = [],
  scratch: List<u32> = [],
}

fn length_ends(sorted: [Pattern]) -> List<Size> {
  var ends = List<Size>(), end: Size = 0
  while sorted.get(end) is some(first) {
    end = sorted.partition_point(pattern => pattern.length() <= first.length())
    ends.push(end)
  }

  ends
}

pub fn Board.new(candidates: [Pattern], successes: read Rows) -> Board {
  var sizes = List.filled(padded(candidates.size), i32(0))
  offers = Offers.new(candidates, successes, edit sizes)
  Board {
    candidates,
    length_ends: length_ends(candidates),
    successes,
    offer_counts: offers.counts(),
    offers,
    gains: sizes,
    sizes,
  }
}

pub fn Board.uncovered_count(self) -> Size { @offer_counts.size - @covered.size }

pub fn Board.is_covered(self, success: Size) -> Bool { @offer_counts[success] >= covered_mark }

// Covers the candidate's successes. Returns the total size of the candidates that this leaves with
// nothing to gain, apart from any that are left out.
pub fn Board.cover(edit self, id: u32) -> Int {
  start = @covered.size
  @scratch.clear()
  @successes.add_covered(@candidates[id], edit @scratch)
  for success in @scratch {
    if @offer_counts[success] >= covered_mark { continue }

    @offer_counts[success] += covered_mark
    @covered.push(success)
  }

  @offers.adjust(@covered[start..], -1, @sizes, edit @gains)
}

// Undoes the latest `cover`, which had this gain.
pub fn Board.uncover(edit self, gain: Size) {
  start = @covered.size - gain
  _ = @offers.adjust(@covered[start..], 1, @sizes, edit @gains)
  for success in @covered[start..] { @offer_counts[success] -= covered_mark }
  @covered.truncate(start)
}

// Undoes every `cover`. No candidate may be left out.
pub fn Board.clear(edit self) {
  for success in @covered { @offer_counts[success] -= covered_mark }
  @covered.clear()
  @gains.copy_from(@sizes)
}

pub fn Board.leave_out(edit self, id: u32) { @gains[id] += left_out }

pub fn Board.put_back(edit self, id: u32) { @gains[id] -= left_out }

// Adds `change` to the count of offers for each success that the candidate covers. That's slower
// than leaving it out, so it's put off until the counts are needed.
pub fn Board.count_offer(edit self, id: u32, change: Int) {
  @scratch.clear()
  @successes.add_covered(@candidates[id], edit @scratch)
  for success in @scratch {
    @offer_counts[success] = u32(Int(@offer_counts[success]) + change)
  }
}

// Returns the first of the uncovered successes that have the fewest offers.
pub simd fn Board.rarest_success(self) -> Size {
  simd512.enable()
  var fewest = u32.max_value()
  for count in @offer_counts { fewest = min(fewest, count) }
  @offer_counts.find(fewest) else panic("some success is uncovered")
}

// Returns the highest gain among the ids from `start` up to `end`.
pub simd fn Board.top_gain(self, start: Size, end: Size) -> i32 {
  simd512.enable()
  var top: i32 = 0
  for gain in @gains[start..end] { top = max(top, gain) }
  top
}

// Adds to `ids` those from `start` up to `end` whose gain is from `low` to `high`, in order.
pub simd fn Board.find_gains(
  self,
  start: Size,
  end: Size,
  low: i32,
  high: i32,
  edit ids: List<u32>,
) {
  simd512.enable()

  // One unsigned comparison tests both ends of the range.
  width = u32(high - low)
  for at in start.round_down(32)..end by 32 {
    gains = @gains[at..at + 32]
    var hits = u64(masks.bitmask_x32(k => u32.wrap(gains[k] -% low) <= width))
    while hits != 0 {
      id = at + masks.first_set_bit(hits)
      hits = masks.clear_first_set_bit(hits)
      if start <= id < end { ids.push(u32(id)) }
    }
  }
}

// Returns the candidates that cover the success and aren't left out, with the highest gain first.
pub simd fn Board.branches(self, success: Size) -> List<u32> {
  var ids = List<u32>(), top: i32 = 0
  @offers.for_each(success, id => {
    if @gains[id] > 0 { ids.push(id) }
    top = max(top, @gains[id])
  })

  // This is a counting sort, which keeps ties in order.
  var places = List<Size>.filled(top + 1, 0), sorted = List.filled(ids.size, u32(0))
  for id in ids { places[top - @gains[id] + 1] += 1 }
  for at in 1..places.size { places[at] += places[at - 1] }
  for id in ids {
    edit place = places[top - @gains[id]]
    sorted[place] = id
    place += 1
  }

  sorted
}
