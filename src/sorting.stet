// Sorts patterns by `Pattern.order`, as numbers, which vectors can sort.
import parallel
import sorted/numbers
import ./pattern { Pattern }

// Below this many patterns, sorting them takes less time than sharing out the work.
const min_for_threads = 1 << 14

const length_bits = 7

// Returns the leading bits of a pattern's order: its length, and then its masks, of `width` bits
// each.
inline fn leading_bits(pattern: Pattern, width: Int) -> u64 {
  require 1 <= width <= 64

  masks =
    (pattern.fixed << (64 - width)) | (((pattern.present << (64 - width)) >> 1) >> (width - 1))
  (u64(pattern.length()) << (64 - length_bits)) | (masks >> length_bits)
}

// Splits the keys at a rough median, until there's a part for each core and some to spare.
fn sort_keys(edit keys: [u64], splits: Int) {
  claim is_permutation(keys, old keys)

  if splits == 0 or keys.size < min_for_threads { return numbers.sort_u64s(edit keys) }

  pivot = List.filled_by(63, at => keys[at * (keys.size / 63)]).sorted()[31]
  var below: Size = 0
  for at in 0..keys.size {
    is_below = keys[at] < pivot
    keys.swap(at, below)
    below += Int(is_below)
  }

  parallel.parts(edit keys, [0, below, keys.size], (_, edit part) => {
    sort_keys(edit part, splits - 1)
  })
}

proof fn keeps_position(position_mask: u64, position: u64) {
  require (position_mask & (position_mask +% 1)) == 0, position <= position_mask
  claim every order: u64 {
    (((order & ~position_mask) | position) & position_mask) == position
  }
}

// Each key ends with its pattern's position, in place of the last bits of its order.
simd fn fill_keys(
  patterns: [Pattern],
  width: Int,
  position_mask: u64,
  start: Size,
  edit keys: [u64],
) {
  proved require (position_mask & (position_mask +% 1)) == 0
    and start + keys.size <= patterns.size <= position_mask
  claim every at, key in keys { (key & position_mask) == start + at }

  for at, edit key in keys {
    proof keeps_position(position_mask, u64(start + at))
    key = (leading_bits(patterns[start + at], width) & ~position_mask) | u64(start + at)
  }
}

// The patterns whose positions the keys end with.
spec fn named_by(keys: [u64], position_mask: u64, patterns: [Pattern]) -> [Pattern] {
  keys.map(key => patterns.get(key & position_mask) else Pattern { fixed: 0, present: 0 })
}

simd fn fill_sorted(patterns: [Pattern], position_mask: u64, keys: [u64], edit sorted: [Pattern]) {
  proved require sorted.size <= keys.size
  claim is_permutation(sorted, named_by(keys[..sorted.size], position_mask, patterns))

  for at, edit pattern in sorted { pattern = patterns[Int(keys[at] & position_mask)] }

  spec unsorted = sorted
  prove unsorted == named_by(keys[..sorted.size], position_mask, patterns)

  // The bits that didn't fit may be all that tells some neighbors apart.
  var start: Size = 0
  for end in 1..=sorted.size {
    invariant is_permutation(sorted, unsorted)

    if end < sorted.size and (keys[end] ^ keys[start]) <= position_mask { continue }

    if end - start > 1 { sorted[start..end].sort_by(pattern => pattern.order()) }
    start = end
    prove is_permutation(sorted, unsorted)
  }
}

proof fn joins_parts(sorted: [Pattern], named: [Pattern], start: Int, end: Int) {
  require 0 <= start <= end <= sorted.size, sorted.size == named.size
  require is_permutation(sorted[..start], named[..start])
  require is_permutation(sorted[start..end], named[start..end])
  claim is_permutation(sorted[..end], named[..end])
}

// The cores take a part each, from one of the bounds up to the next.
inline fn in_key_order(
  patterns: [Pattern],
  position_mask: u64,
  keys: [u64],
  bounds: [Size],
) -> List<Pattern> {
  proved require bounds.first() == 0 and bounds.last() == keys.size
  claim is_permutation(result, named_by(keys, position_mask, patterns))

  spec named = named_by(keys, position_mask, patterns)
  var sorted = List.filled(keys.size, Pattern { fixed: 0, present: 0 })
  parallel.parts(edit sorted, bounds, (at, edit part) => {
    invariant every k in 0..at {
      is_permutation(sorted[bounds[k]..bounds[k + 1]], named[bounds[k]..bounds[k + 1]])
    }

    fill_sorted(patterns, position_mask, keys[bounds[at]..], edit part)
    prove named[bounds[at]..bounds[at + 1]]
      == named_by(keys[bounds[at]..][..part.size], position_mask, patterns)
  })

  prove every k in 0..bounds.size { is_permutation(sorted[..bounds[k]], named[..bounds[k]]) } by {
    if k > 0 { joins_parts(sorted, named, bounds[k - 1], bounds[k]) }
  }

  sorted
}

pub fn sorted_patterns(patterns: [Pattern]) -> List<Pattern> {
  // No pattern is lost or repeated. Their order is only tested.
  claim is_permutation(result, patterns)

  var mentioned: u64 = 1
  for pattern in patterns { mentioned |= pattern.fixed }

  position_mask = (u64(1) << u64(patterns.size).bit_width()) - 1
  var keys = List.filled(patterns.size, u64(0))
  keys.parallel_chunks(min_for_threads, (start, edit part) => {
    invariant every at in 0..min(start, keys.size) { (keys[at] & position_mask) == at }

    fill_keys(patterns, mentioned.bit_width(), position_mask, start, edit part)
  })

  prove named_by(keys, position_mask, patterns) == patterns
  sort_keys(edit keys, splits: 2)

  // A part never ends between two keys that differ only in their positions.
  var bounds: List<Size> = [0]
  for at in min_for_threads..keys.size by min_for_threads {
    bounds.push(keys.partition_point(key => key <= (keys[at] | position_mask)))
  }

  bounds.push(keys.size)
  in_key_order(patterns, position_mask, keys, bounds)
}

test "sorts as comparing the orders does" (masks: List<(u64, u64)>, shift: u8) {
  // Some patterns differ only in their last bits.
  patterns = masks.flat_map(((fixed, present)) => {
    narrow = fixed >> (Int(shift) % 64)
    [Pattern.of(present, narrow), Pattern.of(~present, narrow ^ 3), Pattern.of(present ^ 1, narrow)]
  })

  expect sorted_patterns(patterns) == patterns.sorted_by(pattern => pattern.order())
}

test "sorts enough patterns to share between threads" {
  patterns = List.filled_by(min_for_threads + 9, at => Pattern.of(u64(at), u64(at * 7919 % 4096)))
  expect sorted_patterns(patterns) == patterns.sorted_by(pattern => pattern.order())
}
