// Sorts patterns by `Pattern.order`, as numbers, which vectors can sort.
import parallel
import sorted/numbers
import ./pattern { Pattern }

// Below this many patterns, sorting them takes less time than sharing out the work.
const min_for_threads = 1 << 14

const length_bits = 7

// Returns the leading bits of a pattern's order: its length, and then its masks, of `width` bits
// each.
inline fn leading_bits(pattern: Pattern, width: Int) -> u64 {
  require 1 <= width <= 64

  masks =
    (pattern.fixed << (64 - width)) | (((pattern.present << (64 - width)) >> 1) >> (width - 1))
  (u64(pattern.length()) << (64 - length_bits)) | (masks >> length_bits)
}

// Splits the keys at a rough median, until there's a part for each core and some to spare.
fn sort_keys(edit keys: [u64], splits: Int) {
  if splits == 0 or keys.size < min_for_threads { return numbers.sort_u64s(edit keys) }

  pivot = List.filled_by(63, at => keys[at * (keys.size / 63)]).sorted()[31]
  var below: Size = 0
  for at in 0..keys.size {
    is_below = keys[at] < pivot
    keys.swap(at, below)
    below += Int(is_below)
  }

  parallel.parts(
    edit keys,
    [0, below, keys.size],
    (_, edit part) => sort_keys(edit part, splits - 1),
  )
}

// Each key ends with its pattern's position, in place of the last bits of its order.
simd fn fill_keys(
  patterns: [Pattern],
  width: Int,
  position_mask: u64,
  start: Size,
  edit keys: [u64],
) {
  for at, edit key in keys {
    key = (leading_bits(patterns[start + at], width) & ~position_mask) | u64(start + at)
  }
}

simd fn fill_sorted(patterns: [Pattern], position_mask: u64, keys: [u64], edit sorted: [Pattern]) {
  for at, edit pattern in sorted { pattern = patterns[Int(keys[at] & position_mask)] }

  // The bits that didn't fit may be all that tells some neighbors apart.
  var start: Size = 0
  for end in 1..=sorted.size {
    if end < sorted.size and (keys[end] ^ keys[start]) <= position_mask { continue }

    if end - start > 1 { sorted[start..end].sort_by(pattern => pattern.order()) }
    start = end
  }
}

pub fn sorted_patterns(patterns: [Pattern]) -> List<Pattern> {
  var mentioned: u64 = 1
  for pattern in patterns { mentioned |= pattern.fixed }

  position_mask = (u64(1) << u64(patterns.size).bit_width()) - 1
  var keys = List.filled(patterns.size, u64(0))
  keys.parallel_chunks(min_for_threads, (start, edit part) => {
    fill_keys(patterns, mentioned.bit_width(), position_mask, start, edit part)
  })

  sort_keys(edit keys, splits: 2)

  // A part never ends between two keys that differ only in their positions.
  var bounds: List<Size> = [0]
  for at in min_for_threads..keys.size by min_for_threads {
    bounds.push(keys.partition_point(key => key <= (keys[at] | position_mask)))
  }

  bounds.push(keys.size)
  var sorted = List.filled(patterns.size, Pattern { fixed: 0, present: 0 })
  parallel.parts(edit sorted, bounds, (at, edit part) => {
    fill_sorted(patterns, position_mask, keys[bounds[at]..], edit part)
  })

  sorted
}

test "sorts as comparing the orders does" (masks: List<(u64, u64)>, shift: u8) {
  // Some patterns differ only in their last bits.
  patterns = masks.flat_map(((fixed, present)) => {
    narrow = fixed >> (Int(shift) % 64)
    [Pattern.of(present, narrow), Pattern.of(~present, narrow ^ 3), Pattern.of(present ^ 1, narrow)]
  })

  expect sorted_patterns(patterns) == patterns.sorted_by(pattern => pattern.order())
}

test "sorts enough patterns to share between threads" {
  patterns = List.filled_by(min_for_threads + 9, at => Pattern.of(u64(at), u64(at * 7919 % 4096)))
  expect sorted_patterns(patterns) == patterns.sorted_by(pattern => pattern.order())
}
