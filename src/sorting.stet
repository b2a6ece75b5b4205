// Sorts patterns by `Pattern.order`, as numbers, which vectors can sort.
import parallel
import sorted/numbers
import ./pattern { Pattern }

// Below this many patterns, sorting them takes less time than sharing out the work.
const min_for_threads = 1 << 14

const length_bits = 7

// Returns the leading bits of a pattern's order: its length, and then its masks, of `width` bits
// each.
inline fn leading_bits(pattern: Pattern, width: Int) -> u64 {
  require 1 <= width <= 64

  masks =
    (pattern.fixed << (64 - width)) | (((pattern.present << (64 - width)) >> 1) >> (width - 1))
  (u64(pattern.length()) << (64 - length_bits)) | (masks >> length_bits)
}

// Splits the keys at a rough median, until there's a part for each core and some to spare.
fn sort_keys(edit keys: [u64], splits: Int) {
  if splits == 0 or keys.size < min_for_threads { return numbers.sort_u64s(edit keys) }

  pivot = List.filled_by(63, at => keys[at * (keys.size / 63)]).sorted()[31]
  var below: Size = 0
  for at in 0..keys.size {
    is_below = keys[at] < pivot
    keys.swap(at, below)
    below += Int(is_below)
  }

  parallel.parts(
    edit keys,
    [0, below, keys.size],
    (_, edit part) => sort_keys(edit part, splits - 1),
  )
}

pub simd fn sorted_patterns(patterns: [Pattern]) -> List<Pattern> {
  var mentioned: u64 = 1
  for pattern in patterns { mentioned |= pattern.fixed }

  // Each key ends with its pattern's position, in place of the last bits of its order.
  position_mask = (u64(1) << u64(patterns.size).bit_width()) - 1
  width = mentioned.bit_width()
  var keys = List.filled_by(
    patterns.size,
    at => (leading_bits(patterns[at], width) & ~position_mask) | u64(at),
  )
  sort_keys(edit keys, splits: 2)
  var sorted = keys.map(key => patterns[Int(key & position_mask)])

  // The bits that didn't fit may be all that tells some neighbors apart.
  var start: Size = 0
  for end in 1..=keys.size {
    if end < keys.size and (keys[end] ^ keys[start]) <= position_mask { continue }

    if end - start > 1 { sorted[start..end].sort_by(pattern => pattern.order()) }
    start = end
  }

  sorted
}

test "sorts as comparing the orders does" (masks: List<(u64, u64)>, shift: u8) {
  // Some patterns differ only in their last bits.
  patterns = masks.flat_map(((fixed, present)) => {
    narrow = fixed >> (Int(shift) % 64)
    [Pattern.of(present, narrow), Pattern.of(~present, narrow ^ 3), Pattern.of(present ^ 1, narrow)]
  })

  expect sorted_patterns(patterns) == patterns.sorted_by(pattern => pattern.order())
}

test "sorts enough patterns to share between threads" {
  patterns = List.filled_by(min_for_threads + 9, at => Pattern.of(u64(at), u64(at * 7919 % 4096)))
  expect sorted_patterns(patterns) == patterns.sorted_by(pattern => pattern.order())
}
