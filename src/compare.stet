// The vector loops, which compare one pattern with many condition masks at a time.
import masks
import ./pattern { Pattern }

// Returns each condition that is the only difference between the pattern and one of the others.
pub simd fn sole_differences(pattern: Pattern, others: [u64]) -> u64 {
  var found: u64 = 0
  for other in others {
    differences = (other & pattern.fixed) ^ pattern.present

    // Clearing the lowest bit leaves nothing if there was at most one.
    found |= if (differences & (differences -% 1)) == 0 { differences } else { 0 }
  }

  found
}

// Of the rows that the pattern covers, finds the one that differs from `target` in the fewest of
// the `open` conditions, and returns those differences. Returns none if it covers no row.
pub simd fn fewest_differences(pattern: Pattern, target: u64, open: u64, rows: [u64]) -> u64? {
  // A rank has the number of differences above the row's position, so one minimum finds both.
  position_bits = 56
  unranked = Int.max_value()
  var best = unranked
  for position, row in rows {
    rank = (((row ^ target) & open).count_ones() << position_bits) | position
    best = min(best, if pattern.covers(row) { rank } else { unranked })
  }

  if best == unranked { return none }

  (rows[best & ((1 << position_bits) - 1)] ^ target) & open
}

// Replaces `positions` with the position of each row that the pattern covers, in order.
pub simd fn find_covered(pattern: Pattern, rows: [u64], edit positions: List<u32>) {
  positions.clear()
  var at: Size = 0
  while at + 16 <= rows.size {
    var hits = u64(masks.bitmask_x16(lane => pattern.covers(rows[at + lane])))
    while hits != 0 {
      positions.push(u32(at + masks.first_set_bit(hits)))
      hits = masks.clear_first_set_bit(hits)
    }

    at += 16
  }

  for position in at..rows.size {
    if pattern.covers(rows[position]) { positions.push(u32(position)) }
  }
}

test "finds the covered row with the fewest open differences" {
  rows: List<u64> = [0b0_0111, 0b1_0001, 0b0_1110, 0b0_0011]
  expect fewest_differences(Pattern.of(0, 0b1_0000), 0, 0b0111, rows) == 0b0110
  expect fewest_differences(Pattern.of(0, 0b1_0010), 0, 0b0101, rows) is none
  expect fewest_differences(Pattern.of(0, 0), 0, u64.max_value(), [u64.max_value()])
    == u64.max_value()
}

test "finds the covered rows, in whole blocks and after them" {
  rows = List.filled_by(each(0, 5, 16, 50), row => u64(row))
  var positions: List<u32> = [99]
  find_covered(Pattern.of(0b001, 0b101), rows, edit positions)
  expect positions == rows.filter(row => row % 8 is 1 | 3).map(row => u32(row))
}

test "finds a sole difference in any condition and any lane" {
  size = each(1, 3, 4, 9, 37)
  for bit in 0..64 {
    var others = List.filled(size, u64(0b11))
    others[bit % size] = u64(1) << bit
    expect sole_differences(Pattern.of(0, u64.max_value()), others) == u64(1) << bit
  }
}

test "only the fixed conditions can differ" {
  expect sole_differences(Pattern.of(0b001, 0b011), [0b111, 0b101, 0b110]) == 0b010
}
