// The vector loops, which compare one pattern with many condition masks at a time.
import masks
import cpu/simd512
import ./goal { keeps_out }
import ./pattern { Pattern, is_single }

// Returns each condition that is the only difference between the row and one of the others.
pub simd fn sole_differences(row: u64, others: [u64]) -> u64 {
  claim every condition: u64 {
    if is_single(condition) { ((result & condition) != 0) == others.has(row ^ condition) }
  }

  simd512.enable()
  var found: u64 = 0
  for at, other in others {
    invariant every condition: u64 {
      if is_single(condition) {
        ((found & condition) != 0) == others[..at].has(row ^ condition)
      }
    }

    differences = other ^ row
    prove every condition: u64 {
      if is_single(condition) {
        (other == (row ^ condition))
          == ((differences & (differences -% 1)) == 0 and (differences & condition) != 0)
      }
    } by bits

    // Clearing the lowest bit leaves nothing if there was at most one.
    found |= if (differences & (differences -% 1)) == 0 { differences } else { 0 }
  }

  found
}

// Returns the conditions that are in every one of the masks.
pub inline fn shared_differences(differences: [u64]) -> u64 {
  claim every condition: u64 {
    if is_single(condition) {
      ((result & condition) != 0) == keeps_out(differences, condition)
    }
  }

  var common = u64.max_value()
  for mask in differences { common &= mask }

  common
}

// Finds the mask that has the fewest of the `open` conditions, and returns those. Returns `so_far`
// if none has fewer than it does.
pub inline fn fewest_differences(differences: [u64], open: u64, so_far: u64) -> u64 {
  claim result == so_far or any mask in differences { result == (mask & open) }

  var fewest = so_far
  for mask in differences {
    fewest = if (mask & open).count_ones() < fewest.count_ones() { mask & open } else { fewest }
  }

  fewest
}

// Adds to `positions` the position of each row that the pattern covers, in order.
pub simd fn find_covered(pattern: Pattern, rows: [u64], edit positions: List<u32>) {
  claim (old positions).is_prefix_of(positions)
  claim pattern.covers_just(rows, positions[old positions.size..])

  spec before = positions
  spec var found: [u32] = []
  var at: Size = 0
  while at + 16 <= rows.size {
    invariant at <= rows.size and positions == before + found
    invariant pattern.covers_just(rows[..at], found)

    var hits = u64(masks.bitmask_x16(lane => pattern.covers(rows[at + lane])))
    spec var from = 0
    while hits != 0 {
      invariant 0 <= from <= 16 and positions == before + found
      invariant every k in 0..64 {
        has_bit(hits, k) == (from <= k < 16 and pattern.covers(rows[at + k]))
      }

      invariant pattern.covers_just(rows[..at + from], found)

      positions.push(u32(at + masks.first_set_bit(hits)))
      spec found = found + [u32(at + masks.first_set_bit(hits))]
      spec from = masks.first_set_bit(hits) + 1
      hits = masks.clear_first_set_bit(hits)
    }

    at += 16
  }

  for position in at..rows.size {
    invariant positions == before + found and pattern.covers_just(rows[..position], found)

    if pattern.covers(rows[position]) {
      positions.push(u32(position))
      spec found = found + [u32(position)]
    }
  }
}

test "finds the fewest open differences" {
  expect fewest_differences([0b0_0111, 0b1_1110, 0b0_1111], 0b0111, 0b0111) == 0b0110
  expect fewest_differences([0b0_0111], 0b0101, 0b0001) == 0b0001
  expect fewest_differences([u64.max_value()], u64.max_value(), u64.max_value()) == u64.max_value()
}

test "finds the covered rows, in whole blocks and after them" {
  rows = List.filled_by(each(0, 5, 16, 50), row => u64(row))
  var positions: List<u32> = [99]
  find_covered(Pattern.of(0b001, 0b101), rows, edit positions)
  expect positions[0] == 99
  expect positions[1..] == rows.filter(row => row % 8 is 1 | 3).map(row => u32(row))
}

test "finds a sole difference in any condition and any lane" {
  size = each(1, 3, 4, 9, 37)
  for bit in 0..64 {
    var others = List.filled(size, u64(0b11))
    others[bit % size] = u64(1) << bit
    expect sole_differences(0, others) == u64(1) << bit
  }
}
