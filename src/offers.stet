// Says which candidates cover each success, and updates their gains as it's covered. A candidate's
// id is its position in the list of patterns.
import masks
import parallel
import cpu/simd512
import ./pattern { Pattern }
import ./rows { Rows }

// With up to this many successes, a bit for each is smaller than a list, and a count fits a byte.
const max_successes_for_bits = 255

// A tile has a bit for each of this many candidates. Lists of gains are padded to whole tiles.
const tile_size = 512

// Lists are made in this many parts, for the cores to share.
const list_parts = 8

pub type Change = i32 where -1 <= it <= 1

type Tile = [u64; 8]

pub type Offers =
  // For each run of `tile_size` candidates, there's a tile for each success.
  | bits(success_count: Size, tiles: List<Tile>)
  // A success's candidates are those from its start in `ids` up to the next one's.
  | lists(starts: List<Size>, ids: List<u32>)

// Sets each success's tile to say which of these patterns cover it.
simd fn fill_tiles(patterns: [Pattern], successes: Rows, edit tiles: [Tile]) {
  simd512.enable()

  // For each condition and each answer to it, these are the patterns that rule that answer out.
  var ruling_out = [[[u64(0); 8]; 2]; 64], used = [u64(0); 8]
  for at, pattern in patterns {
    bit = u64(1) << (at % 64)
    used[at / 64] |= bit
    var fixed = pattern.fixed
    while fixed != 0 {
      condition = masks.first_set_bit(fixed)
      fixed = masks.clear_first_set_bit(fixed)
      ruling_out[condition][Int((~pattern.present >> condition) & 1)][at / 64] |= bit
    }
  }

  // Then the same for each way to answer four conditions, so that a success takes fewer lookups.
  tiles.fill(used)
  for first in 0..Int(successes.condition_count) by 4 {
    var allowing = [[u64.max_value(); 8]; 16]
    for answers in 0..16 {
      for offset in 0..4 {
        for k in 0..8 {
          allowing[answers][k] &= ~ruling_out[first + offset][(answers >> offset) & 1][k]
        }
      }
    }

    for at, edit tile in tiles {
      answers = Int((successes.masks[at] >> first) & 15)
      for k in 0..8 { tile[k] &= allowing[answers][k] }
    }
  }
}

fn as_bits(patterns: [Pattern], successes: Rows, edit sizes: [i32]) -> Offers {
  success_count = successes.masks.size
  var tiles = List.filled(patterns.size.ceil_div(tile_size) * success_count, [u64(0); 8])
  tiles.parallel_chunks(success_count, (start, edit part) => {
    fill_tiles(patterns.chunk_up_to(start / success_count, tile_size), successes, edit part)
  })

  offers = Offers.bits(success_count, tiles)
  _ = offers.adjust(
    List.filled_by(success_count, at => u32(at)),
    1,
    List.filled(sizes.size, i32(0)),
    edit sizes,
  )
  offers
}

fn as_lists(patterns: [Pattern], successes: Rows, edit sizes: [i32]) -> Offers {
  // Each part of the candidates lists its successes, and counts how many times it has each.
  bounds = List.filled_by(list_parts + 1, at => patterns.size * at / list_parts)
  parts = parallel.map_parts(edit sizes, bounds, (part, edit own_sizes) => {
    var covered = List<u32>(), counts = List.filled(successes.masks.size, u32(0))
    for at, edit size in own_sizes {
      before = covered.size
      successes.add_covered(patterns[bounds[part] + at], edit covered)
      size = i32(covered.size - before)
    }

    for success in covered { counts[success] += 1 }
    (covered, counts)
  })

  // Each start is moved down from the end of its success's list, as that's filled from the back.
  var starts = List<Size>.filled(successes.masks.size + 1, 0)
  for (_, counts) in parts {
    for success, count in counts { starts[success] += count }
  }

  for at in 1..starts.size { starts[at] += starts[at - 1] }

  var ids = List.filled(starts[starts.size - 1], u32(0))
  for part, (covered, _) in reverse parts {
    var end = covered.size
    for id in reverse bounds[part]..bounds[part + 1] {
      for success in covered[end - sizes[id]..end] {
        starts[success] -= 1
        ids[starts[success]] = u32(id)
      }

      end -= sizes[id]
    }
  }

  :lists(starts, ids)
}

// Also sets `sizes`, which starts as zeros, to how many successes each candidate covers.
pub fn Offers.new(patterns: [Pattern], successes: Rows, edit sizes: [i32]) -> Offers {
  if 1 <= successes.masks.size <= max_successes_for_bits {
    as_bits(patterns, successes, edit sizes)
  } else {
    as_lists(patterns, successes, edit sizes)
  }
}

// Returns the size for a list that has a number for each candidate.
pub fn padded(candidate_count: Size) -> Size { candidate_count.round_up(tile_size) }

// Visits the candidates that cover the success, in order.
pub inline fn Offers.for_each(self, success: Size, visit: fn(u32)) {
  match self {
    :lists(starts, ids) => for id in ids[starts[success]..starts[success + 1]] { visit(id) }
    :bits(success_count, tiles) => for run in 0..tiles.size / success_count {
      for at, word in tiles[run * success_count + success] {
        var rest = word
        while rest != 0 {
          visit(u32(run * tile_size + at * 64 + masks.first_set_bit(rest)))
          rest = masks.clear_first_set_bit(rest)
        }
      }
    }
  }
}

// Returns how many candidates cover each success.
pub simd fn Offers.counts(self) -> List<u32> {
  simd512.enable()
  match self {
    :lists(starts, _) => List.filled_by(starts.size - 1, at => u32(starts[at + 1] - starts[at]))
    :bits(success_count, tiles) => {
      var counts = List.filled(success_count, u32(0))
      for run in tiles.chunks(success_count) {
        for success, tile in run { counts[success] += u32(tile.sum(word => word.count_ones())) }
      }

      counts
    }
  }
}

// Runs of tiles are shared among cores in parts of this many.
const runs_per_part = 64

// `tiles` has the runs that `sizes` and `gains` are for.
simd fn adjust_by_tiles(
  tiles: [Tile],
  success_count: Size,
  successes: [u32],
  change: Change,
  sizes: [i32],
  edit gains: [i32],
) -> Int {
  simd512.enable()
  var spent = 0
  for run in 0..gains.size / tile_size {
    var counts = [[u8(0); 64]; 8], run_spent: i32 = 0
    for success in successes {
      tiles.prefetch((run + 4) * success_count + success)
      tile = tiles[run * success_count + success]
      for at in 0..8 {
        word = tile[at]
        for k in 0..64 {
          counts[at][k] = if ((word >> k) & 1) == 1 { counts[at][k] + 1 } else { counts[at][k] }
        }
      }
    }

    edit run_gains = gains.chunk(run, tile_size)
    run_sizes = sizes.chunk(run, tile_size)
    for at in 0..8 {
      for k in 0..64 {
        before = run_gains[at * 64 + k]
        after = before + change * i32(counts[at][k])
        run_gains[at * 64 + k] = after
        run_spent = run_spent
          + if (after == 0) & (before != 0) { run_sizes[at * 64 + k] } else { 0 }
      }
    }

    spent += run_spent
  }

  spent
}

// Adds `change` to a candidate's gain for each of these successes that it covers. Returns the total
// of the sizes of those whose gain falls to 0.
pub fn Offers.adjust(
  self,
  successes: [u32],
  change: Change,
  sizes: [i32],
  edit gains: [i32],
) -> Int {
  match self {
    :lists(starts, ids) => {
      for success in successes { ids.prefetch(starts[success]) }

      var spent = 0
      for success in successes {
        for id in ids[starts[success]..starts[success + 1]] {
          gains[id] += change
          if gains[id] == 0 { spent += sizes[id] }
        }
      }

      spent
    }
    :bits(success_count, tiles) => {
      part_size = runs_per_part * tile_size
      bounds =
        List.filled_by(gains.size.ceil_div(part_size) + 1, at => min(at * part_size, gains.size))
      parallel
        .map_parts(edit gains, bounds, (at, edit part) => {
          own_tiles = tiles[at * runs_per_part * success_count..]
          adjust_by_tiles(
            own_tiles,
            success_count,
            successes,
            change,
            sizes[bounds[at]..],
            edit part,
          )
        })
        .sum()
    }
  }
}
