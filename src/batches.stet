// Finishes what `around` starts, once each list of nearby rows is short enough to be a 32-bit set.
// A vector then tests all the conditions at once. Patterns are taken in batches, a step at a time,
// because a mispredicted branch for each one would cost more than its comparisons do.
part proofs/row_sets

import masks
import cpu/simd512
import ./around { Nearby }
import ./goal { keeps_out }
import ./merged { Collector, Found }
import ./pattern { all_conditions, is_single }

pub const max_rows = 32

const batch_size = 128

// The next choices come from one of this many failures, or one of this many earlier successes.
// Looking at more would save patterns, but not time.
const failures_considered = 8
const earlier_considered = 4

// A pattern that still covers a failure. `choices` are the conditions that it has yet to try
// keeping. The sets are those of `Nearby`, and its blockers start at `blockers_at` in its level's
// list.
data Partial {
  kept: u64 = 0,
  open: u64 = 0,
  choices: u64 = 0,
  failures: u32 = 0,
  earlier: u32 = 0,
  later: u32 = 0,
  blockers_at: u32 = 0,
}

// Keeping any one of `last` too would finish a pattern.
data Finish { kept: u64 = 0, last: u64 = 0, earlier: u32 = 0, later: u32 = 0 }

// A batch of patterns that all keep the same number of conditions.
data Level { partials: List<Partial>, blockers: List<u32> }

// The rows that the sets refer to. In a list of `columns`, lane k is the set of rows that agree
// with the success on condition k.
data Tables<lanes> {
  // The last of each stands for no row.
  failures: [u64; max_rows + 1],
  earlier: [u64; max_rows + 1],

  earlier_columns: [u32; lanes],
  later_columns: [u32; lanes],

  // There's one for each list of blockers at the start, and then one for the failures, which all
  // the later blockers come from.
  columns: List<[u32; lanes]>,
}

// Scratch space, which is kept from one call to the next. `levels` is indexed by length.
pub type Batches<lanes> {
  tables: Tables<lanes>,
  levels: List<Level>,
  finishes: List<Finish>,
  patterns: List<Found> = [],
}

pub fn Batches.new<lanes>() -> Batches<lanes> {
  no_rows = [u64.max_value(); max_rows + 1]
  Batches {
    tables: Tables {
      failures: no_rows,
      earlier: no_rows,
      earlier_columns: [u32(0); lanes],
      later_columns: [u32(0); lanes],
      columns: [],
    },
    levels: [],
    finishes: List.filled(batch_size, Finish {}),
  }
}

// Returns a bit for each lane whose set is empty. Sixteen lanes at a time is what vectorizes best.
inline fn empty_lanes<lanes>(set_in: fn(Int) -> u32) -> u64 {
  claim every k in 0..64 { has_bit(result, k) == (k < lanes and set_in(k) == 0) }

  var found: u64 = 0
  for part in 0..lanes / 16 {
    invariant every k in 0..64 { has_bit(found, k) == (k < 16 * part and set_in(k) == 0) }

    sixteen = masks.bitmask_x16(k => set_in(16 * part + k) == 0)
    proof places_sixteen(found, sixteen, part)
    found |= u64(sixteen) << (16 * part)
  }

  found
}

inline fn columns_of<lanes>(rows: [u64]) -> [u32; lanes] {
  proved require rows.size <= max_rows
  claim are_columns_of(result, rows)

  var columns = [u32(0); lanes], bit: u32 = 1
  proof no_rows_agree(rows[..0])
  for at, row in rows {
    invariant (at == max_rows or bit == u32(1) <<% at) and are_columns_of(columns, rows[..at])

    for k in 0..lanes {
      invariant every done in 0..k { columns[done] == agreeing(rows[..at + 1], only(done)) }
      invariant every later in k..lanes { columns[later] == agreeing(rows[..at], only(later)) }

      proof one_more_row(rows, at, k)
      columns[k] |= if ((row >> k) & 1) == 0 { bit } else { 0 }
    }

    bit = bit <<% 1
  }

  columns
}

inline fn set_of_all(rows: [u64]) -> u32 {
  proved require rows.size <= max_rows
  claim result == agreeing(rows, 0)

  all = u32((u64(1) << rows.size) - 1)
  prove every at in 0..32 { has_bit32(all, at) == (at < rows.size) } by bits
  proof same_members(all, agreeing(rows, 0))
  all
}

// Makes a batch of children, by having the parents from `next` on keep each of their choices in
// turn. Returns how many children are still open, and how many finishes there are.
simd fn keep_choices<lanes>(
  tables: Tables<lanes>,
  length: Size,
  count: Size,
  edit parents: Level,
  edit next: Size,
  edit children: Level,
  edit finishes: [Finish],
) -> (Size, Size) {
  simd512.enable()
  last_list = tables.columns.size - 1
  failure_columns = tables.columns[last_list]
  var at = next, child_count: Size = 0, finish_count: Size = 0
  while at < count and max(child_count, finish_count) < batch_size {
    edit parent = parents.partials[at]
    condition = masks.first_set_bit(parent.choices)
    bit = u64(1) << condition
    parent.choices ^= bit
    parent.open ^= bit
    at += Int(parent.choices == 0)

    // A lane of `fewest` is 0 if keeping that condition would leave a kept one with no blocker.
    failures = parent.failures & failure_columns[condition]
    newly_blocked = parent.failures ^ failures
    var fewest = [u32(0); lanes]
    for k in 0..lanes {
      fewest[k] = min(newly_blocked & failure_columns[k], failures & ~failure_columns[k])
    }

    blockers_at = child_count * (length + 1)
    edit blockers = children.blockers[blockers_at..blockers_at + length + 1]
    blockers[length] = newly_blocked
    for list, before in parents.blockers[parent.blockers_at..parent.blockers_at + length] {
      columns = tables.columns[min(list, last_list)]
      after = before & columns[condition]
      blockers[list] = after
      for k in 0..lanes { fewest[k] = min(fewest[k], after & columns[k]) }
    }

    useful = parent.open & ~empty_lanes<lanes>(k => fewest[k])
    last = useful & empty_lanes<lanes>(k => failures & failure_columns[k])
    kept = parent.kept | bit
    earlier = parent.earlier & tables.earlier_columns[condition]
    later = parent.later & tables.later_columns[condition]
    own = last & empty_lanes<lanes>(k => earlier & tables.earlier_columns[k])

    // Both are always stored, and then overwritten if they aren't wanted.
    finishes[finish_count] = Finish { kept, last: own, earlier, later }
    finish_count += Int(own != 0)
    children.partials[child_count] = Partial {
      kept,
      open: useful ^ last,
      failures,
      earlier,
      later,
      blockers_at: u32(blockers_at),
    }

    child_count += Int(useful != last)
  }

  next = at
  (child_count, finish_count)
}

inline fn fewest_among(
  rows: [u64; max_rows + 1],
  set: u32,
  considered: Int,
  open: u64,
  so_far: u64,
) -> u64 {
  var rest = set, fewest = so_far
  for _ in 0..considered {
    choices = rows[rest.trailing_zeros()] & open
    rest &= rest -% 1
    fewest = if choices.count_ones() < fewest.count_ones() { choices } else { fewest }
  }

  fewest
}

// Gives each pattern its choices, and moves those that have some to the front. Returns their
// number.
simd fn find_choices<lanes>(tables: Tables<lanes>, edit partials: [Partial]) -> Size {
  var count: Size = 0
  for at in 0..partials.size {
    partial = partials[at]
    open = partial.open
    for_failure = fewest_among(tables.failures, partial.failures, failures_considered, open, open)
    choices = fewest_among(tables.earlier, partial.earlier, earlier_considered, open, for_failure)
    partials[count] = Partial { ..partial, choices }
    count += Int(choices != 0)
  }

  count
}

// Sets `patterns` to the finished ones, and returns their number.
simd fn spell_out<lanes>(
  later_columns: [u32; lanes],
  edit finishes: [Finish],
  edit patterns: List<Found>,
) -> Size {
  simd512.enable()
  count = finishes.sum(finish => finish.last.count_ones())
  patterns.grow_to(count, Found {})
  var at: Size = 0
  for edit pattern in patterns[..count] {
    edit finish = finishes[at]
    condition = masks.first_set_bit(finish.last)
    finish.last = masks.clear_first_set_bit(finish.last)
    at += Int(finish.last == 0)

    later = finish.later & later_columns[condition]
    pattern.fixed = finish.kept | (u64(1) << condition)
    pattern.spread = all_conditions(lanes) ^ empty_lanes<lanes>(k => later & ~later_columns[k])
  }

  count
}

fn Batches.make_level<lanes>(edit self, length: Size) {
  while @levels.size <= length {
    blockers = List.filled(batch_size * @levels.size, u32(0))
    @levels.push(Level { partials: List.filled(batch_size, Partial {}), blockers })
  }
}

// Finishes the first `count` patterns in the level for this length.
fn Batches.finish_level<lanes>(edit self, length: Size, count: Size, edit found: Collector) {
  claim found.follows(old found)

  @make_level(length + 1)
  var next: Size = 0
  while next < count {
    (child_count, finish_count) = keep_choices(
      @tables,
      length,
      count,
      edit @levels[length],
      edit next,
      edit @levels[length + 1],
      edit @finishes,
    )
    finished = spell_out(@tables.later_columns, edit @finishes[..finish_count], edit @patterns)
    found.add(edit @patterns[..finished])
    unfinished = find_choices(@tables, edit @levels[length + 1].partials[..child_count])
    if unfinished > 0 { @finish_level(length + 1, unfinished, edit found) }
  }
}

// Finds the patterns that keep `kept`, one of the choices, and perhaps more of the open conditions.
pub simd fn Batches.merge<lanes>(
  edit self,
  kept: u64,
  open: u64,
  choices: u64,
  nearby: Nearby,
  edit found: Collector,
) {
  require choices != 0
  proved require nearby.fits_in_batches()
  claim found.follows(old found)

  simd512.enable()
  @tables.failures[..nearby.failures.size].copy_from(nearby.failures)
  @tables.earlier[..nearby.earlier.size].copy_from(nearby.earlier)
  @tables.earlier_columns = columns_of<lanes>(nearby.earlier)
  @tables.later_columns = columns_of<lanes>(nearby.later)
  @tables.columns.clear()
  for rows in nearby.blockers { @tables.columns.push(columns_of<lanes>(rows)) }
  @tables.columns.push(columns_of<lanes>(nearby.failures))

  length = nearby.blockers.size
  @make_level(length)
  edit level = @levels[length]
  for list, rows in nearby.blockers { level.blockers[list] = set_of_all(rows) }
  level.partials[0] = Partial {
    kept,
    open,
    choices,
    failures: set_of_all(nearby.failures),
    earlier: set_of_all(nearby.earlier),
    later: set_of_all(nearby.later),
  }

  @finish_level(length, 1, edit found)
}
