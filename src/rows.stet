// A set of condition masks, which can quickly say which of them a pattern covers.
import ./compare { find_covered }
import ./pattern { ConditionCount, Pattern, all_conditions }

// Multiplying by this spreads masks evenly over the top bits of a word.
pub const golden_ratio: u64 = 0x9e37_79b9_7f4a_7c15

// Looking up one row takes about as long as comparing a pattern with this many.
const comparisons_per_lookup = 16

type Shift = Int where 0 <= it < 64

pub type Rows {
  pub readonly condition_count: ConditionCount,

  // These are in the order that they were added, and a row's position is its index here.
  pub readonly masks: List<u64> = [],

  // A hash table, in which each slot holds one more than a position, or 0 if it's empty.
  slots: List<u32>,
  multiplier: u64,
  shift: Shift,

  // The slot that holds each position.
  places: ProofOnly<List<Size>> = proof_only([]),
}
  claim every row in @masks { row <= all_conditions(@condition_count) }
  claim @masks.all_distinct(row => row)

  // Each row has one slot, and no slot is empty on the way there from its home.
  claim @places.size == @masks.size
  claim every at, place in @places { place < @slots.size and @slots[place] == at + 1 }
  claim every slot, held in @slots {
    held == 0 or (held <= @places.size and @places[held - 1] == slot)
  }
  claim every at, place in @places {
    every slot, held in @slots {
      if is_between(home_of(@masks[at], @multiplier, @shift), slot, place) { held != 0 }
    }
  }

// Returns the slot where the search for a row starts.
inline fn home_of(row: u64, multiplier: u64, shift: Shift) -> u64 { (row *% multiplier) >> shift }

// True if a search from `start` passes the slot before it gets to `end`. It may wrap around.
spec fn is_between(start: Int, slot: Int, end: Int) -> Bool {
  if start <= end { start <= slot < end } else { start <= slot or slot < end }
}

// Returns an empty set, with room for `capacity` rows.
pub fn Rows.new(condition_count: ConditionCount, capacity: Size) -> Rows {
  claim result.condition_count == condition_count and result.masks.is_empty()

  hashed_bits = u64(2 * capacity + 1).bit_width()

  // If there's room to give each possible row a slot of its own, a row is its own hash.
  is_direct = condition_count <= hashed_bits + 1
  bits = if is_direct { condition_count } else { hashed_bits }
  Rows {
    condition_count,
    slots: List.filled(1 << bits, u32(0)),
    multiplier: if is_direct { u64(1) << (64 - bits) } else { golden_ratio },
    shift: 64 - bits,
  }
}

pub fn Rows.of(condition_count: ConditionCount, masks: [u64]) -> Rows {
  var rows = Rows.new(condition_count, masks.size)
  for mask in masks { _ = rows.add(mask) }
  rows
}

// Returns the slot that has the row, or else the empty one where it belongs.
inline fn Rows.slot_of(self, row: u64) -> Size {
  spec home = home_of(row, @multiplier, @shift)
  claim result < @slots.size
  claim if @slots[result] == 0 { not @masks.has(row) } else { @masks[@slots[result] - 1] == row }
  claim every slot, held in @slots {
    if is_between(home, slot, result) { held != 0 }
  }

  var slot = Int(home_of(row, @multiplier, @shift))
  while @slots[slot] != 0 and @masks[@slots[slot] - 1] != row {
    invariant every passed, held in @slots {
      if is_between(home, passed, slot) { held != 0 and @masks[held - 1] != row }
    }

    slot = (slot + 1) % @slots.size
  }

  slot
}

pub fn Rows.position_of(self, row: u64) -> u32? {
  claim if result is some(at) {
    at < @masks.size and @masks[at] == row
  } else {
    not @masks.has(row)
  }

  held = @slots[@slot_of(row)]
  if held == 0 { none } else { held - 1 }
}

// Adds the row if it's new, and returns its position.
pub inline fn Rows.add(edit self, row: u64) -> u32 {
  require row <= all_conditions(@condition_count)
  claim @condition_count == old @condition_count
  claim @masks == if (old @masks).has(row) { old @masks } else { old @masks + [row] }
  claim result < @masks.size and @masks[result] == row

  slot = @slot_of(row)
  if @slots[slot] == 0 {
    @masks.push(row)
    @slots[slot] = u32(@masks.size)
    @places = proof_only(@places + [slot])
  }

  @slots[slot] - 1
}

// Adds to `positions` the position of each row that the pattern covers, in no particular order.
pub fn Rows.add_covered(self, pattern: Pattern, edit positions: List<u32>) {
  claim (old positions).is_prefix_of(positions)
  claim pattern.covers_just(@masks, positions[old positions.size..])

  free = all_conditions(@condition_count) & ~pattern.fixed
  if free.count_ones() >= u64(@masks.size / comparisons_per_lookup).bit_width() {
    return find_covered(pattern, @masks, edit positions)
  }

  // This counts through every way to answer the free conditions.
  spec before = positions
  spec var added: [u32] = []
  var answers: u64 = 0
  loop {
    invariant (answers & ~free) == 0 and positions == before + added
    invariant every at in added {
      at < @masks.size and pattern.covers(@masks[at]) and (@masks[at] & free) < answers
    }

    invariant every at, row in @masks {
      if pattern.covers(row) and (row & free) < answers {
        any position in added { position == at }
      }
    }

    proof counts_through(pattern, @condition_count, answers)
    found = @slots[@slot_of(pattern.present | answers)]
    if found != 0 {
      positions.push(found - 1)
      spec added = added + [u32(found - 1)]
    }

    answers = (answers -% free) & free
    if answers == 0 { return }
  }
}

// Each row that the pattern covers has its own answers, and the count skips none of them.
proof fn counts_through(pattern: Pattern, count: ConditionCount, answers: u64) {
  spec free = all_conditions(count) & ~pattern.fixed
  spec next = (answers -% free) & free

  require (answers & ~free) == 0

  claim (next & ~free) == 0 and (next == 0 or next > answers)
  claim pattern.covers(pattern.present | answers)
    and ((pattern.present | answers) & free) == answers
  claim every row: u64 {
    if row <= all_conditions(count) and pattern.covers(row) and (row & free) == answers {
      row == (pattern.present | answers)
    }
  }

  claim every row: u64 {
    if (row & free) > answers { answers < next <= (row & free) }
  }
}

pub fn Rows.covered(self, pattern: Pattern) -> List<u32> {
  claim pattern.covers_just(@masks, result)

  var positions = List<u32>()
  @add_covered(pattern, edit positions)
  positions
}
