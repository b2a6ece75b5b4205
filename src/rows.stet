// A set of condition masks, which can quickly say which of them a pattern covers.
import ./compare { find_covered }
import ./pattern { Pattern, all_conditions }
import ./study { ConditionCount }

// Multiplying by this spreads masks evenly over the top bits of a word.
pub const golden_ratio: u64 = 0x9e37_79b9_7f4a_7c15

// Looking up one row takes about as long as comparing a pattern with this many.
const comparisons_per_lookup = 16

pub type Rows {
  pub readonly condition_count: ConditionCount,

  // These are in the order that they were added, and a row's position is its index here.
  pub readonly masks: List<u64> = [],

  // A hash table, in which each slot holds one more than a position, or 0 if it's empty.
  slots: List<u32>,
  multiplier: u64,
  shift: Int where 0 <= it < 64,
}

// Returns an empty set, with room for `capacity` rows.
pub fn Rows.new(condition_count: ConditionCount, capacity: Size) -> Rows {
  hashed_bits = u64(2 * capacity + 1).bit_width()

  // If there's room to give each possible row a slot of its own, a row is its own hash.
  is_direct = condition_count <= hashed_bits + 1
  bits = if is_direct { condition_count } else { hashed_bits }
  Rows {
    condition_count,
    slots: List.filled(1 << bits, u32(0)),
    multiplier: if is_direct { u64(1) << (64 - bits) } else { golden_ratio },
    shift: 64 - bits,
  }
}

pub fn Rows.of(condition_count: ConditionCount, masks: [u64]) -> Rows {
  var rows = Rows.new(condition_count, masks.size)
  for mask in masks { _ = rows.add(mask) }
  rows
}

// Returns the slot that has the row, or else the empty one where it belongs.
inline fn Rows.slot_of(self, row: u64) -> Size {
  var slot = Int((row *% @multiplier) >> @shift)
  while @slots[slot] != 0 and @masks[@slots[slot] - 1] != row { slot = (slot + 1) % @slots.size }
  slot
}

// Adds the row if it's new, and returns its position.
pub inline fn Rows.add(edit self, row: u64) -> u32 {
  require row <= all_conditions(@condition_count)

  slot = @slot_of(row)
  if @slots[slot] == 0 {
    @masks.push(row)
    @slots[slot] = u32(@masks.size)
  }

  @slots[slot] - 1
}

// Adds to `positions` the position of each row that the pattern covers, in no particular order.
pub fn Rows.add_covered(self, pattern: Pattern, edit positions: List<u32>) {
  free = all_conditions(@condition_count) & ~pattern.fixed
  if free.count_ones() >= u64(@masks.size / comparisons_per_lookup).bit_width() {
    return find_covered(pattern, @masks, edit positions)
  }

  // This counts through every way to answer the free conditions.
  var answers: u64 = 0
  loop {
    found = @slots[@slot_of(pattern.present | answers)]
    if found != 0 { positions.push(found - 1) }
    answers = (answers -% free) & free
    if answers == 0 { return }
  }
}

pub fn Rows.covered(self, pattern: Pattern) -> List<u32> {
  var positions = List<u32>()
  @add_covered(pattern, edit positions)
  positions
}
