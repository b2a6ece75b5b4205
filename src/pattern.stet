// A pattern requires some conditions to be present and some to be absent, and ignores the rest.

// A condition mask is one word, with a bit for each condition.
pub const max_conditions = 64

pub type ConditionCount = Int where 1 <= it <= max_conditions

// `fixed` has a bit for each condition that matters, and `present` for each that has to be there.
pub data Pattern { fixed: u64, present: u64 } where (present & ~fixed) == 0

// Returns the pattern that agrees with `conditions` on the fixed ones.
pub fn Pattern.of(conditions: u64, fixed: u64) -> Pattern {
  Pattern { fixed, present: conditions & fixed }
}

// Returns the mask of all of a study's conditions.
pub fn all_conditions(count: ConditionCount) -> u64 {
  claim every i in 0..64 { (((result >> i) & 1) == 1) == (i < count) }

  u64.max_value() >> (64 - count)
}

pub inline fn Pattern.covers(self, conditions: u64) -> Bool {
  claim result == every i in 0..64 {
    if ((@fixed >> i) & 1) == 1 { ((conditions >> i) & 1) == ((@present >> i) & 1) }
  }

  (conditions & @fixed) == @present
}

// True if `positions` has the position of each row that the pattern covers, once, and no others.
pub spec fn Pattern.covers_just(self, rows: [u64], positions: [u32]) -> Bool {
  (every position in positions { position < rows.size and @covers(rows[position]) })
    and (every at, row in rows {
      if @covers(row) {
        any position in positions { position == at }
      }
    })
    and positions.all_distinct(position => position)
}

// Returns the number of conditions that the pattern names.
pub fn Pattern.length(self) -> Int { @fixed.count_ones() }

// Sorts shorter patterns first, and then by the study's earlier conditions.
pub fn Pattern.order(self) -> (Int, u64, u64) { (@length(), @fixed, @present) }

// True if the mask has just one condition.
pub spec fn is_single(mask: u64) -> Bool { mask != 0 and (mask & (mask -% 1)) == 0 }

// True if each condition in `part` is in `whole`.
pub spec fn is_within(part: u64, whole: u64) -> Bool { (part & ~whole) == 0 }

// A mask that's made from two others has a condition if they do.
pub proof fn combines_masks(a: u64, b: u64) {
  claim every condition: u64 {
    if is_single(condition) {
      (((a | b) & condition) != 0) == ((a & condition) != 0 or (b & condition) != 0)
        and (((a & b) & condition) != 0) == ((a & condition) != 0 and (b & condition) != 0)
        and (((a & ~b) & condition) != 0) == ((a & condition) != 0 and (b & condition) == 0)
    }
  } by bits
}

pub proof fn one_fewer(mask: u64, condition: u64) {
  require is_single(condition), (condition & mask) != 0
  claim (mask ^ condition).count_ones() == mask.count_ones() - 1
}

// Returns a mask with only the first of these conditions, or 0 if there are none.
pub inline fn first_condition(mask: u64) -> u64 {
  claim is_within(result, mask) and if mask == 0 { result == 0 } else { is_single(result) }

  mask & (0 -% mask)
}

// Returns a mask for each of these conditions, in order.
pub fn each_condition(mask: u64) -> List<u64> {
  claim result.all_distinct(condition => condition)
  claim every condition: u64 {
    result.has(condition) == (is_single(condition) and (mask & condition) != 0)
  }

  var conditions = List<u64>(), rest = mask
  while rest != 0 {
    invariant is_within(rest, mask) and conditions.all_distinct(condition => condition)
    invariant every condition: u64 {
      conditions.has(condition) == (is_single(condition) and (mask & ~rest & condition) != 0)
    }

    prove every condition: u64 {
      if is_single(condition) {
        ((mask & ~(rest ^ first_condition(rest)) & condition) != 0)
          == ((mask & ~rest & condition) != 0 or condition == first_condition(rest))
      }
    } by bits

    conditions.push(first_condition(rest))
    rest ^= first_condition(rest)
  }

  conditions
}
