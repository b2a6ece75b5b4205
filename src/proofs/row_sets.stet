// What the 32-bit sets of rows in `batches` mean.
part of batches

// The set of the rows that agree with the success on all of these conditions.
spec fn agreeing(rows: [u64], conditions: u64) -> u32 {
  opaque

  decreases rows.size
  claim every at in 0..32 {
    has_bit32(result, at) == (at < rows.size and (rows[at] & conditions) == 0)
  }

  last = rows.size - 1
  if last < 0 { return 0 }

  before = agreeing(rows[..last], conditions)
  if last >= 32 { return before }

  proof set_bit_if32(before, last, (rows[last] & conditions) == 0)
  before | (if (rows[last] & conditions) == 0 { u32(1) <<% last } else { 0 })
}

proof fn none_agree(rows: [u64], kept: u64) {
  require rows.size <= max_rows
  claim (agreeing(rows, kept) == 0) == keeps_out(rows, kept)
}

spec fn only(condition: Int) -> u64 {
  if 0 <= condition < 64 { u64(1) << condition } else { 0 }
}

proof fn only_is_single(condition: Int) {
  require 0 <= condition < 64
  claim is_single(only(condition)) and only(condition) == u64(1) << condition
  claim every mask: u64 { ((mask & only(condition)) != 0) == has_bit(mask, condition) }
}

spec fn are_columns_of(columns: [u32], rows: [u64]) -> Bool {
  every k, column in columns { column == agreeing(rows, only(k)) }
}

proof fn one_more_row(rows: [u64], at: Int, k: Int) {
  require 0 <= at < rows.size <= max_rows, 0 <= k < 64
  claim agreeing(rows[..at + 1], only(k))
    == (agreeing(rows[..at], only(k)) | if ((rows[at] >> k) & 1) == 0 { u32(1) <<% at } else { 0 })
}

proof fn common_members(a: u32, b: u32) {
  claim every at in 0..32 {
    has_bit32(a & b, at) == (has_bit32(a, at) and has_bit32(b, at))
  } by bits

  claim every at in 0..32 {
    has_bit32(a & ~b, at) == (has_bit32(a, at) and not has_bit32(b, at))
  } by bits
}

proof fn agreeing_on_both(rows: [u64], a: u64, b: u64) {
  claim agreeing(rows, a | b) == (agreeing(rows, a) & agreeing(rows, b))

  prove every row: u64 {
    ((row & (a | b)) == 0) == ((row & a) == 0 and (row & b) == 0)
  }
}

// The rows that a condition alone keeps out agree on the others, and not on it.
proof fn some_block(rows: [u64], kept: u64, condition: u64) {
  spec blockers = agreeing(rows, kept) & ~agreeing(rows, condition)

  require rows.size <= max_rows, is_single(condition), (kept & condition) == 0

  claim (blockers != 0) == any row in rows { (row & (kept | condition)) == condition }

  common_members(agreeing(rows, kept), agreeing(rows, condition))
  prove every row: u64 {
    ((row & (kept | condition)) == condition) == ((row & kept) == 0 and (row & condition) != 0)
  } by bits
}
