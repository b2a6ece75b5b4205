test "the gaps hold each unobserved row of a pattern once, and nothing else" (
  observed_bits: u32,
  fixed: u8,
  present: u8,
) {
  rows = List.filled_by(32, row => u64(row))
  observed = rows.filter(row => ((observed_bits >> Int(row)) & 1) == 1)
  pattern = Pattern.of(present, fixed & 31)
  missing = rows.filter(row => pattern.covers(row) and not observed.has(row))
  found = gaps(5, pattern, observed.filter(row => pattern.covers(row)))
  for row in rows {
    expect found.count(gap => gap.covers(row)) == Int(missing.has(row))
  }

  expect found.sum(gap => row_count(5, gap)) == missing.size
}

test "one town leaves all but one of 2^64 rows unobserved" {
  everything = Pattern { fixed: 0, present: 0 }
  found = gaps(64, everything, [5])
  expect found.size == 64
  expect found.sum(gap => row_count(64, gap)) == u64.max_value()
}
