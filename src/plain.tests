// The plain version of merging, as a textbook gives it. It shares no code with the real one. A
// pattern is a word with a letter for each condition: 1 for present, 0 for absent, and - for
// either.

pub fn spell(count: Size, fixed: u64, present: u64) -> Text {
  var word = ""
  for i in 0..count {
    word.push(
      if ((fixed >> i) & 1) == 0 { '-' } else if ((present >> i) & 1) == 1 { '1' } else { '0' }
    )
  }

  word
}

pub fn spell_row(count: Size, conditions: u64) -> Text { spell(count, u64.max_value(), conditions) }

fn merge_pair(a: Str, b: Str) -> Text? {
  var difference: Int? = none
  for i in 0..a.size {
    if a[i] == b[i] { continue }
    if difference is not none or a[i] == '-' or b[i] == '-' { return none }
    difference = i
  }

  at = try difference
  "{a[..at]}-{a[at + 1..]}"
}

// Compares every pattern with every other, round after round. The result is sorted.
pub fn merge_all(rows: [Text]) -> List<Text> {
  var round = Set.of(rows), finished = List<Text>()
  while not round.is_empty() {
    var next = Set<Text>()
    for a in round {
      var has_merged = false
      for b in round {
        if merge_pair(a, b) is some(merged) {
          next.add(merged)
          has_merged = true
        }
      }

      if not has_merged { finished.push(a) }
    }

    round = next
  }

  finished.sorted()
}

fn covers(pattern: Str, row: Str) -> Bool {
  for i in 0..row.size {
    if pattern[i] != '-' and pattern[i] != row[i] { return false }
  }

  true
}

// Merges every row that isn't a failure, and leaves out the patterns that no success supports.
pub fn merge_with_unobserved(count: Size, successes: [Text], failures: [Text]) -> List<Text> {
  every_row = List.filled_by(1 << count, row => spell_row(count, u64(row)))
  merge_all(every_row.filter(row => not failures.has(row)))
    .filter(pattern => successes.any(success => covers(pattern, success)))
}
