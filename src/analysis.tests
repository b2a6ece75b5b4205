import ./study { Town }

type Row = u8 where it < 16

const usual = Settings { allow_unobserved: false, list_merged: false, search_steps: 100_000 }

fn study_of(rows: [(Row, Bool)]) -> Study {
  towns =
    List.filled_by(rows.size, i => Town { name: "t{i}", conditions: rows[i].0, worked: rows[i].1 })
  Study { conditions: ["a", "b", "c", "d"], outcome: "worked", towns }
}

test "the combinations cover just the rows where every town succeeded" (rows: List<(Row, Bool)>) {
  combinations = analyze(study_of(rows), usual).cover.patterns
  for row in 0..16 {
    expect is_covered(combinations, u64(row))
      == (rows.has((u8(row), true)) and not rows.has((u8(row), false)))
  }
}

test "permission never changes how an observed row is treated" (rows: List<(Row, Bool)>) {
  combinations =
    analyze(study_of(rows), Settings { ..usual, allow_unobserved: true }).cover.patterns
  for (row, _) in rows {
    expect is_covered(combinations, row) == not rows.has((row, false))
  }

  expect combinations.size <= analyze(study_of(rows), usual).cover.patterns.size
}

test "keeping every merged pattern doesn't change the choice" (
  rows: List<(Row, Bool)>,
  allow_unobserved: Bool,
) {
  settings = Settings { ..usual, allow_unobserved }
  expect analyze(study_of(rows), settings).cover
    == analyze(study_of(rows), Settings { ..settings, list_merged: true }).cover
}

test "the order of the towns doesn't matter" (rows: List<(Row, Bool)>, allow_unobserved: Bool) {
  settings = Settings { ..usual, allow_unobserved }
  expect analyze(study_of(rows), settings).cover
    == analyze(study_of(rows.reversed()), settings).cover
}

test "the check rejects a covered failure, a covered contradiction and a missed success" {
  grouped = group_towns(study_of([(1, true), (3, false), (5, true), (5, false)]).towns)
  expect covers_just_the_successes([Pattern.of(1, 0b111)], grouped)
  expect not covers_just_the_successes([Pattern.of(1, 0b101)], grouped)
  expect not covers_just_the_successes([Pattern.of(1, 0b011)], grouped)
  expect not covers_just_the_successes([], grouped)
}
