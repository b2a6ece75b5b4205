import ./study { Town, Towns }

type Row = u8 where it < 16

const usual = Settings { allow_unobserved: false, list_merged: false, search_steps: 100_000 }

fn study_of(rows: [(Row, Bool)]) -> Study {
  var towns = Towns()
  for at, (conditions, worked) in rows { towns.add("t{at}", Town { conditions, worked }) }
  Study { conditions: ["a", "b", "c", "d"], outcome: "worked", towns }
}

test "the combinations cover just the rows where every town succeeded" (rows: List<(Row, Bool)>) {
  combinations = analyze(study_of(rows), usual).cover.patterns
  for row in 0..16 {
    expect combinations.any(each => each.covers(u64(row)))
      == (rows.has((u8(row), true)) and not rows.has((u8(row), false)))
  }
}

test "permission never changes how an observed row is treated" (rows: List<(Row, Bool)>) {
  combinations =
    analyze(study_of(rows), Settings { ..usual, allow_unobserved: true }).cover.patterns
  for (row, _) in rows {
    expect combinations.any(each => each.covers(row)) == not rows.has((row, false))
  }

  expect combinations.size <= analyze(study_of(rows), usual).cover.patterns.size
}

test "keeping every merged pattern doesn't change the choice" (
  rows: List<(Row, Bool)>,
  allow_unobserved: Bool,
) {
  settings = Settings { ..usual, allow_unobserved }
  expect analyze(study_of(rows), settings).cover
    == analyze(study_of(rows), Settings { ..settings, list_merged: true }).cover
}

test "the order of the towns doesn't matter" (rows: List<(Row, Bool)>, allow_unobserved: Bool) {
  settings = Settings { ..usual, allow_unobserved }
  expect analyze(study_of(rows), settings).cover
    == analyze(study_of(rows.reversed()), settings).cover
}

fn findings_with(combinations: [Pattern]) -> Findings {
  grouped = group_towns(4, study_of([(1, true), (3, false), (5, true), (5, false)]).towns.all)
  chosen = Cover { patterns: copy combinations, is_smallest: true }
  Findings.new(grouped, Merged.of([], list_all: false), chosen)
}

test "the check rejects a covered failure, a covered contradiction and a missed success" {
  expect findings_with([Pattern.of(1, 0b111)]).covers_just_the_successes()
  expect not findings_with([Pattern.of(1, 0b101)]).covers_just_the_successes()
  expect not findings_with([Pattern.of(1, 0b011)]).covers_just_the_successes()
  expect not findings_with([]).covers_just_the_successes()
}

test "the check finds a combination that covers an unobserved row" (fixed: Row, present: Row) {
  combination = Pattern.of(present, fixed)
  rows = List.filled_by(16, row => u64(row)).filter(row => combination.covers(row))
  expect findings_with([Pattern.of(1, 0b1101), combination]).is_all_observed()
    == rows.all(row => row is 1 | 3 | 5)
}

test "one town doesn't observe all of 2^64 rows" {
  grouped = group_towns(64, study_of([(5, true)]).towns.all)
  everything = Cover { patterns: [Pattern { fixed: 0, present: 0 }], is_smallest: true }
  expect not Findings.new(grouped, Merged.of([], list_all: false), everything).is_all_observed()
}
