import ./cutoffs { Consistency }
import ./plain
import ./study { Towns }

type Row = u8 where it < 16

const usual = Settings { allow_unobserved: false, list_merged: false, search_steps: 100_000 }

fn study_of(rows: [(Row, Bool)]) -> Study {
  var towns = Towns()
  for at, (conditions, worked) in rows { towns.add("t{at}", Town { conditions, worked }) }
  Study { conditions: ["a", "b", "c", "d"], outcome: "worked", towns }
}

test "the combinations cover just the rows where every town succeeded" (rows: List<(Row, Bool)>) {
  combinations = analyze(study_of(rows), usual).cover.patterns
  for row in 0..16 {
    expect combinations.any(each => each.covers(u64(row)))
      == (rows.has((u8(row), true)) and not rows.has((u8(row), false)))
  }
}

test "permission never changes how an observed row is treated" (rows: List<(Row, Bool)>) {
  combinations =
    analyze(study_of(rows), Settings { ..usual, allow_unobserved: true }).cover.patterns
  for (row, _) in rows {
    expect combinations.any(each => each.covers(row)) == not rows.has((row, false))
  }

  expect combinations.size <= analyze(study_of(rows), usual).cover.patterns.size
}

test "keeping every merged pattern doesn't change the choice" (
  rows: List<(Row, Bool)>,
  allow_unobserved: Bool,
) {
  settings = Settings { ..usual, allow_unobserved }
  expect analyze(study_of(rows), settings).cover
    == analyze(study_of(rows), Settings { ..settings, list_merged: true }).cover
}

test "the order of the towns doesn't matter" (rows: List<(Row, Bool)>, allow_unobserved: Bool) {
  settings = Settings { ..usual, allow_unobserved }
  expect analyze(study_of(rows), settings).cover
    == analyze(study_of(rows.reversed()), settings).cover
}

// Few enough towns that a minimum makes some patterns too rare, and leaves others.
type Few = Int where 1 <= it <= 4

// Each kind of town is repeated, so that patterns come out on both sides of each cut-off.
fn repeated(kinds: [(Row, Bool, Few)]) -> List<(Row, Bool)> {
  kinds.flat_map(((row, worked, count)) => List.filled(count, (row, worked)))
}

test "under any cut-offs, the merged patterns are the textbook's" (
  kinds: List<(Row, Bool, Few)>,
  consistency: Consistency,
  min_towns: Few,
  allow_unobserved: Bool,
) {
  rows = repeated(kinds)
  var successes = List<Text>(), failures = List<Text>()
  for row in Set.of(rows.map(town => town.0)) {
    town_count = rows.count(town => town.0 == row)
    if 100 * rows.count(town => town == (row, true)) / town_count < consistency {
      failures.push(plain.spell_row(4, row))
    } else if town_count >= min_towns {
      successes.push(plain.spell_row(4, row))
    }
  }

  cutoffs = Cutoffs.of(consistency, min_towns)
  settings = Settings { ..usual, allow_unobserved, list_merged: true, cutoffs }
  listed = analyze(study_of(rows), settings).merged.listed else panic("they were asked for")
  expect listed.map(each => plain.spell(4, each.fixed, each.present)).sorted()
    == if allow_unobserved {
      plain.merge_with_unobserved(4, successes, failures)
    } else {
      plain.merge_all(successes)
    }
}

test "every combination worked in enough of its towns, and rare ones need permission" (
  kinds: List<(Row, Bool, Few)>,
  consistency: Consistency,
  min_towns: Few,
  allow_unobserved: Bool,
) {
  rows = repeated(kinds)
  settings = Settings { ..usual, allow_unobserved, cutoffs: Cutoffs.of(consistency, min_towns) }
  for combination in analyze(study_of(rows), settings).cover.patterns {
    covered = rows.filter(town => combination.covers(town.0))
    expect 100 * covered.count(town => town.1) >= consistency * covered.size > 0
    expect allow_unobserved
      or covered.all(town => rows.count(twin => twin.0 == town.0) >= min_towns)
  }
}

test "finds the towns on each side of the answer, and counts each of them once" {
  // Rows 1 and 2 are successes, 3 is too rare and under both combinations, and 0 is a failure.
  towns = study_of(
    repeated([(2, true, 4), (3, true, 2), (0, true, 1), (1, true, 3), (3, false, 1)])
      + [(1, false), (0, false)]
  ).towns.all
  findings = findings_for(towns, Cutoffs.of(60, 4), [Pattern.of(1, 0b01), Pattern.of(2, 0b10)])
  expect findings.evidence(0) == Evidence {
    worked: [4, 5, 7, 8, 9],
    only_here: [7, 8, 9],
    failed: [10, 11],
    too_rare: [4, 5, 10],
  }

  expect findings.evidence(1).failed == [10]
  expect findings.covered_outcomes() == (9, 2)
  expect findings.unexplained() == [6]
}

fn findings_for(towns: [Town], cutoffs: Cutoffs, combinations: [Pattern]) -> Findings {
  grouped = group_towns(4, towns, cutoffs)
  chosen = Cover { patterns: copy combinations, is_smallest: true }
  Findings.new(grouped, Merged.of([], list_all: false), chosen)
}

const four_towns = study_of([(1, true), (3, false), (5, true), (5, false)]).towns.all

fn findings_with(combinations: [Pattern]) -> Findings {
  findings_for(four_towns, Cutoffs {}, combinations)
}

test "the check rejects a covered failure, a covered contradiction and a missed success" {
  allow_unobserved = each(false, true)
  expect findings_with([Pattern.of(1, 0b111)]).follows_the_classes(allow_unobserved)
  expect not findings_with([Pattern.of(1, 0b101)]).follows_the_classes(allow_unobserved)
  expect not findings_with([Pattern.of(1, 0b011)]).follows_the_classes(allow_unobserved)
  expect not findings_with([]).follows_the_classes(allow_unobserved)
}

test "the check rejects a too-rare pattern that's covered without permission" {
  allow_unobserved = each(false, true)
  towns = study_of([(1, true), (1, true), (3, true)]).towns.all
  narrow = findings_for(towns, Cutoffs.of(none, 2), [Pattern.of(1, 0b11)])
  wide = findings_for(towns, Cutoffs.of(none, 2), [Pattern.of(1, 0b01)])
  expect narrow.follows_the_classes(allow_unobserved)
  expect wide.follows_the_classes(allow_unobserved) == allow_unobserved
}

test "the check finds a combination that covers an unobserved row" (fixed: Row, present: Row) {
  combination = Pattern.of(present, fixed)
  rows = List.filled_by(16, row => u64(row)).filter(row => combination.covers(row))
  expect findings_with([Pattern.of(1, 0b1101), combination]).is_all_observed()
    == rows.all(row => row is 1 | 3 | 5)
}

test "one town doesn't observe all of 2^64 rows" {
  grouped = group_towns(64, study_of([(5, true)]).towns.all, Cutoffs {})
  everything = Cover { patterns: [Pattern { fixed: 0, present: 0 }], is_smallest: true }
  expect not Findings.new(grouped, Merged.of([], list_all: false), everything).is_all_observed()
}
