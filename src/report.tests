import random
import ./analysis { Settings, analyze }
import ./cutoffs { Consistency, Cutoffs }
import ./plain_report
import ./study { Town, Towns }

fn study_of(conditions: [Text], towns: [plain_report.Town]) -> Study {
  var added = Towns()
  for town in towns {
    added.add(town.name, Town { conditions: town.conditions, worked: town.worked })
  }

  Study { conditions: copy conditions, outcome: "worked", towns: added }
}

fn words(fixed: u64, present: u64) -> Text {
  four_conditions = study_of(["a", "b", "c", "d"], [])
  var page = Page.new(four_conditions)
  page.add_where(Pattern { fixed, present })
  page.text
}

fn town_list(names: [Text]) -> Text {
  named =
    study_of(["a"], names.map(name => plain_report.Town { name, conditions: 0, worked: true }))
  var page = Page.new(named)
  page.add_towns(List.filled_by(names.size, town => u32(town)))
  page.text
}

test "a pattern reads as a clause" {
  expect words(0b0000, 0b0000) == "whatever the conditions"
  expect words(0b0010, 0b0010) == `where "b" is present`
  expect words(0b1001, 0b0000) == `where "a" and "d" are absent`
  expect words(0b1111, 0b1101) == `where "a", "c" and "d" are present, and "b" is absent`
}

test "a name can't pass for two, start a line or control the terminal" {
  expect town_list(["Ash", "Bay, East", "Cove\n\u{1b}[2J"])
    == "Ash, \"Bay, East\", Cove\u{fffd}\u{fffd}[2J"
  expect quoted("a\nb") == "\"a\u{fffd}b\""
}

fn check_against_plain(
  seed: u64,
  count: Int,
  town_count: Size,
  settings: Settings,
  options: plain_report.Options,
) {
  var rng = random.new(seed)
  oddities: List<Text> = [
    "",
    "",
    "",
    ", b",
    "é",
    "\t",
    "\u{7f}",
    "\u{202e}",
    "\"",
    " of a very long name indeed",
  ]
  conditions = List.filled_by(count, at => "c{at}{oddities[rng.below(oddities.size)]}")
  towns = List.filled_by(town_count, at => plain_report.Town {
    name: "t{at}{oddities[rng.below(oddities.size)]}",
    conditions: rng.next() >> (64 - count),
    worked: rng.chance(0.6),
  })

  cutoffs = Cutoffs.of(options.consistency, options.min_towns)
  tuned = study_of(conditions, towns)
  findings = analyze(tuned, Settings { ..settings, cutoffs })
  var report = List<u8>()
  write(tuned, findings, options.truth_table, options.max_names, piece => report.extend(piece))
  plain = plain_report.Study { conditions, outcome: "worked", towns }
  expect report.utf8_lossy() == plain_report.write(plain, findings.merged, findings.cover, options)
}

test "equals the plain report" (
  seed: u64,
  size: u8,
  allow_unobserved: Bool,
  list_merged: Bool,
  truth_table: Bool,
) {
  settings = Settings { allow_unobserved, list_merged, search_steps: 1000 }
  check_against_plain(seed, 1 + Int(size) % 8, 1 + Int(size) / 8, settings, plain_report.Options {
    truth_table,
  })
}

// With about four towns to a pattern, each of these minimums makes some of them too rare.
type Few = Int where 1 <= it <= 6

test "equals the plain report under any cut-offs" (
  seed: u64,
  consistency: Consistency?,
  min_towns: Few?,
  allow_unobserved: Bool,
  truth_table: Bool,
) {
  settings = Settings { allow_unobserved, list_merged: true, search_steps: 1000 }
  options = plain_report.Options { consistency, min_towns, truth_table }
  for count in 1..=5 {
    check_against_plain(seed, count, 4 << count, settings, options)
  }
}

test "equals the plain report with shortened lists" (
  seed: u64,
  max_names: Few,
  consistency: Consistency?,
  min_towns: Few?,
  allow_unobserved: Bool,
) {
  settings = Settings { allow_unobserved, list_merged: true, search_steps: 1000 }
  options = plain_report.Options { consistency, min_towns, truth_table: true, max_names }
  for count in 1..=5 {
    check_against_plain(seed, count, 4 << count, settings, options)
  }
}

test "equals the plain report when it takes several pieces" {
  settings = Settings { allow_unobserved: true, list_merged: true, search_steps: 1000 }
  check_against_plain(1, 64, 4, settings, plain_report.Options {})
  check_against_plain(1, 9, 1500, settings, plain_report.Options {
    consistency: 60,
    min_towns: 2,
    truth_table: true,
  })
}
