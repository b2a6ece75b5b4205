import random
import ./analysis { Settings, analyze }
import ./cutoffs { Consistency, Cutoffs }
import ./plain_report
import ./study { Town, Towns }

fn study_of(conditions: [Text], towns: [plain_report.Town]) -> Study {
  var added = Towns()
  for town in towns {
    added.add(town.name, Town { conditions: town.conditions, worked: town.worked })
  }

  Study { conditions: copy conditions, outcome: "worked", towns: added }
}

fn words(fixed: u64, present: u64) -> Text {
  four_conditions = study_of(["a", "b", "c", "d"], [])
  var page = Page.new(four_conditions)
  page.add_where(Pattern { fixed, present })
  page.text
}

fn town_list(names: [Text]) -> Text {
  named =
    study_of(["a"], names.map(name => plain_report.Town { name, conditions: 0, worked: true }))
  var page = Page.new(named)
  page.add_towns(List.filled_by(names.size, town => u32(town)))
  page.text
}

test "a pattern reads as a clause" {
  expect words(0b0000, 0b0000) == "whatever the conditions"
  expect words(0b0010, 0b0010) == `where "b" is present`
  expect words(0b1001, 0b0000) == `where "a" and "d" are absent`
  expect words(0b1111, 0b1101) == `where "a", "c" and "d" are present, and "b" is absent`
}

test "a name can't pass for two, start a line or control the terminal" {
  expect town_list(["Ash", "Bay, East", "Cove\n\u{1b}[2J"])
    == "Ash, \"Bay, East\", Cove\u{fffd}\u{fffd}[2J"
  expect quoted("a\nb") == "\"a\u{fffd}b\""
}

test "a town that's only near to the report's own words stays unquoted" {
  near: List<Text> = ["and", "And 3 more", "Andover", "andover", "All of these", "all of these 2"]
  expect town_list(near) == near.join(", ")
  expect town_list(["and é", "Bay and Cove"]) == `"and é", Bay and Cove`
}

fn check_against_plain(
  seed: u64,
  count: Int,
  town_count: Size,
  settings: Settings,
  options: plain_report.Options,
) {
  var rng = random.new(seed)
  oddities: List<Text> = [
    "",
    "",
    "",
    ", b",
    "é",
    "\t",
    "\u{7f}",
    "\u{202e}",
    "\"",
    " of a very long name indeed",
  ]
  conditions = List.filled_by(count, at => "c{at}{oddities[rng.below(oddities.size)]}")
  towns = List.filled_by(town_count, at => plain_report.Town {
    name: "t{at}{oddities[rng.below(oddities.size)]}",
    conditions: rng.next() >> (64 - count),
    worked: rng.chance(0.6),
  })

  cutoffs = Cutoffs.of(options.consistency, options.min_towns)
  tuned = study_of(conditions, towns)
  findings = analyze(tuned, Settings { ..settings, cutoffs })
  var report = List<u8>()
  write(tuned, findings, options.truth_table, options.max_names, piece => report.extend(piece))
  plain = plain_report.Study { conditions, outcome: "worked", towns }
  expect report.utf8_lossy() == plain_report.write(plain, findings.merged, findings.cover, options)
}

test "equals the plain report" (
  seed: u64,
  size: u8,
  allow_unobserved: Bool,
  list_merged: Bool,
  truth_table: Bool,
) {
  settings = Settings { allow_unobserved, list_merged, search_steps: 1000 }
  check_against_plain(seed, 1 + Int(size) % 8, 1 + Int(size) / 8, settings, plain_report.Options {
    truth_table,
  })
}

// With about four towns to a pattern, each of these minimums makes some of them too rare.
type Few = Int where 1 <= it <= 6

test "equals the plain report under any cut-offs" (
  seed: u64,
  consistency: Consistency?,
  min_towns: Few?,
  allow_unobserved: Bool,
  truth_table: Bool,
) {
  settings = Settings { allow_unobserved, list_merged: true, search_steps: 1000 }
  options = plain_report.Options { consistency, min_towns, truth_table }
  for count in 1..=5 {
    check_against_plain(seed, count, 4 << count, settings, options)
  }
}

test "equals the plain report with shortened lists" (
  seed: u64,
  max_names: Few,
  consistency: Consistency?,
  min_towns: Few?,
  allow_unobserved: Bool,
) {
  settings = Settings { allow_unobserved, list_merged: true, search_steps: 1000 }
  options = plain_report.Options { consistency, min_towns, truth_table: true, max_names }
  for count in 1..=5 {
    check_against_plain(seed, count, 4 << count, settings, options)
  }
}

test "equals the plain report when it takes several pieces" {
  settings = Settings { allow_unobserved: true, list_merged: true, search_steps: 1000 }
  check_against_plain(1, 64, 4, settings, plain_report.Options {})
  check_against_plain(1, 9, 1500, settings, plain_report.Options {
    consistency: 60,
    min_towns: 2,
    truth_table: true,
  })
}

// These read a report as a person would, and know nothing of when a name is quoted.

// Returns the name in the quotes that `text` begins with, and what follows them.
fn read_quoted(text: Str) -> (Text, Str) {
  var name = "", rest = text
  while rest.starts_with(`"`) {
    (part, some(after)) = rest[1..].cut('"') else panic("a quote isn't closed")
    name.add(if after.starts_with(`"`) { part + `"` } else { copy part })
    rest = after
  }

  (name, rest)
}

// Returns the names in a list of towns, and the report's own words at its end.
fn read_towns(list: Str) -> (List<Text>, Str) {
  var names = List<Text>(), rest = list
  while not (rest.is_empty() or rest == "all of these" or rest.starts_with("and ")) {
    bare = rest.cut(',').0
    (name, after) = if rest.starts_with(`"`) {
      read_quoted(rest)
    } else {
      (copy bare, rest[bare.size..])
    }

    expect after.is_empty() or after.starts_with(", ")
    names.push(name)
    rest = after.trim_prefix(", ")
  }

  (names, rest)
}

// Returns the names in a sentence, and the sentence with _ in their places.
fn read_sentence(sentence: Str) -> (List<Text>, Text) {
  var names = List<Text>(), own_words = "", rest = sentence
  while rest.find('"') is some(at) {
    (name, after) = read_quoted(rest[at..])
    names.push(name)
    own_words.add("{rest[..at]}_")
    rest = after
  }

  (names, own_words + rest)
}

fn confusing_name(edit rng: random.Rng) -> Text {
  pieces: List<Text> = [
    `"`,
    ",",
    ", ",
    " ",
    "and",
    "and ",
    "3 more",
    "all of these",
    " is present",
    "Ash",
    "é",
  ]
  List.filled_by(1 + rng.below(4), _ => copy pieces[rng.below(pieces.size)]).join("")
}

test "every name can be read back from the report, and none as the report's own words" (seed: u64) {
  var rng = random.new(seed)
  for _ in 0..20 {
    names = List.filled_by(4, _ => confusing_name(edit rng))
    towns = names.map(name => plain_report.Town { name, conditions: 0, worked: true })
    named = Study { ..study_of(names[..3], towns), outcome: names[3] }
    for max_names in 1..=4 {
      var page = Page.new(named, max_names)
      page.add_shortened([0, 1, 2, 3])
      (read, own_words) = read_towns(page.text)
      expect read == names[..max_names]
      expect own_words == if max_names == 4 { "" } else { "and {4 - max_names} more" }
    }

    var page = Page.new(named)
    page.add_where(Pattern { fixed: 0b111, present: 0b011 })
    page.add_summary(
      analyze(named, Settings {
        allow_unobserved: false,
        list_merged: false,
        search_steps: 0,
      }).groups
    )
    (read, own_words) = read_sentence(page.text)
    expect read == names and own_words.starts_with("where _ and _ are present, and _ is absent")
  }
}
