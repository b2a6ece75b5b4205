// A slow, plain version of the whole report, which report.tests compares with the real one. It has
// its own grouping, classes and assumptions, and has to be kept up to date with the report's rules.
import printf
import ./cover { Cover }
import ./merged { Merged }
import ./pattern { ConditionCount, Pattern, all_conditions }

pub data Town { name: Text, conditions: u64, worked: Bool }

pub data Study { conditions: List<Text>, outcome: Text, towns: List<Town> }

fn Study.condition_count(self) -> ConditionCount { @conditions.size }

data Group { worked: List<Text> = [], failed: List<Text> = [] }

fn Group.is_contradiction(self) -> Bool { not @worked.is_empty() and not @failed.is_empty() }

type Groups = Map<u64, Group>

// A cut-off is none if it wasn't given.
pub data Options {
  consistency: Int? = none,
  min_towns: Int? = none,
  truth_table: Bool = false,
  max_names: Int? = none,
}

fn Options.has_cutoffs(self) -> Bool { @consistency is not none or @min_towns is not none }

fn Group.class(self, options: Options) -> Text {
  if @worked.size * (100 - (options.consistency else 100))
      < @failed.size * (options.consistency else 100) {
    return "failure"
  }

  if @worked.size + @failed.size < (options.min_towns else 1) { "too rare" } else { "success" }
}

data Findings { groups: Groups, merged: Merged, cover: Cover, options: Options }

fn group_towns(towns: [Town]) -> Groups {
  var groups = Map<u64, Group>()
  for town in towns {
    edit group = groups.get_or_insert(town.conditions, Group {})
    if town.worked { group.worked.push(town.name) } else { group.failed.push(town.name) }
  }

  groups
}

// Returns the number of ways to answer all of the conditions that the pattern covers.
fn row_count(count: ConditionCount, pattern: Pattern) -> i128 {
  i128(1) << (count - pattern.length())
}

// Splitting where the rows are least evenly divided leaves the largest halves empty.
fn most_lopsided_condition(count: ConditionCount, fixed: u64, rows: [u64]) -> u64 {
  free = List.filled_by(count, i => u64(1) << i).filter(condition => (condition & fixed) == 0)
  free.min_by(condition => {
    having = rows.count(row => (row & condition) != 0)
    min(having, rows.size - having)
  }) else panic("a pattern that's partly observed has a free condition")
}

// Returns patterns that don't overlap, and together cover just those rows of `pattern` that aren't
// observed. There may be billions of such rows, but it takes few patterns to describe them.
fn gaps(count: ConditionCount, pattern: Pattern, observed: [u64]) -> List<Pattern> {
  inside = observed.filter(row => pattern.covers(row))
  if inside.is_empty() { return [pattern] }
  if inside.size == row_count(count, pattern) { return [] }

  condition = most_lopsided_condition(count, pattern.fixed, inside)
  fixed = pattern.fixed | condition
  gaps(count, Pattern { fixed, present: pattern.present }, inside)
    + gaps(count, Pattern { fixed, present: pattern.present | condition }, inside)
}

// Names come from the input, so they mustn't be able to start a line or control the terminal.
fn quoted(name: Str) -> Text {
  "\"{printf.replace_control_chars(name.replace("\"", "\"\""))}\""
}

fn needs_quotes(town: Str) -> Bool {
  town.chars.any(c => c is ',' | '"') or town == "all of these" or town.first_bytes(4) == "and "
}

fn town_list(names: [Text]) -> Text {
  names
    .map(name => if needs_quotes(name) { quoted(name) } else { printf.replace_control_chars(name) })
    .join(", ")
}

fn short_list(names: [Text], options: Options) -> Text {
  most = options.max_names else return town_list(names)
  if names.size <= most { return town_list(names) }

  "{town_list(names[..most])}, and {names[most..].size.with_commas()} more"
}

fn towns_in_words(count: Int) -> Text { count.with_noun("town", "towns") }

fn patterns_in_words(count: i128) -> Text {
  if count == 1 { "1 pattern" } else { "{count.text().with_commas()} patterns" }
}

// Returns a clause such as `"mayor" and "rail" are present`, or none if the mask is empty.
fn clause(study: Study, mask: u64, state: Str) -> Text? {
  var names = List<Text>()
  for index, name in study.conditions {
    if ((mask >> index) & 1) == 1 { names.push(quoted(name)) }
  }

  last = try names.pop()
  if names.is_empty() { "{last} is {state}" } else { "{names.join(", ")} and {last} are {state}" }
}

fn where_clause(study: Study, pattern: Pattern) -> Text {
  present = clause(study, pattern.present, "present")
  absent = clause(study, pattern.fixed & ~pattern.present, "absent")
  match (present, absent) {
    (some(first), some(second)) => "where {first}, and {second}"
    (some(only), none) | (none, some(only)) => "where {only}"
    (none, none) => "whatever the conditions"
  }
}

fn summary(study: Study, groups: Groups) -> Text {
  worked = study.towns.count(town => town.worked)
  "The program worked in {worked.with_commas()} of {towns_in_words(study.towns.size)}, "
    + "going by the column {quoted(study.outcome)}.\n"
    + "The table has {patterns_in_words(groups.size)} of "
    + "{study.conditions.size.with_noun("condition", "conditions")}.\n"
}

fn cutoffs_line(options: Options) -> Text {
  if not options.has_cutoffs() { return "" }

  "Cut-offs: consistency {options.consistency else 100}%, "
    + "at least {towns_in_words(options.min_towns else 1)}.\n"
}

fn fit(study: Study, covered: [Town]) -> Text {
  worked = covered.count(town => town.worked)
  "Consistency {share(worked, covered.size)}, "
    + "coverage {share(worked, study.towns.count(town => town.worked))}\n"
}

// Lists the towns that a combination covers, and those of them that no other one does.
fn support(study: Study, combination: Pattern, findings: Findings) -> Text {
  var towns = List<Text>(), only_here = List<Text>(), failed = List<Text>(), rare = List<Text>()
  covered = study.towns.filter(town => combination.covers(town.conditions))
  for town in covered {
    if findings.groups[town.conditions].class(findings.options) == "too rare" {
      rare.push(town.name)
    }

    if not town.worked {
      failed.push(town.name)
      continue
    }

    towns.push(town.name)
    if findings.cover.patterns.count(each => each.covers(town.conditions)) == 1 {
      only_here.push(town.name)
    }
  }

  unshared = if only_here.size == towns.size {
    "all of these"
  } else {
    short_list(only_here, findings.options)
  }

  var text = ""
  if findings.options.has_cutoffs() { text.add("   {fit(study, covered)}") }
  text.add("   Supported by {towns_in_words(towns.size)}: {short_list(towns, findings.options)}\n")
  text.add("   Under no other combination: {unshared}\n")
  if not failed.is_empty() { text.add("   Failed in: {town_list(failed)}\n") }
  if not rare.is_empty() { text.add("   Too rare to class: {town_list(rare)}\n") }
  text
}

// The unobserved patterns that a combination covers, as `gaps` describes them.
type Assumed = List<Pattern>

fn assumed_in_words(study: Study, assumed: [Pattern]) -> Text {
  patterns_in_words(assumed.sum(gap => row_count(study.condition_count(), gap)))
}

fn combinations(study: Study, findings: Findings, assumed: [Assumed]) -> Text {
  var text = "COMBINATIONS\n"
  chosen = findings.cover.patterns
  if chosen.is_empty() { return text + "None. No pattern is classed as a success.\n" }

  covered = study.towns.filter(town => chosen.any(each => each.covers(town.conditions)))
  failed = covered.count(town => not town.worked)
  text.add(
    "The set below covers {towns_in_words(covered.size - failed)} where the program worked, "
  )
  text.add("and {if failed > 0 { failed.with_commas() } else { "none" }} where it failed.\n")
  if findings.options.has_cutoffs() { text.add(fit(study, covered)) }
  text.add("It was chosen from {findings.merged.count.with_noun("merged pattern")}. ")
  text.add(
    if findings.cover.is_smallest {
      "No smaller set of them covers those towns.\n"
    } else {
      "The search stopped early, so a higher --effort may find a smaller set.\n"
    }
  )
  for index, combination in chosen {
    text.add("\n{index + 1}. The program worked {where_clause(study, combination)}.\n")
    text.add(support(study, combination, findings))
    if not assumed[index].is_empty() {
      text.add("   Assumes success in {assumed_in_words(study, assumed[index])} that no town has\n")
    }
  }

  text
}

fn contradictions(study: Study, groups: Groups, options: Options) -> Text {
  var text = "CONTRADICTIONS\n"
  if not groups.any((_, group) => group.is_contradiction()) {
    return text + "None. No two towns have identical conditions but different outcomes.\n"
  }

  if options.has_cutoffs() {
    text.add("These towns have identical conditions but different outcomes.\n")
  } else {
    text.add("These towns have identical conditions but different outcomes. Their patterns are\n")
    text.add("classed as failures, so the successes among them are left unexplained.\n")
  }

  for conditions, group in groups {
    if not group.is_contradiction() { continue }

    pattern = Pattern.of(conditions, all_conditions(study.condition_count()))
    text.add("\n- Outcomes differ {where_clause(study, pattern)}.\n")
    text.add("  Worked in: {town_list(group.worked)}\n")
    text.add("  Failed in: {town_list(group.failed)}\n")
    if options.has_cutoffs() { text.add("  Classed as: {group.class(options)}\n") }
  }

  text
}

fn unexplained(study: Study, chosen: [Pattern]) -> Text {
  names = study.towns
    .filter(town => town.worked and not chosen.any(each => each.covers(town.conditions)))
    .map(town => town.name)
  if names.is_empty() {
    "UNEXPLAINED\nNone.\n"
  } else {
    "UNEXPLAINED\nWorked in: {town_list(names)}\n"
  }
}

fn assumptions(study: Study, chosen: [Pattern], assumed: [Assumed]) -> Text {
  var text = "ASSUMPTIONS\n"
  if assumed.all(each => each.is_empty()) {
    return text + "None. No combination covers a pattern that no town has.\n"
  }

  text.add("No town has these patterns, so there's no evidence that the program works in them.\n")
  for index, combination in chosen {
    if assumed[index].is_empty() { continue }

    text.add("\nCombination {index + 1} assumes that it would still work:\n")
    for gap in assumed[index].sorted_by(each => each.order()) {
      beyond_combination = Pattern.of(gap.present, gap.fixed & ~combination.fixed)
      text.add("- {where_clause(study, beyond_combination)} ({assumed_in_words(study, [gap])})\n")
    }
  }

  text
}

fn share(part: Int, whole: Int) -> Text {
  var percent = 0
  while (percent + 1) * whole <= 100 * part { percent += 1 }

  "{percent}% ({part.with_commas()} of {whole.with_commas()})"
}

fn truth_table(study: Study, groups: Groups, options: Options) -> Text {
  var lines = List<(F64, Int, Int, Text)>()
  for conditions, group in groups {
    names = study.towns.filter(town => town.conditions == conditions).map(town => town.name)
    class = group.class(options)
    pattern = Pattern.of(conditions, all_conditions(study.condition_count()))
    line = "- {class}, {share(group.worked.size, names.size)}, {where_clause(study, pattern)}: "
      + "{short_list(names, options)}\n"

    // Floats tell apart any two fractions of the size that these tests have.
    lines.push((-F64(group.worked.size) / F64(names.size), -names.size, lines.size, line))
  }

  "TRUTH TABLE\n" + lines.sorted_by(line => (line.0, line.1, line.2)).map(line => line.3).join("")
}

fn merged_patterns(study: Study, merged: [Pattern]) -> Text {
  var text = "MERGED PATTERNS\n"
  if merged.is_empty() { text.add("None.\n") }
  for pattern in merged { text.add("- {where_clause(study, pattern)}\n") }

  text
}

pub fn write(study: Study, merged: Merged, chosen: Cover, options: Options) -> Text {
  findings = Findings { groups: group_towns(study.towns), merged, cover: chosen, options }
  observed = findings.groups.keys()
  assumed = findings.cover.patterns.map(each => gaps(study.condition_count(), each, observed))
  var sections: List<Text> = [
    summary(study, findings.groups) + cutoffs_line(options),
    combinations(study, findings, assumed),
    contradictions(study, findings.groups, options),
  ]
  if options.has_cutoffs() { sections.push(unexplained(study, findings.cover.patterns)) }
  sections.push(assumptions(study, findings.cover.patterns, assumed))
  if options.truth_table { sections.push(truth_table(study, findings.groups, options)) }
  if findings.merged.listed is some(listed) { sections.push(merged_patterns(study, listed)) }
  sections.join("\n")
}
