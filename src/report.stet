// Puts the findings into sentences.
import masks
import parallel
import printf
import ./analysis { Findings }
import ./groups { Groups }
import ./pattern { Pattern, all_conditions }
import ./study { Study }

// The report is passed on in pieces of about this size, so it's never all in memory.
const piece_size = 1 << 15
const combinations_per_piece = 32
const pieces_at_once = 32

pub type MaxNames = Int where it >= 1

// Names come from the input, so they mustn't be able to start a line, control the terminal or end
// their own quotes.
fn quoted(name: Str) -> Text {
  safe = printf.replace_control_chars(name)
  if safe.has('"') { `"` + safe.replace(`"`, `""`) + `"` } else { "\"{safe}\"" }
}

const needs_no_care = ascii_set_where(c => c is ' '..='~' and c is not ',' | '"')

// A list of towns may be `all of these`, or end with words such as `and 3 more`.
inline fn is_like_own_words(name: Str) -> Bool {
  name == "all of these" or name.starts_with("and ")
}

fn towns_in_words(count: Int) -> Text { count.with_noun("town", "towns") }

fn patterns_in_words(count: i128) -> Text {
  if count == 1 { "1 pattern" } else { "{count.text().with_commas()} patterns" }
}

// Returns words such as `66% (2 of 3)`. The percentage is rounded down.
fn share_in_words(part: Int, whole: Int) -> Text {
  "{100 * part / whole}% ({part.with_commas()} of {whole.with_commas()})"
}

// Returns the towns that a shortened list names, and how many more there are.
fn shorten(towns: [u32], max_names: MaxNames?) -> ([u32], Int) {
  // The named towns are the first ones, in order, and no town goes uncounted.
  claim result.0.size + result.1 == towns.size
  claim result.1 >= 0 and result.0 == towns[..result.0.size]

  // Only a list that's over the limit is shortened, and to just that many names.
  claim if max_names is some(limit) and towns.size > limit {
    result.0.size == limit
  } else {
    result.1 == 0
  }

  named = if max_names is some(limit) { towns.first_items(limit) } else { towns }
  (named, towns.size - named.size)
}

// The part of the report that's yet to be passed on. `conditions` has their names, quoted, and
// `worked_count` is the number of towns where the program worked.
type Page {
  study: read Study,
  conditions: List<Text>,
  worked_count: Int,
  max_names: MaxNames?,
  text: Text = "",
}

fn Page.new(study: read Study, max_names: MaxNames? = none) -> Page {
  worked_count = study.towns.all.count(town => town.worked)
  Page { study, conditions: study.conditions.map(name => quoted(name)), worked_count, max_names }
}

inline fn Page.add(edit self, words: Str) { @text.add(words) }

inline fn Page.send_if_full<E>(edit self, send: fn([u8]) fails E) {
  if @text.size < piece_size { return }

  send(@text)
  @text.clear()
}

// A town's name only needs quotes if it could be mistaken for two, or for the report's own words.
fn Page.add_towns(edit self, towns: [u32]) {
  @study.towns.prefetch_names(towns)
  for at, town in towns {
    if at > 0 { @add(", ") }

    name = @study.towns.name(town)
    if name.skip(0, needs_no_care) == name.size and not is_like_own_words(name) {
      @add(name)
    } else if name.has(',') or name.has('"') or is_like_own_words(name) {
      @add(quoted(name))
    } else {
      @add(printf.replace_control_chars(name))
    }
  }
}

// Adds words such as `Ash, Bay, and 3 more`. This is for supporters and the truth table. The other
// lists have towns that NOTES.md says must always be named.
fn Page.add_shortened(edit self, towns: [u32]) {
  (named, more) = shorten(towns, @max_names)
  @add_towns(named)
  if more > 0 { @add(", and {more.with_commas()} more") }
}

// Adds words such as `"mayor" and "rail" are`.
fn Page.add_subject(edit self, mask: u64) {
  require mask != 0

  var rest = mask
  while not rest.is_power_of_two() {
    @text.add(@conditions[masks.first_set_bit(rest)])
    rest = masks.clear_first_set_bit(rest)
    if rest.is_power_of_two() { @add(" and ") } else { @add(", ") }
  }

  @text.add(@conditions[masks.first_set_bit(rest)])
  if rest == mask { @add(" is") } else { @add(" are") }
}

fn Page.add_where(edit self, pattern: Pattern) {
  if pattern.fixed == 0 { return @add("whatever the conditions") }

  @add("where ")
  absent = pattern.fixed & ~pattern.present
  if pattern.present != 0 {
    @add_subject(pattern.present)
    @add(if absent == 0 { " present" } else { " present, and " })
  }

  if absent != 0 {
    @add_subject(absent)
    @add(" absent")
  }
}

fn Page.add_summary(edit self, grouped: Groups) {
  @add("The program worked in {@worked_count.with_commas()} of ")
  @add("{towns_in_words(@study.towns.all.size)}, going by the column {quoted(@study.outcome)}.\n")
  @add("The table has {patterns_in_words(grouped.groups.size)} of ")
  @add("{@conditions.size.with_noun("condition", "conditions")}.\n")
  if grouped.cutoffs.are_given {
    @add("Cut-offs: consistency {grouped.cutoffs.consistency}%, ")
    @add("at least {towns_in_words(grouped.cutoffs.min_towns)}.\n")
  }
}

// `worked` and `failed` count the covered towns.
fn Page.add_fit(edit self, worked: Int, failed: Int) {
  @add("Consistency {share_in_words(worked, worked + failed)}, ")
  @add("coverage {share_in_words(worked, @worked_count)}\n")
}

// Lists the towns that support a combination, and those of them that no other one covers.
fn Page.add_support(edit self, worked: [u32], only_here: [u32]) {
  @add("   Supported by {towns_in_words(worked.size)}: ")
  @add_shortened(worked)
  @add("\n   Under no other combination: ")
  if only_here.size == worked.size { @add("all of these") } else { @add_shortened(only_here) }
  @add("\n")
}

fn Page.add_line_if_any(edit self, label: Str, towns: [u32]) {
  if towns.is_empty() { return }

  @add(label)
  @add_towns(towns)
  @add("\n")
}

fn Page.add_combination(edit self, findings: Findings, index: Size) {
  @text.add("\n{index + 1}. The program worked ")
  @add_where(findings.cover.patterns[index])
  @add(".\n")

  evidence = findings.evidence(index)
  if findings.groups.cutoffs.are_given {
    @add("   ")
    @add_fit(evidence.worked.size, evidence.failed.size)
  }

  @add_support(evidence.worked, evidence.only_here)
  @add_line_if_any("   Failed in: ", evidence.failed)
  @add_line_if_any("   Too rare to class: ", evidence.too_rare)

  assumed = findings.assumed_count(index)
  if assumed > 0 {
    @add("   Assumes success in {patterns_in_words(assumed)} that no town has\n")
  }
}

fn Page.add_combinations<E>(edit self, findings: Findings, send: fn([u8]) fails E) {
  @add("\nCOMBINATIONS\n")
  chosen = findings.cover.patterns
  if chosen.is_empty() { return @add("None. No pattern is classed as a success.\n") }

  (worked, failed) = findings.covered_outcomes()
  @add("The set below covers {towns_in_words(worked)} where the program worked, ")
  @add("and {if failed == 0 { "none" } else { failed.with_commas() }} where it failed.\n")
  if findings.groups.cutoffs.are_given { @add_fit(worked, failed) }
  @add("It was chosen from {findings.merged.count.with_noun("merged pattern")}. ")
  @add(
    if findings.cover.is_smallest {
      "No smaller set of them covers those towns.\n"
    } else {
      "The search stopped early, so a higher --effort may find a smaller set.\n"
    }
  )
  send(@text)
  @text.clear()

  // The cores write a piece each, a few pieces at a time.
  for first in 0..chosen.size by pieces_at_once * combinations_per_piece {
    piece_count = min(pieces_at_once, (chosen.size - first).ceil_div(combinations_per_piece))
    pieces = parallel.filled_by(piece_count, piece => {
      start = first + piece * combinations_per_piece
      var page = copy self
      for index in start..min(start + combinations_per_piece, chosen.size) {
        page.add_combination(findings, index)
      }

      page.text
    })

    for piece in pieces { send(piece) }
  }
}

fn Page.add_contradictions<E>(edit self, grouped: Groups, send: fn([u8]) fails E) {
  @add("\nCONTRADICTIONS\n")
  if not grouped.groups.any(group => group.is_contradiction()) {
    return @add("None. No two towns have identical conditions but different outcomes.\n")
  }

  @add("These towns have identical conditions but different outcomes.")
  if not grouped.cutoffs.are_given {
    @add(
      " Their patterns are\nclassed as failures, so the successes among them are left unexplained."
    )
  }

  @add("\n")
  for at, group in grouped.groups {
    if not group.is_contradiction() { continue }

    towns = grouped.towns_of(at)
    @add("\n- Outcomes differ ")
    @add_where(Pattern.of(grouped.rows.masks[at], all_conditions(@study.condition_count())))
    @add(".\n  Worked in: ")
    @add_towns(towns.filter(town => @study.towns.all[town].worked))
    @add("\n  Failed in: ")
    @add_towns(towns.filter(town => not @study.towns.all[town].worked))
    @add("\n")
    if grouped.cutoffs.are_given { @add("  Classed as: {grouped.class_of(at).in_words}\n") }
    @send_if_full(send)
  }
}

fn Page.add_unexplained(edit self, towns: [u32]) {
  @add("\nUNEXPLAINED\n")
  if towns.is_empty() { @add("None.\n") }
  @add_line_if_any("Worked in: ", towns)
}

fn Page.add_assumptions<E>(edit self, findings: Findings, send: fn([u8]) fails E) {
  @add("\nASSUMPTIONS\n")
  count = @study.condition_count()
  if findings.is_all_observed() {
    return @add("None. No combination covers a pattern that no town has.\n")
  }

  @add("No town has these patterns, so there's no evidence that the program works in them.\n")
  endings =
    List.filled_by(count + 1, length => " ({patterns_in_words(i128(1) << (count - length))})\n")
  for index, combination in findings.cover.patterns {
    assumed = findings.assumptions(index)
    if assumed.is_empty() { continue }

    @add("\nCombination {index + 1} assumes that it would still work:\n")
    for gap in assumed {
      @add("- ")
      @add_where(Pattern.of(gap.present, gap.fixed & ~combination.fixed))
      @add(endings[gap.length()])
      @send_if_full(send)
    }
  }
}

fn Page.add_truth_table<E>(edit self, grouped: Groups, send: fn([u8]) fails E) {
  @add("\nTRUTH TABLE\n")
  for at in grouped.ranked() {
    group = grouped.groups[at]
    @add("- {grouped.class_of(at).in_words}, {share_in_words(group.worked, group.town_count())}, ")
    @add_where(Pattern.of(grouped.rows.masks[at], all_conditions(@study.condition_count())))
    @add(": ")
    @add_shortened(grouped.towns_of(at))
    @add("\n")
    @send_if_full(send)
  }
}

fn Page.add_merged_patterns<E>(edit self, merged: [Pattern], send: fn([u8]) fails E) {
  @add("\nMERGED PATTERNS\n")
  if merged.is_empty() { @add("None.\n") }
  for pattern in merged {
    @add("- ")
    @add_where(pattern)
    @add("\n")
    @send_if_full(send)
  }
}

pub fn write<E>(
  study: Study,
  findings: Findings,
  truth_table: Bool,
  max_names: MaxNames?,
  send: fn([u8]) fails E,
) {
  var page = Page.new(study, max_names)
  page.add_summary(findings.groups)
  page.add_combinations(findings, send)
  page.add_contradictions(findings.groups, send)
  if findings.groups.cutoffs.are_given { page.add_unexplained(findings.unexplained()) }
  page.add_assumptions(findings, send)
  if truth_table { page.add_truth_table(findings.groups, send) }
  if findings.merged.listed is some(listed) { page.add_merged_patterns(listed, send) }
  send(page.text)
}
