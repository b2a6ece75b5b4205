// Takes a study through grouping, merging and choosing, and checks the answer before it's reported.
import sorted/numbers
import ./cover { Cover }
import ./cutoffs { Cutoffs }
import ./groups { Groups, group_towns }
import ./merge
import ./merged { Merged }
import ./method {
  Method, class_in, gives_consistent, is_consistent, method_for, one_failure_is_enough,
  same_rows_give_same,
}
import ./pattern { Pattern, all_conditions, is_within }
import ./rows { Rows }
import ./sorting { sorted_patterns }
import ./study { Study, Town }
import ./unobserved { counting_finds_gaps, gaps, is_row_of, row_count, times_covered, total_rows }

pub data Settings {
  allow_unobserved: Bool,
  list_merged: Bool,
  search_steps: Int,
  cutoffs: Cutoffs = Cutoffs {},
}

pub type Findings {
  pub readonly groups: Groups,
  pub readonly merged: Merged,

  // The combinations that are reported.
  pub readonly cover: Cover,

  // The groups under each of those, and how many of them each group is under.
  pub readonly covered: List<List<u32>>,
  pub readonly times_covered: List<u32>,
}
  claim @covered.size == @cover.patterns.size and @times_covered.size == @groups.groups.size
  claim every at, combination in @cover.patterns {
    combination.covers_just(@groups.rows.masks, @covered[at])
  }
  claim every group, row in @groups.rows.masks {
    @times_covered[group] == @cover.patterns.count(combination => combination.covers(row))
  }

fn Findings.new(take grouped: Groups, take merged: Merged, take chosen: Cover) -> Findings {
  claim identical(result.groups, grouped) and result.merged == merged and result.cover == chosen

  covered = chosen.patterns.map(combination => grouped.rows.covered(combination))
  var times_covered = List.filled(grouped.groups.size, u32(0))
  for at, under_one in covered {
    invariant every group, row in grouped.rows.masks {
      times_covered[group] == chosen.patterns[..at].count(combination => combination.covers(row))
    }

    spec before = times_covered
    for done, group in under_one {
      invariant every other, times in times_covered {
        times == before[other] + Int(any counted in under_one[..done] { counted == other })
      }

      times_covered[group] += 1
    }
  }

  Findings { groups: grouped, merged, cover: chosen, covered, times_covered }
}

// Tests that every success is covered and no failure is. A too-rare pattern needs permission.
fn Findings.follows_the_classes(self, allow_unobserved: Bool) -> Bool {
  claim result == every at, row in @groups.rows.masks {
    match @groups.class_of(at) {
      :success => is_covered(@cover.patterns, row)
      :too_rare => allow_unobserved or not is_covered(@cover.patterns, row)
      :failure => not is_covered(@cover.patterns, row)
    }
  }

  var is_right = true
  for at, times in @times_covered {
    class = @groups.class_of(at)
    is_right &= ((times > 0) == (class == :success)) | (allow_unobserved & (class == :too_rare))
  }

  is_right
}

// Tests that some town has each row that a combination covers.
pub fn Findings.is_all_observed(self) -> Bool {
  spec all = all_conditions(@groups.rows.condition_count)
  claim if result {
    every combination in @cover.patterns { is_observed(@groups.rows, combination) }
  }

  // It has no false alarms, unless a combination asks for a condition that the study lacks.
  claim if not result {
    any combination in @cover.patterns {
      not is_observed(@groups.rows, combination) or combination.present > all
    }
  }

  count = @groups.rows.condition_count
  for at, combination in @cover.patterns {
    invariant every earlier in @cover.patterns[..at] { is_observed(@groups.rows, earlier) }

    proof counting_finds_gaps(
      count,
      combination,
      @covered[at].map(group => @groups.rows.masks[group]),
    )
    if @covered[at].size < row_count(count, combination) { return false }
  }

  true
}

// A town's mark is twice its position, and 1 more if it's under just one combination. Sorting the
// marks puts the towns in the table's order, and saves looking each one up again.
spec fn Findings.mark_of(self, town: Int) -> Int {
  require 0 <= town < @groups.towns.size

  2 * town + Int(times_covered(@cover.patterns, @groups.towns[town].conditions) == 1)
}

inline fn position_in(mark: u64) -> u32 { u32(mark / 2) }

inline fn is_only_here(mark: u64) -> Bool { mark % 2 == 1 }

// Returns the marks of the towns under one of the combinations, in the table's order.
fn Findings.marks_under(self, index: Size) -> List<u64> {
  require index < @cover.patterns.size
  claim result.is_sorted() and result.all_distinct(mark => mark)
  claim every mark: u64 {
    result.has(mark)
      == (mark / 2 < @groups.towns.size
        and mark == @mark_of(mark / 2)
        and @cover.patterns[index].covers(@groups.towns[mark / 2].conditions))
  }

  spec rows = @covered[index].map(group => @groups.rows.masks[group])
  prove every town in @groups.towns {
    rows.has(town.conditions) == @cover.patterns[index].covers(town.conditions)
  }

  var marked = List<u64>()
  marked.reserve(2 * @covered[index].size)
  for at, group in @covered[index] {
    invariant marked.all_distinct(mark => mark)
    invariant every mark: u64 {
      marked.has(mark)
        == (mark / 2 < @groups.towns.size
          and mark == @mark_of(mark / 2)
          and rows[..at].has(@groups.towns[mark / 2].conditions))
    }

    only_here = u64(Int(@times_covered[group] == 1))
    prove not rows[..at].has(rows[at])
    prove only_here == Int(times_covered(@cover.patterns, rows[at]) == 1)
    @groups.for_each_town(group, town => {
      invariant 0 <= town < @groups.towns.size and @groups.towns[town].conditions == rows[at]
      invariant every mark: u64 {
        marked.has(mark)
          == (mark / 2 < @groups.towns.size
            and mark == @mark_of(mark / 2)
            and (rows[..at].has(@groups.towns[mark / 2].conditions)
              or (mark / 2 > town and @groups.towns[mark / 2].conditions == rows[at])))
      }

      marked.push(2 * u64(town) + only_here)
    })
  }

  numbers.sort_u64s(edit marked)
  marked
}

// Tests that each town under one of the combinations worked, and isn't too rare to class. That's
// always so without cut-offs.
fn Findings.has_only_supporters(self, index: Size) -> Bool {
  require index < @cover.patterns.size
  claim if result {
    every town in @groups.towns {
      if @cover.patterns[index].covers(town.conditions) {
        town.worked and class_in(@groups.towns, town.conditions, @groups.cutoffs) != :too_rare
      }
    }
  }

  @covered[index].all(
    group => @groups.groups[group].failed == 0 and @groups.class_of(group) != :too_rare
  )
}

// The towns under a combination, in the table's order. `only_here` is those that worked and are
// under no other combination, and `too_rare` has towns with either outcome.
pub data Evidence {
  worked: List<u32>,
  only_here: List<u32>,
  failed: List<u32>,
  too_rare: List<u32>,
}

pub fn Findings.evidence(self, index: Size) -> Evidence {
  spec towns = @groups.towns
  spec combination = @cover.patterns[index]

  require index < @cover.patterns.size
  claim lists_just(
    result.worked,
    towns,
    town => combination.covers(town.conditions) and town.worked,
  )
  claim lists_just(
    result.failed,
    towns,
    town => combination.covers(town.conditions) and not town.worked,
  )
  claim lists_just(result.only_here, towns, town => {
    combination.covers(town.conditions)
      and town.worked
      and times_covered(@cover.patterns, town.conditions) == 1
  })

  claim lists_just(result.too_rare, towns, town => {
    combination.covers(town.conditions)
      and class_in(towns, town.conditions, @groups.cutoffs) == :too_rare
  })

  marks = @marks_under(index)
  spec under = marks.map(mark => position_in(mark))
  prove every mark in marks { marks.has(mark) and mark == @mark_of(mark / 2) }
  prove every at, town in towns {
    if combination.covers(town.conditions) { marks.has(u64(@mark_of(at))) }
  }

  prove lists_just(under, towns, town => combination.covers(town.conditions))

  // Looking up each town is slow on a large table, so it's skipped where the answers are known.
  are_all_supporters = @has_only_supporters(index)
  var worked = List<u32>(), only_here = List<u32>(), failed = List<u32>(), too_rare = List<u32>()
  worked.reserve_exact(marks.size)
  for at, mark in marks {
    invariant picks(worked, under[..at], towns, town => town.worked)
    invariant picks(failed, under[..at], towns, town => not town.worked)
    invariant picks(
      only_here,
      under[..at],
      towns,
      town => town.worked and times_covered(@cover.patterns, town.conditions) == 1,
    )
    invariant picks(
      too_rare,
      under[..at],
      towns,
      town => class_in(towns, town.conditions, @groups.cutoffs) == :too_rare,
    )

    position = position_in(mark)
    prove every earlier in under[..at] { earlier < position }
    if are_all_supporters or @groups.towns[position].worked {
      worked.push(position)
      if is_only_here(mark) { only_here.push(position) }
    } else {
      failed.push(position)
    }

    if not are_all_supporters and @groups.class_of_town(position) == :too_rare {
      too_rare.push(position)
    }
  }

  Evidence { worked, only_here, failed, too_rare }
}

// Returns how many combinations cover the town.
fn Findings.times_under(self, town: Size) -> Int {
  require town < @groups.towns.size
  claim result == times_covered(@cover.patterns, @groups.towns[town].conditions)

  @times_covered[@groups.group_of(town)]
}

// Returns the towns where the program worked that are under no combination.
pub fn Findings.unexplained(self) -> List<u32> {
  claim lists_just(
    result,
    @groups.towns,
    town => town.worked and not is_covered(@cover.patterns, town.conditions),
  )

  List
    .filled_by(@groups.towns.size, town => u32(town))
    .filter(town => @groups.towns[town].worked and @times_under(town) == 0)
}

// Counts the covered towns that had this outcome, in the groups before `end`.
spec fn Findings.covered_among(self, end: Int, worked: Bool) -> Int {
  require 0 <= end <= @groups.groups.size

  @groups.towns.count(town => {
    @groups.rows.masks[..end].has(town.conditions)
      and is_covered(@cover.patterns, town.conditions)
      and town.worked == worked
  })
}

proof fn one_more_group(findings: Findings, at: Size, worked: Bool) {
  spec group = findings.groups.groups[at]

  require at < findings.groups.groups.size

  claim findings.covered_among(at + 1, worked)
    == findings.covered_among(at, worked)
      + if findings.times_covered[at] == 0 {
        0
      } else if worked {
        group.worked
      } else {
        group.failed
      }

  spec rows = findings.groups.rows.masks
  prove not rows[..at].has(rows[at])
  prove (findings.times_covered[at] > 0) == is_covered(findings.cover.patterns, rows[at])
  prove every row: u64 {
    rows[..at + 1].has(row) == (rows[..at].has(row) or row == rows[at])
  }
}

// Counts the towns under any combination where the program worked, and those where it failed.
pub fn Findings.covered_outcomes(self) -> (Int, Int) {
  claim result.0
    == @groups.towns.count(town => is_covered(@cover.patterns, town.conditions) and town.worked)
  claim result.1
    == @groups.towns.count(town => is_covered(@cover.patterns, town.conditions) and not town.worked)

  var worked = 0, failed = 0
  for at, group in @groups.groups {
    invariant worked == @covered_among(at, true) and failed == @covered_among(at, false)

    proof one_more_group(self, at, true)
    proof one_more_group(self, at, false)
    if @times_covered[at] > 0 {
      worked += group.worked
      failed += group.failed
    }
  }

  (worked, failed)
}

// Returns how many rows that no town has are under one of the combinations.
pub fn Findings.assumed_count(self, index: Size) -> i128 {
  require index < @cover.patterns.size

  row_count(@groups.rows.condition_count, @cover.patterns[index]) - @covered[index].size
}

// Returns what one of the combinations assumes, as the report lists it.
pub fn Findings.assumptions(self, index: Size) -> List<Pattern> {
  require index < @cover.patterns.size

  // Each row that it covers and no town has is listed once, and no other row is listed.
  claim every row: u64 {
    if row <= all_conditions(@groups.rows.condition_count) {
      times_covered(result, row) == Int(
        @cover.patterns[index].covers(row)
          and every town in @groups.towns { town.conditions != row }
      )
    }
  }

  claim total_rows(@groups.rows.condition_count, result) == @assumed_count(index)

  inside = @covered[index].map(group => @groups.rows.masks[group])
  sorted_patterns(gaps(@groups.rows.condition_count, @cover.patterns[index], inside))
}

// True if the list has the position of each town that passes the test, in order, and no others.
spec fn lists_just(positions: [u32], towns: [Town], passes: fn(Town) -> Bool) -> Bool {
  positions.is_sorted()
    and positions.all_distinct(position => position)
    and every at: u32 { positions.has(at) == (at < towns.size and passes(towns[at])) }
}

// The same, for just the towns that are in `among`.
spec fn picks(positions: [u32], among: [u32], towns: [Town], passes: fn(Town) -> Bool) -> Bool {
  positions.is_sorted() and positions.all_distinct(position => position) and every at: u32 {
    positions.has(at) == (among.has(at) and at < towns.size and passes(towns[at]))
  }
}

spec fn is_observed(rows: Rows, combination: Pattern) -> Bool {
  every row: u64 {
    if is_row_of(rows.condition_count, combination, row) { rows.masks.has(row) }
  }
}

spec fn is_covered(combinations: [Pattern], conditions: u64) -> Bool {
  any combination in combinations { combination.covers(conditions) }
}

spec fn is_in_one_contradiction(grouped: Groups, good: Int, bad: Int) -> Bool {
  any at in 0..grouped.groups.size {
    grouped.groups[at].is_contradiction()
      and grouped.towns_of(at).has(u32(good))
      and grouped.towns_of(at).has(u32(bad))
  }
}

proof fn shows_contradictions(grouped: Groups) {
  spec towns = grouped.towns

  require towns.size <= 1 << 32
  require every group in 0..grouped.groups.size {
    every town in 0..towns.size {
      grouped.towns_of(group).has(u32(town))
        == (towns[town].conditions == grouped.rows.masks[group])
    }
  }

  claim every good in 0..towns.size {
    every bad in 0..towns.size {
      if towns[good].conditions == towns[bad].conditions
          and towns[good].worked
          and not towns[bad].worked {
        is_in_one_contradiction(grouped, good, bad)
      }
    }
  }
}

// Merging the groups' rows is the same as merging the towns'.
proof fn groups_stand_for_towns(
  grouped: Groups,
  successes: [u64],
  failures: [u64],
  allow_unobserved: Bool,
) {
  spec all = all_conditions(grouped.rows.condition_count)
  spec plain = method_for(all, grouped.towns, grouped.cutoffs, allow_unobserved)
  spec by_groups = Method { all, successes, failures, allow_unobserved }

  require every row in successes + failures { grouped.rows.masks.has(row) }
  require every at, row in grouped.rows.masks {
    successes.has(row) == (grouped.class_of(at) == :success)
  }

  require every at, row in grouped.rows.masks {
    failures.has(row) == (allow_unobserved and grouped.class_of(at) == :failure)
  }

  claim every row in successes + failures { is_within(row, all) }
  claim every pattern: Pattern { by_groups.gives(pattern) == plain.gives(pattern) } by {
    same_rows_give_same(by_groups, plain, pattern)
  }

  prove every row: u64 {
    if row <= all { is_within(row, all) }
  }

  prove every row: u64 {
    plain.failures.has(row)
      == (grouped.rows.masks.has(row) and class_in(grouped.towns, row, grouped.cutoffs) == :failure)
  }

  prove every row: u64 {
    plain.successes.has(row)
      == (grouped.rows.masks.has(row) and class_in(grouped.towns, row, grouped.cutoffs) == :success)
  }

  prove every at, row in grouped.rows.masks {
    grouped.class_of(at) == class_in(grouped.towns, row, grouped.cutoffs)
  }
}

pub fn analyze(study: Study, settings: Settings) -> Findings {
  spec plain = method_for(
    all_conditions(study.condition_count()),
    study.towns.all,
    settings.cutoffs,
    settings.allow_unobserved,
  )

  // The merged patterns are just those that the plain method gives, each once. They're counted,
  // they're listed if that was asked for, and the combinations are among them.
  claim plain.gives_just(result.merged.all) and result.merged.count == result.merged.all.size
  claim if settings.list_merged {
    result.merged.listed is some(listed) and plain.gives_just(listed)
  }

  claim every combination in result.cover.patterns { plain.gives(combination) }

  // What `Findings` claims of its towns is about this table's.
  claim result.groups.towns == study.towns.all
    and result.groups.rows.condition_count == study.condition_count()
    and result.groups.cutoffs == settings.cutoffs

  // Every success is covered, and no failure is. A too-rare pattern is only covered with
  // permission.
  claim every town in study.towns.all {
    match class_in(study.towns.all, town.conditions, settings.cutoffs) {
      :success => is_covered(result.cover.patterns, town.conditions)
      :too_rare =>
        settings.allow_unobserved or not is_covered(result.cover.patterns, town.conditions)
      :failure => not is_covered(result.cover.patterns, town.conditions)
    }
  }

  // Every combination worked in at least P% of the towns that it covers, and it covers some.
  claim every combination in result.cover.patterns {
    is_consistent(study.towns.all, combination, settings.cutoffs)
  }

  // At 100%, no combination covers a town where the program failed.
  claim every town in study.towns.all {
    if settings.cutoffs.consistency == 100 and not town.worked {
      every combination in result.cover.patterns { not combination.covers(town.conditions) }
    }
  }

  // With no minimum, each town where it worked is under a combination, unless it failed in an
  // identical town.
  claim every town in study.towns.all {
    if settings.cutoffs.min_towns == 1 and town.worked {
      is_covered(result.cover.patterns, town.conditions)
        or any twin in study.towns.all { twin.conditions == town.conditions and not twin.worked }
    }
  }

  // Any two towns with identical conditions but different outcomes are named in one contradiction.
  claim every good in 0..study.towns.all.size {
    every bad in 0..study.towns.all.size {
      if study.towns.all[good].conditions == study.towns.all[bad].conditions
          and study.towns.all[good].worked
          and not study.towns.all[bad].worked {
        is_in_one_contradiction(result.groups, good, bad)
      }
    }
  }

  // Without permission, whatever a combination covers was seen in some town.
  claim if not settings.allow_unobserved {
    every combination in result.cover.patterns {
      every row: u64 {
        if row <= all_conditions(study.condition_count()) and combination.covers(row) {
          any town in study.towns.all { town.conditions == row }
        }
      }
    }
  }

  count = study.condition_count()
  grouped = group_towns(count, study.towns.all, settings.cutoffs)

  // Each town's position fits the lists of towns.
  prove study.towns.all.size <= 1 << 32

  prove every town in study.towns.all { is_within(town.conditions, all_conditions(count)) }
  prove every town in study.towns.all {
    if settings.cutoffs.consistency == 100 and not town.worked {
      class_in(study.towns.all, town.conditions, settings.cutoffs) == :failure
    }
  } by {
    one_failure_is_enough(study.towns.all, town, settings.cutoffs)
  }

  proof shows_contradictions(grouped)

  // These are sorted so that the order of the table's rows can't affect the answer.
  successes = grouped.classed(:success).sorted()
  merged = if settings.allow_unobserved {
    failures = grouped.classed(:failure)
    proof groups_stand_for_towns(grouped, successes, failures, allow_unobserved: true)
    merge.with_unobserved(count, successes, failures, settings.list_merged)
  } else {
    proof groups_stand_for_towns(grouped, successes, [], allow_unobserved: false)
    merge.observed_only(count, successes, settings.list_merged)
  }

  prove plain.gives_just(merged.all)

  chosen = cover.choose(merged.shortest, Rows.of(count, successes), settings.search_steps)
  prove every combination in chosen.patterns {
    is_consistent(study.towns.all, combination, settings.cutoffs)
  } by {
    gives_consistent(
      all_conditions(count),
      study.towns.all,
      settings.cutoffs,
      settings.allow_unobserved,
      combination,
    )
  }

  findings = Findings.new(grouped, merged, chosen)
  if not findings.follows_the_classes(settings.allow_unobserved) {
    panic("the combinations miss a success, or cover a pattern that they mustn't")
  }

  if not settings.allow_unobserved and not findings.is_all_observed() {
    panic("a combination covers an unobserved pattern without permission")
  }

  findings
}
