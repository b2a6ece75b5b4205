// Finishes what `around` starts, once each list of nearby rows is short enough to be a 32-bit set.
// A vector then tests all the conditions at once. Patterns are taken in batches, a step at a time,
// because a mispredicted branch for each one would cost more than its comparisons do.
part proofs/batches, proofs/row_sets

import masks
import cpu/simd512
import ./around { Nearby }
import ./goal {
  Goal, Sorting, are_covered, blocks_one_more, choosing_divides, drops_choice, finishing_divides,
  fits_lanes, is_finish, keeps_out, rows_force_choices, sorting_divides,
}
import ./merged { Collector, Found, masks_of }
import ./pattern { all_conditions, is_single, is_within }

pub const max_rows = 32

const batch_size = 128

// The next choices come from one of this many failures, or one of this many earlier successes.
// Looking at more would save patterns, but not time.
const failures_considered = 8
const earlier_considered = 4

// A pattern that still covers a failure. `choices` are the conditions that it has yet to try
// keeping. The sets are those of `Nearby`, and its blockers start at `blockers_at` in its level's
// list.
data Partial {
  kept: u64 = 0,
  open: u64 = 0,
  choices: u64 = 0,
  failures: u32 = 0,
  earlier: u32 = 0,
  later: u32 = 0,
  blockers_at: u32 = 0,

  // What those blockers are.
  sets: ProofOnly<List<u32>> = proof_only([]),
}

// Keeping any one of `last` too would finish a pattern.
data Finish { kept: u64 = 0, last: u64 = 0, later: u32 = 0 }

// A batch of patterns that all keep the same number of conditions.
data Level { partials: List<Partial>, blockers: List<u32> }

// The rows that the sets refer to. In a list of `columns`, lane k is the set of rows that agree
// with the success on condition k.
data Tables<lanes> {
  // The last of each stands for no row.
  failures: [u64; max_rows + 1],
  earlier: [u64; max_rows + 1],

  earlier_columns: [u32; lanes],
  later_columns: [u32; lanes],

  // There's one for each list of blockers at the start, and then one for the failures, which all
  // the later blockers come from.
  columns: List<[u32; lanes]>,
}

// Scratch space, which is kept from one call to the next. `levels` is indexed by length.
pub type Batches<lanes> {
  tables: Tables<lanes>,
  levels: List<Level>,
  finishes: List<Finish>,
  patterns: List<Found> = [],
}
  claim @tables.failures[max_rows] == u64.max_value()
    and @tables.earlier[max_rows] == u64.max_value()

pub fn Batches.new<lanes>() -> Batches<lanes> {
  no_rows = [u64.max_value(); max_rows + 1]
  Batches {
    tables: Tables {
      failures: no_rows,
      earlier: no_rows,
      earlier_columns: [u32(0); lanes],
      later_columns: [u32(0); lanes],
      columns: [],
    },
    levels: [],
    finishes: List.filled(batch_size, Finish {}),
  }
}

// Returns a bit for each lane whose set is empty. Sixteen lanes at a time is what vectorizes best.
inline fn empty_lanes<lanes>(set_in: fn(Int) -> u32) -> u64 {
  claim every k in 0..64 { has_bit(result, k) == (k < lanes and set_in(k) == 0) }

  var found: u64 = 0
  for part in 0..lanes / 16 {
    invariant every k in 0..64 { has_bit(found, k) == (k < 16 * part and set_in(k) == 0) }

    sixteen = masks.bitmask_x16(k => set_in(16 * part + k) == 0)
    found |= u64(sixteen) << (16 * part)
  }

  found
}

inline fn columns_of<lanes>(rows: [u64]) -> [u32; lanes] {
  proved require rows.size <= max_rows
  claim are_columns_of(result, rows)

  var columns = [u32(0); lanes], bit: u32 = 1
  for at, row in rows {
    invariant (at == max_rows or bit == u32(1) <<% at) and are_columns_of(columns, rows[..at])

    for k in 0..lanes {
      proof one_more_row(rows, at, k)
      columns[k] |= if ((row >> k) & 1) == 0 { bit } else { 0 }
    }

    bit = bit <<% 1
  }

  columns
}

inline fn set_of_all(rows: [u64]) -> u32 {
  proved require rows.size <= max_rows
  claim result == agreeing(rows, 0)

  u32((u64(1) << rows.size) - 1)
}

// Sets `after` to the blockers once the condition is kept too. Returns the conditions that would
// then keep out no failure, or would leave a kept one with no blocker.
inline fn narrow_blockers<lanes>(
  scene: ProofOnly<Scene>,
  tables: Tables<lanes>,
  failure_columns: [u32; lanes],
  condition: Size,
  failures: u32,
  newly_blocked: u32,
  before: [u32],
  edit after: [u32],
) -> u64 {
  proved require tables.are_for(scene) and are_columns_of(failure_columns, scene.failures)
  proved require condition < lanes
    and after.size == before.size + 1
    and after.size >= scene.sources.size
  claim scene.narrows(before, only(condition), newly_blocked, after)
  claim every k in 0..lanes {
    has_bit(result, k)
      == ((failures & ~failure_columns[k]) == 0 or not scene.leaves_some(after, only(k)))
  }

  var fewest = [u32(0); lanes]
  for k in 0..lanes {
    fewest[k] = min(newly_blocked & failure_columns[k], failures & ~failure_columns[k])
  }

  spec first = fewest
  after[before.size] = newly_blocked
  for list, set in before {
    invariant every k in 0..lanes {
      (fewest[k] == 0) == (first[k] == 0 or not scene.leaves_some(after[..list], only(k)))
    }

    columns = tables.columns[min(list, tables.columns.size - 1)]
    left = set & columns[condition]
    after[list] = left
    for k in 0..lanes { fewest[k] = min(fewest[k], left & columns[k]) }
  }

  empty_lanes<lanes>(k => fewest[k])
}

// Returns what comes of keeping the condition, which is no longer open in the parent: a child, and
// the patterns that one more condition finishes. Either may be empty.
inline fn keep_condition<lanes>(
  scene: ProofOnly<Scene>,
  tables: Tables<lanes>,
  failure_columns: [u32; lanes],
  parent: Partial,
  condition: Size,
  before: [u32],
  edit after: [u32],
) -> (Partial, Finish) {
  proved require tables.are_for(scene) and are_columns_of(failure_columns, scene.failures)
  proved require scene.describes(parent, lanes)
    and before == parent.sets
    and after.size == before.size + 1
  proved require condition < lanes and ((parent.kept | parent.open) & only(condition)) == 0
  proved require not keeps_out(scene.goal.failures, parent.kept | only(condition))
  claim scene.describes(result.0, lanes)
    and result.0.sets == after
    and (result.1.kept & result.1.last) == 0
  claim every fixed: u64 {
    Int(scene.goal.is_under(parent.kept | only(condition), parent.open, fixed))
      == Int(is_finish(result.1.kept, result.1.last, fixed))
        + Int(scene.goal.is_under(result.0.kept, result.0.open, fixed))
  }

  proof only_is_single(condition)
  kept = parent.kept | (u64(1) << condition)
  failures = parent.failures & failure_columns[condition]
  earlier = parent.earlier & tables.earlier_columns[condition]
  later = parent.later & tables.later_columns[condition]
  proof agreeing_on_both(scene.failures, parent.kept, only(condition))

  newly_blocked = parent.failures ^ failures
  useless = narrow_blockers(
    scene,
    tables,
    failure_columns,
    condition,
    failures,
    newly_blocked,
    before,
    edit after,
  )
  proof narrowing_keeps_blockers(scene, parent.kept, only(condition), before, after)

  finishing = empty_lanes<lanes>(k => failures & failure_columns[k])
  owning = empty_lanes<lanes>(k => earlier & tables.earlier_columns[k])
  useful = parent.open & ~useless
  last = useful & finishing
  own = last & owning
  spec sorting = Sorting { undecided: parent.open, useful, last, own }
  proof {
    has_only_lanes(parent.open, lanes)
    prove failures == agreeing(scene.failures, kept) and earlier == agreeing(scene.earlier, kept)
    prove is_within(scene.kept, kept) and (kept & parent.open) == 0
    prove every next: u64 {
      if is_single(next) { scene.goal.sorts(kept, sorting, next) }
    } by {
      lanes_sort(scene, kept, after, sorting, next)
    }

    sorting_divides(scene.goal, kept, sorting)
  }

  child = Partial { kept, open: useful ^ last, failures, earlier, later, sets: proof_only(after) }
  (child, Finish { kept, last: own, later })
}

// Takes the first choice that's left among the parents. Returns its parent, and its condition.
inline fn take_choice<lanes>(
  scene: ProofOnly<Scene>,
  length: Size,
  count: Size,
  edit parents: Level,
  edit at: Size,
) -> (Partial, Size) {
  proved require at < count and scene.are_parents(parents, at, count, length, lanes)
  claim scene.are_parents(parents, at, count, length, lanes)
  claim scene.is_ready(result.0, parents.blockers, length, lanes)
  claim result.1 < lanes and ((result.0.kept | result.0.open) & only(result.1)) == 0
  claim not keeps_out(scene.goal.failures, result.0.kept | only(result.1))
  claim every fixed: u64 {
    times_pending(scene.goal, (old parents).partials[old at..count], fixed)
      == times_pending(scene.goal, parents.partials[at..count], fixed)
        + Int(scene.goal.is_under(result.0.kept | only(result.1), result.0.open, fixed))
  }

  spec first = parents.partials[at]
  spec rest = parents.partials[at + 1..count]
  prove parents.partials[at..count] == [first] + rest
  prove scene.is_ready(first, parents.blockers, length, lanes) and first.has_choices()
  edit parent = parents.partials[at]
  condition = masks.first_set_bit(parent.choices)
  proof takes_choice(scene, first, condition, lanes)
  bit = u64(1) << condition
  parent.choices ^= bit
  parent.open ^= bit
  taken = copy parent
  prove identical(taken, first.without(condition))
  prove scene.is_ready(taken, parents.blockers, length, lanes)
  at += Int(taken.choices == 0)
  prove parents.partials[at..count] == if taken.choices == 0 { rest } else { [taken] + rest }
  (taken, condition)
}

// A finish is always stored, and then overwritten if it's empty.
inline fn add_finish(finish: Finish, edit finishes: [Finish], edit count: Size) {
  claim count <= finishes.size
  claim finishes[..count]
    == (old finishes)[..old count] + if finish.last == 0 { [] } else { [finish] }

  finishes[count] = finish
  count += Int(finish.last != 0)
}

// So is a child.
inline fn add_child<lanes>(
  scene: ProofOnly<Scene>,
  length: Size,
  child: Partial,
  edit children: Level,
  edit count: Size,
) {
  proved require count <= children.partials.size
    and scene.describes(child, lanes)
    and child.is_stored(children.blockers, length, (count + 1) * length)
  proved require every earlier in children.partials[..count] {
    scene.describes(earlier, lanes) and earlier.is_stored(children.blockers, length, count * length)
  }

  claim count <= children.partials.size
  claim every each in children.partials[..count] {
    scene.describes(each, lanes) and each.is_stored(children.blockers, length, count * length)
  }

  claim every fixed: u64 {
    times_under(scene.goal, children.partials[..count], fixed)
      == times_under(scene.goal, (old children).partials[..old count], fixed)
        + Int(scene.goal.is_under(child.kept, child.open, fixed))
  }

  children.partials[count] = child
  count += Int(child.open != 0)
  proof rows_force_choices(scene.goal, child.kept, child.open)
}

// Makes a batch of children, by having the parents from `next` on keep each of their choices in
// turn. Returns how many children are still open, and how many finishes there are.
simd fn keep_choices<lanes>(
  scene: ProofOnly<Scene>,
  tables: Tables<lanes>,
  length: Size,
  count: Size,
  edit parents: Level,
  edit next: Size,
  edit children: Level,
  edit finishes: [Finish],
) -> (Size, Size) {
  proved require tables.are_for(scene) and scene.are_parents(parents, next, count, length, lanes)
  claim scene.are_parents(parents, next, count, length, lanes)
  claim result.0 <= children.partials.size and result.1 <= finishes.size
  claim every child in children.partials[..result.0] {
    scene.is_ready(child, children.blockers, length + 1, lanes)
  }

  claim every finish in finishes[..result.1] { finish.has_some() }
  claim every fixed: u64 {
    times_pending(scene.goal, (old parents).partials[old next..count], fixed)
      == times_pending(scene.goal, parents.partials[next..count], fixed)
        + times_under(scene.goal, children.partials[..result.0], fixed)
        + times_finished(finishes[..result.1], fixed)
  }

  simd512.enable()
  failure_columns = tables.columns[tables.columns.size - 1]
  var at = next, child_count: Size = 0, finish_count: Size = 0
  while at < count and max(child_count, finish_count) < batch_size {
    // Each child's blockers end before the next one's start, so writing those can't change them.
    invariant every child in children.partials[..child_count] {
      scene.describes(child, lanes)
        and child.is_stored(children.blockers, length + 1, child_count * (length + 1))
    }

    invariant every fixed: u64 {
      times_pending(scene.goal, (old parents).partials[old next..count], fixed)
        == times_pending(scene.goal, parents.partials[at..count], fixed)
          + times_under(scene.goal, children.partials[..child_count], fixed)
          + times_finished(finishes[..finish_count], fixed)
    }

    (parent, condition) = take_choice<lanes>(scene, length, count, edit parents, edit at)
    blockers_at = child_count * (length + 1)
    (child, finish) = keep_condition(
      scene,
      tables,
      failure_columns,
      parent,
      condition,
      parents.blockers[parent.blockers_at..parent.blockers_at + length],
      edit children.blockers[blockers_at..blockers_at + length + 1],
    )

    add_finish(finish, edit finishes, edit finish_count)
    add_child<lanes>(
      scene,
      length + 1,
      Partial { ..child, blockers_at: u32(blockers_at) },
      edit children,
      edit child_count,
    )
  }

  next = at
  (child_count, finish_count)
}

inline fn fewest_among(
  rows: [u64; max_rows + 1],
  set: u32,
  considered: Int,
  open: u64,
  so_far: u64,
) -> u64 {
  proved require rows[max_rows] == u64.max_value()
  claim result == so_far
    or result == open
    or any at in 0..max_rows { has_bit32(set, at) and result == (rows[at] & open) }

  var rest = set, fewest = so_far
  for _ in 0..considered {
    invariant (rest & ~set) == 0
    invariant fewest == so_far
      or fewest == open
      or any at in 0..max_rows { has_bit32(set, at) and fewest == (rows[at] & open) }

    prove rest.trailing_zeros() == max_rows or has_bit32(set, rest.trailing_zeros())
    choices = rows[rest.trailing_zeros()] & open
    rest &= rest -% 1
    fewest = if choices.count_ones() < fewest.count_ones() { choices } else { fewest }
  }

  fewest
}

inline fn choices_of<lanes>(
  scene: ProofOnly<Scene>,
  tables: Tables<lanes>,
  partial: Partial,
) -> u64 {
  proved require tables.are_for(scene) and scene.describes(partial, lanes)
  claim scene.goal.forces(partial.kept, partial.open, result)

  open = partial.open
  proof rows_force_choices(scene.goal, partial.kept, open)
  prove every at in 0..max_rows {
    if has_bit32(partial.failures, at) {
      scene.goal.failures.has(tables.failures[at]) and (tables.failures[at] & partial.kept) == 0
    }
  }

  prove every at in 0..max_rows {
    if has_bit32(partial.earlier, at) {
      scene.goal.earlier.has(tables.earlier[at]) and (tables.earlier[at] & partial.kept) == 0
    }
  }

  for_failure = fewest_among(tables.failures, partial.failures, failures_considered, open, open)
  fewest_among(tables.earlier, partial.earlier, earlier_considered, open, for_failure)
}

// Gives each pattern its choices, and moves those that have some to the front. Returns their
// number.
simd fn find_choices<lanes>(
  scene: ProofOnly<Scene>,
  tables: Tables<lanes>,
  length: Size,
  edit level: Level,
  size: Size,
) -> Size {
  proved require tables.are_for(scene) and size <= level.partials.size
  proved require every partial in level.partials[..size] {
    scene.is_ready(partial, level.blockers, length, lanes)
  }

  claim scene.are_parents(level, 0, result, length, lanes)
  claim every fixed: u64 {
    times_pending(scene.goal, level.partials[..result], fixed)
      == times_under(scene.goal, (old level).partials[..size], fixed)
  }

  spec (given, blockers) = (level.partials[..size], level.blockers)
  edit partials = level.partials[..size]
  var count: Size = 0
  for at in 0..partials.size {
    invariant count <= at and every later in at..size { partials[later] == given[later] }
    invariant every parent in partials[..count] {
      scene.is_ready(parent, blockers, length, lanes) and parent.has_choices()
    }

    invariant every fixed: u64 {
      times_pending(scene.goal, partials[..count], fixed)
        == times_under(scene.goal, given[..at], fixed)
    }

    spec before = partials[..count]
    parent = Partial { ..partials[at], choices: choices_of(scene, tables, partials[at]) }
    prove scene.is_ready(parent, blockers, length, lanes)
    partials[count] = parent
    count += Int(parent.choices != 0)
    prove partials[..count] == before + if parent.choices == 0 { [] } else { [parent] }
  }

  count
}

// Takes the first of the last conditions that are left. Returns its finish, and the condition.
inline fn take_last(edit finishes: [Finish], edit at: Size) -> (Finish, Size) {
  proved require at < finishes.size and every finish in finishes[at..] { finish.has_some() }
  claim result.1 < 64
    and at <= finishes.size
    and every finish in finishes[at..] { finish.has_some() }
  claim finish_total(finishes[at..]) == finish_total((old finishes)[old at..]) - 1
  claim every fixed: u64 {
    times_finished((old finishes)[old at..], fixed)
      == times_finished(finishes[at..], fixed)
        + Int(fixed == (result.0.kept | (u64(1) << result.1)))
  }

  spec (first, rest) = (finishes[at], finishes[at + 1..])
  prove finishes[at..] == [first] + rest and first.has_some()
  proof taking_last_divides(first.kept, first.last)
  edit finish = finishes[at]
  condition = masks.first_set_bit(finish.last)
  finish.last = masks.clear_first_set_bit(finish.last)
  taken = copy finish
  at += Int(taken.last == 0)
  prove finishes[at..] == if taken.last == 0 { rest } else { [taken] + rest }
  (taken, condition)
}

// Sets `patterns` to the finished ones, and returns their number.
simd fn spell_out<lanes>(
  later_columns: [u32; lanes],
  edit finishes: [Finish],
  edit patterns: List<Found>,
) -> Size {
  proved require every finish in finishes { finish.has_some() }
  claim result <= patterns.size
  claim every fixed: u64 {
    masks_of(patterns[..result]).count_of(fixed) == times_finished(old finishes, fixed)
  }

  simd512.enable()
  count = finishes.sum(finish => finish.last.count_ones())
  patterns.grow_to(count, Found {})
  var at: Size = 0
  edit spelled = patterns[..count]
  for done, edit pattern in spelled {
    invariant at <= finishes.size and every finish in finishes[at..] { finish.has_some() }
    invariant done + finish_total(finishes[at..]) == count
    invariant every fixed: u64 {
      masks_of(spelled[..done]).count_of(fixed) + times_finished(finishes[at..], fixed)
        == times_finished(old finishes, fixed)
    }

    (finish, condition) = take_last(edit finishes, edit at)

    later = finish.later & later_columns[condition]
    pattern.fixed = finish.kept | (u64(1) << condition)
    pattern.spread = all_conditions(lanes) ^ empty_lanes<lanes>(k => later & ~later_columns[k])
  }

  proof none_left(finishes[at..])

  count
}

fn Batches.make_level<lanes>(edit self, length: Size) {
  claim @tables == old @tables and length < @levels.size and (old @levels).is_prefix_of(@levels)

  while @levels.size <= length {
    blockers = List.filled(batch_size * @levels.size, u32(0))
    @levels.push(Level { partials: List.filled(batch_size, Partial {}), blockers })
  }
}

// Finishes the first `count` patterns in the level for this length.
fn Batches.finish_level<lanes>(
  edit self,
  scene: ProofOnly<Scene>,
  length: Size,
  count: Size,
  edit found: Collector,
) {
  proved require @tables.are_for(scene)
    and length < @levels.size
    and scene.are_parents(@levels[length], 0, count, length, lanes)
  claim found.follows(old found) and @tables == old @tables
  claim length < @levels.size
    and every shorter in 0..length { @levels[shorter] == (old @levels)[shorter] }
  claim every fixed: u64 {
    found.all.count_of(fixed)
      == (old found).all.count_of(fixed)
        + times_pending(scene.goal, (old @levels)[length].partials[..count], fixed)
  }

  @make_level(length + 1)
  var next: Size = 0
  while next < count {
    invariant found.follows(old found) and @tables == old @tables
    invariant length + 1 < @levels.size
      and every shorter in 0..length { @levels[shorter] == (old @levels)[shorter] }
    invariant scene.are_parents(@levels[length], next, count, length, lanes)
    invariant every fixed: u64 {
      found.all.count_of(fixed)
          + times_pending(scene.goal, @levels[length].partials[next..count], fixed)
        == (old found).all.count_of(fixed)
          + times_pending(scene.goal, (old @levels)[length].partials[..count], fixed)
    }

    (child_count, finish_count) = keep_choices(
      scene,
      @tables,
      length,
      count,
      edit @levels[length],
      edit next,
      edit @levels[length + 1],
      edit @finishes,
    )
    finished = spell_out(@tables.later_columns, edit @finishes[..finish_count], edit @patterns)
    found.add(edit @patterns[..finished])
    unfinished = find_choices(scene, @tables, length + 1, edit @levels[length + 1], child_count)
    if unfinished > 0 { @finish_level(scene, length + 1, unfinished, edit found) }
  }
}

// Finds the patterns that keep `kept`, one of the choices, and perhaps more of the open conditions.
pub simd fn Batches.merge<lanes>(
  edit self,
  goal: ProofOnly<Goal>,
  kept: u64,
  open: u64,
  choices: u64,
  nearby: Nearby,
  edit found: Collector,
) {
  require choices != 0
  proved require nearby.fits_in_batches() and nearby.is_around(goal, kept)
  proved require goal.is_unfinished(kept, open) and (kept & open) == 0
  proved require fits_lanes(open, lanes) and is_within(choices, open)
  claim found.follows(old found)
  claim every fixed: u64 {
    found.all.count_of(fixed)
      == (old found).all.count_of(fixed) + Int(goal.is_pending(kept, open, choices, fixed))
  }

  spec scene = scene_of(goal, kept, nearby)

  simd512.enable()
  @tables.failures[..nearby.failures.size].copy_from(nearby.failures)
  @tables.earlier[..nearby.earlier.size].copy_from(nearby.earlier)
  @tables.earlier_columns = columns_of<lanes>(nearby.earlier)
  @tables.later_columns = columns_of<lanes>(nearby.later)
  @tables.columns.clear()
  for list, rows in nearby.blockers {
    invariant @tables.columns.size == list

    @tables.columns.push(columns_of<lanes>(rows))
  }

  @tables.columns.push(columns_of<lanes>(nearby.failures))

  length = nearby.blockers.size
  @make_level(length)
  edit level = @levels[length]
  spec sets = nearby.blockers.map(rows => agreeing(rows, 0))
  for list, rows in nearby.blockers {
    invariant list <= level.blockers.size
      and every done in 0..list { level.blockers[done] == sets[done] }

    level.blockers[list] = set_of_all(rows)
  }

  proof starts_with_every_row(goal, kept, nearby)
  level.partials[0] = Partial {
    kept,
    open,
    choices,
    failures: set_of_all(nearby.failures),
    earlier: set_of_all(nearby.earlier),
    later: set_of_all(nearby.later),
    sets: proof_only(sets),
  }

  @finish_level(proof_only(scene), length, 1, edit found)
}
