// What a batch's patterns stand for, and why a step of the batch keeps that true.
part of batches

// The rows that the sets refer to, as they were when `kept` was all that was kept. `sources` has
// each list of blockers then, and then the failures.
spec data Scene {
  goal: Goal,
  kept: u64,
  failures: List<u64>,
  earlier: List<u64>,
  sources: List<List<u64>>,
}

spec fn Scene.source(self, list: Int) -> [u64] {
  if 0 <= list < @sources.size { @sources[list] } else { @failures }
}

spec fn Scene.is_sound(self) -> Bool {
  @failures.size <= max_rows
    and @earlier.size <= max_rows
    and @sources.last() == @failures
    and are_covered(@failures, @goal.failures, @kept)
    and are_covered(@earlier, @goal.earlier, @kept)
}

spec fn Tables.are_for<lanes>(self, scene: Scene) -> Bool {
  scene.is_sound()
    and scene.failures.is_prefix_of(@failures)
    and @failures[max_rows] == u64.max_value()
    and scene.earlier.is_prefix_of(@earlier)
    and @earlier[max_rows] == u64.max_value()
    and are_columns_of(@earlier_columns, scene.earlier)
    and @columns.size == scene.sources.size
    and every list, columns in @columns { are_columns_of(columns, scene.sources[list]) }
}

// True if keeping `more` too would leave some row in each of the sets.
spec fn Scene.leaves_some(self, sets: [u32], more: u64) -> Bool {
  every list, set in sets { (set & agreeing(@source(list), more)) != 0 }
}

// True if the sets tell whether the kept conditions would stay blocked, whatever else is kept.
spec fn Scene.has_blockers(self, kept: u64, sets: [u32]) -> Bool {
  opaque

  every more: u64 {
    if (kept & more) == 0 {
      @goal.blocks_all(kept, kept | more) == @leaves_some(sets, more)
    }
  }
}

// True if the pattern's sets are right. This says nothing of its choices.
spec fn Scene.describes(self, partial: Partial, lanes: Int) -> Bool {
  is_within(@kept, partial.kept)
    and (partial.kept & partial.open) == 0
    and fits_lanes(partial.open, lanes)
    and @goal.is_unfinished(partial.kept, partial.open)
    and partial.failures == agreeing(@failures, partial.kept)
    and partial.earlier == agreeing(@earlier, partial.kept)
    and partial.sets.size + 1 >= @sources.size
    and @has_blockers(partial.kept, partial.sets)
}

// True if the pattern has `length` sets of blockers, and they're in its level's list before `end`.
spec fn Partial.is_stored(self, blockers: [u32], length: Int, end: Int) -> Bool {
  @sets.size == length
    and @blockers_at + length <= end <= blockers.size
    and blockers[@blockers_at..@blockers_at + length] == @sets
}

spec fn Partial.has_choices(self) -> Bool { @choices != 0 and is_within(@choices, @open) }

spec fn Finish.has_some(self) -> Bool { @last != 0 and (@kept & @last) == 0 }

spec fn Scene.is_ready(self, partial: Partial, blockers: [u32], length: Int, lanes: Int) -> Bool {
  @describes(partial, lanes) and partial.is_stored(blockers, length, blockers.size)
}

// True if the level's patterns from `start` up to `end` are ready to try their choices.
spec fn Scene.are_parents(
  self,
  level: Level,
  start: Int,
  end: Int,
  length: Int,
  lanes: Int,
) -> Bool {
  0 <= start <= end <= level.partials.size and every parent in level.partials[start..end] {
    @is_ready(parent, level.blockers, length, lanes) and parent.has_choices()
  }
}

// These count how many times a pattern is yet to come from each part of a batch.
spec fn times_pending(goal: Goal, parents: [Partial], fixed: u64) -> Int {
  parents.count(parent => goal.is_pending(parent.kept, parent.open, parent.choices, fixed))
}

spec fn times_under(goal: Goal, children: [Partial], fixed: u64) -> Int {
  children.count(child => goal.is_under(child.kept, child.open, fixed))
}

spec fn times_finished(finishes: [Finish], fixed: u64) -> Int {
  finishes.count(finish => is_finish(finish.kept, finish.last, fixed))
}

// The sets give the same answers about the failures and the earlier successes as the goal's lists.
proof fn sets_stand_for_rows(scene: Scene, kept: u64) {
  require scene.is_sound(), is_within(scene.kept, kept)
  claim (agreeing(scene.failures, kept) == 0) == keeps_out(scene.goal.failures, kept)
  claim (agreeing(scene.earlier, kept) == 0) == keeps_out(scene.goal.earlier, kept)

  none_agree(scene.failures, kept)
  none_agree(scene.earlier, kept)
  prove every row: u64 {
    if (row & kept) == 0 { (row & scene.kept) == 0 }
  }
}

proof fn sets_stand_for_blockers(scene: Scene, kept: u64, condition: u64) {
  require scene.is_sound(),
    is_within(scene.kept, kept),
    is_single(condition),
    (kept & condition) == 0
  claim ((agreeing(scene.failures, kept) & ~agreeing(scene.failures, condition)) != 0)
    == scene.goal.blocks(condition, kept | condition)

  some_block(scene.failures, kept, condition)
  prove every row: u64 {
    if (row & (kept | condition)) == condition { (row & scene.kept) == 0 }
  }
}

// True if `after` is the sets of blockers once the condition is kept too.
spec fn Scene.narrows(
  self,
  before: [u32],
  condition: u64,
  newly_blocked: u32,
  after: [u32],
) -> Bool {
  after.size == before.size + 1
    and after[before.size] == newly_blocked
    and every list, set in before { after[list] == (set & agreeing(@source(list), condition)) }
}

proof fn narrowing_keeps_blockers(
  scene: Scene,
  kept: u64,
  condition: u64,
  before: [u32],
  after: [u32],
) {
  spec newly_blocked = agreeing(scene.failures, kept) & ~agreeing(scene.failures, condition)

  require scene.is_sound(),
    is_within(scene.kept, kept),
    is_single(condition),
    (kept & condition) == 0
  require before.size + 1 >= scene.sources.size, scene.has_blockers(kept, before)
  require scene.narrows(before, condition, newly_blocked, after)

  claim scene.has_blockers(kept | condition, after)

  prove every more: u64 {
    if ((kept | condition) & more) == 0 {
      scene.goal.blocks_all(kept | condition, (kept | condition) | more)
        == scene.leaves_some(after, more)
    }
  } by {
    spec all = (kept | condition) | more
    prove (kept | (condition | more)) == all and ((kept | more) | condition) == all
    prove (kept & (condition | more)) == 0 and ((kept | more) & condition) == 0
    blocks_one_more(scene.goal, kept, condition, all)
    prove scene.goal.blocks_all(kept, all) == scene.leaves_some(before, condition | more)
    prove every list in 0..before.size {
      (after[list] & agreeing(scene.source(list), more))
        == (before[list] & agreeing(scene.source(list), condition | more))
    } by {
      agreeing_on_both(scene.source(list), condition, more)
    }

    sets_stand_for_blockers(scene, kept | more, condition)
    agreeing_on_both(scene.failures, kept, more)
    prove (newly_blocked & agreeing(scene.failures, more))
      == (agreeing(scene.failures, kept | more) & ~agreeing(scene.failures, condition))
  }
}

// True if the sorting's bits for condition k are what the vectors work out from the sets.
spec fn Scene.sorts_lane(self, kept: u64, sets: [u32], sorting: Sorting, k: Int) -> Bool {
  failures = agreeing(@failures, kept)
  column = agreeing(@failures, only(k))
  has_bit(sorting.useful, k)
      == (has_bit(sorting.undecided, k)
        and (failures & ~column) != 0
        and @leaves_some(sets, only(k)))
    and has_bit(sorting.last, k) == (has_bit(sorting.useful, k) and (failures & column) == 0)
    and has_bit(sorting.own, k)
      == (has_bit(sorting.last, k)
        and (agreeing(@earlier, kept) & agreeing(@earlier, only(k))) == 0)
}

proof fn lanes_sort(scene: Scene, kept: u64, sets: [u32], sorting: Sorting, condition: u64) {
  require scene.is_sound(),
    is_within(scene.kept, kept),
    (kept & sorting.undecided) == 0,
    is_single(condition)
  require scene.has_blockers(kept, sets),
    every k in 0..64 { scene.sorts_lane(kept, sets, sorting, k) }
  claim scene.goal.sorts(kept, sorting, condition)

  spec lane = masks.first_set_bit(condition)
  only_is_single(lane)
  prove only(lane) == condition
  if (sorting.undecided & condition) != 0 {
    blocks_one_more(scene.goal, kept, condition, kept | condition)
    sets_stand_for_blockers(scene, kept, condition)
    sets_stand_for_rows(scene, kept | condition)
    agreeing_on_both(scene.failures, kept, condition)
    agreeing_on_both(scene.earlier, kept, condition)
  }
}

proof fn has_only_lanes(mask: u64, lanes: Int) {
  require 1 <= lanes <= 64, fits_lanes(mask, lanes)
  claim every k in 0..64 {
    if has_bit(mask, k) { k < lanes }
  } by bits
}

spec fn Partial.without(self, condition: Int) -> Partial {
  Partial { ..self, open: @open ^ only(condition), choices: @choices ^ only(condition) }
}

proof fn takes_choice(scene: Scene, parent: Partial, condition: Int, lanes: Int) {
  spec rest = parent.without(condition)

  require scene.describes(parent, lanes), parent.has_choices(), has_bit(parent.choices, condition)

  claim condition < lanes and only(condition) == u64(1) << condition
  claim scene.describes(rest, lanes) and is_within(rest.choices, rest.open)
  claim ((rest.kept | rest.open) & only(condition)) == 0
  claim not keeps_out(scene.goal.failures, rest.kept | only(condition))
  claim every fixed: u64 {
    times_pending(scene.goal, [parent], fixed)
      == times_pending(scene.goal, if rest.choices == 0 { [] } else { [rest] }, fixed)
        + Int(scene.goal.is_under(rest.kept | only(condition), rest.open, fixed))
  }

  only_is_single(condition)
  has_only_lanes(parent.open, lanes)
  prove (parent.choices & only(condition)) != 0 and (parent.open & only(condition)) != 0
  choosing_divides(scene.goal, parent.kept, parent.open, parent.choices, only(condition))
  drops_choice(parent.kept, parent.open, parent.choices, only(condition))
  prove is_within(rest.open, parent.open) and fits_lanes(rest.open, lanes)
}

spec fn finish_total(finishes: [Finish]) -> Int { finishes.sum(finish => finish.last.count_ones()) }

proof fn none_left(finishes: [Finish]) {
  require every finish in finishes { finish.has_some() }
  claim finish_total(finishes) >= finishes.size

  prove every finish in finishes { finish.last.count_ones() >= 1 }
}

proof fn taking_last_divides(kept: u64, last: u64) {
  spec condition = only(masks.first_set_bit(last))
  spec rest = masks.clear_first_set_bit(last)

  require last != 0, (kept & last) == 0

  claim (kept & rest) == 0 and rest.count_ones() == last.count_ones() - 1
  claim every fixed: u64 {
    Int(is_finish(kept, last, fixed))
      == Int(is_finish(kept, rest, fixed)) + Int(fixed == (kept | condition))
  }

  only_is_single(masks.first_set_bit(last))
  prove rest == (last ^ condition)
  finishing_divides(kept, last, condition)
}

spec fn scene_of(goal: Goal, kept: u64, nearby: Nearby) -> Scene {
  Scene {
    goal,
    kept,
    failures: nearby.failures,
    earlier: nearby.earlier,
    sources: nearby.blockers + [nearby.failures],
  }
}

proof fn starts_with_every_row(goal: Goal, kept: u64, nearby: Nearby) {
  spec scene = scene_of(goal, kept, nearby)
  spec sets = nearby.blockers.map(rows => agreeing(rows, 0))

  require nearby.fits_in_batches(), nearby.is_around(goal, kept)

  claim agreeing(nearby.failures, 0) == agreeing(nearby.failures, kept)
  claim agreeing(nearby.earlier, 0) == agreeing(nearby.earlier, kept)
  claim scene.has_blockers(kept, sets)

  prove every row in nearby.failures { (row & kept) == 0 } by { prove nearby.failures.has(row) }
  prove every row in nearby.earlier { (row & kept) == 0 } by { prove nearby.earlier.has(row) }
}
