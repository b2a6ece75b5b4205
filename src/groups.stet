// Groups the towns that have identical conditions, and classes each group by its outcomes.
import ./cutoffs { Class, Cutoffs }
import ./method { class_in }
import ./pattern { ConditionCount }
import ./rows { Rows }
import ./study { Town }

// `worked` and `failed` count its towns that had each outcome.
pub data Group { last_town: u32, worked: u32 = 0, failed: u32 = 0 }

// Towns and groups are known by their positions. Groups are in the order of their first towns.
pub type Groups {
  // The conditions that each group's towns share.
  pub readonly rows: Rows,
  pub readonly groups: List<Group>,
  pub readonly cutoffs: Cutoffs,

  // For each town, the one before it in its group, or itself if it's the first.
  previous_towns: List<u32>,
  pub readonly towns: [Town],
}
  claim @groups.size == @rows.masks.size and @previous_towns.size == @towns.size
  claim every town in @towns { @rows.masks.has(town.conditions) }
  claim are_chained(@towns, @previous_towns)
  claim every at, group in @groups { group.sums_up(@towns, @rows.masks[at]) }

// True if each town leads to the nearest one before it that has the same conditions.
spec fn are_chained(towns: [Town], previous_towns: [u32]) -> Bool {
  towns.size <= previous_towns.size and every at, town in towns {
    previous = previous_towns[at]
    previous <= at and towns[previous].conditions == town.conditions and every earlier in 0..at {
      if towns[earlier].conditions == town.conditions { earlier <= previous < at }
    }
  }
}

// True if the group has the last town with these conditions, and the outcomes of them all.
spec fn Group.sums_up(self, towns: [Town], conditions: u64) -> Bool {
  @last_town < towns.size
    and towns[@last_town].conditions == conditions
    and (every at, town in towns {
      if town.conditions == conditions { at <= @last_town }
    })
    and @worked == towns.count(town => town.conditions == conditions and town.worked)
    and @failed == towns.count(town => town.conditions == conditions and not town.worked)
}

pub fn Group.town_count(self) -> Int { Int(@worked) + @failed }

pub fn Group.is_contradiction(self) -> Bool { @worked > 0 and @failed > 0 }

pub fn group_towns(count: ConditionCount, towns: [Town], cutoffs: Cutoffs) -> Groups {
  claim result.towns == towns and result.rows.condition_count == count and result.cutoffs == cutoffs
  claim towns.size <= 1 << 32

  // Each town is listed in the group that has its conditions, and in no other.
  claim every group in 0..result.groups.size {
    every town in 0..towns.size {
      result.towns_of(group).has(u32(town)) == (towns[town].conditions == result.rows.masks[group])
    }
  }

  claim every town in towns { result.rows.masks.has(town.conditions) }
  claim every conditions in result.rows.masks {
    any town in towns { town.conditions == conditions }
  }

  claim every group in 0..result.groups.size {
    result.class_of(group) == class_in(towns, result.rows.masks[group], cutoffs)
  }

  var rows = Rows.new(count, towns.size), groups = List<Group>()
  var previous_towns = List.filled(towns.size, u32(0))
  for at, town in towns {
    invariant rows.condition_count == count and groups.size == rows.masks.size
    invariant every earlier in towns[..at] { rows.masks.has(earlier.conditions) }
    invariant every index, group in groups { group.sums_up(towns[..at], rows.masks[index]) }

    position = rows.add(town.conditions)
    if position == groups.size { groups.push(Group { last_town: u32(at) }) }

    edit group = groups[position]
    previous_towns[at] = replace(edit group.last_town, u32(at))
    group.worked += u32(Int(town.worked))
    group.failed += u32(Int(not town.worked))
  }

  Groups { rows, groups, cutoffs, previous_towns, towns }
}

pub fn Groups.group_of(self, town: Size) -> Size {
  require town < @towns.size
  claim result < @groups.size and @rows.masks[result] == @towns[town].conditions

  @rows.position_of(@towns[town].conditions) else panic("every town is in a group")
}

pub fn Groups.class_of(self, group: Size) -> Class {
  require group < @groups.size
  claim result == class_in(@towns, @rows.masks[group], @cutoffs)

  prove @groups[group].town_count() == @towns.count(town => town.conditions == @rows.masks[group])
  @cutoffs.class_of(@groups[group].worked, @groups[group].failed)
}

pub fn Groups.class_of_town(self, town: Size) -> Class {
  require town < @towns.size
  claim result == class_in(@towns, @towns[town].conditions, @cutoffs)

  @class_of(@group_of(town))
}

// Visits the group's towns, from the last to the first.
pub inline fn Groups.for_each_town(self, group: Size, visit: fn(Int)) {
  var town = @groups[group].last_town
  loop {
    decreases town

    visit(town)
    if @previous_towns[town] == town { return }
    town = @previous_towns[town]
  }
}

pub fn Groups.towns_of(self, group: Size) -> List<u32> {
  require group < @groups.size
  claim every town in result { town < @towns.size }
  claim every at, town in @towns {
    (any listed in result { listed == at }) == (town.conditions == @rows.masks[group])
  }

  var towns = List<u32>()
  @for_each_town(group, town => {
    invariant town < @towns.size and @towns[town].conditions == @rows.masks[group]
    invariant every at, other in @towns {
      (any listed in towns { listed == at })
        == (at > town and other.conditions == @rows.masks[group])
    }

    towns.push(u32(town))
  })

  towns.reverse()
  towns
}

// Returns the conditions of the groups in one class.
pub fn Groups.classed(self, class: Class) -> List<u64> {
  claim result.all_distinct(row => row)
  claim every row in result { @rows.masks.has(row) }
  claim every at, row in @rows.masks { result.has(row) == (@class_of(at) == class) }

  var found = List.filled(@groups.size, u64(0)), count: Size = 0
  for at in 0..@groups.size {
    invariant every row in found[..count] { @rows.masks[..at].has(row) }

    // Every row is stored, but it only stays in `found[..count]` if it's in the class.
    invariant every earlier in 0..at {
      found[..count].has(@rows.masks[earlier]) == (@class_of(earlier) == class)
    }

    found[count] = @rows.masks[at]
    count += Int(@class_of(at) == class)
  }

  found.truncate(count)
  found
}

// Compares the shares of their towns where the program worked, exactly, and then their sizes.
fn Group.ranks_above(self, other: Group) -> Bool {
  (i128(@worked) * other.town_count(), @town_count())
    > (i128(other.worked) * @town_count(), other.town_count())
}

// Returns the groups' positions in the truth table's order. The sort is stable, so groups that tie
// stay in the order of their first towns.
pub fn Groups.ranked(self) -> List<Int> {
  claim is_permutation(result, range_list(0, @groups.size))

  var positions = List.filled_by(@groups.size, at => at)
  positions.sort_with((a, b) => @groups[a].ranks_above(@groups[b]))
  positions
}

test "groups identical towns, wherever they are in the table" {
  towns = [
    Town { conditions: 1, worked: true },
    Town { conditions: 2, worked: true },
    Town { conditions: 3, worked: false },
    Town { conditions: 1, worked: true },
    Town { conditions: 2, worked: false },
  ]

  grouped = group_towns(2, towns, Cutoffs {})
  expect List.filled_by(3, group => grouped.towns_of(group)) == [[0, 3], [1, 4], [2]]
  expect List.filled_by(3, group => grouped.class_of(group)) == [:success, :failure, :failure]
  expect grouped.groups.map(group => group.is_contradiction()) == [false, true, false]
  expect grouped.classed(:success) == [1] and grouped.classed(:failure) == [2, 3]
}

test "ranks by exact consistency, then by size, then by the first town" {
  // The first two would both be printed as 66%, and the larger one is less consistent.
  outcomes = [(66, 34), (2, 1), (0, 1), (1, 0), (4, 2), (0, 2), (1, 0)]
  var towns = List<Town>()
  for row, (worked, failed) in outcomes {
    towns.grow_by(worked, Town { conditions: u64(7 - row), worked: true })
    towns.grow_by(failed, Town { conditions: u64(7 - row), worked: false })
  }

  expect group_towns(3, towns, Cutoffs {}).ranked() == [3, 6, 4, 1, 0, 5, 2]
}
