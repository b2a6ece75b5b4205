// Groups the towns that have identical conditions, and classes each group by its outcomes.
import ./rows { Rows }
import ./study { ConditionCount, Town }

// `worked` and `failed` say whether any of its towns had each outcome.
pub data Group { last_town: u32, worked: Bool = false, failed: Bool = false }

// Towns and groups are known by their positions. Groups are in the order of their first towns.
pub type Groups {
  // The conditions that each group's towns share.
  pub readonly rows: Rows,
  pub readonly groups: List<Group>,

  // For each town, the one before it in its group, or itself if it's the first.
  previous_towns: List<u32>,
}

pub fn Group.is_success(self) -> Bool { not @failed }

pub fn Group.is_contradiction(self) -> Bool { @worked and @failed }

pub fn group_towns(count: ConditionCount, towns: [Town]) -> Groups {
  // Each town is listed in the group that has its conditions, and in no other.
  tested claim every group in 0..result.groups.size {
    every town in 0..towns.size {
      result.towns_of(group).has(u32(town)) == (towns[town].conditions == result.rows.masks[group])
    }
  }

  claim every town in towns { result.rows.masks.has(town.conditions) }
  claim every conditions in result.rows.masks {
    any town in towns { town.conditions == conditions }
  }

  tested claim every group in 0..result.groups.size {
    result.groups[group].is_success()
      == every town in towns { town.conditions != result.rows.masks[group] or town.worked }
  }

  var rows = Rows.new(count, towns.size), groups = List<Group>()
  var previous_towns = List.filled(towns.size, u32(0))
  for at, town in towns {
    position = rows.add(town.conditions)
    if position == groups.size { groups.push(Group { last_town: u32(at) }) }

    edit group = groups[position]
    previous_towns[at] = replace(edit group.last_town, u32(at))
    group.worked |= town.worked
    group.failed |= not town.worked
  }

  Groups { rows, groups, previous_towns }
}

// Visits the group's towns, from the last to the first.
pub inline fn Groups.for_each_town(self, group: Size, visit: fn(u32)) {
  var town = @groups[group].last_town
  loop {
    visit(town)
    if @previous_towns[town] == town { return }
    town = @previous_towns[town]
  }
}

pub fn Groups.towns_of(self, group: Size) -> List<u32> {
  var towns = List<u32>()
  @for_each_town(group, town => towns.push(town))
  towns.reverse()
  towns
}

// Returns the conditions of the successes, or those of the failures. Contradictions are classed as
// failures too.
pub fn Groups.classed(self, as_success: Bool) -> List<u64> {
  var found = List.filled(@groups.size, u64(0)), count: Size = 0
  for at, group in @groups {
    found[count] = @rows.masks[at]
    count += Int(group.is_success() == as_success)
  }

  found.truncate(count)
  found
}

test "groups identical towns, wherever they are in the table" {
  grouped = group_towns(2, [
    Town { conditions: 1, worked: true },
    Town { conditions: 2, worked: true },
    Town { conditions: 3, worked: false },
    Town { conditions: 1, worked: true },
    Town { conditions: 2, worked: false },
  ])

  expect List.filled_by(3, group => grouped.towns_of(group)) == [[0, 3], [1, 4], [2]]
  expect grouped.groups.map(group => group.is_success()) == [true, false, false]
  expect grouped.groups.map(group => group.is_contradiction()) == [false, true, false]
  expect grouped.classed(as_success: true) == [1] and grouped.classed(as_success: false) == [2, 3]
}
