// Groups the towns that have identical conditions, and classes each group by its outcomes.
import ./study { Town }

// `worked` and `failed` are the names of the towns with each outcome.
pub data Group { worked: List<Text> = [], failed: List<Text> = [] }

// The key is the conditions that a group's towns share.
pub type Groups = Map<u64, Group>

pub fn Group.is_success(self) -> Bool { @failed.is_empty() }

pub fn Group.is_contradiction(self) -> Bool { not @worked.is_empty() and not @failed.is_empty() }

spec fn is_listed(groups: Groups, town: Town) -> Bool {
  groups.get(town.conditions) is some(group)
    and if town.worked { group.worked.has(town.name) } else { group.failed.has(town.name) }
}

pub fn group_towns(towns: [Town]) -> Groups {
  claim every town in towns { is_listed(result, town) }
  claim every conditions, _ in result {
    any town in towns { town.conditions == conditions }
  }

  claim every conditions, group in result {
    group.is_success() or any town in towns { town.conditions == conditions and not town.worked }
  }

  var groups = Map<u64, Group>()
  for at, town in towns {
    invariant every done in towns[..at] { is_listed(groups, done) }

    edit group = groups.get_or_insert(town.conditions, Group {})
    if town.worked { group.worked.push(town.name) } else { group.failed.push(town.name) }
  }

  groups
}

pub fn successes(groups: Groups) -> List<u64> {
  groups.filter_map((conditions, group) => if group.is_success() { conditions } else { none })
}

// Contradictions are classed as failures too.
pub fn failures(groups: Groups) -> List<u64> {
  groups.filter_map((conditions, group) => if group.is_success() { none } else { conditions })
}

test "groups identical towns, wherever they are in the table" {
  groups = group_towns([
    Town { name: "Ash", conditions: 1, worked: true },
    Town { name: "Bay", conditions: 2, worked: true },
    Town { name: "Cove", conditions: 3, worked: false },
    Town { name: "Dale", conditions: 1, worked: true },
    Town { name: "Elm", conditions: 2, worked: false },
  ])

  expect groups.values() == [
    Group { worked: ["Ash", "Dale"] },
    Group { worked: ["Bay"], failed: ["Elm"] },
    Group { failed: ["Cove"] },
  ]
  expect groups.values().map(group => group.is_success()) == [true, false, false]
  expect groups.values().map(group => group.is_contradiction()) == [false, true, false]
  expect successes(groups) == [1] and failures(groups) == [2, 3]
}
