// The drafters' table, once it's been read: the towns, with their conditions and outcomes.
import ./pattern { ConditionCount }

// Bit i of `conditions` is set if the town has the study's condition i.
pub data Town { conditions: u64, worked: Bool }

// The table's rows, in order. The names are run together, and `name_ends` says where each ends.
pub type Towns {
  pub readonly all: List<Town> = [],
  pub readonly names: Text = "",
  name_ends: List<Size> = [],
}

pub Towns is Equal

pub fn Towns.new() -> Towns { Towns {} }

pub inline fn Towns.name(self, town: Size) -> Str {
  @names[if town == 0 { 0 } else { @name_ends[town - 1] }..@name_ends[town]]
}

pub inline fn Towns.prefetch_names(self, towns: [u32]) {
  for town in towns { @names.bytes.prefetch(@name_ends[town] - 1) }
}

pub inline fn Towns.add(edit self, name: Str, town: Town) {
  claim @all == old @all + [town]

  @all.push(town)
  @names.add(name)
  @name_ends.push(@names.size)
}

pub fn Towns.reserve(edit self, count: Size, name_bytes: Size) {
  @all.reserve_exact(count)
  @names.reserve(name_bytes)
  @name_ends.reserve_exact(count)
}

pub fn Towns.add_all(edit self, more: Towns) {
  @all.extend(more.all)
  for end in more.name_ends { @name_ends.push(@names.size + end) }
  @names.add(more.names)
}

pub data Study { conditions: List<Text>, outcome: Text, towns: Towns }

pub fn Study.condition_count(self) -> ConditionCount { @conditions.size }
