// The cut-offs by which each observed pattern is classed.

pub type Consistency = Int where 51 <= it <= 100
pub type MinTowns = Int where it >= 1

// A report without cut-offs calls every contradiction a failure, and has no list of unexplained
// towns for those that are too rare. So the defaults hold unless a cut-off was given.
pub data Cutoffs {
  consistency: Consistency = 100,
  min_towns: MinTowns = 1,
  are_given: Bool = false,
} where are_given or (consistency == 100 and min_towns == 1)

pub table Class | in_words: Str {
  success       | "success"
  too_rare      | "too rare"
  failure       | "failure"
}

pub fn Cutoffs.of(consistency: Consistency?, min_towns: MinTowns?) -> Cutoffs {
  Cutoffs {
    consistency: consistency else 100,
    min_towns: min_towns else 1,
    are_given: consistency is not none or min_towns is not none,
  }
}

// Classes a pattern by how many of its towns had each outcome.
pub fn Cutoffs.class_of(self, worked: u32, failed: u32) -> Class {
  town_count = Int(worked) + failed
  if 100 * Int(worked) < @consistency * town_count { return :failure }

  if town_count < @min_towns { :too_rare } else { :success }
}

test "consistency is compared exactly" {
  expect Cutoffs.of(66, none).class_of(2, 1) == :success
  expect Cutoffs.of(67, none).class_of(2, 1) == :failure
  expect Cutoffs.of(75, none).class_of(3, 1) == :success
  expect Cutoffs.of(51, none).class_of(1, 1) == :failure
  expect Cutoffs {}.class_of(u32.max_value(), 1) == :failure
}

test "a failure is never too rare" {
  expect Cutoffs.of(none, 3).class_of(0, 1) == :failure
  expect Cutoffs.of(none, 3).class_of(1, 1) == :failure
  expect Cutoffs.of(none, 3).class_of(2, 0) == :too_rare
  expect Cutoffs.of(none, 3).class_of(3, 0) == :success
}

test "the towns where it failed count toward the minimum" {
  expect Cutoffs.of(60, 3).class_of(2, 1) == :success
}
