// Takes a study through grouping, merging and choosing, and checks the answer before it's reported.
import ./cover { Cover }
import ./groups { Groups, group_towns }
import ./merge
import ./merged { Merged }
import ./pattern { Pattern, all_conditions }
import ./rows { Rows }
import ./study { Study }
import ./unobserved { is_fully_observed }

pub data Settings { allow_unobserved: Bool, list_merged: Bool, search_steps: Int }

// `cover` has the combinations that are reported.
pub data Findings { groups: Groups, merged: Merged, cover: Cover }

fn is_covered(combinations: [Pattern], conditions: u64) -> Bool {
  combinations.any(combination => combination.covers(conditions))
}

fn covers_just_the_successes(combinations: [Pattern], grouped: Groups) -> Bool {
  grouped.all((conditions, group) => is_covered(combinations, conditions) == group.is_success())
}

pub fn analyze(study: Study, settings: Settings) -> Findings {
  // No combination covers a town where the program failed.
  claim every town in study.towns {
    if not town.worked {
      every combination in result.cover.patterns { not combination.covers(town.conditions) }
    }
  }

  // Each town where it worked is under a combination, unless it failed in an identical town.
  claim every town in study.towns {
    if town.worked {
      is_covered(result.cover.patterns, town.conditions)
        or any twin in study.towns { twin.conditions == town.conditions and not twin.worked }
    }
  }

  // Any two towns with identical conditions but different outcomes are named in one contradiction.
  claim every good in study.towns {
    every bad in study.towns {
      if good.conditions == bad.conditions and good.worked and not bad.worked {
        result.groups.get(good.conditions) is some(group)
          and group.is_contradiction()
          and group.worked.has(good.name)
          and group.failed.has(bad.name)
      }
    }
  }

  // Without permission, whatever a combination covers was seen in some town.
  claim if not settings.allow_unobserved {
    every combination in result.cover.patterns {
      every row: u64 {
        if row <= all_conditions(study.condition_count()) and combination.covers(row) {
          any town in study.towns { town.conditions == row }
        }
      }
    }
  }

  count = study.condition_count()
  grouped = group_towns(study.towns)

  // These are sorted so that the order of the table's rows can't affect the answer.
  successes = groups.successes(grouped).sorted()
  merged = if settings.allow_unobserved {
    merge.with_unobserved(count, successes, groups.failures(grouped), settings.list_merged)
  } else {
    merge.observed_only(count, successes, settings.list_merged)
  }

  chosen = cover.choose(merged.shortest, Rows.of(count, successes), settings.search_steps)
  if not covers_just_the_successes(chosen.patterns, grouped) {
    panic("the combinations miss a success or cover a failure")
  }

  if not settings.allow_unobserved
      and not chosen.patterns.all(each => is_fully_observed(count, each, grouped)) {
    panic("a combination covers an unobserved pattern without permission")
  }

  Findings { groups: grouped, merged, cover: chosen }
}
