const four_conditions = Study { conditions: ["a", "b", "c", "d"], outcome: "worked", towns: [] }

fn words(fixed: u64, present: u64) -> Text {
  where_clause(four_conditions, Pattern { fixed, present })
}

test "a pattern reads as a clause" {
  expect words(0b0000, 0b0000) == "whatever the conditions"
  expect words(0b0010, 0b0010) == `where "b" is present`
  expect words(0b1001, 0b0000) == `where "a" and "d" are absent`
  expect words(0b1111, 0b1101) == `where "a", "c" and "d" are present, and "b" is absent`
}

test "a name can't pass for two, start a line or control the terminal" {
  expect town_list(["Ash", "Bay, East", "Cove\n\u{1b}[2J"])
    == "Ash, \"Bay, East\", Cove\u{fffd}\u{fffd}[2J"
  expect quoted("a\nb") == "\"a\u{fffd}b\""
}
