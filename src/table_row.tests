import ./reader { refusal }

test "a missing or unclear answer is never guessed" {
  cell = each("", "?", "2", "0.5", "maybe", "yes no")
  expect refusal("town,mayor,worked\nAsh,{cell},yes")
    == "2: \"mayor\" must be yes or no, but is \"{cell}\""
  expect refusal("town,mayor,worked\n\nAsh,yes,{cell}")
    == "3: \"worked\" must be yes or no, but is \"{cell}\""
}

// The tables above are too short for the quick reader's windows.
test "an unclear answer is refused in a long table too, in any column" {
  cell = each("", " ", "ye", "yess", "nO.", "tru", "10", "\u{11}", "\u{19}", "y\rn", "\"y\"\"\"")
  names = List.filled_by(31, column => "c{column}").join(",")
  rows = List.filled_by(3, town => "t{town}{",no".repeat(31)}\n")
  for column in 0..31 {
    unclear = "Ash{",no".repeat(column)},{cell}{",yes".repeat(30 - column)}\n"
    problem = if cell.has('\r') {
      "a CR isn't followed by an LF"
    } else {
      "\"c{column}\" must be yes or no"
    }

    expect refusal("town,{names}\n{rows[0]}{unclear}{rows[1]}{rows[2]}").starts_with("3: {problem}")
  }
}
