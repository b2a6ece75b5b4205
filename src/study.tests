import tasks

fn refusal(input: [u8]) -> Text {
  _ = parse(input) catch e { return "{e.line}: {e.message}" }
  "accepted"
}

fn table_with_conditions(count: Size) -> Text {
  names = List.filled_by(count, i => "c{i}").join(",")
  "town,{names},worked\nAsh,{"no,".repeat(count - 1)}yes,no\n"
}

test "reads the conditions and outcome of each town" {
  expect parse("town,mayor,rail,worked\nAsh,yes,no,yes\nBay,0,1,0\n") == Study {
    conditions: ["mayor", "rail"],
    outcome: "worked",
    towns: [
      Town { name: "Ash", conditions: 0b01, worked: true },
      Town { name: "Bay", conditions: 0b10, worked: false },
    ],
  }
}

test "reads what spreadsheets write" {
  plain = parse("town,mayor,worked\nAsh,yes,no\nBay,no,yes")
  expect parse("\u{feff};mayor;worked\r\nAsh;TRUE;FALSE\r\n;;\r\n\r\nBay; N ;Y\r\n") == plain
  expect parse("town\tmayor\tworked\n\"Ash\"\t1\t0\nBay\t0\t1\n") == plain
}

test "a missing or unclear answer is never guessed" {
  cell = each("", "?", "2", "0.5", "maybe", "yes no")
  expect refusal("town,mayor,worked\nAsh,{cell},yes")
    == "2: \"mayor\" must be yes or no, but is \"{cell}\""
  expect refusal("town,mayor,worked\n\nAsh,yes,{cell}")
    == "3: \"worked\" must be yes or no, but is \"{cell}\""
}

test "says what's wrong with a table, and where" {
  expect refusal("") == "1: the table is empty"
  expect refusal("town,a,worked\n") == "1: no towns follow the header"
  expect refusal("town,worked\nAsh,1")
    == "1: expected columns for the town, its conditions and the outcome"
  expect refusal("Ash,yes,no\nBay,no,no") == "1: expected the columns' names, but found answers"
  expect refusal("town,,worked\nAsh,1,1") == "1: column 2 has no name"
  expect refusal("town,a,A,worked\nAsh,1,1,1") == "1: two columns are named \"A\""
  expect refusal("town,a,worked\nAsh,1") == "2: expected 3 cells, but found 2"
  expect refusal("town,a,worked\nAsh,1,1\nBay,1,1,1") == "3: expected 3 cells, but found 4"
  expect refusal("town,a,worked\n,1,1") == "2: the town has no name"
  expect refusal("town,a,worked\nAsh,1,1\nash,0,0") == "3: two towns are named \"ash\""
  expect refusal("town,a,worked\n\"Ash,1,1") == "2: a quote isn't closed"
  expect refusal(concat(["town,a,worked\nAsh", [u8(0xe9)], ",1,1"])) == "2: the text isn't UTF-8"
}

test "a mask holds 64 conditions" {
  expect parse(table_with_conditions(64)).towns[0].conditions == u64(1) << 63
  expect refusal(table_with_conditions(65))
    == "1: there are 65 conditions, and at most 64 can be compared"
}

test "damaged input is read or refused, with no panic or hang" (position: u16, new_byte: u8?) {
  var input = copy "town,a,b,worked\r\n\"Ash, é\",yes,0,1\n,,,\nBay,n,true,no\n".bytes
  index = Int(position) % input.size
  if new_byte is some(byte) { input[index] = byte } else { input.truncate(index) }
  _ = tasks.isolated(limits: tasks.Limits { cpu: :total(1s) }, () => refusal(input))
}
