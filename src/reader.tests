// Tests of whole tables. The tests of the reader's parts use the `pub` helpers too.
import random
import tasks
import ./pattern { ConditionCount }
import ./study { Town, Towns }

pub fn refusal(input: [u8]) -> Text {
  _ = parse(input) catch e { return "{e.line}: {e.mistake.message()}" }
  "accepted"
}

pub fn one_of(edit rng: random.Rng, choices: [Text]) -> Text { choices[rng.below(choices.size)] }

// Writes a row in any of the ways that README.md allows, perhaps with an empty row on either side.
pub fn written_row(edit rng: random.Rng, cells: [Text], separator: Char) -> Text {
  spaces: List<Text> = ["", "", " ", if separator == '\t' { "  " } else { "\t" }]
  empty_rows: List<Text> = ["", "", "\n", " \r\n", "{separator}\"\"{separator}\n"]
  var row = one_of(edit rng, empty_rows)
  for at, cell in cells {
    needs_quotes = cell.contains("{separator}") or cell.has('"') or cell.has('\n')
    if at > 0 { row.push_char(separator) }
    row.add(one_of(edit rng, spaces))
    row.add(if needs_quotes or rng.chance(0.1) { "\"{cell.replace("\"", "\"\"")}\"" } else { cell })
    row.add(one_of(edit rng, spaces))
  }

  row + one_of(edit rng, ["\n", "\r\n"]) + one_of(edit rng, empty_rows)
}

fn random_table(edit rng: random.Rng, count: ConditionCount, towns: Size, separator: Char) -> Text {
  answers: List<Text> = [
    "yes", "y", "true", "1", "no", "n", "false", "0", "Yes", "NO", "TRUE", "fAlSe", "Y", "N",
  ]
  names: List<Text> = ["Ash", "a", "St Mary's", "Éze", "x".repeat(61), " padded ", "\u{feff}b"]
  var text = "\n\"the\ntown\""
  for column in 0..=count { text.add("{separator}c{column}") }
  for town in 0..towns {
    text.add(if rng.chance(0.5) { "\n" } else if rng.chance(0.9) { "\r\n" } else { "\n\n" })
    name = "{names[rng.below(names.size)]}{town}"
    text.add(if rng.chance(0.1) { "\"{name}, west\"" } else { name })
    for _ in 0..=count { text.add("{separator}{answers[rng.below(answers.size)]}") }
  }

  text
}

// The quick reader may give up on a valid table only if `may_give_up`.
fn check_quick_reader(text: Str, separator: csv.Separator, may_give_up: Bool) {
  var reader = csv.reader(text, separator)
  header = read_header(edit reader, separator)
  quick = scan.read_towns(rest_of(text, reader), header, separator)
  plain = row_by_row.read_towns(edit reader, header) catch _ {
    expect quick is none
    return
  }

  expect quick == plain or (quick is none and may_give_up)
}

// Tables that are accepted.

test "reads the conditions and outcome of each town" {
  var towns = Towns()
  towns.add("Ash", Town { conditions: 0b01, worked: true })
  towns.add("Bay", Town { conditions: 0b10, worked: false })
  expect parse("town,mayor,rail,worked\nAsh,yes,no,yes\nBay,0,1,0\n")
    == Study { conditions: ["mayor", "rail"], outcome: "worked", towns }
  expect towns.name(0) == "Ash" and towns.name(1) == "Bay"
}

test "reads what spreadsheets write" {
  plain = parse("town,mayor,worked\nAsh,yes,no\nBay,no,yes")
  expect parse("\u{feff};mayor;worked\r\nAsh;TRUE;FALSE\r\n;;\r\n\r\nBay; N ;Y\r\n") == plain
  expect parse("town\tmayor\tworked\n\"Ash\"\t1\t0\nBay\t0\t1\n") == plain
}

test "spaces around a quoted cell are ignored too" {
  expect parse("town, \"mayor, elected\", worked\n \"Ash, Kent\" ,\"yes\"\t, \"no\" \n")
    == parse("town,\"mayor, elected\",worked\n\"Ash, Kent\",yes,no\n")
  expect refusal("town, \"a\", worked\n\n \"Ash\" , \" \", no")
    == "3: \"a\" must be yes or no, but is \"\""

  // A tab that separates cells isn't a space, so the missing answer isn't closed up.
  expect refusal("town\ta\tworked\n\"Ash\" \t\t\"yes\"\t\"no\"")
    == "2: expected 3 cells, but found 4"
}

test "a table is read as it was meant, however it's written" (seed: u64) {
  var rng = random.new(seed)
  endings: List<Text> = ["", ", Kent", ",a,b,1", ";a;b;no", "|a|b|y", "\ta\tb\t0", " \"é\""]
  for separator in ",;\t|".chars {
    column_ending = one_of(edit rng, endings + ["\nb"])
    town_ending = one_of(edit rng, endings)
    conditions = List.filled_by(1 + rng.below(6), at => "c{at}{column_ending}")
    var header: List<Text> = ["town"], towns = Towns()
    header.extend(conditions)
    header.push("worked")
    var text = written_row(edit rng, header, separator)
    for at in 0..1 + rng.below(4) {
      answers = rng.next() >> (63 - conditions.size)
      var cells: List<Text> = ["t{at}{town_ending}"]
      for column in 0..=conditions.size {
        cells.push(
          if ((answers >> column) & 1) == 1 {
            one_of(edit rng, ["yes", "Y", "True", "1"])
          } else {
            one_of(edit rng, ["NO", "n", "false", "0"])
          }
        )
      }

      outcome = u64(1) << conditions.size
      towns.add(cells[0], Town { conditions: answers & ~outcome, worked: answers >= outcome })
      text.add(written_row(edit rng, cells, separator))
    }

    meant: List<Text> = conditions.map(name => name.replace("\n", " "))
    expect parse(text) == Study { conditions: meant, outcome: "worked", towns }
  }
}

// Tables that are refused.

test "says what's wrong with a table, and where" {
  expect refusal("") == "1: the table is empty"
  expect refusal("town,a,worked\n") == "1: no towns follow the header"
  expect refusal("town,worked\nAsh,1")
    == "1: expected columns for the town, its conditions and the outcome"
  expect refusal("Ash,yes,no\nBay,no,no") == "1: expected the columns' names, but found answers"
  expect refusal("town,,worked\nAsh,1,1") == "1: column 2 has no name"
  expect refusal("town,a,A,worked\nAsh,1,1,1") == "1: two columns are named \"A\""
  expect refusal("town,a,worked\nAsh,1") == "2: expected 3 cells, but found 2"
  expect refusal("town,a,worked\nAsh,1,1\nBay,1,1,1") == "3: expected 3 cells, but found 4"
  expect refusal("town,a,worked\n,1,1") == "2: the town has no name"
  expect refusal("town,a,worked\nAsh,1,1\nash,0,0") == "3: two towns are named \"ash\""
  expect refusal("town,a,worked\n\"Ash,1,1") == "2: a quote isn't closed"
  expect refusal(concat(["town,a,worked\nAsh", [u8(0xe9)], ",1,1"])) == "2: the text isn't UTF-8"
}

test "damaged input is read or refused, with no panic or hang" (position: u16, new_byte: u8?) {
  var input = copy "town,a,b,worked\r\n\"Ash, é\",yes,0,1\n,,,\nBay,n,true,no\n".bytes
  index = Int(position) % input.size
  if new_byte is some(byte) { input[index] = byte } else { input.truncate(index) }
  _ = tasks.isolated(limits: tasks.Limits { cpu: :total(1s) }, () => refusal(input))
}

// The quick reader, against the plain one.

test "the quick reader agrees with the plain one" (count: ConditionCount, seed: u64) {
  var rng = random.new(seed)
  separator = ",;\t|".bytes[rng.below(4)]
  check_quick_reader(
    random_table(edit rng, count, 12, Char(separator)),
    separator,
    may_give_up: false,
  )
}

test "the quick reader takes no damaged table that the plain one refuses" (seed: u64) {
  var rng = random.new(seed)
  bytes = random_table(edit rng, 1 + rng.below(24), 8, ',').into_bytes()
  body = bytes.find_bytes("c1") else panic("the header has a second condition")
  for _ in 0..20 {
    var damaged = copy bytes
    at = body + 100 + rng.below(max(bytes.size - body - 100, 1))
    if at >= bytes.size { continue }

    byte = "\0\u{11}\u{19} \",\r\n9IyYe".bytes[rng.below(13)]
    match rng.below(3) {
      0 => damaged[at] = byte
      1 => damaged.insert(at, byte)
      else => damaged.remove(at)
    }

    if damaged.utf8() is some(text) { check_quick_reader(text, ',', may_give_up: true) }
  }
}
