import random
import tasks
import unicode
import ./names
import ./pattern { ConditionCount }
import ./study { Town, Towns }

fn refusal(input: [u8]) -> Text {
  _ = parse(input) catch e { return "{e.line}: {e.mistake.message()}" }
  "accepted"
}

fn table_with_conditions(count: Size) -> Text {
  names = List.filled_by(count, i => "c{i}").join(",")
  "town,{names},worked\nAsh,{"no,".repeat(count - 1)}yes,no\n"
}

test "reads the conditions and outcome of each town" {
  var towns = Towns()
  towns.add("Ash", Town { conditions: 0b01, worked: true })
  towns.add("Bay", Town { conditions: 0b10, worked: false })
  expect parse("town,mayor,rail,worked\nAsh,yes,no,yes\nBay,0,1,0\n")
    == Study { conditions: ["mayor", "rail"], outcome: "worked", towns }
  expect towns.name(0) == "Ash" and towns.name(1) == "Bay"
}

test "reads what spreadsheets write" {
  plain = parse("town,mayor,worked\nAsh,yes,no\nBay,no,yes")
  expect parse("\u{feff};mayor;worked\r\nAsh;TRUE;FALSE\r\n;;\r\n\r\nBay; N ;Y\r\n") == plain
  expect parse("town\tmayor\tworked\n\"Ash\"\t1\t0\nBay\t0\t1\n") == plain
}

test "the separator is found when the names have another one" {
  expect parse(
    "town;roads, rail, bus, tram;worked\nAsh, Kent;yes;yes\nBay, Kent;no;no\n"
  ).conditions == ["roads, rail, bus, tram"]
  expect parse("town,\tmayor,\tworked\nAsh,\tyes,\tyes\n").conditions == ["mayor"]
  expect parse(" \ntown|mayor|worked\nAsh|yes|yes\n").conditions == ["mayor"]
}

test "a mistake is placed rightly when the separator is in doubt" {
  expect refusal("town,a,worked\nAsh,1,1\nBay;0;0\n") == "3: expected 3 cells, but found 1"
  expect refusal("town;a, b, c, d;worked\nAsh, Kent;1;1\nBay, Kent;?;0\n")
    == "3: \"a, b, c, d\" must be yes or no, but is \"?\""
  expect refusal("town\t;a\t;worked\n\"Ash\nVale\";1;1\n")
    == "2: the town's name has a line break, so look for a stray quote"
}

test "spaces around a quoted cell are ignored too" {
  expect parse("town, \"mayor, elected\", worked\n \"Ash, Kent\" ,\"yes\"\t, \"no\" \n")
    == parse("town,\"mayor, elected\",worked\n\"Ash, Kent\",yes,no\n")
  expect refusal("town, \"a\", worked\n\n \"Ash\" , \" \", no")
    == "3: \"a\" must be yes or no, but is \"\""

  // A tab that separates cells isn't a space, so the missing answer isn't closed up.
  expect refusal("town\ta\tworked\n\"Ash\" \t\t\"yes\"\t\"no\"")
    == "2: expected 3 cells, but found 4"
}

test "a missing or unclear answer is never guessed" {
  cell = each("", "?", "2", "0.5", "maybe", "yes no")
  expect refusal("town,mayor,worked\nAsh,{cell},yes")
    == "2: \"mayor\" must be yes or no, but is \"{cell}\""
  expect refusal("town,mayor,worked\n\nAsh,yes,{cell}")
    == "3: \"worked\" must be yes or no, but is \"{cell}\""
}

// The tables above are too short for the quick reader's windows.
test "an unclear answer is refused in a long table too, in any column" {
  cell = each("", " ", "ye", "yess", "nO.", "tru", "10", "\u{11}", "\u{19}", "y\rn", "\"y\"\"\"")
  names = List.filled_by(31, column => "c{column}").join(",")
  rows = List.filled_by(3, town => "t{town}{",no".repeat(31)}\n")
  for column in 0..31 {
    unclear = "Ash{",no".repeat(column)},{cell}{",yes".repeat(30 - column)}\n"
    problem = if cell.has('\r') {
      "a CR isn't followed by an LF"
    } else {
      "\"c{column}\" must be yes or no"
    }

    expect refusal("town,{names}\n{rows[0]}{unclear}{rows[1]}{rows[2]}").starts_with("3: {problem}")
  }
}

test "says what's wrong with a table, and where" {
  expect refusal("") == "1: the table is empty"
  expect refusal("town,a,worked\n") == "1: no towns follow the header"
  expect refusal("town,worked\nAsh,1")
    == "1: expected columns for the town, its conditions and the outcome"
  expect refusal("Ash,yes,no\nBay,no,no") == "1: expected the columns' names, but found answers"
  expect refusal("town,,worked\nAsh,1,1") == "1: column 2 has no name"
  expect refusal("town,a,A,worked\nAsh,1,1,1") == "1: two columns are named \"A\""
  expect refusal("town,a,worked\nAsh,1") == "2: expected 3 cells, but found 2"
  expect refusal("town,a,worked\nAsh,1,1\nBay,1,1,1") == "3: expected 3 cells, but found 4"
  expect refusal("town,a,worked\n,1,1") == "2: the town has no name"
  expect refusal("town,a,worked\nAsh,1,1\nash,0,0") == "3: two towns are named \"ash\""
  expect refusal("town,a,worked\n\"Ash,1,1") == "2: a quote isn't closed"
  expect refusal(concat(["town,a,worked\nAsh", [u8(0xe9)], ",1,1"])) == "2: the text isn't UTF-8"
}

test "a table with no header is refused even if its first town has an unclear answer" {
  expect refusal("Ash,yes,N/A,no\nBay,no,no,yes\nCove,yes,yes,yes\n")
    == "1: expected the columns' names, but found answers"
}

test "a first row that's mostly answers is never taken for the header" (seed: u64) {
  var rng = random.new(seed)
  words: List<Text> = ["yes", "Y", "true", "1", "No", "n", "FALSE", "0"]
  unclear: List<Text> = ["", "?", "N/A", "maybe", "0.5", "yess", "-"]
  clear_count = 2 + rng.below(7)
  var cells = rng.sample(words, clear_count) + rng.sample(unclear, rng.below(clear_count))
  rng.shuffle(edit cells)
  expect refusal("Ash,{cells.join(",")}\nBay{",no".repeat(cells.size)}\n")
    == "1: expected the columns' names, but found answers"
}

test "a header may have a few names that are also answers" {
  names = each("X,Y", "A,B,Y", "A,B,N,Y", "1,2,3,worked", "0,1,2,worked")
  expect refusal("town,{names}\nAsh{",1".repeat(names.count(",") + 1)}\n") == "accepted"
}

test "a mask holds 64 conditions" {
  expect parse(table_with_conditions(64)).towns.all[0].conditions == u64(1) << 63
  expect refusal(table_with_conditions(65))
    == "1: there are 65 conditions, and at most 64 can be compared"
}

test "damaged input is read or refused, with no panic or hang" (position: u16, new_byte: u8?) {
  var input = copy "town,a,b,worked\r\n\"Ash, é\",yes,0,1\n,,,\nBay,n,true,no\n".bytes
  index = Int(position) % input.size
  if new_byte is some(byte) { input[index] = byte } else { input.truncate(index) }
  _ = tasks.isolated(limits: tasks.Limits { cpu: :total(1s) }, () => refusal(input))
}

// The quick reader may give up on a valid table only if `may_give_up`.
fn check_quick_reader(text: Str, separator: csv.Separator, may_give_up: Bool) {
  var reader = csv.reader(text, separator)
  header = read_header(edit reader, separator)
  quick = scan.read_towns(rest_of(text, reader), header, separator)
  plain = row_by_row.read_towns(edit reader, header) catch _ {
    expect quick is none
    return
  }

  expect quick == plain or (quick is none and may_give_up)
}

fn random_table(edit rng: random.Rng, count: ConditionCount, towns: Size, separator: Char) -> Text {
  answers: List<Text> = [
    "yes", "y", "true", "1", "no", "n", "false", "0", "Yes", "NO", "TRUE", "fAlSe", "Y", "N",
  ]
  names: List<Text> = ["Ash", "a", "St Mary's", "Éze", "x".repeat(61), " padded ", "\u{feff}b"]
  var text = "\n\"the\ntown\""
  for column in 0..=count { text.add("{separator}c{column}") }
  for town in 0..towns {
    text.add(if rng.chance(0.5) { "\n" } else if rng.chance(0.9) { "\r\n" } else { "\n\n" })
    name = "{names[rng.below(names.size)]}{town}"
    text.add(if rng.chance(0.1) { "\"{name}, west\"" } else { name })
    for _ in 0..=count { text.add("{separator}{answers[rng.below(answers.size)]}") }
  }

  text
}

test "the quick reader agrees with the plain one" (count: ConditionCount, seed: u64) {
  var rng = random.new(seed)
  separator = ",;\t|".bytes[rng.below(4)]
  check_quick_reader(
    random_table(edit rng, count, 12, Char(separator)),
    separator,
    may_give_up: false,
  )
}

test "the quick reader takes no damaged table that the plain one refuses" (seed: u64) {
  var rng = random.new(seed)
  bytes = random_table(edit rng, 1 + rng.below(24), 8, ',').into_bytes()
  body = bytes.find_bytes("c1") else panic("the header has a second condition")
  for _ in 0..20 {
    var damaged = copy bytes
    at = body + 100 + rng.below(max(bytes.size - body - 100, 1))
    if at >= bytes.size { continue }

    byte = "\0\u{11}\u{19} \",\r\n9IyYe".bytes[rng.below(13)]
    match rng.below(3) {
      0 => damaged[at] = byte
      1 => damaged.insert(at, byte)
      else => damaged.remove(at)
    }

    if damaged.utf8() is some(text) { check_quick_reader(text, ',', may_give_up: true) }
  }
}

fn one_of(edit rng: random.Rng, choices: [Text]) -> Text { choices[rng.below(choices.size)] }

// Writes a row in any of the ways that NOTES.md allows, perhaps with an empty row on either side.
fn written_row(edit rng: random.Rng, cells: [Text], separator: Char) -> Text {
  spaces: List<Text> = ["", "", " ", if separator == '\t' { "  " } else { "\t" }]
  empty_rows: List<Text> = ["", "", "\n", " \r\n", "{separator}\"\"{separator}\n"]
  var row = one_of(edit rng, empty_rows)
  for at, cell in cells {
    needs_quotes = cell.contains("{separator}") or cell.has('"') or cell.has('\n')
    if at > 0 { row.push_char(separator) }
    row.add(one_of(edit rng, spaces))
    row.add(if needs_quotes or rng.chance(0.1) { "\"{cell.replace("\"", "\"\"")}\"" } else { cell })
    row.add(one_of(edit rng, spaces))
  }

  row + one_of(edit rng, ["\n", "\r\n"]) + one_of(edit rng, empty_rows)
}

test "a table is read as it was meant, however it's written" (seed: u64) {
  var rng = random.new(seed)
  endings: List<Text> = ["", ", Kent", ",a,b,1", ";a;b;no", "|a|b|y", "\ta\tb\t0", " \"é\""]
  for separator in ",;\t|".chars {
    column_ending = one_of(edit rng, endings + ["\nb"])
    town_ending = one_of(edit rng, endings)
    conditions = List.filled_by(1 + rng.below(6), at => "c{at}{column_ending}")
    var header: List<Text> = ["town"], towns = Towns()
    header.extend(conditions)
    header.push("worked")
    var text = written_row(edit rng, header, separator)
    for at in 0..1 + rng.below(4) {
      answers = rng.next() >> (63 - conditions.size)
      var cells: List<Text> = ["t{at}{town_ending}"]
      for column in 0..=conditions.size {
        cells.push(
          if ((answers >> column) & 1) == 1 {
            one_of(edit rng, ["yes", "Y", "True", "1"])
          } else {
            one_of(edit rng, ["NO", "n", "false", "0"])
          }
        )
      }

      outcome = u64(1) << conditions.size
      towns.add(cells[0], Town { conditions: answers & ~outcome, worked: answers >= outcome })
      text.add(written_row(edit rng, cells, separator))
    }

    meant: List<Text> = conditions.map(name => name.replace("\n", " "))
    expect parse(text) == Study { conditions: meant, outcome: "worked", towns }
  }
}

test "wrapping a heading doesn't change it, and its other white space is kept" (seed: u64) {
  var rng = random.new(seed), meant = "a", wrapped = "a"
  spaces: List<Text> = ["", "", " ", "  ", "\t", "\u{a0}", "\u{b}", "\u{85}", "\u{2028}"]
  for _ in 0..rng.below(5) {
    var gap = one_of(edit rng, spaces)
    break_count = rng.below(3)
    for _ in 0..break_count {
      gap.add(one_of(edit rng, ["\n", "\r", "\r\n"]))
      gap.add(one_of(edit rng, spaces))
    }

    word = one_of(edit rng, ["b", "é", "\u{1b}", "\u{200b}"])
    meant.add("{if break_count > 0 { " " } else { gap }}{word}")
    wrapped.add("{gap}{word}")
  }

  header = "town,\"\n{wrapped}\",\"ok {wrapped}\r\n\"\n"
  read = parse("{header}Ash,1,1\nBay,0,0\n")
  expect read.conditions == [meant] and read.outcome == "ok {meant}" and read.towns.all.size == 2
  expect refusal("{header}Ash,?,1\n")
    == "{header.count("\n") + 1}: \"{meant}\" must be yes or no, but is \"?\""
}

// Each line below the header is a town, wherever the quotes fall.
test "a table with stray quotes is refused, or else every town is counted" {
  separator = each(",", ";", "\t", "|")
  ending = each("\n", "\r\n")
  lines: List<Text> = ["town,a,b,ok", "Ash,1,0,1", "Bay,n,n,no", "Cove,0,1,1", "Dale,1,1,0"]
  clean = (lines.join(ending) + ending).replace(",", separator)
  for close in 0..=clean.size {
    for open in 0..=close {
      text = "{clean[..open]}\"{clean[open..close]}\"{clean[close..]}"
      read = parse(text) catch _ { continue }
      expect (text, read.towns.all) == (text, parse(clean).towns.all)
    }
  }
}

test "a line break anywhere in a town's name is refused, however the table is written" (seed: u64) {
  var rng = random.new(seed)
  for separator in ",;\t|".chars {
    var text = written_row(edit rng, ["town", "a", "worked"], separator), name = "Ash Vale"
    for at in 0..rng.below(4) {
      text.add(written_row(edit rng, ["t{at}", "1", "0"], separator))
    }

    line = text.count("\n") + 1
    name.insert(rng.below(name.size + 1), one_of(edit rng, ["\n", "\r", "\r\n"]))
    text.add("\"{name}\"{separator}1{separator}1\n")
    for at in 0..rng.below(12) {
      text.add(written_row(edit rng, ["u{at}", "0", "0"], separator))
    }

    expect refusal(text) == "{line}: the town's name has a line break, so look for a stray quote"
  }
}

test "two towns have one name, whichever way each is read" {
  (first, second) = each(
    ("Ash Vale 1", "aSH vALE 1"),
    ("Ash", " \u{a0}ASH"),
    ("\"Ash\"", "ash"),
    ("k", "\u{212a}"),
    ("é", "E\u{301}"),
  )
  others = List.filled_by(20, town => "t{town},1,1\n").join("")
  expect refusal("town,a,worked\n{first},1,1\n{second},0,0\n{others}").starts_with("3: two towns")
}

// Expects the names to be refused as a repeat just if they're the same, as towns and as columns.
// The rows after them let the quick reader use its windows.
fn check_repeat(first: Str, second: Str, is_same: Bool) {
  others = List.filled_by(12, town => "t{town},1,1,1\n").join("")
  towns = refusal("town,a,b,ok\n{first},1,1,1\n{second},0,0,0\n{others}")
  columns = refusal("town,{first},{second},ok\n{others}")
  if is_same {
    expect towns.starts_with("3: two towns") and columns.starts_with("1: two columns")
  } else {
    expect towns == "accepted" and columns == "accepted"
  }
}

// Each list has the ways to write one letter. The first two ways of the first four are ASCII.
const spellings: List<List<Text>> = [
  ["i", "I", "İ", "ı", "i\u{307}", "I\u{200d}\u{307}", "ı\u{307}", "İ\u{307}"],
  ["e", "E"],
  ["z", "Z"],
  ["ss", "SS", "ß", "ẞ"],
  ["í", "Í", "ı\u{301}", "İ\u{301}"],
  ["į", "Į", "ı\u{328}", "İ\u{328}", "į\u{307}"],
  ["í\u{307}", "I\u{301}\u{307}"],
  ["é", "É", "e\u{301}", "E\u{200b}\u{301}"],
  ["ż", "Ż", "z\u{307}"],
  ["ệ", "Ê\u{323}", "e\u{302}\u{34f}\u{323}"],
]

// A name is words, and a word is positions in `spellings`.
fn random_words(edit rng: random.Rng, is_ascii: Bool) -> List<List<Int>> {
  letter_count = if is_ascii { 4 } else { spellings.size }
  List.filled_by(
    1 + rng.below(3),
    _ => List.filled_by(1 + rng.below(2), _ => rng.below(letter_count)),
  )
}

fn one_way(edit rng: random.Rng, ways: [Text], is_ascii: Bool) -> Text {
  one_of(edit rng, if is_ascii { ways[..2] } else { ways })
}

fn spelled(edit rng: random.Rng, words: [List<Int>], is_ascii: Bool) -> Text {
  spaces: List<Text> = [" ", "   ", "\u{a0}", "\t", " \u{200b} ", "\u{3000}\u{2028}"]
  invisible: List<Text> = ["", "", "\u{200b}", "\u{ad}", "\u{feff}", "\u{fe0f}", "\u{e0041}"]
  var name = ""
  for at, word in words {
    name.add(one_way(edit rng, invisible, is_ascii))
    if at > 0 or rng.chance(0.2) { name.add(one_way(edit rng, spaces, is_ascii)) }
    for letter in word {
      name.add(one_way(edit rng, spellings[letter], is_ascii))
      name.add(one_way(edit rng, invisible, is_ascii))
    }
  }

  if rng.chance(0.2) { name.add(one_way(edit rng, spaces, is_ascii)) }
  name + one_way(edit rng, invisible, is_ascii)
}

test "two names are a repeat just if they have the same words, however they're spelled" (
  seed: u64,
) {
  var rng = random.new(seed)
  for _ in 0..20 {
    is_ascii = rng.chance(0.5)
    words = random_words(edit rng, is_ascii)
    var other = copy words
    match rng.below(4) {
      0 => other[0][0] = rng.below(spellings.size)
      1 => other = [words.flat_map(word => copy word)]
      else => {}
    }

    second = spelled(edit rng, other, is_ascii: rng.chance(0.5))
    check_repeat(spelled(edit rng, words, is_ascii), second, is_same: words == other)
  }
}

test "no invisible character, kind of space or change of case makes a new name" {
  for code in 0..=0x10ffff {
    c = Char.of(u32(code)) else continue
    if unicode.is_default_ignorable(c) { check_repeat("New Ash", "Ne{c}w Ash", is_same: true) }
    if c.is_space() and c is not '\n' | '\r' { check_repeat("New Ash", "New{c}Ash", is_same: true) }
    if unicode.upper_char(c) != c { check_repeat("x{c}", unicode.upper("x{c}"), is_same: true) }
  }
}

// The quick reader relies on this to hash a simple name without making its key.
test "the key of a printable ASCII name is its lower case, with single spaces" {
  for byte in ' '..='~' {
    name = "a{Char(u8(byte))}{Char(u8(byte))}b"
    expect names.key(name) == name.lower_ascii().replace("  ", " ")
  }
}

test "a name with a line break is refused, even if each of its lines could be a row" {
  expect refusal("town,a,worked\n\"Ash\nBay,1,1\n\",0,1\n")
    == "2: the town's name has a line break, so look for a stray quote"
}

test "a heading on several lines is refused only if one of them is a town's row" {
  expect refusal("town,a,\"b,ok\nAsh,1,0\",1\nBay,n,n,no\n")
    == "1: a column's name runs into a town's row, so look for a stray quote"
  expect refusal("town,\"roads,\nrail, bus\",\"worked\nyes,no\"\nAsh,1,1\n") == "accepted"
}
