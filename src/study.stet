// Reads the drafters' table. Its first column names the towns, its last has their outcomes, and
// each one between them is a condition.
import csv
import unicode

// A condition mask is one word, with a bit for each condition.
pub const max_conditions = 64

pub type ConditionCount = Int where 1 <= it <= max_conditions

// Bit i of `conditions` is set if the town has the study's condition i.
pub data Town { name: Text, conditions: u64, worked: Bool }

pub data Study { conditions: List<Text>, outcome: Text, towns: List<Town> }

pub data Invalid { line: Int, message: Text }

pub fn Study.condition_count(self) -> ConditionCount { @conditions.size }

table answer_of(word: Str) -> Bool? {
  "yes" or "y" or "true" or "1" => true
  "no" or "n" or "false" or "0" => false
  else                          => none
}

// Returns the cells of the next row that isn't empty, without the spaces around them.
fn next_row(edit reader: csv.Reader) -> List<Text>? {
  loop {
    has_row = reader.next() catch e { fail Invalid { line: e.line, message: "{e.kind.message()}" } }
    if not has_row { return none }

    cells: List<Text> = reader.row.map(cell => copy unicode.trim(cell))
    if cells.any(cell => not cell.is_empty()) { return cells }
  }
}

fn check_header(header: [Text], line: Int) {
  if header.size < 3 {
    fail Invalid { line, message: "expected columns for the town, its conditions and the outcome" }
  }

  if header.size - 2 > max_conditions {
    message = "there are {header.size - 2} conditions, and at most {max_conditions} can be compared"
    fail Invalid { line, message }
  }

  // Without this, a table that has no header would silently lose its first town.
  if header[1..].all(name => answer_of(name.lower_ascii()) is not none) {
    fail Invalid { line, message: "expected the columns' names, but found answers" }
  }

  var seen = Set<Text>()
  for index, name in header[1..] {
    if name.is_empty() {
      fail Invalid { line, message: "column {index + 2} has no name" }
    }

    if not seen.add(unicode.name_key(name)) {
      fail Invalid { line, message: "two columns are named \"{name}\"" }
    }
  }
}

fn parse_answer(cell: Str, column: Str, line: Int) -> Bool {
  answer_of(cell.lower_ascii())
    else fail Invalid { line, message: "\"{column}\" must be yes or no, but is \"{cell}\"" }
}

fn parse_town(header: [Text], cells: [Text], line: Int) -> Town {
  require 3 <= header.size <= max_conditions + 2

  if cells.size != header.size {
    fail Invalid { line, message: "expected {header.size} cells, but found {cells.size}" }
  }

  if cells[0].is_empty() { fail Invalid { line, message: "the town has no name" } }

  last = header.size - 1
  var conditions: u64 = 0
  for column in 1..last {
    if parse_answer(cells[column], header[column], line) { conditions |= u64(1) << (column - 1) }
  }

  Town { name: cells[0], conditions, worked: parse_answer(cells[last], header[last], line) }
}

fn decode(input: [u8]) -> Str {
  if input.utf8() is some(text) { return text }

  index = input.split('\n').list().find_where(line => line.utf8() is none)
    else panic("invalid UTF-8 is on some line")
  fail Invalid { line: index + 1, message: "the text isn't UTF-8" }
}

pub fn parse(input: [u8]) -> Study {
  text = decode(input)
  var reader = csv.reader(text, csv.guess_separator(text))
  header = next_row(edit reader) else fail Invalid { line: 1, message: "the table is empty" }
  header_line = reader.line
  check_header(header, header_line)

  var towns = List<Town>(), names = Set<Text>()
  while next_row(edit reader) is some(cells) {
    town = parse_town(header, cells, reader.line)
    if not names.add(unicode.name_key(town.name)) {
      fail Invalid { line: reader.line, message: "two towns are named \"{town.name}\"" }
    }

    towns.push(town)
  }

  if towns.is_empty() {
    fail Invalid { line: header_line, message: "no towns follow the header" }
  }

  last = header.size - 1
  Study { conditions: copy header[1..last], outcome: header[last], towns }
}
