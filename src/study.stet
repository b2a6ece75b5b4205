// Reads the drafters' table. Its first column names the towns, its last has their outcomes, and
// each one between them is a condition.
import csv
import unicode
import ./header { read_header }
import ./mistake { Invalid }
import ./names
import ./pattern { ConditionCount }
import ./scan
import ./table_row { is_answer, next_row, parse_town, town_cells }

// Bit i of `conditions` is set if the town has the study's condition i.
pub data Town { conditions: u64, worked: Bool }

// The table's rows, in order. The names are run together, and `name_ends` says where each ends.
pub type Towns {
  pub readonly all: List<Town> = [],
  pub readonly names: Text = "",
  name_ends: List<Size> = [],
}

pub Towns is Equal

pub fn Towns.new() -> Towns { Towns {} }

pub inline fn Towns.name(self, town: Size) -> Str {
  @names[if town == 0 { 0 } else { @name_ends[town - 1] }..@name_ends[town]]
}

pub inline fn Towns.prefetch_names(self, towns: [u32]) {
  for town in towns { @names.bytes.prefetch(@name_ends[town] - 1) }
}

pub inline fn Towns.add(edit self, name: Str, town: Town) {
  claim @all == old @all + [town]

  @all.push(town)
  @names.add(name)
  @name_ends.push(@names.size)
}

pub fn Towns.reserve(edit self, count: Size, name_bytes: Size) {
  @all.reserve_exact(count)
  @names.reserve(name_bytes)
  @name_ends.reserve_exact(count)
}

pub fn Towns.add_all(edit self, more: Towns) {
  @all.extend(more.all)
  for end in more.name_ends { @name_ends.push(@names.size + end) }
  @names.add(more.names)
}

pub data Study { conditions: List<Text>, outcome: Text, towns: Towns }

pub fn Study.condition_count(self) -> ConditionCount { @conditions.size }

fn decode(input: [u8]) -> Str {
  if input.utf8() is some(text) { return text }

  index = input.split('\n').list().find_where(line => line.utf8() is none)
    else panic("invalid UTF-8 is on some line")
  fail Invalid { line: index + 1, mistake: :not_utf8 }
}

// Reads the rows one by one, and stops at the first mistake.
fn read_towns_plainly(edit reader: csv.Reader, header: [Text]) -> Towns {
  // Each town is one that `parse_town` has just read, and a row that it refuses isn't passed over.
  claim before Towns.add(_, _, town) { last parse_town returned town }
  claim if succeeds {
    parse_town never failed and Towns.add.calls.size == parse_town.calls.size
  }

  var towns = Towns(), seen = Set<Text>()
  while next_row(edit reader) {
    cells = town_cells(reader)
    town = parse_town(header, cells, reader.line)
    if not seen.add(names.key(cells[0])) {
      fail Invalid { line: reader.line, mistake: :repeated_town(cells[0]) }
    }

    towns.add(cells[0], town)
  }

  towns
}

// Returns the lines after the row that the reader has just read.
fn rest_of(text: Str, reader: csv.Reader) -> Str {
  var start: Size = 0
  for _ in 0..reader.line + reader.row.sum(cell => cell.count("\n")) {
    start = scan.next_line(text, start)
  }

  text[start..]
}

const other_separators = ascii_set(";\t|")

fn guess_separator(text: Str) -> csv.Separator {
  if text.find_in(other_separators) is none { ',' } else { csv.guess_separator(text) }
}

// Tabs come last, since they may just be padding around one of the others.
const separators: [csv.Separator; 4] = [',', ';', '|', '\t']

// Returns the separator before the answer that ends the table, or none if it doesn't end with one.
fn last_separator(text: Str) -> csv.Separator? {
  last = try text.bytes.find_last_where(byte => byte.is_letter() or byte.is_digit())
  for separator in separators {
    (_, some(cell)) = text[..last + 1].cut_last(separator) else continue
    word = unicode.trim(unicode.trim(cell).trim_prefix("\""))
    if is_answer(word) { return separator }
  }

  none
}

fn read_table(text: Str, separator: csv.Separator) -> Study {
  var reader = csv.reader(text, separator)
  header = read_header(edit reader, separator)
  header_line = reader.line
  towns = scan.read_towns(rest_of(text, reader), header, separator)
    else read_towns_plainly(edit reader, header)
  if towns.all.is_empty() { fail Invalid { line: header_line, mistake: :no_towns } }

  last = header.size - 1
  Study { conditions: copy header[1..last], outcome: header[last], towns }
}

// The readers refuse spaces around a quoted cell. Removing those takes about as long as the rest of
// a run, so it's left until a table has been refused. The lines keep their numbers.
fn read_padded_table(text: Str, separator: csv.Separator) -> Study {
  read_table(text, separator) catch _ {
    read_table(csv.repair(text, separator, csv.Leniency { trim_around_quotes: true }), separator)
  }
}

pub fn parse(input: [u8]) -> Study {
  text = decode(input)
  guess = guess_separator(text)
  read_padded_table(text, guess) catch first {
    // Separators in the names can mislead the guess, but an answer has none in it.
    separator = last_separator(text) else guess
    if separator == guess { fail first }

    // The last row may be the mistake, so believe the reading that gets further. A wrong separator
    // only seems to get past a name with a line break, since it fails at the closing quote.
    read_padded_table(text, separator) catch second {
      fail if second.line > first.line or second.mistake is :line_break_in_name {
        second
      } else {
        first
      }
    }
  }
}
