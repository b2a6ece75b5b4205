// Reads one row of the table. The plain reader reads every town this way, and the quick one those
// that its masks can't.
import csv
import unicode
import ./mistake { Invalid }
import ./pattern { max_conditions }
import ./study { Town }

// Both readers are proved against this list.
pub spec fn is_word(word: [u8], answer: Bool) -> Bool {
  if answer {
    word == "yes" or word == "y" or word == "true" or word == "1"
  } else {
    word == "no" or word == "n" or word == "false" or word == "0"
  }
}

// True if the cell is a word for this answer, in any case.
pub spec fn says(cell: [u8], answer: Bool) -> Bool {
  is_word(cell.map(byte => byte.lower_ascii()), answer)
}

// True if the cells say the town's answer to each condition, and then its outcome.
pub spec fn are_answers_of(cells: [[u8]], town: Town) -> Bool {
  count = cells.size - 1
  1 <= count <= max_conditions
    and (every at in 0..count { says(cells[at], has_bit(town.conditions, at)) })
    and (every at in count..max_conditions { not has_bit(town.conditions, at) })
    and says(cells[count], town.worked)
}

table answer_of(word: Str) -> Bool? {
  "yes" or "y" or "true" or "1" => true
  "no" or "n" or "false" or "0" => false
  else                          => none
}

pub fn is_answer(word: Str) -> Bool { answer_of(word.lower_ascii()) is not none }

// Moves to the next row that isn't empty. Returns false if there's none.
pub fn next_row(edit reader: csv.Reader) -> Bool {
  loop {
    has_row = reader.next() catch e { fail Invalid { line: e.line, mistake: :not_csv(e.kind) } }
    if not has_row { return false }
    if reader.row.any(cell => not unicode.trim(cell).is_empty()) { return true }
  }
}

pub const line_breaks = ascii_set("\n\r")

// Returns the cells of a town's row, without the spaces around them.
pub fn town_cells(reader: csv.Reader) -> List<Str> {
  // Two stray quotes join the rows between them into one name, so a name has to be on one line.
  // It's tested before it's trimmed, since the break may be at either end.
  if reader.row[0].find_in(line_breaks) is not none {
    fail Invalid { line: reader.line, mistake: :line_break_in_name }
  }

  reader.row.map(cell => unicode.trim(cell))
}

fn parse_answer(cell: Str, column: Str, line: Int) -> Bool {
  claim succeeds == (says(cell, true) or says(cell, false))
  claim if succeeds { says(cell, result) }

  answer_of(cell.lower_ascii()) else fail Invalid { line, mistake: :unclear_answer(column, cell) }
}

pub fn parse_town(header: [Text], cells: [Str], line: Int) -> Town {
  require 3 <= header.size <= max_conditions + 2

  // A named town is read if each of its answers is there and clear, and it's read as they say.
  claim succeeds
    == (cells.size == header.size
      and not cells[0].is_empty()
      and every cell in cells[1..] { says(cell, true) or says(cell, false) })
  claim if succeeds { are_answers_of(cells[1..].map(cell => cell.bytes), result) }

  if cells.size != header.size {
    fail Invalid { line, mistake: :wrong_cell_count(header.size, cells.size) }
  }

  if cells[0].is_empty() { fail Invalid { line, mistake: :nameless_town } }

  last = header.size - 1
  var conditions: u64 = 0
  for column in 1..last {
    invariant every at in 0..column - 1 { says(cells[at + 1], has_bit(conditions, at)) }
    invariant every at in column - 1..max_conditions { not has_bit(conditions, at) }

    is_present = parse_answer(cells[column], header[column], line)
    if is_present { conditions |= u64(1) << (column - 1) }
  }

  Town { conditions, worked: parse_answer(cells[last], header[last], line) }
}
