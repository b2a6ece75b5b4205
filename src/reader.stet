// Reads the drafters' table. Its first column names the towns, its last has their outcomes, and
// each one between them is a condition.
import csv
import ./header { read_header }
import ./mistake { Invalid }
import ./row_by_row
import ./scan
import ./separator { guess_separator, last_separator }
import ./study { Study }

fn decode(input: [u8]) -> Str {
  if input.utf8() is some(text) { return text }

  index = input.split('\n').list().find_where(line => line.utf8() is none)
    else panic("invalid UTF-8 is on some line")
  fail Invalid { line: index + 1, mistake: :not_utf8 }
}

// Returns the lines after the row that the reader has just read.
fn rest_of(text: Str, reader: csv.Reader) -> Str {
  var start: Size = 0
  for _ in 0..reader.line + reader.row.sum(cell => cell.count("\n")) {
    start = scan.next_line(text, start)
  }

  text[start..]
}

fn read_table(text: Str, separator: csv.Separator) -> Study {
  var reader = csv.reader(text, separator)
  header = read_header(edit reader, separator)
  header_line = reader.line
  towns = scan.read_towns(rest_of(text, reader), header, separator)
    else row_by_row.read_towns(edit reader, header)
  if towns.all.is_empty() { fail Invalid { line: header_line, mistake: :no_towns } }

  last = header.size - 1
  Study { conditions: copy header[1..last], outcome: header[last], towns }
}

// The readers refuse spaces around a quoted cell. Removing those takes about as long as the rest of
// a run, so it's left until a table has been refused. The lines keep their numbers.
fn read_padded_table(text: Str, separator: csv.Separator) -> Study {
  read_table(text, separator) catch _ {
    read_table(csv.repair(text, separator, csv.Leniency { trim_around_quotes: true }), separator)
  }
}

pub fn parse(input: [u8]) -> Study {
  text = decode(input)
  guess = guess_separator(text)
  read_padded_table(text, guess) catch first {
    // Separators in the names can mislead the guess, but an answer has none in it.
    separator = last_separator(text) else guess
    if separator == guess { fail first }

    // The last row may be the mistake, so believe the reading that gets further. A wrong separator
    // only seems to get past a name with a line break, since it fails at the closing quote.
    read_padded_table(text, separator) catch second {
      fail if second.line > first.line or second.mistake is :line_break_in_name {
        second
      } else {
        first
      }
    }
  }
}
