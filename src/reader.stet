// Reads the drafters' table. Its first column names the towns, its last has their outcomes, and
// each one between them is a condition.
import csv
import ./header { read_header }
import ./mistake { Invalid }
import ./row_by_row
import ./scan
import ./separator { guess_separator, last_separator }
import ./study { Study }

// Tries up to four readings, and returns the first that's accepted. There are two guesses at the
// separator, and each is tried on the text as it is and then without padding.
pub fn parse(input: [u8]) -> Study {
  text = decode(input)
  guess = guess_separator(text)
  { return read_table(text, guess) } catch _ {}
  first = { return read_table(without_padding(text, guess), guess) } catch e { e }

  // Separators in the names can mislead the first guess, but an answer has none in it.
  other = last_separator(text) else guess
  if other == guess { fail first }

  { return read_table(text, other) } catch _ {}
  second = { return read_table(without_padding(text, other), other) } catch e { e }

  // The last row may be the mistake, so believe the reading that gets further. A wrong separator
  // only seems to get past a name with a line break, since it fails at the closing quote.
  if second.line > first.line or second.mistake is :line_break_in_name { fail second }

  fail first
}

fn decode(input: [u8]) -> Str {
  if input.utf8() is some(text) { return text }

  index = input.split('\n').list().find_where(line => line.utf8() is none)
    else panic("invalid UTF-8 is on some line")
  fail Invalid { line: index + 1, mistake: :not_utf8 }
}

// The readers refuse spaces around a quoted cell. Removing those takes about as long as the rest of
// a run, so it's left until a reading has been refused. The lines keep their numbers.
fn without_padding(text: Str, separator: csv.Separator) -> Text {
  csv.repair(text, separator, csv.Leniency { trim_around_quotes: true })
}

// Makes one reading. The plain reader only takes over if the quick one gives up.
fn read_table(text: Str, separator: csv.Separator) -> Study {
  var reader = csv.reader(text, separator)
  header = read_header(edit reader, separator)
  header_line = reader.line
  towns = scan.read_towns(rest_of(text, reader), header, separator)
    else row_by_row.read_towns(edit reader, header)
  if towns.all.is_empty() { fail Invalid { line: header_line, mistake: :no_towns } }

  last = header.size - 1
  Study { conditions: copy header[1..last], outcome: header[last], towns }
}

// Returns the lines after the row that the reader has just read.
fn rest_of(text: Str, reader: csv.Reader) -> Str {
  var start: Size = 0
  for _ in 0..reader.line + reader.row.sum(cell => cell.count("\n")) {
    start = scan.next_line(text, start)
  }

  text[start..]
}
