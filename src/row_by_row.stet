// The plain reader. It's slower than `scan`, but it takes any valid table, and says what's wrong
// with any other.
import csv
import ./mistake { Invalid }
import ./names
import ./study { Towns }
import ./table_row { next_row, parse_town, town_cells }

// Reads the rows after the header, and stops at the first mistake.
pub fn read_towns(edit reader: csv.Reader, header: [Text]) -> Towns {
  // Each town is one that `parse_town` has just read, and it fails if that refuses a row.
  claim before Towns.add(_, _, town) { last parse_town returned town }
  claim if succeeds {
    parse_town never failed and Towns.add.calls.size == parse_town.calls.size
  }

  var towns = Towns(), seen = Set<Text>()
  while next_row(edit reader) {
    cells = town_cells(reader)
    town = parse_town(header, cells, reader.line)
    if not seen.add(names.key(cells[0])) {
      fail Invalid { line: reader.line, mistake: :repeated_town(cells[0]) }
    }

    towns.add(cells[0], town)
  }

  towns
}
