// Reads the table's first row, which names its columns.
import csv
import unicode
import ./mistake { Invalid }
import ./names
import ./pattern { max_conditions }
import ./table_row { is_answer, line_breaks, next_row }

// Returns the columns' names, and leaves the reader at their row.
pub fn read_header(edit reader: csv.Reader, separator: csv.Separator) -> List<Text> {
  if not next_row(edit reader) { fail Invalid { line: 1, mistake: :no_header } }

  line = reader.line
  header = reader.row.map(cell => unwrapped(cell))
  if header.size < 3 { fail Invalid { line, mistake: :too_few_columns } }
  if header.size - 2 > max_conditions {
    fail Invalid { line, mistake: :too_many_conditions(header.size - 2) }
  }

  if is_mostly_answers(header[1..]) { fail Invalid { line, mistake: :answers_for_header } }

  var seen = Set<Text>()
  for index, name in header[1..] {
    if name.is_empty() { fail Invalid { line, mistake: :nameless_column(index + 2) } }
    if not seen.add(names.key(name)) { fail Invalid { line, mistake: :repeated_column(name) } }
  }

  if hides_a_town(reader.row, separator) { fail Invalid { line, mistake: :town_in_header } }

  header
}

// Trims a heading, and reads each run of white space that has a line break as one space.
fn unwrapped(heading: Str) -> Text {
  lines = heading.split_in(line_breaks).map(line => unicode.trim(line))
  lines.filter(line => not line.is_empty()).join(" ")
}

// A table that has no header would silently lose its first town. That town may have an unclear
// answer, and a real header may have a name such as "Y", so the majority decides.
fn is_mostly_answers(cells: [Text]) -> Bool {
  2 * cells.count(cell => is_answer(cell)) > cells.size
}

// A heading may be on several lines, so two stray quotes could take the first towns into one.
fn hides_a_town(header: [Text], separator: csv.Separator) -> Bool {
  header.join("{Char(separator)}").lines()[1..].any(line => {
    cells = line.split(separator).list()
    cells.size == header.size and cells[1..].all(cell => is_answer(unicode.trim(cell)))
  })
}
