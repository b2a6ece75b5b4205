// The mistakes for which a table is refused, and what the user is told about each.
import csv
import ./pattern { max_conditions }

pub data Invalid { line: Int, mistake: Mistake }

pub type Mistake =
  // In the text as a whole.
  | not_utf8
  | not_csv(csv.ErrorKind)
  | no_towns

  // In the header.
  | no_header
  | too_few_columns
  | too_many_conditions(count: Int)
  | answers_for_header
  | nameless_column(number: Int)
  | repeated_column(name: Text)
  | town_in_header

  // In a town's row.
  | line_break_in_name
  | wrong_cell_count(expected: Int, found: Int)
  | nameless_town
  | unclear_answer(column: Text, cell: Text)
  | repeated_town(name: Text)

pub fn Mistake.message(self) -> Text {
  match self {
    :not_utf8 => "the text isn't UTF-8"
    :not_csv(kind) => "{kind.message()}"
    :no_towns => "no towns follow the header"
    :no_header => "the table is empty"
    :too_few_columns => "expected columns for the town, its conditions and the outcome"
    :too_many_conditions(count) =>
      "there are {count} conditions, and at most {max_conditions} can be compared"
    :answers_for_header => "expected the columns' names, but found answers"
    :nameless_column(number) => "column {number} has no name"
    :repeated_column(name) => "two columns are named \"{name}\""
    :town_in_header => "a column's name runs into a town's row, so look for a stray quote"
    :line_break_in_name => "the town's name has a line break, so look for a stray quote"
    :wrong_cell_count(expected, found) => "expected {expected} cells, but found {found}"
    :nameless_town => "the town has no name"
    :unclear_answer(column, cell) => "\"{column}\" must be yes or no, but is \"{cell}\""
    :repeated_town(name) => "two towns are named \"{name}\""
  }
}
