// Two ways to guess what separates a table's cells.
import csv
import unicode
import ./table_row { is_answer }

const other_separators = ascii_set(";\t|")

// Returns the separator that fits the first rows best.
pub fn guess_separator(text: Str) -> csv.Separator {
  if text.find_in(other_separators) is none { ',' } else { csv.guess_separator(text) }
}

// Tabs come last, since they may just be padding around one of the others.
const separators: [csv.Separator; 4] = [',', ';', '|', '\t']

// Returns the separator before the answer that ends the table, or none if it doesn't end with one.
pub fn last_separator(text: Str) -> csv.Separator? {
  last = try text.bytes.find_last_where(byte => byte.is_letter() or byte.is_digit())
  for separator in separators {
    (_, some(cell)) = text[..last + 1].cut_last(separator) else continue
    word = unicode.trim(unicode.trim(cell).trim_prefix("\""))
    if is_answer(word) { return separator }
  }

  none
}
