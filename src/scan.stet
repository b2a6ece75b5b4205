// Reads the rows of a table quickly, on several cores. It gives up at any mistake, and at a cell
// that has a line break. `study` then reads the table itself, and says what's wrong.
import csv
import masks
import parallel
import unicode
import cpu/simd512
import ./rows { Rows, golden_ratio }
import ./study { Town, Towns, answer_words, next_row, parse_town }

// Each core takes about this many bytes at a time.
const chunk_size = 1 << 18

// Separators are found in this many bytes at once, and then a word may be read from the last.
const window = 64
const margin = window + 8

// Puts ASCII letters in lower case. Other bytes may change too, but never to a letter or a digit.
inline fn fold_case(word: u64) -> u64 { word | ((word & 0x4040_4040_4040_4040) >> 1) }

inline fn first_bytes(word: u64, count: Int) -> u64 {
  require 1 <= count <= 8

  word & (u64.max_value() >> (64 - 8 * count))
}

// The answers that may be followed by some ending, each as a word with its ending. No two have the
// same size and the same low bits in their first byte.
type Spellings = [u64; 128]

inline fn slot_of(word: u64, size: Int) -> Size {
  require 1 <= size <= 8

  Int(word & 15) + 16 * (size - 1)
}

fn spellings_with(ending: Str) -> Spellings {
  // This isn't UTF-8, so it's in no table.
  var spellings = [u64.max_value(); 128]
  for answer in answer_words {
    spelled = "{answer}{ending}"
    word = spelled.bytes.load_le64_padded()
    spellings[slot_of(word, spelled.size)] = word
  }

  spellings
}

// A bit for the low bits of each byte that a yes can start with.
const starts_yes: u64 = (1 << ('y' & 15)) | (1 << ('t' & 15)) | (1 << ('1' & 15))

// `inner` is for a condition's cell, and the others are for the outcome's.
data Layout {
  header: [Text],
  separator: csv.Separator,
  inner: Spellings,
  before_lf: Spellings,
  before_cr_lf: Spellings,
}

// Names that have the same `unicode.name_key` get the same hash, if each is that key or is ASCII.
// The name is the first `size` bytes, and may be read past.
inline fn name_hash(bytes: [u8], size: Size) -> u64 {
  var hash = u64(size)
  for at in 0..size by 8 {
    word = if at + 8 <= bytes.size { bytes.load_le64(at) } else { bytes[at..].load_le64_padded() }
    mixed = hash ^ fold_case(first_bytes(word, min(size - at, 8)))
    hash = (mixed *% golden_ratio) ^ mixed.mul_high(golden_ratio)
  }

  hash
}

data Part { towns: Towns = Towns(), name_hashes: List<u64> = [] }

// Returns a bit for each separator or LF in the window that starts at `at`.
inline fn cell_ends(bytes: [u8], at: Size, separator: u8) -> u64 {
  if at + margin > bytes.size { return 0 }

  ahead = bytes[at..at + window]
  masks.bitmask_x64(k => (ahead[k] == separator) | (ahead[k] == '\n'))
}

// Returns the size of the name at `start`, or 0 if it would need more than copying.
inline fn simple_name_size(bytes: [u8], start: Size, separator: u8) -> Size {
  if start + margin > bytes.size { return 0 }

  ahead = bytes[start..start + window]
  size = masks.first_set_bit(masks.bitmask_x64(k => {
    (ahead[k] == separator) | (ahead[k] < ' ') | (ahead[k] > '~') | (ahead[k] == '"')
  }))

  is_simple =
    0 < size < window and ahead[size] == separator and ahead[0] != ' ' and ahead[size - 1] != ' '
  if is_simple { size } else { 0 }
}

// Reads a line of bare answers from `start`. Returns the town, and where the next line starts.
inline fn simple_answers(bytes: [u8], start: Size, layout: Layout) -> (Town, Size)? {
  var base = start, cell = start, ends = cell_ends(bytes, start, layout.separator)
  var conditions: u64 = 0, mistakes: u64 = 0, bit: u64 = 1, cells_left = layout.header.size - 1
  loop {
    if ends == 0 {
      (base, ends) = (cell, cell_ends(bytes, cell, layout.separator))
      if ends == 0 { return none }
    }

    next = base + masks.first_set_bit(ends) + 1
    ends = masks.clear_first_set_bit(ends)

    // A longer cell is cut short of its ending, and so matches nothing.
    size = min(next - cell, 8)
    word = fold_case(first_bytes(bytes.load_le64(cell), size))
    slot = slot_of(word, size)
    is_yes = ((starts_yes >> Int(word & 15)) & 1) == 1
    cells_left -= 1
    if cells_left == 0 {
      is_answer = (word == layout.before_lf[slot]) | (word == layout.before_cr_lf[slot])
      if mistakes != 0 or not is_answer { return none }

      return (Town { conditions, worked: is_yes }, next)
    }

    mistakes |= word ^ layout.inner[slot]
    conditions |= if is_yes { bit } else { 0 }
    (cell, bit) = (next, bit <<% 1)
  }
}

// Reads one line as `study` would. Returns false if that fails.
fn Part.add_unusual(edit self, line: Str, layout: Layout) -> Bool {
  // This reader keeps a byte-order mark, as the usual one does after the start.
  var reader = csv.reader_with_blank_lines(line, layout.separator)
  cells = (next_row(edit reader) catch _ { return false }) else return true
  town = parse_town(layout.header, cells, reader.line) catch _ { return false }
  key = unicode.name_key(cells[0])
  @towns.add(cells[0], town)
  @name_hashes.push(name_hash(key, key.size))
  true
}

simd fn read_chunk(text: Str, start: Size, end: Size, layout: Layout) -> Part? {
  simd512.enable()
  bytes = text.bytes
  var part = Part {}, at = start
  while at < end {
    name_size = simple_name_size(bytes, at, layout.separator)
    if name_size > 0 and simple_answers(bytes, at + name_size + 1, layout) is some((town, next)) {
      part.towns.add(text[at..at + name_size], town)
      part.name_hashes.push(name_hash(bytes[at..], name_size))
      at = next
    } else {
      line_end = next_line(text, at)
      if not part.add_unusual(text[at..line_end], layout) { return none }
      at = line_end
    }
  }

  part
}

// Returns the start of the line after the one that `at` is in.
pub fn next_line(text: Str, at: Size) -> Size {
  if text.bytes[at..].find('\n') is some(offset) { at + offset + 1 } else { text.size }
}

// `body` is the lines after the header. Returns none if it gives up.
pub fn read_towns(body: Str, header: [Text], separator: csv.Separator) -> Towns? {
  layout = Layout {
    header,
    separator,
    inner: spellings_with("{Char(separator)}"),
    before_lf: spellings_with("\n"),
    before_cr_lf: spellings_with("\r\n"),
  }

  var bounds: List<Size> = [0], end: Size = 0
  while end < body.size {
    end = next_line(body, min(end + chunk_size, body.size))
    bounds.push(end)
  }

  read_parts =
    parallel.filled_by(bounds.size - 1, at => read_chunk(body, bounds[at], bounds[at + 1], layout))
  var parts = List<Part>()
  for part in take read_parts { parts.push(try take part) }

  // Two names with one hash are almost surely a mistake.
  town_count = parts.sum(part => part.name_hashes.size)
  var seen = Rows.new(64, town_count), towns = Towns()
  towns.reserve(town_count, parts.sum(part => part.towns.names.size))
  for part in take parts {
    for hash in part.name_hashes { _ = seen.add(hash) }
    towns.add_all(part.towns)
  }

  if seen.masks.size == town_count { towns } else { none }
}
