// Reads the rows of a table quickly, on several cores. It gives up at any mistake, and at a cell
// that has a line break. `study` then reads the table itself, and says what's wrong.
import csv
import masks
import parallel
import unicode
import cpu/simd512
import sorted/numbers
import ./rows { golden_ratio }
import ./study { Town, Towns, next_row, parse_town }

// Each core takes about this many bytes at a time.
const chunk_size = 1 << 18

// This many bytes are compared at once.
const window = 64

// Puts ASCII letters in lower case. Some other bytes change too.
inline fn fold_case(word: u64) -> u64 { word | ((word & 0x4040_4040_4040_4040) >> 1) }

inline fn first_bytes(word: u64, count: Int) -> u64 {
  require 1 <= count <= 8

  word & (u64.max_value() >> (64 - 8 * count))
}

data Layout { header: [Text], separator: csv.Separator }

// Names that have the same `unicode.name_key` get the same hash, if each is that key or is ASCII.
// The name is the first `size` bytes, and may be read past.
inline fn name_hash(bytes: [u8], size: Size) -> u64 {
  var hash = u64(size)
  for at in 0..size by 8 {
    word = if at + 8 <= bytes.size { bytes.load_le64(at) } else { bytes[at..].load_le64_padded() }
    mixed = hash ^ fold_case(first_bytes(word, min(size - at, 8)))
    hash = (mixed *% golden_ratio) ^ mixed.mul_high(golden_ratio)
  }

  hash
}

data Part { towns: Towns = Towns(), name_hashes: List<u64> = [] }

// Returns the size of the name at `start`, or 0 if it would need more than copying.
inline fn simple_name_size(bytes: [u8], start: Size, separator: u8) -> Size {
  if start + window > bytes.size { return 0 }

  ahead = bytes[start..start + window]
  size = masks.first_set_bit(masks.bitmask_x64(k => {
    (ahead[k] == separator) | (ahead[k] < ' ') | (ahead[k] > '~') | (ahead[k] == '"')
  }))

  is_simple =
    0 < size < window and ahead[size] == separator and ahead[0] != ' ' and ahead[size - 1] != ' '
  if is_simple { size } else { 0 }
}

inline fn places_of(ahead: [u8; window], byte: u8) -> u64 {
  masks.bitmask_x64(k => ahead[k] == byte)
}

// Returns the places where a yes starts, and then a no, that runs up to one of the `ends`. These
// are the words that `study.answer_of` knows.
inline fn find_answers(ahead: [u8; window], ends: u64) -> (u64, u64) {
  var lower = [u8(0); window]
  for k in 0..window { lower[k] = ahead[k] | 0x20 }
  (a, e, f, l) =
    (places_of(lower, 'a'), places_of(lower, 'e'), places_of(lower, 'f'), places_of(lower, 'l'))
  (n, o, r, s) =
    (places_of(lower, 'n'), places_of(lower, 'o'), places_of(lower, 'r'), places_of(lower, 's'))
  (t, u, y) = (places_of(lower, 't'), places_of(lower, 'u'), places_of(lower, 'y'))

  yes = ((y | places_of(ahead, '1')) & (ends >> 1))
    | (y & (e >> 1) & (s >> 2) & (ends >> 3))
    | (t & (r >> 1) & (u >> 2) & (e >> 3) & (ends >> 4))
  no = ((n | places_of(ahead, '0')) & (ends >> 1))
    | (n & (o >> 1) & (ends >> 2))
    | (f & (a >> 1) & (l >> 2) & (s >> 3) & (e >> 4) & (ends >> 5))
  (yes, no)
}

// Reads a line of bare answers from `start`. Returns the town, and where the next line starts.
inline fn simple_answers(bytes: [u8], start: Size, layout: Layout) -> (Town, Size)? {
  // The conditions are shifted in, so the first ends up highest.
  var at = start, reversed: u64 = 0, count = 0
  while at + window <= bytes.size {
    var ahead = [u8(0); window]
    for k in 0..window { ahead[k] = bytes[at + k] }
    line_feeds = places_of(ahead, '\n')
    in_line = line_feeds ^ (line_feeds -% 1)
    separators = places_of(ahead, layout.separator) & in_line
    (yes, no) =
      find_answers(ahead, separators | line_feeds | (places_of(ahead, '\r') & (line_feeds >> 1)))

    // A cell that doesn't end in this window is left for the next.
    cell_ends = separators | (line_feeds & in_line)
    if cell_ends == 0 { return none }

    starts = ((separators <<% 1) | 1) & (u64.max_value() >> cell_ends.leading_zeros())
    if (starts & ~(yes | no)) != 0 { return none }

    var rest = starts
    for _ in 0..separators.count_ones() {
      reversed = (reversed <<% 1) | u64(Int((rest & (0 -% rest) & yes) != 0))
      rest = masks.clear_first_set_bit(rest)
    }

    count += separators.count_ones()
    at += cell_ends.bit_width()
    if line_feeds != 0 {
      if count != layout.header.size - 2 { return none }

      town = Town { conditions: reversed.reverse_bits() >> (64 - count), worked: (rest & yes) != 0 }
      return (town, at)
    }
  }

  none
}

// Reads one line as `study` would. Returns false if that fails.
fn Part.add_unusual(edit self, line: Str, layout: Layout) -> Bool {
  // This reader keeps a byte-order mark, as the usual one does after the start.
  var reader = csv.reader_with_blank_lines(line, layout.separator)
  cells = (next_row(edit reader) catch _ { return false }) else return true
  town = parse_town(layout.header, cells, reader.line) catch _ { return false }
  key = unicode.name_key(cells[0])
  @towns.add(cells[0], town)
  @name_hashes.push(name_hash(key, key.size))
  true
}

simd fn read_chunk(text: Str, start: Size, end: Size, layout: Layout) -> Part? {
  simd512.enable()
  bytes = text.bytes
  var part = Part {}, at = start
  line_count = bytes[start..end].count(byte => byte == '\n') + 1
  part.towns.reserve(line_count, 0)
  part.name_hashes.reserve_exact(line_count)
  while at < end {
    name_size = simple_name_size(bytes, at, layout.separator)
    if name_size > 0 and simple_answers(bytes, at + name_size + 1, layout) is some((town, next)) {
      part.towns.add(text[at..at + name_size], town)
      part.name_hashes.push(name_hash(bytes[at..], name_size))
      at = next
    } else {
      line_end = next_line(text, at)
      if not part.add_unusual(text[at..line_end], layout) { return none }
      at = line_end
    }
  }

  part
}

// Returns the start of the line after the one that `at` is in.
pub fn next_line(text: Str, at: Size) -> Size {
  if text.bytes[at..].find('\n') is some(offset) { at + offset + 1 } else { text.size }
}

// Two names with one hash are almost surely a mistake.
fn has_distinct_names(parts: [Part]) -> Bool {
  var hashes = List<u64>()
  hashes.reserve_exact(parts.sum(part => part.name_hashes.size))
  for part in parts { hashes.extend(part.name_hashes) }
  numbers.sort_u64s(edit hashes)
  for at in 1..hashes.size {
    if hashes[at] == hashes[at - 1] { return false }
  }

  true
}

fn joined(parts: [Part]) -> Towns {
  var towns = Towns()
  towns.reserve(parts.sum(part => part.towns.all.size), parts.sum(part => part.towns.names.size))
  for part in parts { towns.add_all(part.towns) }
  towns
}

// `body` is the lines after the header. Returns none if it gives up.
pub fn read_towns(body: Str, header: [Text], separator: csv.Separator) -> Towns? {
  layout = Layout { header, separator }
  var bounds: List<Size> = [0], end: Size = 0
  while end < body.size {
    end = next_line(body, min(end + chunk_size, body.size))
    bounds.push(end)
  }

  read_parts =
    parallel.filled_by(bounds.size - 1, at => read_chunk(body, bounds[at], bounds[at + 1], layout))
  var parts = List<Part>()
  for part in take read_parts { parts.push(try take part) }

  (towns, is_distinct) = if parts.size <= 1 {
    (joined(parts), has_distinct_names(parts))
  } else {
    parallel.both_complete(() => joined(parts), () => has_distinct_names(parts))
  }

  if is_distinct { towns } else { none }
}
