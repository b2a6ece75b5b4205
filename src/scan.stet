// The quick reader, which reads a table's rows on several cores. It gives up at any mistake, and at
// a cell that has a line break. `row_by_row` then reads them, and says what's wrong.
part proofs/scan

import csv
import masks
import parallel
import cpu/simd512
import sorted/numbers
import ./names
import ./rows { golden_ratio }
import ./study { Town, Towns }
import ./table_row { are_answers_of, is_word, next_row, parse_town, says, town_cells }

// Each core takes about this many bytes at a time.
const chunk_size = 1 << 18

// This many bytes are compared at once.
const window = 64

// Puts ASCII letters in lower case. Some other bytes change too.
inline fn lower_letters(word: u64) -> u64 { word | ((word & 0x4040_4040_4040_4040) >> 1) }

inline fn first_bytes(word: u64, count: Int) -> u64 {
  require 1 <= count <= 8

  word & (u64.max_value() >> (64 - 8 * count))
}

// A separator that could be part of an answer would confuse the masks.
fn is_plain_separator(byte: u8) -> Bool {
  not (byte.is_letter() or byte.is_digit() or byte is '\r' | '\n')
}

data Layout { header: [Text], separator: csv.Separator } where is_plain_separator(separator)

// Hashes a `names.key`, whose ASCII letters may be in either case. It's the first `size` bytes, and
// may be read past.
inline fn name_hash(bytes: [u8], size: Size) -> u64 {
  var hash = u64(size)
  for at in 0..size by 8 {
    word = if at + 8 <= bytes.size { bytes.load_le64(at) } else { bytes[at..].load_le64_padded() }
    mixed = hash ^ lower_letters(first_bytes(word, min(size - at, 8)))
    hash = (mixed *% golden_ratio) ^ mixed.mul_high(golden_ratio)
  }

  hash
}

// The towns that one core has read from a run of lines.
data Chunk { towns: Towns = Towns(), name_hashes: List<u64> = [] }

// Returns the size of the name at `start`, or 0 if it would need more than copying.
inline fn simple_name_size(bytes: [u8], start: Size, separator: u8) -> Size {
  if start + window > bytes.size { return 0 }

  ahead = bytes[start..start + window]
  size = masks.first_set_bit(masks.bitmask_x64(k => {
    (ahead[k] == separator) | (ahead[k] < ' ') | (ahead[k] > '~') | (ahead[k] == '"')
  }))

  is_simple =
    0 < size < window and ahead[size] == separator and ahead[0] != ' ' and ahead[size - 1] != ' '
  if is_simple { size } else { 0 }
}

// A simple name differs from its key only in case, and in the lengths of its runs of spaces.
inline fn simple_name_hash(bytes: [u8], start: Size, size: Size) -> u64 {
  ahead = bytes[start..start + window]
  spaces = masks.bitmask_x64(k => ahead[k] == ' ')
  repeated = spaces & (spaces <<% 1)
  if masks.first_set_bit(repeated) >= size { return name_hash(ahead, size) }

  var kept = [u8(0); window], count: Size = 0
  for k in 0..size {
    kept[count] = ahead[k]
    count += 1 - Int((repeated >> k) & 1)
  }

  name_hash(kept, count)
}

inline fn places_of(ahead: [u8; window], byte: u8) -> u64 {
  claim are_places(result, ahead, byte)

  masks.bitmask_x64(k => ahead[k] == byte)
}

inline fn places_of_letter(ahead: [u8; window], letter: u8) -> u64 {
  proved require letter is 'a'..='z'
  claim are_letters(result, ahead, letter)

  masks.bitmask_x64(k => (ahead[k] | 0x20) == letter)
}

// Returns the places where a yes starts, and then a no, that runs up to one of the `ends`.
inline fn find_answers(ahead: [u8; window], ends: u64) -> (u64, u64) {
  claim every k in 0..window {
    if has_bit(result.0, k) { has_word(ahead, ends, k, true) }
  }

  claim every k in 0..window {
    if has_bit(result.1, k) { has_word(ahead, ends, k, false) }
  }

  (a, e, f) =
    (places_of_letter(ahead, 'a'), places_of_letter(ahead, 'e'), places_of_letter(ahead, 'f'))
  (l, n, o) =
    (places_of_letter(ahead, 'l'), places_of_letter(ahead, 'n'), places_of_letter(ahead, 'o'))
  (r, s, t) =
    (places_of_letter(ahead, 'r'), places_of_letter(ahead, 's'), places_of_letter(ahead, 't'))
  (u, y) = (places_of_letter(ahead, 'u'), places_of_letter(ahead, 'y'))
  (one, zero) = (places_of(ahead, '1'), places_of(ahead, '0'))

  yes = ((y | one) & (ends >> 1))
    | (y & (e >> 1) & (s >> 2) & (ends >> 3))
    | (t & (r >> 1) & (u >> 2) & (e >> 3) & (ends >> 4))
  no = ((n | zero) & (ends >> 1))
    | (n & (o >> 1) & (ends >> 2))
    | (f & (a >> 1) & (l >> 2) & (s >> 3) & (e >> 4) & (ends >> 5))
  proof finds_yes(ahead, ends, one, e, r, s, t, u, y, yes)
  proof finds_no(ahead, ends, zero, a, e, f, l, n, o, s, no)
  (yes, no)
}

// The cells that end in a window, which take up its first `size` bytes. The masks have the places
// where each starts, where those that say yes do, and where the separators are.
data Cells { size: Size, starts: u64, yes: u64, separators: u64, ends_line: Bool }

// A cell that doesn't end in this window is left for the next. Returns none if no cell ends here,
// or if one isn't a bare answer.
inline fn find_cells(ahead: [u8; window], separator: u8) -> Cells? {
  proved require is_plain_separator(separator)
  claim if result is some(cells) { cells.are_in(ahead, separator) }

  line_feeds = places_of(ahead, '\n')
  in_line = line_feeds ^ (line_feeds -% 1)
  separators = places_of(ahead, separator) & in_line
  ends = separators | line_feeds | (places_of(ahead, '\r') & (line_feeds >> 1))
  (yes, no) = find_answers(ahead, ends)

  cell_ends = separators | (line_feeds & in_line)
  if cell_ends == 0 { return none }

  starts = ((separators <<% 1) | 1) & (u64.max_value() >> cell_ends.leading_zeros())
  if (starts & ~(yes | no)) != 0 { return none }

  cells = Cells { size: cell_ends.bit_width(), starts, yes, separators, ends_line: line_feeds != 0 }
  proof {
    finds_ends(
      ahead,
      separator,
      line_feeds,
      places_of(ahead, separator),
      places_of(ahead, '\r'),
      in_line,
      ends,
    )
    finds_line_end(line_feeds, places_of(ahead, separator))
    words_fill_cells(ahead, separator, ends, cells)
  }

  cells
}

// Shifts in the answer of each cell that a separator ends. Returns the answer of the cell after
// them, if that ends the line. `before` is the line so far.
inline fn Cells.shift_in(
  self,
  before: ProofOnly<List<u8>>,
  ahead: ProofOnly<List<u8>>,
  separator: ProofOnly<u8>,
  edit reversed: u64,
) -> Bool {
  spec line = before + if @ends_line { without_return(ahead[..@size - 1]) } else { ahead[..@size] }
  proved require is_plain_separator(separator)
    and @are_in(ahead, separator)
    and ends_cleanly(before, separator)
  proved require are_shifted_in(ended_cells(before, separator), reversed)
  claim ended_cells(line, separator).size
    == ended_cells(before, separator).size + @separators.count_ones()
  claim are_shifted_in(ended_cells(line, separator), reversed)
  claim if @ends_line {
    line.parts(separator).last() is some(last) and says(last, result)
  }

  spec var start = 0
  spec var left = @separators
  var rest = @starts
  for done in 0..@separators.count_ones() {
    invariant 0 <= start <= @size and (start == 0 or ahead[start - 1] == separator)
    invariant every k in 0..window { has_bit(left, k) == (k >= start and has_bit(@separators, k)) }
    invariant every k in 0..window { has_bit(rest, k) == (k >= start and has_bit(@starts, k)) }
    invariant done + left.count_ones() == @separators.count_ones()
    invariant ended_cells(before + ahead[..start], separator).size
      == ended_cells(before, separator).size + done
    invariant are_shifted_in(ended_cells(before + ahead[..start], separator), reversed)

    spec end = masks.first_set_bit(left)
    proof {
      clears_one(left)
      prove start <= end < @size and ahead[end] == separator
      prove every k in start..end { ahead[k] != separator } by { prove not has_bit(left, k) }
      prove has_bit(rest, start) and masks.first_set_bit(rest) == start
      finds_first_answer(rest, @yes)
      reads_cell(self, before, ahead, separator, start, end, reversed)
    }

    reversed = (reversed <<% 1) | u64(Int((rest & (0 -% rest) & @yes) != 0))
    rest = masks.clear_first_set_bit(rest)
    spec left = masks.clear_first_set_bit(left)
    spec start = end + 1
  }

  proof {
    clears_one(left)
    zero_has_no_bits()
    prove every k in start..@size { ahead[k] != separator } by { prove not has_bit(left, k) }
    if @ends_line {
      finds_last_answer(rest, @yes, start)
      reads_last_cell(self, before, ahead, separator, start)
    } else {
      prove start == @size
    }
  }

  (rest & @yes) != 0
}

// Reads a line of bare answers from `start`. Returns the town, and where the next line starts.
inline fn simple_answers(bytes: [u8], start: Size, layout: Layout) -> (Town, Size)? {
  // The line has a clear answer for each column, and the town is just what they say.
  claim if result is some((town, next)) {
    start < next <= bytes.size
      and bytes[next - 1] == '\n'
      and cells_of(bytes[start..next - 1], layout.separator).size == layout.header.size - 1
      and are_answers_of(cells_of(bytes[start..next - 1], layout.separator), town)
  }

  // The conditions are shifted in, so the first ends up highest.
  var at = start, reversed: u64 = 0, count = 0
  while at + window <= bytes.size {
    invariant if at <= bytes.size {
      ends_cleanly(bytes[start..at], layout.separator)
        and count == ended_cells(bytes[start..at], layout.separator).size
        and are_shifted_in(ended_cells(bytes[start..at], layout.separator), reversed)
    }

    var ahead = [u8(0); window]
    for k in 0..window { ahead[k] = bytes[at + k] }
    prove ahead == bytes[at..at + window]
    cells = try find_cells(ahead, layout.separator)
    spec before = bytes[start..at]
    worked = cells.shift_in(
      proof_only(before),
      proof_only(ahead),
      proof_only(layout.separator),
      edit reversed,
    )
    count += cells.separators.count_ones()
    at += cells.size
    prove bytes[start..at] == before + ahead[..cells.size]
    if cells.ends_line {
      if count != layout.header.size - 2 { return none }

      town = Town { conditions: reversed.reverse_bits() >> (64 - count), worked }
      prove without_return(bytes[start..at - 1]) == before + without_return(ahead[..cells.size - 1])
      proof reads_town(without_return(bytes[start..at - 1]), layout.separator, reversed, town)
      return (town, at)
    }
  }

  none
}

spec fn cells_of(line: [u8], separator: u8) -> [[u8]] { without_return(line).parts(separator) }

// Reads one line as `row_by_row` would. Returns false if that fails.
fn Chunk.add_unusual(edit self, line: Str, layout: Layout) -> Bool {
  // This reader keeps a byte-order mark, as the usual one does after the start.
  var reader = csv.reader_with_blank_lines(line, layout.separator)
  has_row = next_row(edit reader) catch _ { return false }
  if not has_row { return true }

  cells = town_cells(reader) catch _ { return false }
  town = parse_town(layout.header, cells, reader.line) catch _ { return false }
  key = names.key(cells[0])
  @towns.add(cells[0], town)
  @name_hashes.push(name_hash(key, key.size))
  true
}

simd fn read_chunk(text: Str, start: Size, end: Size, layout: Layout) -> Chunk? {
  // Each town that's added has just been read in one of the two ways.
  claim before Towns.add(_, _, town) {
    last parse_town returned town or (last simple_answers returned some(line) and line.0 == town)
  }

  // It gives up if `parse_town` refuses a row. That every row reaches one of the two ways, so that
  // none is passed over, is only tested.
  claim if result is not none { parse_town never failed }

  simd512.enable()
  bytes = text.bytes
  var chunk = Chunk {}, at = start
  line_count = bytes[start..end].count(byte => byte == '\n') + 1
  chunk.towns.reserve(line_count, 0)
  chunk.name_hashes.reserve_exact(line_count)
  while at < end {
    name_size = simple_name_size(bytes, at, layout.separator)
    if name_size > 0 and simple_answers(bytes, at + name_size + 1, layout) is some((town, next)) {
      chunk.towns.add(text[at..at + name_size], town)
      chunk.name_hashes.push(simple_name_hash(bytes, at, name_size))
      at = next
    } else {
      line_end = next_line(text, at)
      if not chunk.add_unusual(text[at..line_end], layout) { return none }
      at = line_end
    }
  }

  chunk
}

// Returns the start of the line after the one that `at` is in.
pub fn next_line(text: Str, at: Size) -> Size {
  if text.bytes[at..].find('\n') is some(offset) { at + offset + 1 } else { text.size }
}

// Two names with one hash are almost surely a mistake.
fn has_distinct_names(chunks: [Chunk]) -> Bool {
  var hashes = List<u64>()
  hashes.reserve_exact(chunks.sum(chunk => chunk.name_hashes.size))
  for chunk in chunks { hashes.extend(chunk.name_hashes) }
  numbers.sort_u64s(edit hashes)
  for at in 1..hashes.size {
    if hashes[at] == hashes[at - 1] { return false }
  }

  true
}

fn joined(chunks: [Chunk]) -> Towns {
  var towns = Towns()
  towns.reserve(
    chunks.sum(chunk => chunk.towns.all.size),
    chunks.sum(chunk => chunk.towns.names.size),
  )
  for chunk in chunks { towns.add_all(chunk.towns) }
  towns
}

// `body` is the lines after the header. Returns none if it gives up.
pub fn read_towns(body: Str, header: [Text], separator: csv.Separator) -> Towns? {
  layout = Layout { header, separator }
  var bounds: List<Size> = [0], end: Size = 0
  while end < body.size {
    end = next_line(body, min(end + chunk_size, body.size))
    bounds.push(end)
  }

  attempts =
    parallel.filled_by(bounds.size - 1, at => read_chunk(body, bounds[at], bounds[at + 1], layout))
  var chunks = List<Chunk>()
  for attempt in take attempts { chunks.push(try take attempt) }

  (towns, is_distinct) = if chunks.size <= 1 {
    (joined(chunks), has_distinct_names(chunks))
  } else {
    parallel.both_complete(() => joined(chunks), () => has_distinct_names(chunks))
  }

  if is_distinct { towns } else { none }
}
