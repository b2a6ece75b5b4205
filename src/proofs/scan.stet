// Why the masks of a window say just what its cells do.
part of scan

// True if a word for the answer starts at `start`, and runs up to one of the `ends`.
spec fn has_word(ahead: [u8], ends: u64, start: Int, answer: Bool) -> Bool {
  any end in start + 1..ahead.size {
    start >= 0 and has_bit(ends, end) and says(ahead[start..end], answer)
  }
}

spec fn are_places(places: u64, ahead: [u8], byte: u8) -> Bool {
  ahead.size == window and every k in 0..window { has_bit(places, k) == (ahead[k] == byte) }
}

// True if each of the places has this letter or digit, in either case.
spec fn are_letters(places: u64, ahead: [u8], letter: u8) -> Bool {
  ahead.size == window and every k in 0..window {
    if has_bit(places, k) { ahead[k].lower_ascii() == letter }
  }
}

// True if the letters of a word are at `start` and after it, and then one of the `ends`.
spec fn spells(letters: [u64], ends: u64, start: Int) -> Bool {
  (every at, places in letters { has_bit(places, start + at) })
    and has_bit(ends, start + letters.size)
}

proof fn spells_word(ahead: [u8], ends: u64, start: Int, letters: [u64], word: [u8], answer: Bool) {
  require ahead.size == window, letters.size == word.size, is_word(word, answer)
  require every at, places in letters { are_letters(places, ahead, word[at]) }
  claim if spells(letters, ends, start) { has_word(ahead, ends, start, answer) }

  if spells(letters, ends, start) {
    prove every at in 0..word.size { ahead[start + at].lower_ascii() == word[at] }
  }
}

proof fn finds_yes(
  ahead: [u8],
  ends: u64,
  one: u64,
  e: u64,
  r: u64,
  s: u64,
  t: u64,
  u: u64,
  y: u64,
  yes: u64,
) {
  require are_places(one, ahead, '1'),
    are_letters(e, ahead, 'e'),
    are_letters(r, ahead, 'r'),
    are_letters(s, ahead, 's')
  require are_letters(t, ahead, 't'), are_letters(u, ahead, 'u'), are_letters(y, ahead, 'y')
  require every k in 0..window {
    if has_bit(yes, k) {
      spells([y], ends, k)
        or spells([one], ends, k)
        or spells([y, e, s], ends, k)
        or spells([t, r, u, e], ends, k)
    }
  }

  claim every k in 0..window {
    if has_bit(yes, k) { has_word(ahead, ends, k, true) }
  } by {
    spells_word(ahead, ends, k, [y], "y", true)
    spells_word(ahead, ends, k, [one], "1", true)
    spells_word(ahead, ends, k, [y, e, s], "yes", true)
    spells_word(ahead, ends, k, [t, r, u, e], "true", true)
  }
}

proof fn finds_no(
  ahead: [u8],
  ends: u64,
  zero: u64,
  a: u64,
  e: u64,
  f: u64,
  l: u64,
  n: u64,
  o: u64,
  s: u64,
  no: u64,
) {
  require are_places(zero, ahead, '0'),
    are_letters(a, ahead, 'a'),
    are_letters(e, ahead, 'e'),
    are_letters(f, ahead, 'f')
  require are_letters(l, ahead, 'l'),
    are_letters(n, ahead, 'n'),
    are_letters(o, ahead, 'o'),
    are_letters(s, ahead, 's')
  require every k in 0..window {
    if has_bit(no, k) {
      spells([n], ends, k)
        or spells([zero], ends, k)
        or spells([n, o], ends, k)
        or spells([f, a, l, s, e], ends, k)
    }
  }

  claim every k in 0..window {
    if has_bit(no, k) { has_word(ahead, ends, k, false) }
  } by {
    spells_word(ahead, ends, k, [n], "n", false)
    spells_word(ahead, ends, k, [zero], "0", false)
    spells_word(ahead, ends, k, [n, o], "no", false)
    spells_word(ahead, ends, k, [f, a, l, s, e], "false", false)
  }
}

spec fn without_return(line: [u8]) -> [u8] {
  if line.last() == '\r' { line[..line.size - 1] } else { line }
}

// True if the masks have the window's separators, and the places where its cells start.
spec fn Cells.are_marked_in(self, ahead: [u8], separator: u8) -> Bool {
  ahead.size == window
    and 1 <= @size <= window
    and ahead[@size - 1] == (if @ends_line { '\n' } else { separator })
    and (every k in 0..window {
      has_bit(@separators, k) == (k < @size and ahead[k] == separator)
    })
    and every k in 0..window {
      has_bit(@starts, k) == (k < @size and (k == 0 or ahead[k - 1] == separator))
    }
}

// True if one of the cells runs from `start` up to `end`.
spec fn Cells.has_one(self, ahead: [u8], separator: u8, start: Int, end: Int) -> Bool {
  0 <= start <= end < ahead.size
    and has_bit(@starts, start)
    and (ahead[end] == separator or end == @size - 1)
    and every k in start..end { ahead[k] != separator }
}

spec fn cell_at(ahead: [u8], separator: u8, start: Int, end: Int) -> [u8] {
  require 0 <= start <= end < ahead.size

  if ahead[end] == separator { ahead[start..end] } else { without_return(ahead[start..end]) }
}

// True if the masks are right, and each cell says the answer that they give it.
spec fn Cells.are_in(self, ahead: [u8], separator: u8) -> Bool {
  @are_marked_in(ahead, separator) and every start in 0..@size {
    every end in start..@size {
      if @has_one(ahead, separator, start, end) {
        says(cell_at(ahead, separator, start, end), has_bit(@yes, start))
      }
    }
  }
}

// True if each of the ends is a separator, a line feed or the carriage return before one.
spec fn are_ends(ends: u64, ahead: [u8], separator: u8) -> Bool {
  ahead.size == window and every k in 0..window {
    if has_bit(ends, k) {
      ahead[k] == separator or ahead[k] == '\n' or (ahead[k] == '\r' and ahead.get(k + 1) == '\n')
    }
  }
}

// A word that runs up to one of the ends is all that its cell has.
proof fn word_fills_cell(
  ahead: [u8],
  separator: u8,
  ends: u64,
  start: Int,
  end: Int,
  answer: Bool,
) {
  require is_plain_separator(separator),
    are_ends(ends, ahead, separator),
    0 <= start <= end < window
  require has_word(ahead, ends, start, answer), ahead[end] == separator or ahead[end] == '\n'
  require every k in start..end { ahead[k] != separator and ahead[k] != '\n' }
  claim says(
    if ahead[end] == separator { ahead[start..end] } else { without_return(ahead[start..end]) },
    answer,
  )
}

proof fn finds_line_end(line_feeds: u64, places: u64) {
  spec first = masks.first_set_bit(line_feeds)
  spec in_line = line_feeds ^ (line_feeds -% 1)
  spec separators = places & in_line
  spec cell_ends = separators | (line_feeds & in_line)
  spec size = cell_ends.bit_width()

  require cell_ends != 0, (line_feeds & places) == 0

  claim if line_feeds != 0 { size == first + 1 } else { has_bit(places, size - 1) } by bits
  claim every k in 0..window { has_bit(separators, k) == (k < size and has_bit(places, k)) } by bits
  claim every k in 0..window {
    has_bit(((separators <<% 1) | 1) & (u64.max_value() >> cell_ends.leading_zeros()), k)
      == (k < size and (k == 0 or has_bit(places, k - 1)))
  } by bits
}

// True if the last of the cells say the lowest bits.
spec fn are_shifted_in(cells: [[u8]], reversed: u64) -> Bool {
  every at, cell in cells {
    if cells.size - at <= 64 { says(cell, has_bit(reversed, cells.size - 1 - at)) }
  }
}

proof fn reverses_answers(reversed: u64, count: Int) {
  require 1 <= count <= 64
  claim every k in 0..64 {
    has_bit(reversed.reverse_bits() >> (64 - count), k)
      == (k < count and has_bit(reversed, count - 1 - k))
  } by bits
}

// The cells of the text that a separator ends.
spec fn ended_cells(text: [u8], separator: u8) -> [[u8]] {
  cells = text.parts(separator)
  cells[..max(cells.size - 1, 0)]
}

spec fn ends_cleanly(text: [u8], separator: u8) -> Bool {
  text.size == 0 or text[text.size - 1] == separator
}

proof fn adds_cell(text: [u8], separator: u8, cell: [u8]) {
  require ends_cleanly(text, separator), not cell.has(separator)
  claim (text + cell).parts(separator) == ended_cells(text, separator) + [cell]
  claim ended_cells(text + cell + [separator], separator) == ended_cells(text, separator) + [cell]
}

proof fn finds_first_answer(starts: u64, yes: u64) {
  require starts != 0
  claim ((starts & (0 -% starts) & yes) != 0) == has_bit(yes, masks.first_set_bit(starts)) by bits
}

proof fn clears_one(mask: u64) {
  claim (mask == 0) == (mask.count_ones() == 0)
  claim if mask != 0 {
    masks.clear_first_set_bit(mask).count_ones() == mask.count_ones() - 1
  }
}

proof fn finds_last_answer(starts: u64, yes: u64, start: Int) {
  require 0 <= start < window, every k in 0..window { has_bit(starts, k) == (k == start) }
  claim ((starts & yes) != 0) == has_bit(yes, start) by bits
}

proof fn finds_ends(
  ahead: [u8],
  separator: u8,
  line_feeds: u64,
  separators: u64,
  carriage_returns: u64,
  in_line: u64,
  ends: u64,
) {
  require are_places(line_feeds, ahead, '\n'),
    are_places(separators, ahead, separator),
    are_places(carriage_returns, ahead, '\r')
  require is_plain_separator(separator),
    ends == ((separators & in_line) | line_feeds | (carriage_returns & (line_feeds >> 1)))
  claim are_ends(ends, ahead, separator) and (line_feeds & separators) == 0
}

proof fn words_fill_cells(ahead: [u8], separator: u8, ends: u64, cells: Cells) {
  require is_plain_separator(separator),
    are_ends(ends, ahead, separator),
    cells.are_marked_in(ahead, separator)
  require every k in 0..cells.size - 1 { ahead[k] != '\n' }
  require every k in 0..window {
    if has_bit(cells.starts, k) { has_word(ahead, ends, k, has_bit(cells.yes, k)) }
  }

  claim every start in 0..cells.size {
    every end in start..cells.size {
      if cells.has_one(ahead, separator, start, end) {
        says(cell_at(ahead, separator, start, end), has_bit(cells.yes, start))
      }
    }
  } by {
    word_fills_cell(ahead, separator, ends, start, end, has_bit(cells.yes, start))
  }
}

proof fn reads_cell(
  cells: Cells,
  before: [u8],
  ahead: [u8],
  separator: u8,
  start: Int,
  end: Int,
  reversed: u64,
) {
  spec so_far = ended_cells(before + ahead[..start], separator)
  spec next = ended_cells(before + ahead[..end + 1], separator)

  require cells.are_in(ahead, separator),
    ends_cleanly(before, separator),
    0 <= start <= end < cells.size
  require cells.has_one(ahead, separator, start, end),
    ahead[end] == separator,
    are_shifted_in(so_far, reversed)

  claim next.size == so_far.size + 1
    and are_shifted_in(next, (reversed <<% 1) | u64(Int(has_bit(cells.yes, start))))

  prove says(cell_at(ahead, separator, start, end), has_bit(cells.yes, start))
  adds_cell(before + ahead[..start], separator, ahead[start..end])
}

proof fn reads_last_cell(cells: Cells, before: [u8], ahead: [u8], separator: u8, start: Int) {
  spec line = before + without_return(ahead[..cells.size - 1])

  require is_plain_separator(separator),
    cells.are_in(ahead, separator),
    cells.ends_line,
    ends_cleanly(before, separator)
  require 0 <= start < cells.size, cells.has_one(ahead, separator, start, cells.size - 1)

  claim ended_cells(line, separator) == ended_cells(before + ahead[..start], separator)
  claim line.parts(separator).last() is some(last) and says(last, has_bit(cells.yes, start))

  spec cell = cell_at(ahead, separator, start, cells.size - 1)
  prove line == (before + ahead[..start]) + cell
  adds_cell(before + ahead[..start], separator, cell)
}

proof fn reads_town(line: [u8], separator: u8, reversed: u64, town: Town) {
  spec count = ended_cells(line, separator).size

  require 1 <= count <= 64, are_shifted_in(ended_cells(line, separator), reversed)
  require town.conditions == reversed.reverse_bits() >> (64 - count)
  require line.parts(separator).last() is some(last) and says(last, town.worked)

  claim are_answers_of(line.parts(separator), town)

  reverses_answers(reversed, count)
}
