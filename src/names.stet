// Says when two towns, or two columns, have the same name.
import unicode

const dot_above = '\u{307}'

// True if a dot means the same before and after this character, as it does for an accent below.
fn lets_dot_pass(c: Char) -> Bool {
  c.utf8_size() > 1 and unicode.nfd("{c}{dot_above}") == unicode.nfd("{dot_above}{c}")
}

// `unicode.name_key` ignores case and how an accent was typed, but it tells İ and ı from i.
fn fold_case(name: Str) -> Text {
  // In UTF-8, both of those begin with this byte.
  if not name.bytes.has(0xc4) { return unicode.name_key(name) }

  unicode.name_key(name.replace("İ", "i").replace("ı", "i"))
}

// Most names have nothing that `key` would change, once their case is folded.
fn is_tidy(folded: Str) -> Bool {
  var previous = ' '
  for c in folded.chars {
    is_odd = if c == ' ' {
      previous == ' '
    } else {
      c == dot_above or c.is_space() or unicode.is_default_ignorable(c)
    }

    if is_odd { return false }
    previous = c
  }

  true
}

// Two names are the same if they have the same key. README.md gives the rule.
pub fn key(name: Str) -> Text {
  folded = fold_case(name)
  if is_tidy(folded) { return folded }

  var kept = "", needs_space = false, is_on_i = false
  kept.reserve(folded.size)
  for c in unicode.nfd(folded).chars {
    // İ may also be typed as I and a dot.
    if unicode.is_default_ignorable(c) or (is_on_i and c == dot_above) { continue }

    is_on_i = c == 'i' or (is_on_i and lets_dot_pass(c))
    if not c.is_space() {
      if needs_space { kept.push(' ') }
      kept.push_char(c)
    }

    needs_space = c.is_space() and not kept.is_empty()
  }

  unicode.nfc(kept)
}
